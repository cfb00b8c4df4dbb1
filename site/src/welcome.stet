// What a visitor sees first.
import icons { Icon }
import ./sign_in { SignInForm }

pub view Welcome() {
  <main class="welcome">
    <div>
      <p class="wordmark ember"><Icon name={icons.flame}/>"Heating Help"</p>
      <h1>"One good month shouldn't leave you cold."</h1>
      <p>
        "If your income goes up and down, we find the way of measuring it that gets you the most help with heating."
      </p>
    </div>
    <SignInForm/>
    <HowItWorks/>
  </main>
}

pub view HowItWorks() {
  <ol class="steps">
    <li>
      <strong>"Hand in each month"</strong>
      "Tell us what your household earned, even when it was nothing. A blank month is never read as zero."
    </li>
    <li>
      <strong>"A caseworker checks it"</strong>
      "Your last 1, 3 or 12 months count as a period once every month in them is accepted."
    </li>
    <li>
      <strong>"Your best period is used"</strong>
      "Each period becomes a yearly figure, and the lowest decides your band. A tie goes to the shorter."
    </li>
  </ol>
}
