// The page. Each screen is a view with an address, and only exists if its file is imported here.
import calls { CallError }
import router
import site
import ../../src/account
import ./layout { Layout, Shell }
import ./account_screen
import ./bands_editor
import ./bands_screen
import ./caseload_screen
import ./household_screen
import ./people_screen
import ./reset_screens
import ./review_screen
import ./seasons_screen
import ./welcome { Welcome }

// The next person at a shared computer mustn't find anything that was left unsent.
const config = site.Config { erase_unsent_at_sign_out: true }

// Sends each person to the screen where their work is.
view Home() at "/" in Shell {
  live is_staff = await Server.account.is_staff()

  task go_to_work {
    router.replace(if @is_staff { "/caseload" } else { "/household" })
  }
}

// This takes a screen's place if there's no such address, or if a query that the screen awaits is
// refused.
view ErrorPage(error: CallError) at else in Layout {
  // If a session has just ended, the layout is already offering a sign-in.
  if error.kind is :signed_out and not Server.session_ended {
    <Welcome/>
  } else {
    <main class="flow narrow">
      <h1>{error.message}</h1>
      <a href="/">"Go to the first screen"</a>
    </main>
  }
}
