// An applicant's own household, or the form that starts their application.
import locale
import ../../src/households
import ./details_forms { ApplyForm }
import ./layout { Shell }

view HouseholdScreen() at "/household" in Shell {
  live mine = await Server.households.mine()

  <title>"My household"</title>
  if @mine is some(application) {
    details = application.details
    <hgroup>
      <h1>"My household"</h1>
      <p>
        "{details.address} · {details.size.with_noun("person", "people")} · Applied {locale.moment_date(application.applied_at)}"
      </p>
    </hgroup>
  } else {
    <ApplyForm/>
  }
}
