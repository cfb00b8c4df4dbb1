// The top of a household's screen, for its applicant and for a caseworker.
import icons { Icon }
import locale
import ../../src/results { Application }
import ./details_forms { DetailsDialog }
import ./words { people_count }

pub view HouseholdHeader(title: Str, application: Application) {
  live details = application.details
  live applied_on = locale.moment_date(application.applied_at)
  var is_editing = false

  <header>
    <hgroup>
      <h1>{title}</h1>
      // The address is last, since what's typed in it could reverse or imitate what follows.
      <p>"{people_count(@details.size)} · Applied {@applied_on} · {@details.address}"</p>
    </hgroup>
    <button on.click={@is_editing = true}><Icon name={icons.pencil}/>"Edit details"</button>
  </header>
  if @is_editing {
    <DetailsDialog id={application.id} details={@details} on.close={@is_editing = false}/>
  }
}
