// A caseworker's decisions. Each sends what was on the screen, so that none can land on an amount
// that has changed since.
import calls
import icons { Icon }
import widgets/dialog
import widgets/toasts
import ../../share/month { Month }
import ../../src/results { Application }
import ../../src/reviews { AllWaiting, Review }
import ./form_dialog { FormButtons, FormDialog }
import ./words { income_text, month_name, people_count, short_month_name }

fn review_of(application: Application, months: List<Month>) -> Review {
  Review { household_id: application.id, size: application.details.size, months }
}

pub view ReviewButtons(application: Application, month: Month) {
  live name = month_name(month.date)
  live decision = calls.deciding_on(review_of(application, [month]))
  var is_returning = false

  if not month.is_missing() {
    <button class="ghost small" aria-label="Return {@name}" on.click={@is_returning = true}>
      "Return"
    </button>
  }
  if month.is_waiting() {
    <button
      class="primary small"
      aria-label="Accept {@name}"
      on.click={
        await Server.reviews.accept(@decision.seen)
        toasts.show("{@name} is accepted.", kind: :success)
      }
    >
      <Icon name={icons.check}/>"Accept"
    </button>
  }
  if @is_returning {
    <FormDialog label="Returning {@name}" on.close={@is_returning = false}>
      <form
        on.submit={
          await Server.reviews.send_back(@decision.seen, form)
          toasts.show("{@name} is returned.")
          @is_returning = false
        }
      >
        <hgroup>
          <h2>"Return {@name} ({income_text(month)})"</h2>
          <p>"No period with this month in it counts until it's handed in again and accepted."</p>
        </hgroup>
        <label>
          "What should they fix?" <textarea name="reason" required autofocus></textarea>
        </label>
        <FormButtons accept="Return the month" on.cancel={@is_returning = false}/>
      </form>
    </FormDialog>
  }
}

pub view AcceptAll(application: Application, waiting: List<Month>) {
  live decision = calls.deciding_on(AllWaiting { review: review_of(application, waiting) })

  fn accept_all() {
    amounts = waiting.map(month => "{short_month_name(month.date)}: {income_text(month)}")
    question = "Accept these {waiting.size} months, for {people_count(application.details.size)}?"
    if await dialog.confirm(question, detail: amounts.join(" · "), accept: "Accept them") {
      await Server.reviews.accept_all(@decision.seen)
    }
  }

  // It's hidden and not left out, since a button that a change has brought isn't stopped by it.
  <button class="end" hidden={waiting.size < 2} on.click={await accept_all()}>
    <Icon name={icons.check_check}/>"Accept all {waiting.size} waiting months"
  </button>
}
