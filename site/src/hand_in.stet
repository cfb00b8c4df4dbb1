// How an applicant hands in a month, or corrects one.
import calls { Edit }
import editing { Draft }
import uploads
import widgets/toasts
import ../../share/month { Month, Report }
import ../../src/months
import ./attachments { AttachmentsField }
import ./form_dialog { FormButtons, FormDialog }
import ./layout { MoneyField, TextNotices }
import ./words { month_name }

pub view HandInButtons(month: Month, on.open) {
  live name = month_name(month.date)

  match month.standing {
    :blank => {
      <button
        class="small"
        aria-label="I had none in {@name}"
        on.click={await Server.months.hand_in(month.date, Edit<Report?>.of(none, Report {
          amount: 0,
        }))}
      >
        "I had none"
      </button>
      <button class="small" aria-label="Enter income for {@name}" on.click={on.open()}>
        "Enter income"
      </button>
    }
    :waiting(_) => <button class="small" aria-label="Change {@name}" on.click={on.open()}>
      "Change"
    </button>
    :returned(_) => <button class="primary small" aria-label="Fix {@name}" on.click={on.open()}>
      "Fix"
    </button>
    :accepted(_) => {}
  }
}

pub view HandInDialog(household_id: Str, month: Month, on.close) {
  live name = month_name(month.date)
  var draft = Draft.of(month.report())

  <FormDialog label="Income for {@name}" on.close={on.close()}>
    <form
      edits={edit @draft}
      key={month.date}
      on.submit={
        await Server.months.hand_in(month.date, form)
        toasts.show("{@name} is handed in.", kind: :success)
        on.close()
      }
    >
      <hgroup>
        <h2>{@name}</h2>
        <p>"Add up what everyone in your household was paid. If it was nothing, enter 0."</p>
      </hgroup>
      if not month.reason.is_empty() { <p class="alert danger">"To fix: {month.reason}"</p> }
      <MoneyField label="Income before tax" value={edit @draft.amount} required autofocus/>
      <label>
        "Note for the caseworker (optional)"
        <textarea
          value={edit @draft.note}
          aria-describedby="note-notices"
          placeholder="Where it came from, or why it was unusual"
        ></textarea>
      </label>
      <TextNotices field="note"/>
      <AttachmentsField household_id={household_id} month={month}/>
      <FormButtons
        accept="Hand in"
        is_blocked={uploads.is_sending("{month.date}")}
        on.cancel={on.close()}
      />
    </form>
  </FormDialog>
}
