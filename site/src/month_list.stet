// An application's twelve months. The applicant and the caseworker each add their own buttons.
import ../../share/month { Month }
import ./attachments { AttachmentLink }
import ./words { income_text, month_name, standing_class, standing_label }

pub view MonthList(household_id: Str, months: [Month], buttons: view(Month)) {
  <ul class="months" aria-label="Months">
    for month in months {
      <li class={standing_class(month.standing)} tabindex="-1">
        <strong class="name">{month_name(month.date)}</strong>
        <span class="income number">{income_text(month)}</span>
        <span class="standing">{standing_label(month.standing)}</span>
        <div class="remarks">
          if not month.reason.is_empty() { <p class="reason">"To fix: {month.reason}"</p> }
          if not month.note.is_blank() { <p class="muted">{month.note}</p> }
          for attachment in month.attachments {
            <AttachmentLink household_id={household_id} date={month.date} attachment={attachment}/>
          }
        </div>
        <div class="buttons">buttons(month)</div>
      </li>
    }
  </ul>
}
