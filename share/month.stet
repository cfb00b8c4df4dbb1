// One month of a household's income, as it's handed in and as it's shown.
import time { YearMonth }
import ./money { Amount }
import ./periods { Standing }

pub type Note = Text where it.char_count() <= 500, "Keep the note to 500 characters."

pub type Reason = Text
  where not it.is_blank() and it.char_count() <= 500, "Say what to fix, in up to 500 characters."

// The amount has no default, so a form that's left blank can't become a month with no income.
pub data Report { amount: Amount, note: Note = "" }

pub data Attachment { key id: Int, name: Text }

// `reason` is why it was returned. `revision` goes up with each change, so that a month that was
// changed and changed back can be told from the one that someone saw.
pub data Month {
  key date: YearMonth,
  standing: Standing = :blank,
  note: Note = "",
  reason: Text = "",
  attachments: List<Attachment> = [],
  handed_in_at: Moment? = none,
  revision: Int = 0,
}

pub fn Month.amount(self) -> Amount? {
  match @standing {
    :blank => none
    :waiting(amount) | :returned(amount) | :accepted(amount) => amount
  }
}

pub fn Month.report(self) -> Report? { Report { amount: try @amount(), note: @note } }

// Whether the applicant still has to hand it in.
pub fn Month.is_missing(self) -> Bool { @standing is :blank | :returned(_) }

pub fn Month.is_waiting(self) -> Bool { @standing is :waiting(_) }
pub fn Month.is_accepted(self) -> Bool { @standing is :accepted(_) }
