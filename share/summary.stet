import fields
import time { YearMonth }
import ./money { Usd }
import ./work { Work }

// One household's line in the office's list. `waiting` counts the months that need a review.
// `awarded`, `paid` and `work` are for the list's season, and the result is the present one.
pub data Summary {
  key id: Text,
  name: Text,
  address: Text,
  size: Int,
  waiting: Int,
  waiting_since: Moment?,
  last_month: YearMonth,
  period: Text,
  yearly: Usd?,
  outcome: Text,
  help: Usd?,
  is_estimate: Bool,
  awarded: Usd?,
  paid: Usd?,
  work: List<Work>,
}

pub Summary is fields.Fields
