import fields
import time { YearMonth }
import ./money { Usd }

// One household's line in the office's list. `waiting` counts the months that need a review.
pub data Summary {
  key id: Text,
  name: Text,
  address: Text,
  size: Int,
  waiting: Int,
  waiting_since: Moment?,
  last_month: YearMonth,
  period: Text,
  yearly: Usd?,
  outcome: Text,
  help: Usd?,
}

pub Summary is fields.Fields
