import fields
import time { YearMonth }
import ./money { Usd }
import ./queue { is_in_order, place_in_queue }
import ./work { Work }

// One household's line in the office's list. `waiting` counts the months that need a review.
// `awarded`, `paid` and `work` are for the list's season, and the result is the present one.
pub data Summary {
  key id: Text,
  name: Text,
  address: Text,
  size: Int,
  applied_at: Moment,
  waiting: Int,
  waiting_since: Moment?,
  last_month: YearMonth,
  period: Text,
  yearly: Usd?,
  outcome: Text,
  help: Usd?,
  is_estimate: Bool,
  awarded: Usd?,
  paid: Usd?,
  work: List<Work>,
}

pub Summary is fields.Fields

pub fn in_list_order(households: [Summary]) -> List<Summary> {
  claim is_permutation(result, households) and is_in_list_order(result)

  households.sorted_by(
    it => (
      it.waiting_since is none,
      it.waiting_since else Moment.epoch(),
      place_in_queue(it.applied_at, it.name, it.id),
    )
  )
}

// Whether those with a month to review come first, by the longest wait, and the rest, like any who
// have waited equally long, are in Grant all's order.
pub spec fn is_in_list_order(households: [Summary]) -> Bool {
  every i in 1..households.size {
    (one, next) = (households[i - 1], households[i])
    if one.waiting_since == next.waiting_since {
      is_in_order([one, next].map(it => (it.applied_at, it.name, it.id)))
    } else {
      one.waiting_since is some(since) and (next.waiting_since is not some(later) or since < later)
    }
  }
}

// The rows that the list shows when this work is chosen, or All if it's none.
pub fn listed_under(households: [Summary], work: Work?) -> List<Summary> {
  spec wanted = households.filter(it => work is not some(kind) or it.work.has(kind))
  claim if work == :to_grant {
    is_permutation(result, wanted)
      and is_in_order(result.map(it => (it.applied_at, it.name, it.id)))
  } else {
    result == wanted
  }

  rows = households.filter(it => work is not some(kind) or it.work.has(kind))
  if work == :to_grant {
    rows.sorted_by(it => place_in_queue(it.applied_at, it.name, it.id))
  } else {
    rows
  }
}
