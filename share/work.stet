// What the office has left to do for a household in one season, which its list filters by.
import ./assessment { Outcome }
import ./award { Award }

pub table Work | title: Str {
  to_grant     | "To grant"
  above_result | "Above result"
  to_pay       | "To pay"
}

// `is_in_time` says that the application is that season's, and hasn't expired.
pub fn is_needed(work: Work, outcome: Outcome, is_in_time: Bool, award: Award?) -> Bool {
  help = outcome.estimate()?.help else 0
  match work {
    :to_grant => is_in_time and help > (award?.amount else 0) and award?.lowered_for is none
    :above_result => is_in_time and award is some(granted) and granted.amount > help
    :to_pay => award is some(granted) and granted.left() > 0
  }
}
