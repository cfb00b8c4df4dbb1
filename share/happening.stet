import time { YearMonth }
import ./award { AwardChange }
import ./household { Details }
import ./money { Amount }

// What one line of a household's history is about.
pub type Happening =
  | applied(details: Details, last_month: YearMonth)
  | changed_details(Details)
  | handed_in(date: YearMonth, amount: Amount)
  | accepted(YearMonth)
  | returned(date: YearMonth, reason: Text)
  | removed_document(date: YearMonth, document_id: Int)
  | changed_award(season_id: Int, change: AwardChange)

pub fn Happening.month(self) -> YearMonth? {
  match self {
    :handed_in(date, _) | :accepted(date) | :returned(date, _) | :removed_document(date, _) => date
    :applied(_, _) | :changed_details(_) | :changed_award(_, _) => none
  }
}

pub fn Happening.decides_on(self, date: YearMonth) -> Bool {
  self is :accepted(decided) | :returned(decided, _) and decided == date
}
