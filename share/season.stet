// A heating season: its months, which anyone may see, and its fund, which only staff may.
import fields
import time { YearMonth }
import ./money { Usd }

pub type Fund = Usd where 0 <= it <= 100_000_000, "Enter a fund from $0 to $100,000,000."

// What an admin sets.
pub data Terms { first: YearMonth, last: YearMonth, fund: Fund }

pub fn Terms.overlaps(self, other: Terms) -> Bool {
  claim result == (any month: YearMonth {
    @first <= month <= @last and other.first <= month <= other.last
  })

  max(@first, other.first) <= min(@last, other.last)
}

pub data Season { key id: Int, first: YearMonth, last: YearMonth }

// A season as staff see it.
pub data Budget { key id: Int, terms: Terms, awarded: Usd }

pub Budget is fields.Fields

pub fn Budget.left_to_award(self) -> Usd { @terms.fund - @awarded }
