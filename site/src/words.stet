// How figures and months are written.
import locale
import ../../share/money { Usd }

// Cents are shown only if there are some.
pub fn dollars(amount: Usd) -> Text {
  locale.money(amount, "USD", decimals: if amount.units % 100 == 0 { 0 } else { 2 })
}

pub fn people_count(size: Int) -> Text { size.with_noun("person", "people") }
