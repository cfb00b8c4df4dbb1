pub type Usd = Decimal(2)

// Any sum that a person types, such as a month's income or a band's limit.
pub type Amount = Usd where 0 <= it <= 1_000_000, "Enter an amount from $0 to $1,000,000."

// For the server's messages. The page formats a sum for its reader, in words.stet.
pub fn in_dollars(sum: Usd) -> Text {
  (whole, cents) = ((sum.units / 100).with_commas(), sum.units % 100)
  if cents == 0 { "${whole}" } else { "${whole}.{cents.zero_pad(2)}" }
}

expect in_dollars(1800) == "$1,800" and in_dollars(0.05) == "$0.05"
