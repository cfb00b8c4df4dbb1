pub type Usd = Decimal(2)

// Any sum that a person types, such as a month's income or a band's limit.
pub type Amount = Usd where 0 <= it <= 1_000_000, "Enter an amount from $0 to $1,000,000."
