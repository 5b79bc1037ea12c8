// Exact amounts of money.

pub type Usd = Decimal(2)

// One figure on a document. The billion keeps sums of these far from overflowing.
pub type Amount = Usd where 0 <= it <= 1_000_000_000

// A figure that's worked out from amounts.
pub type Total = Usd where it >= 0

pub fn dollars(amount: Usd) -> Text { "${amount.text().with_commas()}" }

expect dollars(1234567.5) == "$1,234,567.50"
