import ./samples { deposit, today }

// Each deposit is how many days ago it came, and its account. Ann holds 0, Bo 2, and both hold 1.
fn income_count(deposits: [(Int, Size)]) -> Int {
  holders: List<List<Size>> = [[0], [0, 1], [1]]
  credits = deposits.map(((days, at)) => Credit.new(deposit(days, 900, "Pension"), at, holders[at]))
  Set.of(of(credits, today(), Evidence {})).size
}

test "an income moves only if one account's deposits all come before the other's" {
  expect income_count([(60, 0), (31, 0), (30, 1), (0, 1)]) == 1
  expect income_count([(60, 1), (31, 1), (30, 0), (0, 0)]) == 1
  expect income_count([(60, 0), (30, 0), (30, 1), (0, 1)]) == 2
  expect income_count([(60, 0), (30, 1), (0, 0)]) == 2
}

test "an income moves only between accounts that one applicant handed in, and for one payer" {
  expect income_count([(60, 0), (0, 2)]) == 2

  credits = [
    Credit.new(deposit(60, 900, "Pension"), 0, [0]),
    Credit.new(deposit(0, 900, "Rides"), 1, [0, 1]),
  ]
  expect Set.of(of(credits, today(), Evidence {})).size == 2
}

test "two incomes that move to one joint account are both joined to it" {
  expect income_count([(60, 0), (each(50, 60, 70), 2), (0, 1)]) == 1
}

test "a deposit outside the review neither shows a move nor hides one" {
  expect income_count([(200, 1), (60, 0), (30, 1), (-1, 0)]) == 1
  expect income_count([(200, 1), (30, 0), (30, 2)]) == 3
}
