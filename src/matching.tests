import ./samples { ago, stub }

fn credit(days_ago: Int, amount: Usd, from: Str = "PAYROLL", account: Size = 0) -> Credit {
  Credit { date: ago(days_ago), amount, from, payer: payers.identify(from), account }
}

fn matched(stubs: [Stub], given: [Credit]) -> List<List<Credit>> {
  var pays =
    stubs.map(each => Pay { stub: each, earner: 0, employer: payers.identify(each.employer) })
  var credits = copy given
  match_up(edit pays, edit credits, 10)
  pays.map(pay => pay.deposits)
}

// How many of these deposits go with a stub of 20 days ago, for $800 net.
fn taken(credits: [Credit]) -> Int { matched([stub(20, 1000, 800)], credits)[0].size }

test "a deposit has to be the net pay, from two days early to ten days late" {
  expect [23, 22, 10, 9].map(days => taken([credit(days, 800)])) == [0, 1, 1, 0]
  expect taken([credit(20, 799.99), credit(20, 800.01), credit(20, 1000)]) == 0
}

test "a stub takes one of two equal deposits, and a deposit goes to one of two equal stubs" {
  expect taken([credit(20, 800), credit(20, 800)]) == 1
  expect matched([stub(20, 1000, 800), stub(20, 990, 800)], [credit(20, 800)])
    == [[credit(20, 800)], []]
}

test "a deposit goes to the employer that it names" {
  named = credit(20, 800, "BOLT DIR DEP")
  expect matched([stub(20, 1000, 800), stub(20, 1000, 800, "Bolt")], [named]) == [[], [named]]
}

test "equal daily pay that lands a day late all pairs off" {
  stubs = List.filled_by(9, n => stub(20 - n, 100, 80))
  credits = List.filled_by(9, n => credit(19 - n, 80))
  expect matched(stubs, credits).all(deposits => deposits.size == 1)
}

test "a stub with no deposit doesn't take the next week's" {
  expect matched([stub(20, 1000, 800), stub(13, 1000, 800)], [credit(13, 800)])
    == [[], [credit(13, 800)]]
}

test "pay may be split between accounts" {
  expect taken([credit(20, 500), credit(20, 9, "Other"), credit(20, 200), credit(19, 100)]) == 3
  expect taken([credit(20, 100, "ADP"), credit(20, 700, "WAGES", account: 1)]) == 2
  expect taken([credit(20, 100, "Aunt"), credit(20, 700, "Rides")]) == 0
}
