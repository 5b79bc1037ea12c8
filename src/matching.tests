import ./samples { deposit, stub }

fn credit(
  days_ago: Int,
  amount: Usd,
  from: Str = "PAYROLL",
  account: Size = 0,
  holder: Size = 0,
) -> Credit {
  Credit.new(deposit(days_ago, amount, from), account, holders: [holder])
}

fn matched(stubs: [Stub], given: [Credit]) -> List<List<Credit>> {
  var pays =
    stubs.map(each => Pay { stub: each, earner: 0, employer: payers.identify(each.employer) })
  var credits = copy given
  match_up(edit pays, edit credits, 10)
  pays.map(pay => pay.deposits)
}

// How many of these deposits go with a stub of 20 days ago, for $800 net.
fn taken(credits: [Credit]) -> Int { matched([stub(20, 1000, 800)], credits)[0].size }

test "a deposit has to be the net pay, from two days early to ten days late" {
  expect [23, 22, 10, 9].map(days => taken([credit(days, 800)])) == [0, 1, 1, 0]
  expect taken([credit(20, 799.99), credit(20, 800.01), credit(20, 1000)]) == 0
}

test "a stub takes one of two equal deposits, and a deposit goes to one of two equal stubs" {
  expect taken([credit(20, 800), credit(20, 800)]) == 1
  expect matched([stub(20, 1000, 800), stub(20, 990, 800)], [credit(20, 800)])
    == [[credit(20, 800)], []]
}

test "a deposit goes to the employer that it names" {
  named = credit(20, 800, "BOLT DIR DEP")
  expect matched([stub(20, 1000, 800), stub(20, 1000, 800, "Bolt")], [named]) == [[], [named]]
}

test "equal daily pay that lands a day late all pairs off" {
  stubs = List.filled_by(9, n => stub(20 - n, 100, 80))
  credits = List.filled_by(9, n => credit(19 - n, 80))
  expect matched(stubs, credits).all(deposits => deposits.size == 1)
}

test "a stub with no deposit doesn't take the next week's" {
  expect matched([stub(20, 1000, 800), stub(13, 1000, 800)], [credit(13, 800)])
    == [[], [credit(13, 800)]]
}

test "pay may be split between accounts" {
  expect taken([credit(20, 500), credit(20, 9, "Other"), credit(20, 200), credit(19, 100)]) == 3
  expect taken([credit(20, 100, "ADP"), credit(20, 700, "WAGES", account: 1)]) == 2
  expect taken([credit(20, 100, "Aunt"), credit(20, 700, "Rides")]) == 0
}

test "a late check isn't left over because the next stub took the one before it" {
  (first, second) = (credit(13, 800), credit(5, 800))
  expect matched([stub(20, 1000, 800), stub(12, 1000, 800)], [first, second]) == [[first], [second]]
}

type Day = Int where 0 <= it <= 40
type Lag = Int where -2 <= it <= 10
type Net = Int where 800 <= it <= 801

test "however checks overlap, each deposited one finds a stub" (
  checks: List<(Day, Net, Lag?, Bool)>,
) {
  stubs = checks.map(((day, net, _, _)) => stub(day, 1000, Usd(net))).sorted()
  credits = checks.filter_map(
    ((day, net, lag, is_own)) => lag.map(
      days => credit(day - days, Usd(net), holder: if is_own { 0 } else { 1 })
    )
  )
  found = matched(stubs, credits.sorted_by(each => each.date))
  expect found.sum(deposits => deposits.size) == credits.size
}

test "split pay is matched whichever way the other checks pair off" {
  other_part = each(credit(39, 100), credit(40, 100, "ADP", account: 1))
  parts: List<Credit> = [credit(40, 700), other_part]
  split = stub(40, 1000, 800)

  // Here the late checks only all find a stub if they pair off in turn.
  (first, second) = (credit(13, 800), credit(5, 800))
  expect matched([split, stub(20, 1000, 800), stub(12, 1000, 800)], parts + [first, second])
    == [parts, [first], [second]]

  // Here pairing off in turn would give the second check to the wrong week.
  expect matched([split, stub(20, 1000, 800), stub(13, 1000, 800)], parts + [first])
    == [parts, [], [first]]
}

test "checks that pair off in turn do so in their owner's accounts first" {
  (theirs, first, second) = (credit(14, 800, holder: 1), credit(13, 800), credit(5, 800))
  (early, late) = (credit(33, 700), credit(25, 700))
  stubs = [stub(40, 1000, 700), stub(32, 1000, 700), stub(13, 1000, 800), stub(5, 1000, 800)]
  expect matched(stubs, [early, late, theirs, first, second])
    == [[early], [late], [first], [second]]
}

fn deposited(stubs: [Stub], given: [Credit]) -> List<Usd> {
  matched(stubs, given).map(deposits => deposits.sum(each => each.amount))
}

// Whether a deposit of 20 days ago is these checks of $300 and $500.
fn are_banked_together(older_days_ago: Int, newer_days_ago: Int, amount: Usd) -> Bool {
  stubs = [stub(older_days_ago, 400, 300), stub(newer_days_ago, 600, 500)]
  deposited(stubs, [credit(20, amount)]) == [300, 500]
}

test are_banked_together {
  20, 20, 800    => true
  20, 20, 800.01 => false
  20, 20, 799.99 => false
  20, 18, 800    => true
  20, 17, 800    => false
  61, 30, 800    => true
  31, 31, 800    => false
  51, 20, 800    => true
  52, 20, 800    => false
}

test "a deposit that's one stub's net pay isn't taken for two, and no stub pairs with itself" {
  stubs = [stub(20, 400, 300), stub(20, 600, 500), stub(20, 900, 800)]
  expect deposited(stubs, [credit(20, 800), credit(20, 1000), credit(20, 1100)]) == [0, 0, 800]
}

type Fifth = Int where 0 <= it <= 9
type Cents = Int where 0 <= it <= 3

// No deposit is as small as one check, so none is matched in any other way.
test "each deposit in turn takes the oldest two checks that add up to it" (
  checks: List<(Fifth, Cents)>,
  banked: List<(Day, Cents)>,
) {
  stubs = checks.map(((fifth, cents)) => stub(fifth * 5, 600, Usd.units(40_000 + cents))).sorted()
  credits = banked
    .map(((day, cents)) => credit(day, Usd.units(80_001 + cents)))
    .sorted_by(each => each.date)

  var expected = stubs.map(_ => List<(Date, Usd)>())
  for each in credits {
    var pairs = List<(Date, Date, Int, Int)>()
    for j, newer in stubs {
      for i, older in stubs[..j] {
        if expected[i].is_empty()
            and expected[j].is_empty()
            and older.net + newer.net == each.amount
            and -2 <= time.days_between(newer.date, each.date) <= 10
            and time.days_between(older.date, newer.date) <= 31 {
          pairs.push((older.date, newer.date, i, j))
        }
      }
    }

    (_, _, i, j) = pairs.min() else continue
    for at in [i, j] { expected[at].push((each.date, stubs[at].net)) }
  }

  for at, deposits in matched(stubs, credits) {
    expect deposits.map(each => (each.date, Usd(each.amount))) == expected[at]
  }
}
