// A stub and the deposits that add up to its net pay are one payment.
import ./application { Papers }
import ./income
import ./sample_matches { UsualLag, Wording, credit, matched }
import ./sample_pay { AnyLag }
import ./samples { biweekly_deposits, biweekly_stubs, deposit, income_of, statement, stub, today }
import ./standards { Evidence }

// How many of these deposits go with a stub of 20 days ago, for $800 net.
fn taken(credits: [Credit]) -> Int { matched([stub(20, 1000, 800)], credits)[0].size }

test "a deposit has to be the net pay, from two days early to ten days late" {
  expect [23, 22, 10, 9].map(days => taken([credit(days, 800)])) == [0, 1, 1, 0]
  expect taken([credit(20, 799.99), credit(20, 800.01), credit(20, 1000)]) == 0
}

test "a stub takes one of two equal deposits, and a deposit goes to one of two equal stubs" {
  expect taken([credit(20, 800), credit(20, 800)]) == 1
  expect matched([stub(20, 1000, 800), stub(20, 990, 800)], [credit(20, 800)])
    == [[credit(20, 800)], []]
}

test "a deposit goes to the employer that it names" {
  named = credit(20, 800, "BOLT DIR DEP")
  expect matched([stub(20, 1000, 800), stub(20, 1000, 800, "Bolt")], [named]) == [[], [named]]
}

test "equal daily pay that lands a day late all pairs off" {
  stubs = List.filled_by(9, n => stub(20 - n, 100, 80))
  credits = List.filled_by(9, n => credit(19 - n, 80))
  expect matched(stubs, credits).all(deposits => deposits.size == 1)
}

test "a stub with no deposit doesn't take the next week's" {
  expect matched([stub(20, 1000, 800), stub(13, 1000, 800)], [credit(13, 800)])
    == [[], [credit(13, 800)]]
}

test "pay may be split between accounts" {
  expect taken([credit(20, 500), credit(20, 9, "Other"), credit(20, 200), credit(19, 100)]) == 3
  expect taken([credit(20, 100, "ADP"), credit(20, 700, "WAGES", account: 1)]) == 2
  expect taken([credit(20, 100, "Aunt"), credit(20, 700, "Rides")]) == 0
}

test "a late check isn't left over because the next stub took the one before it" {
  (first, second) = (credit(13, 800), credit(5, 800))
  expect matched([stub(20, 1000, 800), stub(12, 1000, 800)], [first, second]) == [[first], [second]]
}

type Day = Int where 0 <= it <= 40
type Net = Int where 800 <= it <= 801

test "however checks overlap, each deposited one finds a stub" (
  checks: List<(Day, Net, AnyLag?, Bool)>,
) {
  stubs = checks.map(((day, net, _, _)) => stub(day, 1000, Usd(net))).sorted()
  credits = checks.filter_map(
    ((day, net, lag, is_own)) => lag.map(
      days => credit(day - days, Usd(net), holder: if is_own { 0 } else { 1 })
    )
  )
  found = matched(stubs, credits.sorted_by(each => each.date))
  expect found.sum(deposits => deposits.size) == credits.size
}

test "split pay is matched whichever way the other checks pair off" {
  other_part = each(credit(39, 100), credit(40, 100, "ADP", account: 1))
  parts: List<Credit> = [credit(40, 700), other_part]
  split = stub(40, 1000, 800)

  // Here the late checks only all find a stub if they pair off in turn.
  (first, second) = (credit(13, 800), credit(5, 800))
  expect matched([split, stub(20, 1000, 800), stub(12, 1000, 800)], parts + [first, second])
    == [parts, [first], [second]]

  // Here pairing off in turn would give the second check to the wrong week.
  expect matched([split, stub(20, 1000, 800), stub(13, 1000, 800)], parts + [first])
    == [parts, [], [first]]
}

test "checks that pair off in turn do so in their owner's accounts first" {
  (theirs, first, second) = (credit(14, 800, holder: 1), credit(13, 800), credit(5, 800))
  (early, late) = (credit(33, 700), credit(25, 700))
  stubs = [stub(40, 1000, 700), stub(32, 1000, 700), stub(13, 1000, 800), stub(5, 1000, 800)]
  expect matched(stubs, [early, late, theirs, first, second])
    == [[early], [late], [first], [second]]
}

test "pay counts once, at gross if there are stubs" {
  expect income_of(biweekly_stubs(3), biweekly_deposits(each(0..13))).monthly == 2600
  expect income_of([], biweekly_deposits(3)).monthly == 1950
}

test "income that's marked as not wages counts beside a stub of the same amount" {
  support = biweekly_deposits(3).map(each => Deposit { ..each, not_wages: true })
  expect income_of(biweekly_stubs(3), support).monthly == 4550
}

test "a check counts once if it's banked as late as the standards allow, and no later" {
  late_deposit_days = each(4, 10, 20)
  sources = [0, 1].map(extra => {
    banked = deposit(30 - late_deposit_days - extra, 900, "Branch")
    papers = Papers { stubs: [stub(30, 1200, 900)], statements: [statement("1", [banked])] }
    income.assess([papers], today(), Evidence { late_deposit_days }).sources.size
  })

  expect sources == [1, 2]
}

test "a stub takes its owner's deposit before a housemate's equal one" {
  (hers, his) = each(("1", "2"), ("2", "1"))
  ann = Papers { stubs: biweekly_stubs(3), statements: [statement(hers, biweekly_deposits(6))] }
  bo = Papers { statements: [statement(his, [0, 31, 61].map(days => deposit(days, 900, "SSA")))] }
  found = income.assess([ann, bo], today(), Evidence {})
  expect found.sources.map(source => source.finding.monthly()) == [2600, 900]
}

// One real paycheck, and how it shows in the papers.
type Showing = stub_only | stub_twice | whole | split
type Overtime = Int where 0 <= it <= 2
data Paycheck { overtime_cents: Overtime, showing: Showing, lag: UsualLag }

// Two people are paid nearly the same on the same days, so many false matches are on offer.
test "a household's income is what it was really paid, however that shows" (
  paychecks: [[Paycheck; 4]; 2],
  share_an_employer: Bool,
  share_accounts: Bool,
) {
  var people = List<Papers>(), checking = List<Deposit>(), savings = List<Deposit>()
  var expected_cents = 0
  for earner, checks in paychecks {
    employer = if share_an_employer or earner == 0 { "Acme" } else { "Bolt" }
    var stubs = List<Stub>(), cents = 0
    for week, check in checks {
      days_ago = 4 + week * 7
      net = Usd.units(80_000 + check.overtime_cents)
      cents += 100_000 + check.overtime_cents
      stubs.push(stub(days_ago, net + 200, net, employer))
      match check.showing {
        :stub_only => {}
        :stub_twice => stubs.push(stub(days_ago, net + 200, net, employer))
        :whole => checking.push(deposit(days_ago - check.lag, net, "ADP WAGES"))
        :split => {
          checking.push(deposit(days_ago - check.lag, net - 50, "ADP WAGES"))
          savings.push(deposit(days_ago - check.lag, 50, "DIRECT DEP"))
        }
      }
    }

    people.push(Papers { stubs })
    expected_cents += cents * 52 / (4 * 12)
  }

  people[0].statements = [statement("1", checking), statement("2", savings)]
  if share_accounts { people[1].statements = people[0].statements }
  found = income.assess(people, today(), Evidence {})
  expect found.monthly.units == expected_cents
  expect found.sources.map(source => source.payments.size) == [4, 4] and found.set_aside == []
}

data Banking { has_stub: Bool, is_split: Bool, lag: AnyLag }

// Every paycheck is deposited in the earner's own accounts.
fn banked_alone(number: Str, wording: Wording, checks: [Banking]) -> Papers {
  var papers = Papers { statements: [statement("{number}C", []), statement("{number}S", [])] }
  for nth, check in checks {
    days_ago = 10 + nth * 14
    if check.has_stub { papers.stubs.push(stub(days_ago, 1200, 900)) }
    parts: List<Usd> = if check.is_split { [850, 50] } else { [900] }
    lag = if check.is_split { min(check.lag, 4) } else { check.lag }
    for at, part in parts {
      papers.statements[at].deposits.push(deposit(days_ago - lag, part, wording.name))
    }
  }

  papers
}

test "people who bank their own pay earn together what they earn apart" (
  checks: [[Banking; 5]; 2],
  wordings: [Wording; 2],
) {
  people = List.filled_by(2, n => banked_alone("{n}", wordings[n], checks[n]))
  var apart = people.flat_map(papers => income.assess([papers], today(), Evidence {}).sources)
  for who, edit source in apart {
    if source.origin is :job(_, employer) { source.origin = :job(who, employer) }
  }

  together = income.assess(people, today(), Evidence {}).sources
  expect together == apart or together == apart.reversed()
}
