import ./application { Stub }
import ./sample_pay { AnyLag, Cents, DayInSeries, Raise, calendar }
import ./samples {
  ago, biweekly_deposits, biweekly_stubs, deposit, income_of, later, statement, stub, today,
}

test "pay counts once, at gross if there are stubs" {
  expect income_of(biweekly_stubs(3), biweekly_deposits(each(0..13))).monthly == 2600
  expect income_of([], biweekly_deposits(3)).monthly == 1950
}

test "deposits make up for too few stubs" {
  expect income_of(biweekly_stubs(2), []).monthly == 0
  expect income_of(biweekly_stubs(2), biweekly_deposits(4)).monthly == 2275
}

test "a bonus is set aside, along with its deposit" {
  bonus = Stub { ..stub(5, 500, 350), bonus: 500 }
  with_bonus = Stub { ..stub(28, 1300, 980), bonus: 100 }
  found = income_of(biweekly_stubs(2) + [bonus, with_bonus], [deposit(5, 350, "ADP")])
  expect found.monthly == 2600 and found.sources.size == 1
  expect found.set_aside.map(item => (item.amount, item.reason)) == [(100, :bonus), (500, :bonus)]
}

test "loans and transfers aren't income, however regular they are" {
  regular = biweekly_deposits(6)
  expect income_of([], regular.map(each => Deposit { ..each, one_time: true })).monthly == 0
  expect income_of([], regular.map(each => Deposit { ..each, transfer: true })).monthly == 0
}

test "income that's marked as not wages counts beside a stub of the same amount" {
  support = biweekly_deposits(3).map(each => Deposit { ..each, not_wages: true })
  expect income_of(biweekly_stubs(3), support).monthly == 4550
}

test "a stub from before the review takes its deposit with it" {
  found = income_of([stub(184, 1200, 900), stub(-30, 1200, 900)], [deposit(183, 900, "ADP")])
  expect found.sources == []
  expect found.set_aside.map(item => item.reason) == [:outside_review, :outside_review]
}

test "a paycheck counts once when part of it goes to an account that isn't shown" {
  stubs = [0, 14, 28].map(days => stub(days, 1200, 961.18, "Riverside Medical Center"))
  deposits = [0, 14, 28].map(days => deposit(days, 861.18, "RIVERSIDE MEDICA PAYROLL"))
  expect income_of(stubs, deposits).monthly == 2600
}

test "a paycheck counts once when two banks credit its parts on different days" {
  stubs = [0, 14, 28].map(days => stub(days, 1200, 961.18))
  statements = [
    statement("1", [2, 16, 30].map(days => deposit(days, 861.18, "ADP WAGES"))),
    statement("2", [0, 14, 28].map(days => deposit(days, 100, "DIRECT DEP"))),
  ]
  expect assess([Papers { stubs, statements }], today(), Evidence {}).monthly == 2600
}

test "a paycheck counts once when cash was taken back from it" {
  stubs = [4, 18, 32].map(days => stub(days, 1200, 961.18))
  deposits = [0, 14, 28].map(days => deposit(days, 921.18, "BRANCH DEPOSIT"))
  expect income_of(stubs, deposits).monthly == 2600
}

// One real paycheck, and how it shows in the papers.
type Showing = stub_only | stub_twice | whole | split
type Lag = Int where -2 <= it <= 4
type Overtime = Int where 0 <= it <= 2
data Paycheck { overtime_cents: Overtime, showing: Showing, lag: Lag }

// Two people are paid nearly the same on the same days, so many false matches are on offer.
test "a household's income is what it was really paid, however that shows" (
  paychecks: [[Paycheck; 4]; 2],
  share_an_employer: Bool,
  share_accounts: Bool,
) {
  var people = List<Papers>(), checking = List<Deposit>(), savings = List<Deposit>()
  var expected_cents = 0
  for earner, checks in paychecks {
    employer = if share_an_employer or earner == 0 { "Acme" } else { "Bolt" }
    var stubs = List<Stub>(), cents = 0
    for week, check in checks {
      days_ago = 4 + week * 7
      net = Usd.units(80_000 + check.overtime_cents)
      cents += 100_000 + check.overtime_cents
      stubs.push(stub(days_ago, net + 200, net, employer))
      match check.showing {
        :stub_only => {}
        :stub_twice => stubs.push(stub(days_ago, net + 200, net, employer))
        :whole => checking.push(deposit(days_ago - check.lag, net, "ADP WAGES"))
        :split => {
          checking.push(deposit(days_ago - check.lag, net - 50, "ADP WAGES"))
          savings.push(deposit(days_ago - check.lag, 50, "DIRECT DEP"))
        }
      }
    }

    people.push(Papers { stubs })
    expected_cents += cents * 52 / (4 * 12)
  }

  people[0].statements = [statement("1", checking), statement("2", savings)]
  if share_accounts { people[1].statements = people[0].statements }
  found = assess(people, today(), Evidence {})
  expect found.monthly.units == expected_cents
  expect found.sources.map(source => source.payments.size) == [4, 4] and found.set_aside == []
}

// Some of a paycheck, as a bank shows it. The rest is taken as cash, or goes to an unseen account.
type Dollars = Int where 1 <= it <= 961
type Wording = acme | adp | branch | mobile
data Portion { dollars: Dollars, wording: Wording, lag: Lag, is_saved: Bool }

// Whole dollars never add up to this net pay, so no stub matches to the cent.
fn partly_banked(earner: Int, checks: [[Portion?; 3]], days_apart: Int) -> Papers {
  var papers = Papers { statements: [statement("C{earner}", []), statement("S{earner}", [])] }
  for nth, portions in checks {
    days_ago = 4 + nth * days_apart
    papers.stubs.push(stub(days_ago, 1200, 961.18))
    var dollars_left = 961
    for portion in portions.filter_map(shown => shown) {
      dollars = min(portion.dollars, dollars_left)
      if dollars == 0 { break }
      dollars_left -= dollars
      edit into = papers.statements[if portion.is_saved { 1 } else { 0 }]
      into.deposits.push(deposit(days_ago - portion.lag, Usd(dollars), portion.wording.name))
    }
  }

  papers
}

test "a paycheck counts once, whatever part of it shows and whatever the bank calls it" (
  paychecks: [[[Portion?; 3]; 4]; 2],
  is_weekly: Bool,
) {
  people = List.filled_by(2, n => partly_banked(n, paychecks[n], if is_weekly { 7 } else { 14 }))
  found = assess(people, today(), Evidence {})
  expect found.monthly == if is_weekly { 10_400 } else { 5200 }
  expect found.sources.map(source => source.payments.size) == [4, 4] and found.set_aside == []

  banked = people.flat_map(papers => papers.statements).flat_map(shown => shown.deposits)
  payments = found.sources.flat_map(source => source.payments)
  expect payments.sum(payment => payment.deposited else 0) == banked.sum(each => each.amount)
}

type Payer = rides | aunt

test "every cent that's deposited is listed once" (given: List<(u8, Cents, Payer, Bool)>) {
  deposits = given.map(((days, cents, payer, one_time)) => Deposit {
    ..deposit(days, Usd.units(cents), payer.name),
    one_time,
  })

  found = income_of([], deposits)
  listed = found.sources.sum(source => source.payments.sum(payment => payment.amount))
  expect listed + found.set_aside.sum(item => item.amount) == deposits.sum(each => each.amount)
}

test "two small payments that are dated together make a payday that isn't odd" {
  pay = [0, 7, 14, 21, 29].map(days => deposit(days, if days == 0 { 985 } else { 900 }, "ADP"))
  stubs = [stub(27, 407.51, 407.51)]
  deposits = pay + [deposit(27, 407.51, "ADP")]
  expect income_of(stubs, deposits + [deposit(28, 407.50, "ADP")]).monthly == 3973.66

  // If the stub takes the earlier deposit, allowing for that lag parts the two again.
  (days_ago, monthly): (Int, Usd) = each((27, 0), (28, 3973.66))
  source = income_of(stubs, deposits + [deposit(days_ago, 407.51, "ADP")]).sources[0]
  expect source.payments.count(payment => payment.date == ago(27)) == 2
  expect source.finding.monthly() == monthly
  expect (source.finding == :too_few_months) == (days_ago == 27)
}

test "marking extra payments keeps any number of them, of any size, from misleading" {
  (days, amount): (List<Int>, Usd) = each(([7, 21, 35], 45), ([7, 21], 1000), ([0], 300))
  stubs = biweekly_stubs(4)
  bonuses = days.map(day => stub(day, amount, amount))
  expect income_of(stubs + bonuses, []).monthly != 2600
  expect income_of(stubs + bonuses.map(each => Stub { ..each, bonus: amount }), []).monthly == 2600

  deposits = biweekly_deposits(4)
  refunds = days.map(day => deposit(day, amount, "ADP WAGES"))
  expect income_of([], deposits + refunds).monthly != 1950
  expect income_of([], deposits + refunds.map(each => Deposit { ..each, one_time: true })).monthly
    == 1950
}

fn bonus_stub(days_ago: Int, gross: Usd, net: Usd) -> Stub {
  Stub { ..stub(days_ago, gross, net), bonus: gross }
}

test "a bonus with no deposit doesn't hide the paycheck of the next day" {
  deposits = biweekly_deposits(6, 900, "Acme")
  found = income_of([bonus_stub(29, 100, 80)], deposits)
  expect found.monthly == 1950 and income_of([], deposits).monthly == 1950
  expect found.set_aside.map(item => (item.amount, item.reason)) == [(100, :bonus)]
}

type SmallBonus = Amount where 0.01 <= it < 861.18

// Each paycheck is banked in whole, and then just in part.
test "marked bonuses that are smaller than the paychecks change no income, on any days" (
  bonuses: [(DayInSeries, SmallBonus, Bool); 3],
  has_stub: [Bool; 6],
) {
  for banked in [Usd(961.18), 861.18] {
    var stubs = List<Stub>(), deposits = biweekly_deposits(6, banked, "Acme")
    for n, is_shown in has_stub {
      if is_shown { stubs.push(stub(n * 14, 1200, 961.18)) }
    }

    expected = income_of(stubs, deposits).monthly
    var unbanked = List<Usd>()
    for (days_ago, amount, is_deposited) in bonuses {
      // Two that add up to a paycheck are an exact match for it, as limits.tests shows.
      if not is_deposited {
        if unbanked.has(banked - amount) { continue }
        unbanked.push(amount)
      }

      // Equal stubs are one stub that was handed in twice, so it was paid once.
      bonus = bonus_stub(days_ago, amount, amount)
      is_new = not stubs.has(bonus)
      stubs.push(bonus)
      if is_deposited and is_new { deposits.push(deposit(days_ago, amount, "Acme")) }
    }

    expect expected > 0 and income_of(stubs, deposits).monthly == expected
  }
}

test "a deposit that may hold some of a bonus isn't taken for a paycheck" {
  bonuses = [bonus_stub(28, 100, 80), bonus_stub(42, 100, 80)]
  var deposits = biweekly_deposits(6, 900, "Acme")
  for at in [2, 3] { deposits[at].amount = 980 }
  expect income_of(bonuses, deposits).monthly == 1300

  // The same $50 of every check is banked here.
  saved = biweekly_deposits(3, 50, "Acme")
  expect income_of([bonus_stub(7, 100, 80)], saved + [deposit(7, 50, "Acme")]).monthly == 108.33
}

type Hundreds = Int where 0 <= it <= 3
type Mark = unmarked | one_time | transfer | not_wages

// Some of these days are outside the review, and the others are near each other.
type Day = Int where -3 <= it <= 30

test "every cent on a stub or a statement is listed once" (
  checks: List<(Day, Hundreds, Hundreds, Hundreds, Wording)>,
  banked: List<(Day, Hundreds, Wording, Mark)>,
) {
  all_stubs = checks.map(((day, regular, bonus, net, employer)) => Stub {
    ..stub(day, Usd((regular + bonus) * 100), Usd(net * 100), employer.name),
    bonus: Usd(bonus * 100),
  })

  deposits = banked.map(((day, amount, from, mark)) => Deposit {
    ..deposit(day, Usd(amount * 100 + 100), from.name),
    one_time: mark is :one_time,
    transfer: mark is :transfer,
    not_wages: mark is :not_wages,
  })

  found = income_of(all_stubs, deposits)
  payments = found.sources.flat_map(source => source.payments)
  expect payments.sum(each => each.deposited else 0) + found.set_aside.sum(item => item.deposited)
    == deposits.sum(each => each.amount)

  checks_once =
    all_stubs.group_by(each => (each.date, each.gross, each.net, each.employer)).values()
  expect payments.filter(each => each.stub_net is not none).sum(each => each.amount)
      + found.set_aside.filter(item => item.is_on_stub).sum(item => item.amount)
    == checks_once.sum(copies => copies[0].gross)

  // Money that's marked as one-time or as a transfer might as well not have been shown, unless
  // it's the deposit of a bonus.
  needed = deposits.filter(each => if each.one_time {
    all_stubs.any(
      check => check.is_all_bonus()
        and check.net == each.amount
        and -2 <= time.days_between(check.date, each.date) <= 10
    )
  } else {
    not each.transfer
  })

  expect income_of(all_stubs, needed).sources == found.sources
}

test "one payer is one income in one person's accounts, and two in two people's" {
  first = statement("1", [0, 28, 56].map(days => deposit(days, 900, "Agency")))
  second = statement("2", [14, 42, 70].map(days => deposit(days, 900, "Agency")))
  one = assess([Papers { statements: [first, second] }], today(), Evidence {})
  two = assess(
    [Papers { statements: [first] }, Papers { statements: [second] }],
    today(),
    Evidence {},
  )
  expect one.sources.map(source => source.finding.monthly()) == [1950]
  expect two.sources.map(source => source.finding.monthly()) == [900, 900]
}

test "a check counts once if it's banked as late as the standards allow, and no later" {
  late_deposit_days = each(4, 10, 20)
  sources = [0, 1].map(extra => {
    banked = deposit(30 - late_deposit_days - extra, 900, "Branch")
    papers = Papers { stubs: [stub(30, 1200, 900)], statements: [statement("1", [banked])] }
    assess([papers], today(), Evidence { late_deposit_days }).sources.size
  })

  expect sources == [1, 2]
}

test "what's set aside is in order of date" {
  found = income_of(
    [bonus_stub(20, 100, 80)],
    [Deposit { ..deposit(3, 50, "Aunt"), one_time: true }, deposit(200, 50, "Rides")],
  )
  expect found.set_aside.map(item => item.reason) == [:outside_review, :bonus, :one_time]
}

// The second statement repeats some of the first.
fn with_excerpt(whole: [Deposit], excerpt: [Deposit]) -> Usd {
  statements = [statement("1", whole), statement("1", excerpt, days_ago: 5)]
  assess([Papers { statements }], today(), Evidence {}).monthly
}

fn pension() -> List<Deposit> { [5, 36, 66].map(days => deposit(days, 500, "Pension")) }

test "a gift that's shown twice doesn't pass its mark to an equal deposit" {
  gift = Deposit { ..deposit(5, 500, "Aunt"), one_time: true }
  expect with_excerpt(pension() + [gift], [gift]) == 500
}

test "a payment that's shown twice doesn't take the place of an equal deposit" {
  expect with_excerpt(pension() + [deposit(5, 500, "Aunt")], pension()[..1]) == 500
}

test "an excerpt that words a payer differently doesn't split an income" {
  expect with_excerpt(pension(), [deposit(66, 500, "STATE RETIREMENT")]) == 500
}

test "a stub counts once if a second copy punctuates its employer differently" {
  (one, other) =
    each(("Acme LLC", "Acme L.L.C."), ("Walmart", "Wal-Mart"), ("Acme Inc.", "Acme\u{a0}Inc."))
  stubs = [0, 14, 28].flat_map(days => [stub(days, 1200, 900, one), stub(days, 1200, 900, other)])
  expect income_of(stubs, []).monthly == 2600
}

test "a date that the bank adds doesn't split an income" {
  wordings = each(
    ["ACME 1/8", "ACME 12/25", "ACME 12/11"],
    ["ACME-20270108", "ACME-20261225", "ACME-20261211"],
  )
  expect income_of([], List.filled_by(3, n => deposit(n * 14, 900, wordings[n]))).monthly == 1950
}

test "a stub takes its owner's deposit before a housemate's equal one" {
  (hers, his) = each(("1", "2"), ("2", "1"))
  ann = Papers { stubs: biweekly_stubs(3), statements: [statement(hers, biweekly_deposits(6))] }
  bo = Papers { statements: [statement(his, [0, 31, 61].map(days => deposit(days, 900, "SSA")))] }
  found = assess([ann, bo], today(), Evidence {})
  expect found.sources.map(source => source.finding.monthly()) == [2600, 900]
}

data Banking { has_stub: Bool, is_split: Bool, lag: AnyLag }

// Every paycheck is deposited in the earner's own accounts.
fn banked_alone(number: Str, wording: Wording, checks: [Banking]) -> Papers {
  var papers = Papers { statements: [statement("{number}C", []), statement("{number}S", [])] }
  for nth, check in checks {
    days_ago = 10 + nth * 14
    if check.has_stub { papers.stubs.push(stub(days_ago, 1200, 900)) }
    parts: List<Usd> = if check.is_split { [850, 50] } else { [900] }
    lag = if check.is_split { min(check.lag, 4) } else { check.lag }
    for at, part in parts {
      papers.statements[at].deposits.push(deposit(days_ago - lag, part, wording.name))
    }
  }

  papers
}

test "people who bank their own pay earn together what they earn apart" (
  checks: [[Banking; 5]; 2],
  wordings: [Wording; 2],
) {
  people = List.filled_by(2, n => banked_alone("{n}", wordings[n], checks[n]))
  var apart = people.flat_map(papers => assess([papers], today(), Evidence {}).sources)
  for who, edit source in apart {
    if source.origin is :job(_, employer) { source.origin = :job(who, employer) }
  }

  together = assess(people, today(), Evidence {}).sources
  expect together == apart or together == apart.reversed()
}

// Checks are banked in order of `turn`, so any two may be neighbors.
data PaperCheck { turn: u8, goes_with_next: Bool, lag: AnyLag }

// Two people have four weekly stubs each, all within 31 days.
test "a check counts once, at its own net pay, whichever other it's banked with" (
  checks: [PaperCheck; 8],
  share_account: Bool,
) {
  // No two of these have the same sum as any others.
  stubs = List.filled_by(
    8,
    n => stub((n % 4) * 7 + (n / 4) * 10, 600, Usd.units(48_000 + 2.pow(n)), "Firm {n / 4}"),
  )

  var waiting = List.filled_by(8, n => n).sorted_by(n => checks[n].turn), deposits = List<Deposit>()
  while waiting.pop() is some(n) {
    var date = stubs[n].date, amount = stubs[n].net
    if checks[n].goes_with_next and waiting.pop() is some(other) {
      date = max(date, stubs[other].date)
      amount += stubs[other].net
    }

    deposits.push(Deposit { date: later(date, checks[n].lag), amount, from: "BRANCH" })
  }

  ann = Papers { stubs: stubs[..4], statements: [statement("1", deposits)] }
  bo = Papers { stubs: stubs[4..], statements: if share_account { ann.statements } else { [] } }
  found = assess([ann, bo], today(), Evidence {})
  expect found.monthly == 5200 and found.set_aside == [] and found.guessed_payers == []

  payments = found.sources.flat_map(source => source.payments)
  expect payments.size == 8 and payments.all(payment => payment.deposited == payment.stub_net)
}

const month_names: List<Text> = [
  "January", "February", "March", "April", "May", "June", "July", "August", "September", "October",
  "November", "December",
]

type DayOfMonth = Int where 1 <= it <= 31
type Layout = month_only | month_day | day_month | leading | in_full
data Dated { day: DayOfMonth, is_short: Bool, layout: Layout }

fn Dated.describe(self, payer: Str, month_name: Str) -> Text {
  month = if @is_short { month_name.first_bytes(3).upper_ascii() } else { "{month_name}" }
  match @layout {
    :month_only => "{payer} {month}"
    :month_day => "{payer} {month}. {@day}"
    :day_month => "{payer} {@day.zero_pad(2)}-{month}"
    :leading => "{month} {@day} {payer}"
    :in_full => "{payer} {month} {@day}, 2026"
  }
}

test "no date in words changes an income" (dates: [Dated; 12]) {
  deposits = ["Fund 32", "Fund 33"].flat_map(
    payer => List.filled_by(12, n => deposit(n * 14, 900, dates[n].describe(payer, month_names[n])))
  )
  expect income_of([], deposits).sources.map(source => source.finding.monthly()) == [1950, 1950]
}

test "a gift that's shown twice keeps its mark if one statement adds the month" {
  gift = deposit(5, 500, "Uncle")
  expect with_excerpt(pension() + [gift], [Deposit { ..gift, from: "Uncle JAN", one_time: true }])
    == 500
}

// These could be taken for a paycheck, for part of two checks, for other income or for none of
// them.
const bonus_nets: List<Usd> = [900, 450, 300, 80, 1400]

test "a bonus that's marked twice takes no other deposit, whatever its size and day" (
  days_ago: DayInSeries,
  lag: AnyLag,
  has_stub: [Bool; 6],
  is_named: Bool,
) {
  // The first stub has no deposit, and makes sure that there's a job.
  var stubs: List<Stub> = [stub(35, 500, 450)]
  for n, is_shown in has_stub {
    if is_shown { stubs.push(stub(n * 14, 1200, 900)) }
  }

  deposits = (if is_named { biweekly_deposits(6, 900, "Acme") } else { biweekly_deposits(6) })
    + [8, 38, 68].map(days => deposit(days, 300, "Pension"))
  expected = income_of(stubs, deposits).sources
  for net in bonus_nets {
    marked = Deposit { ..deposit(days_ago - lag, net, "Acme"), one_time: true }
    found = income_of(stubs + [bonus_stub(days_ago, 2000, net)], deposits + [marked])
    expect found.sources == expected
    expect found.set_aside.map(item => item.amount).sorted() == [net, 2000]
  }
}

test "a marked deposit is a bonus's only if it's one-time, to the cent and near enough" {
  (days_ago, amount, one_time, monthly): (Int, Usd, Bool, Usd) = each(
    (31, 1400, true, 1950),
    (32, 1400, true, 1625),
    (19, 1400, true, 1950),
    (18, 1400, true, 1625),
    (29, 1400.01, true, 1625),
    (29, 1400, false, 1625),
  )
  marked = Deposit { ..deposit(days_ago, amount, "Acme"), one_time, transfer: not one_time }
  deposits = biweekly_deposits(6, 900, "Acme") + [marked]
  expect income_of([bonus_stub(29, 2000, 1400)], deposits).monthly == monthly
}

test "of two equal bonuses with one marked deposit, neither hides a paycheck or counts as one" {
  bonuses = [bonus_stub(29, 2000, 800), bonus_stub(30, 2000, 800)]
  banked = deposit(28, 800, "Acme")
  deposits = biweekly_deposits(6, 900, "Acme") + [Deposit { ..banked, one_time: true }]
  expect income_of(bonuses, deposits).monthly == 1950
  expect income_of(bonuses, deposits + [banked]).monthly == 1950
}

test "a source says whose job it is, or how its deposits under review are shown" {
  deposits = [deposit(200, 50, "Aunt April"), deposit(40, 50, "Aunt"), deposit(9, 50, "AUNT 12/30")]
  people = [
    Papers { statements: [statement("CU-1", deposits)] },
    Papers { stubs: [stub(0, 1200, 900)] },
  ]

  expect assess(people, today(), Evidence {}).sources.map(source => source.origin) == [
    :job(1, "acme"),
    :deposits([Description { account_number: "cu1", payer: "aunt", words: ["aunt"] }]),
  ]
}

// Ann hands in each of these accounts, and the others may too.
data Stay { is_bos: Bool, is_cys: Bool }
type Third = Int where 0 <= it <= 2

test "an income is the same wherever it moves among one applicant's accounts, in any order" (
  start: u8,
  stays: [Stay; 3],
  accounts: [Third; 8],
  raises: [Raise; 8],
) {
  irregular: List<Date> = [150, 149, 110, 80, 77, 45, 20, 3].map(ago)
  for paydays in Frequency.all.map(frequency => calendar(frequency, start, 8)) + [irregular] {
    deposits = List.filled_by(8, n => Deposit {
      date: paydays[n],
      amount: Usd(900 + raises[n]),
      from: "Pension",
    })

    var moved = List.filled_by(3, n => statement("{n}", []))
    for n, account in accounts.sorted() { moved[account].deposits.push(deposits[n]) }

    var people = List.filled(3, Papers {})
    for n, shown in moved {
      people[0].statements.push(shown)
      if stays[n].is_bos { people[1].statements.push(shown) }
      if stays[n].is_cys { people[2].statements.push(shown) }
    }

    unmoved: List<Papers> = [Papers { statements: [statement("1", deposits)] }]
    reordered = people.reversed().map(each => Papers { statements: each.statements.reversed() })
    findings = [unmoved, people, reordered].map(
      household => assess(household, paydays[7], Evidence { review_months: 12 }).sources
        .map(source => source.finding)
    )
    expect findings[0] is [:steady(_)] and findings[1] == findings[0] and findings[2] == findings[0]
  }
}
