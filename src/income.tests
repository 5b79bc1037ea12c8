import ./application { Stub }
import ./sample_matches { Wording }
import ./sample_pay { Cents, Raise, calendar }
import ./samples {
  ago, biweekly_deposits, biweekly_stubs, bonus_stub, deposit, income_of, statement, stub, today,
}

test "loans and transfers aren't income, however regular they are" {
  regular = biweekly_deposits(6)
  expect income_of([], regular.map(each => Deposit { ..each, one_time: true })).monthly == 0
  expect income_of([], regular.map(each => Deposit { ..each, transfer: true })).monthly == 0
}

test "a stub from before the review takes its deposit with it" {
  found = income_of([stub(184, 1200, 900), stub(-30, 1200, 900)], [deposit(183, 900, "ADP")])
  expect found.sources == []
  expect found.set_aside.map(item => item.reason) == [:outside_review, :outside_review]
}

type Payer = rides | aunt

test "every cent that's deposited is listed once" (given: List<(u8, Cents, Payer, Bool)>) {
  deposits = given.map(((days, cents, payer, one_time)) => Deposit {
    ..deposit(days, Usd.units(cents), payer.name),
    one_time,
  })

  found = income_of([], deposits)
  listed = found.sources.sum(source => source.payments.sum(payment => payment.amount))
  expect listed + found.set_aside.sum(item => item.amount) == deposits.sum(each => each.amount)
}

test "two small payments that are dated together make a payday that isn't odd" {
  pay = [0, 7, 14, 21, 29].map(days => deposit(days, if days == 0 { 985 } else { 900 }, "ADP"))
  stubs = [stub(27, 407.51, 407.51)]
  deposits = pay + [deposit(27, 407.51, "ADP")]
  expect income_of(stubs, deposits + [deposit(28, 407.50, "ADP")]).monthly == 3973.66

  // If the stub takes the earlier deposit, allowing for that lag parts the two again.
  (days_ago, monthly): (Int, Usd) = each((27, 0), (28, 3973.66))
  source = income_of(stubs, deposits + [deposit(days_ago, 407.51, "ADP")]).sources[0]
  expect source.payments.count(payment => payment.date == ago(27)) == 2
  expect source.finding.monthly() == monthly
  expect (source.finding == :too_few_months) == (days_ago == 27)
}

test "marking extra payments keeps any number of them, of any size, from misleading" {
  (days, amount): (List<Int>, Usd) = each(([7, 21, 35], 45), ([7, 21], 1000), ([0], 300))
  stubs = biweekly_stubs(4)
  bonuses = days.map(day => stub(day, amount, amount))
  expect income_of(stubs + bonuses, []).monthly != 2600
  expect income_of(stubs + bonuses.map(each => Stub { ..each, bonus: amount }), []).monthly == 2600

  deposits = biweekly_deposits(4)
  refunds = days.map(day => deposit(day, amount, "ADP WAGES"))
  expect income_of([], deposits + refunds).monthly != 1950
  expect income_of([], deposits + refunds.map(each => Deposit { ..each, one_time: true })).monthly
    == 1950
}

type Hundreds = Int where 0 <= it <= 3
type Mark = unmarked | one_time | transfer | not_wages

// Some of these days are outside the review, and the others are near each other.
type Day = Int where -3 <= it <= 30

test "every cent on a stub or a statement is listed once" (
  checks: List<(Day, Hundreds, Hundreds, Hundreds, Wording)>,
  banked: List<(Day, Hundreds, Wording, Mark)>,
) {
  all_stubs = checks.map(((day, regular, bonus, net, employer)) => Stub {
    ..stub(day, Usd((regular + bonus) * 100), Usd(net * 100), employer.name),
    bonus: Usd(bonus * 100),
  })

  deposits = banked.map(((day, amount, from, mark)) => Deposit {
    ..deposit(day, Usd(amount * 100 + 100), from.name),
    one_time: mark is :one_time,
    transfer: mark is :transfer,
    not_wages: mark is :not_wages,
  })

  found = income_of(all_stubs, deposits)
  payments = found.sources.flat_map(source => source.payments)
  expect payments.sum(each => each.deposited else 0) + found.set_aside.sum(item => item.deposited)
    == deposits.sum(each => each.amount)

  checks_once =
    all_stubs.group_by(each => (each.date, each.gross, each.net, each.employer)).values()
  expect payments.filter(each => each.stub_net is not none).sum(each => each.amount)
      + found.set_aside.filter(item => item.is_on_stub).sum(item => item.amount)
    == checks_once.sum(copies => copies[0].gross)

  // Money that's marked as one-time or as a transfer might as well not have been shown, unless
  // it's the deposit of a bonus.
  needed = deposits.filter(each => if each.one_time {
    all_stubs.any(
      check => check.is_all_bonus()
        and check.net == each.amount
        and -2 <= time.days_between(check.date, each.date) <= 10
    )
  } else {
    not each.transfer
  })

  expect income_of(all_stubs, needed).sources == found.sources
}

test "one payer is one income in one person's accounts, and two in two people's" {
  first = statement("1", [0, 28, 56].map(days => deposit(days, 900, "Agency")))
  second = statement("2", [14, 42, 70].map(days => deposit(days, 900, "Agency")))
  one = assess([Papers { statements: [first, second] }], today(), Evidence {})
  two = assess(
    [Papers { statements: [first] }, Papers { statements: [second] }],
    today(),
    Evidence {},
  )
  expect one.sources.map(source => source.finding.monthly()) == [1950]
  expect two.sources.map(source => source.finding.monthly()) == [900, 900]
}

test "what's set aside is in order of date" {
  found = income_of(
    [bonus_stub(20, 100, 80)],
    [Deposit { ..deposit(3, 50, "Aunt"), one_time: true }, deposit(200, 50, "Rides")],
  )
  expect found.set_aside.map(item => item.reason) == [:outside_review, :bonus, :one_time]
}

// The second statement repeats some of the first.
fn with_excerpt(whole: [Deposit], excerpt: [Deposit]) -> Usd {
  statements = [statement("1", whole), statement("1", excerpt, days_ago: 5)]
  assess([Papers { statements }], today(), Evidence {}).monthly
}

fn pension() -> List<Deposit> { [5, 36, 66].map(days => deposit(days, 500, "Pension")) }

test "a gift that's shown twice doesn't pass its mark to an equal deposit" {
  gift = Deposit { ..deposit(5, 500, "Aunt"), one_time: true }
  expect with_excerpt(pension() + [gift], [gift]) == 500
}

test "a payment that's shown twice doesn't take the place of an equal deposit" {
  expect with_excerpt(pension() + [deposit(5, 500, "Aunt")], pension()[..1]) == 500
}

test "an excerpt that words a payer differently doesn't split an income" {
  expect with_excerpt(pension(), [deposit(66, 500, "STATE RETIREMENT")]) == 500
}

test "a stub counts once if a second copy punctuates its employer differently" {
  (one, other) =
    each(("Acme LLC", "Acme L.L.C."), ("Walmart", "Wal-Mart"), ("Acme Inc.", "Acme\u{a0}Inc."))
  stubs = [0, 14, 28].flat_map(days => [stub(days, 1200, 900, one), stub(days, 1200, 900, other)])
  expect income_of(stubs, []).monthly == 2600
}

test "a date that the bank adds doesn't split an income" {
  wordings = each(
    ["ACME 1/8", "ACME 12/25", "ACME 12/11"],
    ["ACME-20270108", "ACME-20261225", "ACME-20261211"],
  )
  expect income_of([], List.filled_by(3, n => deposit(n * 14, 900, wordings[n]))).monthly == 1950
}

const month_names: List<Text> = [
  "January", "February", "March", "April", "May", "June", "July", "August", "September", "October",
  "November", "December",
]

type DayOfMonth = Int where 1 <= it <= 31
type Layout = month_only | month_day | day_month | leading | in_full
data Dated { day: DayOfMonth, is_short: Bool, layout: Layout }

fn Dated.describe(self, payer: Str, month_name: Str) -> Text {
  month = if @is_short { month_name.first_bytes(3).upper_ascii() } else { "{month_name}" }
  match @layout {
    :month_only => "{payer} {month}"
    :month_day => "{payer} {month}. {@day}"
    :day_month => "{payer} {@day.zero_pad(2)}-{month}"
    :leading => "{month} {@day} {payer}"
    :in_full => "{payer} {month} {@day}, 2026"
  }
}

test "no date in words changes an income" (dates: [Dated; 12]) {
  deposits = ["Fund 32", "Fund 33"].flat_map(
    payer => List.filled_by(12, n => deposit(n * 14, 900, dates[n].describe(payer, month_names[n])))
  )
  expect income_of([], deposits).sources.map(source => source.finding.monthly()) == [1950, 1950]
}

test "a gift that's shown twice keeps its mark if one statement adds the month" {
  gift = deposit(5, 500, "Uncle")
  expect with_excerpt(pension() + [gift], [Deposit { ..gift, from: "Uncle JAN", one_time: true }])
    == 500
}

test "a source says whose job it is, or how its deposits under review are shown" {
  deposits = [deposit(200, 50, "Aunt April"), deposit(40, 50, "Aunt"), deposit(9, 50, "AUNT 12/30")]
  people = [
    Papers { statements: [statement("CU-1", deposits)] },
    Papers { stubs: [stub(0, 1200, 900)] },
  ]

  expect assess(people, today(), Evidence {}).sources.map(source => source.origin) == [
    :job(1, "acme"),
    :deposits([Description { account_number: "cu1", payer: "aunt", words: ["aunt"] }]),
  ]
}

// Ann hands in each of these accounts, and the others may too.
data Stay { is_bos: Bool, is_cys: Bool }
type Third = Int where 0 <= it <= 2

test "an income is the same wherever it moves among one applicant's accounts, in any order" (
  start: u8,
  stays: [Stay; 3],
  accounts: [Third; 8],
  raises: [Raise; 8],
) {
  irregular: List<Date> = [150, 149, 110, 80, 77, 45, 20, 3].map(ago)
  for paydays in Frequency.all.map(frequency => calendar(frequency, start, 8)) + [irregular] {
    deposits = List.filled_by(8, n => Deposit {
      date: paydays[n],
      amount: Usd(900 + raises[n]),
      from: "Pension",
    })

    var moved = List.filled_by(3, n => statement("{n}", []))
    for n, account in accounts.sorted() { moved[account].deposits.push(deposits[n]) }

    var people = List.filled(3, Papers {})
    for n, shown in moved {
      people[0].statements.push(shown)
      if stays[n].is_bos { people[1].statements.push(shown) }
      if stays[n].is_cys { people[2].statements.push(shown) }
    }

    unmoved: List<Papers> = [Papers { statements: [statement("1", deposits)] }]
    reordered = people.reversed().map(each => Papers { statements: each.statements.reversed() })
    findings = [unmoved, people, reordered].map(
      household => assess(household, paydays[7], Evidence { review_months: 12 }).sources
        .map(source => source.finding)
    )
    expect findings[0] is [:steady(_)] and findings[1] == findings[0] and findings[2] == findings[0]
  }
}
