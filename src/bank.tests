import ./application { Person }
import ./income
import ./samples {
  deposit, gift, household, income_only, letter_for, statement, stub, today, transfer,
}

fn savings_of(statements: [Statement], new_money_days: Days = 0) -> Savings {
  savings(accounts([Papers { statements }]), today(), Standards { ..income_only, new_money_days })
}

test "a joint account that both people hand in counts once" {
  joint = accounts([
    Papers { statements: [statement("CU-77", [deposit(3, 900, "SSA TREAS")], 5000)] },
    Papers { statements: [statement(" cu-77", [deposit(3, 900, "Social Security")], 5000)] },
  ])
  expect joint.size == 1 and joint[0].holders == [0, 1] and joint[0].deposits().size == 1
  expect savings(joint, today(), income_only).total == 5000
}

test "statements may overlap, and twins on one statement are both kept" {
  (early, twin, late) =
    (deposit(40, 10, "Rides"), deposit(20, 50, "Rides"), deposit(1, 30, "Rides"))
  papers = Papers {
    statements: [statement("1", [late, twin]), statement("1", [twin, early, twin])],
  }

  expect accounts([papers])[0].deposits() == [early, twin, twin, late]
}

test "a mark on either copy of a deposit holds" {
  plain = deposit(3, 900, "Aunt")
  gift = Deposit { ..plain, one_time: true }
  papers = Papers { statements: [statement("1", [plain]), statement("1", [gift])] }
  expect accounts([papers])[0].deposits() == [gift]
}

test "savings are each account's latest balance" {
  expect savings_of([
    statement("1", [], 9000, 35),
    statement("1", [], 700, 5),
    statement("2", [], 50),
  ]).total == 750
  expect savings_of([statement("1", [], 900), statement("1", [], 700)]).total == 700
  expect savings_of([statement("1", [], 900), statement("2", [], -200)]).total == 700
  expect savings_of([statement("1", [], -200)]).total == 0
}

test "a balance that's old, or dated after the review, doesn't count" {
  expect savings_of([
    statement("1", [], 1, 41),
    statement("2", [], 20, 42),
    statement("3", [], 300, -1),
  ]) == Savings { total: 1, out_of_date: ["2", "3"] }
}

test "one-time money is left out of savings until it's old enough, even before the months under review" {
  (days, age) = (each(0, 1, 60, 1000), each(-1, 0, 1, 59, 60, 999, 1000))
  expect savings_of([statement("1", [gift(age, 300)], 1000)], days).total
    == if 0 <= age < days { 700 } else { 1000 }
}

test "only what's marked one-time, and not as a transfer, is new money" {
  (one_time, transfer, not_wages) = (each(false, true), each(false, true), each(false, true))
  marked = Deposit { ..deposit(1, 300, "Aunt"), one_time, transfer, not_wages }
  expect savings_of([statement("1", [marked], 1000)], 60).new_money
    == if one_time and not transfer { 300 } else { 0 }
}

test "new money has to be in a balance that counts, whichever statement shows it" {
  expect savings_of(
    [
      statement("1", [gift(50, 1)], 5000, 42),
      statement("2", [gift(55, 2)], 5000, 50),
      statement("2", [], 1000, 10),
      statement("2", [gift(10, 4), gift(9, 8)], 5000, -1),
    ],
    60,
  ) == Savings { total: 994, new_money: 6, out_of_date: ["1"] }
}

test "new money comes off the other accounts too, down to nothing, and makes no overdraft" {
  moved = statement("1", [gift(5, 300)], 0)
  expect savings_of([moved, statement("2", [], 1000)], 60).total == 700
  expect savings_of([moved, statement("2", [], 100)], 60).total == 0
  expect savings_of([moved, statement("2", [], 100)], 60).overdraft is none
  expect savings_of([moved, statement("2", [], -100)], 60).overdraft == 100
}

test "new money that several statements show comes off once, and twins on one statement both do" {
  twins = statement("1", [gift(5, 300), gift(5, 300)], 1000)
  reworded = statement("1", [Deposit { ..gift(5, 300), from: "Deposit" }], 1000)
  expect savings_of([reworded, twins, twins], 60).total == 400
}

test "a mark on any copy of a deposit settles whether it's new money" {
  plain = deposit(5, 300, "Aunt")
  copies = [plain, gift(5, 300), Deposit { ..plain, transfer: true }]
  statements = copies.map(shown => statement("1", [shown], 1000))
  expect savings_of(statements[..2], 60).total == 700
  expect savings_of(statements, 60).total == 1000
}

test "of two equal deposits, a copy that's worded like neither may mark the wrong one as new" {
  both = statement("1", [deposit(5, 300, "Acme"), deposit(5, 300, "Mom")], 1000)
  vague = statement("1", [gift(5, 300, "Deposit")], 1000)
  named = statement("1", [gift(5, 300, "Mom")], 1000)
  expect savings_of([both, each(vague, named)], 60).new_money == 300
  expect savings_of([both, vague, named], 60).new_money == 600
}

type Day = Int where 0 <= it <= 2
type Wording = acme | adp

fn merged(statements: [Statement]) -> List<Deposit> {
  accounts([Papers { statements }]).flat_map(account => account.deposits())
}

test "the order of statements changes nothing, nor does that of one statement's deposits" (
  given: List<List<(Day, Wording, Bool)>>,
) {
  statements = given.map(lines => statement("1", lines.map(((day, from, one_time)) => Deposit {
    ..deposit(day, 50, from.name),
    one_time,
  })))

  expect merged(statements).is_sorted() and merged(statements) == merged(statements.reversed())
  expect merged(statements)
    == merged(statements.map(each => Statement { ..each, deposits: each.deposits.reversed() }))
}

data Line { day: Day, from: Wording, one_time: Bool, transfer: Bool, not_wages: Bool }

fn Line.deposit(self) -> Deposit {
  Deposit {
    ..deposit(@day, 50, @from.name),
    one_time: @one_time,
    transfer: @transfer,
    not_wages: @not_wages,
  }
}

test "a statement that only repeats some of another's lines changes nothing" (
  lines: List<(Line, Bool)>,
  excerpt_day: Day,
) {
  whole = statement(
    "1",
    lines.map(((line, _)) => line.deposit()) + [deposit(9, 1, "Interest")],
    days_ago: 1,
  )
  repeated = lines.filter(((_, is_repeated)) => is_repeated).map(((line, _)) => line.deposit())

  // The excerpt may spell a payer differently, leave marks off, or use other words altogether.
  for excerpt in [
    repeated,
    repeated.map(each => Deposit { ..each, from: "{each.from}, Inc." }),
    repeated.map(each => Deposit { date: each.date, amount: each.amount, from: each.from }),
    repeated.map(each => Deposit { ..each, from: "Deposit" }),
  ] {
    expect merged([statement("1", excerpt, days_ago: excerpt_day), whole])
      == whole.deposits.sorted()
  }
}

type Digit = Int where 0 <= it <= 1

// Each digit comes with the choice of what's typed before it.
fn typed(number: [(Digit, u8)]) -> Text {
  gaps = ["", " ", "-", ".", "/", "#", " – ", "\u{a0}"]
  number.map(((digit, gap)) => "{gaps[Int(gap) % gaps.size]}{digit}").join("")
}

test "two statements are of one account just if their numbers have the same letters and digits" (
  one: [(Digit, u8); 3],
  other: [(Digit, u8); 3],
) {
  is_same = one.map(each => each.0) == other.map(each => each.0)
  first = statement("CU{typed(one)}", [], 100)
  expect savings_of([first, statement("cu{typed(other)}", [], 100)]).total
    == if is_same { 100 } else { 200 }
  expect savings_of([first, statement("FN{typed(other)}", [], 100)]).total == 200
}

test "the savings that are asked for make up an overdraft that moved money leaves, and new money" {
  ann = Person {
    name: "Ann",
    stubs: [36, 22, 8].map(days => stub(days, 1200, 900, "Acme")),
    statements: [
      statement("1", [gift(11, 300)], 1500, 8),
      statement("2", [transfer(4, 1500, "From checking")], -250),
    ],
  }

  rules = Standards { ..income_only, savings_months: 12, new_money_days: 60 }
  expect letter_for(rules, household([ann], rent: 1000)) == """
    Application of Ann, reviewed on 2027-01-08

    Decision: decline. Income falls short, and nothing else shown makes up for it.

    The test
      The rent is $1,000.00 a month.
      The standards ask for an income of 3 times that: $3,000.00 a month.
      The household's steady income is $2,600.00 a month.
      That is $400.00 short.
      Covering it for 12 months takes savings of $4,800.00, and $0.00 was shown.
      That leaves out $300.00 of one-time money from the last 60 days.
      Transfers of $1,500.00 may be in two balances, and count once.
      An overdraft of $250.00 has to be made up first.

    Income
      Acme: $2,600.00 a month.
        Paid every two weeks: $3,600.00 over 3 paydays.
      Gift: $300.00 isn't counted, because it's one-time money.
      From checking: $1,500.00 isn't counted, because it's a transfer.

    Any one of these would be enough
      Stubs or deposits that show another $400.00 a month of steady income.
      A voucher that pays another $133.34 of the rent each month.
      Bank statements that show another $5,350.00 of savings.

    """
}

// The second statement repeats some of the first.
fn with_excerpt(whole: [Deposit], excerpt: [Deposit]) -> Usd {
  statements = [statement("1", whole), statement("1", excerpt, days_ago: 5)]
  income.assess([Papers { statements }], today(), Evidence {}).monthly
}

fn pension() -> List<Deposit> { [5, 36, 66].map(days => deposit(days, 500, "Pension")) }

test "a gift that's shown twice doesn't pass its mark to an equal deposit" {
  gift = Deposit { ..deposit(5, 500, "Aunt"), one_time: true }
  expect with_excerpt(pension() + [gift], [gift]) == 500
}

test "a payment that's shown twice doesn't take the place of an equal deposit" {
  expect with_excerpt(pension() + [deposit(5, 500, "Aunt")], pension()[..1]) == 500
}

test "an excerpt that words a payer differently doesn't split an income" {
  expect with_excerpt(pension(), [deposit(66, 500, "STATE RETIREMENT")]) == 500
}

test "a gift that's shown twice keeps its mark if one statement adds the month" {
  gift = deposit(5, 500, "Uncle")
  expect with_excerpt(pension() + [gift], [Deposit { ..gift, from: "Uncle JAN", one_time: true }])
    == 500
}
