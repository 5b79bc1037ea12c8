// Statements are merged into accounts, so that each deposit counts once.
import ./application { Application, Person }
import ./income
import ./letter
import ./report
import ./samples { deposit, every_way, income_only, salaried, savings_of, statement, today }
import ./savings
import ./standards { Evidence }

test "a joint account that both people hand in counts once" {
  joint = accounts([
    Papers { statements: [statement("CU-77", [deposit(3, 900, "SSA TREAS")], 5000)] },
    Papers { statements: [statement(" cu-77", [deposit(3, 900, "Social Security")], 5000)] },
  ])
  expect joint.size == 1 and joint[0].holders == [0, 1] and joint[0].deposits().size == 1
  expect savings.add_up(joint, today(), income_only).total == 5000
}

test "statements may overlap, and twins on one statement are both kept" {
  (early, twin, late) =
    (deposit(40, 10, "Rides"), deposit(20, 50, "Rides"), deposit(1, 30, "Rides"))
  papers = Papers {
    statements: [statement("1", [late, twin]), statement("1", [twin, early, twin])],
  }

  expect accounts([papers])[0].deposits() == [early, twin, twin, late]
}

test "a mark on either copy of a deposit holds" {
  plain = deposit(3, 900, "Aunt")
  gift = Deposit { ..plain, one_time: true }
  papers = Papers { statements: [statement("1", [plain]), statement("1", [gift])] }
  expect accounts([papers])[0].deposits() == [gift]
}

type Day = Int where 0 <= it <= 2
type Wording = acme | adp

fn merged(statements: [Statement]) -> List<Deposit> {
  accounts([Papers { statements }]).flat_map(account => account.deposits())
}

test "the order of statements changes nothing, nor does that of one statement's deposits" (
  given: List<List<(Day, Wording, Bool)>>,
) {
  statements = given.map(lines => statement("1", lines.map(((day, from, one_time)) => Deposit {
    ..deposit(day, 50, from.name),
    one_time,
  })))

  expect merged(statements).is_sorted() and merged(statements) == merged(statements.reversed())
  expect merged(statements)
    == merged(statements.map(each => Statement { ..each, deposits: each.deposits.reversed() }))
}

data Line { day: Day, from: Wording, one_time: Bool, transfer: Bool, not_wages: Bool }

fn Line.deposit(self) -> Deposit {
  Deposit {
    ..deposit(@day, 50, @from.name),
    one_time: @one_time,
    transfer: @transfer,
    not_wages: @not_wages,
  }
}

test "a statement that only repeats some of another's lines changes nothing" (
  lines: List<(Line, Bool)>,
  excerpt_day: Day,
) {
  whole = statement(
    "1",
    lines.map(((line, _)) => line.deposit()) + [deposit(9, 1, "Interest")],
    days_ago: 1,
  )
  repeated = lines.filter(((_, is_repeated)) => is_repeated).map(((line, _)) => line.deposit())

  // The excerpt may spell a payer differently, leave marks off, or use other words altogether.
  for excerpt in [
    repeated,
    repeated.map(each => Deposit { ..each, from: "{each.from}, Inc." }),
    repeated.map(each => Deposit { date: each.date, amount: each.amount, from: each.from }),
    repeated.map(each => Deposit { ..each, from: "Deposit" }),
  ] {
    expect merged([statement("1", excerpt, days_ago: excerpt_day), whole])
      == whole.deposits.sorted()
  }
}

type Digit = Int where 0 <= it <= 1

// Each digit comes with the choice of what's typed before it.
fn typed(number: [(Digit, u8)]) -> Text {
  gaps = ["", " ", "-", ".", "/", "#", " – ", "\u{a0}"]
  number.map(((digit, gap)) => "{gaps[Int(gap) % gaps.size]}{digit}").join("")
}

test "two statements are of one account just if their numbers have the same letters and digits" (
  one: [(Digit, u8); 3],
  other: [(Digit, u8); 3],
) {
  is_same = one.map(each => each.0) == other.map(each => each.0)
  first = statement("CU{typed(one)}", [], 100)
  expect savings_of([first, statement("cu{typed(other)}", [], 100)]).total
    == if is_same { 100 } else { 200 }
  expect savings_of([first, statement("FN{typed(other)}", [], 100)]).total == 200
}

// The second statement repeats some of the first.
fn with_excerpt(whole: [Deposit], excerpt: [Deposit]) -> Usd {
  statements = [statement("1", whole), statement("1", excerpt, days_ago: 5)]
  income.assess([Papers { statements }], today(), Evidence {}).monthly
}

fn pension() -> List<Deposit> { [5, 36, 66].map(days => deposit(days, 500, "Pension")) }

test "a gift that's shown twice doesn't pass its mark to an equal deposit" {
  gift = Deposit { ..deposit(5, 500, "Aunt"), one_time: true }
  expect with_excerpt(pension() + [gift], [gift]) == 500
}

test "a payment that's shown twice doesn't take the place of an equal deposit" {
  expect with_excerpt(pension() + [deposit(5, 500, "Aunt")], pension()[..1]) == 500
}

test "an excerpt that words a payer differently doesn't split an income" {
  expect with_excerpt(pension(), [deposit(66, 500, "STATE RETIREMENT")]) == 500
}

test "a gift that's shown twice keeps its mark if one statement adds the month" {
  gift = deposit(5, 500, "Uncle")
  expect with_excerpt(pension() + [gift], [Deposit { ..gift, from: "Uncle JAN", one_time: true }])
    == 500
}

test "a joint account counts once if its holders punctuate its number differently" {
  deposits = [7, 38, 68].map(days => deposit(days, 2000, "ADP"))
  applicants = [
    Person { ..salaried("Ann", 2000), statements: [statement("1234 5678", deposits, 5000)] },
    Person { name: "Bo", statements: [statement("1234-5678", deposits, 5000)] },
  ]
  text =
    letter.write(report.review(every_way, Application { date: today(), rent: 1000, applicants }))
  expect text.contains("steady income is $2,000.00") and text.contains("$5,000.00 was shown")
}
