// Which of a payer's deposits are one income, if they join no job and are in several accounts.
import ./application { Deposit, Papers, Person }
import ./income
import ./money { Usd }
import ./sample_pay { Raise, calendar }
import ./samples { ago, deposit, household, income_only, letter_for, statement, today }
import ./schedule { Frequency }

// Each deposit is how many days ago it came, and its account. Ann holds 0, Bo 2, and both hold 1.
fn income_count(deposits: [(Int, Size)]) -> Int {
  holders: List<List<Size>> = [[0], [0, 1], [1]]
  credits = deposits.map(((days, at)) => Credit.new(deposit(days, 900, "Pension"), at, holders[at]))
  group(credits, today(), Evidence {}).size
}

test "an income moves only if one account's deposits all come before the other's" {
  expect income_count([(60, 0), (31, 0), (30, 1), (0, 1)]) == 1
  expect income_count([(60, 1), (31, 1), (30, 0), (0, 0)]) == 1
  expect income_count([(60, 0), (30, 0), (30, 1), (0, 1)]) == 2
  expect income_count([(60, 0), (30, 1), (0, 0)]) == 2
}

test "an income moves only between accounts that one applicant handed in, and for one payer" {
  expect income_count([(60, 0), (0, 2)]) == 2

  credits = [
    Credit.new(deposit(60, 900, "Pension"), 0, [0]),
    Credit.new(deposit(0, 900, "Rides"), 1, [0, 1]),
  ]
  expect group(credits, today(), Evidence {}).size == 2
}

test "two incomes that move to one joint account are both joined to it" {
  expect income_count([(60, 0), (each(50, 60, 70), 2), (0, 1)]) == 1
}

test "a deposit outside the review neither shows a move nor hides one" {
  expect income_count([(200, 1), (60, 0), (30, 1), (-1, 0)]) == 1
  expect income_count([(200, 1), (30, 0), (30, 2)]) == 3
}

test "one payer is one income in one person's accounts, and two in two people's" {
  first = statement("1", [0, 28, 56].map(days => deposit(days, 900, "Agency")))
  second = statement("2", [14, 42, 70].map(days => deposit(days, 900, "Agency")))
  one = income.assess([Papers { statements: [first, second] }], today(), Evidence {})
  two = income.assess(
    [Papers { statements: [first] }, Papers { statements: [second] }],
    today(),
    Evidence {},
  )
  expect one.sources.map(source => source.finding.monthly()) == [1950]
  expect two.sources.map(source => source.finding.monthly()) == [900, 900]
}

// Ann hands in each of these accounts, and the others may too.
data Sharing { is_bos: Bool, is_cys: Bool }
type Third = Int where 0 <= it <= 2

test "an income is the same wherever it moves among one applicant's accounts, in any order" (
  start: u8,
  stays: [Sharing; 3],
  accounts: [Third; 8],
  raises: [Raise; 8],
) {
  irregular: List<Date> = [150, 149, 110, 80, 77, 45, 20, 3].map(ago)
  for paydays in Frequency.all.map(frequency => calendar(frequency, start, 8)) + [irregular] {
    deposits = List.filled_by(8, n => Deposit {
      date: paydays[n],
      amount: Usd(900 + raises[n]),
      from: "Pension",
    })

    var moved = List.filled_by(3, n => statement("{n}", []))
    for n, account in accounts.sorted() { moved[account].deposits.push(deposits[n]) }

    var people = List.filled(3, Papers {})
    for n, shown in moved {
      people[0].statements.push(shown)
      if stays[n].is_bos { people[1].statements.push(shown) }
      if stays[n].is_cys { people[2].statements.push(shown) }
    }

    unmoved: List<Papers> = [Papers { statements: [statement("1", deposits)] }]
    reordered = people.reversed().map(each => Papers { statements: each.statements.reversed() })
    findings = [unmoved, people, reordered].map(
      household => income.assess(household, paydays[7], Evidence { review_months: 12 }).sources
        .map(source => source.finding)
    )
    expect findings[0] is [:steady(_)] and findings[1] == findings[0] and findings[2] == findings[0]
  }
}

test "a pension that moves to a joint account is one income, and the other holder's is another" {
  joint = statement("2", [38, 4].map(days => deposit(days, 3100, "PENSION")))
  hers = statement("1", [158, 129, 99, 67].map(days => deposit(days, 3100, "PENSION")))
  his = statement("3", [172, 141, 110, 80, 49, 19].map(days => deposit(days, 1200, "PENSION")))
  ann = Person { name: "Ann", statements: [hers, joint] }
  bo = Person { name: "Bo", statements: [joint, his] }
  expect letter_for(income_only, household([ann, bo])) == """
    Application of Ann, Bo, reviewed on 2027-01-08

    Decision: accept. The income test is met.

    The test
      The rent is $1,400.00 a month.
      The standards ask for an income of 3 times that: $4,200.00 a month.
      The household's steady income is $4,300.00 a month.

    Income
      PENSION: $1,200.00 a month.
        Paid every month: $7,200.00 over 6 paydays.
      PENSION: $3,100.00 a month.
        Paid every month: $18,600.00 over 6 paydays.

    """
}
