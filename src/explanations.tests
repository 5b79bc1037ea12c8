// The owner's own cases, with what the letter says from "Income" on.
import ./application { Application, Deposit, Person, Stub }
import ./money { Usd }
import ./samples {
  biweekly_deposits, biweekly_stubs, date, deposit, household, income_only, letter_for,
  monthly_deposits, statement, stub,
}
import ./standards { Standards }

fn explain(verdict: Str, application: Application, lists_payments: Bool = false) -> Text {
  text = letter_for(income_only, application, lists_payments)
  expect text.contains("Decision: {verdict}.")
  text[text.find_bytes("Income\n") else panic("each case has an income")..]
}

fn explain_decline(application: Application, lists_payments: Bool = false) -> Text {
  explain("decline", application, lists_payments)
}

// Ann has three stubs, two weeks apart, and one account.
fn ann(deposits: [Deposit], days_ago: Int = 0, employer: Str = "Acme Inc.") -> Person {
  stubs = biweekly_stubs(3, 1200, 961.18, employer, days_ago)
  Person { name: "Ann", stubs, statements: [statement("1", deposits)] }
}

test "part of each check goes to an account that isn't shown" {
  applicant = ann(
    biweekly_deposits(3, 861.18, "RIVERSIDE MEDICA PAYROLL"),
    employer: "Riverside Medical Center",
  )
  expect explain_decline(household([applicant]), lists_payments: true) == """
    Income
      Riverside Medical Center: $2,600.00 a month.
        Paid every two weeks: $3,600.00 over 3 paydays.
        2026-12-11  $1,200.00  stub, deposited as $861.18, though its net pay is $961.18
        2026-12-25  $1,200.00  stub, deposited as $861.18, though its net pay is $961.18
        2027-01-08  $1,200.00  stub, deposited as $861.18, though its net pay is $961.18

    Any one of these would be enough
      Stubs or deposits that show another $1,600.00 a month of steady income.
      A voucher that pays another $533.34 of the rent each month.

    Papers that could help
      RIVERSIDE MEDICA PAYROLL: proof that it's other income, if it isn't the pay on a stub.

    """
}

test "two banks credit split pay on different days" {
  var applicant = ann(biweekly_deposits(3, 861.18, "ADP WAGES", days_ago: 2))
  applicant.statements.push(statement("2", biweekly_deposits(3, 100, "DIRECT DEP")))
  expect explain_decline(household([applicant]), lists_payments: true) == """
    Income
      Acme Inc.: $2,600.00 a month.
        Paid every two weeks: $3,600.00 over 3 paydays.
        2026-12-11  $1,200.00  stub, deposited as $961.18
        2026-12-25  $1,200.00  stub, deposited as $961.18
        2027-01-08  $1,200.00  stub, deposited as $961.18

    Any one of these would be enough
      Stubs or deposits that show another $1,600.00 a month of steady income.
      A voucher that pays another $533.34 of the rent each month.

    Papers that could help
      ADP WAGES: proof that it's other income, if it isn't the pay on a stub.
      DIRECT DEP: proof that it's other income, if it isn't the pay on a stub.

    """
}

test "cash is taken back from a paper check" {
  applicant = ann(biweekly_deposits(3, 921.18, "BRANCH DEPOSIT"), days_ago: 4)
  expect explain_decline(household([applicant]), lists_payments: true) == """
    Income
      Acme Inc.: $2,600.00 a month.
        Paid every two weeks: $3,600.00 over 3 paydays.
        2026-12-07  $1,200.00  stub, deposited as $921.18, though its net pay is $961.18
        2026-12-21  $1,200.00  stub, deposited as $921.18, though its net pay is $961.18
        2027-01-04  $1,200.00  stub, deposited as $921.18, though its net pay is $961.18

    Any one of these would be enough
      Stubs or deposits that show another $1,600.00 a month of steady income.
      A voucher that pays another $533.34 of the rent each month.

    Papers that could help
      BRANCH DEPOSIT: proof that it's other income, if it isn't the pay on a stub.

    """
}

test "a guessed payer's other deposits join the job" {
  applicant = ann(biweekly_deposits(9, 861.18, "ADP WAGES"), days_ago: 14)
  expect explain_decline(household([applicant])) == """
    Income
      Acme Inc.: $2,600.00 a month.
        Paid every two weeks: $3,600.00 over 3 paydays.
        This goes by the stubs. Adding the other deposits would give less.

    Any one of these would be enough
      Stubs or deposits that show another $1,600.00 a month of steady income.
      A voucher that pays another $533.34 of the rent each month.

    Papers that could help
      Acme Inc.: stubs or benefit statements, so that the gross amount can count.
      ADP WAGES: proof that it's other income, if it isn't the pay on a stub.

    """
}

test "income that doesn't fit in the net pay, or that's marked, stays separate" {
  pension =
    monthly_deposits(90, "PENSION", days_ago: 1).map(each => Deposit { ..each, not_wages: true })
  applicant = ann(
    biweekly_deposits(3, 861.18, "ADP WAGES")
      + monthly_deposits(100.01, "CHILD SUPPORT", days_ago: 1)
      + pension
  )
  expect explain_decline(household([applicant])) == """
    Income
      Acme Inc.: $2,600.00 a month.
        Paid every two weeks: $3,600.00 over 3 paydays.
      CHILD SUPPORT: $100.01 a month.
        Paid every month: $300.03 over 3 paydays.
      PENSION: $90.00 a month.
        Paid every month: $270.00 over 3 paydays.

    Any one of these would be enough
      Stubs or deposits that show another $1,409.99 a month of steady income.
      A voucher that pays another $470.00 of the rent each month.

    Papers that could help
      CHILD SUPPORT: stubs or benefit statements, so that the gross amount can count.
      PENSION: stubs or benefit statements, so that the gross amount can count.
      ADP WAGES: proof that it's other income, if it isn't the pay on a stub.

    """
}

test "a stub doesn't guess at another person's account" {
  bo = Person {
    name: "Bo",
    statements: [statement("2", monthly_deposits(800, "PENSION", days_ago: 1))],
  }

  expect explain_decline(household([Person { ..ann([]), statements: [] }, bo])) == """
    Income
      Acme Inc.: $2,600.00 a month.
        Paid every two weeks: $3,600.00 over 3 paydays.
      PENSION: $800.00 a month.
        Paid every month: $2,400.00 over 3 paydays.

    Any one of these would be enough
      Stubs or deposits that show another $800.00 a month of steady income.
      A voucher that pays another $266.67 of the rent each month.

    Papers that could help
      PENSION: stubs or benefit statements, so that the gross amount can count.

    """
}

test "a job with an exact match makes no guess" {
  applicant = ann(
    biweekly_deposits(2, 961.18, "ADP WAGES", days_ago: 14)
      + monthly_deposits(400, "CHILD SUPPORT", days_ago: 1)
  )
  expect explain_decline(household([applicant])) == """
    Income
      Acme Inc.: $2,600.00 a month.
        Paid every two weeks: $3,600.00 over 3 paydays.
      CHILD SUPPORT: $400.00 a month.
        Paid every month: $1,200.00 over 3 paydays.

    Any one of these would be enough
      Stubs or deposits that show another $1,200.00 a month of steady income.
      A voucher that pays another $400.00 of the rent each month.

    Papers that could help
      CHILD SUPPORT: stubs or benefit statements, so that the gross amount can count.

    """
}

test "stubs that look two weeks apart count twice a month if the deposits show that" {
  paydays = [
    "2026-08-31", "2026-09-15", "2026-09-30", "2026-10-15", "2026-10-30", "2026-11-13",
    "2026-11-30", "2026-12-15", "2026-12-31", "2027-01-15", "2027-01-29",
  ].map(day => date(day))
  stubs = paydays.last_items(3)
    .map(day => Stub { date: day, gross: 1200, net: 961.18, employer: "Acme Inc." })
  deposits = paydays.map(day => Deposit { date: day, amount: 961.18, from: "ACME PAYROLL" })
  applicants: List<Person> = [Person { name: "Ann", stubs, statements: [statement("1", deposits)] }]
  expect explain_decline(Application { date: date("2027-02-02"), rent: 850, applicants }) == """
    Income
      Acme Inc.: $2,400.00 a month.
        Paid twice a month: $3,600.00 over 3 paydays.
        This goes by the stubs. Adding the other deposits would give less.

    Any one of these would be enough
      Stubs or deposits that show another $150.00 a month of steady income.
      A voucher that pays another $50.00 of the rent each month.

    Papers that could help
      Acme Inc.: stubs or benefit statements, so that the gross amount can count.

    """
}

fn with_stubs(stubs: [Stub]) -> Person { Person { name: "Ann", stubs } }

test "repaid expenses don't make biweekly pay weekly" {
  applicant = ann(biweekly_deposits(3, 961.18, "ACME PAYROLL") + [deposit(21, 45, "ACME PAYROLL")])
  expect explain_decline(household([applicant], rent: 1000)) == """
    Income
      Acme Inc.: $2,600.00 a month.
        Paid every two weeks: $3,600.00 over 3 paydays.
        Another $45.00 is out of the ordinary, and is taken as one-time money.

    Any one of these would be enough
      Stubs or deposits that show another $400.00 a month of steady income.
      A voucher that pays another $133.34 of the rent each month.

    Papers that could help
      Acme Inc.: stubs or benefit statements, so that the gross amount can count.

    """
}

test "an unmarked bonus stub doesn't make biweekly pay weekly" {
  applicant = with_stubs(ann([]).stubs + [stub(21, 2000, 1400)])
  expect explain_decline(household([applicant])) == """
    Income
      Acme Inc.: $2,600.00 a month.
        Paid every two weeks: $3,600.00 over 3 paydays.
        Another $2,000.00 is out of the ordinary, and is taken as one-time money.

    Any one of these would be enough
      Stubs or deposits that show another $1,600.00 a month of steady income.
      A voucher that pays another $533.34 of the rent each month.

    """
}

test "two small bonuses don't make weekly pay irregular" {
  pay = [0, 7, 14, 21].map(days => stub(days, 600, 480.59))
  applicant = with_stubs(pay + [stub(17, 100, 80), stub(3, 150, 120)])
  expect explain("accept", household([applicant], rent: 850)) == """
    Income
      Acme Inc.: $2,600.00 a month.
        Paid every week: $2,400.00 over 4 paydays.
        Another $250.00 is out of the ordinary, and is taken as one-time money.

    """
}

test "an extra payment doesn't make a monthly pension twice a month" {
  pension = [4, 36, 66].map(days => deposit(days, 1500, "STATE PENSION"))
  applicant = Person { ..ann(pension + [deposit(21, 250, "STATE PENSION")]), stubs: [] }
  expect explain_decline(household([applicant], rent: 600)) == """
    Income
      STATE PENSION: $1,500.00 a month.
        Paid every month: $4,500.00 over 3 paydays.
        Another $250.00 is out of the ordinary, and is taken as one-time money.

    Any one of these would be enough
      Stubs or deposits that show another $300.00 a month of steady income.
      A voucher that pays another $100.00 of the rent each month.

    Papers that could help
      STATE PENSION: stubs or benefit statements, so that the gross amount can count.

    """
}

test "two payments under half the usual are both one-time money" {
  extras = [deposit(21, 45, "ACME PAYROLL"), deposit(7, 599.99, "ACME PAYROLL")]
  applicant = ann(biweekly_deposits(3, 961.18, "ACME PAYROLL") + extras)
  expect explain_decline(household([applicant], rent: 1000)) == """
    Income
      Acme Inc.: $2,600.00 a month.
        Paid every two weeks: $3,600.00 over 3 paydays.
        Another $644.99 is out of the ordinary, and is taken as one-time money.

    Any one of these would be enough
      Stubs or deposits that show another $400.00 a month of steady income.
      A voucher that pays another $133.34 of the rent each month.

    Papers that could help
      Acme Inc.: stubs or benefit statements, so that the gross amount can count.

    """
}

test "an extra check of just half the usual is a payday" {
  applicant = with_stubs(ann([]).stubs + [stub(21, 600, 480.59)])
  expect explain("accept", household([applicant], rent: 1000)) == """
    Income
      Acme Inc.: $3,640.00 a month.
        Paid every week: $4,200.00 over 5 paydays.
        No pay was shown for 1 of those.

    """
}

test "a small check that keeps the schedule is a payday" {
  pay = [14, 21, 28].map(days => stub(days, 600, 480.59))
  applicant = with_stubs(pay + [stub(0, 200, 170)])
  expect explain("accept", household([applicant], rent: 500)) == """
    Income
      Acme Inc.: $1,733.33 a month.
        Paid every week: $2,000.00 over 5 paydays.
        No pay was shown for 1 of those.

    """
}

test "weekly checks that are banked two at a time count once" {
  stubs = List.filled_by(6, week => stub(week * 7, 600, 480))
  applicant = Person { ..ann(biweekly_deposits(3, 960, "BRANCH DEPOSIT")), stubs }
  expect explain_decline(household([applicant])) == """
    Income
      Acme Inc.: $2,600.00 a month.
        Paid every week: $3,600.00 over 6 paydays.

    Any one of these would be enough
      Stubs or deposits that show another $1,600.00 a month of steady income.
      A voucher that pays another $533.34 of the rent each month.

    """
}

test "a couple's checks in one deposit count once" {
  applicant = ann(biweekly_deposits(3, 1543.53, "BRANCH DEPOSIT"), days_ago: 1)
  stubs = [0, 14, 28].map(days => stub(days, 700, 582.35, "Bolt Cleaning"))
  expect explain_decline(household([applicant, Person { ..applicant, name: "Bo", stubs }])) == """
    Income
      Acme Inc.: $2,600.00 a month.
        Paid every two weeks: $3,600.00 over 3 paydays.
      Bolt Cleaning: $1,516.66 a month.
        Paid every two weeks: $2,100.00 over 3 paydays.

    Any one of these would be enough
      Stubs or deposits that show another $83.34 a month of steady income.
      A voucher that pays another $27.78 of the rent each month.

    """
}

test "a guarantor's pension in a shared account isn't the household's" {
  pension = [5, 36, 66].map(days => deposit(days, 2000, "STATE PENSION"))
  applicant = ann(biweekly_deposits(3, 961.18, "ACME PAYROLL") + pension)
  application = Application {
    ..household([applicant]),
    guarantors: [Person { name: "Gus", statements: applicant.statements }],
  }

  text = letter_for(Standards { ..income_only, guarantor_multiple: 5 }, application)
  expect text.contains("Decision: decline.")
  expect text.ends_with("""
    Income
      Acme Inc.: $2,600.00 a month.
        Paid every two weeks: $3,600.00 over 3 paydays.
      STATE PENSION: $6,000.00 isn't counted, because it may belong to a guarantor who shares the account.

    Guarantor Gus: steady income of $2,000.00 a month
      STATE PENSION: $2,000.00 a month.
        Paid every month: $6,000.00 over 3 paydays.
      ACME PAYROLL: $2,883.54 isn't counted, because it's the pay of someone else who shares the account.

    Any one of these would be enough
      Stubs or deposits that show another $1,600.00 a month of steady income.
      A voucher that pays another $533.34 of the rent each month.
      A guarantor who signs, and shows a steady income of $7,000.00 a month.

    Papers that could help
      STATE PENSION: stubs or benefit statements, so that the gross amount can count.

    """)
}

// Ann and Bo share an account, and have no stubs.
fn retirees(benefits: [(Str, Usd)]) -> List<Person> {
  deposits =
    benefits.map(((day, amount)) => Deposit { date: date(day), amount, from: "SSA TREAS 310" })
  ["Ann", "Bo"].map(name => Person { name, statements: [statement("1", deposits)] })
}

test "a couple's benefits from one agency are two incomes" {
  applicants = retirees([
    ("2026-10-14", 1500),
    ("2026-10-21", 1200),
    ("2026-11-10", 1500),
    ("2026-11-18", 1200),
    ("2026-12-09", 1500),
    ("2026-12-16", 1200),
  ])
  expect explain("accept", household(applicants, rent: 900)) == """
    Income
      SSA TREAS 310: $1,500.00 a month.
        Paid every month: $4,500.00 over 3 paydays.
      SSA TREAS 310: $1,200.00 a month.
        Paid every month: $3,600.00 over 3 paydays.

    """
}

test "a couple's benefits aren't taken for weekly pay with gaps" {
  applicants = retirees([
    ("2026-11-18", 1500),
    ("2026-11-25", 1200),
    ("2026-12-16", 1500),
    ("2026-12-23", 1200),
    ("2027-01-20", 1545),
    ("2027-01-27", 1236),
  ])
  expect explain_decline(Application { date: date("2027-01-29"), rent: 1000, applicants }) == """
    Income
      SSA TREAS 310: $1,515.00 a month.
        Paid every month: $4,545.00 over 3 paydays.
      SSA TREAS 310: $1,212.00 a month.
        Paid every month: $3,636.00 over 3 paydays.

    Any one of these would be enough
      Stubs or deposits that show another $273.00 a month of steady income.
      A voucher that pays another $91.00 of the rent each month.

    Papers that could help
      SSA TREAS 310: stubs or benefit statements, so that the gross amount can count.

    """
}

test "a month's name doesn't split a pension, or hide an employer" {
  pension = [
    deposit(97, 1500, "STATE PENSION October"),
    deposit(66, 1500, "STATE PENSION NOV"),
    deposit(36, 1500, "STATE PENSION DEC 3"),
    deposit(5, 1500, "STATE PENSION 03 JAN"),
  ]
  applicant =
    ann(pension + biweekly_deposits(3, 1006.18, "MAY TRUCKING PAYROLL"), employer: "May Trucking")
  expect explain("accept", household([applicant], rent: 1300)) == """
    Income
      May Trucking: $2,600.00 a month.
        Paid every two weeks: $3,600.00 over 3 paydays.
      STATE PENSION October: $1,500.00 a month.
        Paid every month: $6,000.00 over 4 paydays.

    """
}

test "stubs that begin a week before their deposits don't make pay seem to have stopped" {
  applicant = Person {
    name: "Ann",
    stubs: [18, 25, 32].map(days => stub(days, 600, 480)),
    statements: [
      statement("1", [11, 18, 25].map(days => deposit(days, 480, "ACME PAYROLL")), days_ago: 8),
    ],
  }

  expect explain("accept", household([applicant], rent: 850)) == """
    Income
      Acme Inc.: $2,600.00 a month.
        Paid every week: $1,800.00 over 3 paydays.

    """
}

test "a bonus that's marked on its stub and on its deposit doesn't hide a paycheck" {
  marked = Deposit { ..deposit(28, 1400, "ACME PAYROLL"), one_time: true }
  applicant = Person {
    ..ann(biweekly_deposits(6, 900, "ACME PAYROLL") + [marked]),
    stubs: [Stub { ..stub(29, 2000, 1400), bonus: 2000 }],
  }

  expect explain("accept", household([applicant], rent: 650)) == """
    Income
      Acme Inc.: $1,950.00 a month.
        Paid every two weeks: $5,400.00 over 6 paydays.
      Acme Inc.: $2,000.00 isn't counted, because it's a bonus.
      ACME PAYROLL: $1,400.00 isn't counted, because it's one-time money.

    """
}
