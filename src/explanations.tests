// The owner's own cases, with what the letter says from "Income" on.
import ./application { Application, Deposit, Person, Stub }
import ./samples {
  ann_banking, biweekly_deposits, deposit, explain, explain_decline, household, income_only,
  letter_for, monthly_deposits, statement, stub,
}
import ./standards { Standards }

test "part of each check goes to an account that isn't shown" {
  applicant = ann_banking(
    biweekly_deposits(3, 861.18, "RIVERSIDE MEDICA PAYROLL"),
    employer: "Riverside Medical Center",
  )
  expect explain_decline(household([applicant]), lists_payments: true) == """
    Income
      Riverside Medical Center: $2,600.00 a month.
        Paid every two weeks: $3,600.00 over 3 paydays.
        2026-12-11  $1,200.00  stub, deposited as $861.18, though its net pay is $961.18
        2026-12-25  $1,200.00  stub, deposited as $861.18, though its net pay is $961.18
        2027-01-08  $1,200.00  stub, deposited as $861.18, though its net pay is $961.18

    Any one of these would be enough
      Stubs or deposits that show another $1,600.00 a month of steady income.
      A voucher that pays another $533.34 of the rent each month.

    Papers that could help
      RIVERSIDE MEDICA PAYROLL: proof that it's other income, if it isn't the pay on a stub.

    """
}

test "two banks credit split pay on different days" {
  var applicant = ann_banking(biweekly_deposits(3, 861.18, "ADP WAGES", days_ago: 2))
  applicant.statements.push(statement("2", biweekly_deposits(3, 100, "DIRECT DEP")))
  expect explain_decline(household([applicant]), lists_payments: true) == """
    Income
      Acme Inc.: $2,600.00 a month.
        Paid every two weeks: $3,600.00 over 3 paydays.
        2026-12-11  $1,200.00  stub, deposited as $961.18
        2026-12-25  $1,200.00  stub, deposited as $961.18
        2027-01-08  $1,200.00  stub, deposited as $961.18

    Any one of these would be enough
      Stubs or deposits that show another $1,600.00 a month of steady income.
      A voucher that pays another $533.34 of the rent each month.

    Papers that could help
      ADP WAGES: proof that it's other income, if it isn't the pay on a stub.
      DIRECT DEP: proof that it's other income, if it isn't the pay on a stub.

    """
}

test "cash is taken back from a paper check" {
  applicant = ann_banking(biweekly_deposits(3, 921.18, "BRANCH DEPOSIT"), days_ago: 4)
  expect explain_decline(household([applicant]), lists_payments: true) == """
    Income
      Acme Inc.: $2,600.00 a month.
        Paid every two weeks: $3,600.00 over 3 paydays.
        2026-12-07  $1,200.00  stub, deposited as $921.18, though its net pay is $961.18
        2026-12-21  $1,200.00  stub, deposited as $921.18, though its net pay is $961.18
        2027-01-04  $1,200.00  stub, deposited as $921.18, though its net pay is $961.18

    Any one of these would be enough
      Stubs or deposits that show another $1,600.00 a month of steady income.
      A voucher that pays another $533.34 of the rent each month.

    Papers that could help
      BRANCH DEPOSIT: proof that it's other income, if it isn't the pay on a stub.

    """
}

test "a guessed payer's other deposits join the job" {
  applicant = ann_banking(biweekly_deposits(9, 861.18, "ADP WAGES"), days_ago: 14)
  expect explain_decline(household([applicant])) == """
    Income
      Acme Inc.: $2,600.00 a month.
        Paid every two weeks: $3,600.00 over 3 paydays.
        This goes by the stubs. Adding the other deposits would give less.

    Any one of these would be enough
      Stubs or deposits that show another $1,600.00 a month of steady income.
      A voucher that pays another $533.34 of the rent each month.

    Papers that could help
      Acme Inc.: stubs or benefit statements, so that the gross amount can count.
      ADP WAGES: proof that it's other income, if it isn't the pay on a stub.

    """
}

test "income that doesn't fit in the net pay, or that's marked, stays separate" {
  pension =
    monthly_deposits(90, "PENSION", days_ago: 1).map(each => Deposit { ..each, not_wages: true })
  applicant = ann_banking(
    biweekly_deposits(3, 861.18, "ADP WAGES")
      + monthly_deposits(100.01, "CHILD SUPPORT", days_ago: 1)
      + pension
  )
  expect explain_decline(household([applicant])) == """
    Income
      Acme Inc.: $2,600.00 a month.
        Paid every two weeks: $3,600.00 over 3 paydays.
      CHILD SUPPORT: $100.01 a month.
        Paid every month: $300.03 over 3 paydays.
      PENSION: $90.00 a month.
        Paid every month: $270.00 over 3 paydays.

    Any one of these would be enough
      Stubs or deposits that show another $1,409.99 a month of steady income.
      A voucher that pays another $470.00 of the rent each month.

    Papers that could help
      CHILD SUPPORT: stubs or benefit statements, so that the gross amount can count.
      PENSION: stubs or benefit statements, so that the gross amount can count.
      ADP WAGES: proof that it's other income, if it isn't the pay on a stub.

    """
}

test "a stub doesn't guess at another person's account" {
  bo = Person {
    name: "Bo",
    statements: [statement("2", monthly_deposits(800, "PENSION", days_ago: 1))],
  }

  expect explain_decline(household([Person { ..ann_banking([]), statements: [] }, bo])) == """
    Income
      Acme Inc.: $2,600.00 a month.
        Paid every two weeks: $3,600.00 over 3 paydays.
      PENSION: $800.00 a month.
        Paid every month: $2,400.00 over 3 paydays.

    Any one of these would be enough
      Stubs or deposits that show another $800.00 a month of steady income.
      A voucher that pays another $266.67 of the rent each month.

    Papers that could help
      PENSION: stubs or benefit statements, so that the gross amount can count.

    """
}

test "a job with an exact match makes no guess" {
  applicant = ann_banking(
    biweekly_deposits(2, 961.18, "ADP WAGES", days_ago: 14)
      + monthly_deposits(400, "CHILD SUPPORT", days_ago: 1)
  )
  expect explain_decline(household([applicant])) == """
    Income
      Acme Inc.: $2,600.00 a month.
        Paid every two weeks: $3,600.00 over 3 paydays.
      CHILD SUPPORT: $400.00 a month.
        Paid every month: $1,200.00 over 3 paydays.

    Any one of these would be enough
      Stubs or deposits that show another $1,200.00 a month of steady income.
      A voucher that pays another $400.00 of the rent each month.

    Papers that could help
      CHILD SUPPORT: stubs or benefit statements, so that the gross amount can count.

    """
}

test "weekly checks that are banked two at a time count once" {
  stubs = List.filled_by(6, week => stub(week * 7, 600, 480))
  applicant = Person { ..ann_banking(biweekly_deposits(3, 960, "BRANCH DEPOSIT")), stubs }
  expect explain_decline(household([applicant])) == """
    Income
      Acme Inc.: $2,600.00 a month.
        Paid every week: $3,600.00 over 6 paydays.

    Any one of these would be enough
      Stubs or deposits that show another $1,600.00 a month of steady income.
      A voucher that pays another $533.34 of the rent each month.

    """
}

test "a couple's checks in one deposit count once" {
  applicant = ann_banking(biweekly_deposits(3, 1543.53, "BRANCH DEPOSIT"), days_ago: 1)
  stubs = [0, 14, 28].map(days => stub(days, 700, 582.35, "Bolt Cleaning"))
  expect explain_decline(household([applicant, Person { ..applicant, name: "Bo", stubs }])) == """
    Income
      Acme Inc.: $2,600.00 a month.
        Paid every two weeks: $3,600.00 over 3 paydays.
      Bolt Cleaning: $1,516.66 a month.
        Paid every two weeks: $2,100.00 over 3 paydays.

    Any one of these would be enough
      Stubs or deposits that show another $83.34 a month of steady income.
      A voucher that pays another $27.78 of the rent each month.

    """
}

test "a guarantor's pension in a shared account isn't the household's" {
  pension = [5, 36, 66].map(days => deposit(days, 2000, "STATE PENSION"))
  applicant = ann_banking(biweekly_deposits(3, 961.18, "ACME PAYROLL") + pension)
  application = Application {
    ..household([applicant]),
    guarantors: [Person { name: "Gus", statements: applicant.statements }],
  }

  text = letter_for(Standards { ..income_only, guarantor_multiple: 5 }, application)
  expect text.contains("Decision: decline.")
  expect text.ends_with("""
    Income
      Acme Inc.: $2,600.00 a month.
        Paid every two weeks: $3,600.00 over 3 paydays.
      STATE PENSION: $6,000.00 isn't counted, because it may belong to a guarantor who shares the account.

    Guarantor Gus: steady income of $2,000.00 a month
      STATE PENSION: $2,000.00 a month.
        Paid every month: $6,000.00 over 3 paydays.
      ACME PAYROLL: $2,883.54 isn't counted, because it's the pay of someone else who shares the account.

    Any one of these would be enough
      Stubs or deposits that show another $1,600.00 a month of steady income.
      A voucher that pays another $533.34 of the rent each month.
      A guarantor who signs, and shows a steady income of $7,000.00 a month.

    Papers that could help
      STATE PENSION: stubs or benefit statements, so that the gross amount can count.

    """)
}

test "a month's name doesn't split a pension, or hide an employer" {
  pension = [
    deposit(97, 1500, "STATE PENSION October"),
    deposit(66, 1500, "STATE PENSION NOV"),
    deposit(36, 1500, "STATE PENSION DEC 3"),
    deposit(5, 1500, "STATE PENSION 03 JAN"),
  ]
  applicant = ann_banking(
    pension + biweekly_deposits(3, 1006.18, "MAY TRUCKING PAYROLL"),
    employer: "May Trucking",
  )
  expect explain("accept", household([applicant], rent: 1300)) == """
    Income
      May Trucking: $2,600.00 a month.
        Paid every two weeks: $3,600.00 over 3 paydays.
      STATE PENSION October: $1,500.00 a month.
        Paid every month: $6,000.00 over 4 paydays.

    """
}

test "a bonus that's marked on its stub and on its deposit doesn't hide a paycheck" {
  marked = Deposit { ..deposit(28, 1400, "ACME PAYROLL"), one_time: true }
  applicant = Person {
    ..ann_banking(biweekly_deposits(6, 900, "ACME PAYROLL") + [marked]),
    stubs: [Stub { ..stub(29, 2000, 1400), bonus: 2000 }],
  }

  expect explain("accept", household([applicant], rent: 650)) == """
    Income
      Acme Inc.: $1,950.00 a month.
        Paid every two weeks: $5,400.00 over 6 paydays.
      Acme Inc.: $2,000.00 isn't counted, because it's a bonus.
      ACME PAYROLL: $1,400.00 isn't counted, because it's one-time money.

    """
}
