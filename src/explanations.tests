// The owner's own cases, with what the letter says from "Income" on.
import ./application { Application, Person }
import ./samples {
  ann_banking, biweekly_deposits, deposit, explain, household, income_only, letter_for,
}
import ./standards { Standards }

test "a guarantor's pension in a shared account isn't the household's" {
  pension = [5, 36, 66].map(days => deposit(days, 2000, "STATE PENSION"))
  applicant = ann_banking(biweekly_deposits(3, 961.18, "ACME PAYROLL") + pension)
  application = Application {
    ..household([applicant]),
    guarantors: [Person { name: "Gus", statements: applicant.statements }],
  }

  text = letter_for(Standards { ..income_only, guarantor_multiple: 5 }, application)
  expect text.contains("Decision: decline.")
  expect text.ends_with("""
    Income
      Acme Inc.: $2,600.00 a month.
        Paid every two weeks: $3,600.00 over 3 paydays.
      STATE PENSION: $6,000.00 isn't counted, because it may belong to a guarantor who shares the account.

    Guarantor Gus: steady income of $2,000.00 a month
      STATE PENSION: $2,000.00 a month.
        Paid every month: $6,000.00 over 3 paydays.
      ACME PAYROLL: $2,883.54 isn't counted, because it's the pay of someone else who shares the account.

    Any one of these would be enough
      Stubs or deposits that show another $1,600.00 a month of steady income.
      A voucher that pays another $533.34 of the rent each month.
      A guarantor who signs, and shows a steady income of $7,000.00 a month.

    Papers that could help
      STATE PENSION: stubs or benefit statements, so that the gross amount can count.

    """)
}

test "a month's name doesn't split a pension, or hide an employer" {
  pension = [
    deposit(97, 1500, "STATE PENSION October"),
    deposit(66, 1500, "STATE PENSION NOV"),
    deposit(36, 1500, "STATE PENSION DEC 3"),
    deposit(5, 1500, "STATE PENSION 03 JAN"),
  ]
  applicant = ann_banking(
    pension + biweekly_deposits(3, 1006.18, "MAY TRUCKING PAYROLL"),
    employer: "May Trucking",
  )
  expect explain("accept", household([applicant], rent: 1300)) == """
    Income
      May Trucking: $2,600.00 a month.
        Paid every two weeks: $3,600.00 over 3 paydays.
      STATE PENSION October: $1,500.00 a month.
        Paid every month: $6,000.00 over 4 paydays.

    """
}
