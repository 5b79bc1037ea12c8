import ./application { Application, Deposit, Person, Stub, Voucher }
import ./samples {
  ago, date, deposit, every_way, gift, household, letter_for, salaried, statement, stub, today,
}
import ./standards { Standards }

// The voucher leaves $1,000 to pay.
fn letter_with_voucher(applicant: Person, guarantors: [Person] = []) -> Text {
  vouchers = [Voucher { monthly: 400 }]
  application = Application { ..household([applicant], 1400, guarantors), vouchers }
  letter_for(every_way, application, lists_payments: true)
}

test "a decline shows its arithmetic, and each alternative" {
  deposits = [deposit(7, 2000, "ADP"), deposit(38, 1999.99, "ADP"), deposit(9, 75, "Rides")]
  applicant = Person { ..salaried("Ann", 2000), statements: [statement("1", deposits, 1200)] }
  expect letter_with_voucher(applicant) == """
    Application of Ann, reviewed on 2027-01-08

    Decision: decline. Income falls short, and nothing else shown makes up for it.

    The test
      The rent is $1,400.00 a month.
      Vouchers of $400.00 leave $1,000.00 to pay.
      The standards ask for an income of 3 times that: $3,000.00 a month.
      The household's steady income is $2,000.00 a month.
      That is $1,000.00 short.
      Covering it for 12 months takes savings of $12,000.00, and $1,200.00 was shown.

    Income
      Acme Inc.: $2,000.00 a month.
        Paid every month: $6,000.00 over 3 paydays.
        2026-11-01  $2,000.00  stub
        2026-12-01  $2,000.00  stub, deposited as $1,999.99, though its net pay is $2,000.00
        2027-01-01  $2,000.00  stub, deposited as $2,000.00
      Rides: $75.00 isn't counted, because it came on fewer than 3 days.
        2026-12-30  $75.00  deposit

    Any one of these would be enough
      Stubs or deposits that show another $900.00 a month of steady income.
      A voucher that pays another $300.00 of the rent each month.
      Bank statements that show another $10,800.00 of savings.
      A guarantor who signs, and shows a steady income of $5,000.00 a month.
      Another $500.00 a month of steady income, with an extra deposit of $2,000.00.

    Papers that could help
      Rides: stubs or deposits for at least 3 paydays.
      Rides: stubs or benefit statements, so that the gross amount can count.

    """
}

test "the conditions name just the guarantors who qualify" {
  text = letter_with_voucher(salaried("Ann", 2500), [salaried("Cy", 4999.99), salaried("Di", 5000)])
  expect text.contains(
    "these:\n  Di signs as guarantor.\n  The household pays an extra deposit of $2,000.00.\n"
  )
}

test "an acceptance says whether it rests on savings" {
  expect letter_with_voucher(salaried("Ann", 3000))
    .contains("Decision: accept. The income test is met.")
  saver = Person { name: "Ann", statements: [statement("1", [], 36_000)] }
  expect letter_with_voucher(saver).contains("Decision: accept. Savings make up")
}

test "a name can't forge a line" {
  text = letter_with_voucher(Person { name: "Ann\nDecision: accept." })
  expect text.lines().count(line => line.starts_with("Decision")) == 1
}

test "a deposit on a stub with no gross pay is still accounted for" {
  repaid = Person {
    name: "Ann",
    stubs: [stub(3, 0, 45)],
    statements: [statement("1", [deposit(3, 45, "ADP")])],
  }

  expect letter_with_voucher(repaid)
    .contains("Income\n  ADP: $45.00 isn't counted, because its stub shows no gross pay.\n")
}

test "conditions come with each guarantor's own income, and with what would lift them" {
  application = Application {
    date: today(),
    rent: 1000,
    applicants: [salaried("Ann", 2000), Person { name: "Bo" }],
    guarantors: [salaried("Cy", 5000)],
  }

  expect write(report.review(every_way, application)) == """
    Application of Ann, Bo, reviewed on 2027-01-08

    Decision: accept with conditions. Income falls short, so meet any one of these:
      Cy signs as guarantor.

    The test
      The rent is $1,000.00 a month.
      The standards ask for an income of 3 times that: $3,000.00 a month.
      The household's steady income is $2,000.00 a month.
      That is $1,000.00 short.
      Covering it for 12 months takes savings of $12,000.00, and $0.00 was shown.

    Income
      Acme Inc.: $2,000.00 a month.
        Paid every month: $6,000.00 over 3 paydays.

    Guarantor Cy: steady income of $5,000.00 a month
      Acme Inc.: $5,000.00 a month.
        Paid every month: $15,000.00 over 3 paydays.

    Any one of these would lift the conditions
      Stubs or deposits that show another $1,000.00 a month of steady income.
      A voucher that pays another $333.34 of the rent each month.
      Bank statements that show another $12,000.00 of savings.

    """
}

test "the letter says why money isn't counted, and which papers could change that" {
  stubs: List<Stub> = [
    Stub { ..stub(0, 1300, 900), bonus: 100 },
    stub(200, 1200, 900),
    stub(7, 500, 400, "Bolt"),
  ] + [60, 67, 74].map(days => stub(days, 100, 90, "Old"))
  deposits = [
    deposit(0, 900, "ADP"),
    deposit(7, 400, "ADP"),
    deposit(40, 650, "ADP"),
    Deposit { ..deposit(30, 250, "Aunt"), one_time: true },
    Deposit { ..deposit(20, 75, "Savings"), transfer: true },
  ] + [11, 12, 14].map(days => deposit(days, 40, "Rides"))
  statements = [statement("1", deposits), statement("2", [], 500, 90)]
  application = Application {
    date: today(),
    rent: 1000,
    vouchers: [Voucher { monthly: 900, expires: ago(1) }],
    applicants: [Person { name: "Ann", stubs, statements }],
  }

  text = write(report.review(every_way, application))
  expect text.contains("""
    Income
      Acme Inc.: $1,200.00 isn't counted, because it came on fewer than 3 days.
      Old: $300.00 isn't counted, because it seems to have stopped.
      Bolt: $500.00 isn't counted, because it came on fewer than 3 days.
      Rides: $120.00 isn't counted, because it's irregular, and came in fewer than 3 months.
      Acme Inc.: $1,200.00 isn't counted, because it's dated outside the months under review.
      ADP: $650.00 isn't counted, because it could belong to more than one of the jobs.
      Aunt: $250.00 isn't counted, because it's one-time money.
      Savings: $75.00 isn't counted, because it's a transfer.
      Acme Inc.: $100.00 isn't counted, because it's a bonus.
    """)
  expect text.ends_with("""
    Papers that could help
      Acme Inc.: stubs or deposits for at least 3 paydays.
      Old: the latest stubs or deposits.
      Bolt: stubs or deposits for at least 3 paydays.
      Rides: stubs or deposits from at least 3 months.
      Rides: stubs or benefit statements, so that the gross amount can count.
      ADP: stubs or benefit statements, so that the gross amount can count.
      Account 2: a recent statement, so that its balance can count.
      A renewal of the voucher that expired on 2027-01-07.

    """)
}

test "an overdraft is explained, since it adds to the savings that are asked for" {
  statements = [statement("1", [], -700), statement("2", [], 200)]
  text = letter_with_voucher(Person { ..salaried("Ann", 2000), statements })
  expect text.contains("and $0.00 was shown.\n  An overdraft of $500.00 has to be made up first.\n")
  expect text.contains("another $12,500.00 of savings")
}

test "all of the new money is given, before any overdraft, even if it has been spent" {
  ann = Person { ..salaried("Ann", 2000), statements: [statement("1", [gift(9, 5000)], -500)] }
  application = Application { date: today(), rent: 1000, applicants: [ann] }
  text = write(report.review(Standards { ..every_way, new_money_days: 1000 }, application))
  expect text.contains("""
    and $0.00 was shown.
      That leaves out $5,000.00 of one-time money from the last 1,000 days.
      An overdraft of $500.00 has to be made up first.
    """)
  expect text.contains("another $17,500.00 of savings")
}

test "an account is named as its statement has it" {
  applicant = Person { name: "Ann", statements: [statement("CU 4471", [], 500, 90)] }
  expect letter_with_voucher(applicant).contains("Account CU 4471: a recent statement")
}

test "a guarantor's pay in a joint account is accounted for" {
  statements = [statement("1", [7, 38, 68].map(days => deposit(days, 5000, "ADP")))]
  expect letter_with_voucher(Person { name: "Ann", statements }, [
    Person { ..salaried("Cy", 5000), statements },
  ]).contains("ADP: $15,000.00 isn't counted, because it's the pay of someone else who shares")
}

fn letter_from(lease_start: Date?, must_last_days: Int, expires: Date) -> Text {
  write(
    report.review(
      Standards { ..every_way, must_last_days },
      Application {
        date: today(),
        lease_start,
        rent: 1000,
        vouchers: [Voucher { monthly: 1000, expires }],
        applicants: [Person { name: "Ann" }],
      },
    )
  )
}

test "the test begins with the cutoff, if that's after the review" {
  expect letter_from(each(none, some(today())), 0, ago(1)).contains("The test\n  The rent is")
  for text in [letter_from(none, 1, today()), letter_from(ago(-1), 0, today())] {
    expect text.contains("The test\n  Income and vouchers have to last through 2027-01-09.\n")
    expect text.ends_with("A renewal of the voucher that expires on 2027-01-08.\n")
  }
}

test "a cutoff may be past the end of the calendar" {
  last = date("9999-12-31")
  text = letter_from(last, 2, last)
  expect text.contains("last through 2 days after 9999-12-31.\n") and text.contains("decline")
}
