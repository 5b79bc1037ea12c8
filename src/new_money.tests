// One-time money isn't savings until it's old enough.
import ./application { Application, Deposit, Person, Statement }
import ./money { Usd }
import ./samples {
  biweekly_stubs, deposit, every_way, gift, household, letter_for, salaried, out_of_date_in,
  savings_of, statement, today,
}
import ./savings { Savings }
import ./screening
import ./standards { Days, ExtraDeposit, Standards }

test "one-time money is left out of savings until it's old enough, even before the months under review" {
  (days, age) = (each(0, 1, 60, 1000), each(-1, 0, 1, 59, 60, 999, 1000))
  expect savings_of([statement("1", [gift(age, 300)], 1000)], days).total
    == if 0 <= age < days { 700 } else { 1000 }
}

test "only what's marked one-time, and not as a transfer, is new money" {
  (one_time, transfer, not_wages) = (each(false, true), each(false, true), each(false, true))
  marked = Deposit { ..deposit(1, 300, "Aunt"), one_time, transfer, not_wages }
  expect savings_of([statement("1", [marked], 1000)], 60).new_money
    == if one_time and not transfer { 300 } else { 0 }
}

test "new money has to be in a balance that counts, whichever statement shows it" {
  statements = [
    statement("1", [gift(50, 1)], 5000, 42),
    statement("2", [gift(55, 2)], 5000, 50),
    statement("2", [], 1000, 10),
    statement("2", [gift(10, 4), gift(9, 8)], 5000, -1),
  ]
  expect savings_of(statements, 60) == Savings { total: 994, new_money: 6 }
  expect out_of_date_in(statements) == ["1"]
}

test "new money comes off the other accounts too, down to nothing, and makes no overdraft" {
  moved = statement("1", [gift(5, 300)], 0)
  expect savings_of([moved, statement("2", [], 1000)], 60).total == 700
  expect savings_of([moved, statement("2", [], 100)], 60).total == 0
  expect savings_of([moved, statement("2", [], 100)], 60).overdraft == 0
  expect savings_of([moved, statement("2", [], -100)], 60).overdraft == 100
}

test "new money that several statements show comes off once, and twins on one statement both do" {
  twins = statement("1", [gift(5, 300), gift(5, 300)], 1000)
  reworded = statement("1", [Deposit { ..gift(5, 300), from: "Deposit" }], 1000)
  expect savings_of([reworded, twins, twins], 60).total == 400
}

test "a mark on any copy of a deposit settles whether it's new money" {
  plain = deposit(5, 300, "Aunt")
  copies = [plain, gift(5, 300), Deposit { ..plain, transfer: true }]
  statements = copies.map(shown => statement("1", [shown], 1000))
  expect savings_of(statements[..2], 60).total == 700
  expect savings_of(statements, 60).total == 1000
}

const seasoned = Standards { ..every_way, new_money_days: 60 }

test "a loan that was just banked doesn't get a household accepted" {
  ann = Person { name: "Ann", statements: [statement("1", [gift(1, 51_000, "Loan")], 51_000)] }
  application = Application { date: today(), rent: 1400, applicants: [ann] }
  expect screening.decide(every_way, application).verdict is :accept(_)
  expect screening.decide(seasoned, application).verdict == :decline
}

test "a guarantor's copy of a shared account has no say in what's new money" {
  hers = [gift(1, 100), deposit(2, 20, "Aunt")]
  theirs = [Deposit { ..hers[0], transfer: true }, gift(2, 20), gift(3, 4)]
  decision = screening.decide(seasoned, Application {
    date: today(),
    rent: 1000,
    applicants: [Person { name: "Ann", statements: [statement("1", hers, 1000)] }],
    guarantors: [Person { name: "Gus", statements: [statement("1", theirs, 1000)] }],
  })

  expect decision.figures.savings.value.total == 900
}

test "the savings that are asked for are just enough, even if the new money has been spent" {
  balance = Usd(each(-500, 0, 1000, 5000, 6000))
  ann = Person { ..salaried("Ann", 2000), statements: [statement("1", [gift(9, 5000)], balance)] }
  var application = Application { date: today(), rent: 1000, applicants: [ann] }
  offers = screening.decide(seasoned, application).alternatives
  offer = offers.first_where(each => each.way is :more_savings) else panic("savings are allowed")
  expect offer.amount == 17_000 - balance

  application.applicants[0].statements.push(statement("2", [], offer.amount))
  expect screening.decide(seasoned, application).verdict is :accept(_)

  application.applicants[0].statements[1].balance -= 0.01
  expect screening.decide(seasoned, application).verdict == :decline
}

fn seasoned_for(new_money_days: Days) -> Standards {
  extra_deposit = ExtraDeposit { income_multiple: 2.5, months: 1 }
  Standards { ..every_way, extra_deposit, new_money_days }
}

fn ann_with(statements: [Statement], gross: Usd = 1200, net: Usd = 961.18) -> Person {
  Person { name: "Ann", stubs: biweekly_stubs(3, gross, net), statements }
}

test "a loan from the day before isn't savings" {
  ann = Person { name: "Ann", statements: [statement("1", [gift(1, 51_000, "Loan")], 51_000)] }
  expect letter_for(seasoned_for(60), household([ann])) == """
    Application of Ann, reviewed on 2027-01-08

    Decision: decline. Income falls short, and nothing else shown makes up for it.

    The test
      The rent is $1,400.00 a month.
      The standards ask for an income of 3 times that: $4,200.00 a month.
      The household's steady income is $0.00 a month.
      That is $4,200.00 short.
      Covering it for 12 months takes savings of $50,400.00, and $0.00 was shown.
      That leaves out $51,000.00 of one-time money from the last 60 days.

    Income
      Loan: $51,000.00 isn't counted, because it's one-time money.

    Any one of these would be enough
      Stubs or deposits that show another $4,200.00 a month of steady income.
      A voucher that pays another $1,400.00 of the rent each month.
      Bank statements that show another $50,400.00 of savings.
      A guarantor who signs, and shows a steady income of $7,000.00 a month.
      Another $3,500.00 a month of steady income, with an extra deposit of $1,400.00.

    """
}

test "older, unmarked and transferred money is still savings" {
  deposits = [
    gift(60, 4000, "Tax refund"),
    gift(59, 2500, "Gift from Mom"),
    deposit(20, 700, "Sold a bike"),
    Deposit { ..gift(10, 300, "Closed account"), transfer: true },
  ]
  ann = ann_with([statement("1", deposits, 21_700)])
  expect letter_for(seasoned_for(60), household([ann])) == """
    Application of Ann, reviewed on 2027-01-08

    Decision: accept. Savings make up for the shortfall in income.

    The test
      The rent is $1,400.00 a month.
      The standards ask for an income of 3 times that: $4,200.00 a month.
      The household's steady income is $2,600.00 a month.
      That is $1,600.00 short.
      Covering it for 12 months takes savings of $19,200.00, and $19,200.00 was shown.
      That leaves out $2,500.00 of one-time money from the last 60 days.

    Income
      Acme Inc.: $2,600.00 a month.
        Paid every two weeks: $3,600.00 over 3 paydays.
      Sold a bike: $700.00 isn't counted, because it came on fewer than 3 days.
      Tax refund: $4,000.00 isn't counted, because it's one-time money.
      Gift from Mom: $2,500.00 isn't counted, because it's one-time money.
      Closed account: $300.00 isn't counted, because it's a transfer.

    """
}

test "a gift that three statements show comes off once, though it has been moved" {
  moved = Deposit { ..deposit(29, 5000.25, "From checking"), transfer: true }
  ann = ann_with([statement("CU 4471", [gift(30, 5000.25)], 300), statement("88", [moved], 12_000)])
  bo = Person {
    name: "Bo",
    statements: [
      statement("cu-4471", [deposit(30, 5000.25, "Gift")], 300),
      statement("CU 4471", [gift(30, 5000.25)], 5200, 28),
    ],
  }

  expect letter_for(seasoned_for(60), household([ann, bo])) == """
    Application of Ann, Bo, reviewed on 2027-01-08

    Decision: decline. Income falls short, and nothing else shown makes up for it.

    The test
      The rent is $1,400.00 a month.
      The standards ask for an income of 3 times that: $4,200.00 a month.
      The household's steady income is $2,600.00 a month.
      That is $1,600.00 short.
      Covering it for 12 months takes savings of $19,200.00, and $7,299.75 was shown.
      That leaves out $5,000.25 of one-time money from the last 60 days.

    Income
      Acme Inc.: $2,600.00 a month.
        Paid every two weeks: $3,600.00 over 3 paydays.
      Gift: $5,000.25 isn't counted, because it's one-time money.
      From checking: $5,000.25 isn't counted, because it's a transfer.

    Any one of these would be enough
      Stubs or deposits that show another $991.69 a month of steady income.
      A voucher that pays another $330.57 of the rent each month.
      Bank statements that show another $11,900.25 of savings.
      A guarantor who signs, and shows a steady income of $7,000.00 a month.
      Another $900.00 a month of steady income, with an extra deposit of $1,400.00.

    """
}

test "money that's in no balance that counts isn't new, and nor is a guarantor's" {
  ann = ann_with([
    statement("1", [gift(50, 1000, "Old gift")], 2000, 42),
    statement("2", [gift(27, 600, "Refund")], 9000, 27),
    statement("2", [gift(26, 800, "Later gift")], 9800, -3),
  ])
  gus = Person {
    name: "Gus",
    stubs: biweekly_stubs(3, 3500, 2600, "Cedar"),
    statements: [statement("9", [gift(2, 9000, "Inheritance")], 9000)],
  }

  expect letter_for(seasoned_for(60), household([ann], guarantors: [gus])) == """
    Application of Ann, reviewed on 2027-01-08

    Decision: accept with conditions. Income falls short, so meet any one of these:
      Gus signs as guarantor.

    The test
      The rent is $1,400.00 a month.
      The standards ask for an income of 3 times that: $4,200.00 a month.
      The household's steady income is $2,600.00 a month.
      That is $1,600.00 short.
      Covering it for 12 months takes savings of $19,200.00, and $8,400.00 was shown.
      That leaves out $600.00 of one-time money from the last 60 days.

    Income
      Acme Inc.: $2,600.00 a month.
        Paid every two weeks: $3,600.00 over 3 paydays.
      Old gift: $1,000.00 isn't counted, because it's one-time money.
      Refund: $600.00 isn't counted, because it's one-time money.
      Later gift: $800.00 isn't counted, because it's one-time money.

    Guarantor Gus: steady income of $7,583.33 a month
      Cedar: $7,583.33 a month.
        Paid every two weeks: $10,500.00 over 3 paydays.
      Inheritance: $9,000.00 isn't counted, because it's one-time money.

    Any one of these would lift the conditions
      Stubs or deposits that show another $900.00 a month of steady income.
      A voucher that pays another $300.00 of the rent each month.
      Bank statements that show another $10,800.00 of savings.

    Papers that could help
      Account 1: a recent statement, so that its balance can count.

    """
}

test "money can be new though it's older than the months under review" {
  statements = [statement("1", [gift(200, 3000, "Loan")], 8500), statement("2", [], -200)]
  ann = ann_with(statements, 1700, 1300)
  expect letter_for(seasoned_for(365), household([ann])) == """
    Application of Ann, reviewed on 2027-01-08

    Decision: accept with conditions. Income falls short, so meet any one of these:
      The household pays an extra deposit of $1,400.00.

    The test
      The rent is $1,400.00 a month.
      The standards ask for an income of 3 times that: $4,200.00 a month.
      The household's steady income is $3,683.33 a month.
      That is $516.67 short.
      Covering it for 12 months takes savings of $6,200.04, and $5,300.00 was shown.
      That leaves out $3,000.00 of one-time money from the last 365 days.

    Income
      Acme Inc.: $3,683.33 a month.
        Paid every two weeks: $5,100.00 over 3 paydays.
      Loan: $3,000.00 isn't counted, because it's one-time money.

    Any one of these would lift the conditions
      Stubs or deposits that show another $75.01 a month of steady income.
      A voucher that pays another $25.01 of the rent each month.
      Bank statements that show another $900.04 of savings.

    """
}

test "one day leaves out just the day of the review" {
  ann = ann_with([statement("1", [gift(1, 400), gift(0, 0.01, "Rebate")], 19_200)])
  expect letter_for(seasoned_for(1), household([ann])) == """
    Application of Ann, reviewed on 2027-01-08

    Decision: decline. Income falls short, and nothing else shown makes up for it.

    The test
      The rent is $1,400.00 a month.
      The standards ask for an income of 3 times that: $4,200.00 a month.
      The household's steady income is $2,600.00 a month.
      That is $1,600.00 short.
      Covering it for 12 months takes savings of $19,200.00, and $19,199.99 was shown.
      That leaves out $0.01 of one-time money from the last 1 day.

    Income
      Acme Inc.: $2,600.00 a month.
        Paid every two weeks: $3,600.00 over 3 paydays.
      Gift: $400.00 isn't counted, because it's one-time money.
      Rebate: $0.01 isn't counted, because it's one-time money.

    Any one of these would be enough
      Stubs or deposits that show another $0.01 a month of steady income.
      A voucher that pays another $0.01 of the rent each month.
      Bank statements that show another $0.01 of savings.
      A guarantor who signs, and shows a steady income of $7,000.00 a month.

    """
}

test "new money isn't mentioned if the income is enough" {
  ann = ann_with([statement("1", [gift(1, 1000)], 3000)], 2000, 1500)
  expect letter_for(seasoned_for(60), household([ann])) == """
    Application of Ann, reviewed on 2027-01-08

    Decision: accept. The income test is met.

    The test
      The rent is $1,400.00 a month.
      The standards ask for an income of 3 times that: $4,200.00 a month.
      The household's steady income is $4,333.33 a month.

    Income
      Acme Inc.: $4,333.33 a month.
        Paid every two weeks: $6,000.00 over 3 paydays.
      Gift: $1,000.00 isn't counted, because it's one-time money.

    """
}
