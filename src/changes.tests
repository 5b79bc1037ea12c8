// The owner's own cases of income that's starting or ending, with the whole letter.
import ./application { Application, Deposit, Person, Voucher }
import ./samples {
  biweekly_stubs, date, deposit, ending, every_way, income_only, letter_for, offer, statement, stub,
  today,
}
import ./standards { ExtraDeposit, Standards }

fn in_february(applicants: [Person]) -> Application {
  Application { date: today(), lease_start: date("2027-02-01"), rent: 1400, applicants }
}

test "someone who has changed jobs is credited with just the new one" {
  deposits = [21, 35, 49].map(days => deposit(days, 961.18, "ACME PAYROLL"))
    + [0, 7, 14].map(days => deposit(days, 520, "BOLT PAYROLL"))
  ann = Person {
    name: "Ann",
    stubs: biweekly_stubs(net: 961.18, days_ago: 21)
      + [0, 7, 14].map(days => stub(days, 650, 520, "Bolt")),
    statements: [statement("1", deposits, 500)],
    endings: [ending("Acme", date("2026-12-18"))],
  }

  rules = Standards { ..every_way, extra_deposit: ExtraDeposit { income_multiple: 2.5, months: 1 } }
  application = Application { date: today(), rent: 1400, applicants: [ann] }
  expect letter_for(rules, application) == """
    Application of Ann, reviewed on 2027-01-08

    Decision: decline. Income falls short, and nothing else shown makes up for it.

    The test
      The rent is $1,400.00 a month.
      The standards ask for an income of 3 times that: $4,200.00 a month.
      The household's steady income is $2,816.66 a month.
      That is $1,383.34 short.
      Covering it for 12 months takes savings of $16,600.08, and $500.00 was shown.

    Income
      Acme Inc.: $3,600.00 isn't counted, because its last day is 2026-12-18.
      Bolt: $2,816.66 a month.
        Paid every week: $1,950.00 over 3 paydays.

    Any one of these would be enough
      Stubs or deposits that show another $1,341.68 a month of steady income.
      A voucher that pays another $447.23 of the rent each month.
      Bank statements that show another $16,100.08 of savings.
      A guarantor who signs, and shows a steady income of $7,000.00 a month.
      Another $683.34 a month of steady income, with an extra deposit of $1,400.00.

    """
}

test "offers count for a job with two stubs, and for one that hasn't begun" {
  ann = Person {
    name: "Ann",
    stubs: [7, 14].map(days => stub(days, 650, 520, "Bolt LLC")),
    statements: [statement("1", [7, 14].map(days => deposit(days, 520, "ADP WAGES")), 500)],
    offers: [offer("Bolt", date("2026-12-25"), :weekly, 650)],
  }

  bo = Person {
    name: "Bo",
    offers: [offer("County Schools", date("2027-03-03"), :semimonthly, 1000)],
  }

  rules = Standards { ..income_only, offer_days: 30 }
  application = Application { ..in_february([ann, bo]), rent: 1700 }
  expect letter_for(rules, application) == """
    Application of Ann, Bo, reviewed on 2027-01-08

    Decision: decline. Income falls short, and nothing else shown makes up for it.

    The test
      Income and vouchers have to last through 2027-02-01.
      The rent is $1,700.00 a month.
      The standards ask for an income of 3 times that: $5,100.00 a month.
      The household's steady income is $4,816.66 a month.
      That is $283.34 short.

    Income
      Bolt LLC: $1,300.00 isn't counted, because it came on fewer than 3 days.
      Bolt: $2,816.66 a month.
        Offered $650.00 every week, from 2026-12-25.
      County Schools: $2,000.00 a month.
        Offered $1,000.00 twice a month, from 2027-03-03.

    Any one of these would be enough
      Stubs or deposits that show another $283.34 a month of steady income.
      A voucher that pays another $94.45 of the rent each month.

    """
}

test "offers that are paid, overdue or too late don't count" {
  deposits = [5, 36, 66].map(days => deposit(days, 1300, "SSA TREAS 310"))
    + [Deposit { ..deposit(15, 300, "Holiday gift"), one_time: true }]
  ann = Person {
    name: "Ann",
    stubs: [stub(3, 300, 250, "Elm Cafe")],
    statements: [statement("1", deposits, 500)],
    offers: [
      offer("Bolt", date("2027-03-04"), :weekly, 650),
      offer("SSA", date("2026-01-03"), :monthly, 1500),
      offer("Cedar", date("2026-12-28"), :biweekly, 800),
      offer("Delta", date("2026-12-29"), :biweekly, 500),
    ],
    endings: [ending("Acme Stores", date("2026-12-31"))],
  }

  rules = Standards { ..income_only, offer_days: 30 }
  application = in_february([ann])
  expect letter_for(rules, application) == """
    Application of Ann, reviewed on 2027-01-08

    Decision: decline. Income falls short, and nothing else shown makes up for it.

    The test
      Income and vouchers have to last through 2027-02-01.
      The rent is $1,400.00 a month.
      The standards ask for an income of 3 times that: $4,200.00 a month.
      The household's steady income is $2,383.33 a month.
      That is $1,816.67 short.

    Income
      Elm Cafe: $300.00 isn't counted, because it came on fewer than 3 days.
      SSA TREAS 310: $1,300.00 a month.
        Paid every month: $3,900.00 over 3 paydays.
      SSA: an offer of $1,500.00 a month isn't counted, because its payments count instead.
      Cedar: an offer of $1,733.33 a month isn't counted, because its pay is overdue.
      Delta: $1,083.33 a month.
        Offered $500.00 every two weeks, from 2026-12-29.
      Bolt: an offer of $2,816.66 a month isn't counted, because its first payday is after 2027-03-03.
      Acme Stores: its ending on 2026-12-31 matches no income.
      Holiday gift: $300.00 isn't counted, because it's one-time money.

    Any one of these would be enough
      Stubs or deposits that show another $1,816.67 a month of steady income.
      A voucher that pays another $605.56 of the rent each month.

    Papers that could help
      Elm Cafe: stubs or deposits for at least 3 paydays.
      Elm Cafe: an offer that gives its pay and first payday.
      SSA TREAS 310: stubs or benefit statements, so that the gross amount can count.
      Cedar: the latest stubs or deposits.

    """
}

test "jobs and vouchers have to last through the cutoff" {
  ann = Person {
    name: "Ann",
    stubs: biweekly_stubs(net: 961.18) + [1, 8, 15].map(days => stub(days, 400, 340, "Bolt")),
    endings: [ending("Acme Inc.", date("2027-05-01")), ending("Bolt", date("2027-05-02"))],
  }

  vouchers = [
    Voucher { monthly: 300, expires: date("2027-05-02") },
    Voucher { monthly: 1100, expires: date("2027-05-01") },
    Voucher { monthly: 100, expires: date("2027-01-07") },
  ]
  rules = Standards { ..income_only, must_last_days: 90 }
  application = Application { ..in_february([ann]), vouchers }
  expect letter_for(rules, application) == """
    Application of Ann, reviewed on 2027-01-08

    Decision: decline. Income falls short, and nothing else shown makes up for it.

    The test
      Income and vouchers have to last through 2027-05-02.
      The rent is $1,400.00 a month.
      Vouchers of $300.00 leave $1,100.00 to pay.
      The standards ask for an income of 3 times that: $3,300.00 a month.
      The household's steady income is $1,733.33 a month.
      That is $1,566.67 short.

    Income
      Acme Inc.: $3,600.00 isn't counted, because its last day is 2027-05-01.
      Bolt: $1,733.33 a month.
        Paid every week: $1,200.00 over 3 paydays.

    Any one of these would be enough
      Stubs or deposits that show another $1,566.67 a month of steady income.
      A voucher that pays another $522.23 of the rent each month.

    Papers that could help
      A renewal of the voucher that expires on 2027-05-01.
      A renewal of the voucher that expired on 2027-01-07.

    """
}

test "one guarantor is retiring, and another is starting work" {
  cy = Person {
    name: "Cy",
    stubs: [8, 39, 70].map(days => stub(days, 7400, 5310.22, "County Schools")),
    offers: [offer("State Pension", date("2027-02-26"), :monthly, 4100)],
    endings: [ending("County Schools", date("2027-01-29"))],
  }

  di = Person { name: "Di", offers: [offer("Harbor Bank", date("2027-01-15"), :biweekly, 3250)] }
  ann = Person { name: "Ann", stubs: biweekly_stubs(net: 961.18) }
  rules = Standards { ..income_only, guarantor_multiple: 5, offer_days: 30, must_last_days: 90 }
  application = Application { ..in_february([ann]), guarantors: [cy, di] }
  expect letter_for(rules, application) == """
    Application of Ann, reviewed on 2027-01-08

    Decision: accept with conditions. Income falls short, so meet any one of these:
      Di signs as guarantor.

    The test
      Income and vouchers have to last through 2027-05-02.
      The rent is $1,400.00 a month.
      The standards ask for an income of 3 times that: $4,200.00 a month.
      The household's steady income is $2,600.00 a month.
      That is $1,600.00 short.

    Income
      Acme Inc.: $2,600.00 a month.
        Paid every two weeks: $3,600.00 over 3 paydays.

    Guarantor Cy: steady income of $4,100.00 a month
      County Schools: $22,200.00 isn't counted, because its last day is 2027-01-29.
      State Pension: $4,100.00 a month.
        Offered $4,100.00 every month, from 2027-02-26.

    Guarantor Di: steady income of $7,041.66 a month
      Harbor Bank: $7,041.66 a month.
        Offered $3,250.00 every two weeks, from 2027-01-15.

    Any one of these would lift the conditions
      Stubs or deposits that show another $1,600.00 a month of steady income.
      A voucher that pays another $533.34 of the rent each month.

    """
}

test "a raise counts, and a seasonal job doesn't" {
  ann = Person {
    name: "Ann",
    stubs: biweekly_stubs(net: 961.18),
    offers: [
      offer("Acme", date("2027-01-22"), :biweekly, 1500),
      offer("Tax Helpers", date("2027-01-29"), :weekly, 300),
    ],
    endings: [ending("Acme", date("2027-01-15")), ending("Tax Helpers", date("2027-04-15"))],
  }

  bo = Person { name: "Bo", stubs: [1, 15, 29].map(days => stub(days, 600, 500)) }
  rules = Standards { ..income_only, offer_days: 0, must_last_days: 90 }
  application = in_february([ann, bo])
  expect letter_for(rules, application) == """
    Application of Ann, Bo, reviewed on 2027-01-08

    Decision: accept. The income test is met.

    The test
      Income and vouchers have to last through 2027-05-02.
      The rent is $1,400.00 a month.
      The standards ask for an income of 3 times that: $4,200.00 a month.
      The household's steady income is $4,550.00 a month.

    Income
      Acme Inc.: $1,300.00 a month.
        Paid every two weeks: $1,800.00 over 3 paydays.
      Acme Inc.: $3,600.00 isn't counted, because its last day is 2027-01-15.
      Acme: $3,250.00 a month.
        Offered $1,500.00 every two weeks, from 2027-01-22.
      Tax Helpers: an offer of $1,300.00 a month isn't counted, because its last day is 2027-04-15.

    """
}

test "an offer doesn't count unless the standards take offers" {
  offers = [offer("Acme Inc.", date("2026-12-25"), :biweekly, 1200)]
  ann = Person { name: "Ann", stubs: biweekly_stubs(2, net: 961.18), offers }
  rules = income_only
  application = Application { date: today(), rent: 800, applicants: [ann] }
  expect letter_for(rules, application) == """
    Application of Ann, reviewed on 2027-01-08

    Decision: decline. Income falls short, and nothing else shown makes up for it.

    The test
      The rent is $800.00 a month.
      The standards ask for an income of 3 times that: $2,400.00 a month.
      The household's steady income is $0.00 a month.
      That is $2,400.00 short.

    Income
      Acme Inc.: $2,400.00 isn't counted, because it came on fewer than 3 days.
      Acme Inc.: an offer of $2,600.00 a month isn't counted, because the standards don't take offers.

    Any one of these would be enough
      Stubs or deposits that show another $2,400.00 a month of steady income.
      A voucher that pays another $800.00 of the rent each month.

    Papers that could help
      Acme Inc.: stubs or deposits for at least 3 paydays.

    """
}
