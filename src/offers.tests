// An offer counts unless it's not allowed, ended, paid, too late or overdue.
import ./application { Application, Deposit, Person }
import ./money { Usd }
import ./sample_lease { banking, for_lease, in_february, incomes_of, lease_decision }
import ./samples {
  ago, ahead, biweekly_stubs, date, deposit, ending, every_way, household, income_only, letter_for,
  offer, salaried, statement, stub, today,
}
import ./schedule { Frequency }
import ./screening
import ./standards { Standards }

fn status_for(applicant: Person) -> Status { lease_decision([applicant]).income.offers[0].status }

test "an offer counts at its paydays a year, rounded down, for a household or a guarantor" {
  expected: List<Usd> = [4333.37, 2166.68, 2000.02, 1000.01]
  for at, frequency in Frequency.all {
    hired = Person { name: "Ann", offers: [offer("Bolt", today(), frequency)] }
    expect incomes_of([hired], [hired]) == [expected[at], expected[at]]
  }
}

test "an offer gets the first reason that applies" {
  var ann = Person {
    ..salaried("Ann", 2000),
    offers: [offer("Acme", ahead(36))],
    endings: [ending("Acme", ahead(36))],
  }

  expect screening.decide(every_way, for_lease([ann])).income.offers[0].status == :not_allowed
  expect status_for(ann) == :ended

  ann.endings = [ending("Acme", ahead(50))]
  expect status_for(ann) == :paid and lease_decision([ann]).income.monthly == 2000

  ann.endings = [ending("Acme", ahead(35))]
  expect status_for(ann) == :too_late

  ann.offers = [offer("Acme", ahead(35))]
  expect status_for(ann) == :ended

  // This is a raise.
  ann.endings = [ending("Acme", ahead(34))]
  expect status_for(ann) == :counted and lease_decision([ann]).income.monthly == 1000.01
}

test "an offer is overdue once its grace is up, unless a payment is recent at its frequency" {
  expect status_for(Person { name: "Ann", offers: [offer("Acme", ago(10))] }) == :counted
  expect status_for(Person { name: "Ann", offers: [offer("Acme", ago(11))] }) == :overdue

  (frequency, limit) =
    each((Frequency.weekly, 17), (:biweekly, 24), (:semimonthly, 26), (:monthly, 41))
  days_ago = limit + each(0, 1)
  banked = banking([deposit(days_ago, 900, "ACME PAYROLL")])
  for ann in [
    banked,
    Person { name: "Ann", stubs: [stub(days_ago, 1000, 900)] },
    Person { ..banked, stubs: [stub(days_ago + 9, 1000, 900)] },
  ] {
    expect status_for(Person { ..ann, offers: [offer("Acme", ago(60), frequency)] })
      == if days_ago > limit { :overdue } else { :counted }
  }
}

test "an odd payment doesn't restart an offer whose pay has stopped, but may be a rehire's first" {
  pay = List.filled_by(6, n => deposit(56 + n * 7, 800, "ACME"))
  ann = banking(pay + [deposit(each(0..=17), Usd(each(15, 5000)), "ACME")])
  expect status_for(Person { ..ann, offers: [offer("Acme", ago(91), :weekly)] }) == :overdue
  expect status_for(Person { ..ann, offers: [offer("Acme", ago(17), :weekly)] }) == :counted
}

test "someone else's job or ending has no bearing on an offer" {
  bo = Person { ..salaried("Bo", 2000), endings: [ending("Acme", ahead(each(49, 50)))] }
  found = lease_decision([Person { name: "Ann", offers: [offer("Acme", today())] }, bo]).income
  expect found.offers[0].status == :counted
}

test "offers are listed by first payday and then payer, whoever has them" {
  ann = Person { name: "Ann", offers: [offer("Acme", ahead(2)), offer("Zed", ahead(1))] }
  bo = Person { name: "Bo", offers: [offer("Elm", ahead(3)), offer("Bolt", ahead(1))] }
  expect lease_decision([ann, bo]).income.offers.map(each => each.payer)
    == ["Bolt", "Zed", "Acme", "Elm"]
}

test "offers count for a job with two stubs, and for one that hasn't begun" {
  ann = Person {
    name: "Ann",
    stubs: [7, 14].map(days => stub(days, 650, 520, "Bolt LLC")),
    statements: [statement("1", [7, 14].map(days => deposit(days, 520, "ADP WAGES")), 500)],
    offers: [offer("Bolt", date("2026-12-25"), :weekly, 650)],
  }

  bo = Person {
    name: "Bo",
    offers: [offer("County Schools", date("2027-03-03"), :semimonthly, 1000)],
  }

  rules = Standards { ..income_only, offer_days: 30 }
  application = Application { ..in_february([ann, bo]), rent: 1700 }
  expect letter_for(rules, application) == """
    Application of Ann, Bo, reviewed on 2027-01-08

    Decision: decline. Income falls short, and nothing else shown makes up for it.

    The test
      Income and vouchers have to last through 2027-02-01.
      The rent is $1,700.00 a month.
      The standards ask for an income of 3 times that: $5,100.00 a month.
      The household's steady income is $4,816.66 a month.
      That is $283.34 short.

    Income
      Bolt LLC: $1,300.00 isn't counted, because it came on fewer than 3 days.
      Bolt: $2,816.66 a month.
        Offered $650.00 every week, from 2026-12-25.
      County Schools: $2,000.00 a month.
        Offered $1,000.00 twice a month, from 2027-03-03.

    Any one of these would be enough
      Stubs or deposits that show another $283.34 a month of steady income.
      A voucher that pays another $94.45 of the rent each month.

    """
}

test "offers that are paid, overdue or too late don't count" {
  deposits = [5, 36, 66].map(days => deposit(days, 1300, "SSA TREAS 310"))
    + [Deposit { ..deposit(15, 300, "Holiday gift"), one_time: true }]
  ann = Person {
    name: "Ann",
    stubs: [stub(3, 300, 250, "Elm Cafe")],
    statements: [statement("1", deposits, 500)],
    offers: [
      offer("Bolt", date("2027-03-04"), :weekly, 650),
      offer("SSA", date("2026-01-03"), :monthly, 1500),
      offer("Cedar", date("2026-12-28"), :biweekly, 800),
      offer("Delta", date("2026-12-29"), :biweekly, 500),
    ],
    endings: [ending("Acme Stores", date("2026-12-31"))],
  }

  rules = Standards { ..income_only, offer_days: 30 }
  application = in_february([ann])
  expect letter_for(rules, application) == """
    Application of Ann, reviewed on 2027-01-08

    Decision: decline. Income falls short, and nothing else shown makes up for it.

    The test
      Income and vouchers have to last through 2027-02-01.
      The rent is $1,400.00 a month.
      The standards ask for an income of 3 times that: $4,200.00 a month.
      The household's steady income is $2,383.33 a month.
      That is $1,816.67 short.

    Income
      Elm Cafe: $300.00 isn't counted, because it came on fewer than 3 days.
      SSA TREAS 310: $1,300.00 a month.
        Paid every month: $3,900.00 over 3 paydays.
      SSA: an offer of $1,500.00 a month isn't counted, because its payments count instead.
      Cedar: an offer of $1,733.33 a month isn't counted, because its pay is overdue.
      Delta: $1,083.33 a month.
        Offered $500.00 every two weeks, from 2026-12-29.
      Bolt: an offer of $2,816.66 a month isn't counted, because its first payday is after 2027-03-03.
      Acme Stores: its ending on 2026-12-31 matches no income.
      Holiday gift: $300.00 isn't counted, because it's one-time money.

    Any one of these would be enough
      Stubs or deposits that show another $1,816.67 a month of steady income.
      A voucher that pays another $605.56 of the rent each month.

    Papers that could help
      Elm Cafe: stubs or deposits for at least 3 paydays.
      Elm Cafe: an offer that gives its pay and first payday.
      SSA TREAS 310: stubs or benefit statements, so that the gross amount can count.
      Cedar: the latest stubs or deposits.

    """
}

test "an offer doesn't count unless the standards take offers" {
  offers = [offer("Acme Inc.", date("2026-12-25"), :biweekly, 1200)]
  ann = Person { name: "Ann", stubs: biweekly_stubs(2, net: 961.18), offers }
  rules = income_only
  application = Application { date: today(), rent: 800, applicants: [ann] }
  expect letter_for(rules, application) == """
    Application of Ann, reviewed on 2027-01-08

    Decision: decline. Income falls short, and nothing else shown makes up for it.

    The test
      The rent is $800.00 a month.
      The standards ask for an income of 3 times that: $2,400.00 a month.
      The household's steady income is $0.00 a month.
      That is $2,400.00 short.

    Income
      Acme Inc.: $2,400.00 isn't counted, because it came on fewer than 3 days.
      Acme Inc.: an offer of $2,600.00 a month isn't counted, because the standards don't take offers.

    Any one of these would be enough
      Stubs or deposits that show another $2,400.00 a month of steady income.
      A voucher that pays another $800.00 of the rent each month.

    Papers that could help
      Acme Inc.: stubs or deposits for at least 3 paydays.

    """
}

test "a refund leaves an old offer overdue, and a rehire's short first check keeps a new one counting" {
  weeks = [91, 84, 77, 70, 63, 56]
  hers = weeks.map(days => deposit(days, 800, "ACME")) + [deposit(3, 15, "ACME")]
  ann = Person {
    name: "Ann",
    statements: [statement("1", hers)],
    offers: [offer("Acme", ago(91), :weekly, 1000)],
  }

  his = weeks.map(days => deposit(days, 480, "BOLT")) + [deposit(11, 150, "BOLT")]
  bo = Person {
    name: "Bo",
    statements: [statement("2", his)],
    offers: [offer("Bolt", ago(11), :weekly, 600)],
  }

  rules = Standards { ..income_only, offer_days: 30 }
  expect letter_for(rules, household([ann, bo], rent: 1000)) == """
    Application of Ann, Bo, reviewed on 2027-01-08

    Decision: decline. Income falls short, and nothing else shown makes up for it.

    The test
      The rent is $1,000.00 a month.
      The standards ask for an income of 3 times that: $3,000.00 a month.
      The household's steady income is $2,600.00 a month.
      That is $400.00 short.

    Income
      ACME: $4,815.00 isn't counted, because it seems to have stopped.
      BOLT: $3,030.00 isn't counted, because it seems to have stopped.
      Acme: an offer of $4,333.33 a month isn't counted, because its pay is overdue.
      Bolt: $2,600.00 a month.
        Offered $600.00 every week, from 2026-12-28.

    Any one of these would be enough
      Stubs or deposits that show another $400.00 a month of steady income.
      A voucher that pays another $133.34 of the rent each month.

    Papers that could help
      ACME: the latest stubs or deposits.
      ACME: stubs or benefit statements, so that the gross amount can count.
      Acme: the latest stubs or deposits.

    """
}
