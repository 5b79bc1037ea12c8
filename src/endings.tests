// Income that's shown to end before the cutoff doesn't count.
import ./application { Application, Deposit, Person, Stub, Voucher }
import ./report
import ./sample_lease { banking, for_lease, in_february, incomes_of, lasting, lease_decision }
import ./samples {
  ago, ahead, biweekly_stubs, date, deposit, ending, every_way, income_only, leads_in, letter_for,
  monthly_deposits, offer, salaried, statement, stub, today,
}
import ./screening
import ./standards { ExtraDeposit, Standards }

test "a job counts just if it lasts through the cutoff" {
  in_days = each(-400, 0, 49, 50, 51)
  found =
    lease_decision([Person { ..salaried("Ann", 2000), endings: [ending("ACME", ahead(in_days))] }])
  expect found.income.monthly == if in_days < 50 { 0 } else { 2000 }
  expect found.income.unmatched_endings == []
}

test "an ending takes only its own person's job with just that employer" {
  stubs: List<Stub> = [7, 38, 68].map(days => stub(days, 500, 400, "Acme Stores"))
  ann = Person {
    name: "Ann",
    stubs: salaried("Ann", 2000).stubs + stubs,
    endings: [ending("Acme", today())],
  }

  expect lease_decision([ann, salaried("Bo", 1000)]).income.monthly == 1500
}

test "an ending takes the deposits that are from its payer or mention it, in its person's accounts" {
  endings = [ending(each("SSA", "treas, ssa", "SSA TREAS 310 MAY 3"), today())]
  ann = banking(monthly_deposits(900, "SSA TREAS 310") + monthly_deposits(50, "TESSA"), endings)
  expect lease_decision([
    ann,
    banking(monthly_deposits(700, "SSA TREAS 310"), [], "2"),
  ]).income.monthly == 750
}

test "of two benefits from one payer, an ending takes those whose own deposits mention it" {
  deposits =
    monthly_deposits(900, "April Lee") + [14, 45, 75].map(days => deposit(days, 700, "Lee April"))
  expect lease_decision([banking(deposits, [ending("April Lee", today())])]).income.monthly == 0

  joined =
    monthly_deposits(900, "STATE AID") + [14, 45, 75].map(days => deposit(days, 700, "STATEAID"))
  expect lease_decision([banking(joined, [ending("State", today())])]).income.monthly == 700
}

test "a source ends whatever its finding was, gets no leads, and shows its earliest ending" {
  deposits =
    each([1, 2], [1, 2, 4], [90, 97, 104], [0, 7, 21]).map(days => deposit(days, 40, "City Rides"))
  endings = [ending("City", ahead(9)), ending("Rides", ahead(3)), ending("City Rides", ahead(6))]
  found = lease_decision([banking(deposits, endings)])
  expect found.income.sources.map(source => (source.finding, source.last_day))
    == [(:ended, ago(-3))]
  expect found.leads == []
}

test "a payer that was guessed to be an ended job can still be shown to be other income" {
  ann = Person {
    ..banking(monthly_deposits(600, "Support"), [ending("Acme", today())]),
    stubs: salaried("Ann", 2000).stubs,
  }

  expect leads_in(lease_decision([ann])) == ["not_wages Support"]
  expect leads_in(lease_decision([Person { ..ann, offers: [offer("Acme", ahead(1))] }]))
    == ["not_wages Support"]
}

test "endings with no source are listed by last day and then payer, even after the cutoff" {
  ann = Person {
    ..salaried("Ann", 2000),
    endings: [ending("Zed", ahead(1)), ending("Acme Stores", ahead(99))],
  }

  bo = banking([deposit(200, 50, "Old")], [ending("Old", ahead(1)), ending("Acme", ahead(2))])
  found = lease_decision([ann, bo]).income
  expect found.unmatched_endings.map(each => each.payer) == ["Old", "Zed", "Acme", "Acme Stores"]
  expect found.monthly == 2000
}

test "an ending is matched by an offer that starts by its last day" {
  last_day = each(20, 60)
  first_payday = last_day + each(0, 1)
  ann = Person {
    name: "Ann",
    offers: [offer("Acme", ahead(first_payday))],
    endings: [ending("ACME", ahead(last_day))],
  }

  expect lease_decision([ann]).income.unmatched_endings.is_empty() == (first_payday == last_day)
}

test "a guarantor's income ends too" {
  cy = Person { ..salaried("Cy", 50_000), endings: [ending("Acme", ahead(49))] }
  reviewed = report.review(lasting, for_lease([salaried("Ann", 2000)], [cy]))
  expect reviewed.decision.verdict == :decline and reviewed.guarantors[0].income.monthly == 0
  expect reviewed.decision.income.monthly == 2000
}

test "what one holder of an account shows to end counts for no guarantor who shares it" {
  holder = banking(monthly_deposits(900, "Pension"))
  knowing = Person { ..holder, endings: [ending("Pension", today())] }
  apart = banking(monthly_deposits(700, "Pension"), [], "2")
  expect incomes_of([holder], [holder, apart]) == [0, 900, 700]
  expect incomes_of([knowing], [holder, apart]) == [0, 0, 700]
  expect incomes_of([apart], [holder, knowing]) == [700, 0, 0]

  // It's no source of the household's own.
  found = screening.decide(lasting, for_lease([knowing], [holder])).income
  expect found.unmatched_endings.map(each => each.payer) == ["Pension"]
}

test "what a guarantor gives up and shows to end doesn't count for the household" {
  given_up = monthly_deposits(900, "Pension").map(each => Deposit { ..each, transfer: true })
  ann = banking(monthly_deposits(900, "Pension"))
  expect incomes_of([ann], [banking(given_up)]) == [900, 0]
  expect incomes_of([ann], [banking(given_up, [ending("Pension", today())])]) == [0, 0]
}

test "sharing an account doesn't let an ending take someone else's job, or their other accounts" {
  ann = banking([], [ending("Acme", today()), ending("Pension", today())])
  statements = [
    statement("1", monthly_deposits(2000, "ACME")),
    statement("2", monthly_deposits(700, "Pension")),
  ]
  expect incomes_of([ann], [Person { ..salaried("Cy", 2000), statements }]) == [0, 2700]
}

test "an ending doesn't change matching, even for two who hand in the same papers" {
  twin = Person { ..banking(monthly_deposits(900, "ACME")), stubs: [stub(7, 900, 900)] }
  other = Person { ..twin, endings: [ending("Bolt", today())] }
  expect incomes_of([twin], [twin]) == [900, 900]
  expect incomes_of([twin], [other]) == [900, 900] and incomes_of([other], [twin]) == [900, 900]
}

test "someone who has changed jobs is credited with just the new one" {
  deposits = [21, 35, 49].map(days => deposit(days, 961.18, "ACME PAYROLL"))
    + [0, 7, 14].map(days => deposit(days, 520, "BOLT PAYROLL"))
  ann = Person {
    name: "Ann",
    stubs: biweekly_stubs(net: 961.18, days_ago: 21)
      + [0, 7, 14].map(days => stub(days, 650, 520, "Bolt")),
    statements: [statement("1", deposits, 500)],
    endings: [ending("Acme", date("2026-12-18"))],
  }

  rules = Standards { ..every_way, extra_deposit: ExtraDeposit { income_multiple: 2.5, months: 1 } }
  application = Application { date: today(), rent: 1400, applicants: [ann] }
  expect letter_for(rules, application) == """
    Application of Ann, reviewed on 2027-01-08

    Decision: decline. Income falls short, and nothing else shown makes up for it.

    The test
      The rent is $1,400.00 a month.
      The standards ask for an income of 3 times that: $4,200.00 a month.
      The household's steady income is $2,816.66 a month.
      That is $1,383.34 short.
      Covering it for 12 months takes savings of $16,600.08, and $500.00 was shown.

    Income
      Acme Inc.: $3,600.00 isn't counted, because its last day is 2026-12-18.
      Bolt: $2,816.66 a month.
        Paid every week: $1,950.00 over 3 paydays.

    Any one of these would be enough
      Stubs or deposits that show another $1,341.68 a month of steady income.
      A voucher that pays another $447.23 of the rent each month.
      Bank statements that show another $16,100.08 of savings.
      A guarantor who signs, and shows a steady income of $7,000.00 a month.
      Another $683.34 a month of steady income, with an extra deposit of $1,400.00.

    """
}

test "jobs and vouchers have to last through the cutoff" {
  ann = Person {
    name: "Ann",
    stubs: biweekly_stubs(net: 961.18) + [1, 8, 15].map(days => stub(days, 400, 340, "Bolt")),
    endings: [ending("Acme Inc.", date("2027-05-01")), ending("Bolt", date("2027-05-02"))],
  }

  vouchers = [
    Voucher { monthly: 300, expires: date("2027-05-02") },
    Voucher { monthly: 1100, expires: date("2027-05-01") },
    Voucher { monthly: 100, expires: date("2027-01-07") },
  ]
  rules = Standards { ..income_only, must_last_days: 90 }
  application = Application { ..in_february([ann]), vouchers }
  expect letter_for(rules, application) == """
    Application of Ann, reviewed on 2027-01-08

    Decision: decline. Income falls short, and nothing else shown makes up for it.

    The test
      Income and vouchers have to last through 2027-05-02.
      The rent is $1,400.00 a month.
      Vouchers of $300.00 leave $1,100.00 to pay.
      The standards ask for an income of 3 times that: $3,300.00 a month.
      The household's steady income is $1,733.33 a month.
      That is $1,566.67 short.

    Income
      Acme Inc.: $3,600.00 isn't counted, because its last day is 2027-05-01.
      Bolt: $1,733.33 a month.
        Paid every week: $1,200.00 over 3 paydays.

    Any one of these would be enough
      Stubs or deposits that show another $1,566.67 a month of steady income.
      A voucher that pays another $522.23 of the rent each month.

    Papers that could help
      A renewal of the voucher that expires on 2027-05-01.
      A renewal of the voucher that expired on 2027-01-07.

    """
}
