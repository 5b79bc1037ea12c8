// The known cases in which an income or savings aren't the real ones. These are today's answers,
// and not the right ones. If one changes, so does LIMITS.md, whose headings these follow.
import ./application { Application, Deposit, Papers, Person, Statement, Stub }
import ./income
import ./money { Usd }
import ./sample_lease { banking, incomes_of, lease_decision }
import ./samples {
  ago, ahead, biweekly_deposits, biweekly_stubs, date, deposit, ending, every_way, gift, income_of,
  monthly_deposits, offer, savings_of, statement, stub, today, transfer,
}
import ./screening
import ./standards { Evidence, Standards }

fn monthly(people: [Papers]) -> Usd { income.assess(people, today(), Evidence {}).monthly }

fn earned(stubs: [Stub], deposits: [Deposit]) -> Usd {
  monthly([Papers { stubs, statements: [statement("1", deposits)] }])
}

fn decision_for(ann: Person) -> screening.Decision {
  application = Application { date: today(), rent: 1000, applicants: [ann] }
  screening.decide(Standards { ..every_way, new_money_days: 60 }, application)
}

// Names and repeated papers.

test "a payer that's named in other words is two payers" {
  again = biweekly_stubs().map(each => Stub { ..each, employer: "Acme Stores" })
  expect earned(biweekly_stubs() + again, []) == 5200

  dated = [
    deposit(0, 900, "ACME JAN 8TH"),
    deposit(14, 900, "ACME DEC 25TH"),
    deposit(28, 900, "ACME DEC 11TH"),
  ]
  expect earned([], dated) == 0
}

// Matching stubs to deposits.

test "part of a paycheck counts again if another of the job's stubs matches to the cent" {
  stubs = biweekly_stubs() + [stub(42, 1200, 900)]
  parts = biweekly_deposits(3, 600, "BRANCH")
  expect earned(stubs, parts) == 2600
  expect earned(stubs, parts + [deposit(42, 900, "ADP")]) == 3900
}

test "a bonus that matches to the cent turns the guess off" {
  stubs = biweekly_stubs() + [Stub { ..stub(7, 100, 80), bonus: 100 }]
  parts = biweekly_deposits(3, 800, "ADP")
  expect earned(stubs, parts) == 2600
  expect earned(stubs, parts + [deposit(7, 80, "BRANCH")]) == 4333.33
}

test "part of a paycheck counts again in an account that its owner didn't hand in" {
  partner = Papers { statements: [statement("1", biweekly_deposits(3, 600, "ADP"))] }
  expect monthly([Papers { stubs: biweekly_stubs() }, partner]) == 3900
}

test "part of a paycheck counts again if a larger deposit has taken its place" {
  parts = biweekly_deposits(3, 300, "ADP")
  rent = biweekly_deposits(3, 800, "LODGER")
  expect earned(biweekly_stubs(), parts + rent) == 3250  // The lodger was taken for the employer.
  expect earned(biweekly_stubs(), parts + rent.map(each => Deposit { ..each, not_wages: true }))
    == 4333.33
}

test "a paycheck counts again if it's deposited with something more" {
  expect earned(biweekly_stubs(), biweekly_deposits(3, 945, "ADP")) == 4647.50
}

test "part of a paycheck counts again if another job accounts for it" {
  stubs = biweekly_stubs() + [7, 21, 35].map(days => stub(days, 600, 450, "Bolt"))
  bolt = [7, 21, 35].map(days => deposit(days, 450, "ADP"))
  expect earned(stubs, bolt) == 3900
  expect earned(stubs, bolt + biweekly_deposits(3, 600, "ADP")) == 5200
}

test "a payer that's guessed to be a job can restart it" {
  stubs = List.filled_by(8, n => stub(84 + n * 14, 2400, 1800))
  expect earned(stubs, []) == 0
  expect earned(stubs, [151, 120, 90, 59, 29].map(days => deposit(days, 200, "Support"))) == 3333.33
}

test "support checks join a job whose paychecks are worded the same" {
  pay = biweekly_deposits(3, 900, "MOBILE DEPOSIT")
  incomes = ["SUPPORT", "MOBILE DEPOSIT"].map(
    from => earned(biweekly_stubs(), pay + [7, 38, 68].map(days => deposit(days, 500, from)))
  )
  expect incomes == [3100, 2600]
}

test "checks that are banked together count again if there are three, or cash is taken back" {
  stubs = List.filled_by(12, week => stub(week * 7, 600, 480))
  expect earned(stubs, biweekly_deposits(3, 960, "BRANCH")) == 2600
  expect earned(stubs, biweekly_deposits(3, 900, "BRANCH")) == 4550
  expect earned(stubs, [0, 21, 42, 63].map(days => deposit(days, 1440, "BRANCH"))) == 4520
}

test "two checks' deposit is a payment of its own if an equal check has taken one's stub" {
  stubs = [45, 38, 31, 24, 17, 10].map(days => stub(days, 600, 480))
  deposits =
    [deposit(35, 960, "BRANCH")] + [29, 17, 11, 10].map(days => deposit(days, 480, "BRANCH"))
  papers = Papers { stubs, statements: [statement("1", deposits)] }
  found = income.assess([papers], today(), Evidence {})
  expect found.sources[0].payments.size == 7 and found.monthly == 2600
}

test "two bonuses with no deposits take a paycheck that they add up to" {
  deposits = biweekly_deposits(6, 861.18, "Acme")
  bonuses = [Usd(861.16), 0.02].map(amount => Stub { ..stub(0, amount, amount), bonus: amount })
  expect earned([stub(70, 1200, 961.18)], deposits) == 1988.24
  expect earned([stub(70, 1200, 961.18)] + bonuses, deposits) == 2012.71
}

test "an extra stub hides a paycheck unless it's a marked bonus that couldn't be in it" {
  deposits = biweekly_deposits(6, 900, "Acme")
  expect earned([], deposits) == 1950
  expect earned([stub(29, 100, 80)], deposits) == 1661.11
  expect earned([Stub { ..stub(29, 2000, 1400), bonus: 2000 }], deposits) == 1625

  var uneven = copy deposits
  uneven[2].amount = 910
  expect earned([Stub { ..stub(29, 100, 80), bonus: 100 }], uneven) == 1625

  // Showing that payday's own stub cures it.
  expect earned([Stub { ..stub(29, 100, 80), bonus: 100 }, stub(28, 910, 910)], uneven) == 1953.61
}

// How often someone is paid.

test "Friday's pay that's banked on Monday can be read as twice a month" {
  stubs = [21, 35, 49].map(days => stub(days, 1200, 900))
  expect earned(stubs, []) == 2600
  expect earned(stubs, [4, 18, 32, 46].map(days => deposit(days, 900, "ADP"))) == 2400
}

test "pay twice a month counts 26 times a year if an early payday makes it look weekly" {
  expect earned([0, 9, 24].map(days => stub(days, 1200, 900)), []) == 2600
}

// Odd payments and strays.

test "two short weeks out of five make weekly pay look biweekly" {
  amounts: List<Usd> = [600, 250, 600, 280, 600]
  expect earned([], List.filled_by(5, n => deposit(n * 7, amounts[n], "Acme"))) == 1300
}

test "marking extra payments keeps any number of them, of any size, from misleading" {
  (days, amount): (List<Int>, Usd) = each(([7, 21, 35], 45), ([7, 21], 1000), ([0], 300))
  stubs = biweekly_stubs(4)
  bonuses = days.map(day => stub(day, amount, amount))
  expect income_of(stubs + bonuses, []).monthly != 2600
  expect income_of(stubs + bonuses.map(each => Stub { ..each, bonus: amount }), []).monthly == 2600

  deposits = biweekly_deposits(4)
  refunds = days.map(day => deposit(day, amount, "ADP WAGES"))
  expect income_of([], deposits + refunds).monthly != 1950
  expect income_of([], deposits + refunds.map(each => Deposit { ..each, one_time: true })).monthly
    == 1950
}

test "two small payments that are dated together make a payday that isn't odd" {
  pay = [0, 7, 14, 21, 29].map(days => deposit(days, if days == 0 { 985 } else { 900 }, "ADP"))
  stubs = [stub(27, 407.51, 407.51)]
  deposits = pay + [deposit(27, 407.51, "ADP")]
  expect income_of(stubs, deposits + [deposit(28, 407.50, "ADP")]).monthly == 3973.66

  // If the stub takes the earlier deposit, allowing for that lag parts the two again.
  (days_ago, monthly): (Int, Usd) = each((27, 0), (28, 3973.66))
  source = income_of(stubs, deposits + [deposit(days_ago, 407.51, "ADP")]).sources[0]
  expect source.payments.count(payment => payment.date == ago(27)) == 2
  expect source.finding.monthly() == monthly
  expect (source.finding == :too_few_months) == (days_ago == 27)
}

test "an odd payment changes an income if regular stubs look odd among net deposits" {
  stubs = [stub(0, 1200, 750), stub(14, 1200, 750)]
  deposits = biweekly_deposits(4, 750, "Acme")
  expect earned(stubs, deposits) == 2112.50
  expect earned(stubs, deposits + [deposit(7, 45, "Acme")]) == 2442.14
}

test "an odd payment that comes before pay has stopped can keep it counting" {
  pay = [21, 28, 35, 42].map(days => deposit(days, 800, "Acme"))
  expect earned([], pay) == 0
  expect earned([], pay + [deposit(7, 15, "Acme")]) == 2321.94
}

test "a stray counts if the paydays happen to deal into two benefits with it" {
  pay = [0, 14, 29, 56].map(days => deposit(days, 900, "ADP")) + [deposit(53, 1950, "ADP")]
  expect earned([], pay) == 0
  expect earned([], pay + [deposit(81, 1950, "ADP")]) == 2500
}

test "irregular pay seems to have stopped if all but a large last payment fit a schedule" {
  pay: List<(Str, Usd)> = [
    ("2026-08-03", 900),
    ("2026-09-04", 1100),
    ("2026-10-01", 800),
    ("2026-12-29", 3000),
  ]
  deposits = pay.map(((day, amount)) => Deposit { date: date(day), amount, from: "Rides" })
  found = income_of([], deposits)
  expect found.monthly == 0 and found.sources.map(source => source.finding) == [:stopped]
}

test "pay seems to have stopped if it has an unmarked bonus and two short last checks" {
  deposits = biweekly_deposits(6, 1200, "Acme", days_ago: 28)
    + [deposit(79, 3000, "Acme")]
    + biweekly_deposits(2, 500, "Acme")
  found = income_of([], deposits)
  expect found.monthly == 0 and found.sources.map(source => source.finding) == [:stopped]
}

// Benefits and other income.

fn two_benefits(days_apart: Int) -> List<Deposit> {
  [36, 66, 97, 127].flat_map(days => [
    deposit(days, 1500, "SSA"),
    deposit(days - days_apart, 1200, "SSA"),
  ])
}

test "two benefits are one income if there's an extra payment, or they keep a schedule together" {
  expect earned([], two_benefits(7)) == 2700
  expect earned([], two_benefits(7) + [deposit(50, 250, "SSA")]) == 2210
  expect earned([], two_benefits(15)) == 2700
  expect earned([], two_benefits(15) + [deposit(5, 1500, "SSA")]) == 2733.33
}

// An account that a guarantor shares.

test "a paycheck counts for a guarantor too, in an account that its owner didn't hand in" {
  statements = [statement("1", biweekly_deposits(3, 900, "ACME"))]
  decision = screening.decide(every_way, Application {
    date: today(),
    rent: 1000,
    applicants: [
      Person { name: "Ann", statements },
      Person { name: "Bo", stubs: biweekly_stubs() },
    ],
    guarantors: [Person { name: "Gus", statements }],
  })

  expect (decision.figures.income, decision.figures.guarantor_income) == (2600, 1950)
}

test "a deposit counts for a guarantor and the household if both mark its twin as a transfer" {
  pension = monthly_deposits(900, "Pension")
  holder = banking(pension + pension.map(each => Deposit { ..each, transfer: true }))
  expect incomes_of([holder], [holder]) == [900, 900]
}

// Offers and endings.

test "a payer whom the bank names differently isn't ended, and counts beside its award" {
  ann = banking(monthly_deposits(900, "SSA TREAS 310"), [ending("Social Security", today())])
  found = lease_decision([ann]).income
  expect found.monthly == 900 and found.unmatched_endings.size == 1

  awarded = Person { ..ann, offers: [offer("Social Security", ahead(25))], endings: [] }
  expect lease_decision([awarded]).income.monthly == 1900.01
}

test "an ending that matches a job's only stub leaves its older deposits counting, unreported" {
  found = decision_for(Person {
    name: "Ann",
    stubs: [stub(0, 1200, 900)],
    statements: [statement("1", [14, 28, 42].map(days => deposit(days, 900, "ADP")))],
    endings: [ending("Acme", ago(1))],
  }).income

  expect found.monthly == 1950 and found.unmatched_endings == []
}

test "deposits that have joined a job don't end with their own payer" {
  ann = banking(monthly_deposits(600, "Support"), [ending("Support", today())])
  found = lease_decision([Person { ..ann, stubs: [stub(7, 900, 900)] }]).income
  expect found.monthly == 700 and found.unmatched_endings.size == 1
}

test "in an account that two applicants share, one's offer or ending is about both benefits" {
  bo = banking(monthly_deposits(900, "SSA") + [14, 45, 75].map(days => deposit(days, 700, "SSA")))
  expect incomes_of([bo, bo], []) == [1600]
  expect incomes_of([bo, Person { ..bo, endings: [ending("SSA", today())] }], []) == [0]
  expect incomes_of([bo, Person { ..bo, offers: [offer("SSA", today())] }], []) == [1600]
}

test "an award counts for each applicant who lists it" {
  holder = Person { ..banking([]), offers: [offer("SSA", today())] }
  expect incomes_of([holder, holder], []) == [2000.02]
}

test "an applicant's new award counts while a guarantor counts that payer's deposits" {
  holder = banking(monthly_deposits(900, "SSA"))
  expect incomes_of([Person { ..holder, offers: [offer("SSA", today())] }], [holder])
    == [1000.01, 900]
}

// Savings.

fn saved(statements: [Statement]) -> Usd {
  decision_for(Person { name: "Ann", statements }).figures.savings.value.total
}

test "a one-time check that was spent comes off older savings" {
  expect saved([statement("1", [gift(20, 5000)], 0), statement("2", [], 20_000)]) == 15_000
}

test "of two equal deposits, a copy that's worded like neither may mark the wrong one as new" {
  both = statement("1", [deposit(5, 300, "Acme"), deposit(5, 300, "Mom")], 1000)
  vague = statement("1", [gift(5, 300, "Deposit")], 1000)
  named = statement("1", [gift(5, 300, "Mom")], 1000)
  expect savings_of([both, each(vague, named)], 60).new_money == 300
  expect savings_of([both, vague, named], 60).new_money == 600
}

test "a transfer from an account that isn't shown comes off another's earlier balance" {
  expect saved([statement("1", [], 5000, 8), statement("2", [transfer(4, 2000)], 2000)]) == 5000
}

test "a transfer counts twice if a balance of its own day still holds it" {
  expect saved([statement("1", [], 2000, 4), statement("2", [transfer(4, 2000)], 2000)]) == 4000
}
