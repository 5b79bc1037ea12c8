import ./application { Deposit, Statement }
import ./money { Usd }
import ./report
import ./samples { deposit, every_way, gift, income_only, salaried, statement, today }

test "applicants' incomes add up" {
  applicants = [salaried("Ann", 1800), salaried("Bo", 1200)]
  decision = decide(income_only, Application { date: today(), rent: 1000, applicants })
  expect decision.verdict is :accept(_) and decision.figures.income == 3000
}

test "a joint account's savings count once" {
  joint = statement("1", [], 18_000)
  applicants = ["Ann", "Bo"].map(name => Person { name, statements: [joint] })
  decision = decide(every_way, Application { date: today(), rent: 1000, applicants })
  expect decision.verdict == :decline and decision.figures.savings == 18_000
}

test "one guarantor has to earn enough alone, and adds nothing to the household's income" {
  var application = Application {
    date: today(),
    rent: 1000,
    applicants: [Person { name: "Ann" }],
    guarantors: [salaried("Cy", 3000), salaried("Di", 4999.99)],
  }

  expect decide(every_way, application).verdict == :decline

  application.guarantors.insert(1, salaried("Ed", 5000))
  decision = decide(every_way, application)
  expect decision.verdict is :accept_with_conditions(_) and decision.figures.income == 0
}

test "names and order don't settle whose stub a deposit goes with" {
  joint = statement("1", [deposit(7, 1500, "PAYROLL"), deposit(99, 1500, "PAYROLL")])
  first = Person { ..salaried("Ann", 1500), statements: [joint] }
  second = salaried("Bo", 1500)
  given = Application { date: today(), rent: 1000, applicants: [first, second] }
  swapped = Application { ..given, applicants: [second, Person { ..first, name: "Zoë" }] }
  expect decide(every_way, given) == decide(every_way, swapped)
}

test "an overdrawn household is accepted once it shows the savings that it was asked for" {
  applicant = Person { ..salaried("Ann", 2000), statements: [statement("1", [], -500)] }
  var application = Application { date: today(), rent: 1000, applicants: [applicant] }
  offers = decide(every_way, application).alternatives
  offer = offers.first_where(each => each.way is :more_savings) else panic("savings are allowed")

  application.applicants[0].statements.push(statement("2", [], offer.amount))
  expect decide(every_way, application).verdict is :accept(_)
  expect offer.amount == 12_500
}

const seasoned = Standards { ..every_way, new_money_days: 60 }

test "a loan that was just banked doesn't get a household accepted" {
  ann = Person { name: "Ann", statements: [statement("1", [gift(1, 51_000, "Loan")], 51_000)] }
  application = Application { date: today(), rent: 1400, applicants: [ann] }
  expect decide(every_way, application).verdict is :accept(_)
  expect decide(seasoned, application).verdict == :decline
}

test "a guarantor's copy of a shared account has no say in what's new money" {
  hers = [gift(1, 100), deposit(2, 20, "Aunt")]
  theirs = [Deposit { ..hers[0], transfer: true }, gift(2, 20), gift(3, 4)]
  decision = decide(seasoned, Application {
    date: today(),
    rent: 1000,
    applicants: [Person { name: "Ann", statements: [statement("1", hers, 1000)] }],
    guarantors: [Person { name: "Gus", statements: [statement("1", theirs, 1000)] }],
  })

  expect decision.figures.savings == 900
}

test "the savings that are asked for are just enough, even if the new money has been spent" {
  balance = Usd(each(-500, 0, 1000, 5000, 6000))
  ann = Person { ..salaried("Ann", 2000), statements: [statement("1", [gift(9, 5000)], balance)] }
  var application = Application { date: today(), rent: 1000, applicants: [ann] }
  offers = decide(seasoned, application).alternatives
  offer = offers.first_where(each => each.way is :more_savings) else panic("savings are allowed")
  expect offer.amount == 17_000 - balance

  application.applicants[0].statements.push(statement("2", [], offer.amount))
  expect decide(seasoned, application).verdict is :accept(_)

  application.applicants[0].statements[1].balance -= 0.01
  expect decide(seasoned, application).verdict == :decline
}

// A slow model of savings, from what really happened in two accounts. Its days are drawn from those
// on either side of each limit.
type Nth = Int where 0 <= it <= 7

const ages: List<Int> = [-1, 0, 1, 41, 42, 59, 60, 200]

data Receipt { age: Nth, is_large: Bool, one_time: Bool, transfer: Bool }
data Printout { age: Nth, thousands: Nth, is_bos: Bool, shows_day: [Bool; 8] }
data History { receipts: [Receipt; 4], printouts: [Printout; 3] }

fn Receipt.amount(self) -> Usd {
  if @is_large { 3000 } else { 100.01 }
}

fn Printout.balance(self) -> Usd { Usd(1000 * (@thousands - 2)) }

fn History.statements(self, number: Str, is_bos: Bool) -> List<Statement> {
  @printouts.filter(printout => printout.is_bos == is_bos).map(printout => {
    var deposits = List<Deposit>()
    for n, receipt in @receipts {
      if not printout.has(receipt) { continue }
      deposits.push(Deposit {
        ..deposit(ages[receipt.age], receipt.amount(), "Payer {n}"),
        one_time: receipt.one_time,
        transfer: receipt.transfer,
      })
    }

    statement(number, deposits, printout.balance(), ages[printout.age])
  })
}

// A statement shows all of a day's deposits or none.
fn Printout.has(self, receipt: Receipt) -> Bool { @shows_day[receipt.age] }

fn History.is_shown(self, receipt: Receipt) -> Bool {
  @printouts.any(printout => printout.has(receipt))
}

fn History.latest(self) -> Printout? {
  recent = @printouts.filter(printout => 0 <= ages[printout.age] <= 41)
  recent.min_by(printout => (printout.age, printout.thousands))
}

// The balance that counts, and the new money in it.
fn History.expected(self, days: Int) -> (Usd, Usd) {
  latest = @latest() else return (0, 0)
  var new_money = Usd(0)
  for receipt in @receipts {
    is_new = ages[latest.age] <= ages[receipt.age] < days
    if @is_shown(receipt) and is_new and receipt.one_time and not receipt.transfer {
      new_money += receipt.amount()
    }
  }

  (latest.balance(), new_money)
}

// The transfers of this age that are in the balance that counts.
fn History.moved_in(self, age: Nth) -> Usd {
  if not (@latest() is some(latest) and latest.age <= age) { return 0 }
  @receipts
    .filter(each => each.transfer and each.age == age and @is_shown(each))
    .sum(each => each.amount())
}

fn expected_moved_money(accounts: [History]) -> Usd {
  var moved = Usd(0)
  for age in reverse 0..ages.size {
    earlier = accounts.filter_map(history => history.latest()).filter(latest => latest.age > age)
    room = earlier.sum(latest => max(latest.balance(), 0)) - moved
    moved += min(accounts.sum(history => history.moved_in(age)), room)
  }

  moved
}

test "savings agree with a slow model, and new money changes no income" (accounts: [History; 2]) {
  [ann, bo] = [false, true].map(is_bos => Person {
    ..salaried("Holder", 1000),
    statements: accounts[0].statements("1", is_bos) + accounts[1].statements("2", is_bos),
  }) else panic("there are two")

  gus = Person { ..salaried("Gus", 4000), statements: accounts[0].statements("1", true) }
  application = Application { date: today(), rent: 1000, applicants: [ann, bo], guarantors: [gus] }
  before = report.review(every_way, application)
  moved = expected_moved_money(accounts)
  for new_money_days in [0, 1, 60, 1000] {
    after = report.review(Standards { ..every_way, new_money_days }, application)
    balances = accounts.sum(history => history.expected(new_money_days).0)
    new_money = accounts.sum(history => history.expected(new_money_days).1)
    expect after.decision.figures.savings == max(balances - moved - new_money, 0)
    expect (after.decision.figures.overdraft else 0) == max(moved - balances, 0)
    expect (after.decision.figures.moved_money else 0) == moved
    expect (after.decision.figures.new_money else 0) == new_money
    expect after.decision.income == before.decision.income and after.guarantors == before.guarantors
  }
}
