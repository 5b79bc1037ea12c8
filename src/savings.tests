// Savings are the accounts' recent balances. new_money.tests and moved_money.tests have what comes
// off them.
import ./application { Application, Person }
import ./report
import ./samples {
  deposit, every_way, gift, household, income_only, letter_for, salaried, out_of_date_in,
  savings_of, statement, stub, today, transfer,
}
import ./screening

test "savings are each account's latest balance" {
  expect savings_of([
    statement("1", [], 9000, 35),
    statement("1", [], 700, 5),
    statement("2", [], 50),
  ]).total == 750
  expect savings_of([statement("1", [], 900), statement("1", [], 700)]).total == 700
  expect savings_of([statement("1", [], 900), statement("2", [], -200)]).total == 700
  expect savings_of([statement("1", [], -200)]).total == 0
}

test "a balance that's old, or dated after the review, doesn't count" {
  statements = [statement("1", [], 1, 41), statement("2", [], 20, 42), statement("3", [], 300, -1)]
  expect savings_of(statements) == Savings { total: 1 } and out_of_date_in(statements) == ["2", "3"]
}

test "a joint account's savings count once" {
  joint = statement("1", [], 18_000)
  applicants = ["Ann", "Bo"].map(name => Person { name, statements: [joint] })
  decision = screening.decide(every_way, Application { date: today(), rent: 1000, applicants })
  expect decision.verdict == :decline and decision.figures.savings.value.total == 18_000
}

test "an overdrawn household is accepted once it shows the savings that it was asked for" {
  applicant = Person { ..salaried("Ann", 2000), statements: [statement("1", [], -500)] }
  var application = Application { date: today(), rent: 1000, applicants: [applicant] }
  offers = screening.decide(every_way, application).alternatives
  offer = offers.first_where(each => each.way is :more_savings) else panic("savings are allowed")

  application.applicants[0].statements.push(statement("2", [], offer.amount))
  expect screening.decide(every_way, application).verdict is :accept(_)
  expect offer.amount == 12_500
}

test "the savings that are asked for make up an overdraft that moved money leaves, and new money" {
  ann = Person {
    name: "Ann",
    stubs: [36, 22, 8].map(days => stub(days, 1200, 900, "Acme")),
    statements: [
      statement("1", [gift(11, 300)], 1500, 8),
      statement("2", [transfer(4, 1500, "From checking")], -250),
    ],
  }

  rules = Standards { ..income_only, savings_months: 12, new_money_days: 60 }
  expect letter_for(rules, household([ann], rent: 1000)) == """
    Application of Ann, reviewed on 2027-01-08

    Decision: decline. Income falls short, and nothing else shown makes up for it.

    The test
      The rent is $1,000.00 a month.
      The standards ask for an income of 3 times that: $3,000.00 a month.
      The household's steady income is $2,600.00 a month.
      That is $400.00 short.
      Covering it for 12 months takes savings of $4,800.00, and $0.00 was shown.
      That leaves out $300.00 of one-time money from the last 60 days.
      Transfers of $1,500.00 may be in two balances, and count once.
      An overdraft of $250.00 has to be made up first.

    Income
      Acme: $2,600.00 a month.
        Paid every two weeks: $3,600.00 over 3 paydays.
      Gift: $300.00 isn't counted, because it's one-time money.
      From checking: $1,500.00 isn't counted, because it's a transfer.

    Any one of these would be enough
      Stubs or deposits that show another $400.00 a month of steady income.
      A voucher that pays another $133.34 of the rent each month.
      Bank statements that show another $5,350.00 of savings.

    """
}

// A slow model of savings, from what really happened in two accounts. Its days are drawn from those
// on either side of each limit.
type Nth = Int where 0 <= it <= 7

const ages: List<Int> = [-1, 0, 1, 41, 42, 59, 60, 200]

data Receipt { age: Nth, is_large: Bool, one_time: Bool, transfer: Bool }
data Printout { age: Nth, thousands: Nth, is_bos: Bool, shows_day: [Bool; 8] }
data History { receipts: [Receipt; 4], printouts: [Printout; 3] }

fn Receipt.amount(self) -> Usd {
  if @is_large { 3000 } else { 100.01 }
}

fn Printout.balance(self) -> Usd { Usd(1000 * (@thousands - 2)) }

fn History.statements(self, number: Str, is_bos: Bool) -> List<Statement> {
  @printouts.filter(printout => printout.is_bos == is_bos).map(printout => {
    var deposits = List<Deposit>()
    for n, receipt in @receipts {
      if not printout.has(receipt) { continue }
      deposits.push(Deposit {
        ..deposit(ages[receipt.age], receipt.amount(), "Payer {n}"),
        one_time: receipt.one_time,
        transfer: receipt.transfer,
      })
    }

    statement(number, deposits, printout.balance(), ages[printout.age])
  })
}

// A statement shows all of a day's deposits or none.
fn Printout.has(self, receipt: Receipt) -> Bool { @shows_day[receipt.age] }

fn History.is_shown(self, receipt: Receipt) -> Bool {
  @printouts.any(printout => printout.has(receipt))
}

fn History.latest(self) -> Printout? {
  recent = @printouts.filter(printout => 0 <= ages[printout.age] <= 41)
  recent.min_by(printout => (printout.age, printout.thousands))
}

// The balance that counts, and the new money in it.
fn History.expected(self, days: Int) -> (Usd, Usd) {
  latest = @latest() else return (0, 0)
  var new_money = Usd(0)
  for receipt in @receipts {
    is_new = ages[latest.age] <= ages[receipt.age] < days
    if @is_shown(receipt) and is_new and receipt.one_time and not receipt.transfer {
      new_money += receipt.amount()
    }
  }

  (latest.balance(), new_money)
}

// The transfers of this age that are in the balance that counts.
fn History.moved_in(self, age: Nth) -> Usd {
  if not (@latest() is some(latest) and latest.age <= age) { return 0 }
  @receipts
    .filter(each => each.transfer and each.age == age and @is_shown(each))
    .sum(each => each.amount())
}

fn expected_moved_money(accounts: [History]) -> Usd {
  var moved = Usd(0)
  for age in reverse 0..ages.size {
    earlier = accounts.filter_map(history => history.latest()).filter(latest => latest.age > age)
    room = earlier.sum(latest => max(latest.balance(), 0)) - moved
    moved += min(accounts.sum(history => history.moved_in(age)), room)
  }

  moved
}

test "savings agree with a slow model, and new money changes no income" (accounts: [History; 2]) {
  [ann, bo] = [false, true].map(is_bos => Person {
    ..salaried("Holder", 1000),
    statements: accounts[0].statements("1", is_bos) + accounts[1].statements("2", is_bos),
  }) else panic("there are two")

  gus = Person { ..salaried("Gus", 4000), statements: accounts[0].statements("1", true) }
  application = Application { date: today(), rent: 1000, applicants: [ann, bo], guarantors: [gus] }
  before = report.review(every_way, application)
  moved = expected_moved_money(accounts)
  for new_money_days in [0, 1, 60, 1000] {
    after = report.review(Standards { ..every_way, new_money_days }, application)
    balances = accounts.sum(history => history.expected(new_money_days).0)
    new_money = accounts.sum(history => history.expected(new_money_days).1)
    saved = after.decision.figures.savings.value
    expect saved.total == max(balances - moved - new_money, 0)
    expect saved.overdraft == max(moved - balances, 0)
    expect saved.moved_money == moved
    expect saved.new_money == new_money
    expect after.decision.income == before.decision.income and after.guarantors == before.guarantors
  }
}
