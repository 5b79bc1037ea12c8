import ./application { Deposit, Statement }
import ./money { Usd }
import ./report
import ./samples { deposit, every_way, gift, income_only, salaried, statement, stub, today }

test "applicants' incomes add up" {
  applicants = [salaried("Ann", 1800), salaried("Bo", 1200)]
  decision = decide(income_only, Application { date: today(), rent: 1000, applicants })
  expect decision.verdict is :accept(_) and decision.figures.income == 3000
}

test "a joint account's savings count once" {
  joint = statement("1", [], 18_000)
  applicants = ["Ann", "Bo"].map(name => Person { name, statements: [joint] })
  decision = decide(every_way, Application { date: today(), rent: 1000, applicants })
  expect decision.verdict == :decline and decision.figures.savings == 18_000
}

test "one guarantor has to earn enough alone, and adds nothing to the household's income" {
  var application = Application {
    date: today(),
    rent: 1000,
    applicants: [Person { name: "Ann" }],
    guarantors: [salaried("Cy", 3000), salaried("Di", 4999.99)],
  }

  expect decide(every_way, application).verdict == :decline

  application.guarantors.insert(1, salaried("Ed", 5000))
  decision = decide(every_way, application)
  expect decision.verdict is :accept_with_conditions(_) and decision.figures.income == 0
}

test "names and order don't settle whose stub a deposit goes with" {
  joint = statement("1", [deposit(7, 1500, "PAYROLL"), deposit(99, 1500, "PAYROLL")])
  first = Person { ..salaried("Ann", 1500), statements: [joint] }
  second = salaried("Bo", 1500)
  given = Application { date: today(), rent: 1000, applicants: [first, second] }
  swapped = Application { ..given, applicants: [second, Person { ..first, name: "Zoë" }] }
  expect decide(every_way, given) == decide(every_way, swapped)
}

test "an overdrawn household is accepted once it shows the savings that it was asked for" {
  applicant = Person { ..salaried("Ann", 2000), statements: [statement("1", [], -500)] }
  var application = Application { date: today(), rent: 1000, applicants: [applicant] }
  offers = decide(every_way, application).alternatives
  offer = offers.first_where(each => each.way is :more_savings) else panic("savings are allowed")

  application.applicants[0].statements.push(statement("2", [], offer.amount))
  expect decide(every_way, application).verdict is :accept(_)
  expect offer.amount == 12_500
}

// They're paid this much a month into account 1.
fn joint_holders(pay: [(Str, Usd)]) -> List<Person> {
  deposits = pay.flat_map(
    ((name, amount)) => [7, 38, 68].map(days => deposit(days, amount, "{name}'s employer"))
  )
  pay.map(((name, amount)) => Person {
    ..salaried(name, amount),
    statements: [statement("1", deposits)],
  })
}

test "a guarantor's pay in a joint account isn't the household's income too" {
  [ann, cy] = joint_holders([("Ann", 1000), ("Cy", 4000)]) else panic("there are two")
  decision = decide(every_way, Application {
    date: today(),
    rent: 1000,
    applicants: [ann],
    guarantors: [cy],
  })

  expect (decision.figures.income, decision.figures.guarantor_income) == (1000, 4000)
  expect decision.verdict == :decline
}

test "a joint account doesn't add two guarantors' pay together" {
  guarantors = joint_holders([("Cy", 3000), ("Di", 2500)])
  decision = decide(every_way, Application {
    date: today(),
    rent: 1000,
    applicants: [Person { name: "Ann" }],
    guarantors,
  })

  expect decision.figures.guarantor_income == 3000 and decision.verdict == :decline
}

type Number = Int where 0 <= it <= 2

// Each has a stub for the newest paycheck, and for any of the older ones.
data Earner { is_guarantor: Bool, has_stub: [Bool; 4] }

// If one payroll company pays them all, only stubs can tell their pay apart, so they show them all.
fn application_of(earners: [Earner], accounts: [Number], share_payroll: Bool) -> Application {
  var people = List<Person>(), banked = Map<Number, List<Deposit>>()
  for who, earner in earners {
    var person = Person { name: "Earner {who}" }
    net = Usd(900 + who)
    for nth in 0..4 {
      if nth == 0 or share_payroll or earner.has_stub[nth] {
        person.stubs.push(stub(nth * 14, net + 300, net, "Firm {who}"))
      }

      from = if share_payroll { "ADP" } else { "Payroll {who}" }
      banked.get_or_insert(accounts[who], []).push(deposit(nth * 14, net, from))
    }

    people.push(person)
  }

  var applicants: List<Person> = [Person { name: "Ann" }], guarantors = List<Person>()
  for who, person in people {
    holder = Person { ..person, statements: [statement("{accounts[who]}", banked[accounts[who]])] }
    if earners[who].is_guarantor { guarantors.push(holder) } else { applicants.push(holder) }
  }

  Application { date: today(), rent: 1000, applicants, guarantors }
}

fn incomes_in(application: Application) -> (Usd, List<Total>) {
  reviewed = report.review(every_way, application)
  (reviewed.decision.figures.income, reviewed.guarantors.map(each => each.income.monthly))
}

test "who shares an account changes nobody's pay, whether they apply or guarantee" (
  earners: [Earner; 3],
  accounts: [Number; 3],
  share_payroll: Bool,
) {
  expect incomes_in(application_of(earners, accounts, share_payroll))
    == incomes_in(application_of(earners, [0, 1, 2], share_payroll))
}

// How one holder's statement shows a deposit.
type Marking = unmarked | not_wages | one_time | transfer
data Copied { marking: Marking, is_missing: Bool, is_reworded: Bool }

// Equal deposits can only be told apart if each statement shows them all, in the same words.
fn holder_of(copies: [Copied], are_equal: Bool) -> Person {
  var deposits = List<Deposit>()
  for n, shown in copies {
    if shown.is_missing and not are_equal { continue }
    from = if shown.is_reworded and not are_equal { "Credit" } else { "Payer {n}" }
    deposits.push(Deposit {
      ..deposit(5, if are_equal { 500 } else { Usd(500 + n) }, from),
      not_wages: shown.marking is :not_wages,
      one_time: shown.marking is :one_time,
      transfer: shown.marking is :transfer,
    })
  }

  Person { name: "Holder", statements: [statement("1", deposits)] }
}

// Ann shares an account with two guarantors, and nobody has a stub.
test "a deposit is the household's just if each guarantor gives it up, and so never counts twice" (
  hers: [Marking; 3],
  theirs: [[Copied; 3]; 2],
  are_equal: Bool,
) {
  shown = hers.map(marking => Copied { marking, is_missing: false, is_reworded: false })
  for copies in [[shown], theirs[..1].map(one => copy one[..]), theirs.map(one => copy one[..])] {
    reviewed = report.review(every_way, Application {
      date: today(),
      rent: 1000,
      applicants: [holder_of(shown, are_equal)],
      guarantors: copies.map(one => holder_of(one, are_equal)),
    })

    for n, marking in hers {
      is_given_up =
        copies.all(one => one[n].marking is :transfer and (are_equal or not one[n].is_missing))
      expect reviewed.decision.income.sources.any(source => source.payer == "Payer {n}")
        == (is_given_up and marking is :unmarked | :not_wages)
    }

    for guarantor in reviewed.guarantors {
      expect not guarantor.income.sources.any(
        source => reviewed.decision.income.sources.has(source)
      )
    }
  }
}

const seasoned = Standards { ..every_way, new_money_days: 60 }

test "a loan that was just banked doesn't get a household accepted" {
  ann = Person { name: "Ann", statements: [statement("1", [gift(1, 51_000, "Loan")], 51_000)] }
  application = Application { date: today(), rent: 1400, applicants: [ann] }
  expect decide(every_way, application).verdict is :accept(_)
  expect decide(seasoned, application).verdict == :decline
}

test "a guarantor's copy of a shared account has no say in what's new money" {
  hers = [gift(1, 100), deposit(2, 20, "Aunt")]
  theirs = [Deposit { ..hers[0], transfer: true }, gift(2, 20), gift(3, 4)]
  decision = decide(seasoned, Application {
    date: today(),
    rent: 1000,
    applicants: [Person { name: "Ann", statements: [statement("1", hers, 1000)] }],
    guarantors: [Person { name: "Gus", statements: [statement("1", theirs, 1000)] }],
  })

  expect decision.figures.savings == 900
}

test "the savings that are asked for are just enough, even if the new money has been spent" {
  balance = Usd(each(-500, 0, 1000, 5000, 6000))
  ann = Person { ..salaried("Ann", 2000), statements: [statement("1", [gift(9, 5000)], balance)] }
  var application = Application { date: today(), rent: 1000, applicants: [ann] }
  offers = decide(seasoned, application).alternatives
  offer = offers.first_where(each => each.way is :more_savings) else panic("savings are allowed")
  expect offer.amount == 17_000 - balance

  application.applicants[0].statements.push(statement("2", [], offer.amount))
  expect decide(seasoned, application).verdict is :accept(_)

  application.applicants[0].statements[1].balance -= 0.01
  expect decide(seasoned, application).verdict == :decline
}

// A slow model of savings, from what really happened in two accounts. Its days are drawn from those
// on either side of each limit.
type Nth = Int where 0 <= it <= 7

const ages: List<Int> = [-1, 0, 1, 41, 42, 59, 60, 200]

data Receipt { age: Nth, is_large: Bool, one_time: Bool, transfer: Bool }
data Printout { age: Nth, thousands: Nth, is_bos: Bool, shows_day: [Bool; 8] }
data History { receipts: [Receipt; 4], printouts: [Printout; 3] }

fn Receipt.amount(self) -> Usd {
  if @is_large { 3000 } else { 100.01 }
}

fn Printout.balance(self) -> Usd { Usd(1000 * (@thousands - 2)) }

fn History.statements(self, number: Str, is_bos: Bool) -> List<Statement> {
  @printouts.filter(printout => printout.is_bos == is_bos).map(printout => {
    var deposits = List<Deposit>()
    for n, receipt in @receipts {
      if not printout.has(receipt) { continue }
      deposits.push(Deposit {
        ..deposit(ages[receipt.age], receipt.amount(), "Payer {n}"),
        one_time: receipt.one_time,
        transfer: receipt.transfer,
      })
    }

    statement(number, deposits, printout.balance(), ages[printout.age])
  })
}

// A statement shows all of a day's deposits or none.
fn Printout.has(self, receipt: Receipt) -> Bool { @shows_day[receipt.age] }

fn History.is_shown(self, receipt: Receipt) -> Bool {
  @printouts.any(printout => printout.has(receipt))
}

fn History.latest(self) -> Printout? {
  recent = @printouts.filter(printout => 0 <= ages[printout.age] <= 41)
  recent.min_by(printout => (printout.age, printout.thousands))
}

// The balance that counts, and the new money in it.
fn History.expected(self, days: Int) -> (Usd, Usd) {
  latest = @latest() else return (0, 0)
  var new_money = Usd(0)
  for receipt in @receipts {
    is_new = ages[latest.age] <= ages[receipt.age] < days
    if @is_shown(receipt) and is_new and receipt.one_time and not receipt.transfer {
      new_money += receipt.amount()
    }
  }

  (latest.balance(), new_money)
}

// The transfers of this age that are in the balance that counts.
fn History.moved_in(self, age: Nth) -> Usd {
  if not (@latest() is some(latest) and latest.age <= age) { return 0 }
  @receipts
    .filter(each => each.transfer and each.age == age and @is_shown(each))
    .sum(each => each.amount())
}

fn expected_moved_money(accounts: [History]) -> Usd {
  var moved = Usd(0)
  for age in reverse 0..ages.size {
    earlier = accounts.filter_map(history => history.latest()).filter(latest => latest.age > age)
    room = earlier.sum(latest => max(latest.balance(), 0)) - moved
    moved += min(accounts.sum(history => history.moved_in(age)), room)
  }

  moved
}

test "savings agree with a slow model, and new money changes no income" (accounts: [History; 2]) {
  [ann, bo] = [false, true].map(is_bos => Person {
    ..salaried("Holder", 1000),
    statements: accounts[0].statements("1", is_bos) + accounts[1].statements("2", is_bos),
  }) else panic("there are two")

  gus = Person { ..salaried("Gus", 4000), statements: accounts[0].statements("1", true) }
  application = Application { date: today(), rent: 1000, applicants: [ann, bo], guarantors: [gus] }
  before = report.review(every_way, application)
  moved = expected_moved_money(accounts)
  for new_money_days in [0, 1, 60, 1000] {
    after = report.review(Standards { ..every_way, new_money_days }, application)
    balances = accounts.sum(history => history.expected(new_money_days).0)
    new_money = accounts.sum(history => history.expected(new_money_days).1)
    expect after.decision.figures.savings == max(balances - moved - new_money, 0)
    expect (after.decision.figures.overdraft else 0) == max(moved - balances, 0)
    expect (after.decision.figures.moved_money else 0) == moved
    expect (after.decision.figures.new_money else 0) == new_money
    expect after.decision.income == before.decision.income and after.guarantors == before.guarantors
  }
}
