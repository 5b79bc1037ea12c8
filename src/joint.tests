// Whose money is whose, in an account that a guarantor shares.
import ./application { Application, Deposit, Person, Stub }
import ./income { Income }
import ./money { Total, Usd }
import ./report
import ./samples {
  ann_banking, biweekly_deposits, deposit, every_way, household, income_only, letter_for, salaried,
  statement, stub, today,
}
import ./screening
import ./standards { Standards }

fn holder(deposits: [Deposit]) -> Papers { Papers { statements: [statement("Joint", deposits)] } }

// Cy has one stub, for $900 net.
fn cy(deposits: [Deposit]) -> Papers { Papers { ..holder(deposits), stubs: [stub(0, 1200, 900)] } }

type Role = household | guarantor

fn income_beside(papers: Papers, other: Papers, role: Role = :guarantor) -> Income {
  sharers = match role {
    :household => Sharers.of_household([other])
    :guarantor => Sharers.of_guarantor([other])
  }

  income.assess([papers], today(), Evidence {}, sharers)
}

test "another holder's pay is found even if their statement words it differently" {
  found = income_beside(
    holder(biweekly_deposits(3, 900, "Wages")),
    cy(biweekly_deposits(3, 900, "ADP")),
    each(Role.all),
  )
  expect found.sources == [] and found.set_aside.count(item => item.reason is :someone_elses) == 3
}

test "an equal deposit from another payer is left alone" {
  deposits =
    biweekly_deposits(3, 900, "ACME") + biweekly_deposits(3, 900, each("A Pension", "Support"))
  expect income_beside(holder(deposits), cy(deposits)).sources.map(source => source.payer)
    == [deposits[3].from]
}

test "a guess at another holder's pay can be answered by marking the deposits" {
  not_wages = each(false, true)
  deposits = biweekly_deposits(3, 600, "Support").map(each => Deposit { ..each, not_wages })
  expect income_beside(holder(deposits), cy(deposits)).monthly == if not_wages { 1300 } else { 0 }
}

test "nothing is taken from an account that the other holder didn't hand in" {
  ann = Papers {
    statements: [statement("Joint", []), statement("Own", biweekly_deposits(3, 900, "ACME"))],
  }

  expect income_beside(ann, cy([]), each(Role.all)).monthly == 1950
}

test "a deposit that either holder could have earned counts for neither" {
  deposits = biweekly_deposits(3, 900, "ADP") + [deposit(0, 400, "ADP")]
  ann = Papers { ..holder(deposits), stubs: [stub(0, 500, 400, "Bolt")] }
  for found in [income_beside(ann, cy(deposits)), income_beside(cy(deposits), ann)] {
    expect found.set_aside.map(item => item.reason) == [:unclear_job, :unclear_job, :someone_elses]
  }
}

test "income that's on nobody's stub counts for a guarantor, and not for the household" {
  deposits = biweekly_deposits(3, 900, "ACME") + biweekly_deposits(3, 600, "Pension")
  expect income_beside(holder(deposits), cy(deposits)).monthly == 1300
  expect income_beside(cy(deposits), holder(deposits)).monthly == 3466.66
  expect income_beside(holder(deposits), cy(deposits), :household).monthly == 0
  expect income_beside(cy(deposits), holder(deposits), :household).monthly == 2166.66
}

test "another holder's two checks take their one deposit with them, and no other" {
  deposits = [deposit(0, 1700, "BRANCH"), deposit(0, 1700, "Pension"), deposit(0, 800, "Rides")]
  other = Papers { ..holder(deposits), stubs: [stub(0, 1200, 900), stub(14, 1100, 800)] }
  found = income_beside(holder(deposits), other)
  expect found.sources.map(source => source.payer) == ["Rides", "Pension"]
  expect found.set_aside.map(item => (item.amount, item.reason)) == [(1700, :someone_elses)]
}

test "a deposit of two holders' checks is left out for both, who count by their stubs" {
  deposits = [deposit(0, 1300, "BRANCH")]
  ann = Papers { ..holder(deposits), stubs: [stub(each(0, 31), 500, 400, "Bolt")] }
  for found in [income_beside(ann, cy(deposits)), income_beside(cy(deposits), ann)] {
    expect found.sources.map(source => source.payments.size) == [1]
    expect found.set_aside.map(item => (item.amount, item.reason)) == [(1300, :someone_elses)]
  }
}

test "money in a shared account that's set aside for another reason keeps it" {
  deposits = [
    deposit(200, 600, "Pension"),
    Deposit { ..deposit(40, 50, "Aunt"), one_time: true },
    Deposit { ..deposit(30, 60, "Savings"), transfer: true },
    deposit(20, 600, "Pension"),
    deposit(0, 900, "ACME"),
    deposit(-10, 600, "Pension"),
  ]
  expect income_beside(holder(deposits), cy(deposits), :household).set_aside
      .map(item => item.reason)
    == [:outside_review, :one_time, :transfer, :shared_account, :someone_elses, :outside_review]
}

test "a guarantor who gives up a paycheck or a transfer doesn't give up an equal deposit" {
  his = Deposit { ..deposit(0, 900, each("BRANCH", "Pension")), not_wages: true }
  hers = Deposit { ..deposit(0, 900, "BRANCH"), transfer: each(false, true) }
  found =
    income_beside(cy([hers, his]), holder([Deposit { ..hers, transfer: true }, his]), :household)
  expect found.set_aside.count(item => item.reason is :shared_account) == 1
}

test "another holder's bonus that's marked twice takes nothing else in the account" {
  deposits =
    biweekly_deposits(3, 600, "Pension") + [Deposit { ..deposit(0, 900, "ADP"), one_time: true }]
  other = Papers { ..holder(deposits), stubs: [Stub { ..stub(0, 1200, 900), bonus: 1200 }] }
  expect income_beside(holder(deposits), other).monthly == 1300
}

// They're paid this much a month into account 1.
fn joint_holders(pay: [(Str, Usd)]) -> List<Person> {
  deposits = pay.flat_map(
    ((name, amount)) => [7, 38, 68].map(days => deposit(days, amount, "{name}'s employer"))
  )
  pay.map(((name, amount)) => Person {
    ..salaried(name, amount),
    statements: [statement("1", deposits)],
  })
}

test "a guarantor's pay in a joint account isn't the household's income too" {
  [ann, cy] = joint_holders([("Ann", 1000), ("Cy", 4000)]) else panic("there are two")
  decision = screening.decide(every_way, Application {
    date: today(),
    rent: 1000,
    applicants: [ann],
    guarantors: [cy],
  })

  expect (decision.figures.income, decision.figures.guarantor_income) == (1000, 4000)
  expect decision.verdict == :decline
}

test "a joint account doesn't add two guarantors' pay together" {
  guarantors = joint_holders([("Cy", 3000), ("Di", 2500)])
  decision = screening.decide(every_way, Application {
    date: today(),
    rent: 1000,
    applicants: [Person { name: "Ann" }],
    guarantors,
  })

  expect decision.figures.guarantor_income == 3000 and decision.verdict == :decline
}

type Number = Int where 0 <= it <= 2

// Each has a stub for the newest paycheck, and for any of the older ones.
data Earner { is_guarantor: Bool, has_stub: [Bool; 4] }

// If one payroll company pays them all, only stubs can tell their pay apart, so they show them all.
fn application_of(earners: [Earner], accounts: [Number], share_payroll: Bool) -> Application {
  var people = List<Person>(), banked = Map<Number, List<Deposit>>()
  for who, earner in earners {
    var person = Person { name: "Earner {who}" }
    net = Usd(900 + who)
    for nth in 0..4 {
      if nth == 0 or share_payroll or earner.has_stub[nth] {
        person.stubs.push(stub(nth * 14, net + 300, net, "Firm {who}"))
      }

      from = if share_payroll { "ADP" } else { "Payroll {who}" }
      banked.get_or_insert(accounts[who], []).push(deposit(nth * 14, net, from))
    }

    people.push(person)
  }

  var applicants: List<Person> = [Person { name: "Ann" }], guarantors = List<Person>()
  for who, person in people {
    holder = Person { ..person, statements: [statement("{accounts[who]}", banked[accounts[who]])] }
    if earners[who].is_guarantor { guarantors.push(holder) } else { applicants.push(holder) }
  }

  Application { date: today(), rent: 1000, applicants, guarantors }
}

fn incomes_in(application: Application) -> (Usd, List<Total>) {
  reviewed = report.review(every_way, application)
  (reviewed.decision.figures.income, reviewed.guarantors.map(each => each.income.monthly))
}

test "who shares an account changes nobody's pay, whether they apply or guarantee" (
  earners: [Earner; 3],
  accounts: [Number; 3],
  share_payroll: Bool,
) {
  expect incomes_in(application_of(earners, accounts, share_payroll))
    == incomes_in(application_of(earners, [0, 1, 2], share_payroll))
}

// How one holder's statement shows a deposit.
type Marking = unmarked | not_wages | one_time | transfer
data Copied { marking: Marking, is_missing: Bool, is_reworded: Bool }

// Equal deposits can only be told apart if each statement shows them all, in the same words.
fn holder_of(copies: [Copied], are_equal: Bool) -> Person {
  var deposits = List<Deposit>()
  for n, shown in copies {
    if shown.is_missing and not are_equal { continue }
    from = if shown.is_reworded and not are_equal { "Credit" } else { "Payer {n}" }
    deposits.push(Deposit {
      ..deposit(5, if are_equal { 500 } else { Usd(500 + n) }, from),
      not_wages: shown.marking is :not_wages,
      one_time: shown.marking is :one_time,
      transfer: shown.marking is :transfer,
    })
  }

  Person { name: "Holder", statements: [statement("1", deposits)] }
}

// Ann shares an account with two guarantors, and nobody has a stub.
test "a deposit is the household's just if each guarantor gives it up, and so never counts twice" (
  hers: [Marking; 3],
  theirs: [[Copied; 3]; 2],
  are_equal: Bool,
) {
  shown = hers.map(marking => Copied { marking, is_missing: false, is_reworded: false })
  for copies in [[shown], theirs[..1].map(one => copy one[..]), theirs.map(one => copy one[..])] {
    reviewed = report.review(every_way, Application {
      date: today(),
      rent: 1000,
      applicants: [holder_of(shown, are_equal)],
      guarantors: copies.map(one => holder_of(one, are_equal)),
    })

    for n, marking in hers {
      is_given_up =
        copies.all(one => one[n].marking is :transfer and (are_equal or not one[n].is_missing))
      expect reviewed.decision.income.sources.any(source => source.payer == "Payer {n}")
        == (is_given_up and marking is :unmarked | :not_wages)
    }

    for guarantor in reviewed.guarantors {
      expect not guarantor.income.sources.any(
        source => reviewed.decision.income.sources.has(source)
      )
    }
  }
}

test "a guarantor's pension in a shared account isn't the household's" {
  pension = [5, 36, 66].map(days => deposit(days, 2000, "STATE PENSION"))
  applicant = ann_banking(biweekly_deposits(3, 961.18, "ACME PAYROLL") + pension)
  application = Application {
    ..household([applicant]),
    guarantors: [Person { name: "Gus", statements: applicant.statements }],
  }

  text = letter_for(Standards { ..income_only, guarantor_multiple: 5 }, application)
  expect text.contains("Decision: decline.")
  expect text.ends_with("""
    Income
      Acme Inc.: $2,600.00 a month.
        Paid every two weeks: $3,600.00 over 3 paydays.
      STATE PENSION: $6,000.00 isn't counted, because it may belong to a guarantor who shares the account.

    Guarantor Gus: steady income of $2,000.00 a month
      STATE PENSION: $2,000.00 a month.
        Paid every month: $6,000.00 over 3 paydays.
      ACME PAYROLL: $2,883.54 isn't counted, because it's the pay of someone else who shares the account.

    Any one of these would be enough
      Stubs or deposits that show another $1,600.00 a month of steady income.
      A voucher that pays another $533.34 of the rent each month.
      A guarantor who signs, and shows a steady income of $7,000.00 a month.

    Papers that could help
      STATE PENSION: stubs or benefit statements, so that the gross amount can count.

    """)
}
