import ./application { Deposit, Stub }
import ./sample_matches { Wording }
import ./sample_pay { Cents }
import ./samples { biweekly_deposits, bonus_stub, deposit, income_of, statement, stub, today }

test "loans and transfers aren't income, however regular they are" {
  regular = biweekly_deposits(6)
  expect income_of([], regular.map(each => Deposit { ..each, one_time: true })).monthly == 0
  expect income_of([], regular.map(each => Deposit { ..each, transfer: true })).monthly == 0
}

test "a stub from before the review takes its deposit with it" {
  found = income_of([stub(184, 1200, 900), stub(-30, 1200, 900)], [deposit(183, 900, "ADP")])
  expect found.sources == []
  expect found.set_aside.map(item => item.reason) == [:outside_review, :outside_review]
}

type Payer = rides | aunt

test "every cent that's deposited is listed once" (given: List<(u8, Cents, Payer, Bool)>) {
  deposits = given.map(((days, cents, payer, one_time)) => Deposit {
    ..deposit(days, Usd.units(cents), payer.name),
    one_time,
  })

  found = income_of([], deposits)
  listed = found.sources.sum(source => source.payments.sum(payment => payment.amount))
  expect listed + found.set_aside.sum(item => item.amount) == deposits.sum(each => each.amount)
}

type Hundreds = Int where 0 <= it <= 3
type Mark = unmarked | one_time | transfer | not_wages

// Some of these days are outside the review, and the others are near each other.
type Day = Int where -3 <= it <= 30

test "every cent on a stub or a statement is listed once" (
  checks: List<(Day, Hundreds, Hundreds, Hundreds, Wording)>,
  banked: List<(Day, Hundreds, Wording, Mark)>,
) {
  all_stubs = checks.map(((day, regular, bonus, net, employer)) => Stub {
    ..stub(day, Usd((regular + bonus) * 100), Usd(net * 100), employer.name),
    bonus: Usd(bonus * 100),
  })

  deposits = banked.map(((day, amount, from, mark)) => Deposit {
    ..deposit(day, Usd(amount * 100 + 100), from.name),
    one_time: mark is :one_time,
    transfer: mark is :transfer,
    not_wages: mark is :not_wages,
  })

  found = income_of(all_stubs, deposits)
  payments = found.sources.flat_map(source => source.payments)
  expect payments.sum(each => each.deposited else 0) + found.set_aside.sum(item => item.deposited)
    == deposits.sum(each => each.amount)

  checks_once =
    all_stubs.group_by(each => (each.date, each.gross, each.net, each.employer)).values()
  expect payments.filter(each => each.stub_net is not none).sum(each => each.amount)
      + found.set_aside.filter(item => item.is_on_stub).sum(item => item.amount)
    == checks_once.sum(copies => copies[0].gross)

  // Money that's marked as one-time or as a transfer might as well not have been shown, unless
  // it's the deposit of a bonus.
  needed = deposits.filter(each => if each.one_time {
    all_stubs.any(
      check => check.is_all_bonus()
        and check.net == each.amount
        and -2 <= time.days_between(check.date, each.date) <= 10
    )
  } else {
    not each.transfer
  })

  expect income_of(all_stubs, needed).sources == found.sources
}

test "what's set aside is in order of date" {
  found = income_of(
    [bonus_stub(20, 100, 80)],
    [Deposit { ..deposit(3, 50, "Aunt"), one_time: true }, deposit(200, 50, "Rides")],
  )
  expect found.set_aside.map(item => item.reason) == [:outside_review, :bonus, :one_time]
}

test "a source says whose job it is, or how its deposits under review are shown" {
  deposits = [deposit(200, 50, "Aunt April"), deposit(40, 50, "Aunt"), deposit(9, 50, "AUNT 12/30")]
  people = [
    Papers { statements: [statement("CU-1", deposits)] },
    Papers { stubs: [stub(0, 1200, 900)] },
  ]

  expect assess(people, today(), Evidence {}).sources.map(source => source.origin) == [
    :job(1, "acme"),
    :deposits([Description { account_number: "cu1", payer: "aunt", words: ["aunt"] }]),
  ]
}
