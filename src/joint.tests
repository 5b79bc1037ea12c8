import ./application { Deposit, Stub }
import ./income
import ./samples { biweekly_deposits, deposit, statement, stub, today }

fn holder(deposits: [Deposit]) -> Papers { Papers { statements: [statement("Joint", deposits)] } }

// Cy has one stub, for $900 net.
fn cy(deposits: [Deposit]) -> Papers { Papers { ..holder(deposits), stubs: [stub(0, 1200, 900)] } }

type Role = household | guarantor

fn income_beside(papers: Papers, other: Papers, role: Role = :guarantor) -> income.Income {
  income.assess(
    [papers],
    today(),
    Evidence {},
    [other],
    if role is :household { [other] } else { [] },
  )
}

test "another holder's pay is found even if their statement words it differently" {
  found = income_beside(
    holder(biweekly_deposits(3, 900, "Wages")),
    cy(biweekly_deposits(3, 900, "ADP")),
    each(Role.all),
  )
  expect found.sources == [] and found.set_aside.count(item => item.reason is :someone_elses) == 3
}

test "an equal deposit from another payer is left alone" {
  deposits =
    biweekly_deposits(3, 900, "ACME") + biweekly_deposits(3, 900, each("A Pension", "Support"))
  expect income_beside(holder(deposits), cy(deposits)).sources.map(source => source.payer)
    == [deposits[3].from]
}

test "a guess at another holder's pay can be answered by marking the deposits" {
  not_wages = each(false, true)
  deposits = biweekly_deposits(3, 600, "Support").map(each => Deposit { ..each, not_wages })
  expect income_beside(holder(deposits), cy(deposits)).monthly == if not_wages { 1300 } else { 0 }
}

test "nothing is taken from an account that the other holder didn't hand in" {
  ann = Papers {
    statements: [statement("Joint", []), statement("Own", biweekly_deposits(3, 900, "ACME"))],
  }

  expect income_beside(ann, cy([]), each(Role.all)).monthly == 1950
}

test "a deposit that either holder could have earned counts for neither" {
  deposits = biweekly_deposits(3, 900, "ADP") + [deposit(0, 400, "ADP")]
  ann = Papers { ..holder(deposits), stubs: [stub(0, 500, 400, "Bolt")] }
  for found in [income_beside(ann, cy(deposits)), income_beside(cy(deposits), ann)] {
    expect found.set_aside.map(item => item.reason) == [:unclear_job, :unclear_job, :someone_elses]
  }
}

test "income that's on nobody's stub counts for a guarantor, and not for the household" {
  deposits = biweekly_deposits(3, 900, "ACME") + biweekly_deposits(3, 600, "Pension")
  expect income_beside(holder(deposits), cy(deposits)).monthly == 1300
  expect income_beside(cy(deposits), holder(deposits)).monthly == 3466.66
  expect income_beside(holder(deposits), cy(deposits), :household).monthly == 0
  expect income_beside(cy(deposits), holder(deposits), :household).monthly == 2166.66
}

test "another holder's two checks take their one deposit with them, and no other" {
  deposits = [deposit(0, 1700, "BRANCH"), deposit(0, 1700, "Pension"), deposit(0, 800, "Rides")]
  other = Papers { ..holder(deposits), stubs: [stub(0, 1200, 900), stub(14, 1100, 800)] }
  found = income_beside(holder(deposits), other)
  expect found.sources.map(source => source.payer) == ["Rides", "Pension"]
  expect found.set_aside.map(item => (item.amount, item.reason)) == [(1700, :someone_elses)]
}

test "a deposit of two holders' checks is left out for both, who count by their stubs" {
  deposits = [deposit(0, 1300, "BRANCH")]
  ann = Papers { ..holder(deposits), stubs: [stub(each(0, 31), 500, 400, "Bolt")] }
  for found in [income_beside(ann, cy(deposits)), income_beside(cy(deposits), ann)] {
    expect found.sources.map(source => source.payments.size) == [1]
    expect found.set_aside.map(item => (item.amount, item.reason)) == [(1300, :someone_elses)]
  }
}

test "money in a shared account that's set aside for another reason keeps it" {
  deposits = [
    deposit(200, 600, "Pension"),
    Deposit { ..deposit(40, 50, "Aunt"), one_time: true },
    Deposit { ..deposit(30, 60, "Savings"), transfer: true },
    deposit(20, 600, "Pension"),
    deposit(0, 900, "ACME"),
    deposit(-10, 600, "Pension"),
  ]
  expect income_beside(holder(deposits), cy(deposits), :household).set_aside
      .map(item => item.reason)
    == [:outside_review, :one_time, :transfer, :shared_account, :someone_elses, :outside_review]
}

test "a guarantor who gives up a paycheck or a transfer doesn't give up an equal deposit" {
  his = Deposit { ..deposit(0, 900, each("BRANCH", "Pension")), not_wages: true }
  hers = Deposit { ..deposit(0, 900, "BRANCH"), transfer: each(false, true) }
  found =
    income_beside(cy([hers, his]), holder([Deposit { ..hers, transfer: true }, his]), :household)
  expect found.set_aside.count(item => item.reason is :shared_account) == 1
}

test "another holder's bonus that's marked twice takes nothing else in the account" {
  deposits =
    biweekly_deposits(3, 600, "Pension") + [Deposit { ..deposit(0, 900, "ADP"), one_time: true }]
  other = Papers { ..holder(deposits), stubs: [Stub { ..stub(0, 1200, 900), bonus: 1200 }] }
  expect income_beside(holder(deposits), other).monthly == 1300
}
