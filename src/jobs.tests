// Stubs are gathered into jobs, and an employer's other deposits join them.
import ./application { Deposit, Person }
import ./sample_matches { credit, employment, worker }
import ./samples {
  biweekly_deposits, biweekly_stubs, deposit, household, income_of, income_only, letter_for,
  statement, stub,
}

test "one match shows what the bank calls an employer" {
  (earlier, other) = (credit(14, 790, "ADP WAGES"), credit(14, 50, "Rides"))
  found = employment([worker()], [credit(0, 800, "ADP WAGES"), earlier, other])
  expect found.jobs[0].without_stub == [earlier] and found.unrelated == [other]
}

test "an employer's deposit that's a cent off is still the stub's payment" {
  found = employment([worker()], [credit(0, 800.01, "ACME PAYROLL")])
  expect found.jobs[0].pays[0].deposits.size == 1 and found.jobs[0].without_stub == []
}

test "a stub handed in twice counts once, but two people's equal stubs both count" {
  twice = Papers { stubs: [stub(0, 1000, 800), stub(0, 1000, 800, "ACME")] }
  expect employment([twice], []).jobs.map(job => job.pays.size) == [1]
  expect employment([worker(), worker()], []).jobs.map(job => job.pays.size) == [1, 1]
}

test "a coworker's pay in their own account is their own income" {
  theirs = credit(0, 650, "ACME PAYROLL", account: 1, holder: 1)
  expect employment([worker(), Papers { statements: [statement("2", [])] }], [theirs]).unrelated
    == [theirs]
}

test "a deposit that either of two coworkers could have earned goes to neither" {
  earlier = credit(14, 800, "ACME PAYROLL")
  expect employment([worker(), worker()], [earlier]).unclear == [earlier]
  expect employment([worker(), worker("2")], [earlier]).jobs[0].without_stub == [earlier]
}

type Day = Int where 0 <= it <= 20
type Hundreds = Int where 1 <= it <= 9
type Name = acme | bolt | adp | rides
type Side = Int where 0 <= it <= 1

test "every deposit ends up in just one place" (
  stubs: List<(Side, Day, Hundreds, Name)>,
  deposits: List<(Side, Day, Hundreds, Name)>,
) {
  var people = [worker("1"), Papers { statements: [statement("1", []), statement("2", [])] }]
  for (earner, day, net, name) in stubs {
    people[earner].stubs.push(stub(day, 1000, Usd(net * 100), name.name))
  }

  credits = deposits.map(
    ((account, day, amount, name)) => credit(day, Usd(amount * 100), name.name, account, account)
  )
  found = employment(people, credits)
  placed = found.unclear
    + found.unrelated
    + found.jobs.flat_map(job => job.without_stub + job.pays.flat_map(pay => pay.deposits))
  var rejoined = placed.filter(each => each.part_of is none)
  for id, parts in placed.group_by(each => each.part_of?.id) {
    if id is none { continue }
    expect parts.size == 2 and parts[0] == Credit { ..parts[1], amount: parts[0].amount }
    rejoined.push(Credit { ..parts[0], amount: parts[0].amount + parts[1].amount, part_of: none })
  }

  expect in_order(rejoined) == in_order(credits)
}

fn in_order(credits: [Credit]) -> List<Credit> {
  credits.sorted_by(each => (each.date, each.amount, each.from, each.account))
}

test "pay that's found in a partner's account brings its other deposits there into the job" {
  earlier = credit(14, 790, "ADP", account: 1, holder: 1)
  found = employment(
    [worker(), Papers { statements: [statement("2", [])] }],
    [credit(0, 800, "ADP", account: 1, holder: 1), earlier],
  )
  expect found.jobs[0].without_stub == [earlier]
}

test "an employer's inexact deposit is a stub's pay from two days before it to four days after" {
  taken = [3, 2, -4, -5].map(
    days => employment([worker()], [credit(days, 801, "ACME")]).jobs[0].pays[0].deposits.size
  )
  expect taken == [0, 1, 1, 0]
}

test "a deposit that two jobs could have paid isn't counted, nor one whose stub has no gross pay" {
  stubs = [36, 22, 8].map(days => stub(days, 1200, 900, "Acme"))
    + [stub(17, 0, 45, "Acme")]
    + [29, 15, 1].map(days => stub(days, 500, 400, "Bolt"))
  deposits = [deposit(57, 650, "ADP")]
    + stubs.map(each => Deposit { date: each.date, amount: each.net, from: "ADP" })
  ann = Person { name: "Ann", stubs, statements: [statement("1", deposits)] }
  expect letter_for(income_only, household([ann], rent: 1300), lists_payments: true) == """
    Application of Ann, reviewed on 2027-01-08

    Decision: decline. Income falls short, and nothing else shown makes up for it.

    The test
      The rent is $1,300.00 a month.
      The standards ask for an income of 3 times that: $3,900.00 a month.
      The household's steady income is $3,683.33 a month.
      That is $216.67 short.

    Income
      Acme: $2,600.00 a month.
        Paid every two weeks: $3,600.00 over 3 paydays.
        2026-12-03  $1,200.00  stub, deposited as $900.00
        2026-12-17  $1,200.00  stub, deposited as $900.00
        2026-12-31  $1,200.00  stub, deposited as $900.00
      Bolt: $1,083.33 a month.
        Paid every two weeks: $1,500.00 over 3 paydays.
        2026-12-10  $500.00  stub, deposited as $400.00
        2026-12-24  $500.00  stub, deposited as $400.00
        2027-01-07  $500.00  stub, deposited as $400.00
      ADP: $650.00 isn't counted, because it could belong to more than one of the jobs.
      ADP: $45.00 isn't counted, because its stub shows no gross pay.

    Any one of these would be enough
      Stubs or deposits that show another $216.67 a month of steady income.
      A voucher that pays another $72.23 of the rent each month.

    Papers that could help
      ADP: stubs or benefit statements, so that the gross amount can count.

    """
}

test "deposits make up for too few stubs" {
  expect income_of(biweekly_stubs(2), []).monthly == 0
  expect income_of(biweekly_stubs(2), biweekly_deposits(4)).monthly == 2275
}
