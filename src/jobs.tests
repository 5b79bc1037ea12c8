import ./application { Deposit, Person }
import ./samples { ago, deposit, household, income_only, letter_for, statement, stub }

fn credit(days_ago: Int, amount: Usd, from: Str, account: Size = 0) -> Credit {
  Credit.new(deposit(days_ago, amount, from), account, holders: [account])
}

fn employment(people: [Papers], credits: [Credit]) -> Employment {
  find(people, bank.accounts(people), credits, 10)
}

fn worker(account: Str = "1") -> Papers {
  Papers { stubs: [stub(0, 1000, 800)], statements: [statement(account, [])] }
}

test "one match shows what the bank calls an employer" {
  (earlier, other) = (credit(14, 790, "ADP WAGES"), credit(14, 50, "Rides"))
  found = employment([worker()], [credit(0, 800, "ADP WAGES"), earlier, other])
  expect found.jobs[0].without_stub == [earlier] and found.unrelated == [other]
}

test "an employer's deposit that's a cent off is still the stub's payment" {
  found = employment([worker()], [credit(0, 800.01, "ACME PAYROLL")])
  expect found.jobs[0].pays[0].deposits.size == 1 and found.jobs[0].without_stub == []
}

test "a stub handed in twice counts once, but two people's equal stubs both count" {
  twice = Papers { stubs: [stub(0, 1000, 800), stub(0, 1000, 800, "ACME")] }
  expect employment([twice], []).jobs.map(job => job.pays.size) == [1]
  expect employment([worker(), worker()], []).jobs.map(job => job.pays.size) == [1, 1]
}

test "a coworker's pay in their own account is their own income" {
  theirs = credit(0, 650, "ACME PAYROLL", account: 1)
  expect employment([worker(), Papers { statements: [statement("2", [])] }], [theirs]).unrelated
    == [theirs]
}

test "a deposit that either of two coworkers could have earned goes to neither" {
  earlier = credit(14, 800, "ACME PAYROLL")
  expect employment([worker(), worker()], [earlier]).unclear == [earlier]
  expect employment([worker(), worker("2")], [earlier]).jobs[0].without_stub == [earlier]
}

test "a stub with no match takes deposits from two days before it to four days after" {
  taken = [3, 2, -4, -5].map(
    days => employment([worker()], [credit(days, 700, "ADP")]).jobs[0].pays[0].deposits.size
  )
  expect taken == [0, 1, 1, 0]
}

test "a stub takes the largest first, then the earliest, and skips what doesn't fit" {
  (over, large, skipped) = (credit(2, 800.01, "A"), credit(0, 700, "B"), credit(2, 100.01, "C"))
  (early, late) = (credit(1, 100, "E"), credit(0, 100, "D"))
  found = employment([worker()], [over, skipped, late, early, large])
  expect found.jobs[0].pays[0].deposits == [large, early]
  expect found.unrelated == [over, skipped, late]
}

test "a deposit that names the employer leaves less room for a guess" {
  (named, other, rest) = (credit(0, 600, "ACME"), credit(0, 200.01, "Rides"), credit(0, 90, "ADP"))
  found = employment([worker()], [named, other, rest])
  expect found.jobs[0].pays[0].deposits == [named, rest] and found.unrelated == [other]
}

test "the oldest stub guesses first" {
  papers = Papers { ..worker(), stubs: [stub(0, 1000, 800), stub(1, 1000, 800)] }
  found = employment([papers], [credit(0, 700, "ADP")])
  expect found.jobs[0].pays.map(pay => (pay.stub.date, pay.deposits.size))
    == [(ago(1), 1), (ago(0), 0)]
}

test "a job makes no guess if any stub's deposits add up to its net pay" {
  papers = Papers { ..worker(), stubs: [stub(0, 1000, 800), stub(14, 1000, 800)] }
  other = credit(0, 400, "CHILD SUPPORT")
  expect employment([papers], [credit(14, 800, "ADP"), other]).unrelated == [other]

  parts: List<Credit> = [credit(15, 700, "ACME PAYROLL"), credit(14, 100, "ACME DIR DEP")]
  expect employment([papers], parts + [other]).unrelated == [other]
}

test "a stub with no net pay isn't a match" {
  papers = Papers { ..worker(), stubs: [stub(0, 1000, 800), stub(14, 1000, 0)] }
  expect employment([papers], [credit(0, 700, "ADP")]).unrelated == []
}

test "a guess looks in a joint account only if the stub's owner handed it in" {
  (part, partner) = (credit(0, 700, "ADP"), Papers { statements: [statement("1", [])] })
  expect employment([worker(), partner], [part]).unrelated == []
  expect employment([worker("2"), partner], [part]).unrelated == [part]
}

test "a payer that's taken is the employer, as after an exact match" {
  papers = Papers { ..worker(), stubs: [stub(0, 1000, 800), stub(14, 1000, 800)] }
  (part, mistyped, earlier) =
    (credit(0, 700, "ADP"), credit(14, 800.01, "ADP"), credit(28, 700, "ADP"))
  found = employment([papers], [part, mistyped, earlier])
  expect found.jobs[0].pays.map(pay => pay.deposits) == [[mistyped], [part]]
  expect found.jobs[0].without_stub == [earlier] and found.unrelated == []
}

test "two jobs may take the same payer, whose other deposits then go to neither" {
  papers = Papers { ..worker(), stubs: [stub(0, 1000, 800), stub(0, 500, 400, "Bolt")] }
  (large, small, earlier) = (credit(0, 700, "ADP"), credit(0, 300, "ADP"), credit(14, 700, "ADP"))
  found = employment([papers], [large, small, earlier])
  expect found.jobs.map(job => job.pays[0].deposits) == [[small], [large]]
  expect found.unclear == [earlier]
}

test "a guess can show that what seemed another job's deposit is on a stub" {
  both = Papers { ..worker(), statements: [statement("1", []), statement("2", [])] }
  partner = Papers { ..worker(), stubs: [stub(7, 500, 400, "Bolt")] }
  (own, joint) = (credit(0, 600, "ADP", account: 1), credit(0, 100, "ADP"))
  found = employment([both, partner], [credit(7, 400, "ADP"), own, joint])
  expect found.jobs[0].without_stub == [] and found.jobs[1].pays[0].deposits == [own, joint]
}

type Day = Int where 0 <= it <= 20
type Hundreds = Int where 1 <= it <= 9
type Name = acme | bolt | adp | rides
type Side = Int where 0 <= it <= 1

test "every deposit ends up in just one place" (
  stubs: List<(Side, Day, Hundreds, Name)>,
  deposits: List<(Side, Day, Hundreds, Name)>,
) {
  var people = [worker("1"), Papers { statements: [statement("1", []), statement("2", [])] }]
  for (earner, day, net, name) in stubs {
    people[earner].stubs.push(stub(day, 1000, Usd(net * 100), name.name))
  }

  credits = deposits.map(
    ((account, day, amount, name)) => credit(day, Usd(amount * 100), name.name, account)
  )
  found = employment(people, credits)
  placed = found.unclear
    + found.unrelated
    + found.jobs.flat_map(job => job.without_stub + job.pays.flat_map(pay => pay.deposits))
  var rejoined = placed.filter(each => each.part_of is none)
  for id, parts in placed.group_by(each => each.part_of?.id) {
    if id is none { continue }
    expect parts.size == 2 and parts[0] == Credit { ..parts[1], amount: parts[0].amount }
    rejoined.push(Credit { ..parts[0], amount: parts[0].amount + parts[1].amount, part_of: none })
  }

  expect in_order(rejoined) == in_order(credits)
}

fn in_order(credits: [Credit]) -> List<Credit> {
  credits.sorted_by(each => (each.date, each.amount, each.from, each.account))
}

test "pay that's found in a partner's account brings its other deposits there into the job" {
  earlier = credit(14, 790, "ADP", account: 1)
  found = employment(
    [worker(), Papers { statements: [statement("2", [])] }],
    [credit(0, 800, "ADP", account: 1), earlier],
  )
  expect found.jobs[0].without_stub == [earlier]
}

test "an employer's inexact deposit is a stub's pay from two days before it to four days after" {
  taken = [3, 2, -4, -5].map(
    days => employment([worker()], [credit(days, 801, "ACME")]).jobs[0].pays[0].deposits.size
  )
  expect taken == [0, 1, 1, 0]
}

// Whether a stub takes a deposit of $900 on its day, when the job has paid that amount before.
fn takes_paycheck(gross: Usd, net: Usd, bonus: Usd) -> Bool {
  papers = Papers { ..worker(), stubs: [Stub { ..stub(0, gross, net), bonus }] }
  found = employment([papers], [credit(0, 900, "ACME"), credit(14, 900, "ACME")])
  not found.jobs[0].pays[0].deposits.is_empty()
}

test takes_paycheck {
  899.99, 800, 899.99 => false
  900, 800, 900       => true
  800, 950, 800       => true
  899.99, 800, 899.98 => true
}

test "two checks in one deposit are an exact match, which names the payer and stops the guess" {
  papers = Papers { ..worker(), stubs: [0, 7, 14].map(days => stub(days, 1000, 800)) }
  (earlier, other) = (credit(21, 790, "BRANCH"), credit(0, 400, "CHILD SUPPORT"))
  found = employment([papers], [credit(7, 1600, "BRANCH"), earlier, other])
  expect found.jobs[0].without_stub == [earlier] and found.unrelated == [other]
}

test "a deposit that two jobs could have paid isn't counted, nor one whose stub has no gross pay" {
  stubs = [36, 22, 8].map(days => stub(days, 1200, 900, "Acme"))
    + [stub(17, 0, 45, "Acme")]
    + [29, 15, 1].map(days => stub(days, 500, 400, "Bolt"))
  deposits = [deposit(57, 650, "ADP")]
    + stubs.map(each => Deposit { date: each.date, amount: each.net, from: "ADP" })
  ann = Person { name: "Ann", stubs, statements: [statement("1", deposits)] }
  expect letter_for(income_only, household([ann], rent: 1300), lists_payments: true) == """
    Application of Ann, reviewed on 2027-01-08

    Decision: decline. Income falls short, and nothing else shown makes up for it.

    The test
      The rent is $1,300.00 a month.
      The standards ask for an income of 3 times that: $3,900.00 a month.
      The household's steady income is $3,683.33 a month.
      That is $216.67 short.

    Income
      Acme: $2,600.00 a month.
        Paid every two weeks: $3,600.00 over 3 paydays.
        2026-12-03  $1,200.00  stub, deposited as $900.00
        2026-12-17  $1,200.00  stub, deposited as $900.00
        2026-12-31  $1,200.00  stub, deposited as $900.00
      Bolt: $1,083.33 a month.
        Paid every two weeks: $1,500.00 over 3 paydays.
        2026-12-10  $500.00  stub, deposited as $400.00
        2026-12-24  $500.00  stub, deposited as $400.00
        2027-01-07  $500.00  stub, deposited as $400.00
      ADP: $650.00 isn't counted, because it could belong to more than one of the jobs.
      ADP: $45.00 isn't counted, because its stub shows no gross pay.

    Any one of these would be enough
      Stubs or deposits that show another $216.67 a month of steady income.
      A voucher that pays another $72.23 of the rent each month.

    Papers that could help
      ADP: stubs or benefit statements, so that the gross amount can count.

    """
}
