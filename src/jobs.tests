import ./bank
import ./money { Usd }
import ./samples { ago, statement, stub }

fn credit(days_ago: Int, amount: Usd, from: Str, account: Size = 0) -> Credit {
  Credit { date: ago(days_ago), amount, from, payer: payers.identify(from), account }
}

fn employment(people: [Papers], credits: [Credit]) -> Employment {
  find(people, bank.accounts(people), credits, 10)
}

fn worker(account: Str = "1") -> Papers {
  Papers { stubs: [stub(0, 1000, 800)], statements: [statement(account, [])] }
}

test "one match shows what the bank calls an employer" {
  (earlier, other) = (credit(14, 790, "ADP WAGES"), credit(14, 50, "Rides"))
  found = employment([worker()], [credit(0, 800, "ADP WAGES"), earlier, other])
  expect found.jobs[0].without_stub == [earlier] and found.unrelated == [other]
}

test "an employer's deposit that's a cent off is still the stub's payment" {
  found = employment([worker()], [credit(0, 800.01, "ACME PAYROLL")])
  expect found.jobs[0].pays[0].deposits.size == 1 and found.jobs[0].without_stub == []
}

test "a stub handed in twice counts once, but two people's equal stubs both count" {
  twice = Papers { stubs: [stub(0, 1000, 800), stub(0, 1000, 800, "ACME")] }
  expect employment([twice], []).jobs.map(job => job.pays.size) == [1]
  expect employment([worker(), worker()], []).jobs.map(job => job.pays.size) == [1, 1]
}

test "a coworker's pay in their own account is their own income" {
  theirs = credit(0, 650, "ACME PAYROLL", account: 1)
  expect employment([worker(), Papers { statements: [statement("2", [])] }], [theirs]).unrelated
    == [theirs]
}

test "a deposit that either of two coworkers could have earned goes to neither" {
  earlier = credit(14, 800, "ACME PAYROLL")
  expect employment([worker(), worker()], [earlier]).unclear == [earlier]
  expect employment([worker(), worker("2")], [earlier]).jobs[0].without_stub == [earlier]
}
