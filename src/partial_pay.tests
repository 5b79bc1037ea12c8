// If none of a job's stubs matches to the cent, they guess which deposits are part of their pay.
import ./application { Deposit, Papers, Person }
import ./income
import ./matching { Credit }
import ./money { Usd }
import ./sample_matches { UsualLag, Wording, credit, employment, worker }
import ./samples {
  ago, ann_banking, biweekly_deposits, deposit, explain_decline, household, income_of,
  monthly_deposits, statement, stub, today,
}
import ./standards { Evidence }

test "a stub with no match takes deposits from two days before it to four days after" {
  taken = [3, 2, -4, -5].map(
    days => employment([worker()], [credit(days, 700, "ADP")]).jobs[0].pays[0].deposits.size
  )
  expect taken == [0, 1, 1, 0]
}

test "a stub takes the largest first, then the earliest, and skips what doesn't fit" {
  (over, large, skipped) = (credit(2, 800.01, "A"), credit(0, 700, "B"), credit(2, 100.01, "C"))
  (early, late) = (credit(1, 100, "E"), credit(0, 100, "D"))
  found = employment([worker()], [over, skipped, late, early, large])
  expect found.jobs[0].pays[0].deposits == [large, early]
  expect found.unrelated == [over, skipped, late]
}

test "a deposit that names the employer leaves less room for a guess" {
  (named, other, rest) = (credit(0, 600, "ACME"), credit(0, 200.01, "Rides"), credit(0, 90, "ADP"))
  found = employment([worker()], [named, other, rest])
  expect found.jobs[0].pays[0].deposits == [named, rest] and found.unrelated == [other]
}

test "the oldest stub guesses first" {
  papers = Papers { ..worker(), stubs: [stub(0, 1000, 800), stub(1, 1000, 800)] }
  found = employment([papers], [credit(0, 700, "ADP")])
  expect found.jobs[0].pays.map(pay => (pay.stub.date, pay.deposits.size))
    == [(ago(1), 1), (ago(0), 0)]
}

test "a job makes no guess if any stub's deposits add up to its net pay" {
  papers = Papers { ..worker(), stubs: [stub(0, 1000, 800), stub(14, 1000, 800)] }
  other = credit(0, 400, "CHILD SUPPORT")
  expect employment([papers], [credit(14, 800, "ADP"), other]).unrelated == [other]

  parts: List<Credit> = [credit(15, 700, "ACME PAYROLL"), credit(14, 100, "ACME DIR DEP")]
  expect employment([papers], parts + [other]).unrelated == [other]
}

test "a stub with no net pay isn't a match" {
  papers = Papers { ..worker(), stubs: [stub(0, 1000, 800), stub(14, 1000, 0)] }
  expect employment([papers], [credit(0, 700, "ADP")]).unrelated == []
}

test "a guess looks in a joint account only if the stub's owner handed it in" {
  (part, partner) = (credit(0, 700, "ADP"), Papers { statements: [statement("1", [])] })
  expect employment([worker(), partner], [part]).unrelated == []
  expect employment([worker("2"), partner], [part]).unrelated == [part]
}

test "a payer that's taken is the employer, as after an exact match" {
  papers = Papers { ..worker(), stubs: [stub(0, 1000, 800), stub(14, 1000, 800)] }
  (part, mistyped, earlier) =
    (credit(0, 700, "ADP"), credit(14, 800.01, "ADP"), credit(28, 700, "ADP"))
  found = employment([papers], [part, mistyped, earlier])
  expect found.jobs[0].pays.map(pay => pay.deposits) == [[mistyped], [part]]
  expect found.jobs[0].without_stub == [earlier] and found.unrelated == []
}

test "two jobs may take the same payer, whose other deposits then go to neither" {
  papers = Papers { ..worker(), stubs: [stub(0, 1000, 800), stub(0, 500, 400, "Bolt")] }
  (large, small, earlier) = (credit(0, 700, "ADP"), credit(0, 300, "ADP"), credit(14, 700, "ADP"))
  found = employment([papers], [large, small, earlier])
  expect found.jobs.map(job => job.pays[0].deposits) == [[small], [large]]
  expect found.unclear == [earlier]
}

test "a guess can show that what seemed another job's deposit is on a stub" {
  both = Papers { ..worker(), statements: [statement("1", []), statement("2", [])] }
  partner = Papers { ..worker(), stubs: [stub(7, 500, 400, "Bolt")] }
  (own, joint) = (credit(0, 600, "ADP", account: 1, holder: 1), credit(0, 100, "ADP"))
  found = employment([both, partner], [credit(7, 400, "ADP"), own, joint])
  expect found.jobs[0].without_stub == [] and found.jobs[1].pays[0].deposits == [own, joint]
}

test "a paycheck counts once when part of it goes to an account that isn't shown" {
  stubs = [0, 14, 28].map(days => stub(days, 1200, 961.18, "Riverside Medical Center"))
  deposits = [0, 14, 28].map(days => deposit(days, 861.18, "RIVERSIDE MEDICA PAYROLL"))
  expect income_of(stubs, deposits).monthly == 2600
}

test "a paycheck counts once when two banks credit its parts on different days" {
  stubs = [0, 14, 28].map(days => stub(days, 1200, 961.18))
  statements = [
    statement("1", [2, 16, 30].map(days => deposit(days, 861.18, "ADP WAGES"))),
    statement("2", [0, 14, 28].map(days => deposit(days, 100, "DIRECT DEP"))),
  ]
  expect income.assess([Papers { stubs, statements }], today(), Evidence {}).monthly == 2600
}

test "a paycheck counts once when cash was taken back from it" {
  stubs = [4, 18, 32].map(days => stub(days, 1200, 961.18))
  deposits = [0, 14, 28].map(days => deposit(days, 921.18, "BRANCH DEPOSIT"))
  expect income_of(stubs, deposits).monthly == 2600
}

// Some of a paycheck, as a bank shows it. The rest is taken as cash, or goes to an unseen account.
type Dollars = Int where 1 <= it <= 961
data Portion { dollars: Dollars, wording: Wording, lag: UsualLag, is_saved: Bool }

// Whole dollars never add up to this net pay, so no stub matches to the cent.
fn partly_banked(earner: Int, checks: [[Portion?; 3]], days_apart: Int) -> Papers {
  var papers = Papers { statements: [statement("C{earner}", []), statement("S{earner}", [])] }
  for nth, portions in checks {
    days_ago = 4 + nth * days_apart
    papers.stubs.push(stub(days_ago, 1200, 961.18))
    var dollars_left = 961
    for portion in portions.filter_map(shown => shown) {
      dollars = min(portion.dollars, dollars_left)
      if dollars == 0 { break }
      dollars_left -= dollars
      edit into = papers.statements[if portion.is_saved { 1 } else { 0 }]
      into.deposits.push(deposit(days_ago - portion.lag, Usd(dollars), portion.wording.name))
    }
  }

  papers
}

test "a paycheck counts once, whatever part of it shows and whatever the bank calls it" (
  paychecks: [[[Portion?; 3]; 4]; 2],
  is_weekly: Bool,
) {
  people = List.filled_by(2, n => partly_banked(n, paychecks[n], if is_weekly { 7 } else { 14 }))
  found = income.assess(people, today(), Evidence {})
  expect found.monthly == if is_weekly { 10_400 } else { 5200 }
  expect found.sources.map(source => source.payments.size) == [4, 4] and found.set_aside == []

  banked = people.flat_map(papers => papers.statements).flat_map(shown => shown.deposits)
  payments = found.sources.flat_map(source => source.payments)
  expect payments.sum(payment => payment.deposited else 0) == banked.sum(each => each.amount)
}

test "part of each check goes to an account that isn't shown" {
  applicant = ann_banking(
    biweekly_deposits(3, 861.18, "RIVERSIDE MEDICA PAYROLL"),
    employer: "Riverside Medical Center",
  )
  expect explain_decline(household([applicant]), lists_payments: true) == """
    Income
      Riverside Medical Center: $2,600.00 a month.
        Paid every two weeks: $3,600.00 over 3 paydays.
        2026-12-11  $1,200.00  stub, deposited as $861.18, though its net pay is $961.18
        2026-12-25  $1,200.00  stub, deposited as $861.18, though its net pay is $961.18
        2027-01-08  $1,200.00  stub, deposited as $861.18, though its net pay is $961.18

    Any one of these would be enough
      Stubs or deposits that show another $1,600.00 a month of steady income.
      A voucher that pays another $533.34 of the rent each month.

    Papers that could help
      RIVERSIDE MEDICA PAYROLL: proof that it's other income, if it isn't the pay on a stub.

    """
}

test "two banks credit split pay on different days" {
  var applicant = ann_banking(biweekly_deposits(3, 861.18, "ADP WAGES", days_ago: 2))
  applicant.statements.push(statement("2", biweekly_deposits(3, 100, "DIRECT DEP")))
  expect explain_decline(household([applicant]), lists_payments: true) == """
    Income
      Acme Inc.: $2,600.00 a month.
        Paid every two weeks: $3,600.00 over 3 paydays.
        2026-12-11  $1,200.00  stub, deposited as $961.18
        2026-12-25  $1,200.00  stub, deposited as $961.18
        2027-01-08  $1,200.00  stub, deposited as $961.18

    Any one of these would be enough
      Stubs or deposits that show another $1,600.00 a month of steady income.
      A voucher that pays another $533.34 of the rent each month.

    Papers that could help
      ADP WAGES: proof that it's other income, if it isn't the pay on a stub.
      DIRECT DEP: proof that it's other income, if it isn't the pay on a stub.

    """
}

test "cash is taken back from a paper check" {
  applicant = ann_banking(biweekly_deposits(3, 921.18, "BRANCH DEPOSIT"), days_ago: 4)
  expect explain_decline(household([applicant]), lists_payments: true) == """
    Income
      Acme Inc.: $2,600.00 a month.
        Paid every two weeks: $3,600.00 over 3 paydays.
        2026-12-07  $1,200.00  stub, deposited as $921.18, though its net pay is $961.18
        2026-12-21  $1,200.00  stub, deposited as $921.18, though its net pay is $961.18
        2027-01-04  $1,200.00  stub, deposited as $921.18, though its net pay is $961.18

    Any one of these would be enough
      Stubs or deposits that show another $1,600.00 a month of steady income.
      A voucher that pays another $533.34 of the rent each month.

    Papers that could help
      BRANCH DEPOSIT: proof that it's other income, if it isn't the pay on a stub.

    """
}

test "a guessed payer's other deposits join the job" {
  applicant = ann_banking(biweekly_deposits(9, 861.18, "ADP WAGES"), days_ago: 14)
  expect explain_decline(household([applicant])) == """
    Income
      Acme Inc.: $2,600.00 a month.
        Paid every two weeks: $3,600.00 over 3 paydays.
        This goes by the stubs. Adding the other deposits would give less.

    Any one of these would be enough
      Stubs or deposits that show another $1,600.00 a month of steady income.
      A voucher that pays another $533.34 of the rent each month.

    Papers that could help
      Acme Inc.: stubs or benefit statements, so that the gross amount can count.
      ADP WAGES: proof that it's other income, if it isn't the pay on a stub.

    """
}

test "income that doesn't fit in the net pay, or that's marked, stays separate" {
  pension =
    monthly_deposits(90, "PENSION", days_ago: 1).map(each => Deposit { ..each, not_wages: true })
  applicant = ann_banking(
    biweekly_deposits(3, 861.18, "ADP WAGES")
      + monthly_deposits(100.01, "CHILD SUPPORT", days_ago: 1)
      + pension
  )
  expect explain_decline(household([applicant])) == """
    Income
      Acme Inc.: $2,600.00 a month.
        Paid every two weeks: $3,600.00 over 3 paydays.
      CHILD SUPPORT: $100.01 a month.
        Paid every month: $300.03 over 3 paydays.
      PENSION: $90.00 a month.
        Paid every month: $270.00 over 3 paydays.

    Any one of these would be enough
      Stubs or deposits that show another $1,409.99 a month of steady income.
      A voucher that pays another $470.00 of the rent each month.

    Papers that could help
      CHILD SUPPORT: stubs or benefit statements, so that the gross amount can count.
      PENSION: stubs or benefit statements, so that the gross amount can count.
      ADP WAGES: proof that it's other income, if it isn't the pay on a stub.

    """
}

test "a stub doesn't guess at another person's account" {
  bo = Person {
    name: "Bo",
    statements: [statement("2", monthly_deposits(800, "PENSION", days_ago: 1))],
  }

  expect explain_decline(household([Person { ..ann_banking([]), statements: [] }, bo])) == """
    Income
      Acme Inc.: $2,600.00 a month.
        Paid every two weeks: $3,600.00 over 3 paydays.
      PENSION: $800.00 a month.
        Paid every month: $2,400.00 over 3 paydays.

    Any one of these would be enough
      Stubs or deposits that show another $800.00 a month of steady income.
      A voucher that pays another $266.67 of the rent each month.

    Papers that could help
      PENSION: stubs or benefit statements, so that the gross amount can count.

    """
}

test "a job with an exact match makes no guess" {
  applicant = ann_banking(
    biweekly_deposits(2, 961.18, "ADP WAGES", days_ago: 14)
      + monthly_deposits(400, "CHILD SUPPORT", days_ago: 1)
  )
  expect explain_decline(household([applicant])) == """
    Income
      Acme Inc.: $2,600.00 a month.
        Paid every two weeks: $3,600.00 over 3 paydays.
      CHILD SUPPORT: $400.00 a month.
        Paid every month: $1,200.00 over 3 paydays.

    Any one of these would be enough
      Stubs or deposits that show another $1,200.00 a month of steady income.
      A voucher that pays another $400.00 of the rent each month.

    Papers that could help
      CHILD SUPPORT: stubs or benefit statements, so that the gross amount can count.

    """
}
