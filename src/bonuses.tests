// A marked bonus is set aside with its deposit, and doesn't hide a paycheck.
import ./application { Deposit, Papers, Person, Stub }
import ./money { Amount, Usd }
import ./sample_matches { credit, employment, worker }
import ./sample_pay { AnyLag, DayInSeries }
import ./samples {
  ann_banking, biweekly_deposits, biweekly_stubs, bonus_stub, deposit, explain, household,
  income_of, stub,
}

test "a bonus is set aside, along with its deposit" {
  bonus = Stub { ..stub(5, 500, 350), bonus: 500 }
  with_bonus = Stub { ..stub(28, 1300, 980), bonus: 100 }
  found = income_of(biweekly_stubs(2) + [bonus, with_bonus], [deposit(5, 350, "ADP")])
  expect found.monthly == 2600 and found.sources.size == 1
  expect found.set_aside.map(item => (item.amount, item.reason)) == [(100, :bonus), (500, :bonus)]
}

test "a bonus with no deposit doesn't hide the paycheck of the next day" {
  deposits = biweekly_deposits(6, 900, "Acme")
  found = income_of([bonus_stub(29, 100, 80)], deposits)
  expect found.monthly == 1950 and income_of([], deposits).monthly == 1950
  expect found.set_aside.map(item => (item.amount, item.reason)) == [(100, :bonus)]
}

test "a deposit that may hold some of a bonus isn't taken for a paycheck" {
  bonuses = [bonus_stub(28, 100, 80), bonus_stub(42, 100, 80)]
  var deposits = biweekly_deposits(6, 900, "Acme")
  for at in [2, 3] { deposits[at].amount = 980 }
  expect income_of(bonuses, deposits).monthly == 1300

  // The same $50 of every check is banked here.
  saved = biweekly_deposits(3, 50, "Acme")
  expect income_of([bonus_stub(7, 100, 80)], saved + [deposit(7, 50, "Acme")]).monthly == 108.33
}

// Whether a stub takes a deposit of $900 on its day, when the job has paid that amount before.
fn takes_paycheck(gross: Usd, net: Usd, bonus: Usd) -> Bool {
  papers = Papers { ..worker(), stubs: [Stub { ..stub(0, gross, net), bonus }] }
  found = employment([papers], [credit(0, 900, "ACME"), credit(14, 900, "ACME")])
  not found.jobs[0].pays[0].deposits.is_empty()
}

test takes_paycheck {
  899.99, 800, 899.99 => false
  900, 800, 900       => true
  800, 950, 800       => true
  899.99, 800, 899.98 => true
}

type SmallBonus = Amount where 0.01 <= it < 861.18

// Each paycheck is banked in whole, and then just in part.
test "marked bonuses that are smaller than the paychecks change no income, on any days" (
  bonuses: [(DayInSeries, SmallBonus, Bool); 3],
  has_stub: [Bool; 6],
) {
  for banked in [Usd(961.18), 861.18] {
    var stubs = List<Stub>(), deposits = biweekly_deposits(6, banked, "Acme")
    for n, is_shown in has_stub {
      if is_shown { stubs.push(stub(n * 14, 1200, 961.18)) }
    }

    expected = income_of(stubs, deposits).monthly
    var unbanked = List<Usd>()
    for (days_ago, amount, is_deposited) in bonuses {
      // Two that add up to a paycheck are an exact match for it, as limits.tests shows.
      if not is_deposited {
        if unbanked.has(banked - amount) { continue }
        unbanked.push(amount)
      }

      // Equal stubs are one stub that was handed in twice, so it was paid once.
      bonus = bonus_stub(days_ago, amount, amount)
      is_new = not stubs.has(bonus)
      stubs.push(bonus)
      if is_deposited and is_new { deposits.push(deposit(days_ago, amount, "Acme")) }
    }

    expect expected > 0 and income_of(stubs, deposits).monthly == expected
  }
}

// These could be taken for a paycheck, for part of two checks, for other income or for none of
// them.
const bonus_nets: List<Usd> = [900, 450, 300, 80, 1400]

test "a bonus that's marked twice takes no other deposit, whatever its size and day" (
  days_ago: DayInSeries,
  lag: AnyLag,
  has_stub: [Bool; 6],
  is_named: Bool,
) {
  // The first stub has no deposit, and makes sure that there's a job.
  var stubs: List<Stub> = [stub(35, 500, 450)]
  for n, is_shown in has_stub {
    if is_shown { stubs.push(stub(n * 14, 1200, 900)) }
  }

  deposits = (if is_named { biweekly_deposits(6, 900, "Acme") } else { biweekly_deposits(6) })
    + [8, 38, 68].map(days => deposit(days, 300, "Pension"))
  expected = income_of(stubs, deposits).sources
  for net in bonus_nets {
    marked = Deposit { ..deposit(days_ago - lag, net, "Acme"), one_time: true }
    found = income_of(stubs + [bonus_stub(days_ago, 2000, net)], deposits + [marked])
    expect found.sources == expected
    expect found.set_aside.map(item => item.amount).sorted() == [net, 2000]
  }
}

test "a marked deposit is a bonus's only if it's one-time, to the cent and near enough" {
  (days_ago, amount, one_time, monthly): (Int, Usd, Bool, Usd) = each(
    (31, 1400, true, 1950),
    (32, 1400, true, 1625),
    (19, 1400, true, 1950),
    (18, 1400, true, 1625),
    (29, 1400.01, true, 1625),
    (29, 1400, false, 1625),
  )
  marked = Deposit { ..deposit(days_ago, amount, "Acme"), one_time, transfer: not one_time }
  deposits = biweekly_deposits(6, 900, "Acme") + [marked]
  expect income_of([bonus_stub(29, 2000, 1400)], deposits).monthly == monthly
}

test "of two equal bonuses with one marked deposit, neither hides a paycheck or counts as one" {
  bonuses = [bonus_stub(29, 2000, 800), bonus_stub(30, 2000, 800)]
  banked = deposit(28, 800, "Acme")
  deposits = biweekly_deposits(6, 900, "Acme") + [Deposit { ..banked, one_time: true }]
  expect income_of(bonuses, deposits).monthly == 1950
  expect income_of(bonuses, deposits + [banked]).monthly == 1950
}

test "a bonus that's marked on its stub and on its deposit doesn't hide a paycheck" {
  marked = Deposit { ..deposit(28, 1400, "ACME PAYROLL"), one_time: true }
  applicant = Person {
    ..ann_banking(biweekly_deposits(6, 900, "ACME PAYROLL") + [marked]),
    stubs: [Stub { ..stub(29, 2000, 1400), bonus: 2000 }],
  }

  expect explain("accept", household([applicant], rent: 650)) == """
    Income
      Acme Inc.: $1,950.00 a month.
        Paid every two weeks: $5,400.00 over 6 paydays.
      Acme Inc.: $2,000.00 isn't counted, because it's a bonus.
      ACME PAYROLL: $1,400.00 isn't counted, because it's one-time money.

    """
}
