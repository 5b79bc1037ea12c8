// Pay twice a month is told from pay every two weeks by all of its paydays, and not by a few stubs.
import time { Date }
import ./application { Application, Deposit, Papers, Person, Stub }
import ./income
import ./money { Usd }
import ./samples { ago, date, deposit, explain_decline, income_of, payday, statement, stub }
import ./schedule { Frequency }
import ./standards { Evidence }
import ./steady { Finding, Paid }

// Every payday is on a statement, and the review is on the last of them.
fn finding_for(paydays: [Date], with_stubs: [Date]) -> Finding {
  stubs = with_stubs.map(date => Stub { date, gross: 1200, net: 961.18, employer: "Acme" })
  deposits = paydays.map(date => Deposit { date, amount: 961.18, from: "ADP" })
  papers = Papers { stubs, statements: [statement("1", deposits)] }
  income.assess([papers], paydays[paydays.size - 1], Evidence {}).sources[0].finding
}

// `has_stub` picks stubs with gaps between them, which may look monthly or irregular.
fn expect_counted_as(real: Frequency, other: Frequency, paydays: [Date], has_stub: [Bool]) {
  for count in 3..=paydays.size {
    expect finding_for(paydays, paydays.last_items(count)) is :steady(found)
      and found.frequency == real
      and found.monthly == Usd(100 * real.per_year)
  }

  var picked = List<Date>()
  for at, day in paydays {
    if has_stub[at] { picked.push(day) }
  }

  expect finding_for(paydays, picked) is :steady(found) and found.frequency != other
}

test "pay twice a month counts 24 times a year, whichever stubs are shown" (
  start: u8,
  has_stub: [Bool; 11],
) {
  for days in [[1, 15], [15, 31], [5, 20]] {
    paydays = List.filled_by(11, n => payday((start + n) / 2, days[(start + n) % 2]))
    expect_counted_as(:semimonthly, :biweekly, paydays, has_stub)
  }
}

type DaysEarly = Int where 0 <= it <= 3

test "pay every two weeks counts 26 times a year, whichever stubs are shown" (
  holidays: [DaysEarly; 11],
  has_stub: [Bool; 11],
) {
  paydays = List.filled_by(11, n => ago((10 - n) * 14 + holidays[n]))
  expect_counted_as(:biweekly, :semimonthly, paydays, has_stub)
}

test "stubs that look twice a month don't keep biweekly pay from stopping" {
  stubs = [25, 40, 55].map(days => stub(days, 1200, 900))
  deposits = [25, 40, 55, 67, 81, 95, 109].map(days => deposit(days, 900, "ADP"))
  expect income_of(stubs, []).monthly == 2400
  expect income_of(stubs, deposits).sources[0].finding == :stopped
}

test "an odd payment among the stubs doesn't hide the job's frequency" {
  stubs = [0, 14, 29].map(days => stub(days, 1200, 900)) + [stub(16, 5000, 4000)]
  deposits = [0, 14, 29, 45, 60, 77, 91].map(days => deposit(days, 900, "ADP"))
  expect income_of(stubs, []).monthly == 2600
  expect income_of(stubs, deposits).monthly == 2400
}

test "two odd deposits don't hide that a job pays twice a month" {
  stubs = [0, 14, 29].map(days => stub(days, 1200, 900))
  deposits = [0, 14, 29, 45, 60, 77, 91].map(days => deposit(days, 900, "ADP"))
  expect income_of(stubs, deposits + [deposit(7, 45, "ADP"), deposit(50, 60, "ADP")]).monthly
    == 2400
}

// Either of the two odd stubs would pass for the next monthly payday.
test "paydays that fit twice a month never count 26 times a year, even if some are odd" {
  stubs = [stub(0, 5000, 4000), stub(14, 5000, 4000), stub(97, 1200, 900)]
  deposits = [36, 66, 97].map(days => deposit(days, 900, "ADP"))
  expect schedule.recognize([97, 66, 36, 14, 0].map(ago))?.frequency == :semimonthly
  expect income_of(stubs, []).sources[0].finding is :steady(alone) and alone.frequency == :biweekly
  expect income_of(stubs, deposits).sources[0].finding is :steady(found)
    and found.frequency == :semimonthly
}

test "an extra check near the usual size doesn't hide a job's frequency from its stubs" {
  paydays = [0, 14, 29, 45, 60, 77, 91].map(days => Paid { date: ago(days), amount: 900 })
  expect steady.frequency_of(paydays + [Paid { date: ago(48), amount: 800 }], Evidence {})
    == :semimonthly
}

test "stubs that look two weeks apart count twice a month if the deposits show that" {
  paydays = [
    "2026-08-31", "2026-09-15", "2026-09-30", "2026-10-15", "2026-10-30", "2026-11-13",
    "2026-11-30", "2026-12-15", "2026-12-31", "2027-01-15", "2027-01-29",
  ].map(day => date(day))
  stubs = paydays.last_items(3)
    .map(day => Stub { date: day, gross: 1200, net: 961.18, employer: "Acme Inc." })
  deposits = paydays.map(day => Deposit { date: day, amount: 961.18, from: "ACME PAYROLL" })
  applicants: List<Person> = [Person { name: "Ann", stubs, statements: [statement("1", deposits)] }]
  expect explain_decline(Application { date: date("2027-02-02"), rent: 850, applicants }) == """
    Income
      Acme Inc.: $2,400.00 a month.
        Paid twice a month: $3,600.00 over 3 paydays.
        This goes by the stubs. Adding the other deposits would give less.

    Any one of these would be enough
      Stubs or deposits that show another $150.00 a month of steady income.
      A voucher that pays another $50.00 of the rent each month.

    Papers that could help
      Acme Inc.: stubs or benefit statements, so that the gross amount can count.

    """
}
