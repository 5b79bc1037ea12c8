// An early payday isn't taken for more frequent pay with some of it skipped.
import time { Date }
import ./application { Person, Stub }
import ./money { Usd }
import ./sample_pay { Extra, Proof, calendar, even_pay, finding, income_from, reading }
import ./samples { ahead, deposit, household, income_only, later, letter_for, statement, stub }
import ./schedule { Frequency, Schedule }

test "paydays that skip some are monthly if they're 18 to 45 days apart, and biweekly if 9 to 20" {
  (days, frequency, periods): (List<Int>, Frequency, Int) = each(
    ([0, 18, 63], :monthly, 3),
    ([0, 17, 62], :semimonthly, 5),
    ([0, 18, 64], :semimonthly, 5),
    ([0, 9, 29], :biweekly, 3),
    ([0, 8, 28], :weekly, 5),
    ([0, 9, 30], :weekly, 5),
    ([0, 18, 36], :semimonthly, 3),
    ([0, 15, 30], :semimonthly, 3),
  )
  paydays = days.map(ahead)
  expect schedule.recognize(paydays) is some(found)
    and found.allowing_early_pay(paydays) == Schedule { frequency, periods }
}

test "odd payments aren't taken for early paydays" {
  expect reading(even_pay(3, 30, days_ago: 18) + [(0, 45), (96, 45)]) == (:monthly, 90)
}

test "pay with an early payday stops at the frequency that it counts at" {
  findings = [41, 42].map(last => finding([(last, 2400), (last + 18, 2400), (last + 49, 2400)]))
  expect findings[0].monthly() == 2400 and findings[1] == :stopped
}

// Paydays that keep no schedule at all are irregular pay, which has rules of its own.
test "an early payday is never taken for more frequent pay with some of it skipped" (
  start: u8,
  extra: Extra,
) {
  for (frequency, most_early) in [(Frequency.monthly, 10), (:biweekly, 4)] {
    for count in 3..=5 {
      for early in 0..count {
        for days in 0..=most_early {
          var paydays = calendar(frequency, start, count)
          paydays[early] = later(paydays[early], -days)
          expect_no_skips(paydays, frequency, extra)
        }
      }
    }
  }
}

// If the paydays keep a schedule, an odd payment between two of them mustn't change it either.
fn expect_no_skips(paydays: [Date], real: Frequency, extra: Extra) {
  review = paydays[paydays.size - 1]
  checks = paydays.map(date => (Stub { ..stub(0, 1200, 1200), date }, true))
  for shown in [Proof.stubs, :deposits] {
    found = income_from(checks, shown, review)
    :steady(average) = found.sources[0].finding else continue
    if average.frequency is none { continue }
    expect average.unpaid_periods == 0 and found.monthly <= Usd(100 * real.per_year)
    expect income_from(checks + [extra.between(paydays)], shown, review).monthly == found.monthly
  }
}

test "monthly pay that comes early in December is still monthly" {
  deposits = [161, 130, 100, 70, 39, 21].map(days => deposit(days, 1900, "COUNTY SCHOOLS"))
  ann = Person {
    name: "Ann",
    stubs: [70, 39, 21].map(days => stub(days, 2400, 1900, "County Schools")),
    statements: [statement("1", deposits)],
  }

  expect letter_for(income_only, household([ann], rent: 1000)) == """
    Application of Ann, reviewed on 2027-01-08

    Decision: decline. Income falls short, and nothing else shown makes up for it.

    The test
      The rent is $1,000.00 a month.
      The standards ask for an income of 3 times that: $3,000.00 a month.
      The household's steady income is $2,400.00 a month.
      That is $600.00 short.

    Income
      County Schools: $2,400.00 a month.
        Paid every month: $7,200.00 over 3 paydays.
        This goes by the stubs. Adding the other deposits would give less.

    Any one of these would be enough
      Stubs or deposits that show another $600.00 a month of steady income.
      A voucher that pays another $200.00 of the rent each month.

    Papers that could help
      County Schools: stubs or benefit statements, so that the gross amount can count.

    """
}

test "an early payday isn't weekly pay, and a payday that's really skipped still counts as nothing" {
  ann = Person { name: "Ann", stubs: [28, 18, 0].map(days => stub(days, 1200, 900, "Acme")) }
  bo = Person { name: "Bo", stubs: [42, 28, 0].map(days => stub(days, 600, 500, "Bolt")) }
  expect letter_for(income_only, household([ann, bo], rent: 1300)) == """
    Application of Ann, Bo, reviewed on 2027-01-08

    Decision: decline. Income falls short, and nothing else shown makes up for it.

    The test
      The rent is $1,300.00 a month.
      The standards ask for an income of 3 times that: $3,900.00 a month.
      The household's steady income is $3,575.00 a month.
      That is $325.00 short.

    Income
      Bolt: $975.00 a month.
        Paid every two weeks: $1,800.00 over 4 paydays.
        No pay was shown for 1 of those.
      Acme: $2,600.00 a month.
        Paid every two weeks: $3,600.00 over 3 paydays.

    Any one of these would be enough
      Stubs or deposits that show another $325.00 a month of steady income.
      A voucher that pays another $108.34 of the rent each month.

    Papers that could help
      Bolt: any stubs or deposits that are missing.

    """
}
