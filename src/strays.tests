// An odd payday long before or after scheduled pay neither restarts nor backdates it.
import ./application { Deposit, Person, Stub }
import ./money { Usd }
import ./sample_pay {
  Extra, PaydayCount, Proof, benefits, calendar, even_pay, finding, income_from, reading,
}
import ./samples {
  ago, deposit, household, income_of, income_only, later, letter_for, statement, stub,
}
import ./schedule { Frequency }
import ./standards { Evidence }
import ./steady { Paid }

test "an odd payday is a stray only if the pay would have stopped in between" {
  pay = even_pay(4, 7, days_ago: 17)
  expect finding(pay + [(0, 15)]) is :steady(_)
  expect finding(even_pay(4, 7, days_ago: 18) + [(0, 15)]) == :stopped
  expect reading(pay + [(55, 15)]) == (:weekly, 0)
  expect reading(pay + [(56, 15)]) == (:weekly, 15)
}

test "there may be two strays, on either side, but not three" {
  pay = even_pay(5, 7)
  expect reading(pay + [(70, 15), (77, 5000)]) == (:weekly, 5015)
  expect reading(pay + [(70, 15), (77, 15), (84, 15)]) == (:weekly, 0)
  expect finding(even_pay(4, 7, days_ago: 56) + [(0, 15), (each(7, 140), 15)]) == :stopped
}

test "a stray needs three other paydays that keep a schedule, whatever the standards ask for" {
  expect finding(even_pay(2, 7, days_ago: 56) + [(0, 15)]) is :steady(_)
  expect finding(even_pay(4, 7, days_ago: 56) + [(0, 15)], Evidence { min_paydays: 5 })
    == :too_few_paydays
  expect finding([(60, 900), (63, 900), (100, 900), (125, 900), (0, 15)]) is :steady(_)
}

test "odd paydays that go on at the usual frequency aren't strays" {
  expect reading(even_pay(4, 14, days_ago: 28) + [(14, 500), (0, 500)]) == (:biweekly, 0)
}

test "a stray has no say in whether pay comes twice a month or every two weeks" {
  paydays = [89, 28, 14, 0].map(days => Paid {
    date: ago(days),
    amount: if days == 89 { 15 } else { 1200 },
  })

  expect schedule.recognize(paydays.map(paid => paid.date))?.frequency == :semimonthly
  expect steady.frequency_of(paydays, Evidence {}) == :biweekly
}

test "a short check is one-time money beside a stray only if the two hide the schedule" {
  pay = even_pay(6, 14, days_ago: 14) + [(0, 500)]
  expect reading(pay + [(112, 15)]) == (:biweekly, 15)
  expect reading(pay + [(119, 15)]) == (:biweekly, 515)
}

test "a stray doesn't restart pay that skipped a payday and had another odd one" {
  pay = even_pay(5, 7, days_ago: 56) + [(98, 1200), (each(57..=62), 45)]
  expect finding(pay + [(each(0..=38), 15)]) == :stopped
}

test "an odd payment doesn't restart two benefits, or pay that's slow to reach the bank" {
  ended = benefits(6).map(each => Deposit { ..each, date: later(each.date, -80) })
  slow = [80, 87, 94, 101].map(days => deposit(days, 900, "SSA"))
  odd = deposit(each(0..=38), Usd(each(15, 5000)), "SSA")
  expect income_of([], ended + [odd]).monthly == 0
  expect income_of([stub(105, 1200, 900)], slow + [odd]).monthly == 0
}

test "a stray doesn't make a regular stub look like one" {
  stubs = [stub(46, 1200, 900), stub(42, 2400.01, 2400.01), stub(0, 1200, 900)]
  deposits = [0, 18, 32, 46, 75].map(days => deposit(days, 900, "ADP"))
  expect income_of(stubs + [stub(102, 2400.01, 2400.01)], deposits).monthly
    == income_of(stubs, deposits).monthly
}

// What may have happened while the pay lasted. An extra payment beside a skip or a short check can
// leave pay with no schedule, so it's drawn alone.
type Upset = nothing | skip | extra(Extra)

test "an odd payment long before or after scheduled pay neither restarts nor changes it" (
  start: u8,
  count: PaydayCount,
  has_stub: [Bool; 9],
  upset: Upset,
  stray: Extra,
) {
  for frequency in Frequency.all {
    var paydays = calendar(frequency, start, count)
    if upset is :skip and count > 3 { _ = paydays.remove(1) }
    (first, last) = (paydays[0], paydays[paydays.size - 1])
    var checks = List.filled_by(
      paydays.size,
      n => (Stub { ..stub(0, 1200, 900), date: paydays[n] }, has_stub[n]),
    )
    if upset is :extra(extra) { checks.push(extra.between(paydays)) }

    // A stray may take a short last check with it, by the rule for two odd paydays.
    var ended = copy checks
    if upset is not :extra(_) {
      ended[paydays.size - 1].0 = Stub { ..stub(0, 400, 300), date: last }
    }

    // A few paydays may be read at another frequency, and pay stops as it's read.
    readings = [paydays, checks.map(check => check.0.date).sorted()].filter_map(
      dates => (try schedule.recognize(dates)).allowing_early_pay(dates).frequency.days()
    )
    days = (readings.max() else panic("the paydays keep a schedule")) + 11 + Int(stray.day) % 40
    (before, after) = (stray.on(later(first, -days)), stray.on(later(last, days)))
    for shown in Proof.all {
      for (odd, review) in [(before, last), (after, after.0.date)] {
        expect income_from(checks + [odd], shown, review).monthly
          == income_from(checks, shown, review).monthly
      }

      if income_from(ended, shown, after.0.date).monthly == 0 {
        expect income_from(ended + [after], shown, after.0.date).monthly == 0
      }
    }
  }
}

test "a small payment neither restarts a job that has stopped, nor backdates a new one" {
  weeks = List.filled_by(19, n => 56 + n * 7)
  deposits = weeks.map(days => deposit(days, 800, "ACME")) + [deposit(3, 15, "ACME REFUND")]
  ann = Person {
    name: "Ann",
    stubs: weeks.map(days => stub(days, 1000, 800, "Acme")),
    statements: [statement("1", deposits)],
  }

  his = List.filled_by(8, n => deposit(n * 7, 800, "BOLT")) + [deposit(156, 15, "BOLT")]
  bo = Person { name: "Bo", statements: [statement("2", his)] }
  expect letter_for(income_only, household([ann, bo])) == """
    Application of Ann, Bo, reviewed on 2027-01-08

    Decision: decline. Income falls short, and nothing else shown makes up for it.

    The test
      The rent is $1,400.00 a month.
      The standards ask for an income of 3 times that: $4,200.00 a month.
      The household's steady income is $3,466.66 a month.
      That is $733.34 short.

    Income
      Acme: $19,015.00 isn't counted, because it seems to have stopped.
      BOLT: $3,466.66 a month.
        Paid every week: $6,400.00 over 8 paydays.
        Another $15.00 is out of the ordinary, and is taken as one-time money.

    Any one of these would be enough
      Stubs or deposits that show another $733.34 a month of steady income.
      A voucher that pays another $244.45 of the rent each month.

    Papers that could help
      Acme: the latest stubs or deposits.
      Acme: stubs or benefit statements, so that the gross amount can count.
      BOLT: stubs or benefit statements, so that the gross amount can count.

    """
}
