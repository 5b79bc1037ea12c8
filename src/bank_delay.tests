// The days that pay takes to reach the bank don't upset its schedule.
import time { Date }
import ./application { Deposit, Papers, Stub }
import ./income { Source }
import ./money { Usd }
import ./sample_pay { AnyLag, PaydayCount, calendar }
import ./samples { ago, biweekly_deposits, deposit, income_of, later, statement, stub }
import ./schedule { Frequency }
import ./standards { Evidence }
import ./steady { Paid }

test "pay that always reaches the bank four days after its stub isn't taken for weekly" {
  stubs = [4, 18].map(days => stub(days, 1200, 900))
  expect income_of(stubs, biweekly_deposits(3)).monthly == 2383.33
}

test "a check that's banked a week late isn't added to the next week's stub" {
  stubs = [1, 2, 3].map(week => stub(week * 7, 600, Usd(480 + week)))
  deposits = [1, 2, 3, 4].map(week => deposit(week * 7 - 7, Usd(480 + week), "Branch"))
  expect income_of(stubs, deposits).monthly == 2600
}

test "one check that was banked late doesn't move the paydays of those that weren't" {
  deposits = [0, 14, 21].map(days => deposit(days, 900, "ADP"))
  expect income_of([stub(28, 1200, 900)], deposits).monthly == 2166.66
}

test "allowing for the bank's delay doesn't add an extra check to a payday" {
  stubs = [3, 17, 31].map(days => stub(days, 1200, 900))
  expect income_of(stubs, biweekly_deposits(3) + [deposit(14, 1000, "ADP WAGES")]).monthly == 2600
}

// Each check differs by a dollar, so that it's plain which deposit is whose.
fn banked_after(lag: Int, paydays: [Date], has_stub: [Bool], review: Date) -> Source {
  var papers = Papers { statements: [statement("1", [])] }
  for n, date in paydays {
    check = Stub { date, gross: Usd(1200 + n), net: Usd(900 + n), employer: "Acme" }
    if has_stub[n] { papers.stubs.push(check) }
    papers.statements[0].deposits.push(Deposit {
      date: later(date, lag),
      amount: check.net,
      from: "ADP",
    })
  }

  income.assess([papers], review, Evidence { review_months: 24 }).sources[0]
}

test "how long pay always takes to reach the bank changes no income, whichever stubs are shown" (
  start: u8,
  count: PaydayCount,
  has_stub: [Bool; 12],
  lag: AnyLag,
) {
  for frequency in Frequency.all {
    // A few paydays twice a month can be misread even with no lag, so these have half a year.
    paydays = match frequency {
      :weekly | :biweekly => List.filled_by(count, n => ago(-n * frequency.days()))
      :semimonthly => calendar(frequency, start, 12)
      :monthly => calendar(frequency, start, count)
    }

    // The stubs alone stop counting by their deposits' dates, so the review moves with those.
    last = paydays[paydays.size - 1]
    expected = banked_after(0, paydays, has_stub, later(last, 10 - max(lag, 0))).finding.monthly()
    found = banked_after(lag, paydays, has_stub, later(last, 10))

    // By the owner's rule, the dates as they're shown choose between these two frequencies.
    as_shown = found.payments.map(each => Paid { date: each.date, amount: each.amount })
    if steady.frequency_of(as_shown, Evidence {}) is some(shown)
        and (frequency, shown) is (:biweekly, :semimonthly) | (:semimonthly, :biweekly) {
      expect found.finding is :steady(average) and average.frequency == shown
    } else {
      expect expected > 0 and found.finding.monthly() == expected
    }
  }
}
