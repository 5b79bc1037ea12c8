// Decides whether one payer's payments are a steady income, and what they come to in a month.
import time { Date }
import ./money { Total, Usd }
import ./schedule { Frequency, Schedule }
import ./standards { Evidence }

pub data Paid { date: Date, amount: Total }

pub type Finding = steady(Average) | too_few_paydays | too_few_months | stopped

// The periods are paydays, or months if the pay has no frequency. `total` leaves out `one_time`.
pub data Average {
  frequency: Frequency?,
  periods: Int,
  unpaid_periods: Int,
  total: Total,
  one_time: Total,
  monthly: Total,
}

pub fn Finding.monthly(self) -> Total {
  if self is :steady(average) { average.monthly } else { 0 }
}

pub fn is_in_review(date: Date, today: Date, rules: Evidence) -> Bool {
  date <= today and date.months_until(today) < rules.review_months
}

// Whether the next in a series is later than the standards allow.
pub fn is_overdue(last: Date, frequency: Frequency, today: Date, rules: Evidence) -> Bool {
  time.days_between(last, today) > frequency.days() + rules.grace_days
}

// Takes the payments in any order. Those of one day make one payday. If they're only some of a
// payer's, `whole` is the frequency of them all.
pub fn measure(
  payments: [Paid],
  today: Date,
  rules: Evidence,
  whole: Frequency? = none,
) -> Finding {
  require payments.all(paid => is_in_review(paid.date, today, rules))

  paydays = by_day(payments)
  if paydays.size < rules.min_paydays { return :too_few_paydays }
  if schedule_of(paydays) is some(found) {
    return on_schedule(paydays, found, whole, 0, today, rules)
  }

  if off_cycle(paydays, rules) is some((at, found)) {
    return on_schedule(without(paydays, at), found, whole, paydays[at].amount, today, rules)
  }

  by_month(paydays, today, rules)
}

// How often these payments come, even if they've stopped.
pub fn frequency_of(payments: [Paid], rules: Evidence) -> Frequency? {
  paydays = by_day(payments)
  if schedule_of(paydays) is some(found) { return found.frequency }
  (_, found) = try off_cycle(paydays, rules)
  found.frequency
}

fn by_day(payments: [Paid]) -> List<Paid> {
  in_order = payments.sorted_by(paid => paid.date)
  in_order
    .chunks_by(paid => paid.date)
    .map(day => Paid { date: day[0].date, amount: day.sum(paid => paid.amount) })
}

fn schedule_of(paydays: [Paid]) -> Schedule? { schedule.recognize(paydays.map(paid => paid.date)) }

fn without(paydays: [Paid], at: Size) -> List<Paid> { paydays[..at] + paydays[at + 1..] }

// Finds one odd payment, such as a bonus, among even pay that otherwise never misses its schedule.
// Any two dates may fit a schedule by chance, so at least three have to remain.
fn off_cycle(paydays: [Paid], rules: Evidence) -> (Size, Schedule)? {
  if paydays.size <= max(rules.min_paydays, 3) { return none }
  usual = usual_amount(paydays.map(paid => paid.amount))
  at = try paydays.find_max_by(paid => (paid.amount - usual).abs())
  rest = without(paydays, at)
  found = try schedule_of(rest)
  is_even = rest.all(paid => (paid.amount - usual).abs() * 2 <= usual)
  if is_even and found.periods == rest.size and paydays[at].amount != usual {
    (at, found)
  } else {
    none
  }
}

fn on_schedule(
  paydays: [Paid],
  apparent: Schedule,
  whole: Frequency?,
  extra: Total,
  today: Date,
  rules: Evidence,
) -> Finding {
  found = apparent.as_part_of(whole, paydays.map(paid => paid.date))
  if is_overdue(paydays[paydays.size - 1].date, found.frequency, today, rules) { return :stopped }
  regular = average(paydays.map(paid => paid.amount), found.frequency, found.periods, rules)
  :steady(Average { ..regular, one_time: regular.one_time + extra })
}

// Irregular pay is averaged over every month since it began, counting back from today.
fn by_month(paydays: [Paid], today: Date, rules: Evidence) -> Finding {
  if is_overdue(paydays[paydays.size - 1].date, :monthly, today, rules) { return :stopped }
  months: List<Total> = paydays
    .chunks_by(paid => paid.date.months_until(today))
    .map(month => month.sum(paid => paid.amount))
  if months.size < rules.irregular_months { return :too_few_months }
  :steady(average(months, none, paydays[0].date.months_until(today) + 1, rules))
}

fn average(amounts: [Total], frequency: Frequency?, periods: Int, rules: Evidence) -> Average {
  require 2 <= amounts.size <= periods

  // Every cent is either steady or one-time, and the monthly figure, kept up for a year, is never
  // more than the steady money would bring.
  claim result.total + result.one_time == amounts.sum()
  claim result.monthly.units * 12 * periods <= result.total.units * (frequency?.per_year else 12)

  one_time = windfalls(amounts, rules)
  total = amounts.sum() - one_time
  monthly = total.mul_div((frequency else :monthly).per_year, 12 * periods, :down)
    else panic("a month of pay fits in a Usd")
  Average { frequency, periods, unpaid_periods: periods - amounts.size, total, one_time, monthly }
}

// An amount of more than twice the usual counts as the usual, and the rest is one-time money. But
// large amounts that come often enough to be an income by themselves all count.
fn windfalls(amounts: [Total], rules: Evidence) -> Usd {
  usual = usual_amount(amounts)
  large = amounts.filter(amount => amount > usual * 2)
  if large.size >= rules.min_paydays { 0 } else { large.sum(amount => amount - usual) }
}

// The median, except that the larger of just two can't vouch for itself.
fn usual_amount(amounts: [Total]) -> Total {
  require amounts.size >= 2

  amounts.sorted()[min(amounts.size / 2, amounts.size - 2)]
}
