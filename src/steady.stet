// Decides whether one payer's payments are a steady income, and what they come to in a month.
import time { Date }
import ./money { Total, Usd }
import ./schedule { Frequency, Schedule }
import ./standards { Evidence }

// `banked` is when a stub's pay reached the bank. It only bears on whether the pay has stopped.
pub data Paid { date: Date, amount: Total, banked: Date? = none }

// Payments never show that a source has `ended`. Only an ending does.
pub type Finding = steady(Average) | too_few_paydays | too_few_months | stopped | ended

// The periods are paydays, or months if the pay has no frequency. `total` leaves out `one_time`.
pub data Average {
  frequency: Frequency?,
  periods: Int,
  unpaid_periods: Int,
  total: Total,
  one_time: Total,
  monthly: Total,
}

pub fn Finding.monthly(self) -> Total {
  if self is :steady(average) { average.monthly } else { 0 }
}

pub fn is_in_review(date: Date, today: Date, rules: Evidence) -> Bool {
  date <= today and date.months_until(today) < rules.review_months
}

// Whether the next in a series is later than the standards allow.
pub fn is_overdue(last: Date, frequency: Frequency, today: Date, rules: Evidence) -> Bool {
  time.days_between(last, today) > frequency.days() + rules.grace_days
}

pub fn has_stopped(paydays: [Paid], frequency: Frequency, today: Date, rules: Evidence) -> Bool {
  paydays.all(
    paid => is_overdue(max(paid.date, paid.banked else paid.date), frequency, today, rules)
  )
}

// Takes the payments in any order. Those of one day make one payday. If they're only some of a
// payer's, `whole` is the frequency of them all, and `extra_days` is `extra_days_of` them all.
pub fn measure(
  payments: [Paid],
  today: Date,
  rules: Evidence,
  whole: Frequency? = none,
  extra_days: [Date] = [],
) -> Finding {
  claim result.accounts_for(cents(payments))
  claim result.keeps_to(whole)

  all = by_day(payments)
  odd = find_odd(all, rules, extra_days)
  paydays = all.filter(paid => not odd.has(paid) and not extra_days.has(paid.date))
  extra = all.sum(paid => paid.amount) - paydays.sum(paid => paid.amount)

  if paydays.size < rules.min_paydays { return :too_few_paydays }
  if counted_schedule(paydays) is some(found) {
    return on_schedule(paydays, found, whole, extra, today, rules)
  }

  if off_cycle(paydays, rules) is some((at, found)) {
    return on_schedule(without(paydays, at), found, whole, extra + paydays[at].amount, today, rules)
  }

  by_month(paydays, extra, today, rules)
}

// How often these payments come, even if they've stopped. It doesn't allow for early pay, which is
// only a guess. If all the paydays but the strays fit twice a month or every two weeks, that stands
// even if some are odd, so that no part of them counts as the other.
pub fn frequency_of(payments: [Paid], rules: Evidence) -> Frequency? {
  spec shown = schedule_of(without_strays(by_day(payments), rules))?.frequency
  claim if shown == :semimonthly { result == :semimonthly }
  claim if shown == :biweekly { result == :biweekly }

  paydays = without_strays(by_day(payments), rules)
  apparent = schedule_of(paydays)?.frequency
  if apparent is some(:biweekly | :semimonthly) { return apparent }
  if split_odd(paydays, rules) is some(split) { return schedule_of(split.others)?.frequency }
  if apparent is not none { return apparent }
  (_, found) = try off_cycle(paydays, rules)
  found.frequency
}

// The days of odd, one-time payments, which a few of these payments couldn't tell from paydays.
// Unless it's a stray, it leaves out one that keeps the schedule, since gross pay can look odd
// among net deposits.
pub fn extra_days_of(payments: [Paid], rules: Evidence) -> List<Date> {
  odd = find_odd(by_day(payments), rules)
  var extra = odd.strays
  if odd.split is some(split) {
    extra += split.odd.filter(paid => obscures(by_day([paid] + copy split.others), split.frequency))
  }

  extra.map(paid => paid.date)
}

// Compares two ways of dating the same payments. The second is better only if it keeps an unbroken
// schedule, and never by making two paydays into one.
pub fn is_better_dating(given: [Paid], moved: [Paid], rules: Evidence) -> Bool {
  (before, after) = (by_day(given), by_day(moved))
  spread = spread_of(after, rules) else return false
  if after.size != before.size { return after.size > before.size }
  spread < (spread_of(before, rules) else return true)
}

fn spread_of(paydays: [Paid], rules: Evidence) -> Int? {
  odd = find_odd(paydays, rules)
  schedule.spread_if_unbroken(paydays.filter(paid => not odd.has(paid)).map(paid => paid.date))
}

// One agency may pay a couple two monthly benefits, which keep no schedule together. This returns
// the paydays of the later one, or no days if the payments are one income.
pub fn second_benefit_days(payments: [Paid], rules: Evidence) -> List<Date> {
  paydays = by_day(payments)
  if spread_of(paydays, rules) is not none { return [] }
  second = second_benefit(paydays, rules)
    else second_benefit(without_strays(paydays, rules), rules)
    else return []
  second.map(paid => paid.date)
}

fn second_benefit(paydays: [Paid], rules: Evidence) -> List<Paid>? {
  var dealt = [List<Paid>(), List<Paid>()]
  for at, paid in paydays { dealt[at % 2].push(paid) }
  if dealt.all(set => is_monthly_benefit(set, rules)) { dealt[1] } else { none }
}

fn is_monthly_benefit(paydays: [Paid], rules: Evidence) -> Bool {
  paydays.size >= fewest_to_keep(rules)
    and schedule_of(paydays) == Schedule { frequency: :monthly, periods: paydays.size }
}

fn by_day(payments: [Paid]) -> List<Paid> {
  claim cents(result) == cents(payments)

  in_order = payments.sorted_by(paid => paid.date)
  days = in_order.chunks_by(paid => paid.date)
  proof sum_by_pieces(in_order, days, paid => paid.amount.units)
  paydays = days.map(day => Paid {
    date: day[0].date,
    amount: day.sum(paid => paid.amount),
    banked: day.filter_map(paid => paid.banked).max(),
  })

  prove every at, day in days { paydays[at].amount.units == cents(day) }
  prove cents(paydays) == days.sum(day => cents(day))
  paydays
}

fn schedule_of(paydays: [Paid]) -> Schedule? { schedule.recognize(paydays.map(paid => paid.date)) }

// This is for paydays whose odd ones are left out, since those can pass for early ones.
fn counted_schedule(paydays: [Paid]) -> Schedule? {
  dates = paydays.map(paid => paid.date)
  (try schedule.recognize(dates)).allowing_early_pay(dates)
}

fn without(paydays: [Paid], at: Size) -> List<Paid> { paydays[..at] + paydays[at + 1..] }

// Any two dates may fit a schedule by chance, so at least three have to remain.
fn fewest_to_keep(rules: Evidence) -> Int { max(rules.min_paydays, 3) }

// The paydays that are one-time money in full.
data Odd { strays: List<Paid>, split: Split? }

fn Odd.has(self, paid: Paid) -> Bool {
  @strays.has(paid) or (@split is some(split) and split.odd.has(paid))
}

fn find_odd(paydays: [Paid], rules: Evidence, extra_days: [Date] = []) -> Odd {
  rest = paydays.filter(paid => not extra_days.has(paid.date))
  strays = strays_in(rest, rules)
  split = split_odd(paydays, rules) else split_odd(rest.filter(paid => not strays.has(paid)), rules)
  Odd { strays, split }
}

fn without_strays(paydays: [Paid], rules: Evidence) -> List<Paid> {
  strays = strays_in(paydays, rules)
  paydays.filter(paid => not strays.has(paid))
}

// Strays are one or two odd paydays that come so long before or after scheduled pay that it would
// have stopped in between.
fn strays_in(paydays: [Paid], rules: Evidence) -> List<Paid> {
  if paydays.size <= 3 { return [] }
  usual = usual_amount(paydays.map(paid => paid.amount))
  for (before, after) in [(2, 0), (1, 1), (0, 2), (1, 0), (0, 1)] {
    end = paydays.size - after
    (early, others, late) = (paydays[..before], paydays[before..end], paydays[end..])
    strays = early + late
    if others.size < 3 or not strays.all(paid => is_odd(paid.amount, usual)) { continue }
    pay = scheduled_pay(others, rules) else continue

    // One payment must never restart pay, but two are strays only if all the others keep to it.
    if strays.size == 2 and pay.paydays.size < others.size { continue }
    if has_stopped(early, pay.frequency, others[0].date, rules)
        and late.all(paid => has_stopped(pay.paydays, pay.frequency, paid.date, rules)) {
      return strays
    }
  }

  []
}

data ScheduledPay { paydays: List<Paid>, frequency: Frequency }

// The paydays that keep a schedule, in any of the ways that pay may. They may also skip some of it
// beside one odd payday.
fn scheduled_pay(paydays: [Paid], rules: Evidence) -> ScheduledPay? {
  even = even_paydays(paydays)
  if split_odd(paydays, rules) is some(split) {
    ScheduledPay { paydays: split.others, frequency: split.frequency }
  } else if counted_schedule(paydays) is some(found) {
    ScheduledPay { paydays, frequency: found.frequency }
  } else if off_cycle(paydays, rules) is some((at, found)) {
    ScheduledPay { paydays: without(paydays, at), frequency: found.frequency }
  } else if even.size >= max(paydays.size - 1, 3) and counted_schedule(even) is some(found) {
    ScheduledPay { paydays: even, frequency: found.frequency }
  } else if second_benefit(paydays, rules) is not none {
    ScheduledPay { paydays, frequency: :monthly }
  } else {
    none
  }
}

// The others come at this frequency, with none skipped.
data Split { odd: List<Paid>, others: List<Paid>, frequency: Frequency }

// Finds one or two paydays of an odd size that hide how often the others come.
fn split_odd(paydays: [Paid], rules: Evidence) -> Split? {
  if paydays.size <= fewest_to_keep(rules) { return none }
  usual = usual_amount(paydays.map(paid => paid.amount))
  odd = paydays.filter(paid => is_odd(paid.amount, usual))
  others = paydays.filter(paid => not is_odd(paid.amount, usual))
  if odd.size is not 1..=2 or others.size < fewest_to_keep(rules) { return none }
  found = try counted_schedule(others)
  if found.periods != others.size or not obscures(paydays, found.frequency) { return none }
  Split { odd, others, frequency: found.frequency }
}

// The paydays of a usual size.
pub fn even_paydays(payments: [Paid]) -> List<Paid> {
  paydays = by_day(payments)
  if paydays.size < 2 { return paydays }
  usual = usual_amount(paydays.map(paid => paid.amount))
  paydays.filter(paid => not is_odd(paid.amount, usual))
}

// Under half of the usual, or over one and a half times it.
fn is_odd(amount: Total, usual: Total) -> Bool { (amount - usual).abs() * 2 > usual }

// Whether these paydays fit no schedule, or one that's at least twice as frequent as the real one.
fn obscures(paydays: [Paid], real: Frequency) -> Bool {
  apparent = schedule_of(paydays) else return true
  apparent.frequency.per_year >= 2 * real.per_year
}

// Finds one extra payment, which needn't be of an odd size, among even pay that otherwise never
// misses its schedule.
fn off_cycle(paydays: [Paid], rules: Evidence) -> (Size, Schedule)? {
  if paydays.size <= fewest_to_keep(rules) { return none }
  usual = usual_amount(paydays.map(paid => paid.amount))
  at = try paydays.find_max_by(paid => (paid.amount - usual).abs())
  rest = without(paydays, at)
  found = try schedule_of(rest)
  is_even = rest.all(paid => not is_odd(paid.amount, usual))
  if is_even and found.periods == rest.size and paydays[at].amount != usual {
    (at, found)
  } else {
    none
  }
}

fn on_schedule(
  paydays: [Paid],
  apparent: Schedule,
  whole: Frequency?,
  extra: Total,
  today: Date,
  rules: Evidence,
) -> Finding {
  claim result.accounts_for(cents(paydays) + extra.units)
  claim result.keeps_to(whole)

  found = apparent.as_part_of(whole, paydays.map(paid => paid.date))
  if has_stopped(paydays, found.frequency, today, rules) { return :stopped }
  regular = average(paydays.map(paid => paid.amount), found.frequency, found.periods, rules)
  :steady(Average { ..regular, one_time: regular.one_time + extra })
}

// Irregular pay is averaged over every month since it began, counting back from today.
fn by_month(paydays: [Paid], extra: Total, today: Date, rules: Evidence) -> Finding {
  claim result.accounts_for(cents(paydays) + extra.units)
  claim if result is :steady(found) { found.frequency is none }

  if has_stopped(paydays, :monthly, today, rules) { return :stopped }
  in_months = paydays.chunks_by(paid => paid.date.months_until(today))
  proof sum_by_pieces(paydays, in_months, paid => paid.amount.units)
  months: List<Total> = in_months.map(month => month.sum(paid => paid.amount))
  prove every at, month in in_months { months[at].units == cents(month) }
  if months.size < rules.irregular_months { return :too_few_months }
  regular = average(months, none, paydays[0].date.months_until(today) + 1, rules)
  :steady(Average { ..regular, one_time: regular.one_time + extra })
}

fn average(amounts: [Total], frequency: Frequency?, periods: Int, rules: Evidence) -> Average {
  require 2 <= amounts.size <= periods

  // Every cent is either steady or one-time, and the monthly figure, kept up for a year, is never
  // more than the steady money would bring.
  claim result.total + result.one_time == amounts.sum()
  claim result.monthly.units * 12 * periods <= result.total.units * (frequency?.per_year else 12)
  claim result.is_monthly_rate() and result.frequency == frequency

  one_time = windfalls(amounts, rules)
  total = amounts.sum() - one_time
  monthly = total.mul_div((frequency else :monthly).per_year, 12 * periods, :down)
    else panic("a month of pay fits in a Usd")
  Average { frequency, periods, unpaid_periods: periods - amounts.size, total, one_time, monthly }
}

// An amount of more than twice the usual counts as the usual, and the rest is one-time money. But
// large amounts that come often enough to be an income by themselves all count.
fn windfalls(amounts: [Total], rules: Evidence) -> Usd {
  usual = usual_amount(amounts)
  large = amounts.filter(amount => amount > usual * 2)
  if large.size >= rules.min_paydays { 0 } else { large.sum(amount => amount - usual) }
}

// The median, except that the larger of just two can't vouch for itself.
fn usual_amount(amounts: [Total]) -> Total {
  require amounts.size >= 2

  amounts.sorted()[min(amounts.size / 2, amounts.size - 2)]
}

pub spec fn cents(payments: [Paid]) -> Int { payments.sum(paid => paid.amount.units) }

// Each cent of a steady income is either in its total or one-time, and only the total is averaged.
pub spec fn Finding.accounts_for(self, paid: Int) -> Bool {
  if self is :steady(found) {
    found.total.units + found.one_time.units == paid and found.is_monthly_rate()
  } else {
    true
  }
}

// Pay that's known to come twice a month never counts 26 times a year, nor the reverse.
pub spec fn Finding.keeps_to(self, known: Frequency?) -> Bool {
  if self is :steady(found) and found.frequency is some(counted) {
    (if known is some(:semimonthly) { counted.per_year != 26 })
      and (if known is some(:biweekly) { counted.per_year != 24 })
  } else {
    true
  }
}

pub spec fn Average.is_monthly_rate(self) -> Bool {
  per_year = match @frequency {
    some(:weekly) => 52
    some(:biweekly) => 26
    some(:semimonthly) => 24
    some(:monthly) | none => 12
  }

  @periods >= 2 and @monthly.units == @total.units * per_year / (12 * @periods)
}
