// Decides whether one payer's payments are a steady income, and what they come to in a month.
import time { Date }
import ./money { Total, Usd }
import ./schedule { Frequency, Schedule }
import ./standards { Evidence }

// `banked` is when a stub's pay reached the bank. It only bears on whether the pay has stopped.
pub data Paid { date: Date, amount: Total, banked: Date? = none }

// Payments never show that a source has `ended`. Only an ending does.
pub type Finding = steady(Average) | too_few_paydays | too_few_months | stopped | ended

// The periods are paydays, or months if the pay has no frequency. `total` leaves out `one_time`.
pub data Average {
  frequency: Frequency?,
  periods: Int,
  unpaid_periods: Int,
  total: Total,
  one_time: Total,
  monthly: Total,
}

pub fn Finding.monthly(self) -> Total {
  if self is :steady(average) { average.monthly } else { 0 }
}

pub fn is_in_review(date: Date, today: Date, rules: Evidence) -> Bool {
  date <= today and date.months_until(today) < rules.review_months
}

// Whether the next in a series is later than the standards allow.
pub fn is_overdue(last: Date, frequency: Frequency, today: Date, rules: Evidence) -> Bool {
  time.days_between(last, today) > frequency.days() + rules.grace_days
}

pub fn has_stopped(paydays: [Paid], frequency: Frequency, today: Date, rules: Evidence) -> Bool {
  paydays.all(
    paid => is_overdue(max(paid.date, paid.banked else paid.date), frequency, today, rules)
  )
}

// Takes the payments in any order. Those of one day make one payday. If they're only some of a
// payer's, `whole` and `one_time_days` come from `frequency_of` and `one_time_days_of` them all.
pub fn measure(
  payments: [Paid],
  today: Date,
  rules: Evidence,
  whole: Frequency? = none,
  one_time_days: [Date] = [],
) -> Finding {
  claim result.accounts_for(cents(payments))
  claim result.keeps_to(whole)

  all = by_day(payments)
  paydays = without_one_time(all, rules, one_time_days)
  if paydays.size < rules.min_paydays { return :too_few_paydays }

  // The odd paydays are out already. Looking for them again could take out more than two.
  match scheduled_pay(paydays, [:as_they_are, :without_off_cycle], rules) {
    some(pay) => on_schedule(pay, whole, sum_of(all) - sum_of(pay.paydays), today, rules)
    none => by_month(paydays, sum_of(all) - sum_of(paydays), today, rules)
  }
}

// How often these payments come, even if they've stopped. It doesn't allow for early pay, which is
// only a guess. If all the paydays but the strays fit twice a month or every two weeks, that stands
// even if some are odd, so that no part of them counts as the other.
pub fn frequency_of(payments: [Paid], rules: Evidence) -> Frequency? {
  spec shown = schedule_as_dated(without_strays(by_day(payments), rules))?.frequency
  claim if shown == :semimonthly { result == :semimonthly }
  claim if shown == :biweekly { result == :biweekly }

  paydays = without_strays(by_day(payments), rules)
  apparent = schedule_as_dated(paydays)?.frequency
  if apparent is some(:biweekly | :semimonthly) { return apparent }
  pay = try scheduled_pay(paydays, [:without_odd, :as_they_are, :without_off_cycle], rules)
  schedule_as_dated(pay.paydays)?.frequency
}

// The days of odd, one-time payments, which a few of these payments couldn't tell from paydays.
// Unless it's a stray, it leaves out one that keeps the schedule, since gross pay can look odd
// among net deposits.
pub fn one_time_days_of(payments: [Paid], rules: Evidence) -> List<Date> {
  found = find_one_time(by_day(payments), rules)
  var one_time = found.strays
  if found.without_odd is some(pay) {
    one_time += pay.left_out.filter(
      paid => obscures(by_day([paid] + copy pay.paydays), pay.schedule.frequency)
    )
  }

  one_time.map(paid => paid.date)
}

// Compares two ways of dating the same payments. The second is better only if it keeps an unbroken
// schedule, and never by making two paydays into one.
pub fn is_better_dating(given: [Paid], moved: [Paid], rules: Evidence) -> Bool {
  (before, after) = (by_day(given), by_day(moved))
  spread = spread_of(after, rules) else return false
  if after.size != before.size { return after.size > before.size }
  spread < (spread_of(before, rules) else return true)
}

fn spread_of(paydays: [Paid], rules: Evidence) -> Int? {
  schedule.spread_if_unbroken(without_one_time(paydays, rules).map(paid => paid.date))
}

// One agency may pay a couple two monthly benefits, which keep no schedule together. This returns
// the paydays of the later one, or no days if the payments are one income.
pub fn second_benefit_days(payments: [Paid], rules: Evidence) -> List<Date> {
  paydays = by_day(payments)
  if spread_of(paydays, rules) is not none { return [] }
  second = second_benefit(paydays, rules)
    else second_benefit(without_strays(paydays, rules), rules)
    else return []
  second.map(paid => paid.date)
}

fn second_benefit(paydays: [Paid], rules: Evidence) -> List<Paid>? {
  var dealt = [List<Paid>(), List<Paid>()]
  for at, paid in paydays { dealt[at % 2].push(paid) }
  if dealt.all(set => is_monthly_benefit(set, rules)) { dealt[1] } else { none }
}

fn is_monthly_benefit(paydays: [Paid], rules: Evidence) -> Bool {
  paydays.size >= fewest_to_keep(rules)
    and schedule_as_dated(paydays) == Schedule { frequency: :monthly, periods: paydays.size }
}

fn by_day(payments: [Paid]) -> List<Paid> {
  claim cents(result) == cents(payments)

  in_order = payments.sorted_by(paid => paid.date)
  days = in_order.chunks_by(paid => paid.date)
  proof sum_by_pieces(in_order, days, paid => paid.amount.units)
  paydays = days.map(day => Paid {
    date: day[0].date,
    amount: day.sum(paid => paid.amount),
    banked: day.filter_map(paid => paid.banked).max(),
  })

  prove every at, day in days { paydays[at].amount.units == cents(day) }
  prove cents(paydays) == days.sum(day => cents(day))
  paydays
}

fn sum_of(paydays: [Paid]) -> Total { paydays.sum(paid => paid.amount) }

fn schedule_as_dated(paydays: [Paid]) -> Schedule? {
  schedule.recognize(paydays.map(paid => paid.date))
}

// This is for paydays whose odd ones are left out, since those can pass for early ones.
fn schedule_allowing_early_pay(paydays: [Paid]) -> Schedule? {
  dates = paydays.map(paid => paid.date)
  (try schedule.recognize(dates)).allowing_early_pay(dates)
}

// Any two dates may fit a schedule by chance, so at least three have to remain.
fn fewest_to_keep(rules: Evidence) -> Int { max(rules.min_paydays, 3) }

// The ways to find paydays that keep a schedule. Every caller tries them in this order, and differs
// only in which it tries. The last two are just for finding strays, which takes no more than
// knowing when the pay had stopped.
type Reading =
  | without_odd        // One or two odd paydays hide the others' schedule, which is unbroken.
  | as_they_are        // All of the paydays keep a schedule, though they may skip some of it.
  | without_off_cycle  // One check of any size upsets pay that's otherwise even and unbroken.
  | without_one_odd    // One odd payday upsets the others' schedule, and they may skip some of it.
  | as_two_benefits    // The paydays take turns, in two unbroken monthly schedules.

// The paydays that keep a schedule, and the one or two that were left out to find it.
data ScheduledPay { paydays: List<Paid>, schedule: Schedule, left_out: List<Paid> = [] }

// Goes by the first of these readings that fits.
fn scheduled_pay(paydays: [Paid], readings: [Reading], rules: Evidence) -> ScheduledPay? {
  for reading in readings {
    found = match reading {
      :without_odd => read_without_odd(paydays, rules)
      :as_they_are => read_as_they_are(paydays)
      :without_off_cycle => read_without_off_cycle(paydays, rules)
      :without_one_odd => read_without_one_odd(paydays)
      :as_two_benefits => read_as_two_benefits(paydays, rules)
    }

    if found is not none { return found }
  }

  none
}

fn read_without_odd(paydays: [Paid], rules: Evidence) -> ScheduledPay? {
  (even, odd) = split_by_size(paydays)
  if odd.size is not 1..=2 or even.size < fewest_to_keep(rules) { return none }
  found = try schedule_allowing_early_pay(even)
  if found.periods != even.size or not obscures(paydays, found.frequency) { return none }
  ScheduledPay { paydays: even, schedule: found, left_out: odd }
}

fn read_as_they_are(paydays: [Paid]) -> ScheduledPay? {
  found = try schedule_allowing_early_pay(paydays)
  ScheduledPay { paydays, schedule: found }
}

// The check needn't be of an odd size, so it's taken to be the one that's furthest from the usual.
fn read_without_off_cycle(paydays: [Paid], rules: Evidence) -> ScheduledPay? {
  if paydays.size <= fewest_to_keep(rules) { return none }
  usual = usual_amount(paydays.map(paid => paid.amount))
  at = try paydays.find_max_by(paid => (paid.amount - usual).abs())
  rest = paydays[..at] + paydays[at + 1..]
  found = try schedule_as_dated(rest)
  is_even = rest.all(paid => not is_odd(paid.amount, usual))
  if not is_even or found.periods != rest.size or paydays[at].amount == usual { return none }
  ScheduledPay { paydays: rest, schedule: found, left_out: [paydays[at]] }
}

fn read_without_one_odd(paydays: [Paid]) -> ScheduledPay? {
  (even, odd) = split_by_size(paydays)
  if odd.size != 1 or even.size < 3 { return none }
  found = try schedule_allowing_early_pay(even)
  ScheduledPay { paydays: even, schedule: found, left_out: odd }
}

fn read_as_two_benefits(paydays: [Paid], rules: Evidence) -> ScheduledPay? {
  if second_benefit(paydays, rules) is none { return none }
  ScheduledPay { paydays, schedule: Schedule { frequency: :monthly, periods: paydays.size } }
}

// The paydays of a usual size.
pub fn even_paydays(payments: [Paid]) -> List<Paid> { split_by_size(by_day(payments)).0 }

// Returns the paydays of a usual size, and the odd ones.
fn split_by_size(paydays: [Paid]) -> (List<Paid>, List<Paid>) {
  if paydays.size < 2 { return (paydays, []) }
  usual = usual_amount(paydays.map(paid => paid.amount))
  (
    paydays.filter(paid => not is_odd(paid.amount, usual)),
    paydays.filter(paid => is_odd(paid.amount, usual)),
  )
}

// Under half of the usual, or over one and a half times it.
fn is_odd(amount: Total, usual: Total) -> Bool { (amount - usual).abs() * 2 > usual }

// Whether these paydays fit no schedule, or one that's at least twice as frequent as the real one.
fn obscures(paydays: [Paid], real: Frequency) -> Bool {
  apparent = schedule_as_dated(paydays) else return true
  apparent.frequency.per_year >= 2 * real.per_year
}

// The paydays that are one-time money in full: the strays, and any that `without_odd` leaves out.
data OneTime { strays: List<Paid>, without_odd: ScheduledPay? }

fn OneTime.has(self, paid: Paid) -> Bool {
  @strays.has(paid) or (@without_odd is some(pay) and pay.left_out.has(paid))
}

// The paydays on `known_days` are one-time money already.
fn find_one_time(paydays: [Paid], rules: Evidence, known_days: [Date] = []) -> OneTime {
  rest = paydays.filter(paid => not known_days.has(paid.date))
  strays = strays_in(rest, rules)

  // Odd paydays are judged among all the paydays first. But strays and known days can make too
  // many odd ones there, so they're then judged without those.
  without_odd = read_without_odd(paydays, rules)
    else read_without_odd(rest.filter(paid => not strays.has(paid)), rules)
  OneTime { strays, without_odd }
}

fn without_one_time(paydays: [Paid], rules: Evidence, known_days: [Date] = []) -> List<Paid> {
  one_time = find_one_time(paydays, rules, known_days)
  paydays.filter(paid => not one_time.has(paid) and not known_days.has(paid.date))
}

fn without_strays(paydays: [Paid], rules: Evidence) -> List<Paid> {
  strays = strays_in(paydays, rules)
  paydays.filter(paid => not strays.has(paid))
}

// Strays are one or two odd paydays that come so long before or after scheduled pay that it would
// have stopped in between.
fn strays_in(paydays: [Paid], rules: Evidence) -> List<Paid> {
  if paydays.size <= 3 { return [] }
  usual = usual_amount(paydays.map(paid => paid.amount))

  // Two are tried before one, or the second could stay among the others, where its gap would pass
  // for skipped paydays. Between choices of as many strays, the earliest only breaks the tie.
  for count in [2, 1] {
    for before in reverse 0..=count {
      end = paydays.size - (count - before)
      (early, others, late) = (paydays[..before], paydays[before..end], paydays[end..])
      strays = early + late
      if strays.all(paid => is_odd(paid.amount, usual))
          and are_cut_off(early, others, late, rules) {
        return strays
      }
    }
  }

  []
}

// Whether the others keep a schedule, by which pay stops after `early` and again before `late`.
fn are_cut_off(early: [Paid], others: [Paid], late: [Paid], rules: Evidence) -> Bool {
  if others.size < 3 { return false }
  pay = scheduled_pay(others, Reading.all, rules) else return false

  // One payment must never restart pay, but two are strays only if all the others keep to it.
  if early.size + late.size == 2 and not pay.left_out.is_empty() { return false }
  frequency = pay.schedule.frequency
  has_stopped(early, frequency, others[0].date, rules)
    and late.all(paid => has_stopped(pay.paydays, frequency, paid.date, rules))
}

// `one_time` is the money on the days that were left out, here and in `by_month`.
fn on_schedule(
  pay: ScheduledPay,
  whole: Frequency?,
  one_time: Total,
  today: Date,
  rules: Evidence,
) -> Finding {
  claim result.accounts_for(cents(pay.paydays) + one_time.units)
  claim result.keeps_to(whole)

  paydays = pay.paydays
  found = pay.schedule.as_part_of(whole, paydays.map(paid => paid.date))
  if has_stopped(paydays, found.frequency, today, rules) { return :stopped }
  regular = average(paydays.map(paid => paid.amount), found.frequency, found.periods, rules)
  :steady(Average { ..regular, one_time: regular.one_time + one_time })
}

// Irregular pay is averaged over every month since it began, counting back from today.
fn by_month(paydays: [Paid], one_time: Total, today: Date, rules: Evidence) -> Finding {
  claim result.accounts_for(cents(paydays) + one_time.units)
  claim if result is :steady(found) { found.frequency is none }

  if has_stopped(paydays, :monthly, today, rules) { return :stopped }
  in_months = paydays.chunks_by(paid => paid.date.months_until(today))
  proof sum_by_pieces(paydays, in_months, paid => paid.amount.units)
  months: List<Total> = in_months.map(month => month.sum(paid => paid.amount))
  prove every at, month in in_months { months[at].units == cents(month) }
  if months.size < rules.irregular_months { return :too_few_months }
  regular = average(months, none, paydays[0].date.months_until(today) + 1, rules)
  :steady(Average { ..regular, one_time: regular.one_time + one_time })
}

fn average(amounts: [Total], frequency: Frequency?, periods: Int, rules: Evidence) -> Average {
  require 2 <= amounts.size <= periods

  // Every cent is either steady or one-time, and the monthly figure, kept up for a year, is never
  // more than the steady money would bring.
  claim result.total + result.one_time == amounts.sum()
  claim result.monthly.units * 12 * periods <= result.total.units * (frequency?.per_year else 12)
  claim result.is_monthly_rate() and result.frequency == frequency

  one_time = windfalls(amounts, rules)
  total = amounts.sum() - one_time
  monthly = total.mul_div((frequency else :monthly).per_year, 12 * periods, :down)
    else panic("a month of pay fits in a Usd")
  Average { frequency, periods, unpaid_periods: periods - amounts.size, total, one_time, monthly }
}

// An amount of more than twice the usual counts as the usual, and the rest is one-time money. But
// large amounts that come often enough to be an income by themselves all count.
fn windfalls(amounts: [Total], rules: Evidence) -> Usd {
  usual = usual_amount(amounts)
  large = amounts.filter(amount => amount > usual * 2)
  if large.size >= rules.min_paydays { 0 } else { large.sum(amount => amount - usual) }
}

// The median, except that the larger of just two can't vouch for itself.
fn usual_amount(amounts: [Total]) -> Total {
  require amounts.size >= 2

  amounts.sorted()[min(amounts.size / 2, amounts.size - 2)]
}

pub spec fn cents(payments: [Paid]) -> Int { payments.sum(paid => paid.amount.units) }

// Each cent of a steady income is either in its total or one-time, and only the total is averaged.
pub spec fn Finding.accounts_for(self, paid: Int) -> Bool {
  if self is :steady(found) {
    found.total.units + found.one_time.units == paid and found.is_monthly_rate()
  } else {
    true
  }
}

// Pay that's known to come twice a month never counts 26 times a year, nor the reverse.
pub spec fn Finding.keeps_to(self, known: Frequency?) -> Bool {
  if self is :steady(found) and found.frequency is some(counted) {
    (if known is some(:semimonthly) { counted.per_year != 26 })
      and (if known is some(:biweekly) { counted.per_year != 24 })
  } else {
    true
  }
}

pub spec fn Average.is_monthly_rate(self) -> Bool {
  per_year = match @frequency {
    some(:weekly) => 52
    some(:biweekly) => 26
    some(:semimonthly) => 24
    some(:monthly) | none => 12
  }

  @periods >= 2 and @monthly.units == @total.units * per_year / (12 * @periods)
}
