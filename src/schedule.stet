// Recognizes how often someone is paid, from the dates alone.
import time { Date }

// A period and a slack are in 32nds of a day, in which an average month and its half are whole.
// The slack allows for weekends, holidays and months of different lengths.
const day = 32

pub table Frequency | per_year: Int | period: Int | slack: Int | words: Str {
  weekly            | 52            | 7 * day     | 3 * day    | "every week"
  biweekly          | 26            | 14 * day    | 4 * day    | "every two weeks"
  semimonthly       | 24            | 487         | 7 * day    | "twice a month"
  monthly           | 12            | 974         | 9 * day    | "every month"
}

pub fn Frequency.days(self) -> Int { @period.ceil_div(day) }

// A frequency in a form that can be sorted. It's read and written as the frequency.
pub data Cadence { per_year: Int } where per_year is 12 | 24 | 26 | 52

pub fn Cadence.new(frequency: Frequency) -> Cadence { Cadence { per_year: frequency.per_year } }

pub fn Cadence.frequency(self) -> Frequency {
  Frequency.all.first_where(each => each.per_year == @per_year)
    else panic("each cadence is a frequency's")
}

Cadence is Ordered

pub Cadence is StandIn {
  fn stand_in(self) -> Frequency { @frequency() }
  fn from_stand_in(take frequency: Frequency) -> Cadence? { Cadence(frequency) }
}

fn Frequency.periods_in(self, gap: Int) -> Int { (gap + @period / 2) / @period }

// `periods` counts the paydays from the first to the last, including any that show no pay.
pub data Schedule { frequency: Frequency, periods: Int }

data Fit { schedule: Schedule, spread: Int }

// Returns the schedule that fits the paydays best, or none if they're irregular.
pub fn recognize(paydays: [Date]) -> Schedule? { best_fit(paydays)?.schedule }

// How far the paydays stray from their schedule, if they keep one with none skipped.
pub fn spread_if_unbroken(paydays: [Date]) -> Int? {
  found = try best_fit(paydays)
  if found.schedule.periods == paydays.size { found.spread } else { none }
}

fn best_fit(paydays: [Date]) -> Fit? {
  require paydays.is_sorted()

  if paydays.size < 2 { return none }
  fits = Frequency.all.filter_map(frequency => fit(paydays, frequency))
  fits.min_by(found => found.spread)
}

// An early payday can make pay look twice as frequent, with some of it skipped. So if these paydays
// skip any of their schedule, but are all about a month or two weeks apart, none was skipped.
pub fn Schedule.allowing_early_pay(self, paydays: [Date]) -> Schedule {
  if @periods == paydays.size { return self }
  gaps = List.filled_by(paydays.size - 1, at => time.days_between(paydays[at], paydays[at + 1]))
  if gaps.all(gap => gap is 18..=45) {
    Schedule { frequency: :monthly, periods: paydays.size }
  } else if gaps.all(gap => gap is 9..=20) {
    Schedule { frequency: :biweekly, periods: paydays.size }
  } else {
    self
  }
}

// A few paydays can't tell every two weeks from twice a month. So if they're part of a series that
// has one of those frequencies, and seem to have the other, this counts them at the whole series's.
pub fn Schedule.as_part_of(self, whole: Frequency?, paydays: [Date]) -> Schedule {
  frequency = whole else return self
  if (@frequency, frequency) is not (:biweekly, :semimonthly) | (:semimonthly, :biweekly) {
    return self
  }

  var periods = 1
  for at in 1..paydays.size {
    periods += frequency.periods_in(time.days_between(paydays[at - 1], paydays[at]) * day)
  }

  Schedule { frequency, periods }
}

// Lays the paydays beside evenly spaced ones. The spread is how far the earliest of them is from
// the latest, by that measure. Since drift adds up, it tells 14 days from half a month.
fn fit(paydays: [Date], frequency: Frequency) -> Fit? {
  var periods = 1, skips = 0, drift = 0, earliest = 0, latest = 0
  for at in 1..paydays.size {
    gap = time.days_between(paydays[at - 1], paydays[at]) * day
    steps = frequency.periods_in(gap)
    if steps == 0 { return none }
    if steps > 1 { skips += 1 }
    periods += steps
    drift += gap - steps * frequency.period
    earliest = min(earliest, drift)
    latest = max(latest, drift)
  }

  spread = latest - earliest
  if spread > frequency.slack or skips * 2 > paydays.size - 1 { return none }
  Fit { schedule: Schedule { frequency, periods }, spread }
}
