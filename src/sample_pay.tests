// Series of paydays, given and generated, for the tests of which paydays count.
import time { Date }
import ./application { Deposit, Papers, Stub }
import ./income { Income }
import ./money { Amount, Usd }
import ./samples { ago, deposit, payday, statement, stub, today }
import ./schedule { Frequency }
import ./standards { Evidence }
import ./steady { Finding, Paid }

// Each payment is how many days ago it came, and its amount.
pub fn finding(payments: [(Int, Usd)], rules: Evidence = Evidence {}) -> Finding {
  steady.measure(payments.map(((days, amount)) => Paid { date: ago(days), amount }), today(), rules)
}

pub fn even_pay(count: Size, days_apart: Int, days_ago: Int = 0) -> List<(Int, Usd)> {
  List.filled_by(count, n => (days_ago + n * days_apart, Usd(1200)))
}

// The frequency of steady pay, and its one-time money.
pub fn reading(payments: [(Int, Usd)], rules: Evidence = Evidence {}) -> (Frequency?, Usd) {
  :steady(found) = finding(payments, rules) else panic("this pay is steady")
  (found.frequency, found.one_time)
}

// Two payments a month, a week apart, with the newest first.
pub fn benefits(count: Size) -> List<Deposit> {
  List.filled_by(count, n => deposit((n / 2) * 30 + (n % 2) * 7, 900, "SSA"))
}

pub type PaydayCount = Int where 3 <= it <= 9
pub type Raise = Int where 0 <= it <= 100

pub type AnyLag = Int where -2 <= it <= 10
pub type DayInSeries = Int where 0 <= it <= 70

pub type Cents = Int where 1 <= it <= 1_000_000

pub fn calendar(frequency: Frequency, start: Int, count: Size) -> List<Date> {
  List.filled_by(count, n => match frequency {
    :weekly | :biweekly => {
      holiday = if (start + n) % 5 == 0 { 1 } else { 0 }
      ago(holiday - n * frequency.days())
    }
    :semimonthly => payday((start + n) / 2, [15, 31][(start + n) % 2])
    :monthly => payday(start + n, 3)
  })
}

pub type Small = Amount where 0.01 <= it < 450
pub type Large = Amount where it > 1950
pub type OddAmount = small(Small) | large(Large)

// `gap` picks two neighboring paydays, and `day` picks a day between them.
pub data Extra { gap: u8, day: u8, amount: OddAmount, has_stub: Bool }

pub fn Extra.on(self, date: Date) -> (Stub, Bool) {
  amount: Amount = match @amount {
    :small(small) => small
    :large(large) => large
  }

  (Stub { ..stub(0, amount, amount), date }, @has_stub)
}

pub fn Extra.between(self, paydays: [Date]) -> (Stub, Bool) {
  gap = Int(@gap) % (paydays.size - 1)
  days = paydays[gap].through(paydays[gap + 1])
  @on(days[1 + Int(@day) % (days.size - 2)])
}

pub type Proof = stubs | deposits | deposits_and_some_stubs

// Each check says whether its stub is one of "some stubs".
pub fn income_from(checks: [(Stub, Bool)], shown: Proof, review: Date) -> Income {
  var papers = Papers { statements: [statement("1", [])] }
  for (check, has_stub) in checks {
    if shown is :stubs or (shown is :deposits_and_some_stubs and has_stub) {
      papers.stubs.push(check)
    }

    if shown is not :stubs {
      papers.statements[0].deposits.push(Deposit {
        date: check.date,
        amount: check.net,
        from: "ADP",
      })
    }
  }

  income.assess([papers], review, Evidence { review_months: 12 })
}
