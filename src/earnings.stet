// Chooses what a source is measured by: which dates, which frequency, and whether its stubs alone.
// These differ only for a job, since it can have both stubs and bare deposits.
import json { Json }
import time { Date }
import ./money { Amount, Total }
import ./schedule { Frequency }
import ./standards { Evidence }
import ./steady { Finding, Paid }

// The amount is the regular gross pay if there's a stub, and otherwise what was deposited.
pub data Payment {
  date: Date,
  amount: Amount,
  stub_net: Amount?,
  deposited: Total?,
  banked: Date? = none,  // The day of a stub's last deposit.
} where stub_net is not none or deposited == amount

pub Payment is Json { skip banked }

// Returns the finding, and whether it goes by the stubs alone. `usual_lag` is the days from a stub
// to its deposit.
pub fn measure(
  payments: [Payment],
  usual_lag: Int,
  today: Date,
  rules: Evidence,
) -> (Finding, Bool) {
  claim result.0.accounts_for(counted(payments, result.1))
  claim result.0.keeps_to(steady.frequency_of(as_paid(payments), rules))

  // A stub has its payday's date and a deposit has the bank's, which can make even pay look uneven.
  as_shown = as_paid(payments)
  is_lagging = steady.is_better_dating(as_shown, as_paid(payments, usual_lag), rules)
  lag = if is_lagging { usual_lag } else { 0 }
  all = as_paid(payments, lag)
  stubs = as_paid(payments.filter(payment => payment.stub_net is not none))
  whole = frequency_of(as_shown, all, rules)

  // Pay isn't overdue while it's on its way to the bank.
  by_all = steady.measure(all, days_before(today, max(lag, 0)), rules, whole)
  by_stubs = steady.measure(stubs, today, rules, whole, steady.one_time_days_of(all, rules))

  // Deposits are net of tax, so averaging them in could punish someone for showing more statements.
  if by_stubs.monthly() > by_all.monthly() { (by_stubs, true) } else { (by_all, false) }
}

// The lag is only an estimate, so it never chooses between twice a month and every two weeks.
fn frequency_of(as_shown: [Paid], less_lag: [Paid], rules: Evidence) -> Frequency? {
  shown = steady.frequency_of(as_shown, rules)
  if shown is some(:biweekly | :semimonthly) { shown } else { steady.frequency_of(less_lag, rules) }
}

// A deposit with no stub is taken to have come `lag` days after its payday. The day that a stub was
// banked moves back as far as the review does, or the lag would be allowed for twice.
pub fn as_paid(payments: [Payment], lag: Int = 0) -> List<Paid> {
  payments.map(each => Paid {
    date: if each.stub_net is none { days_before(each.date, lag) } else { each.date },
    amount: each.amount,
    banked: each.banked.map(date => days_before(date, max(lag, 0))),
  })
}

// A date that would fall off either end of the calendar stays as it is.
fn days_before(date: Date, days: Int) -> Date { date.plus_days(-days) else date }

// The cents that a finding has to account for.
pub spec fn counted(payments: [Payment], by_stubs_alone: Bool) -> Int {
  if by_stubs_alone {
    payments.sum(payment => if payment.stub_net is not none { payment.amount.units } else { 0 })
  } else {
    payments.sum(payment => payment.amount.units)
  }
}
