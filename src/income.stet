// Works out steady monthly income from people's papers, and accounts for every payment in them.
import json { Json }
import time { Date }
import ./application { Papers }
import ./bank { Account }
import ./jobs { Job }
import ./matching { Credit, Pay }
import ./money { Amount, Total }
import ./payers
import ./standards { Evidence }
import ./steady { Finding, Paid }

// Each payment is either with its source or set aside. A stub with a bonus is split between them.
pub data Income {
  monthly: Total,
  sources: List<Source>,
  set_aside: List<SetAside>,
  guessed_payers: List<Text> = [],  // Those that were taken for an employer without an exact match.
}

// A report gives the guesses as leads.
pub Income is Json { skip guessed_payers }

// If `by_stubs_alone` is set, the finding leaves out the payments that have no stub.
pub data Source { payer: Text, finding: Finding, by_stubs_alone: Bool, payments: List<Payment> }

// The amount is the regular gross pay if there's a stub, and otherwise what was deposited.
pub data Payment { date: Date, amount: Amount, stub_net: Amount?, deposited: Total? }

pub type Reason = bonus | one_time | transfer | outside_review | unclear_job | no_gross_pay

pub data SetAside {
  date: Date,
  payer: Text,
  amount: Amount,
  reason: Reason,
  is_on_stub: Bool = false,  // Then the amount is gross pay, and otherwise it's what was deposited.
  deposited: Total = 0,      // The deposits that are set aside with it.
}

// These let a caller check that every cent is listed. A report has no need of them.
pub SetAside is Json { skip is_on_stub, deposited }

type Ledger {
  today: Date,
  rules: Evidence,
  sources: List<Source> = [],
  set_aside: List<SetAside> = [],
}

pub fn assess(people: [Papers], today: Date, rules: Evidence) -> Income {
  accounts = bank.accounts(people)
  var ledger = Ledger { today, rules }
  (maybe_wages, not_wages) = ledger.sort_deposits(accounts)
  employment = jobs.find(people, accounts, maybe_wages, rules.late_deposit_days)
  for job in employment.jobs { ledger.add_job(job) }
  ledger.leave_out_all(employment.unclear, :unclear_job)

  // Two people who are paid by one agency, each into their own account, have two incomes.
  others = employment.unrelated + not_wages
  for _, credits in others.group_by(credit => (credit.payer, accounts[credit.account].holders)) {
    ledger.add_source(credits[0].from, credits.map(without_stub))
  }

  monthly = ledger.sources.sum(source => source.finding.monthly())
  Income {
    monthly,
    sources: ledger.sources,
    set_aside: ledger.set_aside.sorted_by(item => item.date),
    guessed_payers: employment.guessed.values(),
  }
}

// Returns the deposits that may be wages, and those that are other income. It sets the rest aside.
fn Ledger.sort_deposits(edit self, accounts: [Account]) -> (List<Credit>, List<Credit>) {
  var maybe_wages = List<Credit>(), not_wages = List<Credit>()
  for at, account in accounts {
    for deposit in account.deposits() {
      payer = payers.identify(deposit.from)
      credit = Credit {
        date: deposit.date,
        amount: deposit.amount,
        from: deposit.from,
        payer,
        account: at,
      }

      if deposit.transfer {
        @leave_out(credit, :transfer)
      } else if deposit.one_time {
        @leave_out(credit, :one_time)
      } else if deposit.not_wages {
        not_wages.push(credit)
      } else {
        maybe_wages.push(credit)
      }
    }
  }

  (maybe_wages, not_wages)
}

fn Ledger.leave_out(edit self, credit: Credit, reason: Reason) {
  @set_aside.push(SetAside {
    date: credit.date,
    payer: credit.from,
    amount: credit.amount,
    reason,
    deposited: credit.amount,
  })
}

fn Ledger.leave_out_all(edit self, credits: [Credit], reason: Reason) {
  for credit in credits { @leave_out(credit, reason) }
}

fn without_stub(credit: Credit) -> Payment {
  Payment { date: credit.date, amount: credit.amount, stub_net: none, deposited: credit.amount }
}

fn Ledger.add_job(edit self, job: Job) {
  payer = job.pays[0].stub.employer
  var payments = job.without_stub.map(without_stub)
  for pay in job.pays {
    if @add_stub(payer, pay) is some(payment) { payments.push(payment) }
  }

  @add_source(payer, payments)
}

// Sets a stub's bonus aside, and returns its regular pay. A stub that has none isn't a payday, and
// mustn't upset the schedule.
fn Ledger.add_stub(edit self, payer: Str, pay: Pay) -> Payment? {
  stub = pay.stub
  if stub.bonus > 0 {
    @set_aside.push(SetAside {
      date: stub.date,
      payer,
      amount: stub.bonus,
      reason: :bonus,
      is_on_stub: true,
      deposited: if stub.is_all_bonus() { pay.deposited() } else { 0 },
    })
  } else if stub.gross == 0 {
    @leave_out_all(pay.deposits, :no_gross_pay)
  }

  if stub.is_all_bonus() { return none }
  deposited: Total? = if pay.deposits.is_empty() { none } else { pay.deposited() }
  Payment { date: stub.date, amount: stub.gross - stub.bonus, stub_net: stub.net, deposited }
}

fn Ledger.add_source(edit self, payer: Str, all: [Payment]) {
  var payments = List<Payment>()
  for payment in all.sorted_by(each => each.date) {
    if steady.is_in_review(payment.date, @today, @rules) {
      payments.push(payment)
    } else {
      @set_aside.push(SetAside {
        date: payment.date,
        payer,
        amount: payment.amount,
        reason: :outside_review,
        is_on_stub: payment.stub_net is not none,
        deposited: payment.deposited else 0,
      })
    }
  }

  if payments.is_empty() { return }

  (finding, by_stubs_alone) = @measure(payments)
  @sources.push(Source { payer, finding, by_stubs_alone, payments })
}

// Returns the finding, and whether it goes by the stubs alone.
fn Ledger.measure(self, payments: [Payment]) -> (Finding, Bool) {
  // Pay that all its paydays show to be twice a month never counts 26 times a year, nor the
  // reverse.
  spec shown = steady.frequency_of(as_paid(payments), @rules)
  claim if result.0 is :steady(average) and average.frequency is some(counted) {
    (if shown is some(:semimonthly) { counted.per_year != 26 })
      and (if shown is some(:biweekly) { counted.per_year != 24 })
  }

  all = as_paid(payments)
  stubs = as_paid(payments.filter(payment => payment.stub_net is not none))
  whole = steady.frequency_of(all, @rules)
  by_all = steady.measure(all, @today, @rules, whole)
  by_stubs = steady.measure(stubs, @today, @rules, whole, steady.extra_days_of(all, @rules))

  // Deposits are net of tax, so averaging them in could punish someone for showing more statements.
  if by_stubs.monthly() > by_all.monthly() { (by_stubs, true) } else { (by_all, false) }
}

fn as_paid(payments: [Payment]) -> List<Paid> {
  payments.map(each => Paid { date: each.date, amount: each.amount })
}
