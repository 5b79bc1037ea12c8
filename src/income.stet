// Works out steady monthly income from people's papers, and accounts for every payment in them.
import json { Json }
import time { Date }
import ./application { Papers }
import ./bank { Account }
import ./earnings { Payment, as_paid }
import ./jobs { Employment, Job }
import ./joint { Sharers }
import ./marks { Banked }
import ./matching { Credit, Pay, are_among, cents }
import ./money { Amount, Total, Usd }
import ./offers { JudgedOffer, UnmatchedEnding }
import ./other_income
import ./payers
import ./standards { Evidence }
import ./steady { Finding }

// Each payment is either with its source or set aside. A stub with a bonus is split between them.
pub data Income {
  monthly: Total,
  sources: List<Source>,
  offers: List<JudgedOffer> = [],
  unmatched_endings: List<UnmatchedEnding> = [],
  set_aside: List<SetAside>,
  guessed_payers: List<Text> = [],  // Those that were taken for an employer without an exact match.
}

// A report gives the guesses as leads.
pub Income is Json {
  skip guessed_payers
  omits_defaults = true
}

// If `by_stubs_alone` is set, the finding leaves out the payments that have no stub.
pub data Source {
  payer: Text,
  finding: Finding,
  by_stubs_alone: Bool,
  payments: List<Payment>,
  origin: Origin = :deposits([]),
  last_day: Date? = none,  // This is set if the source has ended.
}

pub Source is Json { skip origin, last_day }

// A job's earner is given by position. Any other source has each way that its deposits are shown.
pub type Origin = job(earner: Size, employer: payers.Payer) | deposits(List<Description>)

pub data Description { account_number: Text, payer: payers.Payer, words: List<Text> }

pub type Reason =
  | bonus
  | one_time
  | transfer
  | outside_review
  | unclear_job
  | no_gross_pay
  | someone_elses
  | shared_account

pub data SetAside {
  date: Date,
  payer: Text,
  amount: Amount,
  reason: Reason,
  is_on_stub: Bool = false,  // Then the amount is gross pay, and otherwise it's what was deposited.
  deposited: Total = 0,      // The deposits that are set aside with it.
}

// These let a caller check that every cent is listed. A report has no need of them.
pub SetAside is Json { skip is_on_stub, deposited }

type Ledger {
  today: Date,
  rules: Evidence,
  sources: List<Source> = [],
  set_aside: List<SetAside> = [],
}
  claim every source in @sources { source.is_sound(@today, @rules) }
  claim every source in @sources {
    if steady.frequency_of(as_paid(source.payments), @rules) returns shown {
      source.finding.keeps_to(shown)
    }
  }
  claim every item in @set_aside { item.is_sound(@today, @rules) }

pub fn assess(
  people: [Papers],
  today: Date,
  rules: Evidence,
  sharers: Sharers = Sharers {},
) -> Income {
  claim result.monthly.units == result.sources.sum(source => if source.finding is :steady(average) {
    average.monthly.units
  } else {
    0
  })

  // Each source's figure comes from its own payments, and those are the ones under review.
  claim every source in result.sources { source.is_sound(today, rules) }
  claim every item in result.set_aside { item.is_sound(today, rules) }

  // Pay that all its paydays show to be twice a month never counts 26 times a year, nor the
  // reverse.
  claim every source in result.sources {
    if steady.frequency_of(as_paid(source.payments), rules) returns shown {
      source.finding.keeps_to(shown)
    }
  }

  // Every cent on the statements is listed once, and so is every cent of gross pay on the stubs.
  spec banked = marks.deposits_in(bank.accounts(people))
  spec stubs = jobs.distinct_pays(people)
  claim result.listed(:deposits) == banked.sum(each => each.deposit.amount.units)
  claim result.listed(:stubs) == jobs.gross_of(stubs)

  // A stub and a deposit that look like one payment never both count, unless the stub has its exact
  // deposits already, or the deposit is marked as other income.
  claim every one in result.sources {
    every other in result.sources {
      are_apart(one.payments, other.payments, banked, rules.late_deposit_days)
    }
  }

  // Nor do two stubs and a deposit that looks like both. This leaves out two stubs with one date
  // and one net pay, which only `matching.match_up` claims it of.
  claim every trio: Trio {
    not counts_twice(result.sources, trio, banked, rules.late_deposit_days)
  }

  // Money that's marked is set aside, all of it and nothing else, and so is in no source.
  claim result.listed(:bonuses) == jobs.bonuses_of(stubs)
  claim result.listed(:transfers)
    == banked.sum(each => if each.deposit.transfer { each.deposit.amount.units } else { 0 })
  claim result.listed(:one_time)
    == banked.sum(each => if each.deposit.one_time and not each.deposit.transfer {
      each.deposit.amount.units
    } else {
      0
    })

  accounts = bank.accounts(people)
  deposits = marks.deposits_in(accounts)
  var ledger = Ledger { today, rules }
  ledger.leave_out_marked(deposits)
  prove marks.cents_marked(deposits, :one_time)
    == banked.sum(each => if each.deposit.one_time and not each.deposit.transfer {
      each.deposit.amount.units
    } else {
      0
    })

  not_wages = marks.credits_marked(deposits, :not_wages)
  var maybe_wages = marks.credits_marked(deposits, :unmarked)
  others_pay =
    joint.take_others_pay(people, sharers.papers, edit maybe_wages, rules.late_deposit_days)
  ledger.leave_out_all(others_pay.theirs, :someone_elses)
  ledger.leave_out_all(others_pay.unclear, :unclear_job)

  one_time = marks.possible_bonuses(deposits)
  employment = jobs.find(people, accounts, maybe_wages, rules.late_deposit_days, one_time)
  ledger.add_jobs(employment.jobs)
  ledger.leave_out_all(employment.unclear, :unclear_job)
  spec found = employment
  spec marked = not_wages

  var on_no_job = employment.unrelated + not_wages
  contested = joint.take_contested(accounts, sharers.contested, edit on_no_job, today, rules)
  ledger.leave_out_all(contested, :shared_account)
  ledger.add_other_income(on_no_job, accounts)

  proof never_both(ledger, found, marked, banked, rules.late_deposit_days)
  prove every trio: Trio {
    not counts_twice(ledger.sources, trio, banked, rules.late_deposit_days)
  } by {
    never_all_three(trio, ledger, found, marked, banked, rules.late_deposit_days)
  }

  monthly = ledger.sources.sum(source => source.finding.monthly())
  Income {
    monthly,
    sources: ledger.sources,
    set_aside: ledger.set_aside.sorted_by(item => item.date),
    guessed_payers: employment.guessed.values(),
  }
}

fn Ledger.leave_out_marked(edit self, banked: [Banked]) {
  claim @sources == old @sources
  claim every column: Column {
    @listed(column) == (old self).listed(column) + in_marked(banked, column)
  }

  for at, each in banked {
    invariant every column: Column {
      @listed(column) == (old self).listed(column) + in_marked(banked[..at], column)
    }

    match each.mark() {
      :transfer => @leave_out(each.credit(), :transfer)
      :one_time => @leave_out(each.credit(), :one_time)
      :not_wages | :unmarked => {}
    }
  }
}

fn Ledger.leave_out(edit self, credit: Credit, reason: Reason) {
  proved require reason is not :outside_review

  @set_aside.push(SetAside {
    date: credit.date,
    payer: credit.from,
    amount: credit.amount,
    reason,
    deposited: credit.amount,
  })
}

fn Ledger.leave_out_all(edit self, credits: [Credit], reason: Reason) {
  proved require reason is :unclear_job | :no_gross_pay | :someone_elses | :shared_account

  claim @sources == old @sources
  claim every column: Column {
    @listed(column) == (old self).listed(column) + in_credits(credits, column)
  }

  for credit in credits { @leave_out(credit, reason) }
}

fn without_stub(credit: Credit) -> Payment {
  Payment { date: credit.date, amount: credit.amount, stub_net: none, deposited: credit.amount }
}

fn Ledger.add_other_income(edit self, credits: [Credit], accounts: [Account]) {
  claim every sign: Sign {
    if @shows(sign) { (old self).shows(sign) or credits_show(credits, sign) }
  }

  claim every column: Column {
    @listed(column) == (old self).listed(column) + in_credits(credits, column)
  }

  groups = other_income.group(credits, @today, @rules)
  for at, group in groups {
    invariant every column: Column {
      @listed(column)
        == (old self).listed(column)
          + (if column is :deposits { groups[..at].sum(done => cents(done)) } else { 0 })
    }

    @add_payer(group, accounts)
  }
}

// Adds a payer that's no job, as one source or as two benefits.
fn Ledger.add_payer(edit self, credits: [Credit], accounts: [Account]) {
  claim every sign: Sign {
    if @shows(sign) { (old self).shows(sign) or credits_show(credits, sign) }
  }

  claim every column: Column {
    @listed(column) == (old self).listed(column) + in_credits(credits, column)
  }

  payer = credits[0].from
  days = steady.second_benefit_days(as_paid(without_stubs(@in_review(credits))), @rules)
  first = credits.filter(credit => not days.has(credit.date))
  second = credits.filter(credit => days.has(credit.date))
  @add_source(payer, origin_of(@in_review(first), accounts), without_stubs(first))
  @add_source(payer, origin_of(@in_review(second), accounts), without_stubs(second))
}

fn Ledger.in_review(self, credits: [Credit]) -> List<Credit> {
  credits.filter(credit => steady.is_in_review(credit.date, @today, @rules))
}

fn origin_of(credits: [Credit], accounts: [Account]) -> Origin {
  descriptions = credits.map(credit => Description {
    account_number: accounts[credit.account].number,
    payer: credit.payer,
    words: credit.words,
  })

  :deposits(Set.of(descriptions).keys())
}

fn without_stubs(credits: [Credit]) -> List<Payment> {
  claim every sign: Sign {
    if payments_show(result, sign) { credits_show(credits, sign) }
  }

  claim every column: Column { in_payments(result, column) == in_credits(credits, column) }

  credits.map(without_stub)
}

fn Ledger.add_jobs(edit self, all: [Job]) {
  claim every sign: Sign {
    if @shows(sign) {
      (old self).shows(sign) or any job in all { job_shows(job, sign) }
    }
  }

  claim every column: Column {
    @listed(column) == (old self).listed(column) + in_jobs(all, column)
  }

  for at, job in all {
    invariant every column: Column {
      @listed(column) == (old self).listed(column) + in_jobs(all[..at], column)
    }

    @add_job(job)
  }
}

fn Ledger.add_job(edit self, job: Job) {
  claim every sign: Sign {
    if @shows(sign) { (old self).shows(sign) or job_shows(job, sign) }
  }

  claim every column: Column {
    @listed(column)
      == (old self).listed(column)
        + in_pays(job.pays, column)
        + in_credits(job.without_stub, column)
  }

  payer = job.pays[0].stub.employer
  var payments = without_stubs(job.without_stub)
  for at, pay in job.pays {
    invariant every sign: Sign {
      if payments_show(payments, sign) { job_shows(job, sign) }
    }

    invariant every column: Column {
      @listed(column) + in_payments(payments, column)
        == (old self).listed(column)
          + in_pays(job.pays[..at], column)
          + in_credits(job.without_stub, column)
    }

    if @add_stub(payer, pay) is some(payment) { payments.push(payment) }
  }

  @add_source(payer, :job(job.pays[0].earner, job.pays[0].employer), payments, job.usual_lag())
}

// Sets a stub's bonus aside, and returns its regular pay. A stub that has none isn't a payday, and
// mustn't upset the schedule.
fn Ledger.add_stub(edit self, payer: Str, pay: Pay) -> Payment? {
  claim @sources == old @sources
  claim every sign: Sign {
    if result is some(payment) and payment_shows(payment, sign) { pay_shows(pay, sign) }
  }

  claim every column: Column {
    @listed(column) + (if result is some(payment) { in_payment(payment, column) } else { 0 })
      == (old self).listed(column) + in_pays([pay], column)
  }

  stub = pay.stub
  if stub.bonus > 0 {
    @set_aside.push(SetAside {
      date: stub.date,
      payer,
      amount: stub.bonus,
      reason: :bonus,
      is_on_stub: true,
      deposited: if stub.is_all_bonus() { pay.deposited() } else { 0 },
    })
  } else if stub.gross == 0 {
    @leave_out_all(pay.deposits, :no_gross_pay)
  }

  if stub.is_all_bonus() { return none }
  deposited: Total? = if pay.deposits.is_empty() { none } else { pay.deposited() }
  banked = pay.deposits.map(credit => credit.date).max()
  Payment {
    date: stub.date,
    amount: stub.gross - stub.bonus,
    stub_net: stub.net,
    deposited,
    banked,
  }
}

fn Ledger.add_source(edit self, payer: Str, origin: Origin, all: [Payment], usual_lag: Int = 0) {
  claim every sign: Sign {
    if @shows(sign) { (old self).shows(sign) or payments_show(all, sign) }
  }

  claim every column: Column {
    @listed(column) == (old self).listed(column) + in_payments(all, column)
  }

  var payments = List<Payment>()
  in_order = all.sorted_by(each => each.date)
  for at, payment in in_order {
    invariant every each in payments { all.has(each) }
    invariant every column: Column {
      @listed(column) + in_payments(payments, column)
        == (old self).listed(column) + in_payments(in_order[..at], column)
    }

    if steady.is_in_review(payment.date, @today, @rules) {
      payments.push(payment)
    } else {
      @set_aside.push(SetAside {
        date: payment.date,
        payer,
        amount: payment.amount,
        reason: :outside_review,
        is_on_stub: payment.stub_net is not none,
        deposited: payment.deposited else 0,
      })
    }
  }

  if payments.is_empty() { return }

  (finding, by_stubs_alone) = earnings.measure(payments, usual_lag, @today, @rules)
  @sources.push(Source { payer, finding, by_stubs_alone, payments, origin })
}

// The sums that have to come out the same in the papers and in the income, in cents. The last three
// are of money that's set aside.
pub spec type Column = deposits | stubs | bonuses | transfers | one_time

pub spec fn Income.listed(self, column: Column) -> Int { listed_in(@sources, @set_aside, column) }

spec fn Ledger.listed(self, column: Column) -> Int { listed_in(@sources, @set_aside, column) }

spec fn listed_in(sources: [Source], set_aside: [SetAside], column: Column) -> Int {
  sources.sum(source => in_payments(source.payments, column))
    + set_aside.sum(item => item.listed(column))
}

spec fn in_payment(payment: Payment, column: Column) -> Int {
  match column {
    :deposits => payment.deposited?.units else 0
    :stubs if payment.stub_net is not none => payment.amount.units
    else => 0
  }
}

spec fn SetAside.listed(self, column: Column) -> Int {
  match column {
    :deposits => @deposited.units
    :stubs if @is_on_stub => @amount.units
    :bonuses if @reason is :bonus and @is_on_stub => @amount.units
    :transfers if @reason is :transfer => @deposited.units
    :one_time if @reason is :one_time => @deposited.units
    else => 0
  }
}

spec fn in_payments(payments: [Payment], column: Column) -> Int {
  payments.sum(payment => in_payment(payment, column))
}

spec fn in_credits(credits: [Credit], column: Column) -> Int {
  if column is :deposits { cents(credits) } else { 0 }
}

spec fn in_marked(banked: [Banked], column: Column) -> Int {
  match column {
    :deposits => marks.cents_marked(banked, :transfer) + marks.cents_marked(banked, :one_time)
    :transfers => marks.cents_marked(banked, :transfer)
    :one_time => marks.cents_marked(banked, :one_time)
    :stubs | :bonuses => 0
  }
}

spec fn in_pays(pays: [Pay], column: Column) -> Int {
  match column {
    :deposits => pays.sum(pay => cents(pay.deposits))
    :stubs => jobs.gross_of(pays)
    :bonuses => jobs.bonuses_of(pays)
    :transfers | :one_time => 0
  }
}

spec fn in_jobs(all: [Job], column: Column) -> Int {
  match column {
    :deposits => all.sum(job => job.deposited())
    :stubs => all.sum(job => jobs.gross_of(job.pays))
    :bonuses => all.sum(job => jobs.bonuses_of(job.pays))
    :transfers | :one_time => 0
  }
}

spec fn is_under_review(date: Date, today: Date, rules: Evidence) -> Bool {
  not date > today and date.months_until(today) < rules.review_months
}

pub spec fn Source.is_sound(self, today: Date, rules: Evidence) -> Bool {
  @finding.accounts_for(earnings.counted(@payments, @by_stubs_alone))
    and every payment in @payments { is_under_review(payment.date, today, rules) }
}

pub spec fn SetAside.is_sound(self, today: Date, rules: Evidence) -> Bool {
  (@is_on_stub or @amount == @deposited)
    and (@reason is not :outside_review or not is_under_review(@date, today, rules))
}

// A source could count one payment twice only by having both of these, for the same money.
spec type Sign = unmatched_stub(date: Date, net: Usd) | bare_deposit(date: Date, amount: Usd)

spec fn payment_shows(payment: Payment, sign: Sign) -> Bool {
  match sign {
    :unmatched_stub(date, net) =>
      payment.date == date and payment.stub_net == net and payment.deposited != net
    :bare_deposit(date, amount) =>
      payment.date == date and payment.stub_net is none and payment.amount == amount
  }
}

spec fn payments_show(payments: [Payment], sign: Sign) -> Bool {
  any payment in payments { payment_shows(payment, sign) }
}

spec fn Ledger.shows(self, sign: Sign) -> Bool { sources_show(@sources, sign) }

spec fn sources_show(sources: [Source], sign: Sign) -> Bool {
  any source in sources { payments_show(source.payments, sign) }
}

spec fn credits_show(credits: [Credit], sign: Sign) -> Bool {
  sign is :bare_deposit(date, amount)
    and any credit in credits { credit.date == date and credit.amount == amount }
}

spec fn pay_shows(pay: Pay, sign: Sign) -> Bool {
  sign is :unmatched_stub(date, net)
    and pay.stub.date == date
    and pay.stub.net == net
    and not pay.stub.is_all_bonus()
    and not jobs.is_exact(pay)
}

spec fn job_shows(job: Job, sign: Sign) -> Bool {
  credits_show(job.without_stub, sign) or any pay in job.pays { pay_shows(pay, sign) }
}

spec fn is_other_income(banked: [Banked], date: Date, amount: Usd) -> Bool {
  any each in banked {
    each.deposit.not_wages and each.deposit.date == date and each.deposit.amount == amount
  }
}

spec fn are_apart(stubs: [Payment], deposits: [Payment], banked: [Banked], days_late: Int) -> Bool {
  every stub in stubs {
    every deposit in deposits {
      if could_be_one(stub, deposit, days_late) {
        is_other_income(banked, deposit.date, deposit.amount)
      }
    }
  }
}

spec fn could_be_one(stub: Payment, deposit: Payment, days_late: Int) -> Bool {
  stub.stub_net == deposit.amount
    and stub.deposited != deposit.amount
    and deposit.stub_net is none
    and -2 <= time.days_between(stub.date, deposit.date) <= days_late
}

// Two stubs' net pay and a deposit, each with its date.
spec data Trio { older: Entry, newer: Entry, deposit: Entry }
spec data Entry { date: Date, amount: Usd }

spec fn counts_twice(sources: [Source], trio: Trio, banked: [Banked], days_late: Int) -> Bool {
  Trio { older, newer, deposit } = trio
  older != newer
    and older.amount.units + newer.amount.units == deposit.amount.units
    and 0 <= time.days_between(older.date, newer.date) <= 31
    and -2 <= time.days_between(newer.date, deposit.date) <= days_late
    and sources_show(sources, :unmatched_stub(older.date, older.amount))
    and sources_show(sources, :unmatched_stub(newer.date, newer.amount))
    and sources_show(sources, :bare_deposit(deposit.date, deposit.amount))
    and not is_other_income(banked, deposit.date, deposit.amount)
}

spec fn comes_from(ledger: Ledger, employment: Employment, not_wages: [Credit]) -> Bool {
  every sign: Sign {
    if ledger.shows(sign) {
      credits_show(not_wages, sign)
        or credits_show(employment.unrelated, sign)
        or any job in employment.jobs { job_shows(job, sign) }
    }
  }
}

proof fn never_both(
  ledger: Ledger,
  employment: Employment,
  not_wages: [Credit],
  banked: [Banked],
  days_late: Int,
) {
  require comes_from(ledger, employment, not_wages)
  require every job in employment.jobs {
    every pay in job.pays {
      jobs.is_exact(pay)
        or pay.takes is :nothing
        or employment.has_nothing_like(pay.stub, days_late)
    }
  }

  require every credit in not_wages { is_other_income(banked, credit.date, credit.amount) }

  claim every one in ledger.sources {
    every other in ledger.sources { are_apart(one.payments, other.payments, banked, days_late) }
  }

  prove every one in ledger.sources {
    every stub in one.payments {
      if stub.stub_net is some(net) and stub.deposited != net {
        ledger.shows(:unmatched_stub(stub.date, net))
      }
    }
  }

  prove every one in ledger.sources {
    every deposit in one.payments {
      if deposit.stub_net is none { ledger.shows(:bare_deposit(deposit.date, deposit.amount)) }
    }
  }
}

proof fn never_all_three(
  trio: Trio,
  ledger: Ledger,
  employment: Employment,
  not_wages: [Credit],
  banked: [Banked],
  days_late: Int,
) {
  require comes_from(ledger, employment, not_wages)
  require employment.has_no_two_checks(days_late)
  require every credit in not_wages { is_other_income(banked, credit.date, credit.amount) }

  claim not counts_twice(ledger.sources, trio, banked, days_late)

  prove every job in employment.jobs {
    every pay in job.pays {
      jobs.is_exact(pay) or pay.stub.is_all_bonus() or employment.has_unmatched(pay.stub)
    }
  }

  prove every credit in employment.unrelated { employment.has_loose(credit) }
  prove every job in employment.jobs {
    every credit in job.without_stub { employment.has_loose(credit) }
  }
}
