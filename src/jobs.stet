// Gathers stubs into jobs, and finds the other deposits that come from those jobs. Without this,
// a month of stubs and half a year of statements would look like two incomes.
import time { Date }
import ./application { Papers, Stub }
import ./bank { Account }
import ./matching { Credit, Pay, are_among, cents }
import ./money { Usd }
import ./payers { Payer }
import ./standards { LateDays }

// One person's work for one employer.
pub type Job {
  pub readonly pays: List<Pay>,
  pub readonly without_stub: List<Credit> = [],
  unmatched: List<Size>,  // The positions of the pays that may take an inexact deposit.
  known_as: Set<Payer>,   // What the bank calls the employer.
  accounts: Set<Size>,    // The earner's own, and any others that this pay was found in.
} where pays.size > 0

// An unclear deposit could come from either of two jobs. An unrelated one comes from none.
pub data Employment {
  jobs: List<Job>,
  unclear: List<Credit> = [],
  unrelated: List<Credit> = [],
  guessed: Map<Payer, Text> = Map(),  // Each payer that a guess took, as it was first spelled.
}

// The deposits that are marked `one_time` aren't placed. They only show which bonuses were banked.
pub fn find(
  people: [Papers],
  accounts: [Account],
  take credits: List<Credit>,
  days_late: LateDays,
  one_time: [Credit] = [],
) -> Employment {
  // Every cent that was deposited ends up in one place, and so does every stub.
  claim result.deposited() == cents(old credits)
  claim result.jobs.sum(job => gross_of(job.pays)) == gross_of(distinct_pays(people))
  claim result.jobs.sum(job => bonuses_of(job.pays)) == bonuses_of(distinct_pays(people))

  // No stub that lacks its exact deposits is left beside a deposit that looks like its pay,
  // unless it's a bonus whose own deposit is marked.
  claim every job in result.jobs {
    every pay in job.pays {
      is_exact(pay) or pay.takes is :nothing or result.has_nothing_like(pay.stub, days_late)
    }
  }

  // Nor are two such stubs left beside a deposit that looks like both.
  claim result.has_no_two_checks(days_late)

  var pays = distinct_pays(people)
  credits.sort_by(credit => credit.date)
  matching.match_up(edit pays, edit credits, days_late, one_time)

  var found = Employment { jobs: gather(pays, accounts) }

  // These steps make the proof much quicker.
  prove gross_of(pays) == gross_of(distinct_pays(people))
  prove bonuses_of(pays) == bonuses_of(distinct_pays(people))
  prove found.deposited() + cents(credits) == cents(old credits)
  spec left = Leftovers { credits, pays, days_late }
  prove every pay in pays { is_exact(pay) or is_open(pay, left) }
  prove every pay in pays {
    if pay.deposits.is_empty() { is_open(pay, left) }
  }

  prove found.is_settled(left)
  found.place_all(credits, :by_date)
  prove found.is_settled(left)
  found.guess_pay()
  prove found.is_settled(left)
  found.free_paychecks()
  proof leaves_nothing_alike(found, left)
  proof leaves_no_two_checks(found, left)
  found
}

fn gather(pays: [Pay], accounts: [Account]) -> List<Job> {
  claim result.sum(job => job.deposited()) == pays.sum(pay => cents(pay.deposits))
  claim result.sum(job => gross_of(job.pays)) == gross_of(pays)
  claim result.sum(job => bonuses_of(job.pays)) == bonuses_of(pays)
  claim every job in result {
    job.is_new() and every pay in job.pays { pays.has(pay) }
  }

  groups = pays.group_by(pay => (pay.earner, pay.employer))
  proof sum_by_groups(pays, pay => (pay.earner, pay.employer), groups, pay => cents(pay.deposits))
  proof sum_by_groups(pays, pay => (pay.earner, pay.employer), groups, pay => pay.stub.gross.units)
  proof sum_by_groups(pays, pay => (pay.earner, pay.employer), groups, pay => pay.stub.bonus.units)
  groups.map((_, group) => Job.new(group, accounts))
}

// A stub that one person hands in twice counts once, with the larger bonus if the copies differ.
pub fn distinct_pays(people: [Papers]) -> List<Pay> {
  // No stub is made up, none is there twice, and none is lost or loses its bonus.
  claim every pay in result { is_handed_in(pay, people) }
  claim every i, one in result {
    every j, other in result { i == j or not is_same_check(one, other) }
  }

  claim every earner, papers in people {
    every stub in papers.stubs {
      any pay in result { stands_for(pay, earner, stub) }
    }
  }

  claim matching.are_in_order(result)

  all = all_pays(people)
  var found = Map<Check, Pay>()
  for at, pay in all {
    invariant every check, kept in found { check == check_of(kept) and is_handed_in(kept, people) }
    invariant every done in all[..at] {
      found.get(check_of(done)) is some(kept) and kept.stub.bonus >= done.stub.bonus
    }

    edit kept = found.get_or_insert(check_of(pay), pay)
    if pay.stub.bonus > kept.stub.bonus { kept = pay }
  }

  found.values().sorted_by(check_of)
}

// What two copies of a stub have in common.
type Check = (Date, Usd, Usd, Payer, Size)

fn check_of(pay: Pay) -> Check {
  (pay.stub.date, pay.stub.gross, pay.stub.net, pay.employer, pay.earner)
}

fn all_pays(people: [Papers]) -> List<Pay> {
  claim every pay in result { is_handed_in(pay, people) }
  claim every earner, papers in people {
    every stub in papers.stubs {
      any pay in result { stands_for(pay, earner, stub) }
    }
  }

  var pays = List<Pay>()
  for earner, papers in people {
    invariant every who in 0..earner {
      every stub in people[who].stubs {
        any pay in pays { stands_for(pay, who, stub) }
      }
    }

    pays += papers.stubs.sorted()
      .map(stub => Pay { stub, earner, employer: payers.identify(stub.employer) })
  }

  pays
}

fn Job.new(pays: [Pay], accounts: [Account]) -> Job {
  claim result.pays == pays and result.is_new()

  var job = Job { pays, unmatched: [], known_as: Set(), accounts: Set() }
  for at, account in accounts {
    if account.holders.has(pays[0].earner) { job.accounts.add(at) }
  }

  for at, pay in pays {
    if pay.deposits.is_empty() and pay.takes is :any_deposit { job.unmatched.push(at) }
    for credit in pay.deposits {
      job.known_as.add(credit.payer)
      job.accounts.add(credit.account)
    }
  }

  job
}

// The median of the days from a stub to its deposit.
pub fn Job.usual_lag(self) -> Int {
  deposited = @pays.filter(pay => not pay.deposits.is_empty() and not pay.stub.is_all_bonus())
  if deposited.is_empty() { return 0 }
  lags = deposited.map(pay => pay.days_until(pay.deposits[0]))
  lags.sorted()[lags.size / 2]
}

fn Job.could_have_paid(self, credit: Credit) -> Bool {
  @accounts.has(credit.account)
    and (@known_as.has(credit.payer) or payers.mentions(credit.words, @pays[0].employer))
}

// The employer's deposit on a stub's payday is that stub's pay, even if a figure was mistyped. But
// once every deposit is placed, each job's paychecks are known, and its bonuses leave those alone.
type Placing = by_date | sparing(paychecks_by_job: List<Set<Usd>>)

fn Placing.puts_on(self, job: Size, pay: Pay, credit: Credit) -> Bool {
  pay.is_near(credit, matching.usual_days_late) and match self {
    :by_date => true
    :sparing(paychecks) => not is_other_paycheck(credit, pay.stub, paychecks[job])
  }
}

// A deposit that's just larger than a bonus may include it, unless the job pays that amount anyway.
fn is_other_paycheck(credit: Credit, stub: Stub, paychecks: Set<Usd>) -> Bool {
  stub.is_all_bonus() and credit.amount > max(stub.gross, stub.net) and paychecks.has(credit.amount)
}

fn Employment.place_all(edit self, credits: [Credit], placing: Placing) {
  claim @deposited() == (old self).deposited() + cents(credits)
  claim same_stubs(@jobs, old @jobs)
  claim every left: Leftovers {
    if (old self).is_settled(left) and are_among(credits, left.credits) { @is_settled(left) }
  }

  for at, credit in credits {
    invariant @deposited() == (old self).deposited() + cents(credits[..at])

    @place(credit, placing)
  }
}

// Places a deposit that matched no stub exactly.
fn Employment.place(edit self, credit: Credit, placing: Placing) {
  claim @deposited() == (old self).deposited() + credit.amount.units
  claim same_stubs(@jobs, old @jobs)
  claim every left: Leftovers {
    if (old self).is_settled(left) and left.credits.has(credit) { @is_settled(left) }
  }

  var candidates = List<Size>()
  for at, edit job in @jobs {
    if not job.could_have_paid(credit) { continue }
    if job.unmatched.first_where(n => placing.puts_on(at, job.pays[n], credit)) is some(n) {
      return job.pays[n].deposits.push(credit)
    }

    candidates.push(at)
  }

  match candidates {
    [] => @unrelated.push(credit)
    [at] => @jobs[at].without_stub.push(credit)
    else => @unclear.push(credit)
  }
}

fn Employment.guess_pay(edit self) {
  claim @deposited() == (old self).deposited()
  claim same_stubs(@jobs, old @jobs)
  claim every left: Leftovers {
    if (old self).is_settled(left) { @is_settled(left) }
  }

  for at in 0..@jobs.size {
    for credit in @jobs[at].guess_pay(edit @unrelated) {
      if not @guessed.has(credit.payer) { @guessed[credit.payer] = credit.from }
    }
  }

  if not @guessed.is_empty() { @place_again() }
}

// If none of a job's stubs matches to the cent, its pay may show in part, under a name that we
// don't know. Counting it twice is the worse mistake, so each stub takes what could be its pay.
// Returns the deposits that were taken.
fn Job.guess_pay(edit self, edit unrelated: List<Credit>) -> List<Credit> {
  claim @deposited() + cents(unrelated) == (old self).deposited() + cents(old unrelated)
  claim stubs_of(@pays) == stubs_of(old @pays)
  claim every left: Leftovers {
    if (old self).is_settled(left) and are_among(old unrelated, left.credits) {
      @is_settled(left) and are_among(unrelated, left.credits)
    }
  }

  if @pays.any(pay => pay.matches_to_the_cent()) { return [] }
  var taken = List<Credit>()
  for at in 0..@pays.size {
    invariant @deposited() + cents(unrelated) == (old self).deposited() + cents(old unrelated)
    invariant every left: Leftovers {
      if (old self).is_settled(left) and are_among(old unrelated, left.credits) {
        @is_settled(left)
          and are_among(unrelated, left.credits)
          and every pay in @pays { is_open(pay, left) }
      }
    }

    if @pays[at].takes is not :any_deposit { continue }

    // With no match, the job's accounts are just the earner's own.
    likely = matching.take_likely(@pays[at], edit unrelated, @accounts)
    @pays[at].deposits.extend(likely)
    taken += likely
  }

  @known_as.extend(taken.map(credit => credit.payer))
  taken
}

// Once an employer has a new name, any deposit that's on no stub may belong somewhere else.
fn Employment.place_again(edit self) {
  claim @deposited() == (old self).deposited()
  claim same_stubs(@jobs, old @jobs)
  claim every left: Leftovers {
    if (old self).is_settled(left) { @is_settled(left) }
  }

  var loose = List<Credit>()
  for at in 0..@jobs.size {
    invariant @deposited() + cents(loose) == (old self).deposited()
    invariant every left: Leftovers {
      if (old self).is_settled(left) { @is_settled(left) and are_among(loose, left.credits) }
    }

    loose += replace(edit @jobs[at].without_stub, [])
  }

  loose += replace(edit @unclear, [])
  loose += replace(edit @unrelated, [])
  @place_all(loose, :by_date)
}

// A bonus with no deposit of its own would otherwise hide a payday, by taking that day's paycheck.
fn Employment.free_paychecks(edit self) {
  claim @deposited() == (old self).deposited()
  claim same_stubs(@jobs, old @jobs)
  claim every left: Leftovers {
    if (old self).is_settled(left) { @is_settled(left) }
  }

  paychecks = @jobs.map(job => job.paychecks())
  var freed = List<Credit>()
  for at in 0..@jobs.size {
    invariant every left: Leftovers {
      if (old self).is_settled(left) { @is_settled(left) and are_among(freed, left.credits) }
    }

    freed += @jobs[at].take_back_paychecks(paychecks[at])
  }

  @place_all(freed, :sparing(paychecks))
}

// The amounts of its deposits that no bonus stub took.
fn Job.paychecks(self) -> Set<Usd> {
  on_stubs = @pays.filter(pay => not pay.stub.is_all_bonus()).flat_map(pay => pay.deposits)
  Set.of((on_stubs + @without_stub).map(credit => credit.amount))
}

fn Job.take_back_paychecks(edit self, paychecks: Set<Usd>) -> List<Credit> {
  claim @deposited() + cents(result) == (old self).deposited()
  claim stubs_of(@pays) == stubs_of(old @pays)
  claim every left: Leftovers {
    if (old self).is_settled(left) { @is_settled(left) and are_among(result, left.credits) }
  }

  var freed = List<Credit>()
  for edit pay in @pays {
    freed += pay.deposits.filter(credit => is_other_paycheck(credit, pay.stub, paychecks))
    pay.deposits = pay.deposits.filter(credit => not is_other_paycheck(credit, pay.stub, paychecks))
  }

  freed
}

pub spec fn Job.deposited(self) -> Int {
  @pays.sum(pay => cents(pay.deposits)) + cents(@without_stub)
}

pub spec fn Employment.deposited(self) -> Int {
  @jobs.sum(job => job.deposited()) + cents(@unclear) + cents(@unrelated)
}

spec fn stubs_of(pays: [Pay]) -> [Stub] { pays.map(pay => pay.stub) }

pub spec fn gross_of(pays: [Pay]) -> Int { pays.sum(pay => pay.stub.gross.units) }

pub spec fn bonuses_of(pays: [Pay]) -> Int { pays.sum(pay => pay.stub.bonus.units) }

spec fn same_stubs(a: [Job], b: [Job]) -> Bool {
  a.size == b.size and every i in 0..a.size { stubs_of(a[i].pays) == stubs_of(b[i].pays) }
}

spec fn is_handed_in(pay: Pay, people: [Papers]) -> Bool {
  pay.earner < people.size
    and people[pay.earner].stubs.has(pay.stub)
    and pay.employer == payers.identify(pay.stub.employer)
    and pay.deposits.is_empty()
}

spec fn is_same_check(a: Pay, b: Pay) -> Bool {
  a.earner == b.earner and a.employer == b.employer and has_same_figures(a.stub, b.stub)
}

spec fn has_same_figures(a: Stub, b: Stub) -> Bool {
  a.date == b.date and a.gross == b.gross and a.net == b.net
}

spec fn stands_for(pay: Pay, earner: Int, stub: Stub) -> Bool {
  pay.earner == earner
    and pay.employer == payers.identify(stub.employer)
    and has_same_figures(pay.stub, stub)
    and pay.stub.bonus >= stub.bonus
}

pub spec fn is_exact(pay: Pay) -> Bool {
  not pay.deposits.is_empty() and cents(pay.deposits) == pay.stub.net.units
}

pub spec fn is_not_in(credits: [Credit], stub: Stub, days_late: Int) -> Bool {
  every credit in credits { not matching.looks_like(credit, stub, days_late) }
}

pub spec fn Employment.has_nothing_like(self, stub: Stub, days_late: Int) -> Bool {
  is_not_in(@unclear, stub, days_late)
    and is_not_in(@unrelated, stub, days_late)
    and every job in @jobs { is_not_in(job.without_stub, stub, days_late) }
}

pub spec fn Employment.has_unmatched(self, stub: Stub) -> Bool {
  any job in @jobs {
    any pay in job.pays {
      pay.stub == stub and not is_exact(pay) and pay.takes is not :nothing
    }
  }
}

pub spec fn Employment.has_loose(self, credit: Credit) -> Bool {
  @unclear.has(credit)
    or @unrelated.has(credit)
    or any job in @jobs { job.without_stub.has(credit) }
}

pub spec fn Employment.has_no_two_checks(self, days_late: Int) -> Bool {
  every older: Stub, newer: Stub, credit: Credit {
    if older != newer and @has_unmatched(older) and @has_unmatched(newer) and @has_loose(credit) {
      not matching.looks_like_both(credit, older, newer, days_late)
    }
  }
}

// The deposits that exact matching left over, which are the only ones that move afterward, and the
// pays as it left them.
spec data Leftovers { credits: List<Credit>, pays: List<Pay>, days_late: Int }

spec fn Leftovers.has_stub(self, stub: Stub) -> Bool {
  is_not_in(@credits, stub, @days_late)
    and any pay in @pays { pay.stub == stub and matching.is_waiting(pay) }
}

spec fn is_open(pay: Pay, left: Leftovers) -> Bool {
  are_among(pay.deposits, left.credits) and (pay.takes is :nothing or left.has_stub(pay.stub))
}

spec fn Job.is_new(self) -> Bool {
  @without_stub.is_empty()
    and every n in @unmatched { n < @pays.size and @pays[n].deposits.is_empty() }
}

spec fn Job.is_settled(self, left: Leftovers) -> Bool {
  are_among(@without_stub, left.credits)
    and (every n in @unmatched { n < @pays.size and is_open(@pays[n], left) })
    and every pay in @pays { is_exact(pay) or is_open(pay, left) }
}

spec fn Employment.is_settled(self, left: Leftovers) -> Bool {
  are_among(@unclear, left.credits)
    and are_among(@unrelated, left.credits)
    and every job in @jobs { job.is_settled(left) }
}

proof fn leaves_nothing_alike(found: Employment, left: Leftovers) {
  require found.is_settled(left)

  claim every job in found.jobs {
    every pay in job.pays {
      is_exact(pay) or pay.takes is :nothing or found.has_nothing_like(pay.stub, left.days_late)
    }
  }
}

proof fn leaves_no_two_checks(found: Employment, left: Leftovers) {
  require found.is_settled(left)
  require every credit in left.credits {
    matching.has_no_two_checks(left.pays, credit, left.days_late)
  }

  claim found.has_no_two_checks(left.days_late)

  prove every stub: Stub {
    if found.has_unmatched(stub) { left.has_stub(stub) }
  }

  prove every credit: Credit {
    if found.has_loose(credit) { left.credits.has(credit) }
  }
}
