// Gathers stubs into jobs, and finds the other deposits that come from those jobs. Without this,
// a month of stubs and half a year of statements would look like two incomes.
import ./application { Papers, Stub }
import ./bank { Account }
import ./matching { Credit, Pay }
import ./money { Usd }
import ./payers { Payer }
import ./standards { LateDays }

// One person's work for one employer.
pub type Job {
  pub readonly pays: List<Pay>,
  pub readonly without_stub: List<Credit> = [],
  unmatched: List<Size>,  // The positions of the pays that no deposits added up to.
  known_as: Set<Payer>,   // What the bank calls the employer.
  accounts: Set<Size>,    // The earner's own, and any others that this pay was found in.
  // The amounts of its deposits that no bonus stub took, once all are placed.
  paychecks: Set<Usd> = Set(),
} where pays.size > 0

// An unclear deposit could come from either of two jobs. An unrelated one comes from none.
pub data Employment {
  jobs: List<Job>,
  unclear: List<Credit> = [],
  unrelated: List<Credit> = [],
  guessed: Map<Payer, Text> = Map(),  // Each payer that a guess took, as it was first spelled.
}

pub fn find(
  people: [Papers],
  accounts: [Account],
  take credits: List<Credit>,
  days_late: LateDays,
) -> Employment {
  var pays = distinct_pays(people)
  credits.sort_by(credit => credit.date)
  matching.match_up(edit pays, edit credits, days_late)

  groups = pays.group_by(pay => (pay.earner, pay.employer))
  var found = Employment { jobs: groups.map((_, group) => Job.new(group, accounts)) }
  for credit in take credits { found.place(credit) }
  found.guess_pay()
  found.free_paychecks()
  found
}

// A stub that one person hands in twice counts once, with the larger bonus if the copies differ.
fn distinct_pays(people: [Papers]) -> List<Pay> {
  var pays = List<Pay>()
  for earner, papers in people {
    for stub in papers.stubs.sorted() {
      pays.push(Pay { stub, earner, employer: payers.identify(stub.employer) })
    }
  }

  pays.sort_by(
    pay => (pay.stub.date, pay.stub.gross, pay.stub.net, pay.employer, pay.earner, -pay.stub.bonus)
  )
  pays.dedup_by(pay => (pay.stub.date, pay.stub.gross, pay.stub.net, pay.employer, pay.earner))
  pays
}

fn Job.new(pays: [Pay], accounts: [Account]) -> Job {
  var job = Job { pays, unmatched: [], known_as: Set(), accounts: Set() }
  for at, account in accounts {
    if account.holders.has(pays[0].earner) { job.accounts.add(at) }
  }

  for at, pay in pays {
    if pay.deposits.is_empty() { job.unmatched.push(at) }
    for credit in pay.deposits {
      job.known_as.add(credit.payer)
      job.accounts.add(credit.account)
    }
  }

  job
}

fn Job.could_have_paid(self, credit: Credit) -> Bool {
  @accounts.has(credit.account)
    and (@known_as.has(credit.payer) or payers.mentions(credit.payer, @pays[0].employer))
}

// The employer's deposit on a stub's payday is that stub's pay, even if a figure was mistyped.
fn Job.could_be_on(self, pay: Pay, credit: Credit) -> Bool {
  pay.is_near(credit, matching.usual_days_late)
    and not is_other_paycheck(credit, pay.stub, @paychecks)
}

// A deposit that's just larger than a bonus may include it, unless the job pays that amount anyway.
fn is_other_paycheck(credit: Credit, stub: Stub, paychecks: Set<Usd>) -> Bool {
  stub.is_all_bonus() and credit.amount > max(stub.gross, stub.net) and paychecks.has(credit.amount)
}

// Places a deposit that matched no stub exactly.
fn Employment.place(edit self, take credit: Credit) {
  var candidates = List<Size>()
  for at, edit job in @jobs {
    if not job.could_have_paid(credit) { continue }
    if job.unmatched.first_where(n => job.could_be_on(job.pays[n], credit)) is some(n) {
      return job.pays[n].deposits.push(credit)
    }

    candidates.push(at)
  }

  match candidates {
    [] => @unrelated.push(credit)
    [at] => @jobs[at].without_stub.push(credit)
    else => @unclear.push(credit)
  }
}

// If none of a job's stubs matches to the cent, its pay may show in part, under a name that we
// don't know. Counting it twice is the worse mistake, so each stub takes what could be its pay.
fn Employment.guess_pay(edit self) {
  for edit job in @jobs {
    if job.pays.any(pay => pay.matches_to_the_cent()) { continue }
    for at in 0..job.pays.size {
      // With no match, the job's accounts are just the earner's own.
      for credit in matching.take_likely(job.pays[at], edit @unrelated, job.accounts) {
        if not @guessed.has(credit.payer) { @guessed[credit.payer] = credit.from }
        job.known_as.add(credit.payer)
        job.pays[at].deposits.push(credit)
      }
    }
  }

  if not @guessed.is_empty() { @place_again() }
}

// Once an employer has a new name, any deposit that's on no stub may belong somewhere else.
fn Employment.place_again(edit self) {
  var loose = List<Credit>()
  for edit job in @jobs { loose += replace(edit job.without_stub, []) }
  loose += replace(edit @unclear, [])
  loose += replace(edit @unrelated, [])
  for credit in take loose { @place(credit) }
}

// A bonus with no deposit of its own would otherwise hide a payday, by taking that day's paycheck.
fn Employment.free_paychecks(edit self) {
  var freed = List<Credit>()
  for edit job in @jobs { freed += job.take_back_paychecks() }
  for credit in take freed { @place(credit) }
}

fn Job.take_back_paychecks(edit self) -> List<Credit> {
  on_stubs = @pays.filter(pay => not pay.stub.is_all_bonus()).flat_map(pay => pay.deposits)
  @paychecks = Set.of((on_stubs + @without_stub).map(credit => credit.amount))

  var freed = List<Credit>()
  for edit pay in @pays {
    freed += pay.deposits.filter(credit => is_other_paycheck(credit, pay.stub, @paychecks))
    pay.deposits =
      pay.deposits.filter(credit => not is_other_paycheck(credit, pay.stub, @paychecks))
  }

  freed
}
