// Finds the deposits that add up to each stub's net pay, to the cent, or that could be part of it.
import time { Date }
import ./application { Deposit, Stub }
import ./money { Amount, Usd }
import ./payers { Payer }
import ./standards { LateDays }

// A deposit that may be income. Its account and that account's holders are given by position.
pub data Credit {
  date: Date,
  amount: Amount,
  from: Text,
  payer: Payer,
  words: List<Text>,
  not_wages: Bool,
  account: Size,
  holders: List<Size>,
  part_of: Whole? = none,  // This is set if the credit is one of two checks in a deposit.
}

// A deposit of two checks. The id tells it from an equal one.
pub data Whole { id: Size, amount: Amount }

pub fn Credit.new(deposit: Deposit, account: Size, holders: [Size]) -> Credit {
  Credit {
    date: deposit.date,
    amount: deposit.amount,
    from: deposit.from,
    payer: payers.identify_on_deposit(deposit.from),
    words: payers.words_of(deposit.from),
    not_wages: deposit.not_wages,
    account,
    holders,
  }
}

// A stub and the deposits that show the same payment. `earner` is the position of its owner.
pub data Pay {
  stub: Stub,
  earner: Size,
  employer: Payer,
  deposits: List<Credit> = [],
  takes: Takes = :any_deposit,
} where takes is :any_deposit or stub.is_all_bonus()

// A bonus takes less if its deposit is, or may be, among those that are marked `one_time`.
pub type Takes = any_deposit | exact_match | nothing

fn Pay.needs_match(self) -> Bool { @deposits.is_empty() and @takes is not :nothing }

pub fn Pay.deposited(self) -> Usd { @deposits.sum(credit => credit.amount) }

pub fn Pay.matches_to_the_cent(self) -> Bool {
  not @deposits.is_empty() and @deposited() == @stub.net
}

// Pay usually reaches the bank in these seven days, which can't overlap for weekly pay.
const days_early = 2
pub const usual_days_late = 4

pub fn Pay.days_until(self, credit: Credit) -> Int { time.days_between(@stub.date, credit.date) }

pub fn Pay.is_near(self, credit: Credit, days_late: LateDays) -> Bool {
  -days_early <= @days_until(credit) <= days_late
}

type Reach = own_accounts | any_account

fn Pay.reaches(self, credit: Credit, reach: Reach) -> Bool {
  reach is :any_account or credit.holders.has(@earner)
}

// Each kind of match is made for every stub before the next kind is tried.
type Pass =
  | named         // One deposit in the usual days, which mentions the employer.
  | unnamed       // Any one deposit in those days.
  | split         // All of one payer's deposits in those days.
  | two_deposits  // Two deposits on one of those days, into two accounts.
  | late          // Any one deposit, as late as the standards allow.

// A stub may choose a deposit in its usual days before an older stub takes that as a late one. Or
// each stub in turn may take the oldest deposit that fits, whether or not it's late.
type Order = surest_first | in_turn

// Moves each deposit that's on a stub out of `credits` and into its pay. Both lists are in order of
// date, so that equal paychecks pair off in turn.
pub fn match_up(
  edit pays: List<Pay>,
  edit credits: List<Credit>,
  days_late: LateDays,
  one_time: [Credit] = [],
) {
  proved require every pay in pays { pay.deposits.is_empty() }
  proved require are_in_order(pays)

  // No cent is lost or doubled, and no stub changes.
  claim cents_in(pays, credits) == cents_in(old pays, old credits)
  claim same_stubs(pays, old pays)
  claim are_among(credits, old credits)

  // A match is exact. Only one of two checks in a deposit can be later than the standards allow.
  claim every pay in pays {
    is_sound(pay, days_late) or is_one_of_two_checks(pay, days_late)
  }

  // No deposit is left over beside one stub, or two, that look like it, to be counted twice.
  claim every pay in pays { is_settled(pay, credits, days_late) }
  claim every credit in credits { has_no_two_checks(pays, credit, days_late) }

  match_bonuses(edit pays, one_time, days_late)
  match_single_checks(edit pays, edit credits, days_late)
  match_two_checks(edit pays, edit credits, days_late)
}

// Keeps a stub that's all bonus from taking another deposit, if its own is marked `one_time`. Where
// equal bonuses outnumber such deposits, the rest still need a match, or theirs would count as pay.
fn match_bonuses(edit pays: List<Pay>, one_time: [Credit], days_late: LateDays) {
  proved require every pay in pays { pay.deposits.is_empty() }

  claim same_stubs(pays, old pays)
  claim every pay in pays { pay.deposits.is_empty() }

  for edit pay in pays {
    if pay.stub.is_all_bonus()
        and one_time.any(
          credit => credit.amount == pay.stub.net and pay.is_near(credit, days_late)
        ) {
      pay.takes = :exact_match
    }
  }

  var left = one_time.sorted_by(credit => credit.date)
  for reach in Reach.all {
    for edit pay in pays {
      if pay.takes is :exact_match and not take_whole(pay, reach, edit left, days_late).is_empty() {
        pay.takes = :nothing
      }
    }
  }
}

fn match_single_checks(edit pays: List<Pay>, edit credits: List<Credit>, days_late: LateDays) {
  proved require every pay in pays { pay.deposits.is_empty() }

  // No cent is lost or doubled, and no stub changes.
  claim cents_in(pays, credits) == cents_in(old pays, old credits)
  claim same_stubs(pays, old pays)
  claim are_among(credits, old credits)

  // A match is exact, and close in time.
  claim every pay in pays { is_sound(pay, days_late) }

  // No stub and deposit that look like one payment are both left over, to be counted twice.
  claim every pay in pays { is_settled(pay, credits, days_late) }

  unmatched = copy pays
  all_credits = copy credits

  // A housemate's equal deposit mustn't take the place of the earner's own.
  run_passes(:surest_first, :own_accounts, edit pays, edit credits, days_late)
  run_passes(:surest_first, :any_account, edit pays, edit credits, days_late)

  // Among equal checks that were banked late, prompt matches can take the wrong ones and strand the
  // last. Pairing them off in turn can't, so we try that too, and keep it if it explains more.
  for first in Reach.all {
    var in_turn = copy unmatched, left = copy all_credits
    run_passes(:in_turn, first, edit in_turn, edit left, days_late)
    if first is :own_accounts {
      run_passes(:in_turn, :any_account, edit in_turn, edit left, days_late)
    }

    if left.sum(credit => credit.amount) < credits.sum(credit => credit.amount) {
      pays = in_turn
      credits = left
    }
  }
}

fn run_passes(
  order: Order,
  reach: Reach,
  edit pays: List<Pay>,
  edit credits: List<Credit>,
  days_late: LateDays,
) {
  proved require every pay in pays { is_sound(pay, days_late) }

  if order is :surest_first {
    run_pass(:named, reach, edit pays, edit credits, days_late)
    run_pass(:unnamed, reach, edit pays, edit credits, days_late)
  }

  run_pass(:split, reach, edit pays, edit credits, days_late)
  run_pass(:two_deposits, reach, edit pays, edit credits, days_late)
  run_pass(:late, reach, edit pays, edit credits, days_late)
}

fn run_pass(
  pass: Pass,
  reach: Reach,
  edit pays: List<Pay>,
  edit credits: List<Credit>,
  days_late: LateDays,
) {
  proved require every pay in pays { is_sound(pay, days_late) }

  claim cents_in(pays, credits) == cents_in(old pays, old credits)
  claim same_stubs(pays, old pays)
  claim are_among(credits, old credits)
  claim every pay in pays { is_sound(pay, days_late) }
  claim if pass is :late and reach is :any_account {
    every pay in pays { is_settled(pay, credits, days_late) }
  }

  for at in 0..pays.size {
    if not pays[at].needs_match() { continue }
    found = match pass {
      :named => take_whole(pays[at], reach, edit credits, usual_days_late, needs_name: true)
      :unnamed => take_whole(pays[at], reach, edit credits, usual_days_late)
      :split => take_split(pays[at], reach, edit credits)
      :two_deposits => take_two_deposits(pays[at], reach, edit credits)
      :late => take_whole(pays[at], reach, edit credits, days_late)
    }

    pays[at].deposits = found
  }
}

fn take_whole(
  pay: Pay,
  reach: Reach,
  edit credits: List<Credit>,
  days_late: LateDays,
  needs_name: Bool = false,
) -> List<Credit> {
  claim is_taken(result, old credits, credits)
  claim pays_for(result, pay.stub, days_late)
  claim if result.is_empty() and reach is :any_account and not needs_name {
    every credit in credits { not looks_like(credit, pay.stub, days_late) }
  }

  at = credits.find_where(
    credit => credit.amount == pay.stub.net
      and pay.is_near(credit, days_late)
      and pay.reaches(credit, reach)
      and (not needs_name or payers.mentions(credit.words, pay.employer))
  ) else return []
  [credits.remove(at)]
}

// Pay that's split between accounts shows as all of one payer's deposits near the stub's date.
fn take_split(pay: Pay, reach: Reach, edit credits: List<Credit>) -> List<Credit> {
  claim is_taken(result, old credits, credits)
  claim pays_for(result, pay.stub, usual_days_late)

  (start, end) = usual_window(pay, credits)
  var totals = Map<Payer, Usd>()
  for credit in credits[start..end] {
    if pay.reaches(credit, reach) { totals.get_or_insert(credit.payer, 0) += credit.amount }
  }

  for payer, total in totals {
    invariant credits == old credits

    if total != pay.stub.net { continue }
    parts = credits[start..end].filter(credit => is_part(credit, pay, reach, payer))
    if parts.size >= 2 and parts.sum(credit => credit.amount.units) == pay.stub.net.units {
      later = credits.split_off(end)
      near = credits.split_off(start)
      credits.append(near.filter(credit => not is_part(credit, pay, reach, payer)))
      credits.append(later)
      prove cents(parts) + cents(near.filter(credit => not is_part(credit, pay, reach, payer)))
        == cents(near)
      return parts
    }
  }

  []
}

// The range of the credits that are near the stub's date.
fn usual_window(pay: Pay, credits: [Credit]) -> (Size, Size) {
  claim result.0 <= result.1 <= credits.size

  start = credits.partition_point(credit => pay.days_until(credit) < -days_early)
  (
    start,
    start + credits[start..].partition_point(credit => pay.days_until(credit) <= usual_days_late),
  )
}

fn is_part(credit: Credit, pay: Pay, reach: Reach, payer: Payer) -> Bool {
  credit.payer == payer and pay.reaches(credit, reach) and pay.is_near(credit, usual_days_late)
}

// Two banks may describe a payer differently, so any deposits on one day into two accounts will do.
fn take_two_deposits(pay: Pay, reach: Reach, edit credits: List<Credit>) -> List<Credit> {
  claim is_taken(result, old credits, credits)
  claim pays_for(result, pay.stub, usual_days_late)

  (first, second) = find_two_deposits(pay, reach, credits) else return []
  later = credits.remove(second)
  [credits.remove(first), later]
}

fn find_two_deposits(pay: Pay, reach: Reach, credits: [Credit]) -> (Size, Size)? {
  claim if result is some((first, second)) {
    first < second < credits.size
      and credits[first].amount + credits[second].amount == pay.stub.net
      and is_in_time(credits[first], pay.stub, usual_days_late)
      and is_in_time(credits[second], pay.stub, usual_days_late)
  }

  (start, end) = usual_window(pay, credits)
  var by_amount = Map<(Date, Usd), List<Size>>()
  for at in start..end {
    invariant every key, positions in by_amount {
      every n in positions {
        n < end and credits[n].date == key.0 and credits[n].amount == key.1
      }
    }

    credit = credits[at]
    if pay.reaches(credit, reach) {
      by_amount.get_or_insert((credit.date, credit.amount), []).push(at)
    }
  }

  // If a deposit has no partner, nor has an equal one in the same account.
  var tried = Set<(Date, Usd, Size)>()
  for first in start..end {
    one = credits[first]
    if not pay.is_near(one, usual_days_late) or not pay.reaches(one, reach) { continue }
    partners = by_amount.get((one.date, pay.stub.net - one.amount)) else continue
    if not tried.add((one.date, one.amount, one.account)) { continue }
    for second in partners {
      if second > first and credits[second].account != one.account { return (first, second) }
    }
  }

  none
}

// Two checks that are banked together may be dated this far apart.
const days_apart = 31

// Shares out each deposit that's the net pay of two unmatched stubs between them. The credits are
// in order of date, so the oldest chooses first.
fn match_two_checks(edit pays: List<Pay>, edit credits: List<Credit>, days_late: LateDays) {
  proved require are_in_order(pays)

  // No cent is lost or doubled, and no stub changes.
  claim cents_in(pays, credits) == cents_in(old pays, old credits)
  claim same_stubs(pays, old pays)
  claim are_among(credits, old credits)

  // A stub gets its own net pay or nothing, and only if it had no match.
  claim every at, pay in pays { is_same_or_one_of_two(pay, (old pays)[at], days_late) }

  // No deposit is left over beside two stubs that look like its checks, to be counted twice.
  claim every credit in credits { has_no_two_checks(pays, credit, days_late) }

  all = replace(edit credits, [])
  for id, credit in all {
    invariant cents_in(pays, credits) == cents_in(old pays, all[..id])
    invariant every at, pay in pays { is_same_or_one_of_two(pay, (old pays)[at], days_late) }

    match find_two_checks(pays, credit, days_late) {
      some((older, newer)) => {
        pays[older].take_share(credit, id)
        pays[newer].take_share(credit, id)
      }
      none => credits.push(credit)
    }
  }
}

fn Pay.take_share(edit self, credit: Credit, id: Size) {
  @deposits = [Credit { ..credit, amount: @stub.net, part_of: Whole { id, amount: credit.amount } }]
}

// If there's a choice, this finds the oldest first stub, and then the oldest second.
fn find_two_checks(pays: [Pay], credit: Credit, days_late: LateDays) -> (Size, Size)? {
  proved require are_in_order(pays)

  claim if result is none { has_no_two_checks(pays, credit, days_late) }
  claim if result is some((older, newer)) {
    older < newer < pays.size and are_both_in(credit, pays[older], pays[newer], days_late)
  }

  start = pays.partition_point(pay => pay.days_until(credit) - days_apart > days_late)
  end = pays.partition_point(pay => pay.days_until(credit) >= -days_early)

  // For each net pay, this has the oldest stub so far that's near the deposit.
  var near = Map<Usd, Size>(), found: (Size, Size)? = none
  for at in reverse start..end {
    invariant every net, n in near {
      at <= n < end
        and pays[n].stub.net == net
        and is_waiting(pays[n])
        and is_in_time(credit, pays[n].stub, days_late)
    }

    invariant every j in at..end {
      if is_waiting(pays[j]) and is_in_time(credit, pays[j].stub, days_late) {
        near.get(pays[j].stub.net) is some(n) and n <= j
      }
    }

    invariant found is not none or every i in at..end {
      every j in i + 1..end { not are_both_in(credit, pays[i], pays[j], days_late) }
    }

    invariant if found is some((older, newer)) {
      older < newer < pays.size and are_both_in(credit, pays[older], pays[newer], days_late)
    }

    pay = pays[at]
    if not pay.needs_match() { continue }
    if near.get(credit.amount - pay.stub.net) is some(newer)
        and time.days_between(pay.stub.date, pays[newer].stub.date) <= days_apart
        and not (found is some(other) and dates_of(pays, other) < dates_of(pays, (at, newer))) {
      found = (at, newer)
    }

    if pay.is_near(credit, days_late) { near[pay.stub.net] = at }
  }

  found
}

fn dates_of(pays: [Pay], checks: (Size, Size)) -> (Date, Date) {
  (pays[checks.0].stub.date, pays[checks.1].stub.date)
}

// Guesses which deposits into these accounts are part of a stub's pay, whatever they're called. It
// takes the largest first, and skips those that don't fit. The credits are in order of date.
pub fn take_likely(pay: Pay, edit credits: List<Credit>, accounts: Set<Size>) -> List<Credit> {
  claim is_taken(result, old credits, credits)
  claim every credit in result {
    accounts.has(credit.account) and is_in_time(credit, pay.stub, 4)
  }

  claim result.is_empty() or cents(pay.deposits) + cents(result) <= pay.stub.net.units

  var taken = List<Credit>(), room = pay.stub.net - pay.deposited()
  while find_largest(pay, credits, accounts, room) is some(at) {
    room -= credits[at].amount
    taken.push(credits.remove(at))
  }

  taken
}

// Of equal deposits, this finds the earliest.
fn find_largest(pay: Pay, credits: [Credit], accounts: Set<Size>, at_most: Usd) -> Size? {
  claim if result is some(at) {
    at < credits.size
      and credits[at].amount <= at_most
      and accounts.has(credits[at].account)
      and is_in_time(credits[at], pay.stub, usual_days_late)
  }

  (start, end) = usual_window(pay, credits)
  var found: Size? = none, largest = Usd(0)
  for at in start..end {
    credit = credits[at]
    if largest < credit.amount <= at_most
        and accounts.has(credit.account)
        and pay.is_near(credit, usual_days_late) {
      found = at
      largest = credit.amount
    }
  }

  found
}

pub spec fn cents(credits: [Credit]) -> Int { credits.sum(credit => credit.amount.units) }

spec fn cents_in(pays: [Pay], credits: [Credit]) -> Int {
  pays.sum(pay => cents(pay.deposits)) + cents(credits)
}

spec fn same_stubs(a: [Pay], b: [Pay]) -> Bool {
  a.size == b.size and every i in 0..a.size { a[i].stub == b[i].stub }
}

spec fn is_in_time(credit: Credit, stub: Stub, days_late: Int) -> Bool {
  -2 <= time.days_between(stub.date, credit.date) <= days_late
}

pub spec fn looks_like(credit: Credit, stub: Stub, days_late: Int) -> Bool {
  credit.amount == stub.net and is_in_time(credit, stub, days_late)
}

spec fn pays_for(deposits: [Credit], stub: Stub, days_late: Int) -> Bool {
  (deposits.is_empty() or cents(deposits) == stub.net.units)
    and every credit in deposits { is_in_time(credit, stub, days_late) }
}

spec fn is_sound(pay: Pay, days_late: Int) -> Bool { pays_for(pay.deposits, pay.stub, days_late) }

pub spec fn is_waiting(pay: Pay) -> Bool { pay.deposits.is_empty() and pay.takes is not :nothing }

pub spec fn looks_like_both(credit: Credit, older: Stub, newer: Stub, days_late: Int) -> Bool {
  credit.amount.units == older.net.units + newer.net.units
    and is_in_time(credit, newer, days_late)
    and 0 <= time.days_between(older.date, newer.date) <= 31
}

spec fn are_both_in(credit: Credit, older: Pay, newer: Pay, days_late: Int) -> Bool {
  is_waiting(older)
    and is_waiting(newer)
    and looks_like_both(credit, older.stub, newer.stub, days_late)
}

pub spec fn has_no_two_checks(pays: [Pay], credit: Credit, days_late: Int) -> Bool {
  every i, older in pays {
    every j, newer in pays { i == j or not are_both_in(credit, older, newer, days_late) }
  }
}

spec fn is_one_of_two_checks(pay: Pay, days_late: Int) -> Bool {
  pay.deposits.size == 1 and pay.deposits[0].part_of is not none and is_sound(pay, days_late + 31)
}

spec fn is_same_or_one_of_two(pay: Pay, before: Pay, days_late: Int) -> Bool {
  pay == before or (is_waiting(before) and is_one_of_two_checks(pay, days_late))
}

pub spec fn are_in_order(pays: [Pay]) -> Bool {
  every i, one in pays {
    every j, other in pays {
      i > j or time.days_between(one.stub.date, other.stub.date) >= 0
    }
  }
}

spec fn is_settled(pay: Pay, credits: [Credit], days_late: Int) -> Bool {
  not is_waiting(pay) or every credit in credits { not looks_like(credit, pay.stub, days_late) }
}

spec fn is_taken(taken: [Credit], before: [Credit], after: [Credit]) -> Bool {
  cents(taken) + cents(after) == cents(before)
    and are_among(taken, before)
    and are_among(after, before)
}

pub spec fn are_among(some_credits: [Credit], all: [Credit]) -> Bool {
  every credit in some_credits { all.has(credit) }
}
