// Tells apart the money of people who share an account but not an income, as a guarantor and an
// applicant may. Without this, one's paycheck or pension would count for the other too.
import time { Date }
import ./application { Papers }
import ./bank { Account }
import ./jobs
import ./marks
import ./matching { Credit, are_among, cents }
import ./standards { Evidence, LateDays }
import ./steady

// The people who share accounts with those whose income is being worked out. Their papers show
// which deposits are their pay. In the `contested` accounts, what joins no job may be theirs too.
pub data Sharers { papers: List<Papers> = [], contested: List<Account> = [] }

// A household gives way to its guarantors. Each of them has to give a deposit up, so their
// statements aren't merged with each other's.
pub fn Sharers.of_household(guarantors: [Papers]) -> Sharers {
  contested = guarantors.flat_map(guarantor => bank.accounts([guarantor]))
  Sharers { papers: guarantors, contested }
}

// A guarantor gives way to nobody.
pub fn Sharers.of_guarantor(others: [Papers]) -> Sharers { Sharers { papers: others } }

// An unclear deposit could come from either of two jobs.
pub data OthersPay { theirs: List<Credit> = [], unclear: List<Credit> = [] }

// Takes out of `people`'s credits those that the jobs of `others` account for.
pub fn take_others_pay(
  people: [Papers],
  others: [Papers],
  edit credits: List<Credit>,
  days_late: LateDays,
) -> OthersPay {
  claim cents(result.theirs) + cents(result.unclear) + cents(credits) == cents(old credits)

  if others.is_empty() { return OthersPay {} }

  // Each side sorts the holders alike, so that they agree on whose a deposit is.
  ours = people.map(papers => papers.of_payments())
  outsiders = others.map(papers => papers.of_payments()).filter(other => not ours.has(other))
  holders = (ours + outsiders).sorted()
  accounts = bank.accounts(holders)
  banked = marks.deposits_in(accounts)
  unmarked = marks.credits_marked(banked, :unmarked)
  found = jobs.find(holders, accounts, unmarked, days_late, marks.possible_bonuses(banked))

  var theirs = List<Credit>()
  for job in found.jobs {
    earner = job.pays[0].earner
    if ours.has(holders[earner]) { continue }
    deposits = job.pays.flat_map(pay => pay.deposits) + job.without_stub
    theirs += deposits.filter(credit => credit.holders.has(earner))
  }

  unclear = found.unclear.filter(credit => credit.holders.any(who => not ours.has(holders[who])))
  own = bank.accounts(people)
  positions = accounts.map(account => own.find_where(each => each.number == account.number))
  OthersPay {
    theirs: take_from_credits(as_deposited(theirs), positions, edit credits),
    unclear: take_from_credits(unclear, positions, edit credits),
  }
}

// Replaces the checks that were banked together with their deposit, even if just one is given.
fn as_deposited(credits: [Credit]) -> List<Credit> {
  var seen = Set<Size>()
  credits.filter_map(credit => {
    whole = credit.part_of else return some(credit)
    if seen.add(whole.id) { Credit { ..credit, amount: whole.amount, part_of: none } } else { none }
  })
}

// Takes each wanted deposit out of `credits`. The wanted ones were found in everyone's accounts, so
// `positions` turns such an account into the position that it has in `credits`, if any.
// Another holder's statements may word a deposit differently, or cover other months.
fn take_from_credits(
  wanted: [Credit],
  positions: [Int?],
  edit credits: List<Credit>,
) -> List<Credit> {
  claim cents(result) + cents(credits) == cents(old credits)

  var taken = List<Credit>()
  for each in wanted {
    account = positions[each.account] else continue
    at = credits.find_where(
      credit => is_same_deposit(credit, each, account) and credit.payer == each.payer
    )
      else credits.find_where(credit => is_same_deposit(credit, each, account))
      else continue
    taken.push(credits.remove(at))
  }

  taken
}

fn is_same_deposit(credit: Credit, wanted: Credit, account: Int) -> Bool {
  credit.account == account and credit.date == wanted.date and credit.amount == wanted.amount
}

// Takes out of the household's credits those that could be a guarantor's. It leaves any that are
// outside the review, which don't count anyway.
pub fn take_contested(
  accounts: [Account],
  contested: [Account],
  edit credits: List<Credit>,
  today: Date,
  rules: Evidence,
) -> List<Credit> {
  proved require every i, one in accounts {
    every j, other in accounts { i == j or one.number != other.number }
  }

  claim cents(result) + cents(credits) == cents(old credits)
  claim are_among(credits, old credits)

  // What the household keeps in a guarantor's account, that guarantor has marked as a transfer.
  claim every credit in credits {
    every theirs in contested {
      if is_at_stake(credit, accounts, theirs, today, rules) {
        theirs.marks_transfer(credit.date, credit.amount)
      }
    }
  }

  // It loses nothing in any other account.
  claim every credit in result {
    any theirs in contested { is_at_stake(credit, accounts, theirs, today, rules) }
  }

  var taken = List<Credit>()
  for theirs in contested {
    at = accounts.find_where(ours => ours.number == theirs.number) else continue
    var given_up = accounts[at].transfers_on(theirs)
      .map(deposit => Credit.new(deposit, at, accounts[at].holders))
    all = replace(edit credits, [])
    for done, credit in all {
      invariant every each in given_up { theirs.marks_transfer(each.date, each.amount) }
      invariant are_among(credits, all)
      invariant every kept in credits {
        if is_at_stake(kept, accounts, theirs, today, rules) {
          theirs.marks_transfer(kept.date, kept.amount)
        }
      }

      invariant cents(taken) + cents(credits) + cents(all)
        == cents(old credits) + cents(all[..done])

      if credit.account != at or not steady.is_in_review(credit.date, today, rules) {
        credits.push(credit)
      } else if given_up.find(credit) is some(n) {
        credits.push(given_up.remove(n))
      } else {
        taken.push(credit)
      }
    }
  }

  taken
}

spec fn is_at_stake(
  credit: Credit,
  accounts: [Account],
  theirs: Account,
  today: Date,
  rules: Evidence,
) -> Bool {
  credit.account < accounts.size
    and accounts[credit.account].number == theirs.number
    and steady.is_in_review(credit.date, today, rules)
}
