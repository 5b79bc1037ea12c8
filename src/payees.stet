// Tells which deposits that join no job are one income. Two people who are paid by one agency, each
// into their own account, have two, but an income stays one when it moves to a joint account.
import graph { UnionFind }
import time { Date }
import ./matching { Credit }
import ./payers { Payer }
import ./standards { Evidence }
import ./steady

// One payer's deposits under review in one account.
data Stay { payee: Size, holders: List<Size>, first: Date, last: Date }

// Gives each credit a number, which is the same for those of one income.
pub fn of(credits: [Credit], today: Date, rules: Evidence) -> List<Size> {
  var numbers = Map<(Payer, List<Size>), Size>(), stays = Map<Payer, Map<Size, Stay>>()
  var payees = List<Size>()
  for credit in credits {
    Credit { payer, holders, date, .. } = credit
    payee = numbers.get_or_insert((payer, holders), numbers.size)
    payees.push(payee)
    if not steady.is_in_review(date, today, rules) { continue }

    edit stay = stays
      .get_or_insert(payer, Map())
      .get_or_insert(credit.account, Stay { payee, holders, first: date, last: date })
    stay.first = min(stay.first, date)
    stay.last = max(stay.last, date)
  }

  // Every move joins its two payees, so that no order of accounts picks between two of them.
  var joined = UnionFind()
  for _, accounts in stays {
    for _, earlier in accounts {
      for _, later in accounts {
        if earlier.moves_to(later) { _ = joined.union(earlier.payee, later.payee) }
      }
    }
  }

  labels = joined.labels(numbers.size)
  payees.map(payee => labels[payee])
}

fn Stay.moves_to(self, other: Stay) -> Bool {
  @last < other.first and @holders.any(who => other.holders.has(who))
}
