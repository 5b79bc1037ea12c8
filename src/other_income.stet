// Tells which deposits that join no job are one income. Two people who are paid by one agency, each
// into their own account, have two, but an income stays one when it moves to a joint account.
import graph { UnionFind }
import time { Date }
import ./matching { Credit, are_among, cents }
import ./payers { Payer }
import ./standards { Evidence }
import ./steady

// One payer's deposits under review in one account.
data Stay { income: Size, holders: List<Size>, first: Date, last: Date }

// Returns the credits of each income.
pub fn group(credits: [Credit], today: Date, rules: Evidence) -> List<List<Credit>> {
  claim result.sum(income => cents(income)) == cents(credits)
  claim every income in result { are_among(income, credits) }

  numbers = income_numbers(credits, today, rules)
  var incomes = Map<Size, List<Credit>>()
  for at, credit in credits { incomes.get_or_insert(numbers[at], []).push(credit) }

  incomes.values()
}

// Gives each credit a number, which is the same for those of one income.
fn income_numbers(credits: [Credit], today: Date, rules: Evidence) -> List<Size> {
  var numbers = Map<(Payer, List<Size>), Size>(), stays = Map<Payer, Map<Size, Stay>>()
  var before_moves = List<Size>()
  for credit in credits {
    Credit { payer, holders, date, .. } = credit
    income = numbers.get_or_insert((payer, holders), numbers.size)
    before_moves.push(income)
    if not steady.is_in_review(date, today, rules) { continue }

    edit stay = stays
      .get_or_insert(payer, Map())
      .get_or_insert(credit.account, Stay { income, holders, first: date, last: date })
    stay.first = min(stay.first, date)
    stay.last = max(stay.last, date)
  }

  // Every move joins its two incomes, so that no order of accounts picks between two of them.
  var joined = UnionFind()
  for _, accounts in stays {
    for _, earlier in accounts {
      for _, later in accounts {
        if earlier.moves_to(later) { _ = joined.union(earlier.income, later.income) }
      }
    }
  }

  labels = joined.labels(numbers.size)
  before_moves.map(income => labels[income])
}

fn Stay.moves_to(self, other: Stay) -> Bool {
  @last < other.first and @holders.any(who => other.holders.has(who))
}
