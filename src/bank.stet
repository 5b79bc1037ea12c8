// Merges bank statements into accounts, so that a joint account or statements that overlap count
// once.
import time { Date }
import unicode
import ./application { Deposit, Papers, Statement }
import ./money { Total, Usd }
import ./standards { Evidence }
import ./steady

// The holders are the positions of the people who handed in its statements.
pub data Account { number: Text, holders: List<Size>, statements: List<Statement> }

// `out_of_date` has the numbers of the accounts that have no recent statement.
pub data Savings { total: Total, out_of_date: List<Text> }

pub fn accounts(people: [Papers]) -> List<Account> {
  var found = Map<Text, Account>()
  for holder, papers in people {
    for statement in papers.statements {
      number = unicode.name_key(statement.account_number)
      edit account = found.get_or_insert(number, Account { number, holders: [], statements: [] })
      account.holders.push_unique(holder)
      account.statements.push(statement)
    }
  }

  found.values().sorted_by(account => account.number)
}

// Returns each deposit once, in order. Two of one amount on one day are both real only if a single
// statement shows both. Descriptions aren't compared, since two people may copy one differently.
pub fn Account.deposits(self) -> List<Deposit> {
  var found = Map<(Date, Usd, Size), Deposit>()
  for statement in @statements.sorted() {
    in_order = statement.deposits.sorted()
    for alike in in_order.chunks_by(deposit => (deposit.date, deposit.amount)) {
      for nth, deposit in alike {
        edit kept = found.get_or_insert((deposit.date, deposit.amount, nth), deposit)
        kept.one_time = kept.one_time or deposit.one_time
        kept.transfer = kept.transfer or deposit.transfer
        kept.not_wages = kept.not_wages or deposit.not_wages
      }
    }
  }

  found.values().sorted()
}

// The latest balance, if it's recent. Where statements of one day disagree, the lower one counts.
fn Account.balance(self, today: Date, rules: Evidence) -> Usd? {
  issued = @statements.filter(statement => statement.date <= today)
  latest = try issued.max_by(statement => (statement.date, -statement.balance))
  if steady.is_overdue(latest.date, :monthly, today, rules) { none } else { latest.balance }
}

// An overdraft comes off the other accounts. A household that owes more than it has has no savings.
pub fn savings(held: [Account], today: Date, rules: Evidence) -> Savings {
  var total = Usd(0), out_of_date = List<Text>()
  for account in held {
    match account.balance(today, rules) {
      some(balance) => total += balance
      none => out_of_date.push(account.number)
    }
  }

  Savings { total: max(total, 0), out_of_date }
}
