// Works out what a household's accounts hold, less the money that's too new or is in two balances.
import json { Json }
import time { Date }
import ./application { Deposit, Statement }
import ./bank { Account, Entry, copies, is_copy, is_marked }
import ./money { Total, Usd }
import ./standards { Days, Evidence, Standards }
import ./steady

pub data Savings {
  total: Total,
  overdraft: Total = 0,        // What the accounts owe, if that's more than they hold.
  new_money: Total = 0,        // The one-time money that's too new to be in the total.
  moved_money: Total = 0,      // The transfers that may be in two balances, and count once.
  spent_new_money: Total = 0,  // The new money that the accounts are too low to cover.
}

pub Savings is Json {
  total as "savings"
  skip spent_new_money
  omits_defaults = true
}

// What has to be made up before any more money counts as savings.
pub fn Savings.deficit(self) -> Total { @overdraft + @spent_new_money }

data DatedBalance { date: Date, amount: Usd }

// The latest balance, if it's recent. Where statements of one day disagree, the lower one counts.
fn recent_balance(account: Account, today: Date, rules: Evidence) -> DatedBalance? {
  claim (result is not none)
    == account.statements.any(statement => is_recent(statement, today, rules))
  claim if result is some(balance) {
    any latest in account.statements {
      latest.balance == balance.amount
        and latest.date == balance.date
        and is_recent(latest, today, rules)
        and every other in account.statements {
          other.date > today
            or other.date < latest.date
            or (other.date == latest.date and other.balance >= balance.amount)
        }
    }
  }

  latest = try account.statements
    .map(statement => DatedBalance { date: statement.date, amount: statement.balance })
    .filter(balance => balance.date <= today)
    .max_by(balance => (balance.date, -balance.amount))
  if steady.is_overdue(latest.date, :monthly, today, rules) { none } else { latest }
}

// The one-time deposits that came in lately, and by the day of the balance.
fn new_money_in(account: Account, balance: DatedBalance, today: Date, days: Days) -> List<Deposit> {
  proved require balance.date <= today

  claim result == account.deposits()
    .filter(each => each.one_time and not each.transfer and is_new(each.date, balance, today, days))

  // No deposit is taken more often than one statement shows it.
  claim every entry: Entry {
    copies(result, entry) == 0 or any statement in account.statements {
      copies(result, entry) <= copies(statement.deposits, entry)
    }
  }

  // No other statement can hide a one-time deposit, except by calling it a transfer.
  claim every entry: Entry {
    if is_new(entry.date, balance, today, days)
        and account.statements.any(statement => is_marked(statement.deposits, :one_time(entry)))
        and not account.marks_transfer(entry.date, entry.amount) {
      any each in result { is_copy(each, entry) }
    }
  }

  if days == 0 { return [] }  // This spares merging the statements.
  account.deposits().filter(
    deposit => deposit.one_time
      and not deposit.transfer
      and deposit.date <= balance.date
      and time.days_between(deposit.date, today) < days
  )
}

// The transfers that came in by the day of a recent balance.
fn transfers_into(account: Account, today: Date, rules: Evidence) -> List<Deposit> {
  // No transfer is taken more often than one statement shows it, and no statement can hide one.
  claim every entry: Entry {
    copies(result, entry) == 0 or any statement in account.statements {
      copies(result, entry) <= copies(statement.deposits, entry)
    }
  }

  claim every entry: Entry {
    (any each in result { is_copy(each, entry) })
      == (account.marks_transfer(entry.date, entry.amount)
        and recent_balance(account, today, rules) is some(latest)
        and not entry.date > latest.date)
  }

  balance = recent_balance(account, today, rules) else return []

  // This spares merging the statements.
  if not account.statements.any(statement => statement.deposits.any(each => each.transfer)) {
    return []
  }

  account.deposits().filter(deposit => deposit.transfer and deposit.date <= balance.date)
}

// The money that may be in the balance of the account that it left, as well as where it went.
pub fn moved_money(held: [Account], today: Date, rules: Evidence) -> Total {
  transfers = held.flat_map(account => transfers_into(account, today, rules))
  balances = held.filter_map(account => recent_balance(account, today, rules))
  in_two_balances(transfers.sorted_by(each => each.date), balances)
}

// A transfer doesn't say where it came from, so any balance from an earlier day may hold it.
fn in_two_balances(transfers: [Deposit], balances: [DatedBalance]) -> Total {
  // Every transfer comes off in full, unless the balances before one of them run out. And through
  // each, no more comes off than those balances hold.
  claim result.units <= cents(transfers)
  claim every at in 0..transfers.size { result.units <= if_emptied_by(at, transfers, balances) }
  claim result.units == cents(transfers)
    or any at in 0..transfers.size { result.units == if_emptied_by(at, transfers, balances) }

  var moved = Usd(0)
  for done, transfer in transfers {
    invariant every at in 0..done {
      moved.units <= if_emptied_by(at, transfers[..done], balances)
    }

    invariant moved.units == cents(transfers[..done]) or any at in 0..done {
      moved.units == if_emptied_by(at, transfers[..done], balances)
    }

    earlier = balances.sum(each => if each.date < transfer.date { max(each.amount, 0) } else { 0 })
    moved = min(moved + transfer.amount, earlier)
  }

  moved
}

// An overdraft comes off the other accounts, and so does new money, which may have been moved to
// them. A household that's left with less than nothing has no savings.
pub fn add_up(held: [Account], today: Date, standards: Standards) -> Savings {
  claim result.moved_money == moved_money(held, today, standards.evidence)
  spec net = net_balance(held, today, standards.evidence) - result.moved_money.units
  claim result.new_money.units == all_new_money(held, today, standards)
  claim result.total.units == max(net - result.new_money.units, 0)
  claim result.overdraft.units == max(-net, 0)
  claim result.total.units - result.overdraft.units - result.spent_new_money.units
    == net - result.new_money.units

  var total = Usd(0), new_money = Usd(0)
  for account in held {
    balance = recent_balance(account, today, standards.evidence) else continue
    total += balance.amount
    deposits = new_money_in(account, balance, today, standards.new_money_days)
    new_money += deposits.sum(deposit => deposit.amount)
  }

  moved = moved_money(held, today, standards.evidence)
  total -= moved
  Savings {
    total: max(total - new_money, 0),
    overdraft: max(-total, 0),
    moved_money: moved,
    new_money,
    spent_new_money: max(new_money - max(total, 0), 0),
  }
}

// The numbers of the accounts that have no recent statement.
pub fn out_of_date(held: [Account], today: Date, rules: Evidence) -> List<Text> {
  held.filter_map(account => match recent_balance(account, today, rules) {
    some(_) => none
    none => some(account.statements[0].account_number)
  })
}

pub spec fn net_balance(held: [Account], today: Date, rules: Evidence) -> Int {
  held.sum(account => recent_balance(account, today, rules)?.amount.units else 0)
}

pub spec fn all_new_money(held: [Account], today: Date, standards: Standards) -> Int {
  held.sum(account => if recent_balance(account, today, standards.evidence) is some(balance) {
    new_money_in(account, balance, today, standards.new_money_days).sum(each => each.amount.units)
  } else {
    0
  })
}

spec fn cents(deposits: [Deposit]) -> Int { deposits.sum(each => each.amount.units) }

// The moved money, if the transfers through this one took all that was in the balances before it.
spec fn if_emptied_by(at: Int, transfers: [Deposit], balances: [DatedBalance]) -> Int {
  held_before(transfers[at].date, balances) + cents(transfers) - cents(transfers[..at + 1])
}

spec fn held_before(day: Date, balances: [DatedBalance]) -> Int {
  balances.sum(each => if each.amount > 0 and day > each.date { each.amount.units } else { 0 })
}

spec fn is_new(day: Date, balance: DatedBalance, today: Date, days: Int) -> Bool {
  today.day_number() - days < day.day_number() <= balance.date.day_number()
}

spec fn is_recent(statement: Statement, today: Date, rules: Evidence) -> Bool {
  0 <= time.days_between(statement.date, today) <= 31 + rules.grace_days
}
