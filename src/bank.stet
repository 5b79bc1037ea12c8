// Merges bank statements into accounts, so that a joint account or statements that overlap count
// once.
import time { Date }
import unicode
import ./application { Deposit, Papers, Statement }
import ./money { Total, Usd }
import ./payers
import ./standards { Days, Evidence, Standards }
import ./steady

// The number is only for comparing. The holders are the positions of the people who handed in its
// statements.
pub data Account { number: Text, holders: List<Size>, statements: List<Statement> }

pub data Savings {
  total: Total,
  overdraft: Total? = none,
  moved_money: Total = 0,
  new_money: Total = 0,
  spent_new_money: Total = 0,  // The part of it that the accounts are too low to cover.
  out_of_date: List<Text>,     // The numbers of the accounts that have no recent statement.
}

pub fn accounts(people: [Papers]) -> List<Account> {
  // There's one account for each number, so a joint account can't count twice.
  claim every i, one in result {
    every j, other in result { i == j or one.number != other.number }
  }

  // Each statement is in its own account, which lists just the people who handed one in.
  claim every statement in all_statements(people) {
    any account in result { account.number == number_on(statement) }
  }

  claim every account in result { is_as_handed_in(account, people) }

  var found = Map<Text, Account>()
  for holder, papers in people {
    invariant every statement in all_statements(people[..holder]) {
      found.has(number_on(statement))
    }

    invariant every number, account in found {
      account.number == number
        and account.statements
          == all_statements(people[..holder]).filter(each => number_on(each) == number)
    }

    invariant every number, account in found {
      every who in account.holders { who < holder and shows(people[who].statements, number) }
    }

    invariant every who in 0..holder {
      every statement in people[who].statements {
        found.get(number_on(statement)) is some(account) and account.holders.has(who)
      }
    }

    for at, statement in papers.statements {
      spec done = all_statements(people[..holder]) + papers.statements[..at]

      invariant every each in done { found.has(number_on(each)) }
      invariant every number, account in found {
        account.number == number
          and account.statements == done.filter(each => number_on(each) == number)
      }

      invariant every number, account in found {
        every who in account.holders { who <= holder and shows(people[who].statements, number) }
      }

      invariant every who in 0..holder {
        every each in people[who].statements {
          found.get(number_on(each)) is some(account) and account.holders.has(who)
        }
      }

      invariant every each in papers.statements[..at] {
        found.get(number_on(each)) is some(account) and account.holders.has(holder)
      }

      number = letters_and_digits(statement.account_number)
      edit account = found.get_or_insert(number, Account { number, holders: [], statements: [] })
      account.holders.push_unique(holder)
      account.statements.push(statement)
    }
  }

  found.values().sorted_by(account => account.number)
}

// Finds who in `everyone` has handed in a statement of one of these people's accounts.
pub fn joint_holders(people: [Papers], everyone: [Papers]) -> List<Papers> {
  claim every other in result {
    any papers in people {
      any statement in other.statements { shows(papers.statements, number_on(statement)) }
    }
  }

  everyone.filter(other => people.any(papers => share_an_account(papers, other)))
}

fn share_an_account(a: Papers, b: Papers) -> Bool {
  numbers = account_numbers(a)
  b.statements.any(statement => numbers.has(letters_and_digits(statement.account_number)))
}

pub fn account_numbers(papers: Papers) -> Set<Text> {
  claim every number: Text { result.has(number) == shows(papers.statements, number) }

  Set.of(papers.statements.map(statement => letters_and_digits(statement.account_number)))
}

fn letters_and_digits(number: Str) -> Text {
  folded = unicode.name_key(number)
  unicode.split_where(folded, c => not unicode.is_letter(c) and not unicode.is_digit(c)).join("")
}

// Returns each deposit once, in order. Two of one amount on one day are both real only if a single
// statement shows both, since two people may describe one differently.
pub fn Account.deposits(self) -> List<Deposit> {
  // A deposit counts as often as on the statement that shows it most, so none is lost or doubled.
  claim every entry: Entry { is_most_shown(copies(result, entry), @statements, entry) }

  // A mark on any copy holds, and no mark is made up.
  claim every mark: Mark {
    is_marked(result, mark) == @statements.any(statement => is_marked(statement.deposits, mark))
  }

  // The first wording of a deposit is kept, so an excerpt can't rename part of a payer's series.
  longest_first = @statements
    .sorted_by(statement => statement.deposits.sorted())
    .sorted_by(statement => -statement.deposits.size)

  var found = List<Deposit>()
  for at, statement in longest_first {
    invariant every entry: Entry {
      is_most_shown(copies(found, entry), longest_first[..at], entry)
    }

    invariant every mark: Mark {
      is_marked(found, mark) == longest_first[..at].any(done => is_marked(done.deposits, mark))
    }

    found = merge(found, statement.deposits.sorted())
  }

  found.sorted()
}

// What two deposits with one date and amount have in common, with the surest first.
type Likeness = payer_and_marks | payer | marks | nothing_else

fn could_be_copies(a: Deposit, b: Deposit, likeness: Likeness) -> Bool {
  a.date == b.date and a.amount == b.amount and match likeness {
    :payer_and_marks => has_same_marks(a, b) and has_same_payer(a, b)
    :payer => has_same_payer(a, b)
    :marks => has_same_marks(a, b)
    :nothing_else => true
  }
}

fn has_same_payer(a: Deposit, b: Deposit) -> Bool {
  payers.identify_on_deposit(a.from) == payers.identify_on_deposit(b.from)
}

fn has_same_marks(a: Deposit, b: Deposit) -> Bool {
  a.one_time == b.one_time and a.transfer == b.transfer and a.not_wages == b.not_wages
}

// Adds one statement's deposits to those that are known already.
fn merge(take known: List<Deposit>, take shown: List<Deposit>) -> List<Deposit> {
  claim every entry: Entry {
    copies(result, entry) == max(copies(old known, entry), copies(old shown, entry))
  }

  claim every mark: Mark {
    is_marked(result, mark) == (is_marked(old known, mark) or is_marked(old shown, mark))
  }

  var on_both = take_copies(:payer_and_marks, edit known, edit shown)
  on_both += take_copies(:payer, edit known, edit shown)
  on_both += take_copies(:marks, edit known, edit shown)
  on_both += take_copies(:nothing_else, edit known, edit shown)
  on_both + known + shown
}

// Takes out the deposits that are in both lists, and returns each with the marks of either copy.
fn take_copies(
  likeness: Likeness,
  edit known: List<Deposit>,
  edit shown: List<Deposit>,
) -> List<Deposit> {
  claim every entry: Entry {
    copies(result, entry) + copies(known, entry) == copies(old known, entry)
      and copies(result, entry) + copies(shown, entry) == copies(old shown, entry)
  }

  claim if likeness is :nothing_else {
    every entry: Entry { copies(known, entry) == 0 or copies(shown, entry) == 0 }
  }

  claim every mark: Mark {
    (is_marked(result, mark) or is_marked(known, mark) or is_marked(shown, mark))
      == (is_marked(old known, mark) or is_marked(old shown, mark))
  }

  var taken = List<Deposit>()
  all = replace(edit known, [])
  for at, deposit in all {
    invariant every entry: Entry {
      copies(taken, entry) + copies(known, entry) == copies(all[..at], entry)
        and copies(taken, entry) + copies(shown, entry) == copies(old shown, entry)
    }

    invariant every mark: Mark {
      (is_marked(taken, mark) or is_marked(known, mark) or is_marked(shown, mark))
        == (is_marked(all[..at], mark) or is_marked(old shown, mark))
    }

    match shown.find_where(other => could_be_copies(deposit, other, likeness)) {
      some(n) => taken.push(with_marks_of(deposit, shown.remove(n)))
      none => known.push(deposit)
    }
  }

  taken
}

fn with_marks_of(deposit: Deposit, other: Deposit) -> Deposit {
  Deposit {
    ..deposit,
    one_time: deposit.one_time or other.one_time,
    transfer: deposit.transfer or other.transfer,
    not_wages: deposit.not_wages or other.not_wages,
  }
}

// Returns the deposits whose copies on another holder's statements are marked as transfers.
pub fn Account.transfers_on(self, other: Account) -> List<Deposit> {
  claim every deposit in result { other.marks_transfer(deposit.date, deposit.amount) }

  var unpaired = @deposits(), shown = other.deposits(), found = List<Deposit>()
  if not shown.any(each => each.transfer) { return [] }
  prove every each in shown {
    if each.transfer {
      is_marked(shown, :transfer(Entry { date: each.date, amount: each.amount }))
    }
  }

  for likeness in Likeness.all {
    invariant every each in shown {
      not each.transfer or other.marks_transfer(each.date, each.amount)
    }

    for deposit in replace(edit unpaired, []) {
      match shown.find_where(each => could_be_copies(deposit, each, likeness)) {
        some(n) => if shown.remove(n).transfer { found.push(deposit) }
        none => unpaired.push(deposit)
      }
    }
  }

  found
}

data DatedBalance { date: Date, amount: Usd }

// The latest balance, if it's recent. Where statements of one day disagree, the lower one counts.
fn Account.balance(self, today: Date, rules: Evidence) -> DatedBalance? {
  claim (result is not none) == @statements.any(statement => is_recent(statement, today, rules))
  claim if result is some(balance) {
    any latest in @statements {
      latest.balance == balance.amount
        and latest.date == balance.date
        and is_recent(latest, today, rules)
        and every other in @statements {
          other.date > today
            or other.date < latest.date
            or (other.date == latest.date and other.balance >= balance.amount)
        }
    }
  }

  issued = @statements.filter(statement => statement.date <= today)
  latest = try issued.max_by(statement => (statement.date, -statement.balance))
  if steady.is_overdue(latest.date, :monthly, today, rules) { return none }
  DatedBalance { date: latest.date, amount: latest.balance }
}

// The one-time deposits that came in lately, and by the day of the balance.
fn Account.new_money(self, balance: DatedBalance, today: Date, days: Days) -> List<Deposit> {
  proved require balance.date <= today

  claim result == @deposits()
    .filter(each => each.one_time and not each.transfer and is_new(each.date, balance, today, days))

  // No deposit is taken more often than one statement shows it.
  claim every entry: Entry {
    copies(result, entry) == 0
      or any statement in @statements { copies(result, entry) <= copies(statement.deposits, entry) }
  }

  // No other statement can hide a one-time deposit, except by calling it a transfer.
  claim every entry: Entry {
    if is_new(entry.date, balance, today, days)
        and @statements.any(statement => is_marked(statement.deposits, :one_time(entry)))
        and not @marks_transfer(entry.date, entry.amount) {
      any each in result { is_copy(each, entry) }
    }
  }

  if days == 0 { return [] }  // This spares merging the statements.
  @deposits().filter(
    deposit => deposit.one_time
      and not deposit.transfer
      and deposit.date <= balance.date
      and time.days_between(deposit.date, today) < days
  )
}

// The transfers that came in by the day of a recent balance.
fn Account.moved_in(self, today: Date, rules: Evidence) -> List<Deposit> {
  // No transfer is taken more often than one statement shows it, and no statement can hide one.
  claim every entry: Entry {
    copies(result, entry) == 0
      or any statement in @statements { copies(result, entry) <= copies(statement.deposits, entry) }
  }

  claim every entry: Entry {
    (any each in result { is_copy(each, entry) })
      == (@marks_transfer(entry.date, entry.amount)
        and @balance(today, rules) is some(latest)
        and not entry.date > latest.date)
  }

  balance = @balance(today, rules) else return []

  // This spares merging the statements.
  if not @statements.any(statement => statement.deposits.any(each => each.transfer)) { return [] }
  @deposits().filter(deposit => deposit.transfer and deposit.date <= balance.date)
}

// The money that may be in the balance of the account that it left, as well as where it went.
pub fn moved_money(held: [Account], today: Date, rules: Evidence) -> Total {
  transfers = held.flat_map(account => account.moved_in(today, rules))
  balances = held.filter_map(account => account.balance(today, rules))
  in_two_balances(transfers.sorted_by(each => each.date), balances)
}

// A transfer doesn't say where it came from, so any balance from an earlier day may hold it.
fn in_two_balances(transfers: [Deposit], balances: [DatedBalance]) -> Total {
  // Every transfer comes off in full, unless the balances before one of them run out. And through
  // each, no more comes off than those balances hold.
  claim result.units <= cents(transfers)
  claim every at in 0..transfers.size { result.units <= if_emptied_by(at, transfers, balances) }
  claim result.units == cents(transfers)
    or any at in 0..transfers.size { result.units == if_emptied_by(at, transfers, balances) }

  var moved = Usd(0)
  for done, transfer in transfers {
    invariant every at in 0..done {
      moved.units <= if_emptied_by(at, transfers[..done], balances)
    }

    invariant moved.units == cents(transfers[..done]) or any at in 0..done {
      moved.units == if_emptied_by(at, transfers[..done], balances)
    }

    earlier = balances.sum(each => if each.date < transfer.date { max(each.amount, 0) } else { 0 })
    moved = min(moved + transfer.amount, earlier)
  }

  moved
}

// An overdraft comes off the other accounts, and so does new money, which may have been moved to
// them. A household that's left with less than nothing has no savings.
pub fn savings(held: [Account], today: Date, standards: Standards) -> Savings {
  claim result.moved_money == moved_money(held, today, standards.evidence)
  spec net = net_balance(held, today, standards.evidence) - result.moved_money.units
  claim result.new_money.units == all_new_money(held, today, standards)
  claim result.total.units == max(net - result.new_money.units, 0)
  claim (result.overdraft?.units else 0) == max(-net, 0)
  claim result.total.units - (result.overdraft?.units else 0) - result.spent_new_money.units
    == net - result.new_money.units

  var total = Usd(0), new_money = Usd(0), out_of_date = List<Text>()
  for account in held {
    match account.balance(today, standards.evidence) {
      some(balance) => {
        total += balance.amount
        deposits = account.new_money(balance, today, standards.new_money_days)
        new_money += deposits.sum(deposit => deposit.amount)
      }
      none => out_of_date.push(account.statements[0].account_number)
    }
  }

  moved = moved_money(held, today, standards.evidence)
  total -= moved
  Savings {
    total: max(total - new_money, 0),
    overdraft: if total < 0 { -total } else { none },
    moved_money: moved,
    new_money,
    spent_new_money: max(new_money - max(total, 0), 0),
    out_of_date,
  }
}

pub spec fn net_balance(held: [Account], today: Date, rules: Evidence) -> Int {
  held.sum(account => account.balance(today, rules)?.amount.units else 0)
}

pub spec fn all_new_money(held: [Account], today: Date, standards: Standards) -> Int {
  held.sum(account => if account.balance(today, standards.evidence) is some(balance) {
    account.new_money(balance, today, standards.new_money_days).sum(each => each.amount.units)
  } else {
    0
  })
}

spec fn cents(deposits: [Deposit]) -> Int { deposits.sum(each => each.amount.units) }

// The moved money, if the transfers through this one took all that was in the balances before it.
spec fn if_emptied_by(at: Int, transfers: [Deposit], balances: [DatedBalance]) -> Int {
  held_before(transfers[at].date, balances) + cents(transfers) - cents(transfers[..at + 1])
}

spec fn held_before(day: Date, balances: [DatedBalance]) -> Int {
  balances.sum(each => if each.amount > 0 and day > each.date { each.amount.units } else { 0 })
}

spec fn is_new(day: Date, balance: DatedBalance, today: Date, days: Int) -> Bool {
  today.day_number() - days < day.day_number() <= balance.date.day_number()
}

spec fn number_on(statement: Statement) -> Text { letters_and_digits(statement.account_number) }

spec fn all_statements(people: [Papers]) -> [Statement] {
  people.flat_map(papers => papers.statements)
}

pub spec fn shows(statements: [Statement], number: Text) -> Bool {
  any statement in statements { number_on(statement) == number }
}

spec fn is_as_handed_in(account: Account, people: [Papers]) -> Bool {
  account.statements == all_statements(people).filter(each => number_on(each) == account.number)
    and every who, papers in people {
      account.holders.has(who) == shows(papers.statements, account.number)
    }
}

spec fn is_recent(statement: Statement, today: Date, rules: Evidence) -> Bool {
  0 <= time.days_between(statement.date, today) <= 31 + rules.grace_days
}

// What two copies of a deposit have in common.
spec data Entry { date: Date, amount: Usd }

spec fn is_copy(deposit: Deposit, entry: Entry) -> Bool {
  deposit.date == entry.date and deposit.amount == entry.amount
}

spec fn copies(deposits: [Deposit], entry: Entry) -> Int {
  deposits.count(deposit => is_copy(deposit, entry))
}

spec fn is_most_shown(count: Int, statements: [Statement], entry: Entry) -> Bool {
  (every statement in statements { copies(statement.deposits, entry) <= count })
    and (count == 0 or any statement in statements { copies(statement.deposits, entry) == count })
}

spec type Mark = one_time(Entry) | transfer(Entry) | not_wages(Entry)

spec fn has_mark(deposit: Deposit, mark: Mark) -> Bool {
  match mark {
    :one_time(entry) => deposit.one_time and is_copy(deposit, entry)
    :transfer(entry) => deposit.transfer and is_copy(deposit, entry)
    :not_wages(entry) => deposit.not_wages and is_copy(deposit, entry)
  }
}

spec fn is_marked(deposits: [Deposit], mark: Mark) -> Bool {
  any deposit in deposits { has_mark(deposit, mark) }
}

pub spec fn Account.marks_transfer(self, date: Date, amount: Usd) -> Bool {
  @statements.any(statement => is_marked(statement.deposits, :transfer(Entry { date, amount })))
}
