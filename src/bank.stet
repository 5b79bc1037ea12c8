// Merges bank statements into accounts, so that a joint account or statements that overlap count
// once.
import time { Date }
import unicode
import ./application { Deposit, Papers, Statement }
import ./money { Usd }
import ./payers

// The number is only for comparing. The holders are the positions of the people who handed in its
// statements.
pub data Account { number: Text, holders: List<Size>, statements: List<Statement> }

pub fn accounts(people: [Papers]) -> List<Account> {
  // There's one account for each number, so a joint account can't count twice.
  claim every i, one in result {
    every j, other in result { i == j or one.number != other.number }
  }

  // Each statement is in its own account, which lists just the people who handed one in.
  claim every statement in all_statements(people) {
    any account in result { account.number == number_on(statement) }
  }

  claim every account in result { is_as_handed_in(account, people) }

  var found = Map<Text, Account>()
  for holder, papers in people {
    invariant every statement in all_statements(people[..holder]) {
      found.has(number_on(statement))
    }

    invariant every number, account in found {
      account.number == number
        and account.statements
          == all_statements(people[..holder]).filter(each => number_on(each) == number)
    }

    invariant every number, account in found {
      every who in account.holders { who < holder and shows(people[who].statements, number) }
    }

    invariant every who in 0..holder {
      every statement in people[who].statements {
        found.get(number_on(statement)) is some(account) and account.holders.has(who)
      }
    }

    for at, statement in papers.statements {
      spec done = all_statements(people[..holder]) + papers.statements[..at]

      invariant every each in done { found.has(number_on(each)) }
      invariant every number, account in found {
        account.number == number
          and account.statements == done.filter(each => number_on(each) == number)
      }

      invariant every number, account in found {
        every who in account.holders { who <= holder and shows(people[who].statements, number) }
      }

      invariant every who in 0..holder {
        every each in people[who].statements {
          found.get(number_on(each)) is some(account) and account.holders.has(who)
        }
      }

      invariant every each in papers.statements[..at] {
        found.get(number_on(each)) is some(account) and account.holders.has(holder)
      }

      number = letters_and_digits(statement.account_number)
      edit account = found.get_or_insert(number, Account { number, holders: [], statements: [] })
      account.holders.push_unique(holder)
      account.statements.push(statement)
    }
  }

  found.values().sorted_by(account => account.number)
}

// Finds who in `everyone` has handed in a statement of one of these people's accounts.
pub fn joint_holders(people: [Papers], everyone: [Papers]) -> List<Papers> {
  claim every other in result {
    any papers in people {
      any statement in other.statements { shows(papers.statements, number_on(statement)) }
    }
  }

  everyone.filter(other => people.any(papers => share_an_account(papers, other)))
}

fn share_an_account(a: Papers, b: Papers) -> Bool {
  numbers = account_numbers(a)
  b.statements.any(statement => numbers.has(letters_and_digits(statement.account_number)))
}

pub fn account_numbers(papers: Papers) -> Set<Text> {
  claim every number: Text { result.has(number) == shows(papers.statements, number) }

  Set.of(papers.statements.map(statement => letters_and_digits(statement.account_number)))
}

fn letters_and_digits(number: Str) -> Text {
  folded = unicode.name_key(number)
  unicode.split_where(folded, c => not unicode.is_letter(c) and not unicode.is_digit(c)).join("")
}

// Returns each deposit once, in order. Two of one amount on one day are both real only if a single
// statement shows both, since two people may describe one differently.
pub fn Account.deposits(self) -> List<Deposit> {
  // A deposit counts as often as on the statement that shows it most, so none is lost or doubled.
  claim every entry: Entry { is_most_shown(copies(result, entry), @statements, entry) }

  // A mark on any copy holds, and no mark is made up.
  claim every mark: Mark {
    is_marked(result, mark) == @statements.any(statement => is_marked(statement.deposits, mark))
  }

  // The first wording of a deposit is kept, so an excerpt can't rename part of a payer's series.
  longest_first = @statements
    .sorted_by(statement => statement.deposits.sorted())
    .sorted_by(statement => -statement.deposits.size)

  var found = List<Deposit>()
  for at, statement in longest_first {
    invariant every entry: Entry {
      is_most_shown(copies(found, entry), longest_first[..at], entry)
    }

    invariant every mark: Mark {
      is_marked(found, mark) == longest_first[..at].any(done => is_marked(done.deposits, mark))
    }

    found = merge(found, statement.deposits.sorted())
  }

  found.sorted()
}

// What two deposits with one date and amount have in common, with the surest first.
type Likeness = payer_and_marks | payer | marks | nothing_else

fn could_be_copies(a: Deposit, b: Deposit, likeness: Likeness) -> Bool {
  a.date == b.date and a.amount == b.amount and match likeness {
    :payer_and_marks => has_same_marks(a, b) and has_same_payer(a, b)
    :payer => has_same_payer(a, b)
    :marks => has_same_marks(a, b)
    :nothing_else => true
  }
}

fn has_same_payer(a: Deposit, b: Deposit) -> Bool {
  payers.identify_on_deposit(a.from) == payers.identify_on_deposit(b.from)
}

fn has_same_marks(a: Deposit, b: Deposit) -> Bool {
  a.one_time == b.one_time and a.transfer == b.transfer and a.not_wages == b.not_wages
}

// Adds one statement's deposits to those that are known already.
fn merge(take known: List<Deposit>, take shown: List<Deposit>) -> List<Deposit> {
  claim every entry: Entry {
    copies(result, entry) == max(copies(old known, entry), copies(old shown, entry))
  }

  claim every mark: Mark {
    is_marked(result, mark) == (is_marked(old known, mark) or is_marked(old shown, mark))
  }

  var on_both = take_copies(:payer_and_marks, edit known, edit shown)
  on_both += take_copies(:payer, edit known, edit shown)
  on_both += take_copies(:marks, edit known, edit shown)
  on_both += take_copies(:nothing_else, edit known, edit shown)
  on_both + known + shown
}

// Takes out the deposits that are in both lists, and returns each with the marks of either copy.
fn take_copies(
  likeness: Likeness,
  edit known: List<Deposit>,
  edit shown: List<Deposit>,
) -> List<Deposit> {
  claim every entry: Entry {
    copies(result, entry) + copies(known, entry) == copies(old known, entry)
      and copies(result, entry) + copies(shown, entry) == copies(old shown, entry)
  }

  claim if likeness is :nothing_else {
    every entry: Entry { copies(known, entry) == 0 or copies(shown, entry) == 0 }
  }

  claim every mark: Mark {
    (is_marked(result, mark) or is_marked(known, mark) or is_marked(shown, mark))
      == (is_marked(old known, mark) or is_marked(old shown, mark))
  }

  var taken = List<Deposit>()
  all = replace(edit known, [])
  for at, deposit in all {
    invariant every entry: Entry {
      copies(taken, entry) + copies(known, entry) == copies(all[..at], entry)
        and copies(taken, entry) + copies(shown, entry) == copies(old shown, entry)
    }

    invariant every mark: Mark {
      (is_marked(taken, mark) or is_marked(known, mark) or is_marked(shown, mark))
        == (is_marked(all[..at], mark) or is_marked(old shown, mark))
    }

    match shown.find_where(other => could_be_copies(deposit, other, likeness)) {
      some(n) => taken.push(with_marks_of(deposit, shown.remove(n)))
      none => known.push(deposit)
    }
  }

  taken
}

fn with_marks_of(deposit: Deposit, other: Deposit) -> Deposit {
  Deposit {
    ..deposit,
    one_time: deposit.one_time or other.one_time,
    transfer: deposit.transfer or other.transfer,
    not_wages: deposit.not_wages or other.not_wages,
  }
}

// Returns the deposits whose copies on another holder's statements are marked as transfers.
pub fn Account.transfers_on(self, other: Account) -> List<Deposit> {
  claim every deposit in result { other.marks_transfer(deposit.date, deposit.amount) }

  var unpaired = @deposits(), shown = other.deposits(), found = List<Deposit>()
  if not shown.any(each => each.transfer) { return [] }
  prove every each in shown {
    if each.transfer {
      is_marked(shown, :transfer(Entry { date: each.date, amount: each.amount }))
    }
  }

  for likeness in Likeness.all {
    invariant every each in shown {
      not each.transfer or other.marks_transfer(each.date, each.amount)
    }

    for deposit in replace(edit unpaired, []) {
      match shown.find_where(each => could_be_copies(deposit, each, likeness)) {
        some(n) => if shown.remove(n).transfer { found.push(deposit) }
        none => unpaired.push(deposit)
      }
    }
  }

  found
}

spec fn number_on(statement: Statement) -> Text { letters_and_digits(statement.account_number) }

spec fn all_statements(people: [Papers]) -> [Statement] {
  people.flat_map(papers => papers.statements)
}

pub spec fn shows(statements: [Statement], number: Text) -> Bool {
  any statement in statements { number_on(statement) == number }
}

spec fn is_as_handed_in(account: Account, people: [Papers]) -> Bool {
  account.statements == all_statements(people).filter(each => number_on(each) == account.number)
    and every who, papers in people {
      account.holders.has(who) == shows(papers.statements, account.number)
    }
}

// What two copies of a deposit have in common.
pub spec data Entry { date: Date, amount: Usd }

pub spec fn is_copy(deposit: Deposit, entry: Entry) -> Bool {
  deposit.date == entry.date and deposit.amount == entry.amount
}

pub spec fn copies(deposits: [Deposit], entry: Entry) -> Int {
  deposits.count(deposit => is_copy(deposit, entry))
}

spec fn is_most_shown(count: Int, statements: [Statement], entry: Entry) -> Bool {
  (every statement in statements { copies(statement.deposits, entry) <= count })
    and (count == 0 or any statement in statements { copies(statement.deposits, entry) == count })
}

pub spec type Mark = one_time(Entry) | transfer(Entry) | not_wages(Entry)

spec fn has_mark(deposit: Deposit, mark: Mark) -> Bool {
  match mark {
    :one_time(entry) => deposit.one_time and is_copy(deposit, entry)
    :transfer(entry) => deposit.transfer and is_copy(deposit, entry)
    :not_wages(entry) => deposit.not_wages and is_copy(deposit, entry)
  }
}

pub spec fn is_marked(deposits: [Deposit], mark: Mark) -> Bool {
  any deposit in deposits { has_mark(deposit, mark) }
}

pub spec fn Account.marks_transfer(self, date: Date, amount: Usd) -> Bool {
  @statements.any(statement => is_marked(statement.deposits, :transfer(Entry { date, amount })))
}
