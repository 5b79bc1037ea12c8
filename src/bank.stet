// Merges bank statements into accounts, so that a joint account or statements that overlap count
// once.
import time { Date }
import unicode
import ./application { Deposit, Papers, Statement }
import ./money { Usd }
import ./payers

// The number is only for comparing. The holders are the positions of the people who handed in its
// statements.
pub data Account { number: Text, holders: List<Size>, statements: List<Statement> }

pub fn accounts(people: [Papers]) -> List<Account> {
  // There's one account for each number, so a joint account can't count twice.
  claim every i, one in result {
    every j, other in result { i == j or one.number != other.number }
  }

  // Each statement is in its own account, which lists just the people who handed one in.
  claim every statement in all_statements(people) {
    any account in result { account.number == number_on(statement) }
  }

  claim every account in result { is_as_handed_in(account, people) }

  var found = Map<Text, Account>()
  for holder, papers in people {
    invariant every statement in all_statements(people[..holder]) {
      found.has(number_on(statement))
    }

    invariant every number, account in found {
      account.number == number
        and account.statements
          == all_statements(people[..holder]).filter(each => number_on(each) == number)
    }

    invariant every number, account in found {
      every who in account.holders { who < holder and shows(people[who].statements, number) }
    }

    invariant every who in 0..holder {
      every statement in people[who].statements {
        found.get(number_on(statement)) is some(account) and account.holders.has(who)
      }
    }

    for at, statement in papers.statements {
      spec done = all_statements(people[..holder]) + papers.statements[..at]

      invariant every each in done { found.has(number_on(each)) }
      invariant every number, account in found {
        account.number == number
          and account.statements == done.filter(each => number_on(each) == number)
      }

      invariant every number, account in found {
        every who in account.holders { who <= holder and shows(people[who].statements, number) }
      }

      invariant every who in 0..holder {
        every each in people[who].statements {
          found.get(number_on(each)) is some(account) and account.holders.has(who)
        }
      }

      invariant every each in papers.statements[..at] {
        found.get(number_on(each)) is some(account) and account.holders.has(holder)
      }

      number = letters_and_digits(statement.account_number)
      edit account = found.get_or_insert(number, Account { number, holders: [], statements: [] })
      account.holders.push_unique(holder)
      account.statements.push(statement)
    }
  }

  found.values().sorted_by(account => account.number)
}

// Finds who in `everyone` has handed in a statement of one of these people's accounts.
pub fn joint_holders(people: [Papers], everyone: [Papers]) -> List<Papers> {
  claim every other in result {
    any papers in people {
      any statement in other.statements { shows(papers.statements, number_on(statement)) }
    }
  }

  everyone.filter(other => people.any(papers => share_an_account(papers, other)))
}

fn share_an_account(a: Papers, b: Papers) -> Bool {
  numbers = account_numbers(a)
  b.statements.any(statement => numbers.has(letters_and_digits(statement.account_number)))
}

pub fn account_numbers(papers: Papers) -> Set<Text> {
  claim every number: Text { result.has(number) == shows(papers.statements, number) }

  Set.of(papers.statements.map(statement => letters_and_digits(statement.account_number)))
}

fn letters_and_digits(number: Str) -> Text {
  folded = unicode.name_key(number)
  unicode.split_where(folded, c => not unicode.is_letter(c) and not unicode.is_digit(c)).join("")
}

// Returns each deposit once, in order. Two of one amount on one day are both real only if a single
// statement shows both, since two people may describe one differently.
pub fn Account.deposits(self) -> List<Deposit> {
  // A deposit counts as often as on the statement that shows it most, so none is lost or doubled.
  claim every entry: Entry { is_most_shown(copies(result, entry), @statements, entry) }

  // A mark on any copy holds, and no mark is made up.
  claim every mark: Mark {
    is_marked(result, mark) == @statements.any(statement => is_marked(statement.deposits, mark))
  }

  // The first wording of a deposit is kept, so an excerpt can't rename part of a payer's series.
  longest_first = @statements
    .sorted_by(statement => statement.deposits.sorted())
    .sorted_by(statement => -statement.deposits.size)

  var found = List<Deposit>()
  for at, statement in longest_first {
    invariant every entry: Entry {
      is_most_shown(copies(found, entry), longest_first[..at], entry)
    }

    invariant every mark: Mark {
      is_marked(found, mark) == longest_first[..at].any(done => is_marked(done.deposits, mark))
    }

    found = merge(found, statement.deposits.sorted())
  }

  found.sorted()
}

// What two deposits with one date and amount have in common, with the surest first.
type Likeness = payer_and_marks | payer | marks | nothing_else

// The likeness is chosen outside the search, which is the hot loop for long statements.
fn find_copy(a: Deposit, shown: [Deposit], likeness: Likeness) -> Size? {
  match likeness {
    :payer_and_marks =>
      shown.find_where(b => could_be_copies(a, b) and has_same_marks(a, b) and has_same_payer(a, b))
    :payer => shown.find_where(b => could_be_copies(a, b) and has_same_payer(a, b))
    :marks => shown.find_where(b => could_be_copies(a, b) and has_same_marks(a, b))
    :nothing_else => shown.find_where(b => could_be_copies(a, b))
  }
}

fn could_be_copies(a: Deposit, b: Deposit) -> Bool { a.date == b.date and a.amount == b.amount }

fn has_same_payer(a: Deposit, b: Deposit) -> Bool {
  payers.identify_on_deposit(a.from) == payers.identify_on_deposit(b.from)
}

fn has_same_marks(a: Deposit, b: Deposit) -> Bool {
  a.one_time == b.one_time and a.transfer == b.transfer and a.not_wages == b.not_wages
}

// Adds one statement's deposits to those that are known already.
fn merge(take known: List<Deposit>, take shown: List<Deposit>) -> List<Deposit> {
  claim every entry: Entry {
    copies(result, entry) == max(copies(old known, entry), copies(old shown, entry))
  }

  claim every mark: Mark {
    is_marked(result, mark) == (is_marked(old known, mark) or is_marked(old shown, mark))
  }

  on_both = pair_off(edit known, edit shown)
  as_one(on_both) + known + shown
}

// One deposit, as it's known already and as another statement shows it.
data Copies { known: Deposit, shown: Deposit }

// Takes out the deposits that are in both lists, and pairs off the most alike first.
fn pair_off(edit known: List<Deposit>, edit shown: List<Deposit>) -> List<Copies> {
  claim are_taken_from(result, old known, old shown, known, shown)
  claim every entry: Entry { copies(known, entry) == 0 or copies(shown, entry) == 0 }

  var pairs = List<Copies>()
  for likeness in Likeness.all {
    invariant are_taken_from(pairs, old known, old shown, known, shown)

    pairs += pair_off_by(likeness, edit known, edit shown)
  }

  pairs
}

fn pair_off_by(
  likeness: Likeness,
  edit known: List<Deposit>,
  edit shown: List<Deposit>,
) -> List<Copies> {
  claim are_taken_from(result, old known, old shown, known, shown)
  claim if likeness is :nothing_else {
    every entry: Entry { copies(known, entry) == 0 or copies(shown, entry) == 0 }
  }

  var pairs = List<Copies>()
  all = replace(edit known, [])
  for at, deposit in all {
    invariant are_taken_from(pairs, all[..at], old shown, known, shown)

    match find_copy(deposit, shown, likeness) {
      some(n) => pairs.push(Copies { known: deposit, shown: shown.remove(n) })
      none => known.push(deposit)
    }
  }

  pairs
}

// Each deposit has the marks of either copy.
fn as_one(pairs: [Copies]) -> List<Deposit> {
  pairs.map(pair => with_marks_of(pair.known, pair.shown))
}

fn with_marks_of(deposit: Deposit, other: Deposit) -> Deposit {
  Deposit {
    ..deposit,
    one_time: deposit.one_time or other.one_time,
    transfer: deposit.transfer or other.transfer,
    not_wages: deposit.not_wages or other.not_wages,
  }
}

// Returns the deposits whose copies on another holder's statements are marked as transfers.
pub fn Account.transfers_on(self, other: Account) -> List<Deposit> {
  claim every deposit in result { other.marks_transfer(deposit.date, deposit.amount) }

  var shown = other.deposits()
  if not shown.any(each => each.transfer) { return [] }
  prove every each in shown {
    if each.transfer {
      is_marked(shown, :transfer(Entry { date: each.date, amount: each.amount }))
    }
  }

  var known = @deposits()
  pair_off(edit known, edit shown).filter(pair => pair.shown.transfer).map(pair => pair.known)
}

spec fn number_on(statement: Statement) -> Text { letters_and_digits(statement.account_number) }

spec fn all_statements(people: [Papers]) -> [Statement] {
  people.flat_map(papers => papers.statements)
}

pub spec fn shows(statements: [Statement], number: Text) -> Bool {
  any statement in statements { number_on(statement) == number }
}

spec fn is_as_handed_in(account: Account, people: [Papers]) -> Bool {
  account.statements == all_statements(people).filter(each => number_on(each) == account.number)
    and every who, papers in people {
      account.holders.has(who) == shows(papers.statements, account.number)
    }
}

// What two copies of a deposit have in common.
pub spec data Entry { date: Date, amount: Usd }

pub spec fn is_copy(deposit: Deposit, entry: Entry) -> Bool {
  deposit.date == entry.date and deposit.amount == entry.amount
}

pub spec fn copies(deposits: [Deposit], entry: Entry) -> Int {
  deposits.count(deposit => is_copy(deposit, entry))
}

spec fn is_most_shown(count: Int, statements: [Statement], entry: Entry) -> Bool {
  (every statement in statements { copies(statement.deposits, entry) <= count })
    and (count == 0 or any statement in statements { copies(statement.deposits, entry) == count })
}

pub spec type Mark = one_time(Entry) | transfer(Entry) | not_wages(Entry)

spec fn has_mark(deposit: Deposit, mark: Mark) -> Bool {
  match mark {
    :one_time(entry) => deposit.one_time and is_copy(deposit, entry)
    :transfer(entry) => deposit.transfer and is_copy(deposit, entry)
    :not_wages(entry) => deposit.not_wages and is_copy(deposit, entry)
  }
}

pub spec fn is_marked(deposits: [Deposit], mark: Mark) -> Bool {
  any deposit in deposits { has_mark(deposit, mark) }
}

// Whether the pairs, with what's left of each list, have just the deposits and marks that it had.
spec fn are_taken_from(
  pairs: [Copies],
  known: [Deposit],
  shown: [Deposit],
  known_left: [Deposit],
  shown_left: [Deposit],
) -> Bool {
  (every entry: Entry {
    copies(as_one(pairs), entry) + copies(known_left, entry) == copies(known, entry)
      and copies(as_one(pairs), entry) + copies(shown_left, entry) == copies(shown, entry)
  })
    and (every mark: Mark {
      (is_marked(as_one(pairs), mark) or is_marked(known_left, mark) or is_marked(shown_left, mark))
        == (is_marked(known, mark) or is_marked(shown, mark))
    })
    and (every pair in pairs {
      shown.has(pair.shown) and could_be_copies(pair.known, pair.shown)
    })
    and every deposit in shown_left { shown.has(deposit) }
}

pub spec fn Account.marks_transfer(self, date: Date, amount: Usd) -> Bool {
  @statements.any(statement => is_marked(statement.deposits, :transfer(Entry { date, amount })))
}
