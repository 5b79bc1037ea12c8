// Lists the deposits in all of the accounts, and sorts them by how they're marked.
import ./application { Deposit }
import ./bank { Account }
import ./matching { Credit, cents }

// The deposit's account and that account's holders are given by position.
pub data Banked { deposit: Deposit, account: Size, holders: List<Size> }

pub fn Banked.credit(self) -> Credit { Credit.new(@deposit, @account, @holders) }

pub type Mark = transfer | one_time | not_wages | unmarked

// A deposit that has several marks goes by the first of these.
pub fn Banked.mark(self) -> Mark {
  if @deposit.transfer {
    :transfer
  } else if @deposit.one_time {
    :one_time
  } else if @deposit.not_wages {
    :not_wages
  } else {
    :unmarked
  }
}

pub fn deposits_in(accounts: [Account]) -> List<Banked> {
  claim result.map(each => each.deposit) == accounts.flat_map(account => account.deposits())

  var banked = List<Banked>()
  for at, account in accounts {
    banked += account.deposits()
      .map(deposit => Banked { deposit, account: at, holders: account.holders })
  }

  banked
}

pub fn credits_marked(banked: [Banked], mark: Mark) -> List<Credit> {
  claim cents(result) == cents_marked(banked, mark)
  claim every credit in result {
    any each in banked {
      each.mark() == mark
        and each.deposit.date == credit.date
        and each.deposit.amount == credit.amount
    }
  }

  var credits = List<Credit>()
  for each in banked {
    if each.mark() == mark { credits.push(each.credit()) }
  }

  credits
}

// Any deposit that's marked `one_time` may show that a bonus was banked, even if it's also marked
// `transfer`.
pub fn possible_bonuses(banked: [Banked]) -> List<Credit> {
  banked.filter(each => each.deposit.one_time).map(each => each.credit())
}

pub spec fn cents_marked(banked: [Banked], mark: Mark) -> Int {
  banked.sum(each => if each.mark() == mark { each.deposit.amount.units } else { 0 })
}
