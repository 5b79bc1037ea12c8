// Stubs and deposits, given and generated, for the tests of which deposit is whose pay.
import ./application { Papers, Stub }
import ./bank
import ./jobs { Employment }
import ./matching { Credit, Pay }
import ./money { Usd }
import ./payers
import ./samples { deposit, statement, stub }

pub fn credit(
  days_ago: Int,
  amount: Usd,
  from: Str = "PAYROLL",
  account: Size = 0,
  holder: Size = 0,
) -> Credit {
  Credit.new(deposit(days_ago, amount, from), account, holders: [holder])
}

pub fn matched(stubs: [Stub], given: [Credit]) -> List<List<Credit>> {
  var pays =
    stubs.map(each => Pay { stub: each, earner: 0, employer: payers.identify(each.employer) })
  var credits = copy given
  matching.match_up(edit pays, edit credits, 10)
  pays.map(pay => pay.deposits)
}

pub fn employment(people: [Papers], credits: [Credit]) -> Employment {
  jobs.find(people, bank.accounts(people), credits, 10)
}

pub fn worker(account: Str = "1") -> Papers {
  Papers { stubs: [stub(0, 1000, 800)], statements: [statement(account, [])] }
}

pub type UsualLag = Int where -2 <= it <= 4
pub type Wording = acme | adp | branch | mobile
