// A deposit may be the net pay of two stubs.
import time { Date }
import ./application { Deposit, Papers, Person, Stub }
import ./income
import ./matching { Credit }
import ./money { Usd }
import ./sample_matches { credit, employment, matched, worker }
import ./sample_pay { AnyLag }
import ./samples {
  ann_banking, biweekly_deposits, explain_decline, household, later, statement, stub, today,
}
import ./standards { Evidence }

fn deposited(stubs: [Stub], given: [Credit]) -> List<Usd> {
  matched(stubs, given).map(deposits => deposits.sum(each => each.amount))
}

// Whether a deposit of 20 days ago is these checks of $300 and $500.
fn are_banked_together(older_days_ago: Int, newer_days_ago: Int, amount: Usd) -> Bool {
  stubs = [stub(older_days_ago, 400, 300), stub(newer_days_ago, 600, 500)]
  deposited(stubs, [credit(20, amount)]) == [300, 500]
}

test are_banked_together {
  20, 20, 800    => true
  20, 20, 800.01 => false
  20, 20, 799.99 => false
  20, 18, 800    => true
  20, 17, 800    => false
  61, 30, 800    => true
  31, 31, 800    => false
  51, 20, 800    => true
  52, 20, 800    => false
}

test "a deposit that's one stub's net pay isn't taken for two, and no stub pairs with itself" {
  stubs = [stub(20, 400, 300), stub(20, 600, 500), stub(20, 900, 800)]
  expect deposited(stubs, [credit(20, 800), credit(20, 1000), credit(20, 1100)]) == [0, 0, 800]
}

test "two checks in one deposit are an exact match, which names the payer and stops the guess" {
  papers = Papers { ..worker(), stubs: [0, 7, 14].map(days => stub(days, 1000, 800)) }
  (earlier, other) = (credit(21, 790, "BRANCH"), credit(0, 400, "CHILD SUPPORT"))
  found = employment([papers], [credit(7, 1600, "BRANCH"), earlier, other])
  expect found.jobs[0].without_stub == [earlier] and found.unrelated == [other]
}

type Day = Int where 0 <= it <= 40
type Fifth = Int where 0 <= it <= 9
type Cents = Int where 0 <= it <= 3

// No deposit is as small as one check, so none is matched in any other way.
test "each deposit in turn takes the oldest two checks that add up to it" (
  checks: List<(Fifth, Cents)>,
  banked: List<(Day, Cents)>,
) {
  stubs = checks.map(((fifth, cents)) => stub(fifth * 5, 600, Usd.units(40_000 + cents))).sorted()
  credits = banked
    .map(((day, cents)) => credit(day, Usd.units(80_001 + cents)))
    .sorted_by(each => each.date)

  var expected = stubs.map(_ => List<(Date, Usd)>())
  for each in credits {
    var pairs = List<(Date, Date, Int, Int)>()
    for j, newer in stubs {
      for i, older in stubs[..j] {
        if expected[i].is_empty()
            and expected[j].is_empty()
            and older.net + newer.net == each.amount
            and -2 <= time.days_between(newer.date, each.date) <= 10
            and time.days_between(older.date, newer.date) <= 31 {
          pairs.push((older.date, newer.date, i, j))
        }
      }
    }

    (_, _, i, j) = pairs.min() else continue
    for at in [i, j] { expected[at].push((each.date, stubs[at].net)) }
  }

  for at, deposits in matched(stubs, credits) {
    expect deposits.map(each => (each.date, Usd(each.amount))) == expected[at]
  }
}

// Checks are banked in order of `turn`, so any two may be neighbors.
data PaperCheck { turn: u8, goes_with_next: Bool, lag: AnyLag }

// Two people have four weekly stubs each, all within 31 days.
test "a check counts once, at its own net pay, whichever other it's banked with" (
  checks: [PaperCheck; 8],
  share_account: Bool,
) {
  // No two of these have the same sum as any others.
  stubs = List.filled_by(
    8,
    n => stub((n % 4) * 7 + (n / 4) * 10, 600, Usd.units(48_000 + 2.pow(n)), "Firm {n / 4}"),
  )

  var waiting = List.filled_by(8, n => n).sorted_by(n => checks[n].turn), deposits = List<Deposit>()
  while waiting.pop() is some(n) {
    var date = stubs[n].date, amount = stubs[n].net
    if checks[n].goes_with_next and waiting.pop() is some(other) {
      date = max(date, stubs[other].date)
      amount += stubs[other].net
    }

    deposits.push(Deposit { date: later(date, checks[n].lag), amount, from: "BRANCH" })
  }

  ann = Papers { stubs: stubs[..4], statements: [statement("1", deposits)] }
  bo = Papers { stubs: stubs[4..], statements: if share_account { ann.statements } else { [] } }
  found = income.assess([ann, bo], today(), Evidence {})
  expect found.monthly == 5200 and found.set_aside == [] and found.guessed_payers == []

  payments = found.sources.flat_map(source => source.payments)
  expect payments.size == 8 and payments.all(payment => payment.deposited == payment.stub_net)
}

test "weekly checks that are banked two at a time count once" {
  stubs = List.filled_by(6, week => stub(week * 7, 600, 480))
  applicant = Person { ..ann_banking(biweekly_deposits(3, 960, "BRANCH DEPOSIT")), stubs }
  expect explain_decline(household([applicant])) == """
    Income
      Acme Inc.: $2,600.00 a month.
        Paid every week: $3,600.00 over 6 paydays.

    Any one of these would be enough
      Stubs or deposits that show another $1,600.00 a month of steady income.
      A voucher that pays another $533.34 of the rent each month.

    """
}

test "a couple's checks in one deposit count once" {
  applicant = ann_banking(biweekly_deposits(3, 1543.53, "BRANCH DEPOSIT"), days_ago: 1)
  stubs = [0, 14, 28].map(days => stub(days, 700, 582.35, "Bolt Cleaning"))
  expect explain_decline(household([applicant, Person { ..applicant, name: "Bo", stubs }])) == """
    Income
      Acme Inc.: $2,600.00 a month.
        Paid every two weeks: $3,600.00 over 3 paydays.
      Bolt Cleaning: $1,516.66 a month.
        Paid every two weeks: $2,100.00 over 3 paydays.

    Any one of these would be enough
      Stubs or deposits that show another $83.34 a month of steady income.
      A voucher that pays another $27.78 of the rent each month.

    """
}
