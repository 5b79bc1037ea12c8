// Pay has stopped once its next payday is overdue, by its stubs and by their deposits.
import time { Date }
import ./application { Deposit, Papers, Person, Stub }
import ./income
import ./money { Usd }
import ./sample_pay { AnyLag, calendar, finding }
import ./samples { ago, deposit, explain, household, income_of, later, statement, stub }
import ./schedule { Frequency }
import ./standards { Evidence }

test "pay that's overdue has stopped" {
  expect finding([(17, 500), (24, 500), (31, 500)]) is :steady(_)
  expect finding([(18, 500), (25, 500), (32, 500)]) == :stopped
  expect finding([(42, 500), (45, 100), (80, 900), (125, 300)]) == :stopped
}

test "irregular pay stops when monthly pay would" {
  expect finding([(41, 500), (45, 100), (80, 900), (125, 300)]).monthly() == 360
}

test "pay that's slow to reach the bank stops when its deposits do" {
  incomes = [17, 18].map(last => {
    deposits = [0, 7, 14].map(days => deposit(last + days, 900, "ADP"))
    income_of([stub(last + 18, 1200, 900)], deposits).monthly
  })

  expect incomes == [4333.33, 0]
}

test "split pay stops by its last part, and an odd payment's deposit doesn't keep pay going" {
  stubs = [25, 39, 53].map(days => stub(days, 1200, 900))
  expect income_of(stubs, [deposit(25, 800, "ADP"), deposit(24, 100, "ADP")]).monthly == 2600
  expect income_of(stubs + [stub(30, 50, 45)], [deposit(20, 45, "ADP")]).monthly == 0
}

test "pay has stopped just if its stubs and their deposits are all too old" (
  start: u8,
  lags: [AnyLag; 4],
) {
  irregular: List<Date> = [125, 80, 45, 41].map(ago)
  calendars = Frequency.all.map(frequency => calendar(frequency, start, 4))
  for paydays in calendars + [irregular] {
    stubs = List.filled_by(4, n => Stub { ..stub(0, 1200, Usd(900 + n)), date: paydays[n] })
    deposits = List.filled_by(4, n => Deposit {
      date: later(paydays[n], lags[n]),
      amount: stubs[n].net,
      from: "ADP",
    })

    papers = Papers { stubs, statements: [statement("1", deposits)] }
    last_seen = (paydays + deposits.map(each => each.date)).sorted()[7]
    allowed = (schedule.recognize(paydays)?.frequency else :monthly).days() + 10
    findings = [allowed, allowed + 1].map(
      days => income.assess([papers], later(last_seen, days), Evidence {}).sources[0].finding
    )
    expect findings[0] is :steady(_) and findings[1] == :stopped
  }
}

test "stubs that begin a week before their deposits don't make pay seem to have stopped" {
  applicant = Person {
    name: "Ann",
    stubs: [18, 25, 32].map(days => stub(days, 600, 480)),
    statements: [
      statement("1", [11, 18, 25].map(days => deposit(days, 480, "ACME PAYROLL")), days_ago: 8),
    ],
  }

  expect explain("accept", household([applicant], rent: 850)) == """
    Income
      Acme Inc.: $2,600.00 a month.
        Paid every week: $1,800.00 over 3 paydays.

    """
}
