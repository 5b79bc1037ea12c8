// One payer's paydays may be two monthly benefits.
import ./application { Application, Deposit, Papers, Person }
import ./income
import ./money { Usd }
import ./sample_pay { Cents, DayInSeries, benefits }
import ./samples {
  date, deposit, explain, explain_decline, household, income_of, later, payday, statement, stub,
  today,
}
import ./standards { Evidence }

fn source_count(deposits: [Deposit], min_paydays: Int = 3) -> Int {
  papers = Papers { statements: [statement("1", deposits)] }
  income.assess([papers], today(), Evidence { min_paydays }).sources.size
}

test "each of two benefits needs three paydays, as many as the standards ask for, and no gap" {
  expect [5, 6].map(count => source_count(benefits(count), min_paydays: 2)) == [1, 2]
  expect [7, 8].map(count => source_count(benefits(count), min_paydays: 4)) == [1, 2]
  expect source_count(benefits(4) + benefits(10)[6..]) == 1
}

test "benefits are dealt by the paydays under review" {
  expect source_count(benefits(6) + [deposit(each(-1, 7, 200), 50, "SSA")]) == 2
}

test "a job isn't two benefits, and nor is pay that keeps a schedule without its odd paydays" {
  expect income_of([stub(0, 900, 900)], benefits(6)).sources.size == 1

  // With the odd one, these would deal into two monthly sets.
  pay = [8, 23, 38, 53, 68, 84, 99].map(days => deposit(days, 900, "SSA"))
  expect [900, 50].map(amount => source_count(pay + [deposit(1, Usd(amount), "SSA")])) == [2, 1]
}

type BenefitDay = Int where 1 <= it <= 21
type DaysApart = Int where 3 <= it <= 7
type BenefitCount = Int where 6 <= it <= 12

// These are too close together to pass for one income that's paid twice a month.
test "two monthly benefits are judged alike from one agency and from two" (
  start: u8,
  day: BenefitDay,
  apart: DaysApart,
  count: BenefitCount,
  amounts: [Cents; 2],
  days_since: DayInSeries,
) {
  findings = [["SSA", "SSA"], ["SSA", "VA"]].map(agencies => {
    deposits = List.filled_by(count, n => Deposit {
      date: payday(start + n / 2, day + (n % 2) * apart),
      amount: Usd.units(amounts[n % 2]),
      from: agencies[n % 2],
    })

    holder = Papers { statements: [statement("1", deposits)] }
    review = later(deposits[count - 1].date, days_since)
    income.assess([holder, holder], review, Evidence { review_months: 12 }).sources
      .map(source => source.finding)
  })

  expect findings[0] == findings[1]
}

// Ann and Bo share an account, and have no stubs.
fn retirees(benefits: [(Str, Usd)]) -> List<Person> {
  deposits =
    benefits.map(((day, amount)) => Deposit { date: date(day), amount, from: "SSA TREAS 310" })
  ["Ann", "Bo"].map(name => Person { name, statements: [statement("1", deposits)] })
}

test "a couple's benefits from one agency are two incomes" {
  applicants = retirees([
    ("2026-10-14", 1500),
    ("2026-10-21", 1200),
    ("2026-11-10", 1500),
    ("2026-11-18", 1200),
    ("2026-12-09", 1500),
    ("2026-12-16", 1200),
  ])
  expect explain("accept", household(applicants, rent: 900)) == """
    Income
      SSA TREAS 310: $1,500.00 a month.
        Paid every month: $4,500.00 over 3 paydays.
      SSA TREAS 310: $1,200.00 a month.
        Paid every month: $3,600.00 over 3 paydays.

    """
}

test "a couple's benefits aren't taken for weekly pay with gaps" {
  applicants = retirees([
    ("2026-11-18", 1500),
    ("2026-11-25", 1200),
    ("2026-12-16", 1500),
    ("2026-12-23", 1200),
    ("2027-01-20", 1545),
    ("2027-01-27", 1236),
  ])
  expect explain_decline(Application { date: date("2027-01-29"), rent: 1000, applicants }) == """
    Income
      SSA TREAS 310: $1,515.00 a month.
        Paid every month: $4,545.00 over 3 paydays.
      SSA TREAS 310: $1,212.00 a month.
        Paid every month: $3,636.00 over 3 paydays.

    Any one of these would be enough
      Stubs or deposits that show another $273.00 a month of steady income.
      A voucher that pays another $91.00 of the rent each month.

    Papers that could help
      SSA TREAS 310: stubs or benefit statements, so that the gross amount can count.

    """
}
