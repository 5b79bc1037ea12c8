// What a steady income comes to in a month, and how much it takes to show one.
import ./application { Person }
import ./sample_pay { DayInSeries, even_pay, finding, reading }
import ./samples { ago, deposit, household, income_only, letter_for, statement, stub, today }
import ./standards { Standards }

test "each frequency becomes a monthly figure, rounded down" {
  expect finding([(0, 500), (7, 500), (14, 500)]).monthly() == 2166.66
  expect finding([(28, 1200), (0, 1200), (14, 1200)]).monthly() == 2600
  expect finding([(8, 1200), (24, 1200), (39, 1200)]).monthly() == 2400
  expect finding([(7, 900), (38, 1000), (68, 1100)]).monthly() == 1000
}

test "a payday with nothing to show counts as nothing" {
  expect finding([(0, 600), (7, 600), (21, 600)]).monthly() == 1950
}

test "payments on one day make one payday" {
  expect finding([(0, 500), (0, 500), (7, 1000)]) == :too_few_paydays
  expect finding([]) == :too_few_paydays
}

test "irregular pay is averaged over the months since it began, lean ones too" {
  expect finding([(2, 700), (5, 300), (50, 1400), (100, 900), (103, 700)]) == :steady(Average {
    frequency: none,
    periods: 4,
    unpaid_periods: 1,
    total: 4000,
    one_time: 0,
    monthly: 1000,
  })

  expect finding([(1, 3000), (2, 3000), (4, 3000)]) == :too_few_months
}

test "a windfall in irregular pay counts as a usual month" {
  expect finding([(2, 700), (5, 300), (50, 9000), (70, 900), (73, 100)]).monthly() == 1000
}

type Windfall = Usd where 1200 < it <= 1_000_000

test "a windfall of any size, on any day, adds nothing to even pay" (
  bonus: Windfall,
  days: DayInSeries,
) {
  pay = List.filled_by(6, n => (n * 14, Usd(1200)))
  expect finding(pay + [(days, bonus)]) is :steady(found)
    and found.monthly == 2600
    and found.one_time == bonus
}

test "of two paydays, the larger isn't taken for the usual" {
  expect finding([(0, 1200), (14, 9000)], Evidence { min_paydays: 2 }).monthly() == 2600
}

test "large payments that keep coming are steady" {
  pay = List.filled_by(7, n => (n * 14, if n % 2 == 0 { Usd(600) } else { Usd(2000) }))
  expect finding(pay).monthly() == 2600
}

test "the review goes back whole months, and not forward" {
  expect [-1, 0, 183, 184].map(days => is_in_review(ago(days), today(), Evidence {}))
    == [false, true, true, false]
}

test "the standards say how many paydays and months it takes, and how late pay may be" {
  expect finding(even_pay(4, 14), Evidence { min_paydays: 5 }) == :too_few_paydays
  expect finding(even_pay(5, 14), Evidence { min_paydays: 5 }).monthly() == 2600

  in_two_months: List<(Int, Usd)> = [(2, 500), (5, 500), (50, 1000)]
  expect finding(in_two_months) == :too_few_months
  expect finding(in_two_months, Evidence { irregular_months: 2 }).monthly() == 1000
  expect finding(in_two_months + [(75, 1000)], Evidence { irregular_months: 4 }) == :too_few_months

  expect finding(even_pay(3, 14, days_ago: 15), Evidence { grace_days: 0 }) == :stopped
  expect finding(even_pay(3, 14, days_ago: 44), Evidence { grace_days: 30 }).monthly() == 2600
}

test "a payday counts in full up to twice the median" {
  expect reading(even_pay(3, 14) + [(42, 2400)]) == (:biweekly, 0)
  expect reading(even_pay(3, 14) + [(42, 2400.01)]) == (:biweekly, 1200.01)
}

test "large paydays have to come as often as the standards ask, to count in full" {
  pay = even_pay(4, 14) + [(56, 3000), (70, 3000), (84, 3000)]
  expect reading(pay) == (:biweekly, 0)
  expect reading(pay, Evidence { min_paydays: 4 }) == (:biweekly, 5400)
}

test "irregular pay is averaged over the months under review, and needs three of them" {
  rides: List<(Int, Usd)> = [(191, 400), (103, 700), (100, 900), (50, 1400), (5, 300), (2, 700)]
  fair: List<(Int, Usd)> = [(27, 200), (26, 250), (24, 150)]
  deposits = rides.map(((days, amount)) => deposit(days, amount, "CITY RIDES"))
    + fair.map(((days, amount)) => deposit(days, amount, "Craft fair"))
  ann = Person { name: "Ann", statements: [statement("1", deposits)] }
  expect letter_for(income_only, household([ann], rent: 500)) == """
    Application of Ann, reviewed on 2027-01-08

    Decision: decline. Income falls short, and nothing else shown makes up for it.

    The test
      The rent is $500.00 a month.
      The standards ask for an income of 3 times that: $1,500.00 a month.
      The household's steady income is $1,000.00 a month.
      That is $500.00 short.

    Income
      CITY RIDES: $1,000.00 a month.
        Paid irregularly: $4,000.00 over 4 months.
        No pay was shown for 1 of those.
      Craft fair: $600.00 isn't counted, because it's irregular, and came in fewer than 3 months.
      CITY RIDES: $400.00 isn't counted, because it's dated outside the months under review.

    Any one of these would be enough
      Stubs or deposits that show another $500.00 a month of steady income.
      A voucher that pays another $166.67 of the rent each month.

    Papers that could help
      CITY RIDES: any stubs or deposits that are missing.
      CITY RIDES: stubs or benefit statements, so that the gross amount can count.
      Craft fair: stubs or deposits from at least 3 months.
      Craft fair: stubs or benefit statements, so that the gross amount can count.

    """
}

test "the letter follows the standards' own rules of evidence" {
  stubs = [36, 22, 8].map(days => stub(days, 1200, 900, "Acme"))
    + [31, 24, 17, 10].map(days => stub(days, 300, 250, "Bolt"))
    + [98, 28, 14, 0].map(days => stub(days, 600, 500, "Cedar"))
    + [stub(42, 600, 510, "Cedar")]
  ann = Person { name: "Ann", stubs, statements: [statement("1", [deposit(22, 510, "BRANCH")])] }
  evidence = Evidence { review_months: 3, min_paydays: 4, grace_days: 2, late_deposit_days: 20 }
  expect letter_for(Standards { ..income_only, evidence }, household([ann], rent: 500)) == """
    Application of Ann, reviewed on 2027-01-08

    Decision: decline. Income falls short, and nothing else shown makes up for it.

    The test
      The rent is $500.00 a month.
      The standards ask for an income of 3 times that: $1,500.00 a month.
      The household's steady income is $1,300.00 a month.
      That is $200.00 short.

    Income
      Cedar: $1,300.00 a month.
        Paid every two weeks: $2,400.00 over 4 paydays.
      Acme: $3,600.00 isn't counted, because it came on fewer than 4 days.
      Bolt: $1,200.00 isn't counted, because it seems to have stopped.
      Cedar: $600.00 isn't counted, because it's dated outside the months under review.

    Any one of these would be enough
      Stubs or deposits that show another $200.00 a month of steady income.
      A voucher that pays another $66.67 of the rent each month.

    Papers that could help
      Acme: stubs or deposits for at least 4 paydays.
      Bolt: the latest stubs or deposits.

    """
}
