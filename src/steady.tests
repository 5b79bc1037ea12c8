import ./application { Person, Stub }
import ./samples { ago, deposit, household, income_only, letter_for, statement, stub, today }
import ./standards { Standards }

// Each payment is how many days ago it came, and its amount.
fn finding(payments: [(Int, Usd)], rules: Evidence = Evidence {}) -> Finding {
  measure(payments.map(((days, amount)) => Paid { date: ago(days), amount }), today(), rules)
}

test "each frequency becomes a monthly figure, rounded down" {
  expect finding([(0, 500), (7, 500), (14, 500)]).monthly() == 2166.66
  expect finding([(28, 1200), (0, 1200), (14, 1200)]).monthly() == 2600
  expect finding([(8, 1200), (24, 1200), (39, 1200)]).monthly() == 2400
  expect finding([(7, 900), (38, 1000), (68, 1100)]).monthly() == 1000
}

test "a payday with nothing to show counts as nothing" {
  expect finding([(0, 600), (7, 600), (21, 600)]).monthly() == 1950
}

test "payments on one day make one payday" {
  expect finding([(0, 500), (0, 500), (7, 1000)]) == :too_few_paydays
  expect finding([]) == :too_few_paydays
}

test "pay that's overdue has stopped" {
  expect finding([(17, 500), (24, 500), (31, 500)]) is :steady(_)
  expect finding([(18, 500), (25, 500), (32, 500)]) == :stopped
  expect finding([(42, 500), (45, 100), (80, 900), (125, 300)]) == :stopped
}

test "irregular pay is averaged over the months since it began, lean ones too" {
  expect finding([(2, 700), (5, 300), (50, 1400), (100, 900), (103, 700)]) == :steady(Average {
    frequency: none,
    periods: 4,
    unpaid_periods: 1,
    total: 4000,
    one_time: 0,
    monthly: 1000,
  })

  expect finding([(1, 3000), (2, 3000), (4, 3000)]) == :too_few_months
}

test "a windfall in irregular pay counts as a usual month" {
  expect finding([(2, 700), (5, 300), (50, 9000), (70, 900), (73, 100)]).monthly() == 1000
}

type Windfall = Usd where 1200 < it <= 1_000_000
type DayInSeries = Int where 0 <= it <= 70

test "a windfall of any size, on any day, adds nothing to even pay" (
  bonus: Windfall,
  days: DayInSeries,
) {
  pay = List.filled_by(6, n => (n * 14, Usd(1200)))
  expect finding(pay + [(days, bonus)]) is :steady(found)
    and found.monthly == 2600
    and found.one_time == bonus
}

test "of two paydays, the larger isn't taken for the usual" {
  expect finding([(0, 1200), (14, 9000)], Evidence { min_paydays: 2 }).monthly() == 2600
}

test "large payments that keep coming are steady" {
  pay = List.filled_by(7, n => (n * 14, if n % 2 == 0 { Usd(600) } else { Usd(2000) }))
  expect finding(pay).monthly() == 2600
}

test "the review goes back whole months, and not forward" {
  expect [-1, 0, 183, 184].map(days => is_in_review(ago(days), today(), Evidence {}))
    == [false, true, true, false]
}

fn even_pay(count: Size, days_apart: Int, days_ago: Int = 0) -> List<(Int, Usd)> {
  List.filled_by(count, n => (days_ago + n * days_apart, Usd(1200)))
}

fn reading(payments: [(Int, Usd)], rules: Evidence = Evidence {}) -> (Frequency?, Usd) {
  :steady(found) = finding(payments, rules) else panic("this pay is steady")
  (found.frequency, found.one_time)
}

test "a payday is odd under half of the median, or over one and a half times it" {
  pay = even_pay(3, 14)
  expect reading(pay + [(7, 599.99)]) == (:biweekly, 599.99)
  expect reading(pay + [(7, 600)]) == (:weekly, 0)
  expect reading(pay + [(7, 1800)]) == (:weekly, 0)
  expect reading(pay + [(7, 1800.01)]) == (:biweekly, 1800.01)
  expect reading(pay + [(7, 300), (7, 300)]) == (:weekly, 0)
}

test "of two middle paydays, the larger says what's odd" {
  expect reading([(0, 1000), (7, 550), (14, 1200), (28, 1200)]) == (:biweekly, 550)
  expect reading([(0, 1000), (7, 1700), (14, 1000), (28, 1200)]) == (:weekly, 0)
}

test "three odd payments are paydays" {
  expect reading(even_pay(4, 14) + [(7, 45), (21, 45), (35, 45)]) == (:weekly, 0)
}

test "an odd payment is a payday if the others skip one" {
  expect reading(even_pay(3, 14) + [(7, 45), (56, 1200)]) == (:weekly, 0)
}

test "an odd payment needs three other paydays, and as many as the standards ask for" {
  expect reading(even_pay(2, 14) + [(7, 45), (21, 45)], Evidence { min_paydays: 2 }) == (:weekly, 0)

  pay = even_pay(3, 14) + [(7, 45), (21, 45)]
  expect reading(pay, Evidence { min_paydays: 4 }) == (:weekly, 0)
  expect reading(pay + [(42, 1200)], Evidence { min_paydays: 4 }) == (:biweekly, 90)
}

test "an odd payment doesn't keep pay from stopping, or make it stop" {
  expect finding(even_pay(3, 14, days_ago: 25) + [(18, 45), (11, 45)]) == :stopped
  expect finding(even_pay(3, 14, days_ago: 24) + [(31, 45)]).monthly() == 2600
}

test "an odd payday that keeps the schedule is one-time money only beside one that doesn't" {
  pay = even_pay(3, 14, days_ago: 14) + [(0, 2000)]
  expect reading(pay) == (:biweekly, 0)
  expect reading(pay + [(17, 45)]) == (:biweekly, 2045)
}

test "one extra check near the usual size is one-time money if it fits no schedule" {
  expect reading(even_pay(3, 14) + [(3, 1000)]) == (:biweekly, 1000)
}

test "the standards say how many paydays and months it takes, and how late pay may be" {
  expect finding(even_pay(4, 14), Evidence { min_paydays: 5 }) == :too_few_paydays
  expect finding(even_pay(5, 14), Evidence { min_paydays: 5 }).monthly() == 2600

  in_two_months: List<(Int, Usd)> = [(2, 500), (5, 500), (50, 1000)]
  expect finding(in_two_months) == :too_few_months
  expect finding(in_two_months, Evidence { irregular_months: 2 }).monthly() == 1000
  expect finding(in_two_months + [(75, 1000)], Evidence { irregular_months: 4 }) == :too_few_months

  expect finding(even_pay(3, 14, days_ago: 15), Evidence { grace_days: 0 }) == :stopped
  expect finding(even_pay(3, 14, days_ago: 44), Evidence { grace_days: 30 }).monthly() == 2600
}

test "irregular pay stops when monthly pay would" {
  expect finding([(41, 500), (45, 100), (80, 900), (125, 300)]).monthly() == 360
}

test "a payday counts in full up to twice the median" {
  expect reading(even_pay(3, 14) + [(42, 2400)]) == (:biweekly, 0)
  expect reading(even_pay(3, 14) + [(42, 2400.01)]) == (:biweekly, 1200.01)
}

test "large paydays have to come as often as the standards ask, to count in full" {
  pay = even_pay(4, 14) + [(56, 3000), (70, 3000), (84, 3000)]
  expect reading(pay) == (:biweekly, 0)
  expect reading(pay, Evidence { min_paydays: 4 }) == (:biweekly, 5400)
}

test "an extra check is set aside only if it differs from pay that's even and unbroken" {
  expect reading(even_pay(6, 14) + [(3, 1000)]) == (:biweekly, 1000)
  expect reading(even_pay(6, 14) + [(each(3, 73), 1200)]).0 is none
  expect reading(even_pay(6, 14) + [(3, 1000), (98, 1200)]).0 is none
  expect reading(even_pay(6, 14) + [(3, 400), (84, 500), (98, 500)]).0 is none
}

test "an extra check near the usual size doesn't hide a job's frequency from its stubs" {
  paydays = [0, 14, 29, 45, 60, 77, 91].map(days => Paid { date: ago(days), amount: 900 })
  expect frequency_of(paydays + [Paid { date: ago(48), amount: 800 }], Evidence {}) == :semimonthly
}

test "odd payments aren't taken for early paydays" {
  expect reading(even_pay(3, 30, days_ago: 18) + [(0, 45), (96, 45)]) == (:monthly, 90)
}

test "pay with an early payday stops at the frequency that it counts at" {
  findings = [41, 42].map(last => finding([(last, 2400), (last + 18, 2400), (last + 49, 2400)]))
  expect findings[0].monthly() == 2400 and findings[1] == :stopped
}

test "an odd payday is a stray only if the pay would have stopped in between" {
  pay = even_pay(4, 7, days_ago: 17)
  expect finding(pay + [(0, 15)]) is :steady(_)
  expect finding(even_pay(4, 7, days_ago: 18) + [(0, 15)]) == :stopped
  expect reading(pay + [(55, 15)]) == (:weekly, 0)
  expect reading(pay + [(56, 15)]) == (:weekly, 15)
}

test "there may be two strays, on either side, but not three" {
  pay = even_pay(5, 7)
  expect reading(pay + [(70, 15), (77, 5000)]) == (:weekly, 5015)
  expect reading(pay + [(70, 15), (77, 15), (84, 15)]) == (:weekly, 0)
  expect finding(even_pay(4, 7, days_ago: 56) + [(0, 15), (each(7, 140), 15)]) == :stopped
}

test "a stray needs three other paydays that keep a schedule, whatever the standards ask for" {
  expect finding(even_pay(2, 7, days_ago: 56) + [(0, 15)]) is :steady(_)
  expect finding(even_pay(4, 7, days_ago: 56) + [(0, 15)], Evidence { min_paydays: 5 })
    == :too_few_paydays
  expect finding([(60, 900), (63, 900), (100, 900), (125, 900), (0, 15)]) is :steady(_)
}

test "odd paydays that go on at the usual frequency aren't strays" {
  expect reading(even_pay(4, 14, days_ago: 28) + [(14, 500), (0, 500)]) == (:biweekly, 0)
}

test "a stray has no say in whether pay comes twice a month or every two weeks" {
  paydays = [89, 28, 14, 0].map(days => Paid {
    date: ago(days),
    amount: if days == 89 { 15 } else { 1200 },
  })

  expect schedule_as_dated(paydays)?.frequency == :semimonthly
  expect frequency_of(paydays, Evidence {}) == :biweekly
}

test "a short check is one-time money beside a stray only if the two hide the schedule" {
  pay = even_pay(6, 14, days_ago: 14) + [(0, 500)]
  expect reading(pay + [(112, 15)]) == (:biweekly, 15)
  expect reading(pay + [(119, 15)]) == (:biweekly, 515)
}

test "a stray doesn't restart pay that skipped a payday and had another odd one" {
  pay = even_pay(5, 7, days_ago: 56) + [(98, 1200), (each(57..=62), 45)]
  expect finding(pay + [(each(0..=38), 15)]) == :stopped
}

test "irregular pay is averaged over the months under review, and needs three of them" {
  rides: List<(Int, Usd)> = [(191, 400), (103, 700), (100, 900), (50, 1400), (5, 300), (2, 700)]
  fair: List<(Int, Usd)> = [(27, 200), (26, 250), (24, 150)]
  deposits = rides.map(((days, amount)) => deposit(days, amount, "CITY RIDES"))
    + fair.map(((days, amount)) => deposit(days, amount, "Craft fair"))
  ann = Person { name: "Ann", statements: [statement("1", deposits)] }
  expect letter_for(income_only, household([ann], rent: 500)) == """
    Application of Ann, reviewed on 2027-01-08

    Decision: decline. Income falls short, and nothing else shown makes up for it.

    The test
      The rent is $500.00 a month.
      The standards ask for an income of 3 times that: $1,500.00 a month.
      The household's steady income is $1,000.00 a month.
      That is $500.00 short.

    Income
      CITY RIDES: $1,000.00 a month.
        Paid irregularly: $4,000.00 over 4 months.
        No pay was shown for 1 of those.
      Craft fair: $600.00 isn't counted, because it's irregular, and came in fewer than 3 months.
      CITY RIDES: $400.00 isn't counted, because it's dated outside the months under review.

    Any one of these would be enough
      Stubs or deposits that show another $500.00 a month of steady income.
      A voucher that pays another $166.67 of the rent each month.

    Papers that could help
      CITY RIDES: any stubs or deposits that are missing.
      CITY RIDES: stubs or benefit statements, so that the gross amount can count.
      Craft fair: stubs or deposits from at least 3 months.
      Craft fair: stubs or benefit statements, so that the gross amount can count.

    """
}

test "an off-cycle check is one-time money in full, and a windfall on a payday in part" {
  stubs: List<Stub> = [42, 28, 14, 0].map(days => stub(days, 1200, 900, "Acme"))
  ann = Person { name: "Ann", stubs: stubs + [stub(3, 1000, 780, "Acme")] }
  pension = [99, 67, 4].map(days => deposit(days, 850, "PENSION")) + [deposit(38, 2500, "PENSION")]
  bo = Person { name: "Bo", statements: [statement("2", pension)] }
  expect letter_for(income_only, household([ann, bo], rent: 1100)) == """
    Application of Ann, Bo, reviewed on 2027-01-08

    Decision: accept. The income test is met.

    The test
      The rent is $1,100.00 a month.
      The standards ask for an income of 3 times that: $3,300.00 a month.
      The household's steady income is $3,450.00 a month.

    Income
      Acme: $2,600.00 a month.
        Paid every two weeks: $4,800.00 over 4 paydays.
        Another $1,000.00 is out of the ordinary, and is taken as one-time money.
      PENSION: $850.00 a month.
        Paid every month: $3,400.00 over 4 paydays.
        Another $1,650.00 is out of the ordinary, and is taken as one-time money.

    """
}

test "the letter follows the standards' own rules of evidence" {
  stubs = [36, 22, 8].map(days => stub(days, 1200, 900, "Acme"))
    + [31, 24, 17, 10].map(days => stub(days, 300, 250, "Bolt"))
    + [98, 28, 14, 0].map(days => stub(days, 600, 500, "Cedar"))
    + [stub(42, 600, 510, "Cedar")]
  ann = Person { name: "Ann", stubs, statements: [statement("1", [deposit(22, 510, "BRANCH")])] }
  evidence = Evidence { review_months: 3, min_paydays: 4, grace_days: 2, late_deposit_days: 20 }
  expect letter_for(Standards { ..income_only, evidence }, household([ann], rent: 500)) == """
    Application of Ann, reviewed on 2027-01-08

    Decision: decline. Income falls short, and nothing else shown makes up for it.

    The test
      The rent is $500.00 a month.
      The standards ask for an income of 3 times that: $1,500.00 a month.
      The household's steady income is $1,300.00 a month.
      That is $200.00 short.

    Income
      Cedar: $1,300.00 a month.
        Paid every two weeks: $2,400.00 over 4 paydays.
      Acme: $3,600.00 isn't counted, because it came on fewer than 4 days.
      Bolt: $1,200.00 isn't counted, because it seems to have stopped.
      Cedar: $600.00 isn't counted, because it's dated outside the months under review.

    Any one of these would be enough
      Stubs or deposits that show another $200.00 a month of steady income.
      A voucher that pays another $66.67 of the rent each month.

    Papers that could help
      Acme: stubs or deposits for at least 4 paydays.
      Bolt: the latest stubs or deposits.

    """
}
