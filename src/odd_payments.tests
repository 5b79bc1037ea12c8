// One or two payments of an odd size between paydays, and off-cycle checks, are one-time money.
import time
import ./application { Person, Stub }
import ./money { Usd }
import ./sample_pay {
  Extra, PaydayCount, Proof, Raise, calendar, even_pay, finding, income_from, reading,
}
import ./samples {
  ann_banking, biweekly_deposits, biweekly_stubs, deposit, explain, explain_decline, household,
  income_of, income_only, letter_for, statement, stub, with_stubs,
}
import ./schedule { Frequency }
import ./standards { Evidence }

test "a payday is odd under half of the median, or over one and a half times it" {
  pay = even_pay(3, 14)
  expect reading(pay + [(7, 599.99)]) == (:biweekly, 599.99)
  expect reading(pay + [(7, 600)]) == (:weekly, 0)
  expect reading(pay + [(7, 1800)]) == (:weekly, 0)
  expect reading(pay + [(7, 1800.01)]) == (:biweekly, 1800.01)
  expect reading(pay + [(7, 300), (7, 300)]) == (:weekly, 0)
}

test "of two middle paydays, the larger says what's odd" {
  expect reading([(0, 1000), (7, 550), (14, 1200), (28, 1200)]) == (:biweekly, 550)
  expect reading([(0, 1000), (7, 1700), (14, 1000), (28, 1200)]) == (:weekly, 0)
}

test "three odd payments are paydays" {
  expect reading(even_pay(4, 14) + [(7, 45), (21, 45), (35, 45)]) == (:weekly, 0)
}

test "an odd payment is a payday if the others skip one" {
  expect reading(even_pay(3, 14) + [(7, 45), (56, 1200)]) == (:weekly, 0)
}

test "an odd payment needs three other paydays, and as many as the standards ask for" {
  expect reading(even_pay(2, 14) + [(7, 45), (21, 45)], Evidence { min_paydays: 2 }) == (:weekly, 0)

  pay = even_pay(3, 14) + [(7, 45), (21, 45)]
  expect reading(pay, Evidence { min_paydays: 4 }) == (:weekly, 0)
  expect reading(pay + [(42, 1200)], Evidence { min_paydays: 4 }) == (:biweekly, 90)
}

test "an odd payment doesn't keep pay from stopping, or make it stop" {
  expect finding(even_pay(3, 14, days_ago: 25) + [(18, 45), (11, 45)]) == :stopped
  expect finding(even_pay(3, 14, days_ago: 24) + [(31, 45)]).monthly() == 2600
}

test "an odd payday that keeps the schedule is one-time money only beside one that doesn't" {
  pay = even_pay(3, 14, days_ago: 14) + [(0, 2000)]
  expect reading(pay) == (:biweekly, 0)
  expect reading(pay + [(17, 45)]) == (:biweekly, 2045)
}

test "one extra check near the usual size is one-time money if it fits no schedule" {
  expect reading(even_pay(3, 14) + [(3, 1000)]) == (:biweekly, 1000)
}

test "an extra check is set aside only if it differs from pay that's even and unbroken" {
  expect reading(even_pay(6, 14) + [(3, 1000)]) == (:biweekly, 1000)
  expect reading(even_pay(6, 14) + [(each(3, 73), 1200)]).0 is none
  expect reading(even_pay(6, 14) + [(3, 1000), (98, 1200)]).0 is none
  expect reading(even_pay(6, 14) + [(3, 400), (84, 500), (98, 500)]).0 is none
}

test "a bonus between just two stubs doesn't make the stubs alone weekly" {
  stubs = biweekly_stubs(2) + [stub(7, 2000, 1400)]
  expect income_of(stubs, biweekly_deposits(4)).monthly == 2275
}

test "a bonus that's odd for the job is one-time money by the stubs alone too" {
  stubs = biweekly_stubs(3) + [stub(7, 1500, 1100)]
  source = income_of(stubs, biweekly_deposits(9)).sources[0]
  expect source.by_stubs_alone
  expect source.finding is :steady(found) and found.monthly == 2600 and found.one_time == 1500
}

test "the stubs alone set a bonus aside, even if the job's deposits skip a payday" {
  stubs = biweekly_stubs(3) + [stub(7, 2000, 1400)]
  deposits = [0, 14, 28, 56, 70].map(days => deposit(days, 900, "ADP"))
  expect income_of(stubs, deposits).monthly == 2600
}

test "a regular stub that looks odd among net deposits still counts with the other stubs" {
  stubs = [stub(0, 1400, 1000), stub(14, 1200, 900), stub(28, 1200, 900)]
  deposits = biweekly_deposits(9)[1..] + [deposit(0, 1000, "ADP WAGES")]
  expect income_of(stubs, deposits).monthly == 2744.44
  expect income_of(stubs, deposits + [deposit(7, 45, "ADP WAGES")]).monthly == 2744.44
}

// Two checks on one day are a single payday, which needn't be odd. So are two equal ones if only
// the later has a stub, and that takes the earlier one's deposit.
fn are_one_payday(checks: [(Stub, Bool)], shown: Proof) -> Bool {
  [(early, early_has_stub), (late, late_has_stub)] = checks.sorted() else panic("there are two")
  takes_early_deposit = shown is :deposits_and_some_stubs
    and late_has_stub
    and not early_has_stub
    and early.net == late.net
    and time.days_between(early.date, late.date) <= 2
  early.date == late.date or takes_early_deposit
}

test "one or two odd payments between paydays neither raise nor lower an income" (
  start: u8,
  count: PaydayCount,
  paychecks: [(Raise, Bool); 9],
  extras: [Extra; 2],
) {
  for frequency in Frequency.all {
    paydays = calendar(frequency, start, count)
    review = paydays[count - 1]
    regular = List.filled_by(count, n => {
      (raise, has_stub) = paychecks[n]
      (Stub { ..stub(0, Usd(1200 + raise), Usd(900 + raise)), date: paydays[n] }, has_stub)
    })

    odd = extras.map(extra => extra.between(paydays))
    for shown in Proof.all {
      most = if are_one_payday(odd, shown) { 1 } else { 2 }
      expected = income_from(regular, shown, review).monthly
      expect expected > 0
      for taken in 1..=most {
        found = income_from(regular + odd[..taken], shown, review)
        expect found.monthly == expected
        if shown is not :deposits_and_some_stubs {
          expect found.sources[0].finding is :steady(average)
            and average.one_time == odd[..taken].sum(check => check.0.gross)
        }
      }
    }
  }
}

test "repaid expenses don't make biweekly pay weekly" {
  applicant =
    ann_banking(biweekly_deposits(3, 961.18, "ACME PAYROLL") + [deposit(21, 45, "ACME PAYROLL")])
  expect explain_decline(household([applicant], rent: 1000)) == """
    Income
      Acme Inc.: $2,600.00 a month.
        Paid every two weeks: $3,600.00 over 3 paydays.
        Another $45.00 is out of the ordinary, and is taken as one-time money.

    Any one of these would be enough
      Stubs or deposits that show another $400.00 a month of steady income.
      A voucher that pays another $133.34 of the rent each month.

    Papers that could help
      Acme Inc.: stubs or benefit statements, so that the gross amount can count.

    """
}

test "an unmarked bonus stub doesn't make biweekly pay weekly" {
  applicant = with_stubs(ann_banking([]).stubs + [stub(21, 2000, 1400)])
  expect explain_decline(household([applicant])) == """
    Income
      Acme Inc.: $2,600.00 a month.
        Paid every two weeks: $3,600.00 over 3 paydays.
        Another $2,000.00 is out of the ordinary, and is taken as one-time money.

    Any one of these would be enough
      Stubs or deposits that show another $1,600.00 a month of steady income.
      A voucher that pays another $533.34 of the rent each month.

    """
}

test "two small bonuses don't make weekly pay irregular" {
  pay = [0, 7, 14, 21].map(days => stub(days, 600, 480.59))
  applicant = with_stubs(pay + [stub(17, 100, 80), stub(3, 150, 120)])
  expect explain("accept", household([applicant], rent: 850)) == """
    Income
      Acme Inc.: $2,600.00 a month.
        Paid every week: $2,400.00 over 4 paydays.
        Another $250.00 is out of the ordinary, and is taken as one-time money.

    """
}

test "an extra payment doesn't make a monthly pension twice a month" {
  pension = [4, 36, 66].map(days => deposit(days, 1500, "STATE PENSION"))
  applicant = Person { ..ann_banking(pension + [deposit(21, 250, "STATE PENSION")]), stubs: [] }
  expect explain_decline(household([applicant], rent: 600)) == """
    Income
      STATE PENSION: $1,500.00 a month.
        Paid every month: $4,500.00 over 3 paydays.
        Another $250.00 is out of the ordinary, and is taken as one-time money.

    Any one of these would be enough
      Stubs or deposits that show another $300.00 a month of steady income.
      A voucher that pays another $100.00 of the rent each month.

    Papers that could help
      STATE PENSION: stubs or benefit statements, so that the gross amount can count.

    """
}

test "two payments under half the usual are both one-time money" {
  extras = [deposit(21, 45, "ACME PAYROLL"), deposit(7, 599.99, "ACME PAYROLL")]
  applicant = ann_banking(biweekly_deposits(3, 961.18, "ACME PAYROLL") + extras)
  expect explain_decline(household([applicant], rent: 1000)) == """
    Income
      Acme Inc.: $2,600.00 a month.
        Paid every two weeks: $3,600.00 over 3 paydays.
        Another $644.99 is out of the ordinary, and is taken as one-time money.

    Any one of these would be enough
      Stubs or deposits that show another $400.00 a month of steady income.
      A voucher that pays another $133.34 of the rent each month.

    Papers that could help
      Acme Inc.: stubs or benefit statements, so that the gross amount can count.

    """
}

test "an extra check of just half the usual is a payday" {
  applicant = with_stubs(ann_banking([]).stubs + [stub(21, 600, 480.59)])
  expect explain("accept", household([applicant], rent: 1000)) == """
    Income
      Acme Inc.: $3,640.00 a month.
        Paid every week: $4,200.00 over 5 paydays.
        No pay was shown for 1 of those.

    """
}

test "a small check that keeps the schedule is a payday" {
  pay = [14, 21, 28].map(days => stub(days, 600, 480.59))
  applicant = with_stubs(pay + [stub(0, 200, 170)])
  expect explain("accept", household([applicant], rent: 500)) == """
    Income
      Acme Inc.: $1,733.33 a month.
        Paid every week: $2,000.00 over 5 paydays.
        No pay was shown for 1 of those.

    """
}

test "an off-cycle check is one-time money in full, and a windfall on a payday in part" {
  stubs: List<Stub> = [42, 28, 14, 0].map(days => stub(days, 1200, 900, "Acme"))
  ann = Person { name: "Ann", stubs: stubs + [stub(3, 1000, 780, "Acme")] }
  pension = [99, 67, 4].map(days => deposit(days, 850, "PENSION")) + [deposit(38, 2500, "PENSION")]
  bo = Person { name: "Bo", statements: [statement("2", pension)] }
  expect letter_for(income_only, household([ann, bo], rent: 1100)) == """
    Application of Ann, Bo, reviewed on 2027-01-08

    Decision: accept. The income test is met.

    The test
      The rent is $1,100.00 a month.
      The standards ask for an income of 3 times that: $3,300.00 a month.
      The household's steady income is $3,450.00 a month.

    Income
      Acme: $2,600.00 a month.
        Paid every two weeks: $4,800.00 over 4 paydays.
        Another $1,000.00 is out of the ordinary, and is taken as one-time money.
      PENSION: $850.00 a month.
        Paid every month: $3,400.00 over 4 paydays.
        Another $1,650.00 is out of the ordinary, and is taken as one-time money.

    """
}
