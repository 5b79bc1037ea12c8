// Offers and endings together, in whole letters and against a slow model.
import ./application { Application, Deposit, Person }
import ./money { Usd }
import ./report
import ./sample_lease { for_lease, in_february, lasting, lease_decision }
import ./samples {
  ahead, biweekly_stubs, date, deposit, ending, income_only, letter_for, offer, statement, stub,
}
import ./standards { Standards }

test "one guarantor is retiring, and another is starting work" {
  cy = Person {
    name: "Cy",
    stubs: [8, 39, 70].map(days => stub(days, 7400, 5310.22, "County Schools")),
    offers: [offer("State Pension", date("2027-02-26"), :monthly, 4100)],
    endings: [ending("County Schools", date("2027-01-29"))],
  }

  di = Person { name: "Di", offers: [offer("Harbor Bank", date("2027-01-15"), :biweekly, 3250)] }
  ann = Person { name: "Ann", stubs: biweekly_stubs(net: 961.18) }
  rules = Standards { ..income_only, guarantor_multiple: 5, offer_days: 30, must_last_days: 90 }
  application = Application { ..in_february([ann]), guarantors: [cy, di] }
  expect letter_for(rules, application) == """
    Application of Ann, reviewed on 2027-01-08

    Decision: accept with conditions. Income falls short, so meet any one of these:
      Di signs as guarantor.

    The test
      Income and vouchers have to last through 2027-05-02.
      The rent is $1,400.00 a month.
      The standards ask for an income of 3 times that: $4,200.00 a month.
      The household's steady income is $2,600.00 a month.
      That is $1,600.00 short.

    Income
      Acme Inc.: $2,600.00 a month.
        Paid every two weeks: $3,600.00 over 3 paydays.

    Guarantor Cy: steady income of $4,100.00 a month
      County Schools: $22,200.00 isn't counted, because its last day is 2027-01-29.
      State Pension: $4,100.00 a month.
        Offered $4,100.00 every month, from 2027-02-26.

    Guarantor Di: steady income of $7,041.66 a month
      Harbor Bank: $7,041.66 a month.
        Offered $3,250.00 every two weeks, from 2027-01-15.

    Any one of these would lift the conditions
      Stubs or deposits that show another $1,600.00 a month of steady income.
      A voucher that pays another $533.34 of the rent each month.

    """
}

test "a raise counts, and a seasonal job doesn't" {
  ann = Person {
    name: "Ann",
    stubs: biweekly_stubs(net: 961.18),
    offers: [
      offer("Acme", date("2027-01-22"), :biweekly, 1500),
      offer("Tax Helpers", date("2027-01-29"), :weekly, 300),
    ],
    endings: [ending("Acme", date("2027-01-15")), ending("Tax Helpers", date("2027-04-15"))],
  }

  bo = Person { name: "Bo", stubs: [1, 15, 29].map(days => stub(days, 600, 500)) }
  rules = Standards { ..income_only, offer_days: 0, must_last_days: 90 }
  application = in_february([ann, bo])
  expect letter_for(rules, application) == """
    Application of Ann, Bo, reviewed on 2027-01-08

    Decision: accept. The income test is met.

    The test
      Income and vouchers have to last through 2027-05-02.
      The rent is $1,400.00 a month.
      The standards ask for an income of 3 times that: $4,200.00 a month.
      The household's steady income is $4,550.00 a month.

    Income
      Acme Inc.: $1,300.00 a month.
        Paid every two weeks: $1,800.00 over 3 paydays.
      Acme Inc.: $3,600.00 isn't counted, because its last day is 2027-01-15.
      Acme: $3,250.00 a month.
        Offered $1,500.00 every two weeks, from 2027-01-22.
      Tax Helpers: an offer of $1,300.00 a month isn't counted, because its last day is 2027-04-15.

    """
}

// A slow model of the rules. Days are counted from the review, and are drawn from those on either
// side of each limit.
type Nth = Int where 0 <= it <= 9
type Count = Int where 0 <= it <= 3

const near_limits: List<Int> = [-11, -10, 0, 20, 21, 35, 36, 49, 50, 51]
const names: List<Text> = ["Acme", "Bolt"]

// Weekly payments of $300, which come to $1,300 a month. The last was 17 or 18 days ago.
data Series { count: Count, is_recent: Bool }

fn Series.days_ago(self) -> List<Int> {
  List.filled_by(@count, n => n * 7 + if @is_recent { 17 } else { 18 })
}

fn Series.is_steady(self) -> Bool { @count == 3 and @is_recent }

// What one person shows about one payer.
data Dealings { job: Series, first_payday: Nth?, last_day: Nth? }
data Member { dealings: [Dealings; 2], has_second_account: Bool }

// Each of two accounts has other income from each payer.
data World { members: [Member; 2], accounts: [[Series; 2]; 2] }

fn World.account_of(self, who: Int) -> Int {
  if @members[who].has_second_account { 1 } else { 0 }
}

fn World.person(self, who: Int) -> Person {
  var person = Person { name: "Member {who}" }, deposits = List<Deposit>()
  for payer, shown in @members[who].dealings {
    name = names[payer]
    person.stubs += shown.job.days_ago().map(day => stub(day, 300, 250, "{name} Inc."))
    if shown.first_payday is some(n) {
      person.offers += [offer(name, ahead(near_limits[n]), :weekly)]
    }

    if shown.last_day is some(n) {
      person.endings += [ending(name.upper_ascii(), ahead(near_limits[n]))]
    }

    deposits += @accounts[@account_of(who)][payer].days_ago()
      .map(day => Deposit { ..deposit(day, 300, "{name} benefit"), not_wages: true })
  }

  Person { ..person, statements: [statement("{@account_of(who)}", deposits)] }
}

fn Dealings.ends_early(self) -> Bool { @last_day is some(n) and near_limits[n] < 50 }

// The income of these members, and how many of their endings match nothing.
fn World.expected(self, group: [Int], has_accounts: Bool) -> (Usd, Int) {
  var total = Usd(0), unmatched = 0
  for payer in 0..2 {
    var seen = Set<Int>()
    for who in group {
      account = @account_of(who)
      own = @members[who].dealings[payer]
      benefit = if has_accounts {
        @accounts[account][payer]
      } else {
        Series { count: 0, is_recent: false }
      }

      has_job = own.job.is_steady() and not own.ends_early()
      has_benefit = benefit.is_steady()
        and not [0, 1].any(
          holder => @account_of(holder) == account and @members[holder].dealings[payer].ends_early()
        )

      if has_job { total += 1300 }
      if seen.add(account) and has_benefit { total += 1300 }

      is_within = own.first_payday is some(first) and own.last_day is some(last) and first <= last
      if own.last_day is not none and own.job.count + benefit.count == 0 and not is_within {
        unmatched += 1
      }

      first = own.first_payday else continue
      was_paid = [own.job, benefit].any(series => series.count > 0 and series.is_recent)
      is_timely = near_limits[first] <= 35 and (near_limits[first] >= -10 or was_paid)
      if is_timely and not (is_within and own.ends_early()) and not has_job and not has_benefit {
        total += 4333.37
      }
    }
  }

  (total, unmatched)
}

fn summary(found: Income) -> (Usd, Int) { (found.monthly, found.unmatched_endings.size) }

test "offers and endings agree with a slow model, for a household and a guarantor" (world: World) {
  (ann, bo) = (world.person(0), world.person(1))
  together = lease_decision([ann, bo])
  expect summary(together.income) == world.expected([0, 1], true)
  expect together == lease_decision([Person { ..bo, name: "Al" }, ann])

  reviewed = report.review(lasting, for_lease([ann], [bo]))
  is_shared = world.account_of(0) == world.account_of(1)
  expect summary(reviewed.decision.income) == world.expected([0], not is_shared)
  expect summary(reviewed.guarantors[0].income) == world.expected([1], true)
}
