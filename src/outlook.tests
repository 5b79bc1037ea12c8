import ./application { Application, Deposit, Person, Stub }
import ./money { Usd }
import ./report
import ./samples {
  ago, ahead, deposit, ending, every_way, household, income_only, letter_for, monthly_deposits,
  offer, salaried, statement, stub, today,
}
import ./schedule { Frequency }
import ./screening { Decision }
import ./standards { Standards }

// The lease starts in 20 days, an offer has to pay within 35, and the cutoff is in 50.
const lasting = Standards { ..every_way, must_last_days: 30, offer_days: 15 }

fn application_of(applicants: [Person], guarantors: [Person] = []) -> Application {
  Application { date: today(), lease_start: ago(-20), rent: 9000, applicants, guarantors }
}

fn decision_for(applicants: [Person]) -> Decision {
  screening.decide(lasting, application_of(applicants))
}

fn banking(deposits: [Deposit], endings: [Ending] = [], account: Str = "1") -> Person {
  Person { name: "Holder", statements: [statement(account, deposits)], endings }
}

test "a job counts just if it lasts through the cutoff" {
  in_days = each(-400, 0, 49, 50, 51)
  found =
    decision_for([Person { ..salaried("Ann", 2000), endings: [ending("ACME", ahead(in_days))] }])
  expect found.income.monthly == if in_days < 50 { 0 } else { 2000 }
  expect found.income.unmatched_endings == []
}

test "an ending takes only its own person's job with just that employer" {
  stubs: List<Stub> = [7, 38, 68].map(days => stub(days, 500, 400, "Acme Stores"))
  ann = Person {
    name: "Ann",
    stubs: salaried("Ann", 2000).stubs + stubs,
    endings: [ending("Acme", today())],
  }

  expect decision_for([ann, salaried("Bo", 1000)]).income.monthly == 1500
}

test "an ending takes the deposits that are from its payer or mention it, in its person's accounts" {
  endings = [ending(each("SSA", "treas, ssa", "SSA TREAS 310 MAY 3"), today())]
  ann = banking(monthly_deposits(900, "SSA TREAS 310") + monthly_deposits(50, "TESSA"), endings)
  expect decision_for([
    ann,
    banking(monthly_deposits(700, "SSA TREAS 310"), [], "2"),
  ]).income.monthly == 750
}

test "of two benefits from one payer, an ending takes those whose own deposits mention it" {
  deposits =
    monthly_deposits(900, "April Lee") + [14, 45, 75].map(days => deposit(days, 700, "Lee April"))
  expect decision_for([banking(deposits, [ending("April Lee", today())])]).income.monthly == 0

  joined =
    monthly_deposits(900, "STATE AID") + [14, 45, 75].map(days => deposit(days, 700, "STATEAID"))
  expect decision_for([banking(joined, [ending("State", today())])]).income.monthly == 700
}

test "a source ends whatever its finding was, gets no leads, and shows its earliest ending" {
  deposits =
    each([1, 2], [1, 2, 4], [90, 97, 104], [0, 7, 21]).map(days => deposit(days, 40, "City Rides"))
  endings = [ending("City", ahead(9)), ending("Rides", ahead(3)), ending("City Rides", ahead(6))]
  found = decision_for([banking(deposits, endings)])
  expect found.income.sources.map(source => (source.finding, source.last_day))
    == [(:ended, ago(-3))]
  expect found.leads == []
}

test "a payer that was guessed to be an ended job can still be shown to be other income" {
  ann = Person {
    ..banking(monthly_deposits(600, "Support"), [ending("Acme", today())]),
    stubs: salaried("Ann", 2000).stubs,
  }

  expect leads_in(decision_for([ann])) == ["not_wages Support"]
  expect leads_in(decision_for([Person { ..ann, offers: [offer("Acme", ahead(1))] }]))
    == ["not_wages Support"]
}

test "endings with no source are listed by last day and then payer, even after the cutoff" {
  ann = Person {
    ..salaried("Ann", 2000),
    endings: [ending("Zed", ahead(1)), ending("Acme Stores", ahead(99))],
  }

  bo = banking([deposit(200, 50, "Old")], [ending("Old", ahead(1)), ending("Acme", ahead(2))])
  found = decision_for([ann, bo]).income
  expect found.unmatched_endings.map(each => each.payer) == ["Old", "Zed", "Acme", "Acme Stores"]
  expect found.monthly == 2000
}

test "a guarantor's income ends too" {
  cy = Person { ..salaried("Cy", 50_000), endings: [ending("Acme", ahead(49))] }
  reviewed = report.review(lasting, application_of([salaried("Ann", 2000)], [cy]))
  expect reviewed.decision.verdict == :decline and reviewed.guarantors[0].income.monthly == 0
  expect reviewed.decision.income.monthly == 2000
}

fn incomes_of(applicants: [Person], guarantors: [Person]) -> List<Usd> {
  reviewed = report.review(lasting, application_of(applicants, guarantors))
  [reviewed.decision.income.monthly] + reviewed.guarantors.map(each => each.income.monthly)
}

test "what one holder of an account shows to end counts for no guarantor who shares it" {
  holder = banking(monthly_deposits(900, "Pension"))
  knowing = Person { ..holder, endings: [ending("Pension", today())] }
  apart = banking(monthly_deposits(700, "Pension"), [], "2")
  expect incomes_of([holder], [holder, apart]) == [0, 900, 700]
  expect incomes_of([knowing], [holder, apart]) == [0, 0, 700]
  expect incomes_of([apart], [holder, knowing]) == [700, 0, 0]

  // It's no source of the household's own.
  found = screening.decide(lasting, application_of([knowing], [holder])).income
  expect found.unmatched_endings.map(each => each.payer) == ["Pension"]
}

test "what a guarantor gives up and shows to end doesn't count for the household" {
  given_up = monthly_deposits(900, "Pension").map(each => Deposit { ..each, transfer: true })
  ann = banking(monthly_deposits(900, "Pension"))
  expect incomes_of([ann], [banking(given_up)]) == [900, 0]
  expect incomes_of([ann], [banking(given_up, [ending("Pension", today())])]) == [0, 0]
}

test "sharing an account doesn't let an ending take someone else's job, or their other accounts" {
  ann = banking([], [ending("Acme", today()), ending("Pension", today())])
  statements = [
    statement("1", monthly_deposits(2000, "ACME")),
    statement("2", monthly_deposits(700, "Pension")),
  ]
  expect incomes_of([ann], [Person { ..salaried("Cy", 2000), statements }]) == [0, 2700]
}

test "an ending doesn't change matching, even for two who hand in the same papers" {
  twin = Person { ..banking(monthly_deposits(900, "ACME")), stubs: [stub(7, 900, 900)] }
  other = Person { ..twin, endings: [ending("Bolt", today())] }
  expect incomes_of([twin], [twin]) == [900, 900]
  expect incomes_of([twin], [other]) == [900, 900] and incomes_of([other], [twin]) == [900, 900]
}

fn status_for(applicant: Person) -> Status { decision_for([applicant]).income.offers[0].status }

test "an offer counts at its paydays a year, rounded down, for a household or a guarantor" {
  expected: List<Usd> = [4333.37, 2166.68, 2000.02, 1000.01]
  for at, frequency in Frequency.all {
    hired = Person { name: "Ann", offers: [offer("Bolt", today(), frequency)] }
    expect incomes_of([hired], [hired]) == [expected[at], expected[at]]
  }
}

test "an offer gets the first reason that applies" {
  var ann = Person {
    ..salaried("Ann", 2000),
    offers: [offer("Acme", ahead(36))],
    endings: [ending("Acme", ahead(36))],
  }

  expect screening.decide(every_way, application_of([ann])).income.offers[0].status == :not_allowed
  expect status_for(ann) == :ended

  ann.endings = [ending("Acme", ahead(50))]
  expect status_for(ann) == :paid and decision_for([ann]).income.monthly == 2000

  ann.endings = [ending("Acme", ahead(35))]
  expect status_for(ann) == :too_late

  ann.offers = [offer("Acme", ahead(35))]
  expect status_for(ann) == :ended

  // This is a raise.
  ann.endings = [ending("Acme", ahead(34))]
  expect status_for(ann) == :counted and decision_for([ann]).income.monthly == 1000.01
}

test "an offer is overdue once its grace is up, unless a payment is recent at its frequency" {
  expect status_for(Person { name: "Ann", offers: [offer("Acme", ago(10))] }) == :counted
  expect status_for(Person { name: "Ann", offers: [offer("Acme", ago(11))] }) == :overdue

  (frequency, limit) =
    each((Frequency.weekly, 17), (:biweekly, 24), (:semimonthly, 26), (:monthly, 41))
  days_ago = limit + each(0, 1)
  banked = banking([deposit(days_ago, 900, "ACME PAYROLL")])
  for ann in [
    banked,
    Person { name: "Ann", stubs: [stub(days_ago, 1000, 900)] },
    Person { ..banked, stubs: [stub(days_ago + 9, 1000, 900)] },
  ] {
    expect status_for(Person { ..ann, offers: [offer("Acme", ago(60), frequency)] })
      == if days_ago > limit { :overdue } else { :counted }
  }
}

test "an odd payment doesn't restart an offer whose pay has stopped, but may be a rehire's first" {
  pay = List.filled_by(6, n => deposit(56 + n * 7, 800, "ACME"))
  ann = banking(pay + [deposit(each(0..=17), Usd(each(15, 5000)), "ACME")])
  expect status_for(Person { ..ann, offers: [offer("Acme", ago(91), :weekly)] }) == :overdue
  expect status_for(Person { ..ann, offers: [offer("Acme", ago(17), :weekly)] }) == :counted
}

test "someone else's job or ending has no bearing on an offer" {
  bo = Person { ..salaried("Bo", 2000), endings: [ending("Acme", ahead(each(49, 50)))] }
  found = decision_for([Person { name: "Ann", offers: [offer("Acme", today())] }, bo]).income
  expect found.offers[0].status == :counted
}

test "an ending is matched by an offer that starts by its last day" {
  last_day = each(20, 60)
  first_payday = last_day + each(0, 1)
  ann = Person {
    name: "Ann",
    offers: [offer("Acme", ahead(first_payday))],
    endings: [ending("ACME", ahead(last_day))],
  }

  expect decision_for([ann]).income.unmatched_endings.is_empty() == (first_payday == last_day)
}

test "offers are listed by first payday and then payer, whoever has them" {
  ann = Person { name: "Ann", offers: [offer("Acme", ahead(2)), offer("Zed", ahead(1))] }
  bo = Person { name: "Bo", offers: [offer("Elm", ahead(3)), offer("Bolt", ahead(1))] }
  expect decision_for([ann, bo]).income.offers.map(each => each.payer)
    == ["Bolt", "Zed", "Acme", "Elm"]
}

fn leads_in(decision: Decision) -> List<Text> {
  decision.leads.map(lead => "{lead.paper} {lead.about}")
}

test "a job with too few paydays is asked for an offer, if it has none and one could count" {
  deposits = [deposit(0, 900, "ACME"), deposit(7, 900, "ACME"), deposit(3, 50, "Rides")]
  var ann = Person { ..banking(deposits), stubs: [stub(0, 1000, 900, "Acme")] }
  rides: List<Text> = ["more_paydays Rides", "stubs Rides"]
  acme: List<Text> = ["more_paydays Acme", "stubs Acme"]
  expect leads_in(decision_for([ann])) == acme + ["offer Acme"] + rides
  expect leads_in(screening.decide(every_way, application_of([ann]))) == acme + rides

  ann.offers = [offer("Acme", ahead(36))]
  expect leads_in(decision_for([ann])) == acme + rides

  // A counted offer's sources get no leads, whether or not they're jobs.
  ann.offers = [offer("Acme", today()), offer("Rides", today())]
  expect leads_in(decision_for([ann])) == []
}

test "an overdue offer's lead follows the sources', and guarantors get no new leads" {
  shared = banking([deposit(3, 50, "Rides")])
  ann = Person { ..shared, stubs: [stub(0, 1000, 900, "Elm")], offers: [offer("Cedar", ago(11))] }
  cy = Person { ..shared, stubs: [stub(0, 800, 700, "Fir")], offers: [offer("Oak", ago(11))] }
  expect leads_in(screening.decide(lasting, application_of([ann], [cy])))
    == ["more_paydays Elm", "offer Elm", "recent_payment Cedar", "stubs Rides"]
}

// A slow model of the rules. Days are counted from the review, and are drawn from those on either
// side of each limit.
type Nth = Int where 0 <= it <= 9
type Count = Int where 0 <= it <= 3

const near_limits: List<Int> = [-11, -10, 0, 20, 21, 35, 36, 49, 50, 51]
const names: List<Text> = ["Acme", "Bolt"]

// Weekly payments of $300, which come to $1,300 a month. The last was 17 or 18 days ago.
data Series { count: Count, is_recent: Bool }

fn Series.days_ago(self) -> List<Int> {
  List.filled_by(@count, n => n * 7 + if @is_recent { 17 } else { 18 })
}

fn Series.is_steady(self) -> Bool { @count == 3 and @is_recent }

// What one person shows about one payer.
data Dealings { job: Series, first_payday: Nth?, last_day: Nth? }
data Member { dealings: [Dealings; 2], has_second_account: Bool }

// Each of two accounts has other income from each payer.
data World { members: [Member; 2], accounts: [[Series; 2]; 2] }

fn World.account_of(self, who: Int) -> Int {
  if @members[who].has_second_account { 1 } else { 0 }
}

fn World.person(self, who: Int) -> Person {
  var person = Person { name: "Member {who}" }, deposits = List<Deposit>()
  for payer, shown in @members[who].dealings {
    name = names[payer]
    person.stubs += shown.job.days_ago().map(day => stub(day, 300, 250, "{name} Inc."))
    if shown.first_payday is some(n) {
      person.offers += [offer(name, ahead(near_limits[n]), :weekly)]
    }

    if shown.last_day is some(n) {
      person.endings += [ending(name.upper_ascii(), ahead(near_limits[n]))]
    }

    deposits += @accounts[@account_of(who)][payer].days_ago()
      .map(day => Deposit { ..deposit(day, 300, "{name} benefit"), not_wages: true })
  }

  Person { ..person, statements: [statement("{@account_of(who)}", deposits)] }
}

fn Dealings.ends_early(self) -> Bool { @last_day is some(n) and near_limits[n] < 50 }

// The income of these members, and how many of their endings match nothing.
fn World.expected(self, group: [Int], has_accounts: Bool) -> (Usd, Int) {
  var total = Usd(0), unmatched = 0
  for payer in 0..2 {
    var seen = Set<Int>()
    for who in group {
      account = @account_of(who)
      own = @members[who].dealings[payer]
      benefit = if has_accounts {
        @accounts[account][payer]
      } else {
        Series { count: 0, is_recent: false }
      }

      has_job = own.job.is_steady() and not own.ends_early()
      has_benefit = benefit.is_steady()
        and not [0, 1].any(
          holder => @account_of(holder) == account and @members[holder].dealings[payer].ends_early()
        )

      if has_job { total += 1300 }
      if seen.add(account) and has_benefit { total += 1300 }

      is_within = own.first_payday is some(first) and own.last_day is some(last) and first <= last
      if own.last_day is not none and own.job.count + benefit.count == 0 and not is_within {
        unmatched += 1
      }

      first = own.first_payday else continue
      was_paid = [own.job, benefit].any(series => series.count > 0 and series.is_recent)
      is_timely = near_limits[first] <= 35 and (near_limits[first] >= -10 or was_paid)
      if is_timely and not (is_within and own.ends_early()) and not has_job and not has_benefit {
        total += 4333.37
      }
    }
  }

  (total, unmatched)
}

fn summary(found: Income) -> (Usd, Int) { (found.monthly, found.unmatched_endings.size) }

test "offers and endings agree with a slow model, for a household and a guarantor" (world: World) {
  (ann, bo) = (world.person(0), world.person(1))
  together = decision_for([ann, bo])
  expect summary(together.income) == world.expected([0, 1], true)
  expect together == decision_for([Person { ..bo, name: "Al" }, ann])

  reviewed = report.review(lasting, application_of([ann], [bo]))
  is_shared = world.account_of(0) == world.account_of(1)
  expect summary(reviewed.decision.income) == world.expected([0], not is_shared)
  expect summary(reviewed.guarantors[0].income) == world.expected([1], true)
}

// These are known limits, with today's answers and not the right ones.
test "a payer whom the bank names differently isn't ended, and counts beside its award" {
  ann = banking(monthly_deposits(900, "SSA TREAS 310"), [ending("Social Security", today())])
  found = decision_for([ann]).income
  expect found.monthly == 900 and found.unmatched_endings.size == 1

  awarded = Person { ..ann, offers: [offer("Social Security", ahead(25))], endings: [] }
  expect decision_for([awarded]).income.monthly == 1900.01
}

test "in an account that two applicants share, one's offer or ending is about both benefits" {
  bo = banking(monthly_deposits(900, "SSA") + [14, 45, 75].map(days => deposit(days, 700, "SSA")))
  expect incomes_of([bo, bo], []) == [1600]
  expect incomes_of([bo, Person { ..bo, endings: [ending("SSA", today())] }], []) == [0]
  expect incomes_of([bo, Person { ..bo, offers: [offer("SSA", today())] }], []) == [1600]
}

test "an award counts for each applicant who lists it" {
  holder = Person { ..banking([]), offers: [offer("SSA", today())] }
  expect incomes_of([holder, holder], []) == [2000.02]
}

test "an applicant's new award counts while a guarantor counts that payer's deposits" {
  holder = banking(monthly_deposits(900, "SSA"))
  expect incomes_of([Person { ..holder, offers: [offer("SSA", today())] }], [holder])
    == [1000.01, 900]
}

test "deposits that have joined a job don't end with their own payer" {
  ann = banking(monthly_deposits(600, "Support"), [ending("Support", today())])
  found = decision_for([Person { ..ann, stubs: [stub(7, 900, 900)] }]).income
  expect found.monthly == 700 and found.unmatched_endings.size == 1
}

test "a refund leaves an old offer overdue, and a rehire's short first check keeps a new one counting" {
  weeks = [91, 84, 77, 70, 63, 56]
  hers = weeks.map(days => deposit(days, 800, "ACME")) + [deposit(3, 15, "ACME")]
  ann = Person {
    name: "Ann",
    statements: [statement("1", hers)],
    offers: [offer("Acme", ago(91), :weekly, 1000)],
  }

  his = weeks.map(days => deposit(days, 480, "BOLT")) + [deposit(11, 150, "BOLT")]
  bo = Person {
    name: "Bo",
    statements: [statement("2", his)],
    offers: [offer("Bolt", ago(11), :weekly, 600)],
  }

  rules = Standards { ..income_only, offer_days: 30 }
  expect letter_for(rules, household([ann, bo], rent: 1000)) == """
    Application of Ann, Bo, reviewed on 2027-01-08

    Decision: decline. Income falls short, and nothing else shown makes up for it.

    The test
      The rent is $1,000.00 a month.
      The standards ask for an income of 3 times that: $3,000.00 a month.
      The household's steady income is $2,600.00 a month.
      That is $400.00 short.

    Income
      ACME: $4,815.00 isn't counted, because it seems to have stopped.
      BOLT: $3,030.00 isn't counted, because it seems to have stopped.
      Acme: an offer of $4,333.33 a month isn't counted, because its pay is overdue.
      Bolt: $2,600.00 a month.
        Offered $600.00 every week, from 2026-12-28.

    Any one of these would be enough
      Stubs or deposits that show another $400.00 a month of steady income.
      A voucher that pays another $133.34 of the rent each month.

    Papers that could help
      ACME: the latest stubs or deposits.
      ACME: stubs or benefit statements, so that the gross amount can count.
      Acme: the latest stubs or deposits.

    """
}
