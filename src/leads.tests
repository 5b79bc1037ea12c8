// The papers that could make more money count.
import ./application { Application, Deposit, Person }
import ./sample_lease { banking, for_lease, lasting, lease_decision }
import ./samples {
  ago, ahead, deposit, every_way, income_only, leads_in, offer, salaried, statement, stub, today,
}
import ./screening

test "whatever wasn't counted has a lead, until the household is accepted" {
  stubs = [
    stub(0, 100, 90, "New"),
    stub(0, 100, 90, "Gappy"),
    stub(7, 100, 90, "Gappy"),
    stub(21, 100, 90, "Gappy"),
  ] + [60, 67, 74].map(days => stub(days, 100, 90, "Old"))
  rides = [1, 2, 4].map(days => Deposit { ..deposit(days, 40, "Rides"), not_wages: true })
  statements = [statement("1", rides), statement("2", [], 500, 90)]
  application = Application {
    date: today(),
    rent: 1000,
    vouchers: [Voucher { monthly: 900, expires: ago(1) }],
    applicants: [Person { name: "Ann", stubs, statements }],
  }

  expect screening.decide(every_way, application).leads.map(lead => "{lead.paper} {lead.about}")
    == [
      "recent_payment Old",
      "missing_payments Gappy",
      "more_paydays New",
      "more_months Rides",
      "stubs Rides",
      "recent_statement 2",
      "voucher_renewal 2027-01-07",
    ]
  expect screening.decide(income_only, application).leads
    .all(lead => lead.paper is not :recent_statement)
  expect screening.decide(every_way, Application { ..application, rent: 100 }).leads == []
}

fn paid_by(name: Str, deposits: [Deposit]) -> Person {
  Person { ..salaried(name, 3000), statements: [statement(name, deposits)] }
}

test "each guessed payer has one lead, at the end, until the household is accepted outright" {
  deposits = [
    deposit(99, 900, "ADP 1001"),
    deposit(69, 100, "Direct dep"),
    deposit(68, 900, "ADP 1101"),
    deposit(38, 900, "ADP 1201"),
    deposit(7, 2000, "Branch"),
  ]
  application = Application {
    date: today(),
    rent: each(1100, 2000),  // These get conditions, and a decline.
    vouchers: [Voucher { monthly: 900, expires: ago(1) }],
    applicants: [paid_by("Ann", deposits)],
  }

  expect screening.decide(every_way, application).leads.map(lead => "{lead.paper} {lead.about}")
    == [
      "stubs Acme Inc.",
      "voucher_renewal 2027-01-07",
      "not_wages ADP 1101",
      "not_wages Direct dep",
      "not_wages Branch",
    ]
  expect screening.decide(every_way, Application { ..application, rent: 1000 }).leads == []
}

test "a guess about a guarantor can be answered too" {
  application = Application {
    date: today(),
    rent: 2000,
    applicants: [paid_by("Ann", [deposit(7, 900, "ADP 0101")])],
    guarantors: [
      paid_by("Cy", [deposit(38, 900, each("ADP 1201", "ADP DEC 1")), deposit(7, 500, "PENSION")]),
    ],
  }

  expect screening.decide(every_way, application).leads.map(lead => "{lead.paper} {lead.about}")
    == ["not_wages ADP 0101", "not_wages PENSION"]
}

test "a job with too few paydays is asked for an offer, if it has none and one could count" {
  deposits = [deposit(0, 900, "ACME"), deposit(7, 900, "ACME"), deposit(3, 50, "Rides")]
  var ann = Person { ..banking(deposits), stubs: [stub(0, 1000, 900, "Acme")] }
  rides: List<Text> = ["more_paydays Rides", "stubs Rides"]
  acme: List<Text> = ["more_paydays Acme", "stubs Acme"]
  expect leads_in(lease_decision([ann])) == acme + ["offer Acme"] + rides
  expect leads_in(screening.decide(every_way, for_lease([ann]))) == acme + rides

  ann.offers = [offer("Acme", ahead(36))]
  expect leads_in(lease_decision([ann])) == acme + rides

  // A counted offer's sources get no leads, whether or not they're jobs.
  ann.offers = [offer("Acme", today()), offer("Rides", today())]
  expect leads_in(lease_decision([ann])) == []
}

test "an overdue offer's lead follows the sources', and guarantors get no new leads" {
  shared = banking([deposit(3, 50, "Rides")])
  ann = Person { ..shared, stubs: [stub(0, 1000, 900, "Elm")], offers: [offer("Cedar", ago(11))] }
  cy = Person { ..shared, stubs: [stub(0, 800, 700, "Fir")], offers: [offer("Oak", ago(11))] }
  expect leads_in(screening.decide(lasting, for_lease([ann], [cy])))
    == ["more_paydays Elm", "offer Elm", "recent_payment Cedar", "stubs Rides"]
}
