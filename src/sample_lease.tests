// Households with a lease ahead of them, for the tests of offers and endings.
import ./application { Application, Deposit, Ending, Person }
import ./money { Usd }
import ./report
import ./samples { ago, date, every_way, statement, today }
import ./screening { Decision }
import ./standards { Standards }

// The lease starts in 20 days, an offer has to pay within 35, and the cutoff is in 50.
pub const lasting = Standards { ..every_way, must_last_days: 30, offer_days: 15 }

pub fn for_lease(applicants: [Person], guarantors: [Person] = []) -> Application {
  Application { date: today(), lease_start: ago(-20), rent: 9000, applicants, guarantors }
}

pub fn lease_decision(applicants: [Person]) -> Decision {
  screening.decide(lasting, for_lease(applicants))
}

pub fn banking(deposits: [Deposit], endings: [Ending] = [], account: Str = "1") -> Person {
  Person { name: "Holder", statements: [statement(account, deposits)], endings }
}

pub fn incomes_of(applicants: [Person], guarantors: [Person]) -> List<Usd> {
  reviewed = report.review(lasting, for_lease(applicants, guarantors))
  [reviewed.decision.income.monthly] + reviewed.guarantors.map(each => each.income.monthly)
}

pub fn in_february(applicants: [Person]) -> Application {
  Application { date: today(), lease_start: date("2027-02-01"), rent: 1400, applicants }
}
