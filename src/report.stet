// Puts the names back beside a decision that was made without them.
import json { Json }
import time { Date }
import ./affordability
import ./application { Application }
import ./income { Income }
import ./lease { Terms }
import ./screening { Decision }
import ./standards { Standards }

pub data Report {
  date: Date,
  lease_start: Date? = none,
  applicants: List<Text>,
  decision: Decision,
  guarantors: List<Guarantor>,
  standards: Standards,
}

pub data Guarantor { name: Text, qualifies: Bool, income: Income }

pub Report is Json { skip lease_start }

pub fn Report.terms(self) -> Terms {
  Terms { today: @date, lease_start: @lease_start else @date, standards: @standards }
}

pub fn review(standards: Standards, application: Application) -> Report {
  claim result.decision == screening.decide(standards, application)

  // Each guarantor is listed with their own income, and qualifies just if that meets the standards.
  claim result.guarantors.size == application.guarantors.size
  claim every at, person in application.guarantors {
    result.guarantors[at].name == person.name
      and result.guarantors[at].income == screening.guarantor_income(standards, application, person)
  }

  claim every guarantor in result.guarantors {
    guarantor.qualifies
      == (standards.guarantor_multiple is some(multiple)
        and affordability.covers(guarantor.income.monthly, multiple, result.decision.figures))
  }

  // A household that's told to have a guarantor sign is told who can, and one that has somebody who
  // can is never declined.
  spec someone_qualifies = result.guarantors.any(guarantor => guarantor.qualifies)
  claim if result.decision.verdict is :accept_with_conditions(offer) {
    offer.guarantor_signs == someone_qualifies
  }

  claim if someone_qualifies { result.decision.verdict is not :decline }

  decision = screening.decide(standards, application)
  guarantors = application.guarantors.map(person => {
    income = screening.guarantor_income(standards, application, person)
    qualifies = decision.figures.can_be_guaranteed_by(income.monthly, standards)
    Guarantor { name: person.name, qualifies, income }
  })

  applicants = application.applicants.map(person => person.name)
  Report {
    date: application.date,
    lease_start: application.lease_start,
    applicants,
    decision,
    guarantors,
    standards,
  }
}
