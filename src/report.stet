// Puts the names back beside a decision that was made without them.
import json { Json }
import time { Date }
import ./application { Application }
import ./income { Income }
import ./screening { Decision }
import ./standards { Standards }

pub data Report {
  date: Date,
  applicants: List<Text>,
  decision: Decision,
  guarantors: List<Guarantor>,
  standards: Standards,
}

pub data Guarantor { name: Text, qualifies: Bool, income: Income }

pub Report is Json

pub fn review(standards: Standards, application: Application) -> Report {
  decision = screening.decide(standards, application)
  guarantors = application.guarantors.map(person => {
    income = screening.guarantor_income(standards, person.papers(), application.date)
    qualifies = decision.figures.can_be_guaranteed_by(income.monthly, standards)
    Guarantor { name: person.name, qualifies, income }
  })

  applicants = application.applicants.map(person => person.name)
  Report { date: application.date, applicants, decision, guarantors, standards }
}
