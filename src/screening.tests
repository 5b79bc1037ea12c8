// How applicants and guarantors add up to a decision.
import ./samples { deposit, every_way, income_only, salaried, statement, today }

test "applicants' incomes add up" {
  applicants = [salaried("Ann", 1800), salaried("Bo", 1200)]
  decision = decide(income_only, Application { date: today(), rent: 1000, applicants })
  expect decision.verdict is :accept(_) and decision.figures.income == 3000
}

test "one guarantor has to earn enough alone, and adds nothing to the household's income" {
  var application = Application {
    date: today(),
    rent: 1000,
    applicants: [Person { name: "Ann" }],
    guarantors: [salaried("Cy", 3000), salaried("Di", 4999.99)],
  }

  expect decide(every_way, application).verdict == :decline

  application.guarantors.insert(1, salaried("Ed", 5000))
  decision = decide(every_way, application)
  expect decision.verdict is :accept_with_conditions(_) and decision.figures.income == 0
}

test "names and order don't settle whose stub a deposit goes with" {
  joint = statement("1", [deposit(7, 1500, "PAYROLL"), deposit(99, 1500, "PAYROLL")])
  first = Person { ..salaried("Ann", 1500), statements: [joint] }
  second = salaried("Bo", 1500)
  given = Application { date: today(), rent: 1000, applicants: [first, second] }
  swapped = Application { ..given, applicants: [second, Person { ..first, name: "Zoë" }] }
  expect decide(every_way, given) == decide(every_way, swapped)
}
