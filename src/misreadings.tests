// The owner's own cases of incomes that are easy to misread, with the whole letter.
import ./application { Person }
import ./samples {
  ago, biweekly_stubs, deposit, ending, household, income_only, letter_for, offer, statement,
}
import ./standards { Standards }

test "an offer or an ending finds its job without the legal form or the hyphen" {
  ann = Person {
    name: "Ann",
    stubs: biweekly_stubs(3, 1200, 900, "Smith Jones LLP", days_ago: 8),
    offers: [offer("Smith Jones", ago(8), :biweekly, 1200)],
  }

  bo = Person {
    name: "Bo",
    stubs: biweekly_stubs(3, 1500, 1150, "Elm Dental, P.C.", days_ago: 8),
    endings: [ending("Elm Dental", ago(8))],
  }

  cy = Person {
    name: "Cy",
    stubs: biweekly_stubs(3, 300, 270, "Food Co-op", days_ago: 8),
    offers: [offer("Food Coop", ago(22), :biweekly, 300)],
  }

  rules = Standards { ..income_only, offer_days: 30 }
  expect letter_for(rules, household([ann, bo, cy])) == """
    Application of Ann, Bo, Cy, reviewed on 2027-01-08

    Decision: decline. Income falls short, and nothing else shown makes up for it.

    The test
      The rent is $1,400.00 a month.
      The standards ask for an income of 3 times that: $4,200.00 a month.
      The household's steady income is $3,250.00 a month.
      That is $950.00 short.

    Income
      Food Co-op: $650.00 a month.
        Paid every two weeks: $900.00 over 3 paydays.
      Smith Jones LLP: $2,600.00 a month.
        Paid every two weeks: $3,600.00 over 3 paydays.
      Elm Dental, P.C.: $4,500.00 isn't counted, because its last day is 2026-12-31.
      Food Coop: an offer of $650.00 a month isn't counted, because its payments count instead.
      Smith Jones: an offer of $2,600.00 a month isn't counted, because its payments count instead.

    Any one of these would be enough
      Stubs or deposits that show another $950.00 a month of steady income.
      A voucher that pays another $316.67 of the rent each month.

    """
}

test "a pension that moves to a joint account is one income, and the other holder's is another" {
  joint = statement("2", [38, 4].map(days => deposit(days, 3100, "PENSION")))
  hers = statement("1", [158, 129, 99, 67].map(days => deposit(days, 3100, "PENSION")))
  his = statement("3", [172, 141, 110, 80, 49, 19].map(days => deposit(days, 1200, "PENSION")))
  ann = Person { name: "Ann", statements: [hers, joint] }
  bo = Person { name: "Bo", statements: [joint, his] }
  expect letter_for(income_only, household([ann, bo])) == """
    Application of Ann, Bo, reviewed on 2027-01-08

    Decision: accept. The income test is met.

    The test
      The rent is $1,400.00 a month.
      The standards ask for an income of 3 times that: $4,200.00 a month.
      The household's steady income is $4,300.00 a month.

    Income
      PENSION: $1,200.00 a month.
        Paid every month: $7,200.00 over 6 paydays.
      PENSION: $3,100.00 a month.
        Paid every month: $18,600.00 over 6 paydays.

    """
}
