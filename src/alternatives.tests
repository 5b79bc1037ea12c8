import ./samples { every_way, income_only, saved }

fn offers(standards: Standards, figures: Figures) -> Text {
  alternatives(standards, figures).map(offer => "{offer.way} {offer.amount}").join(", ")
}

test "a declined household hears of every way that the standards allow" {
  figures = Figures { rent: 1000, income: 2000, savings: saved(1200) }
  expect offers(income_only, figures) == "more_income 1000.00, more_vouchers 333.34"
  expect offers(every_way, figures)
    == "more_income 900.00, more_vouchers 300.00, more_savings 10800.00, guarantor 5000.00, "
      + "more_income_and_deposit 500.00"
}

test "a household with conditions hears how to be rid of them" {
  expect offers(every_way, Figures { rent: 1000, income: 2700 })
    == "more_income 300.00, more_vouchers 100.00, more_savings 3600.00"
}

test "an accepted household is asked for nothing" {
  expect offers(every_way, Figures { rent: 1000, income: 3000 }) == ""
}
