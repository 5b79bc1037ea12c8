import ./samples { every_way, income_only, saved }

const on_income = Verdict.accept(Acceptance { uses_savings: false })

test "the income test is exact to the cent" {
  expect verdict(income_only, Figures { rent: 1000, income: 3000 }) == on_income
  expect verdict(income_only, Figures { rent: 1000, income: 2999.99 }) == :decline
  expect Figures { rent: 1000.01 }.income_for(2.5) == 2500.03
}

test "only the rent left after a voucher is tested" {
  expect verdict(income_only, Figures { rent: 1000, vouchers: 800, income: 600 }) == on_income
  expect verdict(income_only, Figures { rent: 1000, vouchers: 800, income: 599.99 }) == :decline
  expect verdict(income_only, Figures { rent: 1000, vouchers: 1200 }) == on_income
}

test "savings have to cover the shortfall for all of the months" {
  expect verdict(every_way, Figures { rent: 1000, income: 2000, savings: saved(12_000) })
    == :accept(Acceptance { uses_savings: true })
  expect verdict(every_way, Figures { rent: 1000, income: 2000, savings: saved(11_999.99) })
    == :decline
}

test "a guarantor or an extra deposit is a condition" {
  expect verdict(every_way, Figures { rent: 1000, guarantor_income: 5000 })
    == :accept_with_conditions(Conditions { guarantor_signs: true, extra_deposit: none })
  expect verdict(every_way, Figures { rent: 1400, vouchers: 400, income: 2500 })
    == :accept_with_conditions(Conditions { guarantor_signs: false, extra_deposit: 2000 })
}

test "a way that the standards leave out doesn't qualify anyone" {
  figures = Figures {
    rent: 1000,
    income: 2999,
    savings: saved(1_000_000),
    guarantor_income: 1_000_000,
  }

  expect verdict(income_only, figures) == :decline
}
