// A voucher comes off the rent if it lasts through the cutoff.
import ./application { Application, Person, Voucher }
import ./leads { Lead }
import ./samples { ago, income_only, salaried, today }
import ./screening
import ./standards { Standards }

test "a voucher counts through its last day, and is never income" {
  days_expired = each(0, 1)
  vouchers = [Voucher { monthly: 700, expires: ago(days_expired) }, Voucher { monthly: 100 }]
  application = Application {
    date: today(),
    rent: 1000,
    vouchers,
    applicants: [salaried("Ann", 600)],
  }

  decision = screening.decide(income_only, application)
  expect decision.figures.income == 600
  expect decision.required_income == if days_expired == 0 { 600 } else { 2700 }
}

test "a voucher counts only if it lasts through the cutoff, and otherwise gets a lead" {
  (days_to_lease, must_last_days) = (each(0, 24), each(0, 90, 1000))
  days_to_spare = each(-1, 0, 1)
  expires = ago(-(days_to_lease + must_last_days + days_to_spare))
  decision = screening.decide(
    Standards { ..income_only, must_last_days },
    Application {
      date: today(),
      lease_start: ago(-days_to_lease),
      rent: 1000,
      vouchers: [Voucher { monthly: 1000, expires }],
      applicants: [Person { name: "Ann" }],
    },
  )

  if days_to_spare < 0 {
    expect decision.verdict == :decline and decision.share == 1000
    expect decision.leads == [Lead { paper: :voucher_renewal, about: "{expires}" }]
  } else {
    expect decision.verdict is :accept(_)
  }
}
