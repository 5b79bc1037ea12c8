// Names the papers that could make more of a household's money count. An alternative says how much
// it takes, and a lead says where that might be found.
import ./application { Voucher }
import ./income { Income, Source }
import ./lease { Terms }
import ./payers

pub type Paper =
  | more_paydays
  | more_months
  | recent_payment
  | missing_payments
  | stubs
  | offer
  | recent_statement
  | voucher_renewal
  | not_wages

// `about` is a payer, an account's number, or a voucher's last day.
pub data Lead { paper: Paper, about: Text }

pub fn find(
  income: Income,
  guarantors: [Income],
  old_accounts: [Text],
  vouchers: [Voucher],
  terms: Terms,
) -> List<Lead> {
  var leads = Set<Lead>()
  for at, source in income.sources {
    offers = income.offers.filter(offer => offer.sources.has(at))
    if source.finding is :ended or offers.any(offer => offer.status is :counted) { continue }
    if gap_in(source) is some(paper) { leads.add(Lead { paper, about: source.payer }) }
    if source.payments.any(payment => payment.stub_net is none) {
      leads.add(Lead { paper: :stubs, about: source.payer })
    }

    is_new_job = source.origin is :job(_, _) and source.finding is :too_few_paydays
    if is_new_job and offers.is_empty() and terms.standards.offer_days is not none {
      leads.add(Lead { paper: :offer, about: source.payer })
    }
  }

  for offer in income.offers {
    if offer.status is :overdue {
      leads.add(Lead { paper: :recent_payment, about: offer.payer })
    }
  }

  for item in income.set_aside {
    if item.reason is :unclear_job | :shared_account {
      leads.add(Lead { paper: :stubs, about: item.payer })
    }
  }

  for number in old_accounts { leads.add(Lead { paper: :recent_statement, about: number }) }
  for voucher in vouchers {
    if voucher.ends_too_soon(terms) and voucher.expires is some(last) {
      leads.add(Lead { paper: :voucher_renewal, about: "{last}" })
    }
  }

  // A wrong guess about a guarantor can cost the household the apartment too.
  guessed = income.guessed_payers + guarantors.flat_map(each => each.guessed_payers)
  for _, spellings in guessed.group_by(payer => payers.identify_on_deposit(payer)) {
    leads.add(Lead { paper: :not_wages, about: spellings[0] })
  }

  leads.keys()
}

fn gap_in(source: Source) -> Paper? {
  match source.finding {
    :too_few_paydays => :more_paydays
    :too_few_months => :more_months
    :stopped => :recent_payment
    :ended => none
    :steady(average) => if average.unpaid_periods > 0 { :missing_payments } else { none }
  }
}
