// What else a household could show to get a better verdict.
import format { Flat }
import ./affordability { Figures, verdict }
import ./money { Total, Usd }
import ./savings { Savings }
import ./standards { Standards }

pub table Way             | leads_to_conditions: Bool {
  more_income             | false
  more_vouchers           | false
  more_savings            | false
  guarantor               | true
  more_income_and_deposit | true
}

// Each alternative is enough by itself. The amount is the least that would do. It comes on top of
// what was shown already, except for a guarantor, where it's their whole monthly income.
pub data Alternative { way: Way, amount: Total }

pub fn alternatives(standards: Standards, figures: Figures) -> List<Alternative> {
  // None is left out, and none is made up.
  claim every way: Way {
    if alternative(standards, figures, way) is some(offer) { result.has(offer) }
  }

  claim every offer in result { alternative(standards, figures, offer.way) == offer }

  Way.all.filter_map(way => alternative(standards, figures, way))
}

fn alternative(standards: Standards, figures: Figures, way: Way) -> Alternative? {
  claim (result is not none)
    == (is_open(standards, figures, way) and not is_reached(standards, figures, way))
  claim if result is some(offer) { offer.way == way }

  would_help = match verdict(standards, figures) {
    :accept(_) => false
    :accept_with_conditions(_) => not way.leads_to_conditions
    :decline => true
  }

  if not would_help { return none }
  means = figures.means(standards)
  required = figures.income_for(standards.income_multiple)
  saved = figures.savings.value
  amount = match way {
    :more_income => required - means
    :more_vouchers =>
      figures.share() - Usd.units(means.units * 100 / standards.income_multiple.units)
    :more_savings =>
      (required - figures.income) * (try standards.savings_months) - saved.total + saved.deficit()
    :guarantor => figures.income_for(try standards.guarantor_multiple)
    :more_income_and_deposit =>
      figures.income_for((try standards.extra_deposit).income_multiple) - figures.income
  }

  // Nobody is offered an extra deposit for an income that would be accepted without one.
  if way is :more_income_and_deposit and amount >= required - means { return none }
  Alternative { way, amount }
}

spec fn is_open(standards: Standards, figures: Figures, way: Way) -> Bool {
  match way {
    :more_income | :more_vouchers => true
    :more_savings => standards.savings_months is not none
    :guarantor => standards.guarantor_multiple is not none
    :more_income_and_deposit => standards.extra_deposit is some(terms)
      and verdict(standards, Figures {
        ..figures,
        income: figures.income_for(terms.income_multiple),
      }) is not :accept(_)
  }
}

// Whether the verdict is at least as good as the one that this way leads to. Only claims use this
// and the next function.
fn is_reached(standards: Standards, figures: Figures, way: Way) -> Bool {
  given = verdict(standards, figures)
  if way.leads_to_conditions { given is not :decline } else { given is :accept(_) }
}

fn after_showing(figures: Figures, way: Way, amount: Total) -> Figures {
  match way {
    :more_income | :more_income_and_deposit => Figures {
      ..figures,
      income: figures.income + amount,
    }
    :more_vouchers => Figures { ..figures, vouchers: figures.vouchers + amount }
    :more_savings => {
      saved = figures.savings.value
      total = max(saved.total + amount - saved.deficit(), 0)
      Figures { ..figures, savings: Flat(Savings { ..saved, total }) }
    }
    :guarantor => Figures { ..figures, guarantor_income: amount }
  }
}

// Showing what an alternative asks for gets the verdict that it promises, and a cent less doesn't.
pub proof fn is_exactly_enough(standards: Standards, figures: Figures, way: Way) {
  claim if alternative(standards, figures, way) is some(offer) {
    offer.amount > 0
      and is_reached(standards, after_showing(figures, way, offer.amount), way)
      and not is_reached(standards, after_showing(figures, way, offer.amount - 0.01), way)
  }
}
