// Applies the standards to a household's figures. Nothing here knows who is applying, or where
// their money comes from.
import format { Flat }
import json { Json }
import ./money { Amount, Total, Usd }
import ./savings { Savings }
import ./standards { ExtraDeposit, Multiple, Standards }

// All of these are monthly, except the savings.
pub data Figures {
  rent: Amount,
  vouchers: Total = 0,
  income: Total = 0,
  savings: Flat<Savings> = Flat(Savings { total: 0 }),  // The JSON lists its amounts among these.
  guarantor_income: Total = 0,                          // That of the guarantor who earns the most.
}

pub Figures is Json

pub type Verdict = accept(Acceptance) | accept_with_conditions(Conditions) | decline

pub data Acceptance { uses_savings: Bool }

// The household has to meet just one of the conditions that it's offered.
pub data Conditions { guarantor_signs: Bool, extra_deposit: Usd? }

// The rent that's left for the household to pay.
pub fn Figures.share(self) -> Amount { max(@rent - @vouchers, 0) }

// The least monthly income, in whole cents, that's `multiple` times the household's share.
pub fn Figures.income_for(self, multiple: Multiple) -> Total {
  @share().mul(multiple, :up) else panic("a rent times a multiple fits in a Usd")
}

// The income, and what the savings would add to it each month if the standards allow for them.
pub fn Figures.means(self, standards: Standards) -> Total {
  months = standards.savings_months else return @income
  @income + @savings.value.total.div(months, :down)
}

pub fn Figures.can_be_guaranteed_by(self, guarantor_income: Total, standards: Standards) -> Bool {
  claim result
    == (standards.guarantor_multiple is some(multiple) and covers(guarantor_income, multiple, self))

  standards.guarantor_multiple is some(multiple) and guarantor_income >= @income_for(multiple)
}

pub fn Figures.deposit_for(self, terms: ExtraDeposit) -> Usd { @share() * terms.months }

fn Figures.extra_deposit(self, standards: Standards) -> Usd? {
  terms = try standards.extra_deposit
  if @income >= @income_for(terms.income_multiple) { @deposit_for(terms) } else { none }
}

pub fn verdict(standards: Standards, figures: Figures) -> Verdict {
  spec has_income = covers(figures.income, standards.income_multiple, figures)
  spec has_guarantor = guarantor_suffices(standards, figures)
  spec has_deposit = deposit_suffices(standards, figures)
  spec can_afford = has_income or savings_suffice(standards, figures)

  claim (result is :accept(_)) == can_afford
  claim (result is :decline) == not (can_afford or has_guarantor or has_deposit)
  claim if result is :accept(acceptance) { acceptance.uses_savings == not has_income }
  claim if result is :accept_with_conditions(offer) {
    offer.guarantor_signs == has_guarantor and (offer.extra_deposit is not none) == has_deposit
  }

  // An extra deposit is so many months of the share. None is asked for rent that a voucher pays.
  claim if result is :accept_with_conditions(offer) and offer.extra_deposit is some(amount) {
    standards.extra_deposit is some(terms)
      and amount.units == terms.months * (figures.rent.units - figures.vouchers.units)
      and amount > 0
  }

  // Nobody is turned away, or given conditions, over rent that they don't have to pay.
  claim if figures.vouchers >= figures.rent { result is :accept(_) }

  required = figures.income_for(standards.income_multiple)
  if figures.means(standards) >= required {
    return :accept(Acceptance { uses_savings: figures.income < required })
  }

  guarantor_signs = figures.can_be_guaranteed_by(figures.guarantor_income, standards)
  extra_deposit = figures.extra_deposit(standards)
  if not guarantor_signs and extra_deposit is none { return :decline }
  :accept_with_conditions(Conditions { guarantor_signs, extra_deposit })
}

// The standards as they're written, in exact arithmetic.
pub spec fn covers(income: Total, multiple: Multiple, figures: Figures) -> Bool {
  100 * income.units >= multiple.units * (figures.rent.units - figures.vouchers.units)
}

// The monthly shortfall is a whole number of cents, as the household is told it.
spec fn savings_suffice(standards: Standards, figures: Figures) -> Bool {
  share = figures.rent.units - figures.vouchers.units
  shortfall = (standards.income_multiple.units * share).ceil_div(100) - figures.income.units
  standards.savings_months is some(months)
    and figures.savings.value.total.units >= months * shortfall
}

spec fn guarantor_suffices(standards: Standards, figures: Figures) -> Bool {
  standards.guarantor_multiple is some(multiple)
    and covers(figures.guarantor_income, multiple, figures)
}

spec fn deposit_suffices(standards: Standards, figures: Figures) -> Bool {
  standards.extra_deposit is some(terms) and covers(figures.income, terms.income_multiple, figures)
}

spec fn rank(verdict: Verdict) -> Int {
  match verdict {
    :decline => 0
    :accept_with_conditions(_) => 1
    :accept(_) => 2
  }
}

// More income, savings or vouchers, a better guarantor or a lower rent never makes a verdict worse.
pub proof fn having_more_never_hurts(standards: Standards, less: Figures, more: Figures) {
  require more.rent <= less.rent, more.vouchers >= less.vouchers, more.income >= less.income
  require more.savings.value.total >= less.savings.value.total
  require more.guarantor_income >= less.guarantor_income

  claim rank(verdict(standards, more)) >= rank(verdict(standards, less))
}
