// The library's entry point: from standards and an application to a decision.
import format { Flat }
import time
import ./affordability { Figures, Verdict }
import ./alternatives { Alternative }
import ./application { Application, Papers, Person, Voucher }
import ./bank
import ./income { Income }
import ./joint { Sharers }
import ./leads { Lead }
import ./lease { Terms }
import ./money { Amount, Total }
import ./outlook
import ./savings
import ./standards { Days, Standards }

// A decision doesn't name the applicants, so all of it is the same whoever applies.
pub data Decision {
  verdict: Verdict,
  figures: Figures,
  share: Amount,  // The rent that's left after vouchers.
  required_income: Total,
  alternatives: List<Alternative>,
  leads: List<Lead>,
  income: Income,
}

// An application with the names taken off, and the applicants in an order that their papers decide.
data Anonymous {
  terms: Terms,
  rent: Amount,
  vouchers: List<Voucher>,
  applicants: List<Papers>,
  guarantors: List<Papers>,
}

pub fn decide(standards: Standards, application: Application) -> Decision {
  // The verdict and the alternatives follow from the figures that are reported.
  claim result.verdict == affordability.verdict(standards, result.figures)
  claim result.alternatives == alternatives.alternatives(standards, result.figures)
  claim result.figures.income == result.income.monthly

  // The figures come from the papers: income and savings from all of the applicants', and a
  // guarantor's income from that one person's. Others' papers matter only if they share an account.
  spec papers = sorted_papers(application.applicants)
  spec today = application.date
  spec sharers = bank.joint_holders(papers, papers_of(application.guarantors))
  claim result.income == outlook.as_of_lease(
    income.assess(papers, today, standards.evidence, Sharers.of_household(sharers)),
    papers,
    sharers,
    application.terms(standards),
  )
  claim outlook.counts_nothing_twice(result.income, papers)
  claim outlook.counts_nothing_ended(result.income, papers + sharers, application.terms(standards))
  spec moved = savings.moved_money(bank.accounts(papers), today, standards.evidence).units
  spec balances = savings.net_balance(bank.accounts(papers), today, standards.evidence) - moved
  spec new_money = savings.all_new_money(bank.accounts(papers), today, standards)
  claim result.figures.savings.value.total.units == max(balances - new_money, 0)
  claim result.figures.savings.value.new_money.units == new_money
  claim result.figures.savings.value.moved_money.units == moved
  claim every person in application.guarantors {
    guarantor_income(standards, application, person).monthly <= result.figures.guarantor_income
  }

  claim result.figures.guarantor_income == 0 or any person in application.guarantors {
    guarantor_income(standards, application, person).monthly == result.figures.guarantor_income
  }

  // The savings that are asked for bring the balances, less overdrafts, moved money and new money,
  // to just what it takes.
  claim every offer in result.alternatives {
    if offer.way is :more_savings and standards.savings_months is some(months) {
      balances - new_money + offer.amount.units
        == months * (result.required_income.units - result.figures.income.units)
    }
  }

  // Every voucher that lasts through the cutoff comes off the rent before the income is tested.
  spec start = application.lease_start else today
  spec help = application.vouchers.sum(
    voucher => if voucher.expires is some(last)
        and time.days_between(start, last) < standards.must_last_days {
      0
    } else {
      voucher.monthly.units
    }
  )
  claim result.figures.rent == application.rent and result.figures.vouchers.units == help
  claim result.share.units == max(application.rent.units - help, 0)
  claim result.required_income.units
    == (result.share.units * standards.income_multiple.units).ceil_div(100)

  judge(anonymize(standards, application))
}

fn anonymize(standards: Standards, application: Application) -> Anonymous {
  Anonymous {
    terms: application.terms(standards),
    rent: application.rent,
    vouchers: application.vouchers,
    applicants: sorted_papers(application.applicants),
    guarantors: papers_of(application.guarantors),
  }
}

fn papers_of(people: [Person]) -> List<Papers> { people.map(person => person.papers()) }

fn sorted_papers(people: [Person]) -> List<Papers> {
  claim is_permutation(result, people.map(person => Papers {
    stubs: person.stubs,
    statements: person.statements,
    offers: person.offers,
    endings: person.endings,
  }))

  claim result.sorted((a, b) => a < b)

  papers = papers_of(people)
  proof papers_are_ordered(papers)
  papers.sorted()
}

fn judge(household: Anonymous) -> Decision {
  terms = household.terms
  Terms { today, standards, .. } = terms
  sharers = bank.joint_holders(household.applicants, household.guarantors)
  shown =
    income.assess(household.applicants, today, standards.evidence, Sharers.of_household(sharers))
  earned = outlook.as_of_lease(shown, household.applicants, sharers, terms)
  accounts = bank.accounts(household.applicants)
  guarantors = household.guarantors.map(papers => household.income_alone(papers))
  figures = Figures {
    rent: household.rent,
    vouchers: household.vouchers.sum(voucher => if voucher.ends_too_soon(terms) {
      0
    } else {
      voucher.monthly
    }),
    income: earned.monthly,
    savings: Flat(savings.add_up(accounts, today, standards)),
    guarantor_income: guarantors.map(each => each.monthly).max() else 0,
  }

  verdict = affordability.verdict(standards, figures)
  old_accounts = if standards.savings_months is none {
    []
  } else {
    savings.out_of_date(accounts, today, standards.evidence)
  }

  Decision {
    verdict,
    figures,
    share: figures.share(),
    required_income: figures.income_for(standards.income_multiple),
    alternatives: alternatives.alternatives(standards, figures),
    leads: if verdict is :accept(_) {
      []
    } else {
      leads.find(earned, guarantors, old_accounts, household.vouchers, terms)
    },
    income: earned,
  }
}

// Each guarantor stands alone, and shows an income in the same way that applicants do.
pub fn guarantor_income(
  standards: Standards,
  application: Application,
  guarantor: Person,
) -> Income {
  spec papers = guarantor.papers()
  spec sharers = anonymize(standards, application).sharing_with(papers)
  claim outlook.counts_nothing_twice(result, [papers])
  claim outlook.counts_nothing_ended(result, [papers] + sharers, application.terms(standards))

  anonymize(standards, application).income_alone(guarantor.papers())
}

fn Anonymous.income_alone(self, papers: Papers) -> Income {
  sharers = @sharing_with(papers)
  shown =
    income.assess([papers], @terms.today, @terms.standards.evidence, Sharers.of_guarantor(sharers))
  outlook.as_of_lease(shown, [papers], sharers, @terms)
}

fn Anonymous.sharing_with(self, papers: Papers) -> List<Papers> {
  bank.joint_holders([papers], (@applicants + @guarantors).filter(other => other != papers))
}

// A guarantor who shares no account is credited with the income that they'd have if they applied
// alone.
pub proof fn guarantors_are_assessed_alike(
  standards: Standards,
  given: Application,
  alone: Application,
) {
  require alone.applicants.size == 1, alone.guarantors.is_empty(), alone.date == given.date
  require alone.lease_start == given.lease_start

  spec guarantor = alone.applicants[0]
  claim if decide(standards, alone) returns decision
      and guarantor_income(standards, given, guarantor) returns earned
      and anonymize(standards, given).sharing_with(guarantor.papers()) returns sharers
      and sharers.is_empty() {
    earned == decision.income
  }

  prove identical(sorted_papers(alone.applicants), [guarantor.papers()])
}

pub proof fn new_money_changes_no_income(standards: Standards, days: Days, given: Application) {
  spec other = Standards { ..standards, new_money_days: days }
  claim if decide(standards, given) returns before and decide(other, given) returns after {
    before.income == after.income
  }

  claim every person in given.guarantors {
    if guarantor_income(standards, given, person) returns before
        and guarantor_income(other, given, person) returns after {
      before == after
    }
  }
}

pub proof fn names_never_matter(standards: Standards, a: Application, b: Application) {
  require a.date == b.date, a.rent == b.rent, a.vouchers == b.vouchers
  require a.lease_start == b.lease_start
  require differ_only_in_name(a.applicants, b.applicants)
  require differ_only_in_name(a.guarantors, b.guarantors)

  claim if decide(standards, a) returns one and decide(standards, b) returns other { one == other }

  prove identical(anonymize(standards, a), anonymize(standards, b))
}

pub proof fn order_never_matters(standards: Standards, a: Application, b: Application) {
  require a.date == b.date, a.rent == b.rent, a.vouchers == b.vouchers, a.guarantors == b.guarantors
  require a.lease_start == b.lease_start
  require is_permutation(a.applicants, b.applicants)

  claim if decide(standards, a) returns one and decide(standards, b) returns other { one == other }

  one_sorted_order(sorted_papers(a.applicants), sorted_papers(b.applicants))
  prove identical(anonymize(standards, a), anonymize(standards, b))
}

spec fn differ_only_in_name(a: [Person], b: [Person]) -> Bool {
  a.size == b.size and every i in 0..a.size {
    a[i].stubs == b[i].stubs
      and a[i].statements == b[i].statements
      and a[i].offers == b[i].offers
      and a[i].endings == b[i].endings
  }
}

proof fn one_sorted_order(a: [Papers], b: [Papers]) {
  require is_permutation(a, b), a.sorted((x, y) => x < y), b.sorted((x, y) => x < y)

  claim identical(a, b)

  prove every i in 1..b.size { b[i - 1] < b[i] or identical(b[i - 1], b[i]) } by {
    papers_never_tie(b[i - 1], b[i])
  }
}

proof fn papers_never_tie(a: Papers, b: Papers) { claim a < b or b < a or identical(a, b) }

proof fn papers_are_ordered(all: [Papers]) {
  claim is_strict_weak_order(all, (a, b) => a < b)

  prove every a in all {
    every b in all {
      every c in all { obeys_order(a, b, c) }
    }
  } by {
    papers_obey_order(a, b, c)
  }
}

spec fn obeys_order(a: Papers, b: Papers, c: Papers) -> Bool {
  not (a < b and b < a) and (not a < c or a < b or b < c)
}

proof fn papers_obey_order(a: Papers, b: Papers, c: Papers) { claim obeys_order(a, b, c) }
