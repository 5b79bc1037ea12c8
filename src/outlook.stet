// Turns the income that payments show into the income as of the lease, by what's starting or
// ending.
import time { Date }
import ./application { Ending, Offer, Papers }
import ./bank
import ./income { Income, JudgedOffer, Source, Status, UnmatchedEnding }
import ./lease { Terms }
import ./payers { Payer }

// `shown` is what `income.assess` found for these people. `others` share accounts with them, and
// can show that money there is ending.
pub fn as_of_lease(shown: Income, people: [Papers], others: [Papers], terms: Terms) -> Income {
  sources = end_sources(shown.sources, people + others, terms)
  offers = judge_offers(sources, people, terms)
  Income {
    ..shown,
    monthly: sources.sum(source => source.finding.monthly())
      + offers.sum(each => if each.status is :counted { each.monthly } else { 0 }),
    sources,
    offers,
    unmatched_endings: unmatched_endings(sources, people),
  }
}

// One person's tie to the payer that their offer or ending names. The person is given by position.
data Tie { person: Size, account_numbers: Set<Text>, employer: Payer, on_deposit: Payer }

fn Tie.new(person: Size, papers: Papers, payer: Str) -> Tie {
  Tie {
    person,
    account_numbers: bank.account_numbers(papers),
    employer: payers.identify(payer),
    on_deposit: payers.identify_on_deposit(payer),
  }
}

fn Tie.has(self, source: Source) -> Bool {
  match source.origin {
    :job(earner, employer) => earner == @person and employer == @employer
    :deposits(descriptions) => descriptions.any(
      each => @account_numbers.has(each.account_number)
        and (each.payer == @on_deposit or payers.mentions(each.words, @employer))
    )
  }
}

fn end_sources(take sources: List<Source>, people: [Papers], terms: Terms) -> List<Source> {
  for who, papers in people {
    for ending in papers.endings {
      if not terms.is_before_cutoff(ending.last_day) { continue }
      tie = Tie(who, papers, ending.payer)
      for edit source in sources {
        if tie.has(source) { end(edit source, ending.last_day) }
      }
    }
  }

  sources
}

fn end(edit source: Source, last_day: Date) {
  source.finding = :ended
  source.by_stubs_alone = false
  source.last_day = min(last_day, source.last_day else last_day)
}

fn judge_offers(sources: [Source], people: [Papers], terms: Terms) -> List<JudgedOffer> {
  var offers = List<(Offer, Size)>()
  for who, papers in people { offers += papers.offers.map(offer => (offer, who)) }
  offers.sort_by(((offer, _)) => (offer.first_payday, offer.payer[..]))
  offers.map(((offer, who)) => judge(offer, who, people[who], sources, terms))
}

fn judge(offer: Offer, person: Size, papers: Papers, all: [Source], terms: Terms) -> JudgedOffer {
  tie = Tie(person, papers, offer.payer)
  last_day = papers.endings.first_where(
    ending => terms.is_before_cutoff(ending.last_day) and is_about(ending, offer)
  )?.last_day
  monthly = offer.gross.mul_div(offer.frequency.per_year, 12, :down)
    else panic("a month of pay fits in a Usd")
  var sources = List<Size>()
  for at, source in all {
    if tie.has(source) { sources.push(at) }
  }

  status = status_of(offer, last_day is not none, sources.map(at => all[at]), terms)
  JudgedOffer { payer: offer.payer, monthly, status, person, offer, last_day, sources }
}

// An offer that starts after the last day is a new one, as with a raise.
fn is_about(ending: Ending, offer: Offer) -> Bool {
  offer.first_payday <= ending.last_day
    and payers.identify(offer.payer) == payers.identify(ending.payer)
}

fn status_of(offer: Offer, has_ended: Bool, sources: [Source], terms: Terms) -> Status {
  offer_days = terms.standards.offer_days else return :not_allowed
  if has_ended { return :ended }
  if sources.any(source => source.finding is :steady(_)) { return :paid }
  if time.days_between(terms.lease_start, offer.first_payday) > offer_days { return :too_late }

  rules = terms.standards.evidence
  is_due = time.days_between(offer.first_payday, terms.today) > rules.grace_days
  frequency = offer.frequency.frequency()
  if is_due and sources.all(source => source.has_stopped(frequency, terms.today, rules)) {
    return :overdue
  }

  :counted
}

fn unmatched_endings(sources: [Source], people: [Papers]) -> List<UnmatchedEnding> {
  var found = List<Ending>()
  for who, papers in people {
    for ending in papers.endings {
      if papers.offers.any(offer => is_about(ending, offer)) { continue }
      tie = Tie(who, papers, ending.payer)
      if not sources.any(source => tie.has(source)) { found.push(ending) }
    }
  }

  found.sort_by(ending => (ending.last_day, ending.payer[..]))
  found.map(ending => UnmatchedEnding { payer: ending.payer, last_day: ending.last_day })
}
