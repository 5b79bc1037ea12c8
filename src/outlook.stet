// Turns the income that payments show into the income as of the lease, by what's starting or
// ending.
import time { Date }
import ./application { Ending, Offer, Papers }
import ./bank
import ./earnings
import ./income { Income, Origin, Source }
import ./lease { Terms }
import ./offers { JudgedOffer, Status, UnmatchedEnding }
import ./payers { Payer }
import ./steady

// `shown` is what `income.assess` found for these people. `others` share accounts with them, and
// can show that money there is ending.
pub fn as_of_lease(shown: Income, people: [Papers], others: [Papers], terms: Terms) -> Income {
  claim result.monthly.units
    == result.sources.sum(source => if source.finding is :steady(average) {
      average.monthly.units
    } else {
      0
    }) + result.offers.sum(each => if each.status is :counted { each.monthly.units } else { 0 })

  // No payment moves, and a source changes only if it's shown to end.
  claim result.set_aside == shown.set_aside
  claim are_kept_or_ended(shown.sources, result.sources, people + others, terms)

  // Each offer is listed once, at its monthly rate, and counts just if nothing is against it.
  claim result.offers.size == people.sum(papers => papers.offers.size)
  claim every who, papers in people {
    every offer in papers.offers {
      any judged in result.offers { judged.person == who and judged.offer == offer }
    }
  }

  claim every judged in result.offers { is_fair(judged, result.sources, people, terms) }

  claim counts_nothing_twice(result, people)
  claim counts_nothing_ended(result, people + others, terms)

  endings = endings_of(people + others)
  sources = shown.sources.map(source => after_endings(source, endings, terms))
  offered = offers_of(people)
  offers = offered.map(each => judge(each, endings, sources, terms))

  prove every source in shown.sources {
    is_shown_to_end(source.origin, people + others, terms) == any each in endings {
      is_early(each.ending, terms) and each.tie.reaches(source.origin)
    }
  } by {
    ties_find_what_ends(endings, people + others, source, terms)
  }

  prove every each in offered {
    each.should_count(endings, sources, terms)
      == should_count(each.offer, each.tie.person, people[each.tie.person], sources, terms)
  } by {
    ties_judge_fairly(each, endings, sources, people, others, terms)
  }

  Income {
    ..shown,
    monthly: sources.sum(source => source.finding.monthly())
      + offers.sum(each => if each.status is :counted { each.monthly } else { 0 }),
    sources,
    offers,
    unmatched_endings: unmatched(endings_of(people), offered, sources),
  }
}

// One person's tie to the payer that their offer or ending names. The person is given by position.
data Tie { person: Size, account_numbers: Frozen<Set<Text>>, employer: Payer, on_deposit: Payer }

data TiedOffer { tie: Tie, offer: Offer }
data TiedEnding { tie: Tie, ending: Ending }

fn Tie.new(person: Size, account_numbers: Frozen<Set<Text>>, payer: Str) -> Tie {
  Tie {
    person,
    account_numbers,
    employer: payers.identify(payer),
    on_deposit: payers.identify_on_deposit(payer),
  }
}

fn Tie.has(self, source: Source) -> Bool {
  claim result == @reaches(source.origin)

  match source.origin {
    :job(earner, employer) => earner == @person and employer == @employer
    :deposits(descriptions) => descriptions.any(
      each => @account_numbers.has(each.account_number)
        and (each.payer == @on_deposit or payers.mentions(each.words, @employer))
    )
  }
}

fn offers_of(people: [Papers]) -> List<TiedOffer> {
  claim result.size == people.sum(papers => papers.offers.size)
  claim every each in result { each.is_from(people) }
  claim every who, papers in people {
    every offer in papers.offers {
      any each in result { each.tie.person == who and each.offer == offer }
    }
  }

  var all = List<TiedOffer>()
  for who, papers in people {
    invariant every each in all { each.is_from(people) }

    numbers = Frozen.of(bank.account_numbers(papers))
    all += papers.offers.map(offer => TiedOffer { tie: Tie(who, numbers, offer.payer), offer })
  }

  all.sorted_by(each => (each.offer.first_payday, each.offer.payer[..]))
}

fn endings_of(people: [Papers]) -> List<TiedEnding> {
  claim are_endings_of(result, people)

  var all = List<TiedEnding>()
  for who, papers in people {
    numbers = Frozen.of(bank.account_numbers(papers))
    all += papers.endings.map(ending => TiedEnding { tie: Tie(who, numbers, ending.payer), ending })
  }

  all
}

// An offer that starts after the last day is a new one, as with a raise.
fn TiedEnding.is_about(self, offered: TiedOffer) -> Bool {
  @tie.person == offered.tie.person
    and @tie.employer == offered.tie.employer
    and offered.offer.first_payday <= @ending.last_day
}

// The earliest last day of the endings that apply, if it's before the cutoff.
fn early_end(endings: [TiedEnding], terms: Terms, applies: fn(TiedEnding) -> Bool) -> Date? {
  endings
    .filter(each => applies(each) and terms.is_before_cutoff(each.ending.last_day))
    .map(each => each.ending.last_day)
    .min()
}

fn after_endings(source: Source, endings: [TiedEnding], terms: Terms) -> Source {
  claim result.payments == source.payments and result.origin == source.origin
  claim if any each in endings {
    is_early(each.ending, terms) and each.tie.reaches(source.origin)
  } {
    result.finding is :ended
  } else {
    result == source
  }

  last_day = early_end(endings, terms, each => each.tie.has(source)) else return source
  Source { ..source, finding: :ended, by_stubs_alone: false, last_day }
}

fn judge(offered: TiedOffer, endings: [TiedEnding], all: [Source], terms: Terms) -> JudgedOffer {
  claim result.person == offered.tie.person and result.offer == offered.offer
  claim result.monthly.units == offered.offer.gross.units * offered.offer.frequency.per_year / 12
  claim (result.status is :counted) == offered.should_count(endings, all, terms)

  TiedOffer { tie, offer } = offered
  last_day = early_end(endings, terms, each => each.is_about(offered))
  JudgedOffer {
    payer: offer.payer,
    monthly: offer.gross.mul_div(offer.frequency.per_year, 12, :down)
      else panic("a month of pay fits in a Usd"),
    status: status_of(offer, last_day is not none, all.filter(source => tie.has(source)), terms),
    person: tie.person,
    offer,
    last_day,
    sources: tie.positions_in(all),
  }
}

fn Tie.positions_in(self, sources: [Source]) -> List<Size> {
  var positions = List<Size>()
  for at, source in sources {
    if @has(source) { positions.push(at) }
  }

  positions
}

fn status_of(offer: Offer, has_ended: Bool, sources: [Source], terms: Terms) -> Status {
  claim (result is :counted)
    == (not has_ended
      and not sources.any(source => source.finding is :steady(_))
      and is_timely(offer, sources.any(source => is_recent(source, offer, terms)), terms))

  offer_days = terms.standards.offer_days else return :not_allowed
  if has_ended { return :ended }
  if sources.any(source => source.finding is :steady(_)) { return :paid }
  if time.days_between(terms.lease_start, offer.first_payday) > offer_days { return :too_late }

  days_since = time.days_between(offer.first_payday, terms.today)
  is_due = days_since > terms.standards.evidence.grace_days
  if is_due and sources.all(source => has_stopped_paying(source, offer, terms)) { return :overdue }
  :counted
}

// Whether none of a source's payments is recent enough to be this offer's pay. An odd one may be
// its first check, but not if its pay has already begun and stopped.
fn has_stopped_paying(source: Source, offer: Offer, terms: Terms) -> Bool {
  all = earnings.as_paid(source.payments)
  stopped = if source.finding is :stopped { steady.even_paydays(all) } else { [] }
  had_begun = stopped.any(paid => paid.date >= offer.first_payday)
  steady.has_stopped(
    if had_begun { stopped } else { all },
    offer.frequency.frequency(),
    terms.today,
    terms.standards.evidence,
  )
}

fn unmatched(
  endings: [TiedEnding],
  offers: [TiedOffer],
  sources: [Source],
) -> List<UnmatchedEnding> {
  endings
    .filter(each => not offers.any(offer => each.is_about(offer)))
    .filter(each => not sources.any(source => each.tie.has(source)))
    .sorted_by(each => (each.ending.last_day, each.ending.payer[..]))
    .map(each => UnmatchedEnding { payer: each.ending.payer, last_day: each.ending.last_day })
}

// An offer and its own sources never both count.
pub spec fn counts_nothing_twice(found: Income, people: [Papers]) -> Bool {
  opaque
  every judged in found.offers {
    if judged.status is :counted {
      judged.offer is some(offer)
        and judged.person < people.size
        and every source in found.sources {
          if is_source_of(offer.payer, judged.person, people[judged.person], source.origin) {
            source.finding is not :steady(_)
          }
        }
    }
  }
}

// Nothing counts that's shown to end before the cutoff, whether it's a source or an offer.
pub spec fn counts_nothing_ended(found: Income, people: [Papers], terms: Terms) -> Bool {
  opaque
  (every source in found.sources {
    if is_shown_to_end(source.origin, people, terms) { source.finding is :ended }
  })
    and every judged in found.offers {
      if judged.status is :counted {
        judged.offer is some(offer)
          and judged.person < people.size
          and not has_ended(offer, people[judged.person], terms)
      }
    }
}

spec fn is_source_of(payer: Text, who: Int, papers: Papers, origin: Origin) -> Bool {
  opaque
  match origin {
    :job(earner, employer) => earner == who and employer == payers.identify(payer)
    :deposits(descriptions) => any each in descriptions {
      bank.shows(papers.statements, each.account_number)
        and (each.payer == payers.identify_on_deposit(payer)
          or payers.mentions(each.words, payers.identify(payer)))
    }
  }
}

spec fn is_early(ending: Ending, terms: Terms) -> Bool {
  ending.last_day.day_number() < terms.lease_start.day_number() + terms.standards.must_last_days
}

spec fn is_shown_to_end(origin: Origin, people: [Papers], terms: Terms) -> Bool {
  opaque
  any who, papers in people {
    any ending in papers.endings {
      is_early(ending, terms) and is_source_of(ending.payer, who, papers, origin)
    }
  }
}

spec fn are_kept_or_ended(
  before: [Source],
  after: [Source],
  people: [Papers],
  terms: Terms,
) -> Bool {
  before.size == after.size and every at, source in before {
    after[at].payments == source.payments
      and after[at].origin == source.origin
      and (after[at] == source or is_shown_to_end(source.origin, people, terms))
  }
}

spec fn has_ended(offer: Offer, papers: Papers, terms: Terms) -> Bool {
  any ending in papers.endings {
    is_early(ending, terms)
      and payers.identify(ending.payer) == payers.identify(offer.payer)
      and not offer.first_payday > ending.last_day
  }
}

spec fn should_count(offer: Offer, who: Int, papers: Papers, all: [Source], terms: Terms) -> Bool {
  opaque
  is_paid = any source in all {
    is_source_of(offer.payer, who, papers, source.origin) and source.finding is :steady(_)
  }

  has_recent_payment = any source in all {
    is_source_of(offer.payer, who, papers, source.origin) and is_recent(source, offer, terms)
  }

  not has_ended(offer, papers, terms)
    and not is_paid
    and is_timely(offer, has_recent_payment, terms)
}

spec fn is_recent(source: Source, offer: Offer, terms: Terms) -> Bool {
  opaque
  not has_stopped_paying(source, offer, terms)
}

spec fn is_timely(offer: Offer, has_recent_payment: Bool, terms: Terms) -> Bool {
  first = offer.first_payday.day_number()
  terms.standards.offer_days is some(days)
    and first <= terms.lease_start.day_number() + days
    and (has_recent_payment
      or terms.today.day_number() <= first + terms.standards.evidence.grace_days)
}

spec fn is_fair(judged: JudgedOffer, sources: [Source], people: [Papers], terms: Terms) -> Bool {
  judged.offer is some(offer)
    and judged.person < people.size
    and people[judged.person].offers.has(offer)
    and judged.monthly.units == offer.gross.units * offer.frequency.per_year / 12
    and (judged.status is :counted)
      == should_count(offer, judged.person, people[judged.person], sources, terms)
}

spec fn Tie.reaches(self, origin: Origin) -> Bool {
  opaque
  match origin {
    :job(earner, employer) => earner == @person and employer == @employer
    :deposits(descriptions) => any each in descriptions {
      @account_numbers.has(each.account_number)
        and (each.payer == @on_deposit or payers.mentions(each.words, @employer))
    }
  }
}

spec fn Tie.is_from(self, people: [Papers], payer: Text) -> Bool {
  @person < people.size
    and @employer == payers.identify(payer)
    and @on_deposit == payers.identify_on_deposit(payer)
    and every number: Text {
      @account_numbers.has(number) == bank.shows(people[@person].statements, number)
    }
}

spec fn TiedOffer.is_from(self, people: [Papers]) -> Bool {
  @tie.is_from(people, @offer.payer) and people[@tie.person].offers.has(@offer)
}

spec fn TiedEnding.is_from(self, people: [Papers]) -> Bool {
  @tie.is_from(people, @ending.payer) and people[@tie.person].endings.has(@ending)
}

spec fn are_endings_of(all: [TiedEnding], people: [Papers]) -> Bool {
  (every each in all { each.is_from(people) }) and every who, papers in people {
    every ending in papers.endings {
      any each in all { each.tie.person == who and each.ending == ending }
    }
  }
}

spec fn TiedOffer.should_count(self, endings: [TiedEnding], all: [Source], terms: Terms) -> Bool {
  is_paid = any source in all { @tie.reaches(source.origin) and source.finding is :steady(_) }
  has_recent_payment = any source in all {
    @tie.reaches(source.origin) and is_recent(source, @offer, terms)
  }

  not @has_ended(endings, terms) and not is_paid and is_timely(@offer, has_recent_payment, terms)
}

spec fn TiedOffer.has_ended(self, endings: [TiedEnding], terms: Terms) -> Bool {
  any each in endings { is_early(each.ending, terms) and each.is_about(self) }
}

proof fn ties_reach_their_sources(tie: Tie, people: [Papers], payer: Text) {
  require tie.is_from(people, payer)

  claim every origin: Origin {
    tie.reaches(origin) == is_source_of(payer, tie.person, people[tie.person], origin)
  }
}

proof fn ties_find_what_ends(
  endings: [TiedEnding],
  people: [Papers],
  source: Source,
  terms: Terms,
) {
  require are_endings_of(endings, people)

  claim is_shown_to_end(source.origin, people, terms) == any each in endings {
    is_early(each.ending, terms) and each.tie.reaches(source.origin)
  }

  prove every each in endings {
    each.tie.reaches(source.origin)
      == is_source_of(each.ending.payer, each.tie.person, people[each.tie.person], source.origin)
  }
}

proof fn ties_judge_fairly(
  offered: TiedOffer,
  endings: [TiedEnding],
  all: [Source],
  people: [Papers],
  others: [Papers],
  terms: Terms,
) {
  require offered.is_from(people), are_endings_of(endings, people + others)

  spec who = offered.tie.person
  claim offered.should_count(endings, all, terms)
    == should_count(offered.offer, who, people[who], all, terms)

  prove offered.has_ended(endings, terms) == has_ended(offered.offer, people[who], terms)
  ties_reach_their_sources(offered.tie, people, offered.offer.payer)
}
