// Turns the income that payments show into the income as of the lease, by what's starting or
// ending.
import time { Date }
import ./application { Ending, Offer, Papers }
import ./bank
import ./income { Income, JudgedOffer, Source, Status, UnmatchedEnding }
import ./lease { Terms }
import ./payers { Payer }

// `shown` is what `income.assess` found for these people. `others` share accounts with them, and
// can show that money there is ending.
pub fn as_of_lease(shown: Income, people: [Papers], others: [Papers], terms: Terms) -> Income {
  endings = endings_of(people + others)
  sources = shown.sources.map(source => after_endings(source, endings, terms))
  offered = offers_of(people)
  offers = offered.map(each => judge(each, endings, sources, terms))
  Income {
    ..shown,
    monthly: sources.sum(source => source.finding.monthly())
      + offers.sum(each => if each.status is :counted { each.monthly } else { 0 }),
    sources,
    offers,
    unmatched_endings: unmatched(endings_of(people), offered, sources),
  }
}

// One person's tie to the payer that their offer or ending names. The person is given by position.
data Tie { person: Size, account_numbers: Frozen<Set<Text>>, employer: Payer, on_deposit: Payer }

data TiedOffer { tie: Tie, offer: Offer }
data TiedEnding { tie: Tie, ending: Ending }

fn Tie.new(person: Size, account_numbers: Frozen<Set<Text>>, payer: Str) -> Tie {
  Tie {
    person,
    account_numbers,
    employer: payers.identify(payer),
    on_deposit: payers.identify_on_deposit(payer),
  }
}

fn Tie.has(self, source: Source) -> Bool {
  match source.origin {
    :job(earner, employer) => earner == @person and employer == @employer
    :deposits(descriptions) => descriptions.any(
      each => @account_numbers.has(each.account_number)
        and (each.payer == @on_deposit or payers.mentions(each.words, @employer))
    )
  }
}

fn offers_of(people: [Papers]) -> List<TiedOffer> {
  var all = List<TiedOffer>()
  for who, papers in people {
    numbers = Frozen.of(bank.account_numbers(papers))
    all += papers.offers.map(offer => TiedOffer { tie: Tie(who, numbers, offer.payer), offer })
  }

  all.sorted_by(each => (each.offer.first_payday, each.offer.payer[..]))
}

fn endings_of(people: [Papers]) -> List<TiedEnding> {
  var all = List<TiedEnding>()
  for who, papers in people {
    numbers = Frozen.of(bank.account_numbers(papers))
    all += papers.endings.map(ending => TiedEnding { tie: Tie(who, numbers, ending.payer), ending })
  }

  all
}

// An offer that starts after the last day is a new one, as with a raise.
fn TiedEnding.is_about(self, offered: TiedOffer) -> Bool {
  @tie.person == offered.tie.person
    and @tie.employer == offered.tie.employer
    and offered.offer.first_payday <= @ending.last_day
}

// The earliest last day of the endings that apply, if it's before the cutoff.
fn early_end(endings: [TiedEnding], terms: Terms, applies: fn(TiedEnding) -> Bool) -> Date? {
  endings
    .filter(each => applies(each) and terms.is_before_cutoff(each.ending.last_day))
    .map(each => each.ending.last_day)
    .min()
}

fn after_endings(source: Source, endings: [TiedEnding], terms: Terms) -> Source {
  last_day = early_end(endings, terms, each => each.tie.has(source)) else return source
  Source { ..source, finding: :ended, by_stubs_alone: false, last_day }
}

fn judge(offered: TiedOffer, endings: [TiedEnding], all: [Source], terms: Terms) -> JudgedOffer {
  TiedOffer { tie, offer } = offered
  last_day = early_end(endings, terms, each => each.is_about(offered))
  JudgedOffer {
    payer: offer.payer,
    monthly: offer.gross.mul_div(offer.frequency.per_year, 12, :down)
      else panic("a month of pay fits in a Usd"),
    status: status_of(offer, last_day is not none, all.filter(source => tie.has(source)), terms),
    person: tie.person,
    offer,
    last_day,
    sources: tie.positions_in(all),
  }
}

fn Tie.positions_in(self, sources: [Source]) -> List<Size> {
  var positions = List<Size>()
  for at, source in sources {
    if @has(source) { positions.push(at) }
  }

  positions
}

fn status_of(offer: Offer, has_ended: Bool, sources: [Source], terms: Terms) -> Status {
  offer_days = terms.standards.offer_days else return :not_allowed
  if has_ended { return :ended }
  if sources.any(source => source.finding is :steady(_)) { return :paid }
  if time.days_between(terms.lease_start, offer.first_payday) > offer_days { return :too_late }

  rules = terms.standards.evidence
  is_due = time.days_between(offer.first_payday, terms.today) > rules.grace_days
  frequency = offer.frequency.frequency()
  if is_due and sources.all(source => source.has_stopped(frequency, terms.today, rules)) {
    return :overdue
  }

  :counted
}

fn unmatched(
  endings: [TiedEnding],
  offers: [TiedOffer],
  sources: [Source],
) -> List<UnmatchedEnding> {
  endings
    .filter(each => not offers.any(offer => each.is_about(offer)))
    .filter(each => not sources.any(source => each.tie.has(source)))
    .sorted_by(each => (each.ending.last_day, each.ending.payer[..]))
    .map(each => UnmatchedEnding { payer: each.ending.payer, last_day: each.ending.last_day })
}
