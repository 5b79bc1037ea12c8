// Turns the income that payments show into the income as of the lease, by what's starting or
// ending.
import time { Date }
import ./application { Ending, Papers }
import ./bank
import ./income { Income, Source, UnmatchedEnding }
import ./lease { Terms }
import ./payers { Payer }

// `shown` is what `income.assess` found for these people. `others` share accounts with them, and
// can show that money there is ending.
pub fn as_of_lease(shown: Income, people: [Papers], others: [Papers], terms: Terms) -> Income {
  sources = end_sources(shown.sources, people + others, terms)
  Income {
    ..shown,
    monthly: sources.sum(source => source.finding.monthly()),
    sources,
    unmatched_endings: unmatched_endings(sources, people),
  }
}

// One person's tie to the payer that their offer or ending names. The person is given by position.
data Tie { person: Size, account_numbers: Set<Text>, employer: Payer, on_deposit: Payer }

fn Tie.new(person: Size, papers: Papers, payer: Str) -> Tie {
  Tie {
    person,
    account_numbers: bank.account_numbers(papers),
    employer: payers.identify(payer),
    on_deposit: payers.identify_on_deposit(payer),
  }
}

fn Tie.has(self, source: Source) -> Bool {
  match source.origin {
    :job(earner, employer) => earner == @person and employer == @employer
    :deposits(descriptions) => descriptions.any(
      each => @account_numbers.has(each.account_number)
        and (each.payer == @on_deposit or payers.mentions(each.words, @employer))
    )
  }
}

fn end_sources(take sources: List<Source>, people: [Papers], terms: Terms) -> List<Source> {
  for who, papers in people {
    for ending in papers.endings {
      if not terms.is_before_cutoff(ending.last_day) { continue }
      tie = Tie(who, papers, ending.payer)
      for edit source in sources {
        if tie.has(source) { end(edit source, ending.last_day) }
      }
    }
  }

  sources
}

fn end(edit source: Source, last_day: Date) {
  source.finding = :ended
  source.by_stubs_alone = false
  source.last_day = min(last_day, source.last_day else last_day)
}

fn unmatched_endings(sources: [Source], people: [Papers]) -> List<UnmatchedEnding> {
  var found = List<Ending>()
  for who, papers in people {
    for ending in papers.endings {
      tie = Tie(who, papers, ending.payer)
      if not sources.any(source => tie.has(source)) { found.push(ending) }
    }
  }

  found.sort_by(ending => (ending.last_day, ending.payer[..]))
  found.map(ending => UnmatchedEnding { payer: ending.payer, last_day: ending.last_day })
}
