// What an income reports about its offers, and about endings that match nothing. They're judged in
// outlook.stet.
import json { Json }
import time { Date }
import ./application { Offer }
import ./money { Total }

// `monthly` is what's offered, whether or not it counts. The person is given by position.
pub data JudgedOffer {
  payer: Text,
  monthly: Total,
  status: Status,
  person: Size = 0,
  offer: Offer? = none,
  last_day: Date? = none,    // This is set if an ending of its own is before the cutoff.
  sources: List<Size> = [],  // The positions of its own, among the income's.
}

pub JudgedOffer is Json { skip person, offer, last_day, sources }

pub type Status = counted | not_allowed | ended | paid | too_late | overdue

// The JSON has only the payer.
pub data UnmatchedEnding { payer: Text, last_day: Date? = none }

pub UnmatchedEnding is StandIn {
  fn stand_in(self) -> Text { @payer }
  fn from_stand_in(take payer: Text) -> UnmatchedEnding? { UnmatchedEnding { payer } }
}
