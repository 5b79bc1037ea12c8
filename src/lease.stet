// The days that income and vouchers are judged as of.
import time { Date }
import ./standards { Standards }

// `today` is the day of the review.
pub data Terms { today: Date, lease_start: Date, standards: Standards }

// This counts days, since the cutoff itself may be past the end of the calendar.
pub fn Terms.is_before_cutoff(self, day: Date) -> Bool {
  time.days_between(@lease_start, day) < @standards.must_last_days
}

// Names the day that's this long after the lease starts.
pub fn Terms.day_words(self, days: Int) -> Text {
  day = @lease_start.plus_days(days)
    else return "{days.with_noun("day", "days")} after {@lease_start}"
  "{day}"
}
