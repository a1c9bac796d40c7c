// Whether a series is still running, and when it should next charge.
import time { Date }
import ./cadence { Cadence }
import ./statement { Entry }

pub type Standing =
  | running
  | missed  // the statements lack its latest renewal, but one failed payment doesn't end it
  | unseen  // its card's statements end before its latest renewal

pub data Renewal { date: Date, standing: Standing }

// Returns none if the series has stopped, which only statements that go on without it can show.
// A renewal that was due in the last few days is still expected.
pub fn next(cadence: Cadence, charges: [Entry], covered_until: Date, today: Date) -> Renewal? {
  require charges.size > 0

  misses_to_stop = if cadence == :yearly { 1 } else { 2 }
  if is_past(cadence, try due(cadence, charges, misses_to_stop), covered_until) { return none }

  first = try due(cadence, charges, 1)
  standing: Standing = if is_past(cadence, first, covered_until) {
    :missed
  } else if is_past(cadence, first, today) {
    :unseen
  } else {
    :running
  }

  var date = first, periods = 1
  while is_past(cadence, date, today) {
    periods += 1
    date = try due(cadence, charges, periods)
  }

  Renewal { date, standing }
}

fn is_past(cadence: Cadence, date: Date, now: Date) -> Bool {
  time.days_between(date, now) > cadence.slack
}

// Any one charge may have been moved by a weekend or a short month, so this counts forward from
// each of the last three, and takes the middle answer.
fn due(cadence: Cadence, charges: [Entry], periods: Int) -> Date? {
  last = charges[charges.size - 1].date
  guesses = charges.last_items(3)
    .filter_map(
      charge => cadence.after(charge.date, cadence.step(charge.date, last).periods + periods)
    )
    .sorted()
  guesses.get((guesses.size - 1) / 2)
}
