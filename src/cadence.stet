// How often a subscription renews, and how far its dates may stray.
import time { Date }

// `slack` is how many days a charge may be early or late, and `most_periods` is the longest gap
// that a series survives, as when a payment fails or a month's statement is missing.
pub table Cadence | days: Int | per_year: Int | slack: Int | most_periods: Int {
  weekly          | 7         | 52            | 2          | 6
  monthly         | 30        | 12            | 5          | 3
  quarterly       | 91        | 4             | 7          | 2
  yearly          | 365       | 1             | 10         | 2
}

// The distance between two dates, to the nearest whole period.
pub data Step { periods: Int, days_off: Int }

// Returns none beyond the ends of the calendar.
pub fn Cadence.after(self, date: Date, periods: Int) -> Date? {
  match self {
    :weekly => date.plus_days(7 * periods)
    :monthly => date.plus_months(periods)
    :quarterly => date.plus_months(3 * periods)
    :yearly => date.plus_months(12 * periods)
  }
}

pub fn Cadence.step(self, from: Date, to: Date) -> Step {
  days = time.days_between(from, to)
  periods = (days + @days / 2).floor_div(@days)
  (some(forward), some(backward)) = (@after(from, periods), @after(to, -periods))
    else return Step { periods, days_off: (days - periods * @days).abs() }

  // Counting backward too makes 28 February to 31 March exactly a month.
  Step {
    periods,
    days_off: min(time.days_between(forward, to).abs(), time.days_between(backward, from).abs()),
  }
}

// True if the dates are too close for one to be the other's renewal.
pub fn Cadence.is_one_period(self, a: Date, b: Date) -> Bool {
  due = @after(min(a, b), 1) else return true
  time.days_between(max(a, b), due) > @slack
}
