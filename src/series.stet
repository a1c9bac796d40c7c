// A series of charges, and the one place where charges are dealt out to series.
import time { Date }
import ./cadence { Cadence }
import ./money { Money }
import ./statement { Entry }

// The charges are in order of date.
pub type Series { pub readonly cadence: Cadence, pub readonly charges: List<Entry> }
  // A single charge never proves a subscription.
  claim @charges.size >= 2
  // A charge that's off the beat is never in a quarterly subscription.
  claim if @cadence == :quarterly {
    every at in 1..@charges.size {
      is_months_after(@charges[at].date, 3, @charges[at - 1].date)
        or is_months_after(@charges[at].date, 6, @charges[at - 1].date)
    }
  }

// To within a week.
pub spec fn is_months_after(later: Date, months: Int, earlier: Date) -> Bool {
  earlier.plus_months(months) is some(due) and -7 <= time.days_between(due, later) <= 7
}

// Two charges within two months are never both taken for quarterly renewals.
pub proof fn quarterly_charges_are_far_apart(found: Series, at: Size) {
  require found.cadence == :quarterly and 1 <= at < found.charges.size
  claim time.days_between(found.charges[at - 1].date, found.charges[at].date) > 62
}

pub fn Series.first(self) -> read Entry { @charges[0] }
pub fn Series.last(self) -> read Entry { @charges[@charges.size - 1] }
pub fn Series.yearly_cost(self) -> Money { @last().amount * @cadence.per_year }

// A lone charge is one that's in no series.
pub data Grouping { series: List<Series>, lone: List<Entry> }

pub spec fn times_in(charges: [Entry], charge: Entry) -> Int {
  charges.count(other => other == charge)
}

pub spec fn times_placed(grouping: Grouping, charge: Entry) -> Int {
  grouping.series.sum(each => times_in(each.charges, charge)) + times_in(grouping.lone, charge)
}

// Each charge's label is the position in `cadences` of the series that's proposed for it.
pub fn gather(charges: [Entry], labels: [Size?], cadences: [Cadence]) -> Grouping {
  require labels.size == charges.size

  // Whatever is proposed, no charge is counted twice, lost or made up.
  claim every charge: Entry { times_placed(result, charge) == times_in(charges, charge) }
  claim every each in result.series { cadences.has(each.cadence) }

  var groups = List.filled(cadences.size, List<Entry>()), lone = List<Entry>()
  for at, charge in charges {
    invariant every entry: Entry {
      groups.sum(group => times_in(group, entry)) + times_in(lone, entry)
        == times_in(charges[..at], entry)
    }

    if labels[at] is some(label) { groups[label].push(charge) } else { lone.push(charge) }
  }

  var series = List<Series>()
  for at, group in groups {
    invariant every entry: Entry {
      series.sum(each => times_in(each.charges, entry))
          + groups[at..].sum(left => times_in(left, entry))
          + times_in(lone, entry)
        == times_in(charges, entry)
    }

    if group.size >= 2 and (cadences[at] != :quarterly or keeps_quarterly_beat(group)) {
      series.push(Series { cadence: cadences[at], charges: group })
    } else {
      lone.extend(group)
    }
  }

  Grouping { series, lone }
}

fn keeps_quarterly_beat(charges: [Entry]) -> Bool {
  for at in 1..charges.size {
    (earlier, later) = (charges[at - 1].date, charges[at].date)
    if not is_quarters_after(later, 1, earlier) and not is_quarters_after(later, 2, earlier) {
      return false
    }
  }

  true
}

fn is_quarters_after(later: Date, quarters: Int, earlier: Date) -> Bool {
  Cadence.quarterly.after(earlier, quarters) is some(due)
    and time.days_between(due, later).abs() <= Cadence.quarterly.slack
}
