// Discovers the series among a ledger's charges.
import ./cadence { Cadence }
import ./joins
import ./payment { Payment }
import ./runs { Run }
import ./series { Grouping }
import ./statement { Entry }
import ./wording { Wording }

// The charges have to be in order of date.
pub fn discover(charges: [Entry]) -> Grouping {
  // Each charge is in one series or is loose.
  claim every charge: Entry {
    series.times_placed(result, charge) == series.times_in(charges, charge)
  }

  (labels, cadences) = propose(charges)
  series.gather(charges, labels, cadences)
}

fn propose(charges: [Entry]) -> (List<Size?>, List<Cadence>) {
  var labels: List<Size?> = List.filled(charges.size, none), cadences = List<Cadence>()
  for _, payments in payments_by_merchant(charges) {
    for run in merchant_runs(payments) {
      for each in run.payments { labels[each.position] = cadences.size }
      cadences.push(run.cadence)
    }
  }

  (labels, cadences)
}

fn payments_by_merchant(charges: [Entry]) -> Map<Text, List<Payment>> {
  wordings = charges.map(charge => Frozen.of(Wording(charge.description)))

  // DISNEYPLUS goes with DISNEY PLUS, if the statements have both.
  var spaced = Map<Text, Text>()
  for each in wordings {
    if not each.is_anonymous and each.words is [first, second, ..] {
      spaced[first + second] = first
    }
  }

  var merchants = Map<Text, List<Payment>>()
  for position, charge in charges {
    described = wordings[position]
    written = described.merchant()
    merchants.get_or_insert(spaced.get(written) else written, []).push(Payment {
      position,
      date: charge.date,
      amount: charge.amount,
      card: charge.card,
      wording: described,
    })
  }

  merchants
}

// Yearly comes last, since any two charges of a monthly series can be a year apart.
fn merchant_runs(take loose: List<Payment>) -> List<Run> {
  frequent = take_runs(edit loose, [:weekly, :monthly])
  frequent + take_runs(edit loose, [:yearly])
}

fn take_runs(edit loose: List<Payment>, cadences: [Cadence]) -> List<Run> {
  found = runs.extract(edit loose, cadences)
  var joined = List<Run>()
  for cadence in cadences {
    joined.append(joins.join(found.filter(run => run.cadence == cadence), edit loose, cadence))
  }

  joined.filter(run => not run.is_coincidence(loose))
}
