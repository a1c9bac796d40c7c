// Discovers the series among a ledger's charges.
import ./cadence { Cadence }
import ./joins
import ./payment { Payment }
import ./pointing { Pointer }
import ./quarterly { Pool }
import ./runs { Run }
import ./series { Grouping }
import ./statement { Entry }
import ./wording { Wording }

// The charges have to be in order of date, and each has a pointer. There's a pool for each
// quarterly account.
pub fn discover(charges: [Entry], pointers: [Pointer], pools: [Pool]) -> Grouping {
  // Each charge is in one series or is lone.
  claim every charge: Entry {
    series.times_placed(result, charge) == series.times_in(charges, charge)
  }

  claim if pools.is_empty() {
    every each in result.series { each.cadence != :quarterly }
  }

  proposal = propose(charges, pointers, pools)
  series.gather(charges, proposal.labels, proposal.cadences)
}

// Each charge's label is the position of its series in `cadences`.
data Proposal { labels: List<Size?>, cadences: List<Cadence> = [] }

fn Proposal.add(edit self, positions: [Size], cadence: Cadence) {
  for at in positions { @labels[at] = @cadences.size }
  @cadences.push(cadence)
}

// The longer cadences come later, since charges of a monthly series can be a quarter or a year
// apart.
fn propose(charges: [Entry], pointers: [Pointer], pools: [Pool]) -> Proposal {
  claim if pools.is_empty() { not result.cadences.has(:quarterly) }

  var proposal = Proposal { labels: List.filled(charges.size, none) }
  var merchants = payments_by_merchant(charges, pointers).values()
  var found = List<List<Run>>()
  for edit unplaced in merchants {
    invariant every each in found {
      every run in each { run.cadence != :quarterly }
    }

    found.push(take_runs(edit unplaced, [:weekly, :monthly]))
  }

  frequent = runs.positions(found.flat_map(each => each))
  left =
    pools.map(pool => Pool { ..pool, charges: pool.charges.filter(at => not frequent.has(at)) })
  for set in quarterly.sets_in(charges, pointers, left) { proposal.add(set, :quarterly) }

  for at, payments in merchants {
    invariant if pools.is_empty() { not proposal.cadences.has(:quarterly) }

    var unplaced = payments.filter(each => proposal.labels[each.position] is none)
    for run in found[at] + take_runs(edit unplaced, [:yearly]) {
      proposal.add(run.payments.map(each => each.position), run.cadence)
    }
  }

  proposal
}

fn payments_by_merchant(charges: [Entry], pointers: [Pointer]) -> Map<Text, List<Payment>> {
  wordings = charges.map(charge => Frozen.of(Wording(charge.description)))

  // DISNEYPLUS goes with DISNEY PLUS, if the statements have both.
  var spaced = Map<Text, Text>()
  for each in wordings {
    if not each.is_anonymous and each.words is [first, second, ..] {
      spaced[first + second] = first
    }
  }

  var merchants = Map<Text, List<Payment>>()
  for position, charge in charges {
    described = wordings[position]
    written = described.merchant()
    merchants.get_or_insert(spaced.get(written) else written, []).push(Payment {
      position,
      date: charge.date,
      amount: charge.amount,
      card: charge.card,
      wording: described,
      bound_to: pointers[position].bound_to(),
    })
  }

  merchants
}

fn take_runs(edit unplaced: List<Payment>, cadences: [Cadence]) -> List<Run> {
  claim every run in result { cadences.has(run.cadence) }

  found = runs.extract(edit unplaced, cadences)
  var joined = List<Run>()
  for cadence in cadences {
    joined.append(joins.join(found.filter(run => run.cadence == cadence), edit unplaced, cadence))
  }

  joined.filter(run => not run.is_coincidence(unplaced))
}
