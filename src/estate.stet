// The accounts with their subscriptions and lone charges, from which all of the findings follow.
import time { Date }
import ./accounts { Account }
import ./cadence { Cadence }
import ./clues { Clues, Sighting }
import ./decisions { Decisions }
import ./dependence { Party }
import ./ledger { Ledger }
import ./lone { LoneCharge }
import ./renewals { Renewal }
import ./series { times_in }
import ./statement { Entry }
import ./subscription { Subscription, heeds_cancellation, is_due_before, unless_cancelled }

// One account of the list, with those of its charges that are in no series.
pub type Holding {
  pub readonly account: Account,
  pub readonly party: Party,
  pub readonly lone_charges: List<Entry>,
  // The undecided ones that may pay for its unsaved files under a shorter name, at any price.
  pub readonly abridged_charges: List<Entry>,
}
  claim if Party(@account) returns own { identical(@party, own) }

// All that's known once the series are paired. The holdings are in the order of the list.
pub type Estate {
  pub readonly holdings: List<Holding>,
  pub readonly subscriptions: List<Subscription>,
  // The subscriptions again, ready for comparing names.
  pub readonly sightings: List<Sighting>,
  pub readonly decided_lone: List<LoneCharge>,
  pub readonly book: read Ledger,
  pub readonly decided: read Decisions,
  today: Date,
}
  claim every each in @subscriptions {
    heeds_cancellation(each, @holdings.map(holding => holding.account))
  }

pub fn Estate.new(
  listed: [Account],
  known: [Clues],
  take subscriptions: List<Subscription>,
  lone_charges: [Entry],
  book: Ledger,
  decided: Decisions,
  today: Date,
) -> Estate {
  require known.size == listed.size
  proved require every each in subscriptions { heeds_cancellation(each, listed) }
  claim result.holdings.map(each => each.account) == listed
    and result.subscriptions == old subscriptions
  claim identical(result.book, book) and identical(result.decided, decided)
  claim every at, each in result.holdings { each.has_its_share(at, lone_charges, known, decided) }

  examined = lone.examine(lone_charges, decided)
  var holdings = List<Holding>()
  for at, account in listed {
    invariant holdings.map(each => each.account) == listed[..at]
    invariant every done, each in holdings {
      each.has_its_share(done, lone_charges, known, decided)
    }

    holdings.push(Holding {
      account,
      party: Party(account),
      lone_charges: lone.charges_of(at, known, examined),
      abridged_charges: if account.family_files == :unsaved {
        lone.abridged_charges_of(known[at], known, examined)
      } else {
        []
      },
    })
  }

  sightings = subscriptions.map(each => Sighting(each.series.charges, none))
  decided_lone = examined.filter(each => each.verdict != :undecided)
  Estate { holdings, subscriptions, sightings, decided_lone, book, decided, today }
}

pub fn Estate.is_given(self, charge: Entry, account: Size) -> Bool {
  @decided.on_charge(charge) == :account(account)
}

// A yearly account's latest lone charge is taken for its plan, unless there are others in that
// year, or a series of its own outlasts it.
pub fn Estate.listed_renewal(self, account: Size) -> Renewal? {
  claim if @holdings[account].account.ends is some(end) {
    is_due_before(result, end)
      or (lone.latest(@holdings[account].lone_charges) is some(charge) and charge.date > end)
  }

  if @holdings[account].account.cadence != :yearly { return none }
  charges = @holdings[account].lone_charges
  charge = try lone.latest(charges)
  year = Cadence.yearly.days - Cadence.yearly.slack
  if charges.count(each => time.days_between(each.date, charge.date) < year) > 1 { return none }
  is_outlasted = @subscriptions.any(
    each => each.owner == :listed(account)
      and (each.renewal is not none or each.series.last().date >= charge.date)
  )

  if is_outlasted { return none }
  unless_cancelled(
    renewals.next(:yearly, [charge], @book.covered_until(charge), @today),
    @holdings[account].account,
    charge,
  )
}

// Of all the lone charges, it has none twice, just those decided ones that are its own, and each
// that may be for its unsaved files under a shorter name.
pub spec fn Holding.has_its_share(
  self,
  at: Size,
  lone_charges: [Entry],
  known: [Clues],
  decided: Decisions,
) -> Bool {
  (every charge: Entry {
    times_in(@lone_charges, charge) <= times_in(lone_charges, charge)
  })
    and is_share_of(@lone_charges, at, lone_charges, decided)
    and (@account.family_files != :unsaved or every charge in lone_charges {
      if decided.on_charge(charge) == :undecided
          and Sighting([charge], none) returns seen
          and known[at].is_abridged_in(seen, known) returns true {
        @abridged_charges.has(charge)
      }
    })
}

// Of the decided charges in no series, `own` has just the account's.
pub spec fn is_share_of(
  own: [Entry],
  account: Size,
  lone_charges: [Entry],
  decided: Decisions,
) -> Bool {
  every charge: Entry {
    if decided.on_charge(charge) != :undecided {
      own.has(charge)
        == (lone_charges.has(charge) and decided.on_charge(charge) == :account(account))
    }
  }
}
