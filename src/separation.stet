// Searches for series until none has two accounts' charges. The one exception is a series that
// changes to another account's price, while that account has its own series billing alongside.
part specs/separation

import ./accounts { Account }
import ./clues { Clues }
import ./decisions { Decisions }
import ./discovery
import ./pairing { Owner }
import ./pointing { points_to }
import ./quarterly { Pool }
import ./series { Grouping, Series, times_in, times_placed }
import ./statement { Entry }

// The charges and the pools are as for `discovery.discover`.
pub fn series_in(
  charges: [Entry],
  pools: [Pool],
  listed: [Account],
  known: [Clues],
  decided: Decisions,
) -> Grouping {
  claim every charge: Entry { times_placed(result, charge) == times_in(charges, charge) }
  claim if pools.is_empty() {
    every each in result.series { each.cadence != :quarterly }
  }

  claim keeps_apart(
    result.series,
    pairing.pair(listed, result.series, decided.on_series(result.series)),
    known,
  )

  // Whether a change to another account's price may be followed depends on which series there are.
  // So all such changes are allowed at first, and each round binds the charges of those that were
  // wrong.
  var pointers = pointing.pointers_of(charges, known)
  loop {
    grouping = discovery.discover(charges, pointers, pools)
    owners = pairing.pair(listed, grouping.series, decided.on_series(grouping.series))
    mixed = Set.of(Round { series: grouping.series, owners, known }.wrongly_mixed())
    if mixed.is_empty() { return grouping }
    before = copy pointers
    for at, charge in charges {
      if mixed.has(charge) { pointers[at].is_bound = true }
    }

    if pointers == before { panic("the search keeps bound charges apart") }
  }
}

// What one round of the search found.
type Round { series: [Series], owners: [Owner], known: [Clues] }

fn Round.wrongly_mixed(self) -> List<Entry> {
  claim if result.is_empty() { keeps_apart(@series, @owners, @known) }

  @series.flat_map(paid => @wrongly_mixed_in(paid))
}

// Returns the charges on both sides of each change of account that mustn't be followed.
fn Round.wrongly_mixed_in(self, paid: Series) -> List<Entry> {
  claim if result.is_empty() { is_one_accounts(paid, @series, @owners, @known) }

  accounts = accounts_in(paid, @known)
  own = accounts.first() else return []
  var mixed = List<Entry>()
  for at, other in accounts {
    invariant if mixed.is_empty() {
      every charge in paid.charges {
        if points_to(charge, @known) returns some(account) and accounts[..at].has(account) {
          account == own or is_excepted(charge, account, paid, @series, @owners, @known)
        }
      }
    }

    if other != own and not @may_follow(paid, own, other) {
      mixed.append(share_of(own, paid, @known) + share_of(other, paid, @known))
    }
  }

  mixed
}

// True if a series only changes to the other account's price, and that account has its own series
// billing alongside.
fn Round.may_follow(self, paid: Series, own: Size, other: Size) -> Bool {
  claim if result and own != other {
    every charge in paid.charges {
      if points_to(charge, @known) returns some(account) and account == other {
        is_excepted(charge, other, paid, @series, @owners, @known)
      }
    }
  }

  changed = share_of(other, paid, @known)
  if not changed.all(charge => clues.best_named(charge.description, @known).has(own)) {
    return false
  }

  // A quarterly bill that isn't listed so shows as yearly series, which would vouch for its own
  // remaining charges.
  may_be_yearly = paid.cadence == :yearly or @known[other].account.cadence == :yearly
  for at, each in @series {
    if each == paid or (each.cadence == :yearly and not may_be_yearly) { continue }
    is_its_own = @owners[at] == :listed(other)
      or (@owners[at].may_be(other) and accounts_in(each, @known).first() == other)
    if is_its_own and overlaps(each, changed) and is_paid_too(each, changed, own, @known) {
      return true
    }
  }

  false
}

// True if the series has a charge in the same period as one of these, which therefore isn't just a
// renewal that it lacks. Those that point to `rival` don't count, since the two may have swapped.
fn is_paid_too(paid: Series, charges: [Entry], rival: Size, known: [Clues]) -> Bool {
  claim if result { shares_a_period(paid, charges) }

  paid.charges.any(
    own => charges.any(each => paid.cadence.is_one_period(own.date, each.date))
      and points_to(own, known) != rival
  )
}

// The statements may end between one series' latest charge and the other's, so a series lasts for
// the period that it has paid for.
fn overlaps(paid: Series, charges: [Entry]) -> Bool {
  (first, last) = (paid.first().date, paid.last().date)
  charges.any(each => first <= each.date)
    and (charges.any(each => each.date <= last)
      or charges.all(each => paid.cadence.is_one_period(last, each.date)))
}

// Returns the accounts that a series' charges point to, from the earliest.
fn accounts_in(paid: Series, known: [Clues]) -> List<Size> {
  claim every charge in paid.charges {
    if points_to(charge, known) returns some(account) { result.has(account) }
  }

  var accounts = List<Size>()
  for charge in paid.charges {
    if points_to(charge, known) is some(account) { accounts.push_unique(account) }
  }

  accounts
}

fn share_of(account: Size, paid: Series, known: [Clues]) -> List<Entry> {
  paid.charges.filter(charge => points_to(charge, known) == account)
}
