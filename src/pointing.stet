// Which account each charge points to, and a search for series that keeps different accounts'
// charges apart.
import ./accounts { Account }
import ./clues { Clues }
import ./decisions { Decisions }
import ./discovery
import ./pairing { Owner }
import ./payment { Lead }
import ./quarterly { Pool }
import ./series { Grouping, Series, times_in, times_placed }
import ./statement { Entry }

// A charge points to the account with the longest name in it. Among equals, it points to the only
// one with its price.
pub fn points_to(charge: Entry, known: [Clues]) -> Size? {
  claim if result is some(account) and clues.best_named(charge.description, known) returns equals {
    equals.has(account) and (equals.size == 1 or known[account].account.price == charge.amount)
  }

  choose(clues.best_named(charge.description, known), charge, known)
}

fn choose(equals: [Size], charge: Entry, known: [Clues]) -> Size? {
  if equals is [only] { return only }
  [priced] =
    equals.filter(account => known[account].account.price == charge.amount) else return none
  priced
}

// If two charges in a series point to different accounts, the exception covers one of them.
pub spec fn keeps_apart(found: [Series], owners: [Owner], known: [Clues]) -> Bool {
  every paid in found { is_one_accounts(paid, found, owners, known) }
}

pub spec fn is_one_accounts(
  paid: Series,
  found: [Series],
  owners: [Owner],
  known: [Clues],
) -> Bool {
  every a in paid.charges {
    every b in paid.charges {
      if points_to(a, known) returns some(one) and points_to(b, known) returns some(other) {
        one == other
          or is_excepted(a, one, paid, found, owners, known)
          or is_excepted(b, other, paid, found, owners, known)
      }
    }
  }
}

// The charge points to the account only by its price, and the account has another series, which
// bills within one period of a charge of this one's.
pub spec fn is_excepted(
  charge: Entry,
  account: Size,
  paid: Series,
  found: [Series],
  owners: [Owner],
  known: [Clues],
) -> Bool {
  (if clues.best_named(charge.description, known) returns equals { equals.size > 1 })
    and any at, each in found {
      each != paid
        and at < owners.size
        and owners[at].may_be(account)
        and shares_a_period(each, paid.charges)
    }
}

pub spec fn shares_a_period(paid: Series, charges: [Entry]) -> Bool {
  any each in charges {
    any own in paid.charges {
      if paid.cadence.is_one_period(own.date, each.date) returns is_shared { is_shared }
    }
  }
}

// The charges and the pools are as for `discovery.discover`.
pub fn series_in(
  charges: [Entry],
  pools: [Pool],
  listed: [Account],
  known: [Clues],
  decided: Decisions,
) -> Grouping {
  claim every charge: Entry { times_placed(result, charge) == times_in(charges, charge) }
  claim if pools.is_empty() {
    every each in result.series { each.cadence != :quarterly }
  }

  claim keeps_apart(
    result.series,
    pairing.pair(listed, result.series, decided.on_series(result.series)),
    known,
  )

  // Whether a change to another account's price may be followed depends on which series there are.
  // So all such changes are allowed at first, and each round rules out those that were wrong.
  var leads = first_leads(charges, known)
  loop {
    grouping = discovery.discover(charges, leads, pools)
    owners = pairing.pair(listed, grouping.series, decided.on_series(grouping.series))
    mixed = Set.of(wrongly_mixed(grouping.series, owners, known))
    if mixed.is_empty() { return grouping }
    before = copy leads
    for at, charge in charges {
      if mixed.has(charge) { leads[at].is_firm = true }
    }

    if leads == before { panic("the search keeps firm leads apart") }
  }
}

fn first_leads(charges: [Entry], known: [Clues]) -> List<Lead> {
  var named = Map<Text, List<Size>>()
  charges.map(charge => {
    equals =
      named.get_or_insert_by(charge.description, () => clues.best_named(charge.description, known))
    Lead { account: choose(equals, charge, known), is_firm: equals.size == 1 }
  })
}

// Returns the accounts that a series' charges point to, from the earliest.
fn accounts_in(paid: Series, known: [Clues]) -> List<Size> {
  claim every charge in paid.charges {
    if points_to(charge, known) returns some(account) { result.has(account) }
  }

  var accounts = List<Size>()
  for charge in paid.charges {
    if points_to(charge, known) is some(account) { accounts.push_unique(account) }
  }

  accounts
}

fn share_of(account: Size, paid: Series, known: [Clues]) -> List<Entry> {
  paid.charges.filter(charge => points_to(charge, known) == account)
}

fn wrongly_mixed(found: [Series], owners: [Owner], known: [Clues]) -> List<Entry> {
  claim if result.is_empty() { keeps_apart(found, owners, known) }

  found.flat_map(paid => wrongly_mixed_in(paid, found, owners, known))
}

// Returns the charges on both sides of each change of account that mustn't be followed.
fn wrongly_mixed_in(paid: Series, found: [Series], owners: [Owner], known: [Clues]) -> List<Entry> {
  claim if result.is_empty() { is_one_accounts(paid, found, owners, known) }

  accounts = accounts_in(paid, known)
  own = accounts.first() else return []
  var mixed = List<Entry>()
  for at, other in accounts {
    invariant if mixed.is_empty() {
      every charge in paid.charges {
        if points_to(charge, known) returns some(account) and accounts[..at].has(account) {
          account == own or is_excepted(charge, account, paid, found, owners, known)
        }
      }
    }

    if other != own and not may_follow(paid, own, other, found, owners, known) {
      mixed.append(share_of(own, paid, known) + share_of(other, paid, known))
    }
  }

  mixed
}

// True if a series only changes to the other account's price, and that account has its own series
// billing alongside.
fn may_follow(
  paid: Series,
  own: Size,
  other: Size,
  found: [Series],
  owners: [Owner],
  known: [Clues],
) -> Bool {
  claim if result and own != other {
    every charge in paid.charges {
      if points_to(charge, known) returns some(account) and account == other {
        is_excepted(charge, other, paid, found, owners, known)
      }
    }
  }

  changed = share_of(other, paid, known)
  if not changed.all(charge => clues.best_named(charge.description, known).has(own)) {
    return false
  }

  // A quarterly bill that isn't listed so shows as yearly series, which would vouch for its own
  // remaining charges.
  may_be_yearly = paid.cadence == :yearly or known[other].account.cadence == :yearly
  for at, each in found {
    if each == paid or (each.cadence == :yearly and not may_be_yearly) { continue }
    is_its_own = owners[at] == :listed(other)
      or (owners[at].may_be(other) and accounts_in(each, known).first() == other)
    if is_its_own and overlaps(each, changed) and is_paid_too(each, changed, own, known) {
      return true
    }
  }

  false
}

// True if the series has a charge in the same period as one of these, which therefore isn't just a
// renewal that it lacks. Those that point to `rival` don't count, since the two may have swapped.
fn is_paid_too(paid: Series, charges: [Entry], rival: Size, known: [Clues]) -> Bool {
  claim if result { shares_a_period(paid, charges) }

  paid.charges.any(
    own => charges.any(each => paid.cadence.is_one_period(own.date, each.date))
      and points_to(own, known) != rival
  )
}

// The statements may end between one series' latest charge and the other's, so a series lasts for
// the period that it has paid for.
fn overlaps(paid: Series, charges: [Entry]) -> Bool {
  (first, last) = (paid.first().date, paid.last().date)
  charges.any(each => first <= each.date)
    and (charges.any(each => each.date <= last)
      or charges.all(each => paid.cadence.is_one_period(last, each.date)))
}
