// Decides which listed account each series pays for.
part proofs/pairing

import ./accounts { Account }
import ./clues { Clues, Fit, Sighting, bears_out }
import ./series { Series }
import ./wording { Wording }

// Accounts are given by their positions in the list.
pub type Owner = listed(Size) | perhaps(List<Size>) | unknown

data Offer { account: Size, series: Size, fit: Fit }

// How well an account fits a series. The claims ask this, and the code works it out in bulk.
pub fn fit_of(account: Account, paid: Series, listed: [Account], found: [Series]) -> Fit? {
  Clues(account).fit(sighting_of(paid), clues_of(listed), sightings_of(found))
}

pub fn is_named(account: Account, paid: Series) -> Bool {
  Clues(account).is_named_in(sighting_of(paid))
}

fn clues_of(listed: [Account]) -> List<Clues> { listed.map(account => Clues(account)) }
fn sighting_of(paid: Series) -> Sighting { Sighting(paid.charges, paid.cadence) }
fn sightings_of(found: [Series]) -> List<Sighting> { found.map(sighting_of) }

// Returns the owner of each series. `given` has those that the executor has decided.
pub fn pair(listed: [Account], found: [Series], given: [Size?]) -> List<Owner> {
  require given.size == found.size
  claim result.size == found.size
  claim every at, owner in result {
    if given[at] is some(account) { owner == :listed(account) }
  }

  // A tie is never broken. An account that fits as well as a series' owner, or as one of its
  // "perhaps", is named with it, unless it's surely another series' and this one doesn't name it.
  claim every at, owner in result {
    every a in 0..listed.size {
      every b in 0..listed.size {
        if given[at] is none
            and owner.may_be(a)
            and fit_of(listed[a], found[at], listed, found) returns some(fit)
            and fit_of(listed[b], found[at], listed, found) returns some(other)
            and other.strength >= fit.strength {
          owner.may_be(b) or (not other.is_by_name() and result.has(:listed(b)))
        }
      }
    }
  }

  // Nor is a tie passed off as an unknown subscription.
  claim every at, owner in result {
    every a in 0..listed.size {
      if owner == :unknown and fit_of(listed[a], found[at], listed, found) returns some(fit) {
        not fit.is_by_name() and result.any(other => other.may_be(a))
      }
    }
  }

  // An undecided series is surely an account's only on a conclusive fit.
  claim every at, owner in result {
    if given[at] is none and owner is :listed(a) {
      a < listed.size
        and fit_of(listed[a], found[at], listed, found) is some(fit)
        and fit.is_conclusive
    }
  }

  // If a cancelled account has a price, its refund never rests on a name alone.
  claim every at, owner in result {
    if given[at] is none
        and owner is :listed(a)
        and listed[a].ends is not none
        and listed[a].price is not none {
      bears_out(found[at].charges, listed[a]) or any each in found {
        bears_out(each.charges, listed[a]) and is_named(listed[a], each)
      }
    }
  }

  known = clues_of(listed)
  sightings = sightings_of(found)
  var offers = List<List<Offer>>()
  for at in 0..found.size {
    invariant offers.size == at and is_by_series(offers)
    invariant every done, made in offers {
      every offer in made {
        offer.account < listed.size
          and fit_of(listed[offer.account], found[done], listed, found) == offer.fit
      }
    }

    invariant every done, made in offers {
      every account, details in listed {
        if fit_of(details, found[done], listed, found) returns some(fit) {
          made.has(Offer { account, series: done, fit })
        }
      }
    }

    offers.push(offers_for(at, sightings[at], known, sightings))
  }

  settle(offers, found, given)
}

fn offers_for(series: Size, seen: Sighting, known: [Clues], sightings: [Sighting]) -> List<Offer> {
  claim every offer in result {
    offer.series == series
      and offer.account < known.size
      and known[offer.account].fit(seen, known, sightings) == offer.fit
  }

  claim every account, each in known {
    if each.fit(seen, known, sightings) returns some(fit) {
      result.has(Offer { account, series, fit })
    }
  }

  var offers = List<Offer>()
  for account, each in known {
    if each.fit(seen, known, sightings) is some(fit) { offers.push(Offer { account, series, fit }) }
  }

  offers
}

// Decisions are settled first, then quarterly fits and then the rest, each from the strongest.
fn settle(offers: [List<Offer>], found: [Series], given: [Size?]) -> List<Owner> {
  proved require offers.size == found.size == given.size and is_by_series(offers)
  claim result.size == found.size
  claim every at, owner in result {
    if given[at] is some(account) {
      owner == :listed(account)
    } else {
      is_fair(owner, offers[at], result) and is_founded(owner, offers[at])
    }
  }

  claim every each in offers {
    every offer in each { is_heard(offer, result) }
  }

  var owners =
    given.map(each => if each is some(account) { Owner.listed(account) } else { :unknown })
  ranked = offers.flat_map(each => each).sorted_by(offer => offer.fit.rank())
  levels = ranked.chunks_by(offer => offer.fit.rank())
  prove every offer in ranked {
    any equals in levels { equals.has(offer) }
  }

  for level, equals in levels {
    // No level takes a decided series away, or breaks a tie in another.
    invariant every at, owner in owners {
      if given[at] is some(account) {
        owner == :listed(account)
      } else {
        is_fair(owner, offers[at], owners) and is_founded(owner, offers[at])
      }
    }

    invariant every done in levels[..level] {
      every offer in done { is_heard(offer, owners) }
    }

    spec before = owners
    owners = settle_equals(equals, offers, found, owners)

    // A series that was settled fairly stays so, since a level only adds owners.
    prove every at, owner in owners {
      given[at] is not none or is_fair(owner, offers[at], owners)
    } by {
      stays_fair(owner, offers[at], before, owners)
    }
  }

  owners
}

// Offers of one strength all see the same `settled`, so that their order decides nothing.
fn settle_equals(
  equals: [Offer],
  offers: [List<Offer>],
  found: [Series],
  settled: [Owner],
) -> List<Owner> {
  proved require offers.size == settled.size and is_by_series(offers)
  proved require every offer in equals {
    offer.series < offers.size and offers[offer.series].has(offer)
  }

  claim only_adds(settled, result)
  claim every at, owner in result {
    owner == settled[at] or (is_fair(owner, offers[at], settled) and is_founded(owner, offers[at]))
  }

  claim every offer in equals { is_heard(offer, result) }

  var owners = copy settled
  open = equals.filter_map(offer => offer.still_open(settled, offers, found))

  for done, offer in open {
    invariant every each in open[..done] { owners[each.series] != :unknown }

    if owners[offer.series] != :unknown { continue }
    owners[offer.series] = offer.outcome(offers[offer.series], open, settled)
  }

  owners
}

fn Offer.outcome(self, offers: [Offer], equals: [Offer], settled: [Owner]) -> Owner {
  proved require every a in offers {
    every b in offers { a.account != b.account or a == b }
  }

  proved require is_among(self, offers)
  claim result != :unknown and is_fair(result, offers, settled) and is_founded(result, offers)

  rivals = offers.filter(other => other.rivals(self, settled)).map(rival => rival.account)
  if rivals == [@account] and @is_decisive(equals) { :listed(@account) } else { :perhaps(rivals) }
}

// True if this fits the series at least as well as the other. An account that the series doesn't
// name is ruled out by a stronger series that's surely its own, but not by a "perhaps".
fn Offer.rivals(self, other: Offer, settled: [Owner]) -> Bool {
  @fit.strength >= other.fit.strength and (@fit.is_by_name() or not settled.has(:listed(@account)))
}

// An account may have several series that name it, but only one that doesn't, and only one that's
// quarterly.
fn Offer.is_decisive(self, equals: [Offer]) -> Bool {
  allows_others = @fit.is_by_name() and not @fit.is_quarterly
  @fit.is_conclusive and (allows_others or equals.count(each => each.account == @account) == 1)
}

// Returns what's left of an offer once the stronger ones are settled. A weaker series with the
// account's name is a change of plan if it takes turns with the others, and otherwise may be a
// second account.
fn Offer.still_open(self, owners: [Owner], offers: [List<Offer>], found: [Series]) -> Offer? {
  claim if result is some(open) {
    open.account == @account
      and open.series == @series
      and open.fit.strength == @fit.strength
      and (@fit.is_conclusive or not open.fit.is_conclusive)
  }

  claim if result is none {
    owners[@series] != :unknown
      or (not @fit.is_by_name() and owners.any(owner => owner.may_be(@account)))
  }

  if owners[@series] != :unknown { return none }
  var offer = self
  for at, owner in owners {
    if not owner.may_be(@account) or @only_contests(found[at], owner, offers[at]) { continue }
    if not @fit.is_by_name() { return none }
    if not takes_turns(found[at], found[@series]) { offer.fit.is_conclusive = false }
  }

  offer
}

// True if the account is only named beside another's quarterly series. That one was settled sooner
// without being stronger, so it takes nothing from this offer.
fn Offer.only_contests(self, other: Series, owner: Owner, its_offers: [Offer]) -> Bool {
  other.cadence == :quarterly
    and owner is :perhaps(_)
    and not its_offers.any(each => each.account == @account and each.fit.is_quarterly)
}

fn takes_turns(a: Series, b: Series) -> Bool {
  (a.last().date < b.first().date or b.last().date < a.first().date)
    and Wording(a.last().description).resembles(Wording(b.last().description))
}

pub fn Owner.may_be(self, account: Size) -> Bool {
  match self {
    :listed(only) => only == account
    :perhaps(candidates) => candidates.has(account)
    :unknown => false
  }
}
