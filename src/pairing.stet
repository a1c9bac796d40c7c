// Decides which listed account each series pays for.
import ./accounts { Account }
import ./clues { Clues, Fit, Sighting }
import ./series { Series }
import ./wording { Wording }

// Accounts are given by their positions in the list.
pub type Owner = listed(Size) | perhaps(List<Size>) | unknown

data Offer { account: Size, series: Size, fit: Fit }

// Returns the owner of each series. The strongest fits are settled first, and a tie is never
// broken.
pub fn pair(listed: [Account], found: [Series]) -> List<Owner> {
  var owners = List.filled(found.size, Owner.unknown)
  offers = offers_by_series(listed, found)
  ranked =
    offers.flat_map(each => each).sorted_by(offer => (-offer.fit.strength.0, -offer.fit.strength.1))
  for equals in ranked.chunks_by(offer => offer.fit.strength) {
    settled = copy owners
    open = equals.filter_map(offer => offer.still_open(settled, found))
    for offer in open {
      if owners[offer.series] != :unknown { continue }
      rivals = offers[offer.series].filter(other => other.rivals(offer, settled))
      owners[offer.series] = if rivals.size == 1 and offer.is_decisive(open) {
        :listed(offer.account)
      } else {
        :perhaps(rivals.map(rival => rival.account))
      }
    }
  }

  owners
}

fn offers_by_series(listed: [Account], found: [Series]) -> List<List<Offer>> {
  sightings = found.map(each => Sighting(each.charges, each.cadence))
  var offers = List.filled(found.size, List<Offer>())
  for account, details in listed {
    known = Clues(details)
    for at, seen in sightings {
      if known.fit(seen) is some(fit) { offers[at].push(Offer { account, series: at, fit }) }
    }
  }

  offers
}

// True if this fits the series at least as well as the other. An account that the series doesn't
// name is ruled out by a stronger series that's surely its own, but not by a "perhaps".
fn Offer.rivals(self, other: Offer, settled: [Owner]) -> Bool {
  @fit.strength >= other.fit.strength and (@fit.is_by_name() or not settled.has(:listed(@account)))
}

// An account may have several series that name it, but only one that doesn't.
fn Offer.is_decisive(self, equals: [Offer]) -> Bool {
  @fit.is_conclusive and (@fit.is_by_name() or equals.count(each => each.account == @account) == 1)
}

// Returns what's left of an offer once the stronger ones are settled. A weaker series with the
// account's name is a change of plan if it takes turns with the others, and otherwise may be a
// second account.
fn Offer.still_open(self, owners: [Owner], found: [Series]) -> Offer? {
  if owners[@series] != :unknown { return none }
  var offer = self
  for at, owner in owners {
    if not owner.may_be(@account) { continue }
    if not @fit.is_by_name() { return none }
    if not takes_turns(found[at], found[@series]) { offer.fit.is_conclusive = false }
  }

  offer
}

fn takes_turns(a: Series, b: Series) -> Bool {
  (a.last().date < b.first().date or b.last().date < a.first().date)
    and Wording(a.last().description).resembles(Wording(b.last().description))
}

pub fn Owner.may_be(self, account: Size) -> Bool {
  match self {
    :listed(only) => only == account
    :perhaps(candidates) => candidates.has(account)
    :unknown => false
  }
}
