// Decides which listed account each series pays for.
import ./accounts { Account }
import ./clues { Clues, Fit, Sighting }
import ./series { Series }
import ./wording { Wording }

// Accounts are given by their positions in the list.
pub type Owner = listed(Size) | perhaps(List<Size>) | unknown

data Offer { account: Size, series: Size, fit: Fit }

// Returns the owner of each series. The strongest fits are settled first, and a tie is never
// broken.
pub fn pair(listed: [Account], found: [Series]) -> List<Owner> {
  var owners = List.filled(found.size, Owner.unknown)
  offers =
    all_offers(listed, found).sorted_by(offer => (-offer.fit.strength.0, -offer.fit.strength.1))
  for equals in offers.chunks_by(offer => offer.fit.strength) {
    open = equals.filter_map(offer => offer.still_open(owners, found))
    counts = open.group_by(offer => offer.account)
    for at, rivals in open.group_by(offer => offer.series) {
      owners[at] = if rivals is [only] and only.is_decisive(counts[only.account].size) {
        :listed(only.account)
      } else {
        :perhaps(rivals.map(offer => offer.account))
      }
    }
  }

  owners
}

fn all_offers(listed: [Account], found: [Series]) -> List<Offer> {
  sightings = found.map(each => Sighting(each.charges, each.cadence))
  var offers = List<Offer>()
  for account, details in listed {
    known = Clues(details)
    for at, seen in sightings {
      if known.fit(seen) is some(fit) { offers.push(Offer { account, series: at, fit }) }
    }
  }

  offers
}

// An account may have several series that name it, but only one that doesn't.
fn Offer.is_decisive(self, equal_fits_of_account: Int) -> Bool {
  @fit.is_conclusive and (@fit.is_by_name() or equal_fits_of_account == 1)
}

// Returns what's left of an offer once the stronger ones are settled. A weaker series with the
// account's name is a change of plan if it takes turns with the others, and otherwise may be a
// second account.
fn Offer.still_open(self, owners: [Owner], found: [Series]) -> Offer? {
  if owners[@series] != :unknown { return none }
  var offer = self
  for at, owner in owners {
    if not owner.may_be(@account) { continue }
    if not @fit.is_by_name() { return none }
    if not takes_turns(found[at], found[@series]) { offer.fit.is_conclusive = false }
  }

  offer
}

fn takes_turns(a: Series, b: Series) -> Bool {
  (a.last().date < b.first().date or b.last().date < a.first().date)
    and Wording(a.last().description).resembles(Wording(b.last().description))
}

pub fn Owner.may_be(self, account: Size) -> Bool {
  match self {
    :listed(only) => only == account
    :perhaps(candidates) => candidates.has(account)
    :unknown => false
  }
}
