// Which accounts a charge may belong to, when there's no series to go by.
import ./clues { Clues, Sighting }
import ./decisions { Decisions, Verdict }
import ./series { times_in }
import ./statement { Entry }

// A charge, ready to be compared by itself with each account.
pub type LoneCharge {
  pub readonly charge: Entry,
  pub readonly verdict: Verdict,
  pub readonly seen: Sighting,
}
  claim if Sighting([@charge], none) returns seen { identical(@seen, seen) }

fn LoneCharge.new(charge: Entry, decided: Decisions) -> LoneCharge {
  LoneCharge { charge, verdict: decided.on_charge(charge), seen: Sighting([charge], none) }
}

pub fn examine(charges: [Entry], decided: Decisions) -> List<LoneCharge> {
  claim result.map(each => each.charge) == charges
  claim every each in result { each.verdict == decided.on_charge(each.charge) }
  claim every charge in charges {
    any each in result { each.charge == charge }
  }

  charges.map(charge => LoneCharge(charge, decided))
}

// True if it's decided to be the account's, or is undecided and has its whole name, or its
// storefront and its price or date.
pub fn LoneCharge.is_for(self, account: Size, known: Clues) -> Bool {
  @verdict == :account(account) or (@verdict == :undecided and known.recognizes(@seen))
}

// An undecided charge may be an account's under a shorter name, as FLICKR may be Flickr Pro's.
fn LoneCharge.abridges(self, account: Clues, known: [Clues]) -> Bool {
  @verdict == :undecided and account.is_abridged_in(@seen, known)
}

// Returns the charges that count as an account's. Several accounts may share an undecided one.
pub fn charges_of(account: Size, known: [Clues], examined: [LoneCharge]) -> List<Entry> {
  claim every each in examined { each.verdict != :account(account) or result.has(each.charge) }
  claim every charge in result {
    any each in examined {
      each.charge == charge and (each.verdict == :undecided or each.verdict == :account(account))
    }
  }

  claim every charge: Entry {
    times_in(result, charge) <= times_in(examined.map(each => each.charge), charge)
  }

  own = known[account]
  examined
    .filter(
      each => each.is_for(account, own)
        or (own.agrees_with(each.charge) and each.abridges(own, known))
    )
    .map(each => each.charge)
}

// Returns those that have only the first word of the account's name, at any price.
pub fn abridged_charges_of(account: Clues, known: [Clues], examined: [LoneCharge]) -> List<Entry> {
  claim has_abridged(result, account, known, examined)

  examined.filter(each => each.abridges(account, known)).map(each => each.charge)
}

pub fn latest(charges: [Entry]) -> Entry? { charges.max_by(charge => charge.date) }

pub spec fn has_abridged(
  charges: [Entry],
  account: Clues,
  known: [Clues],
  examined: [LoneCharge],
) -> Bool {
  every each in examined {
    if each.verdict == :undecided and account.is_abridged_in(each.seen, known) returns true {
      charges.has(each.charge)
    }
  }
}
