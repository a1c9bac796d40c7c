// Which accounts must wait for another's unsaved family files.
//
// Waiting travels in two ways, and each reaches accounts that the other misses.
// - `needed_by_via_chain` starts only from the files' `via`. The executor has said that the files
//   rest on those accounts, so whatever they need waits too, even by a shared brand, and even if
//   they're cancelled. If Album's `via` leads to Storage (iCloud), then iTunes waits.
// - `passed_to_payers` starts from any account that's told to wait, such as an Office 365 that
//   waits for OneDrive. It takes only payers, or else waiting would spread through each payer's
//   brand.
part specs/waiting

import ./accounts { Account }
import ./advice { Billing }
import ./clues { Sighting }
import ./dependence
import ./estate { Estate }
import ./statement { Entry }
import ./subscription { Subscription, is_shown_for }
import ./wording { Wording }

// Names, for each account, one with unsaved files that may depend on it.
pub fn dependents_in(estate: Estate, billing: [Billing]) -> List<Text?> {
  passed_to_payers(estate, needed_for_files(estate), billing)
}

// Names, for each account, the first one whose unsaved files may need it.
fn needed_for_files(estate: Estate) -> List<Text?> {
  claim result.size == estate.holdings.size
  claim every at in 0..result.size {
    every other, dependent in result { dependent is not none or can_do_without(estate, at, other) }
  }

  claim every holder in estate.holdings {
    every other, each in estate.holdings {
      result[other] is not none
        or pays_for_no_files(each.account, holder.account, holder.abridged_charges)
    }
  }

  claim every dependent in result {
    if dependent is some(name) {
      any holder in estate.holdings {
        holder.account.name == name and holder.account.family_files == :unsaved
      }
    }
  }

  var dependents: List<Text?> = List.filled(estate.holdings.size, none)
  for at, holder in estate.holdings {
    if holder.account.family_files != :unsaved { continue }
    charges = Sighting(possible_charges(estate, at) + holder.abridged_charges, none)
    further = needed_by_via_chain(estate, at)
    for other, each in estate.holdings {
      invariant every done in 0..other {
        dependents[done] is not none or can_do_without(estate, at, done)
      }

      proof dependence.no_need_is_missed(
        each.account, holder.account, each.party, holder.party, charges,
      )
      if dependents[other] is none
          and (further.has(other) or each.party.is_needed_by(holder.party, charges)) {
        dependents[other] = holder.account.name
      }
    }
  }

  dependents
}

// Returns the accounts that are needed by those that this one is billed through.
fn needed_by_via_chain(estate: Estate, account: Size) -> List<Size> {
  var found = List<Size>()
  for biller in via_chain(estate, account) {
    charges = Sighting(shown_charges(estate, biller), none)
    for other, each in estate.holdings {
      if each.party.is_needed_by(estate.holdings[biller].party, charges) { found.push(other) }
    }
  }

  found
}

// Returns the accounts that this one is billed through, by following `via` from row to row.
fn via_chain(estate: Estate, account: Size) -> List<Size> {
  var chain: List<Size> = [account], done = 0
  while done < chain.size {
    via = Wording(estate.holdings[chain[done]].account.via)
    for at, each in estate.holdings {
      if each.party.is_called(via) and not chain.has(at) { chain.push(at) }
    }

    done += 1
  }

  chain[1..]
}

// Whatever bills or pays for an account that waits has to wait too, and for the same files.
fn passed_to_payers(estate: Estate, direct: [Text?], billing: [Billing]) -> List<Text?> {
  require direct.size == estate.holdings.size == billing.size
  claim result.size == direct.size
  claim every at, dependent in direct { dependent is none or result[at] == dependent }
  claim every dependent in result { direct.has(dependent) }
  claim every at, dependent in result {
    dependent is none or is_passed_on(estate, at, billing[at], result)
  }

  var dependents = copy direct, left = List.filled_by(estate.holdings.size, at => at)
  while left.first_where(each => dependents[each] is not none) is some(at) {
    invariant every done in 0..estate.holdings.size {
      left.has(done) or is_passed_on(estate, done, billing[done], dependents)
    }

    left.retain(each => each != at)
    if not advice.can_wait(estate.holdings[at].account, billing[at]) { continue }
    payers = payers_of(estate, at)
    spec before = dependents
    for done, payer in payers {
      invariant every other, dependent in before {
        dependent is none or dependents[other] == dependent
      }

      invariant every each in payers[..done] { dependents[each] is not none }

      if dependents[payer] is none { dependents[payer] = dependents[at] }
    }
  }

  dependents
}

// Returns the accounts that bill or pay for this one.
fn payers_of(estate: Estate, account: Size) -> List<Size> {
  claim every other in 0..estate.holdings.size {
    result.has(other) or is_not_paid_by(estate, account, other)
  }

  paid = estate.holdings[account].party
  charges = Sighting(shown_charges(estate, account), none)

  // A biller's longer name may have won the series, as Klarna wins KLARNA XBOX.
  possible = Sighting(possible_charges(estate, account), none).wordings
  var found = List<Size>()
  for other, each in estate.holdings {
    invariant every done in 0..other { found.has(done) or is_not_paid_by(estate, account, done) }

    proof dependence.no_payer_is_missed(
      each.account,
      estate.holdings[account].account,
      each.party,
      paid,
      charges,
    )
    if each.party.is_payer_of(paid, charges)
        or possible.any(charge => each.party.is_named_before(paid, charge)) {
      found.push(other)
    }
  }

  found
}

// Returns the charges that the report gives to an account, surely or perhaps.
fn shown_charges(estate: Estate, account: Size) -> List<Entry> {
  claim every charge: Entry {
    if is_shown_for(account, estate.holdings[account].lone_charges, estate.subscriptions, charge) {
      result.has(charge)
    }
  }

  paid = estate.subscriptions.filter(each => each.owner.may_be(account))
  estate.holdings[account].lone_charges + paid.flat_map(each => each.series.charges)
}

// Returns every charge that may be paying for an account, even if it went to another.
fn possible_charges(estate: Estate, account: Size) -> List<Entry> {
  claim every charge: Entry {
    if is_shown_for(account, estate.holdings[account].lone_charges, estate.subscriptions, charge) {
      result.has(charge)
    }
  }

  own = estate.holdings[account].party
  var charges = copy estate.holdings[account].lone_charges
  for at, each in estate.subscriptions {
    // A longer name may have won a series that pays for it, as Patreon wins PATREON FLICKR.
    is_outbid = own.clues.is_named_in(estate.sightings[at])
      and not (each.owner is :listed(owner) and own.is_namesake(estate.holdings[owner].party))
    if each.owner.may_be(account) or is_outbid { charges.extend(each.series.charges) }
  }

  // PAYPAL *FLICKR still pays for Flickr if it's decided to be PayPal's.
  for each in estate.decided_lone {
    :account(owner) = each.verdict else continue
    biller = estate.holdings[owner].party
    if each.seen.wordings.any(charge => biller.is_surely_biller_of(own, charge)) {
      charges.push(each.charge)
    }
  }

  charges
}
