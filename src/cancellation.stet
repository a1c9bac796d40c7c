// What each cancelled account has done since: what it owes, which charges are in doubt, and whether
// it's still billing.
part specs/cancellation

import time { Date }
import ./advice { Billing }
import ./decisions { Decisions }
import ./estate { Estate }
import ./lone
import ./refunds { Refund, is_owed, times_deducted, times_matched, times_refunded }
import ./series { times_in }
import ./statement { Entry }
import ./subscription { Subscription, is_due_before, times_owned }

// An account that isn't cancelled has no refund and no doubts.
pub data Aftermath { refund: Refund?, doubted_charges: List<(Entry, Doubt)>, billing: Billing }

// Why an entry that bears on a cancellation is left out of its refund.
pub type Doubt = on_the_day | in_no_series | unsure_owner | unmatched_credit

// Returns one for each account. Takes the credits that repaid a charge out of `unused_credits`.
pub fn aftermaths(estate: Estate, edit unused_credits: List<Entry>) -> List<Aftermath> {
  claim result.size == estate.holdings.size
  claim every at, each in result { is_aftermath_of(estate, at, each) }
  claim every credit: Entry {
    result.sum(each => times_matched(each.refund, credit)) + times_in(unused_credits, credit)
      == times_in(old unused_credits, credit)
  }

  var found = List<Aftermath>()
  for at in 0..estate.holdings.size { found.push(aftermath_of(estate, at, edit unused_credits)) }

  found
}

fn aftermath_of(estate: Estate, at: Size, edit unused_credits: List<Entry>) -> Aftermath {
  require at < estate.holdings.size
  claim is_aftermath_of(estate, at, result)
  claim every credit: Entry {
    times_matched(result.refund, credit) + times_in(unused_credits, credit)
      == times_in(old unused_credits, credit)
  }

  refund = refund_of(estate, at, edit unused_credits)
  doubted_charges = doubted_charges_of(estate, at)
  Aftermath { billing: billing_of(estate, at, refund, doubted_charges), refund, doubted_charges }
}

fn refund_of(estate: Estate, at: Size, edit unused_credits: List<Entry>) -> Refund? {
  require at < estate.holdings.size
  claim is_refund_of(estate, at, result)
    and deducts_its_own(result, at, estate.book.credits, estate.decided)
  claim every credit: Entry {
    times_matched(result, credit) + times_in(unused_credits, credit)
      == times_in(old unused_credits, credit)
  }

  end = try estate.holdings[at].account.ends
  credits = estate.book.credits.filter(credit => estate.decided.on_credit(credit) == :account(at))
  refunds.work_out(end, charges_of(estate, at), credits, edit unused_credits)
}

fn charges_of(estate: Estate, account: Size) -> List<Entry> {
  claim every charge: Entry {
    times_in(result, charge)
      == times_owned(estate.subscriptions, account, charge)
        + times_given(estate.holdings[account].lone_charges, account, estate.decided, charge)
  }

  var charges = List<Entry>()
  for each in estate.subscriptions {
    if each.owner == :listed(account) { charges.extend(each.series.charges) }
  }

  charges.append(
    estate.holdings[account].lone_charges.filter(charge => estate.is_given(charge, account))
  )
  charges.sorted_by(charge => charge.date)
}

fn doubted_charges_of(estate: Estate, account: Size) -> List<(Entry, Doubt)> {
  claim if estate.holdings[account].account.ends is some(end) {
    every charge in estate.holdings[account].lone_charges {
      charge.date < end or estate.is_given(charge, account) or result.has((charge, :in_no_series))
    }
  }

  claim if estate.holdings[account].account.ends is some(end) {
    every each in estate.subscriptions {
      if each.owner is :perhaps(candidates) and candidates.has(account) {
        every charge in each.series.charges {
          charge.date < end or result.has((charge, :unsure_owner))
        }
      }
    }
  }

  holding = estate.holdings[account]
  end = holding.account.ends else return []
  var doubts = List<(Entry, Doubt)>()
  for charge in holding.lone_charges {
    if not estate.is_given(charge, account) {
      doubts.push((charge, :in_no_series))
    } else if charge.date == end {
      doubts.push((charge, :on_the_day))
    }
  }

  for at, each in estate.subscriptions {
    // This saves the prover a long search.
    invariant every done in estate.subscriptions[..at] {
      if done.owner is :perhaps(candidates) and candidates.has(account) {
        every charge in done.series.charges { doubts.has((charge, :unsure_owner)) }
      }
    }

    if not each.owner.may_be(account) { continue }
    spec before = doubts
    for done, charge in each.series.charges {
      invariant every doubt in before { doubts.has(doubt) }
      invariant if each.owner is :perhaps(_) {
        every earlier in each.series.charges[..done] { doubts.has((earlier, :unsure_owner)) }
      }

      if each.owner is :perhaps(_) {
        doubts.push((charge, :unsure_owner))
      } else if charge.date == end {
        doubts.push((charge, :on_the_day))
      }
    }
  }

  doubts.retain(((charge, _)) => charge.date >= end)
  doubts
}

// Billing is running if a series has charged since the account's cancellation, and hasn't stopped.
// So it is while a later lone charge that's decided to be its own is owed, or is to renew.
fn billing_of(
  estate: Estate,
  account: Size,
  refund: Refund?,
  doubted_charges: [(Entry, Doubt)],
) -> Billing {
  holding = estate.holdings[account]
  end = holding.account.ends else return :stopped
  is_running = estate.subscriptions.any(
    each => each.owner == :listed(account)
      and each.renewal is not none
      and each.series.last().date > end
  )

  is_owing = refund is some(found)
    and found.owed.any(
      debt => estate.is_given(debt.charge, account) and holding.lone_charges.has(debt.charge)
    )
  is_renewing = estate.listed_renewal(account) is not none
    and lone.latest(holding.lone_charges) is some(charge)
    and charge.date > end
    and estate.is_given(charge, account)
  if is_running or is_owing or is_renewing { return :running }
  if doubted_charges.any(((charge, _)) => charge.date > end) { :doubtful } else { :stopped }
}
