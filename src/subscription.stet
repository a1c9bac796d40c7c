// A series together with its owner, and when it should renew, given any cancellation.
import time { Date }
import ./accounts { Account }
import ./ledger { Ledger }
import ./pairing { Owner }
import ./renewals { Renewal }
import ./series { Series, times_in }
import ./statement { Entry }

// A subscription with no renewal has stopped, or was cancelled in time.
pub data Subscription { series: Series, owner: Owner, renewal: Renewal? }

pub fn from_series(
  found: [Series],
  owners: [Owner],
  listed: [Account],
  book: Ledger,
  today: Date,
) -> List<Subscription> {
  require owners.size == found.size
  claim result.map(each => each.series) == found and result.map(each => each.owner) == owners
  claim every each in result { heeds_cancellation(each, listed) }

  var subscriptions = List<Subscription>()
  for at, each in found {
    var renewal = renewals.next(each.cadence, each.charges, book.covered_until(each.last()), today)
    if owners[at] is :listed(account) {
      renewal = unless_cancelled(renewal, listed[account], each.last())
    }

    subscriptions.push(Subscription { series: each, owner: owners[at], renewal })
  }

  subscriptions
}

// A cancellation is trusted to prevent later renewals, until a charge shows that it was ignored.
pub fn unless_cancelled(renewal: Renewal?, account: Account, last_charge: Entry) -> Renewal? {
  if account.ends is some(end) and last_charge.date <= end <= (try renewal).date {
    none
  } else {
    renewal
  }
}

pub spec fn heeds_cancellation(each: Subscription, listed: [Account]) -> Bool {
  :listed(account) = each.owner else return true
  end = listed.get(account)?.ends else return true
  each.series.last().date > end or is_due_before(each.renewal, end)
}

pub spec fn is_due_before(renewal: Renewal?, end: Date) -> Bool {
  if renewal is some(next) { next.date < end } else { true }
}

// Counts a charge in the series that are surely this account's.
pub spec fn times_owned(subscriptions: [Subscription], account: Int, charge: Entry) -> Int {
  subscriptions.sum(each => if each.owner is :listed(owner) and owner == account {
    times_in(each.series.charges, charge)
  } else {
    0
  })
}

// The report gives this charge to the account, alone or in a series, surely or perhaps.
pub spec fn is_shown_for(
  account: Size,
  lone_charges: [Entry],
  subscriptions: [Subscription],
  charge: Entry,
) -> Bool {
  lone_charges.has(charge) or any each in subscriptions {
    each.owner.may_be(account) and each.series.charges.has(charge)
  }
}
