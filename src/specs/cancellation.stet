// The terms in which the claims about a cancelled account are stated.
part of cancellation

pub spec fn is_aftermath_of(estate: Estate, at: Size, after: Aftermath) -> Bool {
  holding = estate.holdings[at]
  is_refund_of(estate, at, after.refund)
    and deducts_its_own(after.refund, at, estate.book.credits, estate.decided)
    and if after.billing == :stopped and holding.account.ends is some(end) {
      (every each in after.doubted_charges { each.0.date <= end })
        and (if estate.listed_renewal(at) returns renewal { is_due_before(renewal, end) })
        and has_stopped(
          at, end, holding.lone_charges, after.refund, estate.subscriptions, estate.decided,
        )
    }
}

pub spec fn is_refund_of(estate: Estate, at: Size, refund: Refund?) -> Bool {
  refund?.ended == estate.holdings[at].account.ends and every charge: Entry {
    times_refunded(refund, charge)
      == if estate.holdings[at].account.ends is some(end) and charge.date > end {
        times_owned(estate.subscriptions, at, charge)
          + times_given(estate.holdings[at].lone_charges, at, estate.decided, charge)
      } else {
        0
      }
  }
}

// Counts a charge among an account's lone ones, if it's decided to be the account's.
pub spec fn times_given(lone: [Entry], account: Int, decided: Decisions, charge: Entry) -> Int {
  if decided.on_charge(charge) is :account(owner) and owner == account {
    times_in(lone, charge)
  } else {
    0
  }
}

// An account's refund has just the credits that are decided to be its own.
pub spec fn deducts_its_own(
  refund: Refund?,
  account: Size,
  credits: [Entry],
  decided: Decisions,
) -> Bool {
  refund is none or every credit: Entry {
    times_deducted(refund, credit)
      == if decided.on_credit(credit) == :account(account) { times_in(credits, credit) } else { 0 }
  }
}

// The account has no charge after its end in a series that's still running, in a series that's only
// perhaps its own, or in no series, unless that one is decided to be its own and isn't owed. Nor is
// a series of its own expected to renew from that day on.
pub spec fn has_stopped(
  account: Size,
  end: Date,
  lone_charges: [Entry],
  refund: Refund?,
  subscriptions: [Subscription],
  decided: Decisions,
) -> Bool {
  (every charge in lone_charges {
    charge.date <= end
      or (decided.on_charge(charge) == :account(account) and not is_owed(refund, charge))
  })
    and every each in subscriptions {
      match each.owner {
        :listed(owner) => owner != account
          or each.renewal is none
          or (is_due_before(each.renewal, end) and each.series.last().date <= end)
        :perhaps(candidates) => not candidates.has(account)
          or every charge in each.series.charges { charge.date <= end }
        :unknown => true
      }
    }
}
