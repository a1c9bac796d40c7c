// The terms in which the claims about waiting are stated.
part of waiting

// The holder has no unsaved files, or neither the list nor any of its charges ties it to `account`.
pub spec fn can_spare(
  holder: Account,
  at: Size,
  lone_charges: [Entry],
  subscriptions: [Subscription],
  account: Account,
) -> Bool {
  if holder.family_files != :unsaved { return true }
  (if dependence.row_shows_need(account, holder) returns is_needed { not is_needed })
    and every charge: Entry {
      if is_shown_for(at, lone_charges, subscriptions, charge)
          and dependence.charge_shows_need(account, holder, charge) returns pays {
        not pays
      }
    }
}

pub spec fn pays_for_no_files(account: Account, holder: Account, charges: [Entry]) -> Bool {
  holder.family_files != :unsaved or every charge in charges {
    if dependence.charge_shows_need(account, holder, charge) returns pays { not pays }
  }
}

// Neither the row of `paid` nor any of its charges shows that `account` bills or pays for it.
pub spec fn is_paid_without(
  paid: Account,
  at: Size,
  lone_charges: [Entry],
  subscriptions: [Subscription],
  account: Account,
) -> Bool {
  (if dependence.row_shows_payer(account, paid) returns bills { not bills })
    and every charge: Entry {
      if is_shown_for(at, lone_charges, subscriptions, charge)
          and dependence.charge_shows_payer(account, paid, charge) returns pays {
        not pays
      }
    }
}

// These say the same of two accounts of an estate, which are given by their positions.
spec fn can_do_without(estate: Estate, at: Size, other: Size) -> Bool {
  holder = estate.holdings[at]
  can_spare(
    holder.account,
    at,
    holder.lone_charges,
    estate.subscriptions,
    estate.holdings[other].account,
  )
}

spec fn is_not_paid_by(estate: Estate, at: Size, other: Size) -> Bool {
  paid = estate.holdings[at]
  is_paid_without(
    paid.account,
    at,
    paid.lone_charges,
    estate.subscriptions,
    estate.holdings[other].account,
  )
}

// If the account can be told to wait, each of its payers has a dependent.
spec fn is_passed_on(estate: Estate, at: Size, billing: Billing, dependents: [Text?]) -> Bool {
  not advice.can_wait(estate.holdings[at].account, billing)
    or every other in 0..estate.holdings.size {
      dependents[other] is not none or is_not_paid_by(estate, at, other)
    }
}
