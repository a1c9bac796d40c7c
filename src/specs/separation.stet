// The terms for claiming that no series has two accounts' charges.
part of separation

// If two charges in a series point to different accounts, the exception covers one of them.
pub spec fn keeps_apart(found: [Series], owners: [Owner], known: [Clues]) -> Bool {
  every paid in found { is_one_accounts(paid, found, owners, known) }
}

pub spec fn is_one_accounts(
  paid: Series,
  found: [Series],
  owners: [Owner],
  known: [Clues],
) -> Bool {
  every a in paid.charges {
    every b in paid.charges {
      if points_to(a, known) returns some(one) and points_to(b, known) returns some(other) {
        one == other
          or is_excepted(a, one, paid, found, owners, known)
          or is_excepted(b, other, paid, found, owners, known)
      }
    }
  }
}

// The charge points to the account only by its price, and the account has another series, which
// bills within one period of a charge of this one's.
pub spec fn is_excepted(
  charge: Entry,
  account: Size,
  paid: Series,
  found: [Series],
  owners: [Owner],
  known: [Clues],
) -> Bool {
  (if clues.best_named(charge.description, known) returns equals { equals.size > 1 })
    and any at, each in found {
      each != paid
        and at < owners.size
        and owners[at].may_be(account)
        and shares_a_period(each, paid.charges)
    }
}

pub spec fn shares_a_period(paid: Series, charges: [Entry]) -> Bool {
  any each in charges {
    any own in paid.charges {
      if paid.cadence.is_one_period(own.date, each.date) returns is_shared { is_shared }
    }
  }
}
