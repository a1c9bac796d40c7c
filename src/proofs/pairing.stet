// The terms and lemmas for proving that pairing leaves ties open.
part of pairing

// There's a list for each series, with at most one offer from each account.
spec fn is_by_series(offers: [List<Offer>]) -> Bool {
  every at, each in offers {
    every a in each {
      a.series == at and every b in each { a.account != b.account or a == b }
    }
  }
}

// Whoever fits as well as an account that the owner names is named too, or is surely another
// series'.
spec fn is_fair(owner: Owner, offers: [Offer], owners: [Owner]) -> Bool {
  every offer in offers {
    every other in offers {
      if owner.may_be(offer.account) and other.fit.strength >= offer.fit.strength {
        owner.may_be(other.account)
          or (not other.fit.is_by_name() and owners.has(:listed(other.account)))
      }
    }
  }
}

spec fn is_founded(owner: Owner, offers: [Offer]) -> Bool {
  if owner is :listed(account) {
    any offer in offers { offer.account == account and offer.fit.is_conclusive }
  } else {
    true
  }
}

// The offer's series isn't left unknown, unless the account may have another.
spec fn is_heard(offer: Offer, owners: [Owner]) -> Bool {
  (offer.series < owners.size and owners[offer.series] != :unknown)
    or (not offer.fit.is_by_name() and any owner in owners { owner.may_be(offer.account) })
}

// What's left of an offer may be less conclusive than it was.
spec fn is_among(open: Offer, offers: [Offer]) -> Bool {
  any offer in offers {
    offer.account == open.account
      and offer.fit.strength == open.fit.strength
      and (offer.fit.is_conclusive or not open.fit.is_conclusive)
  }
}

spec fn only_adds(before: [Owner], after: [Owner]) -> Bool {
  before.size == after.size
    and every at, owner in before { owner == :unknown or after[at] == owner }
}

proof fn stays_fair(owner: Owner, offers: [Offer], before: [Owner], after: [Owner]) {
  claim if only_adds(before, after) and is_fair(owner, offers, before) {
    is_fair(owner, offers, after)
  }
}
