// The lemmas for proving that a brand in two names is found in both, and that Party's answers are
// those that the claims ask for.
part of dependence

spec fn has_brands_of(found: Set<Text>, name: [Text]) -> Bool {
  every brand: Text {
    if has_brand(name, brand) { found.has(brand) }
  }
}

proof fn brand_is_common(a_brands: Set<Text>, a: [Text], b_brands: Set<Text>, b: [Text]) {
  require has_brands_of(a_brands, a), has_brands_of(b_brands, b)
  claim if shares_brand(a, b) { a_brands.has_any(b_brands) }

  prove every storefront: Storefront {
    if storefront.is_among(a) and storefront.is_among(b) {
      a_brands.has(storefront.name) and b_brands.has(storefront.name)
    }
  }
}

pub proof fn no_need_is_missed(
  account: Account,
  other: Account,
  party: Party,
  others: Party,
  seen: Sighting,
) {
  require if Party(account) returns own { identical(party, own) }
  require if Party(other) returns own { identical(others, own) }
  claim if party.is_needed_by(others, seen) returns false
      and row_shows_need(account, other) returns shown {
    not shown
  }

  claim every charge: Entry {
    if party.is_needed_by(others, seen) returns false
        and (if Wording(charge.description) returns described { seen.wordings.has(described) })
        and charge_shows_need(account, other, charge) returns shown {
      not shown
    }
  }
}

pub proof fn no_payer_is_missed(
  account: Account,
  other: Account,
  party: Party,
  others: Party,
  seen: Sighting,
) {
  require if Party(account) returns own { identical(party, own) }
  require if Party(other) returns own { identical(others, own) }
  claim if party.is_payer_of(others, seen) returns false
      and row_shows_payer(account, other) returns shown {
    not shown
  }

  claim every charge: Entry {
    if party.is_payer_of(others, seen) returns false
        and (if Wording(charge.description) returns described { seen.wordings.has(described) })
        and charge_shows_payer(account, other, charge) returns shown {
      not shown
    }
  }
}
