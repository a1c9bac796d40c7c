// What's proved of the answers in dependence.stet. A claim has only the list's rows and the
// ledger's charges to go on, so each function here asks one of Party's questions of those. They're
// for claims alone, and the program never calls them.
part of dependence

// The names begin with the same word, or have words of one storefront.
pub spec fn shares_brand(a: [Text], b: [Text]) -> Bool {
  (a.first() is some(word) and b.first() == word) or shares_storefront(a, b)
}

pub spec fn shares_storefront(a: [Text], b: [Text]) -> Bool {
  any storefront: Storefront { storefront.is_among(a) and storefront.is_among(b) }
}

// True if the list alone shows that the holder of some files may depend on this account.
pub fn row_shows_need(account: Account, holder: Account) -> Bool {
  spec name = wording.tokens_of(account.name)
  claim if shares_brand(name, wording.tokens_of(holder.name)) { result }
  claim if shares_brand(name, wording.tokens_of(holder.via)) { result }
  claim if shares_brand(name, wording.tokens_of(holder.billed_as)) { result }

  spec bare_name = wording.tokens_of(account.name.cut('(').0)
  claim if Wording(holder.via).spells(bare_name) { result }
  claim if Wording(holder.billed_as).spells(bare_name) { result }
  claim if holder.name.cut('(').1 is some(note) and Wording(note).spells(bare_name) { result }

  (party, other) = (Party(account), Party(holder))
  proof {
    // The same reason serves for each of the three cells.
    brand_is_common(party.supports, name, other.needs.brands, wording.tokens_of(holder.name))
    brand_is_common(party.supports, name, other.needs.brands, wording.tokens_of(holder.via))
    brand_is_common(party.supports, name, other.needs.brands, wording.tokens_of(holder.billed_as))
  }

  party.is_needed_in_row(other)
}

// True if one of the holder's charges shows that it may depend on this account.
pub fn charge_shows_need(account: Account, holder: Account, charge: Entry) -> Bool {
  spec name = wording.tokens_of(account.name)
  spec described = Wording(charge.description)
  claim if name.first() == described.merchant() { result }
  claim if shares_storefront(name, wording.tokens_of(charge.description)) { result }

  // Any other name in the description counts too, unless the holder may be what bills for it.
  claim if described.spells(wording.tokens_of(account.name.cut('(').0))
      or (described.spells(wording.tokens_of(account.billed_as))
        and not Wording(account.billed_as).is_anonymous) {
    result or has_brand(wording.tokens_of(holder.name.cut('(').0), described.merchant())
  }

  Party(account).is_needed_in_charge(Party(holder), Wording(charge.description))
}

// True if the other account's row shows that this one bills for it.
pub fn row_shows_payer(account: Account, other: Account) -> Bool {
  spec name = wording.tokens_of(account.name)
  claim if shares_brand(name, wording.tokens_of(other.via)) { result }
  claim if Wording(other.via).spells(wording.tokens_of(account.name.cut('(').0)) { result }

  (party, billed) = (Party(account), Party(other))
  proof brand_is_common(party.supports, name, billed.billers.brands, wording.tokens_of(other.via))
  party.is_payer_in_row(billed)
}

// True if one of the other account's charges shows that this one pays for it.
pub fn charge_shows_payer(account: Account, other: Account, charge: Entry) -> Bool {
  spec name = wording.tokens_of(account.name.cut('(').0)
  spec other_name = wording.tokens_of(other.name.cut('(').0)

  // A named storefront, or a name before the other's asterisk, counts as it does for unsaved files.
  claim if (is_known_storefront(name) and Wording(charge.description).spells(name))
      or (name.size > 0
        and other_name.size > 0
        and Wording(charge.description).bills(name, other_name)) {
    result == charge_shows_need(account, other, charge)
  }

  Party(account).is_payer_in_charge(Party(other), Wording(charge.description))
}
