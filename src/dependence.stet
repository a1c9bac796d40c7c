// Whether one listed account depends on another, from which it follows who must wait. There are two
// questions, and either the other account's row or one of its charges can answer each:
// - Is this account needed by the other? Any link will do, even a shared brand.
// - Is it the other's payer? That's narrower: it has to bill or pay for the other.
part specs/dependence, proofs/dependence

import ./accounts { Account }
import ./clues { Clues, Sighting }
import ./statement { Entry }
import ./wording { Storefront, Wording, brands_of, has_brand, is_known_storefront }

// An account, as one that may need others or be needed by them.
pub type Party {
  pub readonly clues: Clues,
  // The brands whose services closing this account could stop.
  supports: Set<Text>,
  // What's in its name's parentheses, as BT is in Broadband (BT).
  note: List<Text>,
  // What its row says of the accounts that it may need, and of just those that bill it.
  needs: References,
  billers: References,
  // Its `via` and `billed as` without their parentheses, which may give another account's note.
  providers: List<Wording>,
}

// A row refers to an account by having one of its brands, or by naming it in a cell.
data References { brands: Set<Text>, cells: List<Wording> }

pub fn Party.new(account: Account) -> Party {
  claim identical(result.clues, Clues(account))
  claim has_brands_of(result.supports, wording.tokens_of(account.name))
  claim has_brands_of(result.needs.brands, wording.tokens_of(account.name))
  claim has_brands_of(result.needs.brands, wording.tokens_of(account.via))
  claim has_brands_of(result.needs.brands, wording.tokens_of(account.billed_as))
  claim has_brands_of(result.billers.brands, wording.tokens_of(account.via))
  claim result.clues.names.first() == wording.tokens_of(account.name.cut('(').0)
  claim result.needs.cells.has(Wording(account.via))
    and result.billers.cells.has(Wording(account.via))
  claim result.needs.cells.has(Wording(account.billed_as))
  claim if account.name.cut('(').1 is some(note) { result.needs.cells.has(Wording(note)) }

  note = account.name.cut('(').1 else ""
  biller = biller_in(account.billed_as)
  supports = linked_brands(account.name).union(service_brands(account.billed_as))
  Party {
    clues: Clues(account),
    supports,
    note: wording.tokens_of(note),
    needs: References {
      brands: supports.union(linked_brands(account.via)).union(linked_brands(account.billed_as)),
      cells: [Wording(account.via), Wording(account.billed_as), Wording(note)],
    },
    billers: References {
      brands: linked_brands(account.via).union(linked_brands(biller)),
      cells: [Wording(account.via), Wording(biller)],
    },
    providers: [Wording(account.via.cut('(').0), Wording(account.billed_as.cut('(').0)],
  }
}

// True if closing this account could close the other too, or stop the charges that pay for it.
pub fn Party.is_needed_by(self, other: Party, its_charges: Sighting) -> Bool {
  @is_needed_in_row(other)
    or its_charges.wordings.any(charge => @is_needed_in_charge(other, charge))
}

fn Party.is_needed_in_row(self, other: Party) -> Bool {
  @is_among(other.needs) or @is_provider_of(other)
}

// True if one of the other account's charges goes to this account, or through it.
fn Party.is_needed_in_charge(self, other: Party, charge: Wording) -> Bool {
  merchant = charge.merchant()
  if @supports.has(merchant) { return true }
  if Storefront.all.any(each => @supports.has(each.name) and charge.involves(each)) { return true }

  // AMAZON *CALM names both, but Calm is only a service that Amazon bills for.
  @clues.names.any(name => charge.spells(name))
    and not (other.clues.own_brands.has(merchant) and other.is_storefront_for(self))
}

// True if the other account's row or its charges show that this one bills or pays for it.
pub fn Party.is_payer_of(self, other: Party, its_charges: Sighting) -> Bool {
  @is_payer_in_row(other) or its_charges.wordings.any(charge => @is_payer_in_charge(other, charge))
}

fn Party.is_payer_in_row(self, other: Party) -> Bool {
  @is_among(other.billers)
    or (other.billers.cells.any(cell => cell.spells(@note)) and @is_provider_of(other))
}

fn Party.is_payer_in_charge(self, other: Party, charge: Wording) -> Bool {
  @is_needed_in_charge(other, charge)
    and (@is_named_before(other, charge) or not @is_service_of(other, charge))
}

// True if a description has the two names in a biller's order, as KLARNA*XBOX and KLARNA XBOX do.
// Without an asterisk, a storefront that comes second is still the biller, as in HULU PAYPAL.
pub fn Party.is_named_before(self, other: Party, charge: Wording) -> Bool {
  @any_names(
    other,
    (first, second) => charge.bills(first, second)
      or (charge.mentions(first + second) and not is_known_storefront(second)),
  )
}

// True if a description shows that this account bills the other, by an asterisk or as a known
// storefront. The order of the names alone, as in KLARNA XBOX, isn't enough.
pub fn Party.is_surely_biller_of(self, other: Party, charge: Wording) -> Bool {
  @any_names(
    other,
    (biller, service) => charge.bills(biller, service)
      or (is_known_storefront(biller) and charge.spells(biller) and charge.mentions(service)),
  )
}

pub fn Party.is_namesake(self, other: Party) -> Bool { @name().first() == other.name().first() }

// A service that's "billed as" Apple isn't what another row means by Apple.
pub fn Party.is_called(self, cell: Wording) -> Bool {
  cell.spells(@name())
    or @clues.names.any(name => cell.spells(name) and not is_known_storefront(name))
}

fn Party.name(self) -> [Text] { @clues.names[0] }

fn Party.is_among(self, references: References) -> Bool {
  claim every cell in references.cells {
    if @clues.names.first() is some(name) and cell.spells(name) returns true { result }
  }

  @supports.has_any(references.brands) or references.cells.any(cell => @is_called(cell))
}

// Another row may mean Broadband (BT) by BT.
fn Party.is_provider_of(self, other: Party) -> Bool {
  other.providers.any(provider => provider.spells(@note))
}

fn Party.is_storefront_for(self, service: Party) -> Bool {
  @name() == service.clues.via or is_known_storefront(@name())
}

// A lone KLARNA*HULU is among Klarna's charges as well as Hulu's, but Hulu doesn't pay for Klarna.
fn Party.is_service_of(self, biller: Party, charge: Wording) -> Bool {
  if is_known_storefront(@name()) and charge.spells(@name()) { return false }
  (not @clues.via.is_empty() and @clues.via == biller.name())
    or biller.any_names(self, (first, second) => charge.bills(first, second))
    or Storefront.all.any(
      each => @supports.has(each.name) and biller.bills_service_of(each, charge)
    )
}

// True of Klarna and Google in KLARNA*YOUTUBE, which has Google's service but not its storefront.
fn Party.bills_service_of(self, maker: Storefront, charge: Wording) -> Bool {
  if charge.spells([maker.name]) { return false }
  maker.brands.words().any(
    word => not is_only_storefront(word) and @clues.names.any(name => charge.bills(name, [word]))
  )
}

// Tries each of this account's names with each of the other's.
fn Party.any_names(self, other: Party, holds: fn([Text], [Text]) -> Bool) -> Bool {
  @clues.names.any(
    own => other.clues.names.any(name => own.size > 0 and name.size > 0 and holds(own, name))
  )
}

// These decide only which accounts wait, so they take a brand from parentheses, as in Photos
// (iCloud), or from two words, as in Pay Pal. `brands_of` doesn't, since it decides whose a series
// is.
fn linked_brands(name: Str) -> Set<Text> {
  claim has_brands_of(result, wording.tokens_of(name))

  var found = brands_of(name)
  tokens = wording.tokens_of(name)
  pairs = List.filled_by(max(tokens.size - 1, 0), at => tokens[at] + tokens[at + 1])
  for storefront in Storefront.all {
    if storefront.is_among(pairs) { found.add(storefront.name) }
  }

  if is_office(name) { found.add(Storefront.microsoft.name) }
  found
}

// Office is Microsoft's, but Post Office and Office Depot aren't.
fn is_office(name: Str) -> Bool {
  wording.tokens_of(name.cut('(').0) == ["office"]
    or wording.tokens_of(name).join("").contains("office365")
}

// Returns the brands of the service in a "billed as", which comes after any asterisk.
fn service_brands(billed_as: Str) -> Set<Text> {
  var found = Set<Text>()
  for part in (billed_as.cut('*').1 else billed_as).split('*') {
    if not is_only_storefront(part) { found.add_all(linked_brands(part)) }
  }

  found
}

// Returns the part of a "billed as" that isn't the service, such as the PAYPAL of PAYPAL *HULU.
fn biller_in(billed_as: Str) -> Str {
  (before, after) = billed_as.cut_last('*')
  if is_only_storefront(after else billed_as) { return billed_as }
  if after is none { "" } else { before }
}

// True of Google, APPLE.COM/BILL and AMZN.COM/BILL, but not of Google One or Microsoft 365.
fn is_only_storefront(text: Str) -> Bool {
  Wording(text).is_anonymous
    or is_known_storefront(wording.tokens_of(text).split_where(token => token == "bill")[0])
}
