// What a listed account says about how its charges would look, and how well some charges fit that.
part proofs/clues

import ./accounts { Account }
import ./cadence { Cadence }
import ./statement { Entry }
import ./wording { Storefront, Wording }

// A series, or a single entry, that might belong to an account.
pub type Sighting { entries: List<Entry>, cadence: Cadence?, pub readonly wordings: List<Wording> }

pub fn Sighting.new(entries: [Entry], cadence: Cadence?) -> Sighting {
  claim result.entries == entries
  claim every entry in entries {
    if Wording(entry.description) returns described { result.wordings.has(described) }
  }

  descriptions = Set.of(entries.map(entry => entry.description))
  Sighting { entries, cadence, wordings: descriptions.map(description => Wording(description)) }
}

pub type Clues {
  pub readonly account: Account,
  names: List<List<Text>>,
  via: List<Text>,
  own_brands: Set<Text>,
  via_brands: Set<Text>,
  // The brands whose services closing this account could stop, and those that it needs itself.
  supports: Set<Text>,
  relies_on: Set<Text>,
  // What's in its name's parentheses.
  note: List<Text>,
  // The cells that may name an account that it needs, and the same without any parentheses.
  remarks: List<Wording>,
  providers: List<Wording>,
  // What its row says of who bills it, and their brands.
  billers: List<Wording>,
  biller_brands: Set<Text>,
}

pub fn Clues.new(account: Account) -> Clues {
  claim has_brands_of(result.supports, wording.tokens_of(account.name))
  claim has_brands_of(result.relies_on, wording.tokens_of(account.name))
  claim has_brands_of(result.relies_on, wording.tokens_of(account.via))
  claim has_brands_of(result.relies_on, wording.tokens_of(account.billed_as))
  claim has_brands_of(result.biller_brands, wording.tokens_of(account.via))
  claim every brand in result.own_brands {
    has_brand(wording.tokens_of(account.name.cut('(').0), brand)
  }

  claim result.names.has(wording.tokens_of(account.name.cut('(').0))
  claim Wording(account.billed_as).is_anonymous
    or result.names.has(wording.tokens_of(account.billed_as))

  // People copy APPLE.COM/BILL into "billed as", though it only says which storefront bills it.
  is_storefront = Wording(account.billed_as).is_anonymous
  via = if is_storefront { account.billed_as } else { account.via }
  (name, note) = account.name.cut('(')
  var names: List<List<Text>> = [wording.tokens_of(name)]
  if not is_storefront { names.push(wording.tokens_of(account.billed_as)) }
  biller = biller_in(account.billed_as)
  supports = linked_brands(account.name).union(service_brands(account.billed_as))
  Clues {
    account,
    names,
    via: wording.tokens_of(via),
    own_brands: brands(name),
    via_brands: brands(via),
    supports,
    relies_on: supports.union(linked_brands(account.via)).union(linked_brands(account.billed_as)),
    note: wording.tokens_of(note else ""),
    remarks: [Wording(account.via), Wording(account.billed_as), Wording(note else "")],
    providers: [Wording(account.via.cut('(').0), Wording(account.billed_as.cut('(').0)],
    billers: [Wording(account.via), Wording(biller)],
    biller_brands: linked_brands(account.via).union(linked_brands(biller)),
  }
}

// Returns the brands of the service in a "billed as", which comes after any asterisk.
fn service_brands(billed_as: Str) -> Set<Text> {
  var found = Set<Text>()
  for part in (billed_as.cut('*').1 else billed_as).split('*') {
    if not is_only_storefront(part) { found.add_all(linked_brands(part)) }
  }

  found
}

// Returns the part of a "billed as" that isn't the service, such as the PAYPAL of PAYPAL *HULU.
fn biller_in(billed_as: Str) -> Str {
  (before, after) = billed_as.cut_last('*')
  if is_only_storefront(after else billed_as) { return billed_as }
  if after is none { "" } else { before }
}

// True of Google, APPLE.COM/BILL and AMZN.COM/BILL, but not of Google One or Microsoft 365.
fn is_only_storefront(text: Str) -> Bool {
  Wording(text).is_anonymous
    or is_known_storefront(wording.tokens_of(text).split_where(token => token == "bill")[0])
}

// Returns a name's first word, and the storefront behind any brand in it.
fn brands(name: Str) -> Set<Text> {
  claim every brand: Text {
    result.has(brand) == has_brand(wording.tokens_of(name), brand)
  }

  tokens = wording.tokens_of(name)
  var found = Set.of(tokens.first_items(1))
  for storefront in Storefront.all {
    if storefront.is_among(tokens) { found.add(storefront.name) }
  }

  found
}

// These decide only which accounts wait, so they take a brand from parentheses, as in Photos
// (iCloud), or from two words, as in Pay Pal. `brands` doesn't, since it decides whose a series is.
fn linked_brands(name: Str) -> Set<Text> {
  claim has_brands_of(result, wording.tokens_of(name))

  var found = brands(name)
  tokens = wording.tokens_of(name)
  pairs = List.filled_by(max(tokens.size - 1, 0), at => tokens[at] + tokens[at + 1])
  for storefront in Storefront.all {
    if storefront.is_among(pairs) { found.add(storefront.name) }
  }

  if is_office(name) { found.add(Storefront.microsoft.name) }
  found
}

// Office is Microsoft's, but Post Office and Office Depot aren't.
fn is_office(name: Str) -> Bool {
  wording.tokens_of(name.cut('(').0) == ["office"]
    or wording.tokens_of(name).join("").contains("office365")
}

// A longer name is a stronger fit, and then more agreement with the account's other columns.
// A fit that isn't conclusive is only suggested to the executor.
pub data Fit {
  strength: (Int, Int),
  is_conclusive: Bool,
  // The account and the series are quarterly, and the account recognizes each of its charges.
  is_quarterly: Bool,
}

pub fn Fit.is_by_name(self) -> Bool { @strength.0 > 0 }

// A lower rank is settled sooner. A quarterly series rests on the executor's word, so none of the
// account's other series may put it in doubt.
pub fn Fit.rank(self) -> (Bool, Int, Int) { (not @is_quarterly, -@strength.0, -@strength.1) }

// One of the charges has the account's price, or its `paid on` date.
pub spec fn bears_out(charges: [Entry], account: Account) -> Bool {
  any charge in charges {
    charge.amount == account.price or charge.date == account.paid_on
  }
}

// `known` has the whole list, and `sightings` has every series.
pub fn Clues.fit(self, seen: Sighting, known: [Clues], sightings: [Sighting]) -> Fit? {
  claim if result?.is_conclusive == true
      and @account.ends is not none
      and @account.price is not none {
    bears_out(seen.entries, @account)
      or any each in sightings { bears_out(each.entries, @account) and @is_named_in(each) }
  }

  (has_date, has_price) = (@has_date_in(seen), @has_price_in(seen))
  is_other_cadence =
    @account.cadence is some(listed) and seen.cadence is some(found) and listed != found
  is_quarterly = @account.cadence == :quarterly
    and seen.cadence == :quarterly
    and seen.entries.all(entry => @recognizes(Sighting([entry], none)))

  // Nearly everything is monthly, so a cadence can only count against a fit.
  agreement = 4 * vote(has_date) + 2 * vote(has_price) - if is_other_cadence { 1 } else { 0 }
  if @longest_name_in(seen, known) is some(size) {
    // A series may run on into another service's, and then its parts share only their merchant.
    // A quarterly one's needn't share even that, so there a name in any part counts in full.
    if not is_quarterly and @other_service_in(seen) is some(other) {
      letters = if seen.cadence == :quarterly { size } else { min(size, other.merchant().size) }
      return Fit { strength: (letters, agreement), is_conclusive: false, is_quarterly }
    }

    return Fit {
      strength: (size, agreement),
      is_conclusive: @is_name_enough(sightings),
      is_quarterly,
    }
  }

  is_contradicted = has_date == false or has_price == false or is_other_cadence
  is_confirmed = agreement > 0 and not is_contradicted
  route = try seen.wordings
    .filter_map(each => @route(each, is_confirmed or is_quarterly))
    .min_by(each => Int(each))

  // A refund would rest on this fit, so it has to be of something that ran before the cancellation.
  is_safe = if @account.ends is some(end) {
    is_confirmed and seen.entries.any(entry => entry.date <= end)
  } else {
    true
  }

  Fit {
    strength: (0, agreement),
    is_conclusive: (is_quarterly and @account.ends is none)
      or (not is_contradicted
        and (has_date == true or (route == :hidden_by_storefront and is_safe))),
    is_quarterly,
  }
}

fn Clues.has_date_in(self, seen: Sighting) -> Bool? {
  @account.paid_on.map(date => seen.entries.any(entry => entry.date == date))
}

fn Clues.has_price_in(self, seen: Sighting) -> Bool? {
  @account.price.map(price => seen.entries.any(entry => entry.amount == price))
}

// A name may be part of another merchant's, as Max is of MAX FITNESS CLUB. So before a refund rests
// on it, any price has to be borne out.
fn Clues.is_name_enough(self, sightings: [Sighting]) -> Bool {
  if @account.ends is none or @account.price is none { return true }
  sightings.any(
    seen => (@has_price_in(seen) == true or @has_date_in(seen) == true) and @is_named_in(seen)
  )
}

// True if a charge that's in no series names the account, or is from its storefront and agrees with
// its row.
pub fn Clues.recognizes(self, seen: Sighting) -> Bool {
  @is_named_in(seen)
    or (seen.entries.any(entry => @agrees_with(entry))
      and seen.wordings.any(each => @route(each, is_confirmed: true) == :hidden_by_storefront))
}

// True if a charge's merchant is the first word of the account's name, and it names no listed
// account except its biller.
pub fn Clues.is_abridged_in(self, seen: Sighting, known: [Clues]) -> Bool {
  word = @names[0].first() else return false
  seen.wordings.any(
    charge => charge.is_from(word) and known.all(each => each.is_at_most_biller(charge, word, @via))
  )
}

// True unless the charge names this account as something other than the merchant's biller. Its own
// brand after its asterisk is only the maker's address, as in UBER ONE*UBER.COM.
fn Clues.is_at_most_biller(self, charge: Wording, merchant: Text, via: [Text]) -> Bool {
  @names.all(
    name => not charge.mentions(name)
      or is_known_storefront(name)
      or name == via
      or (charge.bills(name, [merchant]) and not @own_brands.has(merchant))
  )
}

pub fn Clues.agrees_with(self, entry: Entry) -> Bool {
  if @account.price is some(price) { entry.amount == price } else { entry.date == @account.paid_on }
}

fn vote(agrees: Bool?) -> Int {
  match agrees {
    some(true) => 1
    some(false) => -1
    none => 0
  }
}

// A name this short may be the start of a reference, as in NORTON *AP1234567.
const weakest_name_size = 2

// Counts the letters of the account's longest name in a sighting. A biller's name counts for no
// more than a reference, so that it loses to the services that it bills.
fn Clues.longest_name_in(self, seen: Sighting, known: [Clues]) -> Int? {
  @names
    .filter(name => seen.mentions(name))
    .map(name => if is_known_storefront(name) or known.any(each => each.is_billed_by(name, seen)) {
      weakest_name_size
    } else {
      name.sum(word => word.size)
    })
    .max()
}

// Returns the accounts that have the longest name in a description.
pub fn best_named(description: Str, known: [Clues]) -> List<Size> {
  seen = Sighting { entries: [], cadence: none, wordings: [Wording(description)] }
  var best = List<Size>(), longest = 0
  for at, each in known {
    size = each.longest_name_in(seen, known) else continue
    if size > longest {
      best.clear()
      longest = size
    }

    if size == longest { best.push(at) }
  }

  best
}

// True if this account's name follows the biller's, which is its `via` or is before an asterisk.
fn Clues.is_billed_by(self, biller: [Text], seen: Sighting) -> Bool {
  for name in @names {
    if name.sum(word => word.size) <= weakest_name_size { continue }

    // What follows may only be the maker's address, as in UBER ONE*UBER.COM or AUDIBLE*AMZN.COM.
    if biller.has(name[0]) or is_known_storefront(name) { continue }
    if @via == biller and seen.mentions(biller + name) { return true }
    if seen.wordings.any(each => each.bills(biller, name)) { return true }
  }

  false
}

fn Sighting.mentions(self, name: [Text]) -> Bool { @wordings.any(each => each.mentions(name)) }

fn is_known_storefront(name: [Text]) -> Bool { Storefront.from_name(name.join("")) is not none }

// Finds a description that's at odds with all of those that name the account.
fn Clues.other_service_in(self, seen: Sighting) -> Wording? {
  naming = seen.wordings.filter(each => @names.any(name => each.mentions(name)))
  seen.wordings.first_where(each => not naming.any(own => own.could_be(each)))
}

// The ways that a charge could be an account's without naming it, from the likeliest.
type Route = hidden_by_storefront | under_another_name

// iCloud is presumably billed by Apple, but then so is a free Apple ID. So a storefront that's only
// implied needs a price or a date to confirm it.
fn Clues.route(self, seen: Wording, is_confirmed: Bool) -> Route? {
  if seen.storefront is some(storefront) {
    is_route =
      @via_brands.has(storefront.name) or (is_confirmed and @own_brands.has(storefront.name))
    if is_route and seen.is_anonymous { return :hidden_by_storefront }
    if is_route and is_confirmed { return :under_another_name }
  } else if seen.mentions(@via) {
    // AMAZON PRIME is Amazon's own service, and not one that it bills for.
    is_known = Storefront.all.any(storefront => @via_brands.has(storefront.name))
    return if is_known { :under_another_name } else { :hidden_by_storefront }
  }

  if @own_brands.has(seen.merchant()) { :under_another_name } else { none }
}

pub fn Clues.is_named_in(self, seen: Sighting) -> Bool { @names.any(name => seen.mentions(name)) }

pub fn Clues.is_namesake(self, other: Clues) -> Bool { @names[0].first() == other.names[0].first() }

// Returns the accounts that this one is billed through, by following `via` from row to row.
pub fn billing_chain(known: [Clues], account: Size) -> List<Size> {
  var chain: List<Size> = [account], done = 0
  while done < chain.size {
    via = Wording(known[chain[done]].account.via)
    for at, each in known {
      if each.is_called(via) and not chain.has(at) { chain.push(at) }
    }

    done += 1
  }

  chain[1..]
}

// True if closing this account could close the other too, or stop the charges that pay for it.
pub fn Clues.underlies(self, other: Clues, its_charges: Sighting) -> Bool {
  @is_linked(other) or its_charges.wordings.any(charge => @helps_pay(other, charge))
}

// True if the other account's row or its charges show that this one bills or pays for it. Unlike in
// `underlies`, a brand in both of their names isn't enough.
pub fn Clues.pays_for(self, other: Clues, its_charges: Sighting) -> Bool {
  @is_biller_of(other) or its_charges.wordings.any(charge => @is_payer_in(other, charge))
}

fn Clues.is_biller_of(self, other: Clues) -> Bool {
  @supports.has_any(other.biller_brands)
    or other.billers.any(biller => @is_called(biller))
    or (other.billers.any(biller => biller.spells(@note)) and @is_provider_of(other))
}

fn Clues.is_payer_in(self, other: Clues, charge: Wording) -> Bool {
  @helps_pay(other, charge) and (@precedes(other, charge) or not @is_service_of(other, charge))
}

// A lone KLARNA*HULU is among Klarna's charges as well as Hulu's, but Hulu doesn't pay for Klarna.
fn Clues.is_service_of(self, biller: Clues, charge: Wording) -> Bool {
  if is_known_storefront(@names[0]) and charge.spells(@names[0]) { return false }
  (not @via.is_empty() and @via == biller.names[0])
    or biller.any_names(self, (first, second) => charge.bills(first, second))
    or Storefront.all.any(
      each => @supports.has(each.name) and biller.bills_service_of(each, charge)
    )
}

// True of Klarna and Google in KLARNA*YOUTUBE, which has Google's service but not its storefront.
fn Clues.bills_service_of(self, maker: Storefront, charge: Wording) -> Bool {
  if charge.spells([maker.name]) { return false }
  maker.brands.words()
    .any(word => not is_only_storefront(word) and @names.any(name => charge.bills(name, [word])))
}

// True if a description has this account as the other's biller. Without an asterisk, a storefront
// that comes second is still the biller, as in HULU PAYPAL.
pub fn Clues.precedes(self, other: Clues, charge: Wording) -> Bool {
  @any_names(
    other,
    (first, second) => charge.bills(first, second)
      or (charge.mentions(first + second) and not is_known_storefront(second)),
  )
}

// Unlike `precedes`, this needs an asterisk or a known storefront, and not just two names.
pub fn Clues.plainly_bills(self, other: Clues, charge: Wording) -> Bool {
  @any_names(
    other,
    (biller, service) => charge.bills(biller, service)
      or (is_known_storefront(biller) and charge.spells(biller) and charge.mentions(service)),
  )
}

// Tries each of this account's names with each of the other's.
fn Clues.any_names(self, other: Clues, holds: fn([Text], [Text]) -> Bool) -> Bool {
  @names.any(own => other.names.any(name => own.size > 0 and name.size > 0 and holds(own, name)))
}

// True if the list alone shows that the holder of some files may depend on this account.
pub fn is_linked(account: Account, holder: Account) -> Bool {
  spec name = wording.tokens_of(account.name)
  claim if shares_brand(name, wording.tokens_of(holder.name)) { result }
  claim if shares_brand(name, wording.tokens_of(holder.via)) { result }
  claim if shares_brand(name, wording.tokens_of(holder.billed_as)) { result }

  spec bare_name = wording.tokens_of(account.name.cut('(').0)
  claim if Wording(holder.via).spells(bare_name) { result }
  claim if Wording(holder.billed_as).spells(bare_name) { result }
  claim if holder.name.cut('(').1 is some(note) and Wording(note).spells(bare_name) { result }

  (known, other) = (Clues(account), Clues(holder))
  proof {
    // The same reason serves for each of the three cells.    brand_is_common(known.supports, name,
    // other.relies_on, wording.tokens_of(holder.name))
    brand_is_common(known.supports, name, other.relies_on, wording.tokens_of(holder.via))
    brand_is_common(known.supports, name, other.relies_on, wording.tokens_of(holder.billed_as))
  }

  known.is_linked(other)
}

// The names begin with the same word, or have words of one storefront.
pub spec fn shares_brand(a: [Text], b: [Text]) -> Bool {
  (a.first() is some(word) and b.first() == word) or shares_storefront(a, b)
}

pub spec fn shares_storefront(a: [Text], b: [Text]) -> Bool {
  any storefront: Storefront { storefront.is_among(a) and storefront.is_among(b) }
}

// True if one of the holder's charges shows that it may depend on this account.
pub fn helps_pay(account: Account, holder: Account, charge: Entry) -> Bool {
  spec name = wording.tokens_of(account.name)
  spec described = Wording(charge.description)
  claim if name.first() == described.merchant() { result }
  claim if shares_storefront(name, wording.tokens_of(charge.description)) { result }

  // Any other name in the description counts too, unless the holder may be what bills for it.
  claim if described.spells(wording.tokens_of(account.name.cut('(').0))
      or (described.spells(wording.tokens_of(account.billed_as))
        and not Wording(account.billed_as).is_anonymous) {
    result or has_brand(wording.tokens_of(holder.name.cut('(').0), described.merchant())
  }

  Clues(account).helps_pay(Clues(holder), Wording(charge.description))
}

// True if the other account's row shows that this one bills for it.
pub fn is_biller_of(account: Account, other: Account) -> Bool {
  spec name = wording.tokens_of(account.name)
  claim if shares_brand(name, wording.tokens_of(other.via)) { result }
  claim if Wording(other.via).spells(wording.tokens_of(account.name.cut('(').0)) { result }

  (known, billed) = (Clues(account), Clues(other))
  proof brand_is_common(known.supports, name, billed.biller_brands, wording.tokens_of(other.via))
  known.is_biller_of(billed)
}

// True if one of the other account's charges shows that this one pays for it.
pub fn is_payer_in(account: Account, other: Account, charge: Entry) -> Bool {
  spec name = wording.tokens_of(account.name.cut('(').0)
  spec other_name = wording.tokens_of(other.name.cut('(').0)

  // A named storefront, or a name before the other's asterisk, counts as it does for unsaved files.
  claim if (is_known_storefront(name) and Wording(charge.description).spells(name))
      or (name.size > 0
        and other_name.size > 0
        and Wording(charge.description).bills(name, other_name)) {
    result == helps_pay(account, other, charge)
  }

  Clues(account).is_payer_in(Clues(other), Wording(charge.description))
}

// A name's brands are its first word, and each storefront that it has a word of.
pub spec fn has_brand(name: [Text], brand: Str) -> Bool {
  name.first() == brand
    or any storefront: Storefront { storefront.name == brand and storefront.is_among(name) }
}

fn Clues.is_linked(self, other: Clues) -> Bool {
  @supports.has_any(other.relies_on)
    or other.remarks.any(remark => @is_called(remark))
    or @is_provider_of(other)
}

// Another row may mean Broadband (BT) by BT.
fn Clues.is_provider_of(self, other: Clues) -> Bool {
  other.providers.any(provider => provider.spells(@note))
}

// A service that's "billed as" Apple isn't what another row means by Apple.
fn Clues.is_called(self, remark: Wording) -> Bool {
  remark.spells(@names[0])
    or @names.any(name => remark.spells(name) and not is_known_storefront(name))
}

// True if one of the other account's charges goes to this account, or through it.
fn Clues.helps_pay(self, other: Clues, charge: Wording) -> Bool {
  merchant = charge.merchant()
  if @supports.has(merchant) { return true }
  if Storefront.all.any(each => @supports.has(each.name) and charge.involves(each)) { return true }

  // AMAZON *CALM names both, but Calm is only a service that Amazon bills for.
  @names.any(name => charge.spells(name))
    and not (other.own_brands.has(merchant) and other.is_storefront_for(self))
}

fn Clues.is_storefront_for(self, service: Clues) -> Bool {
  name = @names[0]
  name == service.via or is_known_storefront(name)
}
