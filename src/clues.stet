// Whose a charge is: what a listed account says about how its charges would look, and how well some
// charges fit that.

import ./accounts { Account }
import ./cadence { Cadence }
import ./statement { Entry }
import ./wording { Storefront, Wording, brands_of, has_brand, is_known_storefront }

// A series, or a single entry, that might belong to an account.
pub type Sighting { entries: List<Entry>, cadence: Cadence?, pub readonly wordings: List<Wording> }

pub fn Sighting.new(entries: [Entry], cadence: Cadence?) -> Sighting {
  claim result.entries == entries
  claim every entry in entries {
    if Wording(entry.description) returns described { result.wordings.has(described) }
  }

  descriptions = Set.of(entries.map(entry => entry.description))
  Sighting { entries, cadence, wordings: descriptions.map(description => Wording(description)) }
}

fn Sighting.mentions(self, name: [Text]) -> Bool { @wordings.any(each => each.mentions(name)) }

pub type Clues {
  pub readonly account: Account,
  // The words of its name, and then those of its `billed as`, unless that's only a storefront.
  pub readonly names: List<List<Text>>,
  pub readonly via: List<Text>,
  pub readonly own_brands: Set<Text>,
  via_brands: Set<Text>,
}

pub fn Clues.new(account: Account) -> Clues {
  claim every brand in result.own_brands {
    has_brand(wording.tokens_of(account.name.cut('(').0), brand)
  }

  claim result.names.has(wording.tokens_of(account.name.cut('(').0))
  claim Wording(account.billed_as).is_anonymous
    or result.names.has(wording.tokens_of(account.billed_as))

  // People copy APPLE.COM/BILL into "billed as", though it only says which storefront bills it.
  is_storefront = Wording(account.billed_as).is_anonymous
  via = if is_storefront { account.billed_as } else { account.via }
  name = account.name.cut('(').0
  var names: List<List<Text>> = [wording.tokens_of(name)]
  if not is_storefront { names.push(wording.tokens_of(account.billed_as)) }
  Clues {
    account,
    names,
    via: wording.tokens_of(via),
    own_brands: brands_of(name),
    via_brands: brands_of(via),
  }
}

// A longer name is a stronger fit, and then more agreement with the account's other columns.
// A fit that isn't conclusive is only suggested to the executor.
pub data Fit {
  strength: (Int, Int),
  is_conclusive: Bool,
  // The account and the series are quarterly, and the account recognizes each of its charges.
  is_quarterly: Bool,
}

pub fn Fit.is_by_name(self) -> Bool { @strength.0 > 0 }

// A lower rank is settled sooner. A quarterly series rests on the executor's word, so none of the
// account's other series may put it in doubt.
pub fn Fit.rank(self) -> (Bool, Int, Int) { (not @is_quarterly, -@strength.0, -@strength.1) }

// One of the charges has the account's price, or its `paid on` date.
pub spec fn bears_out(charges: [Entry], account: Account) -> Bool {
  any charge in charges {
    charge.amount == account.price or charge.date == account.paid_on
  }
}

// `known` has the whole list, and `sightings` has every series.
pub fn Clues.fit(self, seen: Sighting, known: [Clues], sightings: [Sighting]) -> Fit? {
  claim if result?.is_conclusive == true
      and @account.ends is not none
      and @account.price is not none {
    bears_out(seen.entries, @account)
      or any each in sightings { bears_out(each.entries, @account) and @is_named_in(each) }
  }

  (has_date, has_price) = (@has_date_in(seen), @has_price_in(seen))
  is_other_cadence =
    @account.cadence is some(listed) and seen.cadence is some(found) and listed != found
  is_quarterly = @account.cadence == :quarterly
    and seen.cadence == :quarterly
    and seen.entries.all(entry => @recognizes(Sighting([entry], none)))

  // Nearly everything is monthly, so a cadence can only count against a fit.
  agreement = 4 * vote(has_date) + 2 * vote(has_price) - if is_other_cadence { 1 } else { 0 }
  if @longest_name_in(seen, known) is some(size) {
    // A series may run on into another service's, and then its parts share only their merchant.
    // A quarterly one's needn't share even that, so there a name in any part counts in full.
    if not is_quarterly and @other_service_in(seen) is some(other) {
      letters = if seen.cadence == :quarterly { size } else { min(size, other.merchant().size) }
      return Fit { strength: (letters, agreement), is_conclusive: false, is_quarterly }
    }

    return Fit {
      strength: (size, agreement),
      is_conclusive: @is_name_enough(sightings),
      is_quarterly,
    }
  }

  is_contradicted = has_date == false or has_price == false or is_other_cadence
  is_confirmed = agreement > 0 and not is_contradicted
  route = try seen.wordings
    .filter_map(each => @route(each, is_confirmed or is_quarterly))
    .min_by(each => Int(each))

  // A refund would rest on this fit, so it has to be of something that ran before the cancellation.
  is_safe = if @account.ends is some(end) {
    is_confirmed and seen.entries.any(entry => entry.date <= end)
  } else {
    true
  }

  Fit {
    strength: (0, agreement),
    is_conclusive: (is_quarterly and @account.ends is none)
      or (not is_contradicted
        and (has_date == true or (route == :hidden_by_storefront and is_safe))),
    is_quarterly,
  }
}

fn Clues.has_date_in(self, seen: Sighting) -> Bool? {
  @account.paid_on.map(date => seen.entries.any(entry => entry.date == date))
}

fn Clues.has_price_in(self, seen: Sighting) -> Bool? {
  @account.price.map(price => seen.entries.any(entry => entry.amount == price))
}

// A name may be part of another merchant's, as Max is of MAX FITNESS CLUB. So before a refund rests
// on it, any price has to be borne out.
fn Clues.is_name_enough(self, sightings: [Sighting]) -> Bool {
  if @account.ends is none or @account.price is none { return true }
  sightings.any(
    seen => (@has_price_in(seen) == true or @has_date_in(seen) == true) and @is_named_in(seen)
  )
}

// True if a charge that's in no series names the account, or is from its storefront and agrees with
// its row.
pub fn Clues.recognizes(self, seen: Sighting) -> Bool {
  @is_named_in(seen)
    or (seen.entries.any(entry => @agrees_with(entry))
      and seen.wordings.any(each => @route(each, is_confirmed: true) == :hidden_by_storefront))
}

// True if a charge's merchant is the first word of the account's name, and it names no listed
// account except its biller.
pub fn Clues.is_abridged_in(self, seen: Sighting, known: [Clues]) -> Bool {
  word = @names[0].first() else return false
  seen.wordings.any(
    charge => charge.is_from(word) and known.all(each => each.is_at_most_biller(charge, word, @via))
  )
}

// True unless the charge names this account as something other than the merchant's biller. Its own
// brand after its asterisk is only the maker's address, as in UBER ONE*UBER.COM.
fn Clues.is_at_most_biller(self, charge: Wording, merchant: Text, via: [Text]) -> Bool {
  @names.all(
    name => not charge.mentions(name)
      or is_known_storefront(name)
      or name == via
      or (charge.bills(name, [merchant]) and not @own_brands.has(merchant))
  )
}

pub fn Clues.agrees_with(self, entry: Entry) -> Bool {
  if @account.price is some(price) { entry.amount == price } else { entry.date == @account.paid_on }
}

fn vote(agrees: Bool?) -> Int {
  match agrees {
    some(true) => 1
    some(false) => -1
    none => 0
  }
}

// A name this short may be the start of a reference, as in NORTON *AP1234567.
const weakest_name_size = 2

// Counts the letters of the account's longest name in a sighting. A biller's name counts for no
// more than a reference, so that it loses to the services that it bills.
fn Clues.longest_name_in(self, seen: Sighting, known: [Clues]) -> Int? {
  @names
    .filter(name => seen.mentions(name))
    .map(name => if is_known_storefront(name) or known.any(each => each.is_billed_by(name, seen)) {
      weakest_name_size
    } else {
      name.sum(word => word.size)
    })
    .max()
}

// Returns the accounts that have the longest name in a description.
pub fn best_named(description: Str, known: [Clues]) -> List<Size> {
  seen = Sighting { entries: [], cadence: none, wordings: [Wording(description)] }
  var best = List<Size>(), longest = 0
  for at, each in known {
    size = each.longest_name_in(seen, known) else continue
    if size > longest {
      best.clear()
      longest = size
    }

    if size == longest { best.push(at) }
  }

  best
}

// True if this account's name follows the biller's, which is its `via` or is before an asterisk.
fn Clues.is_billed_by(self, biller: [Text], seen: Sighting) -> Bool {
  for name in @names {
    if name.sum(word => word.size) <= weakest_name_size { continue }

    // What follows may only be the maker's address, as in UBER ONE*UBER.COM or AUDIBLE*AMZN.COM.
    if biller.has(name[0]) or is_known_storefront(name) { continue }
    if @via == biller and seen.mentions(biller + name) { return true }
    if seen.wordings.any(each => each.bills(biller, name)) { return true }
  }

  false
}

// Finds a description that's at odds with all of those that name the account.
fn Clues.other_service_in(self, seen: Sighting) -> Wording? {
  naming = seen.wordings.filter(each => @names.any(name => each.mentions(name)))
  seen.wordings.first_where(each => not naming.any(own => own.could_be(each)))
}

// The ways that a charge could be an account's without naming it, from the likeliest.
type Route = hidden_by_storefront | under_another_name

// iCloud is presumably billed by Apple, but then so is a free Apple ID. So a storefront that's only
// implied needs a price or a date to confirm it.
fn Clues.route(self, seen: Wording, is_confirmed: Bool) -> Route? {
  if seen.storefront is some(storefront) {
    is_route =
      @via_brands.has(storefront.name) or (is_confirmed and @own_brands.has(storefront.name))
    if is_route and seen.is_anonymous { return :hidden_by_storefront }
    if is_route and is_confirmed { return :under_another_name }
  } else if seen.mentions(@via) {
    // AMAZON PRIME is Amazon's own service, and not one that it bills for.
    is_known = Storefront.all.any(storefront => @via_brands.has(storefront.name))
    return if is_known { :under_another_name } else { :hidden_by_storefront }
  }

  if @own_brands.has(seen.merchant()) { :under_another_name } else { none }
}

pub fn Clues.is_named_in(self, seen: Sighting) -> Bool { @names.any(name => seen.mentions(name)) }
