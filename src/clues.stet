// Whose a charge is: what a listed account says about how its charges would look, and how well some
// charges fit that.

import ./accounts { Account }
import ./cadence { Cadence }
import ./statement { Entry }
import ./wording { Storefront, Wording, brands_of, has_brand, is_known_storefront }

// A series, or a single entry, that might belong to an account.
pub type Sighting { entries: List<Entry>, cadence: Cadence?, pub readonly wordings: List<Wording> }

pub fn Sighting.new(entries: [Entry], cadence: Cadence?) -> Sighting {
  claim result.entries == entries
  claim every entry in entries {
    if Wording(entry.description) returns described { result.wordings.has(described) }
  }

  descriptions = Set.of(entries.map(entry => entry.description))
  Sighting { entries, cadence, wordings: descriptions.map(description => Wording(description)) }
}

fn Sighting.mentions(self, name: [Text]) -> Bool { @wordings.any(each => each.mentions(name)) }

pub type Clues {
  pub readonly account: Account,
  // The words of its name, and then those of its `billed as`, unless that's only a storefront.
  pub readonly names: List<List<Text>>,
  pub readonly via: List<Text>,
  pub readonly own_brands: Set<Text>,
  via_brands: Set<Text>,
}

pub fn Clues.new(account: Account) -> Clues {
  claim every brand in result.own_brands {
    has_brand(wording.tokens_of(account.name.cut('(').0), brand)
  }

  claim result.names.has(wording.tokens_of(account.name.cut('(').0))
  claim Wording(account.billed_as).is_anonymous
    or result.names.has(wording.tokens_of(account.billed_as))

  // People copy APPLE.COM/BILL into "billed as", though it only says which storefront bills it.
  is_storefront = Wording(account.billed_as).is_anonymous
  via = if is_storefront { account.billed_as } else { account.via }
  name = account.name.cut('(').0
  var names: List<List<Text>> = [wording.tokens_of(name)]
  if not is_storefront { names.push(wording.tokens_of(account.billed_as)) }
  Clues {
    account,
    names,
    via: wording.tokens_of(via),
    own_brands: brands_of(name),
    via_brands: brands_of(via),
  }
}

// A longer name is a stronger fit, and then more agreement with the account's other columns. A
// series that doesn't name the account has no letters.
pub data Strength { letters: Int, agreement: Int }

pub Strength is Ordered

pub data Fit {
  strength: Strength,
  // A fit that isn't conclusive is only suggested to the executor.
  is_conclusive: Bool,
  // The series is the quarterly bill that the account's row describes.
  is_quarterly: Bool = false,
}

pub fn Fit.is_by_name(self) -> Bool { @strength.letters > 0 }

// A lower rank is settled sooner. A quarterly series rests on the executor's word, so none of the
// account's other series may put it in doubt.
pub fn Fit.rank(self) -> (Bool, Int, Int) {
  (not @is_quarterly, -@strength.letters, -@strength.agreement)
}

// One of the charges has the account's price, or its `paid on` date.
pub spec fn bears_out(charges: [Entry], account: Account) -> Bool {
  any charge in charges {
    charge.amount == account.price or charge.date == account.paid_on
  }
}

// `known` has the whole list, and `sightings` has every series.
pub fn Clues.fit(self, seen: Sighting, known: [Clues], sightings: [Sighting]) -> Fit? {
  claim if result?.is_conclusive == true
      and @account.ends is not none
      and @account.price is not none {
    bears_out(seen.entries, @account)
      or any each in sightings { bears_out(each.entries, @account) and @is_named_in(each) }
  }

  agreement = @agreement_with(seen)
  letters = @longest_name_in(seen, known)
  if @is_quarterly_bill(seen) { return @quarterly_fit(seen, letters, agreement, sightings) }
  if letters is some(size) { return @fit_by_name(seen, size, agreement, sightings) }
  @fit_by_route(seen, agreement)
}

fn Clues.fit_by_name(
  self,
  seen: Sighting,
  size: Int,
  agreement: Agreement,
  sightings: [Sighting],
) -> Fit {
  // A series may run on into another service's, and then a name counts only for what its parts
  // share.
  other = @other_service_in(seen)
  letters = if other is some(service) { seen.shared_letters(size, service) } else { size }
  Fit {
    strength: Strength { letters, agreement: agreement.score() },
    is_conclusive: other is none and @is_name_enough(sightings),
  }
}

// The parts of a series share their merchant. A quarterly one's needn't share even that, so there a
// name in any part counts in full.
fn Sighting.shared_letters(self, size: Int, other: Wording) -> Int {
  if @cadence == :quarterly { size } else { min(size, other.merchant().size) }
}

fn Clues.fit_by_route(self, seen: Sighting, agreement: Agreement) -> Fit? {
  route = try seen.wordings
    .filter_map(each => @route(each, agreement.confirms()))
    .min_by(each => Int(each))
  Fit {
    strength: Strength { letters: 0, agreement: agreement.score() },
    is_conclusive: @is_route_enough(route, seen, agreement),
  }
}

fn Clues.is_quarterly_bill(self, seen: Sighting) -> Bool {
  @account.cadence == :quarterly
    and seen.cadence == :quarterly
    and seen.entries.all(entry => @recognizes(Sighting([entry], none)))
}

// The executor's word is enough for a quarterly bill, however its charges are worded. Only a
// cancelled account needs the usual evidence, since a refund would rest on it.
fn Clues.quarterly_fit(
  self,
  seen: Sighting,
  letters: Int?,
  agreement: Agreement,
  sightings: [Sighting],
) -> Fit {
  has_evidence = if letters is none {
    @is_route_enough(:hidden_by_storefront, seen, agreement)
  } else {
    @is_name_enough(sightings)
  }

  Fit {
    strength: Strength { letters: letters else 0, agreement: agreement.score() },
    is_conclusive: @account.ends is none or has_evidence,
    is_quarterly: true,
  }
}

// How a series compares with the account's `paid on`, `price` and `every`. A blank cell counts
// neither way.
data Agreement { has_date: Bool?, has_price: Bool?, is_other_cadence: Bool }

fn Clues.agreement_with(self, seen: Sighting) -> Agreement {
  Agreement {
    has_date: @has_date_in(seen),
    has_price: @has_price_in(seen),
    is_other_cadence: @account.cadence is some(listed)
      and seen.cadence is some(found)
      and listed != found,
  }
}

// Nearly everything is monthly, so a cadence can only count against a fit.
fn Agreement.score(self) -> Int {
  4 * vote(@has_date) + 2 * vote(@has_price) - if @is_other_cadence { 1 } else { 0 }
}

fn vote(agrees: Bool?) -> Int {
  match agrees {
    some(true) => 1
    some(false) => -1
    none => 0
  }
}

fn Agreement.contradicts(self) -> Bool {
  @has_date == false or @has_price == false or @is_other_cadence
}

fn Agreement.confirms(self) -> Bool { @score() > 0 and not @contradicts() }

fn Clues.has_date_in(self, seen: Sighting) -> Bool? {
  @account.paid_on.map(date => seen.entries.any(entry => entry.date == date))
}

fn Clues.has_price_in(self, seen: Sighting) -> Bool? {
  @account.price.map(price => seen.entries.any(entry => entry.amount == price))
}

// A name may be part of another merchant's, as Max is of MAX FITNESS CLUB. So before a refund rests
// on it, any price has to be borne out.
fn Clues.is_name_enough(self, sightings: [Sighting]) -> Bool {
  if @account.ends is none or @account.price is none { return true }
  sightings.any(
    seen => (@has_price_in(seen) == true or @has_date_in(seen) == true) and @is_named_in(seen)
  )
}

// Without a name, a fit needs the `paid on` date, or a storefront that hides its services.
fn Clues.is_route_enough(self, route: Route, seen: Sighting, agreement: Agreement) -> Bool {
  if agreement.contradicts() { return false }
  if agreement.has_date == true { return true }
  if route != :hidden_by_storefront { return false }

  // A refund would rest on this fit, so it has to be of something that ran before the cancellation.
  end = @account.ends else return true
  agreement.confirms() and seen.entries.any(entry => entry.date <= end)
}

// True if a charge that's in no series names the account, or is from its storefront and agrees with
// its row.
pub fn Clues.recognizes(self, seen: Sighting) -> Bool {
  @is_named_in(seen)
    or (seen.entries.any(entry => @agrees_with(entry))
      and seen.wordings.any(each => @route(each, is_confirmed: true) == :hidden_by_storefront))
}

// True if a charge's merchant is the first word of the account's name, and it names no listed
// account except its biller.
pub fn Clues.is_abridged_in(self, seen: Sighting, known: [Clues]) -> Bool {
  word = @names[0].first() else return false
  seen.wordings.any(
    charge => charge.is_from(word) and known.all(each => each.is_at_most_biller(charge, word, @via))
  )
}

// True unless the charge names this account as something other than the merchant's biller. Its own
// brand after its asterisk is only the maker's address, as in UBER ONE*UBER.COM.
fn Clues.is_at_most_biller(self, charge: Wording, merchant: Text, via: [Text]) -> Bool {
  @names.all(
    name => not charge.mentions(name)
      or is_known_storefront(name)
      or name == via
      or (charge.bills(name, [merchant]) and not @own_brands.has(merchant))
  )
}

pub fn Clues.agrees_with(self, entry: Entry) -> Bool {
  if @account.price is some(price) { entry.amount == price } else { entry.date == @account.paid_on }
}

// A name this short may be the start of a reference, as in NORTON *AP1234567.
const weakest_name_size = 2

// Counts the letters of the account's longest name in a sighting. A biller's name counts for no
// more than a reference, so that it loses to the services that it bills.
fn Clues.longest_name_in(self, seen: Sighting, known: [Clues]) -> Int? {
  @names
    .filter(name => seen.mentions(name))
    .map(name => if is_known_storefront(name) or known.any(each => each.is_billed_by(name, seen)) {
      weakest_name_size
    } else {
      name.sum(word => word.size)
    })
    .max()
}

// Returns the accounts that have the longest name in a description.
pub fn best_named(description: Str, known: [Clues]) -> List<Size> {
  seen = Sighting { entries: [], cadence: none, wordings: [Wording(description)] }
  var best = List<Size>(), longest = 0
  for at, each in known {
    size = each.longest_name_in(seen, known) else continue
    if size > longest {
      best.clear()
      longest = size
    }

    if size == longest { best.push(at) }
  }

  best
}

// True if this account's name follows the biller's, which is its `via` or is before an asterisk.
fn Clues.is_billed_by(self, biller: [Text], seen: Sighting) -> Bool {
  for name in @names {
    if name.sum(word => word.size) <= weakest_name_size { continue }

    // What follows may only be the maker's address, as in UBER ONE*UBER.COM or AUDIBLE*AMZN.COM.
    if biller.has(name[0]) or is_known_storefront(name) { continue }
    if @via == biller and seen.mentions(biller + name) { return true }
    if seen.wordings.any(each => each.bills(biller, name)) { return true }
  }

  false
}

// Finds a description that's at odds with all of those that name the account.
fn Clues.other_service_in(self, seen: Sighting) -> Wording? {
  naming = seen.wordings.filter(each => @names.any(name => each.mentions(name)))
  seen.wordings.first_where(each => not naming.any(own => own.could_be(each)))
}

// The ways that a charge could be an account's without naming it, from the likeliest.
type Route = hidden_by_storefront | under_another_name

// iCloud is presumably billed by Apple, but then so is a free Apple ID. So a storefront that's only
// implied needs a price or a date to confirm it.
fn Clues.route(self, seen: Wording, is_confirmed: Bool) -> Route? {
  if seen.storefront is some(storefront) {
    is_route =
      @via_brands.has(storefront.name) or (is_confirmed and @own_brands.has(storefront.name))
    if is_route and seen.is_anonymous { return :hidden_by_storefront }
    if is_route and is_confirmed { return :under_another_name }
  } else if seen.mentions(@via) {
    // AMAZON PRIME is Amazon's own service, and not one that it bills for.
    is_known = Storefront.all.any(storefront => @via_brands.has(storefront.name))
    return if is_known { :under_another_name } else { :hidden_by_storefront }
  }

  if @own_brands.has(seen.merchant()) { :under_another_name } else { none }
}

pub fn Clues.is_named_in(self, seen: Sighting) -> Bool { @names.any(name => seen.mentions(name)) }
