// Finds runs, which are unbroken stretches of one merchant's charges that keep a beat, and tells
// them from the patterns that ordinary shopping makes by chance.
import time
import ./cadence { Cadence }
import ./links { Link }
import ./payment { Payment, PriceChange, price_change }

// The payments are in order of date.
pub data Run { cadence: Cadence, payments: List<Payment> } where payments.size >= 1

pub fn Run.first(self) -> read Payment { @payments[0] }
pub fn Run.last(self) -> read Payment { @payments[@payments.size - 1] }

pub fn Run.bound_to(self) -> Size? {
  @payments.first_where(each => each.bound_to is not none)?.bound_to
}

// Each pass searches among the charges that have these things in common. Whole wordings go first,
// so that a bill whose amount wanders isn't cut up by the amounts that happen to repeat.
table Pass          | same_words: Bool | same_price: Bool {
  wording           | true             | false
  wording_and_price | true             | true
  price             | false            | true
  merchant          | false            | false
}

// Takes the runs of these cadences out of one merchant's payments, which are in order of date.
pub fn extract(edit unplaced: List<Payment>, cadences: [Cadence]) -> List<Run> {
  var found = List<Run>()
  for pass in Pass.all {
    for _, group in unplaced.group_by(each => pass.key(each)) {
      found.append(runs_in(group, cadences, pass))
    }

    remove(edit unplaced, found)
  }

  found
}

pub fn remove(edit unplaced: List<Payment>, runs: [Run]) {
  taken = positions(runs)
  unplaced.retain(each => not taken.has(each.position))
}

pub fn positions(runs: [Run]) -> Set<Size> {
  Set.of(runs.flat_map(run => run.payments.map(each => each.position)))
}

fn Pass.key(self, each: Payment) -> (Text, Int) {
  words = if @same_words { each.wording.words.join(" ") } else { "" }
  (words, if @same_price { each.amount.units } else { 0 })
}

// Every fourth weekly charge looks monthly, and four monthly ones can look weekly, so the cadence
// that explains the group's dates best chooses first. What it explains but can't accept yet is kept
// for a later pass.
fn runs_in(take group: List<Payment>, cadences: [Cadence], pass: Pass) -> List<Run> {
  var found = List<Run>(), explained = Set<Size>()
  for cadence in cadences.sorted_by(each => -total_evidence(group, each)) {
    proposed = propose(group, cadence)
    regular = proposed.filter(run => run.is_regular() and not run.is_mostly_in(explained))
    accepted =
      regular.filter(run => run.stands_out(group, pass, has_strays: regular.size < proposed.size))
    explained.add_all(positions(regular))
    remove(edit group, accepted)
    found.append(accepted)
  }

  found
}

fn Run.is_mostly_in(self, taken: Set<Size>) -> Bool {
  2 * @payments.count(each => taken.has(each.position)) > @payments.size
}

fn total_evidence(group: [Payment], cadence: Cadence) -> F64 {
  once_a_year = 1.0 / 365.0
  propose(group, cadence).filter(run => run.is_regular()).sum(run => run.evidence(once_a_year))
}

// Links each payment to its likeliest renewal.
fn propose(group: [Payment], cadence: Cadence) -> List<Run> {
  // A real month or year is up to two days off its usual length.
  reach = cadence.slack + 2
  days = group.map(each => Int(each.date.day_number()))
  var candidates = List<Link>()
  for from, earlier in group {
    due = days[from] + cadence.days
    for to in days.partition_point(day => day < due - reach)..days.partition_point(
      day => day <= due + reach
    ) {
      later = group[to]
      change = price_change(earlier.amount, later.amount)
      if not could_renew(earlier, later, change) { continue }
      days_off = cadence.step(earlier.date, later.date).days_off
      if days_off > cadence.slack { continue }
      card_rank = if earlier.card == later.card { 0 } else { 1 }
      candidates.push(Link { from, to, rank: (Int(change), card_rank, days_off) })
    }
  }

  links.chains(group.map(each => each.bound_to), candidates)
    .map(chain => Run { cadence, payments: chain.map(at => group[at]) })
}

// The more that the price changes, the more the wording has to vouch for it.
fn could_renew(earlier: Payment, later: Payment, change: PriceChange) -> Bool {
  match change {
    :same => true
    :drift | :adjusted => earlier.wording.resembles(later.wording)
    :different => not earlier.wording.is_anonymous and earlier.wording.words == later.wording.words
    :unrelated => false
  }
}

fn Run.price_changes(self) -> List<PriceChange> {
  List.filled_by(
    @payments.size - 1,
    at => price_change(@payments[at].amount, @payments[at + 1].amount),
  )
}

fn Run.is_regular(self) -> Bool {
  largest = @price_changes().max_by(change => Int(change)) else return false
  @payments.size >= fewest_charges(@cadence, largest)
    and (@cadence != :weekly or @is_truly_weekly())
}

// The week's groceries keep the beat but not the price. Four monthly series keep the price, but
// slip by over half a day a week.
fn Run.is_truly_weekly(self) -> Bool {
  weeks = @payments.size - 1
  slip = (time.days_between(@first().date, @last().date) - 7 * weeks).abs()
  3 * @price_changes().count(change => change is :same | :drift) >= 2 * weeks
    and slip <= @cadence.slack + weeks / 4
}

table fewest_charges(cadence: Cadence, largest_change: PriceChange) -> Int {
  :weekly    | :same                        => 3
  :weekly    | _                            => 4
  :monthly   | :same                        => 2
  :monthly   | :drift or :adjusted          => 3
  :monthly   | _                            => 5
  :quarterly | _                            => 2
  :yearly    | :same or :drift or :adjusted => 2
  :yearly    | _                            => 3
}

// More charges a day than this, beside a run's own, are everyday spending such as coffee or fares.
const everyday_rate = 0.25

// How much likelier than chance a run has to be, for each other charge that could have begun one.
const required_odds = 100.0

// `group` has the run's own payments too. Strays are those that are in no run at all.
fn Run.stands_out(self, group: [Payment], pass: Pass, has_strays: Bool) -> Bool {
  rivals = @rivals(group, payment.nearby_days)
  if 4 * rivals <= @payments.size { return true }

  days = time.days_between(@first().date, @last().date) + 1
  rate = max(F64(@rivals(group, 0)) / F64(days), F64(rivals) / F64(days + 2 * payment.nearby_days))
  if rate > everyday_rate { return false }
  if not has_strays and @price_changes().all(change => change.is_modest()) { return true }
  (pass.same_price or @follows_exchange_rate())
    and @evidence(rate) >= (required_odds * F64(rivals)).ln()
}

fn Run.follows_exchange_rate(self) -> Bool {
  2 * @price_changes().count(change => change == :drift) >= @payments.size
}

const longest_coincidence = 4

// Among many purchases of about the same size, a few will line up by chance. A storefront's
// purchases count only if they're close by, since most of what it bills does renew.
pub fn Run.is_coincidence(self, unplaced: [Payment]) -> Bool {
  size = @payments.size
  if size > longest_coincidence { return false }
  if @last().wording.is_anonymous {
    return size == 2 and @last().lookalikes(unplaced) >= payment.lookalikes_in_a_crowd
  }

  unplaced.count(other => other.looks_like(@last())) >= 2 * (size - 1)
}

// Counts the other payments around the run that are like its own in size.
fn Run.rivals(self, group: [Payment], margin: Int) -> Int {
  amounts = Set.of(@payments.map(each => each.amount))
  around = payment.between(group, @first().date, @last().date, margin)
  around.count(each => amounts.any(amount => payment.is_comparable(amount, each.amount)))
    - @payments.size
}

// Returns the logarithm of how much likelier these dates are under a subscription than under random
// purchases, at `rate` a day.
fn Run.evidence(self, rate: F64) -> F64 {
  var total = 0.0
  for at in 1..@payments.size {
    step = @cadence.step(@payments[at - 1].date, @payments[at].date)
    total += (share_of_renewals(step.days_off) / rate).ln()
  }

  total
}

// Roughly how many renewals land on one day that's this far from when they're due, given that banks
// put off a weekend's charges until Monday.
table share_of_renewals(days_off: Int) -> F64 {
  0    => 0.44
  1    => 0.13
  2    => 0.09
  3    => 0.04
  else => 0.01
}
