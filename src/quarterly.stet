// Finds the charges that keep a three-month beat, for the accounts that are listed as quarterly.
import time { Date }
import ./cadence { Cadence }
import ./links
import ./money { Amount }
import ./pointing { Pointer }
import ./statement { Entry }
import ./wording

// The charges that may be one account's, and those of them that are decided to be.
pub data Pool { charges: List<Size>, decided: List<Size> = [] }

// Each pool gives at most one set. Both have rising positions in `entries`, which are in order of
// date.
pub fn sets_in(entries: [Entry], pointers: [Pointer], pools: [Pool]) -> List<List<Size>> {
  claim result.size <= pools.size

  pooled = Set.of(pools.flat_map(pool => pool.charges))
  decided = Set.of(pools.flat_map(pool => pool.decided))
  charges = List.filled_by(entries.size, at => Charge {
    date: entries[at].date,
    amount: entries[at].amount,
    words: if pooled.has(at) { wording.plain_text(entries[at].description) } else { "" },
    pointer: pointers[at],
    is_decided: decided.has(at),
  })

  var bids = pools.filter_map(pool => best_bid(charges, pool.charges)), sets = List<List<Size>>()
  while bids.find_min_by(bid => bid.rank(charges)) is some(best) {
    set = bids.remove(best).set
    taken = Set.of(set)
    bids = bids.filter_map(bid => bid.without(taken, charges))
    sets.push(set)
  }

  sets
}

data Charge { date: Date, amount: Amount, words: Text, pointer: Pointer, is_decided: Bool }

// The amount and the wording may both change only between charges that are surely the account's.
fn Charge.could_renew(self, earlier: Charge) -> Bool {
  @amount == earlier.amount or @words == earlier.words or (@is_decided and earlier.is_decided)
}

// The best set in what's left of one account's pool.
data Bid { pool: List<Size>, set: List<Size>, price_changes: Int }

// If two accounts want one set, the one with more to choose from looks again. So the order of the
// list decides nothing. Whose a set is, is left to pairing.
fn Bid.rank(self, charges: [Charge]) -> (Int, Int, List<Date>, Int, [Size], [Size]) {
  (-@set.size, @price_changes, @set.map(at => charges[at].date), @pool.size, @pool[..], @set[..])
}

fn Bid.without(self, taken: Set<Size>, charges: [Charge]) -> Bid? {
  pool = @pool.filter(at => not taken.has(at))
  if @set.any(at => taken.has(at)) { best_bid(charges, pool) } else { Bid { ..self, pool } }
}

// A pool may have charges that are bound to several accounts, so each account's are tried in turn.
fn best_bid(charges: [Charge], pool: [Size]) -> Bid? {
  accounts = Set.of(pool.filter_map(at => charges[at].pointer.bound_to()))
  if accounts.is_empty() { return best_on_beat(charges, pool) }
  bids = accounts.filter_map(account => {
    best_on_beat(
      charges,
      pool.filter(at => not links.clash(charges[at].pointer.bound_to(), account)),
    )
  })

  bids.map(bid => Bid { ..bid, pool }).min_by(bid => bid.rank(charges))
}

// The best set that begins with one charge. It goes on as the tail at `next` does.
data Tail { date: Date, size: Int = 1, price_changes: Int = 0, next: Size? = none }

fn best_on_beat(charges: [Charge], pool: [Size]) -> Bid? {
  var tails = pool.map(at => Tail { date: charges[at].date })
  for from in reverse 0..pool.size {
    earlier = charges[pool[from]]
    (date, account) = (earlier.date, earlier.pointer.account)
    for quarters in 1..=Cadence.quarterly.most_periods {
      (start, end) = on_the_beat(tails, date, quarters) else continue

      // An account that's still billed its own price hasn't changed to another's.
      is_renewed = pool[start..end].any(at => charges[at].pointer.account == account)
      for next in start..end {
        later = charges[pool[next]]
        if not later.could_renew(earlier) { continue }
        if is_renewed and links.clash(account, later.pointer.account) { continue }
        change = if later.amount == earlier.amount { 0 } else { 1 }
        tail = Tail {
          date,
          size: tails[next].size + 1,
          price_changes: tails[next].price_changes + change,
          next,
        }

        if tail.beats(tails[from], tails) { tails[from] = tail }
      }
    }
  }

  var first: Size = 0
  for at, tail in tails {
    if tail.beats(tails[first], tails) { first = at }
  }

  var link: Size? = (try tails.get(first)).next else return none
  var set: List<Size> = [pool[first]]
  while link is some(at) {
    set.push(pool[at])
    link = tails[at].next
  }

  Bid { pool, set, price_changes: tails[first].price_changes }
}

// Returns the range of tails that begin this many quarters after a date. `Cadence.step` won't do,
// since it counts backward too, and so takes 25 February to 4 June for only 7 days late.
fn on_the_beat(tails: [Tail], date: Date, quarters: Int) -> (Size, Size)? {
  due = try Cadence.quarterly.after(date, quarters)
  slack = Cadence.quarterly.slack
  (
    tails.partition_point(tail => time.days_between(tail.date, due) > slack),
    tails.partition_point(tail => time.days_between(due, tail.date) <= slack),
  )
}

// The most charges win, then the fewest changes of price, then the earliest dates.
fn Tail.beats(self, other: Tail, tails: [Tail]) -> Bool {
  if @size != other.size { return @size > other.size }
  if @price_changes != other.price_changes { return @price_changes < other.price_changes }
  var own = self, rival = other
  while own.date == rival.date and (own.next, rival.next) is (some(a), some(b)) and a != b {
    own = tails[a]
    rival = tails[b]
  }

  own.date < rival.date
}
