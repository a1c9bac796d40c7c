// A charge as the search for series sees it, and how two of them compare.
import time { Date }
import ./money { Amount }
import ./wording { Wording }

// `position` is the charge's place in the ledger, and `bound_to` comes from its pointer.
pub data Payment {
  position: Size,
  date: Date,
  amount: Amount,
  card: Text?,
  wording: Frozen<Wording>,
  bound_to: Size?,
}

pub type PriceChange =
  | same
  | drift      // within 5%, as an exchange rate makes it
  | adjusted   // up by at most a half, or down by at most a tenth
  | different  // at most tripled, or cut to a third
  | unrelated

pub fn price_change(before: Amount, after: Amount) -> PriceChange {
  if after == before { return :same }
  if (after - before).abs() * 20 <= before { return :drift }
  if before * 9 <= after * 10 <= before * 15 { return :adjusted }
  if after <= before * 3 and before <= after * 3 { :different } else { :unrelated }
}

pub fn PriceChange.is_modest(self) -> Bool { self is :same | :drift | :adjusted }

// True if one charge could be mistaken for the other by its size.
pub fn is_comparable(a: Amount, b: Amount) -> Bool { a <= b * 2 and b <= a * 2 }

// How many days to look to either side for other charges that could explain a pattern.
pub const nearby_days = 90

// Returns the payments from `margin` days before `first` to as many after `last`. They have to be
// in order of date.
pub fn between(payments: [Payment], first: Date, last: Date, margin: Int) -> [Payment] {
  start = payments.partition_point(each => time.days_between(each.date, first) > margin)
  end = payments.partition_point(each => time.days_between(last, each.date) <= margin)
  payments[start..end]
}

// With this many lookalikes around, a matching price says little.
pub const lookalikes_in_a_crowd = 6

pub fn Payment.looks_like(self, other: Payment) -> Bool {
  is_comparable(@amount, other.amount) and @wording.resembles(other.wording)
}

// Counts the other payments around this one that look like it.
pub fn Payment.lookalikes(self, payments: [Payment]) -> Int {
  between(payments, @date, @date, nearby_days)
    .count(other => other.position != @position and other.looks_like(self))
}

expect price_change(10, each(9.50, 10.50)) == :drift
expect price_change(10, each(9, 15)) == :adjusted
expect price_change(10, each(3.34, 8.99, 15.01, 30)) == :different
expect price_change(10, each(3.33, 30.01)) == :unrelated
