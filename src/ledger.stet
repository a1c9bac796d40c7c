// All of the statements together, with their overlaps removed.
part proofs/ledger

import time { Date }
import ./money { Amount }
import ./sheet { Mistake }
import ./statement { Entry, Statement }

pub data Span { first: Date, last: Date }

// The charges and the credits are in order of date.
pub type Ledger {
  pub readonly charges: List<Entry>,
  pub readonly credits: List<Entry>,
  pub readonly span: Span?,
  card_ends: Map<Card, Date>,
}

// Counts the entries that match this one in date, description and amount, and in its card if it
// names one.
pub spec fn times_matched(entries: [Entry], entry: Entry) -> Int {
  entries.count(other => is_match(other, entry, by_card: entry.card is not none))
}

pub spec fn is_match(a: Entry, b: Entry, by_card: Bool) -> Bool {
  a.date == b.date
    and a.description.upper_ascii() == b.description.upper_ascii()
    and a.amount == b.amount
    and (not by_card or a.card == b.card)
}

// Nothing is made up or lost, and nothing counts more often than some one list has it.
pub spec fn is_merger(merged: [Entry], lists: [List<Entry>]) -> Bool {
  (every entry in merged {
    any each in lists { each.has(entry) }
  })
    and (every entry: Entry {
      every each in lists { times_matched(each, entry) <= times_matched(merged, entry) }
    })
    and (every entry in merged {
      any each in lists { times_matched(each, entry) == times_matched(merged, entry) }
    })
}

pub fn merge(statements: [Statement], today: Date) -> Ledger {
  claim if succeeds {
    is_merger(result.charges, statements.map(each => each.charges))
  }

  claim if succeeds {
    is_merger(result.credits, statements.map(each => each.credits))
  }

  check_one_currency(statements)
  entries = statements.flat_map(each => each.charges + each.credits)

  // One mistyped year would make every subscription look as if it had stopped long ago.
  if entries.first_where(entry => entry.date > today) is some(entry) {
    fail Mistake {
      file: entry.file,
      line: entry.line,
      problem: "{entry.date} is after today, {today}",
    }
  }

  Ledger {
    charges: without_overlaps(statements.map(each => each.charges)),
    credits: without_overlaps(statements.map(each => each.credits)),
    span: span_of(entries),
    card_ends: card_ends(statements),
  }
}

// Returns the last day that's covered by a statement of the card that paid this charge.
pub fn Ledger.covered_until(self, charge: Entry) -> Date {
  @card_ends.get(card_of(charge)) else panic("the charge came from this ledger")
}

fn span_of(entries: [Entry]) -> Span? {
  days = entries.map(entry => entry.date)
  Span { first: try days.min(), last: try days.max() }
}

// A card that isn't named is known only by the file that it's in.
type Card = named(Text) | in_file(Text)

fn card_of(entry: Entry) -> Card {
  if entry.card is some(name) { :named(name) } else { :in_file(entry.file) }
}

fn card_ends(statements: [Statement]) -> Map<Card, Date> {
  periods = statements.filter_map(period_of).sorted_by(period => period.span.first)
  var ends = Map<Card, Date>()
  for each in statements {
    period = period_of(each) else continue
    continued = period.continued_until(periods)
    for entry in each.charges + each.credits {
      last = if entry.card is none { continued } else { period.span.last }
      edit end = ends.get_or_insert(card_of(entry), last)
      if last > end { end = last }
    }
  }

  ends
}

data Period { headings: List<Text>, span: Span }

fn period_of(each: Statement) -> Period? {
  Period { headings: each.headings, span: try span_of(each.charges + each.credits) }
}

// A statement is taken to be the same card's next if it has the same headings, and starts in the
// second half of this one or later. `periods` is in order of first date.
fn Period.continued_until(self, periods: [Period]) -> Date {
  var span = @span
  for next in periods {
    starts_late =
      time.days_between(span.first, next.span.first) > time.days_between(next.span.first, span.last)
    if next.headings == @headings and starts_late and next.span.last > span.last {
      span = next.span
    }
  }

  span.last
}

// Without a card, it stands for these lines on any card.
data Identity { date: Date, description: Text, amount: Amount, has_card: Bool, card: Text }
Identity is Ordered

fn identity(entry: Entry) -> Identity {
  Identity {
    date: entry.date,
    description: entry.description.upper_ascii(),
    amount: entry.amount,
    has_card: entry.card is not none,
    card: entry.card else "",
  }
}

// Identical lines in one statement are separate charges, so each is kept as many times as any one
// statement has it. Those that name their card go first, since the rest may be copies of them.
fn without_overlaps(lists: [List<Entry>]) -> List<Entry> {
  claim is_merger(result, lists)

  var merged = List<Entry>(), kept = Map<Identity, Int>()
  for done, entries in lists {
    // Both passes keep this, which is why nothing counts twice.
    invariant is_tally(kept, merged) and is_drawn_from(merged, lists)
    invariant every entry in merged { entry.card is not none }
    invariant every each in lists[..done] { covers(merged, each, has_card: true) }

    add_unseen(entries, edit merged, edit kept, has_card: true)
  }

  for done, entries in lists {
    invariant is_tally(kept, merged) and is_drawn_from(merged, lists)
    invariant every each in lists { covers(merged, each, has_card: true) }
    invariant every each in lists[..done] { covers(merged, each, has_card: false) }

    add_unseen(entries, edit merged, edit kept, has_card: false)
  }

  merged.sorted_by(identity)
}

// Adds those of a statement's entries that name a card, or those that don't.
fn add_unseen(
  entries: [Entry],
  edit merged: List<Entry>,
  edit kept: Map<Identity, Int>,
  has_card: Bool,
) {
  proved require is_tally(kept, merged)
  proved require has_card or covers(merged, entries, has_card: true)
  claim is_tally(kept, merged)
  claim every entry in merged {
    (old merged).has(entry) or (entries.has(entry) and (entry.card is not none) == has_card)
  }

  claim every entry: Entry {
    if (entry.card is not none) == has_card {
      times_matched(merged, entry)
        == max(times_matched(old merged, entry), times_matched(entries, entry))
    } else {
      has_card or times_matched(merged, entry) == times_matched(old merged, entry)
    }
  } by {
    covers_any_card(old merged, entries, entry)
  }

  wanted = tally(entries)
  for at, entry in entries {
    invariant is_tally(kept, merged)
    invariant every each: Entry {
      if (each.card is not none) == has_card {
        times_matched(merged, each) == min(
          max(times_matched(old merged, each), times_matched(entries, each)),
          times_matched(old merged, each) + times_repeated(entries[..at], each),
        )
      } else {
        has_card or times_matched(merged, each) == times_matched(old merged, each)
      }
    }

    key = identity(entry)
    if key.has_card == has_card and (kept.get(key) else 0) < (wanted.get(key) else 0) {
      count(entry, edit kept)
      merged.push(entry)
    }
  }
}

fn tally(entries: [Entry]) -> Map<Identity, Int> {
  claim is_tally(result, entries)

  var counts = Map<Identity, Int>()
  for at, entry in entries {
    invariant is_tally(counts, entries[..at])

    count(entry, edit counts)
  }

  counts
}

fn count(entry: Entry, edit counts: Map<Identity, Int>) {
  counts.increment(identity(entry))
  if entry.card is not none { counts.increment(identity(Entry { ..entry, card: none })) }
}

fn check_one_currency(statements: [Statement]) {
  var codes = Set<Text>(), symbols = Set<Text>()
  for each in statements {
    codes.add_all(each.currency_codes)
    symbols.add_all(each.currency_symbols)
    found = if codes.size > 1 { codes.keys() } else { symbols.keys() }
    if found.size > 1 {
      problem = "can't add up {found.join(" and ")}; give each currency its own run"
      fail Mistake { file: each.file, problem }
    }
  }
}
