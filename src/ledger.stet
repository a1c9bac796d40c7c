// All of the statements together, with their overlaps removed.
part proofs/ledger

import time { Date }
import ./money { Amount }
import ./sheet { Mistake }
import ./statement { Entry, Statement, card_number }

pub data Span { first: Date, last: Date }

// The charges and the credits are in order of date.
pub type Ledger {
  pub readonly charges: List<Entry>,
  pub readonly credits: List<Entry>,
  pub readonly span: Span?,
  card_ends: Map<Card, Date>,
}

// Counts the entries that match this one in date, description and amount, and in its card's number
// if it has one.
pub spec fn count_alike(entries: [Entry], entry: Entry) -> Int {
  entries.count(other => is_match(other, entry, by_card: has_number(entry)))
}

pub spec fn is_match(a: Entry, b: Entry, by_card: Bool) -> Bool {
  a.date == b.date
    and a.description.upper_ascii() == b.description.upper_ascii()
    and a.amount == b.amount
    and (not by_card or card_number(a.card) == card_number(b.card))
}

// Nothing is made up or lost, and nothing counts more often than some one list has it.
pub spec fn is_merger(merged: [Entry], lists: [List<Entry>]) -> Bool {
  (every entry in merged {
    any each in lists { each.has(entry) }
  })
    and (every entry: Entry {
      every each in lists { count_alike(each, entry) <= count_alike(merged, entry) }
    })
    and (every entry in merged {
      any each in lists { count_alike(each, entry) == count_alike(merged, entry) }
    })
}

pub fn merge(statements: [Statement], today: Date) -> Ledger {
  claim if succeeds {
    is_merger(result.charges, statements.map(each => each.charges))
  }

  claim if succeeds {
    is_merger(result.credits, statements.map(each => each.credits))
  }

  check_one_currency(statements)
  entries = statements.flat_map(each => each.charges + each.credits)

  // One mistyped year would make every subscription look as if it had stopped long ago.
  if entries.first_where(entry => entry.date > today) is some(entry) {
    fail Mistake {
      file: entry.file,
      line: entry.line,
      problem: "{entry.date} is after today, {today}",
    }
  }

  Ledger {
    charges: without_overlaps(statements.map(each => each.charges)),
    credits: without_overlaps(statements.map(each => each.credits)),
    span: span_of(entries),
    card_ends: card_ends(statements),
  }
}

// Returns the last day that's covered by a statement of the card that paid this charge.
pub fn Ledger.covered_until(self, charge: Entry) -> Date {
  @card_ends.get(card_of(charge)) else panic("the charge came from this ledger")
}

fn span_of(entries: [Entry]) -> Span? {
  days = entries.map(entry => entry.date)
  Span { first: try days.min(), last: try days.max() }
}

// A card that isn't named is known only by the file that it's in.
type Card = numbered(u64) | named(Text) | in_file(Text)

fn card_of(entry: Entry) -> Card {
  if card_number(entry.card) is some(number) { return :numbered(number) }
  if entry.card is some(name) { :named(name) } else { :in_file(entry.file) }
}

fn card_ends(statements: [Statement]) -> Map<Card, Date> {
  periods = statements.filter_map(period_of).sorted_by(period => period.span.first)
  var ends = Map<Card, Date>()
  for each in statements {
    period = period_of(each) else continue
    continued = period.continued_until(periods)
    for entry in each.charges + each.credits {
      last = if entry.card is none { continued } else { period.span.last }
      edit end = ends.get_or_insert(card_of(entry), last)
      if last > end { end = last }
    }
  }

  ends
}

data Period { headings: List<Text>, span: Span }

fn period_of(each: Statement) -> Period? {
  Period { headings: each.headings, span: try span_of(each.charges + each.credits) }
}

// A statement is taken to be the same card's next if it has the same headings, and starts in the
// second half of this one or later. `periods` is in order of first date.
fn Period.continued_until(self, periods: [Period]) -> Date {
  var span = @span
  for next in periods {
    starts_late =
      time.days_between(span.first, next.span.first) > time.days_between(next.span.first, span.last)
    if next.headings == @headings and starts_late and next.span.last > span.last {
      span = next.span
    }
  }

  span.last
}

fn has_number(entry: Entry) -> Bool { card_number(entry.card) is not none }

// Without a card's number, it stands for these lines on any card.
data Identity { date: Date, description: Text, amount: Amount, card: u64? }

fn identity(entry: Entry) -> Identity {
  Identity {
    date: entry.date,
    description: entry.description.upper_ascii(),
    amount: entry.amount,
    card: card_number(entry.card),
  }
}

// Unlike an identity, this has the card as its statement names it.
fn as_written(entry: Entry) -> (Date, Text, Amount, Text) {
  (entry.date, entry.description.upper_ascii(), entry.amount, entry.card else "")
}

// Identical lines in one statement are separate charges, so each is kept as many times as any one
// statement has it. Those with a card's number go first, since the rest may be copies of them.
fn without_overlaps(lists: [List<Entry>]) -> List<Entry> {
  claim is_merger(result, lists)

  var merged = List<Entry>(), kept = Map<Identity, Int>()
  for done, entries in lists {
    // Both passes keep this, which is why nothing counts twice.
    invariant is_tally(kept, merged) and is_drawn_from(merged, lists)
    invariant every entry in merged { has_number(entry) }
    invariant every each in lists[..done] { covers(merged, each, numbered: true) }

    add_unseen(entries, edit merged, edit kept, numbered: true)
  }

  var seen = Set<(Date, Text, Amount, Text)>()
  for done, entries in lists {
    invariant is_tally(kept, merged) and is_drawn_from(merged, lists)
    invariant every each in lists { covers(merged, each, numbered: true) }
    invariant every each in lists[..done] { covers(merged, each, numbered: false) }

    // Of identical lines on Visa and Amex, the one to add is the one that no statement had yet.
    new_first = entries.sorted_by(entry => seen.has(as_written(entry)))
    add_unseen(new_first, edit merged, edit kept, numbered: false)
    seen.extend(
      entries.filter(entry => entry.card is not none and not has_number(entry)).map(as_written)
    )
  }

  merged.sorted_by(as_written)
}

// Adds those of a statement's entries that have a card's number, or those that don't.
fn add_unseen(
  entries: [Entry],
  edit merged: List<Entry>,
  edit kept: Map<Identity, Int>,
  numbered: Bool,
) {
  proved require is_tally(kept, merged)
  proved require numbered or covers(merged, entries, numbered: true)
  claim is_tally(kept, merged)
  claim every entry in merged {
    (old merged).has(entry) or (entries.has(entry) and has_number(entry) == numbered)
  }

  claim every entry: Entry {
    if has_number(entry) == numbered {
      count_alike(merged, entry) == max(count_alike(old merged, entry), count_alike(entries, entry))
    } else {
      numbered or count_alike(merged, entry) == count_alike(old merged, entry)
    }
  } by {
    covers_any_card(old merged, entries, entry)
  }

  wanted = tally(entries)
  for at, entry in entries {
    invariant is_tally(kept, merged)
    invariant every each: Entry {
      if has_number(each) == numbered {
        count_alike(merged, each) == min(
          max(count_alike(old merged, each), count_alike(entries, each)),
          count_alike(old merged, each) + times_repeated(entries[..at], each),
        )
      } else {
        numbered or count_alike(merged, each) == count_alike(old merged, each)
      }
    }

    key = identity(entry)
    if has_number(entry) == numbered and (kept.get(key) else 0) < (wanted.get(key) else 0) {
      count(entry, edit kept)
      merged.push(entry)
    }
  }
}

fn tally(entries: [Entry]) -> Map<Identity, Int> {
  claim is_tally(result, entries)

  var counts = Map<Identity, Int>()
  for at, entry in entries {
    invariant is_tally(counts, entries[..at])

    count(entry, edit counts)
  }

  counts
}

fn count(entry: Entry, edit counts: Map<Identity, Int>) {
  counts.increment(identity(entry))
  if has_number(entry) { counts.increment(identity(Entry { ..entry, card: none })) }
}

fn check_one_currency(statements: [Statement]) {
  var codes = Set<Text>(), symbols = Set<Text>()
  for each in statements {
    codes.add_all(each.currency_codes)
    symbols.add_all(each.currency_symbols)
    found = if codes.size > 1 { codes.keys() } else { symbols.keys() }
    if found.size > 1 {
      problem = "can't add up {found.join(" and ")}; give each currency its own run"
      fail Mistake { file: each.file, problem }
    }
  }
}
