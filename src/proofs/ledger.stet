// The terms and lemmas for proving that overlaps are removed.
part of ledger

spec fn is_identity_of(key: Identity, entry: Entry) -> Bool {
  key.date == entry.date
    and key.description == entry.description.upper_ascii()
    and key.amount == entry.amount
    and key.has_card == (entry.card is not none)
    and key.card == (entry.card else "")
}

spec fn is_tally(counts: Map<Identity, Int>, entries: [Entry]) -> Bool {
  every key: Identity {
    every entry: Entry {
      if is_identity_of(key, entry) { (counts.get(key) else 0) == times_matched(entries, entry) }
    }
  }
}

spec fn is_drawn_from(merged: [Entry], lists: [List<Entry>]) -> Bool {
  every entry in merged {
    (any each in lists { each.has(entry) })
      and any each in lists { times_matched(each, entry) == times_matched(merged, entry) }
  }
}

// None is lost of the entries that name a card, or of those that don't.
spec fn covers(merged: [Entry], entries: [Entry], has_card: Bool) -> Bool {
  every entry: Entry {
    if (entry.card is not none) == has_card {
      times_matched(entries, entry) <= times_matched(merged, entry)
    }
  }
}

spec fn times_repeated(entries: [Entry], entry: Entry) -> Int {
  entries.count(other => is_match(other, entry, by_card: true))
}

spec fn times_on_a_card(entries: [Entry], entry: Entry) -> Int {
  entries.count(other => other.card is not none and is_match(other, entry, by_card: false))
}

// What's covered card by card is covered over all of the cards.
proof fn covers_any_card(merged: [Entry], entries: [Entry], entry: Entry) {
  claim if covers(merged, entries, has_card: true) {
    times_on_a_card(entries, entry) <= times_on_a_card(merged, entry)
  }

  decreases entries.size

  if entries.size > 0 and covers(merged, entries, has_card: true) {
    card = entries[0].card
    merged_rest = merged.filter(each => each.card != card)
    rest = entries.filter(each => each.card != card)
    prove every each: Entry {
      if each.card is not none {
        times_matched(rest, each)
            == (if each.card == card { 0 } else { times_matched(entries, each) })
          and (each.card == card or times_matched(merged_rest, each) == times_matched(merged, each))
      }
    }

    covers_any_card(merged_rest, rest, entry)

    // Each side is the rest and this card's share.
    one_card_apart(entries, entry, card)
    one_card_apart(merged, entry, card)
  }
}

proof fn one_card_apart(entries: [Entry], entry: Entry, card: Text?) {
  claim times_on_a_card(entries, entry)
    == times_on_a_card(entries.filter(each => each.card != card), entry)
      + if card is none { 0 } else { times_matched(entries, Entry { ..entry, card }) }
}
