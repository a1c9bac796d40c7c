// The terms and lemmas for proving that overlaps are removed.
part of ledger

spec fn is_identity_of(key: Identity, entry: Entry) -> Bool {
  key.date == entry.date
    and key.description == entry.description.upper_ascii()
    and key.amount == entry.amount
    and key.card == card_number(entry.card)
}

spec fn is_tally(counts: Map<Identity, Int>, entries: [Entry]) -> Bool {
  every key: Identity {
    every entry: Entry {
      if is_identity_of(key, entry) { (counts.get(key) else 0) == count_alike(entries, entry) }
    }
  }
}

spec fn is_drawn_from(merged: [Entry], lists: [List<Entry>]) -> Bool {
  every entry in merged {
    (any each in lists { each.has(entry) })
      and any each in lists { count_alike(each, entry) == count_alike(merged, entry) }
  }
}

// None is lost of the entries that have a card's number, or of those that don't.
spec fn covers(merged: [Entry], entries: [Entry], numbered: Bool) -> Bool {
  every entry: Entry {
    if has_number(entry) == numbered { count_alike(entries, entry) <= count_alike(merged, entry) }
  }
}

spec fn times_repeated(entries: [Entry], entry: Entry) -> Int {
  entries.count(other => is_match(other, entry, by_card: true))
}

spec fn times_on_a_card(entries: [Entry], entry: Entry) -> Int {
  entries.count(other => has_number(other) and is_match(other, entry, by_card: false))
}

// What's covered card by card is covered over all of the cards.
proof fn covers_any_card(merged: [Entry], entries: [Entry], entry: Entry) {
  claim if covers(merged, entries, numbered: true) {
    times_on_a_card(entries, entry) <= times_on_a_card(merged, entry)
  }

  decreases entries.size

  if entries.size > 0 and covers(merged, entries, numbered: true) {
    card = entries[0].card
    merged_rest = merged.filter(each => card_number(each.card) != card_number(card))
    rest = entries.filter(each => card_number(each.card) != card_number(card))
    prove every each: Entry {
      if has_number(each) {
        count_alike(rest, each)
            == (if card_number(each.card) == card_number(card) {
              0
            } else {
              count_alike(entries, each)
            })
          and (card_number(each.card) == card_number(card)
            or count_alike(merged_rest, each) == count_alike(merged, each))
      }
    }

    covers_any_card(merged_rest, rest, entry)

    // Each side is the rest and this card's share.
    one_card_apart(entries, entry, card)
    one_card_apart(merged, entry, card)
  }
}

proof fn one_card_apart(entries: [Entry], entry: Entry, card: Text?) {
  claim times_on_a_card(entries, entry)
    == times_on_a_card(entries.filter(each => card_number(each.card) != card_number(card)), entry)
      + if card_number(card) is none { 0 } else { count_alike(entries, Entry { ..entry, card }) }
}
