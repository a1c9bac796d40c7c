import ./cadence { Cadence }
import ./fixtures { all_year, apple, day, entry, repeated }
import ./samples { Sample }

test "unsaved files come before closing, even if billing goes on after cancellation" {
  account = Account { name: "Dropbox", family_files: :unsaved }
  cancelled = Account { ..account, ends: day("2026-10-05") }
  advised = [
    account,
    cancelled,
    Account { ..account, family_files: :saved },
    Account { ..cancelled, family_files: :saved },
  ].map(each => Sample([each], all_year("DROPBOX")).audit().findings[0].advice)
  expect advised == [:save_files, :save_files, :close, :stop_billing]
}

test "a refund leaves out purchases, and series that aren't surely the account's" {
  ends = day("2026-10-05")
  listed = [Account { name: "Amazon", ends }, Account { name: "Calm", via: "Apple", ends }]
  purchase = entry("2026-11-20", "AMAZON MKTP", 63)
  found = Sample(listed, all_year("AMAZON PRIME") + all_year(apple) + [purchase]).audit()
  expect found.refund_total() == 20
  expect found.findings[0].lone_charges == [purchase]
}

test "one credit isn't set against two accounts" {
  calm = Account { name: "Calm", via: "Apple", price: 10, ends: day("2026-11-30") }
  chess = Account { ..calm, name: "Chess", paid_on: day("2026-01-05") }
  charges = all_year(apple) + repeated(:monthly, 12, "2026-01-20", apple, 10)
  expect Sample([calm, chess], charges, [entry("2026-12-28", apple, 10)]).audit().refund_total()
    == 10
}

test "a renewal is expected until a cancellation takes effect, or if it's ignored" {
  (ends, renews) =
    each(("2026-12-04", true), ("2026-12-05", false), ("2027-01-05", false), ("2027-01-06", true))
  found = Sample([Account { name: "Hulu", ends: day(ends) }], all_year("HULU")).audit()
  expect (found.subscriptions[0].renewal is not none) == renews
}

test "one charge of a yearly account gives a date to watch, but no subscription" {
  found = Sample(
    [Account { name: "Norton", cadence: :yearly }],
    [entry("2026-03-01", "NORTON", 90)],
  ).audit()
  expect found.subscriptions.is_empty()
  expect found.findings[0].listed_renewal?.date == day("2027-03-01")
}

test "what's left out of a refund is given as a doubt" {
  ends = day("2026-11-05")
  listed = [Account { name: "Hulu", ends }, Account { name: "Calm", via: "Apple", ends }]
  charges = all_year("HULU")
    + all_year(apple)
    + [entry("2026-11-20", "HULU", 63), entry("2026-02-20", "HULU", 70)]
  found = Sample(listed, charges, [entry("2026-12-20", "HULU", 4), entry("2026-12-20", "SHOP", 4)])
    .audit()
  expect found.doubts(0).map(doubt => doubt.1) == [:on_the_day, :in_no_series, :unmatched_credit]
  expect found.doubts(1).map(doubt => doubt.1) == [:unsure_owner, :unsure_owner]
  expect found.refund_total() == 10
}

test "a service that follows a cancelled one isn't in its refund" {
  listed = [Account { name: "Adobe Photoshop", ends: day("2026-09-30") }]
  charges = repeated(:monthly, 5, "2026-05-08", "ADOBE PHOTOSHOP", 22.99)
    + repeated(:monthly, 3, "2026-10-10", "ADOBE STOCK", 29.99)
  expect Sample(listed, charges).audit().refund_total() == 0
}

// How many months of a year the first of two series has. Each needs at least two.
type Share = Int where 2 <= it <= 10
type Shift = Int where 0 <= it <= 9

test "each of two services with one first word is owed only its own charges" (
  months: Share,
  days_later: Shift,
  rise: Shift,
) {
  names = each(
    ["Adobe Photoshop", "Adobe Stock"],
    ["New Leaf", "New York Times"],
    ["Patreon Alice", "Patreon Bob"],
  )

  listed = names.map(name => Account { name, ends: day("2026-01-31") })
  start = "2026-{(months + 1).zero_pad(2)}-1{days_later}"
  found = Sample(
    listed[..each(1, 2)],
    repeated(:monthly, months, "2026-01-10", names[0], 20)
      + repeated(:monthly, 12 - months, start, names[1], Money(20 + rise)),
  ).audit()

  for at, finding in found.findings {
    owed = (finding.refund?.owed else panic("it's cancelled")).map(debt => debt.charge)
    expect owed.all(charge => charge.description == names[at])
    shown = owed + found.doubts(at).map(doubt => doubt.0)
    expect shown.count(charge => charge.description == names[at]) == [months - 1, 12 - months][at]
  }
}

test "a refund follows a name that's cut short, or that `billed as` gives" {
  (reworded, billed_as) = each(("PLANET", ""), ("PLANET FIT", ""), ("PLANET CLUB", "Planet Club"))
  charges = repeated(:monthly, 9, "2026-01-05", "PLANET FITNESS", 10)
    + repeated(:monthly, 3, "2026-10-05", reworded, 10)
  listed = [Account { name: "Planet Fitness", billed_as, ends: day("2026-08-31") }]
  expect Sample(listed, charges).audit().refund_total() == 40
}

test "a charge that the bank reversed isn't claimed" {
  listed = [Account { name: "Hulu", ends: day("2026-11-30") }]
  found = Sample(listed, all_year("HULU"), [entry("2026-12-20", "REVERSAL HULU", 10)]).audit()
  expect found.refund_total() == 0
}

test "a credit that names a cancelled account is deducted or shown" (before: Text, is_whole: Bool) {
  listed = [Account { name: "Hulu", ends: day("2026-11-30") }]
  credit = entry("2026-12-20", "{before} HULU", if is_whole { 10 } else { 4 })
  found = Sample(listed, all_year("HULU"), [credit]).audit()
  is_shown = found.doubts(0).has((credit, :unmatched_credit))
  expect found.refund_total() == if is_shown { 10 } else { 0 }
}

// The ways that a list can tell two accounts' charges apart, when they have one merchant.
table Pair   | first: Str        | second: Str   | has_prices: Bool {
  short_word | "YouTube Premium" | "YouTube TV"  | false
  shorter    | "Dropbox Sign"    | "Dropbox"     | false
  longer     | "Dropbox"         | "Dropbox Pro" | false
  namesakes  | "Hulu (Dad)"      | "Hulu (Mum)"  | true
}

type Count = Int where 1 <= it <= 6
type Periods = Int where -2 <= it <= 2

// The second account starts some periods after the first one's last charge, or before it.
test "no series has two accounts' charges, however one follows the other" (
  pair: Pair,
  cadences: [Cadence; 2],
  counts: [Count; 2],
  gap: Periods,
  days_later: Shift,
) {
  (names, prices) = ([pair.first, pair.second], [Money(20), Money(each(22, 45))])
  listed = List.filled_by(2, at => Account {
    name: names[at],
    price: if pair.has_prices { prices[at] } else { none },
    cadence: cadences[at],
  })

  var first = repeated(cadences[0], counts[0], "2010-01-10", names[0].cut('(').0, prices[0])

  // A last charge at neither price mustn't serve as a bridge.
  first[first.size - 1].amount = each(20, 21)
  start = cadences[0].after(first[first.size - 1].date, gap)?.plus_days(days_later)
    else panic("that's within the calendar")
  second = repeated(cadences[1], counts[1], "{start}", names[1].cut('(').0, prices[1])
  for found in Sample(listed, first + second).audit().subscriptions {
    expect not prices.all(price => found.series.charges.any(charge => charge.amount == price))
  }
}

test "a change to a namesake's price is followed while that one bills too" (
  cadence: Cadence,
  before: Count,
  after: Count,
  days_apart: Periods,
) {
  home = Account { name: "Hulu (home)", price: 20, cadence, paid_on: day("2010-01-10") }
  flat = Account { name: "Hulu (flat)", price: 22, cadence }
  var own = repeated(cadence, 4 + before + after, "2010-01-10", "HULU", 22)
  beside = own[each(1, 3)..].map(charge => Entry {
    ..charge,
    date: charge.date.plus_days(days_apart) else panic("that's within the calendar"),
    line: 3,
  })

  for edit charge in own[..4 + before] { charge.amount = 20 }
  found = Sample([home, flat], own + beside).audit()
  expect found.subscriptions_of(0).map(each => each.series.charges.size) == [own.size]
  expect found.subscriptions_of(1).map(each => each.series.charges.size) == [beside.size]
}

test "a namesake's series has to be billing when the price changes, or to start while it lasts" {
  home = Account {
    name: "Hulu (home)",
    price: 20,
    paid_on: day("2026-01-05"),
    ends: day("2026-06-30"),
  }

  (from, count, changed, total) = each(
    ("2026-01-19", 6, 1, 22),
    ("2026-01-19", 7, 3, 66),
    ("2026-08-19", 4, 3, 66),
    ("2026-01-19", 3, 1, 0),
    ("2026-01-19", 6, 3, 0),
    ("2026-09-19", 3, 3, 0),
  )

  charges = repeated(:monthly, 6, "2026-01-05", "HULU", 20)
    + repeated(:monthly, changed, "2026-07-05", "HULU", 22)
    + repeated(:monthly, count, from, "HULU", 22)
  expect Sample([home, Account { name: "Hulu (flat)", price: 22 }], charges).audit().refund_total()
    == Money(total)
}

test "a change to another account's name isn't followed, though that one bills alongside" {
  listed = [Account { name: "Sky Go", ends: day("2026-06-30") }, Account { name: "Sky TV" }]
  charges = repeated(:monthly, 6, "2026-01-20", "SKY GO", 10)
    + repeated(:monthly, 6, "2026-07-20", "SKY TV", 10)
  expect Sample(listed, charges + all_year("SKY TV")).audit().refund_total() == 0
}

test "a namesake's series doesn't vouch for the taking of its own renewal" {
  work = Account {
    name: "Box (work)",
    price: 20,
    paid_on: day("2026-01-05"),
    ends: day("2026-06-30"),
  }

  home = Account { name: "Box (home)", price: 50, cadence: each(Cadence.quarterly, none) }
  charges = repeated(:monthly, 6, "2026-01-05", "BOX", 20)
    + repeated(:quarterly, 8, "2025-01-06", "BOX", 50)
  expect Sample([work, home], charges).audit().refund_total() == 0
}
