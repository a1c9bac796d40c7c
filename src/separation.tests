import ./cadence { Cadence }
import ./fixtures { Shift, all_year, day, repeated }
import ./money { Money }
import ./samples { Sample, charged, report_on, subscriptions }

// The ways that a list can tell two accounts' charges apart, when they have one merchant.
table Pair   | first: Str        | second: Str   | has_prices: Bool {
  short_word | "YouTube Premium" | "YouTube TV"  | false
  shorter    | "Dropbox Sign"    | "Dropbox"     | false
  longer     | "Dropbox"         | "Dropbox Pro" | false
  namesakes  | "Hulu (Dad)"      | "Hulu (Mum)"  | true
}

type Count = Int where 1 <= it <= 6
type Periods = Int where -2 <= it <= 2

// The second account starts some periods after the first one's last charge, or before it.
test "no series has two accounts' charges, however one follows the other" (
  pair: Pair,
  cadences: [Cadence; 2],
  counts: [Count; 2],
  gap: Periods,
  days_later: Shift,
) {
  (names, prices) = ([pair.first, pair.second], [Money(20), Money(each(22, 45))])
  listed = List.filled_by(2, at => Account {
    name: names[at],
    price: if pair.has_prices { prices[at] } else { none },
    cadence: cadences[at],
  })

  var first = repeated(cadences[0], counts[0], "2010-01-10", names[0].cut('(').0, prices[0])

  // A last charge at neither price mustn't serve as a bridge.
  first[first.size - 1].amount = each(20, 21)
  start = cadences[0].after(first[first.size - 1].date, gap)?.plus_days(days_later)
    else panic("that's within the calendar")
  second = repeated(cadences[1], counts[1], "{start}", names[1].cut('(').0, prices[1])
  for found in Sample(listed, first + second).audit().subscriptions {
    expect not prices.all(price => found.series.charges.any(charge => charge.amount == price))
  }
}

test "a change to a namesake's price is followed while that one bills too" (
  cadence: Cadence,
  before: Count,
  after: Count,
  days_apart: Periods,
) {
  home = Account { name: "Hulu (home)", price: 20, cadence, paid_on: day("2010-01-10") }
  flat = Account { name: "Hulu (flat)", price: 22, cadence }
  var own = repeated(cadence, 4 + before + after, "2010-01-10", "HULU", 22)
  beside = own[each(1, 3)..].map(charge => Entry {
    ..charge,
    date: charge.date.plus_days(days_apart) else panic("that's within the calendar"),
    line: 3,
  })

  for edit charge in own[..4 + before] { charge.amount = 20 }
  found = Sample([home, flat], own + beside).audit()
  expect found.subscriptions_of(0).map(each => each.series.charges.size) == [own.size]
  expect found.subscriptions_of(1).map(each => each.series.charges.size) == [beside.size]
}

test "a namesake's series has to be billing when the price changes, or to start while it lasts" {
  home = Account {
    name: "Hulu (home)",
    price: 20,
    paid_on: day("2026-01-05"),
    ends: day("2026-06-30"),
  }

  (from, count, changed, total) = each(
    ("2026-01-19", 6, 1, 22),
    ("2026-01-19", 7, 3, 66),
    ("2026-08-19", 4, 3, 66),
    ("2026-01-19", 3, 1, 0),
    ("2026-01-19", 6, 3, 0),
    ("2026-09-19", 3, 3, 0),
  )

  charges = repeated(:monthly, 6, "2026-01-05", "HULU", 20)
    + repeated(:monthly, changed, "2026-07-05", "HULU", 22)
    + repeated(:monthly, count, from, "HULU", 22)
  expect Sample([home, Account { name: "Hulu (flat)", price: 22 }], charges).audit().refund_total()
    == Money(total)
}

test "a change to another account's name isn't followed, though that one bills alongside" {
  listed = [Account { name: "Sky Go", ends: day("2026-06-30") }, Account { name: "Sky TV" }]
  charges = repeated(:monthly, 6, "2026-01-20", "SKY GO", 10)
    + repeated(:monthly, 6, "2026-07-20", "SKY TV", 10)
  expect Sample(listed, charges + all_year("SKY TV")).audit().refund_total() == 0
}

test "a namesake's series doesn't vouch for the taking of its own renewal" {
  work = Account {
    name: "Box (work)",
    price: 20,
    paid_on: day("2026-01-05"),
    ends: day("2026-06-30"),
  }

  home = Account { name: "Box (home)", price: 50, cadence: each(Cadence.quarterly, none) }
  charges = repeated(:monthly, 6, "2026-01-05", "BOX", 20)
    + repeated(:quarterly, 8, "2025-01-06", "BOX", 50)
  expect Sample([work, home], charges).audit().refund_total() == 0
}

test "a charge can be decided for each of two namesakes that take turns" {
  list = "name,price\nDropbox (work),20\nDropbox (photos),50\n"
  lines = charged("10-05 11-05", "DROPBOX,20") + charged("12-05", "DROPBOX,50")
  rows =
    "2026-10-05,DROPBOX,20,charge,Dropbox (work)\n2026-12-05,DROPBOX,50,charge,Dropbox (photos)"
  expect subscriptions(list, lines, rows) == ["Dropbox (work): 20.00 monthly"]
}

// Quarterly series

test "a quarterly account doesn't go on into its namesake's charges" {
  list = "name,price,every,cancelled\nWine Club (red),89,quarter,2026-06-01\nWine Club (white),59,quarter,\n"
  lines = charged("02-10 05-10", "WINE CLUB,89") + charged("05-12 08-12 11-12", "WINE CLUB,59")
  expect subscriptions(list, lines)
    == ["Wine Club (red): 89.00 quarterly, ended", "Wine Club (white): 59.00 quarterly"]
}

test "a quarterly account's refund has no charge that a longer name wins" {
  list = "name,every,cancelled\nWine Club,quarter,2026-06-01\nOld Town Wine Club,{each("", "quarter")},\n"
  lines = charged("02-10 05-10", "WINE CLUB,89") + charged("08-10", "OLD TOWN WINE CLUB,50")
  printed = report_on(list, lines)
  expect printed.contains("Total to claim: 0.00")
  expect subscriptions(list, lines) == ["Wine Club: 89.00 quarterly, ended"]
  expect printed.contains("Old Town Wine Club: 1 charge, most recently 50.00")
}

test "two quarterly series don't vouch for each other by swapping their charges" {
  list = "name,price,every,paid on\nBeano (Ann),20,quarter,2026-02-10\nBeano (Bob),22,quarter,\n"
  lines = charged("02-10 05-10 11-12", "BEANO,20") + charged("05-08 08-08 11-08", "BEANO,22")
  expect subscriptions(list, lines)
    == ["Beano (Ann): 20.00 quarterly", "Beano (Bob): 22.00 quarterly"]
}
