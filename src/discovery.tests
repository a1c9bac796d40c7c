import random
import time
import ./fixtures { apple, day, entry, repeated }
import ./money { Amount, Money }

fn series_among(charges: [Entry], pools: [Pool] = []) -> List<series.Series> {
  discover(charges.sorted_by(charge => charge.date), charges.map(_ => Pointer {}), pools).series
}

// Gives each series' cadence, number of charges and latest price. The charges are all one
// account's, which is `listed` at that cadence.
fn summary(charges: [Entry], listed: Cadence? = none) -> Text {
  pools = List.filled(if listed == :quarterly { 1 } else { 0 }, Pool {
    charges: List.filled_by(charges.size, at => Size(at)),
  })

  series_among(charges, pools)
    .map(each => "{each.cadence.name} {each.charges.size} {each.last().amount}")
    .sorted()
    .join(", ")
}

fn later(charge: Entry, days: Int) -> Entry {
  Entry { ..charge, date: charge.date.plus_days(days) else panic("that's within the calendar") }
}

test "a steady series is found at each cadence, whatever day it starts on" {
  cadence = each(Cadence.all)
  start = each("2024-01-01", "2024-01-31", "2024-02-29")
  expect summary(repeated(cadence, 26, start, "HULU", 7.99), cadence) == "{cadence.name} 26 7.99"
}

test "one charge is no series, and nor are two on one day or off the beat" {
  charge = entry("2026-01-05", "HULU", 7.99)
  expect summary([]) == "" and summary([charge]) == ""
  expect summary([charge, later(charge, each(0, 7, 25, 37, 354, 376))]) == ""
  expect summary([charge, later(charge, each(26, 36))]) == "monthly 2 7.99"
}

type Delay = Int where 0 <= it <= 2

test "charges may be posted late" (cadence: Cadence, delays: [Delay; 14]) {
  due = repeated(cadence, 14, "2010-01-15", "HULU", 7.99)
  expect summary(List.filled_by(14, at => later(due[at], delays[at])), cadence)
    == "{cadence.name} 14 7.99"
}

test "a series follows price rises and a replacement card" {
  charges = repeated(:monthly, 6, "2026-01-05", "NETFLIX.COM", 15.49, "4417")
    + repeated(:monthly, 5, "2026-07-06", "NETFLIX.COM", 17.99, "9023")
    + [entry("2026-12-06", "NETFLIX.COM", 19.99, "9023")]
  expect summary(charges) == "monthly 12 19.99"
  expect summary([
    entry("2025-03-01", "DROPBOX*1A2B3", 99),
    entry("2026-03-03", "DROPBOX*9Z8Y7", 119.88),
  ]) == "yearly 2 119.88"
}

test "a bill in a foreign currency is one series" {
  due = repeated(:monthly, 24, "2025-01-09", "LE MONDE", 8)
  charges =
    due.map(charge => Entry { ..charge, amount: Money.units(800 + charge.date.month % 3 / 2) })
  expect summary(charges) == "monthly 24 8.00"
}

test "a storefront's series are told apart, among one-off purchases" {
  charges = repeated(:monthly, 24, "2025-01-03", apple, 2.99)
    + repeated(:monthly, 20, "2025-01-17", apple, 2.99)
    + repeated(:monthly, 12, "2025-01-03", apple, 10.99)
    + repeated(:weekly, 30, "2025-06-01", apple, 4.99)
    + repeated(:yearly, 2, "2025-05-03", apple, 69.99)
    + [entry("2025-04-10", apple, 2.99), entry("2025-08-04", apple, 3.99)]
  expect summary(charges)
    == "monthly 12 10.99, monthly 20 2.99, monthly 24 2.99, weekly 30 4.99, yearly 2 69.99"
}

test "four monthly series a week apart aren't a weekly one" {
  charges = each(["01", "08", "15", "22"], ["01", "09", "16", "24"])
    .flat_map(start => repeated(:monthly, 12, "2026-01-{start}", apple, 0.99))
  expect summary(charges) == List.filled(4, "monthly 12 0.99").join(", ")
}

test "a service that bills two cards at once is two series" {
  charges =
    ["4417", "9023"].flat_map(card => repeated(:monthly, 3, "2026-01-05", "HULU", 7.99, card))
  expect summary(charges) == "monthly 3 7.99, monthly 3 7.99"
}

test "a habit at one price isn't a subscription" {
  var rng = random.new(each(1, 2, 3))
  percent_of_days = each(5, 10, 20, 50, 100)
  coffees = List.filled_by(730, days => later(entry("2025-01-01", "CAFE", 4.50), days))
  expect summary(coffees.filter(_ => rng.below(100) < percent_of_days)) == ""
}

test "groceries every Saturday aren't a subscription" {
  var rng = random.new(each(1, 2, 3))
  trips = repeated(:weekly, 104, "2025-01-04", "GROCER", 1)
  expect summary(trips.map(trip => Entry { ..trip, amount: Money.units(4000 + rng.below(6000)) }))
    == ""
}

test "a series survives a missing statement" {
  (cadence, count) = each((Cadence.weekly, 52), (Cadence.monthly, 12))
  missing = each(1..=12)
  charges = repeated(cadence, count, "2026-01-05", "HULU", 7.99)
    .filter(charge => charge.date.month != missing)
  expect summary(charges) == "{cadence.name} {charges.size} 7.99"
}

test "a series follows a new card that brings a new day, wording and price" {
  charges = repeated(:monthly, 5, "2026-01-05", "NETFLIX.COM", 15.49, "4417")
    + repeated(:monthly, 5, "2026-07-19", "NETFLIX LOS GATOS", 17.99, "9023")
  expect summary(charges) == "monthly 10 17.99"
}

test "a payment that was retried late stays in its series" {
  var charges = repeated(:monthly, 12, "2026-01-05", "HULU", 7.99)
  late = each(0..12)
  charges[late] = later(charges[late], 10)
  expect summary(charges) == "monthly 12 7.99"
}

test "the end of an introductory price is followed, but not at a storefront" {
  (description, expected) =
    each(("NYTIMES", "monthly 12 17.00"), (apple, "monthly 6 17.00, monthly 6 4.00"))
  charges = repeated(:monthly, 6, "2026-01-05", description, 4)
    + repeated(:monthly, 6, "2026-07-05", description, 17)
  expect summary(charges) == expected
}

test "a storefront's latest price rise is followed" {
  charges = repeated(:monthly, 12, "2026-01-20", apple, 9.99)
    + repeated(:monthly, 11, "2026-01-05", apple, 9.99)
    + [entry("2026-12-05", apple, 10.99), entry("2026-02-11", apple, 7.99)]
  expect summary(charges) == "monthly 12 10.99, monthly 12 9.99"
}

test "shopping doesn't prolong a series that has ended" {
  var rng = random.new(each(1, 2, 3))
  shopping = List.filled_by(60, _ => {
    later(entry("2026-01-01", "AMAZON.COM", Money.units(800 + rng.below(2000))), rng.below(365))
  })

  expect summary(repeated(:monthly, 6, "2026-01-05", "AMAZON.COM", 14.99) + shopping)
    == "monthly 6 14.99"
}

data Purchase { day: Int, merchant: Delay, price: Delay } where 0 <= day <= 120

test "any series has one merchant and rising dates" (purchases: List<Purchase>) {
  // Drawn purchases seldom line up, so these give them a series to join.
  steady = [30, 60, 90].map(number => Purchase { day: number, merchant: 0, price: 0 })
  charges = (purchases + steady).map(each => {
    later(
      entry("2026-01-01", ["HULU", "GYM", apple][each.merchant], Money(4 + each.price)),
      each.day,
    )
  })

  for found in series_among(charges) {
    for at in 1..found.charges.size {
      expect found.charges[at].description == found.first().description
      expect found.charges[at].date > found.charges[at - 1].date
    }
  }
}

test "a weekly series with many missed weeks isn't four monthly ones" {
  charges =
    repeated(:weekly, 100, "2025-01-06", "MEAL KIT", 60).filter(charge => charge.date.day > 2)
  expect summary(charges) == "weekly {charges.size} 60.00"
}

test "a storefront's series crosses a gap only if it keeps its day" {
  before = repeated(:monthly, 6, "2026-01-05", apple, 9.99)
  expect summary(before + [entry("2026-08-06", apple, 9.99)]) == "monthly 7 9.99"
  expect summary(before + [entry("2026-08-09", apple, 9.99)]) == "monthly 6 9.99"
  expect summary(before + repeated(:monthly, 4, "2026-08-05", apple, 11.99)) == "monthly 10 11.99"
}

test "two visits a month apart aren't a series if there are other such visits" {
  pair = repeated(:monthly, 2, "2026-01-05", "BARBER", 25)
  expect summary(pair + [entry("2026-07-19", "BARBER", 25), entry("2026-10-02", "BARBER", 28)])
    == ""
}

test "a weekly series stays whole when missed weeks leave a scrap between them" {
  var charges = repeated(:weekly, 40, "2025-01-06", "MEAL KIT", 60)
  for week in [each(20..26), 18] { _ = charges.remove(week) }
  expect summary(charges) == "weekly 38 60.00"
}

test "a weekly bill in a foreign currency is found despite missed weeks" {
  var charges = repeated(:weekly, 40, "2025-01-06", "LE MONDE", 8)
    .map(charge => Entry { ..charge, amount: Money.units(800 + charge.date.day) })
  for week in [20, 18] { _ = charges.remove(week) }
  expect summary(charges) == "weekly 38 8.06"
}

test "a date before the merchant doesn't hide a series" {
  charges = [("10", "OCT"), ("11", "NOV"), ("12", "DEC")].map(
    ((month, name)) => entry("2026-{month}-08", "CARD PURCHASE 07 {name} NETFLIX.COM", 9.99)
  )
  expect summary(charges) == "monthly 3 9.99"
}

test "a series follows a new card that spaces the name another way" {
  charges = repeated(:monthly, 6, "2026-01-05", "GOOGLE *YouTubePremium", 13.99, "4417")
    + repeated(:monthly, 6, "2026-07-05", "GOOGLE *YouTube Premium", 13.99, "9023")
  expect summary(charges) == "monthly 12 13.99"
}

// Where banks put a charge's day and month in its description.
table Stamp | pattern: Str {
  absent    | "NAME"
  after     | "NAME DD MMM"
  before    | "CARD PURCHASE DD MMM NAME"
  reversed  | "MMM DD NAME"
  joined    | "POS DDMMM NAME"
  with_year | "DD-MMM-26 PAYPAL *NAME"
}

test "a series is found however each charge is dated and spaced" (styles: [(Stamp, Bool); 12]) {
  charges = repeated(:monthly, 12, "2026-01-05", "", 7.99).map(charge => {
    (stamp, is_spaced) = styles[charge.date.month - 1]
    description = stamp.pattern
      .replace("DD", "04")
      .replace("MMM", time.month_names[charge.date.month - 1].first_bytes(3))
      .replace("NAME", if is_spaced { "DISNEY PLUS" } else { "DISNEYPLUS" })
    Entry { ..charge, description }
  })

  expect summary(charges) == "monthly 12 7.99"
}

test "a quarterly bill is only found if it's listed that way" {
  charges = repeated(:quarterly, 8, "2025-01-10", "WINE CLUB", 89)
  expect summary(charges, :quarterly) == "quarterly 8 89.00"
  expect summary(charges) == List.filled(4, "yearly 2 89.00").join(", ")
}

test "weekly and monthly series are found before a quarterly one, and yearly ones after it" {
  charges = repeated(:weekly, 30, "2025-06-01", "WINE CLUB TASTING", 4)
    + repeated(:monthly, 24, "2025-01-20", "WINE CLUB NEWS", 12)
    + repeated(:quarterly, 6, "2025-01-10", "WINE CLUB CASE", 89)
    + repeated(:yearly, 2, "2025-03-01", "WINE CLUB FEE", 40)
  expect summary(charges, :quarterly)
    == "monthly 24 12.00, quarterly 6 89.00, weekly 30 4.00, yearly 2 40.00"
}

test "a monthly series still crosses two missed months, though its account is quarterly" {
  charges =
    repeated(:quarterly, 4, "2026-01-10", "WINE CLUB", 89) + [entry("2026-11-10", "WINE CLUB", 89)]
  expect summary(charges) == "monthly 5 89.00"
  expect summary(charges, :quarterly) == "monthly 5 89.00"
}

test "a monthly pair that's dropped as a coincidence takes nothing from a quarterly series" {
  charges = repeated(:quarterly, 3, "2026-01-10", "WINE CLUB", 50)
    + repeated(:monthly, 2, "2026-10-10", "WINE CLUB", 89)
  expect summary(charges) == ""
  expect summary(charges, :quarterly) == "quarterly 4 89.00"
}
