import ./fixtures { apple, day, repeated, series_of }
import ./money { Amount }
import ./samples { charged, quarters, report_on, subscriptions }

fn monthly(description: Str, amount: Amount, from: Str = "2026-01-05") -> Series {
  series_of(:monthly, repeated(:monthly, 4, from, description, amount))
}

// `first` is the account that a decision gives the first series to.
fn paired(listed: [Account], found: [Series], first: Size? = none) -> List<Owner> {
  pair(listed, found, List.filled_by(found.size, at => if at == 0 { first } else { none }))
}

fn owners_of(listed: [Account], found: [Series], first: Size? = none) -> Text {
  names = paired(listed, found, first).map(owner => match owner {
    :listed(at) => listed[at].name
    :perhaps(candidates) => candidates.map(at => listed[at].name).sorted().join("/") + "?"
    :unknown => "-"
  })

  names.join(", ")
}

fn via_apple(name: Str, price: Amount? = none) -> Account {
  Account { name, via: "App Store (Apple)", price }
}

test "the longest name that fits wins, and other series are unknown" {
  listed = [
    Account { name: "Amazon" },
    Account { name: "Amazon Prime" },
    Account { name: "Paper", billed_as: "NYTIMES" },
    Account { name: "PayPal" },
  ]
  found = [monthly("Amazon Prime*2K4L9", 14.99), monthly("NYTIMES", 17), monthly("PAYPAL *HULU", 8)]
  expect owners_of(listed, found) == "Amazon Prime, Paper, -"
}

test "a storefront's series are paired by price, and the last by elimination" {
  listed = [
    via_apple("Calm"),
    Account { name: "iCloud", price: 2.99 },
    Account { name: "Chess", billed_as: apple, price: 4.99 },
  ]
  expect owners_of(listed, [monthly(apple, 2.99), monthly(apple, 14.99), monthly(apple, 4.99)])
    == "iCloud, Calm, Chess"
}

test "a tie is left open until a date settles it" {
  found = [monthly(apple, 9.99), monthly(apple, 9.99, "2026-01-20")]
  (calm, chess) = (via_apple("Calm", 9.99), via_apple("Chess", 9.99))
  expect owners_of([calm], found) == "Calm?, Calm?"
  expect owners_of([calm, Account { ..chess, cadence: :monthly }], found)
    == "Calm/Chess?, Calm/Chess?"
  expect owners_of([calm, Account { ..chess, paid_on: day("2026-02-05") }], found) == "Chess, Calm"
}

test "any merchant can be a storefront" {
  listed = [Account { name: "Podcast", via: "Patreon", price: 5 }]
  expect owners_of(listed, [monthly("PATREON* MEMBERSHIP", 3), monthly("PATREON* MEMBERSHIP", 5)])
    == "-, Podcast"
}

test "weak evidence is only suggested" {
  expect owners_of([via_apple("Calm", 12.99)], [monthly(apple, 14.99)]) == "Calm?"
  expect owners_of([Account { name: "Netflix 4K" }], [monthly("NETFLIX.COM", 20)]) == "Netflix 4K?"
  expect owners_of(
    [Account { name: "Paper", via: "PayPal", price: 17 }],
    [monthly("PAYPAL *NYT", 17)],
  ) == "Paper?"
  expect owners_of(
    [Account { name: "Apple ID" }, Account { name: "Hulu", price: 3 }],
    [monthly(apple, 3)],
  ) == "-"
}

test "a cancelled account isn't blamed for a storefront's other series" {
  ends = day("2026-02-01")
  expect owners_of([Account { ..via_apple("Calm", 5), ends }], [monthly(apple, 5)]) == "Calm"
  expect owners_of([Account { ..via_apple("Calm"), ends }], [monthly(apple, 5)]) == "Calm?"
  expect owners_of([Account { ..via_apple("Calm", 5), ends }], [monthly(apple, 5, "2026-08-01")])
    == "Calm?"
}

test "a second series of one name is a new plan, unless both run at once" {
  listed = [Account { name: "Hulu (Dad)", price: 8 }]
  expect owners_of(listed, [monthly("HULU", 8), monthly("HULU", 18, "2026-09-01")])
    == "Hulu (Dad), Hulu (Dad)"
  expect owners_of(listed, [monthly("HULU", 8), monthly("HULU", 18)]) == "Hulu (Dad), Hulu (Dad)?"
}

table Price | amount: Amount {
  low       | 1
  middle    | 2
  high      | 3
}

test "the order of the list decides nothing" (prices: [Price?; 3], billed: [Price; 3]) {
  listed = List.filled_by(3, at => via_apple("App {at}", prices[at]?.amount))
  found = billed.map(price => monthly(apple, price.amount))
  expect owners_of(listed, found) == owners_of(listed.reversed(), found)
  expect paired(listed, found) == paired(listed, found.reversed()).reversed()
}

test "an account that only may have another series isn't ruled out" {
  found = [monthly("CALM.COM", 9.99), monthly(apple, 9.99)]
  (dad, mum) = (via_apple("Calm (Dad)", 9.99), via_apple("Calm (Mum)", 9.99))
  chess = via_apple("Chess", each(9.99, none))
  expect owners_of([dad, mum, chess], found)
    == "Calm (Dad)/Calm (Mum)?, Calm (Dad)/Calm (Mum)/Chess?"
  expect owners_of([dad, chess], found) == "Calm (Dad), Chess"
}

test "a storefront's series isn't given to one of two accounts at the same price" (
  prices: [Price?; 3],
  billed: [(Bool, Price); 3],
) {
  listed = List.filled_by(
    3,
    at => via_apple(["Calm (Dad)", "Calm (Mum)", "Chess"][at], prices[at]?.amount),
  )
  found = billed.map(
    ((is_named, price)) => monthly(if is_named { "CALM.COM" } else { apple }, price.amount)
  )
  owners = paired(listed, found)
  for at, owner in owners {
    :listed(winner) = owner else continue
    for rival, price in prices {
      if rival == winner or price != prices[winner] or billed[at].0 { continue }
      expect owners.has(:listed(rival))
    }
  }
}

test "a name may begin with a number, or with one of the bank's own words" {
  name = each("24 Hour Fitness", "Direct Line")
  expect owners_of([Account { name }], [monthly(name.upper_ascii(), 30)]) == name
}

test "a storefront doesn't win a service with a shorter name" {
  listed = [Account { name: "Microsoft" }, Account { name: "Xbox" }]
  expect owners_of(listed, [monthly("MICROSOFT*XBOX", 10)]) == "Xbox"
}

test "a service has the same owner whether or not its biller is on the list" {
  (biller, mark, via) = each(
    ("PayPal", "PAYPAL *", ""),
    ("Google", "GOOGLE *", ""),
    ("Amazon", "AMZN ", ""),
    ("Microsoft", "MICROSOFT*", ""),
    ("Patreon", "PATREON* ", ""),
    ("Patreon", "PATREON ", "Patreon"),
    ("Paddle", "PADDLE.NET* ", ""),
    ("Direct Pay", "DIRECT PAY*", ""),
    ("123Pay", "123PAY*", ""),
  )

  name = each("Max", "Calm", "Flickr", "Headspace Plus")
  listed = [Account { name, via }, Account { name: biller }]
  expect owners_of(listed[..each(1, 2)], [monthly(mark + name, 10)]) == name
}

test "a biller keeps a series that names no other account" {
  listed = ["Amazon", "Patreon", "Norton", "AP"].map(name => Account { name })
  found = ["AMAZON PRIME", "PATREON* MEMBERSHIP", "NORTON *AP1234567"].map(text => monthly(text, 9))
  expect owners_of(listed, found) == "Amazon, Patreon, Norton"
}

test "a weaker name in part of a series doesn't put its owner in doubt" {
  charges = repeated(:monthly, 3, "2026-01-05", "AUDIBLE AMZN.COM/BILL", 15)
    + repeated(:monthly, 3, "2026-04-05", "AUDIBLE NEWARK", 15)
  listed = [Account { name: "Amazon" }, Account { name: "Audible" }]
  expect owners_of(listed, [series_of(:monthly, charges)]) == "Audible"
}

test "an account keeps a series though another of its own came through a biller" {
  found = [monthly(each("HLU*HULU", "KLARNA*HULU"), 8), monthly("HULU", 8, "2026-05-05")]
  expect owners_of([Account { name: "Hulu" }, Account { name: "Klarna" }], found) == "Hulu, Hulu"
}

test "a service isn't taken for the biller of its own maker" {
  listed = ["Amazon", "Audible", "Uber", "Uber One"].map(name => Account { name })
  found = [monthly("AUDIBLE*AMZN.COM/BILL", 15), monthly("UBER ONE*UBER.COM", 10)]
  expect owners_of(listed, found) == "Audible, Uber One"
}

test "a cancelled account's price or date has to be in a series that names it" {
  hulu = Account { name: "Hulu", ends: day("2026-02-01") }
  found = [monthly("HULU", 8), monthly("HULU", 18, "2026-09-01"), monthly("CALM", 5, "2026-01-20")]
  borne_out = each(
    hulu,
    Account { ..hulu, paid_on: day("2026-01-20") },
    Account { ..hulu, price: 5, ends: none },
    Account { ..hulu, price: 8 },
    Account { ..hulu, price: 18, paid_on: day("2026-01-20") },
    Account { ..hulu, price: 5, paid_on: day("2026-02-05") },
  )

  expect owners_of([borne_out], found) == "Hulu, Hulu, -"
  doubted = Account { ..hulu, price: each(5, 9), paid_on: each(day("2026-01-20"), none) }
  expect owners_of([doubted], found) == "Hulu?, Hulu?, -"
}

test "another merchant's series isn't a change of plan, before or after the account's own" {
  times = Account { name: "The Times", price: 26, ends: day("2026-09-01") }
  gym = monthly("PLANET FITNESS TIMES SQ", 24.99, each("2026-01-17", "2026-09-17"))
  expect owners_of([times], [monthly("THE TIMES", 26, "2026-05-03"), gym])
    == "The Times, The Times?"
}

test "a storefront's series that began on the day of cancellation was running by then" {
  calm = Account { ..via_apple("Calm", 14.99), ends: day("2026-09-22") }
  expect owners_of([calm], [monthly(apple, 14.99, each("2026-09-21", "2026-09-22"))]) == "Calm"
  expect owners_of([calm], [monthly(apple, 14.99, "2026-09-23")]) == "Calm?"
}

test "a decided series is its account's, whatever the list says" {
  listed = [Account { name: "Hulu" }, Account { name: "Calm", price: 5, ends: day("2025-01-01") }]
  expect owners_of(listed, [monthly("HULU", 8)], first: 1) == "Calm"
}

test "a decided series is its account's best fit" {
  apps = [via_apple("Calm", 7), via_apple("Chess")]
  expect owners_of(apps, [monthly(apple, 15), monthly(apple, 7)], first: 0) == "Calm, Chess"

  hulu = [Account { name: "Hulu" }]
  (from, owners) = each(("2026-01-20", "Hulu, Hulu?"), ("2026-06-20", "Hulu, Hulu"))
  expect owners_of(hulu, [monthly("HULU", 8), monthly("HULU", 18, from)], first: 0) == owners
}

// Quarterly series, as the report shows them

test "a quarterly series is its account's, however its charges are worded" {
  (before, after) = each(("WHICH MAGAZINE", "WHICH ONLINE"), ("WHICH", "APPLE.COM/BILL"))
  lines = charged("02-10 05-10", "{before},30") + charged("08-10 11-10", "{after},30")
  list = "name,via,price,every,cancelled\nWhich,Apple,30,quarter,2026-06-01\n"
  expect subscriptions(list, lines) == ["Which: 30.00 quarterly"]
  expect report_on(list, lines).contains("Total to claim: 60.00")
}

test "a quarterly series is its account's, though another series has its name and price" {
  lines = charged(quarters, each("FLICKR,25", "APPLE.COM/BILL,9"))
    + charged("10-25 11-25 12-25", "FLICKR PRINTS,9")
  expect subscriptions("name,via,price,every\nFlickr,Apple,9,quarter\n", lines)
    .any(line => line.starts_with("Flickr: ") and line.ends_with(" quarterly"))
}

test "a storefront's quarterly series doesn't need the `paid on` date" {
  (name, via) = each(("Flickr", "Apple"), ("iCloud", ""))
  list = "name,via,price,every,paid on\n{name},{via},25,quarter,2025-11-10\n"
  expect subscriptions(list, charged(quarters, "APPLE.COM/BILL,25")) == ["{name}: 25.00 quarterly"]
}

test "a quarterly refund needs the same evidence as any other" {
  (row, line) = each(
    ("Max,,9,", "MAX FITNESS CLUB,25"),
    ("Flickr,Apple,25,", "APPLE.COM/BILL,25"),
    ("iCloud,,25,2026-01-03", "APPLE.COM/BILL,25"),
  )

  list = "name,via,price,paid on,every,cancelled\n{row},quarter,2026-02-01\n"
  printed = report_on(list, charged(quarters, line))
  expect printed.contains("Total to claim: 0.00") and printed.count("may be another account's") == 4
  decision = "2026-05-10,{line},charge,{row.cut(',').0}"
  expect report_on(list, charged(quarters, line), decision).contains("Total to claim: 100.00")
}

test "a tie for a quarterly series isn't guessed" {
  list = "name,via,price,every\nFlickr,Apple,25,quarter\nCalm,Apple,25,{each("quarter", "")}\n"
  expect subscriptions(list, charged(quarters, "APPLE.COM/BILL,25"))
    == ["APPLE.COM/BILL (perhaps Flickr or Calm): 25.00 quarterly"]
}

test "an account that ties for a quarterly series keeps its own, and its `every` settles it" {
  list = "name,every\nDropbox (work),quarter\nDropbox (home),"
  lines = charged(quarters, "DROPBOX,60") + charged("10-25 11-25 12-25", "DROPBOX,9")
  home = "Dropbox (home): 9.00 monthly"
  expect subscriptions(list, lines)
    == ["DROPBOX (perhaps Dropbox (work) or Dropbox (home)): 60.00 quarterly", home]
  expect subscriptions("{list}month", lines) == [home, "Dropbox (work): 60.00 quarterly"]
}

test "a date or a decision settles two quarterly accounts at one price" {
  date = each("2026-05-10", "2026-08-25")
  (paid_on, rows) = each((date, ""), ("", "{date},APPLE.COM/BILL,25,charge,Calm"))
  (flickr, calm) = ("Flickr,Apple,25,quarter,\n", "Calm,Apple,25,quarter,{paid_on}\n")
  list = "name,via,price,every,paid on\n" + each(flickr + calm, calm + flickr)
  lines = charged("{quarters} 05-25 08-25 11-25", "APPLE.COM/BILL,25")
  expect subscriptions(list, lines, rows) == ["Calm: 25.00 quarterly", "Flickr: 25.00 quarterly"]
  count = if date == "2026-05-10" { 4 } else { 3 }
  expect report_on(list, lines, rows).contains("Calm: 25.00 quarterly\n    {count} charges")
}

test "one account isn't given two quarterly series on a guess" {
  list = "name,price,every\nBeano (Ann),21,quarter\nBeano (Bob),,quarter\n"
  expect subscriptions(list, charged("{quarters} 08-25 11-25", "BEANO,21"))
    == List.filled(2, "BEANO (perhaps Beano (Ann)): 21.00 quarterly")
}

test "`quarter` doesn't beat a longer name" {
  list = "name,every\nWine Club,quarter\nOld Town Wine Club,\n"
  expect subscriptions(list, charged(quarters, "OLD TOWN WINE CLUB,50"))
    == ["OLD TOWN WINE CLUB (perhaps Wine Club or Old Town Wine Club): 50.00 quarterly"]
}
