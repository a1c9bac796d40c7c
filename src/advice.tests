// These tests read what the report tells the executor, given a list and a statement.
import ./fixtures { Month, Months }
import ./samples {
  Biller, already_cancelled, charged, check_it, close_it, instructions, keep_it, lines_under,
  monthly, quarters, report_on, stop_it, subscriptions, told, wait_for,
}

test "a namesake's series doesn't pay for the files, so its payer waits only while it does" {
  list = "name,price,family files\nDropbox (home),9.99,yes\nDropbox (work),30,\nPayPal,,\n"
  lines = monthly("DROPBOX", [10, 11, 12]) + monthly("PAYPAL *DROPBOX", [10, 11, 12], "30.00")
  expect told(list, lines) == [keep_it, wait_for("Dropbox (home)"), wait_for("Dropbox (home)")]
  cancelled = list.replace("files", "files,cancelled").replace("30,", "30,,2026-12-20")
  expect told(cancelled, lines) == [keep_it, already_cancelled, close_it]
}

test "Office's brand doesn't make a Microsoft Store series its own" {
  printed = report_on(
    "name,price,cancelled\nOffice 365,9.99,2026-10-20\n",
    monthly("MICROSOFT STORE", [10, 11, 12]),
  )
  expect lines_under("UNKNOWN SUBSCRIPTIONS", printed)[0] == "MICROSOFT STORE: 9.99 monthly"
  expect lines_under("CHARGES AFTER CANCELLATION", printed) == ["None."]
}

test "a later charge to check isn't passed over as already cancelled" {
  norton = "2026-03-09,NORTON *AP1234567,94.99\n"
  expect told("name,every,cancelled\nNorton,year,2026-02-01\n", norton) == [check_it]
  expect told(
    "name,every,cancelled\nNorton,year,2026-03-09\n",
    norton + "2026-03-20,NORTON REFUND,-40.00\n",
  ) == [already_cancelled]
  expect told(
    "name,via,cancelled\nCalm,Apple,2026-10-01\n",
    monthly("APPLE.COM/BILL", [9, 10, 11, 12], "14.99"),
  ) == [check_it]
  expect told(
    "name,cancelled,family files\nAdobe Acrobat,2026-02-01,\nAdobe Lightroom,,yes\n",
    "2026-03-09,ADOBE ACROBAT PRO,239.88\n",
  ) == [wait_for("Adobe Lightroom"), keep_it]
}

// The kinds of line that a statement may have for Calm, which Apple may bill.
table Line | description: Str  | amount: Str {
  named    | "CALM.COM"        | "14.99"
  purchase | "CALM.COM"        | "200.00"
  hidden   | "APPLE.COM/BILL"  | "14.99"
  credit   | "CALM.COM REFUND" | "-14.99"
}

test "a cancelled account's instruction agrees with its refund and its renewals" (
  billed: Map<Line, Months>,
  last_month: Month,
  is_yearly: Bool,
  has_price: Bool,
) {
  ends = "2026-{last_month.zero_pad(2)}-08"
  (cadence, price) = (if is_yearly { "year" } else { "" }, if has_price { "14.99" } else { "" })
  list = "name,via,cancelled,every,price,family files\nCalm,Apple,{ends},{cadence},{price},"
  lines =
    billed.map((line, months) => monthly(line.description, months.keys(), line.amount)).join("")
  printed = report_on(list, lines)

  has_later_check = lines_under("CHARGES AFTER CANCELLATION", printed).any(
    row => row.contains("check:") and not row.contains("a credit") and not row.starts_with(ends)
  )
  renewals = lines_under("NEXT RENEWALS", printed).filter(row => row.contains("  Calm"))
  expected = if renewals.any(row => not row.contains("(by the list")) {
    stop_it
  } else if has_later_check or not renewals.is_empty() {
    check_it
  } else {
    already_cancelled
  }

  expect instructions(printed) == [expected]
  expect told(list + "\nDiary,Calm,,,,yes", lines)[0]
    == if expected == already_cancelled { already_cancelled } else { wait_for("Diary") }
  expect told(list + "yes", lines)
    == ["Save its family files now: it's cancelled, so they may be deleted."]
}

test "whoever pays for the files' `via` waits too" {
  list = "name,via,family files\nLightroom,Creative Cloud,yes\nCreative Cloud,,\nPayPal,,\n"
  expect told(list, monthly("PAYPAL *CREATIVE CLOUD", [10, 11, 12]))
    == [keep_it, wait_for("Lightroom"), wait_for("Lightroom")]
}

test "`paid on` finds a storefront's lone charge for the files" {
  list = "name,via,paid on,family files\niCloud,Apple,2026-03-08,yes\nPayPal,,,\n"
  expect told(list, monthly("PAYPAL *APPLE.COM/BILL", [3])) == [keep_it, wait_for("iCloud")]
}

// A place in a list of five accounts.
type Place = Int where 0 <= it <= 4

test "exactly the accounts on the way from unsaved files to the card wait" (
  vias: [Place?; 5],
  paid: Place,
  months: Months,
) {
  names = ["Album", "Bundle", "Carrier", "Dealer", "Estate"]
  rows = List.filled_by(5, at => {
    via = if vias[at] is some(other) { names[other] } else { "" }
    "{names[at]},{via},{if at == 0 { "yes" } else { "" }}\n"
  })

  var way: List<Place> = [0]
  while vias[way[way.size - 1]] is some(next) and not way.has(next) { way.push(next) }
  waits = [1, 2, 3, 4, paid].map(at => way.any(step => step == at))
  expect told(
    "name,via,family files\n{rows.join("")}PayPal,,\n",
    monthly("PAYPAL *{names[paid]}", months.keys()),
  )[1..] == waits.map(must_wait => if must_wait { wait_for("Album") } else { copy close_it })
}

test "a price or a date shows who pays a storefront, however often it charges" (months: Months) {
  paid = months.keys().sorted()
  clue = each("9.99,", ",2026-{paid[0].zero_pad(2)}-08")
  list = "name,via,price,paid on,family files\niCloud,Apple,{clue},yes\nPayPal,,,,\n"
  expect told(list, monthly("PAYPAL *APPLE.COM/BILL", paid)) == [keep_it, wait_for("iCloud")]
}

test "the other services of the files' `via` don't wait" (months: Months) {
  list = "name,via,family files\nFlickr,Patreon,yes\nPatreon,,\nCalm,Patreon,\n"
  expect told(list, monthly("PATREON* CALM", months.keys()))
    == [keep_it, wait_for("Flickr"), close_it]
}

test "a biller waits even if its longer name wins the files' series" {
  expect told("name,family files\nFlickr,yes\nPatreon,\n", monthly("PATREON FLICKR", [10, 11, 12]))
    == [keep_it, wait_for("Flickr")]
}

test "whoever pays for an account that waits by its brand waits too" {
  list = "name,family files\nOneDrive,yes\nOffice 365,\nPayPal,\nHulu,\n"
  lines = monthly("PAYPAL *MICROSOFT OFFICE 365", [9, 10, 11, 12])
    + monthly("PAYPAL *HULU", [9, 10, 11, 12], "18.99")
  expect told(list, lines) == [keep_it, wait_for("OneDrive"), wait_for("OneDrive"), close_it]
}

// How the list or the statement shows who pays for an account.
type Evidence = via | billed_as | one_charge | series

test "exactly those who pay for a waiting account wait, however long the chain" (
  payers: [(Place, Evidence); 4],
  is_reversed: Bool,
) {
  names = ["Album Plus", "Bundle", "Carrier", "Dealer", "PayPal"]
  var rows = List<Text>(), lines = ""
  for at, (payer, evidence) in payers {
    (description, price) = ("{names[payer]} *{names[at]}", "{4.pow(at)}.00")
    via = if evidence == :via { names[payer] } else { "" }
    rows.push("{names[at]},{via},{if evidence == :billed_as { description[..] } else { "" }}\n")
    if evidence == :one_charge { lines += monthly(description, [3], price) }
    if evidence == :series { lines += monthly(description, [10, 11, 12], price) }
  }

  rows.push("PayPal\n")
  var way: List<Place> = [0]
  while payers.get(way[way.size - 1]) is some((next, _)) and not way.has(next) { way.push(next) }
  var expected = List.filled(5, copy close_it)
  for at in way { expected[at] = wait_for("Album Photos") }
  if is_reversed {
    rows.reverse()
    expected.reverse()
  }

  expect told("name,via,billed as,family files\nAlbum Photos,,,yes\n{rows.join("")}", lines)[1..]
    == expected
}

test "a biller waits for a waiting account, though its longer name wins the series" {
  list = "name,family files\nOneDrive,yes\nXbox,\nKlarna,\nHeadspace,\n"
  lines = monthly("KLARNA XBOX", [10, 11, 12]) + monthly("KLARNA HEADSPACE", [10, 11, 12], "40.00")
  expect told(list, lines) == [keep_it, wait_for("OneDrive"), wait_for("OneDrive"), close_it]
}

test "a service doesn't wait for its waiting biller, though that's named after it" {
  (via, months) = each(("", [10, 11, 12][..]), ("PayPal", [3][..]))
  expect told(
    "name,via,family files\nOneDrive,,yes\nXbox,PayPal,\nPayPal,,\nHulu,{via},\n",
    monthly("HULU PAYPAL", months),
  ) == [keep_it, wait_for("OneDrive"), wait_for("OneDrive"), close_it]
}

test "a cancelled account passes waiting on only while it waits itself" {
  list = "name,cancelled,family files\nOneDrive,,yes\nOffice 365,2026-11-30,\nPayPal,,\n"
  expect told(list, monthly("PAYPAL *OFFICE 365", [9, 10, 11]))
    == [keep_it, already_cancelled, close_it]
  expect told(list, monthly("PAYPAL *OFFICE 365", [10, 11, 12]))
    == [keep_it, wait_for("OneDrive"), wait_for("OneDrive")]
}

test "a name at another price isn't enough for a refund, unless `paid on` agrees" {
  list = "name,price,paid on,cancelled\nMax,16.99,,2026-10-01\nHulu,10.00,2026-09-08,2026-10-01\nNetflix,18.00,,\n"
  months: List<Int> = [9, 10, 11, 12]
  printed = report_on(
    list,
    monthly("MAX FITNESS CLUB", months, "40.00")
      + monthly("HULU", months, "10.99")
      + monthly("NETFLIX", months, "17.99"),
  )
  expect lines_under("CHARGES AFTER CANCELLATION", printed).last() == "Total to claim: 32.97"
  expect lines_under("SUBSCRIPTIONS THAT MAY BE ON THE LIST", printed)
    == ["MAX FITNESS CLUB (perhaps Max): 40.00 monthly", "4 charges from 2026-09-08 to 2026-12-08"]
  expect instructions(printed) == [check_it, stop_it, close_it]
}

test "a brand doesn't wait because a waiting biller pays for one of its services" (months: Months) {
  list = "name,family files\nFlickr,yes\nKlarna,\nYouTube,\nGoogle,\nGmail,\n"
  lines = monthly("KLARNA*FLICKR", [3], "71.99") + monthly("KLARNA*YOUTUBE", months.keys())
  expect told(list, lines) == [keep_it, wait_for("Flickr"), close_it, close_it, close_it]
}

test "a storefront waits even if it comes after a waiting account's asterisk" {
  (name, mark) = each(("PayPal", "PAYPAL"), ("Amazon", "AMZN.COM/BILL"), ("Apple ID", "ITUNES.COM"))
  expect told("name,family files\nOneDrive,yes\nXbox,\n{name},\n", monthly("XBOX*{mark}", [3]))
    == [keep_it, wait_for("OneDrive"), wait_for("OneDrive")]
}

test "a waiting account's row may give its biller by a brand, or by what's in parentheses" {
  (cells, biller) =
    each(("Apple,", "Apple ID"), (",APPLE.COM/BILL", "Apple ID"), ("BT,", "Broadband (BT)"))
  expect told(
    "name,via,billed as,family files\nOneDrive,,,yes\nXbox,{cells}\n{biller}\nCalm,{cells}\n",
    "",
  ) == [keep_it, wait_for("OneDrive"), wait_for("OneDrive"), close_it]
}

test "a decided lone charge is billing while it's owed, or is to renew" {
  (cadence, credit, instruction) = each(
    ("", "", stop_it),
    ("year", "2026-04-01,NLOK,-95\n", stop_it),
    ("", "2026-04-01,NLOK,-95\n", already_cancelled),
  )

  (list, line) = ("name,every,cancelled\nNorton,{cadence},2026-02-01\n", "2026-03-09,NLOK,95")
  expect told(list, "{line}\n{credit}", "{line},charge,Norton") == [instruction]
}

test "a decided series that has ended isn't billing, though it's owed" {
  list = "name,cancelled\nNorton,2026-02-01\n"
  lines = "2026-03-09,NLOK,9\n2026-04-09,NLOK,9\n"
  printed = report_on(list, lines, "2026-03-09,NLOK,9,charge,Norton")
  expect printed.contains("Total to claim: 18.00") and instructions(printed) == [already_cancelled]
}

test "a lone charge that's a purchase, or another account's, makes none wait" {
  list = "name,family files\nFlickr,yes\nSmugMug,\nPayPal,\n"
  line = "2026-03-06,PAYPAL *SMUGMUG FLICKR,71.99"
  expect told(list, "{line}\n") == [keep_it, wait_for("Flickr"), wait_for("Flickr")]

  printed = report_on(list, "{line}\n", line + each(",purchase", ",charge,SmugMug"))
  expect instructions(printed) == [keep_it, close_it, close_it]
  expect lines_under("ACCOUNTS WITH NO VISIBLE PAYMENT", printed)[0].starts_with("Flickr ")
}

test "a biller that's given its service's charge still waits for the files" {
  (biller, mark) =
    each(("PayPal", "PAYPAL *"), ("PayPal", "PAYPAL INST XFER "), ("Klarna", "KLARNA*"))
  line = "2026-03-06,{mark}FLICKR,7.99"
  lines = "{line}\n" + each("", "2026-04-06,{mark}FLICKR,7.99\n")
  expect told("name,family files\nFlickr,yes\n{biller},\n", lines, "{line},charge,{biller}")
    == [keep_it, wait_for("Flickr")]
}

test "waiting passes to whoever pays a decided charge, unless that's repaid" {
  list = "name,cancelled,family files\nOneDrive,,yes\nXbox,2026-02-01,\nPayPal,,\n"
  line = "2026-03-06,PAYPAL *GAME PASS,60"
  expect told(list, "{line}\n", "{line},charge,Xbox")
    == [keep_it, wait_for("OneDrive"), wait_for("OneDrive")]
  expect told(list, "{line}\n2026-03-09,PAYPAL *GAME PASS,-60\n", "{line},charge,Xbox")
    == [keep_it, already_cancelled, close_it]
}

test "a refund is shown under its own account alone, last on its day, even if it pays nothing" {
  list = "name,cancelled\nHulu,2026-11-30\nCalm,2026-12-01\n"
  lines = "2026-11-06,HULU,9\n2026-12-06,HULU,9\n2026-12-09,HULU,-9\n2026-12-09,CALM,5\n"
  printed = report_on(list, lines, "2026-12-09,HULU,9,refund,Calm")
  expect lines_under("CHARGES AFTER CANCELLATION", printed) == [
    "Hulu, cancelled as of 2026-11-30: claim 9.00",
    "2026-12-06  9.00  HULU  card.csv:4  claim",
    "Calm, cancelled as of 2026-12-01: claim 0.00",
    "2026-12-09  5.00  CALM  card.csv:6  check: not part of a series",
    "2026-12-09  9.00  HULU  card.csv:5  deducted 0.00",
    "Total to claim: 9.00",
  ]
}

test "the order of the decisions makes no difference" {
  lines = "2026-03-09,NLOK,9\n2026-03-09,GEN,7\n2026-04-01,BANK,-5\n2026-04-01,DISPUTE,-20\n"
  rows = [
    "2026-03-09,NLOK,9,charge,Norton",
    "2026-03-09,GEN,7,charge,Norton",
    "2026-04-01,BANK,5,refund,Norton",
    "2026-04-01,DISPUTE,20,refund,Norton",
  ]

  list = "name,cancelled\nNorton,2026-02-01\n"
  printed = report_on(list, lines, rows.join("\n"))
  expect printed.contains("deducted 11.00")
  expect report_on(list, lines, rows.reversed().join("\n")) == printed
}

test "a quarterly series is its account's, however its charges are worded" {
  (before, after) = each(("WHICH MAGAZINE", "WHICH ONLINE"), ("WHICH", "APPLE.COM/BILL"))
  lines = charged("02-10 05-10", "{before},30") + charged("08-10 11-10", "{after},30")
  list = "name,via,price,every,cancelled\nWhich,Apple,30,quarter,2026-06-01\n"
  expect subscriptions(list, lines) == ["Which: 30.00 quarterly"]
  expect report_on(list, lines).contains("Total to claim: 60.00")
}

test "a quarterly series is its account's, though another series has its name and price" {
  lines = charged(quarters, each("FLICKR,25", "APPLE.COM/BILL,9"))
    + charged("10-25 11-25 12-25", "FLICKR PRINTS,9")
  expect subscriptions("name,via,price,every\nFlickr,Apple,9,quarter\n", lines)
    .any(line => line.starts_with("Flickr: ") and line.ends_with(" quarterly"))
}

test "a storefront's quarterly series doesn't need the `paid on` date" {
  (name, via) = each(("Flickr", "Apple"), ("iCloud", ""))
  list = "name,via,price,every,paid on\n{name},{via},25,quarter,2025-11-10\n"
  expect subscriptions(list, charged(quarters, "APPLE.COM/BILL,25")) == ["{name}: 25.00 quarterly"]
}

test "a quarterly refund needs the same evidence as any other" {
  (row, line) = each(
    ("Max,,9,", "MAX FITNESS CLUB,25"),
    ("Flickr,Apple,25,", "APPLE.COM/BILL,25"),
    ("iCloud,,25,2026-01-03", "APPLE.COM/BILL,25"),
  )

  list = "name,via,price,paid on,every,cancelled\n{row},quarter,2026-02-01\n"
  printed = report_on(list, charged(quarters, line))
  expect printed.contains("Total to claim: 0.00") and printed.count("may be another account's") == 4
  decision = "2026-05-10,{line},charge,{row.cut(',').0}"
  expect report_on(list, charged(quarters, line), decision).contains("Total to claim: 100.00")
}

test "a tie for a quarterly series isn't guessed" {
  list = "name,via,price,every\nFlickr,Apple,25,quarter\nCalm,Apple,25,{each("quarter", "")}\n"
  expect subscriptions(list, charged(quarters, "APPLE.COM/BILL,25"))
    == ["APPLE.COM/BILL (perhaps Flickr or Calm): 25.00 quarterly"]
}

test "an account that ties for a quarterly series keeps its own, and its `every` settles it" {
  list = "name,every\nDropbox (work),quarter\nDropbox (home),"
  lines = charged(quarters, "DROPBOX,60") + charged("10-25 11-25 12-25", "DROPBOX,9")
  home = "Dropbox (home): 9.00 monthly"
  expect subscriptions(list, lines)
    == ["DROPBOX (perhaps Dropbox (work) or Dropbox (home)): 60.00 quarterly", home]
  expect subscriptions("{list}month", lines) == [home, "Dropbox (work): 60.00 quarterly"]
}

test "a date or a decision settles two quarterly accounts at one price" {
  date = each("2026-05-10", "2026-08-25")
  (paid_on, rows) = each((date, ""), ("", "{date},APPLE.COM/BILL,25,charge,Calm"))
  (flickr, calm) = ("Flickr,Apple,25,quarter,\n", "Calm,Apple,25,quarter,{paid_on}\n")
  list = "name,via,price,every,paid on\n" + each(flickr + calm, calm + flickr)
  lines = charged("{quarters} 05-25 08-25 11-25", "APPLE.COM/BILL,25")
  expect subscriptions(list, lines, rows) == ["Calm: 25.00 quarterly", "Flickr: 25.00 quarterly"]
  count = if date == "2026-05-10" { 4 } else { 3 }
  expect report_on(list, lines, rows).contains("Calm: 25.00 quarterly\n    {count} charges")
}

test "one account isn't given two quarterly series on a guess" {
  list = "name,price,every\nBeano (Ann),21,quarter\nBeano (Bob),,quarter\n"
  expect subscriptions(list, charged("{quarters} 08-25 11-25", "BEANO,21"))
    == List.filled(2, "BEANO (perhaps Beano (Ann)): 21.00 quarterly")
}

test "a quarterly account's refund has no charge that a longer name wins" {
  list = "name,every,cancelled\nWine Club,quarter,2026-06-01\nOld Town Wine Club,{each("", "quarter")},\n"
  lines = charged("02-10 05-10", "WINE CLUB,89") + charged("08-10", "OLD TOWN WINE CLUB,50")
  printed = report_on(list, lines)
  expect printed.contains("Total to claim: 0.00")
  expect subscriptions(list, lines) == ["Wine Club: 89.00 quarterly, ended"]
  expect printed.contains("Old Town Wine Club: 1 charge, most recently 50.00")
}

test "`quarter` doesn't beat a longer name" {
  list = "name,every\nWine Club,quarter\nOld Town Wine Club,\n"
  expect subscriptions(list, charged(quarters, "OLD TOWN WINE CLUB,50"))
    == ["OLD TOWN WINE CLUB (perhaps Wine Club or Old Town Wine Club): 50.00 quarterly"]
}

test "quarterly accounts each get their own series, though one's name is in the other's" {
  (short, long) = ("Wine Club,quarter\n", "Old Town Wine Club,quarter\n")
  (first, second) = each((quarters, "08-25 11-25"), ("08-25 11-25", quarters))
  lines = charged(first, "WINE CLUB,89") + charged(second, "OLD TOWN WINE CLUB,50")
  expect subscriptions("name,every\n" + each(short + long, long + short), lines)
    == ["Old Town Wine Club: 50.00 quarterly", "Wine Club: 89.00 quarterly"]
}

test "a quarterly series has the charges that are decided to be its own, and no others" {
  list = "name,every,cancelled\nBeano,quarter,2026-01-01\nDandy,,\n"
  lines = charged("02-10 05-10 08-10", "BEANO,20") + charged("11-10", "DC THOMSON,20")
  (row, total) = each(
    ("", 60),
    ("2026-11-10,DC THOMSON,20,charge,Beano", 80),
    ("2026-05-10,BEANO,20,charge,Dandy", 40),
    ("2026-05-10,BEANO,20,purchase", 40),
  )

  printed = report_on(list, lines, row)
  expect printed.contains("Beano: 20.00 quarterly")
    and printed.contains("{total / 20} charges from")
  expect printed.contains("Total to claim: {total}.00")
}

test "one charge of a quarterly account is no subscription, and gives no renewal" {
  printed = report_on("name,every\nBeano,quarter\n", charged("11-10", "BEANO,20"))
  expect lines_under(each("SUBSCRIPTIONS ON THE LIST", "NEXT RENEWALS"), printed) == ["None."]
}

test "a quarterly account doesn't go on into its namesake's charges" {
  list = "name,price,every,cancelled\nWine Club (red),89,quarter,2026-06-01\nWine Club (white),59,quarter,\n"
  lines = charged("02-10 05-10", "WINE CLUB,89") + charged("05-12 08-12 11-12", "WINE CLUB,59")
  expect subscriptions(list, lines)
    == ["Wine Club (red): 89.00 quarterly, ended", "Wine Club (white): 59.00 quarterly"]
}

test "a charge can be decided for each of two namesakes that take turns" {
  list = "name,price\nDropbox (work),20\nDropbox (photos),50\n"
  lines = charged("10-05 11-05", "DROPBOX,20") + charged("12-05", "DROPBOX,50")
  rows =
    "2026-10-05,DROPBOX,20,charge,Dropbox (work)\n2026-12-05,DROPBOX,50,charge,Dropbox (photos)"
  expect subscriptions(list, lines, rows) == ["Dropbox (work): 20.00 monthly"]
}

test "a quarterly series crosses a new amount and wording only between two decided charges" {
  list = "name,every\nBeano,quarter\n"
  (first, second) = ("2026-08-10,BEANO,20", "2026-11-10,BEANO COMIC,25")
  lines = "{first}\n{second}\n"
  expect subscriptions(list, lines, each("", "{first},charge,Beano", "{second},charge,Beano")) == []
  expect subscriptions(list, lines, "{first},charge,Beano\n{second},charge,Beano")
    == ["Beano: 25.00 quarterly"]
}

// What a row may say of a charge of 9.99 on 8 March, and whether that makes it the account's.
table Clue    | cells: Str        | agrees: Bool {
  absent      | ","               | false
  price       | "9.99,"           | true
  date        | ",2026-03-08"     | true
  price_alone | "9.99,2026-04-08" | true
  date_alone  | "5.00,2026-03-08" | false
  other_date  | ",2026-04-08"     | false
}

test "exactly those who bill for unsaved files wait, however much of the name one charge has" (
  biller: Biller,
  clue: Clue,
) {
  (name, service) = each(
    ("Flickr Pro", "FLICKR PRO"),
    ("Flickr Pro", "FLICKR"),
    ("The Flickr Plan (Dad)", "Flickr.com 4029357733 RENEWAL"),
    ("500px Pro", "500PX"),
  )

  list = "name,billed as,price,paid on,family files\n{name},,{clue.cells},yes\n"
    + Biller.all.map(each => "{each.row}\n").join("")
  expect told(list, monthly(biller.mark + service, [3]))[1..]
    == Biller.all.map(each => if each == biller { wait_for(name) } else { copy close_it })
}

test "a lone charge under the first word is shown as one with the whole name is, if the row agrees" (
  biller: Biller?,
  clue: Clue,
) {
  list = "name,billed as,price,paid on,every,cancelled\nNorton Plus,,{clue.cells},year,2026-02-01\n{biller?.row else ""}"
  lines = monthly("{biller?.mark else ""}NORTON PLUS", [3])
  printed = report_on(list, lines.replace("PLUS", "1234"))
  if clue.agrees {
    expect printed == report_on(list, lines).replace("PLUS", "1234")
  } else {
    expect instructions(printed)[0] == already_cancelled and not printed.contains("NORTON")
  }
}

test "a first word counts for nothing in a charge that's decided, or names another account" {
  list =
    "name,price,cancelled,family files\nAdobe Lightroom,9,,yes\nAdobe Stock,,2026-12-01,\nPayPal\n"
  (description, verdict) = each(
    ("PAYPAL *ADOBE STOCK", ""),
    ("PAYPAL ADOBE STOCK*ADOBE.COM", ""),
    ("PAYPAL *CASA ADOBE", ""),
    ("PAYPAL *ADOBERIA", ""),
    ("PAYPAL *ADOBE", "purchase"),
    ("PAYPAL *ADOBE", "charge,Adobe Stock"),
  )

  line = "2026-03-06,{description},9"
  printed = report_on(list, "{line}\n", if verdict == "" { "" } else { "{line},{verdict}" })
  expect instructions(printed) == [keep_it, already_cancelled, close_it]
  expect lines_under("ACCOUNTS WITH NO VISIBLE PAYMENT", printed)[0].starts_with("Adobe Lightroom ")
}

test "a storefront isn't the merchant of a charge that it only bills" {
  list = "name,family files\nGoogle Photos,yes\nApple Photos,yes\nPayPal,\n"
  lines = monthly(each("PAYPAL *GOOGLE CALM", "PAYPAL *APPLE.COM/BILL"), [3])
  expect told(list, lines) == [keep_it, keep_it, close_it]
}

test "waiting passes on from the payer of a charge under a shorter name" {
  list = "name,via,family files\nFlickr Pro,,yes\nPayPal,Monzo,\nMonzo,,\n"
  expect told(list, monthly("PAYPAL *FLICKR", [3]))
    == [keep_it, wait_for("Flickr Pro"), wait_for("Flickr Pro")]
}

test "two quarterly series don't vouch for each other by swapping their charges" {
  list = "name,price,every,paid on\nBeano (Ann),20,quarter,2026-02-10\nBeano (Bob),22,quarter,\n"
  lines = charged("02-10 05-10 11-12", "BEANO,20") + charged("05-08 08-08 11-08", "BEANO,22")
  expect subscriptions(list, lines)
    == ["Beano (Ann): 20.00 quarterly", "Beano (Bob): 22.00 quarterly"]
}
