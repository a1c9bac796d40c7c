// These tests read what the report tells the executor, given a list and a statement.
import ./fixtures { Month, Months }
import ./samples {
  already_cancelled, charged, check_it, close_it, instructions, keep_it, lines_under, monthly,
  quarters, report_on, stop_it, subscriptions, told, wait_for,
}

test "Office's brand doesn't make a Microsoft Store series its own" {
  printed = report_on(
    "name,price,cancelled\nOffice 365,9.99,2026-10-20\n",
    monthly("MICROSOFT STORE", [10, 11, 12]),
  )
  expect lines_under("UNKNOWN SUBSCRIPTIONS", printed)[0] == "MICROSOFT STORE: 9.99 monthly"
  expect lines_under("CHARGES AFTER CANCELLATION", printed) == ["None."]
}

test "a later charge to check isn't passed over as already cancelled" {
  norton = "2026-03-09,NORTON *AP1234567,94.99\n"
  expect told("name,every,cancelled\nNorton,year,2026-02-01\n", norton) == [check_it]
  expect told(
    "name,every,cancelled\nNorton,year,2026-03-09\n",
    norton + "2026-03-20,NORTON REFUND,-40.00\n",
  ) == [already_cancelled]
  expect told(
    "name,via,cancelled\nCalm,Apple,2026-10-01\n",
    monthly("APPLE.COM/BILL", [9, 10, 11, 12], "14.99"),
  ) == [check_it]
  expect told(
    "name,cancelled,family files\nAdobe Acrobat,2026-02-01,\nAdobe Lightroom,,yes\n",
    "2026-03-09,ADOBE ACROBAT PRO,239.88\n",
  ) == [wait_for("Adobe Lightroom"), keep_it]
}

// The kinds of line that a statement may have for Calm, which Apple may bill.
table Line | description: Str  | amount: Str {
  named    | "CALM.COM"        | "14.99"
  purchase | "CALM.COM"        | "200.00"
  hidden   | "APPLE.COM/BILL"  | "14.99"
  credit   | "CALM.COM REFUND" | "-14.99"
}

test "a cancelled account's instruction agrees with its refund and its renewals" (
  billed: Map<Line, Months>,
  last_month: Month,
  is_yearly: Bool,
  has_price: Bool,
) {
  ends = "2026-{last_month.zero_pad(2)}-08"
  (cadence, price) = (if is_yearly { "year" } else { "" }, if has_price { "14.99" } else { "" })
  list = "name,via,cancelled,every,price,family files\nCalm,Apple,{ends},{cadence},{price},"
  lines =
    billed.map((line, months) => monthly(line.description, months.keys(), line.amount)).join("")
  printed = report_on(list, lines)

  has_later_check = lines_under("CHARGES AFTER CANCELLATION", printed).any(
    row => row.contains("check:") and not row.contains("a credit") and not row.starts_with(ends)
  )
  renewals = lines_under("NEXT RENEWALS", printed).filter(row => row.contains("  Calm"))
  expected = if renewals.any(row => not row.contains("(by the list")) {
    stop_it
  } else if has_later_check or not renewals.is_empty() {
    check_it
  } else {
    already_cancelled
  }

  expect instructions(printed) == [expected]
  expect told(list + "\nDiary,Calm,,,,yes", lines)[0]
    == if expected == already_cancelled { already_cancelled } else { wait_for("Diary") }
  expect told(list + "yes", lines)
    == ["Save its family files now: it's cancelled, so they may be deleted."]
}

test "a name at another price isn't enough for a refund, unless `paid on` agrees" {
  list = "name,price,paid on,cancelled\nMax,16.99,,2026-10-01\nHulu,10.00,2026-09-08,2026-10-01\nNetflix,18.00,,\n"
  months: List<Int> = [9, 10, 11, 12]
  printed = report_on(
    list,
    monthly("MAX FITNESS CLUB", months, "40.00")
      + monthly("HULU", months, "10.99")
      + monthly("NETFLIX", months, "17.99"),
  )
  expect lines_under("CHARGES AFTER CANCELLATION", printed).last() == "Total to claim: 32.97"
  expect lines_under("SUBSCRIPTIONS THAT MAY BE ON THE LIST", printed)
    == ["MAX FITNESS CLUB (perhaps Max): 40.00 monthly", "4 charges from 2026-09-08 to 2026-12-08"]
  expect instructions(printed) == [check_it, stop_it, close_it]
}

test "a decided lone charge is billing while it's owed, or is to renew" {
  (cadence, credit, instruction) = each(
    ("", "", stop_it),
    ("year", "2026-04-01,NLOK,-95\n", stop_it),
    ("", "2026-04-01,NLOK,-95\n", already_cancelled),
  )

  (list, line) = ("name,every,cancelled\nNorton,{cadence},2026-02-01\n", "2026-03-09,NLOK,95")
  expect told(list, "{line}\n{credit}", "{line},charge,Norton") == [instruction]
}

test "a decided series that has ended isn't billing, though it's owed" {
  list = "name,cancelled\nNorton,2026-02-01\n"
  lines = "2026-03-09,NLOK,9\n2026-04-09,NLOK,9\n"
  printed = report_on(list, lines, "2026-03-09,NLOK,9,charge,Norton")
  expect printed.contains("Total to claim: 18.00") and instructions(printed) == [already_cancelled]
}

test "a refund is shown under its own account alone, last on its day, even if it pays nothing" {
  list = "name,cancelled\nHulu,2026-11-30\nCalm,2026-12-01\n"
  lines = "2026-11-06,HULU,9\n2026-12-06,HULU,9\n2026-12-09,HULU,-9\n2026-12-09,CALM,5\n"
  printed = report_on(list, lines, "2026-12-09,HULU,9,refund,Calm")
  expect lines_under("CHARGES AFTER CANCELLATION", printed) == [
    "Hulu, cancelled as of 2026-11-30: claim 9.00",
    "2026-12-06  9.00  HULU  card.csv:4  claim",
    "Calm, cancelled as of 2026-12-01: claim 0.00",
    "2026-12-09  5.00  CALM  card.csv:6  check: not part of a series",
    "2026-12-09  9.00  HULU  card.csv:5  deducted 0.00",
    "Total to claim: 9.00",
  ]
}

test "the order of the decisions makes no difference" {
  lines = "2026-03-09,NLOK,9\n2026-03-09,GEN,7\n2026-04-01,BANK,-5\n2026-04-01,DISPUTE,-20\n"
  rows = [
    "2026-03-09,NLOK,9,charge,Norton",
    "2026-03-09,GEN,7,charge,Norton",
    "2026-04-01,BANK,5,refund,Norton",
    "2026-04-01,DISPUTE,20,refund,Norton",
  ]

  list = "name,cancelled\nNorton,2026-02-01\n"
  printed = report_on(list, lines, rows.join("\n"))
  expect printed.contains("deducted 11.00")
  expect report_on(list, lines, rows.reversed().join("\n")) == printed
}

test "a quarterly series is its account's, however its charges are worded" {
  (before, after) = each(("WHICH MAGAZINE", "WHICH ONLINE"), ("WHICH", "APPLE.COM/BILL"))
  lines = charged("02-10 05-10", "{before},30") + charged("08-10 11-10", "{after},30")
  list = "name,via,price,every,cancelled\nWhich,Apple,30,quarter,2026-06-01\n"
  expect subscriptions(list, lines) == ["Which: 30.00 quarterly"]
  expect report_on(list, lines).contains("Total to claim: 60.00")
}

test "a quarterly series is its account's, though another series has its name and price" {
  lines = charged(quarters, each("FLICKR,25", "APPLE.COM/BILL,9"))
    + charged("10-25 11-25 12-25", "FLICKR PRINTS,9")
  expect subscriptions("name,via,price,every\nFlickr,Apple,9,quarter\n", lines)
    .any(line => line.starts_with("Flickr: ") and line.ends_with(" quarterly"))
}

test "a storefront's quarterly series doesn't need the `paid on` date" {
  (name, via) = each(("Flickr", "Apple"), ("iCloud", ""))
  list = "name,via,price,every,paid on\n{name},{via},25,quarter,2025-11-10\n"
  expect subscriptions(list, charged(quarters, "APPLE.COM/BILL,25")) == ["{name}: 25.00 quarterly"]
}

test "a quarterly refund needs the same evidence as any other" {
  (row, line) = each(
    ("Max,,9,", "MAX FITNESS CLUB,25"),
    ("Flickr,Apple,25,", "APPLE.COM/BILL,25"),
    ("iCloud,,25,2026-01-03", "APPLE.COM/BILL,25"),
  )

  list = "name,via,price,paid on,every,cancelled\n{row},quarter,2026-02-01\n"
  printed = report_on(list, charged(quarters, line))
  expect printed.contains("Total to claim: 0.00") and printed.count("may be another account's") == 4
  decision = "2026-05-10,{line},charge,{row.cut(',').0}"
  expect report_on(list, charged(quarters, line), decision).contains("Total to claim: 100.00")
}

test "a tie for a quarterly series isn't guessed" {
  list = "name,via,price,every\nFlickr,Apple,25,quarter\nCalm,Apple,25,{each("quarter", "")}\n"
  expect subscriptions(list, charged(quarters, "APPLE.COM/BILL,25"))
    == ["APPLE.COM/BILL (perhaps Flickr or Calm): 25.00 quarterly"]
}

test "an account that ties for a quarterly series keeps its own, and its `every` settles it" {
  list = "name,every\nDropbox (work),quarter\nDropbox (home),"
  lines = charged(quarters, "DROPBOX,60") + charged("10-25 11-25 12-25", "DROPBOX,9")
  home = "Dropbox (home): 9.00 monthly"
  expect subscriptions(list, lines)
    == ["DROPBOX (perhaps Dropbox (work) or Dropbox (home)): 60.00 quarterly", home]
  expect subscriptions("{list}month", lines) == [home, "Dropbox (work): 60.00 quarterly"]
}

test "a date or a decision settles two quarterly accounts at one price" {
  date = each("2026-05-10", "2026-08-25")
  (paid_on, rows) = each((date, ""), ("", "{date},APPLE.COM/BILL,25,charge,Calm"))
  (flickr, calm) = ("Flickr,Apple,25,quarter,\n", "Calm,Apple,25,quarter,{paid_on}\n")
  list = "name,via,price,every,paid on\n" + each(flickr + calm, calm + flickr)
  lines = charged("{quarters} 05-25 08-25 11-25", "APPLE.COM/BILL,25")
  expect subscriptions(list, lines, rows) == ["Calm: 25.00 quarterly", "Flickr: 25.00 quarterly"]
  count = if date == "2026-05-10" { 4 } else { 3 }
  expect report_on(list, lines, rows).contains("Calm: 25.00 quarterly\n    {count} charges")
}

test "one account isn't given two quarterly series on a guess" {
  list = "name,price,every\nBeano (Ann),21,quarter\nBeano (Bob),,quarter\n"
  expect subscriptions(list, charged("{quarters} 08-25 11-25", "BEANO,21"))
    == List.filled(2, "BEANO (perhaps Beano (Ann)): 21.00 quarterly")
}

test "a quarterly account's refund has no charge that a longer name wins" {
  list = "name,every,cancelled\nWine Club,quarter,2026-06-01\nOld Town Wine Club,{each("", "quarter")},\n"
  lines = charged("02-10 05-10", "WINE CLUB,89") + charged("08-10", "OLD TOWN WINE CLUB,50")
  printed = report_on(list, lines)
  expect printed.contains("Total to claim: 0.00")
  expect subscriptions(list, lines) == ["Wine Club: 89.00 quarterly, ended"]
  expect printed.contains("Old Town Wine Club: 1 charge, most recently 50.00")
}

test "`quarter` doesn't beat a longer name" {
  list = "name,every\nWine Club,quarter\nOld Town Wine Club,\n"
  expect subscriptions(list, charged(quarters, "OLD TOWN WINE CLUB,50"))
    == ["OLD TOWN WINE CLUB (perhaps Wine Club or Old Town Wine Club): 50.00 quarterly"]
}

test "quarterly accounts each get their own series, though one's name is in the other's" {
  (short, long) = ("Wine Club,quarter\n", "Old Town Wine Club,quarter\n")
  (first, second) = each((quarters, "08-25 11-25"), ("08-25 11-25", quarters))
  lines = charged(first, "WINE CLUB,89") + charged(second, "OLD TOWN WINE CLUB,50")
  expect subscriptions("name,every\n" + each(short + long, long + short), lines)
    == ["Old Town Wine Club: 50.00 quarterly", "Wine Club: 89.00 quarterly"]
}

test "a quarterly series has the charges that are decided to be its own, and no others" {
  list = "name,every,cancelled\nBeano,quarter,2026-01-01\nDandy,,\n"
  lines = charged("02-10 05-10 08-10", "BEANO,20") + charged("11-10", "DC THOMSON,20")
  (row, total) = each(
    ("", 60),
    ("2026-11-10,DC THOMSON,20,charge,Beano", 80),
    ("2026-05-10,BEANO,20,charge,Dandy", 40),
    ("2026-05-10,BEANO,20,purchase", 40),
  )

  printed = report_on(list, lines, row)
  expect printed.contains("Beano: 20.00 quarterly")
    and printed.contains("{total / 20} charges from")
  expect printed.contains("Total to claim: {total}.00")
}

test "one charge of a quarterly account is no subscription, and gives no renewal" {
  printed = report_on("name,every\nBeano,quarter\n", charged("11-10", "BEANO,20"))
  expect lines_under(each("SUBSCRIPTIONS ON THE LIST", "NEXT RENEWALS"), printed) == ["None."]
}

test "a quarterly account doesn't go on into its namesake's charges" {
  list = "name,price,every,cancelled\nWine Club (red),89,quarter,2026-06-01\nWine Club (white),59,quarter,\n"
  lines = charged("02-10 05-10", "WINE CLUB,89") + charged("05-12 08-12 11-12", "WINE CLUB,59")
  expect subscriptions(list, lines)
    == ["Wine Club (red): 89.00 quarterly, ended", "Wine Club (white): 59.00 quarterly"]
}

test "a charge can be decided for each of two namesakes that take turns" {
  list = "name,price\nDropbox (work),20\nDropbox (photos),50\n"
  lines = charged("10-05 11-05", "DROPBOX,20") + charged("12-05", "DROPBOX,50")
  rows =
    "2026-10-05,DROPBOX,20,charge,Dropbox (work)\n2026-12-05,DROPBOX,50,charge,Dropbox (photos)"
  expect subscriptions(list, lines, rows) == ["Dropbox (work): 20.00 monthly"]
}

test "a quarterly series crosses a new amount and wording only between two decided charges" {
  list = "name,every\nBeano,quarter\n"
  (first, second) = ("2026-08-10,BEANO,20", "2026-11-10,BEANO COMIC,25")
  lines = "{first}\n{second}\n"
  expect subscriptions(list, lines, each("", "{first},charge,Beano", "{second},charge,Beano")) == []
  expect subscriptions(list, lines, "{first},charge,Beano\n{second},charge,Beano")
    == ["Beano: 25.00 quarterly"]
}

test "two quarterly series don't vouch for each other by swapping their charges" {
  list = "name,price,every,paid on\nBeano (Ann),20,quarter,2026-02-10\nBeano (Bob),22,quarter,\n"
  lines = charged("02-10 05-10 11-12", "BEANO,20") + charged("05-08 08-08 11-08", "BEANO,22")
  expect subscriptions(list, lines)
    == ["Beano (Ann): 20.00 quarterly", "Beano (Bob): 22.00 quarterly"]
}
