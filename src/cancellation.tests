import ./accounts { Account }
import ./fixtures { Shift, all_year, apple, day, entry, repeated }
import ./money { Money }
import ./samples {
  Sample, check_it, close_it, instructions, lines_under, monthly, report_on, stop_it,
}

// Which charges are claimed

test "a refund leaves out purchases, and series that aren't surely the account's" {
  ends = day("2026-10-05")
  listed = [Account { name: "Amazon", ends }, Account { name: "Calm", via: "Apple", ends }]
  purchase = entry("2026-11-20", "AMAZON MKTP", 63)
  found = Sample(listed, all_year("AMAZON PRIME") + all_year(apple) + [purchase]).audit()
  expect found.refund_total() == 20
  expect found.findings[0].lone_charges == [purchase]
}

test "what's left out of a refund is given as a doubt" {
  ends = day("2026-11-05")
  listed = [Account { name: "Hulu", ends }, Account { name: "Calm", via: "Apple", ends }]
  charges = all_year("HULU")
    + all_year(apple)
    + [entry("2026-11-20", "HULU", 63), entry("2026-02-20", "HULU", 70)]
  found = Sample(listed, charges, [entry("2026-12-20", "HULU", 4), entry("2026-12-20", "SHOP", 4)])
    .audit()
  expect found.doubts(0).map(doubt => doubt.1) == [:on_the_day, :in_no_series, :unmatched_credit]
  expect found.doubts(1).map(doubt => doubt.1) == [:unsure_owner, :unsure_owner]
  expect found.refund_total() == 10
}

test "a service that follows a cancelled one isn't in its refund" {
  listed = [Account { name: "Adobe Photoshop", ends: day("2026-09-30") }]
  charges = repeated(:monthly, 5, "2026-05-08", "ADOBE PHOTOSHOP", 22.99)
    + repeated(:monthly, 3, "2026-10-10", "ADOBE STOCK", 29.99)
  expect Sample(listed, charges).audit().refund_total() == 0
}

// How many months of a year the first of two series has. Each needs at least two.
type Share = Int where 2 <= it <= 10

test "each of two services with one first word is owed only its own charges" (
  months: Share,
  days_later: Shift,
  rise: Shift,
) {
  names = each(
    ["Adobe Photoshop", "Adobe Stock"],
    ["New Leaf", "New York Times"],
    ["Patreon Alice", "Patreon Bob"],
  )

  listed = names.map(name => Account { name, ends: day("2026-01-31") })
  start = "2026-{(months + 1).zero_pad(2)}-1{days_later}"
  found = Sample(
    listed[..each(1, 2)],
    repeated(:monthly, months, "2026-01-10", names[0], 20)
      + repeated(:monthly, 12 - months, start, names[1], Money(20 + rise)),
  ).audit()

  for at, finding in found.findings {
    owed = (finding.refund?.owed else panic("it's cancelled")).map(debt => debt.charge)
    expect owed.all(charge => charge.description == names[at])
    shown = owed + found.doubts(at).map(doubt => doubt.0)
    expect shown.count(charge => charge.description == names[at]) == [months - 1, 12 - months][at]
  }
}

test "a refund follows a name that's cut short, or that `billed as` gives" {
  (reworded, billed_as) = each(("PLANET", ""), ("PLANET FIT", ""), ("PLANET CLUB", "Planet Club"))
  charges = repeated(:monthly, 9, "2026-01-05", "PLANET FITNESS", 10)
    + repeated(:monthly, 3, "2026-10-05", reworded, 10)
  listed = [Account { name: "Planet Fitness", billed_as, ends: day("2026-08-31") }]
  expect Sample(listed, charges).audit().refund_total() == 40
}

test "a name at another price isn't enough for a refund, unless `paid on` agrees" {
  list = "name,price,paid on,cancelled\nMax,16.99,,2026-10-01\nHulu,10.00,2026-09-08,2026-10-01\nNetflix,18.00,,\n"
  months: List<Int> = [9, 10, 11, 12]
  printed = report_on(
    list,
    monthly("MAX FITNESS CLUB", months, "40.00")
      + monthly("HULU", months, "10.99")
      + monthly("NETFLIX", months, "17.99"),
  )
  expect lines_under("CHARGES AFTER CANCELLATION", printed).last() == "Total to claim: 32.97"
  expect lines_under("SUBSCRIPTIONS THAT MAY BE ON THE LIST", printed)
    == ["MAX FITNESS CLUB (perhaps Max): 40.00 monthly", "4 charges from 2026-09-08 to 2026-12-08"]
  expect instructions(printed) == [check_it, stop_it, close_it]
}

// Which credits are deducted

test "a charge that the bank reversed isn't claimed" {
  listed = [Account { name: "Hulu", ends: day("2026-11-30") }]
  found = Sample(listed, all_year("HULU"), [entry("2026-12-20", "REVERSAL HULU", 10)]).audit()
  expect found.refund_total() == 0
}

test "one credit isn't set against two accounts" {
  calm = Account { name: "Calm", via: "Apple", price: 10, ends: day("2026-11-30") }
  chess = Account { ..calm, name: "Chess", paid_on: day("2026-01-05") }
  charges = all_year(apple) + repeated(:monthly, 12, "2026-01-20", apple, 10)
  expect Sample([calm, chess], charges, [entry("2026-12-28", apple, 10)]).audit().refund_total()
    == 10
}

test "a credit that names a cancelled account is deducted or shown" (before: Text, is_whole: Bool) {
  listed = [Account { name: "Hulu", ends: day("2026-11-30") }]
  credit = entry("2026-12-20", "{before} HULU", if is_whole { 10 } else { 4 })
  found = Sample(listed, all_year("HULU"), [credit]).audit()
  is_shown = found.doubts(0).has((credit, :unmatched_credit))
  expect found.refund_total() == if is_shown { 10 } else { 0 }
}

test "a refund is shown under its own account alone, last on its day, even if it pays nothing" {
  list = "name,cancelled\nHulu,2026-11-30\nCalm,2026-12-01\n"
  lines = "2026-11-06,HULU,9\n2026-12-06,HULU,9\n2026-12-09,HULU,-9\n2026-12-09,CALM,5\n"
  printed = report_on(list, lines, "2026-12-09,HULU,9,refund,Calm")
  expect lines_under("CHARGES AFTER CANCELLATION", printed) == [
    "Hulu, cancelled as of 2026-11-30: claim 9.00",
    "2026-12-06  9.00  HULU  card.csv:4  claim",
    "Calm, cancelled as of 2026-12-01: claim 0.00",
    "2026-12-09  5.00  CALM  card.csv:6  check: not part of a series",
    "2026-12-09  9.00  HULU  card.csv:5  deducted 0.00",
    "Total to claim: 9.00",
  ]
}
