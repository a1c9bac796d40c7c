import ./fixtures { Shift, all_year, apple, day, entry, repeated }
import ./samples { Sample }

test "unsaved files come before closing, even if billing goes on after cancellation" {
  account = Account { name: "Dropbox", family_files: :unsaved }
  cancelled = Account { ..account, ends: day("2026-10-05") }
  advised = [
    account,
    cancelled,
    Account { ..account, family_files: :saved },
    Account { ..cancelled, family_files: :saved },
  ].map(each => Sample([each], all_year("DROPBOX")).audit().findings[0].advice)
  expect advised == [:save_files, :save_files, :close, :stop_billing]
}

test "a refund leaves out purchases, and series that aren't surely the account's" {
  ends = day("2026-10-05")
  listed = [Account { name: "Amazon", ends }, Account { name: "Calm", via: "Apple", ends }]
  purchase = entry("2026-11-20", "AMAZON MKTP", 63)
  found = Sample(listed, all_year("AMAZON PRIME") + all_year(apple) + [purchase]).audit()
  expect found.refund_total() == 20
  expect found.findings[0].lone_charges == [purchase]
}

test "one credit isn't set against two accounts" {
  calm = Account { name: "Calm", via: "Apple", price: 10, ends: day("2026-11-30") }
  chess = Account { ..calm, name: "Chess", paid_on: day("2026-01-05") }
  charges = all_year(apple) + repeated(:monthly, 12, "2026-01-20", apple, 10)
  expect Sample([calm, chess], charges, [entry("2026-12-28", apple, 10)]).audit().refund_total()
    == 10
}

test "a renewal is expected until a cancellation takes effect, or if it's ignored" {
  (ends, renews) =
    each(("2026-12-04", true), ("2026-12-05", false), ("2027-01-05", false), ("2027-01-06", true))
  found = Sample([Account { name: "Hulu", ends: day(ends) }], all_year("HULU")).audit()
  expect (found.subscriptions[0].renewal is not none) == renews
}

test "one charge of a yearly account gives a date to watch, but no subscription" {
  found = Sample(
    [Account { name: "Norton", cadence: :yearly }],
    [entry("2026-03-01", "NORTON", 90)],
  ).audit()
  expect found.subscriptions.is_empty()
  expect found.findings[0].listed_renewal?.date == day("2027-03-01")
}

test "what's left out of a refund is given as a doubt" {
  ends = day("2026-11-05")
  listed = [Account { name: "Hulu", ends }, Account { name: "Calm", via: "Apple", ends }]
  charges = all_year("HULU")
    + all_year(apple)
    + [entry("2026-11-20", "HULU", 63), entry("2026-02-20", "HULU", 70)]
  found = Sample(listed, charges, [entry("2026-12-20", "HULU", 4), entry("2026-12-20", "SHOP", 4)])
    .audit()
  expect found.doubts(0).map(doubt => doubt.1) == [:on_the_day, :in_no_series, :unmatched_credit]
  expect found.doubts(1).map(doubt => doubt.1) == [:unsure_owner, :unsure_owner]
  expect found.refund_total() == 10
}

test "a service that follows a cancelled one isn't in its refund" {
  listed = [Account { name: "Adobe Photoshop", ends: day("2026-09-30") }]
  charges = repeated(:monthly, 5, "2026-05-08", "ADOBE PHOTOSHOP", 22.99)
    + repeated(:monthly, 3, "2026-10-10", "ADOBE STOCK", 29.99)
  expect Sample(listed, charges).audit().refund_total() == 0
}

// How many months of a year the first of two series has. Each needs at least two.
type Share = Int where 2 <= it <= 10

test "each of two services with one first word is owed only its own charges" (
  months: Share,
  days_later: Shift,
  rise: Shift,
) {
  names = each(
    ["Adobe Photoshop", "Adobe Stock"],
    ["New Leaf", "New York Times"],
    ["Patreon Alice", "Patreon Bob"],
  )

  listed = names.map(name => Account { name, ends: day("2026-01-31") })
  start = "2026-{(months + 1).zero_pad(2)}-1{days_later}"
  found = Sample(
    listed[..each(1, 2)],
    repeated(:monthly, months, "2026-01-10", names[0], 20)
      + repeated(:monthly, 12 - months, start, names[1], Money(20 + rise)),
  ).audit()

  for at, finding in found.findings {
    owed = (finding.refund?.owed else panic("it's cancelled")).map(debt => debt.charge)
    expect owed.all(charge => charge.description == names[at])
    shown = owed + found.doubts(at).map(doubt => doubt.0)
    expect shown.count(charge => charge.description == names[at]) == [months - 1, 12 - months][at]
  }
}

test "a refund follows a name that's cut short, or that `billed as` gives" {
  (reworded, billed_as) = each(("PLANET", ""), ("PLANET FIT", ""), ("PLANET CLUB", "Planet Club"))
  charges = repeated(:monthly, 9, "2026-01-05", "PLANET FITNESS", 10)
    + repeated(:monthly, 3, "2026-10-05", reworded, 10)
  listed = [Account { name: "Planet Fitness", billed_as, ends: day("2026-08-31") }]
  expect Sample(listed, charges).audit().refund_total() == 40
}

test "a charge that the bank reversed isn't claimed" {
  listed = [Account { name: "Hulu", ends: day("2026-11-30") }]
  found = Sample(listed, all_year("HULU"), [entry("2026-12-20", "REVERSAL HULU", 10)]).audit()
  expect found.refund_total() == 0
}

test "a credit that names a cancelled account is deducted or shown" (before: Text, is_whole: Bool) {
  listed = [Account { name: "Hulu", ends: day("2026-11-30") }]
  credit = entry("2026-12-20", "{before} HULU", if is_whole { 10 } else { 4 })
  found = Sample(listed, all_year("HULU"), [credit]).audit()
  is_shown = found.doubts(0).has((credit, :unmatched_credit))
  expect found.refund_total() == if is_shown { 10 } else { 0 }
}
