import ./fixtures { Months }
import ./samples {
  already_cancelled, close_it, instructions, keep_it, lines_under, monthly, report_on, told,
  wait_for,
}

// Charges that went to another account

test "a biller waits even if its longer name wins the files' series" {
  expect told("name,family files\nFlickr,yes\nPatreon,\n", monthly("PATREON FLICKR", [10, 11, 12]))
    == [keep_it, wait_for("Flickr")]
}

test "a biller that's given its service's charge still waits for the files" {
  (biller, mark) =
    each(("PayPal", "PAYPAL *"), ("PayPal", "PAYPAL INST XFER "), ("Klarna", "KLARNA*"))
  line = "2026-03-06,{mark}FLICKR,7.99"
  lines = "{line}\n" + each("", "2026-04-06,{mark}FLICKR,7.99\n")
  expect told("name,family files\nFlickr,yes\n{biller},\n", lines, "{line},charge,{biller}")
    == [keep_it, wait_for("Flickr")]
}

test "a namesake's series doesn't pay for the files, so its payer waits only while it does" {
  list = "name,price,family files\nDropbox (home),9.99,yes\nDropbox (work),30,\nPayPal,,\n"
  lines = monthly("DROPBOX", [10, 11, 12]) + monthly("PAYPAL *DROPBOX", [10, 11, 12], "30.00")
  expect told(list, lines) == [keep_it, wait_for("Dropbox (home)"), wait_for("Dropbox (home)")]
  cancelled = list.replace("files", "files,cancelled").replace("30,", "30,,2026-12-20")
  expect told(cancelled, lines) == [keep_it, already_cancelled, close_it]
}

test "a lone charge that's a purchase, or another account's, makes none wait" {
  list = "name,family files\nFlickr,yes\nSmugMug,\nPayPal,\n"
  line = "2026-03-06,PAYPAL *SMUGMUG FLICKR,71.99"
  expect told(list, "{line}\n") == [keep_it, wait_for("Flickr"), wait_for("Flickr")]

  printed = report_on(list, "{line}\n", line + each(",purchase", ",charge,SmugMug"))
  expect instructions(printed) == [keep_it, close_it, close_it]
  expect lines_under("ACCOUNTS WITH NO VISIBLE PAYMENT", printed)[0].starts_with("Flickr ")
}

// Along the files' `via`

test "whoever pays for the files' `via` waits too" {
  list = "name,via,family files\nLightroom,Creative Cloud,yes\nCreative Cloud,,\nPayPal,,\n"
  expect told(list, monthly("PAYPAL *CREATIVE CLOUD", [10, 11, 12]))
    == [keep_it, wait_for("Lightroom"), wait_for("Lightroom")]
}

test "only the files' `via` passes waiting on by a brand, or through an account that's over" {
  (row, other) = each(("Storage (iCloud)", "iTunes"), ("Storage,PayPal,,2026-01-01", "PayPal"))
  list = "name,via,family files,cancelled\n{other}\n{row}\n"
  expect told(list + "Album,Storage,yes\n", "")[0] == wait_for("Album")
  expect told(list + "Album,,yes\nAlbum Plus,Storage\n", "")[0] == close_it
}

// A place in a list of five accounts.
type Place = Int where 0 <= it <= 4

test "exactly the accounts on the way from unsaved files to the card wait" (
  vias: [Place?; 5],
  paid: Place,
  months: Months,
) {
  names = ["Album", "Bundle", "Carrier", "Dealer", "Estate"]
  rows = List.filled_by(5, at => {
    via = if vias[at] is some(other) { names[other] } else { "" }
    "{names[at]},{via},{if at == 0 { "yes" } else { "" }}\n"
  })

  var way: List<Place> = [0]
  while vias[way[way.size - 1]] is some(next) and not way.has(next) { way.push(next) }
  waits = [1, 2, 3, 4, paid].map(at => way.any(step => step == at))
  expect told(
    "name,via,family files\n{rows.join("")}PayPal,,\n",
    monthly("PAYPAL *{names[paid]}", months.keys()),
  )[1..] == waits.map(must_wait => if must_wait { wait_for("Album") } else { copy close_it })
}

test "the other services of the files' `via` don't wait" (months: Months) {
  list = "name,via,family files\nFlickr,Patreon,yes\nPatreon,,\nCalm,Patreon,\n"
  expect told(list, monthly("PATREON* CALM", months.keys()))
    == [keep_it, wait_for("Flickr"), close_it]
}

// From a waiting account to its payers

test "whoever pays for an account that waits by its brand waits too" {
  list = "name,family files\nOneDrive,yes\nOffice 365,\nPayPal,\nHulu,\n"
  lines = monthly("PAYPAL *MICROSOFT OFFICE 365", [9, 10, 11, 12])
    + monthly("PAYPAL *HULU", [9, 10, 11, 12], "18.99")
  expect told(list, lines) == [keep_it, wait_for("OneDrive"), wait_for("OneDrive"), close_it]
}

// How the list or the statement shows who pays for an account.
type Evidence = via | billed_as | one_charge | series

test "exactly those who pay for a waiting account wait, however long the chain" (
  payers: [(Place, Evidence); 4],
  is_reversed: Bool,
) {
  names = ["Album Plus", "Bundle", "Carrier", "Dealer", "PayPal"]
  var rows = List<Text>(), lines = ""
  for at, (payer, evidence) in payers {
    (description, price) = ("{names[payer]} *{names[at]}", "{4.pow(at)}.00")
    via = if evidence == :via { names[payer] } else { "" }
    rows.push("{names[at]},{via},{if evidence == :billed_as { description[..] } else { "" }}\n")
    if evidence == :one_charge { lines += monthly(description, [3], price) }
    if evidence == :series { lines += monthly(description, [10, 11, 12], price) }
  }

  rows.push("PayPal\n")
  var way: List<Place> = [0]
  while payers.get(way[way.size - 1]) is some((next, _)) and not way.has(next) { way.push(next) }
  var expected = List.filled(5, copy close_it)
  for at in way { expected[at] = wait_for("Album Photos") }
  if is_reversed {
    rows.reverse()
    expected.reverse()
  }

  expect told("name,via,billed as,family files\nAlbum Photos,,,yes\n{rows.join("")}", lines)[1..]
    == expected
}

test "a biller waits for a waiting account, though its longer name wins the series" {
  list = "name,family files\nOneDrive,yes\nXbox,\nKlarna,\nHeadspace,\n"
  lines = monthly("KLARNA XBOX", [10, 11, 12]) + monthly("KLARNA HEADSPACE", [10, 11, 12], "40.00")
  expect told(list, lines) == [keep_it, wait_for("OneDrive"), wait_for("OneDrive"), close_it]
}

test "a waiting account's row may give its biller by a brand, or by what's in parentheses" {
  (cells, biller) =
    each(("Apple,", "Apple ID"), (",APPLE.COM/BILL", "Apple ID"), ("BT,", "Broadband (BT)"))
  expect told(
    "name,via,billed as,family files\nOneDrive,,,yes\nXbox,{cells}\n{biller}\nCalm,{cells}\n",
    "",
  ) == [keep_it, wait_for("OneDrive"), wait_for("OneDrive"), close_it]
}

test "a storefront waits even if it comes after a waiting account's asterisk" {
  (name, mark) = each(("PayPal", "PAYPAL"), ("Amazon", "AMZN.COM/BILL"), ("Apple ID", "ITUNES.COM"))
  expect told("name,family files\nOneDrive,yes\nXbox,\n{name},\n", monthly("XBOX*{mark}", [3]))
    == [keep_it, wait_for("OneDrive"), wait_for("OneDrive")]
}

test "a service doesn't wait for its waiting biller, though that's named after it" {
  (via, months) = each(("", [10, 11, 12][..]), ("PayPal", [3][..]))
  expect told(
    "name,via,family files\nOneDrive,,yes\nXbox,PayPal,\nPayPal,,\nHulu,{via},\n",
    monthly("HULU PAYPAL", months),
  ) == [keep_it, wait_for("OneDrive"), wait_for("OneDrive"), close_it]
}

test "a brand doesn't wait because a waiting biller pays for one of its services" (months: Months) {
  list = "name,family files\nFlickr,yes\nKlarna,\nYouTube,\nGoogle,\nGmail,\n"
  lines = monthly("KLARNA*FLICKR", [3], "71.99") + monthly("KLARNA*YOUTUBE", months.keys())
  expect told(list, lines) == [keep_it, wait_for("Flickr"), close_it, close_it, close_it]
}

test "a cancelled account passes waiting on only while it waits itself" {
  list = "name,cancelled,family files\nOneDrive,,yes\nOffice 365,2026-11-30,\nPayPal,,\n"
  expect told(list, monthly("PAYPAL *OFFICE 365", [9, 10, 11]))
    == [keep_it, already_cancelled, close_it]
  expect told(list, monthly("PAYPAL *OFFICE 365", [10, 11, 12]))
    == [keep_it, wait_for("OneDrive"), wait_for("OneDrive")]
}

test "waiting passes to whoever pays a decided charge, unless that's repaid" {
  list = "name,cancelled,family files\nOneDrive,,yes\nXbox,2026-02-01,\nPayPal,,\n"
  line = "2026-03-06,PAYPAL *GAME PASS,60"
  expect told(list, "{line}\n", "{line},charge,Xbox")
    == [keep_it, wait_for("OneDrive"), wait_for("OneDrive")]
  expect told(list, "{line}\n2026-03-09,PAYPAL *GAME PASS,-60\n", "{line},charge,Xbox")
    == [keep_it, already_cancelled, close_it]
}

test "waiting passes on from the payer of a charge under a shorter name" {
  list = "name,via,family files\nFlickr Pro,,yes\nPayPal,Monzo,\nMonzo,,\n"
  expect told(list, monthly("PAYPAL *FLICKR", [3]))
    == [keep_it, wait_for("Flickr Pro"), wait_for("Flickr Pro")]
}
