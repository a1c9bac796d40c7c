// These tests read which accounts are told to wait because unsaved files need them directly.
import ./fixtures { Months, all_year, apple }
import ./samples {
  Biller, Sample, close_it, instructions, keep_it, lines_under, monthly, report_on, told, wait_for,
}

// By a shared brand

test "an account waits if unsaved files share its login or are billed through it" {
  (name, holder, description) = each(
    ("Apple ID", "iCloud", apple),
    ("Gmail", "Google Photos", "SHOP"),
    ("PayPal", "Flickr", "PAYPAL *FLICKR"),
    ("Adobe Acrobat", "Adobe Lightroom", "SHOP"),
  )

  listed = [
    Account { name },
    Account { name: "Calm", via: "Apple" },
    Account { name: holder, family_files: :unsaved },
  ]
  expect Sample(listed, all_year(description)).audit().findings.map(each => each.advice)
    == [:wait_for(holder), :close, :save_files]
}

test "Office 365 waits for OneDrive, and a service that Apple merely bills doesn't wait for iCloud" {
  list = "name,via,price,family files\nOneDrive,,,yes\nOffice 365,,,\niCloud,Apple,2.99,yes\nCalm,Apple,14.99,\n"
  months: List<Int> = [9, 10, 11, 12]
  lines = monthly("MSFT *OFFICE 365", months)
    + monthly("APPLE.COM/BILL", months, "2.99")
    + monthly("APPLE.COM/BILL", months, "14.99")
  expect told(list, lines) == [keep_it, wait_for("OneDrive"), keep_it, close_it]
}

// Names as an executor would write them, by whose login they share.
const families: List<List<Str>> = [
  ["Apple ID", "iTunes", "iCloud", "i Cloud", "Photos (iCloud)"],
  ["Google Photos", "Gmail", "YouTube", "You Tube", "Email (Gmail)"],
  ["Amazon", "Prime Video", "Kindle", "Audible"],
  [
    "Microsoft 365", "OneDrive", "Outlook", "Hotmail", "Xbox", "Office", "Office (work)",
    "Office 365", "Office365 Family", "Dad's Office 365", "One Drive", "X-Box",
  ],
  ["Adobe Acrobat", "Adobe Lightroom"],
  ["PayPal", "Pay Pal"],
  ["Roku"],
  ["Post Office"],
]

test "exactly the accounts of the same brand wait for unsaved files" {
  names = families.join([])
  for family in families {
    for holder in family {
      rows = names.map(name => if name == holder { "{name},yes\n" } else { "{name},\n" })
      expected = names.map(name => if name == holder {
        copy keep_it
      } else if family.has(name) {
        wait_for(holder)
      } else {
        copy close_it
      })

      expect told("name,family files\n{rows.join("")}", "") == expected
    }
  }
}

expect told("name,family files\nOneDrive,yes\nOffice Depot,\n", "") == [keep_it, close_it]

test "Office's brand doesn't make a Microsoft Store series its own" {
  printed = report_on(
    "name,price,cancelled\nOffice 365,9.99,2026-10-20\n",
    monthly("MICROSOFT STORE", [10, 11, 12]),
  )
  expect lines_under("UNKNOWN SUBSCRIPTIONS", printed)[0] == "MICROSOFT STORE: 9.99 monthly"
  expect lines_under("CHARGES AFTER CANCELLATION", printed) == ["None."]
}

test "an account waits by the brand that it's billed as" {
  list = "name,billed as,family files\nGoogle Photos,,yes\nStorage plan,Google One,\nCalm,GOOGLE *CALM,\n"
  lines = monthly("GOOGLE *Google One", [9, 10, 11, 12], "2.99")
    + monthly("GOOGLE *CALM", [9, 10, 11, 12], "14.99")
  expect told(list, lines) == [keep_it, wait_for("Google Photos"), close_it]
}

test "the service under `billed as` shares a brand as a name does, in either row" {
  (biller, reference) = each(("", ""), ("KLARNA*", ""), ("KLARNA*", "*12345"))
  names = families.join([])
  rows = List.filled_by(names.size, at => "Plan{at},{biller}{names[at]}{reference}\n").join("")
  for family in families {
    holder = family[0]
    for (name, billed_as) in [(holder, ""), ("Album", "PADDLE*{holder}")] {
      expected = names.map(service => {
        is_storefront = service is "iTunes" | "Amazon" | "PayPal" | "Pay Pal" | "Roku"
        is_named = biller + service == "Office" and billed_as.contains("Post Office")
        waits = is_named or (family.has(service) and not is_storefront)
        if waits { wait_for(name) } else { copy close_it }
      })

      expect told("name,billed as,family files\n{name},{billed_as},yes\n{rows}", "")[1..]
        == expected
    }
  }
}

test "a storefront under `billed as` shares no brand" {
  billed_as = each(
    "APPLE.COM/BILL",
    "PAYPAL *APPLE.COM/BILL",
    "APL*ITUNES.COM/BILL",
    "Google",
    "Google Play",
    "GOOGLE *CALM",
    "PAYPAL *GOOGLE *CALM",
    "AMZN.COM/BILL",
  )
  list = "name,billed as,family files\nCalm,{billed_as},\niCloud,,yes\nGmail,,yes\nKindle,,yes\n"
  expect told(list, "")[0] == close_it
}

// By the files' row

test "a dependence that the list records counts, with no charge to show it" {
  name = each("Creative Cloud", "Dropbox (work)", "Office 365", "PayPal")
  via_and_billed_as = each("{name},", ",{name}", "{name},APPLE.COM/BILL", "Apple,{name}")
  list = "name,via,billed as,family files\nFamily photos,{via_and_billed_as},yes\n{name},,,\nCalm,{name},,\n"
  expect told(list, "") == [keep_it, wait_for("Family photos"), close_it]
}

test "`via` can name an account, and the storefront that pays for that" {
  list = "name,via,family files\nLightroom,Creative Cloud through PayPal,yes\nCreative Cloud,,\nPayPal,,\n"
  expect told(list, monthly("PAYPAL *CREATIVE CLOUD", [10, 11, 12]))
    == [keep_it, wait_for("Lightroom"), wait_for("Lightroom")]
}

test "an account waits though it isn't the first word of `via`, or of the name" {
  expect told("name,via,family files\nLightroom,Adobe Creative Cloud,yes\nCreative Cloud,,\n", "")
    == [keep_it, wait_for("Lightroom")]
  expect told("name,family files\nPhotos (Dropbox),yes\nDropbox,\n", "")
    == [keep_it, wait_for("Photos (Dropbox)")]
}

test "exactly the account that the files' row names waits, however it's put" {
  (row, name) = each(
    ("Dropbox,,", "Dropbox"),
    ("Dropbox (home),,", "Drop Box"),
    ("Creative Cloud,,", "Creative Cloud"),
    ("Broadband (BT),,", "BT"),
    ("Wallet,,Klarna", "Klarna"),
  )

  text = each("{name}", "Dad's {name}", "PayPal and {name}", "{name} family plan")
  (holder, cells) = each(("Photos", "{text},"), ("Photos", ",{text}"), ("Photos ({text})", ","))
  list = "name,via,billed as,family files\n{holder},{cells},yes\n{row},\nCalm,{name},,\n"

  // Two names' parentheses may only say whose they are, as in "(work)".
  is_shared_note = holder.has('(') and row.contains("({name})")
  expect told(list, "")
    == [keep_it, if is_shared_note { copy close_it } else { wait_for(holder) }, close_it]
}

expect told("name,via,billed as,family files\niCloud,Apple,,yes\nCalm,,Apple,\n", "")
  == [keep_it, close_it]

// By the files' charges

test "one charge shows what unsaved files depend on" {
  flickr = "2026-03-06,PAYPAL *FLICKR,71.99\n"
  expect told("name,every,family files\nFlickr,year,yes\nPayPal,,\n", flickr)
    == [keep_it, wait_for("Flickr")]
  expect told("name,every,family files,saved\nFlickr,year,yes,2026-12-12\nPayPal,,,\n", flickr)
    == [close_it, close_it]
  expect told(
    "name,billed as,family files\nFamily photos,Dropbox,yes\nDropbox,,\n",
    "2026-03-06,DROPBOX,119.88\n",
  ) == [keep_it, wait_for("Family photos")]
}

test "a biller waits, however its name is written" {
  (name, mark) = each(
    ("Pay Pal", "PAYPAL *"),
    ("Pay Pal", "PP*"),
    ("Wallet (PayPal)", "PAYPAL *"),
    ("Direct Pay", "DIRECT PAY*"),
    ("123Pay", "123PAY*"),
  )

  expect told("name,family files\nFlickr,yes\n{name},\n", "2026-03-06,{mark}FLICKR,71.99\n")
    == [keep_it, wait_for("Flickr")]
}

// The ways that a list can give a charge to the account with the files.
table Holder   | title: Str      | row: Str                 | description: Str {
  by_name      | "Flickr"        | "Flickr,"                | "FLICKR"
  by_billed_as | "Family photos" | "Family photos,Zenfolio" | "ZENFOLIO"
}

type Billers = Set<Biller> where it.size <= 2

test "exactly those who bill for unsaved files wait, however often they charge" (
  holder: Holder,
  billers: Billers,
  months: Months,
) {
  description = billers.map(biller => copy biller.mark).join("") + holder.description
  list = "name,billed as,family files\n{holder.row},yes\n"
    + Biller.all.map(biller => "{biller.row},\n").join("")
  printed = report_on(list, monthly(description, months.keys().sorted()))
  expected = Biller.all.map(biller => if billers.has(biller) {
    wait_for(holder.title)
  } else {
    copy close_it
  })

  expect instructions(printed)[1..] == expected
}

test "a storefront that pays another waits too, but their other services don't" (months: Months) {
  list =
    "name,via,price,family files\niCloud,,2.99,yes\nApple ID,,,\nPayPal,,,\nCalm,Apple,14.99,\n"
  lines =
    ["2.99", "14.99"].map(price => monthly("PAYPAL *APPLE.COM/BILL", months.keys().sorted(), price))
  expect told(list, lines.join("")) == [keep_it, wait_for("iCloud"), wait_for("iCloud"), close_it]
}

test "a service doesn't wait for the files of the storefront that bills it" (months: Months) {
  (storefront, via) = each(("Patreon", "Patreon"), ("Amazon", "Amazon"), ("Amazon", ""))
  service = each("Calm", "Headspace")
  expect told(
    "name,via,family files\n{storefront},,yes\n{service},{via},\n",
    monthly("{storefront} *{service}", months.keys().sorted()),
  ) == [keep_it, close_it]
}
