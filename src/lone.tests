import ./fixtures { Months }
import ./samples {
  Biller, already_cancelled, close_it, instructions, keep_it, lines_under, monthly, report_on, told,
  wait_for,
}

// Behind a storefront

test "`paid on` finds a storefront's lone charge for the files" {
  list = "name,via,paid on,family files\niCloud,Apple,2026-03-08,yes\nPayPal,,,\n"
  expect told(list, monthly("PAYPAL *APPLE.COM/BILL", [3])) == [keep_it, wait_for("iCloud")]
}

test "a price or a date shows who pays a storefront, however often it charges" (months: Months) {
  paid = months.keys().sorted()
  clue = each("9.99,", ",2026-{paid[0].zero_pad(2)}-08")
  list = "name,via,price,paid on,family files\niCloud,Apple,{clue},yes\nPayPal,,,,\n"
  expect told(list, monthly("PAYPAL *APPLE.COM/BILL", paid)) == [keep_it, wait_for("iCloud")]
}

// Under a shorter name

// What a row may say of a charge of 9.99 on 8 March, and whether that makes it the account's.
table Clue    | cells: Str        | agrees: Bool {
  absent      | ","               | false
  price       | "9.99,"           | true
  date        | ",2026-03-08"     | true
  price_alone | "9.99,2026-04-08" | true
  date_alone  | "5.00,2026-03-08" | false
  other_date  | ",2026-04-08"     | false
}

test "exactly those who bill for unsaved files wait, however much of the name one charge has" (
  biller: Biller,
  clue: Clue,
) {
  (name, service) = each(
    ("Flickr Pro", "FLICKR PRO"),
    ("Flickr Pro", "FLICKR"),
    ("The Flickr Plan (Dad)", "Flickr.com 4029357733 RENEWAL"),
    ("500px Pro", "500PX"),
  )

  list = "name,billed as,price,paid on,family files\n{name},,{clue.cells},yes\n"
    + Biller.all.map(each => "{each.row}\n").join("")
  expect told(list, monthly(biller.mark + service, [3]))[1..]
    == Biller.all.map(each => if each == biller { wait_for(name) } else { copy close_it })
}

test "a lone charge under the first word is shown as one with the whole name is, if the row agrees" (
  biller: Biller?,
  clue: Clue,
) {
  list = "name,billed as,price,paid on,every,cancelled\nNorton Plus,,{clue.cells},year,2026-02-01\n{biller?.row else ""}"
  lines = monthly("{biller?.mark else ""}NORTON PLUS", [3])
  printed = report_on(list, lines.replace("PLUS", "1234"))
  if clue.agrees {
    expect printed == report_on(list, lines).replace("PLUS", "1234")
  } else {
    expect instructions(printed)[0] == already_cancelled and not printed.contains("NORTON")
  }
}

test "a first word counts for nothing in a charge that's decided, or names another account" {
  list =
    "name,price,cancelled,family files\nAdobe Lightroom,9,,yes\nAdobe Stock,,2026-12-01,\nPayPal\n"
  (description, verdict) = each(
    ("PAYPAL *ADOBE STOCK", ""),
    ("PAYPAL ADOBE STOCK*ADOBE.COM", ""),
    ("PAYPAL *CASA ADOBE", ""),
    ("PAYPAL *ADOBERIA", ""),
    ("PAYPAL *ADOBE", "purchase"),
    ("PAYPAL *ADOBE", "charge,Adobe Stock"),
  )

  line = "2026-03-06,{description},9"
  printed = report_on(list, "{line}\n", if verdict == "" { "" } else { "{line},{verdict}" })
  expect instructions(printed) == [keep_it, already_cancelled, close_it]
  expect lines_under("ACCOUNTS WITH NO VISIBLE PAYMENT", printed)[0].starts_with("Adobe Lightroom ")
}

test "a storefront isn't the merchant of a charge that it only bills" {
  list = "name,family files\nGoogle Photos,yes\nApple Photos,yes\nPayPal,\n"
  lines = monthly(each("PAYPAL *GOOGLE CALM", "PAYPAL *APPLE.COM/BILL"), [3])
  expect told(list, lines) == [keep_it, keep_it, close_it]
}
