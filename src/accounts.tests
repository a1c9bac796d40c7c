import ./fixtures { day }

fn listed(text: Str) -> List<Account> { parse("list.csv", text, day("2027-01-07")) }

fn problem(text: Str) -> Text {
  _ = listed(text) catch e { return e.problem }
  "none"
}

test "every column is read, and only the name is needed" {
  text = """
    Name,Billed as,Via,Price,Every,Paid on,Cancelled,Effective,Family files,Saved,Notes
    Times,NYT,PayPal,$17,Month,5 Jan 2026,2026-03-01,2026-03-31,Yes,,ask Sam
    Hulu,,,,,,2026-04-01
    Gmail
    """

  expect listed(text) == [
    Account {
      name: "Times",
      billed_as: "NYT",
      via: "PayPal",
      price: 17,
      cadence: :monthly,
      paid_on: day("2026-01-05"),
      ends: day("2026-03-31"),
      family_files: :unsaved,
    },
    Account { name: "Hulu", ends: day("2026-04-01") },
    Account { name: "Gmail" },
  ]
}

test "files count as saved only once that has happened" {
  start = "name,family files,saved\nDropbox,yes,"
  expect listed(start + each("yes", "2027-01-07"))[0].family_files == :saved
  expect listed(start + each("", "no", "2027-01-08"))[0].family_files == :unsaved
}

test "`family files` may be blank, unless `saved` says that there's something left to save" {
  start = each("name,family files,saved\nDropbox, ,", "name,saved\nDropbox,")
  expect listed(start + each("", "yes", "2027-01-07")) == [Account { name: "Dropbox" }]
  unsaved = each("no", "N", "2027-01-08")
  expect problem(start + unsaved).contains(`yes or no under "family files"`)
  expect listed("name,family files,saved\nDropbox,no,{unsaved}") == [Account { name: "Dropbox" }]
}

test "a doubtful list is refused" {
  expect problem("name,famly files\nDropbox,yes").starts_with(`the heading "famly files" isn't`)
  expect problem("name,\nDropbox,yes").starts_with(`the heading "" isn't`)
  expect problem("name,family files\nDropbox,maybe")
    == `under "family files", expected yes or no, not "maybe"`
  expect problem("name,cancelled\nHulu,03/04/2026").contains("expected a date")
  expect problem("name,price\nHulu,-1").contains("expected an amount")
  expect problem("name,price\n,1").contains("expected the account's name")
  expect problem("name\nHulu\nHULU").contains("listed twice")
}

test "an account that was sorted above the headings isn't skipped" {
  expect problem("Flickr,yes\nname,family files\nPayPal,\n")
    == "this is above the headings; move them to the top"
  expect listed("Dad's accounts,\nname,family files\nPayPal,\n") == [Account { name: "PayPal" }]
}

test "family files are found however the list was saved" {
  separator = each(",", ";", "\t")
  (start, line_end) = each(("", "\n"), ("\u{feff}", "\r\n"), ("Dad's accounts\n", "\n"), ("", "\r"))
  mark = each("yes", "Y", " YES ", `"yes"`, "yes\u{a0}")
  lines = [
    ["Name", "Notes", "Family_Files"],
    ["Hulu", `"a, b; c"`, ""],
    ["Flickr", `6" prints`, mark],
  ]
  text = start + lines.map(cells => cells.join(separator)).join(line_end)
  expect listed(text)
    == [Account { name: "Hulu" }, Account { name: "Flickr", family_files: :unsaved }]
}
