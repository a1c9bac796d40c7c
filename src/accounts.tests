import ./fixtures { day }

fn listed(text: Str) -> List<Account> { parse("list.csv", text, day("2027-01-07")) }

fn problem(text: Str) -> Text {
  _ = listed(text) catch e { return e.problem }
  "none"
}

fn refused_line(text: Str) -> Int? {
  _ = listed(text) catch e { return e.line }
  none
}

test "every column is read, and only the name is needed" {
  text = """
    Name,Billed as,Via,Price,Every,Paid on,Cancelled,Effective,Family files,Saved,Notes
    Times,NYT,PayPal,$17,Month,5 Jan 2026,2026-03-01,2026-03-31,Yes,,ask Sam
    Hulu,,,,,,2026-04-01
    Gmail
    """

  expect listed(text) == [
    Account {
      name: "Times",
      billed_as: "NYT",
      via: "PayPal",
      price: 17,
      cadence: :monthly,
      paid_on: day("2026-01-05"),
      ends: day("2026-03-31"),
      family_files: :unsaved,
    },
    Account { name: "Hulu", ends: day("2026-04-01") },
    Account { name: "Gmail" },
  ]
}

test "an account may be billed every quarter, and another word's refusal says so" {
  word = each("quarter", "QUARTER", "Quarterly")
  expect listed("name,every\nWine Club,{word}")[0].cadence == :quarterly
  expect problem("name,every\nWine Club,season")
    == `under "every", expected week, month, quarter or year, not "season"`
}

test "files count as saved only once that has happened" {
  start = "name,family files,saved\nDropbox,yes,"
  expect listed(start + each("yes", "2027-01-07"))[0].family_files == :saved
  expect listed(start + each("", "no", "2027-01-08"))[0].family_files == :unsaved
}

test "`family files` may be blank, unless `saved` says that there's something left to save" {
  start = each("name,family files,saved\nDropbox, ,", "name,saved\nDropbox,")
  expect listed(start + each("", "yes", "2027-01-07")) == [Account { name: "Dropbox" }]
  unsaved = each("no", "N", "2027-01-08")
  expect problem(start + unsaved).contains(`yes or no under "family files"`)
  expect listed("name,family files,saved\nDropbox,no,{unsaved}") == [Account { name: "Dropbox" }]
}

test "a doubtful list is refused" {
  expect problem("name,famly files\nDropbox,yes").starts_with(`the heading "famly files" isn't`)
  expect problem("name,\nDropbox,yes").starts_with(`the heading "" isn't`)
  expect problem("name,family files\nDropbox,maybe")
    == `under "family files", expected yes or no, not "maybe"`
  expect problem("name,cancelled\nHulu,03/04/2026").contains("expected a date")
  expect problem("name,price\nHulu,-1").contains("expected an amount")
  expect problem("name,price\n,1").contains("expected the account's name")
  expect problem("name\nHulu\nHULU").contains("listed twice")
}

test "an account that was sorted above the headings isn't skipped" {
  expect problem("Flickr,yes\nname,family files\nPayPal,\n")
    == "this is above the headings; move them to the top"
  expect refused_line(",\nDad's accounts,\nname,family files\nPayPal,\n") == 2
}

test "family files are found however the list was saved" {
  separator = each(",", ";", "\t")
  (start, line_end) = each(("", "\n"), ("\u{feff}", "\r\n"), ("\n", "\n"), ("", "\r"))
  mark = each("yes", "Y", " YES ", `"yes"`, "yes\u{a0}")
  lines = [
    ["Name", "Notes", "Family_Files"],
    ["Hulu", `"a, b; c"`, ""],
    ["Flickr", `6" prints`, mark],
  ]
  text = start + lines.map(cells => cells.join(separator)).join(line_end)
  expect listed(text)
    == [Account { name: "Hulu" }, Account { name: "Flickr", family_files: :unsaved }]
}

test "ditto marks are refused at their row, wherever two of them are typed" {
  (separator, line_end) = (each(",", ";", "\t"), each("\n", "\r\n", "\r"))
  ditto = each(`"`, ` " `)
  cells = [
    "name", "via", "notes", "family files",
    "Calm", "Apple", "ask Sam", "no",
    "iCloud", "Apple", "ask Sam", "yes",
    "Flickr", "Apple", "ask Sam", "yes",
  ]

  for first in 4..cells.size {
    for second in first + 1..cells.size {
      var typed = copy cells
      (typed[first], typed[second]) = (ditto, ditto)
      text = typed.chunks(4).map(row => row.join(separator)).join(line_end)
      expect refused_line(text) == first / 4 + 1
    }
  }
}

test "no cell may have several lines, not even a note" {
  (separator, line_end) = (each(",", ";", "\t"), each("\n", "\r\n", "\r"))
  for (text, line) in [
    (`name,notes|Hulu,"ask Sam,|, then Jo|"|Calm,", or not"`, 2),
    (`name,notes|Hulu,"ask Sam, then Jo"|Calm,", or not"`, 0),
    (`name,notes|Hulu,"  ask Sam|"|Calm,","`, 2),
    (`name,notes|Hulu,"  ask Sam"|Calm,","`, 0),
    (`name,notes|Hulu,"|Calm,"`, 2),
    ("name,notes|Hulu,\" \u{a0}|Calm,\"", 2),
    (`name,notes,via|Hulu,"a|b",|Calm,"a|b","Apple|"`, 2),
    (`name,notes,via|Hulu,"a b",|Calm,"a b","Apple|"`, 3),
    (`name,notes|Hulu,|"|"`, 3),
    (`name,"notes|"|Hulu,`, 1),
  ] {
    list = text.replace(",", separator).replace("|", line_end)
    if line == 0 {
      expect listed(list) == [Account { name: "Hulu" }, Account { name: "Calm" }]
    } else {
      expect refused_line(list) == line
    }
  }
}

expect refused_line("name;notes\nHulu;\", and\nso on\"") == 2
