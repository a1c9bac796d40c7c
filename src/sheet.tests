fn problem(text: Str) -> Text {
  _ = parse("a.csv", text, ["date"]) catch e { return e.message() }
  "none"
}

test "titles and blank rows are passed over, and headings match in any case" {
  sheet = parse("a.csv", "My bank\n\n Date ;Card_Number\n;\nx; y \nz\n", ["date"])
  card = sheet.column(["card", "card number"])
  expect sheet.rows.map(row => "{row.line}={row.cell(card)}") == ["5=y", "6="]
}

test "a file that isn't UTF-8 is read as Latin-1" {
  expect parse("a.csv", concat(["date\ncaf", [0xe9]]), ["date"]).rows[0].cell(0) == "café"
}

test "a damaged file is refused, with its line" {
  expect problem(each("", "a,b\n1,2")) == "a.csv: no column is headed \"date\""
  expect problem("date,Date") == "a.csv, line 1: two columns are headed \"date\""
  expect problem("date,b\n1,2,3") == "a.csv, line 2: there are more cells than headings"
  expect problem("date,b\n1,\"2") == "a.csv, line 2: a quote isn't closed"
}

expect problem("date,b\n1,2,\n") == "none"
