// Lists the charges and then the credits, or says what's wrong.
fn outcome(text: Str, hints: Hints = Hints {}) -> Text {
  statement = parse("a.csv", text, hints) catch e { return e.message() }
  "{statement.charges.map(entry => entry.amount)} {statement.credits.map(entry => entry.amount)}"
}

const plain = "Date,Description,Amount\n"

test "a row becomes an entry, dated by its transaction, without the card's full number" {
  text = "Post Date,Transaction Date,Card No.,Description,Debit\n03/26/2026,03/24/2026,4111 1111 1111 4417,HULU   LLC,7.99\n"
  [entry] = parse("a.csv", text, Hints {}).charges else panic("there's one charge")
  expect entry.date == Date.of(2026, 3, 24)
  expect entry.description == "HULU LLC" and entry.card == "4417" and entry.line == 2
}

test "headings or a column can say which rows are charges" {
  text = each(
    "Date,Payee,Debit,Credit\n2026-01-01,A,5,\n2026-01-02,A,,2\n2026-01-03,A,0,0",
    "Date,Payee,Paid out,Paid in\n2026-01-01,A,-5,0\n2026-01-02,A,,-2",
    "Date,Payee,Debit\n2026-01-01,A,5\n2026-01-02,A,-2",
    "Date,Payee,Credit\n2026-01-01,A,-5\n2026-01-02,A,2",
    "Date,Payee,Amount,Type\n2026-01-01,A,5,Debit\n2026-01-02,A,2,Credit",
  )

  expect outcome(text) == "[5.00] [2.00]"
}

test "in a long statement, the charges have the usual sign" {
  (charge, credit) = each(("5", "-2"), ("-5", "2"))
  text = plain + "2026-01-01,A,{charge}\n".repeat(9) + "2026-01-02,A,{credit}"
  expect outcome(text).ends_with("5.00] [2.00]")
}

test "a few refunds aren't taken for charges" {
  text = plain + "2026-01-01,A,-5\n"
  expect outcome(text).contains("add --charges")
  expect outcome(text, Hints { sign: :positive }) == "[] [5.00]"
  expect outcome(plain + "2026-01-01,A,-5\n".repeat(10), Hints { sign: :positive })
    .contains("most amounts are negative, despite --charges")
}

test "a row that can't be read is refused" {
  expect outcome(plain + "03/04/2026,A,5")
    == "a.csv, line 2: 03/04/2026 can be read two ways; add --dates dmy or --dates mdy"
  expect outcome(plain + "13/04/2026,A,5\n04/13/2026,A,5")
    == `a.csv, line 3: "04/13/2026" isn't a date`
  expect outcome(plain + "2026-01-01,A") == `a.csv, line 2: "" isn't an amount`
  expect outcome("Date,Payee,Debit,Credit\n2026-01-01,A,,") == `a.csv, line 2: "" isn't an amount`
  expect outcome(plain + "2026-01-01,A,10000000000") == "a.csv, line 2: 10000000000 is too large"
  expect outcome("Date,Amount\n") == `a.csv: no column is headed "description"`
}

expect outcome(plain) == "[] []"

test "a charge that was sorted above the headings isn't skipped" {
  text = each(
    "2026-01-06,HULU,7.99\n{plain}",
    "03/04/2026,HULU,-7.99\n{plain}2026-05-01,A,5",
    "2026-01-06,HULU,,7.99\nDate,Payee,Debit,Credit\n",
  )

  expect outcome(text) == "a.csv, line 1: this is above the headings; move them to the top"
}

test "a bank's summary above the headings isn't taken for a charge" {
  summary = each("Balance as of 01/01/2026,,100.00", "2026-01-31,12345678", "Printed,2026-01-31")
  expect outcome("{summary}\nDate,Payee,Debit\n2026-01-01,A,5") == "[5.00] []"
}

test "a refund that the statement marks isn't read as a charge" {
  expect outcome("Date,Payee,Debit,Credit\n2026-01-01,A,5,\n2026-01-02,A,-5,")
    == "a.csv, line 3: -5 has the other sign than 5 above it; put a reversal in the other column"
  text = "Date,Payee,Amount,Type\n" + "2026-01-01,A,5,Debit\n".repeat(9)
  expect outcome(text + "2026-01-02,A,5,Credit\n2026-01-03,B,1,Fee")
    == `a.csv, line 11: "Credit" has the sign of a charge; mark every row Debit or Credit there`
}

test "a credit card's charges aren't read as credits" {
  text = "Date,Payee,Amount,Card type\n2026-01-01,A,5,Credit"
  expect outcome(text, Hints { sign: :positive }) == "[5.00] []"
}

// The ways that banks tell a charge of 5 from a credit of 2, and whether each has to be read.
table Export    | headings: Str           | charge: Str      | credit: Str       | is_read: Bool {
  two_columns   | "Debit,Credit"          | "5,"             | ",2"              | true
  signed_debit  | "Debit,Credit"          | "-5,0"           | "0,2"             | true
  signed_credit | "Debit,Credit"          | "5,"             | ",-2"             | true
  reversal      | "Debit,Credit"          | "5,"             | "-2,"             | false
  typed         | "Amount,Type"           | "5,DR"           | "2,CR"            | true
  initialed     | "Amount,D/C"            | "5,D"            | "2,C"             | true
  cleared       | "Amount,Status"         | "5,C"            | "-2,C"            | true
  credit_card   | "Amount,Type"           | "5,Credit"       | "-2,Credit"       | true
  debit_card    | "Amount,Card type"      | "-5,Debit"       | "2,Debit"         | true
  typed_card    | "Amount,Card type,Type" | "5,Credit,Debit" | "2,Credit,Credit" | true
  second_column | "Amount,Type,D/C"       | "5,Debit,D"      | "2,Debit,C"       | true
  deposited     | "Amount,Type"           | "5,Sale"         | "2,Deposit"       | false
  marked        | "Amount,"               | "5,"             | "2,CR"            | false
  worded        | "Amount,Type"           | "5,Sale"         | "2,Refund"        | false
  worded_signed | "Amount,Type"           | "-5,Sale"        | "2,Return"        | true
}

test "in any layout, charges and credits are told apart or the statement is refused" {
  layout = each(Export.all)
  var rows = List.filled(10, "2026-01-01,A,{layout.charge}")
  rows.insert(each(0, 5, 10), "2026-01-01,A,{layout.credit}")
  text = "Date,Payee,{layout.headings}\n{rows.join("\n")}"
  if layout.is_read {
    expect outcome(text) == "{List.filled(10, Money(5))} [2.00]"
  } else {
    expect parse("a.csv", text, Hints {}) fails Mistake { .. }
  }
}

test "a blank description gives way to another column that says who was paid" {
  heading = each(description_headings[1..])
  text = "Date,Description,{heading},Debit\n2026-01-01,,HULU,5\n2026-01-02,CALM,Dad,5"
  expect parse("a.csv", text, Hints {}).charges.map(each => each.description) == ["HULU", "CALM"]
}

test "a row's money is read or refused, whatever its columns are headed" {
  out = each("Debit", "Amount", "Charge", "Payments", "")
  back = each("Credit", "Deposits", "Credits", "Rebalanced")
  rows = "2026-01-01,A,0.00,0.00\n2026-01-02,A,5.00,0.00\n2026-01-03,A,0.00,2.00\n"
  expected = match (out, back) {
    ("Debit", "Credit" | "Deposits") => "[5.00] [2.00]"
    (_, "Credit" | "Deposits") => "a.csv, line 3: this row comes to 0, but 5.00"
    ("Debit" | "Amount", _) => "a.csv, line 4: this row comes to 0, but 2.00"
    else => `a.csv: no column is headed "amount"`
  }

  expect outcome("Date,Payee,{out},{back}\n{rows}").starts_with(expected)
}

test "a balance or a reference on a row of 0 isn't money, and other rows may have any" {
  text = "Date,Payee,Debit,Credit,{each("Running Balance", "balance(GBP)")},Fee\n"
  expect outcome(text + "2026-01-01,1.50,3.00,3.00,20.00,4417\n2026-01-02,A,5.00,0.00,25.00,0.30")
    == "[5.00] []"
}

test "a marked credit is read as one or refused, whatever the marks and the unmarked row" {
  (out, back) = (each("D", "Dr", "DEBIT", "Withdrawal"), each("c", "CR", "Credit", "Deposit"))
  (amount, mark, at) = (each("0.00", "250.00"), each("", "Balance"), each(0, 12))
  var rows = List.filled(10, "2026-01-01,A,5,{out}") + List.filled(2, "2026-01-01,A,2,{back}")
  rows.insert(at, "2026-01-01,B,{amount},{mark}")
  expect outcome("Date,Payee,Amount,Type\n{rows.join("\n")}")
    == if amount == "0.00" {
      "{List.filled(10, Money(5))} [2.00, 2.00]"
    } else {
      problem = "\"{back}\" has the sign of a charge; mark every row Debit or Credit there"
      "a.csv, line {if at == 0 { 13 } else { 12 }}: {problem}"
    }
}

test "the signs decide if they show a credit, and the marks leave out a row" {
  text = "Date,Payee,Amount,D/C\n2026-01-01,A,5,D\n2026-01-02,A,-2,C\n2026-01-03,B,1,"
  expect outcome(text, Hints { sign: :positive }) == "[5.00, 1.00] [2.00]"
}

test "one mark throughout isn't undone by a row of 0" {
  (mark, expected) = each(("Withdrawal", "[5.00] []"), ("Deposit", "[] [5.00]"))
  expect outcome("Date,Payee,Amount,Type\n2026-01-01,B,0,\n2026-01-02,A,5,{mark}") == expected
}
