import ./fixtures { day, entry }
import ./statement { Statement }

const headings = "date,amount,description,is,account,notes\n"

fn hulu() -> Entry { entry("2026-10-06", "HULU", 10) }

// By default the statements have one charge, and a credit that reads the same.
fn decide(text: Str, charges: [Entry] = [hulu()]) -> Decisions {
  card = Statement { file: "card.csv", charges, credits: [hulu()] }
  listed = [Account { name: "Télé (Dad)" }, Account { name: "Hulu", ends: day("2026-09-01") }]
  parse("decided.csv", text, listed, ledger.merge([card], day("2027-01-05")))
}

fn refusal(text: Str) -> Text {
  _ = decide(text) catch e { return e.message() }
  "none"
}

test "a row covers every such line on any card, and no other line" {
  named = entry("2026-10-06", "CAFÉ ROMA", 1200, "0417")
  alike: List<Entry> = [
    named,
    Entry { ..named, line: 3 },
    Entry { ..named, card: "9023", description: "Café\u{a0}Roma" },
  ]
  others: List<Entry> = [
    Entry { ..named, date: day("2026-10-07") },
    Entry { ..named, amount: 1200.01 },
    Entry { ..named, description: "CAFÉ ROMA 2" },
    Entry { ..named, description: "CAFÉ" },
    Entry { ..named, description: "CAFE ROMA" },
  ]
  decided = decide(headings + `6 Oct 2026,"1,200.00",café  roma,Purchase,,a wake`, alike + others)
  expect alike.all(charge => decided.on_charge(charge) == :no_account)
  expect others.all(charge => decided.on_charge(charge) == :undecided)
  expect decided.count == 1
}

test "a description may be copied from the report, or from the statement" {
  (written, shown) = each(("A\u{1b}B", "A\u{fffd}B"), ("A\u{200e}B", "AB"), ("", ""))
  charge = entry("2026-10-06", written, 10)
  decided = decide("{headings}2026-10-06,10.00,{each(written, shown)},purchase", [charge])
  expect decided.on_charge(charge) == :no_account
}

test "a charge and a credit that read alike are different lines" {
  (purchase, returned) = ("2026-10-06,10,HULU,purchase\n", "2026-10-06,10,HULU,return\n")
  expect decide(headings + purchase).on_credit(hulu()) == :undecided
  expect decide(headings + returned).on_charge(hulu()) == :undecided
  both = decide(headings + purchase + returned)
  expect both.on_charge(hulu()) == :no_account and both.on_credit(hulu()) == :no_account
}

test "a row that can't be followed is refused, with its line" {
  (row, problem) = each(
    (
      "2026-10-06,10,HULU,gift",
      `under "is", expected charge, purchase, refund or return, not "gift"`,
    ),
    (
      "2026-10-06,10,HUL,purchase",
      `the statements have no charge of 10.00 on 2026-10-06 from "HUL"`,
    ),
    ("2026-10-06,9,HULU,return", `the statements have no credit of 9.00 on 2026-10-06 from "HULU"`),
    ("6 Oct 2026,10.00,hulu,refund,Hulu", "line 2 has already decided this credit"),
    ("6 Oct 2026,10.00,hulu,return", "line 2 has already decided this credit"),
    (
      "2026-10-06,10,HULU,purchase,Hulu",
      `under "account", expected nothing for a purchase, not "Hulu"`,
    ),
    (
      "06/10/2026,10,HULU,purchase",
      `under "date", expected a date such as 2026-03-31, not "06/10/2026"`,
    ),
    ("2026-10-06,-10,HULU,purchase", `under "amount", expected an amount above 0, not "-10"`),
  )

  expect refusal("{headings}2026-10-06,10,HULU,return\n\n{row}") == "decided.csv, line 4: {problem}"
}

test "an account is given by its whole name, in any case" {
  row = "{headings}2026-10-06,10,HULU,charge,"
  expect decide("{row}TÉLÉ (DAD)").on_charge(hulu()) == :account(0)
  name = each("", "Télé", "Hulu Plus")
  expect refusal(row + name)
    == "decided.csv, line 2: under \"account\", expected a whole name from the list, not \"{name}\""
}

test "a refund needs a cancelled account, and a return has none" {
  row = "{headings}2026-10-06,10,HULU,"
  expect decide("{row}refund,Hulu").on_credit(hulu()) == :account(1)
  expect refusal("{row}refund,Télé (Dad)")
    == "decided.csv, line 2: Télé (Dad) isn't cancelled, so it can't have a refund"
  expect refusal(row + each("refund", "return,Hulu"))
    .starts_with(`decided.csv, line 2: under "account"`)
}

test "the file is read as strictly as the list" {
  row = "2026-10-06,10,HULU,purchase"
  expect refusal("Decided\n{headings}{row}").contains("line 1: this is above the headings")
  expect refusal("date,amount,description,is,acount\n{row},Hulu").contains(`heading "acount"`)
  expect refusal("{headings}{row},,\"ask\nSam\"").contains("line 2: a cell runs over several lines")
  expect refusal("{headings}{row},\",\"").contains("line 2: two cells have run together")
  expect refusal("{headings}{row},,Sam, Jo").contains("line 2: there are more cells than headings")
  missing = each("date", "amount", "description", "is")
  expect refusal(headings.replace("{missing},", ""))
    == "decided.csv: no column is headed \"{missing}\""
}
