// Helpers for the tests that audit a whole estate, and read its findings or its report.
import time { Date }
import ./accounts { Account }
import ./audit { Audit }
import ./decisions { Decisions }
import ./fixtures { day }
import ./ledger { Ledger }
import ./report
import ./statement { Entry, Hints, Statement }

pub data Sample {
  listed: List<Account>,
  book: Ledger,
  today: Date,
  decided: Decisions = Decisions(),
}

const end_of_year = "2026-12-31"

pub fn Sample.new(listed: [Account], charges: [Entry], credits: [Entry] = []) -> Sample {
  today = day(end_of_year)
  Sample {
    listed,
    book: ledger.merge([Statement { file: "card.csv", charges, credits }], today),
    today,
  }
}

pub fn accounts_in(list: Str) -> List<Account> {
  accounts.parse("accounts.csv", list, day(end_of_year))
}

pub fn Sample.audit(self) -> Audit { audit.conduct(@listed, @book, @today, @decided) }

pub fn Sample.report(self, details: Bool = false) -> Text {
  report.write(@audit(), @book, @today, details)
}

// Reports on a sample that's written as CSV. `lines` go in a statement that covers 2026, and `rows`
// in the decisions.
pub fn report_on(list: Str, lines: Str, rows: Str = "") -> Text {
  (listed, today) = (accounts_in(list), day("2027-01-05"))
  card =
    "Date,Description,Debit\n2026-01-02,CORNER GROCER,41.20\n{lines}2026-12-30,CITY PARKING,3.00\n"
  book = ledger.merge([statement.parse("card.csv", card, Hints {})], today)
  decided =
    decisions.parse("decided.csv", "date,description,amount,is,account\n{rows}", listed, book)
  Sample { listed, book, today, decided }.report()
}

// Gives a statement's line for each of these days of 2026.
pub fn charged(days: Str, rest: Str) -> Text {
  days.words().map(date => "2026-{date},{rest}\n").join("")
}

// The same, for the 8th of each of these months.
pub fn monthly(description: Str, months: [Int], amount: Str = "9.99") -> Text {
  charged(months.map(month => "{month.zero_pad(2)}-08").join(" "), "{description},{amount}")
}

pub const quarters = "02-10 05-10 08-10 11-10"

// Returns the lines under one of the report's titles, without their indentation.
pub fn lines_under(title: Str, printed: Str) -> List<Text> {
  (_, rest) = printed.cut_text("\n{title}\n")
  (body, _) = (rest else panic("every report has every section")).cut_text("\n\n")
  body.lines().map(line => copy line.trim())
}

// Returns each subscription's heading, whichever section it's in.
pub fn subscriptions(list: Str, lines: Str, rows: Str = "") -> List<Text> {
  report_on(list, lines, rows)
    .lines()
    .filter(line => line.trim_suffix(", ended").words().last() is some("monthly" | "quarterly"))
    .map(line => copy line.trim())
    .sorted()
}

// Returns each account's instruction, in the order of the list.
pub fn instructions(printed: Str) -> List<Text> {
  lines_under("WHAT TO DO WITH EACH ACCOUNT", printed).map(line => {
    (_, rest) = line.cut_text("  ")
    copy (rest else panic("an instruction follows the name")).trim()
  })
}

pub fn told(list: Str, lines: Str, rows: Str = "") -> List<Text> {
  instructions(report_on(list, lines, rows))
}

pub const close_it = "Close it."
pub const keep_it = "Keep it open and paid until its family files are saved."
pub const already_cancelled = "Already cancelled."
pub const stop_it = "It's cancelled but still billing. Tell the service to stop."
pub const check_it = "It's cancelled, but may still be billing. Check its later charges."

pub fn wait_for(name: Str) -> Text {
  "Wait: {name} has unsaved family files, and may depend on it."
}

// Those who may bill for a service: how each is listed, and what it adds to a description.
pub table Biller | row: Str        | mark: Str {
  paypal         | "PayPal,"       | "PAYPAL *"
  google         | "Gmail,"        | "GOOGLE *"
  paddle         | "Paddle,"       | "PADDLE.NET* "
  patreon        | "Patreon,"      | "PATREON* "
  klarna         | "Wallet,Klarna" | "KLARNA*"
  direct_pay     | "Direct Pay,"   | "DIRECT PAY*"
  numbered       | "123Pay,"       | "123PAY*"
}
