// What the executor has decided about some of the statements' lines.
import time { Date }
import unicode
import ./accounts { Account }
import ./dates
import ./ledger { Ledger }
import ./money { Amount }
import ./series { Series }
import ./sheet { Mistake, Row, Sheet }
import ./statement { Entry }

// An account is given by its position in the list. A purchase or a return is no account's.
pub type Verdict = undecided | account(Size) | no_account

// `row` is its line number in the decisions' file.
data Decision { row: Int, verdict: Verdict }

pub type Decisions {
  // How many rows there are, or none if no file was given.
  pub readonly count: Size? = none,
  file: Text = "",
  charges: Map<Entry, Decision> = Map(),
  credits: Map<Entry, Decision> = Map(),
}

pub fn Decisions.new() -> Decisions { Decisions {} }

pub fn Decisions.on_charge(self, charge: Entry) -> Verdict {
  @charges.get(charge)?.verdict else :undecided
}

pub fn Decisions.on_credit(self, credit: Entry) -> Verdict {
  @credits.get(credit)?.verdict else :undecided
}

// Returns the account that each series is given to, by its earliest charge that's decided.
pub fn Decisions.on_series(self, found: [Series]) -> List<Size?> {
  found.map(each => @owner_of(each))
}

fn Decisions.owner_of(self, paid: Series) -> Size? {
  for charge in paid.charges {
    if @on_charge(charge) is :account(owner) { return owner }
  }

  none
}

// Refuses decisions that give one series to two accounts. That has to wait until the search is
// over, since it may yet split the series.
pub fn Decisions.check_agreement(self, found: [Series]) {
  claim if succeeds {
    every paid in found { @agrees_with(paid, @owner_of(paid)) }
  }

  for paid in found {
    made = paid.charges.filter_map(charge => @charges.get(charge)).sorted_by(each => each.row)
    first = made.first() else continue
    if made.first_where(each => each.verdict != first.verdict) is some(other) {
      problem = "line {first.row} gives this charge's series to another account"
      fail Mistake { file: @file, line: other.row, problem }
    }
  }
}

// One of its charges is given to the owner, if there is one, and none to another account.
pub spec fn Decisions.agrees_with(self, paid: Series, owner: Size?) -> Bool {
  (every charge in paid.charges {
    if @on_charge(charge) is :account(account) { owner == account }
  })
    and (if owner is some(account) {
      any charge in paid.charges { @on_charge(charge) == :account(account) }
    })
}

const required_headings: List<Str> = ["date", "amount", "description", "is"]
const optional_headings: List<Str> = ["account", "notes"]

type Side = charge | credit

table Word | text: Str  | side: Side {
  charge   | "charge"   | :charge
  purchase | "purchase" | :charge
  refund   | "refund"   | :credit
  returned | "return"   | :credit
}

// What a row names. It stands for all of the entries that the report would show this way.
data Line { side: Side, date: Date, amount: Amount, description: Text }

fn line_of(side: Side, entry: Entry) -> Line {
  Line { side, date: entry.date, amount: entry.amount, description: as_shown(entry.description) }
}

// The report's tables replace or drop what can't be printed, and a row may be copied from them.
fn as_shown(description: Str) -> Text {
  unicode.name_key(unicode.words(unicode.format_table([[description]], [])).join(" "))
}

spec fn is_named_by(line: Line, source: Sheet, row: Row) -> Bool {
  word = source.cell(row, "is").lower_ascii()
  (line.side == :charge) == (word == "charge" or word == "purchase")
    and dates.parse(source.cell(row, "date")) == line.date
    and money.parse_amount(source.cell(row, "amount")) == line.amount
    and as_shown(source.cell(row, "description")) == line.description
}

spec fn is_given_by(verdict: Verdict, source: Sheet, row: Row, listed: [Account]) -> Bool {
  word = source.cell(row, "is").lower_ascii()
  match verdict {
    :account(at) => at < listed.size
      and unicode.name_key(listed[at].name) == unicode.name_key(source.cell(row, "account"))
      and (word == "charge" or (word == "refund" and listed[at].ends is not none))
    :no_account => (word == "purchase" or word == "return") and source.cell(row, "account") == ""
    :undecided => false
  }
}

// A line has the verdict of each row that names it, and is undecided if there's none.
spec fn is_verdict_on(line: Line, verdict: Verdict, source: Sheet, listed: [Account]) -> Bool {
  (verdict == :undecided or any row in source.rows { is_named_by(line, source, row) })
    and every row in source.rows {
      if is_named_by(line, source, row) { is_given_by(verdict, source, row, listed) }
    }
}

fn as_sheet(file: Str, bytes: [u8]) -> Sheet {
  sheet.parse_typed(file, bytes, required_headings + optional_headings)
}

pub fn parse(file: Str, bytes: [u8], listed: [Account], book: Ledger) -> Decisions {
  claim if succeeds and as_sheet(file, bytes) returns source {
    every charge in book.charges {
      is_verdict_on(line_of(:charge, charge), result.on_charge(charge), source, listed)
    }
  }

  claim if succeeds and as_sheet(file, bytes) returns source {
    every credit in book.credits {
      is_verdict_on(line_of(:credit, credit), result.on_credit(credit), source, listed)
    }
  }

  source = as_sheet(file, bytes)
  for heading in required_headings { _ = source.required_column([heading]) }

  var lines = Set.of(book.charges.map(charge => line_of(:charge, charge)))
  lines.extend(book.credits.map(credit => line_of(:credit, credit)))
  names = listed.map(account => unicode.name_key(account.name))
  var by_line = Map<Line, Decision>()
  for at, row in source.rows {
    invariant every line, _ in by_line {
      any each in source.rows { is_named_by(line, source, each) }
    }

    invariant every each in source.rows[..at] {
      every line: Line {
        if is_named_by(line, source, each) {
          by_line.get(line) is some(made) and is_given_by(made.verdict, source, each, listed)
        }
      }
    }

    word = read_word(source, row)
    line = read_line(source, row, word.side)
    if not lines.has(line) {
      named = "{money.show(line.amount)} on {line.date} from \"{source.cell(row, "description")}\""
      fail source.mistake(row, "the statements have no {line.side.name} of {named}")
    }

    if by_line.get(line) is some(earlier) {
      fail source.mistake(row, "line {earlier.row} has already decided this {line.side.name}")
    }

    by_line[line] = Decision {
      row: row.line,
      verdict: read_verdict(source, row, word, listed, names),
    }
  }

  Decisions {
    count: source.rows.size,
    file,
    charges: by_entry(by_line, :charge, book.charges),
    credits: by_entry(by_line, :credit, book.credits),
  }
}

fn by_entry(by_line: Map<Line, Decision>, side: Side, entries: [Entry]) -> Map<Entry, Decision> {
  claim every entry in entries { result.get(entry) == by_line.get(line_of(side, entry)) }

  var decided = Map<Entry, Decision>()
  for entry in entries {
    if by_line.get(line_of(side, entry)) is some(decision) { decided[entry] = decision }
  }

  decided
}

fn read_word(source: Sheet, row: Row) -> Word {
  text = source.cell(row, "is").lower_ascii()
  Word.all.first_where(word => word.text == text)
    else fail source.wrong_cell(row, "is", "charge, purchase, refund or return")
}

fn read_line(source: Sheet, row: Row, side: Side) -> Line {
  date = dates.parse(source.cell(row, "date"))
    else fail source.wrong_cell(row, "date", "a date such as 2026-03-31")
  amount = money.parse_amount(source.cell(row, "amount"))
    else fail source.wrong_cell(row, "amount", "an amount above 0")
  Line { side, date, amount, description: as_shown(source.cell(row, "description")) }
}

fn read_verdict(source: Sheet, row: Row, word: Word, listed: [Account], names: [Text]) -> Verdict {
  name = source.cell(row, "account")
  if word is :purchase | :returned {
    if name != "" {
      fail source.wrong_cell(row, "account", "nothing for a {word.text}")
    }

    return :no_account
  }

  account = names.find(unicode.name_key(name))
    else fail source.wrong_cell(row, "account", "a whole name from the list")
  if word == :refund and listed[account].ends is none {
    fail source.mistake(row, "{listed[account].name} isn't cancelled, so it can't have a refund")
  }

  :account(account)
}
