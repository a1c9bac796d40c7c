// The executor's list of accounts.
import time { Date }
import unicode
import ./cadence { Cadence }
import ./dates
import ./money { Amount }
import ./sheet { Mistake, Row, Sheet }

pub type FamilyFiles = absent | unsaved | saved

pub data Account {
  name: Text,
  billed_as: Text = "",
  via: Text = "",
  price: Amount? = none,
  cadence: Cadence? = none,
  paid_on: Date? = none,
  // The day on which a cancellation took effect, or will.
  ends: Date? = none,
  family_files: FamilyFiles = :absent,
}

table Column   | heading: Str {
  account      | "name"
  billed_as    | "billed as"
  via          | "via"
  price        | "price"
  cadence      | "every"
  paid_on      | "paid on"
  cancelled    | "cancelled"
  effective    | "effective"
  family_files | "family files"
  saved        | "saved"
  notes        | "notes"
}

// The account is what these cells say, as far as its files and its cancellation go.
pub spec fn is_read_from(account: Account, headings: [Text], cells: [Text], today: Date) -> Bool {
  files = cell_under("family files", headings, cells).lower_ascii()
  saved = cell_under("saved", headings, cells)
  effective = cell_under("effective", headings, cells)
  ends = if effective == "" { cell_under("cancelled", headings, cells) } else { effective }
  account.name == cell_under("name", headings, cells)
    and account.via == cell_under("via", headings, cells)
    and account.billed_as == cell_under("billed as", headings, cells)
    and (if ends == "" {
      account.ends is none
    } else {
      account.ends is not none and account.ends == dates.parse(ends)
    })
    and (account.family_files == :unsaved)
      == (files != "" and files != "no" and files != "n" and not is_recorded(saved, today))
    and heeds_unsaved(account, files, saved, today)
}

// If a row says that it isn't saved yet, only a plain no to family files lets it be closed.
pub spec fn heeds_unsaved(account: Account, files: Str, saved: Str, today: Date) -> Bool {
  if saved == "" or is_recorded(saved, today) { return true }
  account.family_files == :unsaved or files == "no" or files == "n"
}

pub spec fn is_recorded(saved: Str, today: Date) -> Bool {
  word = saved.lower_ascii()
  word == "yes"
    or word == "y"
    or (word != ""
      and word != "no"
      and word != "n"
      and dates.parse(saved) is some(date)
      and date <= today)
}

pub spec fn cell_under(heading: Str, headings: [Text], cells: [Text]) -> Str {
  at = headings.find_where(each => each == heading) else return ""
  if at < cells.size { cells[at] } else { "" }
}

// Nothing that was typed is passed over: each filled cell is the only one under a known heading.
pub spec fn is_all_known(headings: [Text], cells: [Text]) -> Bool {
  every at, cell in cells {
    cell == ""
      or (at < headings.size
        and (any column: Column { column.heading == headings[at] })
        and cell_under(headings[at], headings, cells) == cell)
  }
}

// The table has the headings, then a line for each account, and nothing else.
pub spec fn is_list_of(accounts: [Account], table: [List<Text>], today: Date) -> Bool {
  if table.size != 1 + accounts.size { return false }
  headings = sheet.as_headings(table[0])
  every at, account in accounts {
    is_all_known(headings, table[1 + at]) and is_read_from(account, headings, table[1 + at], today)
  }
}

pub fn parse(file: Str, bytes: [u8], today: Date) -> List<Account> {
  claim if succeeds and sheet.table_in(bytes) returns table { is_list_of(result, table, today) }

  source = sheet.parse_typed(file, bytes, Column.all.map(column => column.heading))
  var names = Set<Text>(), accounts = List<Account>()
  for at, row in source.rows {
    invariant accounts.size == at
    invariant every done, each in accounts {
      is_read_from(each, source.headings, source.rows[done].cells, today)
    }

    account = read_account(Cells { source, row }, today)

    // Advice to close one of two namesakes could be followed for the other.
    if not names.add(unicode.name_key(account.name)) {
      fail source.mistake(
        row,
        "{account.name} is listed twice; tell them apart, as in \"{account.name} (work)\"",
      )
    }

    accounts.push(account)
  }

  accounts
}

fn read_account(cells: Cells, today: Date) -> Account {
  claim if succeeds {
    is_read_from(result, cells.source.headings, cells.row.cells, today)
  }

  if cells.text(:account) == "" { fail cells.mistake(:account, "the account's name") }
  cancelled = cells.date(:cancelled)
  Account {
    name: cells.text(:account),
    billed_as: cells.text(:billed_as),
    via: cells.text(:via),
    price: cells.value(:price, "an amount above 0", money.parse_amount),
    cadence: cells.value(
      :cadence,
      "week, month, quarter or year",
      text => cadence_named(text.lower_ascii()),
    ),
    paid_on: cells.date(:paid_on),
    ends: cells.date(:effective) else cancelled,
    family_files: read_family_files(cells, today),
  }
}

fn read_family_files(cells: Cells, today: Date) -> FamilyFiles {
  is_marked = cells.value(:family_files, "yes or no", text => yes_or_no(text.lower_ascii()))
  is_saved =
    cells.value(:saved, "yes, no or a date such as 2026-03-31", text => was_saved(text, today))
  if is_marked is none and is_saved == false {
    problem = "{cells.text(:account)} isn't saved yet; put yes or no under \"family files\""
    fail cells.source.mistake(cells.row, problem)
  }

  family_files(is_marked, is_saved)
}

fn family_files(is_marked: Bool?, is_saved: Bool?) -> FamilyFiles {
  claim if is_marked == true and is_saved != true { result == :unsaved }

  if is_marked != true { :absent } else if is_saved == true { :saved } else { :unsaved }
}

// A date that's still to come is a plan, and not a record.
fn was_saved(text: Str, today: Date) -> Bool? {
  yes_or_no(text.lower_ascii()) else dates.parse(text).map(date => date <= today)
}

table yes_or_no(word: Str) -> Bool? {
  "yes" or "y" => true
  "no" or "n"  => false
  else         => none
}

table cadence_named(word: Str) -> Cadence? {
  "week" or "weekly"             => :weekly
  "month" or "monthly"           => :monthly
  "quarter" or "quarterly"       => :quarterly
  "year" or "yearly" or "annual" => :yearly
  else                           => none
}

type Cells { source: read Sheet, row: read Row }

fn Cells.text(self, column: Column) -> Text {
  claim result == cell_under(column.heading, @source.headings, @row.cells)

  @source.cell(@row, column.heading)
}

fn Cells.mistake(self, column: Column, expected: Str) -> Mistake {
  @source.wrong_cell(@row, column.heading, expected)
}

// Returns none for a blank cell, and fails for one that can't be read.
fn Cells.value<T: Plain>(self, column: Column, expected: Str, convert: fn(Str) -> T?) -> T? {
  if @text(column) == "" { return none }
  value = convert(@text(column)) else fail @mistake(column, expected)
  value
}

fn Cells.date(self, column: Column) -> Date? {
  @value(column, "a date such as 2026-03-31", text => dates.parse(text))
}
