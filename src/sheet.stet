// A CSV file with headings, as a bank or a spreadsheet saves it.
import csv
import unicode

// Something in an input file that its owner has to correct.
pub data Mistake { file: Text, line: Int? = none, problem: Text }

pub fn Mistake.message(self) -> Text {
  if @line is some(line) { "{@file}, line {line}: {@problem}" } else { "{@file}: {@problem}" }
}

pub type Row { pub readonly line: Int, pub readonly cells: List<Text> }

pub type Sheet {
  pub readonly file: Text,
  // The rows above the headings.
  pub readonly titles: List<Row>,
  pub readonly headings: List<Text>,
  pub readonly rows: List<Row>,
}
  claim are_distinct(@headings)
  claim every row in @rows {
    every at, cell in row.cells { cell == "" or at < @headings.size }
  }

pub spec fn are_distinct(headings: [Text]) -> Bool {
  every at, heading in headings {
    heading == "" or every earlier in 0..at { headings[earlier] != heading }
  }
}

// Each line of the table is a title, the headings or a row, in that order.
pub spec fn Sheet.is_all_of(self, table: [List<Text>]) -> Bool {
  top = @titles.size
  table.size == top + 1 + @rows.size
    and (every at, title in @titles { title.cells == table[at] })
    and @headings == as_headings(table[top])
    and every at, row in @rows { row.cells == table[top + 1 + at] }
}

// The headings are the first row that has one of `landmarks`, since banks put titles above them.
pub fn parse(file: Str, bytes: [u8], landmarks: [Str]) -> Sheet {
  claim if succeeds and table_in(bytes) returns table { result.is_all_of(table) }

  var rows = filled_rows(bytes) catch e {
    fail Mistake { file, line: e.line, problem: "{e.kind.message()}" }
  }

  at = rows.find_where(row => row.cells.any(cell => landmarks.has(as_heading(cell))))
    else fail missing_column(file, landmarks)
  body = rows.split_off(at + 1)
  headings = as_headings(rows[at].cells)
  for column, heading in headings {
    invariant are_distinct(headings[..column])

    if heading != "" and headings[..column].has(heading) {
      fail Mistake { file, line: rows[at].line, problem: "two columns are headed \"{heading}\"" }
    }
  }

  // An unquoted comma shifts the cells after it, which could pass for other values.
  for row in body {
    if row.cells.find_last_where(cell => cell != "") is some(last) and last >= headings.size {
      fail Mistake { file, line: row.line, problem: "there are more cells than headings" }
    }
  }

  Sheet { file, titles: rows[..at], headings, rows: body }
}

// Reads a sheet that the executor typed, where nothing may be passed over. It needs the first of
// the `known` headings.
pub fn parse_typed(file: Str, bytes: [u8], known: [Str]) -> Sheet {
  claim if succeeds and table_in(bytes) returns table { result.is_all_of(table) }
  claim if succeeds { result.titles.is_empty() and result.has_only(known) }

  source = parse(file, bytes, known[..1])
  source.check_titles(_ => true)  // Any title could be one of the rows.
  source.check_dittos(bytes)
  source.check_headings(known)
  source
}

// Each filled cell is under one of these headings.
pub spec fn Sheet.has_only(self, known: [Str]) -> Bool {
  every row in @rows {
    every at, cell in row.cells { cell == "" or known.has(@headings[at]) }
  }
}

// A misspelled or missing heading could hide that an account has family files.
fn Sheet.check_headings(self, known: [Str]) {
  claim if succeeds { @has_only(known) }

  for at, heading in @headings {
    if known.has(heading) or @rows.all(row => row.cell(at) == "") { continue }
    fail Mistake {
      file: @file,
      problem: "the heading \"{heading}\" isn't one of: {known.join(", ")}",
    }
  }
}

// A plain version of `filled_rows`, without line numbers. The claims about a file start here.
pub fn table_in(bytes: [u8]) -> List<List<Text>> {
  (text, separator) = as_csv(bytes)
  tidied(csv.rows(text, separator))
}

fn tidied(table: [List<Text>]) -> List<List<Text>> {
  claim result == table.map(trimmed).filter(is_filled)

  var filled = List<List<Text>>()
  for cells in table {
    if is_filled(trimmed(cells)) { filled.push(trimmed(cells)) }
  }

  filled
}

fn filled_rows(bytes: [u8]) -> List<Row> {
  claim if succeeds and table_in(bytes) returns table { result.map(row => row.cells) == table }

  (text, separator) = as_csv(bytes)
  var reader = csv.reader(text, separator), rows = List<Row>()
  spec whole = csv.table_of(reader.remaining(), separator)
  spec var read = List<List<Text>>()
  while reader.next() {
    invariant whole[read.size..] == csv.table_of(reader.remaining(), separator)
    invariant rows.map(row => row.cells) == read.map(trimmed).filter(is_filled)

    spec read += [reader.row]
    cells = trimmed(reader.row)
    if is_filled(cells) { rows.push(Row { line: reader.line, cells }) }
  }

  prove csv.has_same_cells(read, whole)
  prove if csv.rows(text, separator) returns table { table == read } by {
    same_table(csv.rows(text, separator), read, whole)
  }

  rows
}

proof fn same_table(a: [List<Text>], b: [List<Text>], cells: [List<List<u8>>]) {
  claim if csv.has_same_cells(a, cells) and csv.has_same_cells(b, cells) { a == b }
}

// Decodes a file, and mends the stray quotes and line endings that strict CSV doesn't allow.
fn as_csv(bytes: [u8]) -> (Text, csv.Separator) {
  var text: Text = if bytes.utf8() is some(utf8) { utf8 } else { Text.from_latin1(bytes) }

  // The reader wouldn't count a lone CR between quotes as a line.
  if not text.has('\n') { text = text.replace("\r", "\n") }
  separator = csv.guess_separator(text)
  leniency = csv.Leniency { quotes: :allow_bare, trim_around_quotes: true, allow_lone_cr: true }
  (csv.repair(text, separator, leniency), separator)
}

fn is_filled(cells: [Text]) -> Bool { cells.any(cell => cell != "") }
fn trimmed(cells: [Text]) -> List<Text> { cells.map(cell => copy unicode.trim(cell)) }

pub fn as_headings(cells: [Text]) -> List<Text> { cells.map(cell => as_heading(cell)) }

fn as_heading(cell: Str) -> Text {
  unicode.words(cell.lower_ascii().replace("_", " ")).join(" ")
}

pub fn missing_column(file: Str, names: [Str]) -> Mistake {
  Mistake { file, problem: "no column is headed \"{names[0]}\"" }
}

// Returns the column of the first of `names` that the sheet has.
pub fn Sheet.column(self, names: [Str]) -> Size? {
  for name in names {
    if @headings.find_where(heading => heading == name) is some(column) { return column }
  }

  none
}

pub fn Sheet.required_column(self, names: [Str]) -> Size {
  @column(names) else fail missing_column(@file, names)
}

// Sorting a spreadsheet can move its headings down, and the rows above them mustn't pass for
// titles.
pub fn Sheet.check_titles(self, is_data: fn(Row) -> Bool) {
  if @titles.first_where(is_data) is some(row) {
    fail @mistake(row, "this is above the headings; move them to the top")
  }
}

// Two ditto marks (") are read as the quotes around one cell, which swallows all that's between
// them. This reads the sheet's bytes again, since trimming its cells can hide that.
fn Sheet.check_dittos(self, bytes: [u8]) {
  (text, separator) = as_csv(bytes)
  var reader = csv.reader(text, separator)
  while (reader.next() catch _ { panic("the sheet was read from these bytes") }) {
    for cell in reader.row {
      problem = if cell.chars.any(c => is_line_break(c)) {
        "a cell runs over several lines; put it on one, and write out any ditto mark (\")"
      } else if reader.row.size < @headings.size and is_between_separators(cell, separator) {
        "two cells have run together; write out any ditto mark (\")"
      } else {
        continue
      }

      fail Mistake { file: @file, line: reader.line, problem }
    }
  }
}

// True if the quote that opened this cell could have been a whole cell itself.
fn opens_like_ditto(cell: Str, separator: csv.Separator) -> Bool {
  for c in cell.chars {
    if c == Char(separator) { return true }
    if not c.is_space() { break }
  }

  false
}

fn is_between_separators(cell: Str, separator: csv.Separator) -> Bool {
  opens_like_ditto(cell, separator) and cell.trim_chars(" ").bytes.last() == separator
}

fn is_line_break(c: Char) -> Bool { c is '\n' | '\r' }

pub fn Sheet.mistake(self, row: Row, problem: Str) -> Mistake {
  Mistake { file: @file, line: row.line, problem }
}

pub fn Sheet.wrong_cell(self, row: Row, heading: Str, expected: Str) -> Mistake {
  @mistake(row, "under \"{heading}\", expected {expected}, not \"{@cell(row, heading)}\"")
}

pub fn Sheet.cell(self, row: Row, heading: Str) -> Text { row.cell(@column([heading])) }

// A cell is blank if the sheet lacks its column, or the row stops short of it.
pub fn Row.cell(self, column: Size?) -> Str {
  if column is some(at) and at < @cells.size { @cells[at] } else { "" }
}
