// A CSV file with headings, as a bank or a spreadsheet saves it.
import csv
import unicode

// Something in an input file that its owner has to correct.
pub data Mistake { file: Text, line: Int? = none, problem: Text }

pub fn Mistake.message(self) -> Text {
  if @line is some(line) { "{@file}, line {line}: {@problem}" } else { "{@file}: {@problem}" }
}

pub type Row { pub readonly line: Int, cells: List<Text> }

pub type Sheet {
  pub readonly file: Text,
  // The rows above the headings.
  pub readonly titles: List<Row>,
  pub readonly headings: List<Text>,
  pub readonly rows: List<Row>,
}

// The headings are the first row that has one of `landmarks`, since banks put titles above them.
pub fn parse(file: Str, bytes: [u8], landmarks: [Str]) -> Sheet {
  var rows = filled_rows(bytes) catch e {
    fail Mistake { file, line: e.line, problem: "{e.kind.message()}" }
  }

  at = rows.find_where(row => row.cells.any(cell => landmarks.has(as_heading(cell))))
    else fail missing_column(file, landmarks)
  body = rows.split_off(at + 1)
  sheet = Sheet {
    file,
    titles: rows[..at],
    headings: rows[at].cells.map(cell => as_heading(cell)),
    rows: body,
  }

  for heading in sheet.headings {
    if heading != "" and sheet.headings.count(other => other == heading) > 1 {
      fail Mistake { file, line: rows[at].line, problem: "two columns are headed \"{heading}\"" }
    }
  }

  // An unquoted comma shifts the cells after it, which could pass for other values.
  for row in sheet.rows {
    if row.cells.find_last_where(cell => cell != "") is some(last) and last >= sheet.headings.size {
      fail sheet.mistake(row, "there are more cells than headings")
    }
  }

  sheet
}

fn filled_rows(bytes: [u8]) -> List<Row> {
  text: Text = if bytes.utf8() is some(utf8) { utf8 } else { Text.from_latin1(bytes) }
  separator = csv.guess_separator(text)
  leniency = csv.Leniency { quotes: :allow_bare, trim_around_quotes: true, allow_lone_cr: true }
  repaired = csv.repair(text, separator, leniency)
  var reader = csv.reader(repaired, separator), rows = List<Row>()
  while reader.next() {
    cells = reader.row.map(cell => copy unicode.trim(cell))
    if cells.any(cell => cell != "") { rows.push(Row { line: reader.line, cells }) }
  }

  rows
}

fn as_heading(cell: Str) -> Text {
  unicode.words(cell.lower_ascii().replace("_", " ")).join(" ")
}

fn missing_column(file: Str, names: [Str]) -> Mistake {
  Mistake { file, problem: "no column is headed \"{names[0]}\"" }
}

// Returns the column of the first of `names` that the sheet has.
pub fn Sheet.column(self, names: [Str]) -> Size? {
  for name in names {
    if @headings.find_where(heading => heading == name) is some(column) { return column }
  }

  none
}

pub fn Sheet.required_column(self, names: [Str]) -> Size {
  @column(names) else fail missing_column(@file, names)
}

// Sorting a spreadsheet can move its headings down, and the rows above them mustn't pass for
// titles.
pub fn Sheet.check_titles(self, is_data: fn(Row) -> Bool) {
  if @titles.first_where(is_data) is some(row) {
    fail @mistake(row, "this is above the headings; move them to the top")
  }
}

pub fn Sheet.mistake(self, row: Row, problem: Str) -> Mistake {
  Mistake { file: @file, line: row.line, problem }
}

// A cell is blank if the sheet lacks its column, or the row stops short of it.
pub fn Row.cell(self, column: Size?) -> Str {
  if column is some(at) and at < @cells.size { @cells[at] } else { "" }
}

pub fn Row.filled_cells(self) -> Int { @cells.count(cell => cell != "") }
