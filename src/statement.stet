// One card statement, as a bank exports it.
part specs/statement

import time { Date }
import unicode
import ./dates
import ./money { Amount, Money }
import ./sheet { Mistake, Row, Sheet }

// A charge or a credit.
pub data Entry {
  date: Date,
  description: Text,
  amount: Amount,
  card: Text? = none,
  file: Text,
  line: Int,
}

pub data Statement {
  file: Text,
  headings: List<Text> = [],
  charges: List<Entry> = [],
  credits: List<Entry> = [],
  currency_codes: Set<Text> = Set(),
  currency_symbols: Set<Text> = Set(),
}

// How charges are written in a column that holds credits too.
pub type Sign = positive | negative

// What the user says of the statements that don't make it plain.
pub data Hints { order: dates.Order? = none, sign: Sign? = none }

// The day of the transaction comes first, since a charge from before a cancellation may be posted
// after it.
const date_headings: List<Str> = [
  "transaction date", "trans date", "trans. date", "date", "posted date", "post date",
  "posting date",
]

const description_headings: List<Str> = [
  "description",
  "transaction description",
  "merchant",
  "payee",
  "name",
  "details",
  "memo",
]

const amount_headings: List<Str> = ["amount", "transaction amount"]
const debit_headings: List<Str> = ["debit", "debit amount", "paid out", "money out", "withdrawals"]
const credit_headings: List<Str> = ["credit", "credit amount", "paid in", "money in", "deposits"]
const card_headings: List<Str> = ["card", "card no", "card no.", "card number", "account number"]

// A closed card's last statement may hold only a few refunds, which mustn't pass for charges.
const fewest_amounts_to_show_sign = 10

// The columns that are headed as money.
data MoneyColumns { debit: Size?, credit: Size?, amount: Size? }

fn MoneyColumns.new(source: Sheet) -> MoneyColumns {
  MoneyColumns {
    debit: source.column(debit_headings),
    credit: source.column(credit_headings),
    amount: source.column(amount_headings),
  }
}

// Which of those are read, and how they tell a charge from a credit.
type Layout =
  | two_columns(debit: Size, credit: Size)
  | headed(Size, Sign)  // a lone Debit or Credit, whose heading gives the charges' sign
  | marked(amount: Size, marks: Size)
  | signed(Size)  // an Amount, whose charges have the commoner sign

fn Layout.new(source: Sheet, columns: MoneyColumns) -> Layout {
  match (columns.debit, columns.credit) {
    (some(debit), some(credit)) => :two_columns(debit, credit)
    (some(debit), none) => :headed(debit, :positive)
    (none, some(credit)) => :headed(credit, :negative)
    (none, none) => {
      amount = columns.amount else fail sheet.missing_column(source.file, amount_headings)
      if direction_column(source, amount) is some(marks) {
        :marked(amount, marks)
      } else {
        :signed(amount)
      }
    }
  }
}

fn Layout.columns(self) -> List<Size> {
  match self {
    :two_columns(debit, credit) => [debit, credit]
    :headed(column, _) | :marked(column, _) | :signed(column) => [column]
  }
}

fn Layout.is_debit_or_credit(self, column: Size) -> Bool {
  self is :two_columns(_, _) | :headed(_, _) and @columns().has(column)
}

pub fn parse(file: Str, bytes: [u8], hints: Hints) -> Statement {
  claim if succeeds and as_sheet(file, bytes) returns source { skips_nothing(result, source) }
  claim if succeeds and as_sheet(file, bytes) returns source { overlooks_no_money(source) }

  read_sheet(as_sheet(file, bytes), hints)
}

pub fn as_sheet(file: Str, bytes: [u8]) -> Sheet { sheet.parse(file, bytes, date_headings) }

fn is_balance(heading: Str) -> Bool {
  unicode.split_where(heading, c => not unicode.is_letter(c)).has("balance")
}

fn read_sheet(source: Sheet, hints: Hints) -> Statement {
  claim if succeeds { skips_nothing(result, source) and overlooks_no_money(source) }

  file = source.file
  money_columns = MoneyColumns(source)
  source.check_titles(row => is_transaction(source, row, money_columns))
  _ = source.required_column(description_headings)
  description_columns = description_headings.filter_map(heading => source.column([heading]))
  card_column = source.column(card_headings)
  currency_column = source.column(["currency"])
  row_dates = read_dates(source, hints.order)
  layout = Layout(source, money_columns)
  outflows = read_outflows(source, layout, hints.sign)
  match layout {
    :two_columns(_, _) => check_reversals(source, layout.columns())
    :headed(_, _) => {}
    :marked(_, _) | :signed(_) => check_marked_credits(source, outflows)
  }

  var statement = Statement {
    file,
    headings: source.headings,
    currency_symbols: currency_symbols(source, currency_column, layout),
  }

  for at, row in source.rows {
    invariant every line: Int {
      statement.charges.count(entry => entry.line == line)
          + statement.credits.count(entry => entry.line == line)
        == source.rows[..at].count(each => each.line == line and not moves_nothing(source, each))
    }

    if outflows[at] == 0 { continue }
    entry = Entry {
      date: row_dates[at],
      description: description_in(row, description_columns),
      amount: Amount.of(outflows[at].abs()) else panic("read_money checked the range"),
      card: card_label(row.cell(card_column)),
      file,
      line: row.line,
    }

    if outflows[at] > 0 { statement.charges.push(entry) } else { statement.credits.push(entry) }
    currency = row.cell(currency_column)
    if currency != "" { statement.currency_codes.add(currency.upper_ascii()) }
  }

  statement
}

fn description_in(row: Row, columns: [Size]) -> Text {
  row.cell(columns.first_where(column => row.cell(column) != "")).words().list().join(" ")
}

fn is_transaction(source: Sheet, row: Row, columns: MoneyColumns) -> Bool {
  date = row.cell(source.column(date_headings))
  amounts = [columns.amount, columns.debit, columns.credit]
  dates.Order.all.any(order => dates.parse(date, order) is not none)
    and amounts.any(column => money.parse(row.cell(column)) is not none)
}

fn read_dates(source: Sheet, hint: dates.Order?) -> List<Date> {
  column = source.required_column(date_headings)
  order = dates.evident_order(source.rows.map(row => copy row.cell(column))) else hint
  source.rows.map(row => {
    text = row.cell(column)
    if dates.parse(text, order) is some(date) { return date }
    if order is none and dates.parse(text, :dmy) is not none {
      fail source.mistake(row, "{text} can be read two ways; add --dates dmy or --dates mdy")
    }

    fail source.mistake(row, "\"{text}\" isn't a date")
  })
}

// Returns the money that left the card on each row, which is negative for a credit.
fn read_outflows(source: Sheet, layout: Layout, hint: Sign?) -> List<Money> {
  proved require layout.is_of(source)
  claim if succeeds {
    result.size == source.rows.size
      and every at, row in source.rows { (result[at] == 0) == moves_nothing(source, row) }
  }

  claim if succeeds { overlooks_no_money(source) }

  var amounts = List<Money>()
  for row in source.rows {
    invariant every done, amount in amounts {
      (amount == 0) == moves_nothing(source, source.rows[done])
        and (amount != 0 or has_no_other_money(source, source.rows[done]))
    }

    amounts.push(read_amount(source, row, layout))
    if amounts.last() == 0 { check_unread_money(source, row, layout) }
  }

  if amounts.is_empty() { return amounts }
  sign: Sign = match layout {
    :two_columns(_, _) | :marked(_, _) => :positive
    :headed(_, of_charges) => of_charges
    :signed(_) => sign_of_charges(source.file, amounts, hint)
  }

  match sign {
    :positive => amounts
    :negative => amounts.map(amount => -amount)
  }
}

fn read_amount(source: Sheet, row: Row, layout: Layout) -> Money {
  match layout {
    :two_columns(debit, credit) => read_difference(source, row, debit, credit)
    :marked(column, marks) => {
      amount = read_money(source, row, column).abs()
      if direction_in(row, marks) == :debit { amount } else { -amount }
    }
    :headed(column, _) | :signed(column) => read_money(source, row, column)
  }
}

// Some banks fill unused cells with 0.00, so a row whose money is under an unknown heading comes
// to 0.
fn check_unread_money(source: Sheet, row: Row, layout: Layout) {
  proved require layout.is_of(source)
  claim if succeeds { has_no_other_money(source, row) }

  description = source.column(description_headings)
  for column, heading in source.headings {
    if not money.is_sum(row.cell(column)) { continue }
    if layout.is_debit_or_credit(column) or column == description or is_balance(heading) {
      continue
    }

    problem = "this row comes to 0, but {row.cell(column)} under \"{heading}\" isn't read"
    remedy = "head charges Debit and credits Credit, or delete that column if it's neither"
    fail source.mistake(row, "{problem}; {remedy}")
  }
}

fn read_difference(source: Sheet, row: Row, debit: Size?, credit: Size?) -> Money {
  if row.cell(debit) == "" { return -read_money(source, row, credit).abs() }
  if row.cell(credit) == "" { return read_money(source, row, debit).abs() }
  read_money(source, row, debit).abs() - read_money(source, row, credit).abs()
}

// With both a Debit and a Credit, banks write either with either sign, so the sign is ignored. That
// would turn a reversal into a second charge.
fn check_reversals(source: Sheet, columns: [Size]) {
  for column in columns {
    (first, other) = opposite_signs(source, column) else continue
    problem = "{other.cell(column)} has the other sign than {first.cell(column)} above it"
    fail source.mistake(other, "{problem}; put a reversal in the other column")
  }
}

// Returns the first row of each sign, in order, if a column has both.
fn opposite_signs(source: Sheet, column: Size?) -> (Row, Row)? {
  plus = try source.rows.first_where(row => money.parse(row.cell(column)) is some(x) and x > 0)
  minus = try source.rows.first_where(row => money.parse(row.cell(column)) is some(x) and x < 0)
  if plus.line < minus.line { (plus, minus) } else { (minus, plus) }
}

type Direction = debit | credit

fn direction_in(row: Row, column: Size?) -> Direction? {
  match row.cell(column).lower_ascii() {
    "debit" | "dr" | "d" | "withdrawal" => :debit
    "credit" | "cr" | "c" | "deposit" => :credit
    else => none
  }
}

// Returns the columns in which Credit or CR would mean a refund, and not a credit card or Costa
// Rica.
fn marking_columns(source: Sheet) -> List<Size> {
  var columns = List<Size>()
  for column, heading in source.headings {
    if not heading.words().any(word => word is "card" | "account" | "method" | "country") {
      columns.push(column)
    }
  }

  columns
}

// A column that may mark rows, and whether it has both kinds of mark.
data Marks { column: Size, has_both: Bool }

fn Marks.new(source: Sheet, column: Size) -> Marks {
  has_both =
    Direction.all.all(direction => source.rows.any(row => direction_in(row, column) == direction))
  Marks { column, has_both }
}

// One letter is a mark only in a column that has both kinds, since C may be for cleared.
fn Marks.is_trusted_on(self, row: Row) -> Bool { @has_both or row.cell(@column).size > 1 }

// Finds a column that calls every row a debit or a credit, except perhaps those of 0.
fn direction_column(source: Sheet, amount: Size) -> Size? {
  complete = marking_columns(source).filter(
    column => source.rows.all(
      row => direction_in(row, column) is not none or money.parse(row.cell(amount)) == 0
    )
  )

  candidates = complete.map(column => Marks(source, column))
  if candidates.first_where(marks => marks.has_both) is some(found) { return found.column }

  // One mark throughout means something else if the signs differ.
  for marks in candidates {
    marked = source.rows.filter(row => direction_in(row, marks.column) is not none)
    is_trusted = marked.size > 0 and marked.all(row => marks.is_trusted_on(row))
    if is_trusted and opposite_signs(source, amount) is none { return marks.column }
  }

  none
}

// A statement with one Amount may mark its credits only by a word, which the signs then overlook.
fn check_marked_credits(source: Sheet, outflows: [Money]) {
  if outflows.any(outflow => outflow < 0) { return }
  for column in marking_columns(source) {
    marks = Marks(source, column)
    for at, row in source.rows {
      mark = row.cell(column)
      is_credit = direction_in(row, column) == :credit and marks.is_trusted_on(row)
      if outflows[at] > 0 and (is_credit or mark.lower_ascii() is "refund" | "return") {
        remedy = "mark every row Debit or Credit there"
        fail source.mistake(row, "\"{mark}\" has the sign of a charge; {remedy}")
      }
    }
  }
}

fn sign_of_charges(file: Str, amounts: [Money], hint: Sign?) -> Sign {
  evident = evident_sign(amounts)
  if evident is some(sign) and hint is not none and hint != evident {
    remedy = "head their column Debit if charges are positive, or Credit if they're negative"
    fail Mistake { file, problem: "most amounts are {sign.name}, despite --charges; {remedy}" }
  }

  (evident else hint) else fail Mistake {
    file,
    problem: "can't tell charges from credits; add --charges positive or --charges negative",
  }
}

fn evident_sign(amounts: [Money]) -> Sign? {
  (positive, negative) = (amounts.count(amount => amount > 0), amounts.count(amount => amount < 0))
  if positive + negative < fewest_amounts_to_show_sign { return none }
  if positive >= 3 * negative {
    :positive
  } else if negative >= 3 * positive {
    :negative
  } else {
    none
  }
}

fn read_money(source: Sheet, row: Row, column: Size?) -> Money {
  claim if succeeds { money.parse(row.cell(column)) == result }

  text = row.cell(column)
  amount = money.parse(text) else fail source.mistake(row, "\"{text}\" isn't an amount")
  if amount != 0 and Amount.of(amount.abs()) is none {
    fail source.mistake(row, "{text} is too large")
  }

  amount
}

fn currency_symbols(source: Sheet, currency: Size?, layout: Layout) -> Set<Text> {
  var symbols =
    Set.of(source.rows.filter_map(row => money.symbol_for(row.cell(currency).upper_ascii())))
  for column in layout.columns() {
    symbols.extend(source.rows.filter_map(row => money.currency_symbol(row.cell(column))))
  }

  symbols
}

// Keeps only the last four digits of a number, since the report may be passed around.
fn card_label(cell: Str) -> Text? {
  if cell == "" { return none }
  digits = cell.bytes.filter(byte => byte.is_digit())
  if digits.size >= 4 { digits.last_items(4).utf8_lossy() } else { cell }
}

// Exports may call one card 0417, 417 or Visa, so only this number tells cards apart.
pub fn card_number(label: Text?) -> u64? {
  (try label).bytes.filter(byte => byte.is_digit()).to_u64()
}
