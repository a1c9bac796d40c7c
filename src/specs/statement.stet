// The terms for claiming that a statement's rows are all read. They find the columns for
// themselves, so that they don't share a mistake in `Layout`.
part of statement

// Each row gives one charge or one credit, unless it was read and moves no money.
pub spec fn skips_nothing(statement: Statement, source: Sheet) -> Bool {
  every line: Int {
    (statement.charges + statement.credits).count(entry => entry.line == line)
      == source.rows.count(row => row.line == line and not moves_nothing(source, row))
  }
}

pub spec fn moves_nothing(source: Sheet, row: Row) -> Bool {
  (debit, credit) = (source.column(debit_headings), source.column(credit_headings))
  if row.cell(debit) != "" and row.cell(credit) != "" {
    return money.parse(row.cell(debit)) is some(out)
      and money.parse(row.cell(credit)) is some(back)
      and (out == back or out == -back)
  }

  column = if row.cell(debit) != "" {
    debit
  } else {
    credit else debit else source.column(amount_headings)
  }

  money.parse(row.cell(column)) == 0
}

// A row that's passed over as 0 has money only where it was read, or as a balance.
pub spec fn overlooks_no_money(source: Sheet) -> Bool {
  every row in source.rows {
    if moves_nothing(source, row) { has_no_other_money(source, row) }
  }
}

pub spec fn has_no_other_money(source: Sheet, row: Row) -> Bool {
  every column, heading in source.headings {
    if money.is_sum(row.cell(column)) returns true {
      is_balance(heading)
        or column == source.column(debit_headings)
        or column == source.column(credit_headings)
        or column == source.column(description_headings)
    }
  }
}

spec fn Layout.is_of(self, source: Sheet) -> Bool {
  (debit, credit) = (source.column(debit_headings), source.column(credit_headings))
  match self {
    :two_columns(out, back) => debit == out and credit == back
    :headed(column, :positive) => debit == column and credit is none
    :headed(column, :negative) => debit is none and credit == column
    :marked(column, _) | :signed(column) =>
      debit is none and credit is none and source.column(amount_headings) == column
  }
}
