import ./fixtures { day, entry }

fn holding(charges: [Entry]) -> Statement { Statement { file: "card.csv", charges } }
fn merged(statements: [Statement]) -> Ledger { merge(statements, day("2027-01-07")) }

type Day = Int where 1 <= it <= 6

test "statements that overlap give the same charges as one that covers it all" (
  days: List<Day>,
  a: Day,
  b: Day,
) {
  all = days.map(number => entry("2026-01-0{number}", "HULU", 7.99))
  early = all.filter(charge => charge.date.day <= max(a, b))
  late = all.filter(charge => charge.date.day >= min(a, b))
  expect merged([holding(late), holding(early), holding(late)]).charges
    == all.sorted_by(charge => charge.date)
}

test "the same charge on two cards is two charges, and each card has its own end" {
  (visa, amex) =
    (entry("2026-01-01", "HULU", 7.99, "visa"), entry("2026-01-01", "HULU", 7.99, "amex"))
  ledger = merged([holding([visa]), holding([amex, entry("2026-05-01", "SHOP", 1, "new amex")])])
  expect ledger.charges.size == 3
  expect ledger.covered_until(visa) == day("2026-01-01")
  expect ledger.covered_until(amex) == day("2026-05-01")
}

test "a date in the future is refused" {
  expect merged([holding([entry("2027-01-07", "A", 1)])]).charges.size == 1
  expect merged([holding([entry("2027-01-08", "A", 1)])]) fails Mistake {
    problem: "2027-01-08 is after today, 2027-01-07",
    ..,
  }
}

test "two currencies are refused" {
  (first, second) = each(("$5,", "£5,"), ("5,USD", "5,CAD"))
  statements = [first, second].map(cells => {
    statement.parse("a.csv", "Date,Payee,Debit,Currency\n2026-01-01,A,{cells}", statement.Hints {})
  })

  expect merged(statements) fails Mistake { .. }
}

test "an unnamed card is covered by the statements that follow its own, and not those beside it" {
  statements = [
    ("spring", "03-01", "05-31"),
    ("summer", "06-01", "08-31"),
    ("other", "03-10", "12-31"),
  ].map(((file, first, last)) => holding([first, last].map(date => Entry {
    ..entry("2026-{date}", "A", 1),
    file,
  })))

  expect merged(statements).covered_until(statements[0].charges[0]) == day("2026-08-31")
}

test "a charge counts once if only one of two exports names its card" {
  named = entry("2026-01-01", "HULU", 7.99, "4417")
  expect merged([holding([Entry { ..named, card: none }]), holding([named])]).charges == [named]
}

test "leaving cards out of a second export adds no charge, and loses none" (
  lines: List<(Day, Bool, Bool)>,
  last: Day,
) {
  var named = List<Entry>(), second = List<Entry>()
  for (number, is_visa, is_left_out) in lines {
    charge = entry("2026-01-0{number}", "HULU", 7.99, if is_visa { "visa" } else { "amex" })
    if number <= last { named.push(charge) }
    second.push(if is_left_out { Entry { ..charge, card: none } } else { charge })
  }

  statements = [holding(named), holding(second)]
  for order in [statements[..], statements.reversed()] {
    charges = merged(order).charges
    expect charges.map(charge => charge.date) == second.map(charge => charge.date).sorted()
    expect named.all(charge => charges.has(charge))
  }
}

test "a credit in another currency is refused" {
  text = "Date,Payee,Debit,Credit\n2026-01-01,A,$5,\n2026-01-02,A,,£5"
  expect merged([statement.parse("a.csv", text, statement.Hints {})]) fails Mistake { .. }
}

// Returns a statement in one currency, for each way of marking that.
fn marked_in(symbol: Str, code: Str) -> List<Statement> {
  ["{symbol}5,,", ",{symbol}5,", "5,,{code}", "{symbol}5,,{code}"].map(cells => {
    text = "Date,Payee,Debit,Credit,Currency\n2026-01-01,A,{cells}"
    statement.parse("a.csv", text, statement.Hints {})
  })
}

test "statements are refused exactly if their currencies differ, however those are marked" {
  currencies = [("$", "USD"), ("£", "GBP"), ("€", "eur"), ("¥", "JPY"), ("₹", "INR")]
  (a, b) = (each(currencies), each(currencies))
  for first in marked_in(a.0, a.1) {
    for second in marked_in(b.0, b.1) {
      if a == b {
        expect merged([first, second]).span is not none
      } else {
        expect merged([first, second]) fails Mistake { .. }
      }
    }
  }
}
