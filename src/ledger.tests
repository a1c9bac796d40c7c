import ./fixtures { day, entry }

fn holding(charges: [Entry]) -> Statement { Statement { file: "card.csv", charges } }
fn merged(statements: [Statement]) -> Ledger { merge(statements, day("2027-01-07")) }

type Day = Int where 1 <= it <= 6

test "statements that overlap give the same charges as one that covers it all" (
  days: List<Day>,
  a: Day,
  b: Day,
) {
  all = days.map(number => entry("2026-01-0{number}", "HULU", 7.99))
  early = all.filter(charge => charge.date.day <= max(a, b))
  late = all.filter(charge => charge.date.day >= min(a, b))
  expect merged([holding(late), holding(early), holding(late)]).charges
    == all.sorted_by(charge => charge.date)
}

test "the same charge on two cards is two charges, and each card has its own end" {
  (visa, amex) =
    (entry("2026-01-01", "HULU", 7.99, "4417"), entry("2026-01-01", "HULU", 7.99, "9023"))
  ledger = merged([holding([visa]), holding([amex, entry("2026-05-01", "SHOP", 1, "9031")])])
  expect ledger.charges.size == 3
  expect ledger.covered_until(visa) == day("2026-01-01")
  expect ledger.covered_until(amex) == day("2026-05-01")
}

test "a date in the future is refused" {
  expect merged([holding([entry("2027-01-07", "A", 1)])]).charges.size == 1
  expect merged([holding([entry("2027-01-08", "A", 1)])]) fails Mistake {
    problem: "2027-01-08 is after today, 2027-01-07",
    ..,
  }
}

test "two currencies are refused" {
  (first, second) = each(("$5,", "£5,"), ("5,USD", "5,CAD"))
  statements = [first, second].map(cells => {
    statement.parse("a.csv", "Date,Payee,Debit,Currency\n2026-01-01,A,{cells}", statement.Hints {})
  })

  expect merged(statements) fails Mistake { .. }
}

test "an unnamed card is covered by the statements that follow its own, and not those beside it" {
  statements = [
    ("spring", "03-01", "05-31"),
    ("summer", "06-01", "08-31"),
    ("other", "03-10", "12-31"),
  ].map(((file, first, last)) => holding([first, last].map(date => Entry {
    ..entry("2026-{date}", "A", 1),
    file,
  })))

  expect merged(statements).covered_until(statements[0].charges[0]) == day("2026-08-31")
}

test "a charge counts once if only one of two exports names its card" {
  named = entry("2026-01-01", "HULU", 7.99, "4417")
  expect merged([holding([Entry { ..named, card: none }]), holding([named])]).charges == [named]
}

test "leaving cards out of a second export adds no charge, and loses none" (
  lines: List<(Day, Bool, Bool)>,
  last: Day,
) {
  var named = List<Entry>(), second = List<Entry>()
  for (number, is_visa, is_left_out) in lines {
    charge = entry("2026-01-0{number}", "HULU", 7.99, if is_visa { "4417" } else { "9023" })
    if number <= last { named.push(charge) }
    second.push(if is_left_out { Entry { ..charge, card: none } } else { charge })
  }

  statements = [holding(named), holding(second)]
  for order in [statements[..], statements.reversed()] {
    charges = merged(order).charges
    expect charges.map(charge => charge.date) == second.map(charge => charge.date).sorted()
    expect named.all(charge => charges.has(charge))
  }
}

test "a credit in another currency is refused" {
  text = "Date,Payee,Debit,Credit\n2026-01-01,A,$5,\n2026-01-02,A,,£5"
  expect merged([statement.parse("a.csv", text, statement.Hints {})]) fails Mistake { .. }
}

// Returns a statement in one currency, for each way of marking that.
fn marked_in(symbol: Str, code: Str) -> List<Statement> {
  ["{symbol}5,,", ",{symbol}5,", "5,,{code}", "{symbol}5,,{code}"].map(cells => {
    text = "Date,Payee,Debit,Credit,Currency\n2026-01-01,A,{cells}"
    statement.parse("a.csv", text, statement.Hints {})
  })
}

test "statements are refused exactly if their currencies differ, however those are marked" {
  currencies = [("$", "USD"), ("£", "GBP"), ("€", "eur"), ("¥", "JPY"), ("₹", "INR")]
  (a, b) = (each(currencies), each(currencies))
  for first in marked_in(a.0, a.1) {
    for second in marked_in(b.0, b.1) {
      if a == b {
        expect merged([first, second]).span is not none
      } else {
        expect merged([first, second]) fails Mistake { .. }
      }
    }
  }
}

// What exports call one card.
table Naming | cell: Str             | has_number: Bool {
  last_four  | "0417"                | true
  as_number  | "417"                 | true
  in_full    | "4111 1111 1111 0417" | true
  with_brand | "Visa x417"           | true
  brand      | "Visa"                | false
  nickname   | "Dad's card"          | false
  blank      | ""                    | false
}

data Export { naming: Naming, first: Day, last: Day }

test "exports of one card give each charge once, from the first that has the card's number" (
  days: List<Day>,
  exports: [Export; 4],
) {
  statements = List.filled_by(4, at => {
    each = exports[at]
    lines = days
      .filter(number => each.first <= number <= each.last)
      .map(number => "2026-01-0{number},{each.naming.cell},HULU,7.99\n")
    statement.parse("{at}.csv", "Date,Card,Payee,Debit\n{lines.join("")}", statement.Hints {})
  })

  preferred = [0, 1, 2, 3].sorted_by(at => not exports[at].naming.has_number)
  var expected = List<Entry>()
  for number in 1..=6 {
    source =
      preferred.first_where(at => exports[at].first <= number <= exports[at].last) else continue
    expected.extend(statements[source].charges.filter(charge => charge.date.day == number))
  }

  expect merged(statements).charges == expected
}

test "identical lines are two charges in one statement, or on two numbered cards" {
  (a, b, count) = each(
    ("0417", "4170", 2),
    ("417", "4417", 2),
    ("0000", "1", 2),
    ("0000", "0", 1),
    ("Visa", "Amex", 1),
  )
  (first, second) = (entry("2026-01-01", "HULU", 7.99, a), entry("2026-01-01", "HULU", 7.99, b))
  expect merged([holding([first]), holding([second])]).charges.size == count
  expect merged([holding([first]), holding([first, second])]).charges.size == 2
}

test "a statement of two cards adds the line that an earlier one lacks" {
  (visa, amex) =
    (entry("2026-01-01", "HULU", 7.99, "Visa"), entry("2026-01-01", "HULU", 7.99, "Amex"))
  expect merged([holding([visa]), holding([visa, amex])]).charges == [amex, visa]
}

test "a card is covered by an export that drops its leading zero" {
  charge = entry("2026-01-01", "HULU", 7.99, "0417")
  longer = [Entry { ..charge, card: "417" }, entry("2026-05-01", "SHOP", 1, "417")]
  expect merged([holding([charge]), holding(longer)]).covered_until(charge) == day("2026-05-01")
}
