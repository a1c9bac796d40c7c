import ./fixtures { day, entry, repeated }

fn total(ended: Str, take credits: List<Entry>) -> Money {
  work_out(day(ended), repeated(:monthly, 4, "2026-01-05", "HULU", 10), [], edit credits).total
}

test "a charge on the day that the cancellation took effect isn't owed" {
  expect total("2026-02-04", []) == 30
  expect total("2026-02-05", []) == 20
  expect total("9999-12-31", []) == 0
}

test "a credit repays one charge" {
  expect total("2026-02-04", [entry("2026-05-01", "REFUND HULU LLC", 10)]) == 20
}

test "a credit repays a charge of its own day" {
  expect total("2026-04-01", [entry("2026-04-05", "HULU", 10)]) == 0
}

test "a credit from before the charge, or of another amount or merchant, repays nothing" {
  credit = each(
    entry("2026-02-04", "HULU", 10),
    entry("2026-05-01", "HULU", 4),
    entry("2026-05-01", "SHOP", 10),
  )
  expect total("2026-02-04", [credit]) == 30
}

test "an undecided credit goes first on its day, and doesn't repay a charge that's partly paid" {
  (date, left) = each(("2026-02-01", 0), ("2026-02-02", 6))
  var credits: List<Entry> = [entry(date, "HULU", 10)]
  (charge, decided) = (entry("2026-01-05", "HULU", 10), entry("2026-02-01", "BANK", 4))
  expect work_out(day("2026-01-01"), [charge], [decided], edit credits).total == Money(left)
}

type Day = Int where 1 <= it <= 5
type Price = Int where 1 <= it <= 3

// Each entry has a line number of its own.
fn entries(drawn: [(Day, Price, Bool)]) -> List<Entry> {
  var made = List<Entry>()
  for line, (date, price, is_hulu) in drawn {
    merchant = if is_hulu { "HULU" } else { "HLU" }
    made.push(Entry { ..entry("2026-01-0{date}", merchant, Money(price)), line })
  }

  made.sorted_by(each => each.date)
}

test "refunds match a model that takes credits day by day, and pays off 1.00 at a time" (
  charged: [(Day, Price, Bool); 7],
  credited: [(Day, Price, Bool); 7],
) {
  split = each(0..=7)
  (charges, decided) = (entries(charged), entries(credited[..split]))
  var credits = entries(credited[split..])

  late = charges.filter(charge => charge.date > day("2026-01-01"))
  var left: List<Money> = late.map(charge => Money(charge.amount))
  var finished = Map<Int, Date>(), deducted = List<Money>(), unused = List<Entry>()
  for number in 1..=5 {
    today = day("2026-01-0{number}")
    due = List.filled_by(late.count(charge => charge.date <= today), at => at)
    for credit in credits.filter(each => each.date == today) {
      at = due.first_where(
        each => left[each] == late[each].amount == credit.amount
          and late[each].description == credit.description
      ) else {
        unused.push(credit)
        continue
      }

      left[at] = 0
      finished[late[at].line] = today
    }

    for credit in decided.filter(each => each.date == today) {
      var paid: Money = 0
      while paid < credit.amount and due.first_where(each => left[each] > 0) is some(at) {
        left[at] -= 1
        paid += 1
        if left[at] == 0 { finished[late[at].line] = today }
      }

      deducted.push(paid)
    }
  }

  refund = work_out(day("2026-01-01"), charges, decided, edit credits)
  debts = List.filled_by(late.size, at => Debt { charge: late[at], left: left[at] })
  expect refund.owed == debts.filter(debt => debt.left > 0)
  expect Map.of(refund.repaid, each => (each.charge.line, each.credit.date)) == finished
  expect refund.deductions.map(each => each.amount) == deducted
  expect credits == unused
}
