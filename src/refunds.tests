import ./fixtures { day, entry, repeated }

fn total(ended: Str, take credits: List<Entry>) -> Money {
  work_out(day(ended), repeated(:monthly, 4, "2026-01-05", "HULU", 10), edit credits).total
}

test "a charge on the day that the cancellation took effect isn't owed" {
  expect total("2026-02-04", []) == 30
  expect total("2026-02-05", []) == 20
  expect total("9999-12-31", []) == 0
}

test "a credit repays one charge" {
  expect total("2026-02-04", [entry("2026-05-01", "REFUND HULU LLC", 10)]) == 20
}

test "a credit repays a charge of its own day" {
  expect total("2026-04-01", [entry("2026-04-05", "HULU", 10)]) == 0
}

test "a credit from before the charge, or of another amount or merchant, repays nothing" {
  credit = each(
    entry("2026-02-04", "HULU", 10),
    entry("2026-05-01", "HULU", 4),
    entry("2026-05-01", "SHOP", 10),
  )
  expect total("2026-02-04", [credit]) == 30
}
