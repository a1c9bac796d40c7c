import ./fixtures { day, entry }

fn outlook(cadence: Cadence, paid: [Str], covered_until: Str, today: Str) -> Text {
  charges = paid.map(date => entry(date, "HULU", 8))
  renewal = next(cadence, charges, day(covered_until), day(today)) else return "stopped"
  "{renewal.date} {renewal.standing.name}"
}

test "a weekend or a short month doesn't move the next renewal" {
  expect outlook(:monthly, ["2026-02-05", "2026-03-05", "2026-04-07"], "2026-04-30", "2026-04-30")
    == "2026-05-05 running"
  expect outlook(:monthly, ["2025-12-31", "2026-01-31", "2026-02-28"], "2026-03-01", "2026-03-01")
    == "2026-03-31 running"
}

test "a monthly series stops when the statements lack two renewals" {
  paid = ["2026-01-05", "2026-02-05"]
  expect outlook(:monthly, paid, "2026-03-10", "2026-03-10") == "2026-03-05 running"
  expect outlook(:monthly, paid, "2026-03-11", "2026-03-11") == "2026-04-05 missed"
  expect outlook(:monthly, paid, "2026-04-11", "2026-04-11") == "stopped"
}

test "old statements don't make a series look stopped" {
  expect outlook(:monthly, ["2026-01-05", "2026-02-05"], "2026-02-28", "2026-09-20")
    == "2026-10-05 unseen"
}

test "a yearly series stops when they lack one" {
  paid = ["2024-06-01", "2025-06-01"]
  expect outlook(:yearly, paid, "2026-06-11", "2026-06-11") == "2026-06-01 running"
  expect outlook(:yearly, paid, "2026-06-12", "2026-06-12") == "stopped"
}

test "a quarterly series stops when they lack two" {
  paid = ["2025-12-10", "2026-03-10"]
  expect outlook(:quarterly, paid, "2026-06-17", "2026-06-17") == "2026-06-10 running"
  expect outlook(:quarterly, paid, "2026-09-17", "2026-09-17") == "2026-09-10 missed"
  expect outlook(:quarterly, paid, "2026-09-18", "2026-09-18") == "stopped"
}
