import ./fixtures { day }

fn measure(cadence: Cadence, from: Str, to: Str) -> (Int, Int) {
  step = cadence.step(day(from), day(to))
  (step.periods, step.days_off)
}

test "short months and leap days are on the beat" {
  expect measure(:monthly, "2026-01-31", "2026-02-28") == (1, 0)
  expect measure(:monthly, "2026-02-28", "2026-03-31") == (1, 0)
  expect measure(:yearly, "2024-02-29", "2025-02-28") == (1, 0)
}

test "a step is measured from the nearest beat" {
  expect measure(:monthly, "2026-01-01", "2026-01-01") == (0, 0)
  expect measure(:monthly, "2026-01-01", "2026-01-30") == (1, 2)
  expect measure(:weekly, "2026-01-01", "2026-01-23") == (3, 1)
  expect measure(:weekly, "9999-12-25", "9999-12-31") == (1, 1)
}
