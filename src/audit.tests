import ./fixtures { all_year, day, entry }
import ./samples { Sample, report_on }

test "a renewal is expected until a cancellation takes effect, or if it's ignored" {
  (ends, renews) =
    each(("2026-12-04", true), ("2026-12-05", false), ("2027-01-05", false), ("2027-01-06", true))
  found = Sample([Account { name: "Hulu", ends: day(ends) }], all_year("HULU")).audit()
  expect (found.subscriptions[0].renewal is not none) == renews
}

test "one charge of a yearly account gives a date to watch, but no subscription" {
  found = Sample(
    [Account { name: "Norton", cadence: :yearly }],
    [entry("2026-03-01", "NORTON", 90)],
  ).audit()
  expect found.subscriptions.is_empty()
  expect found.findings[0].listed_renewal?.date == day("2027-03-01")
}

test "the order of the decisions makes no difference" {
  lines = "2026-03-09,NLOK,9\n2026-03-09,GEN,7\n2026-04-01,BANK,-5\n2026-04-01,DISPUTE,-20\n"
  rows = [
    "2026-03-09,NLOK,9,charge,Norton",
    "2026-03-09,GEN,7,charge,Norton",
    "2026-04-01,BANK,5,refund,Norton",
    "2026-04-01,DISPUTE,20,refund,Norton",
  ]

  list = "name,cancelled\nNorton,2026-02-01\n"
  printed = report_on(list, lines, rows.join("\n"))
  expect printed.contains("deducted 11.00")
  expect report_on(list, lines, rows.reversed().join("\n")) == printed
}
