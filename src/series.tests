import ./fixtures { entry }

test "a proposed series of one charge stays lone" {
  [a, b, c, d] =
    ["A", "B", "C", "D"].map(name => entry("2026-01-01", name, 1)) else panic("there are four")
  grouping = gather([a, b, c, d], [1, none, 1, 0], [:weekly, :monthly])
  expect grouping.series == [Series { cadence: :monthly, charges: [a, c] }]
  expect grouping.lone == [b, d]
}

test "a proposed quarterly series stays lone if a charge is off the beat" {
  (date, count) = each(("2026-07-17", 1), ("2026-07-18", 0), ("2026-10-03", 1), ("2027-01-10", 0))
  charges = ["2026-01-10", "2026-04-10", date].map(paid => entry(paid, "BEANO", 21))
  expect gather(charges, [0, 0, 0], [:quarterly]).series.size == count
}
