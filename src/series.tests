import ./fixtures { entry }

test "a proposed series of one charge stays loose" {
  [a, b, c, d] =
    ["A", "B", "C", "D"].map(name => entry("2026-01-01", name, 1)) else panic("there are four")
  grouping = gather([a, b, c, d], [1, none, 1, 0], [:weekly, :monthly])
  expect grouping.series == [Series { cadence: :monthly, charges: [a, c] }]
  expect grouping.loose == [b, d]
}
