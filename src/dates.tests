test "a date that begins with its year or names its month needs no order" {
  text = each(
    "2026-03-04",
    "2026/3/4",
    "4 Mar 2026",
    "04-MAR-26",
    "March 4, 2026",
    "2026-03-04 23:10:05",
    "2026-03-04T23:10:05Z",
  )
  expect parse(text) == Date.of(2026, 3, 4)
}

test "any other date is never guessed" {
  text = each("03/04/2026", "3.4.26", "03-04-26")
  expect parse(text) is none
  expect parse(text, :dmy) == Date.of(2026, 4, 3)
  expect parse(text, :mdy) == Date.of(2026, 3, 4)
}

test "a date that doesn't exist is refused" {
  expect parse(each("", "2026-02-29", "31/04/2026", "yes", "3/4"), each(Order.all)) is none
}

test "one day above 12 gives the order away" {
  expect evident_order(["03/04/2026", "25/04/2026"]) == :dmy
  expect evident_order(["03/04/2026", "04/25/2026"]) == :mdy
  expect evident_order(["03/04/2026", "2026-04-25"]) is none
}
