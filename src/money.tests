test "amounts are read as banks write them" {
  expect parse(each("1234.5", "1,234.50", "1.234,50", "1 234,50 €", "$1,234.50", "+1234.50"))
    == 1234.50
  expect parse(each("-9.99", "(9.99)", "9.99-", "-£9.99", "$-9.99", "−9,99")) == -9.99
  expect parse(".99") == 0.99
  expect parse("1,200") == 1200
}

test "anything else is refused" {
  expect parse(
    each("", "-", "$", "1.", "ten", "1,23,4", "0.999", "1.2345", "--1", "(1", "1e3", "1.e3")
  ) is none
  expect parse("99999999999999999999") is none
}

test "what's shown reads back the same" (amount: Amount) { expect parse(show(amount)) == amount }

expect is_sum(each("15.49", "-0.01", "1.234,50", "(£1,234.50)", "15,49 €", "USD 15.49", "15.49 Cr"))

expect not is_sum(
  each("", "0.00", "0.00 USD", "1234", "1,234", "1.5", "1.0825", "19.99%", "05.01.26", "APR 19.99")
)
