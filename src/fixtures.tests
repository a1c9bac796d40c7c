// Helpers that the tests share.
import time { Date }
import ./money { Amount }
import ./statement { Entry }

pub fn day(text: Str) -> Date { Date.parse(text) else panic("tests use real dates") }

pub fn entry(date: Str, description: Str, amount: Amount, card: Text? = none) -> Entry {
  Entry { date: day(date), description, amount, card, file: "card.csv", line: 2 }
}
