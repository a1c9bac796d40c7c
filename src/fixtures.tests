// Helpers that the tests share.
import time { Date }
import ./cadence { Cadence }
import ./money { Amount }
import ./series { Series }
import ./statement { Entry }

pub type Month = Int where 1 <= it <= 12
pub type Months = Set<Month> where it.size > 0

// A small change to a day or a price.
pub type Shift = Int where 0 <= it <= 9

pub fn day(text: Str) -> Date { Date.parse(text) else panic("tests use real dates") }

pub fn entry(date: Str, description: Str, amount: Amount, card: Text? = none) -> Entry {
  Entry { date: day(date), description, amount, card, file: "card.csv", line: 2 }
}

pub fn repeated(
  cadence: Cadence,
  count: Size,
  from: Str,
  description: Str,
  amount: Amount,
  card: Text? = none,
) -> List<Entry> {
  List.filled_by(count, periods => {
    date = cadence.after(day(from), periods) else panic("tests stay within the calendar")
    Entry { ..entry(from, description, amount, card), date }
  })
}

pub fn all_year(description: Str) -> List<Entry> {
  repeated(:monthly, 12, "2026-01-05", description, 10)
}

pub const apple = "APPLE.COM/BILL 866-712-7753 CA"

pub fn series_of(cadence: Cadence, charges: [Entry]) -> Series {
  labels: List<Size?> = List.filled(charges.size, 0)
  series.gather(charges, labels, [cadence]).series[0]
}
