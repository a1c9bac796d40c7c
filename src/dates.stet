// Dates, as banks and people write them.
import time { Date }
import zone

// How to read a date such as 03/04/2026.
pub table Order | pattern: Str {
  dmy           | "%d %m"
  mdy           | "%m %d"
}

const unambiguous_patterns: [Str; 6] = [
  "%Y %m %d", "%d %b %Y", "%d %B %Y", "%b %d %Y", "%B %d %Y", "%d %b %y",
]

// Without an order, this reads only the dates that begin with the year or name the month.
pub fn parse(text: Str, order: Order? = none) -> Date? {
  spaced = without_time(text).split_in(ascii_set(" -/.,")).filter(part => part != "").join(" ")
  for pattern in unambiguous_patterns {
    if by_pattern(pattern, spaced) is some(date) { return date }
  }

  day_and_month = (try order).pattern
  by_pattern("{day_and_month} %Y", spaced) else by_pattern("{day_and_month} %y", spaced)
}

// Returns the order that the first date such as 25/03/2026 gives away.
pub fn evident_order(texts: [Text]) -> Order? {
  for text in texts {
    if Order.all.filter(order => parse(text, order) is not none) is [only] { return only }
  }

  none
}

fn without_time(text: Str) -> Str {
  (through_hour, some(_)) = text.cut(':') else return text
  (date, _) = through_hour.cut_last(if through_hour.has(' ') { ' ' } else { 'T' })
  date
}

fn by_pattern(pattern: Str, text: Str) -> Date? {
  (try zone.parse(pattern, text)).local_time().date
}
