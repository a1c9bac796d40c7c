// Amounts of money, as banks and people write them.
import unicode

pub type Money = Decimal(2)

// What one line of a statement can move. The bound leaves room to add up millions of them.
pub type Amount = Money where 0 < it < 10_000_000_000

const currency_symbols: [Str; 5] = ["$", "£", "€", "¥", "₹"]

pub fn currency_symbol(text: Str) -> Text? {
  for symbol in currency_symbols {
    if text.contains(symbol) { return symbol }
  }

  none
}

pub table symbol_for(code: Str) -> Text? {
  "USD" or "CAD" or "AUD" or "NZD" => "$"
  "GBP"                            => "£"
  "EUR"                            => "€"
  "JPY" or "CNY"                   => "¥"
  "INR"                            => "₹"
  else                             => none
}

// Reads 1,234.50 or 1.234,50, with or without a currency symbol. A minus on either side makes it
// negative, as parentheses do.
pub fn parse(text: Str) -> Money? {
  var bare = unicode.words(text).join("").replace("−", "-")
  if currency_symbol(bare) is some(symbol) { bare = bare.replace(symbol, "") }

  if bare.strip_prefix("(") is some(rest) { return -(try unsigned(try rest.strip_suffix(")"))) }
  if (bare.strip_prefix("-") else bare.strip_suffix("-")) is some(rest) {
    return -(try unsigned(rest))
  }

  unsigned(bare.trim_prefix("+"))
}

pub fn parse_amount(text: Str) -> Amount? { Amount.of(try parse(text)) }

// True of a nonzero amount with two decimal places, unlike a reference or a count of points. It may
// have a currency's code or a mark beside it.
pub fn is_sum(text: Str) -> Bool {
  bare = text.upper_ascii()
    .words()
    .filter(word => symbol_for(word) is none and word is not "CR" | "DR")
    .join("")
  fraction = bare.replace(",", ".").cut_last('.').1 else return false
  fraction.bytes.count(byte => byte.is_digit()) == 2 and parse(bare) is some(amount) and amount != 0
}

// No text fits both forms with different values, since a fraction has at most two digits and a
// group of thousands has three.
fn unsigned(text: Str) -> Money? { with_marks(text, ".", ",") else with_marks(text, ",", ".") }

fn with_marks(text: Str, decimal_mark: Str, group_mark: Str) -> Money? {
  (whole, after_mark) = text.cut_text(decimal_mark)
  fraction = after_mark else "0"
  if text.is_empty() or not 1 <= fraction.size <= 2 { return none }

  groups = whole.split_text(group_mark).list()
  is_grouped = 1 <= groups[0].size <= 3 and groups[1..].all(group => group.size == 3)
  if groups.size > 1 and (not is_grouped or whole.starts_with("0")) { return none }

  cents = try "{groups.join("")}{fraction.pad_end(2, '0')}".parse_digits(10)
  Money.units(try Int.of(cents))
}

pub fn show(amount: Money) -> Text { amount.text().with_commas() }
