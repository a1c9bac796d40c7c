// What a statement's description says about who was paid.
import text_search
import time
import unicode

// A storefront bills for other people's services. Its brands are the words that people know it by,
// and those of its own services, which share its login.
pub table Storefront | brands: Str {
  apple              | "apple itunes icloud"
  google             | "google gmail youtube"
  amazon             | "amazon prime kindle audible"
  microsoft          | "microsoft onedrive outlook hotmail xbox"
  paypal             | "paypal"
  roku               | "roku"
}

pub fn Storefront.is_among(self, tokens: [Text]) -> Bool {
  tokens.any(token => @brands.words().has(token))
}

pub fn is_known_storefront(name: [Text]) -> Bool { Storefront.from_name(name.join("")) is not none }

// A name's brands are its first word, and each storefront that it has a word of.
pub spec fn has_brand(name: [Text], brand: Str) -> Bool {
  name.first() == brand
    or any storefront: Storefront { storefront.name == brand and storefront.is_among(name) }
}

pub fn brands_of(name: Str) -> Set<Text> {
  claim every brand: Text { result.has(brand) == has_brand(tokens_of(name), brand) }

  tokens = tokens_of(name)
  var found = Set.of(tokens.first_items(1))
  for storefront in Storefront.all {
    if storefront.is_among(tokens) { found.add(storefront.name) }
  }

  found
}

// How a storefront's descriptions begin. The first that fits applies.
table Prefix         | text: Str              | storefront: Storefront | hides_service: Bool {
  apple_bill         | "apple bill"           | :apple                 | true
  apple_itunes       | "apple itunes"         | :apple                 | true
  itunes             | "itunes"               | :apple                 | true
  google_play        | "google play"          | :google                | true
  google_google_play | "google google play"   | :google                | true
  google             | "google"               | :google                | false
  amazon_digital     | "amazon digital"       | :amazon                | true
  prime_channels     | "prime video channels" | :amazon                | true
  microsoft_store    | "microsoft store"      | :microsoft             | true
  paypal_transfer    | "paypal inst xfer"     | :paypal                | false
  paypal_payment     | "paypal payment"       | :paypal                | true
  paypal             | "paypal"               | :paypal                | false
  roku_for           | "roku for"             | :roku                  | false
  roku               | "roku"                 | :roku                  | true
}

const filler: List<Str> = ["the", "and", "www", "com", "co", "inc", "llc", "ltd"]
const bank_words = "ach authorized card chargeback checkcard credit dd debit direct from on payment pos purchase recurring refund return reversal sq to tst visa voucher"

pub type Wording {
  // The words that stay the same from one charge to the next, after any storefront's.
  pub readonly words: List<Text>,
  pub readonly storefront: Storefront?,
  // True if it names only a storefront, so that different services look alike.
  pub readonly is_anonymous: Bool,
  // How many words come before an asterisk, or 0 if there's none.
  biller_end: Size,
  // Every word, and where the bank's own and then the storefronts' end.
  tokens: List<Text>,
  start: Size,
  prefix_end: Size,
}

pub fn Wording.new(description: Str) -> Wording {
  claim every storefront: Storefront {
    result.involves(storefront) == storefront.is_among(tokens_of(description))
  }

  all = tokens_of(description)
  biller_end = if description.cut('*') is (before, some(_)) { tokens_of(before).size } else { 0 }
  start = first_own_word(all) else return Wording {
    words: all,
    storefront: none,
    is_anonymous: false,
    biller_end,
    tokens: all,
    start: 0,
    prefix_end: 0,
  }

  // One storefront may pay another, as in PAYPAL *GOOGLE YOUTUBE.
  var prefix: Prefix? = none, prefix_end: Size = start
  while prefix_of(all[prefix_end..]) is some(found) {
    prefix = found
    prefix_end += found.text.words().count()
  }

  var words = List<Text>()
  for token in all[prefix_end..] {
    word = lasting_part(token) else continue
    if words.is_empty() or not (has_digit(word) or word.size <= 2 or is_month(word)) {
      words.push(word)
    }
  }

  is_anonymous = prefix is some(found) and (found.hides_service or words.is_empty())
  Wording {
    words,
    storefront: prefix?.storefront,
    is_anonymous,
    biller_end,
    tokens: all,
    start,
    prefix_end,
  }
}

// Only charges with the same merchant can form a series.
pub fn Wording.merchant(self) -> Text {
  if @is_anonymous and @storefront is some(storefront) { return "{storefront.name} store" }
  @words.first() else ""
}

// True if the word is the merchant, or comes just after a biller's asterisk, as in KLARNA*FLICKR.
pub fn Wording.is_from(self, word: Str) -> Bool {
  (not @is_anonymous and @words.first() == word)
    or (@tokens.get(@biller_end) is some(token)
      and token.starts_with(word)
      and (token == word or lasting_part(token) == word)
      and @is_merchants_word(@biller_end))
}

// Unlike `storefront`, this finds each one in a description such as PAYPAL *APPLE.COM/BILL.
pub fn Wording.involves(self, storefront: Storefront) -> Bool { storefront.is_among(@tokens) }

// True if one only adds to the other, as a bank does with a town.
pub fn Wording.resembles(self, other: Wording) -> Bool {
  common = min(@words.size, other.words.size)
  @words[..common] == other.words[..common]
}

// Unlike `resembles`, this allows other spacing, and a word that's cut short, as in PLANET FIT.
pub fn Wording.could_be(self, other: Wording) -> Bool {
  (own, others) = (@words.join(""), other.words.join(""))
  own.starts_with(others) or others.starts_with(own)
}

// A name this long is still recognized with letters stuck to its end, as in SPOTIFYUSA.
const distinctive_name_size = 6

// True if the description has this name, however it's spaced. A storefront's own name doesn't
// count, or an account called PayPal would hide every service that's paid through it.
pub fn Wording.mentions(self, name: [Text]) -> Bool {
  @has_name(name, at => @is_merchants_word(at))
}

// Unlike `mentions`, this also finds a storefront, or a name that's all in the bank's own words.
pub fn Wording.spells(self, name: [Text]) -> Bool { @has_name(name, _ => true) }

// True if the biller is named before an asterisk and the service just after it, as in PATREON*
// CALM.
pub fn Wording.bills(self, biller: [Text], service: [Text]) -> Bool {
  @has_name(biller, at => at < @biller_end)
    and @mentions(@tokens.first_items(@biller_end) + service)
}

// What looked like the bank's reference may be a name too, as 500PX is.
fn Wording.is_merchants_word(self, at: Size) -> Bool {
  if at >= @start { return at >= @prefix_end }
  not is_number(@tokens[at]) and not bank_words.words().has(@tokens[at])
}

fn Wording.has_name(self, name: [Text], may_end_at: fn(Size) -> Bool) -> Bool {
  first_word = name.first() else return false
  for start, token in @tokens {
    // Every charge is compared with every account, and this rules out most without building text.
    if not token.starts_with(first_word) and not first_word.starts_with(token) { continue }

    wanted = name.join("")
    var spelled = ""
    for end in start..@tokens.size {
      spelled += @tokens[end]
      if spelled.strip_prefix(wanted) is some(extra) and may_end_at(end) {
        if wanted.size >= distinctive_name_size or extra.bytes.all(byte => byte.is_digit()) {
          return true
        }
      }

      if spelled.size >= wanted.size { break }
    }
  }

  false
}

// Returns the words of a name or a description, without case, accents, punctuation or filler.
pub fn tokens_of(text: Str) -> List<Text> {
  folded = text_search.fold(text).replace("'", "").replace("’", "")
  unicode
    .split_where(folded, c => not unicode.is_letter(c) and not c.is_digit())
    .filter(token => token != "" and not filler.has(token))
    .map(token => copy spelled_out(token))
}

// Returns a description without its letter case, references, dates and the bank's own words. Unlike
// `Wording.words`, this keeps a storefront, and a short word such as TV.
pub fn plain_text(description: Str) -> Text {
  var words = List<Text>()
  for part in description.replace("*", " ").words() {
    for token in tokens_of(part) {
      word = lasting_part(token) else continue
      is_reference =
        has_digit(word) or word is "ref" | "reference" or (has_digit(part) and word.size <= 3)
      if not (is_reference or is_month(word) or bank_words.words().has(word)) { words.push(word) }
    }
  }

  words.join(" ")
}

fn spelled_out(token: Str) -> Str {
  match token {
    "amzn" => "amazon"
    "apl" => "apple"
    "msft" => "microsoft"
    "pp" => "paypal"
    else => token
  }
}

// Skips what a bank puts before the merchant: its own words, references and a date.
fn first_own_word(tokens: [Text]) -> Size? {
  for at, token in tokens {
    if lasting_part(token) is none or bank_words.words().has(token) { continue }
    around = tokens[max(at - 1, 0)..min(at + 2, tokens.size)]
    has_day = has_digit(token) or around.any(each => each.size <= 2 and is_number(each))
    if not (has_day and is_month(token.trim_chars(ascii_set("0123456789")))) { return at }
  }

  none
}

fn prefix_of(tokens: [Text]) -> Prefix? {
  text = "{tokens.join(" ")} "
  Prefix.all.first_where(prefix => text.starts_with("{prefix.text} "))
}

// Drops a reference or a phone number, but keeps a name such as 1password, or the hulu of hulu877.
fn lasting_part(token: Str) -> Str? {
  digits = token.bytes.count(byte => byte.is_digit())
  if digits <= 2 and digits < token.size { return token }
  (letters, _) = unicode.split_suffix_where(token, c => c.is_digit())
  if letters.size >= 4 and not has_digit(letters) { letters } else { none }
}

fn is_number(word: Str) -> Bool { word.bytes.all(byte => byte.is_digit()) }
fn has_digit(word: Str) -> Bool { word.bytes.any(byte => byte.is_digit()) }

fn is_month(word: Str) -> Bool {
  time.month_names.any(
    name => name.equals_no_case_ascii(word) or name.first_bytes(3).equals_no_case_ascii(word)
  )
}
