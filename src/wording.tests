fn has(description: Str, name: Str) -> Bool { Wording(description).mentions(tokens_of(name)) }

test "references, dates and the bank's own words don't change who was paid" {
  description = each(
    "NETFLIX.COM 866-579-7172 CA",
    "Recurring payment authorized on 03/04 Netflix, Inc.",
    "PAYPAL *NETFLIX P1A2B3",
    "NETFLIX8665797172",
    "REFUND NETFLIX 04 MAR",
  )

  expect Wording(description).words == ["netflix"]
}

expect Wording("1PASSWORD TORONTO").merchant() == "1password"
expect Wording("76 10023").merchant() == "76"
expect Wording("AUGUST HOME 0412").merchant() == "august"
expect Wording("").merchant() == ""
expect Wording("NETFLIX.COM").resembles(Wording("NETFLIX LOS GATOS"))
expect not Wording("AMAZON PRIME").resembles(Wording("AMZN Mktp"))

test "a storefront may or may not name the service" {
  expect Wording(
    each("APPLE.COM/BILL 866-712-7753", "APL*ITUNES.COM/BILL", "PAYPAL *APPLE.COM/BILL")
  ).merchant() == "apple store"
  expect Wording(each("PAYPAL 4029357733", "GOOGLE *Google Play Ap")).is_anonymous
  named = Wording("GOOGLE *YouTubePremium")
  expect named.storefront == :google and not named.is_anonymous
}

test "a name is found however it's spaced" {
  expect has("GOOGLE *YouTubePremium", "YouTube Premium")
  expect has("GOOGLE*ONE", "Google One")
  expect has("DISNEYPLUS 888", "Disney+")
  expect has("DROP BOX", "Dropbox")
  expect has("TELERAMA", "Télérama")
}

test "part of another word isn't a name, and nor is the storefront" {
  expect not has(each("DROPBOX", "BOXING GYM"), "Box")
  expect not has("PAYPAL *SPOTIFY", each("PayPal", ""))
}

test "a name is found whatever it begins with, and whatever comes before it" {
  name =
    each(["500px", "1-800 Contacts", "123 Reg"] + bank_words.words().map(word => "{word} Club"))
  before = each("", "DIRECT DEBIT ", "POS 4417 ", "PAYPAL *")
  expect has("{before}{name} TORONTO", name)
}

test "the bank's own words name no account" {
  expect not has("VISA 4417 DIRECT DEBIT HULU", each("Visa", "Visa 4417", "Direct Debit"))
}
