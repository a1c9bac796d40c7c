import ./accounts { Account }
import ./fixtures { apple, entry }
import ./money { Money }

test "a charge points to the longest name, and among equals to the only one with its price" {
  known = [
    Account { name: "Hulu (Dad)", price: 1 },
    Account { name: "Hulu (Mum)", price: 2 },
    Account { name: "Hulu (Ann)", price: 2 },
    Account { name: "TV", billed_as: "Hulu Live", via: "Apple", price: 3 },
    Account { name: "Klarna", price: 1 },
  ].map(account => Clues(account))
  (description, amount, name) = each(
    ("HULU", 1, "Hulu (Dad)"),
    ("HULU", 2, ""),
    ("HULU", 3, ""),
    ("HULU LIVE", 1, "TV"),
    ("KLARNA*HULU", 1, "Hulu (Dad)"),
    ("KLARNA*CALM", 9, "Klarna"),
    (apple, 3, ""),
  )

  expect points_to(entry("2026-01-05", description, Money(amount)), known)
    == known.find_where(each => each.account.name == name)
}
