// These tests read the parts of the report that no claim reaches.
import ./fixtures { apple, day, entry, repeated }
import ./statement { Statement }
import ./accounts

fn printed(
  list: Str,
  charges: [Entry],
  credits: [Entry] = [],
  details: Bool = false,
) -> List<Text> {
  today = day("2026-12-31")
  book = ledger.merge([Statement { file: "card.csv", charges, credits }], today)
  found = audit.conduct(accounts.parse("accounts.csv", list, today), book, today)
  write(found, book, today, details).lines().map(line => line.words().list().join(" "))
}

fn below(title: Str, lines: [Text]) -> List<Text> {
  at = lines.find_where(line => line == title) else panic("every report has every section")
  lines[at + 1..].split_where(line => line == "")[0]
}

type Month = Int where 1 <= it <= 12

// Each club charges on the 5th of every month, and may have repaid December's charge.
data Club { last_month: Month?, has_repaid: Bool }

test "the total to claim is what the clubs charged after cancellation, less what they repaid" (
  clubs: [Club; 3],
) {
  var list = "name,cancelled\n", charges = List<Entry>(), credits = List<Entry>(), total = 0
  for at, club in clubs {
    (name, price) = [("Hulu", 1), ("Calm", 20), ("Chess", 400)][at]
    amount = money.Amount.of(Money(price)) else panic("the prices are in range")
    charges.append(repeated(:monthly, 12, "2026-01-05", name, amount))
    if club.has_repaid { credits.push(entry("2026-12-20", name, amount)) }
    month = club.last_month else {
      list.add("{name},\n")
      continue
    }

    list.add("{name},2026-{month.zero_pad(2)}-05\n")
    total += price * max(12 - month - Int(club.has_repaid), 0)
  }

  expect below("CHARGES AFTER CANCELLATION", printed(list, charges, credits)).last()
    == if clubs.all(club => club.last_month is none) {
      "None."
    } else {
      "Total to claim: {total.with_commas()}.00"
    }
}

test "a tie names both accounts, and is in neither's refund" {
  list = "name,via,price,cancelled\nCalm,Apple,9.99,2026-11-30\nChess,Apple,9.99,2026-11-30\n"
  lines = printed(list, repeated(:monthly, 3, "2026-10-05", apple, 9.99))
  expect below("SUBSCRIPTIONS THAT MAY BE ON THE LIST", lines)[0]
    == "{apple} (perhaps Calm or Chess): 9.99 monthly"
  expect below("SUBSCRIPTIONS ON THE LIST", lines) == ["None."]
  expect below("CHARGES AFTER CANCELLATION", lines) == [
    "Calm, cancelled as of 2026-11-30: claim 0.00",
    "2026-12-05 9.99 {apple} card.csv:2 check: may be another account's",
    "Chess, cancelled as of 2026-11-30: claim 0.00",
    "2026-12-05 9.99 {apple} card.csv:2 check: may be another account's",
    "Total to claim: 0.00",
  ]
}

test "a charge that names two cancelled accounts is claimed once" {
  list = "name,cancelled\nAmazon,2026-10-31\nAmazon Prime,2026-10-31\n"
  lines = printed(list, repeated(:monthly, 3, "2026-10-05", "AMAZON PRIME", 15))
  expect below("CHARGES AFTER CANCELLATION", lines).filter(line => not line.starts_with("2026"))
    == ["Amazon Prime, cancelled as of 2026-10-31: claim 30.00", "Total to claim: 30.00"]
}

test "a renewal is marked if the statements end before the last one" {
  lines = printed("name,every\nHulu,weekly\n", repeated(:weekly, 3, "2026-01-05", "HULU", 2))
  expect below("NEXT RENEWALS", lines)[0]
    == "2027-01-04 2.00 weekly Hulu (the statements end before its last renewal)"
}

test "details list an account's lone charges" {
  lines = printed("name\nNorton\n", [entry("2026-03-09", "NORTON", 95)], details: true)
  expect below("ACCOUNTS WITH CHARGES BUT NO SERIES", lines)
    == ["Norton: 1 charge, most recently 95.00 on 2026-03-09", "2026-03-09 95.00 NORTON card.csv:2"]
}

test "a charge that two yearly accounts recognize renews once" {
  list = "name,every\nNorton (Dad),year\nNorton (Mum),year\n"
  expect below("NEXT RENEWALS", printed(list, [entry("2026-03-09", "NORTON", 95)])) == [
    "2027-03-09 95.00 yearly Norton (Dad) or Norton (Mum) (by the list; one charge seen)",
    "Left running, these would cost 95.00 a year.",
  ]
}

test "a cheap first year doesn't hide a yearly account's renewal" {
  charges = [entry("2025-03-09", "NORTON", 30), entry("2026-03-09", "NORTON", 95)]
  expect below("NEXT RENEWALS", printed("name,every\nNorton,year\n", charges))[0]
    == "2027-03-09 95.00 yearly Norton (by the list and its latest charge)"
}

test "a yearly plan renews once, whatever came before it and however many list it" (month: Month) {
  date = "2026-{month.zero_pad(2)}-09"
  before = each(
    List<Entry>(),
    [entry(date.replace("2026", "2025"), "NORTON", 30)],
    [entry(date.replace("2026", "2025"), "NORTON", 95)],
    [entry("2024-07-01", "NORTON", 200)],
    repeated(:monthly, month + 2, "2025-08-09", "NORTON", 9),
  )

  rows = ["Norton (Dad),year\n", "Norton (Mum),year\n"][..each(1, 2)]
  lines = printed("name,every\n{rows.join("")}", before + [entry(date, "NORTON", 95)])
  renewals = below("NEXT RENEWALS", lines)
  expect renewals[0].starts_with("{date.replace("2026", "2027")} 95.00 yearly")
  expect renewals[1..] == ["Left running, these would cost 95.00 a year."]
}
