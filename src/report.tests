// These tests read the parts of the report that no claim reaches.
import ./fixtures { Month, apple, entry, repeated }
import ./samples { Sample, accounts_in, lines_under }

// Each club charges on the 5th of every month, and may have repaid December's charge.
data Club { last_month: Month?, has_repaid: Bool }

test "the total to claim is what the clubs charged after cancellation, less what they repaid" (
  clubs: [Club; 3],
) {
  var list = "name,cancelled\n", charges = List<Entry>(), credits = List<Entry>(), total = 0
  for at, club in clubs {
    (name, price) = [("Hulu", 1), ("Calm", 20), ("Chess", 400)][at]
    amount = money.Amount.of(Money(price)) else panic("the prices are in range")
    charges.append(repeated(:monthly, 12, "2026-01-05", name, amount))
    if club.has_repaid { credits.push(entry("2026-12-20", name, amount)) }
    month = club.last_month else {
      list.add("{name},\n")
      continue
    }

    list.add("{name},2026-{month.zero_pad(2)}-05\n")
    total += price * max(12 - month - Int(club.has_repaid), 0)
  }

  printed = Sample(accounts_in(list), charges, credits).report()
  expect lines_under("CHARGES AFTER CANCELLATION", printed).last()
    == if clubs.all(club => club.last_month is none) {
      "None."
    } else {
      "Total to claim: {total.with_commas()}.00"
    }
}

test "a tie names both accounts, and is in neither's refund" {
  list = "name,via,price,cancelled\nCalm,Apple,9.99,2026-11-30\nChess,Apple,9.99,2026-11-30\n"
  printed = Sample(accounts_in(list), repeated(:monthly, 3, "2026-10-05", apple, 9.99)).report()
  expect lines_under("SUBSCRIPTIONS THAT MAY BE ON THE LIST", printed)[0]
    == "{apple} (perhaps Calm or Chess): 9.99 monthly"
  expect lines_under("SUBSCRIPTIONS ON THE LIST", printed) == ["None."]
  expect lines_under("CHARGES AFTER CANCELLATION", printed) == [
    "Calm, cancelled as of 2026-11-30: claim 0.00",
    "2026-12-05  9.99  {apple}  card.csv:2  check: may be another account's",
    "Chess, cancelled as of 2026-11-30: claim 0.00",
    "2026-12-05  9.99  {apple}  card.csv:2  check: may be another account's",
    "Total to claim: 0.00",
  ]
}

test "a charge that names two cancelled accounts is claimed once" {
  list = "name,cancelled\nAmazon,2026-10-31\nAmazon Prime,2026-10-31\n"
  printed =
    Sample(accounts_in(list), repeated(:monthly, 3, "2026-10-05", "AMAZON PRIME", 15)).report()
  expect lines_under("CHARGES AFTER CANCELLATION", printed)
      .filter(line => not line.starts_with("2026"))
    == ["Amazon Prime, cancelled as of 2026-10-31: claim 30.00", "Total to claim: 30.00"]
}

test "a renewal is marked if the statements end before the last one" {
  printed = Sample(
    accounts_in("name,every\nHulu,weekly\n"),
    repeated(:weekly, 3, "2026-01-05", "HULU", 2),
  ).report()
  expect lines_under("NEXT RENEWALS", printed)[0]
    == "2027-01-04  2.00  weekly  Hulu (the statements end before its last renewal)"
}

test "details list an account's lone charges" {
  printed =
    Sample(accounts_in("name\nNorton\n"), [entry("2026-03-09", "NORTON", 95)]).report(details: true)
  expect lines_under("ACCOUNTS WITH CHARGES BUT NO SERIES", printed) == [
    "Norton: 1 charge, most recently 95.00 on 2026-03-09",
    "2026-03-09  95.00  NORTON  card.csv:2",
  ]
}

test "a charge that two yearly accounts recognize renews once" {
  list = "name,every\nNorton (Dad),year\nNorton (Mum),year\n"
  printed = Sample(accounts_in(list), [entry("2026-03-09", "NORTON", 95)]).report()
  expect lines_under("NEXT RENEWALS", printed) == [
    "2027-03-09  95.00  yearly  Norton (Dad) or Norton (Mum) (by the list; one charge seen)",
    "Left running, these would cost 95.00 a year.",
  ]
}

test "a cheap first year doesn't hide a yearly account's renewal" {
  charges = [entry("2025-03-09", "NORTON", 30), entry("2026-03-09", "NORTON", 95)]
  printed = Sample(accounts_in("name,every\nNorton,year\n"), charges).report()
  expect lines_under("NEXT RENEWALS", printed)[0]
    == "2027-03-09  95.00  yearly  Norton (by the list and its latest charge)"
}

test "a yearly plan renews once, whatever came before it and however many list it" (month: Month) {
  date = "2026-{month.zero_pad(2)}-09"
  before = each(
    List<Entry>(),
    [entry(date.replace("2026", "2025"), "NORTON", 30)],
    [entry(date.replace("2026", "2025"), "NORTON", 95)],
    [entry("2024-07-01", "NORTON", 200)],
    repeated(:monthly, month + 2, "2025-08-09", "NORTON", 9),
  )

  rows = ["Norton (Dad),year\n", "Norton (Mum),year\n"][..each(1, 2)]
  printed = Sample(accounts_in("name,every\n{rows.join("")}"), before + [entry(date, "NORTON", 95)])
    .report()
  renewals = lines_under("NEXT RENEWALS", printed)
  expect renewals[0].starts_with("{date.replace("2026", "2027")}  95.00  yearly")
  expect renewals[1..] == ["Left running, these would cost 95.00 a year."]
}
