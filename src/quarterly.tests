import ./fixtures { entry, repeated }
import ./samples { charged, lines_under, quarters, report_on, subscriptions }

const to_no_account = [Pointer {}; 10]

// Returns the set of one account that has all of the charges.
fn chosen(charges: [Entry], pointers: [Pointer] = to_no_account) -> List<Size> {
  all = Pool { charges: List.filled_by(charges.size, at => Size(at)) }
  sets_in(charges, pointers, [all]).flat_map(set => set)
}

fn paid(lines: [(Str, Amount)]) -> List<Entry> {
  lines.map(((date, amount)) => entry(date, "WINE CLUB", amount))
}

test "a charge may be a week early or late, after one quarter or two" {
  kept = each("2026-05-18", "2026-06-01", "2026-08-18", "2026-09-01")
  expect chosen(paid([("2026-02-25", 89), (kept, 5)])) == [0, 1]
  off = each("2026-02-25", "2026-05-17", "2026-06-02", "2026-08-17", "2026-09-02", "2026-11-25")
  expect chosen(paid([("2026-02-25", 89), (off, 89)])) == []
}

test "the beat is counted from the charge before" {
  drifting = paid([("2026-01-01", 9), ("2026-04-08", 9), ("2026-07-15", 9), ("2026-10-22", 9)])
  expect chosen(drifting) == [0, 1, 2, 3]
  expect chosen(paid([("2025-11-30", 9), ("2026-02-28", 9), ("2026-05-31", 9)])) == [0, 1, 2]
}

test "no charges or one make no set, even at the calendar's end" {
  expect chosen([]) == [] and chosen(paid([("9999-12-31", 9)])) == []
}

test "the most charges win, then the fewest changes of price, then the earliest dates" {
  steady = paid([("2026-01-10", 5), ("2026-01-25", 9), ("2026-04-10", 6), ("2026-04-25", 9)])
  expect chosen(steady) == [1, 3]
  expect chosen(steady + paid([("2026-07-10", 7)])) == [0, 2, 4]
  expect chosen(paid([("2026-01-10", 5), ("2026-01-10", 9), ("2026-04-09", 9), ("2026-04-10", 5)]))
    == [1, 2]
}

test "accounts that share charges take a set each, while there are any" {
  charges = (
    repeated(:quarterly, 2, "2026-01-10", "APPS", 9)
      + repeated(:quarterly, 3, "2026-02-10", "APPS", 9)
  ).sorted_by(charge => charge.date)
  all = Pool { charges: [0, 1, 2, 3, 4] }
  expect "{sets_in(charges, to_no_account, [all])}" == "[[1, 3, 4]]"
  expect "{sets_in(charges, to_no_account, List.filled(each(2, 3), all))}" == "[[1, 3, 4], [0, 2]]"
}

test "of sets with the same dates the first is taken, whichever account it points to" {
  charges = paid([("2026-01-10", 9), ("2026-01-10", 9), ("2026-01-10", 9), ("2026-04-10", 9)])
  (first, second) = (Pointer { account: 0, is_bound: true }, Pointer { account: 1, is_bound: true })
  expect chosen(charges, [first, first, second, Pointer {}]) == [0, 3]
}

type Quarter = Int where 0 <= it <= 5
type Delay = Int where 0 <= it <= 12
type Place = Int where 0 <= it <= 1
data Drawn { quarter: Quarter, delay: Delay, is_dearer: Bool, style: Style }

// Descriptions with one number differ only by letter case, references and the bank's own words.
table Style  | description: Str                 | wording: Int {
  plain      | "WINE CLUB"                      | 0
  lower_case | "Wine Club"                      | 0
  referenced | "WINE CLUB*AB-1234 REF 7K2"      | 0
  from_bank  | "CARD PURCHASE 04 MAR WINE CLUB" | 0
  debited    | "WINE CLUB DIRECT DEBIT"         | 0
  hotel      | "WINE CLUB HOTEL"                | 1
  numbered   | "Wine Club Hotel0412"            | 1
  short_word | "WINE CLUB TV"                   | 2
  paypal     | "PAYPAL *WINE CLUB"              | 3
}

fn wording_of(charge: Entry) -> Int? {
  Style.all.first_where(style => style.description == charge.description)?.wording
}

fn charges_of(drawn: [Drawn]) -> List<Entry> {
  due = repeated(:quarterly, 6, "2025-11-24", "WINE CLUB", 8)
  drawn
    .map(each => Entry {
      ..due[0],
      date: due[each.quarter].date.plus_days(each.delay) else panic("that's within the calendar"),
      amount: if each.is_dearer { 9 } else { 8 },
      description: each.style.description,
    })
    .sorted_by(charge => charge.date)
}

fn follows(earlier: Entry, later: Entry) -> Bool {
  if earlier.amount != later.amount and wording_of(earlier) != wording_of(later) { return false }
  [3, 6].any(months => {
    due = earlier.date.plus_months(months) else panic("that's within the calendar")
    time.days_between(due, later.date).abs() <= 7
  })
}

// A slow model, from the ticket's words. It lists every set that keeps the beat.
fn by_trying_all(charges: [Entry], pointers: [Pointer]) -> List<Size> {
  var sets = List<List<Size>>()
  for at, charge in charges {
    longer = sets.filter(set => follows(charges[set[set.size - 1]], charge)).map(set => set + [at])
    sets.append(longer)
    sets.push([at])
  }

  sets.retain(set => Set.of(set.filter_map(at => pointers[at].account)).size <= 1)
  ranked = sets.filter(set => set.size >= 2).sorted_by(set => {
    var prices = set.map(at => charges[at].amount)
    prices.dedup()
    (-set.size, prices.size, set.map(at => charges[at].date), copy set)
  })

  ranked.first() else []
}

test "the set is the best of all that keep the beat" (drawn: [Drawn; 10], accounts: [Place?; 10]) {
  charges = charges_of(drawn[..each(4, 10)])
  expect chosen(charges) == by_trying_all(charges, to_no_account)
  pointers = accounts.map(account => Pointer { account, is_bound: true })
  expect chosen(charges, pointers) == by_trying_all(charges, pointers)
}

test "the order of the accounts decides nothing, and no charge is in two sets" (
  drawn: [Drawn; 10],
  lacks: [[Bool; 10]; 3],
  accounts: [Place?; 10],
) {
  (charges, pointers) =
    (charges_of(drawn), accounts.map(account => Pointer { account, is_bound: true }))
  pools = lacks.map(lacking => Pool {
    charges: List.filled_by(10, at => Size(at)).filter(at => not lacking[at]),
  })

  sets = sets_in(charges, pointers, pools)
  expect sets == sets_in(charges, pointers, pools.reversed())
  expect Set.of(sets.flat_map(set => set)).size == sets.sum(set => set.size)
  expect sets.all(set => pools.any(pool => set.all(at => pool.charges.has(at))))
}

// Which charges are in an account's pool, as the report shows

test "one charge of a quarterly account is no subscription, and gives no renewal" {
  printed = report_on("name,every\nBeano,quarter\n", charged("11-10", "BEANO,20"))
  expect lines_under(each("SUBSCRIPTIONS ON THE LIST", "NEXT RENEWALS"), printed) == ["None."]
}

test "quarterly accounts each get their own series, though one's name is in the other's" {
  (short, long) = ("Wine Club,quarter\n", "Old Town Wine Club,quarter\n")
  (first, second) = each((quarters, "08-25 11-25"), ("08-25 11-25", quarters))
  lines = charged(first, "WINE CLUB,89") + charged(second, "OLD TOWN WINE CLUB,50")
  expect subscriptions("name,every\n" + each(short + long, long + short), lines)
    == ["Old Town Wine Club: 50.00 quarterly", "Wine Club: 89.00 quarterly"]
}

test "a quarterly series has the charges that are decided to be its own, and no others" {
  list = "name,every,cancelled\nBeano,quarter,2026-01-01\nDandy,,\n"
  lines = charged("02-10 05-10 08-10", "BEANO,20") + charged("11-10", "DC THOMSON,20")
  (row, total) = each(
    ("", 60),
    ("2026-11-10,DC THOMSON,20,charge,Beano", 80),
    ("2026-05-10,BEANO,20,charge,Dandy", 40),
    ("2026-05-10,BEANO,20,purchase", 40),
  )

  printed = report_on(list, lines, row)
  expect printed.contains("Beano: 20.00 quarterly")
    and printed.contains("{total / 20} charges from")
  expect printed.contains("Total to claim: {total}.00")
}

test "a quarterly series crosses a new amount and wording only between two decided charges" {
  list = "name,every\nBeano,quarter\n"
  (first, second) = ("2026-08-10,BEANO,20", "2026-11-10,BEANO COMIC,25")
  lines = "{first}\n{second}\n"
  expect subscriptions(list, lines, each("", "{first},charge,Beano", "{second},charge,Beano")) == []
  expect subscriptions(list, lines, "{first},charge,Beano\n{second},charge,Beano")
    == ["Beano: 25.00 quarterly"]
}
