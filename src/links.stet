// Strings items together into chains, taking the best links first.

// Says that the item `to` could come straight after `from`. A lower rank is better.
pub data Link { from: Size, to: Size, rank: (Int, Int, Int) }

// What the item at either end of a chain knows of the whole.
data End { opposite: Size, account: Size? }

pub fn clash(account: Size?, other: Size?) -> Bool {
  account is not none and other is not none and account != other
}

// Returns chains that have each of the items once, so an item with no links is a chain of one.
// Links have to lead forward in time, so that they form no loop. Each item may be bound to an
// account, and no chain has items of two accounts.
pub fn chains(bound_to: [Size?], links: [Link]) -> List<List<Size>> {
  item_count = bound_to.size
  var next: List<Size?> = List.filled(item_count, none)
  var has_previous = List.filled(item_count, false)
  var ends = List.filled_by(item_count, at => End { opposite: at, account: bound_to[at] })
  for link in links.sorted_by(link => link.rank) {
    if next[link.from] is not none or has_previous[link.to] { continue }
    (earlier, later) = (ends[link.from], ends[link.to])
    if clash(earlier.account, later.account) { continue }
    next[link.from] = link.to
    has_previous[link.to] = true
    account = earlier.account else later.account
    ends[earlier.opposite] = End { opposite: later.opposite, account }
    ends[later.opposite] = End { opposite: earlier.opposite, account }
  }

  var found = List<List<Size>>()
  for start in 0..item_count {
    if has_previous[start] { continue }
    var chain: List<Size> = [start]
    while next[chain[chain.size - 1]] is some(item) { chain.push(item) }
    found.push(chain)
  }

  found
}

test "the better of two links wins" {
  links = [Link { from: 0, to: 1, rank: (0, 0, 2) }, Link { from: 0, to: 2, rank: (0, 0, 1) }]
  expect "{chains([none, none, none], links)}" == "[[0, 2], [1]]"
}

test "an item of no account doesn't join two accounts' chains" {
  (days_off, expected) = each((0, "[[0, 1], [2]]"), (2, "[[0], [1, 2]]"))
  links = [
    Link { from: 0, to: 1, rank: (0, 0, days_off) },
    Link { from: 1, to: 2, rank: (0, 0, 1) },
  ]
  expect "{chains([7, none, 8], links)}" == expected
}
