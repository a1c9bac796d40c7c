// Strings items together into chains, taking the best links first.

// Says that the item `to` could come straight after `from`. A lower rank is better.
pub data Link { from: Size, to: Size, rank: (Int, Int, Int) }

// Returns chains that have each of the items once, so an item with no links is a chain of one.
// Links have to lead forward in time, so that they form no loop.
pub fn chains(item_count: Size, links: [Link]) -> List<List<Size>> {
  var next: List<Size?> = List.filled(item_count, none)
  var has_previous = List.filled(item_count, false)
  for link in links.sorted_by(link => link.rank) {
    if next[link.from] is none and not has_previous[link.to] {
      next[link.from] = link.to
      has_previous[link.to] = true
    }
  }

  var found = List<List<Size>>()
  for start in 0..item_count {
    if has_previous[start] { continue }
    var chain: List<Size> = [start]
    while next[chain[chain.size - 1]] is some(item) { chain.push(item) }
    found.push(chain)
  }

  found
}

test "the better of two links wins" {
  links = [Link { from: 0, to: 1, rank: (0, 0, 2) }, Link { from: 0, to: 2, rank: (0, 0, 1) }]
  expect "{chains(3, links)}" == "[[0, 2], [1]]"
}
