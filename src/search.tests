import random

// With small amounts, many combinations have the same total.
type Small = Int where -6 <= it <= 12
type Few = List<Small> where it.size <= 9

fn exactly(total: Int) -> Window { Window { low: total, high: total } }

// Tries each combination in turn.
fn by_brute_force(amounts: [Int], low: Int, high: Int) -> List<List<Size>> {
  var found = List<List<Size>>()
  for mask in 0..(1 << amounts.size) {
    var positions = List<Size>()
    for at in 0..amounts.size {
      if ((mask >> at) & 1) == 1 { positions.push(at) }
    }

    if low <= positions.sum(at => amounts[at]) <= high { found.push(positions) }
  }

  found.sorted()
}

test "it finds what brute force finds, however many sums it has room for" (
  few: Few,
  low: Small,
  slack: u8,
  max_sums: u8,
) {
  amounts = few.map(amount => Int(amount))
  window = Window { low, high: low + Int(slack % 3) }
  found = Search.new(amounts, Int(max_sums)).find(window, 10_000, 1000)
  expect found.is_complete
  expect found.combinations.sorted() == by_brute_force(amounts, window.low, window.high)
}

test "a search that stops early says so" (few: Few, total: Small, max_steps: u8, max_found: u8) {
  amounts = few.map(amount => Int(amount))
  found = Search.new(amounts, 8).find(exactly(total), Int(max_steps), Int(max_found))
  all = by_brute_force(amounts, total, total)
  expect found.combinations.all(combination => all.has(combination))
  if found.is_complete { expect found.combinations.size == all.size }
}

test "it rules out an odd total of 34 even amounts, and admits that it can't with 60" {
  var rng = random.new(1)
  amounts = List.filled_by(60, _ => 2 * rng.between(1000, 900_000))
  for (count, is_complete) in [(34, true), (60, false)] {
    half = amounts[..count].sum() / 4 * 2
    found = Search.new(amounts[..count], 1 << 18).find(exactly(half + 1), 1 << 18, 100)
    expect found == Found { combinations: [], is_complete }
  }
}

test "300 equal amounts don't slow it down" {
  search = Search.new(List.filled(300, 4900), 1 << 18)
  expect search.find(exactly(500_000), 10, 100) == Found { combinations: [], is_complete: true }
  expect search.find(exactly(9800), 1000, 1).combinations == [[0, 1]]
}
