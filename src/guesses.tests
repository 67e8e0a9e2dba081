type Small = Int where -6 <= it <= 12

test "every guess is a real combination" (small: List<Small>, low: Small, slack: u8) {
  amounts = small.map(amount => Int(amount))
  window = Window { low, high: low + Int(slack % 3) }
  for positions in Guesser.new(amounts).guess(window, 100) {
    expect not positions.is_empty() and positions.is_sorted()
    expect Set.of(positions).size == positions.size
    expect window.low <= positions.sum(at => amounts[at]) <= window.high
  }
}
