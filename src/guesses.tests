type Small = Int where -6 <= it <= 12

test "every guess is a real combination" (small: List<Small>, low: Small, slack: u8) {
  amounts = small.map(amount => Int(amount))
  window = Window { low, high: low + Int(slack % 3) }
  for positions in Guesser.new(amounts).guess(window, 100) {
    expect not positions.is_empty() and positions.is_sorted()
    expect Set.of(positions).size == positions.size
    expect window.low <= positions.sum(at => amounts[at]) <= window.high
  }
}

test "a ledger of canceled invoices doesn't take time by the square of its length" {
  canceled = List.filled_by(200_000, at => if at % 2 == 0 { 10 } else { -10 })
  expect Guesser.new(canceled + [100] + canceled).guess(Window { low: -100, high: -100 }, 100) == []
}

test "nor does one that only rises or falls, however wide the window is" {
  amounts = List.filled(200_000, each(10, -10))
  window = each(Window { low: -10_000_000, high: 15 }, Window { low: -15, high: 10_000_000 })
  expect Guesser.new(amounts).guess(window, 100).has([0])
}
