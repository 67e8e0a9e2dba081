import ./helpers { entry, unpaid }

test "with too little effort, a search is cut short or skipped" {
  open = List.filled_by(60, at => unpaid(entry("I{at}", Money.units(2 * (at * at * at + 977)))))
  receipt = entry("R", 30_000.01)
  expect examine(receipt, open, 0, Effort { steps: 1000, max_fits: 9 })
    == :searched(:cut_short(0), none)
  expect examine(receipt, open, 0, Effort { steps: 100, max_fits: 9 }) == :not_searched
}
