// What "every combination" means, for the claims about the search. None of this runs.

// A combination is a list of positions among `count` amounts. They ascend, so none is used twice
// and there's only one way to write it.
pub spec fn is_combination(positions: [Size], count: Int) -> Bool {
  every i in 0..positions.size {
    positions[i] < count and every j in 0..i { positions[j] < positions[i] }
  }
}

pub spec fn total_of(amounts: [Int], positions: [Size]) -> Int {
  positions.sum(at => amounts.get(at) else 0)
}

pub spec fn is_fit(amounts: [Int], positions: [Size], target: Int) -> Bool {
  is_combination(positions, amounts.size) and total_of(amounts, positions) == target
}

// The number of combinations of these amounts that add up to the target. Each one either leaves out
// the last amount or includes it.
pub spec fn ways(amounts: [Int], target: Int) -> Int {
  claim result >= 0
  claim result == 0 or lowest(amounts) <= target <= highest(amounts)

  last = amounts.last() else return if target == 0 { 1 } else { 0 }
  others = amounts[..amounts.size - 1]
  ways(others, target) + ways(others, target - last)
}

pub spec fn lowest(amounts: [Int]) -> Int { amounts.sum(amount => min(amount, 0)) }

pub spec fn highest(amounts: [Int]) -> Int { amounts.sum(amount => max(amount, 0)) }

// The total of the amounts that someone has ticked by hand.
pub spec fn ticked_total(amounts: [Int], ticks: [Bool]) -> Int {
  last = amounts.last() else return 0
  at = amounts.size - 1
  ticked_total(amounts[..at], ticks) + if ticks.get(at) == true { last } else { 0 }
}

// So if `ways` is 0, no choice that a bookkeeper could make reaches the target.
pub proof fn every_choice_is_counted(amounts: [Int], ticks: [Bool]) {
  claim ways(amounts, ticked_total(amounts, ticks)) >= 1

  if amounts.size > 0 { every_choice_is_counted(amounts[..amounts.size - 1], ticks) }
}

// So a list of different fits is never longer than `ways`.
pub proof fn fits_are_counted(amounts: [Int], fits: [List<Size>], target: Int) {
  require fits.all_distinct(fit => fit), fits.all(fit => is_fit(amounts, fit, target))
  claim fits.size <= ways(amounts, target)
  decreases amounts.size

  if amounts.size == 0 { return }

  end = amounts.size - 1
  without_last = fits.filter(fit => fit.last() != end)
  with_last = fits.filter(fit => fit.last() == end)
  shortened = with_last.map(fit => fit[..fit.size - 1])
  prove every fit in without_last { is_fit(amounts[..end], fit, target) }
  prove every fit in with_last {
    is_fit(amounts[..end], fit[..fit.size - 1], target - amounts[end])
  }

  fits_are_counted(amounts[..end], without_last, target)
  fits_are_counted(amounts[..end], shortened, target - amounts[end])
}

// And one that's as long as `ways` has them all.
pub proof fn no_fit_is_missing(amounts: [Int], fits: [List<Size>], target: Int) {
  require fits.all_distinct(fit => fit), fits.all(fit => is_fit(amounts, fit, target))
  require fits.size == ways(amounts, target)
  claim every other: List<Size> {
    if is_fit(amounts, other, target) { fits.has(other) }
  }

  prove every other: List<Size> {
    if is_fit(amounts, other, target) { fits.has(other) }
  } by {
    if not fits.has(other) { fits_are_counted(amounts, fits + [other], target) }
  }
}

pub proof fn order_is_ignored(a: [Int], b: [Int], target: Int) {
  require is_permutation(a, b)
  claim ways(a, target) == ways(b, target)

  if a.size > 0 {
    last = a[a.size - 1]
    at = b.find(last) else 0
    order_is_ignored(a[..a.size - 1], b.without(at), target)
    order_is_ignored(a[..a.size - 1], b.without(at), target - last)
    split_on(b, at, target)
  }
}

// The combinations can be split by any one amount, and not only by the last.
proof fn split_on(amounts: [Int], at: Int, target: Int) {
  require 0 <= at < amounts.size
  claim ways(amounts, target)
    == ways(amounts.without(at), target) + ways(amounts.without(at), target - amounts[at])

  end = amounts.size - 1
  if at < end {
    split_on(amounts[..end], at, target)
    split_on(amounts[..end], at, target - amounts[end])
  }
}
