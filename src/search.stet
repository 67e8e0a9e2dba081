// Looks through every combination of some amounts for those that reach a total, and knows whether
// it got to the end.
//
// It decides on one amount at a time, from the largest down, and drops a branch as soon as the
// amounts that are left can't make up the rest. It knows every sum of the smallest amounts, so 36
// of them take about 2^18 steps and not 2^36.
part proofs/search

import ./ways { highest, is_combination, lowest, order_is_ignored, total_of, ways }

// A combination can hold most of a long ledger, so a thousand of them could take gigabytes.
const max_positions = 2_000_000

// The totals in cents from `low` to `high`, both included.
pub data Window { low: Int, high: Int }

// Each combination is a list of positions in the amounts, in ascending order.
pub data Found { combinations: List<List<Size>>, is_complete: Bool }

// Each of these is a real combination, and its total is in the window.
pub spec fn are_within(combinations: [List<Size>], amounts: [Int], window: Window) -> Bool {
  every positions in combinations {
    is_combination(positions, amounts.size)
      and window.low <= total_of(amounts, positions) <= window.high
  }
}

// What some amounts can add up to. That's every sum if there's room to list them, or else bounds.
type Reach = listed(List<Int>) | between(Int, Int)

// `sorted` has the amounts by size, and `positions` says where each of those is in `amounts`.
// `reaches[n]` describes the first n of `sorted`.
pub type Search {
  pub readonly amounts: List<Int>,
  sorted: List<Int>,
  positions: List<Size>,
  reaches: List<Reach>,
}
  claim is_permutation(@sorted, @amounts)
  claim @positions.all_distinct(at => at) and @positions.all(at => at < @amounts.size)
  claim @sorted == @positions.map(at => @amounts.get(at) else 0)
  claim @reaches.size == @sorted.size + 1
  claim every n in 0..@reaches.size { describes(@reaches[n], @sorted[..n]) }

// The first `undecided` amounts have to make up `rest`. The one after them is in the combination if
// `includes_next` is set.
data Branch { undecided: Size, rest: Int, includes_next: Bool }

spec fn allows(reach: Reach, total: Int) -> Bool {
  match reach {
    :listed(sums) => sums.has(total)
    :between(least, most) => least <= total <= most
  }
}

spec fn is_ordered(reach: Reach) -> Bool {
  match reach {
    :listed(sums) => sums.size > 0 and sums.is_sorted()
    :between(_, _) => true
  }
}

spec fn describes(reach: Reach, amounts: [Int]) -> Bool {
  is_ordered(reach) and every total in lowest(amounts)..=highest(amounts) {
    ways(amounts, total) == 0 or allows(reach, total)
  }
}

// Prepares a search, and lists about `max_sums` sums for it.
pub fn Search.new(amounts: [Int], max_sums: Int) -> Search {
  claim result.amounts == amounts

  // Of two equal amounts the earlier goes last, so that it's tried first.
  var by_size = List.filled_by(amounts.size, position => (amounts[position], Size(position)))
  spec numbered = by_size
  by_size.sort_by(((amount, position)) => (amount.abs(), -position))
  sorted = by_size.map(item => item.0)
  prove numbered.map(item => item.0) == amounts

  // Listing the sums of much more than half of the amounts would cost more than it saves.
  room = if amounts.size < 64 { min(max_sums, 4 << (amounts.size / 2)) } else { max_sums }
  Search {
    amounts: copy amounts,
    sorted,
    positions: by_size.map(item => item.1),
    reaches: reaches_of(sorted, room),
  }
}

fn reaches_of(amounts: [Int], max_sums: Int) -> List<Reach> {
  claim result.size == amounts.size + 1
  claim every n in 0..result.size { describes(result[n], amounts[..n]) }

  var reaches: List<Reach> = [:listed([0])], room = max_sums
  for at, amount in amounts {
    invariant reaches.size == at + 1
    invariant every n in 0..reaches.size { describes(reaches[n], amounts[..n]) }

    next = reaches[at].with_amount(amount, room)
    prove every total in lowest(amounts[..at + 1])..=highest(amounts[..at + 1]) {
      ways(amounts[..at + 1], total) == 0 or allows(next, total)
    }

    if next is :listed(sums) { room -= sums.size }
    reaches.push(next)
  }

  reaches
}

spec fn extends(reach: Reach, next: Reach, amount: Int) -> Bool {
  every total: Int {
    if allows(reach, total) { allows(next, total) and allows(next, total + amount) }
  }
}

fn Reach.with_amount(self, amount: Int, room: Int) -> Reach {
  proved require is_ordered(self)
  claim is_ordered(result) and extends(self, result, amount)

  match self {
    :listed(sums) if 2 * sums.size <= room => {
      var all = sums + sums.map(sum => sum + amount)
      all.sort()
      all.dedup()
      :listed(all)
    }
    :listed(sums) => :between(sums[0] + min(amount, 0), sums[sums.size - 1] + max(amount, 0))
    :between(least, most) => :between(least + min(amount, 0), most + max(amount, 0))
  }
}

// Returns false only if no total from `low` to `high` can be reached.
fn Reach.may_hit(self, low: Int, high: Int) -> Bool {
  proved require is_ordered(self)
  claim if low <= high and allows(self, low) { result }

  match self {
    :listed(sums) => sums.get(sums.partition_point(sum => sum < low)) is some(sum) and sum <= high
    :between(least, most) => least <= high and low <= most
  }
}

// Returns the combinations whose totals are in the window. It gives up after `max_steps` steps or
// `max_found` combinations, or once those hold `max_positions` between them.
pub fn Search.find(self, window: Window, max_steps: Int, max_found: Int) -> Found {
  claim are_within(result.combinations, @amounts, window)
  claim result.combinations.all_distinct(positions => positions)

  // A search that says it's complete has missed nothing.
  claim if window.low == window.high {
    result.combinations.size <= ways(@amounts, window.low)
      and (not result.is_complete or result.combinations.size == ways(@amounts, window.low))
  }

  // However many it's asked for, what it returns fits in memory.
  claim result.combinations.sum(positions => positions.size) <= 2_000_000 + @amounts.size

  slack = window.high - window.low
  var pending: List<Branch> = [
    Branch { undecided: @sorted.size, rest: window.low, includes_next: false },
  ]
  var combinations = List<List<Size>>(), is_included = List.filled(@sorted.size + 1, false)
  var steps = 0, held = 0
  proof order_is_ignored(@sorted, @amounts, window.low)

  while pending.last() is some(branch) {
    invariant every waiting in pending { waiting.undecided <= @sorted.size }
    invariant if slack == 0 {
      combinations.size + pending.sum(waiting => ways_of(@sorted, waiting))
        == ways(@sorted, window.low)
    }

    // Each branch knows what's left to make up, so what's found has the right total.
    invariant is_included.size == @sorted.size + 1
    invariant is_depth_first(pending, is_included)
    invariant every waiting in pending {
      waiting.rest + decided_total(@sorted, waiting, is_included) == window.low
    }

    invariant are_within(combinations, @amounts, window)
    invariant held == combinations.sum(positions => positions.size)
    invariant held <= max_positions + @amounts.size

    // No branch leads to what's been found already, so nothing is found twice.
    invariant combinations.all_distinct(positions => positions)
    invariant every waiting in pending {
      every found in combinations { not leads_to(waiting, is_included, @positions, found) }
    }

    _ = pending.pop()
    if not @reaches[branch.undecided].may_hit(branch.rest, branch.rest + slack) { continue }
    if steps >= max_steps or combinations.size >= max_found or held >= max_positions {
      return Found { combinations, is_complete: false }
    }

    steps += 1
    spec before = is_included
    is_included[branch.undecided] = branch.includes_next
    prove every waiting in pending {
      decided_total(@sorted, waiting, is_included) == decided_total(@sorted, waiting, before)
    } by {
      earlier_ones_are_ignored(@sorted, before, is_included, waiting.undecided + 1)
    }

    prove branch.rest + included_total(@sorted, is_included, branch.undecided) == window.low by {
      earlier_ones_are_ignored(@sorted, before, is_included, branch.undecided + 1)
    }

    if branch.undecided == 0 {
      if branch.rest <= 0 <= branch.rest + slack {
        combination = @positions_of(is_included)
        held += combination.size
        combinations.push(combination)
      }

      continue
    }

    // Including an amount is tried first, which finds short combinations before long ones.
    undecided = branch.undecided - 1
    pending.push(Branch { undecided, rest: branch.rest, includes_next: false })
    pending.push(Branch { undecided, rest: branch.rest - @sorted[undecided], includes_next: true })
  }

  Found { combinations, is_complete: true }
}

fn Search.positions_of(self, is_included: [Bool]) -> List<Size> {
  claim is_combination(result, @amounts.size) and result.size <= @amounts.size
  claim total_of(@amounts, result) == included_total(@sorted, is_included, 0)
  claim every at, position in @positions { result.has(position) == (is_included.get(at) == true) }

  var chosen = List<Size>()
  for at, position in @positions {
    invariant chosen.all_distinct(each => each) and chosen.all(each => @positions[..at].has(each))
    invariant total_of(@amounts, chosen) + included_total(@sorted, is_included, at)
      == included_total(@sorted, is_included, 0)
    invariant every i in 0..at { chosen.has(@positions[i]) == (is_included.get(i) == true) }

    if is_included[at] { chosen.push(position) }
  }

  chosen.sort()
  chosen
}
