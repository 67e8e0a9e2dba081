// Looks through every combination of some amounts for those that reach a total, and knows whether
// it got to the end.
//
// It decides on one amount at a time, from the largest down, and drops a branch as soon as the
// amounts that are left can't make up the rest. It knows every sum of the smallest amounts, so 36
// of them take about 2^18 steps and not 2^36.
import ./ways { highest, lowest, order_is_ignored, ways }

// The totals in cents from `low` to `high`, both included.
pub data Window { low: Int, high: Int }

// Each combination is a list of positions in the amounts, in ascending order.
pub data Found { combinations: List<List<Size>>, is_complete: Bool }

// What some amounts can add up to. That's every sum if there's room to list them, or else bounds.
type Reach = listed(List<Int>) | between(Int, Int)

// `sorted` has the amounts by size, and `positions` says where each of those is in `amounts`.
// `reaches[n]` describes the first n of `sorted`.
pub type Search {
  pub readonly amounts: List<Int>,
  sorted: List<Int>,
  positions: List<Size>,
  reaches: List<Reach>,
}
  claim is_permutation(@sorted, @amounts)
  claim @reaches.size == @sorted.size + 1
  claim every n in 0..@reaches.size { describes(@reaches[n], @sorted[..n]) }

// The first `undecided` amounts have to make up `rest`. The one after them is in the combination if
// `includes_next` is set.
data Branch { undecided: Size, rest: Int, includes_next: Bool }

spec fn allows(reach: Reach, total: Int) -> Bool {
  match reach {
    :listed(sums) => sums.has(total)
    :between(least, most) => least <= total <= most
  }
}

spec fn is_ordered(reach: Reach) -> Bool {
  match reach {
    :listed(sums) => sums.size > 0 and sums.is_sorted()
    :between(_, _) => true
  }
}

spec fn describes(reach: Reach, amounts: [Int]) -> Bool {
  is_ordered(reach) and every total in lowest(amounts)..=highest(amounts) {
    ways(amounts, total) == 0 or allows(reach, total)
  }
}

// Prepares a search, and lists about `max_sums` sums for it.
pub fn Search.new(amounts: [Int], max_sums: Int) -> Search {
  claim result.amounts == amounts

  // Of two equal amounts the earlier goes last, so that it's tried first.
  var by_size = List.filled_by(amounts.size, position => (amounts[position], Size(position)))
  spec numbered = by_size
  by_size.sort_by(((amount, position)) => (amount.abs(), -position))
  sorted = by_size.map(item => item.0)
  prove numbered.map(item => item.0) == amounts

  // Listing the sums of much more than half of the amounts would cost more than it saves.
  room = if amounts.size < 64 { min(max_sums, 4 << (amounts.size / 2)) } else { max_sums }
  Search {
    amounts: copy amounts,
    sorted,
    positions: by_size.map(item => item.1),
    reaches: reaches_of(sorted, room),
  }
}

fn reaches_of(amounts: [Int], max_sums: Int) -> List<Reach> {
  claim result.size == amounts.size + 1
  claim every n in 0..result.size { describes(result[n], amounts[..n]) }

  var reaches: List<Reach> = [:listed([0])], room = max_sums
  for at, amount in amounts {
    invariant reaches.size == at + 1
    invariant every n in 0..reaches.size { describes(reaches[n], amounts[..n]) }

    next = reaches[at].with_amount(amount, room)
    prove every total in lowest(amounts[..at + 1])..=highest(amounts[..at + 1]) {
      ways(amounts[..at + 1], total) == 0 or allows(next, total)
    }

    if next is :listed(sums) { room -= sums.size }
    reaches.push(next)
  }

  reaches
}

spec fn extends(reach: Reach, next: Reach, amount: Int) -> Bool {
  every total: Int {
    if allows(reach, total) { allows(next, total) and allows(next, total + amount) }
  }
}

fn Reach.with_amount(self, amount: Int, room: Int) -> Reach {
  proved require is_ordered(self)
  claim is_ordered(result) and extends(self, result, amount)

  match self {
    :listed(sums) if 2 * sums.size <= room => {
      var all = sums + sums.map(sum => sum + amount)
      all.sort()
      all.dedup()
      :listed(all)
    }
    :listed(sums) => :between(sums[0] + min(amount, 0), sums[sums.size - 1] + max(amount, 0))
    :between(least, most) => :between(least + min(amount, 0), most + max(amount, 0))
  }
}

// Returns false only if no total from `low` to `high` can be reached.
fn Reach.may_hit(self, low: Int, high: Int) -> Bool {
  proved require is_ordered(self)
  claim if low <= high and allows(self, low) { result }

  match self {
    :listed(sums) => sums.get(sums.partition_point(sum => sum < low)) is some(sum) and sum <= high
    :between(least, most) => least <= high and low <= most
  }
}

// Returns the combinations whose totals are in the window. It gives up after `max_steps` steps or
// `max_found` combinations.
pub fn Search.find(self, window: Window, max_steps: Int, max_found: Int) -> Found {
  // A search that says it's complete has missed nothing.
  claim if window.low == window.high {
    result.combinations.size <= ways(@amounts, window.low)
      and (not result.is_complete or result.combinations.size == ways(@amounts, window.low))
  }

  slack = window.high - window.low
  var pending: List<Branch> = [
    Branch { undecided: @sorted.size, rest: window.low, includes_next: false },
  ]
  var combinations = List<List<Size>>(), is_included = List.filled(@sorted.size + 1, false)
  var steps = 0
  proof order_is_ignored(@sorted, @amounts, window.low)

  while pending.last() is some(branch) {
    invariant every waiting in pending { waiting.undecided <= @sorted.size }
    invariant if slack == 0 {
      combinations.size + pending.sum(waiting => ways_of(@sorted, waiting))
        == ways(@sorted, window.low)
    }

    _ = pending.pop()
    if not @reaches[branch.undecided].may_hit(branch.rest, branch.rest + slack) { continue }
    if steps >= max_steps or combinations.size >= max_found {
      return Found { combinations, is_complete: false }
    }

    steps += 1
    is_included[branch.undecided] = branch.includes_next
    if branch.undecided == 0 {
      if branch.rest <= 0 <= branch.rest + slack { combinations.push(@positions_of(is_included)) }
      continue
    }

    // Including an amount is tried first, which finds short combinations before long ones.
    undecided = branch.undecided - 1
    pending.push(Branch { undecided, rest: branch.rest, includes_next: false })
    pending.push(Branch { undecided, rest: branch.rest - @sorted[undecided], includes_next: true })
  }

  Found { combinations, is_complete: true }
}

spec fn ways_of(sorted: [Int], branch: Branch) -> Int {
  claim result >= 0

  if branch.undecided <= sorted.size { ways(sorted[..branch.undecided], branch.rest) } else { 0 }
}

fn Search.positions_of(self, is_included: [Bool]) -> List<Size> {
  var chosen = List<Size>()
  for at, position in @positions {
    if is_included[at] { chosen.push(position) }
  }

  chosen.sort()
  chosen
}
