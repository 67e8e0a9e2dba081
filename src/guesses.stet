// Finds the combinations that customers tend to pay, without looking at the others.
//
// On a long ledger, millions of combinations reach any total by chance, and a search that's cut
// short would seldom come across the real one. So these are looked up directly.
import ./search { Window, are_within }
import ./ways { is_combination, total_of }

// The most to find of each kind. Those that begin with the oldest items are found first.
const max_each = 20

// The most numbers that one lookup goes through. There's a lookup for each item, and most of the
// ledger may be in its window but come too early.
const max_looked_at = 200

// Numbers in ascending order, each with the position that it came from.
type Lookup { sorted: List<(Int, Size)> }
  claim every j in 0..@sorted.size {
    every i in 0..j { @sorted[i].0 <= @sorted[j].0 }
  }

spec fn Lookup.is_for(self, numbers: [Int]) -> Bool {
  @sorted.all(pair => numbers.get(pair.1) == pair.0)
}

fn Lookup.new(numbers: [Int]) -> Lookup {
  claim result.is_for(numbers)

  var sorted = List.filled_by(numbers.size, at => (numbers[at], Size(at)))
  sorted.sort_by_int(pair => pair.0)
  Lookup { sorted }
}

// Returns up to `max_each` positions, none before `from`, whose numbers bring `so_far` into the
// window.
fn Lookup.completions(self, so_far: Int, window: Window, from: Int) -> List<Size> {
  claim every at in result {
    at >= from
      and @sorted.any(pair => pair.1 == at and window.low <= so_far + pair.0 <= window.high)
  }

  var found = List<Size>()
  start = @sorted.partition_point(pair => so_far + pair.0 < window.low)
  prove every pair in @sorted[start..] { so_far + pair.0 >= window.low }
  for (number, position) in @sorted[start..].first_items(max_looked_at) {
    if so_far + number > window.high or found.size == max_each { break }
    if position >= from { found.push(position) }
  }

  found
}

// `totals[n]` is the sum of the first n amounts.
pub type Guesser {
  pub readonly amounts: List<Int>,
  totals: List<Int>,
  by_amount: Lookup,
  by_total: Lookup,
}
  claim @totals.size == @amounts.size + 1
  claim every n in 0..@totals.size { @totals[n] == @amounts[..n].sum() }
  claim @by_amount.is_for(@amounts) and @by_total.is_for(@totals)

// The amounts have to be in date order.
pub fn Guesser.new(amounts: [Int]) -> Guesser {
  claim result.amounts == amounts

  var totals: List<Int> = [0]
  for at, amount in amounts { totals.push(totals[at] + amount) }
  Guesser { amounts: copy amounts, totals, by_amount: Lookup(amounts), by_total: Lookup(totals) }
}

// Returns combinations whose totals are in the window. One may be listed more than once. Only the
// triples could take long, and `max_steps` limits those.
pub fn Guesser.guess(self, window: Window, max_steps: Int) -> List<List<Size>> {
  claim are_within(result, @amounts, window)

  @singles(window)
    + @pairs(window)
    + @triples(window, max_steps)
    + @runs(window)
    + @oldest_but_one(window)
}

fn Guesser.singles(self, window: Window) -> List<List<Size>> {
  claim are_within(result, @amounts, window)

  @by_amount.completions(0, window, 0).map(at => [at])
}

fn Guesser.pairs(self, window: Window) -> List<List<Size>> {
  claim are_within(result, @amounts, window)

  var found = List<List<Size>>()
  for first, amount in @amounts {
    if found.size >= max_each { break }
    for second in @by_amount.completions(amount, window, first + 1) { found.push([first, second]) }
  }

  found
}

fn Guesser.triples(self, window: Window, max_steps: Int) -> List<List<Size>> {
  claim are_within(result, @amounts, window)

  var found = List<List<Size>>(), steps = 0
  for first in 0..@amounts.size {
    for second in first + 1..@amounts.size {
      if found.size >= max_each or steps >= max_steps { return found }
      steps += 1
      for third in @by_amount.completions(@amounts[first] + @amounts[second], window, second + 1) {
        found.push([first, second, third])
      }
    }
  }

  found
}

// Two or more items in a row.
fn Guesser.runs(self, window: Window) -> List<List<Size>> {
  claim are_within(result, @amounts, window)

  var found = List<List<Size>>()
  for start in 0..@amounts.size {
    if found.size >= max_each { break }
    for end in @by_total.completions(-@totals[start], window, start + 2) {
      proof total_of_span(@amounts, start, end)
      found.push(span(start, end))
    }
  }

  found
}

// The oldest items, apart from one that the customer may be disputing.
fn Guesser.oldest_but_one(self, window: Window) -> List<List<Size>> {
  claim are_within(result, @amounts, window)

  var found = List<List<Size>>()
  for skipped, amount in @amounts {
    invariant are_within(found, @amounts, window)

    if found.size >= max_each { break }
    for end in @by_total.completions(-amount, window, skipped + 2) {
      proof total_of_span(@amounts, 0, skipped)
      proof total_of_span(@amounts, skipped + 1, end)
      prove skipped + 2 <= end <= @amounts.size
      found.push(span(0, skipped) + span(skipped + 1, end))
    }
  }

  found
}

fn span(start: Size, end: Size) -> List<Size> {
  claim result == range_list(start, end)

  List.filled_by(end - start, at => Size(start + at))
}

proof fn total_of_span(amounts: [Int], start: Int, end: Int) {
  require 0 <= start <= end <= amounts.size
  claim range_list(start, end).sum(at => amounts.get(at) else 0)
    == amounts[..end].sum() - amounts[..start].sum()
}
