// Proposes combinations of a customer's open items for one receipt, the likeliest first.
//
// An item is an invoice or a credit note. The open items are always in date order, and a
// combination is a list of positions among them, in ascending order.
import ./entries { Entry }
import ./guesses { Guesser }
import ./money { Money }
import ./open_items { OpenItem }
import ./search { Found, Search, Window, are_within }
import ./ways { fits_are_counted, is_combination, is_fit, no_fit_is_missing, total_of, ways }

// How hard to look. It's counted in steps and not in time, so the same files always give the same
// answers.
pub data Effort { steps: Size, max_fits: Size }

pub const quick = Effort { steps: 1 << 18, max_fits: 100 }
pub const deep = Effort { steps: 1 << 23, max_fits: 1000 }

const max_near_misses = 5

// What's known about the combinations that fit exactly.
pub type Verdict = nothing_fits | one_fits | several_fit(Size) | cut_short(found: Size)

// The ways in which customers pay, from the likeliest to the least likely.
pub type Habit = whole_balance | single | oldest | run | pair | oldest_but_one | scattered

// `difference` is the receipt less the items, so it's zero unless this is a near miss. `has_later`
// says that an item is dated after the receipt.
pub data Proposal { positions: List<Size>, difference: Money, habit: Habit, has_later: Bool }

// The exact fits come before the near misses.
pub data Proposals { verdict: Verdict, list: List<Proposal> }

pub spec fn is_true(verdict: Verdict, fits: Int) -> Bool {
  match verdict {
    :nothing_fits => fits == 0
    :one_fits => fits == 1
    :several_fit(count) => fits == count and count >= 2
    :cut_short(count) => fits >= count
  }
}

spec fn count_in(verdict: Verdict) -> Int {
  match verdict {
    :nothing_fits => 0
    :one_fits => 1
    :several_fit(count) | :cut_short(count) => count
  }
}

pub spec fn cents_of(open: [OpenItem]) -> [Int] { open.map(item => item.balance.units) }

// It has at least one item and none twice, and it's off by just what it says.
spec fn Proposal.is_true_of(self, receipt: Entry, open: [OpenItem]) -> Bool {
  @positions.size > 0
    and is_combination(@positions, open.size)
    and @difference.units == receipt.amount.units - total_of(cents_of(open), @positions)
}

// The verdict, and each proposal's items and difference, are true of these open items.
pub spec fn Proposals.are_true_of(self, receipt: Entry, open: [OpenItem]) -> Bool {
  count = count_in(@verdict)
  is_true(@verdict, ways(cents_of(open), receipt.amount.units))
    and @list.all(proposal => proposal.is_true_of(receipt, open))
    // The fits that the verdict counts come first, each once, and the rest are near misses.
    and count <= @list.size
    and @list[..count].all_distinct(proposal => proposal.positions)
    and every at, proposal in @list { (proposal.difference == 0) == (at < count) }
}

// A near miss is off by no more than `tolerance`.
pub fn propose(receipt: Entry, open: [OpenItem], tolerance: Money, effort: Effort) -> Proposals {
  require receipt.amount != 0 and tolerance >= 0
  claim result.are_true_of(receipt, open)
  claim result.list.all(proposal => -tolerance <= proposal.difference <= tolerance)

  // Unless the search says that it was cut short, no fit is kept from the bookkeeper.
  claim if result.verdict is not :cut_short(_) {
    every fit: List<Size> {
      if is_fit(cents_of(open), fit, receipt.amount.units) {
        result.list.any(proposal => proposal.positions == fit)
      }
    }
  }

  search = Search.new(open.map(item => item.balance.units), effort.steps)
  guesser = Guesser.new(search.amounts)
  cents = receipt.amount.units
  exact = look(search, guesser, Window { low: cents, high: cents }, effort)
  proof fits_are_counted(search.amounts, exact.combinations, cents)
  prove if exact.is_complete {
    every fit: List<Size> {
      if is_fit(search.amounts, fit, cents) { exact.combinations.has(fit) }
    }
  } by {
    no_fit_is_missing(search.amounts, exact.combinations, cents)
  }

  fits = ranked(receipt, open, exact.combinations)
  prove fits.all(proposal => proposal.difference == 0 and proposal.is_true_of(receipt, open))
  verdict: Verdict = if not exact.is_complete {
    :cut_short(fits.size)
  } else {
    match exact.combinations.size {
      0 => :nothing_fits
      1 => :one_fits
      else => :several_fit(exact.combinations.size)
    }
  }

  near_misses = ranked(receipt, open, near(search, guesser, cents, tolerance.units, effort))
  prove near_misses.all(proposal => proposal.difference != 0 and proposal.is_true_of(receipt, open))
  prove near_misses.all(proposal => -tolerance <= proposal.difference <= tolerance)
  Proposals { verdict, list: fits + near_misses.first_items(max_near_misses) }
}

// If the search is cut short, this adds the likely combinations that it didn't get to.
fn look(search: Search, guesser: Guesser, window: Window, effort: Effort) -> Found {
  proved require guesser.amounts == search.amounts
  claim are_within(result.combinations, search.amounts, window)
  claim result.combinations.all_distinct(positions => positions)
  claim if result.is_complete and window.low == window.high {
    result.combinations.size == ways(search.amounts, window.low)
  }

  var found = search.find(window, effort.steps, effort.max_fits)
  if not found.is_complete {
    for guess in guesser.guess(window, effort.steps / 4) { found.combinations.push_unique(guess) }
  }

  found
}

// Nothing is promised about near misses, so they get a small share of the effort.
fn near(
  search: Search,
  guesser: Guesser,
  cents: Int,
  tolerance: Int,
  effort: Effort,
) -> List<List<Size>> {
  proved require guesser.amounts == search.amounts
  claim every positions in result {
    positions.size > 0
      and is_combination(positions, search.amounts.size)
      and 0 < (total_of(search.amounts, positions) - cents).abs() <= tolerance
  }

  if tolerance == 0 { return [] }

  share = Effort { ..effort, steps: effort.steps / 8 }
  below = look(search, guesser, Window { low: cents - tolerance, high: cents - 1 }, share)
  above = look(search, guesser, Window { low: cents + 1, high: cents + tolerance }, share)
  (below.combinations + above.combinations).filter(positions => not positions.is_empty())
}

fn ranked(receipt: Entry, open: [OpenItem], combinations: [List<Size>]) -> List<Proposal> {
  proved require every positions in combinations {
    positions.size > 0 and is_combination(positions, open.size)
  }

  claim is_permutation(result.map(proposal => proposal.positions), combinations)
  claim result.all(proposal => proposal.is_true_of(receipt, open))

  due = open.partition_point(item => item.entry.date <= receipt.date)
  proposals = combinations.map(positions => Proposal {
    positions,
    difference: receipt.amount - positions.sum(at => open[at].balance),
    habit: habit_of(positions, due),
    has_later: positions[positions.size - 1] >= due,
  })

  proposals.sorted_by(
    proposal => (
      proposal.has_later,
      Int(proposal.habit),
      proposal.positions.size,
      proposal.difference.units.abs(),
      proposal.positions[..],
    )
  )
}

// The first `due` open items are dated on or before the receipt.
fn habit_of(positions: [Size], due: Int) -> Habit {
  (first, end) = (positions[0], positions[positions.size - 1] + 1)
  gaps = end - first - positions.size
  if first == 0 and gaps == 0 and end == due { return :whole_balance }
  if positions.size == 1 { return :single }
  if gaps == 0 {
    return if first == 0 { :oldest } else { :run }
  }

  if positions.size == 2 { return :pair }
  if first == 0 and gaps == 1 { :oldest_but_one } else { :scattered }
}

pub fn Proposal.is_exact(self) -> Bool { @difference == 0 }

// Says why a customer might have paid these items together.
pub fn Proposal.reason(self, open: [OpenItem]) -> Text {
  count = @positions.size
  (first, last) = (@positions[0], @positions[count - 1])
  var reason: Text = match @habit {
    :whole_balance if count == 1 => "the only item open on the day"
    :whole_balance => "all {count} items open on the day"
    :single => if open[first].balance < 0 { "a single credit note" } else { "a single invoice" }
    :oldest => "the {count} oldest items"
    :run => "{count} items in a row"
    :pair => "just 2 items"
    :oldest_but_one => {
      skipped = List.filled_by(count, at => at).find_where(at => @positions[at] != at)
        else panic("there's a gap")
      "the {count + 1} oldest except {open[skipped].entry.id}"
    }
    :scattered => "{count} items with no pattern"
  }

  credits = @positions.count(at => open[at].balance < 0)
  if count > 1 and credits > 0 {
    reason.add(", with {credits.with_noun("credit note", "credit notes")}")
  }

  if @has_later {
    reason.add(", but {open[last].entry.id} is dated after the receipt")
  }

  reason
}

pub fn Verdict.message(self) -> Text {
  match self {
    :nothing_fits => "Nothing fits exactly. Every combination was checked."
    :one_fits => "Only one combination fits exactly."
    :several_fit(count) => "{count} combinations fit exactly. The choice is yours."
    :cut_short(0) => "Search cut short. No fit was found, but there may be one."
    :cut_short(1) => "Search cut short. One fit was found, but there may be others."
    :cut_short(count) => "Search cut short. At least {count} fit, so the choice is yours."
  }
}
