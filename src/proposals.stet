// Proposes combinations of a customer's open items for one receipt, the likeliest first.
//
// An item is an invoice or a credit note. The open items are always in date order, and a
// combination is a list of positions among them, in ascending order.
import ./entries { Entry }
import ./guesses { Guesser }
import ./money { Money }
import ./search { Found, Search, Window }
import ./ways { ways }

// How hard to look. It's counted in steps and not in time, so the same files always give the same
// answers.
pub data Effort { steps: Size, max_fits: Size }

pub const quick = Effort { steps: 1 << 18, max_fits: 100 }
pub const deep = Effort { steps: 1 << 23, max_fits: 1000 }

const max_near_misses = 5

// What's known about the combinations that fit exactly.
pub type Verdict = nothing_fits | one_fits | several_fit(Size) | cut_short(found: Size)

// The ways in which customers pay, from the likeliest to the least likely.
pub type Habit = whole_balance | single | oldest | run | pair | oldest_but_one | scattered

// `difference` is the receipt less the items, so it's zero unless this is a near miss. `has_later`
// says that an item is dated after the receipt.
pub data Proposal { positions: List<Size>, difference: Money, habit: Habit, has_later: Bool }

// The exact fits come before the near misses.
pub data Proposals { verdict: Verdict, list: List<Proposal> }

spec fn is_true(verdict: Verdict, fits: Int) -> Bool {
  match verdict {
    :nothing_fits => fits == 0
    :one_fits => fits == 1
    :several_fit(count) => fits == count and count >= 2
    :cut_short(_) => true
  }
}

// A near miss is off by no more than `tolerance`.
pub fn propose(receipt: Entry, open: [Entry], tolerance: Money, effort: Effort) -> Proposals {
  require receipt.amount != 0 and tolerance >= 0
  claim is_true(result.verdict, ways(open.map(item => item.amount.units), receipt.amount.units))

  search = Search.new(open.map(item => item.amount.units), effort.steps)
  guesser = Guesser.new(search.amounts)
  cents = receipt.amount.units
  exact = look(search, guesser, Window { low: cents, high: cents }, effort)
  fits = ranked(receipt, open, exact.combinations)
  verdict: Verdict = if not exact.is_complete {
    :cut_short(fits.size)
  } else {
    match exact.combinations.size {
      0 => :nothing_fits
      1 => :one_fits
      else => :several_fit(exact.combinations.size)
    }
  }

  near_misses = ranked(receipt, open, near(search, guesser, cents, tolerance.units, effort))
  Proposals { verdict, list: fits + near_misses.first_items(max_near_misses) }
}

// If the search is cut short, this adds the likely combinations that it didn't get to.
fn look(search: Search, guesser: Guesser, window: Window, effort: Effort) -> Found {
  var found = search.find(window, effort.steps, effort.max_fits)
  if not found.is_complete {
    found.combinations.append(guesser.guess(window, effort.steps / 4))
    found.combinations.sort()
    found.combinations.dedup()
  }

  found
}

// Nothing is promised about near misses, so they get a small share of the effort.
fn near(
  search: Search,
  guesser: Guesser,
  cents: Int,
  tolerance: Int,
  effort: Effort,
) -> List<List<Size>> {
  if tolerance == 0 { return [] }

  share = Effort { ..effort, steps: effort.steps / 8 }
  below = look(search, guesser, Window { low: cents - tolerance, high: cents - 1 }, share)
  above = look(search, guesser, Window { low: cents + 1, high: cents + tolerance }, share)
  (below.combinations + above.combinations).filter(positions => not positions.is_empty())
}

fn ranked(receipt: Entry, open: [Entry], combinations: [List<Size>]) -> List<Proposal> {
  due = open.partition_point(item => item.date <= receipt.date)
  proposals = combinations.map(positions => Proposal {
    positions,
    difference: receipt.amount - positions.sum(at => open[at].amount),
    habit: habit_of(positions, due),
    has_later: positions[positions.size - 1] >= due,
  })

  proposals.sorted_by(
    proposal => (
      proposal.has_later,
      Int(proposal.habit),
      proposal.positions.size,
      proposal.difference.units.abs(),
      proposal.positions[..],
    )
  )
}

// The first `due` open items are dated on or before the receipt.
fn habit_of(positions: [Size], due: Int) -> Habit {
  (first, end) = (positions[0], positions[positions.size - 1] + 1)
  gaps = end - first - positions.size
  if first == 0 and gaps == 0 and end == due { return :whole_balance }
  if positions.size == 1 { return :single }
  if gaps == 0 {
    return if first == 0 { :oldest } else { :run }
  }

  if positions.size == 2 { return :pair }
  if first == 0 and gaps == 1 { :oldest_but_one } else { :scattered }
}

pub fn Proposal.is_exact(self) -> Bool { @difference == 0 }

// Says why a customer might have paid these items together.
pub fn Proposal.reason(self, open: [Entry]) -> Text {
  count = @positions.size
  (first, last) = (@positions[0], @positions[count - 1])
  var reason: Text = match @habit {
    :whole_balance if count == 1 => "the only item open on the day"
    :whole_balance => "all {count} items open on the day"
    :single => if open[first].amount < 0 { "a single credit note" } else { "a single invoice" }
    :oldest => "the {count} oldest items"
    :run => "{count} items in a row"
    :pair => "just 2 items"
    :oldest_but_one => {
      skipped = List.filled_by(count, at => at).find_where(at => @positions[at] != at)
        else panic("there's a gap")
      "the {count + 1} oldest except {open[skipped].id}"
    }
    :scattered => "{count} items with no pattern"
  }

  credits = @positions.count(at => open[at].amount < 0)
  if count > 1 and credits > 0 {
    reason.add(", with {credits.with_noun("credit note", "credit notes")}")
  }

  if @has_later {
    reason.add(", but {open[last].id} is dated after the receipt")
  }

  reason
}

pub fn Verdict.message(self) -> Text {
  match self {
    :nothing_fits => "Nothing fits exactly. Every combination was checked."
    :one_fits => "Only one combination fits exactly."
    :several_fit(count) => "{count} combinations fit exactly. The choice is yours."
    :cut_short(0) => "Search cut short. No fit was found, but there may be one."
    :cut_short(1) => "Search cut short. One fit was found, but there may be others."
    :cut_short(count) => "Search cut short. At least {count} fit, so the choice is yours."
  }
}
