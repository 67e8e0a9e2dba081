import random
import ./helpers { entry, unpaid }
import ./money { Amount }

// Items called I0, I1 and so on, a day apart.
fn items(amounts: [Amount]) -> List<OpenItem> {
  List.filled_by(amounts.size, at => unpaid(entry("I{at}", amounts[at], day: at)))
}

fn proposals_for(amount: Amount, open: [OpenItem], day: Int = 9999) -> Proposals {
  propose(entry("R", amount, day: day), open, 1.00, quick)
}

fn reasons(amount: Amount, amounts: [Amount], day: Int = 9999) -> List<Text> {
  open = items(amounts)
  proposals_for(amount, open, day).list.map(proposal => proposal.reason(open))
}

test "several fits are all listed, the likeliest first" {
  amounts: List<Amount> = [100, 200, 300, 70, 230]
  expect proposals_for(300, items(amounts)).verdict == :several_fit(3)
  expect reasons(300, amounts) == ["a single invoice", "the 2 oldest items", "2 items in a row"]
}

test "each habit has its reason" {
  expect reasons(100, [100, 50, -50])
    == ["all 3 items open on the day, with 1 credit note", "a single invoice"]
  expect reasons(10, [10, 20], day: 0) == ["the only item open on the day"]
  expect reasons(50, [10, 20, 40, 80]) == ["just 2 items"]
  expect reasons(110, [10, 20, 40, 80, 160]) == ["the 4 oldest except I2"]
  expect reasons(210, [10, 20, 40, 80, 160]) == ["3 items with no pattern"]
  expect reasons(-30, [10, -30]) == ["a single credit note"]
}

test "an invoice that didn't exist yet is offered last" {
  expect reasons(30, [10, 500, 20, 30], day: 2)
    == ["just 2 items", "a single invoice, but I3 is dated after the receipt"]
}

test "of equal invoices, the oldest comes first" {
  expect proposals_for(49, items([49, 49, 49])).list.map(proposal => proposal.positions[0])
    == [0, 1, 2]
}

test "a near miss isn't a fit, and it's listed only within the tolerance" {
  found = proposals_for(100, items([98.99, 99.00, 100.01, 101.00, 101.01]))
  expect found.verdict == :nothing_fits
  expect found.list.map(proposal => proposal.difference) == [-0.01, 1.00, -1.00]
  expect proposals_for(0.50, []) == Proposals { verdict: :nothing_fits, list: [] }
}

test "a search with too little effort doesn't say that nothing fits" {
  found = propose(entry("R", 70), items([10, 20, 40, 80]), 0, Effort { steps: 0, max_fits: 9 })
  expect found.verdict is :cut_short(_)
  expect found.verdict.message().starts_with("Search cut short.")
}

test "on a long ledger, the way that the customer really paid comes first" {
  var rng = random.new(7)
  open = items(List.filled_by(300, _ => Money.units(rng.between(5000, 90_000_000))))
  largest = open.find_max_by(item => item.balance) else panic("there are items")
  paid =
    each<List<Size>>([largest], [40, 251], [12, 130, 288], [90, 91, 92, 93, 94], [0, 1, 2, 4, 5, 6])
  found = proposals_for(paid.sum(at => open[at].balance), open)
  expect found.verdict is :cut_short(_)
  expect found.list[0].positions == paid and found.list[0].is_exact()
}

test "on a long ledger, an invoice that was paid a little short is the first near miss" {
  var rng = random.new(7)
  open = items(List.filled_by(300, _ => Money.units(rng.between(5000, 90_000_000))))
  found = proposals_for(open[150].balance - 0.75, open)
  expect found.list.first_where(proposal => not proposal.is_exact())?.positions == [150]
}

test "a deep search doesn't keep a thousand copies of a long ledger" {
  set_time_limit(120s)
  open = items(List.filled_by(20_000, at => Money.units(1000 + at)))
  paid = open.sum(item => item.balance) - open[9000].balance
  found = propose(entry("R", paid, day: 20_000), open, 0, deep)
  expect found.verdict is :cut_short(_)
  expect found.list[0].reason(open) == "the 20000 oldest except I9000"
  expect found.list.sum(proposal => proposal.positions.size) < 10_000_000
}

type Small = Int where -6 <= it <= 12 and it != 0
type Few = List<Small> where it.size <= 8

test "the verdict and the list agree with brute force" (few: Few, total: Small, steps: u8) {
  open = items(few.map(units => Money.units(units)))
  var totals: List<Int> = [0]
  for units in few { totals = totals + totals.map(sum => sum + units) }
  fits = totals.count(sum => sum == total)

  effort = Effort { steps: Size(steps) * 4, max_fits: 100 }
  found = propose(entry("R", Money.units(total)), open, 0.02, effort)
  listed = found.list.count(proposal => proposal.is_exact())
  match found.verdict {
    :nothing_fits => expect fits == 0 and listed == 0
    :one_fits => expect fits == 1 and listed == 1
    :several_fit(count) => expect fits == count and listed == count
    :cut_short(count) => expect fits >= count and listed == count
  }

  expect found.list[..listed].all(proposal => proposal.is_exact())
  expect Set.of(found.list.map(proposal => proposal.positions)).size == found.list.size
  for proposal in found.list {
    expect proposal.positions.sum(at => few[at]) + proposal.difference.units == total
    expect proposal.difference.abs() <= 0.02
    expect Set.of(proposal.positions).size == proposal.positions.size
  }
}
