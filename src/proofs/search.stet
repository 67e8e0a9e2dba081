// The terms that describe a search partway through. None of this runs.
//
// A branch holds just its latest decision. Those on the larger amounts are in `is_included`, which
// all the pending branches share.
part of search

spec fn ways_of(sorted: [Int], branch: Branch) -> Int {
  claim result >= 0

  if branch.undecided <= sorted.size { ways(sorted[..branch.undecided], branch.rest) } else { 0 }
}

// So taking up the top branch changes no decision that one below it relies on.
spec fn is_depth_first(pending: [Branch], is_included: [Bool]) -> Bool {
  every j in 0..pending.size {
    every i in 0..j { waits_for(pending[i], pending[j], is_included) }
  }
}

// The lower branch leaves out an amount that the upper one includes.
spec fn waits_for(lower: Branch, upper: Branch, is_included: [Bool]) -> Bool {
  if lower.includes_next or lower.undecided >= is_included.size - 1 { return false }
  if lower.undecided == upper.undecided { return upper.includes_next }
  lower.undecided > upper.undecided and is_included.get(lower.undecided) == true
}

// The total of the included amounts, from this one on.
spec fn included_total(sorted: [Int], is_included: [Bool], from: Int) -> Int {
  decreases sorted.size - from

  amount = sorted.get(from) else return 0
  others = included_total(sorted, is_included, from + 1)
  if is_included.get(from) == true { amount + others } else { others }
}

proof fn earlier_ones_are_ignored(sorted: [Int], a: [Bool], b: [Bool], from: Int) {
  require every at in from..sorted.size { a.get(at) == b.get(at) }
  claim included_total(sorted, a, from) == included_total(sorted, b, from)
}

spec fn decided_total(sorted: [Int], branch: Branch, is_included: [Bool]) -> Int {
  next = if branch.includes_next { sorted.get(branch.undecided) else 0 } else { 0 }
  next + included_total(sorted, is_included, branch.undecided + 1)
}

// The combination agrees with all that the branch has decided.
spec fn leads_to(branch: Branch, is_included: [Bool], positions: [Size], found: [Size]) -> Bool {
  every at in branch.undecided..positions.size {
    found.has(positions[at])
      == if at == branch.undecided { branch.includes_next } else { is_included.get(at) == true }
  }
}
