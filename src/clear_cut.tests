import random
import ./book { Action, PartPayment }
import ./helpers { entry, part_of, unpaid }

fn ids_in(batch: Batch) -> List<Text> {
  batch.matches.map(it => "{it.receipt.id}: {it.items.map(item => item.id).join(" ")}")
}

test "a receipt is counted if just one combination fits it exactly" {
  invoices = [entry("A", 10), entry("B", 10), entry("C", 7), entry("N", -4), entry("Z", 0)]
  receipts = [
    entry("ONE", 23),
    entry("TWO", 10),
    entry("NEAR", 7.01),
    entry("NIL", 0),
    entry("REFUND", -4),
    entry("BOBS", 7, customer: "Bob"),
  ]
  batch = Batch.new(Ledger.new(invoices, receipts, Book.new()), Book.new())
  expect ids_in(batch) == ["ONE: A B C N", "REFUND: N"] and batch.total == 19
}

test "a part-paid invoice counts at its balance, unless it has changed" {
  var book = Book.new()
  book.accept(part_of(entry("A", 100), "R", 60))
  receipts = [entry("R", 60), entry("S", 40), entry("T", 100)]
  expect Batch.new(Ledger.new([entry("A", 100)], receipts, book), book).matches
    == [part_of(entry("A", 100), "S", 40)]
  expect Batch.new(Ledger.new([entry("A", 40)], receipts, book), book).matches.is_empty()
}

// With about 38 items, some searches end, and some find one fit and are then cut short.
test "at the limit of the search, it counts just the receipts that landing on calls clear-cut" {
  var rng = random.new(1)
  invoices = List.filled_by(38, at => entry("I{at}", Money.units(rng.between(1, 1 << 44))))
  receipts = List.filled_by(12, at => {
    entry("R{at}", invoices[..3 * at + 3].sum(item => item.amount))
  })

  open = invoices.map(item => unpaid(item))
  verdicts = receipts.map(receipt => proposals.propose(receipt, open, 0, quick).verdict)
  expect verdicts.has(:one_fits) and verdicts.has(:cut_short(1))

  ledger = Ledger.new(invoices, receipts, Book.new())
  counted = Batch.new(ledger, Book.new()).matches.map(matched => matched.receipt)
  expect receipts.map(receipt => counted.has(receipt)) == verdicts.map(it => it is :one_fits)

  cut_short = receipts[verdicts.find(:cut_short(1)) else panic("there is one")]
  deeper = Batch.new(ledger, Book.new(), cut_short.id).matches.map(matched => matched.receipt)
  expect deeper.has(cut_short) and deeper.size == counted.size + 1
}

test "whichever stage decides, a receipt is counted just if landing on it says so" (seed: u64) {
  var rng = random.new(seed)
  (count, most) = (rng.between(12, 30), 1 << rng.between(8, 36))
  invoices = List.filled_by(count, at => entry("I{at}", Money.units(rng.between(-most / 8, most))))
  receipts = List.filled_by(4, at => {
    entry("R{at}", invoices.filter(_ => rng.below(8) <= at).sum(item => item.amount))
  })

  ledger = Ledger.new(invoices, receipts, Book.new())
  open = open_items.of_customer("Ann", ledger, Book.new())
  expect Batch.new(ledger, Book.new()).matches == receipts.filter_map(receipt => {
    if receipt.amount == 0 { return none }
    found = proposals.propose(receipt, open, 0, quick)
    if found.verdict is not :one_fits { return none }
    Match { receipt, items: found.list[0].positions.map(at => open[at].entry) }
  })
}

test "of receipts that need the same item the first gets it, and the others stay as they were" {
  receipts = [entry("R", 3), entry("S", 6), entry("T", 4)]
  ledger = Ledger.new([entry("A", 1), entry("B", 2), entry("C", 4)], receipts, Book.new())
  var book = Book.new()
  batch = Batch.new(ledger, book)
  expect ids_in(batch) == ["R: A B", "S: B C", "T: C"]
  expect batch.accept(ledger, edit book) == ["S"] and book.matches.keys() == ["R", "T"]
}

test "a counted receipt is matched only if it still has just the fit that was counted" {
  (a, b, c) = (entry("A", 5), entry("B", 5), entry("C", 9))
  receipt = entry("R", 5)
  ledger = Ledger.new([a, b, c], [receipt], Book.new())
  (pays_a, pays_b) = (Match { receipt: a, items: [a] }, Match { receipt: b, items: [b] })
  var book = Book.new()
  book.accept(pays_b)
  batch = Batch.new(ledger, book)
  expect ids_in(batch) == ["R: A"]

  (actions, is_matched): (List<Action>, Bool) = each(
    ([Action.accept(Match { receipt: c, items: [c] })], true),
    ([Action.accept(Match { receipt, items: [a] })], false),
    ([Action.accept(pays_a)], false),
    ([Action.undo(pays_b)], false),
    ([Action.undo(pays_b), Action.accept(pays_a)], false),
    ([Action.pay_part(part_of(c, "S", 4), PartPayment { item_id: "C", paid: 4, left: 5 })], false),
  )
  for action in actions { book.apply(action) }
  before = copy book
  expect batch.accept(ledger, edit book).is_empty() == is_matched
  expect if is_matched { book.matches["R"].items == [a] } else { book == before }
}
