import ./helpers { entry }
import ./money { Amount }

fn payment(id: Str, amount: Amount, items: [Entry]) -> Match {
  Match { receipt: entry(id, amount), items: copy items }
}

test "a match has to agree to the cent, credit notes included" {
  var book = Book.new()
  items = [entry("A", 100.10), entry("B", 0.20), entry("C", -30)]
  expect book.accept(payment("R", 70.29, items)) fails :unbalanced
  expect book.accept(payment("R", 70.31, items)) fails :unbalanced
  book.accept(payment("R", 70.30, items))
  expect items.all(item => book.is_settled(item))
}

test "nothing is used twice, or for another customer" {
  var book = Book.new()
  (a, b) = (entry("A", 5), entry("B", 5))
  book.accept(payment("R", 5, [a]))
  expect book.accept(payment("S", 10, [b, a])) fails :already_settled("A")
  expect book.accept(payment("R", 5, [b])) fails :receipt_used("R")
  expect book.accept(payment("S", 10, [b, b])) fails :listed_twice("B")
  expect book.accept(payment("S", 5, [entry("C", 5, customer: "Bob")])) fails :other_customer("C")
  expect book.accept(payment("S", 0, [])) fails :nothing_picked
  expect not book.is_settled(b)
}

test "an undo opens that match's items, and no others" {
  var book = Book.new()
  (a, b) = (entry("A", 5), entry("B", 5))
  book.accept(payment("R", 5, [a]))
  book.accept(payment("S", 5, [b]))
  expect book.undo(payment("R", 5, [b])) fails :no_such_match
  book.undo(payment("R", 5, [a]))
  expect not book.is_settled(a) and book.is_settled(b)
  book.accept(payment("T", 5, [a]))
}

fn writing_off(difference: Money, amount: Amount) -> Match {
  Match {
    ..payment("R", amount, [entry("A", 100)]),
    write_off: WriteOff { reason: :other, difference },
  }
}

test "a write-off has to make up just the difference, of whatever size" {
  var book = Book.new()
  (amount, difference): (Amount, Money) = each((97.50, -2.50), (5000.00, 4900.00), (-1.00, -101.00))
  for wrong in [difference + 0.01, difference - 0.01, -difference] {
    expect book.accept(writing_off(wrong, amount)) fails :unbalanced
  }

  expect book.accept(writing_off(0, 100)) fails :empty_write_off
  book.accept(writing_off(difference, amount))
  expect book.is_settled(entry("A", 100))
  book.undo(writing_off(difference, amount))
  expect book == Book.new()
}
