import ./helpers { entry, part_of }

fn payment(id: Str, amount: Amount, items: [Entry]) -> Match {
  Match { receipt: entry(id, amount), items: copy items }
}

test "a match has to agree to the cent, credit notes included" {
  var book = Book.new()
  items = [entry("A", 100.10), entry("B", 0.20), entry("C", -30)]
  expect book.accept(payment("R", 70.29, items)) fails :unbalanced
  expect book.accept(payment("R", 70.31, items)) fails :unbalanced
  book.accept(payment("R", 70.30, items))
  expect items.all(item => book.is_settled(item))
}

test "nothing is used twice, or for another customer" {
  var book = Book.new()
  (a, b) = (entry("A", 5), entry("B", 5))
  book.accept(payment("R", 5, [a]))
  expect book.accept(payment("S", 10, [b, a])) fails :already_settled("A")
  expect book.accept(payment("R", 5, [b])) fails :receipt_used("R")
  expect book.accept(payment("S", 10, [b, b])) fails :listed_twice("B")
  expect book.accept(payment("S", 5, [entry("C", 5, customer: "Bob")])) fails :other_customer("C")
  expect book.accept(payment("S", 0, [])) fails :nothing_picked
  expect not book.is_settled(b)
}

test "an undo opens that match's items, and no others" {
  var book = Book.new()
  (a, b) = (entry("A", 5), entry("B", 5))
  book.accept(payment("R", 5, [a]))
  book.accept(payment("S", 5, [b]))
  expect book.undo(payment("R", 5, [b])) fails :no_such_match
  book.undo(payment("R", 5, [a]))
  expect not book.is_settled(a) and book.is_settled(b)
  book.accept(payment("T", 5, [a]))
}

fn writing_off(difference: Money, amount: Amount) -> Match {
  Match {
    ..payment("R", amount, [entry("A", 100)]),
    write_off: WriteOff { reason: :other, difference },
  }
}

test "a write-off has to make up just the difference, of whatever size" {
  var book = Book.new()
  (amount, difference): (Amount, Money) = each((97.50, -2.50), (5000.00, 4900.00), (-1.00, -101.00))
  for wrong in [difference + 0.01, difference - 0.01, -difference] {
    expect book.accept(writing_off(wrong, amount)) fails :unbalanced
  }

  expect book.accept(writing_off(0, 100)) fails :empty_write_off
  book.accept(writing_off(difference, amount))
  expect book.is_settled(entry("A", 100))
  book.undo(writing_off(difference, amount))
  expect book == Book.new()
}

test "an invoice can be paid in parts, and each undo gives back just its own, in any order" {
  var book = Book.new()
  a = entry("A", 100)
  parts = [part_of(a, "R", 60), part_of(a, "S", 39.99), part_of(a, "T", 0.01)]
  for part in parts { book.accept(part) }
  expect book.is_settled(a) and book.balance(a) == 0
  expect book.accept(part_of(a, "U", 0.01)) fails :already_settled("A")

  var balance: Money = 0
  for at in each([0, 1, 2], [0, 2, 1], [1, 0, 2], [1, 2, 0], [2, 0, 1], [2, 1, 0]) {
    book.undo(parts[at])
    balance += parts[at].receipt.amount
    expect book.balance(a) == balance and not book.is_settled(a)
  }

  expect book == Book.new()
}

test "a part is more than nothing, less than its invoice, and no more than the balance" {
  var book = Book.new()
  (a, credit) = (entry("A", 100), entry("N", -20))
  expect book.accept(part_of(a, "R", each(-1.00, 0.00, 100.00, 100.01))) fails :bad_part("A")
  expect book.accept(part_of(credit, "R", each(-30.00, -5.00, 5.00))) fails :bad_part("N")
  book.accept(part_of(a, "R", 60))
  expect book.accept(part_of(a, "S", 40.01)) fails :other_balance("A", 40)
  expect book.accept(payment("S", 100, [a])) fails :other_balance("A", 40)
}

test "a credit note or an entry for 0.00 can't be in two matches" {
  var book = Book.new()
  item = entry("N", each(-20.00, 0.00))
  book.accept(payment("R", item.amount, [item]))
  expect book.accept(payment("S", item.amount, [item])) fails :already_settled("N")
}

test "a part-paid invoice that has changed has no balance, and takes no more" {
  var book = Book.new()
  book.accept(part_of(entry("A", 100), "R", 60))
  changed =
    each(entry("A", 40), entry("A", 500), entry("A", 100, day: 1), entry("A", 100, customer: "Bob"))
  expect book.balance(changed) == 0 and book.balance(entry("A", 100, customer: "ANN")) == 40
  expect book.accept(part_of(changed, "S", 10)) fails :changed("A")
}

test "an action is refused unless each balance is the one that was seen" {
  var book = Book.new()
  a = entry("A", 100)
  book.accept(part_of(a, "R", 60))
  seen: Amount = each(39.99, 40.00, 40.01)
  action = each(
    Action.accept(part_of(a, "S", seen)),
    Action.pay_part(part_of(a, "S", 10), PartPayment { item_id: "A", paid: 10, left: seen - 10 }),
  )
  if seen == 40 {
    book.apply(action)
  } else {
    expect book.apply(action) fails :other_balance("A", 40)
  }
}
