// What has to fit, down to the smallest screens that are supported.
import io
import ../book { Match }
import ../helpers { entry, saved_earlier }
import ../money
import ../sample
import ../view { Desk }
import ./keys_and_words { down, has_in_order, words_of }

const long_ids: List<Text> = [
  "1",
  "W".repeat(70),
  "W".repeat(900),
  "{"W".repeat(23)} ".repeat(20) + "W",
  "請".repeat(99),
]

test "a screen of any size can be drawn" (columns: u8, rows: u8, key: u8) with view {
  var desk = Desk.new([entry("I0", 0.01)], [entry("R0", 0.01)], near: 0.01)
  desk.session.resize((Int(columns), Int(rows)))
  _ = desk.press(["", "\r", "c", "r", "?", "/"][Int(key) % 6])
}

test "long ids and amounts are shown whole, in place of the date" with view {
  invoices = [entry("INV-2026-000123", 1_234_567.89), entry("INV-2026-000124", 5)]
  var desk = Desk.new(invoices, [entry("R", 7)], near: 0)
  expect desk.press("").contains("INV-2026-000123 1,234,567.89")
}

test "in a short window, a near miss that's picked by hand is still marked" with view {
  var desk = Desk.with_sample((80, 16))
  screen = desk.press(down.repeat(2) + "c " + down + " ")
  expect screen.contains("Difference: -2.50   NEAR MISS, paid 2.50 short")
}

test "from 80 by 13 or 50 by 16, the verdict and the difference are shown in full" with view {
  (columns, rows) = each((80, 13), (65, 16), (50, 16))
  var desk = Desk.with_sample((columns, rows + each(0..12)))
  for _ in sample.receipts() {
    for keys in ["", "  ", "c", "\r"] {
      screen = words_of(desk.press(keys))
      (some(receipt), some(found)) =
        (desk.app.receipt(), desk.app.findings) else panic("nothing was matched")
      difference = receipt.amount - desk.app.ticked_total()
      expect screen.contains(found.proposals.verdict.message())
      expect screen.contains("Difference: {money.show(difference)}")
      if 0 < difference.abs() <= 5 { expect screen.contains("{money.show(difference)} NEAR MISS") }

      // The table still has room for the receipt, which the panel's title names too.
      expect screen.count(receipt.id) == 2
    }

    _ = desk.press("\t" + down)
  }
}

test "a warning leaves room for the verdict and the difference" with view {
  var desk = Desk.with_sample(each((80, 13), (65, 16), (50, 16)))
  io.save("work", "oops")
  for _ in sample.receipts()[1..] {
    for keys in ["\x1b", down, "  ", "c"] {
      screen = words_of(desk.press(keys))
      found = desk.app.findings else panic("nothing was matched")
      expect screen.contains(found.proposals.verdict.message()) and screen.contains("Difference: ")
      if desk.app.receipt_row > 0 {
        expect screen.contains("This may be out of date: the work file is damaged.")
      }
    }
  }
}

test "from 80 by 13 or 50 by 16, the question is whole, however long the ids are" with view {
  size = each((80, 13), (50, 16), (65, 16), (80, 24), (200, 50))
  id = each(long_ids)
  receipt = entry("R{id}", 9_999_999_999_999.99)
  items = [entry("A{id}", receipt.amount - 1), entry("B", 1)]
  (has_receipt, has_item) = each((true, false), (false, true), (false, false))
  var desk = Desk.new(
    if has_item { items[..] } else { items[1..] },
    if has_receipt { [receipt] } else { [] },
    size,
    saved_earlier(Match { receipt, items }),
    near: 0,
  )

  wanted = "Undo this match? "
    + (if has_receipt {
      ""
    } else {
      "receipts. its 9,999,999,999,999.99 no later session or report. "
    })
    + (if has_item { "" } else { "invoices, can't be made again. " })
    + "y undoes it. Any other key keeps it."
  expect has_in_order(desk.press("u"), wanted)
}

test "from 80 by 13 or 50 by 16, the question of a write-off is whole" with view {
  size = each((80, 13), (50, 16), (65, 16), (80, 24), (200, 50))
  items = [entry("A", 9_999_999_999_999.99)]
  var desk = Desk.new(items, [entry("R{each(long_ids)}", -9_999_999_999_999.99)], size)
  expect has_in_order(
    desk.press("c w"),
    "Write off the difference? 19,999,999,999,999.98 short on R To write that off and settle "
      + "what's ticked, say why: f bank fee d discount o other Any other key cancels.",
  )

  // Esc clears the notice, which gives the id in full.
  expect words_of(desk.press("d\x1b")).contains("discount, 19,999,999,999,999.98 short.")
}

test "from 80 by 13 or 50 by 16, the question of a part payment is whole" with view {
  size = each((80, 13), (50, 16), (65, 16), (80, 24), (200, 50))
  items = ["A", "B{each(long_ids)}"].map(id => entry(id, 4_000_000_000_000))
  var desk = Desk.new(items, [entry("R", 7_000_000_000_000)], size)
  expect has_in_order(
    desk.press("c " + down + " p"),
    "Take a part payment? 3,000,000,000,000.00 is paid and 1,000,000,000,000.00 is left on B "
      + "Any other ticked items are settled. ← → choose the invoice: 2 of 2. "
      + "y saves it. Any other key cancels.",
  )
}

test "from 80 by 13 or 50 by 16, a's question is whole, and hides no warning" with view {
  size = each((80, 13), (50, 16), (65, 16), (80, 24), (200, 50))
  rows = List.filled_by(1000, at => entry("E{at}", -9_999_999_999_999.99, customer: "C{at}"))
  var desk = Desk.new(rows, rows, size)
  io.save("work", "oops")
  screen = desk.press("a")
  expect screen.contains("1,000 receipts, totaling")
  expect has_in_order(
    screen,
    "Match the clear-cut receipts? 1,000 receipts, totaling -9,999,999,999,999,990.00. "
      + "Each gets its only exact fit, whatever is ticked. "
      + "y matches and saves. Any other key cancels. This may be out of date",
  )
}
