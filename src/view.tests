import ./book { Book }
import ./entries { Entry }
import ./helpers { book_with, entry, part_of, saved_earlier }
import ./ledger { Ledger }
import ./money { Money }
import ./sample
import ./tests/keys_and_words { ctrl_c, down, has_in_order, left, right, up, words_of }

with view

test "a receipt is shown beside its customer's invoices" {
  var desk = Desk.with_sample()
  first = desk.press("")
  expect first.contains("2,419.25") and first.contains("Invoices: Alder & Finch")
  expect first.contains("-120.00") and not first.contains("450.00")
  expect desk.press(down).contains("450.00")
}

test "v lists just the ticked invoices, and then every customer's" {
  var desk = Desk.with_sample()
  expect desk.press(down + "v").contains("Ticked for R-02") and desk.app.listed.value.size == 1
  expect desk.press("v").contains("All invoices") and desk.app.listed.value.size == 73
}

test "landing on a receipt ticks the likeliest combination, and says why" {
  var desk = Desk.with_sample()
  screen = desk.press("")
  expect screen.contains("Only one combination fits exactly.")
  expect screen.contains("exact  all 4 items open on the day, with 1 credit note")
  expect screen.contains("4 ticked: 2,419.25   Difference: 0.00") and screen.count("●") == 4
}

test "when several fit it says so, and the arrows cycle through them" {
  var desk = Desk.with_sample()
  expect desk.press(down).contains("3 combinations fit exactly. The choice is yours.")
  expect desk.press(right).contains("2 ticked: 750.00") and desk.app.proposal_row == 1
  expect desk.press(right + right).contains("1 ticked: 750.00")
  expect desk.press(left).contains("2 ticked") and desk.app.proposal_row == 2
}

test "a near miss is marked in the list and beside the difference" {
  var desk = Desk.with_sample()
  screen = desk.press(down.repeat(2))
  expect screen.contains("Nothing fits exactly.") and screen.contains("Difference: -2.50")
  expect screen.count("NEAR MISS, paid 2.50 short") == 2
}

test "a search that's cut short says so, until a deeper one gets to the end" {
  var desk = Desk.with_sample()
  screen = desk.press(down.repeat(9))
  expect screen.contains("Search cut short. No fit was found, but there may be one.")
  expect screen.contains("d goes deeper") and not screen.contains("Nothing fits")
  expect desk.press("d").contains("Nothing fits exactly. Every combination was checked.")
}

test "browsing matches nothing, and Enter accepts the proposal that's showing" {
  var desk = Desk.with_sample()
  _ = desk.press(down.repeat(4) + up.repeat(3) + right)
  expect desk.settled().is_empty()
  expect desk.press("\r").contains("INV-1016 450.00 · INV-1028 300.00")
  expect desk.settled() == ["INV-1016", "INV-1028"]
}

test "a near miss can't be accepted" {
  var desk = Desk.with_sample()
  expect desk.press(down.repeat(2) + "\r").contains("the amounts have to agree to the cent")
  expect desk.settled().is_empty()
}

test "Enter names w and p when it refuses a difference, and leaves room for that difference" {
  var desk = Desk.with_sample(each((80, 13), (65, 16), (50, 16)))
  screen = words_of(desk.press(down.repeat(2) + "\r"))
  expect screen.contains("have to agree to the cent. w writes off, p part pays.")
  expect screen.contains("Nothing fits exactly.") and screen.contains("-2.50 NEAR MISS")
  expect words_of(desk.press("c\r")).ends_with("Not done: no invoices are picked.")
}

test "a combination that's too long to name in full says that there's more" {
  invoices = List.filled_by(32, at => entry("I{at}", 5))
  var desk = Desk.new(invoices, [entry("R", 160)], (400, 24), near: 0)
  expect desk.press("").contains("I28 I29 …")
  expect desk.press("\r").contains("I29 5.00 and 2 more") and desk.settled().size == 32
}

test "n skips the receipts that are matched" {
  var desk = Desk.with_sample()
  expect desk.press(down + "\r" + up + "n").contains("R-03: 1,250.60")
}

test "the difference follows the invoices that are picked by hand" {
  var desk = Desk.with_sample()
  expect desk.press(down + "c").contains("0 ticked: 0.00   Difference: 750.00")
  expect desk.press(up + up + " ").contains("Difference: 150.00   paid 150.00 over")
  expect desk.press(down + " ").contains("Difference: 67.60")
  expect desk.press("\r").contains("the amounts have to agree to the cent")
  expect desk.press(" " + up + up + " ").contains("Difference: 0.00   exact")
  expect desk.press("\r").contains("Matched R-02")
  expect desk.settled() == ["INV-1040", "INV-1052"] and desk.session.focused_name() == "receipts"
}

test "picking starts from the proposal, and Esc goes back to it" {
  var desk = Desk.with_sample()
  expect desk.press("  ").contains("3 ticked: 1,179.25   Difference: 1,240.00")
  expect desk.press("\x1b").contains("4 ticked") and desk.session.focused_name() == "receipts"
}

test "a settled invoice can't be ticked, and nor can another customer's" {
  var desk = Desk.with_sample()
  expect desk.press(down.repeat(5) + "\r\t ").contains("Not ticked: R-06 is already matched.")
  expect desk.press("\t" + down + "  ").contains("is already settled by R-06.")
  expect desk.press("vv ").contains("Not ticked: INV-1001 belongs to another customer.")
  expect desk.app.ticked.value.is_empty()
}

test "r shows the report, where Enter accepts nothing" {
  var desk = Desk.with_sample()
  expect desk.press("\rnr").contains("Unmatched receipts: 11, totaling")
  expect desk.press("\rr").contains("3 combinations fit") and desk.app.book.matches.size == 1
}

test "/ finds a row in the table that has the focus, and then the next one" {
  var desk = Desk.with_sample()
  expect desk.press("/glenROCK\r").contains("R-06: 1,872.00")
  expect desk.press("/\r").contains("R-07: 1,872.00")
  expect desk.press("c/936.00\r ").contains("1 ticked: 936.00")
  expect desk.press("/quux\r").contains(`None of the listed invoices has "quux".`)
}

test "? lists the keys" {
  var desk = Desk.with_sample()
  expect desk.press("?").contains("Undo the selected receipt's match.")
  expect desk.press("").contains("Write off the difference")
  expect desk.press("").contains("a        Match every clear-cut receipt to its only exact fit.")
  expect desk.press("").contains("Take a part payment") and desk.press("").contains("kept in work")
  expect not desk.press("?").contains("Undo the selected")
}

// Few customers and small amounts, so that receipts compete for the same invoices.
data Row { is_ann: Bool, cents: Cents }
type Cents = Int where -2 <= it <= 4
type Rows = List<Row> where it.size <= 6
type Keys = List<u8> where it.size <= 60

fn numbered(prefix: Str, rows: [Row]) -> List<Entry> {
  List.filled_by(rows.size, at => {
    entry(
      "{prefix}{at}",
      Money.units(rows[at].cents),
      at,
      if rows[at].is_ann { "Ann" } else { "Bob" },
    )
  })
}

const all_keys = [
  up,
  down,
  down,
  left,
  right,
  "\r",
  "\r",
  "\r",
  " ",
  " ",
  "\t",
  "\x1b",
  "u",
  "c",
  "n",
  "v",
  "r",
  "/",
]

test "whatever is pressed, nothing is settled twice or off by a cent, and the file agrees" (
  invoices: Rows,
  receipts: Rows,
  presses: Keys,
) {
  var desk = Desk.new(numbered("I", invoices), numbered("R", receipts), near: 0.01)
  for press in presses {
    key = all_keys[Int(press) % all_keys.size]
    before = desk.app.book.matches.size
    screen = desk.press(key)
    expect desk.app.book.matches.size - before == 0
      or key == if desk.app.book.matches.size > before { "\r" } else { "u" }

    var settled = Set<Text>()
    for _, matched in desk.app.book.matches {
      expect matched.items.sum(item => item.amount) == matched.receipt.amount
      for item in matched.items {
        expect settled.add(item.id) and item.customer == matched.receipt.customer
      }
    }

    expect (helpers.load("work") else Book.new()) == desk.app.book.value

    // The report speaks of every receipt, and the panel of just the selected one.
    is_panel_shown = desk.app.dialog is not some(:report(_))
    if is_panel_shown and screen.contains("Nothing fits") and desk.app.receipt() is some(receipt) {
      var totals: List<Money> = [0]
      for item in desk.app.ledger.invoices {
        if item.customer == receipt.customer and not settled.has(item.id) {
          totals = totals + totals.map(total => total + item.amount)
        }
      }

      expect not totals.has(receipt.amount)
    }
  }
}

test "a receipt for 0.00 gets no verdict, on the screen or in the report" {
  receipts = [entry("R0", 0), entry("R1", 0.02, day: 1)]
  var desk = Desk.new([entry("I0", 0.01)], receipts, near: 0.01)
  panel = desk.press("")
  expect panel.contains("needs no match") and not panel.contains("Nothing fits")
  report = desk.press("r")
  expect report.count("Nothing fits") == 1 and report.contains("R1") and not report.contains("R0")
}

test "a screen of any size can be drawn" (columns: u8, rows: u8, key: u8) {
  var desk = Desk.new([entry("I0", 0.01)], [entry("R0", 0.01)], near: 0.01)
  desk.session.resize((Int(columns), Int(rows)))
  _ = desk.press(["", "\r", "c", "r", "?", "/"][Int(key) % 6])
}

test "long ids and amounts are shown whole, in place of the date" {
  invoices = [entry("INV-2026-000123", 1_234_567.89), entry("INV-2026-000124", 5)]
  var desk = Desk.new(invoices, [entry("R", 7)], near: 0)
  expect desk.press("").contains("INV-2026-000123 1,234,567.89")
}

test "in a short window, a near miss that's picked by hand is still marked" {
  var desk = Desk.with_sample((80, 16))
  screen = desk.press(down.repeat(2) + "c " + down + " ")
  expect screen.contains("Difference: -2.50   NEAR MISS, paid 2.50 short")
}

test "from 80 by 13 or 50 by 16, the verdict and the difference are shown in full" {
  (columns, rows) = each((80, 13), (65, 16), (50, 16))
  var desk = Desk.with_sample((columns, rows + each(0..12)))
  for _ in sample.receipts() {
    for keys in ["", "  ", "c", "\r"] {
      screen = words_of(desk.press(keys))
      (some(receipt), some(found)) =
        (desk.app.receipt(), desk.app.findings) else panic("nothing was matched")
      difference = receipt.amount - desk.app.ticked_total()
      expect screen.contains(found.proposals.verdict.message())
      expect screen.contains("Difference: {money.show(difference)}")
      if 0 < difference.abs() <= 5 { expect screen.contains("{money.show(difference)} NEAR MISS") }

      // The table still has room for the receipt, which the panel's title names too.
      expect screen.count(receipt.id) == 2
    }

    _ = desk.press("\t" + down)
  }
}

test "from 80 by 13 or 50 by 16, the question is whole, however long the ids are" {
  size = each((80, 13), (50, 16), (65, 16), (80, 24), (200, 50))
  id = each(long_ids)
  receipt = entry("R{id}", 9_999_999_999_999.99)
  items = [entry("A{id}", receipt.amount - 1), entry("B", 1)]
  (has_receipt, has_item) = each((true, false), (false, true), (false, false))
  var desk = Desk.new(
    if has_item { items[..] } else { items[1..] },
    if has_receipt { [receipt] } else { [] },
    size,
    saved_earlier(Match { receipt, items }),
    near: 0,
  )

  wanted = "Undo this match? "
    + (if has_receipt {
      ""
    } else {
      "receipts. its 9,999,999,999,999.99 no later session or report. "
    })
    + (if has_item { "" } else { "invoices, can't be made again. " })
    + "y undoes it. Any other key keeps it."
  expect has_in_order(desk.press("u"), wanted)
}

test "a warning leaves room for the verdict and the difference" {
  var desk = Desk.with_sample(each((80, 13), (65, 16), (50, 16)))
  io.save("work", "oops")
  for _ in sample.receipts()[1..] {
    for keys in ["\x1b", down, "  ", "c"] {
      screen = words_of(desk.press(keys))
      found = desk.app.findings else panic("nothing was matched")
      expect screen.contains(found.proposals.verdict.message()) and screen.contains("Difference: ")
      if desk.app.receipt_row > 0 {
        expect screen.contains("This may be out of date: the work file is damaged.")
      }
    }
  }
}

test "a loss stays on the screen while a key is held down, and leaves room for the verdict" {
  size = each((80, 13), (65, 16), (50, 16))
  var first = Desk.with_sample(), second = Desk.with_sample(size)
  _ = first.press("\r" + down + "\r")
  _ = second.press("d")
  _ = first.press("u" + up + "u")
  for _ in 0..5 {
    screen = words_of(second.press(down))
    found = second.app.findings else panic("nothing is matched")
    expect screen.contains("2 matches have gone from the work file, including R-01's.")
    expect screen.contains(found.proposals.verdict.message()) and screen.contains("Difference: ")
    second.app.note_shown(600ms)
  }

  second.app.note_shown(400ms)
  expect second.press("").contains("have gone") and not second.press(up).contains("have gone")
}

const long_ids: List<Text> = [
  "1",
  "W".repeat(70),
  "W".repeat(900),
  "{"W".repeat(23)} ".repeat(20) + "W",
  "請".repeat(99),
]

test "from 80 by 13 or 50 by 16, the question of a write-off is whole" {
  size = each((80, 13), (50, 16), (65, 16), (80, 24), (200, 50))
  items = [entry("A", 9_999_999_999_999.99)]
  var desk = Desk.new(items, [entry("R{each(long_ids)}", -9_999_999_999_999.99)], size)
  expect has_in_order(
    desk.press("c w"),
    "Write off the difference? 19,999,999,999,999.98 short on R To write that off and settle "
      + "what's ticked, say why: f bank fee d discount o other Any other key cancels.",
  )

  // Esc clears the notice, which gives the id in full.
  expect words_of(desk.press("d\x1b")).contains("discount, 19,999,999,999,999.98 short.")
}

test "from 80 by 13 or 50 by 16, the question of a part payment is whole" {
  size = each((80, 13), (50, 16), (65, 16), (80, 24), (200, 50))
  items = ["A", "B{each(long_ids)}"].map(id => entry(id, 4_000_000_000_000))
  var desk = Desk.new(items, [entry("R", 7_000_000_000_000)], size)
  expect has_in_order(
    desk.press("c " + down + " p"),
    "Take a part payment? 3,000,000,000,000.00 is paid and 1,000,000,000,000.00 is left on B "
      + "Any other ticked items are settled. ← → choose the invoice: 2 of 2. "
      + "y saves it. Any other key cancels.",
  )
}

test "from 80 by 13 or 50 by 16, a's question is whole, and hides no warning" {
  size = each((80, 13), (50, 16), (65, 16), (80, 24), (200, 50))
  rows = List.filled_by(1000, at => entry("E{at}", -9_999_999_999_999.99, customer: "C{at}"))
  var desk = Desk.new(rows, rows, size)
  io.save("work", "oops")
  screen = desk.press("a")
  expect screen.contains("1,000 receipts, totaling")
  expect has_in_order(
    screen,
    "Match the clear-cut receipts? 1,000 receipts, totaling -9,999,999,999,999,990.00. "
      + "Each gets its only exact fit, whatever is ticked. "
      + "y matches and saves. Any other key cancels. This may be out of date",
  )
}

test "a save that keeps failing is told of once, and leaves room for the verdict" {
  var desk = Desk.with_sample(each((80, 13), (50, 16)))
  desk.work = WorkFile.new("gone/w.json")
  screen = words_of(desk.press(each("ay", "\r").repeat(each(1, 20)) + "n"))
  expect screen.count("Saving failed") == 1
  expect screen.contains("3 combinations fit exactly. The choice is yours.")
  expect screen.contains("Difference: 0.00")
}

test "an Enter that comes too soon says why, and leaves room for the verdict" {
  var desk = Desk.with_sample(each((80, 13), (50, 16)))
  desk.work = WorkFile.new("gone/w.json")
  screen = words_of(desk.press_together(each("n\r", "\rn\r")))
  expect screen.contains("3 combinations fit exactly. The choice is yours.")
  expect screen.ends_with("Not done: Enter came before the verdict was shown.")
}
