// Browsing and picking by hand. Other subjects are in tests/.
import ./book { Book }
import ./helpers { entry }
import ./money { Money }
import ./sample
import ./sessions/inputs { Keys, Rows, all_keys, numbered }
import ./tests/keys_and_words { down, left, right, up }

with view

test "a receipt is shown beside its customer's invoices" {
  var desk = Desk.with_sample()
  first = desk.press("")
  expect first.contains("2,419.25") and first.contains("Invoices: Alder & Finch")
  expect first.contains("-120.00") and not first.contains("450.00")
  expect desk.press(down).contains("450.00")
}

test "v lists just the ticked invoices, and then every customer's" {
  var desk = Desk.with_sample()
  expect desk.press(down + "v").contains("Ticked for R-02") and desk.app.listed.value.size == 1
  expect desk.press("v").contains("All invoices") and desk.app.listed.value.size == 73
}

test "landing on a receipt ticks the likeliest combination, and says why" {
  var desk = Desk.with_sample()
  screen = desk.press("")
  expect screen.contains("Only one combination fits exactly.")
  expect screen.contains("exact  all 4 items open on the day, with 1 credit note")
  expect screen.contains("4 ticked: 2,419.25   Difference: 0.00") and screen.count("●") == 4
}

test "when several fit it says so, and the arrows cycle through them" {
  var desk = Desk.with_sample()
  expect desk.press(down).contains("3 combinations fit exactly. The choice is yours.")
  expect desk.press(right).contains("2 ticked: 750.00") and desk.app.proposal_row == 1
  expect desk.press(right + right).contains("1 ticked: 750.00")
  expect desk.press(left).contains("2 ticked") and desk.app.proposal_row == 2
}

test "a near miss is marked in the list and beside the difference" {
  var desk = Desk.with_sample()
  screen = desk.press(down.repeat(2))
  expect screen.contains("Nothing fits exactly.") and screen.contains("Difference: -2.50")
  expect screen.count("NEAR MISS, paid 2.50 short") == 2
}

test "a search that's cut short says so, until a deeper one gets to the end" {
  var desk = Desk.with_sample()
  screen = desk.press(down.repeat(9))
  expect screen.contains("Search cut short. No fit was found, but there may be one.")
  expect screen.contains("d goes deeper") and not screen.contains("Nothing fits")
  expect desk.press("d").contains("Nothing fits exactly. Every combination was checked.")
}

test "a combination that's too long to name in full says that there's more" {
  invoices = List.filled_by(32, at => entry("I{at}", 5))
  var desk = Desk.new(invoices, [entry("R", 160)], (400, 24), near: 0)
  expect desk.press("").contains("I28 I29 …")
  expect desk.press("\r").contains("I29 5.00 and 2 more") and desk.settled().size == 32
}

test "n skips the receipts that are matched" {
  var desk = Desk.with_sample()
  expect desk.press(down + "\r" + up + "n").contains("R-03: 1,250.60")
}

test "the difference follows the invoices that are picked by hand" {
  var desk = Desk.with_sample()
  expect desk.press(down + "c").contains("0 ticked: 0.00   Difference: 750.00")
  expect desk.press(up + up + " ").contains("Difference: 150.00   paid 150.00 over")
  expect desk.press(down + " ").contains("Difference: 67.60")
  expect desk.press("\r").contains("the amounts have to agree to the cent")
  expect desk.press(" " + up + up + " ").contains("Difference: 0.00   exact")
  expect desk.press("\r").contains("Matched R-02")
  expect desk.settled() == ["INV-1040", "INV-1052"] and desk.session.focused_name() == "receipts"
}

test "picking starts from the proposal, and Esc goes back to it" {
  var desk = Desk.with_sample()
  expect desk.press("  ").contains("3 ticked: 1,179.25   Difference: 1,240.00")
  expect desk.press("\x1b").contains("4 ticked") and desk.session.focused_name() == "receipts"
}

test "a settled invoice can't be ticked, and nor can another customer's" {
  var desk = Desk.with_sample()
  expect desk.press(down.repeat(5) + "\r\t ").contains("Not ticked: R-06 is already matched.")
  expect desk.press("\t" + down + "  ").contains("is already settled by R-06.")
  expect desk.press("vv ").contains("Not ticked: INV-1001 belongs to another customer.")
  expect desk.app.ticked.value.is_empty()
}

test "r shows the report, where Enter accepts nothing" {
  var desk = Desk.with_sample()
  expect desk.press("\rnr").contains("Unmatched receipts: 11, totaling")
  expect desk.press("\rr").contains("3 combinations fit") and desk.app.book.matches.size == 1
}

test "/ finds a row in the table that has the focus, and then the next one" {
  var desk = Desk.with_sample()
  expect desk.press("/glenROCK\r").contains("R-06: 1,872.00")
  expect desk.press("/\r").contains("R-07: 1,872.00")
  expect desk.press("c/936.00\r ").contains("1 ticked: 936.00")
  expect desk.press("/quux\r").contains(`None of the listed invoices has "quux".`)
}

test "? lists the keys" {
  var desk = Desk.with_sample()
  expect desk.press("?").contains("Undo the selected receipt's match.")
  expect desk.press("").contains("Write off the difference")
  expect desk.press("").contains("a        Match every clear-cut receipt to its only exact fit.")
  expect desk.press("").contains("Take a part payment") and desk.press("").contains("kept in work")
  expect not desk.press("?").contains("Undo the selected")
}

// The tests in sessions.tests don't replace this one. It needs no model, runs at 80 by 24, leaves
// dialogs open for many keys, and compares the work file's balances as well as its matches. It
// supposes whole matches that are made by Enter, so it skips the questions' keys, and the help.
test "whatever is pressed, nothing is settled twice or off by a cent, and the file agrees" (
  invoices: Rows,
  receipts: Rows,
  presses: Keys,
) {
  var desk = Desk.new(numbered("I", invoices), numbered("R", receipts), near: 0.01)
  keys = all_keys.filter(key => key is not "a" | "w" | "p" | "y" | "f" | "d" | "?")
  for press in presses {
    key = keys[Int(press) % keys.size]
    before = desk.app.book.matches.size
    screen = desk.press(key)
    expect desk.app.book.matches.size - before == 0
      or key == if desk.app.book.matches.size > before { "\r" } else { "u" }

    var settled = Set<Text>()
    for _, matched in desk.app.book.matches {
      expect matched.items.sum(item => item.amount) == matched.receipt.amount
      for item in matched.items {
        expect settled.add(item.id) and item.customer == matched.receipt.customer
      }
    }

    expect (helpers.load("work") else Book.new()) == desk.app.book.value

    // The report speaks of every receipt, and the panel of just the selected one.
    is_panel_shown = desk.app.dialog is not some(:report(_))
    if is_panel_shown and screen.contains("Nothing fits") and desk.app.receipt() is some(receipt) {
      var totals: List<Money> = [0]
      for item in desk.app.ledger.invoices {
        if item.customer == receipt.customer and not settled.has(item.id) {
          totals = totals + totals.map(total => total + item.amount)
        }
      }

      expect not totals.has(receipt.amount)
    }
  }
}

test "a receipt for 0.00 gets no verdict, on the screen or in the report" {
  receipts = [entry("R0", 0), entry("R1", 0.02, day: 1)]
  var desk = Desk.new([entry("I0", 0.01)], receipts, near: 0.01)
  panel = desk.press("")
  expect panel.contains("needs no match") and not panel.contains("Nothing fits")
  report = desk.press("r")
  expect report.count("Nothing fits") == 1 and report.contains("R1") and not report.contains("R0")
}
