// The list of keys and marks, and the line of hints under the panels.
import extra/term_ui as ui
import extra/tui { Run }
import ./app { App }
import ./styles

const rows: List<(Text, Text)> = [
  ("↑ ↓", "Move in a table. Page Up, Page Down, Home and End work too."),
  ("Tab", "Switch between the receipts and the invoices."),
  ("← →", "Cycle through the proposals."),
  ("Enter", "Accept what's ticked, if it agrees to the cent."),
  ("a", "Match every clear-cut receipt to its only exact fit."),
  ("w", "Write off the difference, and settle what's ticked."),
  ("p", "Take a part payment, and keep the rest of one invoice open."),
  ("u", "Undo the selected receipt's match."),
  ("Space", "Go to the invoices, and there tick or untick one."),
  ("c", "Clear the ticks, to pick by hand from nothing."),
  ("Esc", "Go back to the proposals and the receipts."),
  ("n", "Go to the next receipt that's unexplained."),
  ("d", "Search deeper, after a search that was cut short."),
  ("v", "List this customer's invoices, the ticked ones, or all."),
  ("/", "Find an id, a customer, a date or an amount in the table."),
  ("r", "Show the report of what's still unexplained."),
  ("q", "Quit. Every match and undo is saved as you make it."),
  ("", ""),
  ("● ✓ ! -", "Ticked, matched, changed since it was matched, and 0.00."),
  ("◐", "Part paid. The amount beside it is what's left."),
]

pub fn show(work: Path) {
  for (keys, meaning) in rows {
    ui.row(() => {
      ui.label(keys, style: styles.heading, width: :fixed(9))
      ui.text(meaning, width: :fill)
    })
  }

  ui.text("Your work is kept in {work.display()}")
}

// Shows the main keys that work now. They fit in 80 columns.
pub fn show_hints(app: App) {
  var hints = List<(Str, Str)>()
  if app.proposal_count() > 1 { hints.push(("←→", "cycle")) }
  if app.findings is not none {
    hints.extend([("Enter", "accept"), ("Space", "pick"), ("c", "clear")])
  }

  if app.matched() is not none { hints.push(("u", "undo")) }
  hints.extend([("n", "next"), ("r", "report"), ("?", "help"), ("q", "quit")])

  var runs = List<Run>()
  for (key, action) in hints {
    runs.push(Run { text: key, style: styles.heading })
    runs.push(Run { text: " {action}  ", style: styles.faded })
  }

  ui.styled_text(runs, wraps: false)
}
