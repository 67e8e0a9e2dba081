// The panel under the tables, which says what might explain the selected receipt.
import extra/term_ui as ui
import extra/tui { Run, Style }
import ./app { App, Findings }
import ./book { Match }
import ./changes { Change }
import ./entries { Entry }
import ./money { Amount, Money }
import ./open_items { OpenItem }
import ./proposals { Proposal, Verdict }
import ./styles

// The most items to name in the panel. The table of ticked invoices lists them all.
const max_ids = 30

// On the shortest screen, the separator gives up its row to a warning.
const min_rows_for_separator = 8

pub fn show(edit app: App, rows: Size) {
  receipt = copy (app.receipt() else return ui.label("There are no receipts."))
  title = "{receipt.id}: {money.show(receipt.amount)} from {receipt.customer} on {receipt.date}"
  ui.panel(title, height: :fixed(rows), padding: (1, 0), () => {
    findings = copy app.findings
    if findings is some(found) {
      proposal_list(edit app, found.value)
      if rows >= min_rows_for_separator { ui.separator() }
      balance(app, receipt)
    } else if app.matched() is some(matched) {
      ui.with_size((columns, inner_rows) => match_details(app, matched, columns, inner_rows))
    } else {
      ui.label("This receipt is for nothing, so it needs no match.")
    }
  })
}

fn match_details(app: App, matched: Match, columns: Size, rows: Size) {
  is_carried = app.ledger.carried.has(matched.receipt.id)
  written_off = matched.write_off.map(write_off => {
    "Written off: {write_off.reason.title}, {money.show_difference(write_off.difference)}."
  })

  found = changes.in_match(matched, app.ledger.value)
  if found.is_empty() {
    ui.label("Matched to the cent.", style: styles.good)
  } else {
    // The changes leave room for the lines below, and for the first row of the items.
    below =
      (if is_carried { 2 } else { 1 }) + (written_off.map(text => height(text, columns)) else 0)
    ui.text(word_changes_within(found, columns, rows - below), style: styles.bad)
  }

  if is_carried {
    ui.label("This receipt is no longer in the file of receipts.", style: styles.caution)
  }

  if written_off is some(text) { ui.text(text, style: styles.caution) }
  ui.column(height: :fill, () => ui.text(itemize_match(matched)))
}

fn height(text: Str, columns: Size) -> Size { tui.wrap([Run { text }], columns).size }

// Names as many of the changes as fit.
fn word_changes_within(found: [Change], columns: Size, rows: Int) -> Text {
  var count = 0
  while count < found.size and height(word_changes(found, count + 1), columns) <= rows {
    count += 1
  }

  word_changes(found, count)
}

// Names the first `count` of the changes, and counts the rest.
fn word_changes(found: [Change], count: Size) -> Text {
  var parts = found[..count].map(change => change.message())
  rest = found.size - count
  if count == 0 {
    parts.push("{rest.with_noun("change")} in the report")
  } else if rest > 0 {
    parts.push("and {rest.with_commas()} more in the report")
  }

  "CHANGED since it was matched: {parts.join("; ")}. Undo it, and match it again."
}

table verdict_style(verdict: Verdict) -> Style {
  :nothing_fits   => styles.bad
  :one_fits       => styles.good
  :several_fit(_) => styles.caution
  :cut_short(_)   => styles.caution
}

fn proposal_list(edit app: App, found: Findings) {
  verdict = found.proposals.verdict
  hint = if app.can_search_deeper() { "  d goes deeper" } else { "" }
  ui.styled_text([
    Run { text: verdict.message(), style: verdict_style(verdict) },
    Run { text: hint },
  ])
  if found.open.is_empty() { ui.label("This customer has no open invoices.") }

  if app.is_by_hand {
    ui.label("Picking by hand. Space ticks an invoice, and Esc goes back to the proposals.")
    ui.column(height: :fill, () => ui.text(itemize_ticks(app.ticked.value), style: styles.ticked))
    return
  }

  list = found.proposals.list
  row = ui.list("proposals", list.size, app.proposal_row, takes_focus: false, at => {
    ui.styled_text(proposal_line("{at + 1}/{list.size}", list[at], found.open), wraps: false)
  })

  if row != app.proposal_row { app.select_proposal(row) }
}

fn proposal_line(number: Str, proposal: Proposal, open: [OpenItem]) -> List<Run> {
  var ids = proposal.positions.first_items(max_ids).map(at => open[at].entry.id).join(" ")
  if proposal.positions.size > max_ids { ids.add(" …") }
  [
    Run { text: "{number} " },
    if proposal.is_exact() {
      Run { text: "exact", style: styles.good }
    } else {
      Run { text: "NEAR MISS, {money.show_gap(proposal.difference)}", style: styles.bad }
    },
    Run { text: "  {proposal.reason(open)}  " },
    Run { text: ids, style: styles.faded },
  ]
}

fn itemize_ticks(ticked: Map<Text, Amount>) -> Text {
  var terms = List<Text>()
  for id, amount in ticked {
    if terms.size == max_ids { break }
    terms.push("{id} {money.show(amount)}")
  }

  join_terms(terms, ticked.size)
}

// The parts come first, since the table doesn't show how much of those a match holds.
fn itemize_match(matched: Match) -> Text {
  var terms = List<Text>()
  for item in matched.items {
    if terms.size == min(matched.parts.size, max_ids) { break }
    if matched.parts.get(item.id) is some(part) {
      terms.push("{item.id} {money.show(part)} of {money.show(item.amount)}")
    }
  }

  for item in matched.items {
    if terms.size == max_ids { break }
    if not matched.parts.has(item.id) { terms.push("{item.id} {money.show(item.amount)}") }
  }

  join_terms(terms, matched.items.size)
}

// The terms name the first of `count` items.
fn join_terms(terms: [Text], count: Size) -> Text {
  terms.join(" · ") + if count > max_ids { " and {count - max_ids} more" } else { "" }
}

fn balance(app: App, receipt: Entry) {
  total = app.ticked_total()
  difference = receipt.amount - total
  ui.styled_text([
    Run { text: "{app.ticked.value.size} ticked: {money.show(total)}   " },
    Run { text: "Difference: {money.show(difference)}   ", style: styles.heading },
    standing(app, difference),
  ])
}

fn standing(app: App, difference: Money) -> Run {
  if app.ticked.value.is_empty() { return Run { text: "" } }
  if difference == 0 { return Run { text: "exact", style: styles.good } }

  gap = money.show_gap(difference)
  if difference.abs() <= app.tolerance {
    Run { text: "NEAR MISS, {gap}", style: styles.bad }
  } else {
    Run { text: gap, style: styles.caution }
  }
}
