// Lists whatever is still unexplained, as plain text.
import printf
import unicode
import ./book { Book }
import ./entries { Entry }
import ./ledger { Ledger, is_open, is_unmatched }
import ./money { Tolerance }
import ./proposals { Effort }

// The receipts share this many steps, so that a long report doesn't take minutes.
const total_steps = 1 << 25
const min_steps = 1 << 10

// About what it costs to prepare one open item for a search.
const steps_per_item = 16

pub fn lines(ledger: Ledger, book: Book, tolerance: Tolerance) -> List<Text> {
  unmatched = ledger.receipts.filter(receipt => is_unmatched(receipt, book))
  open = ledger.invoices.filter(item => is_open(item, book))
  all = receipt_lines(unmatched, open, tolerance)
    + contradiction_lines(ledger, book)
    + item_lines(open)

  // Ids and names come from files, so they may hold control characters.
  all.map(line => printf.replace_control_chars(line))
}

fn receipt_lines(unmatched: [Entry], open: [Entry], tolerance: Tolerance) -> List<Text> {
  var by_customer = Map<Text, List<Entry>>()
  for item in open { by_customer.get_or_insert(item.customer, []).push(item) }

  steps = (total_steps / max(unmatched.size, 1)).clamp(min_steps, proposals.quick.steps)
  effort = Effort { ..proposals.quick, steps }
  var section: List<Text> = [heading("Unmatched receipts", unmatched)]
  for at, row in rows(unmatched) {
    receipt = unmatched[at]
    section.push(row)
    section.append(match by_customer.get(receipt.customer) {
      some(items) => findings(receipt, items, tolerance, effort).map(line => "    {line}")
      none => ["    This customer has no open invoices."]
    })
  }

  section
}

fn findings(receipt: Entry, open: [Entry], tolerance: Tolerance, effort: Effort) -> List<Text> {
  if open.size * steps_per_item > effort.steps {
    return ["Not searched for this report, as the ledger is long. There may be a fit."]
  }

  found = proposals.propose(receipt, open, tolerance, effort)
  if found.list.first() is some(best) and not best.is_exact() {
    [found.verdict.message(), "NEAR MISS, {money.show_gap(best.difference)}: {best.reason(open)}."]
  } else {
    [found.verdict.message()]
  }
}

fn contradiction_lines(ledger: Ledger, book: Book) -> List<Text> {
  var section = List<Text>()
  for id, matched in book.matches {
    if ledger.contradiction(matched) is some(text) { section.push("  {id}: {text}") }
  }

  if section.is_empty() { return [] }
  ["", "Matches that the files now contradict: {section.size.with_commas()}"] + section
}

fn item_lines(open: [Entry]) -> List<Text> {
  ["", heading("Open invoices and credit notes", open)]
    + rows(open.sorted_by(item => item.customer[..]))
}

fn heading(title: Str, list: [Entry]) -> Text {
  if list.is_empty() { return "{title}: none" }
  "{title}: {list.size.with_commas()}, totaling {money.show(list.sum(entry => entry.amount))}"
}

fn rows(list: [Entry]) -> List<Text> {
  cells: List<List<Text>> =
    list.map(entry => [entry.id, entry.customer, "{entry.date}", money.show(entry.amount)])
  unicode.format_table(cells, [:left, :left, :left, :right]).lines().map(line => "  {line}")
}
