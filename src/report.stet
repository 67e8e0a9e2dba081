// Lists whatever is still unexplained, and then the write-offs, as plain text.
import printf
import unicode
import ./book { Book, Reason }
import ./entries { Entry }
import ./ledger { Ledger }
import ./money { Amount, Money, Tolerance }
import ./open_items { OpenItem }
import ./unexplained { ChangedMatch, Finding, Unmatched, WrittenOff }

pub fn lines(ledger: Ledger, book: Book, tolerance: Tolerance) -> List<Text> {
  found = unexplained.gather(ledger, book, tolerance)
  write_offs = unexplained.write_offs(ledger, book)
  all = receipt_lines(found.unmatched)
    + changed_match_lines(found.changed_matches)
    + item_lines(found.open)
    + write_off_lines("Earlier write-offs", write_offs.earlier)
    + write_off_lines("Write-offs", write_offs.current)

  // Ids and names come from files, so they may hold control characters.
  all.map(line => printf.replace_control_chars(line))
}

fn receipt_lines(unmatched: [Unmatched]) -> List<Text> {
  total = unmatched.sum(listed => listed.receipt.amount)
  var section: List<Text> = [heading("Unmatched receipts", unmatched.size, total)]
  for at, row in rows(unmatched.map(listed => cells_of(listed.receipt, listed.receipt.amount))) {
    section.push(row)
    section.append(finding_lines(unmatched[at].finding).map(line => "    {line}"))
  }

  section
}

fn finding_lines(finding: Finding) -> List<Text> {
  match finding {
    :no_open_items => ["This customer has no open invoices."]
    :not_searched => ["Not searched for this report, as the ledger is long. There may be a fit."]
    :searched(verdict, none) => [verdict.message()]
    :searched(verdict, some(near)) => [
      verdict.message(),
      "NEAR MISS, {money.show_gap(near.difference)}: {near.reason}.",
    ]
  }
}

fn changed_match_lines(changed: [ChangedMatch]) -> List<Text> {
  if changed.is_empty() { return [] }
  ["", "Matches that the files now contradict: {changed.size.with_commas()}"]
    + changed.flat_map(row => change_lines(row))
}

// A part-paid invoice's balance goes beside the first of its changes.
fn change_lines(row: ChangedMatch) -> List<Text> {
  var balances = copy row.left
  var section = List<Text>()
  for change in row.changes {
    var line = "  {row.receipt_id}: {change.message()}"
    if balances.swap_remove(change.was.id) is some(left) {
      line.add("; {money.show(left)} of {change.was.id} was left to pay")
    }

    section.push(line)
  }

  section
}

fn item_lines(take items: List<OpenItem>) -> List<Text> {
  items.sort_by(item => item.entry.customer[..])
  var section = rows(items.map(item => cells_of(item.entry, item.balance)))
  for at, item in items {
    if item.balance != item.entry.amount {
      section[at].add(" left of {money.show(item.entry.amount)}, part paid")
    }
  }

  total = items.sum(item => item.balance)
  ["", heading("Open invoices and credit notes", items.size, total)] + section
}

fn write_off_lines(title: Str, listed: [WrittenOff]) -> List<Text> {
  if listed.is_empty() { return [] }
  cells: List<List<Text>> = listed.map(row => [
    row.receipt.id,
    row.receipt.customer,
    "{row.receipt.date}",
    row.write_off.reason.title,
    // The space makes "over" as long as "short", so that the amounts line up.
    money.show_difference(row.write_off.difference).replace("over", "over "),
  ])

  var section: List<Text> = ["", "{title}: {listed.size.with_commas()}"]
  section.append(indented(cells, [:left, :left, :left, :left, :right]))
  for reason in Reason.all {
    used = listed.filter(row => row.write_off.reason == reason)
    if used.is_empty() { continue }
    net = used.sum(row => i128(row.write_off.difference.units))
    section.push("  Net total for {reason.title}: {money.show_net(net)}")
  }

  section
}

fn heading(title: Str, count: Size, total: Money) -> Text {
  if count == 0 { return "{title}: none" }
  "{title}: {count.with_commas()}, totaling {money.show(total)}"
}

fn cells_of(entry: Entry, amount: Amount) -> List<Text> {
  [entry.id, entry.customer, "{entry.date}", money.show(amount)]
}

fn rows(cells: [List<Text>]) -> List<Text> { indented(cells, [:left, :left, :left, :right]) }

fn indented(cells: [List<Text>], alignments: [unicode.Align]) -> List<Text> {
  unicode.format_table(cells, alignments).lines().map(line => "  {line.trim_end()}")
}
