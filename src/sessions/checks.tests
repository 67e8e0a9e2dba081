// Compares each part of the screen with the model.
import ../book { Match, Reason }
import ../entries { Entry }
import ../money { Money }
import ./model { ExpectedAlert, Model, differ, held_in, reasons, tolerance }
import ./outcomes { Outcome }
import ./screen { Screen, title }

pub fn in_words(difference: Money) -> Text {
  if difference == 0 {
    "0.00"
  } else if difference < 0 {
    "{-difference} short"
  } else {
    "{difference} over"
  }
}

fn gap_in_words(difference: Money) -> Text { "paid {in_words(difference)}" }

fn name_of(reason: Reason) -> Text {
  reasons.first_where(row => row.1 == reason)?.2 else panic("there are three")
}

// Checks a verdict, and returns the number of fits that it tells of. A search may stop only once it
// has found `limit` of them, since these ledgers are small.
fn check_verdict(verdict: Str, fits: Int, limit: Int) -> Int {
  if verdict.starts_with("Search cut short.") {
    count = verdict.words().get(5)?.to_int() else 0
    expect verdict == "Search cut short. At least {count} fit, so the choice is yours."
    expect limit <= count <= fits
    return count
  }

  expect verdict == match fits {
    0 => "Nothing fits exactly. Every combination was checked."
    1 => "Only one combination fits exactly."
    else => "{fits} combinations fit exactly. The choice is yours."
  }

  fits
}

// A row of the tables has a receipt on the left, and an invoice on the right. Each is a mark if it
// has one, and then its id. Only the first 20 rows are sure to be in sight.
pub fn check_tables(screen: Screen, model: Model) {
  for receipt in model.receipts.first_items(20) {
    mark = if model.matches.get(receipt.id) is some(matched) {
      if model.has_changed(matched) { "! " } else { "✓ " }
    } else {
      if receipt.amount == 0 { "- " } else { "" }
    }

    expect screen.line("{mark}{report_row(receipt, receipt.amount)}") != ""
  }

  // Which invoices are listed depends on v.
  end = screen.lines.find_where(line => line.contains(" from ")) else screen.lines.size
  for item in model.invoices {
    row = screen.lines[..end].first_where(line => line.words().has(item.id)) else continue
    holds = model.holds(item.id)
    is_settled = holds.first() is some(hold) and model.left_of(hold.item) == 0
    is_part_paid = not holds.is_empty() and not is_settled
    balance = model.balance(item)
    has_changed = holds.any(hold => differ(hold.item, item))
    expect row.contains("✓ {item.id} ") == (is_settled and not has_changed)
    expect row.contains("! {item.id} ") == has_changed

    // The receipts are in the order in which they were matched, which the model doesn't keep.
    amount = if is_part_paid and balance != 0 { "◐ {balance}" } else { "{item.amount}" }
    start = "{item.date} {amount}" + if is_part_paid { " part paid:" } else { "" }
    rest = row.cut_text(" {item.id} ").1 else row
    payers = rest.cut_text(start).1 else panic("{row} lacks {start}")
    expect payers.replace(",", "").words().list().sorted()
      == holds.map(hold => hold.receipt_id[..]).sorted()
  }
}

pub fn check_panel(screen: Screen, model: Model) {
  receipt = screen.receipt(model) else {
    expect model.receipts.is_empty() and screen.has("There are no receipts.")
    return
  }

  first = screen.line(title(receipt), 1)
  if model.matches.get(receipt.id) is some(matched) {
    expect first.starts_with(if model.has_changed(matched) { "CHANGED" } else { "Matched to the" })
    if model.has_changed(matched) {
      expect screen.lines.join(" ").contains("matched: {model.changes(matched).join("; ")}. Undo")
    }

    for item in matched.items {
      held = held_in(matched, item)
      expect screen.has(
        if held == item.amount { "{item.id} {held}" } else { "{item.id} {held} of {item.amount}" }
      )
    }

    expect screen.line("Written off") == match matched.write_off {
      some(it) => "Written off: {name_of(it.reason)}, {in_words(it.difference)}."
      none => ""
    }
  } else if receipt.amount == 0 {
    expect first == "This receipt is for nothing, so it needs no match."
  } else {
    verdict = first.trim_suffix(" d goes deeper")
    (fits, near) = model.counts(receipt)
    count = check_verdict(verdict, fits, if verdict == first { 1000 } else { 100 })
    check_balance(screen, model, receipt)
    if not screen.has("Picking by hand.") { check_proposals(screen, model, receipt, count, near) }
  }
}

fn check_balance(screen: Screen, model: Model, receipt: Entry) {
  ticked = screen.ticked(model)
  open = model.open_for(receipt)
  expect ticked.all(item => open.has(item))

  total = model.total_balance(ticked)
  difference = receipt.amount - total
  mark = if ticked.is_empty() {
    ""
  } else if difference == 0 {
    " exact"
  } else if difference.abs() <= tolerance {
    " NEAR MISS, {gap_in_words(difference)}"
  } else {
    " {gap_in_words(difference)}"
  }

  expect screen.line("{ticked.size} ticked:")
    == "{ticked.size} ticked: {total} Difference: {difference}{mark}"
}

// A proposal reads "2/7 exact just 2 items I0 I3". A long list shows only some of its rows.
fn check_proposals(screen: Screen, model: Model, receipt: Entry, fits: Int, near: Int) {
  size = fits + min(near, 5)
  open = model.open_for(receipt)
  var shown = List<List<Entry>>()
  for line in screen.lines {
    (number, some(rest)) = line.cut('/') else continue
    row = number.to_int() else continue

    // A reason can end with an id too, as in "the 4 oldest except I2".
    words = rest.words().list()
    ids = words[1 + (words.find_last_where(word => not word.starts_with("I")) else 0)..]
    named = if words[words.size - ids.size - 1] == "except" { ids[1..] } else { ids }
    items = open.filter(item => named.has(item.id))
    expect items.size == named.size and not shown.has(items)

    difference = receipt.amount - model.total_balance(items)
    expect (difference == 0) == (row <= fits) and difference.abs() <= tolerance
    mark = if difference == 0 { "exact" } else { "NEAR MISS, {gap_in_words(difference)}" }
    expect rest.starts_with("{size} {mark} ")
    shown.push(items)
  }

  expect shown.size >= min(size, 10)
  expect if size == 0 { screen.ticked(model).is_empty() } else { shown.has(screen.ticked(model)) }
}

pub fn check_notice(screen: Screen, outcome: Outcome) {
  expect screen.has("Enter came before the verdict") == (outcome is :too_soon)
  expect screen.has("more than one combination may now fit") == (outcome is :gained_choice)
  expect screen.has("Can't ") == (outcome is :cannot_ask)
  expect screen.has("No receipt is clear-cut.") == (outcome is :none_clear_cut)
  if outcome is :saved_all(made, []) { expect screen.line("Matched {made} receipt") != "" }
}

pub fn check_warnings(screen: Screen, model: Model) {
  expect screen.has("may be out of date") == model.may_be_stale
  signs = [" gone ", "Saving failed", "Not done, as", " couldn't "]
  told = screen.lines.filter(line => signs.any(sign => line.contains(sign)))
  expect told.size == model.alerts.size
  for at, line in told { expect tells_of(line, model.alerts[at]) }
}

pub fn tells_of(line: Str, alert: ExpectedAlert) -> Bool {
  match alert {
    :gone(lost) => line.starts_with(
      if lost.size == 1 { "One match, " } else { "{lost.size} matches " }
    )
      and line.contains(" gone ")
      and lost.any(id => line.contains(" {id}'s"))
    :failed_save(:damaged) => line.starts_with("Not done, as the work file is damaged")
    :failed_save(_) => line.starts_with("Saving failed")
    :left_out(made, ids) => line.starts_with("Matched {made} receipt")
      and line.contains(" {ids.size} couldn't")
      and ids.any(id => line.ends_with(" {id}."))
  }
}

pub fn check_question(screen: Screen, model: Model) {
  expect screen.has("Undo this match?") == (model.question is some(:undo(_)))
  expect screen.has("Write off the difference?") == (model.question is some(:write_off(_, _)))
  expect screen.has("Take a part payment?") == (model.question is some(:part(_, _, _)))
  expect screen.has("Match the clear-cut receipts?") == (model.question is some(:clear_cut(_)))
  match model.question {
    some(:clear_cut(counted)) => {
      total = counted.sum(matched => matched.receipt.amount)
      expect screen.has("{counted.size.with_noun("receipt")}, totaling {total}.")
    }
    some(:undo(matched)) =>
      expect model.missing(matched).any(it => screen.has("{it.id} is no longer in the file of"))
    some(:write_off(draft, difference)) =>
      expect screen.has("{in_words(difference)} on {draft.receipt.id}.")
    some(:part(_, choices, at)) => {
      part = choices[at]
      expect screen.has("{part.paid} is paid and {part.left} is left on {part.item_id}.")
    }
    none => {}
  }
}

fn report_row(item: Entry, amount: Money) -> Text {
  "{item.id} {item.customer} {item.date} {amount}"
}

fn report_heading(name: Str, amounts: [Money]) -> Text {
  if amounts.is_empty() { return "{name}: none" }
  "{name}: {amounts.size}, totaling {amounts.sum()}"
}

// Reads the report from top to bottom, so that it can neither leave a line out nor add one.
pub fn check_report(take rest: Screen, model: Model) {
  for alert in model.alerts { expect tells_of(rest.next(), alert) }
  if model.may_be_stale { expect rest.next().contains("may be out of date") }

  unmatched = model.receipts.filter(receipt => model.is_unmatched(receipt))
  amounts: List<Money> = unmatched.map(receipt => receipt.amount)
  expect rest.next() == report_heading("Unmatched receipts", amounts)
  for receipt in unmatched {
    expect rest.next() == report_row(receipt, receipt.amount)
    if model.open_for(receipt).is_empty() {
      expect rest.next() == "This customer has no open invoices."
      continue
    }

    (fits, near) = model.counts(receipt)
    _ = check_verdict(rest.next(), fits, 100)
    if fits == 0 and near > 0 { expect rest.next().starts_with("NEAR MISS, paid 0.0") }
  }

  changed = model.matches.values().filter(matched => model.has_changed(matched))
  if not changed.is_empty() {
    expect rest.next() == "Matches that the files now contradict: {changed.size}"

    // The matches are in the order in which they were made, which the model doesn't keep.
    var unlisted = copy changed
    while not unlisted.is_empty() {
      at = unlisted.find_where(matched => rest.lines[0].starts_with("{matched.receipt.id}: "))
      check_changes(
        edit rest,
        model,
        unlisted.remove(at else panic("{rest.lines[0]} isn't expected")),
      )
    }
  }

  balances = model.open().map(item => model.balance(item))
  expect rest.next() == report_heading("Open invoices and credit notes", balances)
  for item in model.open().sorted_by(item => item.customer[..]) {
    full =
      model.holds(item.id).first().map(hold => " left of {hold.item.amount}, part paid") else ""
    expect rest.next() == report_row(item, model.balance(item)) + full
  }

  current = model.matches.values().filter(matched => model.ids_in_files.has(matched.receipt.id))
  earlier = model.matches.values().filter(matched => not current.has(matched))
  expect rest.lines
    == write_off_lines("Earlier write-offs", earlier) + write_off_lines("Write-offs", current)
}

// A part-paid invoice's balance goes beside the first of its changes.
fn check_changes(edit rest: Screen, model: Model, matched: Match) {
  var part_paid = matched.items.filter(item => model.left_of(item) != 0)
  for change in model.changes(matched) {
    var line = "{matched.receipt.id}: {change}"
    if part_paid.find_where(item => change.starts_with("{item.id} ")) is some(at) {
      item = part_paid.remove(at)
      line.add("; {model.left_of(item)} of {item.id} was left to pay")
    }

    expect rest.next() == line
  }
}

fn write_off_lines(heading: Str, matches: [Match]) -> List<Text> {
  var lines = List<Text>(), totals = Map<Text, Money>()
  for matched in matches.sorted_by(it => (it.receipt.date, it.receipt.id[..])) {
    (receipt, some(write_off)) = (matched.receipt, matched.write_off) else continue
    reason = name_of(write_off.reason)
    lines.push(
      "{receipt.id} {receipt.customer} {receipt.date} {reason} {in_words(write_off.difference)}"
    )
    totals.get_or_insert(reason, 0) += write_off.difference
  }

  if lines.is_empty() { return [] }
  lines.insert(0, "{heading}: {lines.size}")
  for (_, _, reason) in reasons {
    if totals.get(reason) is some(total) { lines.push("Net total for {reason}: {in_words(total)}") }
  }

  lines
}
