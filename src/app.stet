// What the bookkeeper is looking at. This module knows nothing about the screen or the disk.
//
// This file has the state, the selected rows and the verdict. Each other job has a part in app/.
part app/find, app/questions, app/saves, app/ticks

import ./alerts { Alerts }
import ./book { Action, Book, Match, PartPayment, Refusal, WriteOff }
import ./changes { has_changed_match }
import ./clear_cut { Batch }
import ./entries { Entry }
import ./ledger { Absence, Ledger }
import ./money { Amount, Money, Tolerance }
import ./names
import ./open_items { OpenItem, left_to_settle }
import ./proposals { Effort, Proposals, cents_of }
import ./report
import ./ways { ways }

// Which invoices are listed beside the receipts.
pub type Scope = customer | ticked | everyone

// The selected receipt's customer's open items, and what the search made of them.
pub data Findings { open: List<OpenItem>, proposals: Proposals, effort: Effort }

// What the last key did, if it needs saying.
pub type Notice = done(Text) | refused(Text)

pub type Table = receipts | invoices

pub type Dialog =
  | report(Frozen<List<Text>>)
  | find(Table)
  | help
  | undo(List<Absence>)
  | write_off(difference: Money)
  | part_payment(choices: Frozen<List<PartPayment>>, offered: Size)
  | clear_cut(Frozen<Batch>)

// The App is copied for every key, so whatever grows with the ledger is Frozen.
pub type App {
  pub readonly ledger: Frozen<Ledger>,
  pub readonly book: Frozen<Book>,
  pub readonly tolerance: Tolerance,
  pub notice: Notice? = none,

  // Why the book may be out of date, if the last look at the work file failed.
  pub doubt: Text? = none,

  pub readonly alerts: Alerts = Alerts.new(),

  pub readonly receipt_row: Size = 0,

  // This is none if the selected receipt needs no explaining.
  pub readonly findings: Frozen<Findings>? = none,
  pub readonly is_verdict_shown: Bool = false,
  pub readonly proposal_row: Size = 0,

  // How much of each ticked item is set against the selected receipt, by id.
  pub readonly ticked: Frozen<Map<Text, Amount>> = Frozen.of(Map()),
  pub readonly is_by_hand: Bool = false,

  // `listed` has the ledger's positions of the invoices in scope. `invoice_row` is a row of that.
  pub readonly scope: Scope = :customer,
  pub readonly listed: Frozen<List<Size>> = Frozen.of([]),
  pub readonly invoice_row: Size = 0,

  pub dialog: Dialog? = none,

  // What's being typed in the dialog for finding, and what was last looked for.
  pub typed: Text = "",
  pub readonly query: Text = "",
}
  // No key can leave a verdict showing that was meant for another receipt, or for an older book.
  claim are_current(@findings, @ledger.value, @book.value, @receipt_row)
  claim are_near(@findings, @tolerance)

  // A new verdict doesn't count as shown until there has been a pause with it on the screen.
  claim every method except [note_verdict_shown] {
    not @is_verdict_shown
      or (old @is_verdict_shown
        and @receipt_row == old @receipt_row
        and identical(@findings, old @findings))
  }

spec fn are_current(findings: Frozen<Findings>?, ledger: Ledger, book: Book, row: Size) -> Bool {
  receipt = ledger.receipts.get(row) else return findings is none
  if receipt.amount == 0 or book.matches.has(receipt.id) { return findings is none }
  findings is some(found)
    and found.open == left_to_settle(ledger.invoices, book, receipt.customer)
    and found.proposals.are_true_of(receipt, found.open)
}

spec fn are_near(findings: Frozen<Findings>?, tolerance: Tolerance) -> Bool {
  found = findings else return true
  found.proposals.list.all(proposal => -tolerance <= proposal.difference <= tolerance)
}

pub fn App.new(take ledger: Ledger, take book: Book, tolerance: Tolerance) -> App {
  findings = examine(ledger, book, 0, tolerance, proposals.quick)
  var app = App { ledger: Frozen.of(ledger), book: Frozen.of(book), tolerance, findings }
  app.reset_ticks()
  app
}

// This is none only if there are no receipts at all.
pub fn App.receipt(self) -> read Entry? { @ledger.receipts.get(@receipt_row) }

// The selected receipt's match.
pub fn App.matched(self) -> read Match? { @book.matches.get((try @receipt()).id) }

pub fn App.select_receipt(edit self, row: Size) {
  if row == @receipt_row { return }
  @renew_verdict(row, @book, proposals.quick)
  @alerts.restart_reading()  // Otherwise a key that's held down would wipe an alert.
}

pub fn App.select_next_unexplained(edit self) {
  found = next_row(@receipt_row, @ledger.receipts.size, row => {
    receipt = @ledger.receipts[row]
    @book.needs_match(receipt) or has_changed_match(receipt, @ledger.value, @book.value)
  })

  if found is some(row) {
    @select_receipt(row)
  } else {
    @notice = :done("Every receipt is matched.")
  }
}

// Looks on from the current row, and around from the top.
fn next_row(current: Size, count: Size, is_wanted: fn(Size) -> Bool) -> Size? {
  for step in 1..=count {
    row = (current + step) % count
    if is_wanted(row) { return row }
  }

  none
}

pub fn App.can_search_deeper(self) -> Bool {
  @findings is some(found)
    and found.proposals.verdict is :cut_short(_)
    and found.effort != proposals.deep
}

pub fn App.search_deeper(edit self) { @renew_verdict(@receipt_row, @book, proposals.deep) }

// It sets the row and the book too, since neither may change without a new verdict.
fn App.renew_verdict(edit self, row: Size, take book: Frozen<Book>, effort: Effort) {
  (@receipt_row, @book) = (row, book)
  @findings = examine(@ledger.value, @book.value, row, @tolerance, effort)
  @is_verdict_shown = false
  @reset_ticks()
}

// Searches for the receipt in this row, if it needs explaining.
fn examine(
  ledger: Ledger,
  book: Book,
  row: Size,
  tolerance: Tolerance,
  effort: Effort,
) -> Frozen<Findings>? {
  claim are_current(result, ledger, book, row) and are_near(result, tolerance)

  receipt = try ledger.receipts.get(row)
  if not book.needs_match(receipt) { return none }
  open = open_items.of_customer(receipt.customer, ledger, book)
  found = proposals.propose(receipt, open, tolerance, effort)
  Frozen.of(Findings { open, proposals: found, effort })
}

// Ends Enter's wait for the verdict, unless a dialog was in front of that.
pub fn App.note_verdict_shown(edit self) {
  if @dialog is none { @is_verdict_shown = true }
}

// An only fit leaves nothing to choose, so Enter needn't wait for that verdict to be shown.
pub fn App.is_ready_for_enter(self) -> Bool {
  claim if result and not @is_verdict_shown {
    @findings is some(found)
      and @receipt() is some(receipt)
      and ways(cents_of(found.open), receipt.amount.units) == 1
  }

  @is_verdict_shown or @findings?.proposals.verdict == :one_fits
}

// Another window's work may have left several fits, where the verdict that was shown didn't say so.
pub fn App.has_gained_choice(self, shown: Findings) -> Bool {
  claim if @findings is some(now)
      and now.open != shown.open
      and shown.proposals.verdict is :one_fits
      and @receipt() is some(receipt) {
    result or ways(cents_of(now.open), receipt.amount.units) <= 1
  }

  shown.proposals.verdict is :nothing_fits | :one_fits | :cut_short(0 | 1)
    and @findings is some(now)
    and now.proposals.verdict is :several_fit(_) | :cut_short(_)
    and now.open != shown.open
}

pub fn App.invoice_at(self, row: Size) -> read Entry { @ledger.invoices[@listed.value[row]] }

pub fn App.select_invoice(edit self, row: Size) { @invoice_row = row }

pub fn App.next_scope(edit self) {
  @scope = match @scope {
    :customer => :ticked
    :ticked => :everyone
    :everyone => :customer
  }

  @list_invoices()
}

// Lists the invoices that are in scope, and moves to the first that's ticked.
fn App.list_invoices(edit self) {
  var listed = List<Size>()
  for at, item in @ledger.invoices {
    if @is_in_scope(item) { listed.push(at) }
  }

  @invoice_row = listed.find_where(at => @is_ticked(@ledger.invoices[at])) else 0
  @listed = Frozen.of(listed)
}

fn App.is_in_scope(self, item: Entry) -> Bool {
  receipt = @receipt() else return true
  match @scope {
    :customer => item.customer == receipt.customer
    :ticked => @is_ticked(item)
    :everyone => true
  }
}

// What the screen and the report have to say about the work file.
pub fn App.warnings(self) -> List<Text> {
  var lines = @alerts.messages()
  if @doubt is some(reason) { lines.push("This may be out of date: {reason}.") }
  lines
}

pub fn App.note_alerts_shown(edit self, time: Duration) {
  @alerts.note_pause(time, is_behind_dialog: @dialog is not none)
}

// Clears away what was said before this key.
pub fn App.begin_key(edit self) {
  @notice = none
  @alerts.drop_those_read()
}

pub fn App.open_report(edit self) {
  @dialog = :report(Frozen.of(@warnings() + report.lines(@ledger.value, @book.value, @tolerance)))
}
