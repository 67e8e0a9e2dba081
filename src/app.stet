// What the bookkeeper is looking at. This module knows nothing about the screen or the disk.
part app/find, app/questions

import ./alerts { Alerts }
import ./book { Book, Change, Match, PartPayment, Refusal, WriteOff }
import ./clear_cut { Batch }
import ./entries { Entry }
import ./ledger { Absence, Ledger, is_unmatched, left_to_settle, open_part }
import ./money { Money, Tolerance }
import ./names
import ./proposals { Effort, Proposals, cents_of }
import ./report
import ./ways { ways }

// Which invoices are listed beside the receipts.
pub type Scope = customer | ticked | everyone

// The selected receipt's customer's open items, each with its balance as its amount, and what the
// search made of them.
pub data Findings { open: List<Entry>, proposals: Proposals, effort: Effort }

// What the last key did, if it needs saying.
pub type Notice = done(Text) | refused(Text)

pub type Table = receipts | invoices

pub type Dialog =
  | report(Frozen<List<Text>>)
  | find(Table)
  | help
  | undo(List<Absence>)
  | write_off(difference: Money)
  | part_payment(choices: Frozen<List<PartPayment>>, offered: Size)
  | clear_cut(Frozen<Batch>)

// The App is copied for every key, so whatever grows with the ledger is Frozen.
pub type App {
  pub readonly ledger: Frozen<Ledger>,
  pub readonly book: Frozen<Book>,
  pub readonly tolerance: Tolerance,
  pub notice: Notice? = none,

  // Why the book may be out of date, if the last look at the work file failed.
  pub doubt: Text? = none,

  pub readonly alerts: Alerts = Alerts.new(),

  pub readonly receipt_row: Size = 0,

  // This is none if the selected receipt needs no explaining.
  pub readonly findings: Frozen<Findings>? = none,
  pub readonly is_verdict_shown: Bool = false,
  pub readonly proposal_row: Size = 0,

  // The items that are set against the selected receipt, by id. Until that's matched, each has its
  // balance as its amount.
  pub readonly ticked: Frozen<Map<Text, Entry>> = Frozen.of(Map()),
  pub readonly is_by_hand: Bool = false,

  // `listed` has the ledger's positions of the invoices in scope. `invoice_row` is a row of that.
  pub readonly scope: Scope = :customer,
  pub readonly listed: Frozen<List<Size>> = Frozen.of([]),
  pub readonly invoice_row: Size = 0,

  pub dialog: Dialog? = none,

  // What's being typed in the dialog for finding, and what was last looked for.
  pub typed: Text = "",
  pub readonly query: Text = "",
}
  // No key can leave a verdict showing that was meant for another receipt, or for an older book.
  claim are_current(@findings, @ledger.value, @book.value, @receipt_row)
  claim are_near(@findings, @tolerance)

  // A new verdict doesn't count as shown until there has been a pause with it on the screen.
  claim every method except [note_verdict_shown] {
    not @is_verdict_shown
      or (old @is_verdict_shown
        and @receipt_row == old @receipt_row
        and identical(@findings, old @findings))
  }

spec fn are_current(findings: Frozen<Findings>?, ledger: Ledger, book: Book, row: Size) -> Bool {
  receipt = ledger.receipts.get(row) else return findings is none
  if receipt.amount == 0 or book.matches.has(receipt.id) { return findings is none }
  findings is some(found)
    and found.open == left_to_settle(ledger.invoices, book, receipt.customer)
    and found.proposals.are_true_of(receipt, found.open)
}

spec fn are_near(findings: Frozen<Findings>?, tolerance: Tolerance) -> Bool {
  found = findings else return true
  found.proposals.list.all(proposal => -tolerance <= proposal.difference <= tolerance)
}

pub fn App.new(take ledger: Ledger, take book: Book, tolerance: Tolerance) -> App {
  findings = examine(ledger, book, 0, tolerance, proposals.quick)
  var app = App { ledger: Frozen.of(ledger), book: Frozen.of(book), tolerance, findings }
  app.reset_ticks()
  app
}

// This is none only if there are no receipts at all.
pub fn App.receipt(self) -> read Entry? { @ledger.receipts.get(@receipt_row) }

// The selected receipt's match.
pub fn App.matched(self) -> read Match? { @book.matches.get((try @receipt()).id) }

pub fn App.invoice_at(self, row: Size) -> read Entry { @ledger.invoices[@listed.value[row]] }

pub fn App.is_ticked(self, item: Entry) -> Bool { @ticked.value.has(item.id) }

pub fn App.ticked_total(self) -> Money {
  var total: Money = 0
  for _, item in @ticked.value { total += item.amount }
  total
}

pub fn App.proposal_count(self) -> Size { @findings?.proposals.list.size else 0 }

pub fn App.select_receipt(edit self, row: Size) {
  if row == @receipt_row { return }
  @renew_verdict(row, @book, proposals.quick)
  @alerts.restart_reading()  // Otherwise a key that's held down would wipe an alert.
}

pub fn App.select_next_unexplained(edit self) {
  found = next_row(@receipt_row, @ledger.receipts.size, row => {
    receipt = @ledger.receipts[row]
    is_unmatched(receipt, @book.value) or @ledger.is_contradicted(receipt, @book.value)
  })

  if found is some(row) {
    @select_receipt(row)
  } else {
    @notice = :done("Every receipt is matched.")
  }
}

// Looks on from the current row, and around from the top.
fn next_row(current: Size, count: Size, is_wanted: fn(Size) -> Bool) -> Size? {
  for step in 1..=count {
    row = (current + step) % count
    if is_wanted(row) { return row }
  }

  none
}

pub fn App.select_invoice(edit self, row: Size) { @invoice_row = row }

// Ticks the items of this proposal, or nothing if there are no proposals.
pub fn App.select_proposal(edit self, row: Size) {
  @proposal_row = row
  if @findings is some(found) and found.proposals.list.get(row) is some(proposal) {
    @tick_only(proposal.positions.map(at => found.open[at]))
  } else {
    @tick_only([])
  }
}

pub fn App.cycle_proposals(edit self, step: Int) {
  count = @proposal_count()
  if count == 0 { return }
  @select_proposal(
    if @is_by_hand { @proposal_row } else { (@proposal_row + step).floor_mod(count) }
  )
}

// Ticks the selected invoice, or unticks it.
pub fn App.toggle_invoice(edit self) {
  if @invoice_row >= @listed.value.size { return }
  item = copy @invoice_at(@invoice_row)
  if @objection_to(item) is some(objection) {
    @notice = :refused("Not ticked: {objection}.")
    return
  }

  open = open_part(item, @book.value) else panic("there was no objection")
  @is_by_hand = true
  @ticked.edit_value(ticked => {
    if ticked.swap_remove(item.id) is none { ticked[item.id] = open }
  })
}

fn App.objection_to(self, item: Entry) -> Text? {
  receipt = @receipt() else return "there's no receipt"
  if @book.is_matched(receipt) { return Refusal.receipt_used(receipt.id).message() }
  if @book.holdings.get(item.id) is some(holding) {
    if holding.balance == 0 { return "{item.id} is already settled by {holding.payers()}" }
    if not item.has_terms_of(holding.item) { return Refusal.other_terms(item.id).message() }
  }

  if item.customer != receipt.customer { return Refusal.other_customer(item.id).message() }
  if item.amount == 0 or receipt.amount == 0 { "0.00 needs no match" } else { none }
}

pub fn App.clear_ticks(edit self) {
  @ticked = Frozen.of(Map())
  @is_by_hand = true
}

pub fn App.can_search_deeper(self) -> Bool {
  @findings is some(found)
    and found.proposals.verdict is :cut_short(_)
    and found.effort != proposals.deep
}

pub fn App.search_deeper(edit self) { @renew_verdict(@receipt_row, @book, proposals.deep) }

// It sets the row and the book too, since neither may change without a new verdict.
fn App.renew_verdict(edit self, row: Size, take book: Frozen<Book>, effort: Effort) {
  (@receipt_row, @book) = (row, book)
  @findings = examine(@ledger.value, @book.value, row, @tolerance, effort)
  @is_verdict_shown = false
  @reset_ticks()
}

pub fn App.next_scope(edit self) {
  @scope = match @scope {
    :customer => :ticked
    :ticked => :everyone
    :everyone => :customer
  }

  @list_invoices()
}

// What the screen and the report have to say about the work file.
pub fn App.warnings(self) -> List<Text> {
  var lines = @alerts.messages()
  if @doubt is some(reason) { lines.push("This may be out of date: {reason}.") }
  lines
}

pub fn App.record_failed_save(edit self, message: Str) { @alerts.raise(:failed_save, message) }

// Ends Enter's wait for the verdict, unless a dialog was in front of that.
pub fn App.note_verdict_shown(edit self) {
  if @dialog is none { @is_verdict_shown = true }
}

pub fn App.note_alerts_shown(edit self, time: Duration) {
  @alerts.note_pause(time, is_behind_dialog: @dialog is not none)
}

// Clears away what was said before this key.
pub fn App.begin_key(edit self) {
  @notice = none
  @alerts.drop_those_read()
}

pub fn App.open_report(edit self) {
  @dialog = :report(Frozen.of(@warnings() + report.lines(@ledger.value, @book.value, @tolerance)))
}

// The match of the selected receipt to what's ticked, whether or not they agree.
fn App.draft(self) -> Match? {
  claim (result is none) == (@findings is none)
  claim if result is some(matched) {
    @is_as_ticked(matched)
      and matched.items.all(item => matched.share(item) == @book.balance(item))
      and matched.write_off is none
  }

  if @findings is none { return none }
  receipt = try @receipt()
  items = @ledger.invoices.filter(item => item.customer == receipt.customer and @is_ticked(item))
  @book.draft(receipt, items.filter(item => @book.balance(item) != 0))
}

// It holds the ledger's own entries: the selected receipt, all its customer's open items that are
// ticked, and no others.
spec fn App.is_as_ticked(self, matched: Match) -> Bool {
  @ledger.receipts.get(@receipt_row) == matched.receipt
    and matched.items
      == @ledger.invoices
        .filter(item => item.customer == matched.receipt.customer and @ticked.value.has(item.id))
        .filter(item => @book.balance(item) != 0)
}

// An only fit leaves nothing to choose, so Enter needn't wait for that verdict to be shown.
pub fn App.is_ready_for_enter(self) -> Bool {
  claim if result and not @is_verdict_shown {
    @findings is some(found)
      and @receipt() is some(receipt)
      and ways(cents_of(found.open), receipt.amount.units) == 1
  }

  @is_verdict_shown or @findings?.proposals.verdict == :one_fits
}

// Another window's work may have left several fits, where the verdict that was shown didn't say so.
pub fn App.has_gained_choice(self, shown: Findings) -> Bool {
  claim if @findings is some(now)
      and now.open != shown.open
      and shown.proposals.verdict is :one_fits
      and @receipt() is some(receipt) {
    result or ways(cents_of(now.open), receipt.amount.units) <= 1
  }

  shown.proposals.verdict is :nothing_fits | :one_fits | :cut_short(0 | 1)
    and @findings is some(now)
    and now.proposals.verdict is :several_fit(_) | :cut_short(_)
    and now.open != shown.open
}

// The change that settles what's ticked. The book decides whether it may.
pub fn App.acceptance(self, write_off: WriteOff? = none) -> Change? {
  claim (result is none) == (@findings is none)
  claim if result is some(change) {
    change is :accept(matched)
      and @is_as_ticked(matched)
      and matched.items.all(item => matched.share(item) == @book.balance(item))
      and matched.write_off == write_off
  }

  :accept(Match { ..try @draft(), write_off })
}

// The change that makes this payment, and settles the rest of what's ticked.
pub fn App.part_acceptance(self, payment: PartPayment) -> Change? {
  claim (result is none) == (@findings is none)
  claim if result is some(change) {
    change is :pay_part(matched, same)
      and same == payment
      and matched.parts.get(payment.item_id) == payment.paid
      and @is_as_ticked(matched)
      and matched.items.all(
        item => matched.share(item)
          == if item.id == payment.item_id { payment.paid } else { @book.balance(item) }
      )
      and matched.write_off is none
  }

  var matched = try @draft()
  matched.parts[payment.item_id] = payment.paid
  :pay_part(matched, payment)
}

// Takes on the work file's book. `change` is what this window has just saved, if anything.
pub fn App.adopt(edit self, take book: Book, change: Change? = none) {
  claim identical(@book.value, old book)

  // A match that was held is still held, or this window undid it, or there's a new loss to read.
  claim every id, held in (old @book).matches {
    @book.matches.get(id) == held
      or change == :undo(held)
      or (@alerts.count() == (old @alerts).count() + 1 and @alerts.has_unread(:lost_matches))
  }

  var gone = List<Text>()
  for id, held in @book.matches {
    invariant gone.size > 0 or every done, was in @book.matches {
      _rest.has(done) or book.matches.get(done) == was or change == :undo(was)
    }

    if book.matches.get(id) != held and not (change is some(:undo(own)) and own == held) {
      gone.push(id)
    }
  }

  match gone {
    [] => {}
    [id] => @alerts.raise(:lost_matches, "One match, {id}'s, has gone from the work file.")
    [id, ..] => @alerts.raise(
      :lost_matches,
      "{gone.size.with_commas()} matches have gone from the work file, including {id}'s.",
    )
  }

  @doubt = none
  @renew_verdict(@receipt_row, Frozen.of(book), proposals.quick)
}

// Takes on the book as it was saved after a change.
pub fn App.record(edit self, take book: Book, change: Change) {
  @adopt(book, change)
  match change {
    :accept(matched) | :pay_part(matched, _) =>
      @notice = :done("Matched {matched.receipt.id}, and saved.")
    :undo(matched) => {
      @notice = :done("Undid the match of {matched.receipt.id}, and saved.")
      @tick_again(matched)
    }
  }
}

// Takes on the book as it was saved with the batch's matches, apart from those left out.
pub fn App.record_batch(edit self, take book: Book, batch: Batch, left_out: [Text]) {
  @adopt(book)
  count = batch.matches.size - left_out.size
  made = "Matched {count.with_noun("receipt")}" + if count > 0 { ", and saved." } else { "." }
  match left_out {
    [] => @notice = :done(made)
    [id] => @alerts.raise(:receipts_left_out, "{made} 1 couldn't be matched: {id}.")
    [id, ..] => @alerts.raise(
      :receipts_left_out,
      "{made} {left_out.size.with_commas()} couldn't be matched, including {id}.",
    )
  }
}

// Ticks the items of a match that was just undone, so that a slip of the finger loses no work.
fn App.tick_again(edit self, matched: Match) {
  found = copy @findings else return
  ids = Set.of(matched.items.map(item => item.id))
  row = found.proposals.list.find_where(proposal => {
    proposal.positions.size == ids.size and proposal.positions.all(at => ids.has(found.open[at].id))
  })

  if row is some(same) { return @select_proposal(same) }
  @tick_only(found.open.filter(item => ids.has(item.id)))
  @is_by_hand = true
}

// Searches for the receipt in this row, if it needs explaining.
fn examine(
  ledger: Ledger,
  book: Book,
  row: Size,
  tolerance: Tolerance,
  effort: Effort,
) -> Frozen<Findings>? {
  claim are_current(result, ledger, book, row) and are_near(result, tolerance)

  receipt = try ledger.receipts.get(row)
  if not is_unmatched(receipt, book) { return none }
  open = ledger.open_items(book, receipt.customer)
  found = proposals.propose(receipt, open, tolerance, effort)
  Frozen.of(Findings { open, proposals: found, effort })
}

// Ticks the selected receipt's match, or else its likeliest proposal.
fn App.reset_ticks(edit self) {
  if @matched() is some(matched) { @tick_only(matched.items) } else { @select_proposal(0) }
}

fn App.tick_only(edit self, items: [Entry]) {
  @ticked = Frozen.of(Map.of(items, item => (item.id, item)))
  @is_by_hand = false
  @list_invoices()
}

// Lists the invoices that are in scope, and moves to the first that's ticked.
fn App.list_invoices(edit self) {
  var listed = List<Size>()
  for at, item in @ledger.invoices {
    if @is_in_scope(item) { listed.push(at) }
  }

  @invoice_row = listed.find_where(at => @is_ticked(@ledger.invoices[at])) else 0
  @listed = Frozen.of(listed)
}

fn App.is_in_scope(self, item: Entry) -> Bool {
  receipt = @receipt() else return true
  match @scope {
    :customer => item.customer == receipt.customer
    :ticked => @is_ticked(item)
    :everyone => true
  }
}
