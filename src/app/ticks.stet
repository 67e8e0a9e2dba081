// Which items are ticked, by a proposal or by hand, and the match that they make.
part of app

pub fn App.is_ticked(self, item: Entry) -> Bool { @ticked.value.has(item.id) }

pub fn App.ticked_total(self) -> Money {
  var total: Money = 0
  for _, amount in @ticked.value { total += amount }
  total
}

pub fn App.proposal_count(self) -> Size { @findings?.proposals.list.size else 0 }

// Ticks the items of this proposal, or nothing if there are no proposals.
pub fn App.select_proposal(edit self, row: Size) {
  @proposal_row = row
  if @findings is some(found) and found.proposals.list.get(row) is some(proposal) {
    @tick_only(Map.of(proposal.positions, at => tick_of(found.open[at])))
  } else {
    @tick_only(Map())
  }
}

pub fn App.cycle_proposals(edit self, step: Int) {
  count = @proposal_count()
  if count == 0 { return }
  @select_proposal(
    if @is_by_hand { @proposal_row } else { (@proposal_row + step).floor_mod(count) }
  )
}

// Ticks the selected invoice, or unticks it.
pub fn App.toggle_invoice(edit self) {
  if @invoice_row >= @listed.value.size { return }
  item = copy @invoice_at(@invoice_row)
  if @objection_to(item) is some(objection) {
    @notice = :refused("Not ticked: {objection}.")
    return
  }

  balance = @book.balance(item)
  @is_by_hand = true
  @ticked.edit_value(ticked => {
    if ticked.swap_remove(item.id) is none { ticked[item.id] = balance }
  })
}

fn App.objection_to(self, item: Entry) -> Text? {
  receipt = @receipt() else return "there's no receipt"
  if @book.is_matched(receipt) { return Refusal.receipt_used(receipt.id).message() }
  if @book.holdings.get(item.id) is some(holding) and holding.balance == 0 {
    return "{item.id} is already settled by {holding.payers()}"
  }

  if @book.has_changed(item) { return Refusal.changed(item.id).message() }
  if item.customer != receipt.customer { return Refusal.other_customer(item.id).message() }
  if item.amount == 0 or receipt.amount == 0 { "0.00 needs no match" } else { none }
}

pub fn App.clear_ticks(edit self) {
  @ticked = Frozen.of(Map())
  @is_by_hand = true
}

// Ticks the selected receipt's match, or else its likeliest proposal.
fn App.reset_ticks(edit self) {
  matched = @matched() else return @select_proposal(0)
  @tick_only(Map.of(matched.items, item => (item.id, matched.share(item))))
}

// Ticks the items of a match that was just undone, so that a slip of the finger loses no work.
fn App.tick_again(edit self, matched: Match) {
  found = copy @findings else return
  ids = Set.of(matched.items.map(item => item.id))
  row = found.proposals.list.find_where(proposal => {
    proposal.positions.size == ids.size
      and proposal.positions.all(at => ids.has(found.open[at].entry.id))
  })

  if row is some(same) { return @select_proposal(same) }
  @tick_only(Map.of(found.open.filter(open => ids.has(open.entry.id)), open => tick_of(open)))
  @is_by_hand = true
}

fn tick_of(open: OpenItem) -> (Text, Amount) { (open.entry.id, open.balance) }

fn App.tick_only(edit self, take amounts: Map<Text, Amount>) {
  @ticked = Frozen.of(amounts)
  @is_by_hand = false
  @list_invoices()
}

// The match of the selected receipt to what's ticked, whether or not they agree.
fn App.draft(self) -> Match? {
  claim (result is none) == (@findings is none)
  claim if result is some(matched) {
    @is_as_ticked(matched)
      and matched.items.all(item => matched.share(item) == @book.balance(item))
      and matched.write_off is none
  }

  if @findings is none { return none }
  receipt = try @receipt()
  items = @ledger.invoices.filter(item => item.customer == receipt.customer and @is_ticked(item))
  @book.draft(receipt, items.filter(item => @book.balance(item) != 0))
}

// It holds the ledger's own entries: the selected receipt, all its customer's open items that are
// ticked, and no others.
spec fn App.is_as_ticked(self, matched: Match) -> Bool {
  @ledger.receipts.get(@receipt_row) == matched.receipt
    and matched.items
      == @ledger.invoices
        .filter(item => item.customer == matched.receipt.customer and @ticked.value.has(item.id))
        .filter(item => @book.balance(item) != 0)
}

// The action that settles what's ticked. The book decides whether it may.
pub fn App.acceptance(self, write_off: WriteOff? = none) -> Action? {
  claim (result is none) == (@findings is none)
  claim if result is some(action) {
    action is :accept(matched)
      and @is_as_ticked(matched)
      and matched.items.all(item => matched.share(item) == @book.balance(item))
      and matched.write_off == write_off
  }

  :accept(Match { ..try @draft(), write_off })
}

// The action that makes this payment, and settles the rest of what's ticked.
pub fn App.part_acceptance(self, payment: PartPayment) -> Action? {
  claim (result is none) == (@findings is none)
  claim if result is some(action) {
    action is :pay_part(matched, same)
      and same == payment
      and matched.parts.get(payment.item_id) == payment.paid
      and @is_as_ticked(matched)
      and matched.items.all(
        item => matched.share(item)
          == if item.id == payment.item_id { payment.paid } else { @book.balance(item) }
      )
      and matched.write_off is none
  }

  var matched = try @draft()
  matched.parts[payment.item_id] = payment.paid
  :pay_part(matched, payment)
}
