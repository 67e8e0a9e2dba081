// What `w`, `p` and `a` ask, or why they can't. question.stet puts the questions in words.
part of app

// Why a key can't do its job.
data Objection { reason: Text }

// Returns the selected receipt less what's ticked, or fails if there's no such difference to clear.
fn App.difference_to_clear(self) -> Money {
  receipt = @receipt() else fail Objection { reason: "there's no receipt" }
  if @book.is_matched(receipt) {
    fail Objection { reason: Refusal.receipt_used(receipt.id).message() }
  }

  if @ticked.value.is_empty() { fail Objection { reason: "nothing is ticked" } }

  difference = receipt.amount - @ticked_total()
  if difference == 0 {
    fail Objection { reason: "there's no difference, so press Enter" }
  }

  difference
}

pub fn App.ask_to_write_off(edit self) {
  difference = @difference_to_clear() catch objection {
    @notice = :refused("Can't write off: {objection.reason}.")
    return
  }

  @dialog = :write_off(difference)
}

// Returns a choice for each ticked invoice that could keep the shortfall open, in the table's
// order.
fn App.part_payments(self) -> List<PartPayment> {
  claim if succeeds {
    result.size > 0 and result.all(choice => choice.paid > 0 and choice.left > 0)
  }

  shortfall = -@difference_to_clear()
  if shortfall < 0 {
    fail Objection { reason: "the receipt is {money.show(-shortfall)} over" }
  }

  found = @findings else panic("there's something to explain")
  choices = found.open.filter_map(open => {
    if not @is_ticked(open.entry) or open.balance <= shortfall { return none }
    PartPayment { item_id: open.entry.id, paid: open.balance - shortfall, left: shortfall }
  })

  if choices.is_empty() {
    fail Objection {
      reason: "no ticked balance is greater than the {money.show(shortfall)} shortfall",
    }
  }

  choices
}

pub fn App.ask_to_pay_part(edit self) {
  choices = @part_payments() catch objection {
    @notice = :refused("Can't part pay: {objection.reason}.")
    return
  }

  last = choices.size - 1
  @dialog = :part_payment(Frozen.of(choices), last)
}

pub fn App.ask_to_match_clear_cut(edit self) {
  deepened: Text? = if @findings?.effort == proposals.deep { @receipt()?.id } else { none }
  batch = Batch.new(@ledger.value, @book.value, deepened)
  if batch.matches.is_empty() {
    @notice = :refused("No receipt is clear-cut.")
  } else {
    @dialog = :clear_cut(Frozen.of(batch))
  }
}
