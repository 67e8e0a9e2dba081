// What's asked before a write-off, a part payment, a batch of matches or an undo that would lose
// something for good.
import extra/term_ui as ui
import extra/tui
import ./book { PartPayment, Reason }
import ./clear_cut { Batch }
import ./entries { Entry }
import ./ledger { Absence }
import ./money { Money }
import ./styles

// The columns that the ids share. With more, the question might not fit the smallest screen.
const room_for_ids = 150

pub fn show_write_off(receipt: Entry, difference: Money) {
  id = tui.truncate(receipt.id, room_for_ids)
  ui.text("{money.show_difference(difference)} on {id}.", style: styles.heading)
  ui.text("To write that off and settle what's ticked, say why:")
  ui.text(
    Reason.all.map(reason => "{reason.key} {reason.title}").join("   "),
    style: styles.caution,
  )
  ui.text("Any other key cancels.", style: styles.caution)
}

// It's choice `number` of `count`.
pub fn show_part_payment(payment: PartPayment, number: Size, count: Size) {
  (paid, left) = (money.show(payment.paid), money.show(payment.left))
  id = tui.truncate(payment.item_id, room_for_ids)
  ui.text("{paid} is paid and {left} is left on {id}.", style: styles.heading)
  ui.text("Any other ticked items are settled.")
  if count > 1 {
    ui.text("← → choose the invoice: {number} of {count}.", style: styles.caution)
  }

  ui.text("y saves it. Any other key cancels.", style: styles.caution)
}

pub fn show_clear_cut(batch: Batch) {
  count = batch.matches.size.with_noun("receipt")
  ui.text("{count}, totaling {money.show(batch.total)}.", style: styles.heading)
  ui.text("Each gets its only exact fit, whatever is ticked.")
  ui.text("y matches and saves. Any other key cancels.", style: styles.caution)
}

pub fn show_undo(absences: [Absence]) {
  for absence in absences { ui.text(warning(absence, room_for_ids / absences.size)) }
  ui.text("y undoes it. Any other key keeps it.", style: styles.caution)
}

fn warning(absence: Absence, id_width: Size) -> Text {
  match absence {
    :receipt(receipt) =>
      "{tui.truncate(receipt.id, id_width)} is no longer in the file of receipts. "
        + "Once you quit, its {money.show(receipt.amount)} will be in no later session or report."
    :item(item) => "{tui.truncate(item.id, id_width)} is no longer in the file of invoices, "
      + "so the match can't be made again."
  }
}
