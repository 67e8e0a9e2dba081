// Works out whatever is still unexplained. report.stet puts it in words.
import ./book { Book, WriteOff }
import ./changes { Change, has_every_change, is_match_unchanged, suspended_balances }
import ./entries { Entry }
import ./ledger { Ledger }
import ./money { Amount, Money, Tolerance }
import ./open_items { OpenItem, at_balance, left_to_settle }
import ./proposals { Effort, Verdict, cents_of, is_true }
import ./ways { fits_are_counted, ways }

// The receipts share this many steps, so that a long report doesn't take minutes.
const total_steps = 1 << 25
const min_steps = 1 << 10

// About what it costs to prepare one open item for a search.
const steps_per_item = 16

// A near miss is given only if no exact fit was found.
pub type Finding = no_open_items | not_searched | searched(Verdict, NearMiss?)

pub data NearMiss { difference: Money, reason: Text }

pub data Unmatched { receipt: Entry, finding: Finding }

// `left` has the balances of the match's part-paid invoices that have changed, by id.
pub data ChangedMatch { receipt_id: Text, changes: List<Change>, left: Map<Text, Amount> }

pub data WrittenOff { receipt: Entry, write_off: WriteOff }

// The earlier ones are those whose receipts have left the file.
pub data WriteOffs { earlier: List<WrittenOff>, current: List<WrittenOff> }

pub data Unexplained {
  unmatched: List<Unmatched>,
  changed_matches: List<ChangedMatch>,
  open: List<OpenItem>,
}

spec fn Finding.is_true_of(self, receipt: Entry, open: [OpenItem]) -> Bool {
  match self {
    :no_open_items => open.size == 0
    :not_searched => true
    :searched(verdict, near) => is_true(verdict, ways(cents_of(open), receipt.amount.units))
      and (near?.is_true_of(receipt, open) else true)
  }
}

// Some combination is off by just this much.
spec fn NearMiss.is_true_of(self, receipt: Entry, open: [OpenItem]) -> Bool {
  @difference != 0 and ways(cents_of(open), receipt.amount.units - @difference.units) >= 1
}

// It has all of its match's changes.
spec fn ChangedMatch.is_complete(self, ledger: Ledger, book: Book) -> Bool {
  book.matches.get(@receipt_id) is some(matched) and has_every_change(@changes, matched, ledger)
}

pub fn gather(ledger: Ledger, book: Book, tolerance: Tolerance) -> Unexplained {
  // Just the receipts that no match holds are listed, apart from those for 0.00, and every balance.
  claim result.unmatched.map(row => row.receipt)
    == ledger.receipts.filter(receipt => receipt.amount != 0 and not book.matches.has(receipt.id))
  claim result.open == at_balance(ledger.invoices, book)

  // A receipt that isn't listed has a match which still holds, or else that match is listed.
  claim every id, matched in book.matches {
    is_match_unchanged(matched, ledger) != result.changed_matches.any(row => row.receipt_id == id)
  }

  claim result.changed_matches.all(row => row.is_complete(ledger, book))

  // Each verdict is about all that the customer has left to settle, as it is on the screen.
  claim every row in result.unmatched {
    row.finding.is_true_of(row.receipt, left_to_settle(ledger.invoices, book, row.receipt.customer))
  }

  receipts = ledger.receipts.filter(receipt => book.needs_match(receipt))
  open = open_items.all(ledger, book)
  by_customer = open_items.by_customer(open)
  prove every receipt in receipts {
    (by_customer.get(receipt.customer) else [])
      == left_to_settle(ledger.invoices, book, receipt.customer)
  }

  steps = (total_steps / max(receipts.size, 1)).clamp(min_steps, proposals.quick.steps)
  effort = Effort { ..proposals.quick, steps }
  unmatched = receipts.map(receipt => Unmatched {
    receipt,
    finding: match by_customer.get(receipt.customer) {
      some(items) => examine(receipt, items, tolerance, effort)
      none => :no_open_items
    },
  })

  Unexplained { unmatched, changed_matches: changed_matches(ledger, book), open }
}

fn examine(receipt: Entry, open: [OpenItem], tolerance: Tolerance, effort: Effort) -> Finding {
  claim result.is_true_of(receipt, open)

  if open.size * steps_per_item > effort.steps { return :not_searched }

  found = proposals.propose(receipt, open, tolerance, effort)
  if found.list.first() is some(best) and not best.is_exact() {
    proof fits_are_counted(
      cents_of(open),
      [best.positions],
      receipt.amount.units - best.difference.units,
    )
    :searched(found.verdict, NearMiss { difference: best.difference, reason: best.reason(open) })
  } else {
    :searched(found.verdict, none)
  }
}

pub fn write_offs(ledger: Ledger, book: Book) -> WriteOffs {
  // Each write-off is in just one list, once.
  claim result.earlier.size + result.current.size
    == book.matches.values().count(matched => matched.write_off is not none)
  claim every id, matched in book.matches {
    if matched.write_off is some(write_off) {
      row = WrittenOff { receipt: matched.receipt, write_off }
      if ledger.is_in_receipts_file(id) { result.current.has(row) } else { result.earlier.has(row) }
    }
  }

  claim is_by_date(result.earlier) and is_by_date(result.current)

  all = all_write_offs(book)
  WriteOffs {
    earlier: all.filter(row => not ledger.is_in_receipts_file(row.receipt.id)),
    current: all.filter(row => ledger.is_in_receipts_file(row.receipt.id)),
  }
}

spec fn is_by_date(rows: [WrittenOff]) -> Bool {
  every j in 0..rows.size {
    every i in 0..j { rows[i].receipt.date <= rows[j].receipt.date }
  }
}

fn all_write_offs(book: Book) -> List<WrittenOff> {
  claim result.size == book.matches.values().count(matched => matched.write_off is not none)
  claim every _, matched in book.matches {
    if matched.write_off is some(write_off) {
      result.has(WrittenOff { receipt: matched.receipt, write_off })
    }
  }

  claim is_by_date(result)

  var found = List<WrittenOff>()
  for _, matched in book.matches {
    if matched.write_off is some(write_off) {
      found.push(WrittenOff { receipt: matched.receipt, write_off })
    }
  }

  found.sort_by(row => (row.receipt.date, row.receipt.id[..]))
  found
}

fn changed_matches(ledger: Ledger, book: Book) -> List<ChangedMatch> {
  claim every id, matched in book.matches {
    is_match_unchanged(matched, ledger) != result.any(row => row.receipt_id == id)
  }

  claim result.all(row => row.is_complete(ledger, book))

  var found = List<ChangedMatch>()
  for receipt_id, matched in book.matches {
    invariant every row in found { not _rest.has(row.receipt_id) }
    invariant every id, done in book.matches {
      _rest.has(id) or is_match_unchanged(done, ledger) != found.any(row => row.receipt_id == id)
    }

    listed = changes.in_match(matched, ledger)
    if not listed.is_empty() {
      found.push(ChangedMatch {
        receipt_id,
        changes: listed,
        left: suspended_balances(matched, ledger, book),
      })
    }
  }

  found
}
