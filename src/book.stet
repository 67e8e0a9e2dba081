// The matches that the bookkeeper has accepted, and the rules that each one has to meet.
import ./entries { Entry }
import ./money { Money }

pub table Reason | title: Str | key: Char {
  bank_fee       | "bank fee" | 'f'
  discount       | "discount" | 'd'
  other          | "other"    | 'o'
}

// `difference` is the receipt less the items, so it's negative if the receipt is short.
pub data WriteOff { reason: Reason, difference: Money }

// A receipt, and the invoices and credit notes that it settles. It holds whole entries, so that it
// still makes sense when they've left the files or changed there.
pub data Match { receipt: Entry, items: List<Entry>, write_off: WriteOff? = none }

pub type Change = accept(Match) | undo(Match)

pub type Refusal =
  | nothing_picked
  | receipt_used(Text)
  | already_settled(Text)
  | listed_twice(Text)
  | other_customer(Text)
  | unbalanced
  | empty_write_off
  | no_such_match

// `matches` goes by the receipt's id. `settled_by` gives that id for each settled item's id.
pub type Book {
  pub readonly matches: Map<Text, Match> = Map(),
  pub readonly settled_by: Map<Text, Text> = Map(),
}
  claim every id, matched in @matches { matched.receipt.id == id and is_sound(matched) }
  claim every id, matched in @matches {
    every item in matched.items { @settled_by.get(item.id) == id }
  }

  // Nothing counts as settled unless a match says so.
  claim every item_id, id in @settled_by {
    @matches.get(id) is some(matched) and matched.items.any(item => item.id == item_id)
  }

spec fn is_sound(matched: Match) -> Bool {
  items = matched.items
  items.size > 0
    and items.sum(item => item.amount.units) + (matched.write_off?.difference.units else 0)
      == matched.receipt.amount.units
    and matched.write_off?.difference != 0
    and items.all(item => item.customer == matched.receipt.customer)
    and every i in 0..items.size {
      every j in 0..i { items[i].id != items[j].id }
    }
}

pub proof fn nothing_is_settled_twice(book: Book, a: Text, i: Size, b: Text, j: Size) {
  require book.matches.has(a) and i < book.matches[a].items.size
  require book.matches.has(b) and j < book.matches[b].items.size
  claim if book.matches[a].items[i].id == book.matches[b].items[j].id { a == b and i == j }
}

pub fn Book.new() -> Book { Book {} }

pub fn Book.is_settled(self, item: Entry) -> Bool { @settled_by.has(item.id) }

pub fn Book.is_matched(self, receipt: Entry) -> Bool { @matches.has(receipt.id) }

pub fn Book.apply(edit self, change: Change) {
  match change {
    :accept(matched) => @accept(matched)
    :undo(matched) => @undo(matched)
  }
}

// Records a match, or refuses it and changes nothing.
pub fn Book.accept(edit self, matched: Match) {
  claim succeeds
    == (is_sound(matched)
      and not (old @matches).has(matched.receipt.id)
      and matched.items.all(item => not (old @settled_by).has(item.id)))
  claim if succeeds {
    @matches.get(matched.receipt.id) == matched and @matches.size == (old @matches).size + 1
  } else {
    identical(self, old self)
  }

  claim every id: Text {
    id == matched.receipt.id or @matches.get(id) == (old @matches).get(id)
  }

  receipt = matched.receipt
  if @matches.has(receipt.id) { fail Refusal.receipt_used(receipt.id) }
  if matched.items.first_where(item => @is_settled(item)) is some(item) {
    fail Refusal.already_settled(item.id)
  }

  check_sound(matched)
  mark_settled(edit @settled_by, matched.items, receipt.id)
  @matches[receipt.id] = matched
}

fn mark_settled(edit settled_by: Map<Text, Text>, items: [Entry], receipt_id: Text) {
  claim every item in items { settled_by.get(item.id) == receipt_id }
  claim every id: Text {
    items.any(item => item.id == id) or settled_by.get(id) == (old settled_by).get(id)
  }

  for item in items { settled_by[item.id] = receipt_id }
}

// Removes a match, which opens its items again. It has to be the very match that's recorded, since
// another window may have replaced the one that the bookkeeper is looking at.
pub fn Book.undo(edit self, matched: Match) {
  claim succeeds == ((old @matches).get(matched.receipt.id) == matched)
  claim if succeeds { not @matches.has(matched.receipt.id) } else { identical(self, old self) }
  claim every id: Text {
    id == matched.receipt.id or @matches.get(id) == (old @matches).get(id)
  }

  receipt_id = matched.receipt.id
  if @matches.get(receipt_id) != matched { fail Refusal.no_such_match }
  @settled_by.retain((_, id) => id != receipt_id)
  @matches.retain((id, _) => id != receipt_id)
}

fn check_sound(matched: Match) {
  claim succeeds == is_sound(matched)

  if matched.items.is_empty() { fail Refusal.nothing_picked }

  // A work file can list any amounts, so their total needs more than 64 bits.
  var seen = Set<Text>(), cents: i128 = 0
  for at, item in matched.items {
    invariant every id in seen { matched.items[..at].any(earlier => earlier.id == id) }

    if item.customer != matched.receipt.customer { fail Refusal.other_customer(item.id) }
    if seen.has(item.id) { fail Refusal.listed_twice(item.id) }
    seen.add(item.id)
    cents += item.amount.units
  }

  if matched.write_off is some(write_off) {
    if write_off.difference == 0 { fail Refusal.empty_write_off }
    cents += write_off.difference.units
  }

  if cents != matched.receipt.amount.units { fail Refusal.unbalanced }
}

pub fn Refusal.message(self) -> Text {
  match self {
    :nothing_picked => "no invoices are picked"
    :receipt_used(id) => "{id} is already matched"
    :already_settled(id) => "{id} is already settled"
    :listed_twice(id) => "{id} is listed twice"
    :other_customer(id) => "{id} belongs to another customer"
    :unbalanced => "the amounts have to agree to the cent"
    :empty_write_off => "there's no difference to write off"
    :no_such_match => "that match has been changed in another window"
  }
}
