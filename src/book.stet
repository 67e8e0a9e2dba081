// The matches that the bookkeeper has accepted, and the rules that each one has to meet.
import json { Json }
import ./entries { Entry, has_distinct_ids, is_unchanged }
import ./money { Amount, Money }

pub table Reason | title: Str | key: Char {
  bank_fee       | "bank fee" | 'f'
  discount       | "discount" | 'd'
  other          | "other"    | 'o'
}

// `difference` is the receipt less the items, so it's negative if the receipt is short.
pub data WriteOff { reason: Reason, difference: Money }

// A receipt, and the invoices and credit notes that it pays. It holds whole entries, so that it
// still makes sense when they've left the files or changed there.
pub data Match {
  receipt: Entry,
  items: List<Entry>,

  // What it holds of each invoice that it doesn't hold whole, by id.
  parts: Map<Text, Amount> = Map(),
  write_off: WriteOff? = none,
}

// So a work file with no parts or write-offs is written as it was before there were any.
pub Match is Json { omits_defaults = true }

// How much it holds of one of its items.
pub fn Match.share(self, item: Entry) -> Amount { @parts.get(item.id) else item.amount }

// What's paid on the one invoice that a match leaves open, and what's then left of it.
pub data PartPayment { item_id: Text, paid: Amount, left: Amount }

// What the bookkeeper can do to the book. `accept` settles all of a match's items, and `pay_part`
// all but one.
pub type Action = accept(Match) | pay_part(Match, PartPayment) | undo(Match)

pub type Refusal =
  | nothing_picked
  | receipt_used(Text)
  | already_settled(Text)
  | other_balance(Text, Amount)
  | changed(Text)
  | listed_twice(Text)
  | other_customer(Text)
  | bad_part(Text)
  | unbalanced
  | empty_write_off
  | no_such_match

const max_payers = 5

// An item as its matches have it, what they leave of it, and their receipts.
pub data Holding { item: Entry, balance: Amount, receipt_ids: List<Text> }

// Names the first few receipts.
pub fn Holding.payers(self) -> Text {
  @receipt_ids.first_items(max_payers).join(", ")
    + if @receipt_ids.size > max_payers { " …" } else { "" }
}

// `matches` goes by the receipt's id, and `holdings` by the item's.
pub type Book {
  pub readonly matches: Map<Text, Match> = Map(),
  pub readonly holdings: Map<Text, Holding> = Map(),
}
  claim every id, matched in @matches { matched.receipt.id == id and is_sound(matched) }
  claim every id, matched in @matches {
    every item in matched.items {
      @holdings.get(item.id) is some(holding)
        and is_unchanged(item, holding.item)
        and holding.receipt_ids.has(id)
    }
  }

  // Nothing counts as paid unless a match says so.
  claim every item_id, holding in @holdings {
    holding.receipt_ids.size > 0 and every id in holding.receipt_ids {
      @matches.get(id) is some(matched) and matched.items.any(item => item.id == item_id)
    }
  }

  // No cent is settled twice or lost, and only an invoice can be shared.
  claim every item_id, holding in @holdings {
    held(@matches, item_id) + holding.balance.units == holding.item.amount.units
      and holding.balance >= 0
      and (holding.item.amount > 0 or (holding.balance == 0 and holding.receipt_ids.size == 1))
  }

// The cents that the matches hold of the item with this id.
pub spec fn held(matches: Map<Text, Match>, item_id: Text) -> Int {
  matches.values().sum(matched => held_by(matched, item_id))
}

spec fn held_by(matched: Match, item_id: Text) -> Int {
  item = matched.items.first_where(listed => listed.id == item_id) else return 0
  matched.share(item).units
}

// What a sound match holds of each id.
proof fn shares_by_id(matched: Match) {
  require has_distinct_ids(matched.items)
  claim every item in matched.items { held_by(matched, item.id) == matched.share(item).units }
  claim every id: Text {
    matched.items.any(item => item.id == id) or held_by(matched, id) == 0
  }
}

spec fn is_sound(matched: Match) -> Bool {
  items = matched.items
  items.size > 0
    and items.sum(item => matched.share(item).units) + (matched.write_off?.difference.units else 0)
      == matched.receipt.amount.units
    and matched.write_off?.difference != 0
    and items.all(item => item.customer == matched.receipt.customer)
    and items.all(item => not matched.parts.has(item.id) or 0 < matched.share(item) < item.amount)
    and every i in 0..items.size {
      every j in 0..i { items[i].id != items[j].id }
    }
}

// Two matches share only an invoice, and never more of it than there is.
pub proof fn nothing_is_settled_twice(book: Book, a: Text, i: Size, b: Text, j: Size) {
  require book.matches.has(a) and i < book.matches[a].items.size
  require book.matches.has(b) and j < book.matches[b].items.size

  spec item = book.matches[a].items[i]
  spec shares = (book.matches[a].share(item), book.matches[b].share(book.matches[b].items[j]))
  claim if item.id == book.matches[b].items[j].id and not (a == b and i == j) {
    a != b
      and shares.0 > 0
      and shares.1 > 0
      and shares.0.units + shares.1.units <= item.amount.units
  }

  if item.id == book.matches[b].items[j].id and a != b {
    shares_by_id(book.matches[a])
    shares_by_id(book.matches[b])
    prove book.holdings[item.id].item.amount > 0
    prove every _, matched in book.matches { held_by(matched, item.id) >= 0 }
    two_within_total(book.matches.values(), book.matches[a], book.matches[b], item.id)
  }
}

proof fn two_within_total(all: [Match], a: Match, b: Match, item_id: Text) {
  require all.any(it => identical(it, a))
    and all.any(it => identical(it, b))
    and a.receipt.id != b.receipt.id
  require all.all(matched => held_by(matched, item_id) >= 0)
  claim held_by(a, item_id) + held_by(b, item_id) <= all.sum(matched => held_by(matched, item_id))
}

pub fn Book.new() -> Book { Book {} }

pub fn Book.is_settled(self, item: Entry) -> Bool { @holdings.get(item.id)?.balance == 0 }

// Matches hold some of the item with this id, but not all.
pub fn Book.is_part_paid(self, item: Entry) -> Bool {
  @holdings.get(item.id) is some(holding) and holding.balance != 0
}

pub fn Book.is_matched(self, receipt: Entry) -> Bool { @matches.has(receipt.id) }

// A receipt for 0.00 needs none.
pub fn Book.needs_match(self, receipt: Entry) -> Bool {
  receipt.amount != 0 and not @is_matched(receipt)
}

// What's open of an item as its file now gives it. That's nothing if it has changed since a match
// took some of it.
pub fn Book.balance(self, item: Entry) -> Amount {
  claim result.units
    == if @holds_unchanged(item) { item.amount.units - held(@matches, item.id) } else { 0 }
  claim result == item.amount or result == 0 or 0 < result < item.amount

  holding = @holdings.get(item.id) else return item.amount
  if holding.balance != 0 and item.is_unchanged_from(holding.item) { holding.balance } else { 0 }
}

// The item's amount, date or customer has changed in its file since a match took some of it.
pub fn Book.has_changed(self, item: Entry) -> Bool {
  claim result == not @holds_unchanged(item)

  @holdings.get(item.id) is some(holding) and not item.is_unchanged_from(holding.item)
}

// Each match that holds the item has it with this amount, date and customer.
spec fn Book.holds_unchanged(self, item: Entry) -> Bool {
  every _, matched in @matches {
    every was in matched.items { was.id != item.id or is_unchanged(item, was) }
  }
}

// The match that would hold what's left of each item. It may not agree with the receipt.
pub fn Book.draft(self, take receipt: Entry, take items: List<Entry>) -> Match {
  proved require has_distinct_ids(items)
  claim result.receipt == old receipt and result.items == old items and result.write_off is none
  claim every item in result.items { result.share(item) == @balance(item) }

  var parts = Map<Text, Amount>()
  for at, item in items {
    invariant every done in items[..at] { (parts.get(done.id) else done.amount) == @balance(done) }
    invariant every id, _ in parts { items[..at].any(done => done.id == id) }

    balance = @balance(item)
    if balance != item.amount { parts[item.id] = balance }
  }

  Match { receipt, items, parts }
}

pub fn Book.apply(edit self, action: Action) {
  // A match is saved just if it takes each item's whole balance, less what it says that it leaves.
  claim if action is :accept(matched) {
    succeeds
      == ((old self).admits(matched)
        and matched.items.all(item => matched.share(item) == (old self).balance(item)))
  }

  claim if action is :pay_part(matched, payment) {
    succeeds
      == ((old self).admits(matched) and matched.items.all(item => {
        kept = if item.id == payment.item_id { payment.left.units } else { 0 }
        matched.share(item).units + kept == (old self).balance(item).units
      }))
  }

  // The action is taken, or else the book stays as it was.
  claim if fails { identical(self, old self) }
  claim if succeeds {
    match action {
      :accept(matched) | :pay_part(matched, _) => identical(
        @matches.get(matched.receipt.id),
        matched,
      )
        and not (old @matches).has(matched.receipt.id)
        and @matches.size == (old @matches).size + 1
      :undo(matched) => not @matches.has(matched.receipt.id)
    }
  }

  claim if action is :accept(matched) {
    every id: Text {
      id == matched.receipt.id or identical(@matches.get(id), (old @matches).get(id))
    }
  }

  // An accepted match's items are settled, and so is whatever was before.
  claim if action is :accept(matched) and succeeds {
    matched.items.all(item => @is_settled(item))
      and every id, was in old @holdings { was.balance != 0 or @holdings.get(id)?.balance == 0 }
  }

  match action {
    :accept(matched) => @accept_as_seen(matched, none)
    :pay_part(matched, payment) => @accept_as_seen(matched, payment)
    :undo(matched) => @undo(matched)
  }
}

// The balance that the bookkeeper saw when the match was put together.
fn seen_balance(matched: Match, payment: PartPayment?, item: Entry) -> Money {
  if payment is some(part) and part.item_id == item.id {
    matched.share(item) + part.left
  } else {
    matched.share(item)
  }
}

// Another window may have raised or lowered a balance since it was shown.
fn Book.accept_as_seen(edit self, matched: Match, payment: PartPayment?) {
  if @is_matched(matched.receipt) { fail Refusal.receipt_used(matched.receipt.id) }
  for item in matched.items {
    if @balance(item) != seen_balance(matched, payment, item) { fail @refusal_of(item) }
  }

  @accept(matched)
}

spec fn Book.admits(self, matched: Match) -> Bool {
  is_sound(matched)
    and not @matches.has(matched.receipt.id)
    and matched.items.all(
      item => not @holdings.has(item.id) or 0 < matched.share(item) <= @balance(item)
    )
}

// Records a match, or refuses it and changes nothing. It needn't settle any of its invoices, since
// the matches that paid the rest may have been undone.
pub fn Book.accept(edit self, matched: Match) {
  claim succeeds == (old self).admits(matched)
  claim if succeeds {
    identical(@matches.get(matched.receipt.id), matched)
      and @matches.size == (old @matches).size + 1
  } else {
    identical(self, old self)
  }

  claim every id: Text {
    id == matched.receipt.id or identical(@matches.get(id), (old @matches).get(id))
  }

  receipt = matched.receipt
  if @matches.has(receipt.id) { fail Refusal.receipt_used(receipt.id) }
  if matched.items.first_where(item => not @has_room_for(item, matched.share(item))) is some(item) {
    fail @refusal_of(item)
  }

  check_sound(matched)
  proof shares_by_id(matched)
  prove every id: Text { @holdings.has(id) or held(@matches, id) == 0 }
  prove every item_id, holding in @holdings { holding.item.id == item_id }
  prove every item in matched.items {
    if @holdings.get(item.id) is some(holding) {
      is_unchanged(item, holding.item)
        and 0 < matched.share(item) <= holding.balance
        and holding.item.amount > 0
    }
  }

  hold(edit @holdings, matched)
  prove every item in matched.items {
    @holdings.get(item.id) is some(holding)
      and is_unchanged(item, holding.item)
      and holding.receipt_ids.has(receipt.id)
  }

  prove every item_id, was in old @holdings {
    @holdings.get(item_id) is some(now)
      and now.item == was.item
      and was.receipt_ids.all(id => now.receipt_ids.has(id))
  }

  @matches[receipt.id] = matched
  prove every id: Text {
    held(@matches, id) == held(old @matches, id) + held_by(matched, id)
  }
}

fn Book.has_room_for(self, item: Entry, share: Amount) -> Bool {
  not @holdings.has(item.id) or 0 < share <= @balance(item)
}

// Says why an item hasn't the balance that was wanted.
fn Book.refusal_of(self, item: Entry) -> Refusal {
  if @is_settled(item) { return :already_settled(item.id) }
  balance = @balance(item)
  if balance == 0 { :changed(item.id) } else { :other_balance(item.id, balance) }
}

// The item's holding has gained just this match's share.
spec fn has_gained(now: Holding?, was: Holding?, matched: Match, item: Entry) -> Bool {
  after = now else return false
  before = was else Holding { item, balance: item.amount, receipt_ids: [] }
  after.item == before.item
    and after.balance.units == before.balance.units - matched.share(item).units
    and after.receipt_ids == before.receipt_ids + [matched.receipt.id]
}

fn hold(edit holdings: Map<Text, Holding>, matched: Match) {
  proved require has_distinct_ids(matched.items)
  claim every item in matched.items {
    has_gained(holdings.get(item.id), (old holdings).get(item.id), matched, item)
  }

  claim every id: Text {
    matched.items.any(item => item.id == id) or holdings.get(id) == (old holdings).get(id)
  }

  for at, item in matched.items {
    invariant every done in matched.items[..at] {
      has_gained(holdings.get(done.id), (old holdings).get(done.id), matched, done)
    }

    invariant every id: Text {
      matched.items[..at].any(done => done.id == id) or holdings.get(id) == (old holdings).get(id)
    }

    edit holding = holdings.get_or_insert_by(item.id, () => Holding {
      item,
      balance: item.amount,
      receipt_ids: [],
    })

    holding.balance -= matched.share(item)
    holding.receipt_ids.push(matched.receipt.id)
  }
}

// Removes a match, which gives back just what it held. It has to be the very match that's recorded,
// since another window may have replaced the one that the bookkeeper is looking at.
pub fn Book.undo(edit self, matched: Match) {
  claim succeeds == ((old @matches).get(matched.receipt.id) == matched)
  claim if succeeds { not @matches.has(matched.receipt.id) } else { identical(self, old self) }
  claim every id: Text {
    id == matched.receipt.id or identical(@matches.get(id), (old @matches).get(id))
  }

  receipt_id = matched.receipt.id
  if @matches.get(receipt_id) != matched { fail Refusal.no_such_match }
  release(edit @holdings, @matches[receipt_id])
  prove every item_id, now in @holdings {
    (old @holdings).get(item_id) is some(was)
      and now.item == was.item
      and now.receipt_ids.size > 0
      and now.receipt_ids.all(id => id != receipt_id and was.receipt_ids.has(id))
  }

  prove every item_id, was in old @holdings {
    every id in was.receipt_ids {
      id == receipt_id
        or (@holdings.get(item_id) is some(now)
          and now.item == was.item
          and now.receipt_ids.has(id))
    }
  }

  @matches.retain((id, _) => id != receipt_id)
  proof shares_by_id((old @matches)[receipt_id])
  prove every id: Text {
    held(@matches, id) == held(old @matches, id) - held_by((old @matches)[receipt_id], id)
  }
}

// The item's holding has lost just this match's share, and is gone if there was no other.
spec fn has_lost(now: Holding?, was: Holding?, matched: Match, item: Entry) -> Bool {
  before = was else return false
  others = before.receipt_ids.filter(id => id != matched.receipt.id)
  after = now else return others.size == 0
  after.item == before.item
    and after.balance.units == before.balance.units + matched.share(item).units
    and after.receipt_ids == others
    and others.size > 0
}

fn release(edit holdings: Map<Text, Holding>, matched: Match) {
  proved require has_distinct_ids(matched.items)
  claim every item in matched.items {
    has_lost(holdings.get(item.id), (old holdings).get(item.id), matched, item)
  }

  claim every id: Text {
    matched.items.any(item => item.id == id) or holdings.get(id) == (old holdings).get(id)
  }

  for at, item in matched.items {
    invariant every done in matched.items[..at] {
      has_lost(holdings.get(done.id), (old holdings).get(done.id), matched, done)
    }

    invariant every id: Text {
      matched.items[..at].any(done => done.id == id) or holdings.get(id) == (old holdings).get(id)
    }

    edit holding = holdings[item.id]
    holding.balance += matched.share(item)
    holding.receipt_ids.retain(id => id != matched.receipt.id)
    if holding.receipt_ids.is_empty() { holdings.swap_remove(item.id) }
  }
}

fn check_sound(matched: Match) {
  claim succeeds == is_sound(matched)

  if matched.items.is_empty() { fail Refusal.nothing_picked }

  // A work file can list any amounts, so their total needs more than 64 bits.
  var seen = Set<Text>(), cents: i128 = 0
  for at, item in matched.items {
    invariant every id in seen { matched.items[..at].any(earlier => earlier.id == id) }

    if item.customer != matched.receipt.customer { fail Refusal.other_customer(item.id) }
    if seen.has(item.id) { fail Refusal.listed_twice(item.id) }
    seen.add(item.id)
    if matched.parts.get(item.id) is some(part) and not (0 < part < item.amount) {
      fail Refusal.bad_part(item.id)
    }

    cents += matched.share(item).units
  }

  if matched.write_off is some(write_off) {
    if write_off.difference == 0 { fail Refusal.empty_write_off }
    cents += write_off.difference.units
  }

  if cents != matched.receipt.amount.units { fail Refusal.unbalanced }
}

pub fn Refusal.message(self) -> Text {
  match self {
    :nothing_picked => "no invoices are picked"
    :receipt_used(id) => "{id} is already matched"
    :already_settled(id) => "{id} is already settled"
    :other_balance(id, balance) => "the balance of {id} is now {money.show(balance)}"
    :changed(id) => "{id} has changed since it was part paid"
    :listed_twice(id) => "{id} is listed twice"
    :other_customer(id) => "{id} belongs to another customer"
    :bad_part(id) => "{id} can't be split that way"
    :unbalanced => "the amounts have to agree to the cent"
    :empty_write_off => "there's no difference to write off"
    :no_such_match => "that match has been changed in another window"
  }
}
