// A plain model of what one window knows. It follows SPEC.md, README.md and NOTES.md, and calls
// none of the code that it checks.
import ../book { Match, PartPayment, Reason }
import ../entries { Entry }
import ../money { Money }
import ./work { Condition }

pub const tolerance: Money = 0.02

// What's being asked. After `w` and `p`, the match holds the balance of each ticked item.
pub type Question =
  | undo(Match)
  | write_off(Match, Money)
  | part(Match, List<PartPayment>, Size)
  | clear_cut(List<Match>)

// What a key did that I have to be told of. The ids are receipts'.
pub type ExpectedAlert =
  | gone(List<Text>)
  | failed_save(Condition)
  | left_out(made: Int, ids: List<Text>)

// The model of one window: the files as it read them, and the matches as it last saw them.
pub data Model {
  invoices: List<Entry>,
  receipts: List<Entry>,
  ids_in_files: List<Text>,
  matches: Map<Text, Match>,
  question: Question? = none,
  may_be_stale: Bool = false,

  // I've had a look at the selected receipt's verdict since it was worked out.
  has_seen_verdict: Bool = false,

  // Each stays until it has been read.
  alerts: List<ExpectedAlert> = [],
}

pub fn Model.new(invoices: [Entry], receipts: [Entry], matches: Map<Text, Match>) -> Model {
  var listed = copy receipts
  for id, matched in matches {
    is_needed = matched.items.any(item => invoices.any(other => other.id == item.id))
    if is_needed and not receipts.any(receipt => receipt.id == id) { listed.push(matched.receipt) }
  }

  all = invoices + listed
  Model {
    invoices: tidied(invoices, all),
    receipts: tidied(listed, all),
    ids_in_files: (invoices + receipts).map(it => it.id),
    matches,
  }
}

fn tidied(list: [Entry], all: [Entry]) -> List<Entry> {
  respelled = list.map(item => {
    first = all.first_where(other => other.customer.equals_no_case_ascii(item.customer))
    Entry { ..item, customer: first?.customer else panic("it's one of them") }
  })

  respelled.sorted_by(item => item.date)
}

pub fn held_in(matched: Match, item: Entry) -> Money { matched.parts.get(item.id) else item.amount }

// One match's hold on an item, and the item as that match has it.
pub data Hold { receipt_id: Text, item: Entry, amount: Money }

pub fn Model.holds(self, id: Str) -> List<Hold> {
  @matches.values().filter_map(matched => {
    item = try matched.items.first_where(it => it.id == id)
    Hold { receipt_id: matched.receipt.id, item, amount: held_in(matched, item) }
  })
}

// What the matches leave of an item, if it's as they have it.
pub fn Model.left_of(self, item: Entry) -> Money {
  item.amount - @holds(item.id).sum(hold => hold.amount)
}

// What's open of an item as its file gives it.
pub fn Model.balance(self, item: Entry) -> Money {
  if @holds(item.id).any(hold => differ(hold.item, item)) { 0 } else { @left_of(item) }
}

pub fn Model.total_balance(self, items: [Entry]) -> Money { items.sum(item => @balance(item)) }

pub fn Model.open(self) -> List<Entry> { @invoices.filter(item => @balance(item) != 0) }

pub fn Model.open_for(self, receipt: Entry) -> List<Entry> {
  @open().filter(item => item.customer == receipt.customer)
}

pub fn Model.is_unmatched(self, receipt: Entry) -> Bool {
  receipt.amount != 0 and not @matches.has(receipt.id)
}

pub fn Model.has_changed(self, matched: Match) -> Bool {
  now = @invoices + @receipts
  ([matched.receipt] + matched.items).any(was => now.any(it => it.id == was.id and differ(it, was)))
}

// Each change to the match's entries, in the order in which they're to be told.
pub fn Model.changes(self, matched: Match) -> List<Text> {
  var amounts = List<Text>(), customers = List<Text>(), dates = List<Text>()
  for was in [matched.receipt] + matched.items {
    now = copy ((@invoices + @receipts).first_where(it => it.id == was.id) else continue)
    if now.amount != was.amount {
      amounts.push("{was.id} was {was.amount} and is now {now.amount}")
    }

    if not now.customer.equals_no_case_ascii(was.customer) {
      customers.push("{was.id} belonged to {was.customer} and now belongs to {now.customer}")
    }

    if now.date != was.date {
      dates.push("{was.id} was dated {was.date} and is now dated {now.date}")
    }
  }

  amounts + customers + dates
}

// The match's entries that aren't in the files.
pub fn Model.missing(self, matched: Match) -> List<Entry> {
  ([matched.receipt] + matched.items).filter(it => not @ids_in_files.has(it.id))
}

pub fn differ(a: Entry, b: Entry) -> Bool {
  a.amount != b.amount or a.date != b.date or not a.customer.equals_no_case_ascii(b.customer)
}

// How many combinations fit the receipt exactly, and how many are near misses.
pub fn Model.counts(self, receipt: Entry) -> (Int, Int) {
  var by_total = Map<Int, Int>()
  for item in @open_for(receipt) {
    cents = @balance(item).units
    for total, count in copy by_total { by_total.get_or_insert(total + cents, 0) += count }

    by_total.increment(cents)
  }

  var fits = 0, near = 0
  for total, count in by_total {
    gap = (receipt.amount.units - total).abs()
    if gap == 0 { fits += count } else if gap <= tolerance.units { near += count }
  }

  (fits, near)
}

// The match that holds the balance of each of these open items, which are in the table's order.
pub fn Model.draft(self, receipt: Entry, items: [Entry]) -> Match {
  part_paid = items.filter(item => @balance(item) != item.amount)
  Match { receipt, items: copy items, parts: Map.of(part_paid, item => (item.id, @balance(item))) }
}

// Each receipt that only one combination fits, with that one, in the table's order.
pub fn Model.clear_cut(self) -> List<Match> {
  receipts = @receipts.filter(receipt => @is_unmatched(receipt) and @counts(receipt).0 == 1)
  receipts.map(receipt => {
    var by_total = Map<Int, List<Entry>>()
    by_total[0] = []
    for item in @open_for(receipt) {
      cents = @balance(item).units
      for total, items in copy by_total { by_total[total + cents] = items + [item] }
    }

    @draft(receipt, by_total[receipt.amount.units])
  })
}

pub const reasons: List<(Text, Reason, Text)> = [
  ("f", :bank_fee, "bank fee"),
  ("d", :discount, "discount"),
  ("o", :other, "other"),
]
