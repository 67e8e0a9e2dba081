import sim
import system { FakeDisk, FakeLog }
import tasks
import ./book { PartPayment, Reason, Refusal, WriteOff }
import ./helpers { apply, entry, load, part_of }
import ./money { Amount }

with Fs, Disk, FileInfo, FileControl = FakeDisk.new(), Log = FakeLog.new()

fn paying(receipt: Str, invoice: Str) -> Action {
  :accept(Match { receipt: entry(receipt, 5), items: [entry(invoice, 5)] })
}

fn saved() -> Book { load("work") else Book.new() }

fn book_of(item: Entry) -> Book {
  var book = Book.new()
  book.accept(Match { receipt: item, items: [item] })
  book
}

test "a book reads back as it was" (id: Text, customer: Text, amount: Amount, day: u16) {
  book = book_of(entry(names.id(id), amount, Int(day), customer))
  expect decode(encode(book)) == book
  expect decode(encode(book_of(entry(id, amount, Int(day), customer)))) == book
}

test "a write-off reads back to the cent, and is refused if it has been altered" {
  reason = each(Reason.all)
  items = List.filled_by(999, at => entry("I{at}", 9_999_999_999_999.99))
  write_off = WriteOff { reason, difference: -9_989_999_999_999_989.01 }
  book = apply("work", Book.new(), :accept(Match { receipt: entry("R", 1), items, write_off }))
  expect saved() == book and book.matches["R"].write_off == write_off
  io.save("work", io.read_text("work").replace("989.01", "989.02"))
  expect load("work") fails Damaged { .. }
}

test "a file from before write-offs and part payments still opens, and gains no new fields" {
  rest = `"customer": "Ann", "date": "2026-01-01", "amount": 5.00}`
  io.save(
    "work",
    `{"matches": [{"receipt": {"id": "R", ` + rest + `, "items": [{"id": "A", ` + rest + "]}]}",
  )
  expect saved().matches.values() == [Match { receipt: entry("R", 5), items: [entry("A", 5)] }]
  _ = apply("work", Book.new(), paying("S", "B"))
  expect not io.read_text("work").contains(each("parts", "write_off"))
}

test "any id that a file of invoices gives can be saved and read back" (written: Text) {
  // The capital of a dotless i with an accent is two characters that can be one.
  id = each(written, "\u{131}\u{301}", "straße", "ǰ", "\u{a0}é").replace(`"`, `""`)
  items = entries.parse("id,customer,date,amount\n\"{id}\",Ann,2026-01-01,5") catch _ { return }
  book = book_of(items[0])
  expect decode(encode(book)) == book
}

test "a file that breaks a rule is refused, and left as it is" {
  _ = apply("work", apply("work", Book.new(), paying("R", "A")), paying("S", "B"))
  good = io.read_text("work")
  bad = each(
    good.replace(`"B"`, `"A"`),
    good.replace(`"S"`, `"R"`),
    good.replace(`"B"`, `"a"`),
    good.replace(`"B"`, `"A "`),
    good.replace(`"S"`, `"r"`),
    good[..50],
    "",
    "shopping list",
  )
  io.save("work", bad)
  expect load("work") fails Damaged { .. }
  expect apply("work", Book.new(), paying("T", "C")) fails Damaged { .. }
  expect io.read_text("work") == bad
}

// Pays a part of A, which is for 100.00.
fn paying_part(receipt: Str, paid: Amount, left: Amount) -> Action {
  :pay_part(part_of(entry("A", 100), receipt, paid), PartPayment { item_id: "A", paid, left })
}

test "parts read back however their ids are spelled, unless they come to more than the invoice" {
  book =
    apply("work", apply("work", Book.new(), paying_part("R", 60, 40)), paying_part("S", 25, 15))
  good = io.read_text("work")
  io.save("work", each(good, good.replace(`"A"`, `"a"`), good.replace(`"A":`, `"a":`)))
  expect saved() == book
  io.save("work", good.replace("25.00", "40.01"))
  expect load("work") fails Damaged { .. }
}

test "of windows that pay parts of one invoice at once, just one has its way" {
  actions = [paying_part("R", 10, 90), paying_part("S", 20, 80), paying_part("T", 95, 5)]
  var results = List<Bool>()
  simulate(only: [], () => {
    results = tasks.map(actions, action => succeeds_with(action))
  })

  expect results.count(is_saved => is_saved) == 1
  winner = results.find(true) else panic("there is one")
  expect saved().balance(entry("A", 100)).units == [9000, 8000, 500][winner]
}

test "a file can't settle an invoice twice by writing its accent in two ways" {
  _ = apply("work", apply("work", Book.new(), paying("R", "É")), paying("S", "B"))
  io.save("work", io.read_text("work").replace(`"B"`, "\"E\u{301}\""))
  expect load("work") fails Damaged { .. }
}

test "a file that's removed during a session is written again in full" {
  known = apply("work", Book.new(), paying("R", "A"))
  io.remove("work")
  _ = apply("work", known, paying("S", "B"))
  expect saved().matches.keys() == ["R", "S"]
}

// Returns whether the change was reported as saved.
fn succeeds_with(action: Action) -> Bool {
  _ = apply("work", Book.new(), action) catch _ { return false }
  true
}

test "of windows that save at once, just one settles an invoice, and none loses another's work" {
  actions = [paying("R", "A"), paying("S", "A"), paying("T", "B")]
  results = tasks.map(actions, action => succeeds_with(action))
  expect results[0] != results[1] and results[2]
  expect saved().matches.size == 2
}

test "in whatever order windows accept and undo, each that's told it saved has its way" {
  _ = apply("work", Book.new(), paying("R", "A"))
  undo: Action = :undo(saved().matches["R"])
  actions = [undo, undo, paying("S", "A"), paying("T", "A"), paying("U", "B")]
  var results = List<Bool>()
  simulate(only: [], () => {
    results = tasks.map(actions, action => succeeds_with(action))
  })

  // A is free only once R is undone, so it may be that neither S nor T gets it.
  expect results[0] != results[1] and not (results[2] and results[3]) and results[4]
  book = saved()
  expect ["R", "S", "T", "U"].map(id => book.matches.has(id))
    == [false, results[2], results[3], true]
}

test "whatever fails during an undo, it's done if it was reported, and other matches stay" {
  known = apply("work", apply("work", Book.new(), paying("R", "A")), paying("S", "B"))
  simulate(() => sim.with_crashes(() => {
    if succeeds_with(:undo(known.matches["R"])) { Log.line("undone") }
  }))

  Disk.restart(Sim.below(9))
  book = saved()
  expect book.matches.get("S") == known.matches["S"]
  if Log.lines.has("undone") { expect not book.matches.has("R") }
}

test "whatever fails, the file can be read and has every match that was reported as saved" {
  simulate(() => sim.with_crashes(() => {
    for id in ["A", "B", "C"] {
      if succeeds_with(paying("R{id}", id)) { Log.line("saved {id}") }
    }
  }))

  Disk.restart(Sim.below(9))
  book = saved()
  for id in ["A", "B", "C"] {
    if Log.lines.has("saved {id}") { expect book.holdings.get(id)?.receipt_ids == ["R{id}"] }
  }
}

test "a file is decoded again only if it has changed, however slightly" {
  var work = WorkFile.new("work")
  _ = work.apply(Book.new(), :single(paying("R", "A")))
  expect work.load() is none

  io.save("work", io.read_text("work").replace(`"A"`, `"B"`))
  expect work.load()?.holdings.keys() == ["B"]
  expect work.load() is none
}

test "a damaged file is refused at every look, until it's mended" {
  var work = WorkFile.new("work")
  (book, _) = work.apply(Book.new(), :single(paying("R", "A")))
  good = io.read("work")
  io.save("work", "oops")
  for _ in 0..2 { expect work.load() fails Damaged { .. } }
  io.save("work", good)
  expect work.load() == book
  expect work.load() is none
}

// Matches RA to A, RB to B and RC to C. Returns how many of those it reported as saved.
fn save_batch() -> Int {
  rows: List<(Text, Amount)> = [("A", 5), ("B", 7), ("C", 9)]
  invoices = rows.map(((id, amount)) => entry(id, amount))
  ledger = Ledger.new(invoices, rows.map(((id, amount)) => entry("R{id}", amount)), Book.new())
  var work = WorkFile.new("work")
  batch = Frozen.of(Batch.new(ledger, Book.new()))
  (_, left_out) = work.apply(Book.new(), :batch(batch, Frozen.of(ledger))) catch _ { return 0 }
  3 - left_out.size
}

test "whatever fails, the file has all of a batch or none, and all if that was reported" {
  _ = apply("work", Book.new(), paying("S", "D"))
  simulate(() => sim.with_crashes(() => {
    if save_batch() > 0 { Log.line("saved") }
  }))

  Disk.restart(Sim.below(9))
  ids = saved().matches.keys()
  expect ids == ["S", "RA", "RB", "RC"] or (ids == ["S"] and not Log.lines.has("saved"))
}

test "of windows that save batches and a match at once, each has just what it's told" {
  var counts = List<Int>()
  simulate(only: [], () => {
    counts = tasks.map([true, true, false], is_batch => {
      if is_batch { save_batch() } else if succeeds_with(paying("S", "A")) { 1 } else { 0 }
    })
  })

  expect counts.sorted() == if counts[2] == 1 { [0, 1, 2] } else { [0, 0, 3] }
  expect saved().matches.keys() == [if counts[2] == 1 { "S" } else { "RA" }, "RB", "RC"]
}
