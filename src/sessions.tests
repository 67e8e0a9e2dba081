// Presses random keys in two windows, which are closed and opened again while the files change,
// and the work file is removed, spoiled and put back. After each key, what's on the screen and in
// the work file is compared with a plain model.
//
// The model follows SPEC.md and NOTES.md, and calls none of the code that it checks. It leaves the
// cursor to the program, and reads the selected receipt and the ticks from the screen.
import random
import system { FakeDisk }
import extra/term_ui as ui
import ./app { App }
import ./book { Book, Change, Match, PartPayment, WriteOff }
import ./entries { Entry }
import ./helpers { entry }
import ./ledger { Ledger }
import ./money { Money }
import ./report
import ./sessions/checks { check_panel, check_report, check_tables, in_words, tells_of }
import ./sessions/model { Model, Question, held_in, reasons, tolerance }
import ./sessions/screen { Screen }
import ./sessions/work { Condition, Work }
import ./tests/keys_and_words { down, left, right, up }
import ./view
import ./work_file { WorkFile }

with Fs, Disk, FileInfo, FileControl = FakeDisk.new()

// Few customers and small amounts, so that receipts compete for the same invoices.
data Row { customer: Customer, cents: Cents, day: Day }
type Cents = Int where -2 <= it <= 4
type Day = Int where 0 <= it <= 2
type Rows = List<Row> where it.size <= 6

table Customer | spelling: Str {
  ann          | "Ann"
  ann_at_bank  | "ANN"
  bob          | "Bob"
}

fn Row.named(self, id: Str) -> Entry { entry(id, Money.units(@cents), @day, @customer.spelling) }

fn numbered(prefix: Str, rows: [Row]) -> List<Entry> {
  List.filled_by(rows.size, at => rows[at].named("{prefix}{at}"))
}

// The model of the files, of the work file and of each window, beside the real windows.
type Office {
  invoices: List<Entry>,
  receipts: List<Entry>,
  work: Work = Work {},
  windows: List<Window> = [],
}

type Window { app: App, file: WorkFile, session: ui.Session, model: Model, screen: Screen }

fn Window.type_keys(edit self, keys: Str) {
  @session.send_keys(keys)
  frame = @session.render((edit provider) => with ui.View = edit provider {
    view.show(edit @app, edit @file)
  })

  @screen = Screen.new(frame.text())
}

fn Window.check(self) {
  expect @app.book.matches == @model.matches
  expect @screen.has("may be out of date") == @model.may_be_stale
  signs = [" gone ", "Saving failed", "Not done, as", " couldn't "]
  told = @screen.lines.filter(line => signs.any(sign => line.contains(sign)))
  expect told.size == @model.alerts.size
  for at, line in told { expect tells_of(line, @model.alerts[at]) }

  expect @screen.has("Undo this match?") == (@model.question is some(:undo(_)))
  expect @screen.has("Write off the difference?") == (@model.question is some(:write_off(_, _)))
  expect @screen.has("Take a part payment?") == (@model.question is some(:part(_, _, _)))
  expect @screen.has("Match the clear-cut receipts?") == (@model.question is some(:clear_cut(_)))
  match @model.question {
    some(:clear_cut(counted)) => {
      total = counted.sum(matched => matched.receipt.amount)
      expect @screen.has("{counted.size.with_noun("receipt")}, totaling {total}.")
    }
    some(:undo(matched)) =>
      expect @model.missing(matched).any(it => @screen.has("{it.id} is no longer in the file of"))
    some(:write_off(draft, difference)) =>
      expect @screen.has("{in_words(difference)} on {draft.receipt.id}.")
    some(:part(_, choices, at)) => {
      part = choices[at]
      expect @screen.has("{part.paid} is paid and {part.left} is left on {part.item_id}.")
    }
    none => {}
  }

  // However the matches came about, they never hold more of an invoice than there is.
  for _, matched in @model.matches {
    for item in matched.items {
      expect @model.left_of(item) == 0 or 0 < @model.left_of(item) < item.amount
    }
  }

  if @app.dialog is none {
    check_tables(@screen, @model)
    check_panel(@screen, @model)
  }

  if @app.dialog is some(:report(_)) {
    // The dialog has a title above the report, and a hint below it.
    check_report(Screen { lines: @screen.lines[1..@screen.lines.size - 1] }, @model)
  }
}

// Opens a window in front, and closes the one at the back if that makes three.
fn Office.open_window(edit self) {
  if @work.is_spoiled() { @work.become(:sound) }  // The program would refuse to start.
  var file = WorkFile.new("work")
  book = file.load() else Book.new()
  ledger = Ledger.new(@invoices, @receipts, book)
  var window = Window {
    app: App.new(ledger, book, tolerance),
    file,
    session: ui.Session.new((200, 50)),  // room for every row, and every id in a proposal
    model: Model.new(
      @invoices,
      @receipts,
      if @work.condition is :sound { @work.matches } else { Map() },
    ),
    screen: Screen { lines: [] },
  }

  window.type_keys("")
  window.check()
  check_report(Screen.new(report.lines(ledger, book, tolerance).join("\n")), window.model)
  @windows.insert(0, window)
  @windows.truncate(2)
}

// What `w` or `p` asks, if it can.
fn question_for(key: Str, draft: Match) -> Question? {
  short = draft.items.sum(item => held_in(draft, item)) - draft.receipt.amount
  if draft.items.is_empty() or short == 0 { return none }
  if key == "w" { return :write_off(draft, -short) }

  choices = draft.items
    .filter(item => 0 < short < held_in(draft, item))
    .map(item => PartPayment { item_id: item.id, paid: held_in(draft, item) - short, left: short })
  if choices.is_empty() { none } else { :part(draft, choices, choices.size - 1) }
}

fn Model.answer(edit self, question: Question, key: Str) -> Change? {
  match question {
    :clear_cut(_) => none  // It's more than one change, so `Office.press` sees to it.
    :undo(matched) => if key == "y" { :undo(matched) } else { none }
    :write_off(draft, difference) => {
      reason = (try reasons.first_where(row => row.0 == key)).1
      :accept(Match { ..draft, write_off: WriteOff { reason, difference } })
    }
    :part(draft, choices, at) => {
      if key == right {
        @question = :part(draft, choices, if at + 1 == choices.size { 0 } else { at + 1 })
      }

      if key == left {
        @question = :part(draft, choices, if at == 0 { choices.size - 1 } else { at - 1 })
      }

      if key != "y" { return none }
      var matched = copy draft
      matched.parts[choices[at].item_id] = choices[at].paid
      :pay_part(matched, choices[at])
    }
  }
}

fn Window.is_too_soon_for_enter(self) -> Bool {
  @app.dialog is none
    and not @model.has_seen_verdict
    and @screen.receipt(@model) is some(receipt)
    and @model.is_unmatched(receipt)
    and @model.counts(receipt).0 != 1
}

// The change that this key asks for, if any.
fn Window.change_for(edit self, key: Str) -> Change? {
  if @model.question.take() is some(question) { return @model.answer(question, key) }

  if @app.dialog is not none { return none }
  receipt = try @screen.receipt(@model)
  if key == "\r" and @model.is_unmatched(receipt) and not @is_too_soon_for_enter() {
    return :accept(@screen.draft(@model, receipt))
  }

  if key is "w" | "p" and @model.is_unmatched(receipt) {
    @model.question = question_for(key, @screen.draft(@model, receipt))
  }

  if key != "u" { return none }
  matched = copy (try @model.matches.get(receipt.id))
  if @model.missing(matched).is_empty() { return :undo(matched) }
  @model.question = :undo(matched)
  none
}

// Unless the key is pressed in haste, the bookkeeper first reads whatever no dialog is in front of.
fn Office.press(edit self, key: Str, in_haste: Bool = false) {
  edit window = @windows[0]
  if not in_haste {
    window.app.note_shown(1s)
    if not window.model.alerts.is_empty() {
      window.type_keys("")
      window.check()
    }

    if window.app.dialog is none {
      window.model.alerts.clear()
      window.model.has_seen_verdict = true
    }
  }

  (dialog, row) = (copy window.app.dialog, window.app.receipt_row)
  (matches, ticked) = (copy window.model.matches, copy window.app.ticked.value)
  asked = copy window.model.question
  is_too_soon = key == "\r" and window.is_too_soon_for_enter()
  goes_deeper = key == "d" and dialog is none and window.screen.has("d goes deeper")
  change = window.change_for(key)
  writes = Fs.changes_tried
  window.type_keys(key)
  expect window.screen.has("Enter came before the verdict") == is_too_soon

  is_look = window.app.receipt_row != row
    or (dialog is none and key is "n" | "d" | "r" | "a")
    or (dialog is some(:find(:receipts)) and key == "\r")
  var is_saved = false, left_out = List<Text>()
  if key == "\r" and change is some(:accept(draft)) and window.model.gains_a_choice(draft, @work) {
    window.model.take_in(@work)
    expect window.screen.has("more than one combination may now fit")
  } else if change is some(wanted) {
    is_saved = window.model.save(edit @work, wanted)
    if @work.is_spoiled() { window.model.fail_to_save(@work) }
  } else if asked is some(:clear_cut(counted)) and key == "y" {
    left_out = window.model.save_all(edit @work, counted)
    if @work.is_spoiled() {
      window.model.fail_to_save(@work)
    } else if left_out.is_empty() {
      expect window.screen.line("Matched {counted.size} receipt") != ""
    }

    expect window.app.receipt_row == row
    if not @work.is_spoiled() { window.model.has_seen_verdict = false }
  } else {
    if is_look { window.model.take_in(@work) }
    expect Fs.changes_tried == writes
  }

  if is_saved or goes_deeper or window.app.receipt_row != row or window.model.matches != matches {
    window.model.has_seen_verdict = false
  }

  if dialog is none and key == "a" {
    counted = window.model.clear_cut()
    expect window.screen.has("No receipt is clear-cut.") == counted.is_empty()
    if not counted.is_empty() { window.model.question = :clear_cut(counted) }
  }

  // Whatever the key did, each match that was shown is still there, was undone, or is told of.
  lost = matches.values().filter(shown => {
    window.model.matches.get(shown.receipt.id) != shown
      and not (is_saved and change == :undo(shown))
  })

  if not lost.is_empty() {
    window.model.alerts.push(:gone(lost.map(shown => shown.receipt.id)))
  }

  if asked is some(:clear_cut(counted)) and not left_out.is_empty() and not @work.is_spoiled() {
    window.model.alerts.push(:left_out(counted.size - left_out.size, left_out))
  }

  window.check()
  @work.check()
  if dialog is none and key is "w" | "p" {
    expect window.screen.has("Can't ") == (window.model.question is none)
  }

  if dialog is some(:write_off(_) | :part_payment(_, _)) and change is none {
    expect window.app.ticked.value == ticked
  }

  if asked is some(:clear_cut(_)) and key != "y" { expect window.app.ticked.value == ticked }
  if key == "d" and dialog is none { expect not window.screen.has("d goes deeper") }
  if key is "r" | "a" and window.model.matches == matches {
    expect window.app.ticked.value == ticked
  }
}

// With `is_crowded`, ten more invoices for a cent give some receipts too many fits to search.
fn Office.new(invoices: [Row], receipts: [Row], is_crowded: Bool) -> Office {
  crowd = List.filled(if is_crowded { 10 } else { 0 }, Row { customer: :ann, cents: 1, day: 1 })
  var office = Office {
    invoices: numbered("I", invoices + crowd),
    receipts: numbered("R", receipts),
  }

  office.open_window()
  office
}

const moves: List<Text> = [up, down, down, right, left, "\t", "\x1b", "n", "n"]

// The keys that change the most are listed more than once.
const all_keys = moves
  + ["\r", "\r", "\r", " ", " ", " ", "u", "y", "c", "d", "v", "r", "/", "?", "w", "p", "f", "a"]

// A dialog gets one key, which mustn't reach what's behind it. Left open, it would get most of
// them.
fn Office.press_one_of_all(edit self, choice: Int, in_haste: Bool = false) {
  was_in_dialog = @windows[0].app.dialog is not none
  @press(all_keys[choice % all_keys.size], in_haste)
  if was_in_dialog and @windows[0].app.dialog is not none { @press("\x1b", in_haste) }
}

// What happens between two bursts of keys. An export may change a row, or else leave it out.
type Event =
  | switch_windows
  | resume
  | export_invoice(u8, Row?)
  | export_receipt(u8, Row?)
  | meddle(Condition)

fn Office.undergo(edit self, event: Event) {
  match event {
    :switch_windows if @windows.size == 2 => return @windows.reverse()
    :meddle(condition) => return @work.become(condition)
    :switch_windows | :resume => {}
    :export_invoice(at, row) => export(edit @invoices, "I{at % 6}", row)
    :export_receipt(at, row) => export(edit @receipts, "R{at % 6}", row)
  }

  @open_window()
}

fn export(edit file: List<Entry>, id: Str, row: Row?) {
  file.retain(other => other.id != id)
  if row is some(changed) { file.push(changed.named(id)) }
}

type Keys = List<u8> where it.size <= 60
type Bursts = List<(Keys, Event)> where it.size <= 5

test "whatever is pressed, the screen and the work file agree with the model" (
  invoices: Rows,
  receipts: Rows,
  is_crowded: Bool,
  bursts: Bursts,
) {
  set_time_limit(120s)
  var office = Office.new(invoices, receipts, is_crowded)
  for (presses, event) in bursts {
    for press in presses { office.press_one_of_all(Int(press)) }
    office.undergo(event)
  }
}

fn any_row(edit rng: random.Rng) -> Row {
  customer = rng.choice([Customer.ann, :ann, :ann_at_bank, :bob]) else panic("there are some")
  Row { customer, cents: rng.between(-2, 4), day: rng.between(0, 2) }
}

// Generated lists are mostly too short for a match to be made, and then to meet a changed file.
test "so they do on full ledgers, through many sessions" (seed: u64) {
  set_time_limit(120s)
  var rng = random.new(seed)
  invoices = List.filled_by(6, _ => any_row(edit rng))
  receipts = List.filled_by(4, _ => any_row(edit rng))
  var office = Office.new(invoices, receipts, rng.below(3) == 0)
  for _ in 0..6 {
    for _ in 0..10 {
      office.press_one_of_all(rng.below(all_keys.size), in_haste: rng.below(4) == 0)
    }

    at = u8(rng.below(6))
    row: Row? = if rng.below(3) == 0 { none } else { any_row(edit rng) }
    office.undergo(match rng.below(4) {
      0 => :export_invoice(at, row)
      1 => :export_receipt(at, row)
      else => :switch_windows
    })
  }
}

// In those, a window seldom has two turns before it's closed.
test "so they do in two windows that take short turns, whatever befalls the work file" (seed: u64) {
  set_time_limit(120s)
  var rng = random.new(seed)
  rows = List.filled_by(7, _ => Row { customer: :ann, cents: rng.between(1, 2), day: 0 })
  var office = Office.new(rows[..4], rows[4..], false)
  office.open_window()
  keys = [up, down, "n", "d", "r", "/", "\r", "\r", "\r", "u", "c"]
  for _ in 0..20 {
    for _ in 0..2 {
      office.press(keys[rng.below(keys.size)], in_haste: rng.below(3) == 0)
    }

    condition = rng.choice([Condition.sound, :sound, :missing, :missing, :damaged, :unreadable])
      else panic("there are some")
    office.undergo(if rng.below(3) == 0 { :meddle(condition) } else { :switch_windows })
  }
}

// Random keys seldom answer `w` or `p`, and hardly ever twice for one invoice.
test "so they do through write-offs and part payments, in two windows, while the files change" (
  seed: u64,
) {
  set_time_limit(120s)
  var rng = random.new(seed)
  invoices = [4, 4, 3, -1].map(cents => Row { customer: :ann, cents, day: rng.between(0, 2) })
  receipts = List.filled_by(5, _ => Row {
    customer: :ann_at_bank,
    cents: rng.between(1, 2),
    day: rng.between(0, 2),
  })

  var office = Office.new(invoices, receipts, false)
  office.open_window()
  for _ in 0..12 {
    for key in any_errand(edit rng) { office.press(key) }
    at = rng.below(4)
    match rng.below(12) {
      0 => office.undergo(:export_invoice(u8(at), any_row(edit rng)))
      1 => office.undergo(:export_invoice(u8(at), invoices[at]))
      2 => office.undergo(
        if rng.below(2) == 0 {
          :export_invoice(u8(at), none)
        } else {
          :export_receipt(u8(at), none)
        }
      )
      3..=7 => office.undergo(:switch_windows)
      else => {}
    }
  }
}

// Nor do they often answer `a`, and hardly ever once another window has had a turn.
test "so they do when a is answered, whatever has happened since it asked" (seed: u64) {
  set_time_limit(120s)
  var rng = random.new(seed)
  invoices = [4, 4, 3, -1].map(cents => Row { ..any_row(edit rng), cents })
  var office = Office.new(invoices, List.filled_by(6, _ => any_row(edit rng)), false)
  office.open_window()
  for _ in 0..4 {
    office.press("a")
    office.undergo(:switch_windows)
    for _ in 0..rng.below(3) {
      for key in any_errand(edit rng) { office.press(key) }
    }

    condition = rng.choice(Condition.all) else panic("there are some")
    office.undergo(:meddle(if rng.below(3) == 0 { condition } else { :sound }))
    office.undergo(:switch_windows)
    office.press("y")
    for key in [[up, down][rng.below(2)], "u"] { office.press(key, in_haste: rng.below(2) == 0) }
  }
}

// Each ends on the receipts. Some don't move first, and so act on what the window last saw.
fn any_errand(edit rng: random.Rng) -> List<Text> {
  picking: List<Text> = if rng.below(2) == 0 { ["c", " "] } else { ["c", down, " ", down, " "] }
  keys: List<Text> = match rng.below(9) {
    0..=3 => picking + ["p"] + List<Text>.filled(rng.below(3), [left, right][rng.below(2)]) + ["y"]
    4 => picking + ["w", reasons[rng.below(3)].0]
    5 => ["\r"]
    6 | 7 => [[up, down][rng.below(2)], "u", "y"]
    else => ["r"]
  }

  keys + ["\x1b"] + if rng.below(3) == 0 { [] } else { ["n"] }
}

// Those seldom save just after another window has raised a balance, or have three invoices to
// offer.
test "whichever way another window moves a balance, each kind of save agrees with the model" {
  var office = Office {
    invoices: List.filled_by(3, at => entry("I{at}", 0.04)),
    receipts: [entry("R0", 0.01), entry("R1", 0.01), entry("R2", 0.03), entry("R3", 0.09)],
  }

  office.open_window()
  for key in ["c", " ", "p", "y"] { office.press(key) }
  office.open_window()
  arrow = each(left, right)
  (row, keys) = each(
    (2, ["\r"][..]),
    (2, ["c", " ", down, " ", "w", "f"][..]),
    (1, ["c", " ", "p", "y"][..]),
    (3, ["c", " ", down, " ", down, " ", "p", arrow, "y"][..]),
  )
  for _ in 0..row { office.press(down) }

  office.undergo(:switch_windows)
  for key in each(["n"][..], ["u"][..], ["n", "c", " ", "p", "y"][..]) { office.press(key) }
  office.undergo(:switch_windows)
  for key in keys { office.press(key) }
}

// Nor do they often give a counted receipt a second fit, or take its only one.
test "whatever another window does to a receipt's only fit, y and Enter agree with the model" {
  var office = Office {
    invoices: [entry("I0", 0.04), entry("I1", 0.04), entry("I2", 0.09)],
    receipts: [entry("R0", 0.04), entry("R1", 0.04), entry("R2", 0.01), entry("R3", 0.09)],
  }

  office.open_window()
  office.press("\r")
  office.open_window()
  (before, last) = each(("a", "y"), (down, "\r"))
  office.press(before)
  office.undergo(:switch_windows)
  keys = each(
    ["u"][..],
    ["u", right, "\r"][..],
    [down, "\r"][..],
    [down, down, "c", down, " ", "p", "y"][..],
    [down, down, "c", down, down, " ", "p", "y"][..],
    ["a", "y"][..],
  )
  for key in keys { office.press(key) }
  office.undergo(:switch_windows)
  office.press(last)
}

// Nor do they often take away more than one match, or put another in its place.
test "whatever another window takes away, and whichever key takes that in, the screen says so" {
  rows = List.filled(3, Row { customer: :ann, cents: 1, day: 0 })
  var office = Office.new(rows, rows, false)
  for key in ["\r", down, "\r"] { office.press(key) }
  office.open_window()
  for key in each(["u"][..], ["u", right, "\r"][..], ["u", down, "u"][..]) { office.press(key) }

  office.undergo(:switch_windows)
  for key in each([down][..], ["n"][..], ["d"][..], ["r", "r"][..], ["/", "\r"][..], ["u"][..]) {
    office.press(key)
  }

  office.press(up, in_haste: true)
  expect office.windows[0].model.alerts.size == 1
  office.press(down)
  expect office.windows[0].model.alerts.is_empty()
}

// Nor do they often change more than one of a match's entries.
test "whatever an export does to a match's entries, each change is named and marked" (
  invoices: (Row?, Row?),
  receipt: Row?,
  is_part_paid: Bool,
) {
  item = Row { customer: :ann, cents: 2, day: 1 }
  var office =
    Office.new([item, item], [Row { ..item, cents: if is_part_paid { 3 } else { 4 } }], false)
  for key in ["c", " ", down, " "] { office.press(key) }
  for key in if is_part_paid { ["p", "y"][..] } else { ["\r"][..] } { office.press(key) }
  expect office.work.matches.size == 1

  export(edit office.invoices, "I0", invoices.0)
  export(edit office.invoices, "I1", invoices.1)
  office.undergo(:export_receipt(0, receipt))
  for key in ["v", "v", "r"] { office.press(key) }
}

// Nor do they often leave write-offs under both headings.
test "whichever entries have left, each write-off is reported once, under its heading" {
  var office = Office {
    invoices: [entry("I0", 0.04), entry("I1", 0.09)],
    receipts: [entry("R0", 0.03), entry("R1", 0.08)],
  }

  office.open_window()
  for key in ["w", "f", down, "w", each("f", "d")] { office.press(key) }
  office.invoices.retain(_ => each(true, false))
  office.receipts.retain(_ => each(true, false))
  office.open_window()
  office.press("r")
  expect office.windows[0].screen.lines.count(line => line.ends_with("0.01 short")) >= 2
}

// Random keys seldom get as far as the question.
test "whichever entries have left, u asks, and any key but y then leaves everything as it was" {
  (cent, two_cents) =
    (Row { customer: :ann, cents: 1, day: 0 }, Row { customer: :ann, cents: 2, day: 1 })
  var office = Office.new([cent, cent], [two_cents, two_cents], false)
  office.press("\r")
  for id in each(["I0"], ["I1"], ["I0", "I1"], ["R0"], ["R0", "I1"]) {
    export(edit office.invoices, id, none)
    export(edit office.receipts, id, none)
  }

  office.open_window()
  if office.windows[0].app.matched() is none { office.press(down) }
  before = copy office.windows[0].screen
  for key in all_keys.filter(key => key != "y") + ["q", "Y", "\x1by", "\x1b[200~y\x1b[201~"] {
    office.press("u")
    office.press(key)
    expect office.windows[0].screen == before and not office.windows[0].session.has_quit()
  }

  office.press("u")
  office.press("y")
  expect office.work.matches.is_empty()
}

// Random keys seldom bring a new verdict just before a hasty Enter, other than by moving.
test "whichever key brings a new verdict, Enter waits until I've had a look at it" {
  rows = List.filled(2, Row { customer: :ann, cents: 4, day: 2 })
  var office = Office.new([], rows, true)
  if each(false, true) { office.press("\r") }
  keys = each(
    [down][..],
    [down, up][..],
    ["n"][..],
    ["d"][..],
    ["u"][..],
    ["/", "\r"][..],
    [right][..],
    ["r", "r"][..],
    [down, "?", "?"][..],
  )
  for at, key in keys { office.press(key, in_haste: at == 1) }
  for in_haste in [true, true, false] { office.press("\r", in_haste) }
}

test "d gets to the end of hundreds of fits, and says so if there are over a thousand" {
  (extra, verdict) = each((0, "210 combinations fit exactly."), (5, "Search cut short. At least"))
  invoices = List.filled(extra, Row { customer: :ann, cents: 1, day: 0 })
  var office = Office.new(invoices, [Row { customer: :ann, cents: 4, day: 2 }], true)
  expect office.windows[0].screen.has("d goes deeper")
  office.press("d")
  expect office.windows[0].screen.has(verdict)
  office.press("\r")
  expect office.work.matches.size == 1
}

test "a long report leaves nothing out, whether it's printed or scrolled" {
  invoices = List.filled_by(300, at => entry("I{at}", 0.01, customer: "C{at / 2}"))
  receipts = List.filled_by(200, at => entry("R{at}", Money.units(1 + at % 4), customer: "C{at}"))
  var office = Office { invoices, receipts }
  office.open_window()  // This checks the printed one.

  edit window = office.windows[0]
  window.type_keys("r\x1b[F")
  expect window.screen.has("I199 C99 2026-01-01 0.01")  // C99 is the last name in order.
}
