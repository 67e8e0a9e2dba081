// Drives the real windows beside their models.
import system { FakeDisk }
import extra/term_ui as ui
import ../app { App }
import ../book { Book, Change, Match, PartPayment, WriteOff }
import ../entries { Entry }
import ../ledger { Ledger }
import ../report
import ../tests/keys_and_words { left, right }
import ../view
import ../work_file { WorkFile }
import ./checks { check_panel, check_report, check_tables, in_words, tells_of }
import ./inputs { Row, all_keys, numbered }
import ./model { Model, Question, held_in, reasons, tolerance }
import ./screen { Screen }
import ./work { Condition, Work }

with Fs, Disk, FileInfo, FileControl = FakeDisk.new()

pub data Window { app: App, file: WorkFile, session: ui.Session, model: Model, screen: Screen }

pub fn Window.type_keys(edit self, keys: Str) {
  @session.send_keys(keys)
  frame = @session.render((edit provider) => with ui.View = edit provider {
    view.show(edit @app, edit @file)
  })

  @screen = Screen.new(frame.text())
}

pub fn Window.check(self) {
  expect @app.book.matches == @model.matches
  expect @screen.has("may be out of date") == @model.may_be_stale
  signs = [" gone ", "Saving failed", "Not done, as", " couldn't "]
  told = @screen.lines.filter(line => signs.any(sign => line.contains(sign)))
  expect told.size == @model.alerts.size
  for at, line in told { expect tells_of(line, @model.alerts[at]) }

  expect @screen.has("Undo this match?") == (@model.question is some(:undo(_)))
  expect @screen.has("Write off the difference?") == (@model.question is some(:write_off(_, _)))
  expect @screen.has("Take a part payment?") == (@model.question is some(:part(_, _, _)))
  expect @screen.has("Match the clear-cut receipts?") == (@model.question is some(:clear_cut(_)))
  match @model.question {
    some(:clear_cut(counted)) => {
      total = counted.sum(matched => matched.receipt.amount)
      expect @screen.has("{counted.size.with_noun("receipt")}, totaling {total}.")
    }
    some(:undo(matched)) =>
      expect @model.missing(matched).any(it => @screen.has("{it.id} is no longer in the file of"))
    some(:write_off(draft, difference)) =>
      expect @screen.has("{in_words(difference)} on {draft.receipt.id}.")
    some(:part(_, choices, at)) => {
      part = choices[at]
      expect @screen.has("{part.paid} is paid and {part.left} is left on {part.item_id}.")
    }
    none => {}
  }

  // However the matches came about, they never hold more of an invoice than there is.
  for _, matched in @model.matches {
    for item in matched.items {
      expect @model.left_of(item) == 0 or 0 < @model.left_of(item) < item.amount
    }
  }

  if @app.dialog is none {
    check_tables(@screen, @model)
    check_panel(@screen, @model)
  }

  if @app.dialog is some(:report(_)) {
    // The dialog has a title above the report, and a hint below it.
    check_report(Screen { lines: @screen.lines[1..@screen.lines.size - 1] }, @model)
  }
}

// What `w` or `p` asks, if it can.
fn question_for(key: Str, draft: Match) -> Question? {
  short = draft.items.sum(item => held_in(draft, item)) - draft.receipt.amount
  if draft.items.is_empty() or short == 0 { return none }
  if key == "w" { return :write_off(draft, -short) }

  choices = draft.items
    .filter(item => 0 < short < held_in(draft, item))
    .map(item => PartPayment { item_id: item.id, paid: held_in(draft, item) - short, left: short })
  if choices.is_empty() { none } else { :part(draft, choices, choices.size - 1) }
}

fn Model.answer(edit self, question: Question, key: Str) -> Change? {
  match question {
    :clear_cut(_) => none  // It's more than one change, so `Office.press` sees to it.
    :undo(matched) => if key == "y" { :undo(matched) } else { none }
    :write_off(draft, difference) => {
      reason = (try reasons.first_where(row => row.0 == key)).1
      :accept(Match { ..draft, write_off: WriteOff { reason, difference } })
    }
    :part(draft, choices, at) => {
      if key == right {
        @question = :part(draft, choices, if at + 1 == choices.size { 0 } else { at + 1 })
      }

      if key == left {
        @question = :part(draft, choices, if at == 0 { choices.size - 1 } else { at - 1 })
      }

      if key != "y" { return none }
      var matched = copy draft
      matched.parts[choices[at].item_id] = choices[at].paid
      :pay_part(matched, choices[at])
    }
  }
}

fn Window.is_too_soon_for_enter(self) -> Bool {
  @app.dialog is none
    and not @model.has_seen_verdict
    and @screen.receipt(@model) is some(receipt)
    and @model.is_unmatched(receipt)
    and @model.counts(receipt).0 != 1
}

// The change that this key asks for, if any.
fn Window.change_for(edit self, key: Str) -> Change? {
  if @model.question.take() is some(question) { return @model.answer(question, key) }

  if @app.dialog is not none { return none }
  receipt = try @screen.receipt(@model)
  if key == "\r" and @model.is_unmatched(receipt) and not @is_too_soon_for_enter() {
    return :accept(@screen.draft(@model, receipt))
  }

  if key is "w" | "p" and @model.is_unmatched(receipt) {
    @model.question = question_for(key, @screen.draft(@model, receipt))
  }

  if key != "u" { return none }
  matched = copy (try @model.matches.get(receipt.id))
  if @model.missing(matched).is_empty() { return :undo(matched) }
  @model.question = :undo(matched)
  none
}

// The model of the files, of the work file and of each window, beside the real windows.
pub data Office {
  invoices: List<Entry>,
  receipts: List<Entry>,
  work: Work = Work {},
  windows: List<Window> = [],
}

// With `is_crowded`, ten more invoices for a cent give some receipts too many fits to search.
pub fn Office.new(invoices: [Row], receipts: [Row], is_crowded: Bool) -> Office {
  crowd = List.filled(if is_crowded { 10 } else { 0 }, Row { customer: :ann, cents: 1, day: 1 })
  var office = Office {
    invoices: numbered("I", invoices + crowd),
    receipts: numbered("R", receipts),
  }

  office.open_window()
  office
}

// Opens a window in front, and closes the one at the back if that makes three.
pub fn Office.open_window(edit self) {
  if @work.is_spoiled() { @work.become(:sound) }  // The program would refuse to start.
  var file = WorkFile.new("work")
  book = file.load() else Book.new()
  ledger = Ledger.new(@invoices, @receipts, book)
  var window = Window {
    app: App.new(ledger, book, tolerance),
    file,
    session: ui.Session.new((200, 50)),  // room for every row, and every id in a proposal
    model: Model.new(
      @invoices,
      @receipts,
      if @work.condition is :sound { @work.matches } else { Map() },
    ),
    screen: Screen { lines: [] },
  }

  window.type_keys("")
  window.check()
  check_report(Screen.new(report.lines(ledger, book, tolerance).join("\n")), window.model)
  @windows.insert(0, window)
  @windows.truncate(2)
}

// Unless the key is pressed in haste, the bookkeeper first reads whatever no dialog is in front of.
pub fn Office.press(edit self, key: Str, in_haste: Bool = false) {
  edit window = @windows[0]
  if not in_haste {
    window.app.note_shown(1s)
    if not window.model.alerts.is_empty() {
      window.type_keys("")
      window.check()
    }

    if window.app.dialog is none {
      window.model.alerts.clear()
      window.model.has_seen_verdict = true
    }
  }

  (dialog, row) = (copy window.app.dialog, window.app.receipt_row)
  (matches, ticked) = (copy window.model.matches, copy window.app.ticked.value)
  asked = copy window.model.question
  is_too_soon = key == "\r" and window.is_too_soon_for_enter()
  goes_deeper = key == "d" and dialog is none and window.screen.has("d goes deeper")
  change = window.change_for(key)
  writes = Fs.changes_tried
  window.type_keys(key)
  expect window.screen.has("Enter came before the verdict") == is_too_soon

  is_look = window.app.receipt_row != row
    or (dialog is none and key is "n" | "d" | "r" | "a")
    or (dialog is some(:find(:receipts)) and key == "\r")
  var is_saved = false, left_out = List<Text>()
  if key == "\r" and change is some(:accept(draft)) and window.model.gains_a_choice(draft, @work) {
    window.model.take_in(@work)
    expect window.screen.has("more than one combination may now fit")
  } else if change is some(wanted) {
    is_saved = window.model.save(edit @work, wanted)
    if @work.is_spoiled() { window.model.fail_to_save(@work) }
  } else if asked is some(:clear_cut(counted)) and key == "y" {
    left_out = window.model.save_all(edit @work, counted)
    if @work.is_spoiled() {
      window.model.fail_to_save(@work)
    } else if left_out.is_empty() {
      expect window.screen.line("Matched {counted.size} receipt") != ""
    }

    expect window.app.receipt_row == row
    if not @work.is_spoiled() { window.model.has_seen_verdict = false }
  } else {
    if is_look { window.model.take_in(@work) }
    expect Fs.changes_tried == writes
  }

  if is_saved or goes_deeper or window.app.receipt_row != row or window.model.matches != matches {
    window.model.has_seen_verdict = false
  }

  if dialog is none and key == "a" {
    counted = window.model.clear_cut()
    expect window.screen.has("No receipt is clear-cut.") == counted.is_empty()
    if not counted.is_empty() { window.model.question = :clear_cut(counted) }
  }

  // Whatever the key did, each match that was shown is still there, was undone, or is told of.
  lost = matches.values().filter(shown => {
    window.model.matches.get(shown.receipt.id) != shown
      and not (is_saved and change == :undo(shown))
  })

  if not lost.is_empty() {
    window.model.alerts.push(:gone(lost.map(shown => shown.receipt.id)))
  }

  if asked is some(:clear_cut(counted)) and not left_out.is_empty() and not @work.is_spoiled() {
    window.model.alerts.push(:left_out(counted.size - left_out.size, left_out))
  }

  window.check()
  @work.check()
  if dialog is none and key is "w" | "p" {
    expect window.screen.has("Can't ") == (window.model.question is none)
  }

  if dialog is some(:write_off(_) | :part_payment(_, _)) and change is none {
    expect window.app.ticked.value == ticked
  }

  if asked is some(:clear_cut(_)) and key != "y" { expect window.app.ticked.value == ticked }
  if key == "d" and dialog is none { expect not window.screen.has("d goes deeper") }
  if key is "r" | "a" and window.model.matches == matches {
    expect window.app.ticked.value == ticked
  }
}

// A dialog gets one key, which mustn't reach what's behind it. Left open, it would get most of
// them.
pub fn Office.press_one_of_all(edit self, choice: Int, in_haste: Bool = false) {
  was_in_dialog = @windows[0].app.dialog is not none
  @press(all_keys[choice % all_keys.size], in_haste)
  if was_in_dialog and @windows[0].app.dialog is not none { @press("\x1b", in_haste) }
}

// What happens between two bursts of keys. An export may change a row, or else leave it out.
pub type Event =
  | switch_windows
  | resume
  | export_invoice(u8, Row?)
  | export_receipt(u8, Row?)
  | meddle(Condition)

pub fn Office.undergo(edit self, event: Event) {
  match event {
    :switch_windows if @windows.size == 2 => return @windows.reverse()
    :meddle(condition) => return @work.become(condition)
    :switch_windows | :resume => {}
    :export_invoice(at, row) => export(edit @invoices, "I{at % 6}", row)
    :export_receipt(at, row) => export(edit @receipts, "R{at % 6}", row)
  }

  @open_window()
}

pub fn export(edit file: List<Entry>, id: Str, row: Row?) {
  file.retain(other => other.id != id)
  if row is some(changed) { file.push(changed.named(id)) }
}
