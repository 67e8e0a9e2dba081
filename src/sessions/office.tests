// Drives the real windows beside their models.
import system { FakeDisk }
import extra/term_ui as ui
import ../app { App }
import ../book { Book }
import ../entries { Entry }
import ../ledger { Ledger }
import ../report
import ../view
import ../work_file { WorkFile }
import ./checks {
  check_notice, check_panel, check_question, check_report, check_tables, check_warnings,
}
import ./inputs { Row, all_keys, numbered }
import ./model { Model, tolerance }
import ./outcomes { predict }
import ./requests { request_for }
import ./screen { Screen }
import ./work { Condition, Work }

with Fs, Disk, FileInfo, FileControl = FakeDisk.new()

pub data Window { app: App, file: WorkFile, session: ui.Session, model: Model, screen: Screen }

pub fn Window.type_keys(edit self, keys: Str) {
  @session.send_keys(keys)
  frame = @session.render((edit provider) => with ui.View = edit provider {
    view.show(edit @app, edit @file)
  })

  @screen = Screen.new(frame.text())
}

// Gives the bookkeeper a second to read the screen.
fn Window.pause(edit self) {
  view.note_pause(edit @app, 1s)
  if not @model.alerts.is_empty() {
    @type_keys("")
    @check()
  }

  if @app.dialog is none {
    @model.alerts.clear()
    @model.has_seen_verdict = true
  }
}

fn Window.check(self) {
  expect @app.book.matches == @model.matches
  check_warnings(@screen, @model)
  check_question(@screen, @model)

  // However the matches came about, they never hold more of an invoice than there is.
  for _, matched in @model.matches {
    for item in matched.items {
      expect @model.left_of(item) == 0 or 0 < @model.left_of(item) < item.amount
    }
  }

  if @app.dialog is none {
    check_tables(@screen, @model)
    check_panel(@screen, @model)
  }

  if @app.dialog is some(:report(_)) {
    // The dialog has a title above the report, and a hint below it.
    check_report(Screen { lines: @screen.lines[1..@screen.lines.size - 1] }, @model)
  }
}

// The model of the files, of the work file and of each window, beside the real windows.
pub data Office {
  invoices: List<Entry>,
  receipts: List<Entry>,
  work: Work = Work {},
  windows: List<Window> = [],
}

// With `is_crowded`, ten more invoices for a cent give some receipts too many fits to search.
pub fn Office.new(invoices: [Row], receipts: [Row], is_crowded: Bool) -> Office {
  crowd = List.filled(if is_crowded { 10 } else { 0 }, Row { customer: :ann, cents: 1, day: 1 })
  var office = Office {
    invoices: numbered("I", invoices + crowd),
    receipts: numbered("R", receipts),
  }

  office.open_window()
  office
}

// Opens a window in front, and closes the one at the back if that makes three.
pub fn Office.open_window(edit self) {
  if @work.is_spoiled() { @work.become(:sound) }  // The program would refuse to start.
  var file = WorkFile.new("work")
  book = file.load() else Book.new()
  ledger = Ledger.new(@invoices, @receipts, book)
  var window = Window {
    app: App.new(ledger, book, tolerance),
    file,
    session: ui.Session.new((200, 50)),  // room for every row, and every id in a proposal
    model: Model.new(
      @invoices,
      @receipts,
      if @work.condition is :sound { @work.matches } else { Map() },
    ),
    screen: Screen { lines: [] },
  }

  window.type_keys("")
  window.check()
  check_report(Screen.new(report.lines(ledger, book, tolerance).join("\n")), window.model)
  @windows.insert(0, window)
  @windows.truncate(2)
}

// Unless the key is pressed in haste, the bookkeeper first reads whatever no dialog is in front of.
pub fn Office.press(edit self, key: Str, in_haste: Bool = false) {
  edit window = @windows[0]
  if not in_haste { window.pause() }

  (before, writes) = (copy window.app, Fs.changes_tried)
  request = request_for(key, window.model, window.screen, before.dialog)
  window.type_keys(key)
  has_moved = window.app.receipt_row != before.receipt_row
  outcome = predict(request, has_moved, edit window.model, edit @work)

  window.check()
  @work.check()
  check_notice(window.screen, outcome)
  expect if outcome.is_try_to_save() { not has_moved } else { Fs.changes_tried == writes }
  if key == "d" and before.dialog is none { expect not window.screen.has("d goes deeper") }

  // Nothing short of new matches lets a question or the report change what's ticked.
  is_aside = request is :ask(_) | :cancel or key is "r" | "a"
  if is_aside and window.model.matches == before.book.matches {
    expect window.app.ticked == before.ticked
  }
}

// A dialog gets one key, which mustn't reach what's behind it. Left open, it would get most of
// them.
pub fn Office.press_one_of_all(edit self, choice: Int, in_haste: Bool = false) {
  was_in_dialog = @windows[0].app.dialog is not none
  @press(all_keys[choice % all_keys.size], in_haste)
  if was_in_dialog and @windows[0].app.dialog is not none { @press("\x1b", in_haste) }
}

// What happens between two bursts of keys. An export may change a row, or else leave it out.
pub type Event =
  | switch_windows
  | resume
  | export_invoice(u8, Row?)
  | export_receipt(u8, Row?)
  | meddle(Condition)

pub fn Office.undergo(edit self, event: Event) {
  match event {
    :switch_windows if @windows.size == 2 => return @windows.reverse()
    :meddle(condition) => return @work.become(condition)
    :switch_windows | :resume => {}
    :export_invoice(at, row) => export(edit @invoices, "I{at % 6}", row)
    :export_receipt(at, row) => export(edit @receipts, "R{at % 6}", row)
  }

  @open_window()
}

pub fn export(edit file: List<Entry>, id: Str, row: Row?) {
  file.retain(other => other.id != id)
  if row is some(changed) { file.push(changed.named(id)) }
}
