// What the screen shows, and what each key does.
import io
import extra/term_ui as ui
import extra/tui
import ./app { App, Dialog, Table }
import ./book { Action, Match, PartPayment, Reason, Refusal, WriteOff }
import ./clear_cut { Batch }
import ./explanation
import ./help
import ./money { Money }
import ./paced_input { Breaks }
import ./proposals
import ./question
import ./report
import ./styles
import ./tables
import ./work_file { Damaged, Save, WorkFile }

// The difference is on the panel's last line, so with fewer rows it can be cut off.
const min_panel_rows = 9

// The borders, the headings and one entry.
const min_table_rows = 4

// `work` is the file that the matches are saved in.
pub fn show(edit app: App, edit work: WorkFile) {
  // Nothing is matched or undone until its key is pressed, and `u` alone never takes away a match
  // whose entries have left the files. What's written off or part paid is what the question shows,
  // and Enter makes no choice that hasn't been shown.
  claim before WorkFile.apply(_, _, save) {
    if save is :single(action) {
      match action {
        :accept(matched) => match matched.write_off {
          none => ui.is_pressed(:enter) returned true
            and App.is_ready_for_enter returned true
            and App.has_gained_choice returned false
          some(write_off) => question.show_write_off(matched.receipt, write_off.difference) called
            and ui.is_pressed(:char(write_off.reason.key)) returned true
        }
        :pay_part(matched, payment) => question.show_part_payment(payment, _, _) called
          and matched.parts.get(payment.item_id) == payment.paid
          and matched.write_off is none
          and ui.is_pressed(:char('y')) returned true
        :undo(matched) => ui.is_pressed(:char('y')) returned true
          or (ui.is_pressed(:char('u')) returned true and (old app).ledger.has_all_of(matched))
      }
    }
  }

  // A batch is saved only at `y`, and it's the one that the question shows.
  claim before WorkFile.apply(_, _, save) {
    if save is :batch(batch, _) {
      question.show_clear_cut(batch.value) called and ui.is_pressed(:char('y')) returned true
    }
  }

  // No key gets a verdict or a report without a look at the work file.
  claim before proposals.propose(_, _, _, _) { WorkFile.load called or WorkFile.apply called }

  claim before Batch.new(_, _, _) { WorkFile.load called }
  claim before report.lines(_, _, _) { WorkFile.load called }

  claim never uses files except [WorkFile.apply, WorkFile.load]

  // The screen only ever takes on a book that was just saved, or read from the work file.
  claim before App.adopt(_, book, _) {
    any WorkFile.apply(_, _, _) returned (saved, _) { identical(saved, book) }
      or any WorkFile.load(_) returned some(saved) { identical(saved, book) }
  }

  ui.intercept_keys(event => {
    app.begin_key()

    is_no = app.dialog is some(dialog) and cancels(event, dialog)
    if is_no { app.dialog = none }
    is_no
  })

  ui.with_size((_, rows) => {
    row = tables.show(edit app)
    if row != app.receipt_row {
      catch_up(edit app, edit work)
      app.select_receipt(row)
    }

    explanation.show(edit app, panel_rows(rows))
  })

  handle_keys(edit app, edit work)
  for warning in app.warnings() { ui.text(warning, style: styles.bad) }
  match app.notice {
    some(:done(text)) => ui.text(text, style: styles.good)
    some(:refused(text)) => ui.text(text, style: styles.bad)
    none => help.show_hints(app)
  }

  show_dialog(edit app, edit work)
}

// Call this when the last frame has been on the screen for so long, with no key waiting.
pub fn note_pause(edit app: App, time: Duration) {
  app.note_verdict_shown()
  app.note_alerts_shown(time)
}

// A question has to be drawn before its answer is read, even if the keys arrive together. So
// paced_input.stet breaks them before `y`, which also draws an offer that the arrows have changed.
// A question with any other answer needs the key that asks it in `after`.
pub const question_breaks = Breaks { after: "w", before: "y" }

expect ["", "wf", "c wf", "py", "yy", "\x1b[B\x1by"].map(keys => question_breaks.piece_size(keys))
  == [0, 1, 3, 1, 1, 5]

// A key that a question doesn't offer answers it with no, and goes no further. If you add a
// question, see that `question_breaks` covers it.
fn cancels(event: tui.Event, dialog: Dialog) -> Bool {
  if event is :key(:char('c'), :ctrl) { return false }
  match dialog {
    :undo(_) | :clear_cut(_) => event is not :key(:char('y'), :plain)
    :write_off(_) =>
      not (event is :key(:char(key), :plain) and Reason.all.any(reason => reason.key == key))
    :part_payment(_, _) => event is not :key(:char('y') | :left | :right, :plain)
    :report(_) | :find(_) | :help => false
  }
}

// The panel's share of the rows that it and the tables have.
fn panel_rows(rows: Size) -> Size {
  max(rows * 2 / 5, min(min_panel_rows, rows - min_table_rows))
}

fn handle_keys(edit app: App, edit work: WorkFile) {
  if app.proposal_count() > 0 {
    if ui.is_pressed(:right) { app.cycle_proposals(1) }
    if ui.is_pressed(:left) { app.cycle_proposals(-1) }
  }

  if app.findings is not none and ui.is_pressed(:enter) { accept(edit app, edit work) }

  if ui.is_pressed(:char('a')) {
    catch_up(edit app, edit work)
    app.ask_to_match_clear_cut()
  }

  if ui.is_pressed(:char('w')) { app.ask_to_write_off() }
  if ui.is_pressed(:char('p')) { app.ask_to_pay_part() }

  handle_picking(edit app)
  if ui.is_pressed(:char('u')) {
    match app.matched() {
      some(matched) => undo_or_ask(edit app, edit work, matched)
      none => app.notice = :refused("Nothing to undo here. Select a matched receipt first.")
    }
  }

  if ui.is_pressed(:char('d')) {
    catch_up(edit app, edit work)
    if app.can_search_deeper() { app.search_deeper() }
  }

  if ui.is_pressed(:char('n')) {
    catch_up(edit app, edit work)
    app.select_next_unexplained()
  }

  if ui.is_pressed(:char('r')) {
    catch_up(edit app, edit work)
    app.open_report()
  }

  if ui.is_pressed(:char('v')) { app.next_scope() }
  if ui.is_pressed(:char('/')) {
    app.open_find(if ui.has_focus("invoices") { :invoices } else { :receipts })
  }

  if ui.is_pressed(:char('?')) { app.dialog = :help }
  if ui.is_pressed(:char('q')) { ui.quit() }
}

fn accept(edit app: App, edit work: WorkFile) {
  if not app.is_ready_for_enter() {
    app.notice = :refused("Not done: Enter came before the verdict was shown.")
    return
  }

  // Taking in another window's work resets the ticks and the verdict. So these are read first, or
  // Enter could save a match that was never shown.
  (some(action), some(shown)) = (app.acceptance(), copy app.findings) else return
  catch_up(edit app, edit work)
  if app.has_gained_choice(shown.value) {
    app.notice = :refused("Not done: more than one combination may now fit.")
    return
  }

  commit(edit app, edit work, :single(action))
}

fn undo_or_ask(edit app: App, edit work: WorkFile, matched: Match) {
  absences = app.ledger.absences(matched)
  if absences.is_empty() {
    commit(edit app, edit work, :single(:undo(matched)))
  } else {
    app.dialog = :undo(absences)
  }
}

// From the receipts, Space first moves to the invoices, so that it never ticks one unseen.
fn handle_picking(edit app: App) {
  if ui.has_focus("invoices") {
    if ui.is_pressed(:char(' ')) { app.toggle_invoice() }
  } else if app.findings is not none and ui.is_pressed(:char(' ')) {
    ui.focus("invoices")
  }

  if app.findings is not none and ui.is_pressed(:char('c')) {
    app.clear_ticks()
    ui.focus("invoices")
  }

  if ui.is_pressed(:escape) {
    if app.is_by_hand { app.select_proposal(app.proposal_row) }
    ui.focus("receipts")
  }
}

fn show_dialog(edit app: App, edit work: WorkFile) {
  match copy app.dialog {
    some(:report(lines)) => report_dialog(edit app, lines.value)
    some(:find(within)) => find_dialog(edit app, edit work, within)
    some(:help) => ui.dialog("help", "Keys", width: :fixed(74), () => {
      help.show(work.path)
      handle_closing(edit app, '?')
    })
    some(:undo(absences)) => ui.dialog("question", "Undo this match?", width: :at_most(74), () => {
      question.show_undo(absences)
      if ui.is_pressed(:char('y')) {
        app.dialog = none
        matched = app.matched() else panic("the question is about it")
        commit(edit app, edit work, :single(:undo(matched)))
      }
    })
    some(:write_off(difference)) => write_off_dialog(edit app, edit work, difference)
    some(:part_payment(choices, offered)) =>
      part_payment_dialog(edit app, edit work, choices, offered)
    some(:clear_cut(batch)) => clear_cut_dialog(edit app, edit work, batch)
    none => {}
  }
}

fn write_off_dialog(edit app: App, edit work: WorkFile, difference: Money) {
  ui.dialog("write off", "Write off the difference?", width: :at_most(74), () => {
    question.show_write_off(app.receipt() else panic("the question is about it"), difference)
    reason = Reason.all.first_where(offered => ui.is_pressed(:char(offered.key))) else return
    app.dialog = none
    action = app.acceptance(WriteOff { reason, difference }) else panic("it's unmatched")
    commit(edit app, edit work, :single(action))
  })
}

fn part_payment_dialog(
  edit app: App,
  edit work: WorkFile,
  choices: Frozen<List<PartPayment>>,
  offered: Size,
) {
  (payment, count) = (choices.value[offered], choices.value.size)
  ui.dialog("part payment", "Take a part payment?", width: :at_most(74), () => {
    question.show_part_payment(payment, offered + 1, count)
    if ui.is_pressed(:right) { app.dialog = :part_payment(choices, (offered + 1) % count) }
    if ui.is_pressed(:left) {
      app.dialog = :part_payment(choices, (offered - 1).floor_mod(count))
    }

    if ui.is_pressed(:char('y')) {
      app.dialog = none
      action = app.part_acceptance(payment) else panic("it's unmatched")
      commit(edit app, edit work, :single(action))
    }
  })
}

fn clear_cut_dialog(edit app: App, edit work: WorkFile, batch: Frozen<Batch>) {
  ui.dialog("clear-cut", "Match the clear-cut receipts?", width: :at_most(74), () => {
    question.show_clear_cut(batch.value)
    if ui.is_pressed(:char('y')) {
      app.dialog = none
      commit(edit app, edit work, :batch(batch, app.ledger))
    }
  })
}

fn report_dialog(edit app: App, lines: [Text]) {
  ui.dialog("report", "Still unexplained", width: :percent(100), height: :percent(100), () => {
    ui.scroll_list("lines", lines.size, at => {
      line = lines[at]
      ui.text(line, style: if line.starts_with(" ") { styles.plain } else { styles.heading })
    })

    handle_closing(edit app, 'r')
  })
}

// The key that opened a dialog closes it too.
fn handle_closing(edit app: App, opener: Char) {
  if ui.is_pressed(:escape, help: "back")
      or ui.is_pressed(:char(opener))
      or ui.is_pressed(:char('q')) {
    app.dialog = none
  }

  ui.key_help()
}

fn find_dialog(edit app: App, edit work: WorkFile, within: Table) {
  ui.dialog("find", "Find in the {within.name}", () => {
    if ui.text_input("query", edit app.typed, placeholder: app.query) {
      app.dialog = none
      if within is :receipts { catch_up(edit app, edit work) }
      app.find(within)
    }

    if ui.is_pressed(:escape) { app.dialog = none }
  })
}

// Every key that saves does so through here, so that each failure is told of in the same way.
fn commit(edit app: App, edit work: WorkFile, save: Save) {
  (book, left_out) = work.apply(app.book.value, save) catch e {
    match e {
      Refusal(refusal) => app.notice = :refused(
        "Not done: {refusal.message()}."
          + if refusal is :unbalanced { " w writes off, p part pays." } else { "" }
      )
      Damaged(damaged) =>
        app.record_failed_save("Not done, as the work file is damaged: {damaged.problem}")
      io.Error(reason) => app.record_failed_save("Saving failed: {reason}")
    }

    catch_up(edit app, edit work)  // Another window's work may be why.
    return
  }

  match save {
    :single(action) => app.record(book, action)
    :batch(batch, _) => app.record_batch(book, batch.value, left_out)
  }

  ui.focus("receipts")
}

// Takes in the work file as it now stands. If it's missing, the window goes on with what it knows.
fn catch_up(edit app: App, edit work: WorkFile) {
  claim every WorkFile.load(_) returned latest {
    app.book.matches == (latest else (old app).book.value).matches
  }

  claim (app.doubt is none) == (WorkFile.load returned _)

  latest = work.load() catch e {
    app.doubt = match e {
      Damaged(_) => "the work file is damaged"
      io.Error(_) => "can't read the work file"
    }

    return
  }

  app.doubt = none
  if latest is some(book) and book.matches != app.book.matches { app.adopt(book) }
}
