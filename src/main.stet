// receipts INVOICES RECEIPTS
//
// Reads the files, and shows them on the terminal until the bookkeeper quits.
import cli
import io
import screen_io { ScreenIo }
import system
import terminal
import extra/term_ui as ui
import ./app { App }
import ./book { Book }
import ./entries { Entry }
import ./ledger { Ledger }
import ./money { Tolerance }
import ./paced_input { Backlog, PacedInput, Unread }
import ./report
import ./sample
import ./view
import ./work_file { Damaged, WorkFile }

// Matches lump-sum receipts to invoices. INVOICES and RECEIPTS are CSV files with the columns id,
// customer, date and amount. A credit note is an invoice with a negative amount.
data Options {
  invoices: cli.File?,
  receipts: cli.File?,
  sample: Bool,  // use a made-up sample in place of the two files
  report: Bool,  // print what's still unexplained, and exit
  // where matches are saved and resumed from (default: matches.json, or sample-matches.json)
  work: cli.File?,
  near: Tolerance = 5.00,  // show combinations that are off by up to this much as near misses
}
  where if sample { invoices is none } else { receipts is not none },
    "name a file of invoices and a file of receipts, or else try --sample"

Options is cli.Cli {
  invoices as "INVOICES", receipts as "RECEIPTS", near as "--near AMOUNT"
}

type Failure { message: LogLine }

// How long the program has to finish after a signal such as SIGTERM.
const time_to_stop = 5s

fn read_entries(file: cli.File) -> List<Entry> {
  text = io.read_text(file.path()) catch e { fail Failure { message: "{e}" } }
  entries.parse(text) catch e {
    fail Failure { message: "{file}, line {e.line}: {system.unquoted_line(e.problem)}" }
  }
}

fn read_ledger(options: Options, book: Book) -> Ledger {
  match (options.invoices, options.receipts) {
    (some(invoices), some(receipts)) =>
      Ledger.new(read_entries(invoices), read_entries(receipts), book)
    else => Ledger.new(sample.invoices(), sample.receipts(), book)
  }
}

fn work_path(options: Options) -> Path {
  if options.work is some(file) { return file.path() }
  if options.sample { "sample-matches.json" } else { "matches.json" }
}

fn read_book(edit work: WorkFile) -> Book {
  saved = work.load() catch e {
    fail Failure {
      message: match e {
        io.Error(reason) => "{reason}"
        Damaged(damaged) =>
          "{work.path.display()} isn't a valid work file: {system.unquoted_line(damaged.problem)}"
      },
    }
  }

  saved else Book.new()
}

// Takes over the terminal, runs the view until it ends, and then puts the terminal back.
fn run_on_screen(take app: App, take work: WorkFile) -> (App, ui.Ending) {
  var state = (app, work)
  (ending, received) = terminal.full_screen(time_to_stop, screen => with ScreenIo = screen.io() {
    with Unread = Backlog.new(view.question_breaks), ScreenIo = PacedInput {} {
      how = ui.run(edit state, (edit draft, edit provider) => with ui.View = edit provider {
        pass_on_pause(edit draft.0)
        view.show(edit draft.0, edit draft.1)
      })

      pass_on_pause(edit state.0)  // A signal ends the last pause without running the view.
      how
    }
  }) catch e {
    fail Failure { message: "can't use the terminal: {e}" }
  }

  // If a signal stopped the program, it exits by that signal once main has returned.
  if received is some(signal) { Signals.exit_with_signal(signal) }
  (state.0, ending)
}

fn pass_on_pause(edit app: App) {
  if Unread.take_pause() is some(time) { view.note_pause(edit app, time) }
}

fn run(options: Options) -> u8 {
  var work = WorkFile.new(work_path(options))
  book = read_book(edit work)
  ledger = read_ledger(options, book)
  if options.report {
    for line in report.lines(ledger, book, options.near) { Console.print(line) }
    return 0
  }

  (app, ending) = run_on_screen(App.new(ledger, book, options.near), work)
  for message in app.alerts.unread_messages() {
    Log.line("receipts: {system.unquoted_line(message)}")
  }

  match ending {
    :quit => if app.alerts.has_unread(:failed_save) { 1 } else { 0 }
    :interrupted => 130  // as a shell reports Ctrl-C
  }
}

fn main() -> u8 {
  options = cli.read<Options>("receipts") catch e { return cli.report(e) }
  run(options) catch failure { io.report(1, "receipts: {failure.message}") }
}
