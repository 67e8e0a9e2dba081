// Runs the real main on a simulated machine. A test that does so says `with scenarios`.
import extra/tui
import server/scenarios { HostProcess, becomes_true, run_command, start_command }
import ./tests/exports { Exports }
import ./tests/keys_and_words { down, ticking }

// The scene starts with the exports in in.csv and paid.csv, and no work file.
pub fn with_files(exports: Exports, scene: fn()) {
  files = [("in.csv", exports.invoices.bytes), ("paid.csv", exports.receipts.bytes)]
  scenarios.run(main, autostart: false, files: files, scene)
}

pub fn screen(process: HostProcess) -> Text {
  var pane = tui.Pane.new(80, 24, 0)
  _ = pane.push(process.terminal_output().bytes)
  pane.frame(0).text()
}

// Types the keys, and waits for the screen to show the text.
pub fn press(process: HostProcess, keys: Str, expected: Str) {
  process.type_text(keys)
  _ = becomes_true(30s, () => screen(process).contains(expected))
  expect screen(process).contains(expected)
}

pub fn quit(process: HostProcess) {
  process.type_text("q")
  expect process.wait_for_exit(10s) == 0
}

// The lines that were printed once the terminal had been put back.
pub fn last_words(process: HostProcess) -> List<Text> {
  output = process.terminal_output()
  expect output.contains("\x1b[?1049l")
  screen(process).lines().filter(line => not line.is_blank()).map(line => copy line.trim())
}

// The output is played back bit by bit, since each frame redraws only what has changed.
pub fn has_drawn(process: HostProcess, text: Str) -> Bool {
  var pane = tui.Pane.new(80, 24, 0)
  process.terminal_output().bytes.chunks(16).any(chunk => {
    _ = pane.push(chunk)
    pane.frame(0).text().contains(text)
  })
}

pub fn printed_report() -> Text { run_command("in.csv paid.csv --report").stdout }

// Each receipt in the work file, and its items.
pub fn saved_matches() -> List<Text> {
  var work = WorkFile.new("matches.json")
  saved = work.load() catch _ { panic("the work file is sound") }
  (saved else Book.new()).matches.values()
    .map(matched => {
      "{matched.receipt.id}: {matched.items.map(item => item.id).join(" ")}"
    })
    .sorted()
}

pub fn open(arguments: Str = "in.csv paid.csv") -> HostProcess {
  process = start_command(arguments, has_terminal: true)
  press(process, "", "Receipts")
  process
}

// Opens a window, and matches R1 to its only fit.
pub fn open_and_match() -> HostProcess {
  process = open()
  press(process, "\r", "Matched R1, and saved.")
  process
}

// Returns a window that was opened while R1 was matched, which another window has since undone.
pub fn open_before_undo() -> HostProcess {
  first = open_and_match()
  second = open()
  press(first, "u", "Undid the match of R1")
  second
}

// With the exports `uneven`, opens a window and pays 60.00 of A with R2.
pub fn open_and_part_pay() -> HostProcess {
  process = open()
  press(process, down + ticking("A") + "p", "60.00 is paid and 40.00 is left on A.")
  press(process, "y", "Matched R2, and saved.")
  process
}

// With the exports `month`, opens a window and matches R1, R2 and R5.
pub fn open_and_match_clear_cut() -> HostProcess {
  process = open()
  press(process, "ay", "Matched 3 receipts, and saved.")
  process
}
