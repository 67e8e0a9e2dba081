// Types into the built program, PROGRAM, on a terminal of its own, and checks what it draws.
//
// The ledger is long: 100,000 invoices and 10,000 receipts, and half of the invoices are one
// customer's. Then all of them are settled, then all changed, and then all part paid or written
// off. Last, `a` matches 5,000 receipts. Each key has to be answered within the time limit.
import exec
import io
import net
import random
import settings
import tasks
import extra/tui

// Plays the program's output on `screen`, which is a terminal emulator, until that shows `text`.
fn wait_for(terminal: net.Conn, edit screen: tui.Pane, text: Str) {
  while not screen.frame(0).text().contains(text) {
    output = tasks.limit_waits(30s, () => terminal.next()) catch _ { none }
    _ = screen.push(output else panic("it didn't show {text}, but {screen.frame(0).text()}"))
  }
}

fn amount(cents: Int) -> Text { "{cents / 100}.{(cents % 100).zero_pad(2)}" }

// The first receipt pays the large customer's 12 oldest invoices. Each of the others pays two
// invoices of a small customer's, and a quarter of them are a cent out.
fn write_files() {
  var rng = random.new(1)
  cents = List.filled_by(100_000, _ => 2 * rng.between(1000, 500_000_000))
  var invoices = "id,customer,date,amount\n", receipts = "id,customer,date,amount\n"
  for at, each_amount in cents {
    customer = if at < 50_000 { "Large" } else { "Small {at / 20}" }
    invoices.add("I{at},{customer},2026-01-01,{amount(each_amount)}\n")
  }

  receipts.add("R0,Large,2026-02-01,{amount(cents[..12].sum())}\n")
  for number in 1..10_000 {
    at = 50_000 + number * 5
    paid = cents[at] + cents[at + 2] + if number % 4 == 0 { 1 } else { 0 }
    receipts.add("R{number},Small {at / 20},2026-02-01,{amount(paid)}\n")
  }

  io.save("in.csv", invoices)
  io.save("paid.csv", receipts)
}

// Each of 100,000 invoices has a receipt of its own for 5.00. `extra` gives a match's other fields.
fn write_matched_files(invoice_amount: Str, extra: fn(Int) -> Text) {
  var invoices = "id,customer,date,amount\n", receipts = "id,customer,date,amount\n"
  var matches = List<Text>()
  for at in 0..100_000 {
    invoices.add("I{at},C{at / 20},2026-01-01,{invoice_amount}\n")
    receipts.add("R{at},C{at / 20},2026-01-01,5.00\n")
    rest = `"customer":"C` + "{at / 20}" + `","date":"2026-01-01","amount":`
    receipt = `{"id":"R` + "{at}\",{rest}5.00}"
    item = `{"id":"I` + "{at}\",{rest}{invoice_amount}}"
    matches.push(`{"receipt":` + receipt + `,"items":[` + "{item}]{extra(at)}}")
  }

  io.save("in.csv", invoices)
  io.save("paid.csv", receipts)
  io.save("matches.json", `{"matches":[` + matches.join(",") + "]}")
}

// Each of 5,000 customers has invoices of 1.00, 2.00 and so on up to 512.00, and a receipt of 7.00.
fn write_clear_cut_files() {
  var invoices = "id,customer,date,amount\n", receipts = "id,customer,date,amount\n"
  for at in 0..5000 {
    for power in 0..10 {
      invoices.add("I{at}-{power},C{at},2026-03-01,{1 << power}.00\n")
    }

    receipts.add("R{at},C{at},2026-03-10,7.00\n")
  }

  io.save("in.csv", invoices)
  io.save("paid.csv", receipts)
  io.remove("matches.json")
}

// Runs the program, and types each group of keys and waits for its text. Then it quits.
fn session(steps: [(Str, Str)], max_time: Duration = forever) {
  program = settings.program("PROGRAM") else panic("PROGRAM isn't set")
  options = exec.Start {
    input: :terminal,
    output: :terminal,
    rows: 24,
    columns: 80,
    input_permit: exec.any_input(),
  }

  :started(child) = exec.start("{program} in.csv paid.csv", options) else panic("it didn't start")
  terminal = Exec.stream(child, :input) else panic("it has no terminal")
  var screen = tui.Pane.new(80, 24, 0)
  for (keys, text) in steps {
    // An Enter in the very instant of the verdict would count as having come before it.
    if keys == "\r" { _ = tasks.sleep(1s) }
    start = Clock.monotonic()
    terminal.add(keys.bytes)
    wait_for(terminal, edit screen, text)
    if not keys.is_empty() and Clock.monotonic() - start > max_time { panic("{keys} was too slow") }
  }

  terminal.add("q".bytes)

  // Read to the end, since it can't end while the terminal's buffer is full.
  while tasks.limit_waits(30s, () => terminal.next()) is not none {}
  if not exec.wait_for_end(child) is :exited(0) { panic("it didn't end cleanly") }
}

fn main() {
  write_files()
  session([
    ("", "exact  the 12 oldest items"),
    ("\r", "Matched R0, and saved."),
    ("/R4 \r", "NEAR MISS, paid 0.01 over"),
    ("r", "Unmatched receipts: 9,999"),
    ("r", "Invoices: Small"),
  ])
  session([("", "Matched to the cent."), ("u", "Search cut short.")])
  session([("a", "receipts, totaling"), ("y", "receipts, and saved.")])

  write_matched_files("5.00", _ => "")
  session([
    ("", "Matched to the cent."),
    ("\x1b[B".repeat(50), "R50: 5.00"),
    ("r", "Unmatched receipts: none"),
    ("r", "R50: 5.00"),
  ])

  io.save("in.csv", io.read_text("in.csv").replace("2026-01-01,5.00", "2026-01-02,6.00"))
  session([
    ("", "I0 was 5.00 and is now 6.00; I0 was dated"),
    ("r", "now contradict: 100,000"),
    ("\x1b[F", "R99999: I99999 was dated 2026-01-01 and is now dated 2026-01-02"),
    ("r", "R0: 5.00"),
  ])

  write_matched_files("9.00", at => if at % 2 == 0 {
    `,"parts":{"I` + "{at}" + `":5.00}`
  } else {
    `,"write_off":{"reason":"discount","difference":-4.00}`
  })

  session([
    ("", "I0 5.00 of 9.00"),
    ("up", "5.00 is paid and 4.00 is left on I0."),
    ("y", "Matched R0, and saved."),
    ("\x1b[Buw", "4.00 short on R1."),
    ("f", "Written off: bank fee, 4.00 short."),
    ("r", "credit notes: 50,000, totaling 200,000.00"),
    ("\x1b[F", "Net total for discount: 199,996.00 short"),
    ("r", "R1: 5.00"),
  ])

  write_clear_cut_files()
  session(
    steps: [
      ("", "Only one combination fits exactly."),
      ("a", "5,000 receipts, totaling 35,000.00."),
      ("y", "Matched 5,000 receipts, and saved."),
      ("r", "Unmatched receipts: none"),
      ("", "credit notes: 35,000, totaling 5,080,000.00"),
      ("r", "Matched to the cent."),
    ],
    max_time: 2s,
  )
}
