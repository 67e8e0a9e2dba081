// Presses random keys in two windows, which are closed and opened again while the files change,
// and the work file is removed, spoiled and put back. After each key, what's on the screen and in
// the work file is compared with a plain model.
//
// The model and its driver are in sessions/. A new key goes in inputs.tests, what it asks for in
// requests.tests, what comes of that in outcomes.tests, and what it shows in checks.tests.
import random
import system { FakeDisk }
import ./helpers { entry }
import ./money { Money }
import ./sessions/inputs { Keys, Row, Rows, all_keys, any_errand, any_row }
import ./sessions/office { Event, Office, export }
import ./sessions/work { Condition }
import ./tests/keys_and_words { down, left, right, up }

with Fs, Disk, FileInfo, FileControl = FakeDisk.new()

type Bursts = List<(Keys, Event)> where it.size <= 5

test "whatever is pressed, the screen and the work file agree with the model" (
  invoices: Rows,
  receipts: Rows,
  is_crowded: Bool,
  bursts: Bursts,
) {
  set_time_limit(120s)
  var office = Office.new(invoices, receipts, is_crowded)
  for (presses, event) in bursts {
    for press in presses { office.press_one_of_all(Int(press)) }
    office.undergo(event)
  }
}

// Generated lists are mostly too short for a match to be made, and then to meet a changed file.
test "the model holds on full ledgers, through many sessions" (seed: u64) {
  set_time_limit(120s)
  var rng = random.new(seed)
  invoices = List.filled_by(6, _ => any_row(edit rng))
  receipts = List.filled_by(4, _ => any_row(edit rng))
  var office = Office.new(invoices, receipts, rng.below(3) == 0)
  for _ in 0..6 {
    for _ in 0..10 {
      office.press_one_of_all(rng.below(all_keys.size), in_haste: rng.below(4) == 0)
    }

    at = u8(rng.below(6))
    row: Row? = if rng.below(3) == 0 { none } else { any_row(edit rng) }
    office.undergo(match rng.below(4) {
      0 => :export_invoice(at, row)
      1 => :export_receipt(at, row)
      else => :switch_windows
    })
  }
}

// Among random events, a window seldom has two turns before it's closed.
test "the model holds in two windows that take turns, whatever befalls the work file" (seed: u64) {
  set_time_limit(120s)
  var rng = random.new(seed)
  rows = List.filled_by(7, _ => Row { customer: :ann, cents: rng.between(1, 2), day: 0 })
  var office = Office.new(rows[..4], rows[4..], false)
  office.open_window()
  keys = [up, down, "n", "d", "r", "/", "\r", "\r", "\r", "u", "c"]
  for _ in 0..20 {
    for _ in 0..2 {
      office.press(keys[rng.below(keys.size)], in_haste: rng.below(3) == 0)
    }

    condition = rng.choice([Condition.sound, :sound, :missing, :missing, :damaged, :unreadable])
      else panic("there are some")
    office.undergo(if rng.below(3) == 0 { :meddle(condition) } else { :switch_windows })
  }
}

// Random keys seldom answer `w` or `p`, and hardly ever twice for one invoice.
test "the model holds through write-offs and part payments, in two windows, while the files change" (
  seed: u64,
) {
  set_time_limit(120s)
  var rng = random.new(seed)
  invoices = [4, 4, 3, -1].map(cents => Row { customer: :ann, cents, day: rng.between(0, 2) })
  receipts = List.filled_by(5, _ => Row {
    customer: :ann_at_bank,
    cents: rng.between(1, 2),
    day: rng.between(0, 2),
  })

  var office = Office.new(invoices, receipts, false)
  office.open_window()
  for _ in 0..12 {
    for key in any_errand(edit rng) { office.press(key) }
    at = rng.below(4)
    match rng.below(12) {
      0 => office.undergo(:export_invoice(u8(at), any_row(edit rng)))
      1 => office.undergo(:export_invoice(u8(at), invoices[at]))
      2 => office.undergo(
        if rng.below(2) == 0 {
          :export_invoice(u8(at), none)
        } else {
          :export_receipt(u8(at), none)
        }
      )
      3..=7 => office.undergo(:switch_windows)
      else => {}
    }
  }
}

// Random keys seldom answer `a`, and hardly ever once another window has had a turn.
test "the model holds when a is answered, whatever has happened since it asked" (seed: u64) {
  set_time_limit(120s)
  var rng = random.new(seed)
  invoices = [4, 4, 3, -1].map(cents => Row { ..any_row(edit rng), cents })
  var office = Office.new(invoices, List.filled_by(6, _ => any_row(edit rng)), false)
  office.open_window()
  for _ in 0..4 {
    office.press("a")
    office.undergo(:switch_windows)
    for _ in 0..rng.below(3) {
      for key in any_errand(edit rng) { office.press(key) }
    }

    condition = rng.choice(Condition.all) else panic("there are some")
    office.undergo(:meddle(if rng.below(3) == 0 { condition } else { :sound }))
    office.undergo(:switch_windows)
    office.press("y")
    for key in [[up, down][rng.below(2)], "u"] { office.press(key, in_haste: rng.below(2) == 0) }
  }
}

// Random keys seldom save just after another window has raised a balance, or leave `p` three
// invoices to offer.
test "whichever way another window moves a balance, each kind of save agrees with the model" {
  var office = Office {
    invoices: List.filled_by(3, at => entry("I{at}", 0.04)),
    receipts: [entry("R0", 0.01), entry("R1", 0.01), entry("R2", 0.03), entry("R3", 0.09)],
  }

  office.open_window()
  for key in ["c", " ", "p", "y"] { office.press(key) }
  office.open_window()
  arrow = each(left, right)
  (row, keys) = each(
    (2, ["\r"][..]),
    (2, ["c", " ", down, " ", "w", "f"][..]),
    (1, ["c", " ", "p", "y"][..]),
    (3, ["c", " ", down, " ", down, " ", "p", arrow, "y"][..]),
  )
  for _ in 0..row { office.press(down) }

  office.undergo(:switch_windows)
  for key in each(["n"][..], ["u"][..], ["n", "c", " ", "p", "y"][..]) { office.press(key) }
  office.undergo(:switch_windows)
  for key in keys { office.press(key) }
}

// Random keys seldom give a counted receipt a second fit, or take its only one.
test "whatever another window does to a receipt's only fit, y and Enter agree with the model" {
  var office = Office {
    invoices: [entry("I0", 0.04), entry("I1", 0.04), entry("I2", 0.09)],
    receipts: [entry("R0", 0.04), entry("R1", 0.04), entry("R2", 0.01), entry("R3", 0.09)],
  }

  office.open_window()
  office.press("\r")
  office.open_window()
  (before, last) = each(("a", "y"), (down, "\r"))
  office.press(before)
  office.undergo(:switch_windows)
  keys = each(
    ["u"][..],
    ["u", right, "\r"][..],
    [down, "\r"][..],
    [down, down, "c", down, " ", "p", "y"][..],
    [down, down, "c", down, down, " ", "p", "y"][..],
    ["a", "y"][..],
  )
  for key in keys { office.press(key) }
  office.undergo(:switch_windows)
  office.press(last)
}

// Random keys seldom take away more than one match, or put another in its place.
test "whatever another window takes away, and whichever key takes that in, the screen says so" {
  rows = List.filled(3, Row { customer: :ann, cents: 1, day: 0 })
  var office = Office.new(rows, rows, false)
  for key in ["\r", down, "\r"] { office.press(key) }
  office.open_window()
  for key in each(["u"][..], ["u", right, "\r"][..], ["u", down, "u"][..]) { office.press(key) }

  office.undergo(:switch_windows)
  for key in each([down][..], ["n"][..], ["d"][..], ["r", "r"][..], ["/", "\r"][..], ["u"][..]) {
    office.press(key)
  }

  office.press(up, in_haste: true)
  expect office.windows[0].model.alerts.size == 1
  office.press(down)
  expect office.windows[0].model.alerts.is_empty()
}

// Random exports seldom change more than one of a match's entries.
test "whatever an export does to a match's entries, each change is named and marked" (
  invoices: (Row?, Row?),
  receipt: Row?,
  is_part_paid: Bool,
) {
  item = Row { customer: :ann, cents: 2, day: 1 }
  var office =
    Office.new([item, item], [Row { ..item, cents: if is_part_paid { 3 } else { 4 } }], false)
  for key in ["c", " ", down, " "] { office.press(key) }
  for key in if is_part_paid { ["p", "y"][..] } else { ["\r"][..] } { office.press(key) }
  expect office.work.matches.size == 1

  export(edit office.invoices, "I0", invoices.0)
  export(edit office.invoices, "I1", invoices.1)
  office.undergo(:export_receipt(0, receipt))
  for key in ["v", "v", "r"] { office.press(key) }
}

// Random keys and exports seldom leave write-offs under both headings.
test "whichever entries have left, each write-off is reported once, under its heading" {
  var office = Office {
    invoices: [entry("I0", 0.04), entry("I1", 0.09)],
    receipts: [entry("R0", 0.03), entry("R1", 0.08)],
  }

  office.open_window()
  for key in ["w", "f", down, "w", each("f", "d")] { office.press(key) }
  office.invoices.retain(_ => each(true, false))
  office.receipts.retain(_ => each(true, false))
  office.open_window()
  office.press("r")
  expect office.windows[0].screen.lines.count(line => line.ends_with("0.01 short")) >= 2
}

// Random keys seldom get as far as `u`'s question.
test "whichever entries have left, u asks, and any key but y then leaves everything as it was" {
  (cent, two_cents) =
    (Row { customer: :ann, cents: 1, day: 0 }, Row { customer: :ann, cents: 2, day: 1 })
  var office = Office.new([cent, cent], [two_cents, two_cents], false)
  office.press("\r")
  for id in each(["I0"], ["I1"], ["I0", "I1"], ["R0"], ["R0", "I1"]) {
    export(edit office.invoices, id, none)
    export(edit office.receipts, id, none)
  }

  office.open_window()
  if office.windows[0].app.matched() is none { office.press(down) }
  before = copy office.windows[0].screen
  for key in all_keys.filter(key => key != "y") + ["q", "Y", "\x1by", "\x1b[200~y\x1b[201~"] {
    office.press("u")
    office.press(key)
    expect office.windows[0].screen == before and not office.windows[0].session.has_quit()
  }

  office.press("u")
  office.press("y")
  expect office.work.matches.is_empty()
}

// Random keys seldom bring a new verdict just before a hasty Enter, other than by moving.
test "whichever key brings a new verdict, Enter waits until I've had a look at it" {
  rows = List.filled(2, Row { customer: :ann, cents: 4, day: 2 })
  var office = Office.new([], rows, true)
  if each(false, true) { office.press("\r") }
  keys = each(
    [down][..],
    [down, up][..],
    ["n"][..],
    ["d"][..],
    ["u"][..],
    ["/", "\r"][..],
    [right][..],
    ["r", "r"][..],
    [down, "?", "?"][..],
  )
  for at, key in keys { office.press(key, in_haste: at == 1) }
  for in_haste in [true, true, false] { office.press("\r", in_haste) }
}

test "d gets to the end of hundreds of fits, and says so if there are over a thousand" {
  (extra, verdict) = each((0, "210 combinations fit exactly."), (5, "Search cut short. At least"))
  invoices = List.filled(extra, Row { customer: :ann, cents: 1, day: 0 })
  var office = Office.new(invoices, [Row { customer: :ann, cents: 4, day: 2 }], true)
  expect office.windows[0].screen.has("d goes deeper")
  office.press("d")
  expect office.windows[0].screen.has(verdict)
  office.press("\r")
  expect office.work.matches.size == 1
}

test "a long report leaves nothing out, whether it's printed or scrolled" {
  invoices = List.filled_by(300, at => entry("I{at}", 0.01, customer: "C{at / 2}"))
  receipts = List.filled_by(200, at => entry("R{at}", Money.units(1 + at % 4), customer: "C{at}"))
  var office = Office { invoices, receipts }
  office.open_window()  // This checks the printed one.

  edit window = office.windows[0]
  window.type_keys("r\x1b[F")
  expect window.screen.has("I199 C99 2026-01-01 0.01")  // C99 is the last name in order.
}
