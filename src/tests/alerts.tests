// The lines that stay until they have been read, and are printed if the program ends sooner.
import server/scenarios { remove_file, wait, write_file }
import ../main {
  last_words, open, open_before_undo, press, quit, saved_matches, screen, with_files,
}
import ../view { Desk }
import ../work_file { WorkFile }
import ./exports { Exports, acme, ann, single }
import ./keys_and_words { Haste, ctrl_c, down, errands, r1_has_gone, up, words_of }

const unsavable = "--sample --work gone/w.json"
const saving_failed = `Saving failed: "gone/w.json": no such file or folder`
const r07_left_out = "Matched 5 receipts, and saved. 1 couldn't be matched: R-07."

test "a failed save is printed if I quit at once, and isn't a success" with scenarios {
  (keys, code) = each(("ayq", 1), ("\rq", 1), ("ay" + ctrl_c, 130))
  with_files(ann, () => {
    process = open(unsavable)
    process.type_text(keys)
    expect process.wait_for_exit(10s) == code
    expect last_words(process) == ["receipts: {saving_failed}"]
  })
}

test "a failed save outlasts the next key, and isn't printed once it has been read" with scenarios {
  with_files(ann, () => {
    process = open(unsavable)
    press(process, each("ayn", "\rn"), "R-02: 750.00")
    expect screen(process).contains(saving_failed)
    wait(2s)
    quit(process)
    expect last_words(process).is_empty()
  })
}

test "a receipt that y left out is named after the next key, or printed if that quits"
    with scenarios {
  with_files(ann, () => {
    process = open("--sample --work matches.json")
    if each(false, true) {
      press(process, "ayn", "R-02: 750.00")
      expect screen(process).contains(r07_left_out)
    } else {
      process.type_text("ayq")
      expect process.wait_for_exit(10s) == 0
      expect last_words(process) == ["receipts: {r07_left_out}"]
    }

    expect saved_matches().size == 5
  })
}

test "a match that has gone is printed too, even if it's a signal that ends the program"
    with scenarios {
  with_files(acme, () => {
    second = open_before_undo()
    press(second, down, r1_has_gone)
    if each(false, true) {
      quit(second)
    } else {
      second.signal(:term)
      expect second.wait_for_exit(10s) == 143
    }

    expect last_words(second) == ["receipts: {r1_has_gone} from the work file."]
  })
}

test "a loss stays on the screen while a key is held down, and leaves room for the verdict"
    with view {
  size = each((80, 13), (65, 16), (50, 16))
  var first = Desk.with_sample(), second = Desk.with_sample(size)
  _ = first.press("\r" + down + "\r")
  _ = second.press("d")
  _ = first.press("u" + up + "u")
  for _ in 0..5 {
    screen = words_of(second.press(down))
    found = second.app.findings else panic("nothing is matched")
    expect screen.contains("2 matches have gone from the work file, including R-01's.")
    expect screen.contains(found.proposals.verdict.message()) and screen.contains("Difference: ")
    view.note_pause(edit second.app, 600ms)
  }

  view.note_pause(edit second.app, 400ms)
  expect second.press("").contains("have gone") and not second.press(up).contains("have gone")
}

test "a save that keeps failing is told of once, and leaves room for the verdict" with view {
  var desk = Desk.with_sample(each((80, 13), (50, 16)))
  desk.work = WorkFile.new("gone/w.json")
  screen = words_of(desk.press(each("ay", "\r").repeat(each(1, 20)) + "n"))
  expect screen.count("Saving failed") == 1
  expect screen.contains("3 combinations fit exactly. The choice is yours.")
  expect screen.contains("Difference: 0.00")
}

test "time that's spent saving or behind a dialog doesn't count as time in sight" with scenarios {
  with_files(ann, () => {
    process = open("--sample")
    if each(false, true) {
      scenarios.set_disk_fault(:slow(2s))
      press(process, "ay", r07_left_out)
    } else {
      press(process, "ay?", "Keys")
      wait(2s)
      process.type_text("?")
    }

    quit(process)
    expect last_words(process) == ["receipts: {r07_left_out}"]
  })
}

// Each way of saving fails, or `y` leaves a receipt out.
table Trigger  | arguments: Str | keys: Str | notice: Str   | exit_code: Int {
  accept       | unsavable      | "\r"      | saving_failed | 1
  write_off    | unsavable      | "nnwf"    | saving_failed | 1
  part_payment | unsavable      | "nnpy"    | saving_failed | 1
  batch        | unsavable      | "ay"      | saving_failed | 1
  left_out     | "--sample"     | "ay"      | r07_left_out  | 0
}

test "whatever I type in the second after a mishap, and however I leave, it's printed" (
  trigger: Trigger,
  haste: Haste,
  is_interrupted: Bool,
) with scenarios {
  with_files(ann, () => {
    process = open(trigger.arguments)
    process.type_text(trigger.keys)
    for (errand, gap) in haste {
      if gap > 0 { wait(Duration.from_ms(gap)) }
      process.type_text(errands[Int(errand) % errands.size])
    }

    process.type_text(if is_interrupted { ctrl_c } else { "q" })
    expect process.wait_for_exit(10s) == if is_interrupted { 130 } else { trigger.exit_code }
    expect last_words(process) == ["receipts: {trigger.notice}"]
  })
}

test "a refused save isn't an alert: the next key clears it, and quitting prints nothing"
    with scenarios {
  receipts = single.receipts + "R2,Acme,2026-01-11,100.00\n"
  with_files(Exports { ..single, receipts }, () => {
    (first, second) = (open(), open())
    press(second, down, "R2: 100.00")
    press(first, "\r", "Matched R1, and saved.")
    if each(false, true) {
      press(second, "\r", "Not done: A is already settled.")
      press(second, "v", "Ticked for R2")
      expect not screen(second).contains("Not done")
    } else {
      second.type_text("\rq")
      expect second.wait_for_exit(10s) == 0 and last_words(second).is_empty()
    }

    expect saved_matches() == ["R1: A"]
  })
}

test "a later save that works doesn't take a failure's line away" with scenarios {
  damaged = "Not done, as the work file is damaged"
  with_files(single, () => {
    first = open()
    write_file("matches.json", "oops")
    press(first, "\r", damaged)
    remove_file("matches.json")
    press(first, "\r", "Matched R1, and saved.")
    expect screen(first).contains(damaged)
    first.type_text("q")
    expect first.wait_for_exit(10s) == 1
    expect last_words(first).join(" ").starts_with("receipts: {damaged}")
    press(open(), "", "Matched to the cent.")
  })
}
