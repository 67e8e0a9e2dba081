// These tests run the real main on a simulated machine.
import sockets { FakeSignals }
import system { FakeDisk, FakeEnv, FakeLog, FakeStdin, FakeStdout }
import unix { FakeTerminal }
import server/scenarios {
  HostProcess, becomes_true, power_loss, read_file, remove_file, run_command, wait, write_file,
}
import ./tests/exports { Exports, acme, ann, header, month, uneven }
import ./tests/keys_and_words {
  Haste, ctrl_c, down, errands, nothing_fits, one_fits, r1_has_gone, right, ticking, undo_question,
  up, words_of,
}

test "it opens two files or the sample, and q quits" with scenarios {
  (arguments, amount) = each(("in.csv paid.csv", "100.00"), ("--sample", "2,419.25"))
  with_files(ann, () => {
    process = open(arguments)
    expect screen(process).contains(amount)
    process.type_text("q")
    expect process.wait_for_exit(10s) == 0
  })
}

test "Ctrl-C isn't a success" with scenarios {
  with_files(ann, () => {
    process = open()
    process.type_text(ctrl_c)
    expect process.wait_for_exit(10s) == 130
  })
}

test "it needs both files, or else the sample" with scenarios {
  with_files(ann, () => {
    result = run_command(each("", "in.csv", "--sample in.csv paid.csv"))
    expect result.exit_code == 2 and result.stderr.contains("or else try --sample")
  })
}

test "it says what's wrong with a file, or that there's no terminal" with scenarios {
  with_files(ann, () => {
    write_file("bad.csv", ann.invoices + "a,Bob,2026-01-04,1\n")
    for (arguments, message) in [
      ("bad.csv paid.csv", "bad.csv, line 5: A is already on line 2"),
      ("in.csv gone.csv", "no such file"),
      ("in.csv paid.csv", "can't use the terminal"),
    ] {
      result = run_command(arguments)
      expect result.exit_code == 1 and result.stderr.contains(message)
    }
  })
}

test "a work file that can't be read isn't taken for an empty one" with scenarios {
  with_files(ann, () => {
    write_file("folder/other.txt", "")
    result = run_command("in.csv paid.csv --work folder --report")
    expect result.exit_code == 1 and result.stdout == "" and result.stderr.contains("folder")
  })
}

test "the sample's work is kept apart from real work" with scenarios {
  with_files(ann, () => {
    press(open("--sample"), "\r", "Matched R-01")
    expect read_file("sample-matches.json") is not none and read_file("matches.json") is none
  })
}

test "an input that's named as the work file is left alone" with scenarios {
  with_files(ann, () => {
    result = run_command("in.csv paid.csv --work in.csv")
    expect result.exit_code == 1 and result.stderr.contains("isn't a valid work file")
    expect read_file("in.csv") == ann.invoices
  })
}

test "--near sets how far off a near miss on the screen can be" with scenarios {
  with_files(ann, () => {
    (near, is_marked) = each(("40", true), ("39.99", false))
    process = open("in.csv paid.csv --near {near}")
    press(process, "\rn", "Nothing fits exactly.")
    expect screen(process).contains("NEAR MISS, paid 40.00 over") == is_marked
  })
}

test "--report prints what the saved work leaves unexplained, with no terminal" with scenarios {
  with_files(ann, () => {
    press(open("in.csv paid.csv --work w.json"), "\r", "Matched R1")
    result = run_command("in.csv paid.csv --work w.json --report --near 40")
    expect result.exit_code == 0
    expect result.stdout.lines() == [
      "Unmatched receipts: 1, totaling 65.00",
      "  R2  Ann  2026-02-02  65.00",
      "    Nothing fits exactly. Every combination was checked.",
      "    NEAR MISS, paid 40.00 over: the only item open on the day.",
      "",
      "Open invoices and credit notes: 1, totaling 25.00",
      "  C  Ann  2026-01-03  25.00",
    ]
  })
}

test "the terminal is put back after q or SIGTERM"
    with Env = FakeEnv { vars: Map(), arguments: ["--sample"] },
      Fs, Disk, FileInfo, FileControl = FakeDisk.new(),
      Log = FakeLog.new(),
      Signals = FakeSignals.new(),
      Stdin = FakeStdin { input: [], stays_open: true },
      Stdout, Console = FakeStdout.new(),
      Terminal = FakeTerminal.new() {
  run_as_written()  // If the key or the signal were lost, the program would rightly keep running.
  is_signaled = each(false, true)
  if is_signaled { Signals.after(1s, :term) } else { Stdin.after(1s, "q") }
  _ = main()
  expect Stdout.out.contains("Receipts") and Terminal.mode is :normal
  expect (Signals.exit_signal == :term) == is_signaled
}

const unsavable = "--sample --work gone/w.json"
const saving_failed = `Saving failed: "gone/w.json": no such file or folder`
const r07_left_out = "Matched 5 receipts, and saved. 1 couldn't be matched: R-07."

test "a failed save is printed if I quit at once, and isn't a success" with scenarios {
  (keys, code) = each(("ayq", 1), ("\rq", 1), ("ay" + ctrl_c, 130))
  with_files(ann, () => {
    process = open(unsavable)
    process.type_text(keys)
    expect process.wait_for_exit(10s) == code
    expect last_words(process) == ["receipts: {saving_failed}"]
  })
}

test "a failed save outlasts the next key, and isn't printed once it has been read" with scenarios {
  with_files(ann, () => {
    process = open(unsavable)
    press(process, each("ayn", "\rn"), "R-02: 750.00")
    expect screen(process).contains(saving_failed)
    wait(2s)
    quit(process)
    expect last_words(process).is_empty()
  })
}

test "a receipt that y left out is named after the next key, or printed if that quits"
    with scenarios {
  with_files(ann, () => {
    process = open("--sample --work matches.json")
    if each(false, true) {
      press(process, "ayn", "R-02: 750.00")
      expect screen(process).contains(r07_left_out)
    } else {
      process.type_text("ayq")
      expect process.wait_for_exit(10s) == 0
      expect last_words(process) == ["receipts: {r07_left_out}"]
    }

    expect saved_matches().size == 5
  })
}

// Each way of saving fails, or `y` leaves a receipt out.
table Mishap   | arguments: Str | keys: Str | notice: Str   | exit_code: Int {
  accept       | unsavable      | "\r"      | saving_failed | 1
  write_off    | unsavable      | "nnwf"    | saving_failed | 1
  part_payment | unsavable      | "nnpy"    | saving_failed | 1
  batch        | unsavable      | "ay"      | saving_failed | 1
  left_out     | "--sample"     | "ay"      | r07_left_out  | 0
}

test "whatever I type in the second after a mishap, and however I leave, it's printed" (
  mishap: Mishap,
  haste: Haste,
  is_interrupted: Bool,
) with scenarios {
  with_files(ann, () => {
    process = open(mishap.arguments)
    process.type_text(mishap.keys)
    for (errand, gap) in haste {
      if gap > 0 { wait(Duration.from_ms(gap)) }
      process.type_text(errands[Int(errand) % errands.size])
    }

    process.type_text(if is_interrupted { ctrl_c } else { "q" })
    expect process.wait_for_exit(10s) == if is_interrupted { 130 } else { mishap.exit_code }
    expect last_words(process) == ["receipts: {mishap.notice}"]
  })
}

test "time that's spent saving or behind a dialog doesn't count as time in sight" with scenarios {
  with_files(ann, () => {
    process = open("--sample")
    if each(false, true) {
      scenarios.set_disk_fault(:slow(2s))
      press(process, "ay", r07_left_out)
    } else {
      press(process, "ay?", "Keys")
      wait(2s)
      process.type_text("?")
    }

    quit(process)
    expect last_words(process) == ["receipts: {r07_left_out}"]
  })
}

test "a match that has gone is printed too, even if it's a signal that ends the program"
    with scenarios {
  with_files(acme, () => {
    second = open_before_undo()
    press(second, down, r1_has_gone)
    if each(false, true) {
      quit(second)
    } else {
      second.signal(:term)
      expect second.wait_for_exit(10s) == 143
    }

    expect last_words(second) == ["receipts: {r1_has_gone} from the work file."]
  })
}

const three_fit = "3 combinations fit exactly. The choice is yours."
const too_soon = "Not done: Enter came before the verdict was shown."

fn open_sample() -> HostProcess { open("--sample --work matches.json") }

fn matched_receipts() -> List<Text> { saved_matches().map(line => copy line.cut(':').0) }

test "an Enter that's typed ahead doesn't choose among several fits, but a later one does"
    with scenarios {
  with_files(ann, () => {
    process = open_sample()
    press(process, each("n\r", down + "\r\r"), "R-02: 750.00")
    expect read_file("matches.json") is none
    expect screen(process).contains(three_fit) and screen(process).contains(too_soon)
    wait(1s)
    press(process, "\r", "Matched R-02, and saved.")
    expect saved_matches() == ["R-02: INV-1062"]
  })
}

test "an Enter that's typed ahead accepts an only fit" with scenarios {
  (keys, selected, matched) =
    each(("\rn\r", "R-02: 750.00", "R-01"), (down.repeat(4) + "\r", "R-05: 644.05", "R-05"))
  with_files(ann, () => {
    press(open_sample(), keys, selected)
    expect matched_receipts() == [matched]
  })
}

// R0 has one fit. The others have two, three, and too many to search.
test "whatever I type in one go, Enter matches only a receipt that has one fit" (haste: Haste)
    with scenarios {
  many = List.filled_by(12, at => "M{at},Cork,2026-03-01,10\n").join("")
  invoices = month.invoices + "H,Bolt,2026-03-09,30\n" + many
  rows = ["Acme,2026-04-01,45", "Bolt,2026-04-02,30", "Bolt,2026-04-03,100", "Cork,2026-04-04,40"]
  receipts = header + List.filled_by(4, at => "R{at},{rows[at]}\n").join("")
  with_files(Exports { invoices, receipts }, () => {
    process = open()
    keys = haste.map(((errand, _)) => errands[Int(errand) % errands.size] + "\r")
    process.type_text(keys.join("") + "q")
    expect process.wait_for_exit(10s) == 0
    expect matched_receipts().all(id => id == "R0")
  })
}

test "Enter doesn't accept what was the only fit once another window has added a second"
    with scenarios {
  with_files(month, () => {
    first = open_and_match_clear_cut()
    second = open()
    press(second, down + down, one_fits)
    press(first, down.repeat(4) + "u", "Undid the match of R5")
    press(second, "\r", "One match, R5's, has gone")
    expect saved_matches() == ["R1: A B N", "R2: C"]
    expect screen(second).contains("2 combinations fit exactly.")
    press(second, "\r", "Matched R3, and saved.")
  })
}
