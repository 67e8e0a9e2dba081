// The command line, the files that it names, and how the program ends. tests/ has other subjects.
import sockets { FakeSignals }
import system { FakeDisk, FakeEnv, FakeLog, FakeStdin, FakeStdout }
import unix { FakeTerminal }
import server/scenarios { read_file, run_command, write_file }
import ./tests/exports { Exports, ann, header, single }
import ./tests/keys_and_words { ctrl_c, one_fits, right }

test "it opens two files or the sample, and q quits" with scenarios {
  (arguments, amount) = each(("in.csv paid.csv", "100.00"), ("--sample", "2,419.25"))
  with_files(ann, () => {
    process = open(arguments)
    expect screen(process).contains(amount)
    process.type_text("q")
    expect process.wait_for_exit(10s) == 0
  })
}

test "README.md's first session runs as shown" with scenarios {
  with_files(ann, () => {
    process = open("--sample")
    expect screen(process).contains(one_fits) and screen(process).count("●") == 4
    for (keys, shown) in [
      ("\r", "Matched R-01, and saved."),
      ("n", "3 combinations fit exactly. The choice is yours."),
      (right, "2 ticked: 750.00"),
      ("\r", "Matched R-02, and saved."),
      ("n", "NEAR MISS, paid 2.50 short"),
      ("wf", "Matched R-03, and saved."),
      ("nc p", "500.00 is paid and 140.00 is left on INV-1026."),
      ("y", "Matched R-04, and saved."),
      ("r", "Unmatched receipts: 8, totaling 73,687.43"),
      ("\x1b", "R-04: 500.00"),
    ] {
      press(process, keys, shown)
    }

    quit(process)
    printed = run_command("--sample --report").stdout
    expect printed.starts_with("Unmatched receipts: 8, totaling 73,687.43\n")
    expect printed.contains(
      "INV-1026  Elm Street Dental  2026-10-14    140.00 left of 640.00, part"
    )
    expect printed.lines().last_items(3) == [
      "Write-offs: 1",
      "  R-03  Dunmore Garage  2026-12-02  bank fee  2.50 short",
      "  Net total for bank fee: 2.50 short",
    ]
  })
}

test "Ctrl-C isn't a success" with scenarios {
  with_files(ann, () => {
    process = open()
    process.type_text(ctrl_c)
    expect process.wait_for_exit(10s) == 130
  })
}

test "it needs both files, or else the sample" with scenarios {
  with_files(ann, () => {
    result = run_command(each("", "in.csv", "--sample in.csv paid.csv"))
    expect result.exit_code == 2 and result.stderr.contains("or else try --sample")
  })
}

test "it says what's wrong with a file, or that there's no terminal" with scenarios {
  with_files(ann, () => {
    write_file("bad.csv", ann.invoices + "a,Bob,2026-01-04,1\n")
    for (arguments, message) in [
      ("bad.csv paid.csv", "bad.csv, line 5: A is already on line 2"),
      ("in.csv gone.csv", "no such file"),
      ("in.csv paid.csv", "can't use the terminal"),
    ] {
      result = run_command(arguments)
      expect result.exit_code == 1 and result.stderr.contains(message)
    }
  })
}

test "a work file that can't be read isn't taken for an empty one" with scenarios {
  with_files(ann, () => {
    write_file("folder/other.txt", "")
    result = run_command("in.csv paid.csv --work folder --report")
    expect result.exit_code == 1 and result.stdout == "" and result.stderr.contains("folder")
  })
}

test "the sample's work is kept apart from real work" with scenarios {
  with_files(ann, () => {
    press(open("--sample"), "\r", "Matched R-01")
    expect read_file("sample-matches.json") is not none and read_file("matches.json") is none
  })
}

test "an input that's named as the work file is left alone" with scenarios {
  with_files(ann, () => {
    result = run_command("in.csv paid.csv --work in.csv")
    expect result.exit_code == 1 and result.stderr.contains("isn't a valid work file")
    expect read_file("in.csv") == ann.invoices
  })
}

test "--near sets how far off a near miss on the screen can be" with scenarios {
  with_files(ann, () => {
    (near, is_marked) = each(("40", true), ("39.99", false))
    process = open("in.csv paid.csv --near {near}")
    press(process, "\rn", "Nothing fits exactly.")
    expect screen(process).contains("NEAR MISS, paid 40.00 over") == is_marked
  })
}

test "--near can be as little as nothing, but is in whole cents" with scenarios {
  with_files(Exports { ..single, receipts: header + "R1,Acme,2026-01-10,99.99\n" }, () => {
    command = "in.csv paid.csv --report --near"
    exact = run_command("{command} 0")
    expect exact.exit_code == 0 and not exact.stdout.contains("NEAR MISS")
    expect run_command("{command} 0.01").stdout
      .contains("NEAR MISS, paid 0.01 short: the only item open on the day.")
    expect run_command("{command} {each("-1", "0.001")}").exit_code == 2
  })
}

test "--report prints what the saved work leaves unexplained, with no terminal" with scenarios {
  with_files(ann, () => {
    press(open("in.csv paid.csv --work w.json"), "\r", "Matched R1")
    result = run_command("in.csv paid.csv --work w.json --report --near 40")
    expect result.exit_code == 0
    expect result.stdout.lines() == [
      "Unmatched receipts: 1, totaling 65.00",
      "  R2  Ann  2026-02-02  65.00",
      "    Nothing fits exactly. Every combination was checked.",
      "    NEAR MISS, paid 40.00 over: the only item open on the day.",
      "",
      "Open invoices and credit notes: 1, totaling 25.00",
      "  C  Ann  2026-01-03  25.00",
    ]
  })
}

test "the terminal is put back after q or SIGTERM"
    with Env = FakeEnv { vars: Map(), arguments: ["--sample"] },
      Fs, Disk, FileInfo, FileControl = FakeDisk.new(),
      Log = FakeLog.new(),
      Signals = FakeSignals.new(),
      Stdin = FakeStdin { input: [], stays_open: true },
      Stdout, Console = FakeStdout.new(),
      Terminal = FakeTerminal.new() {
  run_as_written()  // If the key or the signal were lost, the program would rightly keep running.
  is_signaled = each(false, true)
  if is_signaled { Signals.after(1s, :term) } else { Stdin.after(1s, "q") }
  _ = main()
  expect Stdout.out.contains("Receipts") and Terminal.mode is :normal
  expect (Signals.exit_signal == :term) == is_signaled
}
