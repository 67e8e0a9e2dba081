// `w`, and the write-offs in the report.
import io
import server/scenarios { becomes_true, read_file, write_file }
import ../helpers
import ../main { open, press, printed_report, quit, screen, with_files }
import ../view { Desk }
import ./exports { Exports, header, uneven }
import ./keys_and_words { down, ticking, up }

test "w shows the difference, and each reason's key settles what's ticked" with view {
  (key, reason) = each(("f", "bank fee"), ("d", "discount"), ("o", "other"))
  var desk = Desk.with_sample()
  expect desk.press(down.repeat(2) + "w").contains("2.50 short on R-03.") and not io.exists("work")
  screen = desk.press(key)
  expect screen.contains("Written off: {reason}, 2.50 short.")
  expect screen.contains("INV-1022 734.20 · INV-1038 518.90")
  expect desk.settled() == ["INV-1022", "INV-1038"] and helpers.load("work") == desk.app.book.value
}

test "a near miss is written off as a bank fee, which goes with its match" with scenarios {
  with_files(uneven, () => {
    at_start = printed_report()
    first = open()
    press(first, "\r", "the amounts have to agree to the cent")
    expect screen(first).contains("NEAR MISS, paid 2.50 short  the 2 oldest items  A B")
    press(first, "w", "2.50 short on R1.")
    first.type_text(down)
    expect becomes_true(30s, () => not screen(first).contains("Write off"))
    expect screen(first).contains("R1: 347.50") and read_file("matches.json") is none
    press(first, "wf", "Matched R1, and saved.")
    quit(first)

    second = open()
    press(second, "", "Written off: bank fee, 2.50 short.")
    expect screen(second).contains("A 100.00 · B 250.00")
    printed = printed_report()
    expect printed.contains("receipts: 3, totaling 400.00")
      and printed.contains("notes: 2, totaling 25.00")
    expect printed.lines().last_items(2)
      == ["  R1  Acme  2026-03-10  bank fee  2.50 short", "  Net total for bank fee: 2.50 short"]
    press(second, "u", "Undid the match of R1")
    expect printed_report() == at_start
  })
}

test "write-offs are reported by date, even when their entries have left the files" with scenarios {
  with_files(uneven, () => {
    process = open()
    press(
      process,
      down.repeat(3) + ticking("BC") + "p",
      "Can't part pay: the receipt is 5.00 over.",
    )
    press(process, "wo", "Matched R4")
    press(process, up + up + ticking("A") + "wo", "Matched R2")
    ending = [
      "  R2  Acme  2026-03-11  other  40.00 short",
      "  R4  Acme  2026-03-13  other   5.00 over",
      "  Net total for other: 35.00 short",
    ]
    expect printed_report().lines().last_items(3) == ending

    write_file("in.csv", header + "N,Acme,2026-03-04,-20.00\n")
    write_file("paid.csv", header + "R1,Acme,2026-03-10,347.50\nR3,Acme,2026-03-12,40.00\n")
    expect printed_report().lines().last_items(3) == ending
  })
}

// What the report says after its open items, of which there are none.
fn write_off_report() -> List<Text> {
  rest = copy (printed_report().cut_text("credit notes: none\n\n").1 else "")
  rest.lines().map(line => copy line)
}

test "a write-off whose receipt has left its file is listed and totaled apart" with scenarios {
  (r1, r2) = ("R1,Acme,2026-01-10,97.50\n", "R2,Acme,2026-02-10,49.00\n")
  r1_line = "  R1  Acme  2026-01-10  bank fee  2.50 short"
  r2_line = "  R2  Acme  2026-02-10  bank fee  1.00 short"
  earlier = ["Earlier write-offs: 1", r1_line, "  Net total for bank fee: 2.50 short"]
  invoices = header + "A,Acme,2026-01-01,100.00\n"
  with_files(Exports { invoices, receipts: header + r1 }, () => {
    press(open(), "wf", "Matched R1")

    write_file("in.csv", header + "B,Acme,2026-02-01,50.00\n")
    write_file("paid.csv", header + r2)
    expect printed_report().lines().last_items(3) == earlier
    expect not printed_report().contains("Write-offs")

    press(open(), "wf", "Matched R2")
    expect write_off_report().join("\n")
      == earlier.join("\n") + "\n\nWrite-offs: 1\n{r2_line}\n  Net total for bank fee: 1.00 short"

    write_file("paid.csv", header + r1 + r2)
    expect write_off_report()
      == ["Write-offs: 2", r1_line, r2_line, "  Net total for bank fee: 3.50 short"]
  })
}

test "too small a refund counts as paid over" with scenarios {
  invoices = header + "N,Acme,2026-01-01,-20.00\n"
  receipts = header + "R1,Acme,2026-01-10,-18.00\n"
  with_files(Exports { invoices, receipts }, () => {
    process = open()
    expect screen(process).contains("NEAR MISS, paid 2.00 over")
    press(process, "w", "2.00 over on R1.")
    press(process, "o", "Matched R1, and saved.")
    expect printed_report().lines().last() == "  Net total for other: 2.00 over"
  })
}
