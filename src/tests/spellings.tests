// Ids and customers that are written in more than one way, in the whole program.
import server/scenarios { run_command, write_file }
import ../book { Book, PartPayment }
import ../helpers { entry, part_of }
import ../main { open, press, printed_report, quit, saved_matches, screen, with_files }
import ../view { Desk }
import ./exports { Exports, ann, header }
import ./keys_and_words { nothing_fits, one_fits }

test "an invoice stays settled if the next export has an invisible character in its id"
    with scenarios {
  with_files(ann, () => {
    press(open(), "\r", "Matched R1")
    write_file("in.csv", ann.invoices.replace("B,", "B\u{200b},"))
    expect run_command("in.csv paid.csv --report").stdout
      .contains("credit notes: 1, totaling 25.00")
  })
}

test "an invisible character in a name doesn't hide an invoice from the search" with scenarios {
  with_files(ann, () => {
    write_file("in.csv", ann.invoices.replace("B,Ann", "B,Ann\u{200e}"))
    expect run_command("in.csv paid.csv --report").stdout.count("Only one combination fits") == 2
  })
}

test "a name is the same customer's as a bank writes it, but not with other accents or stops"
    with scenarios {
  (billed, paid, is_same) = each(
    ("Yıldız Gıda", "YILDIZ GIDA", true),
    ("İpek", "ipek", true),
    ("Παπαδόπουλος", "ΠΑΠΑΔΟΠΟΥΛΟΣ", true),
    ("O’Neil", "O'NEIL", true),
    ("Acme Ltd", "ACME  LTD", true),
    ("Müller", "MULLER", false),
    ("Acme Ltd", "ACME LTD.", false),
  )
  invoices = header + "A,{billed},2026-01-01,10.00\n"
  receipts = header + "R1,{paid},2026-01-02,10.00\n"
  with_files(Exports { invoices, receipts }, () => {
    press(open(), "", if is_same { one_fits } else { nothing_fits })
  })
}

test "ids that differ as one customer's spellings may are still different" with scenarios {
  with_files(ann, () => {
    rows =
      ["İ1", "I1", "A 1", "A  1", "Ά1", "Α1", "A’1", "A'1"].map(id => "{id},Ann,2026-01-01,1\n")
    write_file("in.csv", header + rows.join(""))
    expect printed_report().contains("credit notes: 8, totaling 8.00")
  })
}

test "invoices under two spellings are searched together, and a match across them is resumed"
    with scenarios {
  invoices = header
    + "A,Yıldız Gıda,2026-01-01,100.00\n"
    + "B,YILDIZ GIDA,2026-01-02,60.00\nC,YILDIZ GIDA,2026-01-03,40.00\n"
  receipts = header + "R1,YILDIZ GIDA,2026-01-10,100.00\n"
  with_files(Exports { invoices, receipts }, () => {
    first = open()
    press(first, "a", "No receipt is clear-cut.")
    expect screen(first).contains("2 combinations fit exactly.")
    press(first, "c\x1b[H \r", "Matched R1, and saved.")
    expect saved_matches() == ["R1: A"]
    quit(first)
    press(open(), "", "Matched to the cent.")
  })
}

test "/ finds a customer by any spelling, but an id only by its own" with view {
  receipts = [entry("R", 1), entry("A 1", 1, customer: "Yıldız Gıda"), entry("A  1", 1)]
  (query, row) = each(("YILDIZ  GIDA", 1), ("yildiz", 1), ("a  1", 2))
  var desk = Desk.new([], receipts)
  _ = desk.press("/{query}\r")
  expect desk.app.receipt_row == row
}

test "a match that was saved under a spelling which no longer comes first isn't CHANGED" with view {
  item = entry("B", 100, customer: "YILDIZ GIDA")
  matched = part_of(item, "R", 60)
  payment = PartPayment { item_id: "B", paid: 60, left: 40 }
  book = helpers.apply("work", Book.new(), :pay_part(matched, payment))
  invoices = [entry("A", 5, customer: "Yıldız Gıda"), item]
  var desk = Desk.new(invoices, [matched.receipt], book: book, near: 0)
  expect desk.press("").contains("Matched to the cent.") and desk.press("").contains("◐ 40.00")
  expect desk.press("u").contains("Undid the match of R")
}
