// Reads a CSV file of invoices or of receipts. Both have the columns id, customer, date and amount.
import csv
import time
import unicode
import ./money { Amount, Money }
import ./names

// An invoice or a receipt. If its amount is negative, it's a credit note or a refund.
pub data Entry { id: Text, customer: Text, date: time.Date, amount: Amount }

pub data BadRow { line: Int, problem: Text }

// The most that a file's amounts may add up to, ignoring signs. This keeps every sum of them, and
// every difference between sums, well inside 64 bits.
const max_total: Money = 10_000_000_000_000_000

const columns = ["id", "customer", "date", "amount"]

pub spec fn has_distinct_ids(list: [Entry]) -> Bool { list.all_distinct(entry => entry.id) }

pub fn parse(text: Str) -> List<Entry> {
  claim if succeeds { has_distinct_ids(result) }

  parse_rows(text) catch csv.ParseError(e) {
    fail BadRow { line: e.line, problem: "{e.kind.message()}" }
  }
}

fn parse_rows(text: Str) -> List<Entry> {
  claim if succeeds { has_distinct_ids(result) }

  var reader = csv.named_reader(text, ',')
  reader.rename_columns(name => name.trim().lower_ascii())
  for column in columns {
    if not reader.names.has(column) {
      fail BadRow { line: 1, problem: "there's no column called {column}" }
    }
  }

  var entries = List<Entry>(), lines = Map<Text, Int>(), total: Money = 0
  while reader.next() {
    invariant every earlier in entries { lines.has(earlier.id) }

    // A spreadsheet writes an empty row as a line of commas.
    if reader.row.all(cell => cell.is_blank()) { continue }

    entry = parse_row(reader)
    if lines.get(entry.id) is some(first) {
      fail BadRow { line: reader.line, problem: "{entry.id} is already on line {first}" }
    }

    total += entry.amount.abs()
    if total > max_total {
      fail BadRow { line: reader.line, problem: "the amounts are too large to add up" }
    }

    lines[entry.id] = reader.line
    entries.push(entry)
  }

  entries
}

fn parse_row(reader: csv.Reader) -> Entry {
  id = names.id(cell(reader, "id"))
  customer = cell(reader, "customer")
  date = time.Date.parse(cell(reader, "date"))
    else fail BadRow { line: reader.line, problem: "the date has to look like 2026-12-31" }
  amount = money.parse(cell(reader, "amount")) else fail BadRow {
    line: reader.line,
    problem: "the amount has to look like 1234.50, with at most 13 digits before the point",
  }

  Entry { id, customer, date, amount }
}

fn cell(reader: csv.Reader, column: Str) -> Text {
  text = unicode.trim(reader.get(column) else panic("the header was checked"))
  if names.key(text).is_empty() {
    fail BadRow { line: reader.line, problem: "the {column} is missing" }
  }

  text
}
