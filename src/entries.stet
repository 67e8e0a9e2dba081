// Reads a CSV file of invoices or of receipts. Both have the columns id, customer, date and amount.
import csv
import time
import unicode
import ./money { Amount, Money }
import ./names

// An invoice or a receipt. If its amount is negative, it's a credit note or a refund. The amount is
// always the whole of it, and what's left to settle goes in an OpenItem.
pub data Entry { id: Text, customer: Text, date: time.Date, amount: Amount }

pub data BadRow { line: Int, problem: Text }

// The most that a file's amounts may add up to, ignoring signs. This keeps every sum of them, and
// every difference between sums, well inside 64 bits.
const max_total: Money = 10_000_000_000_000_000

const columns = ["id", "customer", "date", "amount"]

pub spec fn has_distinct_ids(list: [Entry]) -> Bool { list.all_distinct(entry => entry.id) }

// Nothing in the entry has changed, though its customer's name may be spelled another way.
pub spec fn is_unchanged(a: Entry, b: Entry) -> Bool {
  a.id == b.id
    and a.date == b.date
    and a.amount == b.amount
    and names.key(a.customer) == names.key(b.customer)
}

pub fn Entry.is_unchanged_from(self, other: Entry) -> Bool {
  claim if @id == other.id { result == is_unchanged(self, other) }

  @amount == other.amount and @date == other.date and @has_customer_of(other)
}

pub fn Entry.has_customer_of(self, other: Entry) -> Bool {
  @customer == other.customer or names.key(@customer) == names.key(other.customer)
}

pub fn parse(text: Str) -> List<Entry> {
  claim if succeeds { has_distinct_ids(result) }

  parse_rows(text) catch csv.ParseError(e) {
    fail BadRow { line: e.line, problem: "{e.kind.message()}" }
  }
}

fn parse_rows(text: Str) -> List<Entry> {
  claim if succeeds { has_distinct_ids(result) }

  var reader = csv.reader(text, ',')
  titles = read_titles(edit reader)
  var entries = List<Entry>(), lines = Map<Text, Int>(), total: Money = 0
  while reader.next() {
    invariant every earlier in entries { lines.has(earlier.id) }

    // An amount with an unquoted comma would otherwise lose its end.
    if reader.row.size != titles.size {
      fail csv.ParseError { line: reader.line, kind: :wrong_cell_count }
    }

    // A spreadsheet writes an empty row as a line of commas.
    if reader.row.all(cell => cell.is_blank()) { continue }

    entry = parse_row(reader, titles)
    if lines.get(entry.id) is some(first) {
      fail BadRow { line: reader.line, problem: "{entry.id} is already on line {first}" }
    }

    total += entry.amount.abs()
    if total > max_total {
      fail BadRow { line: reader.line, problem: "the amounts are too large to add up" }
    }

    lines[entry.id] = reader.line
    entries.push(entry)
  }

  entries
}

// csv.named_reader would refuse a repeated title even among the columns that are ignored.
fn read_titles(edit reader: csv.Reader) -> List<Text> {
  titles = if reader.next() { reader.row.map(title => title.trim().lower_ascii()) } else { [] }
  for column in columns {
    match titles.count(title => title == column) {
      0 => fail BadRow { line: 1, problem: "there's no column called {column}" }
      1 => {}
      else => fail BadRow { line: 1, problem: "two columns are called {column}" }
    }
  }

  titles
}

fn parse_row(reader: csv.Reader, titles: [Text]) -> Entry {
  id = names.id(cell(reader, titles, "id"))
  customer = cell(reader, titles, "customer")
  date = time.Date.parse(cell(reader, titles, "date"))
    else fail BadRow { line: reader.line, problem: "the date has to look like 2026-12-31" }
  amount = money.parse(cell(reader, titles, "amount")) else fail BadRow {
    line: reader.line,
    problem: "the amount has to look like 1234.50, with at most 13 digits before the point",
  }

  Entry { id, customer, date, amount }
}

fn cell(reader: csv.Reader, titles: [Text], column: Str) -> Text {
  at = titles.find(column) else panic("the header was checked")
  text = unicode.trim(reader.row[at])
  if names.folded(text).is_empty() {
    fail BadRow { line: reader.line, problem: "the {column} is missing" }
  }

  text
}
