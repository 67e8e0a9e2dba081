import ./helpers { entry }

const header = "id,customer,date,amount\n"

fn problem_with(text: Str) -> Text {
  _ = parse(text) catch e { return "{e.line}: {e.problem}" }
  "none"
}

test "a spreadsheet's export is read, whatever the order and case of its columns" {
  text = "\u{feff}Amount, ID ,Note,Customer,Date\r\n\"-1,200.50\", cn-1 ,x,\"Roe, J\",2026-03-04\r\n,,,,\r\n"
  date = time.Date.of(2026, 3, 4) else panic("that's a date")
  expect parse(text) == [Entry { id: "CN-1", customer: "Roe, J", date, amount: -1200.50 }]
  expect parse(header).is_empty()
}

test "a mistake is reported with its line" {
  expect problem_with("") == "1: there's no column called id"
  expect problem_with("id,customer,date\n") == "1: there's no column called amount"
  expect problem_with(header + "A, ,2026-01-01,5") == "2: the customer is missing"
  expect problem_with(header + "A,Ann,2026-02-30,5") == "2: the date has to look like 2026-12-31"
  expect problem_with(header + "A,Ann,2026-01-01,5.001").starts_with("2: the amount has to")

  // Without quotes, this must not be read as 1.00.
  expect problem_with(header + "A,Ann,2026-01-01,1,200.00").starts_with("2: ")
}

test "an id that's listed twice is refused, however it's spelled" {
  expect problem_with(header + "INV-1,Ann,2026-01-01,5\ninv-1 ,Bob,2026-01-02,6")
    == "3: INV-1 is already on line 2"
}

test "amounts that would overflow a sum are refused" {
  var text = copy header
  for id in 0..1001 { text.add("{id},Ann,2026-01-01,-9999999999999.99\n") }
  expect problem_with(text) == "1002: the amounts are too large to add up"
}

test "a damaged file is read or refused, without a panic" (position: u16, byte: u8) {
  var damaged = copy (header + "A,\"Ann\",2026-01-01,\"1,200.00\"\nB,Bob,2026-01-02,-3\n").bytes
  damaged[Int(position) % damaged.size] = byte
  _ = problem_with(damaged.utf8_lossy())
}

test "every row is read, as it was written" (rows: List<(Amount, u16)>) {
  var text = copy header, written = List<Entry>()
  for at, (amount, day) in rows {
    item = entry("I{at}", amount, Int(day), "Roe, J")
    text.add("{item.id},\"{item.customer}\",{item.date},{item.amount}\n")
    written.push(item)
  }

  expect parse(text) == written
}

test "two columns that aren't used may have the same name" {
  expect parse("id,customer,date,amount,Tax,Tax\nA,Ann,2026-01-01,5,1,2") == [entry("A", 5)]
}

const other_names: List<Text> = ["Note", "note", "", " ", "amount due"]

test "other columns change nothing, whatever they're called and wherever they are" (
  others: List<(u8, u8)>,
) {
  var titles: List<Text> = ["id", "customer", "date", "amount"]
  var cells: List<Text> = ["A", "Ann", "2026-01-01", "5"]
  for (place, name) in others {
    at = Int(place) % (titles.size + 1)
    titles.insert(at, other_names[Int(name) % other_names.size])
    cells.insert(at, "7")
  }

  (top, row) = (titles.join(","), cells.join(","))
  expect parse("{top}\n{row}") == [entry("A", 5)]

  // A second amount, or a row that doesn't line up, is still refused.
  expect problem_with("{top}, Amount\n{row},7").starts_with("1: two columns")
  expect problem_with(each("{top}\n{row},7", "{top},last\n{row}"))
    == "2: a row has a different number of cells than the header"
}
