// An id or a name means the same however it's written, in any of the three files.
import system { FakeDisk }
import unicode
import ./book { Book, Match }
import ./entries { Entry }
import ./helpers { entry }
import ./ledger { Ledger }
import ./open_items

with Fs, Disk, FileInfo, FileControl = FakeDisk.new()

// What an export, a paste or an editor can do to text.
type Disguise = capitals | small_letters | split_accents | padding | hard_spaces | hidden(u8, u8)

const invisible = ['\u{ad}', '\u{200b}', '\u{200d}', '\u{200e}', '\u{202c}', '\u{2060}', '\u{feff}']

fn disguised(name: Str, disguises: [Disguise]) -> Text {
  var text = copy name
  for disguise in disguises {
    text = match disguise {
      :capitals => unicode.upper(text)
      :small_letters => unicode.lower(text)
      :split_accents => unicode.nfd(text)
      :padding => " {text} "
      :hard_spaces => text.replace(" ", "\u{a0}")
      :hidden(at, which) => {
        var chars = text.char_list()
        chars.insert(Int(at) % (chars.size + 1), invisible[Int(which) % invisible.size])
        chars.map(char => "{char}").join("")
      }
    }
  }

  text
}

fn any_name() -> Text { each("INV-7", "Café 12", "Straße", "Høst & Søn", "ΐ") }

fn read_rows(ids: [Text], customer: Str = "Ann") -> List<Entry> {
  rows = ids.map(written => "{written},{customer},2026-01-01,5\n")
  entries.parse("id,customer,date,amount\n" + rows.join(""))
}

test "a file can't list an id twice" (first: List<Disguise>, second: List<Disguise>) {
  name = any_name()
  twice = [disguised(name, first), disguised(name, second)]
  expect read_rows(twice) fails entries.BadRow { line: 3, .. }

  expect read_rows([disguised(name, first), disguised("{name}0", second)]).size == 2
}

test "what's matched stays matched" (saved: List<Disguise>, exported: List<Disguise>) {
  name = any_name()
  item = entry(disguised(name, saved), 5)
  _ = helpers.apply("work", Book.new(), :accept(Match { receipt: item, items: [item] }))

  book = helpers.load("work") else panic("it was just saved")
  rows = read_rows([disguised(name, exported), disguised("{name}0", exported)])
  expect rows.map(row => book.is_settled(row)) == [true, false]
  expect rows.map(row => book.is_matched(row)) == [true, false]
}

test "a receipt meets just its customer's invoices" (billed: List<Disguise>, paid: List<Disguise>) {
  name = any_name()
  invoices = [
    entry("A", 5, customer: name),
    entry("B", 5, customer: disguised(name, billed)),
    entry("C", 5, customer: disguised("{name} Ltd", billed)),
  ]
  ledger = Ledger.new(invoices, read_rows(["R"], disguised(name, paid)), Book.new())
  open = open_items.of_customer(ledger.receipts[0].customer, ledger, Book.new())
  expect open.map(item => item.entry.id) == ["A", "B"]
}

// Otherwise an id would change on its way through the work file, and its invoice would open again.
test "an id that's read a second time stays the same" (written: Text) {
  once = id(written + each("", "\u{131}\u{301}", "ǰ", "ΐ", "ẞ", "e\u{200b}\u{301}"))
  expect id(once) == once
}

// Each row has the ways to write one letter or sign of a customer's name. No two rows are the same.
const alphabet: List<List<Text>> = [
  ["i", "I", "ı", "İ"],
  ["í", "Í", "ı\u{301}"],
  ["ï"],
  ["z", "Z"],
  ["ż", "Ż"],
  ["u"],
  ["ü", "Ü"],
  ["α", "ά", "Α", "Ά", "ἀ", "ᾶ", "Ἅ"],
  ["ι", "ί", "ϊ", "ΐ", "Ϊ"],
  ["σ", "ς", "Σ"],
  ["и"],
  ["й"],
  ["'", "’"],
  ["‘"],
  ["."],
  ["1"],
  ["- -", "-  -", "- \u{a0}\u{200b} -"],
  ["--x"],
]

// A row of the alphabet, and the way in which each of two people writes it.
type Letters = List<(u8, u8, u8)> where it.size <= 8

fn spelled(row: u8, way: u8) -> Text {
  ways = alphabet[Int(row) % alphabet.size]
  ways[Int(way) % ways.size]
}

fn is_one_customer(billed: Str, paid: Str) -> Bool {
  ledger = Ledger.new(read_rows(["A"], billed), read_rows(["R"], paid), Book.new())
  open_items.of_customer(ledger.receipts[0].customer, ledger, Book.new()).size == 1
}

test "a customer is the same however each letter is written, and not if one is changed" (
  letters: Letters,
  disguises: List<Disguise>,
  last: (u8, u8, u8, u8),
) {
  billed = letters.map(((row, way, _)) => spelled(row, way)).join("") + spelled(last.0, last.1)
  start = letters.map(((row, _, way)) => spelled(row, way)).join("")
  expect is_one_customer(billed, disguised(start + spelled(last.0, last.3), disguises))
  expect is_one_customer(billed, disguised(start + spelled(last.2, last.3), disguises))
    == (Int(last.0) % alphabet.size == Int(last.2) % alphabet.size)
}

test "no letter makes another customer in capitals or in small letters" {
  for code in 0..0x2_0000 {
    letter = Char.of(u32(code)) else continue
    if not unicode.is_upper(letter) and not unicode.is_lower(letter) { continue }
    name = "a{letter}a"
    expect key(unicode.upper(name)) == key(name) and key(unicode.lower(name)) == key(name)
  }
}

// Otherwise a match in an older work file could be marked CHANGED.
test "names that differ only in case or encoding are one customer" (written: Text) {
  name = written + each("", "İ\u{328}", "ᾴ", "ΐ", "\u{131}\u{307}", " \u{301}")
  expect key(unicode.fold_full(unicode.nfd(name))) == key(name)
}
