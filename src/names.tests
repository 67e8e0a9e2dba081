// An id or a name means the same however it's written, in any of the three files.
import system { FakeDisk }
import unicode
import ./book { Book, Match }
import ./entries { Entry }
import ./helpers { entry }
import ./ledger { Ledger }

with Fs, Disk, FileInfo, FileControl = FakeDisk.new()

// What an export, a paste or an editor can do to text.
type Disguise = capitals | small_letters | split_accents | padding | hard_spaces | hidden(u8, u8)

const invisible = ['\u{ad}', '\u{200b}', '\u{200d}', '\u{200e}', '\u{202c}', '\u{2060}', '\u{feff}']

fn disguised(name: Str, disguises: [Disguise]) -> Text {
  var text = copy name
  for disguise in disguises {
    text = match disguise {
      :capitals => unicode.upper(text)
      :small_letters => unicode.lower(text)
      :split_accents => unicode.nfd(text)
      :padding => " {text} "
      :hard_spaces => text.replace(" ", "\u{a0}")
      :hidden(at, which) => {
        var chars = text.char_list()
        chars.insert(Int(at) % (chars.size + 1), invisible[Int(which) % invisible.size])
        chars.map(char => "{char}").join("")
      }
    }
  }

  text
}

fn any_name() -> Text { each("INV-7", "Café 12", "Straße", "Høst & Søn", "ΐ") }

fn read_rows(ids: [Text], customer: Str = "Ann") -> List<Entry> {
  rows = ids.map(written => "{written},{customer},2026-01-01,5\n")
  entries.parse("id,customer,date,amount\n" + rows.join(""))
}

test "a file can't list an id twice" (first: List<Disguise>, second: List<Disguise>) {
  name = any_name()
  twice = [disguised(name, first), disguised(name, second)]
  expect read_rows(twice) fails entries.BadRow { line: 3, .. }

  expect read_rows([disguised(name, first), disguised("{name}0", second)]).size == 2
}

test "what's matched stays matched" (saved: List<Disguise>, exported: List<Disguise>) {
  name = any_name()
  item = entry(disguised(name, saved), 5)
  _ = helpers.apply("work", Book.new(), :accept(Match { receipt: item, items: [item] }))

  book = helpers.load("work") else panic("it was just saved")
  rows = read_rows([disguised(name, exported), disguised("{name}0", exported)])
  expect rows.map(row => book.is_settled(row)) == [true, false]
  expect rows.map(row => book.is_matched(row)) == [true, false]
}

test "a receipt meets just its customer's invoices" (billed: List<Disguise>, paid: List<Disguise>) {
  name = any_name()
  invoices = [
    entry("A", 5, customer: name),
    entry("B", 5, customer: disguised(name, billed)),
    entry("C", 5, customer: disguised("{name} Ltd", billed)),
  ]
  ledger = Ledger.new(invoices, read_rows(["R"], disguised(name, paid)), Book.new())
  open = ledger.open_items(Book.new(), ledger.receipts[0].customer)
  expect open.map(item => item.id) == ["A", "B"]
}

// Otherwise an id would change on its way through the work file, and its invoice would open again.
test "an id that's read a second time stays the same" (written: Text) {
  once = id(written + each("", "\u{131}\u{301}", "ǰ", "ΐ", "ẞ", "e\u{200b}\u{301}"))
  expect id(once) == once
}
