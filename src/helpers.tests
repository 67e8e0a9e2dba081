// Builds entries and work files for tests.
import time
import ./book { Action, Book, Match }
import ./entries { Entry }
import ./money { Amount }
import ./open_items { OpenItem }
import ./work_file { WorkFile }

// An entry of Ann's, dated so many days after 1 January 2026.
pub fn entry(id: Str, amount: Amount, day: Int = 0, customer: Str = "Ann") -> Entry {
  date = time.Date.of(2026, 1, 1)?.plus_days(day) else panic("that's a date")
  Entry { id, customer, date, amount }
}

// An item of which nothing has been paid.
pub fn unpaid(item: Entry) -> OpenItem { OpenItem { entry: item, balance: item.amount } }

// A receipt that's for just this much of one invoice.
pub fn part_of(item: Entry, receipt_id: Str, paid: Amount) -> Match {
  Match {
    receipt: entry(receipt_id, paid, customer: item.customer),
    items: [item],
    parts: Map.of_pairs([(item.id, paid)]),
  }
}

pub fn book_with(matched: Match) -> Book {
  var book = Book.new()
  book.accept(matched)
  book
}

// These use a work file as a window would that hasn't seen it before.
pub fn load(path: Path) -> Book? {
  var work = WorkFile.new(path)
  work.load()
}

pub fn apply(path: Path, known: Book, action: Action) -> Book {
  var work = WorkFile.new(path)
  work.apply(known, :single(action)).0
}

// Saves the match in "work", as an earlier session would have, and returns that file's book.
pub fn saved_earlier(matched: Match) -> Book { apply("work", Book.new(), :accept(matched)) }
