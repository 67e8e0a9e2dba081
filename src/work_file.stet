// Keeps the book in a JSON file. The file is changed first and the screen after it, so there's
// never any unsaved work.
import io
import json { Json }
import ./book { Action, Book, Match }
import ./clear_cut { Batch }
import ./entries { Entry }
import ./ledger { Ledger }
import ./names

data Work { matches: List<Match> }

Work is Json { is_saved = true }

pub data Damaged { problem: Text }

// How long to wait for another window that's saving.
const max_wait = 10s

// One window's view of the file. Decoding a long one is too slow to do for each key, so this keeps
// the bytes that were last read or saved, and what was wrong with them.
pub type WorkFile {
  pub readonly path: Path,
  seen: Frozen<List<u8>>? = none,
  damage: Damaged? = none,
}

pub fn WorkFile.new(path: Path) -> WorkFile { WorkFile { path } }

// Returns none if there's no such file, or if it holds just what was last loaded or saved. That
// goes by its bytes, since a change can leave its size and its time as they were.
pub fn WorkFile.load(edit self) -> Book? {
  claim io.read called
  claim every io.read(_, _) returned bytes {
    if succeeds {
      (result is none) == ((old @seen) is some(seen) and seen.value == bytes)
    }
  }

  bytes = io.read(@path) catch io.Error { reason: :missing, .. } { return none }
  if @seen is some(seen) and seen.value == bytes {
    if @damage is some(damage) { fail copy damage }
    return none
  }

  saved = Frozen.of(bytes)
  (@seen, @damage) = (saved, none)
  decode(saved.value) catch damage {
    @damage = damage
    fail damage
  }
}

// A single action is taken or refused. Of a batch, as many matches are made as can be.
pub type Save = single(Action) | batch(Frozen<Batch>, Frozen<Ledger>)

// Makes the save in what the file holds now, so that two windows can't settle the same invoice. If
// the file has gone, it's written again from `known`. Returns the book that was saved, and the ids
// of the receipts that a batch left out.
pub fn WorkFile.apply(edit self, known: Book, save: Save) -> (Book, List<Text>) {
  claim io.update.calls.size <= 1
  claim never uses files except [io.update]
  claim if succeeds { io.update returned _ }
  claim if succeeds and save is :single(action) {
    Book.apply(_, action) returned _ and match action {
      :accept(matched) | :pay_part(matched, _) =>
        result.0.matches.get(matched.receipt.id) == matched
      :undo(matched) => not result.0.matches.has(matched.receipt.id)
    }
  }

  claim if succeeds and save is :batch(batch, ledger) {
    Batch.accept(batch.value, ledger.value, _) returned _
      and (batch.explains(known, result.0, ledger.value)
        or any decode(_) returned latest { batch.explains(latest, result.0, ledger.value) })
  }

  var book = Book.new(), bytes = List<u8>(), left_out = List<Text>()
  io.update(@path, wait: max_wait, contents => {
    book = if contents is some(saved) { decode(saved) } else { known }
    match save {
      :single(action) => book.apply(action)
      :batch(batch, ledger) => left_out = batch.accept(ledger.value, edit book)
    }

    bytes = encode(book)
    bytes
  })

  (@seen, @damage) = (Frozen.of(bytes), none)
  (book, left_out)
}

fn encode(book: Book) -> List<u8> {
  // What's written reads back as the same matches.
  claim json.decode_saved<Work>(result) returns work and work.matches == book.matches.values()

  (json.pretty(json.encode(Work { matches: book.matches.values() })) + "\n").into_bytes()
}

// Each match is accepted again, so a file that was edited by hand can't get around the rules.
fn decode(saved: [u8]) -> Book {
  // No match in the file is skipped, and none is added.
  claim if succeeds {
    json.decode_saved<Work>(saved) returns work
      and result.matches.size == work.matches.size
      and every written in work.matches {
        result.matches.get(names.id(written.receipt.id)) == with_standard_ids(written)
      }
  }

  work = json.decode_saved<Work>(saved) catch e { fail Damaged { problem: "{e}" } }
  var book = Book.new()
  for written in work.matches {
    matched = with_standard_ids(written)
    book.accept(matched) catch refusal {
      fail Damaged { problem: "in the match of {matched.receipt.id}, {refusal.message()}" }
    }
  }

  book
}

// Left as it was written, inv-7 here would leave INV-7 open.
fn with_standard_ids(matched: Match) -> Match {
  claim is_with_standard_id(result.receipt, matched.receipt)
    and result.items.size == matched.items.size
  claim result.write_off == matched.write_off
  claim every id, _ in matched.parts { result.parts.has(names.id(id)) }
  claim every id, part in result.parts {
    any written, same in matched.parts { names.id(written) == id and same == part }
  }

  claim every at, item in matched.items {
    result.items.get(at) is some(now) and is_with_standard_id(now, item)
  }

  Match {
    ..matched,
    parts: Map.of_pairs(matched.parts.map((id, part) => (names.id(id), part))),
    receipt: Entry { ..matched.receipt, id: names.id(matched.receipt.id) },
    items: matched.items.map(item => Entry { ..item, id: names.id(item.id) }),
  }
}

spec fn is_with_standard_id(now: Entry, was: Entry) -> Bool {
  now.id == names.id(was.id)
    and (now.customer, now.date, now.amount) == (was.customer, was.date, was.amount)
}
