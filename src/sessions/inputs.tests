// The random rows and keys that tests are given.
import random
import ../entries { Entry }
import ../helpers { entry }
import ../money { Money }
import ../tests/keys_and_words { down, left, right, up }
import ./model { reasons }

// Few customers and small amounts, so that receipts compete for the same invoices.
pub data Row { customer: Customer, cents: Cents, day: Day }
pub type Cents = Int where -2 <= it <= 4
pub type Day = Int where 0 <= it <= 2
pub type Rows = List<Row> where it.size <= 6

pub table Customer | spelling: Str {
  ann              | "Ann"
  ann_at_bank      | "ANN"
  bob              | "Bob"
}

pub fn Row.named(self, id: Str) -> Entry {
  entry(id, Money.units(@cents), @day, @customer.spelling)
}

pub fn numbered(prefix: Str, rows: [Row]) -> List<Entry> {
  List.filled_by(rows.size, at => rows[at].named("{prefix}{at}"))
}

pub fn any_row(edit rng: random.Rng) -> Row {
  customer = rng.choice([Customer.ann, :ann, :ann_at_bank, :bob]) else panic("there are some")
  Row { customer, cents: rng.between(-2, 4), day: rng.between(0, 2) }
}

const moves: List<Text> = [up, down, down, right, left, "\t", "\x1b", "n", "n"]

// The keys that change the most are listed more than once.
pub const all_keys = moves
  + ["\r", "\r", "\r", " ", " ", " ", "u", "y", "c", "d", "v", "r", "/", "?", "w", "p", "f", "a"]

pub type Keys = List<u8> where it.size <= 60

// Each ends on the receipts. Some don't move first, and so act on what the window last saw.
pub fn any_errand(edit rng: random.Rng) -> List<Text> {
  picking: List<Text> = if rng.below(2) == 0 { ["c", " "] } else { ["c", down, " ", down, " "] }
  keys: List<Text> = match rng.below(9) {
    0..=3 => picking + ["p"] + List<Text>.filled(rng.below(3), [left, right][rng.below(2)]) + ["y"]
    4 => picking + ["w", reasons[rng.below(3)].0]
    5 => ["\r"]
    6 | 7 => [[up, down][rng.below(2)], "u", "y"]
    else => ["r"]
  }

  keys + ["\x1b"] + if rng.below(3) == 0 { [] } else { ["n"] }
}
