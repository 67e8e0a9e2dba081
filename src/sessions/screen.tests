// Reads the screen as a person would. The model leaves the cursor to the program, so this is where
// it learns of the selected receipt and the ticks.
import ../book { Match }
import ../entries { Entry }
import ./model { Model }

// The lines of the screen, without borders or padding.
pub data Screen { lines: List<Text> }

pub fn Screen.new(text: Str) -> Screen {
  lines = text.lines().map(line => {
    var plain = copy line
    for border in ["│", "┃", "─", "┌", "┐", "└", "┘", "╭", "╮", "╰", "╯", "├", "┤", "█"] {
      plain = plain.replace(border, " ")
    }

    plain.words().list().join(" ")
  })

  Screen { lines: lines.filter(line => not line.is_empty()) }
}

pub fn Screen.has(self, text: Str) -> Bool { @lines.any(line => line.contains(text)) }

// The line `skip` lines below the first that starts this way, or "" if there isn't one.
pub fn Screen.line(self, start: Str, skip: Int = 0) -> Text {
  at = @lines.find_where(line => line.starts_with(start)) else return ""
  @lines.get(at + skip) else ""
}

pub fn title(receipt: Entry) -> Text {
  "{receipt.id}: {receipt.amount} from {receipt.customer} on {receipt.date}"
}

pub fn Screen.receipt(self, model: Model) -> Entry? {
  model.receipts.first_where(receipt => @lines.has(title(receipt)))
}

pub fn Screen.ticked(self, model: Model) -> List<Entry> {
  model.invoices.filter(item => @has("● {item.id} "))
}

// The match of the selected receipt to what's ticked, if that receipt needs one.
pub fn Screen.draft(self, model: Model) -> Match? {
  receipt = try @receipt(model)
  if model.is_unmatched(receipt) { model.draft(receipt, @ticked(model)) } else { none }
}

pub fn Screen.matched(self, model: Model) -> Match? {
  copy (try model.matches.get((try @receipt(model)).id))
}

// Takes the first line that's left.
pub fn Screen.next(edit self) -> Text {
  if @lines.is_empty() { "" } else { @lines.remove(0) }
}
