// Says what each key asks for. A new key starts here, and outcomes.tests says what comes of it.
import ../app { Dialog }
import ../book { Action, Match, PartPayment, WriteOff }
import ../tests/keys_and_words { left, right }
import ./model { Model, Question, held_in, reasons }
import ./screen { Screen }

pub type Request =
  | nothing
  | look
  | go_deeper
  | accept(Match)
  | ask(Question?)  // This is none if `w` or `p` has to say why it can't.
  | count_clear_cut
  | cancel
  | save(Action)
  | save_all(List<Match>)

// `screen` and `dialog` are as they were before the key.
pub fn request_for(key: Str, model: Model, screen: Screen, dialog: Dialog?) -> Request {
  if model.question is some(question) { return answer(question, key) }
  if dialog is some(:find(:receipts)) and key == "\r" { return :look }
  if dialog is not none { return :nothing }

  match key {
    "n" | "r" => :look
    "d" => if screen.has("d goes deeper") { :go_deeper } else { :look }
    "a" => :count_clear_cut
    "\r" => :accept(screen.draft(model) else return :nothing)
    "w" | "p" => :ask(question_for(key, screen.draft(model) else return :ask(none)))
    "u" => {
      matched = screen.matched(model) else return :nothing
      if model.missing(matched).is_empty() { :save(:undo(matched)) } else { :ask(:undo(matched)) }
    }
    else => :nothing
  }
}

// What `w` or `p` asks, if it can.
fn question_for(key: Str, draft: Match) -> Question? {
  short = draft.items.sum(item => held_in(draft, item)) - draft.receipt.amount
  if draft.items.is_empty() or short == 0 { return none }
  if key == "w" { return :write_off(draft, -short) }

  choices = draft.items
    .filter(item => 0 < short < held_in(draft, item))
    .map(item => PartPayment { item_id: item.id, paid: held_in(draft, item) - short, left: short })
  if choices.is_empty() { none } else { :part(draft, choices, choices.size - 1) }
}

fn answer(question: Question, key: Str) -> Request {
  match question {
    :undo(matched) => if key == "y" { :save(:undo(matched)) } else { :cancel }
    :clear_cut(counted) => if key == "y" { :save_all(counted) } else { :cancel }
    :write_off(draft, difference) => {
      (_, reason, _) = reasons.first_where(row => row.0 == key) else return :cancel
      :save(:accept(Match { ..draft, write_off: WriteOff { reason, difference } }))
    }
    :part(draft, choices, at) => {
      last = choices.size - 1
      if key == right {
        return :ask(:part(draft, choices, if at == last { 0 } else { at + 1 }))
      }

      if key == left {
        return :ask(:part(draft, choices, if at == 0 { last } else { at - 1 }))
      }

      if key != "y" { return :cancel }

      var matched = copy draft
      matched.parts[choices[at].item_id] = choices[at].paid
      :save(:pay_part(matched, choices[at]))
    }
  }
}
