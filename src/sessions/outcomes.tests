// Says what should come of each request, and brings the model up to date. Like the rest of the
// model, it calls none of the code that it checks.
import ../book { Action, Match }
import ../money { Money }
import ./model { Model, held_in }
import ./requests { Request }
import ./work { Work }

pub type Outcome =
  | nothing_to_say
  | too_soon
  | gained_choice
  | cannot_ask
  | none_clear_cut
  | refused
  | failed
  | saved(Action)
  | saved_all(made: Int, left_out: List<Text>)

pub fn Outcome.is_try_to_save(self) -> Bool {
  self is :refused | :failed | :saved(_) | :saved_all(_, _)
}

// `has_moved` says that the key led to another receipt, since the cursor is left to the program.
pub fn predict(request: Request, has_moved: Bool, edit model: Model, edit work: Work) -> Outcome {
  shown = copy model.matches
  model.question = none
  if has_moved { model.take_in(work) }
  outcome = model.carry_out(edit work, request)
  model.expect_alerts(outcome, shown, work)

  has_new_verdict = has_moved
    or request is :go_deeper
    or outcome is :saved(_) | :saved_all(_, _)
    or model.matches != shown
  if has_new_verdict { model.has_seen_verdict = false }
  outcome
}

fn Model.carry_out(edit self, edit work: Work, request: Request) -> Outcome {
  match request {
    :nothing | :cancel => :nothing_to_say
    :look | :go_deeper => {
      @take_in(work)
      :nothing_to_say
    }
    :ask(question) => {
      @question = question
      if question is none { :cannot_ask } else { :nothing_to_say }
    }
    :count_clear_cut => @count_clear_cut(work)
    :accept(draft) => @accept(edit work, draft)
    :save(action) => @save(edit work, action)
    :save_all(counted) => @save_all(edit work, counted)
  }
}

fn Model.take_in(edit self, work: Work) {
  @may_be_stale = work.is_spoiled()
  if work.condition is :sound { @matches = work.matches }
}

fn Model.count_clear_cut(edit self, work: Work) -> Outcome {
  @take_in(work)
  counted = @clear_cut()
  if counted.is_empty() { return :none_clear_cut }
  @question = :clear_cut(counted)
  :nothing_to_say
}

// Enter makes no choice that I haven't been shown, even one that another window has just brought.
fn Model.accept(edit self, edit work: Work, draft: Match) -> Outcome {
  fits = @counts(draft.receipt).0
  if fits != 1 and not @has_seen_verdict { return :too_soon }
  @take_in(work)
  if @is_unmatched(draft.receipt) and fits < 2 <= @counts(draft.receipt).0 { return :gained_choice }
  @save(edit work, :accept(draft))
}

// An action is taken on the work file as it stands, or refused. Either way, the window catches up.
fn Model.save(edit self, edit work: Work, action: Action) -> Outcome {
  @take_in(work)
  if work.is_spoiled() { return :failed }
  match action {
    :accept(matched) | :pay_part(matched, _) => {
      Match { receipt, items, parts: _, write_off } = matched
      total = items.sum(item => held_in(matched, item)) + (write_off?.difference else 0)
      if @matches.has(receipt.id) or total != receipt.amount { return :refused }
      for item in items {
        kept: Money = if action is :pay_part(_, part) and part.item_id == item.id {
          part.left
        } else {
          0
        }

        if @balance(item) != held_in(matched, item) + kept { return :refused }
      }

      @matches[receipt.id] = matched
    }
    :undo(matched) => {
      if @matches.get(matched.receipt.id) != matched { return :refused }
      _ = @matches.swap_remove(matched.receipt.id)
    }
  }

  work = Work { condition: :sound, matches: @matches }
  :saved(action)
}

// It's like Enter on each in turn, for those that are still clear-cut before any is matched.
fn Model.save_all(edit self, edit work: Work, counted: [Match]) -> Outcome {
  @take_in(work)
  if work.is_spoiled() { return :failed }
  still = @clear_cut()
  var left_out = List<Text>()
  for matched in counted {
    if not (still.has(matched) and @save(edit work, :accept(matched)) is :saved(_)) {
      left_out.push(matched.receipt.id)
    }
  }

  :saved_all(counted.size - left_out.size, left_out)
}

// `shown` has the matches from before the key.
fn Model.expect_alerts(edit self, outcome: Outcome, shown: Map<Text, Match>, work: Work) {
  // A failure that's repeated is told of once.
  if outcome is :failed {
    @alerts.retain(earlier => earlier != :failed_save(work.condition))
    @alerts.push(:failed_save(work.condition))
  }

  // Whatever the key did, each match that was shown is still there, was undone, or is told of.
  lost = shown.filter((id, held) => @matches.get(id) != held and outcome != :saved(:undo(held)))
  if not lost.is_empty() { @alerts.push(:gone(lost.keys())) }

  if outcome is :saved_all(made, left_out) and not left_out.is_empty() {
    @alerts.push(:left_out(made, left_out))
  }
}
