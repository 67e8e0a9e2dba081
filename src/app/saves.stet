// Takes on what was saved or read from the work file, and says what became of it.
part of app

// Takes on the work file's book. `action` is what this window has just saved, if anything.
pub fn App.adopt(edit self, take book: Book, action: Action? = none) {
  claim identical(@book.value, old book)

  // A match that was held is still held, or this window undid it, or there's a new loss to read.
  claim every id, held in (old @book).matches {
    @book.matches.get(id) == held
      or action == :undo(held)
      or (@alerts.count() == (old @alerts).count() + 1 and @alerts.has_unread(:lost_matches))
  }

  var gone = List<Text>()
  for id, held in @book.matches {
    invariant gone.size > 0 or every done, was in @book.matches {
      _rest.has(done) or book.matches.get(done) == was or action == :undo(was)
    }

    if book.matches.get(id) != held and not (action is some(:undo(own)) and own == held) {
      gone.push(id)
    }
  }

  match gone {
    [] => {}
    [id] => @alerts.raise(:lost_matches, "One match, {id}'s, has gone from the work file.")
    [id, ..] => @alerts.raise(
      :lost_matches,
      "{gone.size.with_commas()} matches have gone from the work file, including {id}'s.",
    )
  }

  @doubt = none
  @renew_verdict(@receipt_row, Frozen.of(book), proposals.quick)
}

// Takes on the book as it was saved after an action.
pub fn App.record(edit self, take book: Book, action: Action) {
  @adopt(book, action)
  match action {
    :accept(matched) | :pay_part(matched, _) =>
      @notice = :done("Matched {matched.receipt.id}, and saved.")
    :undo(matched) => {
      @notice = :done("Undid the match of {matched.receipt.id}, and saved.")
      @tick_again(matched)
    }
  }
}

// Takes on the book as it was saved with the batch's matches, apart from those left out.
pub fn App.record_batch(edit self, take book: Book, batch: Batch, left_out: [Text]) {
  @adopt(book)
  count = batch.matches.size - left_out.size
  made = "Matched {count.with_noun("receipt")}" + if count > 0 { ", and saved." } else { "." }
  match left_out {
    [] => @notice = :done(made)
    [id] => @alerts.raise(:receipts_left_out, "{made} 1 couldn't be matched: {id}.")
    [id, ..] => @alerts.raise(
      :receipts_left_out,
      "{made} {left_out.size.with_commas()} couldn't be matched, including {id}.",
    )
  }
}

pub fn App.record_failed_save(edit self, message: Str) { @alerts.raise(:failed_save, message) }
