// A Desk runs the view with no terminal. A test that uses one says `with view`, to get its disk.
import system { FakeDisk }
import ./book { Book }
import ./entries { Entry }
import ./ledger { Ledger }
import ./money { Tolerance }
import ./sample

with Fs, Disk, FileInfo, FileControl = FakeDisk.new()

pub data Desk { app: App, session: ui.Session, work: WorkFile }

// It starts with the matches in `book`, whether or not its work file, "work", has them.
pub fn Desk.new(
  invoices: [Entry],
  receipts: [Entry],
  size: (Int, Int) = (80, 24),
  book: Book = Book.new(),
  near: Tolerance = 5.00,
) -> Desk {
  Desk {
    app: App.new(Ledger.new(invoices, receipts, book), book, near),
    session: ui.Session.new(size),
    work: WorkFile.new("work"),
  }
}

pub fn Desk.with_sample(size: (Int, Int) = (80, 24)) -> Desk {
  Desk.new(sample.invoices(), sample.receipts(), size)
}

// Returns the text on the screen after these keys are typed, with a glance before each Enter.
pub fn Desk.press(edit self, keys: Str) -> Text {
  (before, some(after)) = keys.cut('\r') else return @press_together(keys)
  _ = @press_together(before)
  note_pause(edit @app, 0s)
  _ = @press_together("\r")
  @press(after)
}

pub fn Desk.press_together(edit self, keys: Str) -> Text {
  @session.send_keys(keys)
  @session
    .render((edit provider) => with ui.View = edit provider { show(edit @app, edit @work) })
    .text()
}

// The ids of the items that have no balance left.
pub fn Desk.settled(self) -> List<Text> {
  @app.book.holdings.filter((_, holding) => holding.balance == 0).keys().sorted()
}
