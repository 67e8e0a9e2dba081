// A Session runs the view with no terminal.
import ./ledger { Ledger }
import ./sample

const down = "\x1b[B"

type Desk { app: App, session: ui.Session }

fn Desk.with_sample(size: (Int, Int) = (80, 24)) -> Desk {
  Desk {
    app: App.new(Ledger.new(sample.invoices(), sample.receipts())),
    session: ui.Session.new(size),
  }
}

// Returns the text on the screen after these keys are typed.
fn Desk.press(edit self, keys: Str) -> Text {
  @session.send_keys(keys)
  @session.render((edit provider) => with ui.View = edit provider { show(edit @app) }).text()
}

test "a receipt is shown beside its customer's invoices" {
  var desk = Desk.with_sample()
  first = desk.press("")
  expect first.contains("2,419.25") and first.contains("Invoices: Alder & Finch")
  expect first.contains("-120.00") and not first.contains("450.00")
  expect desk.press(down).contains("450.00")
}

test "v lists every customer's invoices" {
  var desk = Desk.with_sample()
  expect desk.press("v").contains("All invoices") and desk.app.listed.value.size == 73
}
