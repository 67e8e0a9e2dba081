// A Session runs the view with no terminal.
import ./sample

test "the sample's receipts are listed" {
  var app = App.new(sample.receipts()), session = ui.Session.new((80, 24))
  frame = session.render((edit provider) => with ui.View = edit provider { show(edit app) })
  expect frame.text().contains("Alder & Finch") and frame.text().contains("2,419.25")
}
