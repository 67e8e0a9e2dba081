// What the screen shows, and what each key does.
import extra/term_ui as ui
import ./app { App }
import ./explanation
import ./tables

pub fn show(edit app: App) {
  tables.show(edit app)
  explanation.show(edit app)
  if app.proposal_count() > 0 {
    if ui.is_pressed(:right, help: "next proposal") { app.cycle_proposals(1) }
    if ui.is_pressed(:left) { app.cycle_proposals(-1) }
  }

  if app.can_search_deeper() and ui.is_pressed(:char('d'), help: "search deeper") {
    app.search_deeper()
  }

  if ui.is_pressed(:char('v'), help: "view") { app.next_scope() }
  if ui.is_pressed(:char('q'), help: "quit") { ui.quit() }
  ui.key_help()
}
