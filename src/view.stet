// What the screen shows, and what each key does.
import extra/term_ui as ui
import ./app { App }
import ./tables

pub fn show(edit app: App) {
  tables.show(edit app)
  if ui.is_pressed(:char('v'), help: "view") { app.next_scope() }
  if ui.is_pressed(:char('q'), help: "quit") { ui.quit() }
  ui.key_help()
}
