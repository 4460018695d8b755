// What the screen shows, and what each key does.
import extra/term_ui as ui
import ./app { App }
import ./text_pane

// This runs again after every key or timer, so change the state only inside a handler, such as
// `if ui.is_pressed(…)` or `if ui.every(…)`.
pub fn show(edit app: App) {
  if ui.is_pressed(:char('q'), mods: :ctrl) { ui.quit() }
  text_pane.show(edit app)
  ui.label("^Q quit", style: ui.theme().muted)
}
