// What the screen shows, and what each key does.
import extra/term_ui as ui
import ./app { App }
import ./text_pane
import ./wording

// This runs again after every key or timer, so change the state only inside a handler, such as
// `if ui.is_pressed(…)` or `if ui.every(…)`.
pub fn show(edit app: App) {
  if ui.is_pressed(:char('q'), mods: :ctrl) { ui.quit() }
  text_pane.show(edit app)
  ui.separator()
  show_caret_line(app)
  ui.label("^Q quit", style: ui.theme().muted)
}

// Gives the reading of the caret's line in full. Its height is fixed, so that the text doesn't
// jump.
fn show_caret_line(app: App) {
  meaning = app.caret_line().meaning
  ui.column(height: :fixed(2), () => {
    ui.text(wording.describe(meaning).trim(), style: text_pane.style_of(meaning))
  })
}
