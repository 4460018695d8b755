// What the screen shows, and what each key does.
import extra/term_ui as ui
import extra/tui { Style }
import ./app { App }
import ./text_pane
import ./wording

// This runs again after every key or timer, so change the state only inside a handler, such as
// `if ui.is_pressed(…)` or `if ui.every(…)`.
pub fn show(edit app: App) {
  ui.intercept_keys(event => handle_command(edit app, event))
  show_summary(app)
  text_pane.show(edit app)
  ui.separator()
  show_caret_line(app)
  ui.label("^N next problem  ^Q quit", style: ui.theme().muted)
}

// Handles the keys that work everywhere, and returns false for any other.
fn handle_command(edit app: App, event: tui.Event) -> Bool {
  app.notice = ""
  :key(:char(letter), :ctrl) = event else return false
  match letter {
    'n' => app.go_to_next_problem()
    'r' => app.answer(:price)
    't' => app.answer(:size)
    'q' => ui.quit()
    else => return false
  }

  true
}

fn show_summary(app: App) {
  problems = app.reading.problem_rows().size
  dishes = app.reading.entries.size.with_noun("dish", "dishes")
  ui.row(padding: (1, 0), style: Style { reverse: true }, () => {
    ui.label(
      dishes + if problems > 0 { " · {problems.with_noun("line", "lines")} to settle" } else { "" }
    )
  })
}

// Gives the reading of the caret's line in full. Its height is fixed, so that the text doesn't
// jump.
fn show_caret_line(app: App) {
  meaning = app.caret_line().meaning
  ui.column(height: :fixed(2), () => {
    if app.notice.is_empty() {
      ui.text(wording.describe(meaning).trim(), style: text_pane.style_of(meaning))
    } else {
      ui.text(app.notice, style: Style { bold: true })
    }

    if meaning is :problem(:size_or_price(query)) {
      ui.label(
        "^R a price: {query.settled(:price)}   ^T a size: {query.settled(:size)}   or type its unit, such as ml"
      )
    }
  })
}
