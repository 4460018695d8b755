// What the screen shows, and what each key does.
import extra/term_ui as ui
import extra/tui { Run, Style }
import ./app { App, SaveFailure }
import ./help
import ./reading { Meaning }
import ./text_pane
import ./trial_pane
import ./wording

const typing_keys = "F1 help  Tab trial order  ^N next problem  ^E export  ^Q quit"
const ordering_keys = "Arrows move  Space choose  L lowest  H highest  Tab back to the text"

// This runs again after every key or timer, so change the state only inside a handler, such as
// `if ui.is_pressed(…)` or `if ui.every(…)`.
pub fn show(edit app: App) {
  ui.intercept_keys(event => handle_command(edit app, event))
  if app.shows_help { return help.show() }

  ui.with_size((columns, rows) => {
    show_summary(app)
    if app.save_failure is some(failure) { show_save_failure(failure) }
    text_pane.show(edit app)
    ui.separator()
    show_caret_line(app, height: reading_height(app.caret_line().meaning, columns, rows))
    trial_pane.show(edit app, height: (rows / 3).clamp(4, 14))
    ui.label(if app.is_ordering { ordering_keys } else { typing_keys }, style: ui.theme().muted)
  })
}

// Handles the keys that work everywhere, and returns false for any other.
fn handle_command(edit app: App, event: tui.Event) -> Bool {
  app.notice = ""
  match event {
    :key(:function(1), _) => app.shows_help = not app.shows_help
    :key(:char('q'), :ctrl) => ui.quit()
    :key(:escape, _) if app.shows_help => app.shows_help = false
    // This is undo in the text, so it mustn't suspend the program anywhere else.
    :key(:char('z'), :ctrl) if app.shows_help or app.is_ordering => {}
    _ if app.shows_help => return false
    :key(:tab | :escape, _) if app.is_ordering => app.stop_ordering()
    :key(:tab, _) => app.start_ordering()
    :key(:char('n'), :ctrl) => app.go_to_next_problem()
    :key(:char('r'), :ctrl) => app.answer(:price)
    :key(:char('t'), :ctrl) => app.answer(:size)
    :key(:char('e'), :ctrl) => app.export()
    :key(:char('s'), :ctrl) => app.request = :save
    :key(:char('o'), :ctrl) if app.save_failure is some(:changed_elsewhere) =>
      app.request = :overwrite
    else => return false
  }

  true
}

fn show_summary(app: App) {
  problems = app.reading.problem_rows().size
  dishes = app.reading.entries.size.with_noun("dish", "dishes")
  ui.row(padding: (1, 0), style: Style { reverse: true }, () => {
    ui.label(
      dishes + if problems > 0 { " · {problems.with_noun("line", "lines")} to settle" } else { "" }
    )
  })
}

fn show_save_failure(failure: SaveFailure) {
  advice = if failure is :changed_elsewhere { " ^O overwrites it." } else { "" }
  ui.text("Not saved: {failure.reason()}.{advice}", style: Style { color: :red, bold: true })
}

// The height is fixed, so that the text doesn't jump, unless a row needs more to show its sizes.
fn reading_height(meaning: Meaning, columns: Size, rows: Size) -> Size {
  if meaning is not :dish(_, _, :row(_)) | :rule(_, :row(_)) | :option(_, :row(_), _) { return 2 }
  needed = tui.wrap([Run { text: wording.describe(meaning).trim() }], columns).size
  max(min(needed, rows / 3), 2)
}

// Gives the reading of the caret's line in full.
fn show_caret_line(app: App, height: Size) {
  meaning = app.caret_line().meaning
  ui.column(height: :fixed(height), () => {
    if app.notice.is_empty() {
      ui.text(wording.describe(meaning).trim(), style: text_pane.style_of(meaning))
    } else {
      ui.text(app.notice, style: Style { bold: true })
    }

    if meaning is :problem(:size_or_price(query)) {
      (price, size) = (query.settled(:price), query.settled(:size))
      ui.label("^R a price: {price}   ^T a size: {size}   or type its unit, such as ml")
    }
  })
}
