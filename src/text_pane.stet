// The part of the screen that shows the typed lines.
import bytes { Bytes, encode_to, try_decode }
import extra/term_ui as ui
import extra/tui { Frame, Style }
import ./app { App }

// The first line in sight.
type Scroll { top: Size = 0 }

Scroll is Bytes

pub fn show(edit app: App) {
  ui.with_size((_, rows) => {
    ui.on_event(event => app.type_in(event, rows))
    ui.with_state(
      "scroll",
      "text",
      Scroll {},
      try_decode<Scroll>,
      encode_to<Scroll>,
      (edit scroll) => {
        caret = app.buffer.row()
        scroll.top = min(max(scroll.top, caret + 1 - rows), caret)
        ui.canvas((edit frame) => draw(edit frame, app, scroll.top))
      },
    )
  })
}

fn draw(edit frame: Frame, app: App, top: Size) {
  text = app.buffer.text()
  caret_row = app.buffer.row()

  // Only the caret's line scrolls sideways.
  shift = max(app.buffer.column() + 1 - frame.columns, 0)
  for row, line in text.split('\n').list()[top..].first_items(frame.rows) {
    frame.put(if top + row == caret_row { -shift } else { 0 }, row, line, Style {})
  }

  frame.cursor = (app.buffer.column() - shift, caret_row - top)
}
