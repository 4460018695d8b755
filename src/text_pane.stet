// The part of the screen that shows the typed lines, each beside how it was read.
import extra/term_ui as ui
import extra/tui { Frame, Style }
import ./app { App }
import ./reading { Meaning }
import ./wording

pub fn show(edit app: App) {
  ui.with_size((_, rows) => {
    if not app.is_ordering { ui.on_event(event => app.type_in(event, rows)) }
    app.scroll_to_caret(rows)
    ui.canvas((edit frame) => draw(edit frame, app))
  })
}

fn draw(edit frame: Frame, app: App) {
  top = app.top
  lines = app.reading.lines[..]
  caret_row = app.buffer.row()
  digits = max("{lines.size}".size, 2)
  gutter = digits + 2

  // The text has frames of its own, so that a long line can't run into its reading.
  text_width = max(min((frame.columns - gutter) / 2, 64), 1)
  reading_at = gutter + text_width + 2
  var typed = Frame.new((text_width, frame.rows))

  // Only the caret's line scrolls sideways.
  shift = max(app.buffer.column() + 1 - text_width, 0)

  for row in 0..frame.rows { frame.put(reading_at - 2, row, "│", Style { dim: true }) }
  for row, line in lines[top..].first_items(frame.rows) {
    is_current = top + row == caret_row
    style = style_of(line.meaning)
    frame.put(0, row, "{top + row + 1}".pad_start(digits), Style { dim: not is_current })
    frame.put(digits, row, flag(line.meaning), style)
    if is_current {
      typed.put(-shift, row, line.text, Style {})
    } else {
      typed.put(0, row, tui.truncate(line.text, text_width), Style {})
    }

    room = max(frame.columns - reading_at, 0)
    frame.put(reading_at, row, tui.truncate(wording.describe(line.meaning), room), style)
  }

  frame.put_frame(gutter, 0, typed)
  if not app.is_ordering {
    frame.cursor = (gutter + app.buffer.column() - shift, caret_row - top)
  }
}

// Marks a problem for those who have no colours.
fn flag(meaning: Meaning) -> Str {
  match meaning {
    :problem(:size_or_price(_)) => "?"
    :problem(_) => "!"
    else => ""
  }
}

pub fn style_of(meaning: Meaning) -> Style {
  match meaning {
    :blank | :option(..) => Style {}
    :section(_) => Style { color: :magenta, bold: true }
    :sizes(_) => Style { color: :magenta }
    :dish(_, some(_), _) => Style { color: :green, bold: true }
    :dish(_, none, _) | :description(_) => Style { dim: true }
    :pending_rule | :rule(..) => Style { color: :cyan }
    :problem(:size_or_price(_)) => Style { color: :yellow, bold: true }
    :problem(_) => Style { color: :red, bold: true }
  }
}
