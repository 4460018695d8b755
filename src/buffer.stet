// The text being typed, and its caret. tui.Editor does the editing and the undo, and this adds
// moving by lines.
import unicode
import extra/tui

pub type Buffer {
  editor: tui.Editor,
  // The column that a run of moves up and down began in, so that a short line doesn't lose it.
  goal_column: Size? = none,
}

// Returns a buffer with its caret at the start.
pub fn Buffer.new(text: Str) -> Buffer {
  var editor = tui.Editor.with_text(text, [])
  editor.set_cursor(0)
  Buffer { editor }
}

pub fn Buffer.text(self) -> Text { @editor.text() }

// The caret's line, counted from 0.
pub fn Buffer.row(self) -> Size { @editor.before_cursor.count("\n") }

// The caret's column on the screen, counted from 0.
pub fn Buffer.column(self) -> Size { tui.display_width(@editor.before_cursor[@line_start()..]) }

fn Buffer.line_start(self) -> Size {
  if @editor.before_cursor.find_last('\n') is some(at) { at + 1 } else { 0 }
}

// Moves to a line, or to the nearest one that exists, and as near to `column` as that allows.
pub fn Buffer.go_to(edit self, row: Int, column: Size) {
  text = @text()
  lines = text.split('\n').list()
  target = row.clamp(0, lines.size - 1)
  start = lines[..target].sum(line => line.size + 1)
  @editor.set_cursor(start + offset_of_column(lines[target], column))
  @goal_column = column
}

pub fn Buffer.move_by(edit self, rows: Int) { @go_to(@row() + rows, @goal_column else @column()) }

// Replaces bytes of the caret's line, and any accent on the last of them, as one step for undo.
// Moves to the end of that line.
pub fn Buffer.replace_in_line(edit self, start: Size, end: Size, replacement: Str) {
  offset = @line_start()
  whole_end = grapheme_end(@text()[offset..], end)
  @editor.end_undo_step()
  _ = @editor.replace(offset + start, offset + whole_end, replacement)
  @editor.end_undo_step()
  _ = @edit_text(:key(:end, :plain))
}

// Rounds an offset up to the end of a character as a person sees it.
fn grapheme_end(text: Str, at: Size) -> Size {
  var end = 0
  for grapheme in unicode.graphemes(text) {
    if end >= at { break }
    end += grapheme.size
  }

  end
}

fn offset_of_column(line: Str, column: Size) -> Size {
  var offset = 0, width = 0
  for grapheme in unicode.graphemes(line) {
    width += if grapheme == "\t" { 8 - width % 8 } else { tui.display_width(grapheme) }
    if width > column { break }
    offset += grapheme.size
  }

  offset
}

// Applies a key or a paste, and returns false if it means nothing to the text.
pub fn Buffer.handle(edit self, event: tui.Event, page_rows: Size) -> Bool {
  match event {
    :key(:up, :plain) => @move_by(-1)
    :key(:down, :plain) => @move_by(1)
    :key(:page_up, :plain) => @move_by(-page_rows)
    :key(:page_down, :plain) => @move_by(page_rows)
    :key(:home, :ctrl) => @go_to(0, 0)
    :key(:end, :ctrl) => @go_to(Size.largest(), Size.largest())
    else => return @edit_text(event)
  }

  true
}

fn Buffer.edit_text(edit self, event: tui.Event) -> Bool {
  @goal_column = none
  match event {
    :key(:enter, _) => return @editor.handle_event(:paste("\n"))
    :key(:char('z'), :ctrl) => _ = @editor.undo()
    :key(:char('y'), :ctrl) => _ = @editor.redo()
    else => return @editor.handle_event(event)
  }

  true
}
