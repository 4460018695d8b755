// The state of the editor, and what the user can do to it. This knows nothing about the screen.
import extra/tui
import ./buffer { Buffer }
import ./reading { Line, Reading }

pub type App {
  pub readonly buffer: Buffer,
  // This is frozen because the state is copied at every key.
  pub readonly reading: Frozen<Reading>,
}

pub fn App.new(text: Str) -> App {
  App { buffer: Buffer.new(text), reading: Frozen.of(reading.read(text)) }
}

pub fn App.caret_line(self) -> read Line { @reading.lines[@buffer.row()] }

// Applies a key or a paste to the text, and returns false if it means nothing there.
pub fn App.type_in(edit self, event: tui.Event, page_rows: Size) -> Bool {
  before = @buffer.text()
  is_handled = @buffer.handle(event, page_rows)
  if @buffer.text() != before { @reread() }
  is_handled
}

fn App.reread(edit self) { @reading = Frozen.of(reading.read(@buffer.text())) }
