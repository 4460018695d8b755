// The state of the editor, and what the user can do to it. This knows nothing about the screen.
import extra/tui
import ./buffer { Buffer }

pub type App { pub readonly buffer: Buffer }

pub fn App.new(text: Str) -> App { App { buffer: Buffer.new(text) } }

// Applies a key or a paste to the text, and returns false if it means nothing there.
pub fn App.type_in(edit self, event: tui.Event, page_rows: Size) -> Bool {
  @buffer.handle(event, page_rows)
}
