// The file that holds the typed menu.
import io

pub type MenuFile {
  // What this editor last read from the file or wrote to it, or none if there was no file.
  seen: Text?,
  // The same, as the editor holds it.
  pub readonly text: Text,
}

pub type ChangedElsewhere {}

const lock_wait = 1s

// A missing file is an empty menu, and isn't created until something is typed.
pub fn open(path: Path) -> MenuFile {
  seen = io.read(path) catch io.Error { reason: :missing, .. } {
    return MenuFile { seen: none, text: "" }
  }

  text = seen.utf8() else fail io.error(path, :not_utf8)
  MenuFile {
    seen: text,
    text: text.trim_prefix("\u{feff}").replace("\r\n", "\n").replace("\r", "\n"),
  }
}

// Saves the text if it has changed. It won't replace someone else's changes unless it's told to.
pub fn MenuFile.save(edit self, path: Path, text: Str, overwrites: Bool) {
  claim if succeeds { @text == text } else { @text == old @text }

  if text == @text { return }
  io.update(path, wait: lock_wait, had => {
    // A save that was reported as failed may still have been written.
    if had is some(found) and not overwrites and found != text.bytes and not @has_seen(found) {
      fail ChangedElsewhere {}
    }

    copy text.bytes
  })

  (@seen, @text) = (text, text)
}

fn MenuFile.has_seen(self, contents: [u8]) -> Bool {
  @seen is some(seen) and seen.bytes == contents
}
