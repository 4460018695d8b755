// The file that holds the typed menu.
import io

pub type MenuFile {
  // What this editor last read from the file or wrote to it, or none if there was no file.
  seen: Text?,
  // The same, as the editor holds it.
  pub readonly text: Text,
  // A save that was reported as failed may still have been written, so the file may hold this.
  unconfirmed: Text? = none,
  // Whether this editor has written to the file.
  pub readonly has_edits: Bool = false,
}

pub type ChangedElsewhere {}

const lock_wait = 1s

// A missing file is an empty menu, and isn't created until something is typed.
pub fn open(path: Path) -> MenuFile {
  seen = io.read(path) catch io.Error { reason: :missing, .. } {
    return MenuFile { seen: none, text: "" }
  }

  text = seen.utf8() else fail io.error(path, :not_utf8)
  MenuFile {
    seen: text,
    text: text.trim_prefix("\u{feff}").replace("\r\n", "\n").replace("\r", "\n"),
  }
}

// Sees that the file holds the text. It won't replace someone else's changes unless it's told to.
pub fn MenuFile.save(edit self, path: Path, text: Str, overwrites: Bool) {
  claim if succeeds { @text == text } else { @text == old @text }

  // The file is written, unless it has just been read and found to have this text.
  claim if succeeds {
    io.update returned _ or (text == old @text and MenuFile.is_intact returned true)
  }

  if text == @text and @is_intact(path) { return }
  io.update(path, wait: lock_wait, had => {
    if had is some(found) and not overwrites and found != text.bytes and not @has_seen(found) {
      fail ChangedElsewhere {}
    }

    copy text.bytes
  }) catch io.Error(error) {
    @unconfirmed = text
    fail error
  }

  (@seen, @text, @unconfirmed, @has_edits) = (text, text, none, true)
}

// Returns whether the file is as this editor last read it or wrote it.
fn MenuFile.is_intact(self, path: Path) -> Bool {
  found = io.read(path) catch io.Error { reason: :missing, .. } {
    return @seen is none and @unconfirmed is none
  }

  @unconfirmed is none and @seen is some(seen) and seen.bytes == found
}

fn MenuFile.has_seen(self, contents: [u8]) -> Bool {
  (@seen is some(seen) and seen.bytes == contents)
    or (@unconfirmed is some(tried) and tried.bytes == contents)
}

// Writes a menu that can't be saved to a new file in the working folder, and returns its path.
pub fn rescue(text: Str) -> Path {
  claim if succeeds {
    any io.save_new(_, written) returned _ { written == text.bytes }
  }

  // No file is ever replaced.
  claim never uses files except [io.save_new]

  var number = 0
  loop {
    number += 1
    path: Path = "unsaved-menu-{number}.txt"
    io.save_new(path, text) catch io.Error { reason: :exists, .. } { continue }
    return path
  }
}
