// menus MENU EXPORT
//
// A full-screen editor for a restaurant's menu, typed as text.
import cli
import io
import screen_io { ScreenIo }
import sockets
import system
import terminal
import extra/term_ui as ui
import ./app { App }
import ./menu_file { ChangedElsewhere, MenuFile }
import ./view

// Edits a typed menu. MENU is saved as you type, and Ctrl-E writes it to EXPORT as JSON.
data Options { menu: cli.File, export: cli.File }

Options is cli.Cli { menu as "MENU", export as "EXPORT" }

// How long the program has to finish after a signal such as SIGTERM.
const time_to_stop = 5s
const save_interval = 1s

type State { app: App, file: MenuFile }

fn State.is_unsaved(self) -> Bool {
  @app.save_failure is not none or @app.buffer.text() != @file.text
}

// Typing goes on after a failure, and the save is tried again.
fn save(edit state: State, path: Path, overwrites: Bool) {
  state.app.save_failure = none
  state.file.save(path, state.app.buffer.text(), overwrites) catch e {
    state.app.save_failure = match e {
      ChangedElsewhere(_) => :changed_elsewhere
      io.Error(error) => :disk(error.unquoted())
    }
  }
}

// Returns what to tell the user.
fn write_export(json: Str, options: Options) -> Text {
  if io.is_same_file(options.menu.path(), options.export.path()) {
    return "Not exported: it would replace the typed menu. Start again with another name for EXPORT."
  }

  io.save(options.export.path(), json)
  "Exported to {options.export.path().display()}."
}

// Does what the view has asked for, and saves from time to time.
fn use_files(edit state: State, options: Options) {
  if ui.every("save", save_interval) and state.is_unsaved() {
    save(edit state, options.menu.path(), overwrites: false)
  }

  request = state.app.request.take() else return
  match request {
    :save | :overwrite => {
      save(edit state, options.menu.path(), overwrites: request is :overwrite)
      if state.app.save_failure is none { state.app.notice = "Saved." }
    }
    :export(json) => {
      save(edit state, options.menu.path(), overwrites: false)
      state.app.notice = write_export(json, options) catch e { "Not exported: {e.unquoted()}" }
    }
  }
}

// Takes over the terminal, runs the view until it ends, and then puts the terminal back.
fn run_on_screen(edit state: State, options: Options) -> ui.Ending {
  (ending, received) = terminal.full_screen(time_to_stop, screen => with ScreenIo = screen.io() {
    // The mouse is left to the terminal, for selecting and pasting.
    ui.run(
      edit state,
      ui.Options { uses_mouse: false },
      (edit draft, edit provider) => with ui.View = edit provider {
        view.show(edit draft.app)
        use_files(edit draft, options)
      },
    )
  })

  // If a signal stopped the program, it exits by that signal once main has returned.
  if received is some(signal) { Signals.exit_with_signal(signal) }
  ending
}

// Returns whether the menu is in its own file. If it isn't, it goes in a new one, and is printed.
fn save_on_leaving(edit state: State, path: Path) -> Bool {
  // What was saved earlier may have been replaced since.
  if state.is_unsaved() or state.file.has_edits { save(edit state, path, overwrites: false) }
  failure = state.app.save_failure else return true

  // The file comes first, since the terminal may be gone or stuck.
  text = state.app.buffer.text()
  outcome = ("it's also in {menu_file.rescue(text).display()}") catch e {
    "a new file couldn't be written either: {e.unquoted()}"
  }

  Console.print(text)
  Log.line("menus: the menu wasn't saved, so it's printed above: {failure.reason()}")
  Log.line("menus: {system.unquoted_line(outcome)}")
  false
}

fn main() -> u8 {
  options = cli.read<Options>("menus") catch e { return cli.report(e) }
  file = menu_file.open(options.menu.path()) catch e { return io.report(1, "menus: {e}") }
  var state = State { app: App.new(file.text), file }
  ending = run_on_screen(edit state, options) catch e {
    _ = io.report(1, "menus: can't use the terminal: {e}")
    none
  }

  // The user's work is saved however it ended, even if Ctrl-C or a hangup comes straight after.
  path = options.menu.path()
  is_saved =
    sockets.ignore_signals([:int, :quit, :hup, :term], () => save_on_leaving(edit state, path))
  if not is_saved { return 1 }

  match ending {
    some(:quit) => 0
    some(:interrupted) => 130  // as a shell reports Ctrl-C
    none => 1
  }
}
