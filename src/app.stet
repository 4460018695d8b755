// The state of the editor, and what the user can do to it. This knows nothing about the screen.
import json
import extra/tui
import ./buffer { Buffer }
import ./export
import ./problem { Answer }
import ./reading { Entry, Line, Reading }
import ./trial { Trial }
import ./wording

// Work that needs a file, which main carries out.
pub type Request = save | overwrite | export(Text)

pub type SaveFailure = changed_elsewhere | disk(Text)

pub fn SaveFailure.reason(self) -> Text {
  match self {
    :changed_elsewhere => "something else has changed the file"
    :disk(reason) => reason
  }
}

pub type App {
  pub readonly buffer: Buffer,
  // The first line in sight.
  pub readonly top: Size = 0,
  // This is frozen because the state is copied at every key.
  pub readonly reading: Frozen<Reading>,
  // An order of the dish at the caret, if that dish can be priced.
  pub trial: Trial? = none,
  // Whether keys go to the trial order, and not to the text.
  pub readonly is_ordering: Bool = false,
  // What came of the last command. It's shown until the next key.
  pub notice: Text = "",
  pub shows_help: Bool = false,
  pub request: Request? = none,
  pub save_failure: SaveFailure? = none,
}
  // What's shown and exported is never a reading of the text as it used to be.
  claim @reading.value == reading.read(@buffer.text())

pub fn App.new(text: Str) -> App {
  var app = App { buffer: Buffer.new(text), reading: Frozen.of(reading.read(text)) }
  app.follow_caret()
  app
}

pub fn App.caret_line(self) -> read Line { @reading.lines[@buffer.row()] }

pub fn App.caret_entry(self) -> read Entry? { @reading.entries[try @caret_line().entry] }

// Scrolls as little as it has to. Doing it again changes nothing, so the view may call it freely.
pub fn App.scroll_to_caret(edit self, rows: Size) {
  caret = @buffer.row()
  @top = min(max(@top, caret + 1 - rows), caret)
}

// Applies a key or a paste to the text, and returns false if it means nothing there.
pub fn App.type_in(edit self, event: tui.Event, page_rows: Size) -> Bool {
  before = @buffer.text()
  is_handled = @buffer.handle(event, page_rows)
  if @buffer.text() != before { @reading = reading_of(@buffer) }
  @follow_caret()
  is_handled
}

fn reading_of(buffer: Buffer) -> Frozen<Reading> { Frozen.of(reading.read(buffer.text())) }

// Keeps the trial order for as long as the dish at the caret is the same, and no longer.
fn App.follow_caret(edit self) {
  if @caret_entry() is some(:ready(listing)) {
    if not (@trial is some(trial) and trial.listing == listing) { @trial = Trial.new(listing) }
  } else {
    (@trial, @is_ordering) = (none, false)
  }
}

pub fn App.start_ordering(edit self) {
  @is_ordering = @trial is some(trial) and trial.has_choices()
  if not @is_ordering { @notice = "There are no options to try here." }
}

pub fn App.stop_ordering(edit self) { @is_ordering = false }

// Answers the query on the caret's line.
pub fn App.answer(edit self, answer: Answer) {
  :problem(:size_or_price(query)) = @caret_line().meaning else {
    @notice = "No number on this line is being queried."
    return
  }

  @buffer.replace_in_line(query.start, query.end, query.settled(answer))
  @reading = reading_of(@buffer)
  @follow_caret()
}

// Goes to the end of the next line that has a problem, starting again from the top if it has to.
pub fn App.go_to_next_problem(edit self) {
  rows = @reading.problem_rows()
  caret = @buffer.row()
  next = rows.first_where(row => row > caret) else rows.first()
  if next is some(row) { @go_to_end_of(row) } else { @notice = "There's nothing to settle." }
}

fn App.go_to_end_of(edit self, row: Size) {
  @buffer.go_to(row, Size.largest())
  @follow_caret()
}

// Asks for the menu to be exported, or goes to the line that blocks it.
pub fn App.export(edit self) {
  claim if export.menu_of(old @reading.value) returns menu {
    @request is some(:export(written)) and json.means(written, menu)
  } else {
    @request == old @request
  }

  menu = export.menu_of(@reading.value) catch refusal {
    match refusal {
      :no_dishes => @notice = "Not exported: there are no dishes yet."
      :unsettled(row) => {
        @go_to_end_of(row)
        @notice = "Not exported. Line {row + 1}: {wording.describe(@caret_line().meaning)}"
      }
    }

    return
  }

  @request = :export(menu.to_json())
}
