// The state of the editor, and what the student can do to it.
import io
import extra/tui { Event }
import ./meter_table
import ./open_file { OpenFile }
import ./poem { Poem }
import ./reading { Reading }
import ./syllables { Scan }

pub type Question = save_before_quitting | overwrite
pub type Notice = saved | not_saved(Text)

pub type App {
  pub readonly verse: OpenFile,
  pub readonly poem: Poem,
  pub readonly question: Question? = none,
  pub readonly notice: Notice? = none,  // shown until the next edit or move
  choice: Size = 0,                     // which reading of the cursor's line is shown
}

pub fn App.new(take verse: OpenFile) -> App {
  table = meter_table.parse(meter_table.starter_text()) catch _ { panic("meters.txt is valid") }
  App { poem: Poem.new(table, verse.document.lines()), verse }
}

// Returns false if the event isn't one for editing or moving.
pub fn App.handle(edit self, event: Event) -> Bool {
  (line, before) = (@verse.document.line_index(), @verse.document.lines())
  if not @verse.document.handle(event) { return false }

  @notice = none
  lines = @verse.document.lines()
  if lines != before { @poem.update(lines) }
  if lines != before or @verse.document.line_index() != line { @choice = 0 }
  true
}

// Shows the next reading of the cursor's line, or with a step of -1, the one before.
pub fn App.cycle(edit self, step: Int) {
  line = @verse.document.line_index()
  count = reading.readings(@poem, line, poem.scan_line(@verse.document.lines()[line])).size
  if count > 0 { @choice = (@choice + step).floor_mod(count) }
}

// The reading that a line is drawn with. `scanned` is that line's scan.
pub fn App.shown_reading(self, line: Size, scanned: Scan) -> Reading? {
  index = if line == @verse.document.line_index() { @choice } else { 0 }
  reading.readings(@poem, line, scanned).get(index)
}

// Returns false if it didn't save, in which case there's a notice or a question about why.
pub fn App.save(edit self, overwrites: Bool = false) -> Bool {
  @question = none
  @verse.save(overwrites) catch e {
    match e {
      open_file.ChangedElsewhere(_) => @question = :overwrite
      io.Error(reason) => @notice = :not_saved("{reason}")
    }

    return false
  }

  @notice = :saved
  true
}

// Returns true if the editor can close now, and otherwise asks about the unsaved work.
pub fn App.ask_to_quit(edit self) -> Bool {
  if @verse.is_unsaved() { @question = :save_before_quitting }
  @question is none
}

pub fn App.cancel_question(edit self) { @question = none }
