// The state of the editor, and what the student can do to it.
import extra/tui { Event }
import ./document { Document }
import ./meter_table
import ./poem { Poem }
import ./reading { Reading }
import ./syllables { Scan }

pub type App {
  pub readonly verse: Document,
  pub readonly poem: Poem,
  choice: Size = 0,  // which reading of the cursor's line is shown
}

pub fn App.new(text: Str) -> App {
  verse = Document.new(text)
  table = meter_table.parse(meter_table.starter_text()) catch _ { panic("meters.txt is valid") }
  App { poem: Poem.new(table, verse.lines()), verse }
}

// Returns false if the event isn't one for editing or moving.
pub fn App.handle(edit self, event: Event) -> Bool {
  (line, before) = (@verse.line_index(), @verse.lines())
  if not @verse.handle(event) { return false }

  lines = @verse.lines()
  if lines != before { @poem.update(lines) }
  if lines != before or @verse.line_index() != line { @choice = 0 }
  true
}

// Shows the next reading of the cursor's line, or with a step of -1, the one before.
pub fn App.cycle(edit self, step: Int) {
  line = @verse.line_index()
  count = reading.readings(@poem, line, poem.scan_line(@verse.lines()[line])).size
  if count > 0 { @choice = (@choice + step).floor_mod(count) }
}

// The reading that a line is drawn with. `scanned` is that line's scan.
pub fn App.shown_reading(self, line: Size, scanned: Scan) -> Reading? {
  index = if line == @verse.line_index() { @choice } else { 0 }
  reading.readings(@poem, line, scanned).get(index)
}
