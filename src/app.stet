// The state of the editor, and what the student can do to it.
import io
import extra/tui { Event }
import ./copies { Copies }
import ./document { Document }
import ./meter_table { Mistake }
import ./meters { Meter }
import ./open_file { OpenFile }
import ./poem { Poem }
import ./reading { Reading }
import ./syllables { Scan }
import ./verses { Verses }

pub type Screen = poem | table
pub type Question = save_before_quitting | overwrite
pub type Notice = saved | not_saved(Text)

// While the table has a mistake, `poem` has no meters, so nothing is matched against an old table.
pub type App {
  pub readonly poem_file: OpenFile,
  pub readonly table_file: OpenFile,
  pub readonly poem: Poem,
  pub readonly verses: Verses,
  pub readonly mistake: Mistake? = none,
  pub readonly screen: Screen = :poem,
  pub readonly question: Question? = none,
  pub shows_help: Bool = false,
  pub readonly notice: Notice? = none,   // shown until the next edit or move
  pub readonly rescued: Copies? = none,  // shown until the first edit or move
  pub readonly choice: Size = 0,         // which reading of the cursor's line is shown
  pub readonly is_folded: Bool = false,
}
  // What's scanned is what's in the editor, and it's matched against the table as that stands.
  claim @poem.texts == @poem_file.document.lines()
  claim @mistake == read_table(@table_file.document.text()).mistake
  claim if @screen is :poem {
    @poem.meters == read_table(@table_file.document.text()).meters
  }
  claim @verses == verses.check(@poem)

  // The choice is always one that the cursor's line has.
  claim @choice == 0 or @choice < reading_count(@poem, @poem_file.document.line_index())

  // Only a key for editing changes a text. Cycling, saving, switching and quitting never do.
  claim every method except [handle, edit_poem, edit_table] {
    @poem_file.document.text() == (old @poem_file).document.text()
      and @table_file.document.text() == (old @table_file).document.text()
  }

  // Nor do they take away the notice of rescued copies.
  claim every method except [handle] { @rescued == old @rescued }

  // The poem stays folded, or unfolded, whatever else is done.
  claim every method except [toggle_fold] { @is_folded == old @is_folded }

pub fn App.new(
  take poem_file: OpenFile,
  take table_file: OpenFile,
  take rescued: Copies? = none,
) -> App {
  found = read_table(table_file.document.text())
  poem = Poem.new(found.meters, poem_file.document.lines())
  App { poem_file, table_file, poem, verses: verses.check(poem), mistake: found.mistake, rescued }
}

pub fn App.file(self, screen: Screen) -> read OpenFile {
  if screen is :poem { @poem_file } else { @table_file }
}

// The poem is only scanned against an edited table when it comes back into view.
pub fn App.show(edit self, screen: Screen) {
  claim @screen == screen and @choice == 0
  claim @poem_file.is_unsaved() == (old @poem_file).is_unsaved()
    and @table_file.is_unsaved() == (old @table_file).is_unsaved()

  (@screen, @notice, @choice) = (screen, none, 0)
  match screen {
    :poem => {
      @poem = Poem.new(read_table(@table_file.document.text()).meters, @poem_file.document.lines())
      @verses = verses.check(@poem)
    }
    :table => if @mistake is some(mistake) { @table_file.document.go_to_line(mistake.line_index) }
  }
}

data TableContents { meters: List<Meter> = [], mistake: Mistake? = none }

fn read_table(text: Str) -> TableContents {
  meters = meter_table.parse(text) catch mistake { return TableContents { mistake } }
  TableContents { meters }
}

// Returns false if the event isn't one for editing or moving.
pub fn App.handle(edit self, event: Event) -> Bool {
  // The file that's out of sight is left alone, and so are both if the key isn't one for editing.
  claim if not result or @screen is :table {
    @poem_file.document.text() == (old @poem_file).document.text()
  }

  claim if not result or @screen is :poem {
    @table_file.document.text() == (old @table_file).document.text()
  }

  // Ctrl-X never changes the poem.
  claim if event is :key(:char('x'), :ctrl) {
    @poem_file.document.text() == (old @poem_file).document.text()
  }

  // An edit of the poem, or a move to another line, goes back to the first reading. A move within
  // the line keeps it.
  claim @choice
    == if is_at_same_place(@poem_file.document, (old @poem_file).document) {
      old @choice
    } else {
      0
    }

  // The notice of rescued copies goes at the first edit or move.
  claim @rescued == if result { none } else { old @rescued }

  is_handled = if @screen is :poem { @edit_poem(event) } else { @edit_table(event) }
  if is_handled { (@notice, @rescued) = (none, none) }
  is_handled
}

pub spec fn is_at_same_place(a: Document, b: Document) -> Bool {
  a.lines() == b.lines() and a.line_index() == b.line_index()
}

// Ctrl-X is here, and not in keys.stet, because it's a move like any other. So it takes the notices
// away and goes back to the first reading just as they do, and the claims on `handle` cover it.
fn App.edit_poem(edit self, event: Event) -> Bool {
  (line, before) = (@poem_file.document.line_index(), @poem_file.document.lines())
  if event is :key(:char('x'), :ctrl) {
    problem = @verses.problem_after(line) else return false
    @poem_file.document.go_to_line(problem, column: 0)
  } else if not @poem_file.document.handle(event) {
    return false
  }

  lines = @poem_file.document.lines()
  if lines != before {
    @poem.update(lines)
    @verses = verses.check(@poem)
  }

  if lines != before or @poem_file.document.line_index() != line { @choice = 0 }
  true
}

fn App.edit_table(edit self, event: Event) -> Bool {
  require @screen is :table

  if not @table_file.document.handle(event) { return false }
  @mistake = read_table(@table_file.document.text()).mistake
  true
}

// Shows the next reading of the cursor's line, or with a step of -1, the one before.
pub fn App.cycle(edit self, step: Int) {
  // Tab comes to each reading in turn, and Shift-Tab goes the other way. Both wrap around.
  spec last = reading_count(old @poem, (old @poem_file).document.line_index()) - 1
  claim if step == 1 {
    @choice == if old @choice < last { old @choice + 1 } else { 0 }
  }

  claim if step == -1 {
    @choice == if old @choice > 0 { old @choice - 1 } else { max(last, 0) }
  }

  claim identical(self, App { ..old self, choice: @choice })

  count = reading_count(@poem, @poem_file.document.line_index())
  if count > 0 { @choice = (@choice + step).floor_mod(count) }
}

fn reading_count(poem: Poem, line: Size) -> Size {
  reading.readings(poem, line, syllables.scan_line(poem.texts[line])).size
}

// The reading that a line is drawn with. `scanned` is that line's scan.
pub fn App.shown_reading(self, line: Size, scanned: Scan) -> Reading? {
  // Tab changes only the cursor's line. Every other is drawn with its first reading.
  spec all = reading.readings(@poem, line, scanned)
  claim result
    == if line == @poem_file.document.line_index() { all.get(@choice) } else { all.first() }

  index = if line == @poem_file.document.line_index() { @choice } else { 0 }
  reading.readings(@poem, line, scanned).get(index)
}

pub fn App.toggle_fold(edit self) {
  // Nothing else changes: not the text, the cursor, what can be undone, the reading or a notice.
  claim identical(self, App { ..old self, is_folded: not old @is_folded })

  @is_folded = not @is_folded
}

// Whether a line is drawn without its syllables and weights.
pub fn App.is_line_folded(self, line: Size) -> Bool {
  @is_folded and not @poem.fits(line).is_empty() and line != @poem_file.document.line_index()
}

// Saves the file that's on the screen. Returns false if it didn't, in which case there's a notice
// or a question about why.
pub fn App.save(edit self, overwrites: Bool = false) -> Bool {
  // The file counts as saved, and is said to be, just when this save worked.
  claim @file(@screen).is_unsaved() == not result
  claim (@notice is some(:saved)) == result
  claim result or @question is some(:overwrite) or @notice is some(:not_saved(_))

  claim @screen == old @screen
  claim if @screen is :poem {
    identical(@table_file, old @table_file)
  } else {
    identical(@poem_file, old @poem_file)
  }

  (@question, @notice) = (none, none)
  edit file = if @screen is :poem { @poem_file } else { @table_file }
  file.save(overwrites) catch e {
    match e {
      open_file.ChangedElsewhere(_) => @question = :overwrite
      io.Error(reason) => @notice = :not_saved("{reason}")
    }

    return false
  }

  @notice = :saved
  true
}

pub fn App.unsaved(self) -> List<Screen> { Screen.all.filter(screen => @file(screen).is_unsaved()) }

pub spec fn App.is_all_saved(self) -> Bool {
  not @poem_file.is_unsaved() and not @table_file.is_unsaved()
}

// Stops at a file that can't be saved, and leaves that one on the screen.
pub fn App.save_all(edit self) -> Bool {
  claim if result { @is_all_saved() }

  screens = @unsaved()
  for at, screen in screens {
    // Neither text changes, and any file that's still unsaved has its turn to come.
    invariant @poem_file.document.text() == (old @poem_file).document.text()
    invariant @table_file.document.text() == (old @table_file).document.text()
    invariant if @poem_file.is_unsaved() { screens[at..].has(:poem) }
    invariant if @table_file.is_unsaved() { screens[at..].has(:table) }

    @show(screen)
    if not @save() { return false }
  }

  true
}

// Returns true if the editor can close now, and otherwise asks about the unsaved work.
pub fn App.ask_to_quit(edit self) -> Bool {
  claim if result { @is_all_saved() }
  claim if not @is_all_saved() { @question is some(:save_before_quitting) }

  if not @unsaved().is_empty() { @question = :save_before_quitting }
  @question is none
}

pub fn App.cancel_question(edit self) { @question = none }
