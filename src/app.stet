// The state of the editor, and what the student can do to it.
import io
import extra/tui { Event }
import ./copies { Copies }
import ./document { Document }
import ./meter_table { Mistake }
import ./meters { Meter }
import ./open_file { OpenFile }
import ./poem { Poem }
import ./reading { Reading }
import ./syllables { Scan }
import ./verses { Verses }

pub type Screen = verse | table
pub type Question = save_before_quitting | overwrite
pub type Notice = saved | not_saved(Text)

// While the table has a mistake, `poem` has no meters, so nothing is matched against an old table.
pub type App {
  pub readonly verse: OpenFile,
  pub readonly table: OpenFile,
  pub readonly poem: Poem,
  pub readonly verses: Verses,
  pub readonly mistake: Mistake? = none,
  pub readonly screen: Screen = :verse,
  pub readonly question: Question? = none,
  pub shows_help: Bool = false,
  pub readonly notice: Notice? = none,   // shown until the next edit or move
  pub readonly rescued: Copies? = none,  // shown until the first edit or move
  pub readonly choice: Size = 0,         // which reading of the cursor's line is shown
  pub readonly is_folded: Bool = false,
}
  // What's scanned is what's in the editor, and it's matched against the table as that stands.
  claim @poem.texts == @verse.document.lines()
  claim @mistake == read_table(@table.document.text()).mistake
  claim if @screen is :verse { @poem.meters == read_table(@table.document.text()).meters }
  claim @verses == verses.check(@poem)

  // The choice is always one that the cursor's line has.
  claim @choice == 0 or @choice < reading_count(@poem, @verse.document.line_index())

  // Only a key for editing changes a text. Cycling, saving, switching and quitting never do.
  claim every method except [handle, edit_verse, edit_table] {
    @verse.document.text() == (old @verse).document.text()
      and @table.document.text() == (old @table).document.text()
  }

  // Nor do they take away the notice of rescued copies.
  claim every method except [handle] { @rescued == old @rescued }

  // The poem stays folded, or unfolded, whatever else is done.
  claim every method except [toggle_fold] { @is_folded == old @is_folded }

pub fn App.new(take verse: OpenFile, take table: OpenFile, take rescued: Copies? = none) -> App {
  found = read_table(table.document.text())
  analysis = Poem.new(found.meters, verse.document.lines())
  App {
    verse,
    table,
    poem: analysis,
    verses: verses.check(analysis),
    mistake: found.mistake,
    rescued,
  }
}

pub fn App.file(self, screen: Screen) -> read OpenFile {
  if screen is :verse { @verse } else { @table }
}

// The poem is only scanned against an edited table when it comes back into view.
pub fn App.show(edit self, screen: Screen) {
  claim @screen == screen and @choice == 0
  claim @verse.is_unsaved() == (old @verse).is_unsaved()
    and @table.is_unsaved() == (old @table).is_unsaved()

  (@screen, @notice, @choice) = (screen, none, 0)
  match screen {
    :verse => {
      @poem = Poem.new(read_table(@table.document.text()).meters, @verse.document.lines())
      @verses = verses.check(@poem)
    }
    :table => if @mistake is some(mistake) { @table.document.go_to_line(mistake.line_index) }
  }
}

data TableContents { meters: List<Meter> = [], mistake: Mistake? = none }

fn read_table(text: Str) -> TableContents {
  meters = meter_table.parse(text) catch mistake { return TableContents { mistake } }
  TableContents { meters }
}

// Returns false if the event isn't one for editing or moving.
pub fn App.handle(edit self, event: Event) -> Bool {
  // The file that's out of sight is left alone, and so are both if the key isn't one for editing.
  claim if not result or @screen is :table {
    @verse.document.text() == (old @verse).document.text()
  }

  claim if not result or @screen is :verse {
    @table.document.text() == (old @table).document.text()
  }

  // Ctrl-X never changes the poem.
  claim if event is :key(:char('x'), :ctrl) {
    @verse.document.text() == (old @verse).document.text()
  }

  // An edit of the poem, or a move to another line, goes back to the first reading. A move within
  // the line keeps it.
  claim @choice
    == if is_at_same_place(@verse.document, (old @verse).document) { old @choice } else { 0 }

  // The notice of rescued copies goes at the first edit or move.
  claim @rescued == if result { none } else { old @rescued }

  is_handled = if @screen is :verse { @edit_verse(event) } else { @edit_table(event) }
  if is_handled { (@notice, @rescued) = (none, none) }
  is_handled
}

pub spec fn is_at_same_place(a: Document, b: Document) -> Bool {
  a.lines() == b.lines() and a.line_index() == b.line_index()
}

fn App.edit_verse(edit self, event: Event) -> Bool {
  (line, before) = (@verse.document.line_index(), @verse.document.lines())
  if event is :key(:char('x'), :ctrl) {
    problem = @verses.problem_after(line) else return false
    @verse.document.go_to_line(problem, column: 0)
  } else if not @verse.document.handle(event) {
    return false
  }

  lines = @verse.document.lines()
  if lines != before {
    @poem.update(lines)
    @verses = verses.check(@poem)
  }

  if lines != before or @verse.document.line_index() != line { @choice = 0 }
  true
}

fn App.edit_table(edit self, event: Event) -> Bool {
  require @screen is :table

  if not @table.document.handle(event) { return false }
  @mistake = read_table(@table.document.text()).mistake
  true
}

// Shows the next reading of the cursor's line, or with a step of -1, the one before.
pub fn App.cycle(edit self, step: Int) {
  // Tab comes to each reading in turn, and Shift-Tab goes the other way. Both wrap around.
  spec last = reading_count(old @poem, (old @verse).document.line_index()) - 1
  claim if step == 1 {
    @choice == if old @choice < last { old @choice + 1 } else { 0 }
  }

  claim if step == -1 {
    @choice == if old @choice > 0 { old @choice - 1 } else { max(last, 0) }
  }

  claim identical(self, App { ..old self, choice: @choice })

  count = reading_count(@poem, @verse.document.line_index())
  if count > 0 { @choice = (@choice + step).floor_mod(count) }
}

fn reading_count(analysis: Poem, line: Size) -> Size {
  reading.readings(analysis, line, syllables.scan_line(analysis.texts[line])).size
}

// The reading that a line is drawn with. `scanned` is that line's scan.
pub fn App.shown_reading(self, line: Size, scanned: Scan) -> Reading? {
  // Tab changes only the cursor's line. Every other is drawn with its first reading.
  spec all = reading.readings(@poem, line, scanned)
  claim result == if line == @verse.document.line_index() { all.get(@choice) } else { all.first() }

  index = if line == @verse.document.line_index() { @choice } else { 0 }
  reading.readings(@poem, line, scanned).get(index)
}

pub fn App.toggle_fold(edit self) {
  // Nothing else changes: not the text, the cursor, what can be undone, the reading or a notice.
  claim identical(self, App { ..old self, is_folded: not old @is_folded })

  @is_folded = not @is_folded
}

// Whether a line is drawn without its syllables and weights.
pub fn App.is_line_folded(self, line: Size) -> Bool {
  @is_folded and not @poem.fits(line).is_empty() and line != @verse.document.line_index()
}

// Saves the file that's on the screen. Returns false if it didn't, in which case there's a notice
// or a question about why.
pub fn App.save(edit self, overwrites: Bool = false) -> Bool {
  // The file counts as saved, and is said to be, just when this save worked.
  claim @file(@screen).is_unsaved() == not result
  claim (@notice is some(:saved)) == result
  claim result or @question is some(:overwrite) or @notice is some(:not_saved(_))

  claim @screen == old @screen
  claim if @screen is :verse {
    identical(@table, old @table)
  } else {
    identical(@verse, old @verse)
  }

  (@question, @notice) = (none, none)
  edit file = if @screen is :verse { @verse } else { @table }
  file.save(overwrites) catch e {
    match e {
      open_file.ChangedElsewhere(_) => @question = :overwrite
      io.Error(reason) => @notice = :not_saved("{reason}")
    }

    return false
  }

  @notice = :saved
  true
}

pub fn App.unsaved(self) -> List<Screen> { Screen.all.filter(screen => @file(screen).is_unsaved()) }

pub spec fn App.is_all_saved(self) -> Bool { not @verse.is_unsaved() and not @table.is_unsaved() }

// Stops at a file that can't be saved, and leaves that one on the screen.
pub fn App.save_all(edit self) -> Bool {
  claim if result { @is_all_saved() }

  screens = @unsaved()
  for at, screen in screens {
    // Neither text changes, and any file that's still unsaved has its turn to come.
    invariant @verse.document.text() == (old @verse).document.text()
    invariant @table.document.text() == (old @table).document.text()
    invariant if @verse.is_unsaved() { screens[at..].has(:verse) }
    invariant if @table.is_unsaved() { screens[at..].has(:table) }

    @show(screen)
    if not @save() { return false }
  }

  true
}

// Returns true if the editor can close now, and otherwise asks about the unsaved work.
pub fn App.ask_to_quit(edit self) -> Bool {
  claim if result { @is_all_saved() }
  claim if not @is_all_saved() { @question is some(:save_before_quitting) }

  if not @unsaved().is_empty() { @question = :save_before_quitting }
  @question is none
}

pub fn App.cancel_question(edit self) { @question = none }
