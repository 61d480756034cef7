// Runs the editor with no terminal, and reads its screen back. Lines are numbered from 1, as they
// are there. Each other file in this folder tests one thing that the student sees or does.
import extra/term_ui as ui
import extra/tui { Event, Frame }
import ../app { App }
import ../copies { Copies }
import ../document { Document }
import ../keyboard { backspace, ctrl_e, down, up }
import ../meter_table
import ../open_file { OpenFile }
import ../view

pub data Editor { app: App, session: ui.Session }

// With no `table` it has the starter table. `copies` is how many rescued copies it tells of, and
// `cursor` is a line and a column, at which it starts without any key being pressed.
pub fn Editor.new(
  lines: [Text] = [],
  table: Str? = none,
  size: (Int, Int) = (80, 24),
  path: Path = "poem.txt",
  copies: Size = 0,
  cursor: (Int, Size)? = none,
) -> Editor {
  var file = OpenFile.new(path, lines.join("\n"))
  if cursor is some((number, column)) { file.document.go_to_line(number - 1, column) }
  starter = meter_table.starter_text()
  rescued: Copies? = if copies == 0 {
    none
  } else {
    Copies { count: copies, newest: "/data/unsaved-1-1.txt" }
  }

  Editor {
    app: App.new(file, OpenFile.new("meters.txt", table else starter), rescued),
    session: ui.Session.new(size),
  }
}

pub fn Editor.frame_after(edit self, keys: Str) -> Frame {
  @session.send_keys(keys)
  @session.render((edit provider) => with ui.View = edit provider { view.show(edit @app) })
}

// Returns the screen.
pub fn Editor.press(edit self, keys: Str) -> Text { @frame_after(keys).text() }

// Returns the screen after an event, which needn't be one that a terminal has a code for.
pub fn Editor.send(edit self, event: Event) -> Text {
  @session.send_event(event)
  @press("")
}

// The screen after these keys are pressed in an empty poem.
pub fn screen_after(keys: Str, size: (Int, Int) = (80, 24)) -> Text {
  var editor = Editor.new(size: size)
  editor.press(keys)
}

pub fn Editor.document(self) -> read Document { @app.poem_file.document }

// Moves to a line, and returns the screen.
pub fn Editor.visit(edit self, number: Int) -> Text {
  distance = number - 1 - @document().line_index()
  @press(if distance < 0 { up.repeat(-distance) } else { down.repeat(distance) })
}

// Replaces the end of a line by typing.
pub fn Editor.retype(edit self, number: Int, ending: Str, replacement: Str) {
  expect @document().lines()[number - 1].ends_with(ending)
  _ = @visit(number)
  _ = @press(ctrl_e + backspace.repeat(ending.size) + replacement)
}

// The cursor's line, and the text before it there.
pub fn Editor.cursor_after(edit self, keys: Str) -> (Int, Text) {
  _ = @press(keys)
  (@document().line_index() + 1, "{@document().line_head()}")
}

// The words below the poem when the cursor is on this line, however they wrap.
pub fn Editor.panel(edit self, number: Int) -> Text {
  (_, some(panel)) = @visit(number).cut_text("\n─") else panic("there's no panel")
  panel.words().list().join(" ")
}

// Goes through the poem, and returns each mark that's drawn, after its line's number.
pub fn Editor.marks(edit self) -> List<Text> {
  var found = List<Text>()
  for number in 1..=@document().lines().size {
    for row in beside(@visit(number), number) {
      if row.ends_with("?") and row != "spelling?" { found.push("{number} {row}") }
    }
  }

  found
}

// The count on the screen, which is none if it names neither problems nor Ctrl-X.
pub fn Editor.problems(edit self) -> Int? {
  screen = @press("")
  (before, after) = screen.cut_text(" problem")
  expect screen.contains("Ctrl-X") == (after is not none)
  if after is none {
    none
  } else {
    before.words().last()?.to_int() else panic("there's no count")
  }
}

// The rows that a line takes.
pub fn rows_of(screen: Str, number: Int) -> List<Text> {
  rows = screen.lines()
  top = rows.find_where(row => row.words().first() == "{number}") else panic("it isn't shown")
  below =
    rows[top + 1..].find_where(row => not row.starts_with("    ")) else panic("there's no panel")
  rows[top..=top + below].map(row => "{row}")
}

// Where the column of meters begins, at 80 columns, unless a meter has a long name.
const usual_side_start = 66

// A line's rows without its number, cut apart where its meters begin. Empty parts are left out.
pub data Drawn { left: List<Text> = [], side: List<Text> = [] }

pub fn drawn(screen: Str, number: Int, side_start: Size = usual_side_start) -> Drawn {
  var found = Drawn {}
  for row in rows_of(screen, number) {
    cells = row.pad_end(side_start).char_list().map(char => "{char}")
    cut = cells[..side_start].find("▸") else side_start  // A folded line's meters may overhang.
    (left, side) = (cells[4..cut].join(""), cells[cut..].join(""))
    if not left.is_blank() { found.left.push(left) }
    if not side.is_blank() { found.side.push(side.trim()) }
  }

  found
}

// The rows of the column of meters that stand beside a line, from the top down.
pub fn beside(screen: Str, number: Int) -> List<Text> { drawn(screen, number).side }

// The text that's drawn as a mistake, without its spaces.
pub fn flagged(frame: Frame) -> Text {
  runs = frame.runs().flat_map(row => row).filter(run => run.style.underline)
  runs.map(run => run.text).join("").replace(" ", "")
}
