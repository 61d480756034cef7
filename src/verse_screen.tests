// What the student sees of verses, their marks and their problems, at 80 by 24.
import system { FakeDisk }
import extra/term_ui as ui
import extra/tui { Frame }
import ./app { App }
import ./helpers { kamil_verses, tawil_line, tawil_verses }
import ./meter_table
import ./open_file { OpenFile }
import ./view

with Fs, Disk, FileInfo, FileControl = FakeDisk.new()

const up = "\x1b[A"
const down = "\x1b[B"

type Editor { app: App, session: ui.Session }

fn Editor.new(lines: [Text], table: Str? = none) -> Editor {
  verse = OpenFile.new("poem.txt", lines.join("\n"))
  starter = meter_table.starter_text()
  Editor {
    app: App.new(verse, OpenFile.new("meters.txt", table else starter)),
    session: ui.Session.new((80, 24)),
  }
}

fn Editor.frame_after(edit self, keys: Str) -> Frame {
  @session.send_keys(keys)
  @session.render((edit provider) => with ui.View = edit provider { view.show(edit @app) })
}

// Returns the screen.
fn Editor.press(edit self, keys: Str) -> Text { @frame_after(keys).text() }

// Lines are numbered from 1, as they are on the screen.
fn Editor.visit(edit self, number: Int) -> Text {
  distance = number - 1 - @app.verse.document.line_index()
  @press(if distance < 0 { up.repeat(-distance) } else { down.repeat(distance) })
}

// The words below the poem when the cursor is on this line, however they wrap.
fn Editor.panel(edit self, number: Int) -> Text {
  (_, some(panel)) = @visit(number).cut_text("\n─") else panic("there's no panel")
  panel.words().list().join(" ")
}

test "the panel says which half a line is, even if it's misspelled or the table is unusable" {
  table = each(none, some("oops"), some(""))
  var editor = Editor.new([kamil_verses[0], "yaa daarx", "yaa daara", "# note"], table)
  expect editor.panel(1).contains("This is a first half.")
  expect editor.panel(2).contains("This is a second half.")
  expect editor.panel(3).contains("This half-line has no partner.")
  expect not editor.panel(4).contains("This")
}

test "a long list of breaks doesn't crowd the half out of the panel" {
  var editor = Editor.new([tawil_verses[0], "{tawil_line} ".repeat(4)])
  expect editor.panel(2).contains("too many") and editor.panel(2).contains("second half")
}
