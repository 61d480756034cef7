// Editing the meter table, and what that does to the poem.
import system { FakeDisk }
import ../helpers { qifaa_verse, tawil_line }
import ../keyboard { ctrl_q, ctrl_t, escape }
import ../meter_table
import ./driver { Editor, drawn, screen_after }

with Fs, Disk, FileInfo, FileControl = FakeDisk.new()

test "a meter that's added to the table is matched at once" {
  line = "`afawnaa `an banii dhuhlin"
  expect screen_after(line).contains("No meter fits")
  added = "meter hazaj\r1 2 | u--- | mafaa`iilun | the basic form\r"
  expect screen_after(line + ctrl_t + added + ctrl_t).contains("Fits hazaj.")
}

test "a meter can be added at the top of a table that begins with a byte-order mark" {
  var editor = Editor.new(["laa"], "\u{feff}" + meter_table.starter_text())
  screen = editor.press("{ctrl_t}meter tiny\r1 | - | fa` | one long\r{ctrl_t}")
  expect screen.contains("Fits tiny.")
}

test "a mistake in the table is pointed out, and nothing is matched until it's mended" {
  keys = "{tawil_line}{ctrl_t}oops\r"
  expect screen_after(keys).contains(`Line 1: Begin with "meter NAME"`)

  poem_screen = screen_after(keys + ctrl_t)
  expect poem_screen.contains("Line 1 of the meter table") and not poem_screen.contains("tawil")

  // Going back to the table puts the cursor on the mistake.
  expect screen_after(keys + ctrl_t + ctrl_t + "#" + ctrl_t).contains("Fits tawil.")
}

test "Escape goes back to the poem, and leaves just the table unsaved" {
  var editor = Editor.new(qifaa_verse[..1])
  expect not editor.press("{ctrl_t}#x").contains(qifaa_verse[0])
  expect editor.press(escape).contains("1 {qifaa_verse[0]}")
  expect editor.panel(1).contains("Fits tawil.")

  question = editor.press(ctrl_q)
  expect question.contains("meters.txt has unsaved changes.")
  expect not question.contains("poem.txt has unsaved changes.")
}

test "with an empty table, a line is weighed, but has no feet or meters and is no problem" {
  var editor = Editor.new(qifaa_verse[..1], "# nothing")
  line = drawn(editor.press(""), 1)
  expect line.left.size == 3 and line.side.is_empty()
  expect line.left[1].trim() == "qi faa nab ki min dhik raa Ha bii bin wa man zi lii"
  expect line.left[2].replace(" ", "") == "u--u---u--u-u-"
  expect editor.panel(1).contains("The meter table is empty.") and editor.problems() is none
}
