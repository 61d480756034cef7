// Editing the meter table, and what that does to the poem.
import system { FakeDisk }
import ../helpers { tawil_line }
import ../keyboard { ctrl_t }
import ../meter_table
import ./driver { Editor, screen_after }

with Fs, Disk, FileInfo, FileControl = FakeDisk.new()

test "a meter that's added to the table is matched at once" {
  line = "`afawnaa `an banii dhuhlin"
  expect screen_after(line).contains("No meter fits")
  added = "meter hazaj\r1 2 | u--- | mafaa`iilun | the basic form\r"
  expect screen_after(line + ctrl_t + added + ctrl_t).contains("Fits hazaj.")
}

test "a meter can be added at the top of a table that begins with a byte-order mark" {
  var editor = Editor.new(["laa"], "\u{feff}" + meter_table.starter_text())
  screen = editor.press("{ctrl_t}meter tiny\r1 | - | fa` | one long\r{ctrl_t}")
  expect screen.contains("Fits tiny.")
}

test "a mistake in the table is pointed out, and nothing is matched until it's mended" {
  keys = "{tawil_line}{ctrl_t}oops\r"
  expect screen_after(keys).contains(`Line 1: Begin with "meter NAME"`)

  poem_screen = screen_after(keys + ctrl_t)
  expect poem_screen.contains("Line 1 of the meter table") and not poem_screen.contains("tawil")

  // Going back to the table puts the cursor on the mistake.
  expect screen_after(keys + ctrl_t + ctrl_t + "#" + ctrl_t).contains("Fits tawil.")
}
