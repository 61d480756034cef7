// The title bar, with the file's name and the poem's meters.
import system { FakeDisk }
import ../helpers { kamil_line, kamil_verses, qifaa_verse, rajaz_line, tawil_line }
import ./driver { Editor, screen_after }

with Fs, Disk, FileInfo, FileControl = FakeDisk.new()

test "when meters tie, the title bar says that its count is for each of them" {
  screen = screen_after("{tawil_line}\r{kamil_line}\r".repeat(2))
  expect screen.lines()[0].ends_with(" tawil and kamil each fit 2 half-lines")
}

fn title_after_edit(name: Str, lines: [Text], columns: Int) -> Text {
  var editor = Editor.new(lines, size: (columns, 24), path: "./{name}")
  editor.press("\r").lines()[0]
}

test "the poem's meters don't crowd its name or its unsaved label out of the title bar" {
  title =
    title_after_edit("exercises-for-the-third-week.txt", [tawil_line, kamil_line, rajaz_line], 80)
  expect title.starts_with(" exercises-for-the-third-week.txt (unsaved)")
}

test "unsaved work is labeled whatever the name, the meters and the width" {
  name = "n".repeat(each(1, 30, 70, 200))
  lines: List<Text> = [tawil_line, kamil_line, rajaz_line]
  title = title_after_edit(name, lines[..each(0..=3)], each(16, 40, 80, 120))
  expect title.starts_with(" n") and title.contains("(unsaved)")
}

test "the title bar lists three meters that tie in the table's order, and no line is marked" {
  var editor = Editor.new(["qaala muHammadun huwa bnu maalikii", kamil_verses[0], qifaa_verse[0]])
  expect editor.press("").lines()[0].ends_with(" tawil, kamil and rajaz each fit 1 half-line")
  expect editor.marks().is_empty()
}
