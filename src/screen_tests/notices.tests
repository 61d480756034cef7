// The notices at the bottom of the screen, about the table and about rescued copies.
import system { FakeDisk }
import ../helpers { kamil_line, kamil_or_rajaz_line, tawil_line }
import ../keyboard { ctrl_g, ctrl_q, ctrl_s, ctrl_t, editing_events, up }
import ./driver { Editor, screen_after }

with Fs, Disk, FileInfo, FileControl = FakeDisk.new()

test "the screen says that the table is partial, whatever else it has to show" {
  broken = "{tawil_line} {tawil_line}\r".repeat(8) + up
  keys = each(
    "",
    kamil_line,
    broken,
    "nebki",
    "laa{ctrl_s}",
    ctrl_t,
    "{ctrl_t}oops\r",
    "{ctrl_t}oops\r{ctrl_t}",
  )
  size = each((80, 24), (40, 12), (30, 8), (200, 6))
  expect screen_after(keys, size).contains("The meter table is partial")
}

expect screen_after(each(ctrl_g, "laa{ctrl_q}")).contains("The meter table is partial")

test "the notice of rescued copies goes at any edit or move, which does what it always does" {
  opening = each("", ctrl_t)
  swallowed = editing_events().first_where(event => {
    frames = [0, 2].map(copies => {
      var editor = Editor.new(["laa", "lii"], copies: copies)
      editor.session.send_keys(opening)
      editor.session.send_event(event)
      frame = editor.frame_after("")
      (frame.text(), frame.cursor)
    })

    frames[0] != frames[1]
  })

  expect swallowed == none
}

test "other keys work under the notice of rescued copies, and leave it there" {
  (keys, expected) = each(
    ("\t", "▸ rajaz"),
    (ctrl_s, "Saved."),
    (ctrl_t, "The table has no mistakes."),
    ("{ctrl_g}x{ctrl_g}", "▸ kamil"),
  )
  var editor = Editor.new([kamil_or_rajaz_line], copies: 2)
  screen = editor.press(keys)
  expect screen.contains(expected) and screen.contains("There are 2 rescued copies")
}
