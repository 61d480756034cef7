// Typing and moving about in the poem.
import system { FakeDisk }
import extra/tui
import ../document { Document }
import ../helpers { kamil_or_rajaz_line, tawil_line }
import ../keyboard {
  backspace, ctrl_s, ctrl_t, ctrl_v, ctrl_z, down, end, left, page_down, page_up, right, shift_tab,
  up,
}
import ./driver { Editor, rows_of, screen_after }

with Fs, Disk, FileInfo, FileControl = FakeDisk.new()

test "typed lines are shown and numbered" {
  screen = screen_after("qifaa\rnabki")
  expect screen.contains("1 qifaa") and screen.contains("2 nabki")
}

test "the cursor's line is on the screen, wherever it is in a long poem" {
  var editor = Editor.new(List.filled(40, "laa") + [""])
  for number in 1..=40 {
    frame = editor.frame_after(if number == 1 { "" } else { down })
    (_, row) = frame.cursor else panic("there's no cursor")
    expect frame.text().lines()[row].contains(" {number} laa")
  }
}

test "a long line scrolls sideways to show the cursor" {
  var editor = Editor.new()
  frame = editor.frame_after("la".repeat(60) + "mi")
  (column, row) = frame.cursor else panic("there's no cursor")
  expect frame.text().lines()[row].char_list()[column - 2..column] == ['m', 'i']
}

// The dialogs are left out, since they take keys that would otherwise be text.
const editing_keys = [
  "laa ",
  "qi",
  "e",
  " ",
  "\r",
  backspace,
  up,
  down,
  left,
  ctrl_z,
  "é",
  tawil_line,
  kamil_or_rajaz_line,
]

const viewing_keys = ["\t", shift_tab, ctrl_t + ctrl_t, ctrl_s, ctrl_v]

test "only editing changes the text, on a screen of any size" (
  choices: List<u8>,
  columns: u8,
  height: u8,
) {
  set_time_limit(480s)
  var editor = Editor.new(size: (Int(columns), Int(height) % 50))
  var plain = Document.new("")
  for choice in choices[..min(choices.size, 40)] {
    index = Int(choice) % (editing_keys.size + viewing_keys.size)
    keys = editing_keys.get(index) else viewing_keys[index - editing_keys.size]
    _ = editor.press(keys)

    var parser = tui.InputParser.new(1000)
    if index < editing_keys.size { parser.push(keys) }
    while parser.next() is some(event) { _ = plain.handle(event) }
    expect editor.document().text() == plain.text()
  }
}

test "Page Down and Page Up move eight lines, keep the column and stop at the end" {
  var editor = Editor.new(List.filled(20, "laa"))
  _ = editor.press(right + right)
  for number in [9, 17, 20] { expect editor.cursor_after(page_down) == (number, "la") }
  for number in [12, 4] { expect editor.cursor_after(page_up) == (number, "la") }
}

test "a line that's cut off has an ellipsis on that side" {
  var editor = Editor.new(["# " + "abcdefghij".repeat(10)])
  expect rows_of(editor.press(""), 1)[0].ends_with("fghi…")

  frame = editor.frame_after(end)
  row = "  1…" + "abcdefghij".repeat(6)
  expect frame.text().lines()[1] == row and frame.cursor == (row.char_count(), 1)
}
