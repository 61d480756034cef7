// The count of problems, and Ctrl-X, which goes to each.
import random
import system { FakeDisk }
import ../helpers { kamil_verses, wafir_line }
import ../keyboard { ctrl_e, ctrl_g, ctrl_s, ctrl_t, ctrl_x, ctrl_z, down, home, pasted, up }
import ../meters { VerseRow }
import ../model { Model }
import ./driver { Editor }

with Fs, Disk, FileInfo, FileControl = FakeDisk.new()

const with_strays =
  kamil_verses + [wafir_line, kamil_verses[1], "yaa daarx", kamil_verses[1], "yaa daara"]

test "Ctrl-X goes to the start of each problem in turn, and wraps around" {
  line_end = each("", "\r")
  lines = with_strays.map(line => line + line_end)
  var editor = Editor.new(lines)
  expect editor.marks() == ["5 meter?"] and editor.problems() == 3
  expect editor.panel(6).contains("second half") and editor.panel(8).contains("second half")

  _ = editor.visit(1)
  for number in [5, 7, 9, 5] { expect editor.cursor_after(ctrl_e + ctrl_x) == (number, "") }
  expect editor.document().text() == lines.join("\n")
}

test "Ctrl-X does nothing with no problems, or outside the poem" {
  (lines, opening) = each((kamil_verses, ""), (with_strays, ctrl_t), (with_strays, ctrl_g))
  var editor = Editor.new(lines, copies: 1)
  before = editor.frame_after(each("", down + ctrl_e) + opening)
  place = editor.cursor_after("")
  after = editor.frame_after(ctrl_x)
  expect after.text() == before.text() and after.cursor == before.cursor
  expect editor.cursor_after("") == place
}

test "there are no problems while the table has a mistake or is empty" {
  var editor = Editor.new(with_strays, each("oops", "# nothing"))
  expect editor.problems() is none and editor.cursor_after(ctrl_x) == (1, "")
  expect editor.marks().is_empty()
}

test "like any move, Ctrl-X takes the notices away and goes back to the first meter" {
  var editor = Editor.new(["laa", "laa"], copies: 1), plain = Editor.new(["laa", "laa"])
  expect editor.press("\t{ctrl_s}").contains("Saved.") and editor.press(ctrl_x) == plain.press(down)
}

test "on the only problem, Ctrl-X does what Home does, for Tab and for undo too" {
  var editor = Editor.new(), plain = Editor.new()
  rest = each("", "bi{ctrl_z}")
  expect editor.press("laa\t{ctrl_x}{rest}") == plain.press("laa\t{home}{rest}")
  expect editor.cursor_after("") == (1, "")
}

fn check_against(edit editor: Editor, plain: Model) {
  var expected = List<Text>()
  for line, marks in plain.marks_by_line() {
    expected.append(marks.map(mark => "{line + 1} {mark}"))
  }

  expect editor.marks() == expected

  // The cursor is now on the last line, so Ctrl-X begins by wrapping around.
  problems = plain.problems()
  expect editor.problems() == if problems.is_empty() { none } else { problems.size }
  for line in problems + problems.first_items(1) {
    expect editor.cursor_after(ctrl_x) == (line + 1, "")
  }

  expect editor.document().lines() == plain.lines.map(model.spelled)
}

test "after edits of the poem and the table, the marks and Ctrl-X follow the model" (seed: u64) {
  set_time_limit(120s)
  var rng = random.new(seed)
  table = model.random_table(edit rng)
  var plain = Model { table, lines: List.filled_by(6, _ => model.random_line(edit rng, table)) }
  var editor = Editor.new(plain.lines.map(model.spelled), table.map(model.written).join(""))
  for _ in 0..3 {
    if rng.below(3) == 0 {
      ending = model.random_side(edit rng, table[0].feet[table[0].feet.size - 1])[0]
      plain.table[0].verse_rows.insert(0, VerseRow { first: [ending], second: [ending] })
      row = "verse {model.signs(ending)} | {model.signs(ending)}"
      _ = editor.press("{ctrl_t}{up}{ctrl_e}\r{pasted(row)}{ctrl_t}")
    } else {
      (line, typed) = (rng.below(6), model.random_line(edit rng, table))
      editor.retype(line + 1, model.spelled(plain.lines[line]), model.spelled(typed))
      plain.lines[line] = typed
    }

    check_against(edit editor, plain)
  }
}
