// What the student sees of a poem as it's folded and unfolded.
import system { FakeDisk }
import ../helpers { half_lost, kamil_or_rajaz_line, kamil_verses, wafir_line }
import ../keyboard {
  ctrl_g, ctrl_q, ctrl_r, ctrl_s, ctrl_t, ctrl_v, ctrl_x, ctrl_z, down, escape, f2,
}
import ../meter_table
import ../page
import ./driver { Editor, rows_of }

with Fs, Disk, FileInfo, FileControl = FakeDisk.new()

fn kamil_times(count: Size) -> List<Text> { List.filled_by(4 * count, at => kamil_verses[at % 4]) }

// How many rows each of the first `count` lines takes.
fn heights(screen: Str, count: Size) -> List<Size> {
  List.filled_by(count, at => rows_of(screen, at + 1).size)
}

test "folding shows twelve lines at once, and unfolding puts the screen back" {
  var editor = Editor.new(kamil_times(3))
  before = editor.frame_after("")
  screen = editor.press(each(ctrl_v, f2))
  expect heights(screen, 12) == [3, 1, 1, 1, 1, 1, 1, 1, 1, 1, 1, 1]
  for number in 2..=12 {
    text = "{number}".pad_start(3) + " {kamil_verses[(number - 1) % 4]}"
    expect rows_of(screen, number) == ["{text.pad_end(67)}▸ kamil"]
  }

  expect screen.lines()[0].ends_with(" 12 half-lines fit kamil") and not screen.contains("unsaved")

  after = editor.frame_after(each(ctrl_v, f2))
  expect after.runs() == before.runs() and after.cursor == before.cursor
}

test "a line opens as the cursor moves onto it, and folds as it leaves" {
  var editor = Editor.new(kamil_verses)
  in_full = rows_of(editor.press(""), 2)
  screen = editor.press(ctrl_v + down)
  expect heights(screen, 3) == [1, 3, 1] and rows_of(screen, 2) == in_full
  expect editor.panel(2).contains("This is a second half.")
}

test "lines that fit nothing aren't folded, and are still problems" {
  var editor = Editor.new(kamil_verses + ["yaa daarx", "yaa daara"])
  in_full = editor.visit(6)
  _ = editor.visit(1)
  screen = editor.press(ctrl_v)
  expect heights(screen, 4) == [3, 1, 1, 1] and editor.problems() == 2
  expect rows_of(screen, 5) == rows_of(in_full, 5)
  expect rows_of(screen, 6).join("\n").trim_end() == rows_of(in_full, 6).join("\n").trim_end()
  for number in [5, 6] { expect editor.cursor_after(ctrl_x) == (number, "") }
}

test "notes and blank lines keep their rows in a folded poem" {
  var lines = copy kamil_verses
  lines.insert(2, "")
  lines.insert(0, "# a title")
  var editor = Editor.new(lines)
  screen = editor.press(ctrl_v)
  expect heights(screen, 5) == [1, 1, 1, 1, 1]
  expect rows_of(screen, 6)[1..].all(row => row.is_blank())
}

test "nothing folds while the table has a mistake or is empty, since nothing fits" {
  var editor = Editor.new(kamil_verses, each("oops", "# nothing"))
  before = editor.press("")
  expect editor.press(ctrl_v) == before
}

test "the key for folding does nothing in the table, the guide or a question" {
  Fs.files["poem.txt"] = copy "theirs".bytes
  (opening, shown, closing) = each(
    (ctrl_t, "The table has no mistakes.", ctrl_t),
    (ctrl_g, "Guide", escape),
    (",{ctrl_q}", "Save before quitting?", escape),
    (",{ctrl_s}", "Overwrite", escape),
  )
  (start, height) = each(("", 3), (ctrl_v, 1))
  var editor = Editor.new(kamil_verses, copies: 1)
  before = editor.press(start + opening)
  expect before.contains(shown) and editor.press(each(ctrl_v, f2)) == before
  expect heights(editor.press(closing), 3) == [3, height, height]
  expect editor.app.table_file.document.text() == meter_table.starter_text()
}

test "folding keeps the notices, and the meter that Tab chose" {
  var editor = Editor.new([kamil_or_rajaz_line], copies: 1)
  before = editor.press("\t{ctrl_s}")
  expect ["▸ rajaz", "Saved.", "rescued"].all(part => before.contains(part))
  for _ in 0..2 { expect editor.press(ctrl_v) == before }
}

test "undo and redo take no account of folding" {
  var editor = Editor.new(), plain = Editor.new()
  for keys in ["la", "bi", ctrl_z, ctrl_r] {
    expect editor.press(ctrl_v + keys) == plain.press(keys)
  }
}

test "deep in a long poem, folding and unfolding keep the cursor's line and its place there" {
  var editor = Editor.new(kamil_times(5_000), cursor: (100, 7))
  in_full = rows_of(editor.press(""), 100)
  for neighbor_height in [1, 3] {
    frame = editor.frame_after(ctrl_v)
    (screen, (column, row)) = (frame.text(), frame.cursor else panic("there's no cursor"))
    expect in_full.size == 3 and rows_of(screen, 100) == in_full
    expect rows_of(screen, 99).size == neighbor_height
    expect screen.lines()[row][..column] == "   100 'aqwaa "
  }
}

test "a folded line has all of its meters and marks on its one row, in their colors" {
  (lines, number, expected) = each(
    (kamil_verses + [kamil_or_rajaz_line], 5, "▸ kamil  (rajaz)"),
    (kamil_verses + [wafir_line], 5, "▸ wafir  meter?"),
    (half_lost, 4, "▸ tawil  ending?  rhyme?"),
  )
  var editor = Editor.new(lines + [""])
  frame = editor.frame_after(ctrl_v)
  text = "  {number} {lines[number - 1]}"
  expect rows_of(frame.text(), number) == [text.pad_end(80 - expected.char_count()) + expected]
  for run in frame.runs().flat_map(row => row) {
    if run.text.ends_with("?") { expect run.style == page.caution }
    if run.text.ends_with("(rajaz)") { expect run.style == page.muted }
  }
}

test "a folded line's meters are stacked only if they would touch its text" {
  size = each(58..=64)
  text = kamil_or_rajaz_line.pad_end(size, '.')
  var editor = Editor.new([kamil_verses[0], text, ""])
  in_full = rows_of(editor.press(""), 2)
  screen = editor.press(ctrl_v)
  if size < 60 {
    expect rows_of(screen, 2) == ["  2 {text.pad_end(60)}▸ kamil  (rajaz)"]
  } else {
    expect rows_of(screen, 2) == [in_full[0], "(rajaz)".pad_start(76)]
  }
}

test "a line that's too long for the screen still folds to one row" {
  var editor = Editor.new(["", kamil_verses[0].pad_end(100, '.'), ""])
  in_full = rows_of(editor.press(""), 2)
  expect rows_of(editor.press(ctrl_v), 2) == in_full[..1]
}

test "a long name that wraps beside an open line takes one row beside a folded one" {
  name = "kamil majzuu' muraffal"
  var editor = Editor.new(["", "laa", ""], "meter {name}\n1 | - | fa` | one long")
  expect rows_of(editor.press(ctrl_v), 2) == ["  2 laa".pad_end(56) + "▸ {name}"]
}

test "a folded line's meters never cover its text, even if that has tabs" {
  text =
    ".".repeat(each(0..8)) + "\t".repeat(each(1, 2)) + kamil_or_rajaz_line + ".".repeat(each(0..3))
  var editor = Editor.new([kamil_verses[0], text] + kamil_verses)
  expect rows_of(editor.press(ctrl_v), 2)[0].contains("{text.cut_last('\t').1 else text} ")
}
