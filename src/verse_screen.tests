// What the student sees of verses, their marks and their problems, folded or not, at 80 by 24.
import random
import system { FakeDisk }
import ./helpers {
  half_lost, kamil_or_rajaz_line, kamil_verses, tawil_line, tawil_verses, wafir_line,
}
import ./keyboard { ctrl_e, ctrl_g, ctrl_s, ctrl_t, ctrl_x, ctrl_z, delete, down, home, pasted, up }
import ./meter_table
import ./meters { VerseRow }
import ./model { Model }
import ./page
import ./screen_tests/driver { Editor, beside }

with Fs, Disk, FileInfo, FileControl = FakeDisk.new()

test "the panel says which half a line is, even if it's misspelled or the table is unusable" {
  table = each(none, some("oops"), some(""))
  var editor = Editor.new([kamil_verses[0], "yaa daarx", "yaa daara", "# note"], table)
  expect editor.panel(1).contains("This is a first half.")
  expect editor.panel(2).contains("This is a second half.")
  expect editor.panel(3).contains("This half-line has no partner.")
  expect not editor.panel(4).contains("This")
}

test "a long list of breaks doesn't crowd the half out of the panel" {
  var editor = Editor.new([tawil_verses[0], "{tawil_line} ".repeat(4)])
  expect editor.panel(2).contains("too many") and editor.panel(2).contains("second half")
}

test "a line in another meter is marked below its meters, in a warning color, whatever Tab shows" {
  var editor = Editor.new(kamil_verses + [wafir_line])
  expect editor.marks() == ["5 meter?"]
  expect beside(editor.visit(5), 5) == ["▸ wafir", "meter?"]
  expect beside(editor.press("\t"), 5) == ["wafir", "▸ not kamil", "meter?"]

  runs = editor.frame_after("").runs().flat_map(row => row)
  expect runs.first_where(run => run.text.contains("meter?"))?.style == page.caution
}

test "a line in any of several meters that tie has no mark" {
  var editor = Editor.new(kamil_verses[..2] + tawil_verses[..2] + [wafir_line])
  expect editor.marks() == ["5 meter?"]
}

test "a second half with another rhyme is marked, until that's undone" {
  var editor = Editor.new(kamil_verses)
  editor.retype(4, "ii", "uu")
  expect editor.marks() == ["4 rhyme?"]
  expect editor.panel(4).contains("Its rhyme is muu, but the poem's is mii.")

  _ = editor.press(ctrl_z.repeat(4))
  expect editor.document().lines() == kamil_verses and editor.marks().is_empty()
}

const unchecked = "Endings and rhyme aren't checked, since"

test "rajaz may change its rhyme, since it has no verse rows" {
  var editor = Editor.new([
    "qaala muHammadun huwa bnu maalikii",
    "'aHmadu rabbi llaaha khayra maalikii",
    "kalaamunaa lafZun mufiidun ka-staqim",
    "wa-smun wa-fi`lun thumma Harfuni l-kalim",
  ])
  expect editor.marks().is_empty() and editor.press("").contains("4 half-lines fit rajaz")
  expect editor.panel(each(1..=4)).contains("{unchecked} the table has no verse rows for rajaz.")
}

test "rhyme isn't checked until the poem has just one meter" {
  opening: List<Text> = [kamil_or_rajaz_line, "shaTrii wa-'aHmii saa'irii bi-l-munSulii"]
  var alone = Editor.new(opening), longer = Editor.new(opening + kamil_verses)
  number = each(1, 2)
  expect alone.marks().is_empty() and beside(alone.press(""), number) == ["▸ kamil", "rajaz"]
  expect alone.panel(number).contains("{unchecked} the poem has more than one meter.")
  expect longer.marks() == ["2 rhyme?"] and not longer.panel(number).contains(unchecked)
}

test "a kamil line that takes another ending still fits, but is marked" {
  var editor = Editor.new(kamil_verses)
  expect editor.marks().is_empty() and not editor.panel(1).contains("taSrii`")
  expect editor.panel(3).contains("first half") and editor.panel(4).contains("second half")

  editor.retype(4, "l-haythamii", "tamiimii")
  expect editor.marks() == ["4 ending?"] and editor.press("").contains("4 half-lines fit kamil")
  expect beside(editor.press(""), 4) == ["▸ kamil", "ending?"]
  expect editor.panel(4).contains("Its ending is uu-- where uu-u- or --u- is expected.")
  expect editor.problems() == 1
}

test "a table that was saved before there were verse rows loads, and checks no endings" {
  saved = meter_table.starter_text().lines().filter(row => not row.starts_with("verse")).join("\n")
  var editor = Editor.new(kamil_verses, saved)
  editor.retype(4, "l-haythamii", "tamiimii")
  expect editor.marks().is_empty()
  expect editor.panel(4).contains("{unchecked} the table has no verse rows for kamil.")
}

test "a first half may end like a second only if it has the rhyme" {
  var editor = Editor.new(tawil_verses)
  expect editor.marks().is_empty() and editor.panel(1).contains("Its ending u-- is taSrii`")
  expect not editor.panel(each(2, 3)).contains("taSrii`")

  editor.retype(3, "walyuhaa", "walyii")
  expect editor.marks() == ["3 ending?"]
  expect editor.panel(3).contains("Its ending is u-- where u-u- is expected.")
}

test "a lost half puts the next line out of step, unless a note or a blank line stands for it" {
  var editor = Editor.new(half_lost)
  expect editor.marks() == ["4 ending?", "4 rhyme?"] and editor.panel(5).contains("no partner")
  expect editor.problems() == 1

  editor.retype(3, "", each("\r# a half is lost", "\r"))
  expect editor.marks().is_empty() and editor.panel(3).contains("no partner")
  expect editor.problems() is none
}

test "deleting a verse row changes the marks, but not what fits" {
  var editor = Editor.new(tawil_verses)
  row = "verse u-u- | u--"
  index = meter_table.starter_text().lines().find(row) else panic("tawil has it")
  screen = editor.press(ctrl_t + down.repeat(index) + delete.repeat(row.size) + ctrl_t)
  expect screen.contains("4 half-lines fit tawil")
  expect editor.marks() == ["1 ending?", "2 ending?", "4 ending?"]
}

test "a mistake in a verse row is shown at its line, and takes the marks away" {
  var editor = Editor.new(half_lost)
  row = each("verse u-u- | uu-", "verse u-u- |", "verse u-u-")
  index = meter_table.starter_text().lines().find("meter tawil") else panic("it has tawil")
  expect editor.press("{ctrl_t}{down.repeat(index + 1)}{row}\r")
    .contains("Line {index + 2}: A verse row")
  _ = editor.press(ctrl_t)
  expect editor.marks().is_empty()
}

const with_strays =
  kamil_verses + [wafir_line, kamil_verses[1], "yaa daarx", kamil_verses[1], "yaa daara"]

test "Ctrl-X goes to the start of each problem in turn, and wraps around" {
  line_end = each("", "\r")
  lines = with_strays.map(line => line + line_end)
  var editor = Editor.new(lines)
  expect editor.marks() == ["5 meter?"] and editor.problems() == 3
  expect editor.panel(6).contains("second half") and editor.panel(8).contains("second half")

  _ = editor.visit(1)
  for number in [5, 7, 9, 5] { expect editor.cursor_after(ctrl_e + ctrl_x) == (number, "") }
  expect editor.document().text() == lines.join("\n")
}

test "Ctrl-X does nothing with no problems, or outside the poem" {
  (lines, opening) = each((kamil_verses, ""), (with_strays, ctrl_t), (with_strays, ctrl_g))
  var editor = Editor.new(lines, copies: 1)
  before = editor.frame_after(each("", down + ctrl_e) + opening)
  place = editor.cursor_after("")
  after = editor.frame_after(ctrl_x)
  expect after.text() == before.text() and after.cursor == before.cursor
  expect editor.cursor_after("") == place
}

test "there are no problems while the table has a mistake or is empty" {
  var editor = Editor.new(with_strays, each("oops", "# nothing"))
  expect editor.problems() is none and editor.cursor_after(ctrl_x) == (1, "")
  expect editor.marks().is_empty()
}

test "like any move, Ctrl-X takes the notices away and goes back to the first meter" {
  var editor = Editor.new(["laa", "laa"], copies: 1), plain = Editor.new(["laa", "laa"])
  expect editor.press("\t{ctrl_s}").contains("Saved.") and editor.press(ctrl_x) == plain.press(down)
}

test "on the only problem, Ctrl-X does what Home does, for Tab and for undo too" {
  var editor = Editor.new(), plain = Editor.new()
  rest = each("", "bi{ctrl_z}")
  expect editor.press("laa\t{ctrl_x}{rest}") == plain.press("laa\t{home}{rest}")
  expect editor.cursor_after("") == (1, "")
}

test "a line's feet and both of its marks are explained, even under both notices" {
  var editor =
    Editor.new([tawil_verses[0], tawil_verses[2]] + tawil_verses, copies: 1, cursor: (2, 0))
  screen = editor.press(ctrl_s)
  parts = ["rescued", "Saved", "1 problem", "foot 4", "second half", "Its ending", "Its rhyme"]
  expect parts.all(part => screen.contains(part)) and beside(screen, 2).size == 3
}

fn check_against(edit editor: Editor, plain: Model) {
  var expected = List<Text>()
  for line, marks in plain.line_marks() { expected.append(marks.map(mark => "{line + 1} {mark}")) }
  expect editor.marks() == expected

  // The cursor is now on the last line, so Ctrl-X begins by wrapping around.
  problems = plain.problems()
  expect editor.problems() == if problems.is_empty() { none } else { problems.size }
  for line in problems + problems.first_items(1) {
    expect editor.cursor_after(ctrl_x) == (line + 1, "")
  }

  expect editor.document().lines() == plain.lines.map(model.spelled)
}

test "after edits of the poem and the table, the marks and Ctrl-X follow the model" (seed: u64) {
  set_time_limit(120s)
  var rng = random.new(seed)
  table = model.random_table(edit rng)
  var plain = Model { table, lines: List.filled_by(6, _ => model.random_line(edit rng, table)) }
  var editor = Editor.new(plain.lines.map(model.spelled), table.map(model.written).join(""))
  for _ in 0..3 {
    if rng.below(3) == 0 {
      ending = model.random_side(edit rng, table[0].feet[table[0].feet.size - 1])[0]
      plain.table[0].verse_rows.insert(0, VerseRow { first: [ending], second: [ending] })
      row = "verse {model.marks(ending)} | {model.marks(ending)}"
      _ = editor.press("{ctrl_t}{up}{ctrl_e}\r{pasted(row)}{ctrl_t}")
    } else {
      (line, typed) = (rng.below(6), model.random_line(edit rng, table))
      editor.retype(line + 1, model.spelled(plain.lines[line]), model.spelled(typed))
      plain.lines[line] = typed
    }

    check_against(edit editor, plain)
  }
}

test "[lost] holds a half-line's place in its verse, where dots start the pairing afresh" {
  (stand_in, half) = each(("[lost]", "second half"), ("...", "first half"))
  var editor = Editor.new([stand_in] + tawil_verses[1..])
  expect editor.panel(2).contains(half)
  if stand_in == "[lost]" { expect editor.marks().is_empty() and editor.problems() == 1 }
}
