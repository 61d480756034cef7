// What the student sees of verses: which half a line is, and its marks.
import system { FakeDisk }
import ../helpers {
  half_lost, kamil_or_rajaz_line, kamil_verses, tawil_line, tawil_verses, wafir_line,
}
import ../keyboard { ctrl_s, ctrl_t, ctrl_z, delete, down }
import ../meter_table
import ../page
import ./driver { Editor, beside }

with Fs, Disk, FileInfo, FileControl = FakeDisk.new()

test "the panel says which half a line is, even if it's misspelled or the table is unusable" {
  table = each(none, some("oops"), some(""))
  var editor = Editor.new([kamil_verses[0], "yaa daarx", "yaa daara", "# note"], table)
  expect editor.panel(1).contains("This is a first half.")
  expect editor.panel(2).contains("This is a second half.")
  expect editor.panel(3).contains("This half-line has no partner.")
  expect not editor.panel(4).contains("This")
}

test "a long list of breaks doesn't crowd the half out of the panel" {
  var editor = Editor.new([tawil_verses[0], "{tawil_line} ".repeat(4)])
  expect editor.panel(2).contains("too many") and editor.panel(2).contains("second half")
}

test "a line in another meter is marked below its meters, in a warning color, whatever Tab shows" {
  var editor = Editor.new(kamil_verses + [wafir_line])
  expect editor.marks() == ["5 meter?"]
  expect beside(editor.visit(5), 5) == ["▸ wafir", "meter?"]
  expect beside(editor.press("\t"), 5) == ["wafir", "▸ not kamil", "meter?"]

  runs = editor.frame_after("").runs().flat_map(row => row)
  expect runs.first_where(run => run.text.contains("meter?"))?.style == page.caution
}

test "a line in any of several meters that tie has no mark" {
  var editor = Editor.new(kamil_verses[..2] + tawil_verses[..2] + [wafir_line])
  expect editor.marks() == ["5 meter?"]
}

test "a second half with another rhyme is marked, until that's undone" {
  var editor = Editor.new(kamil_verses)
  editor.retype(4, "ii", "uu")
  expect editor.marks() == ["4 rhyme?"]
  expect editor.panel(4).contains("Its rhyme is muu, but the poem's is mii.")

  _ = editor.press(ctrl_z.repeat(4))
  expect editor.document().lines() == kamil_verses and editor.marks().is_empty()
}

const unchecked = "Endings and rhyme aren't checked, since"

test "rajaz may change its rhyme, since it has no verse rows" {
  var editor = Editor.new([
    "qaala muHammadun huwa bnu maalikii",
    "'aHmadu rabbi llaaha khayra maalikii",
    "kalaamunaa lafZun mufiidun ka-staqim",
    "wa-smun wa-fi`lun thumma Harfuni l-kalim",
  ])
  expect editor.marks().is_empty() and editor.press("").contains("4 half-lines fit rajaz")
  expect editor.panel(each(1..=4)).contains("{unchecked} the table has no verse rows for rajaz.")
}

test "rhyme isn't checked until the poem has just one meter" {
  opening: List<Text> = [kamil_or_rajaz_line, "shaTrii wa-'aHmii saa'irii bi-l-munSulii"]
  var alone = Editor.new(opening), longer = Editor.new(opening + kamil_verses)
  number = each(1, 2)
  expect alone.marks().is_empty() and beside(alone.press(""), number) == ["▸ kamil", "rajaz"]
  expect alone.panel(number).contains("{unchecked} the poem has more than one meter.")
  expect longer.marks() == ["2 rhyme?"] and not longer.panel(number).contains(unchecked)
}

test "a kamil line that takes another ending still fits, but is marked" {
  var editor = Editor.new(kamil_verses)
  expect editor.marks().is_empty() and not editor.panel(1).contains("taSrii`")
  expect editor.panel(3).contains("first half") and editor.panel(4).contains("second half")

  editor.retype(4, "l-haythamii", "tamiimii")
  expect editor.marks() == ["4 ending?"] and editor.press("").contains("4 half-lines fit kamil")
  expect beside(editor.press(""), 4) == ["▸ kamil", "ending?"]
  expect editor.panel(4).contains("Its ending is uu-- where uu-u- or --u- is expected.")
  expect editor.problems() == 1
}

test "a table that was saved before there were verse rows loads, and checks no endings" {
  saved = meter_table.starter_text().lines().filter(row => not row.starts_with("verse")).join("\n")
  var editor = Editor.new(kamil_verses, saved)
  editor.retype(4, "l-haythamii", "tamiimii")
  expect editor.marks().is_empty()
  expect editor.panel(4).contains("{unchecked} the table has no verse rows for kamil.")
}

test "a first half may end like a second only if it has the rhyme" {
  var editor = Editor.new(tawil_verses)
  expect editor.marks().is_empty() and editor.panel(1).contains("Its ending u-- is taSrii`")
  expect not editor.panel(each(2, 3)).contains("taSrii`")

  editor.retype(3, "walyuhaa", "walyii")
  expect editor.marks() == ["3 ending?"]
  expect editor.panel(3).contains("Its ending is u-- where u-u- is expected.")
}

test "a lost half puts the next line out of step, unless a note or a blank line stands for it" {
  var editor = Editor.new(half_lost)
  expect editor.marks() == ["4 ending?", "4 rhyme?"] and editor.panel(5).contains("no partner")
  expect editor.problems() == 1

  editor.retype(3, "", each("\r# a half is lost", "\r"))
  expect editor.marks().is_empty() and editor.panel(3).contains("no partner")
  expect editor.problems() is none
}

test "deleting a verse row changes the marks, but not what fits" {
  var editor = Editor.new(tawil_verses)
  row = "verse u-u- | u--"
  index = meter_table.starter_text().lines().find(row) else panic("tawil has it")
  screen = editor.press(ctrl_t + down.repeat(index) + delete.repeat(row.size) + ctrl_t)
  expect screen.contains("4 half-lines fit tawil")
  expect editor.marks() == ["1 ending?", "2 ending?", "4 ending?"]
}

test "a mistake in a verse row is shown at its line, and takes the marks away" {
  var editor = Editor.new(half_lost)
  row = each("verse u-u- | uu-", "verse u-u- |", "verse u-u-")
  index = meter_table.starter_text().lines().find("meter tawil") else panic("it has tawil")
  expect editor.press("{ctrl_t}{down.repeat(index + 1)}{row}\r")
    .contains("Line {index + 2}: A verse row")
  _ = editor.press(ctrl_t)
  expect editor.marks().is_empty()
}

test "a line's feet and both of its marks are explained, even under both notices" {
  var editor =
    Editor.new([tawil_verses[0], tawil_verses[2]] + tawil_verses, copies: 1, cursor: (2, 0))
  screen = editor.press(ctrl_s)
  parts = ["rescued", "Saved", "1 problem", "foot 4", "second half", "Its ending", "Its rhyme"]
  expect parts.all(part => screen.contains(part)) and beside(screen, 2).size == 3
}

test "[lost] holds a half-line's place in its verse, where dots start the pairing afresh" {
  (stand_in, half) = each(("[lost]", "second half"), ("...", "first half"))
  var editor = Editor.new([stand_in] + tawil_verses[1..])
  expect editor.panel(2).contains(half)
  if stand_in == "[lost]" { expect editor.marks().is_empty() and editor.problems() == 1 }
}
