// How syllables, meters' names and explanations wrap when they have no room.
import random { Rng }
import system { FakeDisk }
import ../helpers { tawil_line }
import ../keyboard { ctrl_t, ctrl_v, down }
import ../meter_table
import ./driver { Editor, drawn, rows_of, screen_after }

with Fs, Disk, FileInfo, FileControl = FakeDisk.new()

test "a long line's syllables wrap, so that all of them are shown" {
  expect screen_after(tawil_line, (44, 24)).contains("zi li")
}

test "a meter's name is shown whole, however long it is" {
  names = ["mutaqaarib", "kamil majzuu' SaHiiH", "kamil majzuu' muraffal"]
  table = names.map(name => "meter {name}\r1 | - | fa` | one long\r").join("")
  keys = ctrl_t + table + ctrl_t

  // With these names, the column of meters takes a quarter of the screen.
  fit = drawn(screen_after(keys + "laa"), 1, side_start: 60)
  miss = drawn(screen_after(keys + "laa laa"), 1, side_start: 60)
  expect fit.side.join(" ") == "▸ {names.join(" ")}"
  expect miss.side == ["no fit", "▸ near mutaqaarib"]
}

test "the nearest meter's name is shown whole on a narrow screen" {
  rows = screen_after("qifaa nabkii min dhikraa Habiibin wa-manzili", (40, 24)).lines()
  expect rows[2].ends_with("▸ near") and rows[3].ends_with(" tawil")
}

const with_hazaj = "{meter_table.starter_text()}\nmeter hazaj majzuu maHdhuuf\n"
  + "1 | u--- | mafaa`iilun | the basic form\n2 | u--  | fa`uulun    | Hadhf\n"

fn column_of(row: Str, part: Str) -> Size {
  (before, some(_)) = row.cut_text(part) else panic("it isn't in that row")
  before.char_count()
}

test "the rest of a meter's name starts further right than its first letter, folded or not" {
  var editor = Editor.new(["", "wa-maa Zahrii li-baaghii".pad_end(56, '.'), ""], with_hazaj)
  rows = rows_of(editor.press(each("", ctrl_v)), 2)
  expect rows[0].ends_with("▸ hazaj majzuu") and rows[1].ends_with(" maHdhuuf")
  expect column_of(rows[1], "maHdhuuf") > column_of(rows[0], "hazaj")
}

test "the rest of a foot's explanation starts further right than its number" {
  var editor = Editor.new(["'aqwaa wa-'aqfara ba`da 'ummi l-`abdii"])
  panel = editor.panel(1)
  expect panel.contains("Fits kamil.") and panel.contains("This half-line has no partner.")
  expect panel.contains("iDmaar merges two shorts, and qaT` makes u- one long")

  rows = editor.press("").lines().map(row => "{row}")
  at = rows.find_where(row => row.starts_with(" foot 3")) else panic("it has three feet")
  expect rows[at + 1].trim() == "long"
    and column_of(rows[at + 1], "long") > column_of(rows[at], "3")
}

// Words of any length that are all made of one letter, by which they can be found on the screen.
fn random_words(edit rng: Rng, letter: Str, most: Int) -> Text {
  var text = letter.repeat(1 + rng.below(16))
  for _ in 0..rng.below(most) {
    text.add([" ", " ", "-", "\t"][rng.below(4)] + letter.repeat(1 + rng.below(16)))
  }

  text
}

test "at any width, a name or an explanation is shown whole, and indented where it wraps" (
  seed: u64,
) {
  set_time_limit(120s)
  var rng = random.new(seed)
  names = [random_words(edit rng, "V", 4), random_words(edit rng, "W", 4)]
  why = random_words(edit rng, "Q", 12)
  table = "meter {names[0]}\n1 | - | a | {why}\n"
    + "meter {names[1]}\n1 | - | a | {why}\n1 | -- | a | {why}"

  // The lines fit both meters, one and neither, so each way of listing a name is used.
  var editor = Editor.new(["laa", "laa laa", "ta laa"], table, size: (28 + rng.below(90), 200))
  for keys in ["", "\t", ctrl_v, down, down, "\t"] {
    screen = editor.press(keys)
    for number in 1..=3 {
      for name in names {
        letter = name[..1]
        rows = rows_of(screen, number).filter(row => row.contains(letter))
        first = rows.first() else continue
        expect rows.sum(row => row.count(letter)) == name.count(letter)
        expect rows[1..].all(row => column_of(row, letter) > column_of(first, letter))
      }
    }

    // A broken foot has its breaks in place of the table's explanation.
    (_, some(foot)) = screen.cut_text("\n foot 1  ") else panic("the panel has no foot")
    rest = foot.cut_text("\n This").0.lines()[1..]
    expect rest.all(row => row.starts_with(" ".repeat(" foot 1".size))) and not foot.contains("…\n")
    if screen.contains("\n Fits") { expect foot.count("Q") == why.count("Q") }
  }
}
