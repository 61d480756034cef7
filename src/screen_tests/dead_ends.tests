// What the student sees of a line that no letter can follow.
import random { Rng }
import system { FakeDisk }
import ../helpers { can_be_finished, qifaa_verse, without_unseen }
import ../keyboard { backspace }
import ../model
import ../syllables
import ./driver { Editor, beside, rows_of }

with Fs, Disk, FileInfo, FileControl = FakeDisk.new()

const vowel_needed = "A vowel is needed before the line can go on."

test "a line that no letter can follow keeps its feet, but asks for a vowel and isn't sound" {
  var editor = Editor.new(qifaa_verse + [""])
  _ = editor.visit(3)
  sound = rows_of(editor.press("qifaa nabk"), 3)
  expect editor.panel(3).contains("The nearest is tawil, which is sound so far.")
  expect sound[1].contains("qi faa nabk ...") and not editor.panel(3).contains("vowel")

  screen = editor.press(each(" ", "-", ","))
  expect beside(screen, 3) == ["no fit", "▸ near tawil"] and editor.problems() == 1
  expect rows_of(screen, 3)[1..] == sound[1..].map(row => row.replace("...", "   "))
  expect editor.panel(3).contains("The nearest is tawil, which is unfinished. {vowel_needed}")
  for _ in 0..5 {
    other = editor.press("\t")
    expect other.contains(vowel_needed)
    expect not other.contains("...") and not other.contains("sound so far")
  }

  _ = editor.press(backspace)
  for key in "i min 3".chars {
    expect editor.press("{key}").contains("The nearest is tawil, which is sound so far.")
  }
}

test "a line that fits still fits if no letter can follow, but is no sound start of another meter" {
  table = "meter two\n1 | -- | a | b\nmeter four\n1 | ---- | a | b"
  var editor = Editor.new(["laa `ilm.", "laa laa laa laa", "laa laa laa laa"], table)
  expect editor.panel(1).contains("Fits two.") and not editor.panel(1).contains("vowel")
  expect not editor.press("\t").contains("...")
  expect editor.panel(1).contains("Read as four, it is unfinished. {vowel_needed}")
}

const spelling_keys = ["a", "i", "n", "s", "h", "3", " ", "-", ",", "\t", "\u{200f}"]

// Up to three syllables, and then up to four keys that are no slip.
fn random_start(edit rng: Rng) -> Text {
  var text = model.spelled(model.random_weights(edit rng, 3))
  for _ in 0..4 {
    longer = text + spelling_keys[rng.below(spelling_keys.size)]
    if syllables.scan_line(longer).slip is none { text = longer }
  }

  text
}

test "however a line ends, the screen says that it can go on only if it can" (seed: u64) {
  set_time_limit(120s)
  var rng = random.new(seed)
  table = model.random_table(edit rng)
  lines = [random_start(edit rng), model.spelled(model.random_line(edit rng, table))]
  text = without_unseen(lines[0])
  can_go_on = ["a", "b"].any(key => syllables.scan_line(text + key).slip is none)

  var editor = Editor.new(lines, table.map(model.written).join(""))
  for _ in table {
    screen = editor.press("\t")
    meter = table.first_where(meter => {
      beside(screen, 1).any(row => row.starts_with("▸") and row.contains(meter.name))
    }) else panic("no meter is shown")

    if screen.contains("sound so far") { expect can_be_finished(meter, text) }
    if rows_of(screen, 1).any(row => row.contains("...")) { expect can_go_on }
    expect screen.contains(vowel_needed) == (not can_go_on and not screen.contains(" Fits "))
  }
}
