// What the student sees of a line that has a slip in its spelling.
import system { FakeDisk }
import ../keyboard { end }
import ./driver { Editor, beside, flagged, rows_of, screen_after }

with Fs, Disk, FileInfo, FileControl = FakeDisk.new()

test "a slip in spelling is pointed out, and no meter is offered" {
  screen = screen_after("qifaa nebki")
  expect screen.contains(`Check the spelling at "e".`) and not screen.contains("nearest")
}

test "a misspelled line with a tab in it shows just its own letters" {
  (start, gap) = each(("bi-qalb", 1), ("wa-l-qalb", 7))
  var editor = Editor.new(["{start}\tmin dhikraa"])
  (frame, shown) = (editor.frame_after(end), "  1 {start}{" ".repeat(gap)}min dhikraa")
  expect rows_of(frame.text(), 1)[0] == "{shown.pad_end(69)}spelling?"
  expect flagged(frame) == "lbm" and frame.cursor == (shown.size, 1)
  expect editor.panel(1).contains("Three consonants meet.")
}

test "an accent that's a slip is flagged on its letter" {
  var editor = Editor.new(["qifa\u{304} nabki"])
  expect flagged(editor.frame_after("")) == "a\u{304}"
}

test "the panel gives an unknown character's code, unless that's printable ASCII" {
  (char, code) = each(
    ("\u{2063}", " Its code is U+2063."),
    ("ā", " Its code is U+0101."),
    ("\x7f", " Its code is U+007F."),
    ("\x01", " Its code is U+0001."),
    ("👍", " Its code is U+1F44D."),
    ("e", ""),
    ("~", ""),
  )
  var editor = Editor.new(["qifaa{char} nabki"])
  expect beside(editor.press(""), 1) == ["spelling?"]
  expect editor.panel(1).contains("\".{code} This isn't a letter")
}

fn with_verse_number(number: Str) -> Editor {
  Editor.new([
    "wa-laylin ka-mawji l-baHri 'arkhaa suduulahuu",
    "3alayya bi-'anwaa3i l-humuumi li-yabtalii{number}",
    "mikarrin mifarrin muqbilin mudbirin ma3an",
    "ka-julmuudi Sakhrin HaTTahu s-saylu min 3alii",
  ])
}

test "a verse number is a slip even if it's made of 3s, and never becomes the rhyme" {
  var editor = with_verse_number(each(" (3)", " (33)"))
  expect beside(editor.press(""), 2) == ["spelling?"] and flagged(editor.frame_after("")) == "3"
  expect editor.panel(2).contains(`Check the spelling at "3". This isn't a letter`)
  expect editor.press("").contains("3 half-lines fit tawil")
  expect editor.marks().is_empty() and editor.problems() == 1

  var plain = with_verse_number("")
  expect plain.press("").contains("4 half-lines fit tawil") and plain.problems() is none
}

test "a consonant that has no vowel yet isn't flagged, but is a half-line and a problem" {
  var editor = Editor.new()
  frame = editor.frame_after("sh")
  expect rows_of(frame.text(), 1) == ["  1 sh"] and flagged(frame) == ""
  expect editor.panel(1).contains("There's no vowel yet. This half-line has no partner.")
  expect editor.problems() == 1
}
