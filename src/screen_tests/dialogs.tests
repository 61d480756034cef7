// The guide and the two questions, and that no key for the text answers one or closes the editor.
import system { FakeDisk }
import extra/tui { Event }
import ../help
import ../helpers { qifaa_verse, tawil_line }
import ../keyboard {
  ctrl_c, ctrl_g, ctrl_q, ctrl_s, ctrl_t, editing_events, escape, every_event, f1,
}
import ./driver { Editor, screen_after }

with Fs, Disk, FileInfo, FileControl = FakeDisk.new()

test "an empty line shows an example, and the guide takes no typing" {
  expect screen_after("").contains(tawil_line)
  expect screen_after(ctrl_g)
    .contains("' is hamza, ` or 3 is `ayn, and H S D T Z have a dot below.")
  expect screen_after("{ctrl_g}xyz{ctrl_g}") == screen_after("")
}

test "the guide explains verses and folding, and all of it can be read at once" {
  var editor = Editor.new()
  screen = editor.press(ctrl_g)
  topics = ["pair off", "verse rows", "meter?", "ending?", "rhyme?", "taSrii`", "Ctrl-X"]
  expect topics.all(topic => screen.contains(topic))
  expect screen.contains("Ctrl-V or F2    fold or unfold the poem")
  expect help.guide().all(runs => screen.contains(runs.map(run => run.text).join("")))
}

test "no key that's meant for the text answers a question, or closes the editor under one" {
  for path in ["poem.txt", "meters.txt"] { Fs.files[path] = copy "theirs".bytes }
  (asking, question) = each(
    (ctrl_s, "Overwrite"),
    (ctrl_q, "Save before quitting?"),
    (ctrl_c, "Save before quitting?"),
  )
  var editor = Editor.new()
  asked = editor.press(each("laa", "{ctrl_t}#") + asking)
  expect asked.contains(question)

  answer = editing_events()
    .first_where(event => { editor.send(event) != asked or editor.session.has_quit() })

  expect answer == none and Fs.files["poem.txt"] == "theirs" and Fs.files["meters.txt"] == "theirs"
}

test "the question about quitting takes no key or paste but its three answers" {
  answers: List<Event> = [:key(:char('s'), :ctrl), :key(:char('d'), :ctrl), :key(:escape, :plain)]
  var editor = Editor.new()
  asked = editor.press("laa{ctrl_q}")

  other = every_event()
    .filter(event => not answers.has(event))
    .first_where(event => { editor.send(event) != asked or editor.session.has_quit() })

  expect other == none and editor.document().text() == "laa" and Fs.files.is_empty()
}

test "the question about quitting names its keys, and so does the bottom row" {
  rows = screen_after("laa{ctrl_q}").lines().map(row => "{row}")
  keys = "ctrl+s save  ctrl+d discard  escape go back"
  expect rows[..23].any(row => row.contains(keys)) and rows[23].trim() == keys
}

test "no key that's meant for the text closes the editor, even with nothing to save" {
  opening = each("", ctrl_t, ctrl_g)
  closer = editing_events().first_where(event => {
    var editor = Editor.new(["laa"])
    editor.session.send_keys(opening)
    _ = editor.send(event)
    editor.session.has_quit()
  })

  expect closer == none
}

test "F1 opens the guide as Ctrl-G does, and Escape closes it" {
  var editor = Editor.new(qifaa_verse[..1]), other = Editor.new(qifaa_verse[..1])
  before = editor.frame_after("")
  guide = editor.press(f1)
  expect guide.contains("Guide") and guide == other.press(ctrl_g)

  after = editor.frame_after(escape)
  expect after.runs() == before.runs() and after.cursor == before.cursor
}
