// A Session runs the view with no terminal.
import system { FakeDisk }
import extra/tui { Event, Key, Mods }
import ./document { Document }
import ./helpers { kamil_line, kamil_or_rajaz_line, rajaz_line, tawil_line }
import ./keyboard {
  backspace, ctrl_c, ctrl_g, ctrl_q, ctrl_s, ctrl_t, ctrl_v, ctrl_z, down, left, shift_tab, up,
}
import ./meter_table
import ./screen_tests/driver { Editor, screen_after }

with Fs, Disk, FileInfo, FileControl = FakeDisk.new()

test "typed lines are shown and numbered" {
  screen = screen_after("qifaa\rnabki")
  expect screen.contains("1 qifaa") and screen.contains("2 nabki")
}

test "the cursor's line is on the screen, wherever it is in a long poem" {
  var editor = Editor.new(List.filled(40, "laa") + [""])
  for number in 1..=40 {
    frame = editor.frame_after(if number == 1 { "" } else { down })
    (_, row) = frame.cursor else panic("there's no cursor")
    expect frame.text().lines()[row].contains(" {number} laa")
  }
}

test "a long line scrolls sideways to show the cursor" {
  var editor = Editor.new()
  frame = editor.frame_after("la".repeat(60) + "mi")
  (column, row) = frame.cursor else panic("there's no cursor")
  expect frame.text().lines()[row].char_list()[column - 2..column] == ['m', 'i']
}

test "each key updates the syllables and the marks under them" {
  before = screen_after("qifaa nab")
  expect before.lines()[2].starts_with("    qi faa nab ...") and before.lines()[3] == "    u  -   -"

  after = screen_after("qifaa naba")
  expect after.lines()[2].starts_with("    qi faa na │ ba ...")
  expect after.lines()[3] == "    u  -   u  │ -"
}

test "every meter that fits is alongside, and another line narrows the choice" {
  alone = screen_after(kamil_or_rajaz_line)
  expect alone.lines()[1].ends_with(" kamil") and alone.lines()[2].ends_with(" rajaz")

  narrowed = screen_after("{kamil_or_rajaz_line}\r{kamil_line}")
  expect narrowed.lines()[1].ends_with(" kamil") and narrowed.lines()[2].ends_with(" (rajaz)")
  expect narrowed.contains("2 half-lines fit kamil")
}

test "the screen says that the table is partial, whatever else it has to show" {
  broken = "{tawil_line} {tawil_line}\r".repeat(8) + up
  keys = each(
    "",
    kamil_line,
    broken,
    "nebki",
    "laa{ctrl_s}",
    ctrl_t,
    "{ctrl_t}oops\r",
    "{ctrl_t}oops\r{ctrl_t}",
  )
  size = each((80, 24), (40, 12), (30, 8), (200, 6))
  expect screen_after(keys, size).contains("The meter table is partial")
}

expect screen_after(each(ctrl_g, "laa{ctrl_q}")).contains("The meter table is partial")

test "feet are divided by bars, and each one's form is explained" {
  screen = screen_after(kamil_line)
  expect screen.contains("hal ghaa da rash │ shu `a raa 'u min │ mu ta rad da mi")
  expect screen.contains("-   -    u  -    │ u   u  -   u  -   │ u  u  -   u  -")
  expect screen.contains("foot 1  --u-   mutfaa`ilun   iDmaar: two shorts merge into one long")
  expect screen.contains("foot 2  uu-u-  mutafaa`ilun  the basic form")
}

test "Tab and Shift-Tab cycle through the meters that fit" {
  first = screen_after(kamil_or_rajaz_line + each("", "\t\t", "\t{shift_tab}"))
  expect first.contains("▸ kamil") and first.contains("Fits kamil. It also fits rajaz.")

  second = screen_after(kamil_or_rajaz_line + each("\t", shift_tab))
  expect second.contains("▸ rajaz") and second.contains("mustaf`ilun  the basic form")
}

test "Tab leaves the other lines as they were" {
  lines = "{kamil_or_rajaz_line}\r{kamil_or_rajaz_line}"
  (before, after) = (screen_after(lines), screen_after(lines + each("\t", shift_tab)))
  expect after.lines()[1..4] == before.lines()[1..4] and after.lines()[1].ends_with("▸ kamil")
  expect after.lines()[5].ends_with("▸ rajaz")
}

test "an edit goes back to the first meter, but a move within the line or a save doesn't" {
  cycled = kamil_or_rajaz_line + " \t"
  expect screen_after(cycled + each(" ", backspace, " \t{ctrl_z}")).contains("▸ kamil")
  expect screen_after(cycled + each(left, ctrl_s, ctrl_g + ctrl_g)).contains("▸ rajaz")
}

test "when many meters fit, all are listed, and Tab comes to each in turn" {
  names = ["one", "two", "three", "four", "five", "six", "seven"]
  table = names.map(name => "meter {name}\r1 | - | fa` | one long\r").join("")
  tabs = each(0..8)
  rows =
    screen_after(ctrl_t + table + ctrl_t + "laa" + "\t".repeat(tabs)).lines().map(row => "{row}")
  for at, name in names {
    expect rows[1 + at].ends_with(if at == tabs % 7 { "▸ {name}" } else { "  {name}" })
  }

  others = names.filter(name => name != names[tabs % 7]).join(" or ")
  expect rows.has(" Fits {names[tabs % 7]}. It also fits {others}.")
}

test "the meter that the poem favors comes first, and the other says why it doesn't" {
  lines = "{rajaz_line}\r{kamil_or_rajaz_line}"
  expect screen_after(lines).contains("Fits rajaz. It also fits kamil.\n")
  expect screen_after(lines + "\t").contains("It also fits rajaz. More of the poem fits rajaz.")
  expect screen_after(lines + "\t" + up + down).contains("Fits rajaz.")
}

test "when meters tie, the title bar says that its count is for each of them" {
  screen = screen_after("{tawil_line}\r{kamil_line}\r".repeat(2))
  expect screen.lines()[0].ends_with(" tawil and kamil each fit 2 half-lines")
}

fn title_after_edit(name: Str, lines: [Text], columns: Int) -> Text {
  var editor = Editor.new(lines, size: (columns, 24), path: "./{name}")
  editor.press("\r").lines()[0]
}

test "the poem's meters don't crowd its name or its unsaved mark out of the title bar" {
  title =
    title_after_edit("exercises-for-the-third-week.txt", [tawil_line, kamil_line, rajaz_line], 80)
  expect title.starts_with(" exercises-for-the-third-week.txt (unsaved)")
}

test "unsaved work is marked whatever the name, the meters and the width" {
  name = "n".repeat(each(1, 30, 70, 200))
  lines: List<Text> = [tawil_line, kamil_line, rajaz_line]
  title = title_after_edit(name, lines[..each(0..=3)], each(16, 40, 80, 120))
  expect title.starts_with(" n") and title.contains("(unsaved)")
}

test "a line in another meter than its poem's is pointed out" {
  screen = screen_after("{tawil_line}\r{tawil_line}\r{kamil_line}")
  expect screen.contains("Fits kamil. More of the poem fits tawil.")
}

test "a meter that's added to the table is matched at once" {
  line = "`afawnaa `an banii dhuhlin"
  expect screen_after(line).contains("No meter fits")
  added = "meter hazaj\r1 2 | u--- | mafaa`iilun | the basic form\r"
  expect screen_after(line + ctrl_t + added + ctrl_t).contains("Fits hazaj.")
}

test "a meter can be added at the top of a table that begins with a byte-order mark" {
  var editor = Editor.new(["laa"], "\u{feff}" + meter_table.starter_text())
  screen = editor.press("{ctrl_t}meter tiny\r1 | - | fa` | one long\r{ctrl_t}")
  expect screen.contains("Fits tiny.")
}

test "a mistake in the table is pointed out, and nothing is matched until it's mended" {
  keys = "{tawil_line}{ctrl_t}oops\r"
  expect screen_after(keys).contains(`Line 1: Begin with "meter NAME"`)

  poem_screen = screen_after(keys + ctrl_t)
  expect poem_screen.contains("Line 1 of the meter table") and not poem_screen.contains("tawil")

  // Going back to the table puts the cursor on the mistake.
  expect screen_after(keys + ctrl_t + ctrl_t + "#" + ctrl_t).contains("Fits tawil.")
}

// The dialogs are left out, since they take keys that would otherwise be text.
const editing_keys = [
  "laa ",
  "qi",
  "e",
  " ",
  "\r",
  backspace,
  up,
  down,
  left,
  ctrl_z,
  "é",
  tawil_line,
  kamil_or_rajaz_line,
]

const viewing_keys = ["\t", shift_tab, ctrl_t + ctrl_t, ctrl_s, ctrl_v]

test "only editing changes the text, on a screen of any size" (
  choices: List<u8>,
  columns: u8,
  height: u8,
) {
  set_time_limit(480s)
  var editor = Editor.new(size: (Int(columns), Int(height) % 50))
  var plain = Document.new("")
  for choice in choices[..min(choices.size, 40)] {
    index = Int(choice) % (editing_keys.size + viewing_keys.size)
    keys = editing_keys.get(index) else viewing_keys[index - editing_keys.size]
    _ = editor.press(keys)

    var parser = tui.InputParser.new(1000)
    if index < editing_keys.size { parser.push(keys) }
    while parser.next() is some(event) { _ = plain.handle(event) }
    expect editor.document().text() == plain.text()
  }
}

// Every key of a plain keyboard, with any modifiers, and pastes that look like answers.
fn every_event() -> List<Event> {
  var keys: List<Key> = [:enter, :backspace, :delete, :insert, :left, :right, :up, :down]
  keys.extend([Key.home, Key.end, Key.page_up, Key.page_down, Key.tab, Key.escape])
  for number in 1..=12 { keys.push(:function(number)) }
  for code in u8(32)..127 { keys.push(:char(Char(code))) }

  pastes = ["y", "n", "\x13", "\x04", "\x0f", "\x1b"].map(text => Event.paste(text))
  keys.flat_map(key => Mods.all.map(mods => Event.key(key, mods))) + pastes[..]
}

// Those that type, edit or move.
fn editing_events() -> List<Event> {
  every_event().filter(event => {
    var plain = Document.new("laa")
    plain.handle(event)
  })
}

test "no key that's meant for the text answers a question, or closes the editor under one" {
  for path in ["poem.txt", "meters.txt"] { Fs.files[path] = copy "theirs".bytes }
  (asking, question) = each(
    (ctrl_s, "Overwrite"),
    (ctrl_q, "Save before quitting?"),
    (ctrl_c, "Save before quitting?"),
  )
  var editor = Editor.new()
  asked = editor.press(each("laa", "{ctrl_t}#") + asking)
  expect asked.contains(question)

  answer = editing_events()
    .first_where(event => { editor.send(event) != asked or editor.session.has_quit() })

  expect answer == none and Fs.files["poem.txt"] == "theirs" and Fs.files["meters.txt"] == "theirs"
}

test "the question about quitting takes no key or paste but its three answers" {
  answers: List<Event> = [:key(:char('s'), :ctrl), :key(:char('d'), :ctrl), :key(:escape, :plain)]
  var editor = Editor.new()
  asked = editor.press("laa{ctrl_q}")

  other = every_event()
    .filter(event => not answers.has(event))
    .first_where(event => { editor.send(event) != asked or editor.session.has_quit() })

  expect other == none and editor.document().text() == "laa" and Fs.files.is_empty()
}

test "the question about quitting names its keys, and so does the bottom row" {
  rows = screen_after("laa{ctrl_q}").lines().map(row => "{row}")
  keys = "ctrl+s save  ctrl+d discard  escape go back"
  expect rows[..23].any(row => row.contains(keys)) and rows[23].trim() == keys
}

test "no key that's meant for the text closes the editor, even with nothing to save" {
  opening = each("", ctrl_t, ctrl_g)
  closer = editing_events().first_where(event => {
    var editor = Editor.new(["laa"])
    editor.session.send_keys(opening)
    _ = editor.send(event)
    editor.session.has_quit()
  })

  expect closer == none
}

test "the notice of rescued copies goes at any edit or move, which does what it always does" {
  opening = each("", ctrl_t)
  swallowed = editing_events().first_where(event => {
    frames = [0, 2].map(copies => {
      var editor = Editor.new(["laa", "lii"], copies: copies)
      editor.session.send_keys(opening)
      editor.session.send_event(event)
      frame = editor.frame_after("")
      (frame.text(), frame.cursor)
    })

    frames[0] != frames[1]
  })

  expect swallowed == none
}

test "other keys work under the notice of rescued copies, and leave it there" {
  (keys, expected) = each(
    ("\t", "▸ rajaz"),
    (ctrl_s, "Saved."),
    (ctrl_t, "The table has no mistakes."),
    ("{ctrl_g}x{ctrl_g}", "▸ kamil"),
  )
  var editor = Editor.new([kamil_or_rajaz_line], copies: 2)
  screen = editor.press(keys)
  expect screen.contains(expected) and screen.contains("There are 2 rescued copies")
}

test "an empty line shows an example, and the guide takes no typing" {
  expect screen_after("").contains(tawil_line)
  expect screen_after(ctrl_g)
    .contains("' is hamza, ` or 3 is `ayn, and H S D T Z have a dot below.")
  expect screen_after("{ctrl_g}xyz{ctrl_g}") == screen_after("")
}
