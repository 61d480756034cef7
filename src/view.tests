// A Session runs the view with no terminal.
import extra/tui { Frame }
import ./helpers { kamil_line, kamil_or_rajaz_line, rajaz_line, tawil_line }

const up = "\x1b[A"
const down = "\x1b[B"
const shift_tab = "\x1b[Z"

fn render(edit session: ui.Session, edit app: App) -> Frame {
  session.render((edit provider) => with ui.View = edit provider { show(edit app) })
}

fn frame_after(keys: Str, size: (Int, Int) = (80, 24)) -> Frame {
  var app = App.new(""), session = ui.Session.new(size)
  session.send_keys(keys)
  render(edit session, edit app)
}

fn screen_after(keys: Str) -> Text { frame_after(keys).text() }

test "typed lines are shown and numbered" {
  screen = screen_after("qifaa\rnabki")
  expect screen.contains("1 qifaa") and screen.contains("2 nabki")
}

test "the cursor's line is on the screen, wherever it is in a long poem" {
  var app = App.new("laa\n".repeat(40)), session = ui.Session.new((80, 24))
  for number in 1..=40 {
    frame = render(edit session, edit app)
    (_, row) = frame.cursor else panic("there's no cursor")
    expect frame.text().lines()[row].contains(" {number} laa")
    session.send_keys(down)
  }
}

test "a long line scrolls sideways to show the cursor" {
  frame = frame_after("la".repeat(60) + "mi")
  (column, row) = frame.cursor else panic("there's no cursor")
  expect frame.text().lines()[row].char_list()[column - 2..column] == ['m', 'i']
}

test "each key updates the syllables and the marks under them" {
  expect screen_after("qifaa nab").contains("qi faa nab\n    u  -   -")
  expect screen_after("qifaa naba").contains("qi faa na ba\n    u  -   u  -")
}

test "every meter that fits is alongside, and another line narrows the choice" {
  alone = screen_after(kamil_or_rajaz_line)
  expect alone.lines()[1].ends_with(" kamil") and alone.lines()[2].ends_with(" rajaz")

  narrowed = screen_after("{kamil_or_rajaz_line}\r{kamil_line}")
  expect narrowed.lines()[1].ends_with(" kamil") and narrowed.lines()[2].ends_with(" (rajaz)")
  expect narrowed.contains("2 half-lines fit kamil")
}

expect screen_after(each("", kamil_line)).contains("The meter table is partial")

test "feet are divided by bars, and each one's form is explained" {
  screen = screen_after(kamil_line)
  expect screen.contains("hal ghaa da rash │ shu `a raa 'u min │ mu ta rad da mi")
  expect screen.contains("-   -    u  -    │ u   u  -   u  -   │ u  u  -   u  -")
  expect screen.contains("foot 1  --u-   mutfaa`ilun   iDmaar: two shorts merge into one long")
  expect screen.contains("foot 2  uu-u-  mutafaa`ilun  the basic form")
}

test "Tab and Shift-Tab cycle through the meters that fit" {
  first = screen_after(kamil_or_rajaz_line + each("", "\t\t", "\t{shift_tab}"))
  expect first.contains("▸ kamil") and first.contains("Fits kamil. It also fits rajaz.")

  second = screen_after(kamil_or_rajaz_line + each("\t", shift_tab))
  expect second.contains("▸ rajaz") and second.contains("mustaf`ilun  the basic form")
}

test "the meter that the poem favors comes first, and the other says why it doesn't" {
  lines = "{rajaz_line}\r{kamil_or_rajaz_line}"
  expect screen_after(lines).contains("Fits rajaz. It also fits kamil.\n")
  expect screen_after(lines + "\t").contains("It also fits rajaz. More of the poem fits rajaz.")
  expect screen_after(lines + "\t" + up + down).contains("Fits rajaz.")
}

test "a line in another meter than its poem's is pointed out" {
  screen = screen_after("{tawil_line}\r{tawil_line}\r{kamil_line}")
  expect screen.contains("Fits kamil. More of the poem fits tawil.")
}
