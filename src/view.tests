// A Session runs the view with no terminal.
import extra/tui { Frame }
import ./helpers { kamil_line, kamil_or_rajaz_line }

const down = "\x1b[B"

fn render(edit session: ui.Session, edit app: App) -> Frame {
  session.render((edit provider) => with ui.View = edit provider { show(edit app) })
}

fn frame_after(keys: Str, size: (Int, Int) = (80, 24)) -> Frame {
  var app = App.new(""), session = ui.Session.new(size)
  session.send_keys(keys)
  render(edit session, edit app)
}

fn screen_after(keys: Str) -> Text { frame_after(keys).text() }

test "typed lines are shown and numbered" {
  screen = screen_after("qifaa\rnabki")
  expect screen.contains("1 qifaa") and screen.contains("2 nabki")
}

test "the cursor's line is on the screen, wherever it is in a long poem" {
  var app = App.new("laa\n".repeat(40)), session = ui.Session.new((80, 24))
  for number in 1..=40 {
    frame = render(edit session, edit app)
    (_, row) = frame.cursor else panic("there's no cursor")
    expect frame.text().lines()[row].contains(" {number} laa")
    session.send_keys(down)
  }
}

test "a long line scrolls sideways to show the cursor" {
  frame = frame_after("la".repeat(60) + "mi")
  (column, row) = frame.cursor else panic("there's no cursor")
  expect frame.text().lines()[row].char_list()[column - 2..column] == ['m', 'i']
}

test "each key updates the syllables and the marks under them" {
  expect screen_after("qifaa nab").contains("qi faa nab\n    u  -   -")
  expect screen_after("qifaa naba").contains("qi faa na ba\n    u  -   u  -")
}

test "every meter that fits is alongside, and another line narrows the choice" {
  alone = screen_after(kamil_or_rajaz_line)
  expect alone.lines()[1].ends_with(" kamil") and alone.lines()[2].ends_with(" rajaz")

  narrowed = screen_after("{kamil_or_rajaz_line}\r{kamil_line}")
  expect narrowed.lines()[1].ends_with(" kamil") and narrowed.lines()[2].ends_with(" (rajaz)")
  expect narrowed.contains("2 half-lines fit kamil")
}

expect screen_after(each("", kamil_line)).contains("The meter table is partial")
