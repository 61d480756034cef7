// Draws a document, in which each line may have more rows below it.
import extra/tui { Frame, Run, Style }
import ./document { Document }

pub type Row = List<Run>

pub const muted = Style { dim: true }

// The columns that the line numbers take.
pub fn gutter_width(line_count: Size) -> Size { max("{line_count}".size, 2) + 2 }

// Keeps the cursor's line near the middle. `rows_of` is given a line's index and text, and returns
// what goes below that line. It's only asked about lines near the cursor.
pub fn draw(edit frame: Frame, document: Document, rows_of: fn(Size, Str) -> List<Row>) {
  lines = document.lines()
  current = document.line_index()
  gutter = gutter_width(lines.size)

  var blocks: List<List<Row>> = [rows_of(current, lines[current])]
  spare = frame.rows - 1 - blocks[0].size
  var rows_after = 0
  for index in current + 1..lines.size {
    if rows_after >= spare { break }
    below = rows_of(index, lines[index])
    rows_after += 1 + below.size
    blocks.push(below)
  }

  var first = current, room_before = max(spare / 2, spare - rows_after)
  while first > 0 {
    below = rows_of(first - 1, lines[first - 1])
    room_before -= 1 + below.size
    if room_before < 0 { break }
    blocks.insert(0, below)
    first -= 1
  }

  var top = 0
  for offset, below in blocks {
    index = first + offset
    head = if index == current { document.line_head() } else { none }
    draw_line(edit frame, top, gutter, index + 1, lines[index], head)
    for at, row in below { frame.put_row(gutter, top + 1 + at, row) }
    top += 1 + below.size
  }
}

// `head` is the text before the cursor, if that's on this line, which scrolls sideways to show it.
fn draw_line(edit frame: Frame, row: Int, gutter: Size, number: Size, text: Str, head: Str?) {
  var start: Int = gutter
  if head is some(before) {
    column = tui.display_width(before)
    start = min(gutter, frame.columns - 2 - column)
    frame.cursor = (start + column, row)
  }

  frame.put(start, row, text, Style { bold: head is not none })
  if start + tui.display_width(text) > frame.columns {
    frame.put(frame.columns - 1, row, "…", muted)
  }

  label = "{number}".pad_start(gutter - 1) + if start < gutter { "…" } else { " " }
  frame.put(0, row, label, muted)
}
