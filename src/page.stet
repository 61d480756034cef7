// Draws a document, in which each line may have more rows below it and beside it.
import unicode
import extra/tui { Frame, Run, Style, StyledRange }
import ./document { Document }

pub type Row = List<Run>

// What's drawn with a line. `beside` goes in a column on the right, and starts level with the line.
// Its rows wrap if they have to. `flagged` is the range of the line's bytes to draw as a mistake.
pub data Block {
  below: List<Row> = [],
  beside: List<Row> = [],
  overhang: Size = 0,  // how far `beside` reaches to the left of its column
  flagged: (Size, Size)? = none,
}

pub const muted = Style { dim: true }
pub const good = Style { color: :green, bold: true }
pub const caution = Style { color: :yellow }
pub const wrong = Style { color: :red, bold: true }

pub fn row(text: Str, style: Style) -> Row { [Run { text, style }] }

// Leaves out the rows below the line, and joins those beside it into one, unless that would touch
// the text. `side` is their column's width, and `gap` is the room between the text and that column.
pub fn Block.folded(self, side: Size, gap: Size) -> Block {
  joined = @beside.flat_map(runs => runs)
  overhang = max(1 + joined.sum(run => tui.display_width(run.text)) - side, 0)
  if overhang > gap { return Block { ..self, below: [] } }
  Block { ..self, below: [], beside: [joined], overhang }
}

// Two names that were cut off could look alike, so nothing beside a line is ever cut off.
fn Block.wrapped(self, side: Size) -> Block {
  Block { ..self, beside: @beside.flat_map(runs => tui.wrap(runs, max(side + @overhang - 1, 1))) }
}

fn Block.height(self) -> Int { max(1 + @below.size, @beside.size) }

// The columns that the line numbers take.
pub fn gutter_width(line_count: Size) -> Size { max("{line_count}".size, 2) + 2 }

// Keeps the cursor's line near the middle. `side` is the width of the column on the right.
// `block_of` is given a line's index and text, and is only asked about lines near the cursor.
pub fn draw(edit frame: Frame, document: Document, side: Size, block_of: fn(Size, Str) -> Block) {
  lines = document.lines()
  current = document.line_index()

  var blocks: List<Block> = [block_of(current, lines[current]).wrapped(side)]
  spare = frame.rows - blocks[0].height()
  var rows_after = 0
  for index in current + 1..lines.size {
    if rows_after >= spare { break }
    block = block_of(index, lines[index]).wrapped(side)
    rows_after += block.height()
    blocks.push(block)
  }

  var first = current, room_before = max(spare / 2, spare - rows_after)
  while first > 0 {
    block = block_of(first - 1, lines[first - 1]).wrapped(side)
    room_before -= block.height()
    if room_before < 0 { break }
    blocks.insert(0, block)
    first -= 1
  }

  gutter = gutter_width(lines.size)
  var left = Frame.new((frame.columns - side, frame.rows)), top = 0
  for offset, block in blocks {
    index = first + offset
    head = if index == current { document.line_head() } else { none }
    draw_line(edit left, top, gutter, index + 1, lines[index], head, block.flagged)
    for at, runs in block.below { left.put_row(gutter, top + 1 + at, runs) }
    top += block.height()
  }

  frame.put_frame(0, 0, left)
  frame.cursor = left.cursor

  // What's beside the lines goes on last, since it may overhang `left`.
  top = 0
  for block in blocks {
    column = left.columns + 1 - block.overhang
    for at, runs in block.beside { frame.put_row(column, top + at, runs) }
    top += block.height()
  }
}

// `head` is the text before the cursor, if that's on this line, which scrolls sideways to show it.
fn draw_line(
  edit frame: Frame,
  top: Int,
  gutter: Size,
  number: Size,
  text: Str,
  head: Str?,
  flagged: (Size, Size)?,
) {
  var start: Int = gutter
  if head is some(before) {
    column = tui.display_width(before)
    start = min(gutter, frame.columns - 2 - column)
    frame.cursor = (start + column, top)
  }

  // The line is written in one go, since a tab's width depends on all that comes before it.
  frame.put(start, top, "", Style {})
  for run in styled(text, Style { bold: head is not none }, flagged) {
    frame.append(run.text, run.style)
  }

  if start + tui.display_width(text) > frame.columns {
    frame.put(frame.columns - 1, top, "…", muted)
  }

  label = "{number}".pad_start(gutter - 1) + if start < gutter { "…" } else { " " }
  frame.put(0, top, label, muted)
}

// A mistake in an accent is shown on the letter that carries it.
fn styled(text: Str, style: Style, flagged: (Size, Size)?) -> Row {
  (from, to) = flagged else return row(text, style)
  tui.styled_runs(text, [
    StyledRange { start: 0, end: text.size, style },
    StyledRange {
      start: unicode.grapheme_start(text, from),
      end: to,
      style: Style { ..wrong, underline: true },
    },
  ])
}
