// Draws a document, in which each line may have more rows below it and beside it.
import unicode
import extra/tui { Frame, Run, Style, StyledRange }
import ./document { Document }

pub type Row = List<Run>

// Something to say, which may take several rows. After a label, each further row starts to the
// right of where the text does, so that it can't be taken for a new entry.
pub data Entry { label: Row = [], text: Row }

// What's drawn with a line. `beside` goes in a column on the right, and starts level with the line.
// `flagged` is the range of the line's bytes to draw as a mistake.
pub data Block {
  below: List<Row> = [],
  beside: List<Entry> = [],
  overhang: Size = 0,  // how far `beside` reaches to the left of its column
  flagged: (Size, Size)? = none,
}

// The blank columns at the left of the column that's beside the lines.
pub const side_margin = 1

pub const muted = Style { dim: true }
pub const good = Style { color: :green, bold: true }
pub const caution = Style { color: :yellow }
pub const wrong = Style { color: :red, bold: true }

pub fn row(text: Str, style: Style) -> Row { [Run { text, style }] }

pub fn entry(text: Str, style: Style) -> Entry { Entry { text: row(text, style) } }

pub fn Entry.rows(self, width: Size) -> List<Row> {
  // The indent gives way if it leaves no room for a wide character.
  indent = tui.row_width(@label) + 1
  if @label.is_empty() or width - indent < 2 { return tui.wrap(@label + @text, width) }

  parts = tui.wrap(@text, width - indent + 1)
  rest = tui.wrap(parts[1..].flat_map(runs => runs), width - indent)
  [@label + parts[0]] + rest.map(runs => row(" ".repeat(indent), Style {}) + runs)
}

// The column beside a line is narrow, so a long label there takes a row of its own sooner than
// split a word.
fn Entry.rows_beside(self, width: Size) -> List<Row> {
  below_label = Entry { label: row("   ", Style {}), text: @text }
  room = width - tui.row_width(@label)
  splits_word = @text.any(run => run.text.words().any(word => tui.display_width(word) >= room))
  is_long = tui.row_width(@label) > tui.row_width(below_label.label)
  if is_long and splits_word and tui.row_width(@text) > room {
    tui.wrap(@label, width) + below_label.rows(width)
  } else {
    @rows(width)
  }
}

// Leaves out the rows below the line, and puts what's beside it on one row, unless that would touch
// the text or wrap. `side` is the column's width, and `gap` is the room between it and the text.
pub fn Block.folded(self, side: Size, gap: Size) -> Block {
  joined = Entry { text: @beside.flat_map(part => part.label + part.text) }
  overhang = max(side_margin + tui.row_width(joined.text) - side, 0)
  one_row = Block { ..self, below: [], beside: [joined], overhang }
  if overhang > gap or one_row.rows_beside(side).size > 1 {
    Block { ..self, below: [] }
  } else {
    one_row
  }
}

// Two names that were cut off could look alike, so nothing beside a line is ever cut off.
fn Block.rows_beside(self, side: Size) -> List<Row> {
  @beside.flat_map(part => part.rows_beside(max(side + @overhang - side_margin, 1)))
}

fn Block.height(self, side: Size) -> Int { max(1 + @below.size, @rows_beside(side).size) }

// The columns that the line numbers take.
pub fn gutter_width(line_count: Size) -> Size { max("{line_count}".size, 2) + 2 }

// Keeps the cursor's line near the middle. `side` is the width of the column on the right.
// `block_of` is given a line's index and text, and is only asked about lines near the cursor.
pub fn draw(edit frame: Frame, document: Document, side: Size, block_of: fn(Size, Str) -> Block) {
  lines = document.lines()
  current = document.line_index()

  var blocks: List<Block> = [block_of(current, lines[current])]
  spare = frame.rows - blocks[0].height(side)
  var rows_after = 0
  for index in current + 1..lines.size {
    if rows_after >= spare { break }
    block = block_of(index, lines[index])
    rows_after += block.height(side)
    blocks.push(block)
  }

  var first = current, room_before = max(spare / 2, spare - rows_after)
  while first > 0 {
    block = block_of(first - 1, lines[first - 1])
    room_before -= block.height(side)
    if room_before < 0 { break }
    blocks.insert(0, block)
    first -= 1
  }

  gutter = gutter_width(lines.size)
  var left = Frame.new((frame.columns - side, frame.rows)), top = 0
  for offset, block in blocks {
    index = first + offset
    head = if index == current { document.line_head() } else { none }
    draw_line(edit left, top, gutter, index + 1, lines[index], head, block.flagged)
    for at, runs in block.below { left.put_row(gutter, top + 1 + at, runs) }
    top += block.height(side)
  }

  frame.put_frame(0, 0, left)
  frame.cursor = left.cursor

  // What's beside the lines goes on last, since it may overhang `left`.
  top = 0
  for block in blocks {
    column = left.columns + side_margin - block.overhang
    for at, runs in block.rows_beside(side) { frame.put_row(column, top + at, runs) }
    top += block.height(side)
  }
}

// `head` is the text before the cursor, if that's on this line, which scrolls sideways to show it.
fn draw_line(
  edit frame: Frame,
  top: Int,
  gutter: Size,
  number: Size,
  text: Str,
  head: Str?,
  flagged: (Size, Size)?,
) {
  var start: Int = gutter
  if head is some(before) {
    column = tui.display_width(before)
    start = min(gutter, frame.columns - 2 - column)
    frame.cursor = (start + column, top)
  }

  // The line is written in one go, since a tab's width depends on all that comes before it.
  frame.put(start, top, "", Style {})
  for run in styled(text, Style { bold: head is not none }, flagged) {
    frame.append(run.text, run.style)
  }

  if start + tui.display_width(text) > frame.columns {
    frame.put(frame.columns - 1, top, "…", muted)
  }

  label = "{number}".pad_start(gutter - 1) + if start < gutter { "…" } else { " " }
  frame.put(0, top, label, muted)
}

// A mistake in an accent is shown on the letter that carries it.
fn styled(text: Str, style: Style, flagged: (Size, Size)?) -> Row {
  (from, to) = flagged else return row(text, style)
  tui.styled_runs(text, [
    StyledRange { start: 0, end: text.size, style },
    StyledRange {
      start: unicode.grapheme_start(text, from),
      end: to,
      style: Style { ..wrong, underline: true },
    },
  ])
}
