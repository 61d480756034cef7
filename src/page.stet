// Draws a document, in which each line may have more rows below it and beside it.
import unicode
import extra/tui { Frame, Run, Style, StyledRange }
import ./document { Document }

pub type Row = List<Run>

// Something to say, which may take several rows. After a label, each further row starts to the
// right of where the text does, so that it can't be taken for a new entry. With `may_start_below`,
// the text starts on the row below the label if a word of it has no room after that.
pub data Entry { label: Row = [], text: Row, may_start_below: Bool = false }

// What's drawn with a line. `beside` goes in a column on the right, and starts level with the line.
// `flagged` is the range of the line's bytes to draw as a mistake.
pub data Block {
  below: List<Row> = [],
  beside: List<Entry> = [],
  overhang: Size = 0,  // how far `beside` reaches to the left of its column
  flagged: (Size, Size)? = none,
}

// The blank columns at the left of the column that's beside the lines.
pub const side_margin = 1

// How much further right than an entry's text its further rows start.
const hang = 1

// A text that's below its label starts this far in, as it would after a short label like "▸ (".
const indent_below_label = 3

// The columns that one character may take.
const widest_char = 2

pub const muted = Style { dim: true }
pub const good = Style { color: :green, bold: true }
pub const caution = Style { color: :yellow }
pub const wrong = Style { color: :red, bold: true }

pub fn row(text: Str, style: Style) -> Row { [Run { text, style }] }

pub fn entry(text: Str, style: Style) -> Entry { Entry { text: row(text, style) } }

pub fn Entry.rows(self, width: Size) -> List<Row> {
  if @may_start_below and would_split_word(@text, width - tui.row_width(@label)) {
    tui.wrap(@label, width) + hanging_rows(blank(indent_below_label), @text, width)
  } else {
    hanging_rows(@label, @text, width)
  }
}

// Whether the text has to wrap if it starts with this much room, and then has a word that's too
// wide for its further rows.
fn would_split_word(text: Row, room: Int) -> Bool {
  tui.row_width(text) > room
    and text.any(run => run.text.words().any(word => tui.display_width(word) > room - hang))
}

fn hanging_rows(label: Row, text: Row, width: Size) -> List<Row> {
  // The indent gives way if it would leave no room for a character.
  start = tui.row_width(label)
  indent = start + hang
  if label.is_empty() or width - indent < widest_char { return tui.wrap(label + text, width) }

  // The first row has more room than the others, and `tui.wrap` takes just one width. So it's asked
  // once for the first row, and again for what's left over.
  parts = tui.wrap(text, width - start)
  rest = tui.wrap(parts[1..].flat_map(runs => runs), width - indent)
  [label + parts[0]] + rest.map(runs => blank(indent) + runs)
}

fn blank(columns: Size) -> Row { row(" ".repeat(columns), Style {}) }

// Leaves out the rows below the line, and puts what's beside it on one row, unless that would touch
// the text or wrap. `side` is the column's width, and `gap` is the room between it and the text.
pub fn Block.folded(self, side: Size, gap: Size) -> Block {
  joined = Entry { text: @beside.flat_map(part => part.label + part.text) }
  overhang = max(side_margin + tui.row_width(joined.text) - side, 0)
  one_row = Block { ..self, below: [], beside: [joined], overhang }

  // The overhang makes room for the whole row, but `tui.wrap` allows more for a tab in a name than
  // `tui.row_width` does, so it may still wrap.
  fits_one_row = overhang <= gap and one_row.rows_beside(side).size <= 1
  if fits_one_row { one_row } else { Block { ..self, below: [] } }
}

// Two names that were cut off could look alike, so nothing beside a line is ever cut off. Even a
// column that has no room is wrapped, as if it had room for one letter.
fn Block.rows_beside(self, side: Size) -> List<Row> {
  width = max(side + @overhang - side_margin, 1)
  @beside.flat_map(part => part.rows(width))
}

// The line's own row and those below it, unless what's beside it takes more.
fn Block.height(self, side: Size) -> Int { max(1 + @below.size, @rows_beside(side).size) }

// The columns that the line numbers take.
pub fn gutter_width(line_count: Size) -> Size { max("{line_count}".size, 2) + 2 }

// Keeps the cursor's line near the middle. `side` is the width of the column on the right.
// `block_of` is given a line's index and text, and is only asked about lines near the cursor.
pub fn draw(edit frame: Frame, document: Document, side: Size, block_of: fn(Size, Str) -> Block) {
  lines = document.lines()
  current = document.line_index()

  var blocks: List<Block> = [block_of(current, lines[current])]
  spare = frame.rows - blocks[0].height(side)
  var rows_after = 0
  for index in current + 1..lines.size {
    if rows_after >= spare { break }
    block = block_of(index, lines[index])
    rows_after += block.height(side)
    blocks.push(block)
  }

  var first = current, room_before = max(spare / 2, spare - rows_after)
  while first > 0 {
    block = block_of(first - 1, lines[first - 1])
    room_before -= block.height(side)
    if room_before < 0 { break }
    blocks.insert(0, block)
    first -= 1
  }

  gutter = gutter_width(lines.size)
  var left = Frame.new((frame.columns - side, frame.rows)), top = 0
  for offset, block in blocks {
    index = first + offset
    head = if index == current { document.line_head() } else { none }
    draw_line(edit left, top, gutter, index + 1, lines[index], head, block.flagged)
    for at, runs in block.below { left.put_row(gutter, top + 1 + at, runs) }
    top += block.height(side)
  }

  frame.put_frame(0, 0, left)
  frame.cursor = left.cursor

  // What's beside the lines goes on last, since it may overhang `left`.
  top = 0
  for block in blocks {
    column = left.columns + side_margin - block.overhang
    for at, runs in block.rows_beside(side) { frame.put_row(column, top + at, runs) }
    top += block.height(side)
  }
}

// `head` is the text before the cursor, if that's on this line, which scrolls sideways to show it.
fn draw_line(
  edit frame: Frame,
  top: Int,
  gutter: Size,
  number: Size,
  text: Str,
  head: Str?,
  flagged: (Size, Size)?,
) {
  var start: Int = gutter
  if head is some(before) {
    column = tui.display_width(before)
    start = min(gutter, frame.columns - 2 - column)
    frame.cursor = (start + column, top)
  }

  // The line is written in one go, since a tab's width depends on all that comes before it.
  frame.put(start, top, "", Style {})
  for run in styled(text, Style { bold: head is not none }, flagged) {
    frame.append(run.text, run.style)
  }

  if start + tui.display_width(text) > frame.columns {
    frame.put(frame.columns - 1, top, "…", muted)
  }

  label = "{number}".pad_start(gutter - 1) + if start < gutter { "…" } else { " " }
  frame.put(0, top, label, muted)
}

// A mistake in an accent is shown on the letter that carries it.
fn styled(text: Str, style: Style, flagged: (Size, Size)?) -> Row {
  (from, to) = flagged else return row(text, style)
  tui.styled_runs(text, [
    StyledRange { start: 0, end: text.size, style },
    StyledRange {
      start: unicode.grapheme_start(text, from),
      end: to,
      style: Style { ..wrong, underline: true },
    },
  ])
}
