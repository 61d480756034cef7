// What's drawn with a line of the poem: its notation below, and its meters and marks beside it.
import extra/tui { Style }
import ./app { App }
import ./notation
import ./page { Block, Entry, caution, good, muted }
import ./poem { Poem }
import ./reading { Reading }
import ./syllables
import ./verses { Mark }

// The column of meters is at least this wide, if the screen has room.
const least_side_width = 14

// These go before the name of a meter that's shown although the line doesn't fit it. No label is
// wider than the first.
const near_label = "▸ near "
const not_label = "▸ not "

// The column of meters grows to hold any name after any label, up to a quarter of the screen.
pub fn side_width(poem: Poem, columns: Size) -> Size {
  longest = poem.meters.map(meter => tui.display_width(meter.name)).max() else 0
  wanted = page.side_margin + tui.display_width(near_label) + longest
  min(max(least_side_width, wanted), columns / 4)
}

// `width` is the room for the line's text, and `side` is the width of the column of meters.
pub fn shown_block(app: App, line: Size, text: Str, width: Size, side: Size) -> Block {
  // Just the lines that fit are folded, apart from the cursor's, and only while the poem is.
  spec in_full = full_block(app, line, text, width)
  claim if app.is_folded
      and app.poem.fits(line).size > 0
      and line != app.poem_file.document.line_index() {
    result.below.is_empty()
  } else {
    result == in_full
  }

  // Folding never hides a meter or a mark.
  claim result.beside == in_full.beside
    or result.beside == [Entry { text: in_full.beside.flat_map(entry => entry.label + entry.text) }]

  block = full_block(app, line, text, width)
  if not app.is_line_folded(line) { return block }
  block.folded(side, gap: max(width - tui.display_width(text), 0))
}

// What's drawn below and beside one line of the poem, in full.
fn full_block(app: App, line: Size, text: Str, width: Size) -> Block {
  // A line that scans always has its meters and then its marks, whichever reading Tab has come to.
  spec scan = syllables.scan_line(text)
  claim if app.poem.texts.get(line) == text
      and scan.slip is none
      and not scan.syllables.is_empty()
      and not app.poem.meters.is_empty() {
    app.shown_reading(line, scan) is some(shown)
      and result.beside == meter_list(app.poem, line, shown) + mark_list(app.verses.marks[line])
  }

  scanned = syllables.scan_line(text)
  shown = app.shown_reading(line, scanned)
  var block = Block { below: notation.rows(scanned, shown?.alignment, width) }
  if shown is some(current) {
    block.beside = meter_list(app.poem, line, current) + mark_list(app.verses.marks[line])
  }

  if scanned.slip is some(slip) {
    block.beside = [page.entry("  spelling?", page.wrong)]
    block.flagged = slip.range_in(text)
  }

  block
}

fn mark_list(marks: [Mark]) -> List<Entry> {
  marks.map(mark => page.entry("  {mark.name}?", caution))
}

// Lists every meter that a line fits, and points at the one whose feet are drawn. Those that the
// other lines speak against are in parentheses.
fn meter_list(poem: Poem, line: Size, shown: Reading) -> List<Entry> {
  // There's an entry for each of them, and no other unless the reading that's shown doesn't fit.
  spec ranked = poem.ranked_fits(line)
  claim if shown.standing is :fit and not ranked.is_empty() { result.size == ranked.size }
  claim every at, meter in ranked {
    at < result.size
      and is_entry(
        result[at],
        poem.meters[meter].name,
        is_shown: meter == shown.meter,
        is_favored: poem.narrow(poem.fits(line)).has(meter),
      )
  }

  favored = poem.narrow(poem.fits(line))
  var entries = poem.ranked_fits(line).map(meter => {
    pointer = if meter == shown.meter { "▸ " } else { "  " }
    name = poem.meters[meter].name
    if favored.has(meter) {
      named(pointer, name, good)
    } else {
      named("{pointer}(", "{name})", muted)
    }
  })

  if entries.is_empty() { entries.push(page.entry("  no fit", caution)) }
  if shown.standing is not :fit {
    label = if shown.standing is :nearest { near_label } else { not_label }

    // These labels take much of a narrow column, which mustn't split a word of the name.
    entries.push(Entry {
      ..named(label, poem.names([shown.meter]), caution),
      may_start_below: true,
    })
  }

  entries
}

fn named(label: Str, name: Str, style: Style) -> Entry {
  Entry { label: page.row(label, style), text: page.row(name, style) }
}

spec fn is_entry(entry: Entry, name: Str, is_shown: Bool, is_favored: Bool) -> Bool {
  pointer = if is_shown { "▸ " } else { "  " }
  entry.label.size == 1
    and entry.text.size == 1
    and entry.label[0].text + entry.text[0].text
      == pointer + if is_favored { name } else { "(" + name + ")" }
}
