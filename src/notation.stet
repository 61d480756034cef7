// Lays out the rows that go under a half-line: its syllables, their signs, bars between feet, and
// a ^ under each break.
import extra/tui { Run, Style }
import ./alignment { Alignment }
import ./page { Row, muted, wrong }
import ./syllables { Scan }

const sign_style = Style { color: :cyan, bold: true }

// One column of the notation.
type Cell { syllable: Text, sign: Text, is_break: Bool = false, ends_foot: Bool = false }

// The rows wrap if they don't fit the width. With no alignment, there are no bars.
pub fn rows(scanned: Scan, aligned: Alignment?, width: Size) -> List<Row> {
  all = cells(scanned, aligned)
  roomy_width = all.sum(cell => cell.syllable.size + if cell.ends_foot { 3 } else { 1 })
  bar = if roomy_width <= width { " │ " } else { "│" }

  var found = List<Row>(), start = 0, used = 0
  for at, cell in all {
    if at > start and used + cell.syllable.size >= width {
      found.append(band(all[start..at], bar))
      (start, used) = (at, 0)
    }

    used += cell.syllable.size + if cell.ends_foot { bar.char_count() } else { 1 }
  }

  if all.is_empty() { found } else { found + band(all[start..], bar) }
}

// The rows for cells that fit side by side.
fn band(part: [Cell], bar: Str) -> List<Row> {
  var upper = Row(), lower = Row(), pointers = ""
  for cell in part {
    gap = Run { text: if cell.ends_foot { bar } else { " " }, style: muted }
    sign = cell.sign.pad_end(cell.syllable.size)
    upper.extend([
      Run { text: cell.syllable, style: if cell.is_break { wrong } else { Style {} } },
      gap,
    ])
    lower.extend([Run { text: sign, style: if cell.is_break { wrong } else { sign_style } }, gap])
    pointer = if cell.is_break { "^" } else { " " }
    pointers.add(pointer.pad_end(cell.syllable.size + gap.text.char_count()))
  }

  if pointers.is_blank() { [upper, lower] } else { [upper, lower, page.row(pointers, wrong)] }
}

fn cells(scanned: Scan, aligned: Alignment?) -> List<Cell> {
  weights = scanned.weights()
  typed = List.filled_by(weights.size, at => {
    Cell { syllable: scanned.syllables[at].text, sign: weights[at].sign }
  })

  division = aligned else return typed

  var found = List<Cell>(), at = 0
  for index, foot in division.feet {
    for step in foot.steps {
      match step {
        :kept => found.push(typed[at])
        :swapped | :extra => found.push(Cell { ..typed[at], is_break: true })
        :missing(weight) =>
          found.push(Cell { syllable: "(?)", sign: "({weight.sign})", is_break: true })
        :stop if scanned.is_dead_end => {}
        :stop => found.push(Cell { syllable: "...", sign: "" })
      }

      if step.takes_syllable() { at += 1 }
    }

    found[found.size - 1].ends_foot = index < division.feet.size - 1
  }

  found
}
