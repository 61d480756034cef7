// Lays out the rows that go under a half-line: its syllables, their marks, and bars between feet.
import extra/tui { Run, Style }
import ./alignment { Alignment }
import ./page { Row, muted }
import ./syllables { Scan }

const mark_style = Style { color: :cyan, bold: true }

// One column of the notation.
type Cell { syllable: Text, mark: Text, ends_foot: Bool = false }

// The rows wrap if they don't fit the width. With no alignment, there are no bars.
pub fn rows(scanned: Scan, aligned: Alignment?, width: Size) -> List<Row> {
  all = cells(scanned, aligned)
  roomy_width = all.sum(cell => cell.syllable.size + if cell.ends_foot { 3 } else { 1 })
  bar = if roomy_width <= width { " │ " } else { "│" }

  var found = List<Row>(), upper = Row(), lower = Row()
  for cell in all {
    if not upper.is_empty() and tui.row_width(upper) + cell.syllable.size >= width {
      found.push(replace(edit upper, []))
      found.push(replace(edit lower, []))
    }

    gap = Run { text: if cell.ends_foot { bar } else { " " }, style: muted }
    upper.extend([Run { text: cell.syllable }, gap])
    lower.extend([Run { text: cell.mark.pad_end(cell.syllable.size), style: mark_style }, gap])
  }

  if upper.is_empty() { found } else { found + [upper, lower] }
}

fn cells(scanned: Scan, aligned: Alignment?) -> List<Cell> {
  weights = scanned.weights()
  var found = List.filled_by(weights.size, at => {
    Cell { syllable: scanned.syllables[at].text, mark: weights[at].mark }
  })

  if aligned is some(division) {
    var end = 0
    for foot in division.feet[..division.feet.size - 1] {
      end += foot.steps.size
      found[end - 1].ends_foot = true
    }
  }

  found
}
