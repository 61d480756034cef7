// Lays out the rows that go under a half-line.
import extra/tui { Run, Style }
import ./page { Row }
import ./syllables { Scan }

const mark_style = Style { color: :cyan, bold: true }

// Returns a row of syllables and a row of marks, and more such pairs if they don't fit the width.
pub fn rows(scanned: Scan, width: Size) -> List<Row> {
  weights = scanned.weights()
  var found = List<Row>(), upper = Row(), lower = Row()
  for at, syllable in scanned.syllables {
    if not upper.is_empty() and tui.row_width(upper) + syllable.text.size > width {
      found.push(replace(edit upper, []))
      found.push(replace(edit lower, []))
    }

    upper.push(Run { text: "{syllable.text} " })
    lower.push(Run { text: weights[at].mark.pad_end(syllable.text.size + 1), style: mark_style })
  }

  found + [upper, lower]
}
