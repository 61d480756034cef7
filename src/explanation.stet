// Puts into words how the cursor's half-line scans.
import extra/tui { Run, Style }
import ./page { Row, muted }
import ./poem { Poem }
import ./reading { Reading }
import ./syllables

const good = Style { color: :green, bold: true }
const caution = Style { color: :yellow }

// A line about the meter, and then one for each foot.
pub fn of_reading(analysis: Poem, line: Size, shown: Reading) -> List<Row> {
  feet = shown.alignment.feet
  pattern_width = feet.map(foot => foot.form.pattern.size).max() else panic("a meter has feet")
  name_width = feet.map(foot => foot.form.name.char_count()).max() else panic("a meter has feet")

  var rows: List<Row> = [verdict(analysis, line, shown)]
  for index, foot in feet {
    rows.push([
      Run { text: "foot {index + 1}  ", style: muted },
      Run {
        text: syllables.marks(foot.form.pattern).pad_end(pattern_width + 2),
        style: Style { color: :cyan },
      },
      Run { text: foot.form.name.pad_end(name_width + 2), style: Style { italic: true } },
      Run { text: foot.form.explanation },
    ])
  }

  rows
}

fn verdict(analysis: Poem, line: Size, shown: Reading) -> Row {
  var runs = page.row("Fits {analysis.names([shown.meter])}.", good)
  others = analysis.ranked_fits(line).filter(meter => meter != shown.meter)
  if not others.is_empty() {
    runs.push(Run { text: " It also fits {analysis.names(others)}." })
  }

  favored = analysis.narrow(analysis.fits[line])
  rivals = if favored.has(shown.meter) { analysis.leading() } else { favored }
  if not rivals.has(shown.meter) {
    runs.push(Run { text: " More of the poem fits {analysis.names(rivals)}.", style: caution })
  }

  runs
}
