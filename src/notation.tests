import ./helpers { starter_meters, tawil_line }

fn text_of(row: Row) -> Text { row.map(run => run.text).join("") }

// Each syllable that's drawn, with what's right under its first letter. It adds "^" for a break.
fn drawn_syllables(drawn: [Row], width: Size) -> List<Text> {
  lines = drawn.map(row => text_of(row).replace("│", " "))
  var found = List<Text>()
  for at, line in lines {
    expect line.trim_end().size <= width
    if not line.contains("a") and not line.contains("i") { continue }  // It's a row of signs.
    for column in 0..line.size {
      if line[column] == ' ' or (column > 0 and line[column - 1] != ' ') { continue }
      pointer = if lines.get(at + 2)?.get(column) == '^' { "^" } else { "" }
      found.push("{line[column..].cut(' ').0}{Char(lines[at + 1][column])}{pointer}")
    }
  }

  found
}

test "at any width, every syllable is drawn once, over its own sign" {
  scanned = syllables.scan_line(tawil_line.replace("nabki", "nabkii"))
  aligned = alignment.nearest(starter_meters()[0], scanned)
  width = each(4..70)
  expect drawn_syllables(rows(scanned, aligned, width), width).join(" ")
    == "qiu faa- nab- kii-^ min- dhik- raa- Hau bii- bin- wau man- ziu li-"
}
