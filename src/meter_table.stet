// Reads the table of meters, whose format is described at the top of meters.txt.
import ./meters { Form, Meter, VerseRow }
import ./syllables { Weight }

const starter_bytes: [u8] = embed "meters.txt"

pub fn starter_text() -> Text { starter_bytes.utf8() else panic("meters.txt is UTF-8") }

pub table MistakeKind | advice: Str {
  bad_heading         | "Write \"meter\" and then its name."
  repeated_meter      | "There's already a meter with this name."
  no_heading          | "Begin with \"meter NAME\", before any of its rows."
  bad_row             | "A row is: feet | pattern | mnemonic | explanation."
  bad_feet            | "List the feet by number, from 1, with spaces between them."
  bad_pattern         | "A pattern is made of u for short and - for long."
  missing_foot        | "This meter needs a form for each foot, from 1 to its last."
  short_ending        | "A last foot has to end in -, since a final syllable counts as long."
  bad_verse_row       | "A verse row has patterns on two sides, as in: verse uu- | uu-, --"
  unknown_ending      | "A verse row may list only patterns of this meter's last foot."
}

pub data Mistake { line_index: Size, kind: MistakeKind }

type Row { line_index: Size, feet: List<Int>, form: Form }

type Section {
  line_index: Size,
  name: Text,
  rows: List<Row> = [],
  verse_rows: List<(Size, VerseRow)> = [],  // each with the index of its line
}

pub fn parse(text: Str) -> List<Meter> fails Mistake {
  var sections = List<Section>()
  for line_index, untrimmed in text.lines() {
    line = untrimmed.trim()
    if line.is_empty() or line.starts_with("#") { continue }

    if line.words().first() == "meter" {
      name = line.trim_prefix("meter").trim()
      if name.is_empty() { fail Mistake { line_index, kind: :bad_heading } }
      if sections.any(section => section.name == name) {
        fail Mistake { line_index, kind: :repeated_meter }
      }

      sections.push(Section { line_index, name })
    } else {
      if sections.is_empty() { fail Mistake { line_index, kind: :no_heading } }
      edit section = sections[sections.size - 1]
      if line.words().first() == "verse" {
        section.verse_rows.push((line_index, parse_verse_row(line_index, line)))
      } else {
        section.rows.push(parse_row(line_index, line))
      }
    }
  }

  sections.map(assemble)
}

fn parse_row(line_index: Size, line: Str) -> Row {
  cells = line.split('|').map(cell => cell.trim())
  [numbers, signs, name, explanation] = cells else fail Mistake { line_index, kind: :bad_row }
  if name.is_empty() or explanation.is_empty() { fail Mistake { line_index, kind: :bad_row } }

  feet =
    numbers.words().map(word => word.to_int() else fail Mistake { line_index, kind: :bad_feet })
  if feet.is_empty() or feet.any(foot => foot < 1) { fail Mistake { line_index, kind: :bad_feet } }

  Row {
    line_index,
    feet,
    form: Form { pattern: parse_pattern(line_index, signs), name, explanation },
  }
}

fn parse_verse_row(line_index: Size, line: Str) -> VerseRow {
  sides = line.trim_prefix("verse").split('|').map(side => {
    if side.is_blank() { fail Mistake { line_index, kind: :bad_verse_row } }
    side.split(',').map(signs => parse_pattern(line_index, signs.trim()))
  })

  [first, second] = sides else fail Mistake { line_index, kind: :bad_verse_row }
  VerseRow { first, second }
}

fn parse_pattern(line_index: Size, signs: Str) -> List<Weight> {
  pattern = signs.chars.filter(sign => sign != ' ').map(sign => {
    Weight.all.first_where(weight => weight.sign == "{sign}")
      else fail Mistake { line_index, kind: :bad_pattern }
  })

  if pattern.is_empty() { fail Mistake { line_index, kind: :bad_pattern } }
  pattern
}

fn assemble(section: Section) -> Meter {
  // A foot permits a form just when one of the meter's rows lists that foot.
  claim if succeeds {
    every index, forms in result.feet {
      every form: Form {
        forms.has(form) == any row in section.rows { row.form == form and row.feet.has(index + 1) }
      }
    }
  }

  // No foot that a row lists is left off the end.
  claim if succeeds {
    every row in section.rows {
      every foot in row.feet { foot <= result.feet.size }
    }
  }

  // The verse rows are kept in order, and list only what the last foot permits.
  claim if succeeds {
    result.verse_rows == section.verse_rows.map(entry => entry.1)
      and every row in result.verse_rows {
        every pattern in row.first + row.second {
          any form in result.feet[result.feet.size - 1] { form.pattern == pattern }
        }
      }
  }

  numbers = Set.of(section.rows.flat_map(row => row.feet))
  foot_count = numbers.size
  if numbers.keys().max() != foot_count {
    fail Mistake { line_index: section.line_index, kind: :missing_foot }
  }

  for row in section.rows {
    if row.feet.has(foot_count) and row.form.pattern.last() != :long {
      fail Mistake { line_index: row.line_index, kind: :short_ending }
    }
  }

  feet = List.filled_by(foot_count, index => {
    section.rows.filter(row => row.feet.has(index + 1)).map(row => row.form)
  })

  endings = feet[foot_count - 1].map(form => form.pattern)
  for (line_index, row) in section.verse_rows {
    if not (row.first + row.second).all(pattern => endings.has(pattern)) {
      fail Mistake { line_index, kind: :unknown_ending }
    }
  }

  Meter { name: section.name, feet, verse_rows: section.verse_rows.map(entry => entry.1) }
}
