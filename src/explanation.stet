// Puts into words how the cursor's half-line scans.
import extra/tui { Run, Style }
import ./alignment { Foot }
import ./page { Entry, Row, caution, good, muted, wrong }
import ./poem { Poem }
import ./reading { Reading }
import ./syllables { Scan, Slip }
import ./verses { Verses }

const vowel_advice =
  "A vowel is needed before the line can go on. Type it after the last consonant."

pub fn of_slip(slip: Slip) -> List<Entry> {
  var opening = "Check the spelling at \"{slip.letters}\"."
  if slip.kind is :unknown_letter and slip.letters.char_list() is [char] and char is not ' '..='~' {
    opening.add(" Its code is U+{Int(char).hex(4).upper_ascii()}.")
  }

  [page.entry(opening, wrong), page.entry(slip.kind.advice, Style {})]
}

// What there is to say about the meter, and then an entry for each foot.
pub fn of_reading(poem: Poem, line: Size, scanned: Scan, shown: Reading) -> List<Entry> {
  feet = shown.alignment.feet
  pattern_width = feet.map(foot => foot.form.pattern.size).max() else panic("a meter has feet")
  name_width = feet.map(foot => foot.form.name.char_count()).max() else panic("a meter has feet")

  var entries = List<Entry>(), at = 0
  if shown.standing is :fit {
    entries.push(Entry { text: fit_verdict(poem, line, shown) })
  } else {
    entries.push(Entry { text: miss_verdict(poem, line, scanned, shown) })
    if scanned.is_dead_end { entries.push(page.entry(vowel_advice, caution)) }
  }

  for index, foot in feet {
    pattern = syllables.signs(foot.form.pattern)
    text: Row = [
      Run { text: pattern.pad_end(pattern_width + 2), style: Style { color: :cyan } },
      Run { text: foot.form.name.pad_end(name_width + 2), style: Style { italic: true } },
      remark(foot, scanned, at),
    ]
    entries.push(Entry { label: page.row("foot {index + 1}  ", muted), text })
    at += foot.steps.count(step => step.takes_syllable())
  }

  entries
}

fn fit_verdict(poem: Poem, line: Size, shown: Reading) -> Row {
  var runs = page.row("Fits {poem.names([shown.meter])}.", good)
  others = poem.ranked_fits(line).filter(meter => meter != shown.meter)
  if not others.is_empty() {
    runs.push(Run { text: " It also fits {poem.names(others)}." })
  }

  favored = poem.narrow(poem.fits(line))
  rivals = if favored.has(shown.meter) { poem.own_meters() } else { favored }
  if not rivals.has(shown.meter) {
    runs.push(Run { text: " More of the poem fits {poem.names(rivals)}.", style: caution })
  }

  runs
}

fn miss_verdict(poem: Poem, line: Size, scanned: Scan, shown: Reading) -> Row {
  name = poem.names([shown.meter])
  broken = broken_feet(shown.alignment.feet)
  how = match broken {
    [] if scanned.is_dead_end => "is unfinished"
    [] => "is sound so far"
    [number] => "breaks in foot {number}"
    else => "breaks in feet {broken.join(", ")}"
  }

  opening = if poem.fits(line).is_empty() { "No meter fits. " } else { "" }
  subject = if shown.standing is :nearest {
    "The nearest is {name}, which"
  } else {
    "Read as {name}, it"
  }

  page.row("{opening}{subject} {how}.", caution)
}

// Their numbers, counting from 1.
fn broken_feet(feet: [Foot]) -> List<Text> {
  var numbers = List<Text>()
  for index, foot in feet {
    if foot.is_broken() { numbers.push("{index + 1}") }
  }

  numbers
}

// Explains a sound foot's form, or else how the foot breaks. `start` is its first syllable.
fn remark(foot: Foot, scanned: Scan, start: Int) -> Run {
  if foot.is_sound() { return Run { text: foot.form.explanation } }

  weights = scanned.weights()
  var faults = List<Text>(), at = start
  for step in foot.steps {
    place = if scanned.syllables.get(at) is some(syllable) {
      "\"{syllable.text}\""
    } else {
      "the end"
    }

    match step {
      :kept => {}
      :swapped =>
        faults.push("{place} is {weights[at].name}, but should be {weights[at].opposite().name}")
      :extra => faults.push("{place} is a syllable too many")
      :missing(weight) => faults.push("a {weight.name} is missing before {place}")
      :stop => faults.push("the half-line stops here, too soon")
    }

    if step.takes_syllable() { at += 1 }
  }

  Run { text: faults.join("; "), style: if foot.is_broken() { wrong } else { muted } }
}

// How a line stands in its verse. There's nothing to say of a note or a blank line.
pub fn of_verse(poem: Poem, found: Verses, line: Size) -> List<Row> {
  half = found.halves[line] else return []
  place = match half {
    :first => "This is a first half."
    :second => "This is a second half."
    :unpaired => "This half-line has no partner."
  }

  var rows: List<Row> = [page.row(place, Style {})]
  if poem.fits(line).is_empty() { return rows }
  kept = found.scheme else return rows + [why_unchecked(poem, found.own_meters)]
  ending = verses.ending_of(poem, found.own_meters[0], line, half) else return rows

  pattern = syllables.signs(ending.pattern)
  if kept.is_tasri(ending) {
    rows[0].push(Run { text: " Its ending {pattern} is taSrii`: it ends as the verses do." })
  }

  if found.marks[line].has(:ending) {
    expected = kept.expected(ending).map(syllables.signs).join(" or ")
    rows.push(page.row("Its ending is {pattern} where {expected} is expected.", caution))
  }

  if found.marks[line].has(:rhyme) {
    rhyme = kept.rhyme else panic("a second half gives the poem a rhyme")
    rows.push(page.row("Its rhyme is {ending.rhyme}, but the poem's is {rhyme}.", caution))
  }

  rows
}

fn why_unchecked(poem: Poem, own_meters: [Size]) -> Row {
  reason: Text = if own_meters.size > 1 {
    "the poem has more than one meter"
  } else {
    "the table has no verse rows for {poem.names(own_meters)}"
  }

  page.row("Endings and rhyme aren't checked, since {reason}.", muted)
}
