// All that the panel says of the cursor's line: how it scans, and how it stands in its verse.
import extra/tui { Run, Style }
import ./alignment { Foot }
import ./app { App }
import ./page { Entry, Row, caution, good, muted, wrong }
import ./poem { Poem }
import ./reading { Reading }
import ./syllables { Scan, Slip }
import ./verses { Verses }

const example = "qifaa nabki min dhikraa Habiibin wa-manzili"

const vowel_advice =
  "A vowel is needed before the line can go on. Type it after the last consonant."

// How the cursor's line scans, or else why there's nothing to say of that.
pub fn of_scansion(app: App) -> List<Entry> {
  if app.mistake is some(mistake) {
    problem =
      "Line {mistake.line_index + 1} of the meter table has a mistake, so nothing is matched."
    return [page.entry(problem, wrong)]
  }

  if app.poem.meters.is_empty() { return [page.entry("The meter table is empty.", caution)] }

  line = app.poem_file.document.line_index()
  scanned = syllables.scan_line(app.poem.texts[line])
  if scanned.slip is some(slip) { return of_slip(slip) }
  if scanned.lacks_vowel { return [page.entry("There's no vowel yet.", muted)] }
  shown = app.shown_reading(line, scanned) else return invitation()
  of_reading(app.poem, line, scanned, shown)
}

// For a note or a blank line.
fn invitation() -> List<Entry> {
  [
    page.entry("Type a half-line as it's recited, such as:", muted),
    page.entry("  {example}", Style {}),
    page.entry("Long vowels are aa ii uu, ' is hamza, ` is `ayn, and H S D T Z are dotted.", muted),
  ]
}

fn of_slip(slip: Slip) -> List<Entry> {
  var opening = "Check the spelling at \"{slip.letters}\"."
  if slip.kind is :unknown_letter and slip.letters.char_list() is [char] and char is not ' '..='~' {
    opening.add(" Its code is U+{Int(char).hex(4).upper_ascii()}.")
  }

  [page.entry(opening, wrong), page.entry(slip.kind.advice, Style {})]
}

// What there is to say about the meter, and then an entry for each foot.
fn of_reading(poem: Poem, line: Size, scanned: Scan, shown: Reading) -> List<Entry> {
  feet = shown.alignment.feet
  pattern_width = feet.map(foot => foot.form.pattern.size).max() else panic("a meter has feet")
  name_width = feet.map(foot => foot.form.name.char_count()).max() else panic("a meter has feet")

  var entries = List<Entry>(), at = 0
  if shown.standing is :fit {
    entries.push(Entry { text: fit_verdict(poem, line, shown) })
  } else {
    entries.push(Entry { text: miss_verdict(poem, line, scanned, shown) })
    if scanned.is_dead_end { entries.push(page.entry(vowel_advice, caution)) }
  }

  for index, foot in feet {
    pattern = syllables.signs(foot.form.pattern)
    text: Row = [
      Run { text: pattern.pad_end(pattern_width + 2), style: Style { color: :cyan } },
      Run { text: foot.form.name.pad_end(name_width + 2), style: Style { italic: true } },
      remark(foot, scanned, at),
    ]
    entries.push(Entry { label: page.row("foot {index + 1}  ", muted), text })
    at += foot.steps.count(step => step.takes_syllable())
  }

  entries
}

fn fit_verdict(poem: Poem, line: Size, shown: Reading) -> Row {
  var runs = page.row("Fits {poem.names([shown.meter])}.", good)
  others = poem.ranked_fits(line).filter(meter => meter != shown.meter)
  if not others.is_empty() {
    runs.push(Run { text: " It also fits {poem.names(others)}." })
  }

  favored = poem.narrow(poem.fits(line))
  rivals = if favored.has(shown.meter) { poem.own_meters() } else { favored }
  if not rivals.has(shown.meter) {
    runs.push(Run { text: " More of the poem fits {poem.names(rivals)}.", style: caution })
  }

  runs
}

fn miss_verdict(poem: Poem, line: Size, scanned: Scan, shown: Reading) -> Row {
  name = poem.names([shown.meter])
  broken = broken_feet(shown.alignment.feet)
  how = match broken {
    [] if scanned.is_dead_end => "is unfinished"
    [] => "is sound so far"
    [number] => "breaks in foot {number}"
    else => "breaks in feet {broken.join(", ")}"
  }

  opening = if poem.fits(line).is_empty() { "No meter fits. " } else { "" }
  subject = if shown.standing is :nearest {
    "The nearest is {name}, which"
  } else {
    "Read as {name}, it"
  }

  page.row("{opening}{subject} {how}.", caution)
}

// Their numbers, counting from 1.
fn broken_feet(feet: [Foot]) -> List<Text> {
  var numbers = List<Text>()
  for index, foot in feet {
    if foot.is_broken() { numbers.push("{index + 1}") }
  }

  numbers
}

// Explains a sound foot's form, or else how the foot breaks. `start` is its first syllable.
fn remark(foot: Foot, scanned: Scan, start: Int) -> Run {
  if foot.is_sound() { return Run { text: foot.form.explanation } }

  weights = scanned.weights()
  var faults = List<Text>(), at = start
  for step in foot.steps {
    place = if scanned.syllables.get(at) is some(syllable) {
      "\"{syllable.text}\""
    } else {
      "the end"
    }

    match step {
      :kept => {}
      :swapped =>
        faults.push("{place} is {weights[at].name}, but should be {weights[at].opposite().name}")
      :extra => faults.push("{place} is a syllable too many")
      :missing(weight) => faults.push("a {weight.name} is missing before {place}")
      :stop => faults.push("the half-line stops here, too soon")
    }

    if step.takes_syllable() { at += 1 }
  }

  Run { text: faults.join("; "), style: if foot.is_broken() { wrong } else { muted } }
}

// How a line stands in its verse. There's nothing to say of a note or a blank line.
pub fn of_verse(poem: Poem, found: Verses, line: Size) -> List<Entry> {
  half = found.halves[line] else return []
  place = match half {
    :first => "This is a first half."
    :second => "This is a second half."
    :unpaired => "This half-line has no partner."
  }

  var entries: List<Entry> = [page.entry(place, Style {})]
  if poem.fits(line).is_empty() { return entries }
  kept = found.scheme else return entries + [why_unchecked(poem, found.own_meters)]
  ending = verses.ending_of(poem, found.own_meters[0], line, half) else return entries

  pattern = syllables.signs(ending.pattern)
  if kept.is_tasri(ending) {
    entries[0].text.push(Run {
      text: " Its ending {pattern} is taSrii`: it ends as the verses do.",
    })
  }

  if found.marks[line].has(:ending) {
    expected = kept.expected(ending).map(syllables.signs).join(" or ")
    entries.push(page.entry("Its ending is {pattern} where {expected} is expected.", caution))
  }

  if found.marks[line].has(:rhyme) {
    rhyme = kept.rhyme else panic("a second half gives the poem a rhyme")
    entries.push(page.entry("Its rhyme is {ending.rhyme}, but the poem's is {rhyme}.", caution))
  }

  entries
}

fn why_unchecked(poem: Poem, own_meters: [Size]) -> Entry {
  reason: Text = if own_meters.size > 1 {
    "the poem has more than one meter"
  } else {
    "the table has no verse rows for {poem.names(own_meters)}"
  }

  page.entry("Endings and rhyme aren't checked, since {reason}.", muted)
}
