// Checks a poem as verses, each of which is a pair of half-lines.
import ./poem { Outline, Poem }
import ./scheme { Ending, Scheme }

pub type Half = first | second | unpaired
pub type Mark = meter | ending | rhyme

// `halves` and `marks` have an item for each line. A note or a blank line is no half.
pub data Verses {
  meters: List<Size>,  // the poem's own, which the title bar names
  halves: List<Half?>,
  scheme: Scheme?,  // none if endings and rhyme aren't checked
  marks: List<List<Mark>>,
  problems: List<Size>,  // the lines that have a mark or fit nothing, in order
}

pub fn check(analysis: Poem) -> Verses {
  (meters, halves) = (analysis.leading(), pair_off(analysis.outlines))
  kept = scheme_of(analysis, meters, halves)
  marks = List.filled_by(halves.size, line => marks_of(analysis, meters, kept, line, halves[line]))
  problems = analysis.line_indexes().filter(line => {
    fits_nothing = halves[line] is not none and analysis.fits[line].is_empty()
    not analysis.meters.is_empty() and (fits_nothing or not marks[line].is_empty())
  })

  Verses { meters, halves, scheme: kept, marks, problems }
}

// The first problem below a line, or else the first in the poem.
pub fn Verses.problem_after(self, line: Size) -> Size? {
  @problems.first_where(problem => problem > line) else @problems.first()
}

fn scheme_of(analysis: Poem, meters: [Size], halves: [Half?]) -> Scheme? {
  [meter] = meters else return none
  endings =
    analysis.line_indexes().filter_map(line => ending_of(analysis, meter, line, halves[line]))
  scheme.find(endings, analysis.meters[meter].verse_rows)
}

// Returns none for a line that isn't checked, since it has no partner or doesn't fit the meter.
pub fn ending_of(analysis: Poem, meter: Size, line: Size, half: Half?) -> Ending? {
  if half is not some(:first | :second) { return none }
  pattern = try analysis.last_foot(line, meter)
  Ending { is_second: half == :second, rhyme: analysis.outlines[line].rhyme, pattern }
}

fn marks_of(analysis: Poem, meters: [Size], kept: Scheme?, line: Size, half: Half?) -> List<Mark> {
  fits = analysis.fits[line]
  var marks = List<Mark>()
  if not fits.is_empty() and not fits.any(meter => meters.has(meter)) { marks.push(:meter) }
  if kept is some(own) and ending_of(analysis, meters[0], line, half) is some(ending) {
    if not own.admits_pattern(ending) { marks.push(:ending) }
    if ending.is_second and not own.admits_rhyme(ending.rhyme) { marks.push(:rhyme) }
  }

  marks
}

fn pair_off(lines: [Outline]) -> List<Half?> {
  claim result.size == lines.size
  claim every at, half in result { half == half_at(lines, at) }

  var halves = List<Half?>()
  for at, line in lines {
    half: Half? = if not line.is_half_line {
      none
    } else if at > 0 and halves[at - 1] == :first {
      :second
    } else if lines.get(at + 1)?.is_half_line == true {
      :first
    } else {
      :unpaired
    }

    halves.push(half)
  }

  halves
}

pub spec fn half_at(lines: [Outline], at: Int) -> Half? {
  if run_length(lines, at) == 0 { return none }
  if run_length(lines, at) % 2 == 0 { return :second }
  if run_length(lines, at + 1) > 0 { :first } else { :unpaired }
}

// How many half-lines there have been since the last note or blank line, counting the one at `at`.
pub spec fn run_length(lines: [Outline], at: Int) -> Int {
  claim result >= 0

  if 0 <= at < lines.size and lines[at].is_half_line { run_length(lines, at - 1) + 1 } else { 0 }
}
