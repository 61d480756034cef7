// Checks a poem as verses, each of which is a pair of half-lines.
import ./poem { Outline, Poem }
import ./scheme { Ending, Scheme }

pub type Half = first | second | unpaired

// A warning that stands beside a line, after its meters.
pub type Mark = meter | ending | rhyme

// `halves` and `marks` have an item for each line. A note or a blank line is no half.
pub data Verses {
  own_meters: List<Size>,  // those that the title bar names
  halves: List<Half?>,
  scheme: Scheme?,  // none if endings and rhyme aren't checked
  marks: List<List<Mark>>,
  problems: List<Size>,  // the lines that have a mark or fit nothing, in order
}

pub fn check(poem: Poem) -> Verses {
  spec count = poem.texts.size
  claim result.own_meters == poem.own_meters()
  claim result.halves.size == count and result.marks.size == count
  claim every line in 0..count { result.halves[line] == half_at(poem.outlines, line) }

  // Endings and rhyme are checked just when the poem has one meter, and that has verse rows.
  claim (result.scheme is not none)
    == (result.own_meters.size == 1 and not poem.meters[result.own_meters[0]].verse_rows.is_empty())
  claim result.scheme == scheme_of(poem, result.own_meters, result.halves)

  claim every line in 0..count {
    result.marks[line]
      == marks_of(poem, result.own_meters, result.scheme, line, result.halves[line])
  }

  claim result.problems.is_sorted()
  claim every line: Size {
    result.problems.has(line)
      == (line < count
        and not poem.meters.is_empty()
        and (not result.marks[line].is_empty()
          or (poem.outlines[line].is_half_line and poem.fits(line).is_empty())))
  }

  (own_meters, halves) = (poem.own_meters(), pair_off(poem.outlines))
  kept = scheme_of(poem, own_meters, halves)
  marks = List.filled_by(halves.size, line => marks_of(poem, own_meters, kept, line, halves[line]))
  problems = poem.line_indexes().filter(line => {
    fits_nothing = halves[line] is not none and poem.fits(line).is_empty()
    not poem.meters.is_empty() and (fits_nothing or not marks[line].is_empty())
  })

  Verses { own_meters, halves, scheme: kept, marks, problems }
}

// The first problem below a line, or else the first in the poem.
pub fn Verses.problem_after(self, line: Size) -> Size? {
  // It stops only at a problem, and passes over none on the way, even as it wraps around.
  claim (result is none) == @problems.is_empty()
  claim if result is some(next) { @problems.has(next) }
  claim if result is some(next) and @problems.is_sorted() {
    every other in @problems {
      if next > line { other <= line or other >= next } else { next <= other <= line }
    }
  }

  @problems.first_where(problem => problem > line) else @problems.first()
}

fn scheme_of(poem: Poem, own_meters: [Size], halves: [Half?]) -> Scheme? {
  [meter] = own_meters else return none
  endings = poem.line_indexes().filter_map(line => ending_of(poem, meter, line, halves[line]))
  scheme.find(endings, poem.meters[meter].verse_rows)
}

// Returns none for a line that isn't checked, since it has no partner or doesn't fit the meter.
pub fn ending_of(poem: Poem, meter: Size, line: Size, half: Half?) -> Ending? {
  claim (result is not none) == (half is some(:first | :second) and poem.fits(line).has(meter))
  claim if result is some(ending) { ending.is_second == (half == :second) }

  if half is not some(:first | :second) { return none }
  pattern = try poem.last_foot(line, meter)
  Ending { is_second: half == :second, rhyme: poem.outlines[line].rhyme, pattern }
}

fn marks_of(poem: Poem, own_meters: [Size], kept: Scheme?, line: Size, half: Half?) -> List<Mark> {
  claim result.has(:meter)
    == (poem.fits(line).size > 0 and every meter in own_meters { not poem.fits(line).has(meter) })
  claim if kept is some(found) and ending_of(poem, own_meters[0], line, half) is some(ending) {
    result.has(:ending) == (not scheme.keeps(ending, found.row, found.rhyme))
      and result.has(:rhyme)
        == (half == :second and found.rhyme is some(rhyme) and rhyme != ending.rhyme)
  } else {
    not result.has(:ending) and not result.has(:rhyme)
  }

  // A line that's still being typed, or is in another meter, is never blamed for how it ends.
  claim if poem.fits(line).is_empty() { result.is_empty() }
  claim if result.has(:meter) { result.size == 1 }

  fits = poem.fits(line)
  var marks = List<Mark>()
  if not fits.is_empty() and not fits.any(meter => own_meters.has(meter)) { marks.push(:meter) }
  if kept is some(found) and ending_of(poem, own_meters[0], line, half) is some(ending) {
    if not found.admits_pattern(ending) { marks.push(:ending) }
    if ending.is_second and not found.admits_rhyme(ending.rhyme) { marks.push(:rhyme) }
  }

  marks
}

fn pair_off(lines: [Outline]) -> List<Half?> {
  claim result.size == lines.size
  claim every at, half in result { half == half_at(lines, at) }

  var halves = List<Half?>()
  for at, line in lines {
    half: Half? = if not line.is_half_line {
      none
    } else if at > 0 and halves[at - 1] == :first {
      :second
    } else if lines.get(at + 1)?.is_half_line == true {
      :first
    } else {
      :unpaired
    }

    halves.push(half)
  }

  halves
}

pub spec fn half_at(lines: [Outline], at: Int) -> Half? {
  if run_length(lines, at) == 0 { return none }
  if run_length(lines, at) % 2 == 0 { return :second }
  if run_length(lines, at + 1) > 0 { :first } else { :unpaired }
}

// How many half-lines there have been since the last note or blank line, counting the one at `at`.
pub spec fn run_length(lines: [Outline], at: Int) -> Int {
  claim result >= 0

  if 0 <= at < lines.size and lines[at].is_half_line { run_length(lines, at - 1) + 1 } else { 0 }
}
