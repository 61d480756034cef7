// Checks a poem as verses, each of which is a pair of half-lines.
import ./poem { Outline, Poem }

pub type Half = first | second | unpaired
pub type Mark = meter

// `halves` and `marks` have an item for each line. A note or a blank line is no half.
pub data Verses { halves: List<Half?>, marks: List<List<Mark>> }

pub fn check(analysis: Poem) -> Verses {
  own = analysis.leading()
  Verses {
    halves: pair_off(analysis.outlines),
    marks: analysis.fits.map(fits => marks_of(fits, own)),
  }
}

// `fits` has the line's meters, and `own` has the poem's.
fn marks_of(fits: [Size], own: [Size]) -> List<Mark> {
  var marks = List<Mark>()
  if not fits.is_empty() and not fits.any(meter => own.has(meter)) { marks.push(:meter) }
  marks
}

fn pair_off(lines: [Outline]) -> List<Half?> {
  claim result.size == lines.size
  claim every at, half in result { half == half_at(lines, at) }

  var halves = List<Half?>()
  for at, line in lines {
    half: Half? = if not line.is_half_line {
      none
    } else if at > 0 and halves[at - 1] == :first {
      :second
    } else if lines.get(at + 1)?.is_half_line == true {
      :first
    } else {
      :unpaired
    }

    halves.push(half)
  }

  halves
}

pub spec fn half_at(lines: [Outline], at: Int) -> Half? {
  if run_length(lines, at) == 0 { return none }
  if run_length(lines, at) % 2 == 0 { return :second }
  if run_length(lines, at + 1) > 0 { :first } else { :unpaired }
}

// How many half-lines there have been since the last note or blank line, counting the one at `at`.
pub spec fn run_length(lines: [Outline], at: Int) -> Int {
  claim result >= 0

  if 0 <= at < lines.size and lines[at].is_half_line { run_length(lines, at - 1) + 1 } else { 0 }
}
