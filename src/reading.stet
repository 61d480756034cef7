// The ways to read a half-line, which the student cycles through.
import ./alignment { Alignment }
import ./poem { Poem }
import ./syllables { Scan, Weight }

// A half-line divided into the feet of one meter. `nearest` is only for a line that fits none.
pub data Reading { meter: Size, standing: Standing, alignment: Alignment }
pub type Standing = fit | nearest | miss

// Has a reading for each meter that the line fits, starting with those that the poem favors. If the
// poem's own meter isn't among them it follows, to show where the line breaks it. A line that fits
// nothing has a reading for every meter, the nearest first.
pub fn readings(analysis: Poem, line: Size, scanned: Scan) -> List<Reading> {
  spec has_verse = scanned.slip is none and not scanned.syllables.is_empty()

  // A line that fits nothing is read in every meter, the nearest first.
  claim if has_verse and analysis.fits[line].is_empty() {
    is_by_nearness(analysis, scanned.weights(), result)
  }

  if scanned.slip is not none or scanned.syllables.is_empty() { return [] }
  weights = scanned.weights()
  fits = analysis.ranked_fits(line)
  if fits.is_empty() { return by_nearness(analysis, weights) }

  found = fits.map(meter => {
    forms = analysis.meters[meter].fit(weights) else panic("the poem says that it fits")
    Reading { meter, standing: :fit, alignment: alignment.exact(forms) }
  })

  leading = analysis.leading()
  if leading.any(meter => fits.has(meter)) { return found }
  found + leading.map(meter => miss(analysis, meter, weights))
}

// Each meter is there once, in order, and just those that cost the least are called the nearest.
pub spec fn is_by_nearness(analysis: Poem, weights: [Weight], found: [Reading]) -> Bool {
  found.size == analysis.meters.size
    and (every meter in 0..analysis.meters.size {
      any reading in found { reading.meter == meter }
    })
    and (every reading in found {
      reading.meter < analysis.meters.size
        and reading.alignment == alignment.nearest(analysis.meters[reading.meter], weights)
        and reading.standing
          == if reading.alignment.cost == found[0].alignment.cost { :nearest } else { :miss }
    })
    and every later in 0..found.size {
      every at in 0..later { is_nearer(analysis, found[at], found[later]) }
    }
}

// A tie goes to the meter that more of the poem fits, and then to the first in the table.
pub spec fn is_nearer(analysis: Poem, a: Reading, b: Reading) -> Bool {
  if a.alignment.cost != b.alignment.cost { return a.alignment.cost < b.alignment.cost }
  (for_a, for_b) = (analysis.support(a.meter), analysis.support(b.meter))
  if for_a != for_b { for_a > for_b } else { a.meter < b.meter }
}

fn by_nearness(analysis: Poem, weights: [Weight]) -> List<Reading> {
  claim is_by_nearness(analysis, weights, result)

  var found = analysis.meter_indexes().map(meter => miss(analysis, meter, weights))
  found.sort_by(reading => (reading.alignment.cost, -analysis.support(reading.meter)))
  least = found.first()?.alignment.cost
  for edit reading in found {
    if reading.alignment.cost == least { reading.standing = :nearest }
  }

  found
}

fn miss(analysis: Poem, meter: Size, weights: [Weight]) -> Reading {
  Reading { meter, standing: :miss, alignment: alignment.nearest(analysis.meters[meter], weights) }
}
