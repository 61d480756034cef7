// The ways to read a half-line, which the student cycles through.
import ./alignment { Alignment }
import ./poem { Poem }
import ./syllables { Scan }

// A half-line divided into the feet of one meter. `nearest` is only for a line that fits none.
pub data Reading { meter: Size, standing: Standing, alignment: Alignment }
pub type Standing = fit | nearest | miss

// Has a reading for each meter that the line fits, starting with those that the poem favors. If the
// poem's own meter isn't among them it follows, to show where the line breaks it. A line that fits
// nothing has a reading for every meter, the nearest first.
pub fn readings(analysis: Poem, line: Size, scanned: Scan) -> List<Reading> {
  if scanned.slip is not none or scanned.syllables.is_empty() { return [] }
  weights = scanned.weights()
  fits = analysis.ranked_fits(line)
  if fits.is_empty() { return by_nearness(analysis, weights) }

  found = fits.map(meter => {
    forms = analysis.meters[meter].fit(weights) else panic("the poem says that it fits")
    Reading { meter, standing: :fit, alignment: alignment.exact(forms) }
  })

  leading = analysis.leading()
  if leading.any(meter => fits.has(meter)) { return found }
  found + leading.map(meter => miss(analysis, meter, weights))
}

// Of meters that are equally near, the one that more of the poem fits comes first.
fn by_nearness(analysis: Poem, weights: [syllables.Weight]) -> List<Reading> {
  var found = analysis.meter_indexes().map(meter => miss(analysis, meter, weights))
  found.sort_by(reading => (reading.alignment.cost, -analysis.support(reading.meter)))
  least = found.first()?.alignment.cost
  for edit reading in found {
    if reading.alignment.cost == least { reading.standing = :nearest }
  }

  found
}

fn miss(analysis: Poem, meter: Size, weights: [syllables.Weight]) -> Reading {
  Reading { meter, standing: :miss, alignment: alignment.nearest(analysis.meters[meter], weights) }
}
