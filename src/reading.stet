// The ways to read a half-line, which the student cycles through.
import ./alignment { Alignment }
import ./meters { Meter }
import ./poem { Poem }
import ./syllables { Scan, Weight }

// A half-line divided into the feet of one meter. `nearest` is only for a line that fits none.
pub data Reading { meter: Size, standing: Standing, alignment: Alignment }
pub type Standing = fit | nearest | miss

// Has a reading for each meter that the line fits, starting with those that the poem favors. If the
// poem's own meter isn't among them it follows, to show where the line breaks it. A line that fits
// nothing has a reading for every meter, the nearest first.
pub fn readings(analysis: Poem, line: Size, scanned: Scan) -> List<Reading> {
  spec has_verse = scanned.slip is none and not scanned.syllables.is_empty()

  // Every meter that fits has a reading, in the order of the list, and no other is said to fit.
  spec ranked = analysis.ranked_fits(line)
  claim if has_verse { result.size >= ranked.size } else { result.is_empty() }
  claim every at, reading in result {
    if at < ranked.size {
      reading.meter == ranked[at]
        and reading.standing is :fit
        and is_division(analysis.meters[reading.meter], scanned.weights(), reading.alignment)
    } else {
      reading.standing is not :fit and not analysis.fits(line).has(reading.meter)
    }
  }

  // A line that fits nothing is read in every meter, the nearest first.
  claim if has_verse and analysis.fits(line).is_empty() {
    is_by_nearness(analysis, scanned, result)
  }

  if scanned.slip is not none or scanned.syllables.is_empty() { return [] }
  fits = analysis.ranked_fits(line)
  if fits.is_empty() { return by_nearness(analysis, scanned) }

  found = fits.map(meter => fit(analysis, meter, scanned))
  leading = analysis.leading()
  if leading.any(meter => fits.has(meter)) { return found }
  found + leading.map(meter => miss(analysis, meter, scanned, prefers_stopping: false))
}

// Each foot is unbroken and has a form that's permitted there, and together they spell the weights.
pub spec fn is_division(meter: Meter, weights: [Weight], aligned: Alignment) -> Bool {
  aligned.feet.size == meter.feet.size
    and (every at, foot in aligned.feet {
      meter.feet[at].has(foot.form)
        and foot.steps.size == foot.form.pattern.size
        and every step in foot.steps { step is :kept }
    })
    and aligned.feet.map(foot => foot.form).flat_map(form => form.pattern) == weights
}

// Each meter is there once, in order, and just those as near as the first are called the nearest.
pub spec fn is_by_nearness(analysis: Poem, scanned: Scan, found: [Reading]) -> Bool {
  found.size == analysis.meters.size
    and (every meter in 0..analysis.meters.size {
      any reading in found { reading.meter == meter }
    })
    and (every reading in found {
      reading.meter < analysis.meters.size
        and is_lined_up(analysis, scanned, reading)
        and reading.standing
          == if is_as_near(analysis, reading, found[0]) { :nearest } else { :miss }
    })
    and every later in 0..found.size {
      every at in 0..later { is_nearer(analysis, found[at], found[later]) }
    }
}

// Only in the poem's own meters does a sound start take the place of the cheapest breaks.
pub spec fn is_lined_up(analysis: Poem, scanned: Scan, reading: Reading) -> Bool {
  meter = analysis.meters[reading.meter]
  start = alignment.sound_start(meter, scanned)
  if analysis.leading().has(reading.meter) and start is not none {
    reading.alignment == start
  } else {
    reading.alignment == alignment.nearest(meter, scanned)
  }
}

pub spec fn is_own_start(analysis: Poem, reading: Reading) -> Bool {
  analysis.leading().has(reading.meter) and not reading.alignment.is_broken()
}

pub spec fn is_as_near(analysis: Poem, a: Reading, b: Reading) -> Bool {
  is_own_start(analysis, a) == is_own_start(analysis, b) and a.alignment.cost == b.alignment.cost
}

// A sound start in one of the poem's meters comes first, and then the cost decides. A tie goes to
// the meter that more of the poem fits, and then to the first in the table.
pub spec fn is_nearer(analysis: Poem, a: Reading, b: Reading) -> Bool {
  if is_own_start(analysis, a) != is_own_start(analysis, b) { return is_own_start(analysis, a) }
  if a.alignment.cost != b.alignment.cost { return a.alignment.cost < b.alignment.cost }
  (for_a, for_b) = (analysis.support(a.meter), analysis.support(b.meter))
  if for_a != for_b { for_a > for_b } else { a.meter < b.meter }
}

// In that order, a line that's a sound start in one of the poem's meters is first shown in one of
// them, with no break.
pub proof fn sound_start_is_first(analysis: Poem, scanned: Scan, found: [Reading], meter: Size) {
  require is_by_nearness(analysis, scanned, found) and analysis.leading().has(meter)
  claim if alignment.sound_start(analysis.meters[meter], scanned) is not none {
    found[0].standing is :nearest and is_own_start(analysis, found[0])
  }
}

fn by_nearness(analysis: Poem, scanned: Scan) -> List<Reading> {
  claim is_by_nearness(analysis, scanned, result)

  // In one of the poem's own meters, a line that fits nothing stops early if that spares it a
  // break.
  own = analysis.leading()
  var found = analysis.meter_indexes().map(meter => {
    miss(analysis, meter, scanned, prefers_stopping: own.has(meter))
  })

  found.sort_by(reading => (reading.distance(own), -analysis.support(reading.meter)))
  least = found.first()?.distance(own)
  for edit reading in found {
    if reading.distance(own) == least { reading.standing = :nearest }
  }

  found
}

// The least is the nearest. `own` has the poem's meters.
fn Reading.distance(self, own: [Size]) -> (Bool, Int) {
  (not own.has(@meter) or @alignment.is_broken(), @alignment.cost)
}

fn fit(analysis: Poem, meter: Size, scanned: Scan) -> Reading {
  claim is_division(analysis.meters[meter], scanned.weights(), result.alignment)

  forms = analysis.meters[meter].fit(scanned.weights()) else panic("the poem says that it fits")
  Reading { meter, standing: :fit, alignment: alignment.exact(forms) }
}

// Reads a line in a meter that it doesn't fit. With `prefers_stopping`, it's read as a sound start
// if it is one, even where a break would cost less.
fn miss(analysis: Poem, meter: Size, scanned: Scan, prefers_stopping: Bool) -> Reading {
  start = if prefers_stopping {
    alignment.sound_start(analysis.meters[meter], scanned)
  } else {
    none
  }

  aligned = start else alignment.nearest(analysis.meters[meter], scanned)
  Reading { meter, standing: :miss, alignment: aligned }
}
