// The ways to read a half-line, which the student cycles through.
import ./alignment { Alignment }
import ./meters { Meter }
import ./poem { Poem }
import ./syllables { Scan, Weight }

// A half-line divided into the feet of one meter. `nearest` is only for a line that fits none.
pub data Reading { meter: Size, standing: Standing, alignment: Alignment }
pub type Standing = fit | nearest | miss

// Has a reading for each meter that the line fits, starting with those that the poem favors. If the
// poem's own meter isn't among them it follows, to show where the line breaks it. A line that fits
// nothing has a reading for every meter, the nearest first.
pub fn readings(poem: Poem, line: Size, scanned: Scan) -> List<Reading> {
  spec is_readable = scanned.slip is none and not scanned.syllables.is_empty()

  // Every meter that fits has a reading, in the order of the list, and no other is said to fit.
  spec ranked = poem.ranked_fits(line)
  claim if is_readable { result.size >= ranked.size } else { result.is_empty() }
  claim every at, reading in result {
    if at < ranked.size {
      reading.meter == ranked[at]
        and reading.standing is :fit
        and is_division(poem.meters[reading.meter], scanned.weights(), reading.alignment)
    } else {
      reading.standing is not :fit and not poem.fits(line).has(reading.meter)
    }
  }

  // A line that fits nothing is read in every meter, the nearest first.
  claim if is_readable and poem.fits(line).is_empty() { is_by_nearness(poem, scanned, result) }

  if scanned.slip is not none or scanned.syllables.is_empty() { return [] }
  fits = poem.ranked_fits(line)
  if fits.is_empty() { return by_nearness(poem, scanned) }

  found = fits.map(meter => fit(poem, meter, scanned))
  own_meters = poem.own_meters()
  if own_meters.any(meter => fits.has(meter)) { return found }
  found + own_meters.map(meter => miss(poem, meter, scanned, prefers_stopping: false))
}

// Each foot is unbroken and has a form that's permitted there, and together they spell the weights.
pub spec fn is_division(meter: Meter, weights: [Weight], aligned: Alignment) -> Bool {
  aligned.feet.size == meter.feet.size
    and (every at, foot in aligned.feet {
      meter.feet[at].has(foot.form)
        and foot.steps.size == foot.form.pattern.size
        and every step in foot.steps { step is :kept }
    })
    and aligned.feet.map(foot => foot.form).flat_map(form => form.pattern) == weights
}

// Each meter is there once, in order, and just those as near as the first are called the nearest.
pub spec fn is_by_nearness(poem: Poem, scanned: Scan, found: [Reading]) -> Bool {
  found.size == poem.meters.size
    and (every meter in 0..poem.meters.size {
      any reading in found { reading.meter == meter }
    })
    and (every reading in found {
      reading.meter < poem.meters.size
        and is_lined_up(poem, scanned, reading)
        and reading.standing == if is_as_near(poem, reading, found[0]) { :nearest } else { :miss }
    })
    and every later in 0..found.size {
      every at in 0..later { is_nearer(poem, found[at], found[later]) }
    }
}

// Only in the poem's own meters does a sound start take the place of the cheapest breaks.
pub spec fn is_lined_up(poem: Poem, scanned: Scan, reading: Reading) -> Bool {
  meter = poem.meters[reading.meter]
  start = alignment.sound_start(meter, scanned)
  if poem.own_meters().has(reading.meter) and start is not none {
    reading.alignment == start
  } else {
    reading.alignment == alignment.nearest(meter, scanned)
  }
}

pub spec fn is_own_start(poem: Poem, reading: Reading) -> Bool {
  poem.own_meters().has(reading.meter) and not reading.alignment.is_broken()
}

pub spec fn is_as_near(poem: Poem, a: Reading, b: Reading) -> Bool {
  is_own_start(poem, a) == is_own_start(poem, b) and a.alignment.cost == b.alignment.cost
}

// A sound start in one of the poem's meters comes first, and then the cost decides. A tie goes to
// the meter that more of the poem fits, and then to the first in the table.
pub spec fn is_nearer(poem: Poem, a: Reading, b: Reading) -> Bool {
  if is_own_start(poem, a) != is_own_start(poem, b) { return is_own_start(poem, a) }
  if a.alignment.cost != b.alignment.cost { return a.alignment.cost < b.alignment.cost }
  (for_a, for_b) = (poem.support(a.meter), poem.support(b.meter))
  if for_a != for_b { for_a > for_b } else { a.meter < b.meter }
}

// In that order, a line that's a sound start in one of the poem's meters is first shown in one of
// them, with no break.
pub proof fn sound_start_is_first(poem: Poem, scanned: Scan, found: [Reading], meter: Size) {
  require is_by_nearness(poem, scanned, found) and poem.own_meters().has(meter)
  claim if alignment.sound_start(poem.meters[meter], scanned) is not none {
    found[0].standing is :nearest and is_own_start(poem, found[0])
  }
}

fn by_nearness(poem: Poem, scanned: Scan) -> List<Reading> {
  claim is_by_nearness(poem, scanned, result)

  // In one of the poem's own meters, the line stops early if that spares it a break.
  own_meters = poem.own_meters()
  var found = poem.meter_indexes().map(meter => {
    miss(poem, meter, scanned, prefers_stopping: own_meters.has(meter))
  })

  found.sort_by(reading => (reading.distance(own_meters), -poem.support(reading.meter)))
  least = found.first()?.distance(own_meters)
  for edit reading in found {
    if reading.distance(own_meters) == least { reading.standing = :nearest }
  }

  found
}

// The least is the nearest. `own_meters` has the poem's meters.
fn Reading.distance(self, own_meters: [Size]) -> (Bool, Int) {
  (not own_meters.has(@meter) or @alignment.is_broken(), @alignment.cost)
}

fn fit(poem: Poem, meter: Size, scanned: Scan) -> Reading {
  claim is_division(poem.meters[meter], scanned.weights(), result.alignment)

  forms = poem.meters[meter].fit(scanned.weights()) else panic("the poem says that it fits")
  Reading { meter, standing: :fit, alignment: alignment.exact(forms) }
}

// Reads a line in a meter that it doesn't fit. With `prefers_stopping`, it's read as a sound start
// if it is one, even where a break would cost less.
fn miss(poem: Poem, meter: Size, scanned: Scan, prefers_stopping: Bool) -> Reading {
  start = if prefers_stopping { alignment.sound_start(poem.meters[meter], scanned) } else { none }
  aligned = start else alignment.nearest(poem.meters[meter], scanned)
  Reading { meter, standing: :miss, alignment: aligned }
}
