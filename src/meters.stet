// Meters, and the rule for when a half-line fits one.
import ./syllables { Weight }

// One way to fill a foot. `name` is its traditional mnemonic, and `explanation` says how it varies
// from the basic form.
pub data Form { pattern: List<Weight>, name: Text, explanation: Text }

// The patterns that the last foot may take in each half of a verse.
pub data VerseRow { first: List<List<Weight>>, second: List<List<Weight>> }

// `feet` has, for each position in a half-line, the forms that are permitted there. `verse_rows`
// have no say in whether a half-line fits.
pub data Meter { name: Text, feet: List<List<Form>>, verse_rows: List<VerseRow> = [] }

// Whether the weights from `at` on can be divided among the feet from `foot` on, with none left
// over, so that each of those feet takes one of its own forms.
pub spec fn can_divide(meter: Meter, weights: [Weight], foot: Int, at: Int) -> Bool {
  decreases meter.feet.size - foot

  if foot < 0 or foot >= meter.feet.size { return at == weights.size }
  any form in meter.feet[foot] {
    0 <= at
      and at + form.pattern.size <= weights.size
      and weights[at..at + form.pattern.size] == form.pattern
      and can_divide(meter, weights, foot + 1, at + form.pattern.size)
  }
}

// Returns the form that each foot takes, or none if the half-line doesn't fit. If it fits in
// several ways, the forms that come first in the table win.
pub fn Meter.fit(self, weights: [Weight]) -> List<Form>? {
  claim (result is not none) == can_divide(self, weights, 0, 0)
  claim if result is some(forms) {
    forms.size == @feet.size
      and (every foot, form in forms { @feet[foot].has(form) })
      and forms.flat_map(form => form.pattern) == weights
  }

  // Working backward keeps this quick even for a table whose forms overlap in many ways.
  // can_finish[n][at] is whether the last n feet can take the weights from `at` on.
  var can_finish = List<List<Bool>>()
  can_finish.push(List.filled_by(weights.size + 1, at => at == weights.size))
  for done in 0..@feet.size {
    invariant can_finish.size == done + 1
    invariant every n in 0..=done { is_row(self, weights, @feet.size - n, can_finish[n]) }

    row = earlier_row(self, weights, @feet.size - 1 - done, can_finish[done])
    can_finish.push(row)
  }

  if not can_finish[@feet.size][0] { return none }

  var chosen = List<Form>(), at: Size = 0
  for foot in 0..@feet.size {
    invariant chosen.size == foot and at <= weights.size and can_divide(self, weights, foot, at)

    // The forms so far are permitted where they stand, and spell out the weights so far.
    invariant every earlier, form in chosen { @feet[earlier].has(form) }
    invariant chosen.flat_map(form => form.pattern) == weights[..at]

    rest = can_finish[@feet.size - 1 - foot]
    form = @feet[foot].first_where(form => leads_on(form, weights, at, rest))
      else panic("can_finish says that some form leads on")
    chosen.push(form)
    at += form.pattern.size
  }

  chosen
}

spec fn is_row(meter: Meter, weights: [Weight], foot: Int, row: [Bool]) -> Bool {
  row.size == weights.size + 1
    and every at in 0..row.size { row[at] == can_divide(meter, weights, foot, at) }
}

fn earlier_row(meter: Meter, weights: [Weight], foot: Size, rest: [Bool]) -> List<Bool> {
  proved require foot < meter.feet.size and is_row(meter, weights, foot + 1, rest)
  claim is_row(meter, weights, foot, result)

  List.filled_by(rest.size, at => meter.feet[foot].any(form => leads_on(form, weights, at, rest)))
}

// Whether the form is found at `at`, and ends at a place that `rest` allows.
fn leads_on(form: Form, weights: [Weight], at: Size, rest: [Bool]) -> Bool {
  end = at + form.pattern.size
  end <= weights.size and rest[end] and weights[at..end] == form.pattern
}
