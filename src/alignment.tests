import random
import ./helpers { meter_of, starter_meters, weights_of }
import ./model { every_line, every_pattern, heard, model_cost, random_meter }

// A last syllable that's typed short counts as long, but can still be short if the line goes on.
fn scan_of(typed: [Weight]) -> Scan {
  Scan {
    syllables: typed.map(weight => {
      syllables.Syllable { text: "", has_long_vowel: weight is :long, is_closed: false }
    }),
    last_can_be_short: typed.last() == :short,
  }
}

fn nearest_to(meter: Meter, typed: [Weight]) -> Alignment { nearest(meter, scan_of(typed)) }

// Writes a foot's steps as . kept, x swapped, + extra, _ missing and ! stop.
fn steps_for(feet: [Str], signs: Str) -> Text {
  aligned = nearest_to(meter_of("test", feet), weights_of(signs))
  aligned.feet
    .map(foot => {
      foot.steps
        .map(step => match step {
          :kept => "."
          :swapped => "x"
          :extra => "+"
          :missing(_) => "_"
          :stop => "!"
        })
        .join("")
    })
    .join(" ")
}

const three_feet = ["u-- u-u", "u---", "u-u-"]

test "each kind of break is found where it is" {
  expect steps_for(three_feet, "u-u u--- u-u-") == "... .... ...."
  expect steps_for(three_feet, "u-- u-u- u-u-") == "... ..x. ...."
  expect steps_for(three_feet, "u-- uu--- u-u-") == "... .+... ...."
  expect steps_for(three_feet, "u-- u--- -u-") == "... .... _..."
  expect steps_for(three_feet, "u-- u--- u-u- --") == "... .... ....++"
}

test "a line that stops early is sound so far, though its last syllable counts as long" {
  expect steps_for(three_feet, "u-- u") == "... .!"
  expect steps_for(three_feet, each("u-- u--", "u-- u-u")) == "... ...!"
}

test "a line that stops early breaks at a long last syllable where a short is wanted" {
  expect steps_for(three_feet, "u-- -") == "... x!"
}

// Follows the steps, checking each against the line and the form, and adds up what they cost.
fn replayed_cost(meter: Meter, typed: [Weight], aligned: Alignment) -> Int {
  weights = heard(typed)
  var at = 0, cost = 0
  for index, foot in aligned.feet {
    expect meter.feet[index].has(foot.form)
    var place = 0
    for step in foot.steps {
      match step {
        :kept => expect weights[at] == foot.form.pattern[place]
          or (typed[at] == foot.form.pattern[place] and foot.steps.has(:stop))
        :swapped => expect weights[at] != foot.form.pattern[place]
        :missing(weight) => expect weight == foot.form.pattern[place]
        :extra => {}
        :stop => {
          expect at == weights.size and index == aligned.feet.size - 1
          return cost + 3
        }
      }

      if step is not :kept { cost += 2 }
      if step is not :missing(_) { at += 1 }
      if step is not :extra { place += 1 }
    }

    expect place == foot.form.pattern.size
  }

  expect at == weights.size and aligned.feet.size == meter.feet.size
  cost
}

type Start = List<Weight> where it.size <= 18

test "the breaks are real, and no choice of forms has fewer" (
  start: Start,
  last: Weight,
  choice: u8,
) {
  meter = starter_meters()[choice % 5]
  typed = start + [last]
  aligned = nearest_to(meter, typed)
  expect aligned.cost == model_cost(meter, typed)
  expect aligned.cost == replayed_cost(meter, typed, aligned)
}

test "every line that the table permits fits, and one change to it is at most one break" {
  meter = starter_meters()[each(0..5)]
  for pattern in every_pattern(meter) {
    expect nearest_to(meter, pattern) == exact(meter.fit(pattern) else panic("it doesn't fit"))
    for at in 0..pattern.size - 1 {
      var flipped = copy pattern
      flipped[at] = if pattern[at] is :long { :short } else { :long }
      for changed in [flipped, pattern[..at] + pattern[at + 1..], pattern[..=at] + pattern[at..]] {
        aligned = nearest_to(meter, changed)
        expect aligned.cost == if meter.fit(changed) is none { 2 } else { 0 }
        expect aligned.cost == replayed_cost(meter, changed, aligned)
      }
    }
  }
}

test "with any forms in the table, a sound start is real, and has the nearest's feet if it can" (
  seed: u64,
) {
  var rng = random.new(seed)
  meter = random_meter(edit rng, "test")
  for typed in every_line(6) {
    aligned = nearest_to(meter, typed)
    start = sound_start(meter, scan_of(typed))
    if not aligned.is_broken() {
      expect start == aligned
    } else if start is some(sound) {
      expect replayed_cost(meter, typed, sound) == 3
    }
  }
}

test "with any forms in the table, the breaks are real and no choice has fewer" (seed: u64) {
  var rng = random.new(seed)
  meter = random_meter(edit rng, "test")
  for typed in every_line(6) {
    aligned = nearest_to(meter, typed)
    expect aligned.cost == model_cost(meter, typed)
    expect aligned.cost == replayed_cost(meter, typed, aligned)
    expect (aligned.cost == 0) == (meter.fit(heard(typed)) is not none)
  }
}
