import random
import ./helpers { kamil_line, kamil_or_rajaz_line, rajaz_line, starter_meters, tawil_line }
import ./model { Model }

// The readings of the first line.
fn readings_of(lines: [Text]) -> List<(Text, Standing)> {
  analysis = Poem.new(starter_meters(), lines)
  readings(analysis, 0, poem.scan_line(lines[0]))
    .map(reading => (analysis.names([reading.meter]), reading.standing))
}

test "a line that fits nothing is read in every meter, the nearest first" {
  found = readings_of(["qifaa nabkii min dhikraa Habiibin wa-manzili"])
  expect found.size == 5 and found[0] == ("tawil", :nearest) and found[1].1 == :miss
}

test "the poem decides between meters that are equally near" {
  broken = kamil_or_rajaz_line.replace("khayri", "khayrii")
  expect readings_of([broken, kamil_line])[0] == ("kamil", :nearest)
  expect readings_of([broken, rajaz_line])[0] == ("rajaz", :nearest)
}

test "a line in another meter can also be read in the poem's" {
  expect readings_of([kamil_line, tawil_line, tawil_line]) == [("kamil", :fit), ("tawil", :miss)]
  expect readings_of([kamil_line, tawil_line]) == [("kamil", :fit)]
}

test "there's nothing to read in a blank line, past a slip, or with an empty table" {
  expect readings_of([each("", "# title", "qifaa nebki")]).is_empty()
  expect readings(Poem.new([], ["laa"]), 0, poem.scan_line("laa")).is_empty()
}

test "with any table, each line has the readings that a slow search finds" (seed: u64) {
  var rng = random.new(seed)
  table = model.random_table(edit rng)
  lines = model.every_line(6).filter(_ => rng.below(12) == 0)
  plain = Model { table, lines }
  analysis = Poem.new(table, lines.map(model.spelled))
  for line, weights in lines {
    found = readings(analysis, line, poem.scan_line(model.spelled(weights)))
    expect found.map(reading => (reading.meter, "{reading.standing.name}")) == plain.turns(line)
  }
}

// Whether more letters can make a half-line fit. They may begin a syllable, close the last one
// first, or put a vowel after its closing consonant.
fn can_be_finished(meter: Meter, text: Str) -> Bool {
  count = syllables.scan(text).syllables.size
  model.every_pattern(meter).filter(pattern => pattern.size > count).any(pattern => {
    rest = model.spelled(pattern[count..])
    [copy rest, "n{rest}", "{rest[1..]}"].any(more => {
      finished = syllables.scan(text + more)
      finished.slip is none and finished.weights() == pattern
    })
  })
}

test "a line is sound so far only if it can be finished, and then costs at most a stop" (
  seed: u64,
) {
  var rng = random.new(seed)
  meter = model.random_meter(edit rng, "test")
  for start in [""] + model.every_line(3).map(model.spelled) {
    for last in ["ta", "ta ", "taa", "tan", "tan ", "tash", "taan", "tans", "tas-h"] {
      text = "{start} {last}"
      shown = readings(Poem.new([meter], [text]), 0, poem.scan_line(text))[0]
      is_sound_so_far =
        shown.standing is not :fit and not shown.alignment.feet.any(foot => foot.is_broken())
      if can_be_finished(meter, text) {
        expect is_sound_so_far or shown.alignment.cost <= 2
      } else {
        expect not is_sound_so_far
      }
    }
  }
}
