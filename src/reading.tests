import random
import ./helpers {
  can_be_finished, kamil_line, kamil_or_rajaz_line, rajaz_line, starter_meters, tawil_line,
}
import ./model { Model }

// The readings of the first line.
fn readings_of(lines: [Text]) -> List<(Text, Standing)> {
  poem = Poem.new(starter_meters(), lines)
  readings(poem, 0, syllables.scan_line(lines[0]))
    .map(reading => (poem.names([reading.meter]), reading.standing))
}

test "a line that fits nothing is read in every meter, the nearest first" {
  found = readings_of(["qifaa nabkii min dhikraa Habiibin wa-manzili"])
  expect found.size == 5 and found[0] == ("tawil", :nearest) and found[1].1 == :miss
}

test "the poem decides between meters that are equally near" {
  broken = kamil_or_rajaz_line.replace("khayri", "khayrii")
  expect readings_of([broken, kamil_line])[0] == ("kamil", :nearest)
  expect readings_of([broken, rajaz_line])[0] == ("rajaz", :nearest)
}

test "a line in another meter can also be read in the poem's" {
  expect readings_of([kamil_line, tawil_line, tawil_line]) == [("kamil", :fit), ("tawil", :miss)]
  expect readings_of([kamil_line, tawil_line]) == [("kamil", :fit)]
}

test "there's nothing to read in a blank line, past a slip, or with an empty table" {
  expect readings_of([each("", "# title", "qifaa nebki")]).is_empty()
  expect readings(Poem.new([], ["laa"]), 0, syllables.scan_line("laa")).is_empty()
}

test "with any table, each line has the readings that a slow search finds" (seed: u64) {
  var rng = random.new(seed)
  table = model.random_table(edit rng)
  lines = model.every_line(6).filter(_ => rng.below(12) == 0)
  plain = Model { table, lines }
  poem = Poem.new(table, lines.map(model.spelled))
  for line, weights in lines {
    found = readings(poem, line, syllables.scan_line(model.spelled(weights)))
    expect found.map(reading => (reading.meter, "{reading.standing.name}")) == plain.turns(line)
  }
}

// Short half-lines, with each kind of ending.
fn short_starts() -> List<Text> {
  endings = ["ta", "ta ", "taa", "tan", "tan ", "tash", "taan", "tans", "tas-h"]
  ([""] + model.every_line(3).map(model.spelled)).flat_map(
    start => endings.map(last => "{start} {last}")
  )
}

test "a line is sound so far only if it can be finished, and then costs at most a stop" (
  seed: u64,
) {
  var rng = random.new(seed)
  meter = model.random_meter(edit rng, "test")
  for text in short_starts() {
    shown = readings(Poem.new([meter], [text]), 0, syllables.scan_line(text))[0]
    is_sound_so_far = shown.standing is not :fit and not shown.alignment.is_broken()
    if can_be_finished(meter, text) {
      expect is_sound_so_far or shown.alignment.cost <= 2
    } else {
      expect not is_sound_so_far
    }
  }
}

test "a line that can be finished in its poem's meter is first shown so, and doesn't fit" (
  seed: u64,
) {
  var rng = random.new(seed)
  table = model.random_table(edit rng)
  others = List.filled_by(1 + rng.below(2), _ => {
    patterns = model.every_pattern(table[rng.below(table.size)])
    model.spelled(patterns[rng.below(patterns.size)])
  })

  own_meters = Poem.new(table, others).own_meters()
  for text in short_starts() {
    scanned = syllables.scan_line(text)
    if table.any(meter => model.every_pattern(meter).has(scanned.weights())) { continue }
    begun = own_meters.filter(meter => can_be_finished(table[meter], text))
    if begun.is_empty() { continue }

    poem = Poem.new(table, [text] + others)
    nearest = readings(poem, 0, scanned)[..begun.size]
    expect nearest.map(reading => reading.meter) == begun
    expect nearest.all(reading => not reading.alignment.is_broken())
    expect nearest.all(reading => reading.standing is :nearest) and poem.fits(0).is_empty()
  }
}

test "no start of a line that the starter table permits is shown broken in a poem like it" {
  table = starter_meters()
  meter = each(0..5)
  patterns = model.every_pattern(table[meter])
  sample = patterns.first_where(
    pattern => table.count(other => other.fit(pattern) is not none) == 1
  ) else panic("each meter has a line of its own")
  starts = Set.of(patterns.flat_map(pattern => {
    List.filled_by(pattern.size - 1, last => model.spelled(pattern[..=last]))
  }))

  for text in starts {
    poem = Poem.new(table, [text, model.spelled(sample)])
    shown = readings(poem, 0, syllables.scan_line(text))[0]
    expect shown.standing is :fit or shown.meter == meter
    expect not shown.alignment.is_broken()
  }
}
