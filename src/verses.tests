import random
import ./helpers { starter_meters }
import ./meters { Meter }
import ./model { Model }
import ./reading
import ./syllables

fn verses_of(lines: [Text]) -> Verses { check(Poem.new(starter_meters(), lines)) }

fn halves_of(lines: [Text]) -> Text {
  verses_of(lines).halves.map(half => half?.name else "-").join(" ")
}

test "half-lines pair off in order, even if they're misspelled" {
  odd = each("laa", "laax", "sh", "é", "laa # note")
  expect halves_of(["laa", odd, odd, "laa", odd]) == "first second first second unpaired"
}

test "pairing starts afresh after a note, or a line with only silent characters" {
  gap = each("", " \t", "... - !", "\u{a0}", "# laa", "  #")
  expect halves_of([gap, "laa", gap, "laa", "laa", gap]) == "- unpaired - first second -"
}

fn random_poem(edit rng: random.Rng) -> Model {
  table = model.random_table(edit rng)
  Model { table, lines: List.filled_by(1 + rng.below(14), _ => model.random_line(edit rng, table)) }
}

test "with any table, the halves, the marks and the problems are the slow model's" (seed: u64) {
  var rng = random.new(seed)
  for _ in 0..10 {
    plain = random_poem(edit rng)
    found = check(Poem.new(plain.table, plain.lines.map(model.spelled)))
    for line, half in found.halves { expect (half?.name else "") == plain.half(line) }
    expect found.marks.map(marks => marks.map(mark => "{mark.name}?")) == plain.marks_by_line()
    expect found.problems == plain.problems()
  }
}

test "verse rows never change which meters fit, are listed or are nearest" (seed: u64) {
  var rng = random.new(seed)
  plain = random_poem(edit rng)
  lines = plain.lines.map(model.spelled)
  with_rows = Poem.new(plain.table, lines)
  without = Poem.new(plain.table.map(meter => Meter { ..meter, verse_rows: [] }), lines)
  expect with_rows.outlines == without.outlines and with_rows.own_meters() == without.own_meters()
  for line, text in lines {
    scanned = syllables.scan_line(text)
    expect reading.readings(with_rows, line, scanned) == reading.readings(without, line, scanned)
  }
}
