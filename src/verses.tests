import ./helpers { starter_meters }

fn verses_of(lines: [Text]) -> Verses { check(Poem.new(starter_meters(), lines)) }

fn halves_of(lines: [Text]) -> Text {
  verses_of(lines).halves.map(half => half?.name else "-").join(" ")
}

test "half-lines pair off in order, even if they're misspelled" {
  odd = each("laa", "laax", "sh", "é", "laa # note")
  expect halves_of(["laa", odd, odd, "laa", odd]) == "first second first second unpaired"
}

test "pairing starts afresh after a note, or a line with only silent characters" {
  gap = each("", " \t", "... - !", "\u{a0}", "# laa", "  #")
  expect halves_of([gap, "laa", gap, "laa", "laa", gap]) == "- unpaired - first second -"
}
