import ./helpers {
  kamil_line, kamil_or_rajaz_line, rajaz_line, starter_meters, tawil_line, unseen_chars,
}

// The meters that are left for the first line.
fn choice(lines: [Text]) -> Text {
  poem = Poem.new(starter_meters(), lines)
  poem.names(poem.narrow(poem.fits(0)))
}

test "other lines narrow the choice" {
  expect choice([kamil_or_rajaz_line]) == "kamil or rajaz"
  expect choice([kamil_or_rajaz_line, kamil_line]) == "kamil"
  expect choice([kamil_or_rajaz_line, rajaz_line]) == "rajaz"
}

test "a line that fits neither meter, or a tie, leaves the choice open" {
  expect choice([kamil_or_rajaz_line, each("", "laa", "xyz", tawil_line)]) == "kamil or rajaz"
  expect choice([kamil_or_rajaz_line, kamil_line, rajaz_line]) == "kamil or rajaz"
}

test "one stray line doesn't outweigh the rest, and keeps its own meter" {
  expect choice([kamil_or_rajaz_line, kamil_line, rajaz_line, kamil_line]) == "kamil"
  expect choice([rajaz_line, kamil_line, kamil_line]) == "rajaz"
}

test "a note or a line with a slip fits nothing, even if its start would" {
  expect choice([each("# {tawil_line}", "{tawil_line} lae")]) == ""
  expect Poem.new(starter_meters(), ["laa"]).own_meters().is_empty()
}

test "changing one line leaves the poem as a fresh look would find it" {
  var lines: List<Text> = [kamil_line, "", kamil_or_rajaz_line]
  var poem = Poem.new(starter_meters(), lines)
  lines[each(0..3)] = each("", "laax", kamil_line, tawil_line)
  poem.update(lines)
  expect poem == Poem.new(starter_meters(), lines)
}

test "what's remembered is what a fresh look would find" (versions: List<List<u8>>) {
  samples = ["", "laa", kamil_line, kamil_or_rajaz_line, rajaz_line, tawil_line]
  var poem = Poem.new(starter_meters(), [])
  for version in versions {
    lines = version.map(pick => "{samples[pick % 6]}")
    poem.update(lines)
    expect poem.outlines == lines.map(text => outline(poem.meters, scan_line(text)))
    expect poem.outlines == lines.map(text => Poem.new(poem.meters, [text]).outlines[0])
  }
}

test "beyond ASCII, any character that isn't a space or unseen is a slip" {
  for code in u32(128)..0x10000 {
    char = Char.of(code) else continue
    is_passed_over = char.is_space() or unseen_chars.chars.has(char)
    expect (code, scan_line("laa{char}").slip is none) == (code, is_passed_over)
  }
}
