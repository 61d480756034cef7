// Which meters each half-line of a poem fits, and how the others narrow that choice. A meter is
// named by its index in the table.
import ./meters { Meter }
import ./syllables { Scan, Weight, scan_line }
import ./unseen

// What's remembered of a line: the meters that it fits, and what the rules for verses need to know.
pub data Outline {
  is_half_line: Bool,
  rhyme: Text,
  fits: List<Size>,
  last_feet: List<List<Weight>>,  // a pattern for each of `fits`
}

// Remembers what each line fits, so that a key costs little in a long poem.
pub type Poem {
  pub readonly meters: List<Meter>,
  pub readonly outlines: List<Outline> = [],
  pub readonly texts: List<Text> = [],
  supports: List<Size>,  // how many half-lines fit each meter
}
  // What's remembered is never stale.
  claim @outlines.size == @texts.size
  claim every at, text in @texts { @outlines[at] == outline(@meters, scan_line(text)) }
  claim @supports.size == @meters.size
  claim every meter, count in @supports { count == @outlines.count(line => line.fits.has(meter)) }

pub fn Poem.new(take table: List<Meter>, lines: [Text]) -> Poem {
  var poem = Poem { supports: List.filled(table.size, 0), meters: table }
  poem.update(lines)
  poem
}

pub fn Poem.update(edit self, lines: [Text]) {
  claim @texts == lines and @meters == old @meters

  // Most keys change just one line, and then the others needn't be looked up or copied.
  if lines.size == @texts.size
      and @line_indexes().filter(line => lines[line] != @texts[line]) is [line] {
    (@outlines[line], @texts[line]) = (outline(@meters, scan_line(lines[line])), lines[line])
  } else {
    (@outlines, @texts) = (@outlines_of(lines), copy lines)
  }

  @supports = count_supports(@outlines, @meters.size)
}

// Only the lines that are new to the poem are scanned.
fn Poem.outlines_of(self, lines: [Text]) -> List<Outline> {
  claim result.size == lines.size
  claim every at, text in lines { result[at] == outline(@meters, scan_line(text)) }

  var known = Map<Text, Size>()
  for at, text in @texts {
    invariant every key, index in known { index < @texts.size and @texts[index] == key }

    known[text] = at
  }

  lines.map(text => {
    if known.get(text) is some(at) { @outlines[at] } else { outline(@meters, scan_line(text)) }
  })
}

fn count_supports(outlines: [Outline], meter_count: Size) -> List<Size> {
  List.filled_by(meter_count, meter => outlines.count(line => line.fits.has(meter)))
}

// Lines that differ only in their unseen characters have the same weights, slip, rhyme, meters and
// last feet.
pub proof fn unseen_changes_nothing(table: [Meter], a: Str, b: Str) {
  require unseen.strip(a) == unseen.strip(b)
  claim if scan_line(a) returns first {
    if scan_line(b) returns second { first == second }
  }

  claim if outline(table, scan_line(a)) returns first {
    if outline(table, scan_line(b)) returns second { first == second }
  }
}

fn outline(table: [Meter], scanned: Scan) -> Outline {
  claim every index: Size {
    result.fits.has(index)
      == (index < table.size
        and scanned.slip is none
        and meters.can_divide(table[index], scanned.weights(), 0, 0))
  }

  var fits = List<Size>(), last_feet = List<List<Weight>>()
  if scanned.slip is none {
    weights = scanned.weights()
    for index, meter in table {
      forms = meter.fit(weights) else continue
      fits.push(index)
      last_feet.push(forms[forms.size - 1].pattern)
    }
  }

  Outline { is_half_line: scanned.is_half_line(), rhyme: scanned.rhyme, fits, last_feet }
}

// The meters that a line fits, in the table's order.
pub fn Poem.fits(self, line: Size) -> [Size] { @outlines[line].fits }

// The pattern of a line's last foot, as it's drawn in a meter. It's none if the line doesn't fit.
pub fn Poem.last_foot(self, line: Size, meter: Size) -> [Weight]? {
  @outlines[line].last_feet[try @fits(line).find(meter)]
}

// How many half-lines fit a meter.
pub fn Poem.support(self, meter: Size) -> Size { @supports[meter] }

// Keeps those of the candidates that the most half-lines fit.
pub fn Poem.narrow(self, candidates: [Size]) -> List<Size> {
  claim every meter: Size {
    result.has(meter)
      == (candidates.has(meter)
        and every other in candidates { @support(other) <= @support(meter) })
  }

  // The student is never left with no meter, nor loses one that the whole poem agrees with.
  claim result.is_empty() == candidates.is_empty()
  claim every meter in candidates {
    if every line in @outlines { line.fits.is_empty() or line.fits.has(meter) } {
      result.has(meter)
    }
  }

  best = candidates.max_by(meter => @support(meter)) else return []
  most = @support(best)
  candidates.filter(meter => @support(meter) == most)
}

// Every meter that a line fits, starting with those that the other lines favor.
pub fn Poem.ranked_fits(self, line: Size) -> List<Size> {
  require line < @outlines.size
  claim every meter: Size { result.has(meter) == @fits(line).has(meter) }
  claim is_permutation(result, @fits(line))
  claim @narrow(@fits(line)).is_prefix_of(result)

  favored = @narrow(@fits(line))

  // Those that are favored and those that aren't make up the whole.
  proof permutation_partition(
    @fits(line),
    meter => favored.has(meter),
    meter => not favored.has(meter),
  )
  favored + @fits(line).filter(meter => not favored.has(meter))
}

// The poem's own meters are those that the most half-lines fit. It has none if no line fits any.
pub fn Poem.own_meters(self) -> List<Size> {
  most = @supports.max()
  @meter_indexes().filter(meter => @support(meter) > 0 and @support(meter) == most)
}

pub fn Poem.meter_indexes(self) -> List<Size> { List.filled_by(@meters.size, index => index) }

pub fn Poem.line_indexes(self) -> List<Size> { List.filled_by(@texts.size, index => index) }

pub fn Poem.names(self, indexes: [Size]) -> Text {
  indexes.map(index => @meters[index].name).join(" or ")
}
