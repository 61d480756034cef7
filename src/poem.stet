// Which meters each half-line of a poem fits, and how the others narrow that choice. A meter is
// named by its index in the table.
import ./meters { Meter }
import ./syllables { Scan, Weight, scan_line }
import ./unseen

// What the rules for verses need to know of a line. It's a half-line unless it's a note or blank.
// The rest is only of use if it fits a meter.
pub data Outline {
  is_half_line: Bool,
  rhyme: Text,
  last_feet: List<List<Weight>>,  // a pattern for each meter that it fits, in the same order
}

// Remembers what each line fits, so that a key costs little in a long poem.
pub type Poem {
  pub readonly meters: List<Meter>,
  pub readonly fits: List<List<Size>> = [],
  pub readonly outlines: List<Outline> = [],
  pub readonly texts: List<Text> = [],
  supports: List<Size>,  // how many half-lines fit each meter
}
  // What's remembered is never stale.
  claim @fits.size == @texts.size
  claim every at, text in @texts { @fits[at] == fitting(@meters, scan_line(text)) }
  claim @outlines.size == @texts.size
  claim every at, text in @texts { @outlines[at] == outline(@meters, @fits[at], text) }
  claim @supports.size == @meters.size
  claim every meter, count in @supports { count == @fits.count(line => line.has(meter)) }

pub fn Poem.new(take table: List<Meter>, lines: [Text]) -> Poem {
  var poem = Poem { supports: List.filled(table.size, 0), meters: table }
  poem.update(lines)
  poem
}

pub fn Poem.update(edit self, lines: [Text]) {
  claim @texts == lines and @meters == old @meters

  // Most keys change just one line, and then the others needn't be looked up or copied.
  if lines.size == @texts.size
      and @line_indexes().filter(line => lines[line] != @texts[line]) is [line] {
    found = fitting(@meters, scan_line(lines[line]))
    @outlines[line] = outline(@meters, found, lines[line])
    (@fits[line], @texts[line]) = (found, lines[line])
    @supports = count_supports(@fits, @meters.size)
    return
  }

  var known = Map<Text, Size>()
  for at, text in @texts {
    invariant every key, index in known { index < @texts.size and @texts[index] == key }

    known[text] = at
  }

  var fits = List<List<Size>>(), outlines = List<Outline>()
  for done, text in lines {
    invariant fits.size == done and outlines.size == done
    invariant every at in 0..done { fits[at] == fitting(@meters, scan_line(lines[at])) }
    invariant every at in 0..done { outlines[at] == outline(@meters, fits[at], lines[at]) }

    if known.get(text) is some(at) {
      fits.push(@fits[at])
      outlines.push(@outlines[at])
    } else {
      found = fitting(@meters, scan_line(text))
      outlines.push(outline(@meters, found, text))
      fits.push(found)
    }
  }

  (@fits, @outlines, @texts) = (fits, outlines, copy lines)
  @supports = count_supports(@fits, @meters.size)
}

fn count_supports(fits: [List<Size>], meter_count: Size) -> List<Size> {
  List.filled_by(meter_count, meter => fits.count(line => line.has(meter)))
}

// Lines that differ only in their unseen characters have the same weights, slip and rhyme.
pub proof fn unseen_changes_nothing(table: [Meter], fits: [Size], a: Str, b: Str) {
  require unseen.strip(a) == unseen.strip(b)
  claim if scan_line(a) returns first {
    if scan_line(b) returns second { first == second }
  }

  claim if outline(table, fits, a) returns first {
    if outline(table, fits, b) returns second { first == second }
  }
}

fn outline(table: [Meter], fits: [Size], text: Str) -> Outline {
  scanned = scan_line(text)
  Outline {
    is_half_line: scanned.is_half_line(),
    rhyme: syllables.rhyme(unseen.strip(text)),
    last_feet: fits.map(meter => {
      forms = table[meter].fit(scanned.weights()) else panic("it was found to fit")
      forms[forms.size - 1].pattern
    }),
  }
}

fn fitting(table: [Meter], scanned: Scan) -> List<Size> {
  claim every index: Size {
    result.has(index)
      == (index < table.size
        and scanned.slip is none
        and meters.can_divide(table[index], scanned.weights(), 0, 0))
  }

  if scanned.slip is not none { return [] }
  weights = scanned.weights()
  var found = List<Size>()
  for index, meter in table {
    if meter.fit(weights) is not none { found.push(index) }
  }

  found
}

// The pattern of a line's last foot, as it's drawn in a meter. It's none if the line doesn't fit.
pub fn Poem.last_foot(self, line: Size, meter: Size) -> [Weight]? {
  @outlines[line].last_feet[try @fits[line].find(meter)]
}

// How many half-lines fit a meter.
pub fn Poem.support(self, meter: Size) -> Size { @supports[meter] }

// Keeps those of the candidates that the most half-lines fit.
pub fn Poem.narrow(self, candidates: [Size]) -> List<Size> {
  claim every meter: Size {
    result.has(meter)
      == (candidates.has(meter)
        and every other in candidates { @support(other) <= @support(meter) })
  }

  // The student is never left with no meter, nor loses one that the whole poem agrees with.
  claim result.is_empty() == candidates.is_empty()
  claim every meter in candidates {
    if every line in @fits { line.is_empty() or line.has(meter) } { result.has(meter) }
  }

  best = candidates.max_by(meter => @support(meter)) else return []
  most = @support(best)
  candidates.filter(meter => @support(meter) == most)
}

// Every meter that a line fits, starting with those that the other lines favor.
pub fn Poem.ranked_fits(self, line: Size) -> List<Size> {
  require line < @fits.size
  claim every meter: Size { result.has(meter) == @fits[line].has(meter) }
  claim is_permutation(result, @fits[line])
  claim @narrow(@fits[line]).is_prefix_of(result)

  favored = @narrow(@fits[line])
  proof permutation_partition(
    @fits[line],
    meter => favored.has(meter),
    meter => not favored.has(meter),
  )
  favored + @fits[line].filter(meter => not favored.has(meter))
}

// The meters that the most half-lines fit, or none if no half-line fits any.
pub fn Poem.leading(self) -> List<Size> {
  most = @supports.max()
  @meter_indexes().filter(meter => @support(meter) > 0 and @support(meter) == most)
}

pub fn Poem.meter_indexes(self) -> List<Size> { List.filled_by(@meters.size, index => index) }

pub fn Poem.line_indexes(self) -> List<Size> { List.filled_by(@texts.size, index => index) }

pub fn Poem.names(self, indexes: [Size]) -> Text {
  indexes.map(index => @meters[index].name).join(" or ")
}
