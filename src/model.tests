// A slow, plain model of the rules, and small inputs to try it on. It shares no code with the
// program that it checks.
import random { Rng }
import ./meters { Form, Meter, VerseRow }
import ./syllables { Weight }

// Every way to choose a form for each foot, with those that come first in the table first.
pub fn every_choice(meter: Meter) -> List<List<Form>> {
  var choices: List<List<Form>> = [[]]
  for forms in meter.feet {
    choices = choices.flat_map(start => forms.map(form => start + [form]))
  }

  choices
}

pub fn every_pattern(meter: Meter) -> List<List<Weight>> {
  every_choice(meter).map(forms => forms.flat_map(form => form.pattern))
}

fn differences(a: [Weight], b: [Weight]) -> Int {
  var row = List.filled_by(b.size + 1, count => Int(count))
  for i, left in a {
    var next: List<Int> = [i + 1]
    for j, right in b {
      next.push(min(row[j] + if left == right { 0 } else { 1 }, min(row[j + 1], next[j]) + 1))
    }

    row = next
  }

  row[b.size]
}

// The weights of a half-line that's typed with these, since its last syllable counts as long.
pub fn heard(typed: [Weight]) -> List<Weight> {
  if typed.is_empty() { [] } else { typed[..typed.size - 1] + [Weight.long] }
}

// Counts the differences from each pattern, and from each start of one. A break costs 2, and
// stopping early costs 3. A last syllable that's typed short may still become long, but one that's
// typed long stays so.
pub fn model_cost(meter: Meter, typed: [Weight]) -> Int? {
  every_pattern(meter)
    .flat_map(pattern => {
      stopping = List.filled_by(pattern.size, size => {
        last = if typed.last() == :long and pattern[size] is :short { 1 } else { 0 }
        2 * (differences(typed[..typed.size - 1], pattern[..size]) + last) + 3
      })

      stopping + [2 * differences(heard(typed), pattern)]
    })
    .min()
}

// Every way to type from one to `most` syllables.
pub fn every_line(most: Int) -> List<List<Weight>> {
  var lines = List<List<Weight>>(), longest: List<List<Weight>> = [[:short], [:long]]
  for _ in 0..most {
    lines.append(longest)
    longest = longest.flat_map(rest => Weight.all.map(first => [first] + rest))
  }

  lines
}

// Its feet are few and short, so that its forms often overlap, and two meters often share a line.
pub fn random_meter(edit rng: Rng, name: Str) -> Meter {
  var feet = List<List<Form>>()
  foot_count = 1 + rng.below(3)
  for foot in 1..=foot_count {
    var forms = List<Form>()
    for number in 0..=rng.below(4) {
      var pattern = random_weights(edit rng, 3)
      if foot == foot_count { pattern[pattern.size - 1] = :long }
      forms.push(Form { pattern, name: "form {foot}.{number}", explanation: "why {foot}.{number}" })
    }

    feet.push(forms)
  }

  last = feet[foot_count - 1]
  verse_rows = List.filled_by(rng.below(5), _ => {
    VerseRow { first: random_side(edit rng, last), second: random_side(edit rng, last) }
  })

  Meter { name, feet, verse_rows }
}

pub fn random_side(edit rng: Rng, forms: [Form]) -> List<List<Weight>> {
  List.filled_by(1 + rng.below(2), _ => forms[rng.below(forms.size)].pattern)
}

// Most are in the table's first meter, with either rhyme. The rest are blank or may be anything.
pub fn random_line(edit rng: Rng, table: [Meter]) -> List<Weight> {
  if rng.below(8) == 0 { return [] }
  if rng.below(6) == 0 { return random_weights(edit rng, 5) }
  patterns = every_pattern(table[if rng.below(6) == 0 { rng.below(table.size) } else { 0 }])
  pattern = patterns[rng.below(patterns.size)]
  pattern[..pattern.size - 1] + random_weights(edit rng, 1)
}

pub fn random_weights(edit rng: Rng, most: Int) -> List<Weight> {
  var weights = List<Weight>()
  for _ in 0..=rng.below(most) {
    weights.push(if rng.below(3) == 0 { :short } else { :long })
  }

  weights
}

pub fn random_table(edit rng: Rng) -> List<Meter> {
  var table = List<Meter>()
  for number in 0..=rng.below(7) { table.push(random_meter(edit rng, "m{number}")) }
  table
}

pub fn signs(weights: [Weight]) -> Text {
  weights.map(weight => if weight is :short { "u" } else { "-" }).join("")
}

// A meter as it's typed into the table.
pub fn written(meter: Meter) -> Text {
  var text = "meter {meter.name}\n"
  for foot, forms in meter.feet {
    for form in forms {
      text.add("{foot + 1} | {signs(form.pattern)} | {form.name} | {form.explanation}\n")
    }
  }

  for row in meter.verse_rows {
    text.add("verse {row.first.map(signs).join(", ")} | {row.second.map(signs).join(", ")}\n")
  }

  text
}

// A half-line that's recited with these weights.
pub fn spelled(weights: [Weight]) -> Text {
  weights.map(weight => if weight is :short { "ta" } else { "naa" }).join(" ")
}

// A poem as the model sees it, with its weights as they're typed. A blank line has none.
pub data Model { table: List<Meter>, lines: List<List<Weight>> }

fn Model.indexes(self) -> List<Size> { List.filled_by(@table.size, index => index) }

pub fn Model.support(self, meter: Size) -> Int {
  patterns = every_pattern(@table[meter])
  @lines.count(typed => patterns.has(heard(typed)))
}

pub fn Model.fits(self, line: Size) -> List<Size> {
  @indexes().filter(meter => every_pattern(@table[meter]).has(heard(@lines[line])))
}

fn Model.most_supported(self, meters: [Size]) -> List<Size> {
  most = meters.map(meter => @support(meter)).max()
  meters.filter(meter => @support(meter) > 0 and @support(meter) == most)
}

pub fn Model.own_meters(self) -> List<Size> { @most_supported(@indexes()) }

pub fn Model.favored(self, line: Size) -> List<Size> { @most_supported(@fits(line)) }

// Whether a line that fits nothing is the start of a longer one in a meter of the poem's.
pub fn Model.begins_own(self, line: Size, meter: Size) -> Bool {
  typed = @lines[line]
  last = typed.size - 1
  @fits(line).is_empty()
    and @own_meters().has(meter)
    and every_pattern(@table[meter]).any(pattern => {
      pattern.size > typed.size
        and pattern[..last] == typed[..last]
        and (pattern[last] is :long or typed[last] is :short)
    })
}

// The meters that Tab goes through, in order, each with "fit", "nearest" or "miss".
pub fn Model.turns(self, line: Size) -> List<(Size, Text)> {
  if @lines[line].is_empty() { return [] }
  (fits, favored) = (@fits(line), @favored(line))
  if fits.is_empty() {
    costs = @table.map(meter => model_cost(meter, @lines[line]) else panic("a meter has a pattern"))
    by_cost = @indexes().sorted_by(meter => (costs[meter], -@support(meter), meter))
    begun = @indexes().filter(meter => @begins_own(line, meter))
    nearest = if begun.is_empty() {
      by_cost.filter(meter => costs[meter] == costs.min())
    } else {
      begun
    }

    return nearest.map(meter => (meter, "nearest"))
      + by_cost.filter(meter => not nearest.has(meter)).map(meter => (meter, "miss"))
  }

  own_meters = @own_meters()
  others = if own_meters.any(meter => fits.has(meter)) { [] } else { own_meters }
  fits.sorted_by(meter => not favored.has(meter)).map(meter => (meter, "fit"))
    + others.map(meter => (meter, "miss"))
}

// "first", "second" or "unpaired", or "" for a blank line.
pub fn Model.half(self, line: Size) -> Text {
  if @lines[line].is_empty() { return "" }
  start = (@lines[..line].find_last_where(typed => typed.is_empty()) else -1) + 1
  if (line - start) % 2 == 1 { return "second" }
  if line + 1 < @lines.size and @lines[line + 1].size > 0 { "first" } else { "unpaired" }
}

// A half-line whose ending and rhyme are checked.
data Checked { line: Size, is_first: Bool, foot: List<Weight>, rhyme: Text }

fn Model.checked(self, meter: Meter) -> List<Checked> {
  var found = List<Checked>()
  choices = every_choice(meter)
  for line, typed in @lines {
    forms = choices.first_where(forms => forms.flat_map(form => form.pattern) == heard(typed))
      else continue
    if @half(line) == "unpaired" { continue }
    found.push(Checked {
      line,
      is_first: @half(line) == "first",
      foot: forms[forms.size - 1].pattern,
      rhyme: if typed.last() == :short { "taa" } else { "naa" },
    })
  }

  found
}

fn Checked.keeps(self, row: VerseRow, rhyme: Str?) -> Bool {
  (@is_first and row.first.has(@foot))
    or (row.second.has(@foot) and (not @is_first or rhyme is none or rhyme == @rhyme))
}

// Of the rows that are kept most, each half-line from the top strikes out those that it doesn't
// keep, until one would strike them all out.
fn poem_row(rows: [VerseRow], checked: [Checked], rhyme: Str?) -> VerseRow {
  most = rows.map(row => checked.count(half => half.keeps(row, rhyme))).max()
  var left = rows.filter(row => checked.count(half => half.keeps(row, rhyme)) == most)
  for half in checked {
    if not left.any(row => half.keeps(row, rhyme)) { break }
    left.retain(row => half.keeps(row, rhyme))
  }

  left[0]
}

// The marks that stand beside each line.
pub fn Model.marks_by_line(self) -> List<List<Text>> {
  own_meters = @own_meters()
  var found = List.filled(@lines.size, List<Text>())
  for line in 0..@lines.size {
    fits = @fits(line)
    if fits.size > 0 and own_meters.all(meter => not fits.has(meter)) { found[line].push("meter?") }
  }

  if own_meters.size != 1 or @table[own_meters[0]].verse_rows.is_empty() { return found }
  checked = @checked(@table[own_meters[0]])
  rhymes = checked.filter(half => not half.is_first).map(half => half.rhyme)
  rhyme = rhymes.first_where(one => {
    rhymes.all(other => rhymes.count(it => it == one) >= rhymes.count(it => it == other))
  })

  row = poem_row(@table[own_meters[0]].verse_rows, checked, rhyme)
  for half in checked {
    if not half.keeps(row, rhyme) { found[half.line].push("ending?") }
    if not half.is_first and half.rhyme != rhyme { found[half.line].push("rhyme?") }
  }

  found
}

pub fn Model.problems(self) -> List<Size> {
  found = @marks_by_line()
  List.filled_by(@lines.size, line => Size(line)).filter(line => {
    found[line].size > 0 or (@lines[line].size > 0 and @fits(line).is_empty())
  })
}
