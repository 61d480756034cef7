import random
import ./helpers { weights_of }
import ./model

test "a row permits its form in just the feet that it lists" {
  [meter] = parse("# note\r\n\r\nmeter short one\r\n 1 3|u - -|a|b c\r\n2 3 | -- | d | e\r\n")
    else panic("there's one meter")
  first = Form { pattern: weights_of("u--"), name: "a", explanation: "b c" }
  second = Form { pattern: weights_of("--"), name: "d", explanation: "e" }
  expect meter == Meter { name: "short one", feet: [[first], [second], [first, second]] }
}

test "a table reads back as it was written, however its rows are laid out" (seed: u64) {
  var rng = random.new(seed), text = "", expected = List<Meter>()
  for number in 0..rng.below(4) {
    var meter = Meter { name: "meter {number}", feet: List.filled(1 + rng.below(12), List<Form>()) }
    text.add("meter {meter.name}\n")
    while meter.feet.any(forms => forms.is_empty()) {
      form = Form {
        pattern: model.random_weights(edit rng, 5),
        name: "{text.size}",
        explanation: "a #1",
      }

      var feet = List.filled_by(meter.feet.size, index => index).filter(_ => rng.below(3) == 0)
      if form.pattern.last() == :short { feet.retain(foot => foot < meter.feet.size - 1) }
      if feet.is_empty() { continue }

      rng.shuffle(edit feet)
      for foot in feet { meter.feet[foot].push(form) }
      cells: List<Text> = [
        feet.map(foot => "{foot + 1}").join(" "),
        model.signs(form.pattern),
        form.name,
        form.explanation,
      ]
      text.add(cells.join(["|", " | ", "\t|  "][rng.below(3)]))
      text.add(["\n", "\r\n", "\n\n", "\n # 1 | - | a | b\n"][rng.below(4)])
    }

    expected.push(meter)
  }

  expect parse(text) == expected
}

fn mistake_in(text: Str) -> (Size, MistakeKind)? {
  _ = parse(text) catch mistake { return (mistake.line_index, mistake.kind) }
  none
}

test "a mistake is reported with its line" {
  expect mistake_in("\nmeter ") == (1, :bad_heading)
  expect mistake_in("meter a\n1|-|x|y\nmeter a") == (2, :repeated_meter)
  expect mistake_in("1|-|x|y") == (0, :no_heading)
  expect mistake_in("meter a\n" + each("1|-|x", "1|-|x|", "1|-||y", "1|-|x|y|z")) == (1, :bad_row)
  expect mistake_in("meter a\n" + each("", "0", "-1", "1,2", "x") + "|-|x|y") == (1, :bad_feet)
  expect mistake_in("meter a\n1|" + each("", "u?-", "–") + "|x|y") == (1, :bad_pattern)
  expect mistake_in("meter a\n" + each("", "2|-|x|y", "1 9000000000|-|x|y")) == (0, :missing_foot)
  expect mistake_in("meter a\n1 2|-u|x|y") == (1, :short_ending)
}

test "a verse row lists patterns for each half, wherever it stands under its meter" {
  [meter] = parse("meter a\nverse\tu -,\t-|-\r\n1|-|x|y\n1|u-|x|y\n verse - | u- ")
    else panic("there's one meter")
  (long, iamb) = (weights_of("-"), weights_of("u-"))
  expect meter.verse_rows == [
    VerseRow { first: [iamb, long], second: [long] },
    VerseRow { first: [long], second: [iamb] },
  ]
}

test "a verse row needs two sides, each with patterns that the last foot permits" {
  (row, kind) = each(
    ("verse u-u- | uu-", MistakeKind.unknown_ending),
    ("verse u-u- |", MistakeKind.bad_verse_row),
    ("verse u-u-", MistakeKind.bad_verse_row),
    ("verse", MistakeKind.bad_verse_row),
    ("verse | u-u-", MistakeKind.bad_verse_row),
    ("verse u-- | u-- | u--", MistakeKind.bad_verse_row),
    ("verse u--, | u--", MistakeKind.bad_pattern),
    ("verse u-- | u-x", MistakeKind.bad_pattern),
    ("verse u--, u--u | u--", MistakeKind.unknown_ending),
    ("verse u-- u--- | u--", MistakeKind.unknown_ending),
  )
  text = starter_text().replace("meter tawil\n", "meter tawil\n{row}\n")
  expect mistake_in(text) == (text.lines().find(row) else panic("it was added"), kind)
}

expect mistake_in("verse - | -\nmeter a\n1|-|x|y") == (0, :no_heading)

test "a damaged table is refused, or has a form for every foot" (
  at: u16,
  removed: u8,
  added: Text,
) {
  text = starter_text()
  start = Int(at) % text.size
  found = parse(text[..start] + added + text[min(start + removed, text.size)..]) catch _ { return }
  expect found.all(meter => meter.feet.size > 0 and meter.feet.all(forms => forms.size > 0))
}
