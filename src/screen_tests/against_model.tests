// Presses keys in the editor, with a generated table, and after each one compares what's drawn for
// every line with what the slow model expects.
import random { Rng }
import system { FakeDisk }
import ../keyboard { backspace, ctrl_e, ctrl_t, ctrl_v, down, page_down, pasted, shift_tab, up }
import ../meters { Form, Meter }
import ../model { Model }
import ../syllables { Weight }
import ./driver { Drawn, Editor, drawn, rows_of }

with Fs, Disk, FileInfo, FileControl = FakeDisk.new()

const most_lines = 4
const most_syllables = 6

type Action = add_short | add_long | delete | new_line | up | down | next | previous | add_meter

// What the student has done so far. The cursor is always at the end of its line.
type Student { table: List<Meter>, typed: List<List<Weight>>, line: Size = 0, tabs: Int = 0 }

fn Student.poem(self) -> Model { Model { table: @table, lines: @typed } }

// Returns the keys to press, which are none if the action isn't possible now.
fn Student.act(edit self, action: Action, edit rng: Rng) -> Text {
  (line, typed, table) = (@line, copy @typed, copy @table)
  keys: Text = match action {
    :add_short | :add_long if typed[line].size < most_syllables => {
      weight: Weight = if action is :add_short { :short } else { :long }
      @typed[line].push(weight)
      "{model.spelled([weight])} "
    }
    :delete if typed[line].last() is some(weight) => {
      _ = @typed[line].pop()
      backspace.repeat(model.spelled([weight]).size + 1)
    }
    :new_line if typed.size < most_lines => {
      @line += 1
      @typed.insert(@line, [])
      "\r"
    }
    :up | :down => {
      @line = (line + if action is :up { -1 } else { 1 }).clamp(0, typed.size - 1)
      if action is :up { up + ctrl_e } else { down + ctrl_e }
    }
    :next | :previous => {
      @tabs += if action is :next { 1 } else { -1 }
      if action is :next { "\t" } else { shift_tab }
    }
    :add_meter if table.size < 8 => {
      meter = model.random_meter(edit rng, "m{table.size}")
      @table.push(meter)
      ctrl_t + page_down.repeat(20) + pasted(model.written(meter)) + ctrl_t
    }
    else => ""
  }

  if @line != line or @typed != typed or @table != table { @tabs = 0 }
  keys
}

// Returns what's drawn for each of `count` lines, which is all that's above the panel, and the rows
// of the panel.
fn read_screen(screen: Str, count: Size) -> (List<Drawn>, List<Text>) {
  rows = screen.lines().map(row => "{row}")
  rule = rows.find_where(row => row.starts_with("─")) else panic("there's no panel")
  numbers = List.filled_by(count, line => line + 1)
  expect numbers.flat_map(number => rows_of(screen, number))
    == rows[1..rule].filter(row => not row.is_empty())
  (numbers.map(number => drawn(screen, number)), copy rows[rule + 1..])
}

fn expected_side(poem: Model, line: Size, shown: Size, standing: Str) -> List<Text> {
  var rows = List<Text>()
  for (meter, kind) in poem.turns(line) {
    if kind != "fit" { continue }
    name = if poem.favored(line).has(meter) { "m{meter}" } else { "(m{meter})" }
    rows.push(if meter == shown { "▸ {name}" } else { name })
  }

  if rows.is_empty() { rows.push("no fit") }
  if standing == "nearest" { rows.push("▸ near m{shown}") }
  if standing == "miss" { rows.push("▸ not m{shown}") }
  rows + poem.marks_by_line()[line]
}

fn first_division(meter: Meter, weights: [Weight]) -> List<Form> {
  model.every_choice(meter).first_where(forms => forms.flat_map(form => form.pattern) == weights)
    else panic("it doesn't fit")
}

// `rows` are the text, its syllables, their signs and any pointers, all without spaces.
fn check_notation(rows: [Text], poem: Model, line: Size, shown: Size, is_fit: Bool) {
  (meter, typed) = (poem.table[shown], poem.lines[line])
  weights = model.heard(typed)
  expect rows[1].replace("│", "").replace("(?)", "").trim_suffix("...") == rows[0]
  if is_fit {
    feet = first_division(meter, weights).map(form => model.signs(form.pattern))
    expect rows[2..] == [feet.join("│")]
  } else {
    expect rows[2].replace("│", "").replace("(u)", "").replace("(-)", "") == model.signs(weights)
    breaks = rows.get(3)?.size else 0
    stops = rows[1].count("...")
    if poem.begins_own(line, shown) {
      expect breaks == 0 and stops == 1
    } else {
      expect 2 * breaks + 3 * stops == model.model_cost(meter, typed)
    }
  }
}

fn check_panel(rows: [Text], meter: Meter, weights: [Weight], standing: Str) {
  match standing {
    "nearest" => expect rows[0].starts_with(" No meter fits. The nearest is {meter.name},")
    "miss" => expect rows[0].contains(" Read as {meter.name},")
    else => {
      expect rows[0].starts_with(" Fits {meter.name}.")
      feet = rows.filter(row => row.starts_with(" foot ")).map(row => row.words().list().join(" "))
      for at, form in first_division(meter, weights) {
        expect feet[at]
          == "foot {at + 1} {model.signs(form.pattern)} {form.name} {form.explanation}"
      }
    }
  }
}

// The panel names just the feet that have a ^ under them. `rows` are as they were drawn.
fn check_broken_feet(verdict: Str, rows: [Text]) {
  (signs, pointers) = (rows[2].char_list(), rows.get(3)?.char_list() else [])
  var broken = List<Text>()
  for column, pointer in pointers {
    if pointer == '^' {
      broken.push_unique("{1 + signs[..column].count(sign => sign == '│')}")
    }
  }

  expect verdict.ends_with(match broken.size {
    0 => " is sound so far."
    1 => " breaks in foot {broken[0]}."
    else => " breaks in feet {broken.join(", ")}."
  })
}

// The title bar names just the meters that the most half-lines fit, with the count for each.
fn check_title(title: Str, poem: Model) {
  words = title.replace(",", "").words().map(word => "{word}")
  own_meters = poem.own_meters()
  expect words.filter(word => word.starts_with("m")) == own_meters.map(meter => "m{meter}")
  expect words.filter_map(word => word.to_int()).first()
    == own_meters.first().map(meter => poem.support(meter))
  expect words.has("each") == (own_meters.size > 1)
}

// A folded line has just its text, and all of `side` on the same row if there's room.
fn check_folded(line: Drawn, typed: [Weight], side: [Text]) {
  (text, joined) = (typed.map(weight => "{model.spelled([weight])} ").join(""), side.join("  "))
  expect line.left.size == 1
  if "  1 {text} {joined}".char_count() <= 80 {
    expect line.side == [joined]
  } else {
    expect line.side == side
  }
}

fn check_screen(screen: Str, student: Student, is_folded: Bool) {
  poem = student.poem()
  (lines, panel) = read_screen(screen, poem.lines.size)
  expect screen.contains("The meter table is partial")
  check_title(screen.lines()[0], poem)
  for line, typed in poem.lines {
    if typed.is_empty() {
      expect lines[line] == Drawn {}
      continue
    }

    turns = poem.turns(line)
    (meter, standing) =
      turns[if line == student.line { student.tabs.floor_mod(turns.size) } else { 0 }]
    packed = lines[line].left.map(row => row.replace(" ", ""))
    expect packed[0] == model.spelled(typed).replace(" ", "")
    side = expected_side(poem, line, meter, standing)
    if is_folded and line != student.line and standing == "fit" {
      check_folded(lines[line], typed, side)
      continue
    }

    expect lines[line].side == side
    check_notation(packed, poem, line, meter, standing == "fit")
    if line == student.line {
      check_panel(panel, poem.table[meter], model.heard(typed), standing)
      if standing != "fit" { check_broken_feet(panel[0], lines[line].left) }
    }
  }
}

// Two editors get the same keys, but one of them is also folded and unfolded now and then.
test "after each key, every line is drawn as the model expects" (seed: u64) {
  set_time_limit(120s)
  var rng = random.new(seed)
  var student = Student { table: model.random_table(edit rng), typed: [[]] }
  table = student.table.map(model.written).join("")
  var editor = Editor.new([], table, size: (80, 56))
  var folding = Editor.new([], table, size: (80, 56)), is_folded = false
  actions = Action.all[..] + [Action.add_long, Action.add_long, Action.next]
  for _ in 0..30 {
    var keys = student.act(actions[rng.below(actions.size)], edit rng)
    never_folded = editor.frame_after(keys)
    check_screen(never_folded.text(), student, is_folded: false)

    if rng.below(4) == 0 { (keys, is_folded) = (keys + ctrl_v, not is_folded) }
    frame = folding.frame_after(keys)
    if is_folded {
      check_screen(frame.text(), student, is_folded)
      count = student.typed.size
      expect read_screen(frame.text(), count).1 == read_screen(never_folded.text(), count).1
    } else {
      expect frame.runs() == never_folded.runs() and frame.cursor == never_folded.cursor
    }
  }
}
