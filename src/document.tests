import extra/tui { Key }

fn after_keys(text: Str, keys: [Key]) -> Document {
  var document = Document.new(text)
  for key in keys { _ = document.handle(:key(key, :plain)) }
  document
}

test "Enter splits a line, and Backspace joins it again" {
  expect after_keys("ab", [:right, :enter]).lines() == ["a", "b"]
  expect after_keys("ab", [:right, :enter, :backspace]).lines() == ["ab"]
}

test "Home and End stay in the line" {
  expect after_keys("ab\ncd\nef", [:down, :end, :char('!'), :home, :char('?')]).text()
    == "ab\n?cd!\nef"
}

test "Up and Down keep the column where they can, and stop at the ends" {
  expect after_keys("abc\nd\nefg", [:end, :down]).line_head() == "d"
  expect after_keys("abc\ndef", [:right, :down, :down]).line_head() == "d"
  expect after_keys("abc\ndef", [:right, :page_down, :up, :up]).line_head() == "a"
}

test "the cursor never lands inside a character or a CR LF" {
  expect after_keys("a\né", [:end, :down, :char('x')]).text() == "a\nxé"
  expect after_keys("abc\r\nd\r\n", [:end, :down, :char('x')]).text() == "abc\r\ndx\r\n"
  expect Document.new("a\r\nb").lines() == ["a", "b"]
}

test "CR alone doesn't end a line, and Enter always adds LF" {
  expect Document.new("a\rb").lines() == ["a\rb"]
  expect after_keys("ab\r\n", [:right, :enter]).text() == "a\nb\r\n"
}

test "a deletion can be undone and redone" {
  var document = after_keys("ab", [:delete])
  _ = document.handle(:key(:char('z'), :ctrl))
  expect document.text() == "ab"
  _ = document.handle(:key(:char('r'), :ctrl))
  expect document.text() == "b"
}

test "no key for moving, and no key without a job, changes the text" (text: Text, choices: [u8]) {
  moves: [Key] = [:left, :right, :up, :down, :home, :end, :page_up, :page_down]
  idle: [Key] = [:tab, :escape, :insert, :function(2)]
  keys = moves + idle
  whole = "qifaa\r\n{text}\n\nnabki "
  expect after_keys(whole, choices.map(choice => keys[choice % keys.size])).text() == whole
}

test "a byte-order mark stays at the start, and makes no difference to any key" (choices: [u8]) {
  moves: [Key] = [:left, :right, :up, :down, :home, :end]
  edits: [Key] = [:char('a'), :enter, :backspace, :delete]
  keys = choices.map(choice => (moves + edits)[choice % 10])
  (plain, prefixed) = (after_keys("# ab\ncd", keys), after_keys("\u{feff}# ab\ncd", keys))
  expect prefixed.text() == "\u{feff}{plain.text()}"
  expect prefixed.lines() == plain.lines() and prefixed.line_head() == plain.line_head()
}
