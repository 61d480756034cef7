import unicode

// Letters, and characters whose width depends on where they stand or on what they follow.
const pieces = ["b", "min", " ", "\t", "\r", "漢", "👍", "🏻", "\u{301}", "\u{200d}", "\u{200f}"]

type Choices = List<u8> where it.size <= 10

fn drawn(document: Document, columns: Int, flagged: (Size, Size)?) -> Frame {
  var frame = Frame.new((columns, 1))
  draw(edit frame, document, 0, (_, _) => Block { flagged })
  frame
}

test "whatever part of a line is flagged, its text and its cursor stay where they were" (
  choices: Choices,
) {
  text = choices.map(choice => pieces[choice % pieces.size]).join("")
  var document = Document.new(text)
  line = document.lines()[0]
  edges = unicode.char_indices(line).map(((at, _)) => Size(at)) + [Size(line.size)]
  for (columns, cursor) in [(80, 0), (80, line.size), (12, 0), (12, line.size)] {
    document.go_to_line(0, column: cursor)
    plain = drawn(document, columns, none)
    for at, from in edges {
      for to in edges[at + 1..] {
        frame = drawn(document, columns, (from, to))
        expect frame.text() == plain.text() and frame.cursor == plain.cursor
      }
    }
  }
}
