// A text that's being edited, a line at a time. It knows nothing about verse.
import extra/tui { Editor, Event }

const page_lines = 8

// `byte_order_mark` is empty if the text has none. It's kept out of the cursor's reach, since it
// can't be seen and has to stay first.
pub type Document { byte_order_mark: Text, editor: Editor }

// The cursor starts at the top.
pub fn Document.new(text: Str) -> Document {
  body = text.strip_prefix("\u{feff}") else text
  var editor = Editor.with_text(body, [])
  editor.set_cursor(0)
  Document { byte_order_mark: text[..text.size - body.size], editor }
}

pub fn Document.text(self) -> Text { @byte_order_mark + @editor.text() }

// There's always at least one line. The CR of a CR LF stays in the text, but isn't part of a line.
pub fn Document.lines(self) -> List<Text> { lines_of(@editor.text()) }

fn lines_of(text: Str) -> List<Text> { text.split('\n').map(line => "{line.trim_suffix("\r")}") }

// The index of the cursor's line.
pub fn Document.line_index(self) -> Size { @editor.before_cursor.count("\n") }

// The part of the cursor's line that comes before the cursor.
pub fn Document.line_head(self) -> Str {
  (all, after_break) = @editor.before_cursor.cut_last('\n')
  after_break else all
}

// Moves to a line, or the closest one that exists, and to `column` or else the cursor's own if that
// line has it.
pub fn Document.go_to_line(edit self, index: Int, column: Size? = none) {
  claim @text() == (old self).text()

  text = @editor.text()
  lines = text.split('\n').list()
  target = index.clamp(0, lines.size - 1)
  start = lines[..target].sum(line => line.size + 1)
  @editor.set_cursor(start + min(column else @line_head().size, lines[target].size))
}

// Returns false if the event isn't one for editing or moving.
pub fn Document.handle(edit self, event: Event) -> Bool {
  claim if not result {
    @text() == (old self).text() and @line_index() == (old self).line_index()
  }

  match event {
    // tui's Editor leaves Enter to its caller, for submitting a prompt, and breaks a line at
    // Ctrl-J.
    :key(:enter, :plain) => return @editor.handle_event(:key(:char('j'), :ctrl))
    :key(:up, :plain) => @go_to_line(@line_index() - 1)
    :key(:down, :plain) => @go_to_line(@line_index() + 1)
    :key(:page_up, :plain) => @go_to_line(@line_index() - page_lines)
    :key(:page_down, :plain) => @go_to_line(@line_index() + page_lines)
    :key(:char('z'), :ctrl) => _ = @editor.undo()
    :key(:char('r'), :ctrl) => _ = @editor.redo()
    else => return @editor.handle_event(event)
  }

  true
}
