// The state of the editor, and what the student can do to it.
import extra/tui { Event }
import ./document { Document }
import ./meter_table
import ./poem { Poem }

pub type App { pub readonly verse: Document, pub readonly poem: Poem }

pub fn App.new(text: Str) -> App {
  verse = Document.new(text)
  table = meter_table.parse(meter_table.starter_text()) catch _ { panic("meters.txt is valid") }
  App { poem: Poem.new(table, verse.lines()), verse }
}

// Returns false if the event isn't one for editing or moving.
pub fn App.handle(edit self, event: Event) -> Bool {
  if not @verse.handle(event) { return false }
  @poem.update(@verse.lines())
  true
}
