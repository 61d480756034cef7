// The state of the editor, and what the student can do to it.
import extra/tui { Event }
import ./document { Document }

pub type App { pub readonly verse: Document }

pub fn App.new(text: Str) -> App { App { verse: Document.new(text) } }

// Returns false if the event isn't one for editing or moving.
pub fn App.handle(edit self, event: Event) -> Bool { @verse.handle(event) }
