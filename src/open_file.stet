// A document, and the file that it's saved in. The file holds just the text, byte for byte.
import io
import ./document { Document }

// `saved` is the text as it was last read or written. A save first makes `own_folder`, if it's set.
pub type OpenFile {
  pub readonly path: Path,
  pub document: Document,
  pub own_folder: Path? = none,
  saved: Text,
  has_failed_save: Bool = false,  // The file may then hold anything, or be gone.
}

// Another program has changed the file since it was read or written here.
pub data ChangedElsewhere {}

pub fn OpenFile.new(path: Path, text: Str) -> OpenFile {
  OpenFile { path, document: Document.new(text), saved: text }
}

// If there's no such file yet, the document starts as `initial`, and the first save creates it.
pub fn open(path: Path, initial: Str) -> OpenFile {
  text = io.read_text(path) catch io.Error { reason: :missing, .. } { "{initial}" }
  OpenFile.new(path, text)
}

// The last part of the path.
pub fn OpenFile.name(self) -> Text {
  shown = @path.display()
  (whole, last) = shown.cut_last('/')
  last else whole
}

pub fn OpenFile.is_unsaved(self) -> Bool { @has_failed_save or @document.text() != @saved }

// Fails with ChangedElsewhere if that would destroy another program's work, unless `overwrites`.
pub fn OpenFile.save(edit self, overwrites: Bool) {
  // A save that failed is never taken for one that worked.
  claim @is_unsaved() == fails
  claim if fails { @saved == old @saved } else { io.update returned _ }

  @has_failed_save = true  // until it has worked
  if @own_folder is some(folder) { io.make_folders(folder) }
  text = @document.text()
  io.update(@path, wait: 5s, f: found => {
    is_foreign = found is some(bytes) and bytes != @saved.bytes and bytes != text.bytes
    if is_foreign and not overwrites { fail ChangedElsewhere {} }
    copy text.bytes
  })

  (@saved, @has_failed_save) = (text, false)
}
