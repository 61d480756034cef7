import system { FakeDisk }

with Fs, Disk, FileInfo, FileControl = FakeDisk.new()

fn with_typing(text: Str) -> OpenFile {
  var file = open("poem.txt", "")
  _ = file.document.handle(:paste(text))
  file
}

test "any text reopens exactly as it was saved" (text: Text) {
  var file = OpenFile.new("poem.txt", text)
  file.save(overwrites: false)
  expect open("poem.txt", "other").document.text() == text
}

test "a save that fails leaves the file as it was, and the work unsaved" {
  Fs.files["poem.txt"] = copy "old".bytes
  var file = with_typing("new ")
  Fs.free_bytes = 0
  expect file.save(overwrites: false) fails io.Error { reason: :full, .. }
  expect file.is_unsaved() and Fs.files["poem.txt"] == "old"
}

test "a power cut leaves the old poem or the new one, and the new one if it was saved" {
  io.save("poem.txt", "old")
  var file = with_typing("new ")
  Disk.power_loss_after = each(0..16)
  file.save(overwrites: false) catch _ {}
  Disk.restart(each(0..6))
  reopened = open("poem.txt", "").document.text()
  expect reopened == "new old" or (reopened == "old" and file.is_unsaved())
}

test "someone else's save is overwritten only on request" {
  var mine = with_typing("mine"), theirs = with_typing("theirs")
  theirs.save(overwrites: false)
  expect mine.save(overwrites: false) fails ChangedElsewhere {}
  expect Fs.files["poem.txt"] == "theirs"
  mine.save(overwrites: true)
  expect Fs.files["poem.txt"] == "mine" and not mine.is_unsaved()
}
