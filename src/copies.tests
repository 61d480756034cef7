import file_details
import system { FakeDisk, FileTime }

with Fs, Disk, FileInfo, FileControl = FakeDisk.new()

fn write(name: Str, modified: Int) {
  io.make_folders("/data")
  io.save("/data/{name}", "laa")
  time = FileTime.from_nanos(modified)
  file_details.set_times("/data/{name}", time, time)
}

test "of two copies from the same second, the one that was written last is the newest" {
  (first, last) = each((1, 2), (2, 1))
  write("unsaved-100-{first}.txt", modified: 5)
  write("unsaved-100-{last}.txt", modified: 6)
  expect find("/data") == Copies { count: 2, newest: "/data/unsaved-100-{last}.txt" }
}

test "editing an old copy doesn't make it the newest" {
  write("unsaved-100-1.txt", modified: 5)
  write("unsaved-99-1.txt", modified: 6)
  expect find("/data") == Copies { count: 2, newest: "/data/unsaved-100-1.txt" }
}
