// The copies of unsaved work that were rescued, each named unsaved-SECONDS-RANDOM.txt.
import io

// `newest` is a whole path, as it's shown.
pub data Copies { count: Size, newest: Text }

pub fn new_path(folder: Path) -> Path {
  "{folder}/unsaved-{Clock.now().seconds()}-{Random.below(1_000_000)}.txt"
}

// When a copy was made, or none if that isn't the name of one.
fn seconds_in(name: Str) -> u64? {
  numbers = try (try name.strip_prefix("unsaved-")).strip_suffix(".txt")
  (seconds, random) = numbers.cut('-')
  if (try random).to_u64() is none { none } else { seconds.to_u64() }
}

// Returns none if there are no copies, or if it can't look for them.
pub fn find(folder: Path) -> Copies? {
  // No copy is opened, changed or removed.
  claim never uses files except [io.list]

  entries = io.list(folder) catch _ { return none }
  found = entries
    .filter(entry => entry.stat.kind is :file)
    .filter_map(entry => seconds_in(entry.name).map(seconds => (seconds, entry)))

  // A file's own time changes if it's edited or moved, so that only settles a tie.
  (_, newest) = try found.max_by(((seconds, entry)) => (seconds, entry.stat.modified))
  path: Path = "{folder}/{newest.name}"
  Copies { count: found.size, newest: path.display() }
}
