// The rhyme that a poem keeps, as its own half-lines show it.

// How a half-line that's checked ends.
pub data Ending { is_second: Bool, rhyme: Str }

// There's no rhyme until a second half has been checked.
pub data Scheme { rhyme: Text? }

// `endings` are in the poem's order.
pub fn find(endings: [Ending]) -> Scheme {
  Scheme {
    rhyme: commonest(endings.filter(ending => ending.is_second).map(ending => ending.rhyme)),
  }
}

// A tie goes to the earliest.
fn commonest(rhymes: [Str]) -> Text? {
  var counts = Map<Text, Int>()
  for rhyme in rhymes { counts.increment(rhyme) }
  rhymes.max_by(rhyme => counts[rhyme])
}

pub fn Scheme.admits_rhyme(self, rhyme: Str) -> Bool { @rhyme is none or @rhyme == rhyme }
