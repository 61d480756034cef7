// The rhyme and the verse row that a poem keeps, as its own half-lines show them.
import ./meters { VerseRow }
import ./syllables { Weight }

// How a half-line that's checked ends. `pattern` is its last foot's.
pub data Ending { is_second: Bool, rhyme: Str, pattern: [Weight] }

// There's no rhyme until a second half has been checked.
pub data Scheme { rhyme: Text?, row: VerseRow }

// `endings` are in the poem's order, and `rows` are in the table's. With no rows, there's no
// scheme.
pub fn find(endings: [Ending], rows: [VerseRow]) -> Scheme? {
  rhyme = commonest(endings.filter(ending => ending.is_second).map(ending => ending.rhyme))
  rows.map(row => Scheme { rhyme, row }).max_by(scheme => scheme.standing(endings))
}

// How many half-lines keep the row, and then how many do before the first that doesn't.
fn Scheme.standing(self, endings: [Ending]) -> (Int, Int) {
  first_stray = endings.find_where(ending => not @admits_pattern(ending))
  (endings.count(ending => @admits_pattern(ending)), first_stray else endings.size)
}

// A tie goes to the earliest.
fn commonest(rhymes: [Str]) -> Text? {
  var counts = Map<Text, Int>()
  for rhyme in rhymes { counts.increment(rhyme) }
  rhymes.max_by(rhyme => counts[rhyme])
}

pub fn Scheme.admits_rhyme(self, rhyme: Str) -> Bool { @rhyme is none or @rhyme == rhyme }

pub fn Scheme.admits_pattern(self, ending: Ending) -> Bool {
  if ending.is_second { return @row.second.has(ending.pattern) }
  @row.first.has(ending.pattern) or @is_tasri(ending)
}

// In taSrii`, a first half that has the rhyme ends as only a second half otherwise may.
pub fn Scheme.is_tasri(self, ending: Ending) -> Bool {
  not ending.is_second
    and @admits_rhyme(ending.rhyme)
    and @row.second.has(ending.pattern)
    and not @row.first.has(ending.pattern)
}

// The patterns with which this half-line would keep the row.
pub fn Scheme.expected(self, ending: Ending) -> List<List<Weight>> {
  var patterns = List<List<Weight>>()
  for pattern in @row.first + @row.second {
    if @admits_pattern(Ending { ..ending, pattern }) { patterns.push_unique(pattern) }
  }

  patterns
}
