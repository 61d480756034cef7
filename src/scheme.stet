// The rhyme and the verse row that a poem keeps, as its own half-lines show them.
import ./meters { VerseRow }
import ./syllables { Weight }

// How a half-line that's checked ends. `pattern` is its last foot's.
pub data Ending { is_second: Bool, rhyme: Str, pattern: [Weight] }

// There's no rhyme until a second half has been checked.
pub data Scheme { rhyme: Text?, row: VerseRow }

// `endings` are in the poem's order, and `rows` are in the table's. With no rows, there's no
// scheme.
pub fn find(endings: [Ending], rows: [VerseRow]) -> Scheme? {
  claim (result is none) == rows.is_empty()
  claim if result is some(found) {
    is_commonest(
      endings.filter(ending => ending.is_second).map(ending => ending.rhyme),
      found.rhyme,
    )
  }

  // No row stands higher than the one that's found, and none before it stands as high.
  claim if result is some(found) {
    any chosen in 0..rows.size {
      found.row == rows[chosen] and every at, row in rows {
        Scheme { ..found, row }.standing(endings) < found.standing(endings)
          or (at >= chosen and Scheme { ..found, row }.standing(endings) == found.standing(endings))
      }
    }
  }

  rhyme = commonest(endings.filter(ending => ending.is_second).map(ending => ending.rhyme))
  rows.map(row => Scheme { rhyme, row }).max_by(scheme => scheme.standing(endings))
}

// How many half-lines keep the row, and then how many do before the first that doesn't.
fn Scheme.standing(self, endings: [Ending]) -> (Int, Int) {
  claim result.0 == endings.count(ending => keeps(ending, @row, @rhyme))
  claim 0 <= result.1 <= endings.size
  claim every at in 0..result.1 { keeps(endings[at], @row, @rhyme) }
  claim result.1 == endings.size or not keeps(endings[result.1], @row, @rhyme)

  first_stray = endings.find_where(ending => not @admits_pattern(ending))
  (endings.count(ending => @admits_pattern(ending)), first_stray else endings.size)
}

// A tie goes to the earliest.
pub spec fn is_commonest(rhymes: [Str], found: Text?) -> Bool {
  if rhymes.is_empty() { return found is none }
  any chosen in 0..rhymes.size {
    found == rhymes[chosen] and every at in 0..rhymes.size {
      times(rhymes, rhymes[at]) < times(rhymes, rhymes[chosen])
        or (at >= chosen and times(rhymes, rhymes[at]) == times(rhymes, rhymes[chosen]))
    }
  }
}

pub spec fn times(rhymes: [Str], wanted: Str) -> Int { rhymes.count(rhyme => rhyme == wanted) }

fn commonest(rhymes: [Str]) -> Text? {
  claim is_commonest(rhymes, result)

  var counts = Map<Text, Int>()
  for at, rhyme in rhymes {
    invariant every key: Text { (counts.get(key) else 0) == times(rhymes[..at], key) }

    counts.increment(rhyme)
  }

  rhymes.max_by(rhyme => counts[rhyme])
}

pub fn Scheme.admits_rhyme(self, rhyme: Str) -> Bool { @rhyme is none or @rhyme == rhyme }

// The rule for keeping a row, in a poem with this rhyme.
pub spec fn keeps(ending: Ending, row: VerseRow, rhyme: Text?) -> Bool {
  own_side = if ending.is_second { row.second } else { row.first }
  own_side.has(ending.pattern)
    or (row.second.has(ending.pattern) and (rhyme is none or rhyme == ending.rhyme))
}

pub fn Scheme.admits_pattern(self, ending: Ending) -> Bool {
  claim result == keeps(ending, @row, @rhyme)

  if ending.is_second { return @row.second.has(ending.pattern) }
  @row.first.has(ending.pattern) or @is_tasri(ending)
}

// In taSrii`, a first half that has the rhyme ends as only a second half otherwise may.
pub fn Scheme.is_tasri(self, ending: Ending) -> Bool {
  not ending.is_second
    and @admits_rhyme(ending.rhyme)
    and @row.second.has(ending.pattern)
    and not @row.first.has(ending.pattern)
}

// The patterns with which this half-line would keep the row.
pub fn Scheme.expected(self, ending: Ending) -> List<List<Weight>> {
  var patterns = List<List<Weight>>()
  for pattern in @row.first + @row.second {
    if @admits_pattern(Ending { ..ending, pattern }) { patterns.push_unique(pattern) }
  }

  patterns
}
