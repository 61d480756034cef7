import ./helpers { weights_of }

const plain = weights_of("u-u-")
const whole = weights_of("u---")
const docked = weights_of("u--")

const rows: List<VerseRow> = [
  VerseRow { first: [plain], second: [plain] },
  VerseRow { first: [plain], second: [whole] },
  VerseRow { first: [plain], second: [docked] },
]

fn first(pattern: [Weight], rhyme: Str = "lii") -> Ending {
  Ending { is_second: false, rhyme, pattern }
}

fn second(pattern: [Weight], rhyme: Str = "lii") -> Ending {
  Ending { is_second: true, rhyme, pattern }
}

test "the rhyme is the commonest among second halves, and a tie goes to the earliest" {
  (rhymes, winner) = each(("m b b", "b"), ("m b b m", "m"), ("t b m m b", "b"))
  halves = rhymes.words().list().flat_map(rhyme => [first(plain), second(plain, rhyme)])
  expect find(halves, rows)?.rhyme == winner
}

test "the row is the one that's kept most, then longest from the top, and then the first" {
  expect find([second(plain), second(docked), second(docked)], rows)?.row == rows[2]
  expect find([first(plain), second(docked), second(whole)], rows)?.row == rows[2]
  expect find([first(whole, "haa"), second(docked), second(whole)], rows)?.row == rows[1]
  expect find([], rows)?.row == rows[0]
}

test "a first half may end like a second while the poem has no rhyme" {
  kept = find([first(docked)], rows) else panic("there are rows")
  expect kept == Scheme { rhyme: none, row: rows[2] } and kept.is_tasri(first(docked))
}

test "a second half's pattern is expected of a first only if that has the rhyme" {
  kept = Scheme { rhyme: "lii", row: rows[2] }
  expect kept.expected(first(whole)) == [plain, docked]
  expect kept.expected(first(whole, "haa")) == [plain] and kept.expected(second(whole)) == [docked]
}
