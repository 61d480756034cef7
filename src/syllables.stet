// Reads a transliterated half-line, splits it into syllables and weighs them.
part syllables_proof

import ./unseen

// A weight's sign is what's drawn under a syllable, and typed in a pattern.
pub table Weight | sign: Str {
  short          | "u"
  long           | "-"
}

pub fn Weight.opposite(self) -> Weight {
  if self is :short { :long } else { :short }
}

// `text` has its letters, without any space or hyphen that was typed between them.
pub data Syllable { text: Text, has_long_vowel: Bool, is_closed: Bool }

pub table SlipKind | advice: Str {
  unknown_letter   | "This isn't a letter of the transliteration."
  bare_vowel       | "A word can't begin with a vowel. Type ' for its hamza, or drop it if it's elided."
  vowels_meet      | "Two vowels meet. Long vowels are aa, ii and uu, and diphthongs are ay and aw."
  opening_cluster  | "A half-line can't begin with two consonants. Type the vowel that's recited."
  three_consonants | "Three consonants meet. Type the helping vowel that's recited."
}

// A spelling that can't be recited. `letters` is the part at fault, without unseen characters.
// `start` doesn't count those either, so it's private, and other modules ask `range_in`.
pub type Slip { pub readonly kind: SlipKind, pub readonly letters: Text, start: Size }

fn Slip.new(kind: SlipKind, text: Str, start: Size, end: Size) -> Slip {
  Slip { kind, letters: text[start..end], start }
}

// Where the slip is among the bytes of the line that `scan_line` was given.
pub fn Slip.range_in(self, line: Str) -> (Size, Size) {
  unseen.unstripped_range(line, @start, @start + @letters.size)
}

// If there's a slip, `syllables` has only those that it can't affect. `last_can_be_short` says that
// more letters could make the last syllable short, as "a" does after "kat". `is_dead_end` says that
// any letter would be a slip, as it would after "nabk" and a space. `lacks_vowel` says that there's
// just a consonant so far, which is no slip, but is no syllable either.
pub data Scan {
  syllables: List<Syllable>,
  slip: Slip? = none,
  rhyme: Text = "",  // empty if there's a slip or no syllable
  last_can_be_short: Bool = false,
  is_dead_end: Bool = false,
  lacks_vowel: Bool = false,
}

// A line is a half-line unless it's a note or has only silent characters.
pub fn Scan.is_half_line(self) -> Bool {
  not @syllables.is_empty() or @slip is not none or @lacks_vowel
}

pub type Sound = consonant | short_vowel | long_vowel | silence | unknown
type Letter { sound: Sound, start: Size, end: Size }

// The consonants and vowels that are typed from `at` on, as README.md spells them. It's for the
// claims, and shares nothing with the code that reads the letters.
pub spec fn sounds_typed(text: [u8], at: Int) -> [Sound] {
  decreases text.size - at

  if at < 0 or at >= text.size { return [] }
  (byte, next) = (text[at], text.get(at + 1))
  if byte is 'a' | 'i' | 'u' {
    if next == byte { return [Sound.long_vowel] + sounds_typed(text, at + 2) }
    return [Sound.short_vowel] + sounds_typed(text, at + 1)
  }

  if byte is 't' | 'k' | 'd' | 's' | 'g' and next == 'h' {
    return [Sound.consonant] + sounds_typed(text, at + 2)
  }

  if is_consonant(byte) { return [Sound.consonant] + sounds_typed(text, at + 1) }
  sounds_typed(text, at + 1)
}

pub spec fn is_consonant(byte: u8) -> Bool {
  byte is 'b' | 'd' | 'f' | 'h' | 'j'..='n' | 'q'..='t' | 'w' | 'y' | 'z'
    or byte is 'D' | 'H' | 'S' | 'T' | 'Z' | '\'' | '`' | '3'
}

// Each vowel makes one syllable. It's short just when the vowel is short, and exactly one consonant
// stands between it and another vowel, so that the syllable is open and isn't the last.
pub spec fn weights_heard(sounds: [Sound]) -> [Weight] {
  if sounds.is_empty() { return [] }
  rest = weights_heard(sounds[1..])
  match sounds {
    [:short_vowel, :consonant, :short_vowel | :long_vowel, ..] => [Weight.short] + rest
    [:short_vowel | :long_vowel, ..] => [Weight.long] + rest
    else => rest
  }
}

// A hyphen is silent, so "s-h" is two consonants where "sh" is one.
fn sound_of_pair(pair: Str) -> Sound? {
  match pair {
    "th" | "kh" | "dh" | "sh" | "gh" => :consonant
    "aa" | "ii" | "uu" => :long_vowel
    else => none
  }
}

const single_consonants = ascii_set("'btjHdrzsSDTZ`3fqklmnhwy")

fn sound_of_char(char: Char) -> Sound {
  claim (result is :consonant) == (Int(char) < 128 and is_consonant(u8(Int(char))))

  match char {
    'a' | 'i' | 'u' => :short_vowel
    _ if u8.of(Int(char)) is some(byte) and single_consonants.has(byte) => :consonant
    _ if char.is_space() or "-,.;:!?\"()".chars.has(char) => :silence
    else => :unknown
  }
}

fn letters(text: Str) -> List<Letter> {
  claim spoken(result) == sounds_typed(text, 0)
  claim every letter in result { letter.start < letter.end }

  var found = List<Letter>(), start: Size = 0
  while text.bytes.decode_char(start) is some((char, size)) {
    invariant text.is_boundary(start)
    invariant spoken(found) + sounds_typed(text, start) == sounds_typed(text, 0)

    letter = if text.slice(start, start + 2) is some(pair) and sound_of_pair(pair) is some(sound) {
      Letter { sound, start, end: start + 2 }
    } else {
      Letter { sound: sound_of_char(char), start, end: start + size }
    }

    found.push(letter)
    start = letter.end
  }

  found
}

// Reads a line of a poem, without its unseen characters. A line that begins with # is a title or a
// note, and has no syllables.
pub fn scan_line(line: Str) -> Scan {
  seen = unseen.strip(line)
  if seen.trim_start().starts_with("#") { Scan { syllables: [] } } else { scan(seen) }
}

// Syllables run across words, as they do when recited. A vowel at the very start is taken to have
// its hamza. Anywhere else that would be a guess, and one that changes the weight before it.
fn scan(text: Str) -> Scan {
  // The weights are those of the letters that were typed. With a slip, they're the first of those.
  spec heard = weights_heard(sounds_typed(text, 0))
  claim if result.slip is none {
    result.weights() == heard
  } else {
    result.weights().is_prefix_of(heard)
  }

  var done = List<Syllable>(), consonants = List<Letter>(), follows_silence = false
  all = letters(text)
  for at, letter in all {
    invariant consonants.size <= 2
    invariant every waiting in consonants { waiting.start < waiting.end }
    invariant if done.last() is some(last) { not last.is_closed }

    // The last syllable can't be weighed yet, so its vowel is still among the sounds to be heard.
    invariant heard == still_heard(done, consonants.size, spoken(all[at..]))

    prove spoken(all[at..]) == spoken([letter]) + spoken(all[at + 1..])
    found = number_at(text, all, at)
      else slip_at(text, letter, consonants, done.is_empty(), follows_silence)
    if found is some(slip) {
      _ = done.pop()  // Mending the slip may open it or close it.
      return Scan { syllables: done, slip }
    }

    match letter.sound {
      :consonant => consonants.push(letter)
      :short_vowel | :long_vowel => {
        spec (before, count) = (done, consonants.size)
        onset = consonants.split_off(max(consonants.size - 1, 0))
        close_last(edit done, spell(text, consonants))
        consonants.clear()
        done.push(Syllable {
          text: spell(text, onset + [letter]),
          has_long_vowel: letter.sound is :long_vowel,
          is_closed: false,
        })

        proof vowel_settles_last(before, count, letter.sound, spoken(all[at + 1..]), done)
      }
      :silence | :unknown => {}
    }

    follows_silence = letter.sound is :silence
  }

  if done.is_empty() {
    return Scan { syllables: [], lacks_vowel: not consonants.is_empty() }
  }

  // A vowel could still take one closing consonant away, unless a space has ended its word.
  can_be_open = consonants.is_empty() or (consonants.size == 1 and not follows_silence)
  last_can_be_short = can_be_open and done.last()?.has_long_vowel == false

  // Only a vowel can follow two consonants, and a word can't begin with one.
  is_dead_end = consonants.size == 2 and follows_silence

  proof last_is_long(done, consonants.size)
  close_last(edit done, spell(text, consonants))
  Scan { syllables: done, rhyme: rhyme_of(text, all), last_can_be_short, is_dead_end }
}

// 3s that stand alone, as in "(3)", are a number and not `ayn. A hyphen doesn't set them apart, and
// nor does either end of the line.
fn number_at(text: Str, all: [Letter], at: Size) -> Slip? {
  first = all[at]
  if text[first.start] != '3' or not divides_words(text, try all.get(at - 1)) { return none }
  after = try all[at..].first_where(letter => text[letter.start] != '3')
  if not divides_words(text, after) { return none }
  Slip(:unknown_letter, text, first.start, first.end)
}

fn divides_words(text: Str, letter: Letter) -> Bool {
  letter.sound is :silence and text[letter.start] != '-'
}

// `consonants` are those since the last vowel, and `is_first` says that there hasn't been one.
fn slip_at(
  text: Str,
  letter: Letter,
  consonants: [Letter],
  is_first: Bool,
  follows_silence: Bool,
) -> Slip? {
  kind: SlipKind = match letter.sound {
    :unknown => :unknown_letter
    :consonant if is_first and consonants.size == 1 => :opening_cluster
    :consonant if consonants.size == 2 => :three_consonants
    :consonant | :silence => return none
    _ if is_first and consonants.is_empty() => return none
    _ if follows_silence => :bare_vowel
    _ if consonants.is_empty() => :vowels_meet
    :short_vowel | :long_vowel => return none
  }

  start = if letter.sound is :consonant { consonants[0].start } else { letter.start }
  Slip(kind, text, start, letter.end)
}

fn spell(text: Str, parts: [Letter]) -> Text {
  claim if every letter in parts { letter.start < letter.end } {
    result.is_empty() == parts.is_empty()
  }

  parts.map(letter => text[letter.start..letter.end]).join("")
}

fn close_last(edit done: List<Syllable>, coda: Str) {
  if coda.is_empty() { return }
  edit last = done[done.size - 1]
  last.text.add(coda)
  last.is_closed = true
}

// A half-line with a slip is cut off there, so none of its syllables is the final one.
pub fn Scan.weights(self) -> List<Weight> {
  claim result.size == @syllables.size
  claim every at, syllable in @syllables {
    (result[at] == :short)
      == (not syllable.has_long_vowel
        and not syllable.is_closed
        and (at < @syllables.size - 1 or @slip is not none))
  }

  var weights: List<Weight> = @syllables.map(syllable => {
    if syllable.has_long_vowel or syllable.is_closed { Weight.long } else { Weight.short }
  })

  if @slip is none and not weights.is_empty() { weights[weights.size - 1] = :long }
  weights
}

pub fn signs(weights: [Weight]) -> Text { weights.map(weight => weight.sign).join("") }

// The last consonant of a half-line that has no slip, with any vowel after it, counted long. A
// rhyme has one spelling, however it was typed. It isn't read from the last syllable's text, in
// which "s-h" looks like "sh".
fn rhyme_of(text: Str, all: [Letter]) -> Text {
  var consonant: Str = "'", vowel: Str = ""  // A vowel at the very start has its hamza.
  for letter in all {
    match letter.sound {
      :consonant => (consonant, vowel) = (text[letter.start..letter.end], "")
      :short_vowel | :long_vowel => vowel = text[letter.start..letter.start + 1]
      :silence | :unknown => {}
    }
  }

  consonant.replace("3", "`") + vowel.repeat(2)
}
