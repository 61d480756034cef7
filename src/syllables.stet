// Reads a transliterated half-line, splits it into syllables and weighs them.

pub table Weight | mark: Str {
  short          | "u"
  long           | "-"
}

pub fn Weight.opposite(self) -> Weight {
  if self is :short { :long } else { :short }
}

// `text` has its letters, without any space or hyphen that was typed between them.
pub data Syllable { text: Text, has_long_vowel: Bool, is_closed: Bool }

pub table SlipKind | advice: Str {
  unknown_letter   | "This isn't a letter of the transliteration."
  bare_vowel       | "A word can't begin with a vowel. Type ' for its hamza, or drop it if it's elided."
  vowels_meet      | "Two vowels meet. Long vowels are aa, ii and uu, and diphthongs are ay and aw."
  opening_cluster  | "A half-line can't begin with two consonants. Type the vowel that's recited."
  three_consonants | "Three consonants meet. Type the helping vowel that's recited."
  no_vowel         | "There's no vowel yet."
}

// A spelling that can't be recited. `start` and `end` are byte offsets in the half-line.
pub data Slip { kind: SlipKind, start: Size, end: Size }

// If there's a slip, `syllables` has only those that it can't affect.
pub data Scan { syllables: List<Syllable>, slip: Slip? = none }

type Sound = consonant | short_vowel | long_vowel | silence | unknown
type Letter { sound: Sound, start: Size, end: Size }

// A hyphen is silent, so "s-h" is two consonants where "sh" is one.
fn sound_of_pair(pair: Str) -> Sound? {
  match pair {
    "th" | "kh" | "dh" | "sh" | "gh" => :consonant
    "aa" | "ii" | "uu" => :long_vowel
    else => none
  }
}

fn sound_of_char(char: Char) -> Sound {
  match char {
    'a' | 'i' | 'u' => :short_vowel
    _ if "'btjHdrzsSDTZ`3fqklmnhwy".chars.has(char) => :consonant
    _ if char.is_space() or "-,.;:!?\"()\u{feff}".chars.has(char) => :silence
    else => :unknown
  }
}

fn letters(text: Str) -> List<Letter> {
  var found = List<Letter>(), start: Size = 0
  while text.bytes.decode_char(start) is some((char, size)) {
    letter = if text.slice(start, start + 2) is some(pair) and sound_of_pair(pair) is some(sound) {
      Letter { sound, start, end: start + 2 }
    } else {
      Letter { sound: sound_of_char(char), start, end: start + size }
    }

    found.push(letter)
    start = letter.end
  }

  found
}

// Syllables run across words, as they do when recited. A vowel at the very start is taken to have
// its hamza. Anywhere else that would be a guess, and one that changes the weight before it.
pub fn scan(text: Str) -> Scan {
  var done = List<Syllable>(), consonants = List<Letter>(), follows_silence = false
  for letter in letters(text) {
    if slip_at(letter, consonants, done.is_empty(), follows_silence) is some(slip) {
      _ = done.pop()  // Mending the slip may open it or close it.
      return Scan { syllables: done, slip }
    }

    match letter.sound {
      :consonant => consonants.push(letter)
      :short_vowel | :long_vowel => {
        onset = consonants.split_off(max(consonants.size - 1, 0))
        close_last(edit done, spell(text, consonants))
        consonants.clear()
        done.push(Syllable {
          text: spell(text, onset + [letter]),
          has_long_vowel: letter.sound is :long_vowel,
          is_closed: false,
        })
      }
      :silence | :unknown => {}
    }

    follows_silence = letter.sound is :silence
  }

  if done.is_empty() and consonants.first() is some(first) {
    return Scan {
      syllables: [],
      slip: Slip { kind: :no_vowel, start: first.start, end: first.end },
    }
  }

  close_last(edit done, spell(text, consonants))
  Scan { syllables: done }
}

// `consonants` are those since the last vowel, and `is_first` says that there hasn't been one.
fn slip_at(letter: Letter, consonants: [Letter], is_first: Bool, follows_silence: Bool) -> Slip? {
  kind: SlipKind = match letter.sound {
    :unknown => :unknown_letter
    :consonant if is_first and consonants.size == 1 => :opening_cluster
    :consonant if consonants.size == 2 => :three_consonants
    :consonant | :silence => return none
    _ if is_first and consonants.is_empty() => return none
    _ if follows_silence => :bare_vowel
    _ if consonants.is_empty() => :vowels_meet
    :short_vowel | :long_vowel => return none
  }

  start = if letter.sound is :consonant { consonants[0].start } else { letter.start }
  Slip { kind, start, end: letter.end }
}

fn spell(text: Str, parts: [Letter]) -> Text {
  parts.map(letter => text[letter.start..letter.end]).join("")
}

fn close_last(edit done: List<Syllable>, coda: Str) {
  if coda.is_empty() { return }
  edit last = done[done.size - 1]
  last.text.add(coda)
  last.is_closed = true
}

// A half-line with a slip is cut off there, so none of its syllables is the final one.
pub fn Scan.weights(self) -> List<Weight> {
  claim result.size == @syllables.size
  claim every at, syllable in @syllables {
    (result[at] == :short)
      == (not syllable.has_long_vowel
        and not syllable.is_closed
        and (at < @syllables.size - 1 or @slip is not none))
  }

  var weights: List<Weight> = @syllables.map(syllable => {
    if syllable.has_long_vowel or syllable.is_closed { Weight.long } else { Weight.short }
  })

  if @slip is none and not weights.is_empty() { weights[weights.size - 1] = :long }
  weights
}

pub fn marks(weights: [Weight]) -> Text { weights.map(weight => weight.mark).join("") }
