fn split(text: Str) -> Text {
  scan(text).syllables.map(syllable => syllable.text).join(".")
}

fn signs_of(text: Str) -> Text { signs(scan(text).weights()) }

fn rhyme(text: Str) -> Text { scan(text).rhyme }

fn slip_in(text: Str) -> (SlipKind, Text)? {
  slip = try scan(text).slip
  expect text[slip.start..slip.start + slip.letters.size] == slip.letters
  (slip.kind, slip.letters)
}

test "syllables run across words" {
  line = "bi-siqTi l-liwaa bayna d-dakhuuli fa-Hawmali"
  expect split(line) == "bi.siq.Til.li.waa.bay.nad.da.khuu.li.fa.Haw.ma.li"
  expect signs_of(line) == "u--u---u-uu-u-"
}

test "the final syllable is long, whatever it has" {
  expect signs_of(each("kataba", "katabaa", "katabat", "katabakt", "katabaan", "kataba! ")) == "uu-"
}

test "a pair of letters is one consonant, unless something comes between them" {
  expect split("'ashalu") == "'a.sha.lu" and split("'as-halu") == "'as.ha.lu"
  expect split("qad hamma") == "qad.ham.ma" and split("fatHun") == "fat.Hun"
  expect split("yadhhabu") == "yadh.ha.bu" and split("ash-shi`ru") == "ash.shi`.ru"
}

expect signs_of("Daalliina") == "---"
expect signs_of("3alima") == signs_of("`alima")
expect scan(each("", "  ", "...")) == Scan { syllables: [] }
expect scan(each("sh", " b-")) == Scan { syllables: [], lacks_vowel: true }

test "a spelling that can't be recited is pointed out" {
  expect slip_in("qifaa nebki") == (:unknown_letter, "e")
  expect slip_in("qifā") == (:unknown_letter, "ā")
  expect slip_in(each("min ajli", "al-arDi", "wa-ana")) == (:bare_vowel, "a")
  expect slip_in("baina") == (:vowels_meet, "i")
  expect slip_in("laaa") == (:vowels_meet, "a")
  expect slip_in("l-khaylu") == (:opening_cluster, "l-kh")
  expect slip_in("min l-bayti") == (:three_consonants, "n l-b")
}

test "a slip's letters leave out unseen characters, and its place in the line counts them" {
  line = "\u{200f}mi\u{ad}n l-\u{200d}b\u{200e}ayti"
  slip = scan_line(line).slip else panic("three consonants meet")
  (start, end) = slip.range_in(line)
  expect slip.letters == "n l-b" and line[start..end] == "n l-\u{200d}b"
}

test "only the syllables that a slip can't change are weighed, and none of them is final" {
  expect split("katabe") == "ka" and signs_of("katabe") == "u"
}

const consonant_spellings = "' b t th j H kh d dh r z s sh S D T Z ` 3 gh f q k l m n h w y"
const vowel_spellings = ["a", "i", "u", "aa", "ii", "uu"]
const gaps = ["", " ", "-", ", "]

data Drawn { onset: u8, vowel: u8, coda: u8?, gap_before: u8, gap_inside: u8 }

test "syllables that are written out are read back, wherever the words divide" (drawn: [Drawn]) {
  consonants = consonant_spellings.words().list()
  var text = "", expected = List<Text>(), expected_signs = ""
  for at, part in drawn {
    onset = consonants[Int(part.onset) % consonants.size]
    vowel = vowel_spellings[part.vowel % 6]
    coda = if part.coda is some(choice) { consonants[Int(choice) % consonants.size] } else { "" }
    gap = if onset == "h" { "-" } else { gaps[part.gap_before % 4] }
    text.add("{gap}{onset}{vowel}{gaps[part.gap_inside % 4]}{coda}")
    expected.push("{onset}{vowel}{coda}")
    is_short = vowel.size == 1 and coda == "" and at < drawn.size - 1
    expected_signs.add(if is_short { "u" } else { "-" })
  }

  // A 3 that closes a syllable may have been drawn with a space on each side.
  if text.contains(" 3 ") or text.contains(" 3,") {
    expect slip_in(text) == (:unknown_letter, "3")
    text = text.replace("3", "`")
    expected = expected.map(syllable => syllable.replace("3", "`"))
  }

  expect scan(text).slip is none
  expect split(text) == expected.join(".") and signs_of(text) == expected_signs
}

test "any text has a slip, lacks a vowel or keeps all of its letters" (text: Text) {
  if slip_in(text) is none and not scan(text).lacks_vowel {
    typed = text.chars.filter(char => char is 'a'..='z' | 'A'..='Z' | '\'' | '`' | '3')
    expect split(text).replace(".", "").char_list() == typed
  }
}

// README.md's rule for a slip, for the few letters that the test below uses.
fn can_be_recited(text: Str) -> Bool {
  var shape = text.replace("sh", "C").replace("s", "C").replace("h", "C")
  for vowel in ["aa", "ii", "a", "i"] { shape = shape.replace(vowel, "V") }

  heard = shape.replace("-", "")
  not (["e", "VV", "CCC"].any(part => heard.contains(part))
    or heard.starts_with("CC")
    or shape.trim_chars("-").contains("-V"))
}

test "every short spelling has a slip just when it can't be recited" {
  var texts: List<Text> = [""]
  for _ in 0..6 {
    texts = texts.flat_map(start => "shai-e".chars.map(char => "{start}{char}"))
    expect texts.first_where(text => (scan(text).slip is none) != can_be_recited(text)) == none
    expect texts.filter(text => scan(text).lacks_vowel)
      == texts.filter(text => text.trim_chars("-") is "s" | "h" | "sh")
  }
}

test "a key that's neither a letter nor punctuation is a slip, and is never skipped" {
  for code in u8(33)..127 {
    char = Char(code)
    is_known = "{consonant_spellings} aiu -,.;:!?\"()".replace("gh", "").chars.has(char)
    expect (char, slip_in("lil{char}")?.0 == :unknown_letter) == (char, not is_known)
  }
}

test "a rhyme is the last consonant with any vowel after it, counted long" {
  expect rhyme(each("tawahhumi", "haythamii", "'ummi", "dami!) ")) == "mii"
  expect rhyme(each("ka-staqim", "kalaam", "`ilm.")) == "m"
  expect rhyme("walyuhaa") == "haa" and rhyme("laday") == "y"
}

test "a rhyme goes by the sounds, and not by how they're typed" {
  expect rhyme("yamshii") == "shii" and rhyme("yas-huu") == "huu"
  expect rhyme("`ash") == "sh" and rhyme("`as-h") == "h"
  expect rhyme(each("yajza`u", "yajza3uu")) == "`uu"
  expect rhyme(each("aa", "'a")) == "'aa"
}

test "a bare 3 or ' at the very end is a consonant, and so is the y of iy" {
  (text, expected) = each(("manzilii 3", "`"), ("manzilii'", "'"), ("manziliy", "y"))
  expect slip_in(text) is none and rhyme(text) == expected
}

test "any consonant can be a rhyme, with any vowel or with none" {
  consonant = consonant_spellings.words().list()[each(0..29)]
  (vowel, long) = each(("", ""), ("a", "aa"), ("i", "ii"), ("u", "uu"), ("aa", "aa"), ("uu", "uu"))
  expect rhyme("qul-la{consonant}{vowel}")
    == (if consonant == "3" { "`" } else { consonant }) + long
}

// Spells a number's 3s as 2s, and every other 3 as a backtick. A word is a number if it has only 3s
// and has `gap` on both sides.
fn without_threes(text: Str, gap: Str) -> Text {
  var words = text.split_text(gap).map(word => "{word}")
  for at in 0..words.size {
    is_number = 0 < at < words.size - 1 and words[at].trim_chars("3").is_empty()
    words[at] = words[at].replace("3", if is_number { "2" } else { "`" })
  }

  words.join(gap)
}

// A slip's kind, and where it starts and ends, whichever digits it's spelled with.
fn place_of_slip(scanned: Scan) -> (SlipKind, Int, Int)? {
  slip = try scanned.slip
  (slip.kind, slip.start, slip.start + slip.letters.size)
}

test "in every short spelling, a 3 is read as any other digit if it's a number, or else as ayn" {
  set_time_limit(120s)
  gap = each(" ", "\t", "\u{a0}", ",", ".", ";", ":", "!", "?", "\"", "(", ")")
  var texts: List<Text> = ["", "la"]
  for _ in 0..5 {
    texts = texts.flat_map(start => ["3", gap, "-", "a", "b"].map(key => "{start}{key}"))
    misread = texts.first_where(text => {
      (found, expected) = (scan(text), scan(without_threes(text, gap)))
      place_of_slip(found) != place_of_slip(expected)
        or found.lacks_vowel != expected.lacks_vowel
        or found.weights() != expected.weights()
    })

    expect misread == none
  }
}
