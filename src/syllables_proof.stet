// Why `scan` gives the weights of the letters that were typed.
part of syllables

spec fn spoken(parts: [Letter]) -> [Sound] {
  parts.map(letter => letter.sound).filter(sound => sound is not :silence | :unknown)
}

// The weights of the whole half-line, as seen partway through it. The last syllable that's done
// can't be weighed yet, so its vowel and the consonants after it are put back in front of the rest.
spec fn still_heard(done: [Syllable], consonant_count: Int, rest: [Sound]) -> [Weight] {
  last = done.last() else return weights_heard(rest)
  vowel = if last.has_long_vowel { Sound.long_vowel } else { Sound.short_vowel }
  settled(done[..done.size - 1]) + weights_heard(pending(vowel, consonant_count) + rest)
}

spec fn settled(done: [Syllable]) -> [Weight] {
  done.map(syllable => if syllable.has_long_vowel or syllable.is_closed {
    Weight.long
  } else {
    Weight.short
  })
}

spec fn pending(vowel: Sound, consonant_count: Int) -> [Sound] {
  match consonant_count {
    0 => [vowel]
    1 => [vowel, :consonant]
    else => [vowel, :consonant, :consonant]
  }
}

// The next vowel settles the weight of the syllable before it, and leaves the whole as it was.
proof fn vowel_settles_last(
  before: [Syllable],
  count: Int,
  vowel: Sound,
  rest: [Sound],
  after: [Syllable],
) {
  require vowel is :short_vowel | :long_vowel and after.size == before.size + 1
  require after[before.size].has_long_vowel == (vowel is :long_vowel)
  require if before.last() is some(last) {
    1 <= count <= 2
      and after[..before.size - 1] == before[..before.size - 1]
      and after[before.size - 1].has_long_vowel == last.has_long_vowel
      and after[before.size - 1].is_closed == (count == 2)
  }

  claim still_heard(after, 0, rest) == still_heard(before, count, [vowel] + rest)
}

proof fn last_is_long(done: [Syllable], count: Int) {
  claim if not done.is_empty() {
    still_heard(done, count, []) == settled(done[..done.size - 1]) + [Weight.long]
  }
}
