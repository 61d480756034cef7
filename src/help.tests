import ./syllables

test "the guide lists 28 consonants, and each is read as one" {
  consonants = topics[0].1.words().list()
  expect Set.of(consonants).size == 28
  for consonant in consonants {
    expect syllables.signs(syllables.scan_line("la{consonant}aa").weights()) == "u-"
  }
}
