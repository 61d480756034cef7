// What the student sees of a line that fits nothing: its nearest meter, its breaks, and whether
// it's a sound start.
import system { FakeDisk }
import ../helpers { kamil_line, tawil_line, tawil_poem }
import ../keyboard { up }
import ./driver { Editor, screen_after }

with Fs, Disk, FileInfo, FileControl = FakeDisk.new()

test "when nothing fits, the nearest meter and its break are shown under the text as typed" {
  typed = "qifaa nabkii min dhikraa Habiibin wa-manzili"
  rows = screen_after(typed).lines().map(row => "{row}")
  expect rows[1].starts_with("  1 {typed} ") and rows[1].ends_with(" no fit")
  expect rows[2].starts_with("    qi faa nab │ kii min") and rows[2].ends_with("▸ near tawil")
  expect rows[3].starts_with("    u  -   -   │ -   -  ")
  expect rows[4] == "                 ^"
  expect rows.has(" No meter fits. The nearest is tawil, which breaks in foot 2.")
  expect rows.any(row => row.ends_with(`"kii" is long, but should be short`))
}

test "a missing syllable gets a place of its own, and an extra one is named" {
  missing = screen_after(tawil_line.replace("Habiibin", "biibin"))
  expect missing.contains("│ (?) bii bin │") and missing.contains(`a short is missing before "bii"`)
  expect screen_after(tawil_line + " laa").contains(`"li" is a syllable too many`)
}

test "after one break, the next still names the right syllable" {
  table = "meter only\n1 | uu-uu-uu- | a | b\n2 | uu- | c | d"
  line = each("tabii tabanii tabanii naatanii", "tatatabii tabanii tabanii naatanii")
  var editor = Editor.new([line], table)
  screen = editor.press("")
  expect screen.contains("The nearest is only, which breaks in feet 1, 2.")
  expect screen.contains(`"naa" is long, but should be short`)
}

test "a line that's half typed is nearest to the meter that it begins" {
  screen = screen_after("qifaa nabki min dhikraa Habii")
  expect screen.contains("The nearest is tawil, which is sound so far.")
  expect screen.contains("Ha bii ...") and screen.contains("stops here")
}

test "a half-typed line isn't sound if its last syllable has to be short and can't be" {
  line = "qifaa nabkii"
  expect screen_after(line).contains("The nearest is wafir, which is sound so far.")

  as_tawil = screen_after(line + "\t")
  expect as_tawil.contains("Read as tawil, it breaks in foot 2.")
  expect as_tawil.contains(`"kii" is long, but should be short`)
}

// The tawil poem, and then the start of a line, as they're typed.
fn under_tawil(start: Str) -> Text { tawil_poem.replace("\n", "\r") + start }

const three_tawil_feet = "qifaa nabki min dhikraa Habiibin"

test "a sound start is shown in its poem's meter, though one break would make it another" {
  screen = screen_after(under_tawil(three_tawil_feet))
  rows = screen.lines()
  expect screen.contains("No meter fits. The nearest is tawil, which is sound so far.")
  expect rows[7].ends_with(" no fit") and rows[8].ends_with("▸ near tawil")
  expect rows[9].words().list().join(" ") == "u - - │ u - - - │ u - -" and rows[10].is_blank()
  expect rows[0].ends_with(" 2 half-lines fit tawil")

  next = screen_after(under_tawil(three_tawil_feet + "\t"))
  expect next.contains("▸ not wafir") and next.contains("Read as wafir, it breaks in foot 1.")

  from_above = screen_after(under_tawil(three_tawil_feet + up + up))
  expect from_above.lines()[7..11] == rows[7..11]
}

test "a sound start has no break, though one would complete it in its poem's meter" {
  screen = screen_after(under_tawil("{three_tawil_feet} wa-man"))
  expect screen.contains("The nearest is tawil, which is sound so far.")
  expect screen.lines().any(row => row.starts_with(" foot 4") and row.contains("stops here"))
  expect screen_after(under_tawil("{three_tawil_feet} wa-manzilii")).contains("Fits tawil.")
}

test "a sound start of basit, in a poem in basit, isn't near kamil" {
  first = "wa-s-sayfu wa-r-rumHu wa-l-qirTaasu wa-l-qalamuu"
  screen = screen_after("{first}\r'al-khaylu wa-l-laylu wa-l-baydaa'u")
  expect screen.contains("The nearest is basit, which is sound so far.")
  expect screen.contains("▸ near basit") and not screen.contains("kamil")
}

test "a line that's no sound start of its poem's meter is nearest to whatever costs least" {
  (keys, foot) = each(
    ("{three_tawil_feet}", 1),
    ("'alaa hubbii bi-SaHniki fa-SbaHiinaa\r{three_tawil_feet}", 1),
    (under_tawil("qifaa nabkii min dhikraa Habiibin"), 2),
  )
  expect screen_after(keys).contains("The nearest is wafir, which breaks in foot {foot}.")
}

test "Tab shows where a line breaks its poem's meter" {
  screen = screen_after("{tawil_line}\r{tawil_line}\r{kamil_line}\t")
  expect screen.contains("▸ not tawil") and screen.contains("Read as tawil, it breaks in")
}
