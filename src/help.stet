// The guide, which tells the student about the transliteration and the keys.
import extra/tui { Run, Style }
import ./page { Row }

const topics = [
  ("Consonants", "' b t th j H kh d dh r z s sh S D T Z ` gh f q k l m n h w y"),
  ("", "' is hamza, ` or 3 is `ayn, and H S D T Z have a dot below."),
  ("", "Type a doubled one twice. s-h is two sounds, and sh is one."),
  ("Vowels", "a i u are short, aa ii uu are long, and ay aw are diphthongs."),
  ("Spelling", "Type a half-line on each line as it's recited, with its"),
  ("", "endings and elisions: fi l-bayti, wa-sh-shamsu, lahuu."),
  ("", "A line that begins with # is a title or a note."),
  ("Marks", "u is short, - is long, │ ends a foot, and ^ is a break."),
  ("", "A meter in (parentheses) fits, but the poem favors another."),
  ("Verses", "Half-lines pair off, afresh after a note or a blank line."),
  ("", "meter? marks a line that fits, but none of the poem's meters."),
  ("", "If the poem has just one meter, with verse rows in the table,"),
  ("", "ending? and rhyme? mark a last foot or rhyme unlike the rest."),
  ("", "A first half that rhymes may end like a second: taSrii`."),
  ("Keys", "Ctrl-X          next problem: a line with a mark or no fit"),
  ("", "Ctrl-V or F2    fold or unfold the poem    Ctrl-T  meter table"),
  ("", "Tab, Shift-Tab  next and previous meter    Ctrl-S  save"),
  ("", "Ctrl-Z, Ctrl-R  undo and redo              Ctrl-Q  quit"),
]

pub fn guide() -> List<Row> {
  topics.map(((title, text)) => {
    page.row(title.pad_end(12), Style { color: :cyan, bold: true }) + [Run { text }]
  })
}
