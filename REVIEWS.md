# Reviews

## 2027-01-06, after folding (c52d191)
I read the code and drove the built program in a real terminal, at 80 by 24 and down to 1 by 1.
I found two small bugs, and no wrong weight or fit, lost edit or panic.

- **Text:** CR LF, CR alone, tabs, Arabic script, combining and control characters, pastes, undo and
  redo, and control and Alt keys.
- **Folding:** twice over, with several meters and marks, with Tab, Ctrl-X, the guide and resizing.
- **The table:** adding a meter and undoing that, a file cut short, two editors on one table, and
  meters.txt opened as the poem.
- **Files:** links, a file or folder that's cut short, moved, replaced or missing, pipes, and the
  rescue after four signals and a closed terminal. I ran as root, so I couldn't try permissions.
- **Size:** 20,000 half-lines open in 0.3 s, and a key takes 13 to 31 ms, folded or not.

### Bugs, worst first
1. **A slip with a tab inside it garbles the line on the screen.** Open or paste the text that
   `printf 'bi-qalb\tmin dhikraa'` gives.
   - Right: the line is shown as typed, with its three consonants flagged. Pointing out a mistake
     should leave the typed text untouched (SPEC.md, and rule 5 in NOTES.md).
   - Seen: `bi-qalb      mikraa`, so that most of `min dh` is hidden. Likewise `wa-l-qalb\tmin dhikraa`
     is shown as `wa-l-qalb      mmin dhikraa`, with an m that wasn't typed. The saved file is
     right, and so is the screen once the slip is mended.
2. **A line that can't be finished is called "sound so far".** Put `qifaa nabk ` under two
   half-lines of tawil, with its closing space.
   - Right: it isn't called sound. README.md says that a line is "sound so far" only if more letters
     can make it fit, and after two consonants and a space, every letter is a slip.
   - Seen: "The nearest is tawil, which is sound so far." Going on with `i` gives "A word can't
     begin with a vowel", and with `m`, "Three consonants meet".

### For the owner to decide
README.md or NOTES.md names these gaps. I tried each, and each could hurt a student.
- Save a poem, delete its file from outside, and press Ctrl-Q. The editor quits without asking, and
  the only remaining text is gone.
- After a kill, nothing is kept of what was typed since the last save.
- In a poem that rhymes on `fa-rijaamuhaa`, a second half that ends `fa-rijaaluhaa` gets no mark.
  README.md gives that limit, but the screen and the guide don't.
- In a tawil poem, a finished `qifaa nabki min dhikraa Habiibin wa-man` is "sound so far". It does
  still say "no fit", and counts as a problem.
- At 80 by 12, tawil's fourth foot and the line's half are cut from the panel, which doesn't scroll.
- If meters.txt is a link out of its folder, no poem opens. The message tells the student to edit
  package.stet, and not to replace the link.

These aren't written down, and may be as wanted.
- A verse number `(3)` or a closing quote `'` after a second half is read as a consonant, and the
  line is marked "rhyme?". So is a closing ii that's spelled `iy`.
- A file whose lines end in CR alone is read as one line. With 20,000 half-lines, one key and a save
  then take 18 s. In a CR LF file, Enter adds a bare LF, so the saved file has both.
- Saving a poem that has a second hard link leaves the old text under that other name.

## 2027-01-06, a second look at the same code (0bb3be0)
I read the code and drove the built program in a real terminal, where the review above didn't.
I found one more small bug, and no wrong weight, fit or mark, lost edit or panic.

- **Answers:** 2,291 half-lines in 120 generated poems, half of them with generated tables, against
  a model that I wrote from NOTES.md. The screen agreed each time on the first or nearest meter, the
  number of breaks, the marks, the half and the count of problems.
- **Editing:** cutting, joining and putting back lines, undo across a save, a whole verse on one
  line, sideways scrolling, invisible characters, 13 odd tables, and a table with a byte-order mark.
- **Saving:** quitting after another program changed both files, a write that fails partway,
  255-byte and non-UTF-8 names, a linked data folder, and an empty or relative XDG_DATA_HOME.
  I too ran as root, so permissions are still untried.
- **The rescue:** during a question, of both files, with no folder to use, and reopening a copy.
- **Size:** after 25,000 keys in one sitting, a key takes under 1 ms. At 20,000 half-lines, pasting
  them or returning from the table takes 0.2 s, and with 80 meters a key takes 40 ms.

### Bug
1. **An invisible character stops a line from scanning, and isn't pointed out.** Paste the text that
   `printf 'qifaa nabki min dhikraa Habiibin\xe2\x80\x8f wa-manzili'` gives. That's the guide's own
   example with a right-to-left mark (U+200F), as text copied from beside Arabic script may have.
   - Right: the student can see what's wrong and where, since NOTES.md says that an unknown letter
     "is pointed out". Or else the mark is silent, and the line fits tawil.
   - Seen: the line looks correct and has nothing flagged in it, but gets "spelling?" and no meter.
     The panel says `Check the spelling at "".` The same goes for U+200E, U+200B and U+202C. A line
     that looks blank, or a title with U+200F before its `#`, also gets "spelling?" and counts as a
     problem. Backspace does remove the character, if the student guesses its place.

### For the owner to decide
These follow README.md and NOTES.md, but each could hurt a student.
- Writing `...` for a lost half-line makes a blank line, so the pairing starts afresh. With that in
  place of the third half-line of `qifaa nabki`, the later halves are swapped. Sound first halves
  get "rhyme?", and the real second halves' rhymes go unchecked.
- In a poem that rhymes on aa alone, `fataa` after `hudaa` gets "Its rhyme is taa, but the poem's is
  daa." README.md gives that limit, but the screen and the guide don't.
- If the poem and the table are rescued together, the next start counts two copies and gives only
  the table's path. Nothing there, or in the names, says that the other copy is the poem.
