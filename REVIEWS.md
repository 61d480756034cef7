# Reviews

## 2027-01-06, after folding (c52d191)
I read the code and drove the built program in a real terminal, at 80 by 24 and down to 1 by 1.
I found two small bugs, and no wrong weight or fit, lost edit or panic.

- **Text:** CR LF, CR alone, tabs, Arabic script, combining and control characters, pastes, undo and
  redo, and control and Alt keys.
- **Folding:** twice over, with several meters and marks, with Tab, Ctrl-X, the guide and resizing.
- **The table:** adding a meter and undoing that, a file cut short, two editors on one table, and
  meters.txt opened as the poem.
- **Files:** links, a file or folder that's cut short, moved, replaced or missing, pipes, and the
  rescue after four signals and a closed terminal. I ran as root, so I couldn't try permissions.
- **Size:** 20,000 half-lines open in 0.3 s, and a key takes 13 to 31 ms, folded or not.

### Bugs, worst first
1. **A slip with a tab inside it garbles the line on the screen.** Open or paste the text that
   `printf 'bi-qalb\tmin dhikraa'` gives.
   - Right: the line is shown as typed, with its three consonants flagged. Pointing out a mistake
     should leave the typed text untouched (SPEC.md, and rule 5 in NOTES.md).
   - Seen: `bi-qalb      mikraa`, so that most of `min dh` is hidden. Likewise `wa-l-qalb\tmin dhikraa`
     is shown as `wa-l-qalb      mmin dhikraa`, with an m that wasn't typed. The saved file is
     right, and so is the screen once the slip is mended.
2. **A line that can't be finished is called "sound so far".** Put `qifaa nabk ` under two
   half-lines of tawil, with its closing space.
   - Right: it isn't called sound. README.md says that a line is "sound so far" only if more letters
     can make it fit, and after two consonants and a space, every letter is a slip.
   - Seen: "The nearest is tawil, which is sound so far." Going on with `i` gives "A word can't
     begin with a vowel", and with `m`, "Three consonants meet".

### For the owner to decide
README.md or NOTES.md names these gaps. I tried each, and each could hurt a student.
- Save a poem, delete its file from outside, and press Ctrl-Q. The editor quits without asking, and
  the only remaining text is gone.
- After a kill, nothing is kept of what was typed since the last save.
- In a poem that rhymes on `fa-rijaamuhaa`, a second half that ends `fa-rijaaluhaa` gets no mark.
  README.md gives that limit, but the screen and the guide don't.
- In a tawil poem, a finished `qifaa nabki min dhikraa Habiibin wa-man` is "sound so far". It does
  still say "no fit", and counts as a problem.
- At 80 by 12, tawil's fourth foot and the line's half are cut from the panel, which doesn't scroll.
- If meters.txt is a link out of its folder, no poem opens. The message tells the student to edit
  package.stet, and not to replace the link.

These aren't written down, and may be as wanted.
- A verse number `(3)` or a closing quote `'` after a second half is read as a consonant, and the
  line is marked "rhyme?". So is a closing ii that's spelled `iy`.
- A file whose lines end in CR alone is read as one line. With 20,000 half-lines, one key and a save
  then take 18 s. In a CR LF file, Enter adds a bare LF, so the saved file has both.
- Saving a poem that has a second hard link leaves the old text under that other name.
