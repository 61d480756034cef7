# Notes

## Open questions
None.

## Rules that must always hold
1. A syllable is short only if it's a consonant with a short vowel, and isn't the last of its
   half-line. Every other is long.
2. I'm told that a meter fits only if every foot takes a form that the table permits in that place.
3. Every meter that fits is shown. The poem's other lines narrow the choice, but never add a meter
   or leave me with none. Endings and rhyme never change which meters fit, are listed or are
   nearest.
4. If nothing fits, I see the nearest meter and where my line breaks it.
5. A sound start never counts as fitting, and is called sound so far only if typing more can make it
   fit. In my poem's meter, a sound start that fits nothing is never first shown with a break.
6. My text changes only when I edit it, and so never by Ctrl-X or folding. Pointing out a mistake
   never changes how it's laid out, or which of its letters I see.
7. What I save is what I reopen, and my work is never thrown away unless I say so.
8. No key that types or edits text ever closes the editor, or answers a question.
9. The screen says that the table is partial.
10. A half-line has a mark exactly when the rules for verses say so, for the text and the table as
    they now stand.
11. Ctrl-X reaches every problem, and stops nowhere else.
12. Folding and unfolding never move my cursor in the text, and after unfolding, every line is drawn
    as if I had never folded.
13. Unseen characters never change a weight, a meter, a mark or the count of problems.

## Other rules
These are the rules that neither SPEC.md nor README.md gives.

### Spelling
- The panel gives an unknown character's code, unless it's printable ASCII.
- One or more 3s are a number, and so a slip, if a silent character other than a hyphen stands
  directly on each side of them. Any other 3 is ʿayn, even at either end of the line.
- A consonant that has no vowel yet is a half-line that fits nothing. Nothing is drawn with it or
  flagged in it, and the panel says that there's no vowel yet.

### Meters
- A foot's position is its number in its half-line, whichever half of the verse that is. So a line
  fits with the endings of either half, even where it has a mark for that.
- If a line fits one meter in several ways, the rows that come first in the table win.
- A sound start's last syllable may stand in a short place, but only if more letters could make it
  short. If a line that fits nothing is a sound start in any of the poem's meters, just those are
  the nearest, in the table's order. That holds wherever the cursor is, and even if one break would
  complete the line.
- Otherwise the nearest meter has the fewest breaks. Stopping early counts as one and a half of
  those, however much is left. A tie goes to the meter that more of the poem fits, and then to the
  first in the table. The meters after the nearest come in that order too.
- If no letter can follow a line, it never ends in `...`, and the panel asks for a vowel in each
  meter that it doesn't fit. Its fits, its nearest meter and its feet are found as usual.
- Tab goes through the meters that fit, and then the poem's own meter if that isn't one of them. If
  none fits, it goes through every meter, the nearest first. Opening the table goes back to the
  first, as an edit or a move to another line does.

### Verses
- In a rhyme, `3` and the backtick are one consonant, and an implied hamza counts. A tie for the
  poem's rhyme goes to the earliest. For "rhyme?", the panel gives the line's rhyme and the poem's.
- A half-line keeps a verse row if its last foot, as drawn in the poem's meter, is listed for its
  half. A first half may also take a second half's pattern, if it has the poem's rhyme or the poem
  has none yet. That isn't called taSrii` if the pattern is listed for a first half too.
- A tie for the poem's row goes to the one whose first exception comes latest, and then to the
  table's first. For "ending?", the panel gives the line's pattern, and each one with which it would
  keep the row.
- Marks are in a warning color, and Tab doesn't change them.
- The count of problems names Ctrl-X. That moves to the start of the first problem below the
  cursor's line, or else of the poem's first, and is a move like any other. With no problems, or
  outside the poem, it does nothing.

### The table
- A last foot that ends short is a mistake, since no line could take it.
- A verse row may stand anywhere under its meter. It's a mistake unless it has two sides, each with
  one or more patterns that the meter's last foot permits.
- While the table has a mistake, nothing is matched, though it can still be saved.

### The screen
- At 80 by 24, all of the guide can be read, and so can all that's said of verses, marks, problems
  and rescued copies. The guide names both keys for folding.
- If the panel is short of room, what it says of the feet is cut off first, but not to less than
  five rows. Whatever else doesn't fit in a small window is cut off too.
- A meter's name is never cut short beside the poem. That column grows to a quarter of the screen,
  and then its names wrap. If a word has no room after "near" or "not", the name begins on the row
  below.
- Each further row of a name starts past its first letter, folded or not, and each further row of a
  foot's explanation starts past "foot" and its number. Those indents give way in a window of under
  28 columns, where they'd leave no room for the text.
- Typing is as responsive folded as unfolded, at 20,000 half-lines.
- Ctrl-Q, Ctrl-C and Ctrl-Z do nothing while a question or the guide is open.

### Files
- A save asks before it overwrites what another program wrote. Only Ctrl-O or Escape answers that.
- After a save that failed or was refused, the file counts as unsaved even if it hasn't been edited.
- A file that isn't UTF-8 is refused. A byte-order mark is kept, and can't be edited.
- If meters.txt can't be read, for any reason other than that it's missing, the editor says so and
  doesn't start. Nor does it start if neither HOME nor XDG_DATA_HOME is set.
- A rescued copy is a plain file that's named unsaved-SECONDS-NUMBER.txt, whichever poem or table it
  came from. The newest has the latest time in its name, and a tie goes to the one written last.
- The notice of rescued copies gives the newest's whole path, and says that deleting them ends the
  notice. It goes at the first edit or move, in the poem or the table, and swallows no key.
- The editor never opens, changes or removes a copy unasked. If it can't look for copies, it starts
  as usual.
