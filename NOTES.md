# Notes

## Open questions
None.

## Rules that must always hold
1. A syllable is marked short only if it's a consonant with a short vowel, and isn't the last of its
   half-line. Every other is long.
2. I'm told that a meter fits only if every foot takes a form that the table permits in that place.
3. Every meter that fits is shown. The poem's other lines narrow the choice, but never add a meter
   or leave me with none.
4. If nothing fits, I see the nearest meter and where my line breaks it.
5. My text changes only when I edit it.
6. What I save is what I reopen, and my work is never thrown away unless I say so.
7. The screen says that the table is partial.
8. No key that types or edits text ever closes the editor, or answers a question.
9. A line that fits nothing, but is a sound start in my poem's meter, is never first shown with a
   break.
10. A line that's only sound so far never counts as fitting.
11. A half-line is marked exactly when the rules for verses say so, for the text and the table as
    they now stand.
12. Endings and rhyme never change which meters fit, are listed or are nearest.
13. Ctrl-X reaches every problem, stops nowhere else, and never changes my text.
14. Folding and unfolding never change my text, or my cursor's place in it.
15. After unfolding, every line is drawn as if I had never folded.
16. Pointing out a mistake never changes how my line's text is laid out, or which of its letters I
    see.
17. The unseen characters that README.md lists never change a weight, a meter, a mark or the count
    of problems.
18. I'm told that a line is sound so far only if typing more can make it fit.

## Rules for verses
- Every line is a half-line, even a misspelled one, unless it's a note or has only silent or
  unseen characters. Half-lines pair off in order, afresh after a note or a blank line. The panel
  says "first half", "second half" or that there's no partner, whatever state the table is in.
- A verse row is a mistake unless it has two sides, each with one or more patterns that its meter's
  last foot permits. Commas divide the patterns. The row may stand anywhere under its meter.
- Endings and rhyme are checked only if the title bar names just one meter, and that has verse rows.
  Otherwise the panel says why not, on any line that fits. Only half-lines that have a partner and
  fit that meter are checked or counted. The partner needn't fit.
- A half-line's rhyme is its last consonant with any vowel after it, counted long. `3` and the
  backtick are one consonant, and an implied hamza counts. So does the y or w of a closing ay or aw.
  The poem's rhyme is the commonest among second halves, and a tie goes to the earliest. A second
  half with another is marked "rhyme?", and the panel gives both.
- A half-line keeps a verse row if its last foot, as drawn in the poem's meter, is listed for its
  half. A first half may also take a second half's pattern, if it has the poem's rhyme or the poem
  has none yet. The panel calls that taSrii`, unless the pattern is listed for a first half too.
- The poem's row is the one that the most half-lines keep. A tie goes to the one whose first
  exception comes latest, and then to the table's first. A half-line that doesn't keep it is marked
  "ending?". The panel gives its pattern, and each one with which it would keep the row.
- A line that fits something, but none of the poem's meters, is always marked "meter?".
- Marks stand beside the line, after its meters, in a warning color. Tab doesn't change them.
- A problem is a half-line that has a mark or fits nothing, even one that's sound so far. If there
  are any, the poem's screen counts them and names Ctrl-X. While the table has a mistake or is
  empty, there are no marks or problems.
- Ctrl-X moves to the start of the first problem below the cursor's line, or else of the poem's
  first, and is a move like any other. With none, or outside the poem, it does nothing.
- All of that can be read at 80 by 24. If the panel is short of room, what it says of the feet is
  cut off first, but not to less than five rows.

## Rules for folding
- Ctrl-V or F2 folds the poem, or unfolds it. Neither does anything in the table, or while the guide
  or a question is open. Nothing else folds or unfolds it, and the editor always starts unfolded.
- In a folded poem, a half-line that fits any meter loses its syllables and weights, unless it's the
  cursor's. All other lines, the title bar and the panel are drawn in full.
- A folded line's meters and marks stand side by side on its one row. If they're wider than their
  column, they reach left toward the text. If they would touch it, they're stacked in their column,
  and the line takes more than one row.
- Folding is neither an edit nor a move. It keeps the notices and the meter that Tab chose, and undo
  takes no account of it. The cursor's line stays in view.
- The guide names both keys, and all of it can be read at 80 by 24.
- Typing is as responsive folded as unfolded, at 20,000 half-lines.

## Other rules
- A spelling that can't be recited is pointed out and never guessed at: an unknown letter, two
  vowels together, three consonants together, or two at the start. That line gets no meter, and is
  weighed only up to the slip. The panel gives an unknown character's code, unless it's printable
  ASCII.
- A vowel after a space or a hyphen is such a slip, since it may or may not have a hamza. At the
  very start of a half-line the hamza is implied.
- One or more 3s are a number, and a slip like any other digit, if a silent character other than a
  hyphen stands directly on each side of them. Any other 3 is ʿayn, even at either end of the line.
- A closed syllable with a long vowel is simply long.
- A foot's position is its number in its half-line, whichever half of the verse that is. So a line
  fits with the endings of either half, even where it's marked for that.
- Narrowing keeps the meters that the most half-lines fit, so one mistyped line can't rule out the
  poem's meter.
- A line is a sound start in a meter if it stops early there, with no break. Its last syllable may
  then stand in a short place, but only if more letters could make it short.
- A sound start is called "sound so far", unless no letter can follow it, as after two consonants
  and a silent character. Then it's called "unfinished". A line that no letter can follow never ends
  in `...`, and in each meter that it doesn't fit, the panel asks for a vowel. That changes nothing
  about what it fits, its nearest meter or its feet.
- The poem's meters are those that the title bar names. If a line fits nothing but is a sound start
  in any of them, just those are the nearest, in the table's order. It's shown there with no break,
  wherever the cursor is, and even if one break would complete it.
- Otherwise the nearest meter needs the fewest syllables changed, added or dropped. Stopping early
  counts as one and a half of those, however much is left. A tie goes to the meter that more of the
  poem fits, and then to the first in the table. The meters after the nearest come in that order
  too.
- Tab goes through the meters that fit, and then the poem's own meter if that isn't one of them. If
  none fits, it goes through every meter, the nearest first. An edit, moving to another line or
  opening the table goes back to the first.
- A meter's name is never cut short beside the poem. That column grows to a quarter of the screen,
  and then its names wrap. Each further row of a name starts past its first letter, folded or not.
  If a word of it has no room after "near" or "not", the name begins on the row below.
- Each further row of a foot's explanation starts past "foot" and its number.
- Those indents give way in a window of under 28 columns, where they'd leave no room for the text.
- If a line fits one meter in several ways, the rows that come first in the table win.
- While the table has a mistake, nothing is matched, though it can still be saved. A last foot that
  ends short is a mistake, since no line could take it.
- A save asks before it overwrites what another program wrote. Only Ctrl-O or Escape answers that.
- After a save that failed or was refused, the file counts as unsaved even if it hasn't been edited.
- Ctrl-Q and Ctrl-C ask about unsaved work. They and Ctrl-Z do nothing while a question or the guide
  is open.
- "Save before quitting?" takes only Ctrl-S to save, Ctrl-D to discard and Escape to go back. A save
  that fails or is refused keeps the editor open, and no copy is kept of what's discarded.
- Quitting doesn't look at the disk again. Another program's change is noticed only by a save.
- If there are rescued copies at the start, the screen says how many, gives the newest's whole path,
  and says that deleting them ends the notice. All of that can be read at 80 by 24. It goes at the
  first edit or move, in the poem or the table, and swallows no key. Other keys leave it there.
- A copy is a plain file that's named unsaved-SECONDS-NUMBER.txt, whichever poem or table it came
  from. The newest has the latest time in its name, and a tie goes to the one that was written last.
- The editor never opens, changes or removes a copy unasked. If it can't look for copies, it starts
  as usual. After a kill or a power cut there's no copy.
- If meters.txt can't be read, for any reason other than that it's missing, the editor says so and
  doesn't start.
- The panel needn't scroll in a low window, and meters.txt may not be a link to a file elsewhere.
- A file that isn't UTF-8 is refused. A byte-order mark is kept, and can't be edited.
