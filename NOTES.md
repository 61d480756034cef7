# Notes

## Open questions
- **Should the editor start if it can't get into its own folder at all?** It starts as usual if it
  only can't list the rescued copies. But if it can't read meters.txt either, for any reason other
  than that it's missing, it says so and doesn't start, since the student's table may be there.

## Rules that must always hold
1. A syllable is marked short only if it's a consonant with a short vowel, and isn't the last of its
   half-line. Every other is long.
2. I'm told that a meter fits only if every foot takes a form that the table permits in that place.
3. Every meter that fits is shown. The poem's other lines narrow the choice, but never add a meter
   or leave me with none.
4. If nothing fits, I see the nearest meter and where my line breaks it.
5. My text changes only when I edit it.
6. What I save is what I reopen, and my work is never thrown away unless I say so.
7. The screen says that the table is partial.
8. No key that types or edits text ever closes the editor, or answers a question.
9. A line that fits nothing, but is a sound start in my poem's meter, is never first shown with a
   break.
10. A line that's only sound so far never counts as fitting.

## Other rules
- A spelling that can't be recited is pointed out and never guessed at: an unknown letter, two
  vowels together, three consonants together, or two at the start. That line gets no meter, and is
  weighed only up to the slip.
- A vowel after a space or a hyphen is such a slip, since it may or may not have a hamza. At the
  very start of a half-line the hamza is implied.
- A closed syllable with a long vowel is simply long.
- A foot's position is its number in its half-line, whichever half of the verse that is. So the last
  foot may take the endings of either half, and nothing checks that a poem keeps to one ending.
- Narrowing keeps the meters that the most half-lines fit, so one mistyped line can't rule out the
  poem's meter.
- A line is sound so far in a meter if it stops early there, with no break. Its last syllable may
  then stand in a short place, but only if more letters could make it short.
- The poem's meters are those that the title bar names. If a line fits nothing but is sound so far
  in any of them, just those are the nearest, in the table's order. It's shown there with no break,
  wherever the cursor is, and even if one break would complete it.
- Otherwise the nearest meter needs the fewest syllables changed, added or dropped. Stopping early
  counts as one and a half of those, however much is left. A tie goes to the meter that more of the
  poem fits, and then to the first in the table. The meters after the nearest come in that order
  too.
- Tab goes through the meters that fit, and then the poem's own meter if that isn't one of them. If
  none fits, it goes through every meter, the nearest first. An edit, moving to another line or
  opening the table goes back to the first.
- A meter's name is never cut short beside the poem. That column grows to a quarter of the screen,
  and then its names wrap.
- If a line fits one meter in several ways, the rows that come first in the table win.
- While the table has a mistake, nothing is matched, though it can still be saved. A last foot that
  ends short is a mistake, since no line could take it.
- A save asks before it overwrites what another program wrote. Only Ctrl-O or Escape answers that.
- After a save that failed or was refused, the file counts as unsaved even if it hasn't been edited.
- Ctrl-Q and Ctrl-C ask about unsaved work. They and Ctrl-Z do nothing while a question or the guide
  is open.
- "Save before quitting?" takes only Ctrl-S to save, Ctrl-D to discard and Escape to go back. A save
  that fails or is refused keeps the editor open, and no copy is kept of what's discarded.
- Quitting doesn't look at the disk again. Another program's change is noticed only by a save.
- If there are rescued copies at the start, the screen says how many, gives the newest's whole path,
  and says that deleting them ends the notice. All of that can be read at 80 by 24. It goes at the
  first edit or move, in the poem or the table, and swallows no key. Other keys leave it there.
- A copy is a plain file that's named unsaved-SECONDS-NUMBER.txt, whichever poem or table it came
  from. The newest has the latest time in its name, and a tie goes to the one that was written last.
- The editor never opens, changes or removes a copy unasked. If it can't look for copies, it starts
  as usual. After a kill or a power cut there's no copy.
- The panel needn't scroll in a low window, and meters.txt may not be a link to a file elsewhere.
- A file that isn't UTF-8 is refused. A byte-order mark is kept, and can't be edited.
