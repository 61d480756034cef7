# Notes

## Open questions
- **Does a foot's "position" include which half of the verse it's in?** Here it's only the foot's
  number in its half-line, since a student may type any half-line alone. So the last foot may take
  the endings of either half, and nothing checks that a poem keeps to one ending.
- **What if a poem's lines disagree?** One mistyped line shouldn't rule out the poem's meter, so the
  choice is narrowed to the meters that fit the most half-lines, and not to those that fit them all.

## Rules that must always hold
1. A syllable is marked short only if it's a consonant with a short vowel, and isn't the last of its
   half-line. Every other is long.
2. I'm told that a meter fits only if every foot takes a form that the table permits in that place.
3. Every meter that fits is shown. The poem's other lines narrow the choice, but never add a meter
   or leave me with none.
4. If nothing fits, I see the nearest meter and where my line breaks it.
5. My text changes only when I edit it.
6. What I save is what I reopen, and my work is never thrown away unless I say so.
7. The screen says that the table is partial.
