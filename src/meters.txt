# This table is partial: it has five of the sixteen classical meters, at
# full length only, and only their well-known variations.
#
# "meter NAME" begins a meter. Each row below it permits one form:
#   feet of the half-line | pattern | mnemonic | explanation
# In a pattern, u is short and - is long.
#
# A meter may also have verse rows. Each gives the patterns that its last
# foot may take in the two halves of a verse, with commas between them:
#   verse patterns for a first half | patterns for a second half
# A poem keeps to one row. With none, endings and rhyme aren't checked.

meter tawil
1 3   | u--   | fa`uulun     | the basic form
1 3   | u-u   | fa`uulu      | qabD: the last long becomes short
2     | u---  | mafaa`iilun  | the basic form
2     | u-u-  | mafaa`ilun   | qabD: the middle long becomes short (rare)
2     | u--u  | mafaa`iilu   | kaff: the last long becomes short (rare)
4     | u-u-  | mafaa`ilun   | qabD: the middle long of u--- becomes short
4     | u---  | mafaa`iilun  | the basic form, kept only at a rhyme
4     | u--   | fa`uulun     | Hadhf: u--- drops its last long, at a rhyme
verse u-u- | u-u-
verse u-u- | u---
verse u-u- | u--

meter kamil
1 2 3 | uu-u- | mutafaa`ilun | the basic form
1 2 3 | --u-  | mutfaa`ilun  | iDmaar: two shorts merge into one long
3     | uu--  | mutafaa`il   | qaT`: the closing u- becomes one long, at a rhyme
3     | ---   | mutfaa`il    | iDmaar merges two shorts, and qaT` makes u- one long
3     | uu-   | mutafaa      | Hadhadh: the closing u- is dropped
3     | --    | mutfaa       | iDmaar merges two shorts, and Hadhadh drops the u-
verse uu-u-, --u- | uu-u-, --u-
verse uu-u-, --u- | uu--, ---
verse uu-u-, --u- | --
verse uu- | uu-
verse uu- | --

meter wafir
1 2   | u-uu- | mufaa`alatun | the basic form
1 2   | u---  | mufaa`altun  | `aSb: two shorts merge into one long
3     | u--   | fa`uulun     | qaTf: u-uu- is cut to u--, as it always is here
verse u-- | u--

meter basit
1 3   | --u-  | mustaf`ilun  | the basic form
1 3   | u-u-  | mutaf`ilun   | khabn: the first long becomes short
1 3   | -uu-  | musta`ilun   | Tayy: the second long becomes short (rare)
2     | -u-   | faa`ilun     | the basic form
2 4   | uu-   | fa`ilun      | khabn: the first long of -u- becomes short
4     | --    | fa`lun       | qaT`: the closing u- becomes one long, at a rhyme
verse uu- | uu-
verse uu- | --

# Rajaz has no verse rows, since its couplets often change rhyme.
meter rajaz
1 2 3 | --u-  | mustaf`ilun  | the basic form
1 2 3 | u-u-  | mutaf`ilun   | khabn: the first long becomes short
1 2 3 | -uu-  | musta`ilun   | Tayy: the second long becomes short
1 2 3 | uuu-  | muta`ilun    | khabl: the first two longs both become short
3     | ---   | mustaf`il    | qaT`: the closing u- becomes one long, at a rhyme
3     | u--   | mutaf`il     | khabn shortens the first, and qaT` makes u- one long
