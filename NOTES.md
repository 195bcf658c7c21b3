# Notes
No question about the spec is open.

## What must always hold
**Words and files**
1. Every word keeps exactly its original transcription, and each tone stays on the sound that
   carried it.
2. A merge loses nobody's word, and makes none up. Each word keeps its researchers' names, and gains
   only those of others who recorded it.
3. All rows in an alignment have the same number of columns.
4. A file reads back as it was written. A damaged one is refused, and an input is never overwritten.

**Accents and renames**

5. A list builds the same file, byte for byte, whether its tones are written as declared accents or
   in brackets. Whatever `show --accents` prints builds back to the same list, with the same letters
   and each tone on the same one.
6. Renaming sets by a rule gives the same file, byte for byte, as starting from lists that were
   built with the new names. It's refused if it would give two sets of one file the same name.

**Splits and joins**

7. Words that have the same sound in one column get its parts in the same columns when it's split,
   whatever other rules are given.
8. A declared join is made, unless it would swallow another language's separate correspondence, and
   then it's flagged and left undone. It never takes in sounds of another word that lie wholly
   between its parts and share no column with them, whether or not those are joined too.

**Merges**

9. Joins and merges keep each researcher's line-up. Two sounds in different columns only come
   together if one of them is fused by a declared join.
10. A merge never flags a join only because of where it put the column of a researcher's whole
    sound. That goes for any number of files in any order, and for a join of that sound that's
    applied later to a file that was merged without rules. It doesn't cover a set that's listed as
    a guess, or files that have different clusters in one place.
11. If two of a set's files share no word in it, a cluster that no one file has in full is listed as
    a guess. README.md defines the terms.

## Other rules
These are the rules that neither SPEC.md nor README.md gives.

### Lists and files
- Lines end with LF or CR LF. Any other line break within a line is refused, even in a comment.
- Names and sounds are compared exactly. Only declared accents are normalized, so an undeclared `ã`
  as one character and as two are different sounds, and a conflict between such readings says so.
- A sound can't be `-`, contain a bracket or start with a combining mark.
- The name of a language or a researcher can't contain a bracket, a colon or a comma, or start with
  `#`. A language that's named by a keyword, such as `set`, needs its researchers in brackets.
- A set needs a word, a word needs a sound, and a list can't have two sets with one name.
- Rows of a set that agree in language and in every column become one. Any other two rows of one
  language are a conflict, even if one researcher wrote both.
- The table ignores tones, and leaves out sets with only one language. For chosen languages, it
  counts the sets in which they all have a word.
- The output replaces any existing file that isn't an input.

### Accents
- An item's tone is all that follows its first `=`.
- A declared accent is found wherever it stands among a letter's marks, and in any form that Unicode
  takes for the same mark. A character that held it keeps its other marks in one character, where
  Unicode has one, so `ệ` is `ẹ[HL]` under `â=HL`.
- A tone in brackets belongs to the whole letter, even if it's typed before one of the letter's
  marks. So a bare `a` adds no tone to that letter, and `show --accents` leaves it in brackets.
- A word's letter with two tones is refused even if they agree, as in `u[H][H]`, `ú[H]` under `á=H`,
  or one declared accent twice. On a `sounds:` or `undone:` line, two declared accents are both
  dropped.
- `show --accents` also refuses a list for a sound that's only in the inventory or on an `undone:`
  line, if building would drop one of its accents.

### Rules files
- A sound may have only one split or join, and may share its name with a set that's renamed.
- A set may be renamed to the name that it has. A second rename of one old name is refused even if
  it repeats the first.
- The refusal in rule 6 has exit code 2, and names the rule's line, the file and the two sets.

### Splits
- A split takes its sound out of the inventory, and its parts may be split in their turn.
- A split uses neighboring gaps if other words have its parts there, or divide its letters in some
  other way. It adds columns if they don't, or if a word's other sounds would there keep common
  parts or those in brackets apart.
- In such gaps, a split doesn't move the sounds of a researcher who has the parts and not the whole,
  even for the sake of common parts or brackets. For one who has both, it only moves those that look
  like a part. A shared word holds a researcher's other sounds too: if Ada has `p` and `f` under
  `mb`, and shares Ben's `- p`, both stay.
- A split that's given to a merge doesn't look at the other files. With `split mb = m b`, Ada's `p`
  goes under `m`, though Ben has that word as `- p`, which gives a columns conflict. Brackets avoid
  that, and so does applying the split after the merge.
- A sound that's only modifier letters, such as `ʼ`, looks like a part only as it's spelled.

### Several splits in one column
- Another sound may look like a part of any of them. Else it follows the rule of the longest.
  Between equally long ones, brackets on a later part win, then any brackets, and then the first
  part that's furthest left.
- Common parts are looked for between each two sounds, as they're spelled, and among their finest
  parts. They count for nothing if the two have them in different orders.
- Brackets never override a common part. If only some of the sounds have one, those share its
  column, and brackets line up the rest as far as they can. So `m [b]`, `[m] w` and `n [d]` give
  `m b`, `m w` and `n d`, though the parts in brackets are then in two columns.
- If a part in brackets is split in its turn, its own part in brackets, or else its first, is the
  one that shares a column with the other rules' parts in brackets.

### Joins
- A join covers any division of its sound, and reaches across gaps: `join mb w = mbw` also joins
  `m - b w`.
- A join would swallow a correspondence if the other words have sounds in more than one of its
  columns, or in a column between its parts. Those are all the words that it doesn't change there.
  So `m b` is joined over `- b` alone, but not over `m p`, nor over `m -` and `- b` together, nor
  over one file's `mb -` and `- t`.
- A join would also swallow one if it brought sounds that lie wholly between the parts of any
  declared sound under one of those parts. With `mb`, `uu` and `nd` declared, `- n - d` under
  `m - - b` and `- u u -` is flagged. That's judged for each word by itself, so `m - b` isn't joined
  over `- u -`, or even over `- mb -`, though a third word has `m b -`.
- A join is left undone only in the places where it's blocked. A merge judges that on the merged
  set, so one researcher's word can block a join in another's.
- Where joins overlap, the leftmost that can be made wins, and then the longest.
- A join is only flagged while some word has its sound in parts. So with `mb` and `bw` declared,
  `m b w` over `n t -` becomes `m bw` over `n t`, with no flag. Even rules that only rename drop an
  `undone:` flag whose sound no word has in parts.

### Merges
- Two files share a word if its language and its letters are the same, whatever its tones and its
  division. Two columns that hold the same sound of such a word become one, whichever files link
  them, unless a researcher's line-up or a guess keeps them apart.
- Two files that divide a sound, and are only linked through a third that has it whole, are lined up
  part for part. If they divide different clusters, those are lined up as the whole sound happens to
  stand, and the joins are made or flagged on that line-up.
- A merge keeps another file's column from between a sound's parts, unless some researcher has it
  there. That goes for a sound that's whole somewhere in the set, or whose join the merge is given.
- A whole sound's column moves to another part only if that leaves fewer joins blocked. It takes
  along another file's column that has a sound in common with it, and it can move even if the word
  isn't shared. `mbw` makes way for `m b` if the merge is given that join, and else only for `mbw`.
- A whole sound doesn't move if its own file divides it there too, or has put it in the way. If Ada
  has `mb -` over `- p`, and Ben has the same two words as `m b` over `- p`, the join is flagged.

### Guesses
- Words that no researcher has compared are lined up by a guess from their sounds. It stands, and
  stays listed, whatever a later file or a later merge says.
- A guess doesn't make way for a join. If no shared word places a whole `ŋg`, a guess can put it
  under the `n` of `n d`, over `- p`. The join of `nd` is then flagged, and so is the guess.
- Except by rule 11, it isn't a guess to line files up through a whole sound, or to leave two
  columns apart. If Ada's Zulu has `l` and Ben's Kongo `i` where their shared word has a gap, each
  gets a column of its own.
- A sound is a vowel if its first letter is one.
- Under rule 11, a whole sound only counts for the columns of its parts if it stands in one of them,
  or between them. It never counts for another word's column between the parts.
