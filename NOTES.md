# Notes

## What must always hold
1. Every word keeps exactly its original transcription.
2. Each tone stays on the sound that carried it.
3. All rows in an alignment have the same number of columns.
4. A join that would swallow another language's separate correspondence is flagged and left undone.
5. A merge loses nobody's word, and makes none up.
6. A file reads back as it was written. A damaged one is refused, and an input is never overwritten.
7. Each word keeps its researchers' names, and gains only those of others who recorded it.
8. Joins and merges keep each researcher's line-up. Two sounds in different columns only come
   together if one of them is fused by a declared join.
9. A declared join that would swallow nothing is made.
10. A merge never flags a join only because of where it put the column of a researcher's whole
    sound. That goes for any number of files in any order, and for a join of that sound that's
    applied later to a file that was merged without rules. It doesn't cover a set that's listed as
    a guess, or files that have different clusters in one place.
11. If two of a set's files share no word in it, a cluster that no one file has in full is listed as
    a guess. README.md defines the terms.
12. A list builds the same file, byte for byte, whether its tones are written as declared accents or
    in brackets.
13. Whatever `show --accents` prints builds back to the same list, with the same letters and each
    tone on the same one.
14. Renaming sets by a rule gives the same file, byte for byte, as starting from lists that were
    built with the new names.
15. A join never takes in sounds of another word that lie wholly between its parts and share no
    column with them, whether or not those are joined too.
16. Words that have the same sound in one column get its parts in the same columns when it's split,
    whatever other rules are given.
17. A rename is refused if it would give two sets of one file the same name.

## Other rules
- The command has its own binary format, which it builds from a text list. It can't read other
  tools' files.
- A tone is written after a letter, as in `m[H]b`, and stays on that letter through a split. An
  accented letter such as `ú` is a letter of its own, unless its list declares that accent on an
  `accents:` line. Then it's `u` with a tone, and the file stores only the tone.
- A declared accent is found wherever it stands among a letter's marks, and in any form that Unicode
  takes for the same mark. A character that held it keeps its other marks in one character, where
  Unicode has one, so `ệ` is `ẹ[HL]` under `â=HL`. Marks that were typed apart stay apart.
- A tone in brackets belongs to the whole letter, even if it's typed before one of the letter's
  marks. So a bare `a` adds no tone to that letter, and `show --accents` leaves it in brackets.
- `ú[H]` is refused when `á=H` is declared, though its two tones agree, just as `u[H][H]` is. So is
  a letter that has one declared accent twice.
- On a `sounds:` or `undone:` line, a letter with two declared accents has both dropped. A word that
  has the letter is refused on its own line.
- An item's tone is all that follows its first `=`.
- `show --accents` refuses a list for a sound that's only in the inventory or on an `undone:` line,
  if building would drop one of its accents.
- A join would swallow a separate correspondence if the other words have sounds in more than one of
  its columns, or in a column between its parts. So `m b` isn't joined over `m p`, nor over `m -`
  and `- b` together, but it is over `- b` alone.
- The other words are all those that the join doesn't change there, including one that has the sound
  whole. So `m b` isn't joined over `nd -` and `- t`, whether or not `nd` is declared, and nor over
  `mb -` and `- t` in one file.
- A join would also swallow one if it broke rule 15, or if it brought sounds that lie wholly between
  the parts of any declared sound under one of those parts. With `mb`, `uu` and `nd` declared,
  `- n - d` under `m - - b` and `- u u -` is flagged.
- Rule 15 is judged for each word by itself. So `m - b` isn't joined over `- u -`, or even over
  `- mb -`, though a third word has `m b -`.
- If an overlapping join is made, a blocked one is only flagged if some word still has its sound in
  parts. With `mb` and `bw` declared, `m b w` over `n t -` becomes `m bw` over `n t`, with no flag.
- When researchers disagree about a word, both readings are kept, and listed as a conflict.
- Words that no researcher has compared are lined up by a guess from their sounds, which is listed
  as a conflict. A guess stands, and stays listed, whatever a later file says.
- A guess doesn't make way for a join. If no shared word places a whole `ŋg`, a guess can put it
  under the `n` of `n d`, over `- p`. The join of `nd` is then flagged, and so is the guess.
- Leaving two columns apart isn't a guess, except by rule 11. If Ada's Zulu has `l` and Ben's Kongo
  `i` where their shared word has a gap, each gets a column of its own.
- Two different clusters that only a whole sound links are lined up as that sound happens to stand,
  so the `d` of `n d` can land under the `m` of `m b`. The joins are then made or flagged on
  that line-up, whether or not it's listed as a guess.
- Under rule 11, two whole sounds of one file count together, even if their parts are in different
  columns. Say Ada has `m b` over `m -`, Cy `n d` over `- p`, and Ben has `mb`, that `p` and also an
  `nd` in one column. Cy's `d` can land under Ada's `m`, and Ben then has all three columns, so no
  guess is listed. Without his `nd`, it's listed.
- A whole sound only counts for the columns of its parts if it stands in one of them, or between
  them. An `mb` that's beside `m b` in the same cluster doesn't count. Nor does it count for another
  word's column between `m` and `b`.
- Two files share a word if its language and its letters are the same, whatever its tones and its
  division. A sound is a vowel if its first letter is one, whatever its case or accent. `y` isn't.
- A split that's given to a merge doesn't look at the other files. With `split mb = m b`, Ada's `p`
  goes under `m`, though Ben has that word as `- p`, which gives a columns conflict. Brackets avoid
  that, and so does applying the split after the merge.
- A researcher's own line-up wins, even if it puts a whole sound in the way. If Ada has `mb -` over
  `- p`, and Ben has the same two words as `m b` over `- p`, the join is flagged.
- A whole sound may block the join of a different sound. A merge moves `mbw` out of the way of `m b`
  if it's given that rule. Without the rule, it only makes way for `mbw`.
- A whole sound's column moves to another part only if that leaves fewer joins blocked. It takes
  along another file's column that has a sound in common with it, and it can move even if the word
  isn't shared. It doesn't move if its own file divides the sound there too.
- Two files that divide a sound, and are only linked through a third that has it whole, are lined up
  part for part. That isn't listed as a guess, except by rule 11.
- A merge keeps another file's column from between a sound's parts, unless some researcher has it
  there. That goes for a sound that's whole somewhere in the set, or whose join the merge is given.
- Two columns that hold the same sound of a shared word become one, whichever files link them,
  unless a researcher's line-up or a guess keeps them apart.
- Lines end with LF or CR LF. Any other line break within a line is refused, even in a comment.
- Names and sounds are compared exactly. Only declared accents are normalized, so an undeclared `ã`
  as one character and as two are different sounds, and a conflict between such readings says so.
- A sound can't be `-`, contain a bracket or start with a combining mark. The name of a language or
  a researcher can't contain a bracket, a colon or a comma, or start with `#`.
- A language whose name is a keyword, such as `set` or `accents`, needs its researchers in brackets.
- A set needs a word, a word needs a sound, and a list can't have two sets with one name.
- Rows of a set that agree in language and in every column become one. Any other two rows of one
  language are a conflict, even if one researcher wrote both.
- A rules file has at most one rule for a sound. The parts of a split may be split in their turn.
- A refusal under rule 17 has exit code 2, and names the rule's line, the file and the two sets.
- A second rename of one old name is refused even if it repeats the first. A set may be renamed to
  the name that it has, and may share its name with a sound that has a rule.
- Rules that only rename are applied like any others, so they too drop an `undone:` flag whose sound
  no word has in parts.
- A split takes its sound out of the inventory, and withdraws the flag on a join of that sound.
- A split uses neighboring gaps if other words have its parts there, or divide its letters in some
  other way, and else adds columns.
- In such gaps, a split doesn't move the sounds of a researcher who has the parts and not the whole.
  For one who has both, it only moves those that look like a part. A shared word holds a
  researcher's other sounds too: if Ada has `p` and `f` under `mb`, and shares Ben's `- p`, both
  stay.
- A sound that's only modifier letters, such as `ʼ`, looks like a part only as it's spelled.
- If a column has several sounds to split, another sound may look like a part of any of them. Else
  it follows the rule of the longest. Between equally long ones, brackets on a later part win, then
  any brackets, and then the first part that's furthest left.
- Common parts are looked for between each two of a column's split sounds, as they're spelled, and
  among their finest parts. They count for nothing if the two have them in different orders, and
  brackets may then decide. Brackets never override a common part.
- If only some of a column's split sounds have a part in common, those share its column, and
  brackets line up the rest as far as they can. So `m [b]`, `[m] w` and `n [d]` give `m b`, `m w`
  and `n d`, though the parts in brackets are then in two columns.
- If a part in brackets is split in its turn, its own part in brackets, or else its first, is the
  one that shares a column with the other rules' parts in brackets.
- A split adds columns, and doesn't use neighboring gaps, if a word's other sounds would there keep
  common parts or those in brackets apart. But a sound that its researcher has put under one of the
  parts isn't taken out of that column for their sake.
- If a column has only one sound to split, its rule is made before those of its parts. So under
  `split mbw = mb [w]` and `split mb = m b`, another word's `b` goes under `w`.
- A join covers any division of its sound, and reaches across gaps: `join mb w = mbw` also joins
  `m - b w`. Where joins overlap, the leftmost that can be made wins, and then the longest.
- A join is left undone only in the places where it's blocked. A merge judges that on the merged
  alignment, so one researcher's word can block a join in another's.
- Flags for guesses and undone joins carry over into later merges.
- The table ignores tones, and leaves out sets with only one language. For chosen languages, it
  counts the sets in which they all have a word.
- The output replaces an existing file, unless that's one of the inputs.
