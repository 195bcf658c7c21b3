# Notes

## Open questions
SPEC.md is a short brief, so these were decided here. The owner may want them otherwise.

- **Which files?** No existing binary format is named, so the command has its own, and builds it
  from a text list. It can't read other tools' files.
- **Which part of a split sound keeps its tone?** A tone is written after a letter, as in `m[H]b`,
  and stays on that letter. An accented letter such as `ú` is a letter of its own, and not `u` with
  a tone.
- **What is a "separate correspondence"?** The cautious reading is taken. A join is left undone if
  the other words have sounds in more than one of its columns, or in a column between its parts. So
  `m b` isn't joined over `m p`, nor over `m -` and `- b` together, but it is over `- b` alone.
- **Is a word that has the sound whole one of the "other words"?** Yes, as is every word that the
  join doesn't change there. So `m b` isn't joined over `nd -` and `- t`, whether or not `nd` is
  declared, and nor over `mb -` and `- t`. The cost is that a merge can flag a join because of where
  it put one researcher's whole `mb`. Splitting `mb` and then joining it again settles that.
- **Is a blocked join flagged if an overlapping one is made?** Only if some word still has its sound
  in parts. With `mb` and `bw` declared, `m b w` over `n t -` becomes `m bw` over `n t`,
  with no flag.
- **Who wins when researchers disagree about a word?** Nobody. Both readings are kept, and listed as
  a conflict.
- **How are words lined up that no researcher has compared?** By a guess from their sounds, which is
  listed as a conflict.

## What must always hold
1. Every word keeps exactly its original transcription.
2. Each tone stays on the sound that carried it.
3. All rows in an alignment have the same number of columns.
4. A join that would swallow another language's separate correspondence is flagged and left undone.
5. A merge loses nobody's word, and makes none up.
6. A file reads back as it was written. A damaged one is refused, and an input is never overwritten.
7. Each word keeps its researchers' names, and gains only those of others who recorded it.
8. Joins and merges keep each researcher's line-up. Two sounds in different columns only come
   together if one of them is fused by a declared join.
9. A declared join that would swallow nothing is made.

## Other rules
- Names and sounds are compared exactly. Nothing is normalized, so `ã` as one character and as two
  are different sounds, and a conflict between two such readings says so.
- A sound can't be `-`, contain a bracket or start with a combining mark. The name of a language or
  a researcher can't contain a bracket, a colon or a comma, or start with `#`.
- A language whose name is a keyword, such as `set`, needs its researchers in brackets.
- A set needs a word, a word needs a sound, and a list can't have two sets with one name.
- Rows of a set that agree in language and in every column become one. Any other two rows of one
  language are a conflict, even if one researcher wrote both.
- A rules file has at most one rule for a sound. The parts of a split may be split in their turn.
- A split takes its sound out of the inventory, and withdraws the flag on a join of that sound.
- A split uses neighboring gaps if other words already have its parts there, and else adds columns.
  Another sound of its column can then move into such a gap, and so line up with what's there.
- A join covers any division of its sound, and reaches across gaps: `join mb w = mbw` also joins
  `m - b w`. Where joins overlap, the leftmost that can be made wins, and then the longest.
- A join is left undone only in the places where it's blocked. A merge judges that on the merged
  alignment, so one researcher's word can block a join in another's.
- Flags for guesses and undone joins carry over into later merges.
- The table ignores tones, and leaves out sets with only one language. For chosen languages, it
  counts the sets in which they all have a word.
- The output replaces an existing file, unless that's one of the inputs.
