# Notes

## Open questions
SPEC.md is a short brief, so these were decided here. The owner may want them otherwise.

- **Which files?** No existing binary format is named, so the command has its own, and builds it
  from a text list. It can't read other tools' files.
- **Which part of a split sound keeps its tone?** A tone is written after a letter, as in `m[H]b`,
  and stays on that letter. An accented letter such as `ú` is a letter of its own, and not `u` with
  a tone.
- **What is a "separate correspondence"?** The cautious reading is taken. A join is left undone if
  the other words have sounds in more than one of its columns, or in a column between its parts. So
  `m b` isn't joined over `m p`, nor over `m -` and `- b` together, but it is over `- b` alone.
- **Who wins when researchers disagree about a word?** Nobody. Both readings are kept, and listed as
  a conflict.
- **How are words lined up that no researcher has compared?** By a guess from their sounds, which is
  listed as a conflict.

## What must always hold
1. Every word keeps exactly its original transcription.
2. Each tone stays on the sound that carried it.
3. All rows in an alignment have the same number of columns.
4. A join that would swallow another language's separate correspondence is flagged and left undone.
5. A merge loses nobody's word, and makes none up.
6. A file reads back as it was written. A damaged one is refused, and an input is never overwritten.
