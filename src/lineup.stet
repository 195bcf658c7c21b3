// The harm that joins and merges must never do to the way that a researcher lined words up. It's
// stated letter by letter, and doesn't use the rule in swallow.stet, so it would catch a fault
// there. proofs/lineup.stet shows that a join which follows that rule does no such harm.
part proofs/lineup

import ./alignment { is_kept_as }
import ./runs { spells_one_of }
import ./word { Cell, Letter, Word, transcription }

// The column that holds a word's letter. Letters are numbered from 0, however the word is divided.
spec fn column_of(cells: [Cell], letter: Int) -> Int {
  if cells.size == 0 or letter < cells[0].size { return 0 }
  1 + column_of(cells[1..], letter - cells[0].size)
}

spec fn sound_of(cells: [Cell], letter: Int) -> [Letter] {
  column = column_of(cells, letter)
  if 0 <= column < cells.size { cells[column] } else { [] }
}

spec fn is_fused(before: [Cell], after: [Cell], letter: Int) -> Bool {
  sound_of(after, letter).size > sound_of(before, letter).size
}

// Whether the letter's sound is as it was, or else is now part of a declared one.
spec fn keeps_sound(before: [Cell], after: [Cell], letter: Int, joins: [Text]) -> Bool {
  sound_of(after, letter) == sound_of(before, letter)
    or (is_fused(before, after, letter) and spells_one_of(sound_of(after, letter), joins))
}

// Whether letter i of one word is to the left of letter j of another (-1), in its column (0), or
// to its right (1).
spec fn side(a: [Cell], i: Int, b: [Cell], j: Int) -> Int {
  (column_of(a, i) - column_of(b, j)).sign()
}

// Whether two letters that shared a column still do, and two that didn't are still apart and in
// order. They may only come together if the sound of one has become part of a longer one.
spec fn keeps_side(a: [Cell], b: [Cell], new_a: [Cell], new_b: [Cell], i: Int, j: Int) -> Bool {
  side(new_a, i, new_b, j) == side(a, i, b, j)
    or (side(new_a, i, new_b, j) == 0 and (is_fused(a, new_a, i) or is_fused(b, new_b, j)))
}

spec fn keeps_word(row: Word, kept: Word, joins: [Text]) -> Bool {
  is_kept_as(row, kept) and every letter in 0..transcription(row.cells).size {
    keeps_sound(row.cells, kept.cells, letter, joins)
  }
}

spec fn keeps_pair(a: Word, b: Word, new_a: Word, new_b: Word, joins: [Text]) -> Bool {
  opaque

  keeps_word(a, new_a, joins)
    and keeps_word(b, new_b, joins)
    and every i in 0..transcription(a.cells).size {
      every j in 0..transcription(b.cells).size {
        keeps_side(a.cells, b.cells, new_a.cells, new_b.cells, i, j)
      }
    }
}

spec fn has_pair(after: [Word], a: Word, b: Word, joins: [Text]) -> Bool {
  any new_a in after {
    any new_b in after { keeps_pair(a, b, new_a, new_b, joins) }
  }
}

// Whether every two words are still lined up as they were, under their researchers' names.
pub spec fn is_kept(before: [Word], after: [Word], joins: [Text]) -> Bool {
  opaque

  every a in before {
    every b in before { has_pair(after, a, b, joins) }
  }
}

// Whether the word has a gap in this column, and sounds on both sides of it in `start..end`.
spec fn is_gap_between(cells: [Cell], column: Int, start: Int, end: Int) -> Bool {
  0 <= start <= column < end <= cells.size
    and cells[column].size == 0
    and (any left in start..column { cells[left].size > 0 })
    and any right in column + 1..end { cells[right].size > 0 }
}

spec fn is_wholly_between(inner: [Cell], outer: [Cell], start: Int, end: Int) -> Bool {
  0 <= start <= end <= inner.size
    and (any column in start..end { inner[column].size > 0 })
    and every column in start..end {
      inner[column].size == 0 or is_gap_between(outer, column, start, end)
    }
}

// Whether making one column of `start..end` would take in a word's sounds that lie wholly between
// another word's, and share no column with them.
pub spec fn takes_from_between(rows: [Word], start: Int, end: Int) -> Bool {
  any outer in rows {
    any inner in rows { is_wholly_between(inner.cells, outer.cells, start, end) }
  }
}
