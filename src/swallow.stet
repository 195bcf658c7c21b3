// Decides whether joining the columns `start..end` would swallow a separate correspondence.
import ./alignment
import ./runs { Finder, spells_one_of }
import ./word { Cell, Word, transcription }

// The other words may have sounds in only one of the columns, and it has to hold one of the parts.
pub spec fn swallows_nothing(rows: [Word], start: Int, end: Int, joins: [Text]) -> Bool {
  every column in start..end {
    if has_other_sound(rows, column, start, end, joins) {
      has_part(rows, column, start, end, joins)
        and every earlier in start..column { not has_other_sound(rows, earlier, start, end, joins) }
    }
  }
}

pub spec fn has_other_sound(
  rows: [Word],
  column: Int,
  start: Int,
  end: Int,
  joins: [Text],
) -> Bool {
  any row in rows {
    0 <= start <= column < end <= row.cells.size
      and row.cells[column].size > 0
      and not is_being_joined(row.cells[start..end], joins)
  }
}

spec fn has_part(rows: [Word], column: Int, start: Int, end: Int, joins: [Text]) -> Bool {
  any row in rows {
    0 <= start <= column < end <= row.cells.size
      and row.cells[column].size > 0
      and is_being_joined(row.cells[start..end], joins)
  }
}

// Whether a join of these columns would make two or more of the word's sounds into a declared one.
// Joins that are declared together are made together, so "m b" over "m p" is joined if both are.
// A word that has a declared sound whole isn't being joined, and so is one of the other words.
pub spec fn is_being_joined(window: [Cell], joins: [Text]) -> Bool {
  word.has_several_sounds(window) and spells_one_of(transcription(window), joins)
}

pub fn would_swallow(rows: [Word], start: Size, end: Size, joins: Finder) -> Bool {
  claim result == not swallows_nothing(rows, start, end, joins.sounds)

  var is_taken = false
  for column in start..end {
    invariant is_taken
      == any earlier in start..column { has_other_sound(rows, earlier, start, end, joins.sounds) }

    if not has_sound(rows, column, start, end, joins, joined: false) { continue }
    if is_taken or not has_sound(rows, column, start, end, joins, joined: true) { return true }
    is_taken = true
  }

  false
}

// Whether the column has a sound of a word that's being joined, or else of one that isn't.
fn has_sound(
  rows: [Word],
  column: Size,
  start: Size,
  end: Size,
  joins: Finder,
  joined: Bool,
) -> Bool {
  require start <= column < end

  claim if joined { result == has_part(rows, column, start, end, joins.sounds) }
  claim if not joined {
    result == has_other_sound(rows, column, start, end, joins.sounds)
  }

  rows.any(
    row => not row.cells[column].is_empty() and is_joined(row.cells[start..end], joins) == joined
  )
}

pub fn is_joined(window: [Cell], joins: Finder) -> Bool {
  claim result == is_being_joined(window, joins.sounds)

  window.count(cell => not cell.is_empty()) >= 2 and joins.has(word.letters_in(window))
}

pub proof fn ignores_repeats(before: [Word], after: [Word], start: Int, end: Int, joins: [Text]) {
  require alignment.are_same_rows(before, after)

  claim swallows_nothing(before, start, end, joins) == swallows_nothing(after, start, end, joins)
}
