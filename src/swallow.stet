// Decides whether joining the columns `start..end` would swallow a separate correspondence.
//
// The spec functions define that. In the code that runs, the two ways to swallow one are
// `are_crowded` and `are_between`. They take only column numbers, so that layout_joins.stet can
// also ask them about words that aren't in one alignment yet.
import ./alignment
import ./runs { Finder, Run, is_run_of, spells_one_of }
import ./word { Cell, Word, transcription }

pub spec fn swallows_nothing(rows: [Word], start: Int, end: Int, joins: [Text]) -> Bool {
  others_fit(rows, start, end, joins) and not closes_a_gap(rows, start, end, joins)
}

// The other words may have sounds in only one of the columns, and it has to hold one of the parts.
spec fn others_fit(rows: [Word], start: Int, end: Int, joins: [Text]) -> Bool {
  every column in start..end {
    if has_other_sound(rows, column, start, end, joins) {
      has_part(rows, column, start, end, joins)
        and every earlier in start..column { not has_other_sound(rows, earlier, start, end, joins) }
    }
  }
}

pub spec fn has_other_sound(
  rows: [Word],
  column: Int,
  start: Int,
  end: Int,
  joins: [Text],
) -> Bool {
  any row in rows {
    0 <= start <= column < end <= row.cells.size
      and row.cells[column].size > 0
      and not is_being_joined(row.cells[start..end], joins)
  }
}

spec fn has_part(rows: [Word], column: Int, start: Int, end: Int, joins: [Text]) -> Bool {
  any row in rows {
    0 <= start <= column < end <= row.cells.size
      and row.cells[column].size > 0
      and is_being_joined(row.cells[start..end], joins)
  }
}

// Whether a join of these columns would make two or more of the word's sounds into a declared one.
// Joins that are declared together are made together, so "m b" over "m p" is joined if both are.
// A word that has a declared sound whole isn't being joined, and so is one of the other words.
pub spec fn is_being_joined(window: [Cell], joins: [Text]) -> Bool {
  word.has_several_sounds(window) and spells_one_of(transcription(window), joins)
}

// Whether a word's sounds lie wholly between the parts of a declared sound, and would come into one
// column with any of those parts. The sound may reach past `start..end`, since nothing would be
// left to block its own join afterwards.
spec fn closes_a_gap(rows: [Word], start: Int, end: Int, joins: [Text]) -> Bool {
  any outer in rows { closes_gap_of(outer.cells, rows, start, end, joins) }
}

spec fn closes_gap_of(outer: [Cell], rows: [Word], start: Int, end: Int, joins: [Text]) -> Bool {
  has_sound_in(outer, start, end) and any run: Run {
    joins.has(run.sound)
      and is_run_of(run, outer)
      and any inner in rows { lies_between(inner.cells, outer, run, start, end) }
  }
}

spec fn has_sound_in(cells: [Cell], start: Int, end: Int) -> Bool {
  0 <= start <= end <= cells.size and any column in start..end { cells[column].size > 0 }
}

pub spec fn lies_between(inner: [Cell], outer: [Cell], run: Run, start: Int, end: Int) -> Bool {
  has_sound_in(inner, start, end) and end <= outer.size and every column in start..end {
    inner[column].size == 0 or (run.start < column < run.end and outer[column].size == 0)
  }
}

// Whether the other words have sounds in more than one of a join's columns, or in one that has none
// of its parts.
pub fn are_crowded(others: [Size], parts: [Size]) -> Bool {
  others.any(column => column != others[0] or not parts.has(column))
}

// Whether the sounds lie wholly between one word's parts, and share no column with them.
pub fn are_between(sounds: [Size], parts: [Size]) -> Bool {
  not sounds.is_empty() and sounds.all(column => {
    not parts.has(column) and parts.any(part => part < column) and parts.any(part => part > column)
  })
}

pub fn would_swallow(rows: [Word], start: Size, end: Size, joins: Finder) -> Bool {
  claim result == not swallows_nothing(rows, start, end, joins.sounds)

  if would_crowd(rows, start, end, joins) { return true }

  inners = one_of_each_shape(rows, start, end)
  prove every outer in rows {
    closes_gap_of(outer.cells, inners, start, end, joins.sounds)
      == closes_gap_of(outer.cells, rows, start, end, joins.sounds)
  }

  rows.any(outer => would_close_gap(outer.cells, inners, start, end, joins))
}

fn would_crowd(rows: [Word], start: Size, end: Size, joins: Finder) -> Bool {
  claim result == not others_fit(rows, start, end, joins.sounds)

  var others = List<Size>(), parts = List<Size>()
  for column in start..end {
    invariant every taken: Size {
      others.has(taken)
        == (taken < column and has_other_sound(rows, taken, start, end, joins.sounds))
    }

    invariant every taken: Size {
      parts.has(taken) == (taken < column and has_part(rows, taken, start, end, joins.sounds))
    }

    if is_taken(rows, column, start, end, joins, joined: false) { others.push(column) }
    if is_taken(rows, column, start, end, joins, joined: true) { parts.push(column) }
  }

  are_crowded(others, parts)
}

// Whether the column has a sound of a word that's being joined, or else of one that isn't.
fn is_taken(
  rows: [Word],
  column: Size,
  start: Size,
  end: Size,
  joins: Finder,
  joined: Bool,
) -> Bool {
  require start <= column < end

  claim if joined { result == has_part(rows, column, start, end, joins.sounds) }
  claim if not joined {
    result == has_other_sound(rows, column, start, end, joins.sounds)
  }

  rows.any(
    row => not row.cells[column].is_empty() and is_joined(row.cells[start..end], joins) == joined
  )
}

// Returns a word for each way of having gaps in these columns, so that a set of many words doesn't
// have every two compared.
fn one_of_each_shape(rows: [Word], start: Size, end: Size) -> List<Word> {
  require every row in rows { start <= end <= row.cells.size }

  claim every kept in result { rows.has(kept) }
  claim every row in rows {
    any kept in result { have_same_gaps(row.cells, kept.cells, start, end) }
  }

  var found = List<Word>()
  for row in rows {
    if not found.any(kept => have_same_gaps(row.cells, kept.cells, start, end)) { found.push(row) }
  }

  found
}

fn have_same_gaps(a: [Cell], b: [Cell], start: Size, end: Size) -> Bool {
  require start <= end <= min(a.size, b.size)

  every column in start..end { a[column].is_empty() == b[column].is_empty() }
}

fn would_close_gap(outer: [Cell], rows: [Word], start: Size, end: Size, joins: Finder) -> Bool {
  claim result == closes_gap_of(outer, rows, start, end, joins.sounds)

  window = outer[start..end]
  if window.all(cell => cell.is_empty()) or not window.any(cell => cell.is_empty()) { return false }

  joins.runs_in(outer)
    .any(run => rows.any(inner => is_inside_run(inner.cells, outer, run, start, end)))
}

fn is_inside_run(inner: [Cell], outer: [Cell], run: Run, start: Size, end: Size) -> Bool {
  require start <= end <= min(inner.size, outer.size)

  claim if is_run_of(run, outer) { result == lies_between(inner, outer, run, start, end) }

  // Most runs are elsewhere, or have no gap, and then no columns have to be listed.
  if run.end <= start or end <= run.start { return false }
  if not outer[run.start..run.end].any(cell => cell.is_empty()) { return false }

  are_between(word.sound_columns(inner, start, end), word.sound_columns(outer, run.start, run.end))
}

pub fn is_joined(window: [Cell], joins: Finder) -> Bool {
  claim result == is_being_joined(window, joins.sounds)

  window.count(cell => not cell.is_empty()) >= 2 and joins.has(word.letters_in(window))
}

pub proof fn ignores_repeats(before: [Word], after: [Word], start: Int, end: Int, joins: [Text]) {
  require alignment.are_same_rows(before, after)

  claim swallows_nothing(before, start, end, joins) == swallows_nothing(after, start, end, joins)
}
