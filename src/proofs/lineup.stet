// Why each step of a join or a merge keeps the line-up, and why a series of them does. A join is
// only made if it swallows nothing, so the proofs about joins start from the rule in swallow.stet.
part of lineup

import /src/alignment { Alignment }
import /src/runs { Run, is_run_of, spells }
import /src/swallow { has_other_sound, is_being_joined, lies_between, swallows_nothing }
import /src/word { joined }

proof fn letter_is_in_a_sound(cells: [Cell], letter: Int) {
  require 0 <= letter < transcription(cells).size

  claim 0 <= column_of(cells, letter) < cells.size and cells[column_of(cells, letter)].size > 0

  if letter >= cells[0].size { letter_is_in_a_sound(cells[1..], letter - cells[0].size) }
}

proof fn column_in_either(left: [Cell], right: [Cell], letter: Int) {
  require letter >= 0

  spec size = transcription(left).size
  claim column_of(left + right, letter)
    == if letter < size {
      column_of(left, letter)
    } else {
      left.size + column_of(right, letter - size)
    }

  if left.size > 0 {
    prove transcription(left) == left[0] + transcription(left[1..])
    if letter >= left[0].size { column_in_either(left[1..], right, letter - left[0].size) }
  }
}

// Where a column goes when the columns `start..end` become one.
spec fn moved(column: Int, start: Int, end: Int) -> Int {
  if column < start { column } else if column < end { start } else { column - (end - start) + 1 }
}

proof fn joining_moves_letter(cells: [Cell], start: Int, end: Int, letter: Int) {
  require 0 <= start <= end <= cells.size, 0 <= letter < transcription(cells).size

  claim column_of(joined(cells, start, end), letter) == moved(column_of(cells, letter), start, end)

  left = cells[..start]
  window = cells[start..end]
  right = cells[end..]
  whole = [transcription(window)]
  column_in_either(left, window + right, letter)
  column_in_either(left, whole + right, letter)
  rest = letter - transcription(left).size
  if rest < 0 {
    letter_is_in_a_sound(left, letter)
  } else {
    column_in_either(window, right, rest)
    if rest < transcription(window).size {
      letter_is_in_a_sound(window, rest)
    } else {
      letter_is_in_a_sound(right, rest - transcription(window).size)
    }
  }
}

proof fn sound_among_others(window: [Cell], at: Int) {
  require 0 <= at < window.size

  claim if word.has_several_sounds(window) { transcription(window).size > window[at].size }
  claim if every other in 0..window.size { other == at or window[other].size == 0 } {
    transcription(window) == window[at]
  }
}

// A letter in the joined columns is either fused into a declared sound, or is in a sound that's
// left as it is, in the one column that has such sounds.
proof fn joining_one_letter(
  rows: [Word],
  row: Word,
  start: Int,
  end: Int,
  joins: [Text],
  letter: Int,
) {
  require rows.has(row),
    0 <= start <= end <= row.cells.size,
    0 <= letter < transcription(row.cells).size
  require swallows_nothing(rows, start, end, joins)

  spec after = joined(row.cells, start, end)
  spec column = column_of(row.cells, letter)
  claim column_of(after, letter) == moved(column, start, end)
  claim (is_fused(row.cells, after, letter) and spells_one_of(sound_of(after, letter), joins))
    or (sound_of(after, letter) == sound_of(row.cells, letter)
      and if start <= column < end { has_other_sound(rows, column, start, end, joins) })

  letter_is_in_a_sound(row.cells, letter)
  joining_moves_letter(row.cells, start, end, letter)
  window = row.cells[start..end]
  if start <= column < end {
    sound_among_others(window, column - start)
    if not is_being_joined(window, joins) {
      prove every i in 0..window.size {
        if window[i].size > 0 { has_other_sound(rows, start + i, start, end, joins) }
      }
    }
  }
}

proof fn joining_keeps_pair(
  rows: [Word],
  a: Word,
  b: Word,
  new_a: Word,
  new_b: Word,
  start: Int,
  end: Int,
  joins: [Text],
) {
  require rows.has(a), rows.has(b), 0 <= start <= end <= min(a.cells.size, b.cells.size)
  require swallows_nothing(rows, start, end, joins)
  require is_kept_as(a, new_a), new_a.cells == joined(a.cells, start, end)
  require is_kept_as(b, new_b), new_b.cells == joined(b.cells, start, end)

  claim keeps_pair(a, b, new_a, new_b, joins)

  prove every i in 0..transcription(a.cells).size {
    keeps_sound(a.cells, new_a.cells, i, joins)
  } by {
    joining_one_letter(rows, a, start, end, joins, i)
  }

  prove every j in 0..transcription(b.cells).size {
    keeps_sound(b.cells, new_b.cells, j, joins)
  } by {
    joining_one_letter(rows, b, start, end, joins, j)
  }

  prove every i in 0..transcription(a.cells).size {
    every j in 0..transcription(b.cells).size {
      keeps_side(a.cells, b.cells, new_a.cells, new_b.cells, i, j)
    }
  } by {
    joining_one_letter(rows, a, start, end, joins, i)
    joining_one_letter(rows, b, start, end, joins, j)
  }
}

// With `start == end`, this is about adding a column of gaps.
pub proof fn joining_keeps_it(
  before: Alignment,
  after: Alignment,
  start: Int,
  end: Int,
  joins: [Text],
) {
  require 0 <= start <= end <= before.width, swallows_nothing(before.words, start, end, joins)
  require alignment.keeps_rows(before, after)
  require every at in 0..before.words.size {
    after.words[at].cells == joined(before.words[at].cells, start, end)
  }

  claim is_kept(before.words, after.words, joins)

  rows = before.words
  prove every i in 0..rows.size {
    every j in 0..rows.size { has_pair(after.words, rows[i], rows[j], joins) }
  } by {
    joining_keeps_pair(rows, rows[i], rows[j], after.words[i], after.words[j], start, end, joins)
  }
}

pub proof fn same_cells_keep_it(before: [Word], after: [Word], joins: [Text]) {
  require every row in before {
    any kept in after { is_kept_as(row, kept) and kept.cells == row.cells }
  }

  claim is_kept(before, after, joins)
}

proof fn two_steps_keep_pair(
  a: Word,
  b: Word,
  mid_a: Word,
  mid_b: Word,
  new_a: Word,
  new_b: Word,
  joins: [Text],
) {
  require keeps_pair(a, b, mid_a, mid_b, joins), keeps_pair(mid_a, mid_b, new_a, new_b, joins)

  claim keeps_pair(a, b, new_a, new_b, joins)
}

pub proof fn two_steps_keep_it(before: [Word], middle: [Word], after: [Word], joins: [Text]) {
  require is_kept(before, middle, joins), is_kept(middle, after, joins)

  about is_kept(before, middle, joins), is_kept(middle, after, joins)

  claim is_kept(before, after, joins)

  prove every a in before {
    every b in before { has_pair(after, a, b, joins) }
  } by {
    prove every mid_a in middle {
      every mid_b in middle {
        if keeps_pair(a, b, mid_a, mid_b, joins) { has_pair(after, a, b, joins) }
      }
    } by {
      prove has_pair(after, mid_a, mid_b, joins)
      prove every new_a in after {
        every new_b in after {
          if keeps_pair(mid_a, mid_b, new_a, new_b, joins) { keeps_pair(a, b, new_a, new_b, joins) }
        }
      } by {
        two_steps_keep_pair(a, b, mid_a, mid_b, new_a, new_b, joins)
      }
    }
  }
}

pub proof fn no_change_keeps_it(rows: [Word], joins: [Text]) { claim is_kept(rows, rows, joins) }

pub proof fn declared_joins_need_not_be_made(before: [Word], after: [Word], joins: [Text]) {
  require is_kept(before, after, [])

  claim is_kept(before, after, joins)

  prove every a in before {
    every b in before { has_pair(after, a, b, joins) }
  } by {
    prove every new_a in after {
      every new_b in after {
        if keeps_pair(a, b, new_a, new_b, []) { keeps_pair(a, b, new_a, new_b, joins) }
      }
    }
  }
}

// The columns `start..end`, without the word's gaps at either end.
spec fn trimmed(cells: [Cell], start: Int, end: Int) -> (Int, Int) {
  decreases max(end - start, 0)

  claim if 0 <= start <= end <= cells.size {
    (first, last) = result
    start <= first <= last <= end
      and (first == last or (cells[first].size > 0 and cells[last - 1].size > 0))
      and (every column in start..end { cells[column].size == 0 or first <= column < last })
      and transcription(cells[first..last]) == transcription(cells[start..end])
  }

  if not (0 <= start < end <= cells.size) { return (start, end) }
  if cells[start].size == 0 { return trimmed(cells, start + 1, end) }
  if cells[end - 1].size == 0 { return trimmed(cells, start, end - 1) }
  (start, end)
}

// A word with sounds on both sides of another's has to be one that's being joined, and so it has a
// run with those sounds inside it.
proof fn word_is_not_between(
  rows: [Word],
  inner: Word,
  outer: Word,
  start: Int,
  end: Int,
  joins: [Text],
) {
  require rows.has(inner), rows.has(outer), 0 <= start <= end <= outer.cells.size
  require swallows_nothing(rows, start, end, joins)

  claim not is_wholly_between(inner.cells, outer.cells, start, end)

  if is_wholly_between(inner.cells, outer.cells, start, end) {
    (first, last) = trimmed(outer.cells, start, end)
    if not is_being_joined(outer.cells[start..end], joins) {
      // It would be one of the other words, with sounds in two columns, which the rule forbids.
      prove has_other_sound(rows, first, start, end, joins)
      prove has_other_sound(rows, last - 1, start, end, joins)
    }

    prove every sound in joins { not spells(transcription(outer.cells[start..end]), sound) } by {
      run = Run { sound, start: first, end: last }
      prove lies_between(inner.cells, outer.cells, run, start, end)
      prove not is_run_of(run, outer.cells)
    }
  }
}

pub proof fn nothing_is_taken_from_between(
  aligned: Alignment,
  start: Int,
  end: Int,
  joins: [Text],
) {
  require 0 <= start <= end <= aligned.width, swallows_nothing(aligned.words, start, end, joins)

  claim not takes_from_between(aligned.words, start, end)

  prove every outer in aligned.words {
    every inner in aligned.words { not is_wholly_between(inner.cells, outer.cells, start, end) }
  } by {
    word_is_not_between(aligned.words, inner, outer, start, end, joins)
  }
}
