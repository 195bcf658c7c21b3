// Joins neighboring sounds into one, and their columns with them.
import ./alignment { Alignment, keeps_rows }
import ./runs { Finder }
import ./word { Word }

// Makes every join that swallows nothing, from left to right, and flags the rest.
pub fn apply(edit aligned: Alignment, joins: Finder) {
  claim keeps_rows(old aligned, aligned)

  // One join can clear the way for another, to its left too.
  var is_changing = true
  while is_changing {
    is_changing = false
    var start = 0
    while start < aligned.width {
      if joinable_end(aligned, start, joins) is some(end) {
        join_columns(edit aligned, start, end)
        is_changing = true
      } else {
        start += 1
      }
    }
  }

  declared = joins.sounds.keys() + aligned.undone_joins.take()
  aligned.undone_joins = still_divided(aligned, declared)
}

// Returns the end of the longest join that can be made from `start`.
fn joinable_end(aligned: Alignment, start: Size, joins: Finder) -> Size? {
  ends = aligned.words.flat_map(row => joins.runs_from(row.cells, start)).map(run => run.end)
  Set.of(ends).keys().filter(end => not would_swallow(aligned, start, end, joins)).max()
}

// Joins that are declared together are made together, so "m b" over "m p" is joined if both are.
fn is_joined(row: Word, start: Size, end: Size, joins: Finder) -> Bool {
  joins.sounds.has(word.spelling(word.letters_in(row.cells[start..end])))
}

// The other words may have sounds in only one of the columns, and it has to hold one of the parts.
fn would_swallow(aligned: Alignment, start: Size, end: Size, joins: Finder) -> Bool {
  var has_other_sound = false
  for column in start..end {
    sounding = aligned.words.filter(row => not row.cells[column].is_empty())
    if sounding.all(row => is_joined(row, start, end, joins)) { continue }
    if has_other_sound or not sounding.any(row => is_joined(row, start, end, joins)) { return true }
    has_other_sound = true
  }

  false
}

fn join_columns(edit aligned: Alignment, start: Size, end: Size) {
  sizes: List<List<Size>> = aligned.words.map(row => [word.letters_in(row.cells[start..end]).size])
  aligned.redivide(start, end, 1, sizes)
}

// Returns those of the sounds that some word has divided, sorted.
fn still_divided(aligned: Alignment, sounds: [Text]) -> List<Text> {
  finder = Finder.new(sounds)
  Set.of(aligned.words.flat_map(row => finder.runs_in(row.cells)).map(run => run.sound))
    .keys()
    .sorted()
}
