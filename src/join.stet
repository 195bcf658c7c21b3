// Joins neighboring sounds into one, and their columns with them.
import ./alignment { Alignment, keeps_rows }
import ./runs { Finder, spells_one_of }
import ./swallow { swallows_nothing, would_swallow }
import ./word { Word, transcription }

// Whether each sound is one that its word had before, or else one whose join was declared.
spec fn fuses_only(before: Alignment, after: Alignment, joins: [Text]) -> Bool {
  after.words.size == before.words.size and every at in 0..after.words.size {
    every cell in after.words[at].cells {
      cell.size == 0 or before.words[at].cells.has(cell) or spells_one_of(cell, joins)
    }
  }
}

// Makes every join that swallows nothing, from left to right, and flags the rest.
pub fn apply(edit aligned: Alignment, joins: Finder) {
  claim keeps_rows(old aligned, aligned)
  claim fuses_only(old aligned, aligned, joins.sounds)

  // One join can clear the way for another, to its left too.
  var is_changing = true
  while is_changing {
    invariant keeps_rows(old aligned, aligned) and fuses_only(old aligned, aligned, joins.sounds)

    is_changing = false
    var start = 0
    while start < aligned.width {
      if joinable_end(aligned, start, joins) is some(end) {
        join_columns(edit aligned, start, end, joins)
        is_changing = true
      } else {
        start += 1
      }
    }
  }

  declared = joins.sounds + aligned.undone_joins.take()
  aligned.undone_joins = still_divided(aligned, declared)
}

// Returns the end of the longest join that can be made from `start`.
fn joinable_end(aligned: Alignment, start: Size, joins: Finder) -> Size? {
  claim if result is some(end) { swallows_nothing(aligned.words, start, end, joins.sounds) }

  ends = aligned.words.flat_map(row => joins.runs_from(row.cells, start)).map(run => run.end)
  Set.of(ends).keys().filter(end => not would_swallow(aligned.words, start, end, joins)).max()
}

fn join_columns(edit aligned: Alignment, start: Size, end: Size, joins: Finder) {
  require start <= end <= aligned.width
  proved require swallows_nothing(aligned.words, start, end, joins.sounds)

  claim keeps_rows(old aligned, aligned) and fuses_only(old aligned, aligned, joins.sounds)

  prove every at in 0..aligned.words.size {
    is_whole_or_declared(aligned.words[at], start, end, joins.sounds)
  } by {
    nothing_else_is_fused(aligned, at, start, end, joins.sounds)
  }

  sizes: List<List<Size>> = aligned.words.map(row => [word.letters_in(row.cells[start..end]).size])
  aligned.redivide(start, end, 1, sizes)
}

spec fn is_whole_or_declared(row: Word, start: Int, end: Int, joins: [Text]) -> Bool {
  if not (0 <= start <= end <= row.cells.size) { return false }
  letters = transcription(row.cells[start..end])
  letters.size == 0 or row.cells.has(letters) or spells_one_of(letters, joins)
}

proof fn nothing_else_is_fused(aligned: Alignment, at: Int, start: Int, end: Int, joins: [Text]) {
  require 0 <= at < aligned.words.size, 0 <= start <= end <= aligned.width
  require swallows_nothing(aligned.words, start, end, joins)

  claim is_whole_or_declared(aligned.words[at], start, end, joins)

  window = aligned.words[at].cells[start..end]
  if not spells_one_of(transcription(window), joins) {
    prove every i in 0..window.size {
      if window[i].size > 0 {
        swallow.has_other_sound(aligned.words, start + i, start, end, joins)
      }
    }

    word.lone_sound(window)
  }
}

// Returns those of the sounds that some word has divided, sorted.
fn still_divided(aligned: Alignment, sounds: [Text]) -> List<Text> {
  Set.of(Finder.new(sounds).runs_among(aligned.words).map(run => run.sound)).keys().sorted()
}
