// Joins neighboring sounds into one, and their columns with them.
import ./alignment { Alignment, keeps_rows }
import ./lineup
import ./runs { Finder, Run, has_run, spells_one_of }
import ./swallow { swallows_nothing, would_swallow }
import ./word { Word, transcription }

// Whether each sound is one that its word had before, or else one whose join was declared.
spec fn fuses_only(before: Alignment, after: Alignment, joins: [Text]) -> Bool {
  after.words.size == before.words.size and every at in 0..after.words.size {
    every cell in after.words[at].cells {
      cell.size == 0 or before.words[at].cells.has(cell) or spells_one_of(cell, joins)
    }
  }
}

// Whether every declared join has been made, but for those that would swallow a correspondence.
pub spec fn are_made(rows: [Word], joins: [Text]) -> Bool {
  every run: Run { not can_be_made(rows, run, joins) }
}

spec fn can_be_made(rows: [Word], run: Run, joins: [Text]) -> Bool {
  joins.has(run.sound) and has_run(rows, run) and swallows_nothing(rows, run.start, run.end, joins)
}

// Whether some word has the sound in parts.
pub spec fn is_divided(rows: [Word], sound: Text) -> Bool {
  any run: Run { run.sound == sound and has_run(rows, run) }
}

// Makes every join that swallows nothing, from left to right, and flags the rest.
pub fn apply(edit aligned: Alignment, joins: Finder) {
  claim keeps_rows(old aligned, aligned)
  claim fuses_only(old aligned, aligned, joins.sounds)
  claim lineup.is_kept((old aligned).words, aligned.words, joins.sounds)
  claim are_made(aligned.words, joins.sounds)
  claim every sound: Text {
    aligned.undone_joins.has(sound)
      == (is_divided(aligned.words, sound)
        and (joins.sounds.has(sound) or (old aligned).undone_joins.has(sound)))
  }

  // One join can clear the way for another, to its left too.
  var is_changing = true
  while is_changing {
    invariant keeps_rows(old aligned, aligned) and fuses_only(old aligned, aligned, joins.sounds)

    // A pass that changes nothing has tried every join.
    invariant is_changing or are_made(aligned.words, joins.sounds)

    is_changing = false
    var start = 0
    while start < aligned.width {
      invariant is_changing or every run: Run {
        run.start >= start or not can_be_made(aligned.words, run, joins.sounds)
      }

      if joinable_end(aligned, start, joins) is some(end) {
        join_columns(edit aligned, start, end, joins)
        is_changing = true
      } else {
        start += 1
      }
    }
  }

  declared = joins.sounds + aligned.undone_joins.take()
  aligned.undone_joins = still_divided(aligned, declared)
}

// Returns the end of the longest join that can be made from `start`.
fn joinable_end(aligned: Alignment, start: Size, joins: Finder) -> Size? {
  claim if result is some(end) { swallows_nothing(aligned.words, start, end, joins.sounds) }
  claim if result is none {
    every run: Run {
      run.start != start or not can_be_made(aligned.words, run, joins.sounds)
    }
  }

  var ends = Set<Size>()
  for at, row in aligned.words {
    invariant every run: Run {
      if run.start == start and joins.sounds.has(run.sound) and has_run(aligned.words[..at], run) {
        ends.has(run.end)
      }
    }

    ends.extend(joins.runs_from(row.cells, start).map(run => run.end))
  }

  ends.keys().filter(end => not would_swallow(aligned.words, start, end, joins)).max()
}

fn join_columns(edit aligned: Alignment, start: Size, end: Size, joins: Finder) {
  require start <= end <= aligned.width
  proved require swallows_nothing(aligned.words, start, end, joins.sounds)

  claim keeps_rows(old aligned, aligned) and fuses_only(old aligned, aligned, joins.sounds)
  claim lineup.is_kept((old aligned).words, aligned.words, joins.sounds)
  claim not lineup.takes_from_between((old aligned).words, start, end)
  claim aligned.undone_joins == (old aligned).undone_joins

  prove every at in 0..aligned.words.size {
    is_whole_or_declared(aligned.words[at], start, end, joins.sounds)
  } by {
    nothing_else_is_fused(aligned, at, start, end, joins.sounds)
  }

  proof lineup.nothing_is_taken_from_between(aligned, start, end, joins.sounds)

  sizes: List<List<Size>> = aligned.words.map(row => [word.letters_in(row.cells[start..end]).size])
  aligned.redivide(start, end, 1, sizes)
  proof lineup.joining_keeps_it(old aligned, aligned, start, end, joins.sounds)
}

spec fn is_whole_or_declared(row: Word, start: Int, end: Int, joins: [Text]) -> Bool {
  if not (0 <= start <= end <= row.cells.size) { return false }
  letters = transcription(row.cells[start..end])
  letters.size == 0 or row.cells.has(letters) or spells_one_of(letters, joins)
}

proof fn nothing_else_is_fused(aligned: Alignment, at: Int, start: Int, end: Int, joins: [Text]) {
  require 0 <= at < aligned.words.size, 0 <= start <= end <= aligned.width
  require swallows_nothing(aligned.words, start, end, joins)

  claim is_whole_or_declared(aligned.words[at], start, end, joins)

  window = aligned.words[at].cells[start..end]
  if not spells_one_of(transcription(window), joins) { word.lone_sound(window) }
}

// Returns those of the sounds that some word has divided, sorted.
fn still_divided(aligned: Alignment, sounds: [Text]) -> List<Text> {
  claim every sound: Text {
    result.has(sound) == (sounds.has(sound) and is_divided(aligned.words, sound))
  }

  Set.of(Finder.new(sounds).runs_among(aligned.words).map(run => run.sound)).keys().sorted()
}

pub proof fn repeats_make_no_difference(before: [Word], after: [Word], joins: [Text]) {
  require alignment.are_same_rows(before, after)

  claim if are_made(before, joins) { are_made(after, joins) }
  claim every sound: Text { is_divided(before, sound) == is_divided(after, sound) }

  prove every run: Run {
    if can_be_made(after, run, joins) { can_be_made(before, run, joins) }
  } by {
    swallow.ignores_repeats(before, after, run.start, run.end, joins)
  }
}
