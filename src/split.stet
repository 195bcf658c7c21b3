// Divides sounds into their parts, and gives each part a column.
//
// `apply` goes through a set from left to right, and makes a pass over each column that has a sound
// to split, until it has none. These are the steps of a pass, in order:
//
// 1. split_batch: choose which of the column's splits go together, and which may lead them.
// 2. split_frame: line their parts up with each other.
// 3. split_columns: give the parts columns, where other words have them or else new ones.
// 4. split_holders: see how free each word's sound is to leave the column.
// 5. split_sounds: put off the splits that must wait, and choose where each sound goes.
// 6. split_redivision: leave out the added columns that aren't needed.
//
// Steps 2, 4 and 5 ask split_likeness which part a sound looks like.
part split_batch, split_frame, split_columns, split_holders, split_sounds, split_redivision
part split_likeness

import ./alignment { Alignment, keeps_rows }
import ./alphabet { bare_letters }
import ./runs { spells }
import ./word { Cell, Word }

// Other words' sounds line up with the part at `head`, unless they look like another part. That's
// the part in brackets, or else the first.
pub data Split { parts: List<Text>, head: Size, has_brackets: Bool }
  where parts.size >= 2, head < parts.size

pub fn Split.sound(self) -> Text { @parts.join("") }

// Each sound that's to be split, with its split.
pub type Splits = Map<Text, Split>

// Whether some word has a sound in this column that's to be split.
spec fn has_split_at(rows: [Word], column: Int, splits: Splits) -> Bool {
  any row in rows {
    0 <= column < row.cells.size and any sound, _ in splits { spells(row.cells[column], sound) }
  }
}

pub spec fn has_split(aligned: Alignment, splits: Splits) -> Bool {
  any column in 0..aligned.width { has_split_at(aligned.words, column, splits) }
}

pub fn apply(edit aligned: Alignment, splits: Splits) {
  claim keeps_rows(old aligned, aligned)
  claim not has_split(aligned, splits) and aligned.width >= (old aligned).width
  claim if not has_split(old aligned, splits) { aligned.words == (old aligned).words }
  claim every sound: Text {
    aligned.undone_joins.has(sound)
      == ((old aligned).undone_joins.has(sound) and not splits.has(sound))
  }

  recorded = copy aligned.words
  var column = 0
  while column < aligned.width {
    invariant every earlier in 0..column { not has_split_at(aligned.words, earlier, splits) }
    invariant has_split(old aligned, splits) or aligned == old aligned

    found = splits_in(aligned, column, splits)
    if found.is_empty() {
      column += 1
      continue
    }

    batches = possible_batches(found, splits)
    plan = choose_columns(aligned, column, batches)
    holders = plan.holders(aligned.words, recorded, splits)
    made = plan.splits_to_make(aligned.words, holders)
    sizes = plan.window.sizes(aligned.words, holders, made)
    change = plan.redivision(aligned, sizes)
    aligned.redivide(change.start, change.end, change.count, change.sizes)
    column = change.start  // A part may have a split of its own.
  }

  // Splitting a sound withdraws an earlier attempt to join it.
  aligned.undone_joins.retain(sound => not splits.has(sound))
}

// The longest come first, and of those, one whose brackets choose a later part.
fn Split.shape(self) -> (Int, Int, Int) { (-@sound().char_count(), -@parts.size, -@head) }

fn Split.rank(self) -> ((Int, Int, Int), Text) { (@shape(), @sound()) }

// Returns the splits of the column's sounds, in an order that doesn't depend on the rows'.
fn splits_in(aligned: Alignment, column: Size, splits: Splits) -> List<Split> {
  claim (result.size > 0) == has_split_at(aligned.words, column, splits)

  var found = List<Split>()
  for row in aligned.words {
    if split_for(row.cells[column], splits) is some(split) { found.push(split) }
  }

  Set.of(found).keys().sorted_by(split => split.rank())
}

fn split_for(cell: Cell, splits: Splits) -> Split? {
  claim (result is not none) == any sound, _ in splits { spells(cell, sound) }

  splits.get(word.spelling(cell))
}
