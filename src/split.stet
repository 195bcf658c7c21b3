// Divides sounds into their parts, and gives each part a column.
part split_columns, split_frame, split_likeness, split_sounds

import unicode
import ./alignment { Alignment, keeps_rows }
import ./runs { spells }
import ./word { Cell, Word }

// Other words' sounds line up with the part at `head`, unless they look like another part. That's
// the part in brackets, or else the first.
pub data Split { parts: List<Text>, head: Size, has_brackets: Bool }
  where parts.size >= 2, head < parts.size

pub fn Split.sound(self) -> Text { @parts.join("") }

// Each sound that's to be split, with its split.
pub type Splits = Map<Text, Split>

// Whether some word has a sound in this column that's to be split.
spec fn has_split_at(rows: [Word], column: Int, splits: Splits) -> Bool {
  any row in rows {
    0 <= column < row.cells.size and any sound, _ in splits { spells(row.cells[column], sound) }
  }
}

pub spec fn has_split(aligned: Alignment, splits: Splits) -> Bool {
  any column in 0..aligned.width { has_split_at(aligned.words, column, splits) }
}

pub fn apply(edit aligned: Alignment, splits: Splits) {
  claim keeps_rows(old aligned, aligned)
  claim not has_split(aligned, splits) and aligned.width >= (old aligned).width
  claim if not has_split(old aligned, splits) { aligned.words == (old aligned).words }
  claim every sound: Text {
    aligned.undone_joins.has(sound)
      == ((old aligned).undone_joins.has(sound) and not splits.has(sound))
  }

  recorded = copy aligned.words
  var column = 0
  while column < aligned.width {
    invariant every earlier in 0..column { not has_split_at(aligned.words, earlier, splits) }
    invariant has_split(old aligned, splits) or aligned == old aligned

    found = splits_in(aligned, column, splits)
    if found.is_empty() {
      column += 1
      continue
    }

    (window, placements) = plan(aligned, column, found, splits)
    sizes = window.sizes(aligned.words, recorded, placements, splits)
    change = window.redivision(aligned, placements, sizes)
    aligned.redivide(change.start, change.end, change.count, change.sizes)
    column = change.start  // A part may have a split of its own.
  }

  // Splitting a sound withdraws an earlier attempt to join it.
  aligned.undone_joins.retain(sound => not splits.has(sound))
}

// Sounds that correspond, such as mb and nj, are split together. If common parts or brackets tie
// any of them to each other, they're cut straight into their finest parts, where those ties are.
fn plan(
  aligned: Alignment,
  column: Size,
  found: [Split],
  splits: Splits,
) -> (Window, List<Placement>) {
  claim result.0.column == column

  finest = found.map(split => split.finest(splits)).sorted_by(split => split.rank())
  frame = Frame.new(finest[0], finest)
  if not frame.has_ties() {
    window = lay_out(aligned, column, found)
    return (window, window.placements_under_lead(found, splits))
  }

  // Any of them may lead into columns that are there, so long as the others can follow.
  for lead in finest {
    shared = existing_columns(aligned, column, lead) else continue
    (window, placements) = shared.with_room_for(Frame.new(lead, finest))
    if window.has_way_for_ties(aligned.words, placements) { return (window, placements) }
  }

  new_columns(column, finest[0]).with_room_for(frame)
}

// Returns the one split that does all that this one and those of its parts would.
fn Split.finest(self, splits: Splits) -> Split {
  var parts = List<Text>(), head = 0
  for at, part in @parts {
    own = splits.get(part)?.finest(splits)
    if at == @head { head = parts.size + (own?.head else 0) }
    parts.append(own?.parts else [part])
  }

  Split { parts, head, has_brackets: @has_brackets }
}

// The longest come first, and of those, one whose brackets choose a later part.
fn Split.shape(self) -> (Int, Int, Int) { (-@sound().char_count(), -@parts.size, -@head) }

fn Split.rank(self) -> ((Int, Int, Int), Text) { (@shape(), @sound()) }

// Returns the splits of the column's sounds, in an order that doesn't depend on the rows'.
fn splits_in(aligned: Alignment, column: Size, splits: Splits) -> List<Split> {
  claim (result.size > 0) == has_split_at(aligned.words, column, splits)

  var found = List<Split>()
  for at, row in aligned.words {
    invariant (found.size > 0) == has_split_at(aligned.words[..at], column, splits)

    if split_for(row.cells[column], splits) is some(split) { found.push(split) }
  }

  distinct = Set.of(found).keys()
  prove if found.size > 0 { distinct.has(found[0]) }
  prove if distinct.size > 0 { found.has(distinct[0]) }
  distinct.sorted_by(split => split.rank())
}

fn split_for(cell: Cell, splits: Splits) -> Split? {
  claim (result is not none) == any sound, _ in splits { spells(cell, sound) }

  splits.get(word.spelling(cell))
}
