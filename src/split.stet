// Divides sounds into their parts, and gives each part a column.
part split_columns, split_sounds

import unicode
import ./alignment { Alignment, keeps_rows }
import ./runs { spells }
import ./word { Cell, Word }

// Other words' sounds line up with the part at `head`, unless they look like another part.
pub data Split { parts: List<Text>, head: Size } where parts.size >= 2, head < parts.size

pub fn Split.sound(self) -> Text { @parts.join("") }

// Each sound that's to be split, with its split.
pub type Splits = Map<Text, Split>

// Whether some word has a sound in this column that's to be split.
spec fn has_split_at(rows: [Word], column: Int, splits: Splits) -> Bool {
  any row in rows {
    0 <= column < row.cells.size and any sound, _ in splits { spells(row.cells[column], sound) }
  }
}

pub spec fn has_split(aligned: Alignment, splits: Splits) -> Bool {
  any column in 0..aligned.width { has_split_at(aligned.words, column, splits) }
}

pub fn apply(edit aligned: Alignment, splits: Splits) {
  claim keeps_rows(old aligned, aligned)
  claim not has_split(aligned, splits) and aligned.width >= (old aligned).width
  claim if not has_split(old aligned, splits) { aligned.words == (old aligned).words }
  claim every sound: Text {
    aligned.undone_joins.has(sound)
      == ((old aligned).undone_joins.has(sound) and not splits.has(sound))
  }

  recorded = copy aligned.words
  var column = 0
  while column < aligned.width {
    invariant aligned.width >= (old aligned).width
      and aligned.undone_joins == (old aligned).undone_joins
    invariant every earlier in 0..column { not has_split_at(aligned.words, earlier, splits) }
    invariant has_split(old aligned, splits) or aligned == old aligned

    found = splits_in(aligned, column, splits)
    if found.is_empty() {
      column += 1
      continue
    }

    layout = lay_out(aligned, column, found)
    sizes = layout.sizes(aligned.words, recorded, layout.placements(found, splits), splits)
    aligned.redivide(layout.start, layout.end, layout.count, sizes)
    column = layout.start  // A part may have a split of its own.
  }

  // Splitting a sound withdraws an earlier attempt to join it.
  aligned.undone_joins.retain(sound => not splits.has(sound))
}

// Returns the splits of the column's sounds, in an order that doesn't depend on the rows'. The
// longest come first, and of those, one whose brackets choose a later part.
fn splits_in(aligned: Alignment, column: Size, splits: Splits) -> List<Split> {
  claim (result.size > 0) == has_split_at(aligned.words, column, splits)

  found: List<Split> = aligned.words.filter_map(row => splits.get(word.spelling(row.cells[column])))
  prove (found.size > 0) == has_split_at(aligned.words, column, splits)
  distinct = Set.of(found).keys()
  prove if found.size > 0 { distinct.has(found[0]) }
  prove if distinct.size > 0 { found.has(distinct[0]) }
  distinct.sorted_by(split => {
    (-split.sound().char_count(), -split.parts.size, -split.head, split.sound())
  })
}
