// All that a researcher has recorded, or that a merge has gathered.
import ./alignment { Alignment }
import ./word

// The inventory is sorted. It has every sound that's used, and may have some that aren't yet.
pub type WordList { pub readonly inventory: List<Text>, pub readonly alignments: List<Alignment> }

pub fn WordList.new(declared_sounds: [Text], take alignments: List<Alignment>) -> WordList {
  var sounds = Set.of(declared_sounds)
  for aligned in alignments {
    for row in aligned.words {
      for cell in row.cells {
        if not cell.is_empty() { sounds.add(word.spelling(cell)) }
      }
    }
  }

  WordList { inventory: sounds.keys().sorted(), alignments }
}
