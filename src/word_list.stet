// All that a researcher has recorded, or that a merge has gathered.
import ./alignment { Alignment, Wanted, has_word }
import ./lineup
import ./word

// The inventory is sorted. It has every sound that's used, and may have some that aren't yet.
pub type WordList { pub readonly inventory: List<Text>, pub readonly alignments: List<Alignment> }

// Whether a set with this name has this word, letter for letter and tone for tone.
pub spec fn holds(sets: [Alignment], name: Text, wanted: Wanted) -> Bool {
  any aligned in sets { aligned.name == name and has_word(aligned.words, wanted) }
}

// Whether no word was lost, added, changed or moved to another set, and none lost or gained a
// researcher.
pub spec fn same_words(a: [Alignment], b: [Alignment]) -> Bool {
  every name: Text, wanted: Wanted { holds(a, name, wanted) == holds(b, name, wanted) }
}

// Whether a set with its name has its words, lined up as they are in it, but for declared joins.
pub spec fn holds_lineup(sets: [Alignment], earlier: Alignment, joins: [Text]) -> Bool {
  any aligned in sets {
    aligned.name == earlier.name and lineup.is_kept(earlier.words, aligned.words, joins)
  }
}

// Whether a set with this name has a flag on the join of this sound.
pub spec fn is_flagged(sets: [Alignment], name: Text, sound: Text) -> Bool {
  any aligned in sets { aligned.name == name and aligned.undone_joins.has(sound) }
}

pub fn WordList.new(declared_sounds: [Text], take alignments: List<Alignment>) -> WordList {
  var sounds = Set.of(declared_sounds)
  for aligned in alignments {
    for row in aligned.words {
      for cell in row.cells {
        if not cell.is_empty() { sounds.add(word.spelling(cell)) }
      }
    }
  }

  WordList { inventory: sounds.keys().sorted(), alignments }
}

pub fn WordList.rename_set(edit self, at: Size, name: Str) { @alignments[at].rename(name) }
