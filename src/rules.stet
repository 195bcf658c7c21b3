// The declared renames, splits and joins, and what the splits and joins do to a word list.
import ./alignment { Alignment, has_word, Wanted }
import ./join
import ./lineup
import ./rename { Renames }
import ./runs { Finder }
import ./split { Splits }
import ./word_list { WordList, holds_lineup, is_flagged, same_words }

pub data Rules { renames: Renames = Map(), splits: Splits = Map(), joins: List<Text> = [] }

pub fn Rules.empty() -> Rules { Rules {} }

// Whether each declared join is either made, or else would swallow a correspondence and is flagged.
pub spec fn Rules.are_joins_made_or_flagged(self, sets: [Alignment]) -> Bool {
  every aligned in sets { is_made_or_flagged(aligned, @joins) }
}

spec fn is_made_or_flagged(aligned: Alignment, joins: [Text]) -> Bool {
  join.are_made(aligned.words, joins) and every sound in joins {
    aligned.undone_joins.has(sound) == join.is_divided(aligned.words, sound)
  }
}

// A flag stays until no word has its sound in parts, or until the sound is declared split.
pub spec fn Rules.needs_flag(self, aligned: Alignment, sound: Text, was_flagged: Bool) -> Bool {
  join.is_divided(aligned.words, sound)
    and (@joins.has(sound) or (was_flagged and not @splits.has(sound)))
}

// Makes the splits and joins, in a list whose sets have been renamed already.
pub fn Rules.apply(self, list: WordList) -> WordList {
  claim same_words(list.alignments, result.alignments)
  claim @are_joins_made_or_flagged(result.alignments)
  claim result.alignments.map(aligned => aligned.name)
    == list.alignments.map(aligned => aligned.name)

  claim every at, aligned in result.alignments {
    every sound: Text {
      aligned.undone_joins.has(sound)
        == @needs_flag(aligned, sound, list.alignments[at].undone_joins.has(sound))
    }
  }

  // Apart from what its splits move, each set is lined up as it was.
  claim every aligned in list.alignments {
    if @divided(aligned) returns parts { holds_lineup(result.alignments, parts, @joins) }
  }

  claim every aligned in list.alignments {
    if not split.has_split(aligned, @splits) { holds_lineup(result.alignments, aligned, @joins) }
  }

  divided = @split_sounds(list)
  prove every aligned in divided.alignments {
    holds_lineup(divided.alignments, aligned, @joins)
  } by {
    lineup.no_change_keeps_it(aligned.words, @joins)
  }

  @join_sounds(divided)
}

pub fn Rules.join_sounds(self, list: WordList) -> WordList {
  claim same_words(list.alignments, result.alignments)
  claim @are_joins_made_or_flagged(result.alignments)
  claim result.alignments.map(aligned => aligned.name)
    == list.alignments.map(aligned => aligned.name)
  claim every at, aligned in result.alignments {
    has_right_flags(aligned, @joins + list.alignments[at].undone_joins)
  }

  claim every earlier: Alignment {
    if holds_lineup(list.alignments, earlier, @joins) {
      holds_lineup(result.alignments, earlier, @joins)
    }
  }

  finder = Finder.new(@joins)
  WordList.new(list.inventory, list.alignments.map(aligned => joined(aligned, finder)))
}

spec fn has_right_flags(aligned: Alignment, to_join: [Text]) -> Bool {
  every sound: Text {
    aligned.undone_joins.has(sound)
      == (to_join.has(sound) and join.is_divided(aligned.words, sound))
  }
}

fn joined(take aligned: Alignment, joins: Finder) -> Alignment {
  claim result.name == aligned.name
  claim every wanted: Wanted {
    has_word(result.words, wanted) == has_word(aligned.words, wanted)
  }

  claim is_made_or_flagged(result, joins.sounds)
  claim has_right_flags(result, joins.sounds + aligned.undone_joins)
  claim lineup.is_kept(aligned.words, result.words, joins.sounds)

  join.apply(edit aligned, joins)
  spec repeated = aligned.words
  aligned.drop_repeats()
  proof join.repeats_make_no_difference(repeated, aligned.words, joins.sounds)
  proof lineup.same_cells_keep_it(repeated, aligned.words, joins.sounds)
  aligned
}

pub fn Rules.split_sounds(self, list: WordList) -> WordList {
  claim same_words(list.alignments, result.alignments)
  claim every name: Text, sound: Text {
    is_flagged(result.alignments, name, sound)
      == (is_flagged(list.alignments, name, sound) and not @splits.has(sound))
  }

  claim result.alignments == list.alignments.map(aligned => @divided(aligned))

  WordList.new(@split_inventory(list.inventory), list.alignments.map(aligned => @divided(aligned)))
}

// Returns the set with its splits made.
pub fn Rules.divided(self, take aligned: Alignment) -> Alignment {
  claim result.name == aligned.name
  claim every wanted: Wanted {
    has_word(result.words, wanted) == has_word(aligned.words, wanted)
  }

  claim every sound: Text {
    result.undone_joins.has(sound) == (aligned.undone_joins.has(sound) and not @splits.has(sound))
  }

  claim not split.has_split(result, @splits) and result.width >= aligned.width
  claim if not split.has_split(aligned, @splits) {
    lineup.is_kept(aligned.words, result.words, @joins)
  }

  split.apply(edit aligned, @splits)
  aligned.drop_repeats()
  aligned
}

fn Rules.split_inventory(self, inventory: [Text]) -> List<Text> {
  var pending = copy inventory, sounds = List<Text>()
  while pending.pop() is some(sound) {
    if @splits.get(sound) is some(declared) {
      pending.extend(declared.parts)
    } else {
      sounds.push(sound)
    }
  }

  sounds
}
