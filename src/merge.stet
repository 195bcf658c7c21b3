// Merges researchers' alignments. No word is changed or chosen over another: each row only gains
// gaps, and rows that then agree become one.
import ./alignment { Alignment, Wanted, has_word }
import ./column_match { Origin }
import ./rules { Rules }
import ./word { Word }
import ./word_list { WordList, holds, same_words }

// Splits come first, so that the columns are matched in their finest division. Joins come last, so
// that they can't swallow a correspondence that only another researcher's file has.
pub fn merge_lists(lists: [WordList], declared: Rules) -> WordList {
  claim every name: Text, wanted: Wanted {
    holds(result.alignments, name, wanted)
      == any list in lists { holds(list.alignments, name, wanted) }
  }

  claim declared.are_joins_made_or_flagged(result.alignments)

  divided = declared.split_sounds(gather(lists))
  declared.join_sounds(WordList.new(divided.inventory, merge_namesakes(divided.alignments)))
}

// Several sets of the result may have the same name.
fn gather(lists: [WordList]) -> WordList {
  claim every name: Text, wanted: Wanted {
    holds(result.alignments, name, wanted)
      == any list in lists { holds(list.alignments, name, wanted) }
  }

  var sets = List<Alignment>()
  for list in lists { sets.extend(list.alignments) }

  WordList.new(lists.flat_map(list => list.inventory), sets)
}

fn merge_namesakes(sets: [Alignment]) -> List<Alignment> {
  claim same_words(sets, result)

  names = Set.of(sets.map(aligned => aligned.name)).keys()
  groups = sets.group_by(aligned => aligned.name)
  var merged = List<Alignment>()
  for at, name in names {
    invariant every other: Text, wanted: Wanted {
      holds(merged, other, wanted) == (names[..at].has(other) and holds(sets, other, wanted))
    }

    merged.push(merge_all(name, groups[name]))
  }

  merged
}

// A set that shares no word with the others so far waits, since a later one may link them.
fn merge_all(name: Str, namesakes: [Alignment]) -> Alignment {
  require namesakes.all(aligned => aligned.name == name)

  claim result.name == name
  claim every wanted: Wanted {
    has_word(result.words, wanted) == holds(namesakes, name, wanted)
  }

  var waiting = copy namesakes
  var merged = waiting.remove(0)
  while not waiting.is_empty() {
    invariant merged.name == name and every aligned in waiting { aligned.name == name }
    invariant every wanted: Wanted {
      (has_word(merged.words, wanted) or holds(waiting, name, wanted))
        == holds(namesakes, name, wanted)
    }

    next = waiting.find_where(aligned => column_match.share_a_word(merged, aligned)) else 0
    merged = merge_alignments(merged, waiting.remove(next))
  }

  merged
}

fn merge_alignments(take left: Alignment, take right: Alignment) -> Alignment {
  claim result.name == (old left).name
  claim every wanted: Wanted {
    has_word(result.words, wanted)
      == (has_word((old left).words, wanted) or has_word((old right).words, wanted))
  }

  matching = column_match.match_columns(left, right)
  add_gaps(edit left, matching.columns, :right)
  add_gaps(edit right, matching.columns, :left)
  left.is_guessed = left.is_guessed or right.is_guessed or matching.is_guess
  left.undone_joins = Set.of(right.undone_joins + left.undone_joins.take()).keys().sorted()
  left.add_rows(right)
  left.drop_repeats()
  left
}

// Adds a column of gaps wherever only the other side has a column.
fn add_gaps(edit aligned: Alignment, columns: [Origin], other_side: Origin) {
  claim alignment.keeps_rows(old aligned, aligned)

  sizes = aligned.words.map(row => sizes_with_gaps(row, columns, other_side))
  aligned.redivide(0, aligned.width, columns.size, sizes)
}

fn sizes_with_gaps(row: Word, columns: [Origin], other_side: Origin) -> List<Size> {
  var sizes = List<Size>(), next = 0
  for origin in columns {
    if origin == other_side {
      sizes.push(0)
    } else {
      sizes.push(row.cells[next].size)
      next += 1
    }
  }

  sizes
}
