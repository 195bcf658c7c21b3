// Merges researchers' alignments. No word is changed or chosen over another: each row only gains
// gaps, and rows that then agree become one.
import ./alignment { Alignment, Wanted, has_word }
import ./column_match { Matching, Origin }
import ./layout { Layout }
import ./lineup
import ./rules { Rules }
import ./runs { Finder }
import ./split
import ./word
import ./word_list { WordList, holds, holds_lineup, is_flagged, same_words }

// Splits come first, so that the columns are matched in their finest division. Joins come last, so
// that they can't swallow a correspondence that only another researcher's file has.
pub fn merge_lists(lists: [WordList], declared: Rules) -> WordList {
  claim every name: Text, wanted: Wanted {
    holds(result.alignments, name, wanted)
      == any list in lists { holds(list.alignments, name, wanted) }
  }

  claim declared.are_joins_made_or_flagged(result.alignments)
  claim result.alignments.all_distinct(aligned => aligned.name)

  claim every aligned in result.alignments {
    every sound: Text {
      was_flagged = any list in lists { is_flagged(list.alignments, aligned.name, sound) }
      aligned.undone_joins.has(sound) == declared.needs_flag(aligned, sound, was_flagged)
    }
  }

  // Apart from what its splits move, each researcher's set is lined up as it was.
  claim every list in lists {
    every aligned in list.alignments {
      if declared.divided(aligned) returns parts {
        holds_lineup(result.alignments, parts, declared.joins)
      }
    }
  }

  claim every list in lists {
    every aligned in list.alignments {
      if not split.has_split(aligned, declared.splits) {
        holds_lineup(result.alignments, aligned, declared.joins)
      }
    }
  }

  gathered = gather(lists)
  divided = declared.split_sounds(gathered)
  merged = merge_namesakes(divided.alignments, Finder.new(declared.joins))
  prove every parts in divided.alignments { holds_lineup(merged, parts, declared.joins) } by {
    prove every aligned in merged {
      if lineup.is_kept(parts.words, aligned.words, []) {
        lineup.is_kept(parts.words, aligned.words, declared.joins)
      }
    } by {
      lineup.declared_joins_need_not_be_made(parts.words, aligned.words, declared.joins)
    }
  }

  declared.join_sounds(WordList.new(divided.inventory, merged))
}

// Several sets of the result may have the same name.
fn gather(lists: [WordList]) -> WordList {
  claim every name: Text, wanted: Wanted {
    holds(result.alignments, name, wanted)
      == any list in lists { holds(list.alignments, name, wanted) }
  }

  claim every list in lists {
    every aligned in list.alignments { result.alignments.has(aligned) }
  }

  claim every name: Text, sound: Text {
    is_flagged(result.alignments, name, sound)
      == any list in lists { is_flagged(list.alignments, name, sound) }
  }

  var sets = List<Alignment>()
  for list in lists { sets.extend(list.alignments) }

  WordList.new(lists.flat_map(list => list.inventory), sets)
}

spec fn has_flags_of(aligned: Alignment, sets: [Alignment]) -> Bool {
  every sound: Text {
    aligned.undone_joins.has(sound) == is_flagged(sets, aligned.name, sound)
  }
}

fn merge_namesakes(sets: [Alignment], joins: Finder) -> List<Alignment> {
  claim same_words(sets, result)
  claim every aligned in result { has_flags_of(aligned, sets) }
  claim result.all_distinct(aligned => aligned.name)
  claim every aligned in sets { holds_lineup(result, aligned, []) }

  names = Set.of(sets.map(aligned => aligned.name)).keys()
  groups = sets.group_by(aligned => aligned.name)
  var merged = List<Alignment>()
  for at, name in names {
    invariant every other: Text, wanted: Wanted {
      holds(merged, other, wanted) == (names[..at].has(other) and holds(sets, other, wanted))
    }

    invariant merged.size == at
      and every earlier in 0..at { merged[earlier].name == names[earlier] }
    invariant every aligned in sets {
      if names[..at].has(aligned.name) { holds_lineup(merged, aligned, []) }
    }

    invariant every aligned in merged { has_flags_of(aligned, sets) }

    merged.push(merge_all(name, groups[name], joins))
  }

  merged
}

fn merge_all(name: Str, namesakes: [Alignment], joins: Finder) -> Alignment {
  require namesakes.all(aligned => aligned.name == name)

  claim result.name == name and has_flags_of(result, namesakes)
  claim every wanted: Wanted {
    has_word(result.words, wanted) == holds(namesakes, name, wanted)
  }

  claim every aligned in namesakes { lineup.is_kept(aligned.words, result.words, []) }

  if namesakes is [only] { return only }

  sets = in_linked_order(namesakes)
  var placed = Layout.new(sets, joins)
  var merged = place_and_merge(name, sets, edit placed)
  if placed.settle() { merged = merge_as_placed(name, sets, placed) }
  merged.is_guessed = merged.is_guessed or placed.has_pieced_cluster()
  merged
}

// Whether it has just the sets' words and flags, and keeps each set's line-up.
spec fn is_merge_of(merged: Alignment, name: Text, sets: [Alignment]) -> Bool {
  merged.name == name
    and has_flags_of(merged, sets)
    and (every wanted: Wanted { has_word(merged.words, wanted) == holds(sets, name, wanted) })
    and every aligned in sets { lineup.is_kept(aligned.words, merged.words, []) }
}

// Each set gets its places from the merge of those before it.
fn place_and_merge(name: Str, sets: [Alignment], edit placed: Layout) -> Alignment {
  require sets.all(aligned => aligned.name == name)

  claim is_merge_of(result, name, sets)

  var merged = sets[0]
  for next in 1..sets.size {
    invariant is_merge_of(merged, name, sets[..next])

    placed.place(merged, next)
    merged = merge_alignments(merged, sets[next], placed.matching(next))
  }

  merged
}

fn merge_as_placed(name: Str, sets: [Alignment], placed: Layout) -> Alignment {
  require sets.all(aligned => aligned.name == name)

  claim is_merge_of(result, name, sets)

  var merged = sets[0]
  for next in 1..sets.size {
    invariant is_merge_of(merged, name, sets[..next])

    merged = merge_alignments(merged, sets[next], placed.matching(next))
  }

  merged
}

// A set that shares no word with the others so far waits, since a later one may link them.
fn in_linked_order(sets: [Alignment]) -> List<Alignment> {
  claim every aligned: Alignment { result.has(aligned) == sets.has(aligned) }

  var waiting = copy sets, ordered = List<Alignment>(), known = Set<(Text, Text)>()
  while not waiting.is_empty() {
    invariant every aligned: Alignment {
      (ordered.has(aligned) or waiting.has(aligned)) == sets.has(aligned)
    }

    next = waiting.find_where(aligned => aligned.words.any(row => known.has(row.identity()))) else 0
    known.extend(waiting[next].words.map(row => row.identity()))
    ordered.push(waiting.remove(next))
  }

  ordered
}

fn merge_alignments(take left: Alignment, take right: Alignment, matching: Matching) -> Alignment {
  claim result.name == (old left).name
  claim every wanted: Wanted {
    has_word(result.words, wanted)
      == (has_word((old left).words, wanted) or has_word((old right).words, wanted))
  }

  claim lineup.is_kept((old left).words, result.words, [])
    and lineup.is_kept((old right).words, result.words, [])
  claim every sound: Text {
    result.undone_joins.has(sound)
      == ((old left).undone_joins.has(sound) or (old right).undone_joins.has(sound))
  }

  add_gaps(edit left, matching.columns, :right)
  add_gaps(edit right, matching.columns, :left)
  left.is_guessed = left.is_guessed or right.is_guessed or matching.is_guess
  left.undone_joins = Set.of(right.undone_joins + left.undone_joins.take()).keys().sorted()
  spec spaced = left.words
  left.add_rows(right)
  left.drop_repeats()
  proof lineup.same_cells_keep_it(spaced, left.words, [])
  proof lineup.same_cells_keep_it(right.words, left.words, [])
  left
}

// Adds a column of gaps wherever only the other side has a column.
fn add_gaps(edit aligned: Alignment, columns: [Origin], other_side: Origin) {
  claim alignment.keeps_rows(old aligned, aligned)
    and aligned.undone_joins == (old aligned).undone_joins
  claim lineup.is_kept((old aligned).words, aligned.words, [])

  gaps = List.filled(aligned.words.size, List.filled(1, Size(0)))
  for column, origin in columns {
    if origin != other_side { continue }

    spec before = aligned
    aligned.redivide(column, column, 1, gaps)
    proof lineup.joining_keeps_it(before, aligned, column, column, [])
  }
}
