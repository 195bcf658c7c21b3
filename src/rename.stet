// Gives one file's sets their new names.
import ./alignment { Alignment }
import ./lines { Mistake }
import ./word_list { WordList }

pub data Rename { new_name: Text, line_number: Int }

// Each name that's to be changed, with its rename.
pub type Renames = Map<Text, Rename>

spec fn name_after(name: Text, renames: Renames) -> Text {
  if renames.get(name) is some(rule) { rule.new_name } else { name }
}

// Whether only the name may differ.
spec fn is_same_set(a: Alignment, b: Alignment) -> Bool {
  a.width == b.width
    and a.words == b.words
    and a.undone_joins == b.undone_joins
    and a.is_guessed == b.is_guessed
}

// Whether each set has its new name, if there's one for the name that it had, and nothing else has
// changed.
pub spec fn is_renamed(before: WordList, after: WordList, renames: Renames) -> Bool {
  after.inventory == before.inventory
    and after.alignments.size == before.alignments.size
    and every at, aligned in before.alignments {
      after.alignments[at].name == name_after(aligned.name, renames)
        and is_same_set(aligned, after.alignments[at])
    }
}

// Fails, at the line of a rename that's to blame, if two sets would have one name.
pub fn apply(take list: WordList, renames: Renames) -> WordList {
  claim if succeeds { is_renamed(old list, result, renames) }
  claim succeeds == (old list).alignments.all_distinct(aligned => name_after(aligned.name, renames))

  // No two sets come to share a name, which a merge would take for two researchers' sets.
  claim if succeeds { result.alignments.all_distinct(aligned => aligned.name) }
  claim if succeeds and renames.size == 0 { result == old list }

  old_names = list.alignments.map(aligned => aligned.name)
  var place_of = Map<Text, Size>()
  for at, old_name in old_names {
    invariant every taken, place in place_of {
      place < at and name_after((old list).alignments[place].name, renames) == taken
    }

    name = renames.get(old_name)?.new_name else old_name
    if place_of.get(name) is some(earlier) {
      fail clash(old_names[earlier], old_name, name, renames)
    }

    place_of[name] = at
    list.rename_set(at, name)
  }

  list
}

fn clash(first: Str, second: Str, name: Str, renames: Renames) -> Mistake {
  changed = if second == name { first } else { second }
  rule = renames.get(changed) else panic("a file's sets have different names")
  Mistake {
    line_number: rule.line_number,
    message: "the sets \"{first}\" and \"{second}\" would both be named \"{name}\"",
  }
}
