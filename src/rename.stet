// Gives one file's sets their new names.
import ./lines { Mistake }
import ./word_list { WordList }

pub data Rename { new_name: Text, line_number: Int }

// Each name that's to be changed, with its rename.
pub type Renames = Map<Text, Rename>

// Fails, at the line of a rename that's to blame, if two sets would have one name.
pub fn apply(take list: WordList, renames: Renames) -> WordList {
  old_names = list.alignments.map(aligned => aligned.name)
  var holders = Map<Text, Text>()
  for at, old_name in old_names {
    name = renames.get(old_name)?.new_name else old_name
    if holders.get(name) is some(earlier) { fail clash(earlier, old_name, name, renames) }

    holders[name] = old_name
    list.rename_set(at, name)
  }

  list
}

fn clash(first: Str, second: Str, name: Str, renames: Renames) -> Mistake {
  changed = if second == name { first } else { second }
  rule = renames.get(changed) else panic("a file's sets have different names")
  Mistake {
    line_number: rule.line_number,
    message: "the sets \"{first}\" and \"{second}\" would both be named \"{name}\"",
  }
}
