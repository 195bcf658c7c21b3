// All that a binary file holds: a word list, and what was found in it when the file was written.
import ./conflicts { Conflict }
import ./word_list { WordList }

pub data Contents { list: WordList, conflicts: List<Conflict> }

pub fn Contents.of(take list: WordList) -> Contents {
  found = conflicts.find(list)
  Contents { list, conflicts: found }
}
