// All that a binary file holds: a word list, and what was found in it when the file was written.
import ./conflicts { Conflict }
import ./correspondences { Table }
import ./word_list { WordList }

pub data Contents { list: WordList, correspondences: Table, conflicts: List<Conflict> }

pub fn Contents.of(take list: WordList) -> Contents {
  found = conflicts.find(list)
  table = Table.of(list)
  Contents { list, correspondences: table, conflicts: found }
}
