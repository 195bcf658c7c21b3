// All that a binary file holds: a word list, and what was found in it when the file was written.
import ./conflicts { Conflict }
import ./correspondences { Table }
import ./word_list { WordList }

pub data Contents { list: WordList, correspondences: Table, conflicts: List<Conflict> }

pub fn Contents.of(take list: WordList) -> Contents {
  claim result.list == list and conflicts.lists_undone_joins(result.conflicts, list.alignments)

  found = conflicts.find(list)
  table = Table.of(list)
  Contents { list, correspondences: table, conflicts: found }
}
