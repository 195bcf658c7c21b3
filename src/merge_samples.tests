// Merges for tests. A file is written as the rows of its one set, divided by commas, as in
// "S: mb a, Z [Ben]: p a". A row that names no researcher is Ada's.
import ./alignment { Alignment }
import ./merge { merge_lists }
import ./notation
import ./rule_notation
import ./rules { Rules }
import ./samples
import ./word_list { WordList }

pub fn lists_of(files: [Text]) -> List<WordList> {
  files.map(rows => notation.parse("researcher: Ada\nset: x\n{rows.replace(",", "\n")}"))
}

pub fn merged(rules_text: Str, files: [Text]) -> Alignment {
  merge_lists(lists_of(files), rule_notation.parse(rules_text)).alignments[0]
}

// Merges the files with no rules, and applies the rules afterwards.
pub fn applied_later(rules_text: Str, files: [Text]) -> Alignment {
  rule_notation.parse(rules_text).apply(merge_lists(lists_of(files), Rules.empty())).alignments[0]
}

pub fn rows_after(rules_text: Str, files: [Text]) -> List<Text> {
  samples.rows_and_flags(merged(rules_text, files))
}

pub fn rows_after_later(rules_text: Str, files: [Text]) -> List<Text> {
  samples.rows_and_flags(applied_later(rules_text, files))
}

pub fn orders_of<T: Copy + Owned>(files: [T]) -> List<List<T>> {
  if files.size == 1 { return [copy files] }

  List.filled_by(files.size, at => at).flat_map(at => {
    orders_of(files[..at] + files[at + 1..]).map(rest => [files[at]] + rest)
  })
}
