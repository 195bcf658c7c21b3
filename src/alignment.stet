// A set of related words, lined up so that corresponding sounds share a column.
import ./word { Word }

pub type Alignment {
  pub readonly name: Text,
  pub readonly width: Size,
  pub readonly words: List<Word>,
}
  // All rows have the same number of columns.
  claim every row in @words { row.cells.size == @width }

// Returns none if there are no words, or if their numbers of columns differ.
pub fn Alignment.of(name: Str, take words: List<Word>) -> Alignment? {
  width = (try words.first()).cells.size
  if words.any(row => row.cells.size != width) { return none }
  Alignment { name, width, words }
}
