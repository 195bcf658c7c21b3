// A set of related words, lined up so that corresponding sounds share a column.
import ./word { Word, is_same_word, joined }

pub type Alignment {
  pub readonly name: Text,
  pub readonly width: Size,
  pub readonly words: List<Word>,
  // The sounds whose joins were declared, and left undone somewhere in this set.
  pub undone_joins: List<Text> = [],
  // Whether a merge lined some columns up by their sounds alone.
  pub is_guessed: Bool = false,
}
  // All rows have the same number of columns.
  claim every row in @words { row.cells.size == @width }

// Returns none if there are no words, or if their numbers of columns differ.
pub fn Alignment.of(name: Str, take words: List<Word>) -> Alignment? {
  width = (try words.first()).cells.size
  if words.any(row => row.cells.size != width) { return none }
  Alignment { name, width, words }
}

// Whether each row still has the same word, with the same letters and tones.
pub spec fn keeps_rows(before: Alignment, after: Alignment) -> Bool {
  after.name == before.name
    and after.words.size == before.words.size
    and every at in 0..before.words.size { is_same_word(after.words[at], before.words[at]) }
}

// Replaces the columns `start..end` with `count` others. For each row, `sizes` says how many of its
// letters go in each new column. Splits and joins change an alignment only in this way.
pub fn Alignment.redivide(edit self, start: Size, end: Size, count: Size, sizes: [List<Size>]) {
  require start <= end <= @width
  require sizes.size == @words.size and sizes.all(row => row.size == count)

  claim keeps_rows(old self, self)
  claim if count == 1 {
    every at in 0..@words.size {
      @words[at].cells == joined((old @words)[at].cells, start, end)
    }
  }

  for at, edit row in @words { row.redivide(start, end, sizes[at]) }
  @width += count - (end - start)
}

// Whether some row has this word, however it's divided.
pub spec fn has_word(rows: [Word], wanted: Word) -> Bool {
  any row in rows { is_same_word(row, wanted) }
}

pub fn Alignment.add_rows(edit self, other: Alignment) {
  require other.width == @width

  claim @words == old @words + other.words and @name == old @name

  @words.extend(other.words)
}

// Rows that agree in every column become one, with the names of all their researchers.
pub fn Alignment.drop_repeats(edit self) {
  claim @name == old @name
  claim every wanted: Word { has_word(@words, wanted) == has_word(old @words, wanted) }

  var kept = List<Word>()
  for row in @words {
    if kept.find_where(other => other.language == row.language and other.cells == row.cells)
        is some(at) {
      for name in row.researchers { kept[at].researchers.push_unique(name) }
    } else {
      kept.push(row)
    }
  }

  @words = kept
}
