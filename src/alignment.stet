// A set of related words, lined up so that corresponding sounds share a column.
import ./word { Word, is_same_word, joined }

pub type Alignment {
  pub readonly name: Text,
  pub readonly width: Size,
  pub readonly words: List<Word>,
  // The sounds whose joins were declared, and left undone somewhere in this set.
  pub undone_joins: List<Text> = [],
  // Whether a merge lined some columns up with no shared word to go by.
  pub is_guessed: Bool = false,
}
  // All rows have the same number of columns.
  claim every row in @words { row.cells.size == @width }

// Returns none if there are no words, or if their numbers of columns differ.
pub fn Alignment.of(name: Str, take words: List<Word>) -> Alignment? {
  width = (try words.first()).cells.size
  if words.any(row => row.cells.size != width) { return none }
  Alignment { name, width, words }
}

pub fn Alignment.rename(edit self, name: Str) { @name = name }

pub fn Alignment.sounds_in(self, column: Size) -> Set<Text> {
  var sounds = Set<Text>()
  for row in @words {
    if not row.cells[column].is_empty() { sounds.add(word.spelling(row.cells[column])) }
  }

  sounds
}

// Whether each row still has the same word, with the same letters, tones and researchers.
pub spec fn keeps_rows(before: Alignment, after: Alignment) -> Bool {
  after.name == before.name
    and after.words.size == before.words.size
    and every at in 0..before.words.size {
      is_same_word(after.words[at], before.words[at])
        and after.words[at].researchers == before.words[at].researchers
    }
}

// Replaces the columns `start..end` with `count` others. For each row, `sizes` says how many of its
// letters go in each new column. Splits and joins change an alignment only in this way.
pub fn Alignment.redivide(edit self, start: Size, end: Size, count: Size, sizes: [List<Size>]) {
  require start <= end <= @width
  require sizes.size == @words.size and sizes.all(row => row.size == count)

  claim keeps_rows(old self, self) and @undone_joins == old @undone_joins
  claim every at in 0..@words.size {
    every column in 0..start { @words[at].cells[column] == (old @words)[at].cells[column] }
  }

  claim if count == 1 {
    every at in 0..@words.size {
      @words[at].cells == joined((old @words)[at].cells, start, end)
    }
  }

  for at, edit row in @words { row.redivide(start, end, sizes[at]) }
  @width += count - (end - start)
}

// A word to look for, under one researcher's name, or under anyone's if that's none.
pub spec data Wanted { word: Word, researcher: Text? }

spec fn is_wanted(row: Word, wanted: Wanted) -> Bool {
  is_same_word(row, wanted.word)
    and if wanted.researcher is some(name) { row.researchers.has(name) }
}

// Whether some row has this word, however it's divided.
pub spec fn has_word(rows: [Word], wanted: Wanted) -> Bool {
  any row in rows { is_wanted(row, wanted) }
}

pub fn Alignment.add_rows(edit self, other: Alignment) {
  require other.width == @width

  claim @words == old @words + other.words
    and @name == old @name
    and @undone_joins == old @undone_joins

  @words.extend(other.words)
}

// Whether rows were at most repeated, or reordered, or given more researchers.
pub spec fn are_same_rows(before: [Word], after: [Word]) -> Bool {
  (every row in before {
    any kept in after { is_kept_as(row, kept) and kept.cells == row.cells }
  })
    and every kept in after {
      any row in before { kept.cells == row.cells }
    }
}

// Whether `kept` is the same word, and still has all its researchers.
pub spec fn is_kept_as(row: Word, kept: Word) -> Bool {
  is_same_word(row, kept) and every name in row.researchers { kept.researchers.has(name) }
}

// Rows that agree in every column become one, with the names of all their researchers.
pub fn Alignment.drop_repeats(edit self) {
  claim @name == old @name and @width == old @width and @undone_joins == old @undone_joins
  claim are_same_rows(old @words, @words)
  claim every wanted: Wanted { has_word(@words, wanted) == has_word(old @words, wanted) }

  var kept = List<Word>()
  for at, row in @words {
    invariant are_same_rows(@words[..at], kept)

    add_row(edit kept, row)
  }

  @words = kept
}

fn add_row(edit rows: List<Word>, row: Word) {
  claim every wanted: Wanted {
    has_word(rows, wanted) == (has_word(old rows, wanted) or is_wanted(row, wanted))
  }

  claim are_same_rows(old rows + [row], rows)

  if rows.find_where(other => other.language == row.language and other.cells == row.cells)
      is some(at) {
    rows[at].add_researchers(row.researchers)
  } else {
    rows.push(row)
  }
}
