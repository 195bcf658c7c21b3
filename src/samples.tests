// Word lists for tests, written by hand or generated, and ways to look at them.
import ./alignment { Alignment }
import ./lines { Mistake }
import ./notation
import ./word { Cell, Letter, Word }
import ./word_list { WordList }

// Reads one set from rows such as "Zulu: m b a". A row such as "m b a" gets a language of its own.
pub fn set_of(rows: [Str], researcher: Str = "Ada") -> Alignment {
  var text = "researcher: {researcher}\nset: x\n"
  for at, row in rows {
    text.add(if row.has(':') { "{row}\n" } else { "L{at + 1}: {row}\n" })
  }

  notation.parse(text).alignments[0]
}

// There are few of each, so that generated words often have sounds and languages in common.
pub type Language = kongo | swahili | zulu
pub type Tone = high | low

pub table Sound | spelling: Str {
  gap           | ""
  m             | "m"
  b             | "b"
  p             | "p"
  w             | "w"
  a             | "a"
  mb            | "mb"
  mbw           | "mbw"
}

pub type Position = Int where 0 <= it < 3
pub type Width = Int where 1 <= it <= 5

pub data DrawnCell { sound: Sound, tone: (Position, Tone)? }
pub data DrawnWord { language: Language, cells: [DrawnCell; 5] }
pub data DrawnSet { width: Width, first: DrawnWord, others: [DrawnWord?; 3] }

fn DrawnCell.cell(self) -> Cell {
  var letters = @sound.spelling.chars.map(char => Letter { char })
  if @tone is some((position, tone)) and position < letters.size {
    letters[position].tone = tone.name
  }

  letters
}

fn DrawnWord.word(self, width: Width, researcher: Str) -> Word {
  var cells = @cells[..width].map(drawn => drawn.cell())
  if cells.all(cell => cell.is_empty()) { cells[0] = [Letter { char: 'a' }] }
  Word { language: @language.name, researchers: [researcher], cells }
}

pub fn DrawnSet.alignment(self, name: Str = "x", researcher: Str = "Ada") -> Alignment {
  drawn = [@first] + @others.filter_map(other => other)
  words = drawn.map(row => row.word(@width, researcher))
  var aligned = Alignment.of(name, words) else panic("drawn words are equally wide")
  aligned.drop_repeats()
  aligned
}

pub fn list_of(sets: [DrawnSet], researcher: Str = "Ada") -> WordList {
  WordList.new([], List.filled_by(sets.size, at => sets[at].alignment("set {at}", researcher)))
}

// Returns each row's cells as text, such as "m[H] b - a".
pub fn rows_of(aligned: Alignment) -> List<Text> {
  aligned.words.map(row => row.cells.map(cell => word.written(cell)).join(" "))
}

// Returns the rows, and then a line for each join that's flagged.
pub fn rows_and_flags(aligned: Alignment) -> List<Text> {
  rows_of(aligned) + aligned.undone_joins.map(sound => "undone {sound}")
}

// Returns the column of each of a word's letters, and the size of the sound that it's in.
fn places(row: Word) -> List<(Int, Int)> {
  var found = List<(Int, Int)>()
  for column, cell in row.cells { found.grow_by(cell.size, (column, cell.size)) }
  found
}

// Takes a word's sound in `column`, and returns its letters' columns in another division of the
// word.
pub fn columns_of_sound(row: Word, column: Int, other: Word) -> List<Int> {
  start = row.cells[..column].sum(cell => cell.size)
  places(other)[start..start + row.cells[column].size].map(place => place.0)
}

// Returns two words' sounds that aren't lined up as they were. It leaves out any sound that has
// changed in size, and any in a column that `may_move`.
pub fn moved_sounds(before: [Word], after: [Word], may_move: fn(Int) -> Bool) -> (Text, Text)? {
  var unchanged = List<(Text, Int, Int)>()
  for at, row in before {
    new_places = places(after[at])
    for letter, (column, size) in places(row) {
      (new_column, new_size) = new_places[letter]
      if new_size == size and not may_move(column) {
        unchanged.push(("row {at}, column {column}", column, new_column))
      }
    }
  }

  for (a, a_was, a_is) in unchanged {
    for (b, b_was, b_is) in unchanged {
      if (a_was < b_was) != (a_is < b_is) { return (a, b) }
    }
  }

  none
}

// Returns each row as it would be written with no spaces or gaps, such as "Zulu m[H]ba".
pub fn words_of(aligned: Alignment) -> List<Text> {
  aligned.words.map(row => {
    text = row.cells.map(cell => word.written(cell)).join("").replace("-", "")
    "{row.language} {text}"
  })
}

// Returns the mistake that `parse` finds in the text, after its line number.
pub fn mistake_in<T: Owned>(parse: fn(Str) -> T fails Mistake, text: Str) -> Text {
  _ = parse(text) catch mistake { return "{mistake.line_number}: {mistake.message}" }
  "no mistake"
}
