// One row of an alignment: a word, divided into sounds, with gaps between them.
import unicode
import ./alphabet

// A tone belongs to a letter and not to a position, so dividing a word differently can't move it.
pub data Letter { char: Char, tone: Text? = none }

// The letters of one sound, or no letters for a gap.
pub type Cell = List<Letter>

pub data Word { language: Text, researchers: List<Text>, cells: List<Cell> }

pub const gap_mark = "-"

// A word's transcription: its letters in order, each with its tone, however they're divided.
pub spec fn transcription(cells: [Cell]) -> [Letter] { cells.flat_map(cell => cell) }

pub spec fn has_several_sounds(cells: [Cell]) -> Bool { cells.count(cell => cell.size > 0) >= 2 }

// Gaps add nothing to the one sound among them.
pub proof fn lone_sound(cells: [Cell]) {
  require every i in 0..cells.size {
    every j in 0..i { cells[i].size == 0 or cells[j].size == 0 }
  }

  claim transcription(cells).size == 0 or cells.has(transcription(cells))
  claim if every cell in cells { cell.size == 0 } { transcription(cells).size == 0 }

  if cells.size > 0 { lone_sound(cells[..cells.size - 1]) }
}

// The cells, with the columns `start..end` made into one.
pub spec fn joined(cells: [Cell], start: Int, end: Int) -> [Cell] {
  if 0 <= start <= end <= cells.size {
    cells[..start] + [transcription(cells[start..end])] + cells[end..]
  } else {
    cells
  }
}

// Whether only the division and the gaps differ.
pub spec fn is_same_word(a: Word, b: Word) -> Bool {
  a.language == b.language and transcription(a.cells) == transcription(b.cells)
}

pub fn letters_in(cells: [Cell]) -> List<Letter> {
  claim result == transcription(cells)

  cells.flat_map(cell => cell)
}

// Returns the columns in `start..end` that aren't gaps.
pub fn sound_columns(cells: [Cell], start: Size, end: Size) -> List<Size> {
  require start <= end <= cells.size

  claim every column: Size {
    result.has(column) == (start <= column < end and cells[column].size > 0)
  }

  var columns = List<Size>()
  for column in start..end {
    if not cells[column].is_empty() { columns.push(column) }
  }

  columns
}

pub fn Word.sounds(self) -> List<Cell> { @cells.filter(cell => not cell.is_empty()) }

pub fn Word.spelling(self) -> Text { spelling(letters_in(@cells)) }

// Two researchers share a word if this is the same, whatever its tones and its division.
pub fn Word.identity(self) -> (Text, Text) { (@language, @spelling()) }

pub fn Word.add_researchers(edit self, names: [Text]) {
  claim @language == old @language and @cells == old @cells
  claim every name: Text {
    @researchers.has(name) == ((old @researchers).has(name) or names.has(name))
  }

  for name in names { @researchers.push_unique(name) }
}

// Cuts the letters in columns `start..end` into cells of the given sizes, where 0 makes a gap.
pub fn Word.redivide(edit self, start: Size, end: Size, sizes: [Size]) {
  claim is_same_word(self, old self) and @researchers == old @researchers
  claim @cells.size == (old @cells).size - (end - start) + sizes.size
  claim every column in 0..start { @cells[column] == (old @cells)[column] }
  claim if sizes.size == 1 { @cells == joined(old @cells, start, end) }

  @cells.replace_range(start, end, cut(letters_in(@cells[start..end]), sizes))
}

fn cut(letters: [Letter], sizes: [Size]) -> List<Cell> {
  require sizes.sum() == letters.size

  claim transcription(result) == letters and result.size == sizes.size

  var cells = List<Cell>(), used = 0
  for at, size in sizes {
    invariant used == sizes[..at].sum() and transcription(cells) == letters[..used]

    cells.push(letters[used..used + size])
    used += size
  }

  cells
}

// Returns the letters without their tones, which is how an inventory lists a sound.
pub fn spelling(letters: [Letter]) -> Text {
  claim result.chars.remaining() == letters.map(letter => letter.char)

  var text = ""
  for letter in letters { text.push_char(letter.char) }
  text
}

pub fn sound_or_gap(cell: Cell) -> Text {
  if cell.is_empty() { gap_mark } else { spelling(cell) }
}

// Returns the letters with each tone in brackets, as in m[H]b, or a dash for a gap.
pub fn written(letters: [Letter]) -> Text {
  if letters.is_empty() { return gap_mark }

  var text = ""
  for letter in letters {
    text.push_char(letter.char)
    if letter.tone is some(tone) { text.add("[{tone}]") }
  }

  text
}

// A combining mark is part of the letter before it, so no sound starts with one.
pub fn is_sound(text: Str) -> Bool {
  first = text.chars.first() else return false
  is_tone(text) and text != gap_mark and not alphabet.is_combining(first)
}

pub fn is_tone(text: Str) -> Bool {
  is_label(text) and not text.chars.any(char => char.is_space() or char is '[' | ']')
}

// The name of a language or a researcher.
pub fn is_name(text: Str) -> Bool {
  is_label(text)
    and not text.starts_with("#")
    and not text.chars.any(char => char is '[' | ']' | ':' | ',')
}

// Text that can be printed on one line, and read back the same.
pub fn is_label(text: Str) -> Bool {
  not text.is_empty()
    and unicode.trim(text) == text
    and not text.chars.any(char => char.is_unsafe_to_print())
}
