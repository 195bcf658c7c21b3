// A list's convention for writing tones as accents. It turns letters as they're typed into the
// letters and tones that are stored, and back.
import unicode
import ./alphabet { is_combining, is_vowel, takes_accents }
import ./word { Cell, Letter }

pub type Accents {
  // The items as they were given, with single spaces between them.
  pub readonly items: Text,
  // Each declared mark's tone, in the order of the items. A bare `a` has no mark.
  tones: Map<Char?, Text>,
}

pub data BadItems { message: Text }

// Reads items such as "á=H a=L".
pub fn parse(text: Str) -> Accents {
  items = unicode.words(text)
  if items.is_empty() {
    fail BadItems { message: "expected accents such as \"á=H a=L\"" }
  }

  var tones = Map<Char?, Text>()
  for item in items {
    (mark, tone) = parse_item(item) else fail BadItems {
      message: "can't read \"{item}\": expected an a with one accent or none, then = and a tone",
    }

    if tones.get(mark) is some(earlier) {
      fail BadItems { message: "\"{item}\" repeats an item that already gives the tone {earlier}" }
    }

    tones[mark] = tone
  }

  Accents { items: items.join(" "), tones }
}

fn parse_item(item: Str) -> (Char?, Text)? {
  (letter, some(tone)) = item.cut('=') else return none
  if not word.is_tone(tone) { return none }

  match unicode.nfd(letter).char_list() {
    ['a'] => (none, tone)
    ['a', mark] if is_combining(mark) => (mark, tone)
    else => none
  }
}

// Returns none if a letter has a declared accent and another tone too.
pub fn Accents.read(self, typed: [Letter]) -> Cell? {
  var cell = Cell()
  for letter in marked_letters(typed) { cell.append(try @read_letter(letter)) }
  cell
}

fn Accents.read_letter(self, typed: [Letter]) -> Cell? {
  var (letter, tones) = @take_accents(typed)
  bracket_count = typed.count(part => part.tone is not none)
  if not tones.is_empty() {
    if tones.size + bracket_count > 1 { return none }
    letter[letter.size - 1].tone = tones[0]
  } else if bracket_count == 0 and is_vowel(typed[0].char) and @tones.get(none) is some(bare) {
    letter[letter.size - 1].tone = bare
  }

  letter
}

// Returns the letters as they're typed. A tone that no item can write is left for brackets.
pub fn Accents.write(self, cell: [Letter]) -> Cell {
  marked_letters(cell).flat_map(letter => @write_letter(letter))
}

fn Accents.write_letter(self, letter: [Letter]) -> Cell {
  for mark, tone in @tones {
    if letter[letter.size - 1].tone != tone { continue }

    typed = with_accent(letter, mark)
    if @read_letter(typed) is some(read_back) and read_back == letter { return typed }
  }

  letter
}

// Returns the letter with this mark, if any, in place of its last character's tone.
fn with_accent(letter: [Letter], mark: Char?) -> Cell {
  last = letter[letter.size - 1].char
  ending = if mark is some(accent) { composed(last, accent) } else { "{last}" }
  letter[..letter.size - 1] + ending.chars.map(char => Letter { char })
}

// Where Unicode has no one character for the two, normalizing could move the letter's other marks.
fn composed(char: Char, accent: Char) -> Text {
  apart = "{char}{accent}"
  together = unicode.nfc(apart)
  if together.char_count() == 1 { together } else { apart }
}

// Returns the sound without the accents that would be tones in a word.
pub fn Accents.drop_from(self, sound: Str) -> Text {
  typed = sound.chars.map(char => Letter { char })
  word.spelling(marked_letters(typed).flat_map(letter => @take_accents(letter).0))
}

// Returns the letter without the accents that are tones on it, and those tones. Each character is
// taken apart by itself, so that the other marks stay as they were typed.
fn Accents.take_accents(self, typed: [Letter]) -> (Cell, List<Text>) {
  if not takes_accents(typed[0].char) { return (typed, []) }

  var letter = Cell(), tones = List<Text>()
  for part in typed {
    var rest = "", is_changed = false
    for char in unicode.nfd("{part.char}").chars {
      if @tones.get(char) is some(tone) {
        tones.push(tone)
        is_changed = true
      } else {
        rest.push_char(char)
      }
    }

    if is_changed {
      for char in unicode.nfc(rest).chars { letter.push(Letter { char }) }
    } else {
      letter.push(part)
    }
  }

  (letter, tones)
}

// Divides a sound into letters as a reader sees them: a character, and the marks that follow it.
fn marked_letters(cell: [Letter]) -> List<[Letter]> {
  var letters = List<[Letter]>(), start = 0
  for end in 1..=cell.size {
    if end == cell.size or not is_combining(cell[end].char) {
      letters.push(cell[start..end])
      start = end
    }
  }

  letters
}
