// A word list as a binary file: the signature, a `Stored` in Stet's binary format, and a CRC-32 of
// both. Words are stored as numbers, which count from 0 in the file's own lists.
import bytes { Bytes }
import crc
import ./alignment { Alignment }
import ./conflicts { Conflict }
import ./contents { Contents }
import ./correspondences { Table }
import ./word { Cell, Letter, Word }
import ./word_list { WordList }

// The last byte is the format's version.
const signature = "AWL\u{1}"
const checksum_size = 4

data Stored {
  names: Names,
  alignments: List<StoredAlignment>,
  correspondences: Table,
  conflicts: List<Conflict>,
}

Stored is Bytes { is_saved = true }

data Names { sounds: List<Text>, tones: List<Text>, languages: List<Text>, researchers: List<Text> }

data StoredAlignment {
  name: Text,
  words: List<StoredWord>,
  undone_joins: List<Text>,
  is_guessed: Bool,
}

// A gap is a column with no sound.
data StoredWord {
  language: Size,
  researchers: List<Size>,
  sounds: List<Size?>,
  tones: List<StoredTone>,
}

// `letter` is the position of the tone's letter within the column's sound.
data StoredTone { column: Size, letter: Size, tone: Size }

pub table Unreadable | message: Str {
  foreign            | "it isn't an aligned word list file"
  damaged            | "the file is damaged: its checksum is wrong"
  malformed          | "the file's contents aren't a valid word list"
}

// Reads the file back before returning it, so that a bug here can't spoil a researcher's data.
pub fn encode(saved: Contents) -> List<u8> {
  claim decode(result) == saved

  file = seal(pack(saved))
  read_back = decode(file) catch reason { panic("a new file can't be read: {reason.message}") }
  if read_back != saved { panic("a new file reads back differently") }
  file
}

pub fn decode(file: [u8]) -> Contents { unpack(unseal(file)) else fail Unreadable.malformed }

fn seal(stored: Stored) -> List<u8> {
  var file = copy signature.bytes
  bytes.encode_to(stored, edit file)
  file.put_be32(crc.crc32(0, file))
  file
}

fn unseal(file: [u8]) -> Stored {
  if not file.starts_with(signature) { fail Unreadable.foreign }

  end = file.size - checksum_size
  if end < signature.size or file.be32(end) != crc.crc32(0, file[..end]) { fail Unreadable.damaged }

  bytes.try_decode<Stored>(file[signature.size..end]) else fail Unreadable.malformed
}

// Numbers texts in the order that they're first seen.
type Numbering { numbers: Map<Text, Size> = Map() }

fn Numbering.number(edit self, text: Str) -> Size { @numbers.get_or_insert(text, @numbers.size) }

type Packer {
  sounds: Numbering = Numbering {},
  tones: Numbering = Numbering {},
  languages: Numbering = Numbering {},
  researchers: Numbering = Numbering {},
}

fn pack(saved: Contents) -> Stored {
  var packer = Packer {}
  for sound in saved.list.inventory { _ = packer.sounds.number(sound) }
  alignments = saved.list.alignments.map(aligned => packer.pack_alignment(aligned))
  Stored {
    names: packer.names(),
    alignments,
    correspondences: saved.correspondences,
    conflicts: saved.conflicts,
  }
}

fn Packer.names(self) -> Names {
  Names {
    sounds: @sounds.numbers.keys(),
    tones: @tones.numbers.keys(),
    languages: @languages.numbers.keys(),
    researchers: @researchers.numbers.keys(),
  }
}

fn Packer.pack_alignment(edit self, aligned: Alignment) -> StoredAlignment {
  StoredAlignment {
    name: aligned.name,
    words: aligned.words.map(row => @pack_word(row)),
    undone_joins: aligned.undone_joins,
    is_guessed: aligned.is_guessed,
  }
}

fn Packer.pack_word(edit self, row: Word) -> StoredWord {
  var sounds = List<Size?>(), tones = List<StoredTone>()
  for column, cell in row.cells {
    sounds.push(if cell.is_empty() { none } else { @sounds.number(word.spelling(cell)) })
    for position, letter in cell {
      if letter.tone is some(tone) {
        tones.push(StoredTone { column, letter: position, tone: @tones.number(tone) })
      }
    }
  }

  StoredWord {
    language: @languages.number(row.language),
    researchers: row.researchers.map(name => @researchers.number(name)),
    sounds,
    tones,
  }
}

// Anyone can write a file with a correct checksum, so this accepts only what a text list could say.
fn unpack(stored: Stored) -> Contents? {
  names = stored.names
  if not names.are_valid() or not stored.correspondences.is_valid() { return none }
  if not are_distinct(stored.alignments.map(aligned => aligned.name)) { return none }
  if not stored.conflicts.all(conflict => word.is_label(conflict.line())) { return none }

  var alignments = List<Alignment>()
  for aligned in stored.alignments { alignments.push(try unpack_alignment(aligned, names)) }
  Contents {
    list: WordList.new(names.sounds, alignments),
    correspondences: stored.correspondences,
    conflicts: stored.conflicts,
  }
}

fn Names.are_valid(self) -> Bool {
  are_sounds(@sounds)
    and @tones.all(tone => word.is_tone(tone))
    and @languages.all(name => word.is_name(name))
    and @researchers.all(name => word.is_name(name))
}

fn are_sounds(texts: [Text]) -> Bool {
  are_distinct(texts) and texts.all(text => word.is_sound(text))
}

fn are_distinct(texts: [Text]) -> Bool { Set.of(texts).size == texts.size }

fn unpack_alignment(stored: StoredAlignment, names: Names) -> Alignment? {
  if not word.is_label(stored.name) { return none }
  if not are_sounds(stored.undone_joins) { return none }

  var words = List<Word>()
  for row in stored.words { words.push(try unpack_word(row, names)) }
  var aligned = try Alignment.of(stored.name, words)
  aligned.undone_joins = stored.undone_joins
  aligned.is_guessed = stored.is_guessed
  aligned.drop_repeats()
  aligned
}

fn unpack_word(stored: StoredWord, names: Names) -> Word? {
  var researchers = List<Text>()
  for number in stored.researchers { researchers.push(try names.researchers.get(number)) }
  if researchers.is_empty() or not are_distinct(researchers) { return none }

  var cells = List<Cell>()
  for sound in stored.sounds {
    spelling = if sound is some(number) { (try names.sounds.get(number))[..] } else { "" }
    cells.push(spelling.chars.map(char => Letter { char }))
  }

  if cells.all(cell => cell.is_empty()) { return none }

  for placed in stored.tones {
    edit letter = try (try cells.get(placed.column)).get(placed.letter)
    if letter.tone is not none { return none }
    letter.tone = try names.tones.get(placed.tone)
  }

  Word { language: try names.languages.get(stored.language), researchers, cells }
}
