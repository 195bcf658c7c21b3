import ./notation
import ./samples { DrawnSet }

const sample_text = """
  sounds: a b m mb ŋ
  set: x
    A [Ada]: - m[H]b a[L]
    B [Ada, Ben]: m b a
    columns: guessed
    undone: ba
  """

fn sample() -> Contents { Contents.of(notation.parse(sample_text)) }

test "words are stored as inventory numbers, with tones at their positions" {
  stored = pack(sample())
  expect stored.names.sounds == ["a", "b", "m", "mb", "ŋ"]
  expect stored.names.tones == ["H", "L"]
  expect stored.alignments[0].words[0] == StoredWord {
    language: 0,
    researchers: [0],
    sounds: [none, 3, 0],
    tones: [
      StoredTone { column: 1, letter: 0, tone: 0 },
      StoredTone { column: 2, letter: 0, tone: 1 },
    ],
  }

  expect decode(encode(sample())) == sample()
}

test "any list reads back, as bytes and as text" (sets: List<DrawnSet>) {
  list = samples.list_of(sets)
  expect decode(encode(Contents.of(list))) == Contents.of(list)
  expect notation.parse(notation.print(list)) == list
}

test "a file that's cut short or has a changed byte is refused" {
  file = encode(sample())
  for at in 0..file.size {
    expected: Unreadable = if at < signature.size { :foreign } else { :damaged }
    var changed = copy file
    changed[at] ^= 0x10
    expect refusal(changed) == expected
    expect refusal(file[..at]) == expected
  }
}

fn refusal(file: [u8]) -> Unreadable? {
  _ = decode(file) catch reason { return reason }
  none
}

type Forgery =
  | unknown_sound
  | unknown_language
  | unknown_researcher
  | unknown_tone
  | no_researcher
  | tone_on_gap
  | tone_past_the_end
  | two_tones_on_a_letter
  | short_row
  | only_gaps
  | no_words
  | repeated_set
  | empty_sound
  | escape_in_name
  | escape_in_conflict
  | unknown_sound_in_table
  | escape_in_set_name
  | escape_in_flag

test "a file with a correct checksum and impossible contents is refused" {
  var stored = pack(sample())
  edit words = stored.alignments[0].words
  match each(Forgery.all) {
    :unknown_sound => words[0].sounds[0] = 5
    :unknown_language => words[0].language = 2
    :unknown_researcher => words[0].researchers = [2]
    :unknown_tone => words[0].tones[0].tone = 2
    :no_researcher => words[0].researchers = []
    :tone_on_gap => words[0].tones[0].column = 0
    :tone_past_the_end => words[0].tones[0].column = 3
    :two_tones_on_a_letter => words[0].tones[1].column = 1
    :short_row => words[1].sounds.truncate(2)
    :only_gaps => words[1].sounds = [none, none, none]
    :no_words => words.clear()
    :repeated_set => stored.alignments.push(stored.alignments[0])
    :empty_sound => stored.names.sounds[4] = ""
    :escape_in_name => stored.names.languages[0] = "A\u{1b}"
    :unknown_sound_in_table => stored.correspondences.rows[0].reflexes[0].sound = 6
    :escape_in_conflict => stored.conflicts[0].detail = "A\u{1b}"
    :escape_in_set_name => stored.alignments[0].name = "x\u{1b}"
    :escape_in_flag => stored.alignments[0].undone_joins[0] = "b\u{1b}"
  }

  expect refusal(seal(stored)) == :malformed
}

test "a file with a correct checksum and a body that's cut short is refused" {
  var file = encode(sample())
  file.truncate(file.size - checksum_size - 1)
  file.put_be32(crc.crc32(0, file))
  expect refusal(file) == :malformed
}

test "a control character in a forged table is never printed" {
  var stored = pack(sample())
  stored.correspondences.languages[0] = "A\u{1b}"
  stored.correspondences.sounds[0] = "a\u{1b}"
  stored.correspondences.rows[0].sets[0] = "x\u{1b}"
  expect not decode(seal(stored)).correspondences.print().contains("\u{1b}")
}

test "whatever is accepted can be shown and built again" (position: u16, new_byte: u8) {
  var body = bytes.encode(pack(sample()))
  body[Int(position) % body.size] = new_byte
  stored = bytes.try_decode<Stored>(body) else return
  accepted = unpack(stored) else return
  expect notation.parse(notation.print(accepted.list)) == accepted.list
  expect accepted.correspondences.print().lines().size == accepted.correspondences.rows.size + 1
}
