// A word list as text, which is what a researcher writes and reads. README.md describes it.
import unicode
import ./accents { Accents }
import ./alignment { Alignment }
import ./lines { Line, Mistake }
import ./word { Cell, Letter, Word }
import ./word_list { WordList }

// What would be read as something else, if a list were printed with some accents.
pub data Unprintable { subject: Text }

// A set whose words are still being read.
data Draft {
  line_number: Int,
  name: Text,
  words: List<Word> = [],
  undone_joins: Set<Text> = Set(),
  is_guessed: Bool = false,
}

type Reader {
  researcher: Text? = none,
  accents: Accents? = none,
  inventory: Set<Text> = Set(),
  drafts: List<Draft> = [],
  line_of_set: Map<Text, Int> = Map(),
}

pub fn parse(text: Str) -> WordList {
  var reader = Reader {}
  for line in lines.meaningful(text) { reader.read(line) }
  WordList.new(reader.inventory.keys(), reader.drafts.map(draft => draft.finish()))
}

fn Reader.read(edit self, line: Line) {
  (head, some(rest)) = line.text.cut(':')
    else fail line.mistake("expected a colon, as in \"set: rain\" or \"Swahili: m v u a\"")

  value = unicode.trim(rest)
  match unicode.trim(head) {
    "researcher" => @researcher = parse_name(line, value)
    "accents" => @declare_accents(line, value)
    "sounds" => @declare_sounds(line, value)
    "set" => @start_set(line, value)
    "undone" => @current_draft(line).undone_joins.extend(@sounds(line, value))
    "columns" => @flag_guess(line, value)
    else => @add_word(line, head, value)
  }
}

fn Reader.declare_accents(edit self, line: Line, items: Str) {
  if not @drafts.is_empty() {
    fail line.mistake("the accents must come before the first set")
  }

  if @accents is not none {
    fail line.mistake("a list may have only one \"accents:\" line")
  }

  declared = accents.parse(items) catch bad { fail line.mistake(bad.message) }

  // The sounds may have come first.
  @inventory = Set.of(@inventory.map(sound => declared.drop_from(sound)))
  @accents = declared
}

fn Reader.declare_sounds(edit self, line: Line, sounds: Str) {
  if not @drafts.is_empty() {
    fail line.mistake("the sounds must come before the first set")
  }

  @inventory.extend(@sounds(line, sounds))
}

fn Reader.start_set(edit self, line: Line, text: Str) {
  name = line.set_name(text)
  if @line_of_set.get(name) is some(earlier) {
    fail line.mistake("the set \"{name}\" is already on line {earlier}")
  }

  @line_of_set[name] = line.number
  @drafts.push(Draft { line_number: line.number, name })
}

fn Reader.flag_guess(edit self, line: Line, value: Str) {
  if value != "guessed" { fail line.mistake("expected \"columns: guessed\"") }
  @current_draft(line).is_guessed = true
}

fn Reader.current_draft(self, line: Line) -> edit Draft fails Mistake {
  if @drafts.is_empty() { fail line.mistake("a \"set:\" line must come first") }
  @drafts[@drafts.size - 1]
}

fn Reader.add_word(edit self, line: Line, head: Str, sounds: Str) {
  (language, credits) = head.cut('[')
  row = Word {
    language: parse_name(line, language),
    researchers: @researchers(line, credits),
    cells: unicode.words(sounds).map(token => @cell(line, token)),
  }

  if row.cells.all(cell => cell.is_empty()) { fail line.mistake("the word has no sounds") }

  edit draft = @current_draft(line)
  if draft.words.first() is some(first) and first.cells.size != row.cells.size {
    columns = row.cells.size.with_noun("column", "columns")
    fail line.mistake("{row.language} has {columns}, but {first.language} has {first.cells.size}")
  }

  draft.words.push(row)
}

// `credits` is what follows the opening bracket in "Zulu [Ada, Ben]", if there is one.
fn Reader.researchers(self, line: Line, credits: Str?) -> List<Text> {
  listed = credits
    else return [@researcher else fail line.mistake("a \"researcher:\" line must come first")]

  names = unicode.trim(listed).strip_suffix("]")
    else fail line.mistake("expected ] after the researchers' names")

  Set.of(names.split(',').map(name => parse_name(line, name))).keys()
}

fn Reader.cell(self, line: Line, token: Str) -> Cell {
  if token == word.gap_mark { return [] }

  var letters = parse_letters(token) else fail line.mistake(
    "can't read \"{token}\": a letter may have one tone after it, as in a[H]"
  )

  if @accents is some(declared) {
    letters = declared.read(letters) else fail line.mistake(
      "can't read \"{token}\": a letter has a declared accent and another tone too"
    )
  }

  sound = line.sound(word.spelling(letters))
  if not @inventory.is_empty() and not @inventory.has(sound) {
    fail line.mistake("\"{sound}\" isn't among the declared sounds")
  }

  letters
}

fn parse_letters(token: Str) -> Cell? {
  var letters = Cell(), rest = token
  while not rest.is_empty() {
    (plain, bracketed) = rest.cut('[')
    if plain.is_empty() { return none }
    for char in plain.chars { letters.push(Letter { char }) }

    (tone, after) = (bracketed else break).cut(']')
    if not word.is_tone(tone) { return none }
    letters[letters.size - 1].tone = tone
    rest = try after
  }

  letters
}

fn Reader.sounds(self, line: Line, text: Str) -> List<Text> {
  typed = unicode.words(text).map(sound => line.sound(sound))
  if @accents is some(declared) { typed.map(sound => declared.drop_from(sound)) } else { typed }
}

fn parse_name(line: Line, text: Str) -> Text {
  name = unicode.trim(text)
  if not word.is_name(name) { fail line.mistake("\"{name}\" can't be a name") }
  name
}

// Each word's width was checked on its own line.
fn Draft.finish(self) -> Alignment {
  if @words.is_empty() {
    fail Mistake { line_number: @line_number, message: "the set \"{@name}\" has no words" }
  }

  var aligned = Alignment.of(@name, @words) else panic("the words of a draft are equally wide")
  aligned.undone_joins = @undone_joins.keys()
  aligned.is_guessed = @is_guessed
  aligned.drop_repeats()
  aligned
}

// Returns text that `parse` reads as the same list.
pub fn print(list: WordList) -> Text { print_with(list, cell => word.written(cell)) }

// Reads the text back before returning it, so that a bug here can't spoil a researcher's data.
pub fn print_with_accents(list: WordList, declared: Accents) -> Text {
  claim if succeeds { parse(result) == list }

  check_printable(list, declared)
  text =
    "accents: {declared.items}\n" + print_with(list, cell => word.written(declared.write(cell)))
  read_back = parse(text) catch mistake { panic("a printed list can't be read: {mistake.message}") }
  if read_back != list { panic("a printed list reads back differently") }
  text
}

// Fails at the first word that would read back differently, or else at the first such sound.
fn check_printable(list: WordList, declared: Accents) {
  for aligned in list.alignments {
    for row in aligned.words {
      for cell in row.cells {
        if declared.read(declared.write(cell)) != cell {
          place = "the {row.language} word of the set \"{aligned.name}\""
          fail Unprintable { subject: "\"{word.written(cell)}\" in {place}" }
        }
      }
    }
  }

  for sound in list.inventory + list.alignments.flat_map(aligned => aligned.undone_joins) {
    if declared.drop_from(sound) != sound { fail Unprintable { subject: "the sound \"{sound}\"" } }
  }
}

fn print_with(list: WordList, written: fn(Cell) -> Text) -> Text {
  var text = ""
  if not list.inventory.is_empty() { text.add("sounds: {list.inventory.join(" ")}\n") }
  for aligned in list.alignments {
    text.add("\nset: {aligned.name}\n")
    text.add(unicode.format_table(aligned.words.map(row => printed_row(row, written)), []))
    if aligned.is_guessed { text.add("  columns: guessed\n") }
    if not aligned.undone_joins.is_empty() {
      text.add("  undone: {aligned.undone_joins.join(" ")}\n")
    }
  }

  text
}

fn printed_row(row: Word, written: fn(Cell) -> Text) -> List<Text> {
  label = "  {row.language} [{row.researchers.join(", ")}]:"
  [label] + row.cells.map(written)
}
