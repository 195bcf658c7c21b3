import ./binary
import ./contents { Contents }
import ./lines { Mistake }
import ./notation
import ./samples
import ./word_list { WordList }

fn list_with(items: Str, row: Str) -> WordList {
  notation.parse("accents: {items}\nset: x\nA [Ada]: {row}")
}

// Returns the row with its tones in brackets.
fn read_row(items: Str, row: Str) -> Text {
  list = list_with(items, row) catch Mistake(_) { return "refused" }
  samples.rows_of(list.alignments[0])[0]
}

// The vowels in README.md, and some of their capitals.
const listed_vowels = "aeiouɑɐɒæɔəǝɘɚɛɜɝɞɤıɨɪᵻɩɯɵøœɶʉʊᵿɷʌʏAEIOUƆƐƏƎ"

test "a declared accent is the tone of a vowel, a nasal or a liquid" {
  letter = each("{listed_vowels}mnɲŋlrMNƝŊLR".char_list())
  typed = "{letter}\u{301}"
  expect read_row("á=H", each(typed, unicode.nfc(typed))) == "{letter}[H]"
}

test "the two schwas are different letters" {
  expect list_with("á=H", "ǝ\u{301} ə\u{301}").inventory == ["ǝ", "ə"]
}

test "on any other letter, the accent is part of the sound" {
  row = each("č c\u{30c} ć", "ý ẃ ǵ", "ł\u{301} ɱ\u{301} 1\u{301}")
  expect read_row("á=H ǎ=LH a=L", row) == row
}

test "each letter of a sound has its own tone" {
  expect read_row("á=H à=L", "ḿb - nč úù áː") == "m[H]b - nč u[H]u[L] a[H]ː"
}

test "a letter's other marks stay as typed, and the tone goes after them" {
  expect read_row("á=H", "\u{1e79} \u{169}\u{301}") == "\u{169}[H] \u{169}[H]"
  expect read_row("á=H", each("u\u{303}\u{301}", "u\u{301}\u{303}", "\u{fa}\u{303}"))
    == "u\u{303}[H]"
  expect read_row("â=HL", "\u{1ec7}") == "\u{1eb9}[HL]"
  expect read_row("ạ=X", "\u{1ec7}") == "\u{ea}[X]"
  expect read_row("á=H", "à ñ\u{301} \u{212b}\u{301}") == "à ñ[H] \u{212b}[H]"
}

test "a mark is the same in each of its Unicode forms" {
  items = each("\u{e1}=H", "a\u{301}=H", "a\u{341}=H")
  expect read_row(items, "ú u\u{301} u\u{341} u\u{344}") == "u[H] u[H] u[H] u\u{308}[H]"
}

test "a bare a gives its tone to each vowel that has none" {
  vowel = each(listed_vowels.char_list())
  expect read_row("á=H a=L", "b {vowel}\u{301} t {vowel}") == "b {vowel}[H] t {vowel}[L]"
  expect read_row("á=H a=L", "áa mb y wa a[HL] à") == "a[H]a[L] mb y wa[L] a[HL] à[L]"
  expect read_row("a=L", "u\u{303} u[H]\u{303}") == "u\u{303}[L] u[H]\u{303}"
}

test "two items may give the same tone, which is kept as typed" {
  expect read_row("à=L a=L á=é=1", "à a ǹ á") == "a[L] a[L] n[L] a[é=1]"
}

test "a letter can't have a declared accent and another tone" {
  row = each("ú[L]", "ú[H]", "u[L]\u{301}", "ú\u{303}[L]", "u[L]\u{303}\u{301}", "ấ", "ń\u{301}")
  expect read_row("á=H â=HL", row) == "refused"
}

test "a letter whose accent isn't a tone can have one in brackets" {
  expect read_row("á=H", "ć[L] à[L]") == "ć[L] à[L]"
}

fn problem_with(items: Str) -> Text {
  _ = parse(items) catch bad { return bad.message }
  "no problem"
}

test "an item is an a with at most one mark, then = and a tone" {
  item = each("á", "á=", "=H", "é=H", "Á=H", "ấ=H", "aa=H", "a´=H", "\u{301}=H", "á=[H]", "a=\u{7}")
  expect problem_with("à=L {item}")
    == "can't read \"{item}\": expected an a with one accent or none, then = and a tone"
}

test "there's at least one item, and none repeats another's mark" {
  expect problem_with(each("", " \t")) == `expected accents such as "á=H a=L"`
  (first, second) = each(("a=H", "a=L"), ("á=H", "á=H"), ("\u{e1}=H", "a\u{301}=L"))
  expect problem_with("{first} à=L {second}")
    == "\"{second}\" repeats an item that already gives the tone H"
}

// Letters as they're stored. Each is kept as it's typed here, in one character or in two.
table Base | stored: Str | is_vowel: Bool | is_sonorant: Bool {
  a        | "a"         | true           | false
  open_o   | "Ɔ"         | true           | false
  nasal_u  | "\u{169}"   | true           | false
  parted_u | "u\u{303}"  | true           | false
  dotted_e | "\u{1eb9}"  | true           | false
  m        | "m"         | false          | true
  eng      | "ŋ"         | false          | true
  b        | "b"         | false          | false
  caron_c  | "č"         | false          | false
}

table Tone | label: Str | mark: Str {
  high     | "H"        | "\u{301}"
  low      | "L"        | "\u{300}"
  rising   | "LH"       | "\u{30c}"
  falling  | "HL"       | "\u{302}"
}

type Style = brackets | apart | composed | bare
data DrawnLetter { base: Base, tone: Tone?, style: Style }
type DrawnSound = List<DrawnLetter> where 1 <= it.size <= 3
type DrawnRow = List<DrawnSound> where 1 <= it.size <= 4

// Where a bare a is low, every vowel has a tone.
fn DrawnLetter.meant_tone(self, has_bare: Bool) -> Tone? {
  if @tone is none and has_bare and @base.is_vowel { :low } else { @tone }
}

fn DrawnLetter.in_brackets(self, has_bare: Bool) -> Text {
  tone = @meant_tone(has_bare) else return @base.stored
  "{@base.stored}[{tone.label}]"
}

fn DrawnLetter.in_its_style(self, has_bare: Bool) -> Text {
  tone = @meant_tone(has_bare) else return @base.stored
  if @style is :brackets or not (@base.is_vowel or @base.is_sonorant) {
    return @in_brackets(has_bare)
  }

  if @style is :bare and has_bare and tone is :low and @base.is_vowel { return @base.stored }

  typed = "{@base.stored}{tone.mark}"
  if @style is :composed and @base is not :parted_u { unicode.nfc(typed) } else { typed }
}

fn typed_list(rows: [DrawnRow], typed: fn(DrawnLetter) -> Text) -> Text {
  var text = "researcher: Ada\n"
  for at, row in rows {
    text.add("set: {at}\nZulu: - {row.map(sound => sound.map(typed).join("")).join(" ")}\n")
  }

  text
}

fn file_of(text: Str) -> List<u8> { binary.encode(Contents.of(notation.parse(text))) }

test "accents and brackets build the same file" (rows: List<DrawnRow>, has_bare: Bool) {
  items = "á=H à=L ǎ=LH â=HL{if has_bare { " a=L" } else { "" }}"
  expect file_of("accents: {items}\n" + typed_list(rows, letter => letter.in_its_style(has_bare)))
    == file_of(typed_list(rows, letter => letter.in_brackets(has_bare)))
}

// Takes a row with its tones in brackets.
fn written_row(items: Str, row: Str) -> Text {
  declared = parse(items)
  cells = samples.set_of([row]).words[0].cells
  cells.map(cell => word.written(declared.write(cell))).join(" ")
}

test "a tone is written by the first item that reads back as it" {
  expect written_row("a=L à=L", "a[L] m[L]") == "a m\u{300}"
  expect written_row("à=L a=L ā=L", "a[L] m[L]") == "à m\u{300}"
  expect written_row("á=H a=L", "m[H]b - u[H]u[L]") == "ḿb - úu"
}

test "a tone that no item can write stays in brackets" {
  row = each("a[HL] a[h]", "n[L]", "b[H] y[H] č[H]", "u[H]\u{303}", "u[L]\u{303}[H]", "\u{212b}[H]")
  expect written_row("á=H a=L", row) == row
}

test "an accent and the character before it become one, if Unicode has one" {
  expect written_row("á=H", "u[H] \u{169}[H] Ɔ[H]") == "\u{fa} \u{1e79} Ɔ\u{301}"
  expect written_row("á=H", "u\u{303}[H] u\u{308}[H]") == "u\u{303}\u{301} u\u{308}\u{301}"
  expect written_row("ạ=X", "\u{ea}[X] \u{f3}[X]") == "\u{1ec7} \u{f3}\u{323}"
}

// Any characters, among them marks that are out of order or that Unicode would rewrite.
const odd_bases = "aɔmbúṹệč\u{212b}".char_list()
const odd_marks = "\u{301}\u{300}\u{303}\u{323}\u{341}\u{344}".char_list()
const odd_items = ["á=H", "à=L", "a=L", "ã=H", "ạ=LH", "â=HL"]

type BaseNumber = Int where 0 <= it < 9
type MarkNumber = Int where 0 <= it < 6
type ItemNumber = Int where 0 <= it < 6
data OddLetter { base: BaseNumber, tone: Tone?, marks: [(MarkNumber, Tone?)?; 2] }

fn OddLetter.parts(self) -> List<(Char, Tone?)> {
  marks = @marks.filter_map(mark => mark).map(((at, tone)) => (odd_marks[at], tone))
  [(odd_bases[@base], @tone)] + marks
}

fn OddLetter.in_brackets(self) -> Text {
  word.written(@parts().map(((char, tone)) => Letter { char, tone: tone.map(it => "{it.label}") }))
}

// Whether it has a declared accent as one of its own marks, or is a vowel with no tone under a=L.
fn OddLetter.is_unprintable(self, items: [Text]) -> Bool {
  if odd_bases[@base] is 'b' | 'č' { return false }

  chars = unicode.nfd(@parts().map(((char, _)) => "{char}").join("")).char_list()
  marks = items.flat_map(item => unicode.nfd(item.cut('=').0).char_list()[1..])
  has_no_tone = @parts().all(((_, tone)) => tone is none)
  marks.any(mark => chars.has(mark)) or (items.has("a=L") and has_no_tone and chars[0] != 'm')
}

test "a list is printed so that it builds the same file, or else refused for a reason" (
  first: OddLetter,
  second: OddLetter?,
  numbers: [ItemNumber; 3],
) {
  letters = [first] + [second].filter_map(letter => letter)
  items = Set.of(numbers.map(at => "{odd_items[at]}")).keys()
  text = "set: x\nA [Ada]: {letters.map(letter => letter.in_brackets()).join("")}"
  list = notation.parse(text)
  declared = parse(items.join(" "))
  if letters.any(letter => letter.is_unprintable(items)) {
    expect notation.print_with_accents(list, declared) fails notation.Unprintable { .. }
  } else {
    expect file_of(notation.print_with_accents(list, declared)) == file_of(text)
  }
}
