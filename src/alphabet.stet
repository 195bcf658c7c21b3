// What's known about letters: which are vowels, which can carry an accent as a tone, and which only
// mark another letter.
import unicode

// README.md lists these. Bantu spellings use y for a consonant.
const vowels = "aeiouɑɐɒæɔəǝɘɚɛɜɝɞɤıɨɪᵻɩɯɵøœɶʉʊᵿɷʌʏ".char_list()

// The consonants that can carry a tone as an accent.
const sonorants = "mnɲŋlr".char_list()

pub fn is_vowel(char: Char) -> Bool { vowels.has(base_letter(char)) }

// A sound is a vowel if its first letter is.
pub fn is_vowel_sound(sound: Str) -> Bool { sound.chars.first() is some(first) and is_vowel(first) }

pub fn takes_accents(char: Char) -> Bool {
  base = base_letter(char)
  vowels.has(base) or sonorants.has(base)
}

// Returns the letter in lower case, without its accents.
fn base_letter(char: Char) -> Char {
  unicode.nfd(unicode.lower("{char}")).chars.first() else panic("no character comes to nothing")
}

pub fn is_combining(char: Char) -> Bool {
  unicode.category(char) is :nonspacing_mark | :spacing_mark | :enclosing_mark
}

// Leaves out combining marks and modifier letters, and takes a doubled letter as one.
pub fn bare_letters(sound: Str) -> Text {
  var bare = "", previous: Char? = none
  for char in unicode.nfd(sound).chars {
    if is_combining(char) or unicode.category(char) is :modifier_letter { continue }
    if previous != char { bare.push_char(char) }
    previous = char
  }

  bare
}
