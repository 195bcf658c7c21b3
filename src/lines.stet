// What the text files have in common: numbered lines, comments, and mistakes to report.
import unicode
import ./word

pub data Line { number: Int, text: Str }
pub data Mistake { line_number: Int, message: Text }

// Returns the lines that aren't blank or comments, trimmed.
pub fn meaningful(text: Str) -> List<Line> {
  var found = List<Line>()
  for index, line in text.lines() {
    trimmed = Line { number: index + 1, text: unicode.trim(line) }

    // An editor shows several lines here, and a comment would hide them all.
    if trimmed.text.chars.any(char => is_line_break(char)) {
      fail trimmed.mistake(
        "a line must end with LF or CR LF, and not with another kind of line break"
      )
    }

    if not trimmed.text.is_empty() and not trimmed.text.starts_with("#") { found.push(trimmed) }
  }

  found
}

fn is_line_break(char: Char) -> Bool {
  char is '\u{b}' | '\u{c}' | '\r' | '\u{85}' | '\u{2028}' | '\u{2029}'
}

pub fn Line.mistake(self, message: Str) -> Mistake { Mistake { line_number: @number, message } }

pub fn Line.sound(self, text: Str) -> Text {
  if not word.is_sound(text) { fail @mistake("\"{text}\" can't be a sound") }
  text
}

pub fn Line.set_name(self, text: Str) -> Text {
  if not word.is_label(text) { fail @mistake("\"{text}\" can't be the name of a set") }
  text
}
