// What the text files have in common: numbered lines, comments, and mistakes to report.
import unicode
import ./word

pub data Line { number: Int, text: Str }
pub data Mistake { line_number: Int, message: Text }

// Returns the lines that aren't blank or comments, trimmed.
pub fn meaningful(text: Str) -> List<Line> {
  var found = List<Line>()
  for index, line in text.lines() {
    trimmed = unicode.trim(line)
    if trimmed.is_empty() or trimmed.starts_with("#") { continue }
    found.push(Line { number: index + 1, text: trimmed })
  }

  found
}

pub fn Line.mistake(self, message: Str) -> Mistake { Mistake { line_number: @number, message } }

pub fn Line.sound(self, text: Str) -> Text {
  if not word.is_sound(text) { fail @mistake("\"{text}\" can't be a sound") }
  text
}
