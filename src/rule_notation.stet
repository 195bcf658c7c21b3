// Reads a rules file, which has a rename, a split or a join on each line. README.md describes it.
import unicode
import ./lines { Line }
import ./rename { Rename }
import ./rules { Rules }
import ./split { Split }

pub fn parse(text: Str) -> Rules {
  var declared = Rules {}, line_of_sound = Map<Text, Int>()
  for line in lines.meaningful(text) {
    if unicode.words(line.text) is ["rename", ..] {
      add_rename(edit declared, line)
      continue
    }

    sound = add_split_or_join(edit declared, line)
    if line_of_sound.get(sound) is some(earlier) {
      fail line.mistake("line {earlier} already has a rule for \"{sound}\"")
    }

    line_of_sound[sound] = line.number
  }

  declared
}

fn add_rename(edit declared: Rules, line: Line) {
  [left, right] = line.text.trim_prefix("rename").split('=').list()
    else fail line.mistake("a rename needs exactly one \"=\", as in \"rename Goat = goat\"")

  old_name = line.set_name(unicode.trim(left))
  new_name = line.set_name(unicode.trim(right))
  if declared.renames.get(old_name) is some(earlier) {
    fail line.mistake("line {earlier.line_number} already renames \"{old_name}\"")
  }

  declared.renames[old_name] = Rename { new_name, line_number: line.number }
}

// Returns the sound that the rule is about.
fn add_split_or_join(edit declared: Rules, line: Line) -> Text {
  tokens = unicode.words(line.text)
  match tokens {
    ["split", sound, "=", _, _, ..] => {
      declared.splits[sound] = parse_split(line, sound, tokens[3..])
      sound
    }
    ["join", _, _, .., "=", sound] => {
      check_spelling(line, sound, tokens[1..tokens.size - 2].map(token => line.sound(token)))
      declared.joins.push(sound)
      sound
    }
    else => fail line.mistake("expected a rule such as \"split mb = m b\" or \"join m b = mb\"")
  }
}

fn parse_split(line: Line, sound: Str, tokens: [Str]) -> Split {
  if tokens.count(token => in_brackets(token) is not none) > 1 {
    fail line.mistake("only one part may be in brackets")
  }

  parts = tokens.map(token => line.sound(in_brackets(token) else token))
  check_spelling(line, sound, parts)
  head = tokens.find_where(token => in_brackets(token) is not none)
  Split { parts, head: head else 0, has_brackets: head is not none }
}

fn in_brackets(token: Str) -> Str? { (try token.strip_prefix("[")).strip_suffix("]") }

fn check_spelling(line: Line, sound: Str, parts: [Text]) {
  if parts.join("") != sound {
    fail line.mistake(
      "\"{parts.join(" ")}\" doesn't spell \"{sound}\", and a rule can't change a transcription"
    )
  }
}
