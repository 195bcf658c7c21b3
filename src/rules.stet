// A file of declared renames, splits and joins, and what it does to a word list.
import unicode
import ./alignment { Alignment, has_word, Wanted }
import ./join
import ./lines { Line }
import ./lineup
import ./rename { Rename, Renames }
import ./runs { Finder }
import ./split { Split, Splits }
import ./word_list { WordList, holds_lineup, is_flagged, same_words }

pub type Rules {
  pub readonly renames: Renames = Map(),
  pub readonly splits: Splits = Map(),
  pub readonly joins: List<Text> = [],
}

pub fn Rules.empty() -> Rules { Rules {} }

pub fn parse(text: Str) -> Rules {
  var rules = Rules {}, line_of_sound = Map<Text, Int>()
  for line in lines.meaningful(text) {
    if unicode.words(line.text) is ["rename", ..] {
      rules.add_rename(line)
      continue
    }

    sound = rules.add(line)
    if line_of_sound.get(sound) is some(earlier) {
      fail line.mistake("line {earlier} already has a rule for \"{sound}\"")
    }

    line_of_sound[sound] = line.number
  }

  rules
}

fn Rules.add_rename(edit self, line: Line) {
  [left, right] = line.text.trim_prefix("rename").split('=').list()
    else fail line.mistake("a rename needs exactly one \"=\", as in \"rename Goat = goat\"")

  old_name = line.set_name(unicode.trim(left))
  new_name = line.set_name(unicode.trim(right))
  if @renames.get(old_name) is some(earlier) {
    fail line.mistake("line {earlier.line_number} already renames \"{old_name}\"")
  }

  @renames[old_name] = Rename { new_name, line_number: line.number }
}

// Returns the sound that the split or join is about.
fn Rules.add(edit self, line: Line) -> Text {
  tokens = unicode.words(line.text)
  match tokens {
    ["split", sound, "=", _, _, ..] => {
      @splits[sound] = parse_split(line, sound, tokens[3..])
      sound
    }
    ["join", _, _, .., "=", sound] => {
      check_spelling(line, sound, tokens[1..tokens.size - 2].map(token => line.sound(token)))
      @joins.push(sound)
      sound
    }
    else => fail line.mistake("expected a rule such as \"split mb = m b\" or \"join m b = mb\"")
  }
}

fn parse_split(line: Line, sound: Str, tokens: [Str]) -> Split {
  if tokens.count(token => in_brackets(token) is not none) > 1 {
    fail line.mistake("only one part may be in brackets")
  }

  parts = tokens.map(token => line.sound(in_brackets(token) else token))
  check_spelling(line, sound, parts)
  head = tokens.find_where(token => in_brackets(token) is not none)
  Split { parts, head: head else 0, has_brackets: head is not none }
}

fn in_brackets(token: Str) -> Str? { (try token.strip_prefix("[")).strip_suffix("]") }

fn check_spelling(line: Line, sound: Str, parts: [Text]) {
  if parts.join("") != sound {
    fail line.mistake(
      "\"{parts.join(" ")}\" doesn't spell \"{sound}\", and a rule can't change a transcription"
    )
  }
}

// Whether each declared join is either made, or else would swallow a correspondence and is flagged.
pub spec fn Rules.are_joins_made_or_flagged(self, sets: [Alignment]) -> Bool {
  every aligned in sets { is_made_or_flagged(aligned, @joins) }
}

spec fn is_made_or_flagged(aligned: Alignment, joins: [Text]) -> Bool {
  join.are_made(aligned.words, joins) and every sound in joins {
    aligned.undone_joins.has(sound) == join.is_divided(aligned.words, sound)
  }
}

// A flag stays until no word has its sound in parts, or until the sound is declared split.
pub spec fn Rules.needs_flag(self, aligned: Alignment, sound: Text, was_flagged: Bool) -> Bool {
  join.is_divided(aligned.words, sound)
    and (@joins.has(sound) or (was_flagged and not @splits.has(sound)))
}

// Makes the splits and joins, in a list whose sets have been renamed already.
pub fn Rules.apply(self, list: WordList) -> WordList {
  claim same_words(list.alignments, result.alignments)
  claim @are_joins_made_or_flagged(result.alignments)
  claim result.alignments.map(aligned => aligned.name)
    == list.alignments.map(aligned => aligned.name)

  claim every at, aligned in result.alignments {
    every sound: Text {
      aligned.undone_joins.has(sound)
        == @needs_flag(aligned, sound, list.alignments[at].undone_joins.has(sound))
    }
  }

  // Apart from what its splits move, each set is lined up as it was.
  claim every aligned in list.alignments {
    if @divided(aligned) returns parts { holds_lineup(result.alignments, parts, @joins) }
  }

  claim every aligned in list.alignments {
    if not split.has_split(aligned, @splits) { holds_lineup(result.alignments, aligned, @joins) }
  }

  divided = @split_sounds(list)
  prove every aligned in divided.alignments {
    holds_lineup(divided.alignments, aligned, @joins)
  } by {
    lineup.no_change_keeps_it(aligned.words, @joins)
  }

  @join_sounds(divided)
}

pub fn Rules.join_sounds(self, list: WordList) -> WordList {
  claim same_words(list.alignments, result.alignments)
  claim @are_joins_made_or_flagged(result.alignments)
  claim result.alignments.map(aligned => aligned.name)
    == list.alignments.map(aligned => aligned.name)
  claim every at, aligned in result.alignments {
    has_right_flags(aligned, @joins + list.alignments[at].undone_joins)
  }

  claim every earlier: Alignment {
    if holds_lineup(list.alignments, earlier, @joins) {
      holds_lineup(result.alignments, earlier, @joins)
    }
  }

  finder = Finder.new(@joins)
  WordList.new(list.inventory, list.alignments.map(aligned => joined(aligned, finder)))
}

spec fn has_right_flags(aligned: Alignment, to_join: [Text]) -> Bool {
  every sound: Text {
    aligned.undone_joins.has(sound)
      == (to_join.has(sound) and join.is_divided(aligned.words, sound))
  }
}

fn joined(take aligned: Alignment, joins: Finder) -> Alignment {
  claim result.name == aligned.name
  claim every wanted: Wanted {
    has_word(result.words, wanted) == has_word(aligned.words, wanted)
  }

  claim is_made_or_flagged(result, joins.sounds)
  claim has_right_flags(result, joins.sounds + aligned.undone_joins)
  claim lineup.is_kept(aligned.words, result.words, joins.sounds)

  join.apply(edit aligned, joins)
  spec repeated = aligned.words
  aligned.drop_repeats()
  proof join.repeats_make_no_difference(repeated, aligned.words, joins.sounds)
  proof lineup.same_cells_keep_it(repeated, aligned.words, joins.sounds)
  aligned
}

pub fn Rules.split_sounds(self, list: WordList) -> WordList {
  claim same_words(list.alignments, result.alignments)
  claim every name: Text, sound: Text {
    is_flagged(result.alignments, name, sound)
      == (is_flagged(list.alignments, name, sound) and not @splits.has(sound))
  }

  claim result.alignments == list.alignments.map(aligned => @divided(aligned))

  WordList.new(@split_inventory(list.inventory), list.alignments.map(aligned => @divided(aligned)))
}

// Returns the set with its splits made.
pub fn Rules.divided(self, take aligned: Alignment) -> Alignment {
  claim result.name == aligned.name
  claim every wanted: Wanted {
    has_word(result.words, wanted) == has_word(aligned.words, wanted)
  }

  claim every sound: Text {
    result.undone_joins.has(sound) == (aligned.undone_joins.has(sound) and not @splits.has(sound))
  }

  claim not split.has_split(result, @splits) and result.width >= aligned.width
  claim if not split.has_split(aligned, @splits) {
    lineup.is_kept(aligned.words, result.words, @joins)
  }

  split.apply(edit aligned, @splits)
  aligned.drop_repeats()
  aligned
}

fn Rules.split_inventory(self, inventory: [Text]) -> List<Text> {
  var pending = copy inventory, sounds = List<Text>()
  while pending.pop() is some(sound) {
    if @splits.get(sound) is some(declared) {
      pending.extend(declared.parts)
    } else {
      sounds.push(sound)
    }
  }

  sounds
}
