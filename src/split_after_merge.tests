// Splits that are applied to a merged set, in which researchers have divided a sound differently.
import ./merge_samples { applied_later, lists_of, rows_after, rows_after_later }
import ./rule_notation
import ./samples

test "a split after the merge puts a sound under the part in brackets" {
  texts: List<Text> = ["S [Ada]: mb u, Sotho [Ada]: p u", "S [Ben]: m b u"]
  expect rows_after("split mb = m [b]", texts) == ["m b u", "- p u"]
  expect rows_after_later("split mb = m [b]", texts) == ["m b u", "- p u"]
}

test "a split after the merge doesn't move what a researcher has put under one part" {
  texts: List<Text> = ["S [Ada]: mb a", "S [Ben]: m b a, K [Ben]: - m a, L [Ben]: - v a"]
  expect rows_after("split mb = m b", texts) == ["m b a", "- m a", "- v a"]
  expect rows_after_later("split mb = m b", texts) == ["m b a", "- m a", "- v a"]
}

test "a split after the merge keeps a researcher's sounds with one that a shared word holds" {
  ada = "S [Ada]: mb a, Z [Ada]: p a, T [Ada]: f a"
  ben = "S [Ben]: m b a, Z [Ben]: - p a"
  expect rows_after_later("split mb = m b", [ada, ben]) == ["m b a", "- p a", "- f a"]

  texts: List<Text> = [
    "S [Ada]: mb a",
    "S [Ben]: m b a, K [Ben]: m - a",
    "K [Cy]: m a, T [Cy]: n a",
  ]
  expect rows_after_later("split mb = m [b]", texts) == ["m b a", "m - a", "n - a"]
}

test "a shared word follows the splits of both researchers' sounds" {
  splits = "split mbw = m [b] w\nsplit mb = m [b]\nsplit bw = b w\nsplit pw = p w"
  ada = "S [Ada]: mbw a, K [Ada]: p a, Z [Ada]: m a"
  expect rows_after_later(splits, [ada, "S [Ben]: mb w a, K [Ben]: p - a, Z [Ben]: m - a"])
    == ["m b w a", "- p - a", "m - - a"]
  expect rows_after_later(splits, [
    "S [Ada]: mbw a, K [Ada]: pw a",
    "S [Ben]: m bw a, K [Ben]: - pw a",
  ]) == ["m b w a", "- p w a"]
}

test "the columns that one split makes aren't taken for a researcher's own by the next" {
  splits = "split mbw = m [b] w\nsplit mb = m [b]\nsplit bw = b w"
  texts: List<Text> = [
    "S [Ada]: m bw a, K [Ada]: - b a",
    "S [Ben]: mb w a",
    "S [Cy]: mbw a, K [Cy]: b a",
  ]
  expect rows_after_later(splits, texts) == ["m b w a", "- b - a"]
}

test "a sound doesn't follow a split that's left for a later step" {
  splits = "split mb = m [b]\nsplit bw = b w\nsplit pw = p w"
  list =
    lists_of(["S [Ada]: m bw -, Z [Ada]: - pw -, S [Ben]: m b w, S [Cy]: - mb w, Z [Cy]: - p w"])[0]
  expect samples.rows_of(rule_notation.parse(splits).apply(list).alignments[0])
    == ["m b w", "- p w"]
}

// Everyone has Swahili's mb, whole or divided. Each other language has one sound there, which those
// who divide mb put under one of its parts.
type Lone = m | b | p
data LoneWord { sound: Lone, is_second: Bool }
data LoneFile { has_word: [Bool; 4], is_whole: Bool }

fn under_part(sound: Lone, is_second: Bool) -> Text {
  if is_second { "- {sound.name} a" } else { "{sound.name} - a" }
}

fn LoneFile.rows(self, researcher: Int, words: [LoneWord]) -> Text {
  var text = "S [R{researcher}]: {if @is_whole { "mb" } else { "m b" }} a"
  for at, lone in words {
    cells = if @is_whole { "{lone.sound.name} a" } else { under_part(lone.sound, lone.is_second) }
    if @has_word[at] { text.add(", {at} [R{researcher}]: {cells}") }
  }

  text
}

test "after a merge, a split only places the sounds that no researcher has placed" (
  words: [LoneWord; 4],
  files: [LoneFile; 3],
) {
  parts = each("m b", "[m] b", "m [b]")
  texts = List.filled_by(files.size, at => files[at].rows(at, words))
  aligned = applied_later("split mb = {parts}", texts)
  rows = samples.rows_of(aligned)
  expect rows[0] == "m b a"

  // A p looks like neither part, so one that's shared with a divided file may hold the others.
  var has_shared_p = false
  for at, lone in words {
    kinds = Set.of(files.filter(file => file.has_word[at]).map(file => file.is_whole))
    if lone.sound is :p and kinds.size == 2 { has_shared_p = true }
  }

  for researcher, file in files {
    var own_ps = Set<Text>()
    for at, row in aligned.words {
      if at == 0 or not row.researchers.has("R{researcher}") { continue }

      language = row.language.to_int() else panic("the other languages are numbers")
      lone = words[language]
      is_shared = files.any(other => other.has_word[language] and not other.is_whole)
      if not file.is_whole {
        expect rows[at] == under_part(lone.sound, lone.is_second)
      } else if lone.sound is :p {
        own_ps.add(rows[at])
        if not has_shared_p { expect rows[at] == under_part(:p, parts == "m [b]") }
      } else if not is_shared {
        expect rows[at] == under_part(lone.sound, lone.sound is :b)
      }
    }

    expect own_ps.size <= 1
  }
}

// Returns the letters, with a space wherever there's a cut.
fn divided(letters: Str, cuts: [Bool]) -> Text {
  var text = ""
  for at, letter in letters.char_list() {
    if at > 0 and cuts[at - 1] { text.add(" ") }
    text.push_char(letter)
  }

  text
}

test "however two researchers divide a word, splitting it into letters makes them agree" {
  rules_text = ["nd", "dz", "zw", "ndz", "dzw", "ndzw"]
    .map(sound => "split {sound} = {divided(sound, [true; 3])}")
    .join("\n")
  texts = ["Ada", "Ben"].map(name => {
    cuts = List.filled_by(3, _ => each(false, true))
    "S [{name}]: i {divided("ndzw", cuts)} a"
  })

  expect rows_after(rules_text, texts) == ["i n d z w a"]
  expect rows_after_later(rules_text, texts) == ["i n d z w a"]
}
