// Where a merge puts the column of a sound that one file has whole and another divides.
import ./merge { merge_lists }
import ./merge_samples { applied_later, lists_of, merged, orders_of, rows_after }
import ./rule_notation
import ./rules { Rules }
import ./samples

test "a merge doesn't put a sound in the way of a join" {
  texts: List<Text> = ["S [Ada]: mb a, Z [Ada]: p a", "S [Ben]: m b a, K [Ben]: - v a"]
  expect rows_after("join m b = mb", texts) == ["mb a", "p a", "v a"]
}

test "a merged file keeps its line-up, so merging in steps without the rule may flag a join" {
  texts: List<Text> = ["S [Ada]: mb a", "S [Ben]: m b a", "S [Cy]: m b a, K [Cy]: - v a"]
  expect rows_after("join m b = mb", texts) == ["mb a", "v a"]

  lists = lists_of(texts)
  join = rule_notation.parse("join m b = mb")
  list = merge_lists([merge_lists(lists[..2], Rules.empty()), lists[2]], join)
  expect samples.rows_of(list.alignments[0]) == ["mb - a", "m b a", "- v a"]
  expect list.alignments[0].undone_joins == ["mb"]

  settled = join.apply(rule_notation.parse("split mb = m b").apply(list)).alignments[0]
  expect samples.rows_of(settled) == ["mb a", "v a"]
  expect settled.undone_joins.is_empty()
}

// A survey is one true line-up, which researchers record in part, each in their own division. Its
// words have two syllables, which begin with some form of these clusters.
const clusters: List<(Text, Text)> = [("m", "b"), ("n", "d")]

type Onset = second | first | both | other_second | other_first

fn Onset.parts(self, syllable: Int) -> (Text, Text) {
  (nasal, stop) = clusters[syllable]
  match self {
    :both => (nasal, stop)
    :first => (nasal, "-")
    :second => ("-", stop)
    :other_first => ("f", "-")
    :other_second => ("-", "p")
  }
}

// Each researcher has at least one of the languages 0 and 1, whose words have both clusters.
type FullWords = zero | one | both
data Fieldwork { full_words: FullWords, other_words: [Bool; 4], is_whole: [Bool; 2] }
data Survey { other_words: [[Onset; 2]; 4], files: [Fieldwork; 3], fourth: Fieldwork? }

fn Survey.onset(self, language: Int, syllable: Int) -> Onset {
  if language < 2 { :both } else { @other_words[language - 2][syllable] }
}

fn Fieldwork.languages(self) -> List<Int> {
  has = [@full_words is not :one, @full_words is not :zero] + @other_words[..]
  List.filled_by(has.size, language => language).filter(language => has[language])
}

fn Survey.row(self, language: Int, is_whole: [Bool]) -> Text {
  syllables = List.filled_by(clusters.size, syllable => {
    (first, second) = @onset(language, syllable).parts(syllable)
    if is_whole[syllable] { "{(first + second).replace("-", "")} a" } else { "{first} {second} a" }
  })

  syllables.join(" ")
}

// Whether, in the files that divide the cluster, one word has only its first part's column, and
// another only its second's.
fn Survey.is_blocked(self, files: [Fieldwork], syllable: Int) -> Bool {
  dividers = files.filter(file => not file.is_whole[syllable])
  onsets = dividers.flat_map(file => file.languages()).map(language => @onset(language, syllable))
  onsets.any(onset => onset is :first | :other_first)
    and onsets.any(onset => onset is :second | :other_second)
}

test "in any order, a join is flagged just if the files that divide its sound block it" (
  survey: Survey,
) {
  set_time_limit(120s)
  files = survey.files[..] + [survey.fourth].filter_map(file => file)
  joins = "join m b = mb\njoin n d = nd"
  blocked = List.filled_by(clusters.size, syllable => survey.is_blocked(files, syllable))
  joined_rows = Set.of(
    files.flat_map(file => file.languages()).map(language => survey.row(language, [true, true]))
  )

  texts = files.map(file => {
    rows = file.languages().map(language => "L{language}: {survey.row(language, file.is_whole)}")
    rows.join(", ")
  })

  for order in orders_of(texts) {
    for aligned in [merged(joins, order), applied_later(joins, order)] {
      expect ["mb", "nd"].map(sound => aligned.undone_joins.has(sound)) == blocked
      if not blocked.has(true) { expect Set.of(samples.rows_of(aligned)) == joined_rows }
    }
  }
}

// Returns the flags, which mustn't depend on the order.
fn flags_after(rules_text: Str, files: [Text]) -> List<Text> {
  flags = orders_of(files).map(order => merged(rules_text, order).undone_joins)
  expect flags.all(found => found == flags[0])
  flags[0]
}

test "a sound under a whole one doesn't draw it into the way of its join" {
  expect flags_after("join m b = mb", ["S: mb a, Z: m a", "S: m b a, K: - v a"]) == []
}

test "two files that only a whole sound links are lined up part for part" {
  ada = "S: mb a, G: mb a, Z: p a"
  expect flags_after("join m b = mb", [ada, "S: m b a, K: - v a", "G: m b a, M: - p a"]) == []
  expect flags_after("join m b = mb", [ada, "S: m b a, K: n - a", "G: m b a, M: - p a"]) == ["mb"]
  expect flags_after("join m b = mb", [ada, "S: m b a, K: n - a", "G: m b a, Z: - p a"]) == ["mb"]
}

test "a file that's linked to a whole sound's column goes with it" {
  linked = each("Z: p a, T: f a", "Z: - p a, T: i f a", "Z: p - a, T: f w a")
  files: List<Text> = ["S: mb a, Z: p a", "S: m b a", "S: m b a, K: - v a", linked]
  expect flags_after("join m b = mb", files) == []
}

test "a whole sound doesn't stay between one word's parts, though another has a part there" {
  files: List<Text> = ["S: mb a", "S: m b - a, K: m - b a, G: - m b a, Z: - m b a"]
  expect flags_after("join m b = mb", files) == []
  expect applied_later("join m b = mb", each(files, files.reversed())).undone_joins == []
}

test "a whole sound follows the others through three parts" {
  files: List<Text> = ["S: mbw a", "S: mb w a, Z: p - a", "S: m b w a", "S: m b w a, K: - v - a"]
  expect flags_after("join m b w = mbw", files) == []
  expect flags_after("join m b = mb", files) == []
  expect flags_after("join m b w = mbw", files + ["S: mb w a, M: - y a"]) == ["mbw"]
}

test "a part that a shared word holds in place doesn't move with a whole sound" {
  cut_once = ["m bw a", "mb w a"].map(word => "S [Ada]: {word}, Z [Ada]: - y a")
  rows = rows_after("join m b w = mbw", cut_once + ["S [Cy]: m b w a, K [Cy]: - v - a"])
  expect rows.has("undone mbw")
}

test "a whole sound gives way to a declared join that overlaps it" {
  files: List<Text> = ["S: mb w a", "S: m b w a", "S: m b w a, K: - p w a"]
  expect flags_after("join b w = bw\njoin p w = pw", files) == []
}

test "a whole sound doesn't move onto a sound that its own researcher put beside it" {
  expect flags_after("join m b = mb", ["S: mb - a, Z: - p a", "S: m b a, Z: - p a"]) == ["mb"]
}

test "a whole sound doesn't move if its own file divides it there too" {
  expect flags_after("join m b = mb", ["S: - mb a, Z: m b a", "S: m b a, K: n - a"]) == ["mb"]
}

test "a sound beside a whole one isn't taken for a part of it" {
  expect flags_after("join m b = mb", ["S: mb a", "S: m b a", "S: - mb a, Z: m mb a"]) == []
}

test "a whole sound stays where it was matched if no move would help" {
  expect rows_after("", ["S [Ada]: mb a", "S [Ben]: m - b a, K [Ben]: - u - a"])
    == ["mb - - a", "m - b a", "- u - a"]

  ben = "S [Ben]: m b a, K [Ben]: n - a, G [Ben]: n - a, L [Ben]: n - a, M [Ben]: - v a"
  expect rows_after("", ["S [Ada]: mb a, Z [Ada]: b a", ben, "S [Cy]: mb a, T [Cy]: n a"])
    == ["- mb a", "- b a", "m b a", "n - a", "n - a", "n - a", "- v a", "- n a"]
}

test "a word that's been put under one part isn't loose, even if it's also under the whole sound" {
  texts: List<Text> = [
    "S [Ada]: mb a, M [Ada]: d a",
    "S [Ben]: m b a, T [Ben]: n d a, M [Ben]: - d a",
    "M [Cy]: - d a, K [Cy]: n - a",
  ]
  expect rows_after("", texts) == ["- mb a", "- d a", "m b a", "n d a", "n - a"]
}

test "moving a whole sound leaves rows and names in their order" {
  texts: List<Text> = [
    "S [Ada]: mb a, Z [Ada]: p a",
    "G [Ben]: m b a, S [Ben]: m b a",
    "Z [Cy]: - p a, G [Cy]: m b a",
  ]
  aligned = merged("", texts)
  expect samples.rows_of(aligned) == ["- mb a", "- p a", "m b a", "m b a"]
  expect aligned.words.map(row => "{row.language} {row.researchers.join("+")}")
    == ["S Ada", "Z Ada+Cy", "G Ben+Cy", "S Ben"]
}
