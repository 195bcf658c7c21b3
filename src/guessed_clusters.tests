// Which merged sets are a guess because no one file has all of a cluster.
import ./alignment { Alignment }
import ./merge { is_matched_by_guess, merge_lists, merge_sets }
import ./merge_samples { lists_of, merged, orders_of }
import ./notation
import ./rules { Rules }
import ./runs { Finder }
import ./samples
import ./word { Word }

// Returns whether the set is a guess, which mustn't depend on the order.
fn is_guess(files: [Text], rules_text: Str = "") -> Bool {
  found = orders_of(files).map(order => merged(rules_text, order).is_guessed)
  expect found.all(is_guessed => is_guessed == found[0])
  found[0]
}

const nasal_end = "K: ŋ k e, S: - k e"
const middle = "S: k e, M: k e"
const glide_end = "M: k - e, Z: k w e"

test "a cluster is only a guess if two of the set's files share no word, whatever its tones" {
  expect is_guess([nasal_end, middle, glide_end])
  expect not is_guess([nasal_end, middle, "{glide_end}, S: k - e[H]"])
  expect is_guess([nasal_end, middle, "{glide_end}, S: k - i"])

  // A file without the set isn't one of its files.
  lists = lists_of([nasal_end, "S: k - e, Z: k w e"]) + [notation.parse("set: y\nT [Cy]: a")]
  expect not merge_lists(lists, Rules.empty()).alignments[0].is_guessed
}

test "one file has to have all of a cluster, though each cluster may have its own" {
  expect not is_guess([nasal_end, "K: ŋ k - e, Z: - k w e", glide_end])
  expect not is_guess(["K: ŋ k a t, S: - k a t", "S: k a t, M: k a t", "M: k a t -, Z: k a t w"])
}

test "a vowel in any word ends a cluster" {
  vowel = each("u", "Ũ", "ɔ[H]", "ua", "ǝ", "Ǝ", "ı", "ɚ", "ɝ", "ᵻ", "ᵿ")
  expect not is_guess([nasal_end, middle, "{glide_end}, T: k {vowel} e"])
  expect is_guess([nasal_end, middle, "{glide_end}, T: k {each("y", "wu")} e"])
}

test "a column of gaps doesn't end a cluster, and isn't one that a file has or needs" {
  expect is_guess(["K: ŋ - k e, S: - - k e", middle, glide_end])
  expect not is_guess([nasal_end, middle, "M: k - e, Z: k - e"])
  expect is_guess(["K: ŋ k - e, S: - k - e", middle, glide_end])
}

test "a whole sound counts for the columns of its parts, where some word has it divided" {
  ends: List<Text> = ["K: m b a, S: - b a", "M: b w a"]
  linking = "S: b - a, M: b w a"
  expect not is_guess(ends + ["{linking}, T: m[H]b w a"])
  expect is_guess(ends + ["{linking}, T: nd w a"])

  // It doesn't count from beside them, nor for another word's column between them.
  expect is_guess(ends + ["{linking}, T: b mb a"])
  expect is_guess(["K: m - b a, S: - - b a, Z: - h b a", ends[1], "{linking}, T: mb w a"])
}

test "a cluster is judged after the splits, and before the joins" {
  expect is_guess([nasal_end, middle, glide_end], "join ŋ k = ŋk\njoin k w = kw")

  files: List<Text> = ["K: ŋk e, S: k e", middle, "M: k e, Z: kw e"]
  expect not is_guess(files)
  expect is_guess(files, "split ŋk = ŋ [k]\nsplit kw = [k] w")
}

test "a file that was merged earlier counts as one, so merging in steps can hide a guess" {
  lists = lists_of([nasal_end, "S: k - e, M: k - e, T: k w e", "M: k e, Z: k e"])
  expect merge_lists(lists, Rules.empty()).alignments[0].is_guessed

  first = merge_lists(lists[..2], Rules.empty())
  expect not merge_lists([first, lists[2]], Rules.empty()).alignments[0].is_guessed
}

// A word such as "i m b w a n d a". Each of its two clusters has at least a stop.
type Nasal = m | n
type Stop = b | d
data Cluster { nasal: Nasal?, stop: Stop, has_glide: Bool }

// Where a researcher cuts a cluster such as mbw.
table Cuts | after_nasal: Str | after_stop: Str {
  m_b_w    | " "              | " "
  mb_w     | ""               | " "
  m_bw     | " "              | ""
  mbw      | ""               | ""
}

fn Cluster.written(self, cuts: Cuts) -> Text {
  glide = if @has_glide { "w" } else { "" }
  text = "{@nasal?.name else ""}{cuts.after_nasal}{@stop.name}{cuts.after_stop}{glide}"
  text.split(' ').map(sound => if sound.is_empty() { "-" } else { sound }).join(" ")
}

type Language = Int where 0 <= it < 5

// One file of a chain. It shares a word with the next, and may have one more of any language.
data Link { cuts: Cuts, extra: Language?, keeps_empty_columns: Bool }

fn Link.alignment(self, at: Int, words: [[Cluster; 2]]) -> Alignment {
  languages = Set.of([at, at + 1, @extra else at]).keys()
  rows = languages.map(language => {
    "L{language}: i {words[language].map(cluster => cluster.written(@cuts)).join(" a ")}"
  })

  var aligned = samples.set_of(rows.map(row => row[..]), "R{at}")
  for column in reverse 0..aligned.width {
    if not @keeps_empty_columns and aligned.sounds_in(column).is_empty() {
      aligned.redivide(column, column + 1, 0, List.filled(rows.size, []))
    }
  }

  aligned
}

// A slow model of the rule for clusters. It only reads the merged set, so each file needs a
// researcher of its own.
fn is_pieced_together(aligned: Alignment) -> Bool {
  names = Set.of(aligned.words.flat_map(row => row.researchers)).keys()
  files = names.map(name => aligned.words.filter(row => row.researchers.has(name)))
  clusters_in(aligned).any(cluster => {
    not files.any(own => cluster.all(column => has_column(own, column, aligned.words)))
  }) and files.any(one => files.any(other => not have_same_word(one, other)))
}

fn have_same_word(one: [Word], other: [Word]) -> Bool {
  one.any(a => other.any(b => a.language == b.language and a.spelling() == b.spelling()))
}

fn clusters_in(aligned: Alignment) -> List<List<Int>> {
  var found: List<List<Int>> = [[]]
  for column in 0..aligned.width {
    sounds = aligned.sounds_in(column)
    if sounds.has("a") or sounds.has("i") {
      found.push([])
    } else if not sounds.is_empty() {
      found[found.size - 1].push(column)
    }
  }

  found
}

fn has_column(own: [Word], column: Int, all_words: [Word]) -> Bool {
  if own.any(row => not row.cells[column].is_empty()) { return true }

  for divided in all_words.filter(row => not row.cells[column].is_empty()) {
    for first in 0..=column {
      for last in column..divided.cells.size {
        if divided.cells[first].is_empty() or divided.cells[last].is_empty() { continue }

        sound = word.spelling(word.letters_in(divided.cells[first..=last]))
        if own.any(row => row.cells[first..=last].any(cell => word.spelling(cell) == sound)) {
          return true
        }
      }
    }
  }

  false
}

test "a set is a guess just if its matching was, or a cluster is pieced together" (
  words: [[Cluster; 2]; 5],
  links: [Link; 4],
) {
  set_time_limit(120s)
  sets = List.filled_by(each(2, 3, 4), at => links[at].alignment(at, words))
  joins = Finder.new(each([], ["mb", "nd"]))
  for order in [sets, sets.reversed(), sets[1..] + sets[..1]] {
    aligned = merge_sets(order, joins)
    expect aligned.is_guessed == (is_matched_by_guess(order, joins) or is_pieced_together(aligned))
  }
}

test "unless it's listed as a guess, a nasal stands under a nasal and a stop under a stop" {
  // Ben has only the two words that link Ada and Cy. README.md says what one more can hide.
  ada_shared = each("m b", "m -", "- p")
  cy_shared = each("m b", "n d", "n -", "- t")
  (ada_own, cy_own) = (each("m b", "m p"), each("m b", "n d"))
  texts: List<Text> = [
    "K [Ada]: i {ada_own} a, S [Ada]: i {ada_shared} a",
    "S [Ben]: i {as_one_sound(ada_shared)} a, M [Ben]: i {as_one_sound(cy_shared)} a",
    "M [Cy]: i {cy_shared} a, Z [Cy]: i {cy_own} a",
  ]

  for order in orders_of(texts) {
    aligned = merged("", order)
    shapes = ["K", "Z"].map(language => {
      at = aligned.words.find_where(row => row.language == language) else panic("a word is lost")
      aligned.words[at].cells.map(cell => cell.size)
    })

    expect aligned.is_guessed or shapes[0] == shapes[1]
  }
}

fn as_one_sound(parts: Str) -> Text { parts.replace("-", "").replace(" ", "") }
