import ./binary
import ./contents { Contents }
import ./merge_samples { lists_of, merged, orders_of, rows_after }
import ./notation
import ./samples { DrawnSet, Position }
import ./word { Word }

fn merge_two(left: Alignment, right: Alignment) -> Alignment {
  merge_all("x", [left, right], Finder.new([]))
}

// Returns rows such as "S Ada+Ben: m a".
fn credited_rows(ada: [Str], ben: [Str]) -> List<Text> {
  aligned = merge_two(samples.set_of(ada, "Ada"), samples.set_of(ben, "Ben"))
  cells = samples.rows_of(aligned)
  List.filled_by(cells.size, at => {
    "{aligned.words[at].language} {aligned.words[at].researchers.join("+")}: {cells[at]}"
  })
}

test "a word that both have is kept once, under both names" {
  expect credited_rows(["S: - m u a", "Z: i m u a"], ["S: m u - a", "K: b u l a"])
    == ["S Ada+Ben: - m u - a", "Z Ada: i m u - a", "K Ben: - b u l a"]
}

test "readings that differ in any way are both kept" {
  expect credited_rows(["S: mb a"], ["S: m b a"]) == ["S Ada: mb - a", "S Ben: m b a"]
  expect credited_rows(["S: m a[H]"], ["S: m a"]) == ["S Ada: m a[H]", "S Ben: m a"]
  expect credited_rows(["S: m a"], ["S: n a"]) == ["S Ada: m a", "S Ben: n a"]
  expect credited_rows(["S: m b a", "Z: m - a"], ["S: m b a", "Z: - m a"])
    == ["S Ada+Ben: m b a", "Z Ada: m - a", "Z Ben: - m a"]
}

test "a guess is flagged, and each side's flags are kept" {
  plain = samples.set_of(["S: m b"])
  flagged = samples.set_of(["S: m b", "undone: mb", "columns: guessed"])
  expect not merge_two(plain, plain).is_guessed
  expect merge_two(plain, samples.set_of(["Z: m b"])).is_guessed
  expect merge_two(plain, flagged) == flagged
  expect merge_two(flagged, plain) == flagged
}

// Whether some of the whole's rows and columns are exactly the part, and those rows have no sounds
// in the other columns.
fn contains(whole: Alignment, part: Alignment, own_columns: [Int]) -> Bool {
  part.words.all(row => whole.words.any(kept => {
    kept.language == row.language
      and row.researchers.all(name => kept.researchers.has(name))
      and kept.sounds() == row.sounds()
      and own_columns.map(column => kept.cells[column]) == row.cells
  }))
}

test "each researcher's alignment survives whole" (first: DrawnSet, second: DrawnSet) {
  ada = first.alignment(researcher: "Ada")
  ben = second.alignment(researcher: "Ben")
  both = merge_two(ada, ben)
  sets = [ada, ben]
  no_joins = Finder.new([])
  var placed = Layout.new(sets, no_joins)
  placed.place(ada, 1)
  _ = placed.settle()
  origins = placed.matching(1).columns
  columns = List.filled_by(both.width, column => column)

  expect contains(both, ada, columns.filter(column => origins[column] is not :right))
  expect contains(both, ben, columns.filter(column => origins[column] is not :left))
  for row in both.words {
    for name in row.researchers {
      own = if name == "Ada" { ada } else { ben }
      expect own.words.any(had => had.language == row.language and had.sounds() == row.sounds())
    }
  }
}

test "merging an alignment with itself changes nothing" (drawn: DrawnSet) {
  aligned = drawn.alignment()
  expect merge_two(aligned, aligned) == aligned
}

test "a declared split or join reconciles two divisions" {
  texts: List<Text> = ["S [Ada]: m[H]b a, Z [Ada]: b a", "S [Ben]: m[H] b a, K [Ben]: m b e"]
  expect rows_after("split mb = m b", texts) == ["m[H] b a", "- b a", "m b e"]
  expect rows_after("join m b = mb", texts) == ["m[H]b a", "b a", "mb e"]
}

test "a rule reconciles them after the merge too" {
  lists = lists_of(["S [Ada]: mb a, Z [Ada]: b a", "S [Ben]: m b a"])
  declared = rules.parse(each("split mb = m b", "join m b = mb"))
  expect declared.apply(merge_lists(lists, Rules.empty())) == merge_lists(lists, declared)
}

test "a join can't swallow a correspondence from another file" {
  texts: List<Text> = ["S [Ada]: m b a", "S [Ben]: m b a, K [Ben]: m p a"]
  expect rows_after("join m b = mb", texts) == ["m b a", "m p a", "undone mb"]
}

test "a flag carries over into a merge with no rules, until a split withdraws it" {
  texts: List<Text> = ["S [Ada]: m b, K [Ada]: m p, undone: mb", "S [Ben]: m b"]
  expect rows_after("", texts) == ["m b", "m p", "undone mb"]
  expect rows_after("split mb = m b", texts) == ["m b", "m p"]
}

test "a third file links two that share no word" {
  aligned = merged("", ["S [Ada]: t a", "Z [Ben]: t a", "S [Cy]: t a - -, Z [Cy]: - - t a"])
  expect samples.rows_of(aligned) == ["t a - -", "- - t a"]
  expect not aligned.is_guessed
}

// Returns whether the set is a guess, which mustn't depend on the order.
fn is_guess(files: [Text], rules_text: Str = "") -> Bool {
  found = orders_of(files).map(order => merged(rules_text, order).is_guessed)
  expect found.all(is_guessed => is_guessed == found[0])
  found[0]
}

const nasal_end = "K: ŋ k e, S: - k e"
const middle = "S: k e, M: k e"
const glide_end = "M: k - e, Z: k w e"

test "a cluster is only a guess if two of the set's files share no word, whatever its tones" {
  expect is_guess([nasal_end, middle, glide_end])
  expect not is_guess([nasal_end, middle, "{glide_end}, S: k - e[H]"])
  expect is_guess([nasal_end, middle, "{glide_end}, S: k - i"])

  // A file without the set isn't one of its files.
  lists = lists_of([nasal_end, "S: k - e, Z: k w e"]) + [notation.parse("set: y\nT [Cy]: a")]
  expect not merge_lists(lists, Rules.empty()).alignments[0].is_guessed
}

test "one file has to have all of a cluster, though each cluster may have its own" {
  expect not is_guess([nasal_end, "K: ŋ k - e, Z: - k w e", glide_end])
  expect not is_guess(["K: ŋ k a t, S: - k a t", "S: k a t, M: k a t", "M: k a t -, Z: k a t w"])
}

test "a vowel in any word ends a cluster" {
  vowel = each("u", "Ũ", "ɔ[H]", "ua", "ǝ", "Ǝ", "ı", "ɚ", "ɝ", "ᵻ", "ᵿ")
  expect not is_guess([nasal_end, middle, "{glide_end}, T: k {vowel} e"])
  expect is_guess([nasal_end, middle, "{glide_end}, T: k {each("y", "wu")} e"])
}

test "a column of gaps doesn't end a cluster, and isn't one that a file has or needs" {
  expect is_guess(["K: ŋ - k e, S: - - k e", middle, glide_end])
  expect not is_guess([nasal_end, middle, "M: k - e, Z: k - e"])
  expect is_guess(["K: ŋ k - e, S: - k - e", middle, glide_end])
}

test "a whole sound counts for the columns of its parts, where some word has it divided" {
  ends: List<Text> = ["K: m b a, S: - b a", "M: b w a"]
  linking = "S: b - a, M: b w a"
  expect not is_guess(ends + ["{linking}, T: m[H]b w a"])
  expect is_guess(ends + ["{linking}, T: nd w a"])

  // It doesn't count from beside them, nor for another word's column between them.
  expect is_guess(ends + ["{linking}, T: b mb a"])
  expect is_guess(["K: m - b a, S: - - b a, Z: - h b a", ends[1], "{linking}, T: mb w a"])
}

test "a cluster is judged after the splits, and before the joins" {
  expect is_guess([nasal_end, middle, glide_end], "join ŋ k = ŋk\njoin k w = kw")

  files: List<Text> = ["K: ŋk e, S: k e", middle, "M: k e, Z: kw e"]
  expect not is_guess(files)
  expect is_guess(files, "split ŋk = ŋ [k]\nsplit kw = [k] w")
}

test "a file that was merged earlier counts as one, so merging in steps can hide a guess" {
  lists = lists_of([nasal_end, "S: k - e, M: k - e, T: k w e", "M: k e, Z: k e"])
  expect merge_lists(lists, Rules.empty()).alignments[0].is_guessed

  first = merge_lists(lists[..2], Rules.empty())
  expect not merge_lists([first, lists[2]], Rules.empty()).alignments[0].is_guessed
}

// A word such as "i m b w a n d a". Each of its two clusters has at least a stop.
type Nasal = m | n
type Stop = b | d
data Cluster { nasal: Nasal?, stop: Stop, has_glide: Bool }

// Where a researcher cuts a cluster such as mbw.
table Cuts | after_nasal: Str | after_stop: Str {
  m_b_w    | " "              | " "
  mb_w     | ""               | " "
  m_bw     | " "              | ""
  mbw      | ""               | ""
}

fn Cluster.written(self, cuts: Cuts) -> Text {
  glide = if @has_glide { "w" } else { "" }
  text = "{@nasal?.name else ""}{cuts.after_nasal}{@stop.name}{cuts.after_stop}{glide}"
  text.split(' ').map(sound => if sound.is_empty() { "-" } else { sound }).join(" ")
}

type Language = Int where 0 <= it < 5

// One file of a chain. It shares a word with the next, and may have one more of any language.
data Link { cuts: Cuts, extra: Language?, keeps_empty_columns: Bool }

fn Link.alignment(self, at: Int, words: [[Cluster; 2]]) -> Alignment {
  languages = Set.of([at, at + 1, @extra else at]).keys()
  rows = languages.map(language => {
    "L{language}: i {words[language].map(cluster => cluster.written(@cuts)).join(" a ")}"
  })

  var aligned = samples.set_of(rows.map(row => row[..]), "R{at}")
  for column in reverse 0..aligned.width {
    if not @keeps_empty_columns and aligned.sounds_in(column).is_empty() {
      aligned.redivide(column, column + 1, 0, List.filled(rows.size, []))
    }
  }

  aligned
}

// A slow model of the rule for clusters. It only reads the merged set, so each file needs a
// researcher of its own.
fn is_pieced_together(aligned: Alignment) -> Bool {
  names = Set.of(aligned.words.flat_map(row => row.researchers)).keys()
  files = names.map(name => aligned.words.filter(row => row.researchers.has(name)))
  clusters_in(aligned).any(cluster => {
    not files.any(own => cluster.all(column => has_column(own, column, aligned.words)))
  }) and files.any(one => files.any(other => not have_same_word(one, other)))
}

fn have_same_word(one: [Word], other: [Word]) -> Bool {
  one.any(a => other.any(b => a.language == b.language and a.spelling() == b.spelling()))
}

fn clusters_in(aligned: Alignment) -> List<List<Int>> {
  var found: List<List<Int>> = [[]]
  for column in 0..aligned.width {
    sounds = aligned.sounds_in(column)
    if sounds.has("a") or sounds.has("i") {
      found.push([])
    } else if not sounds.is_empty() {
      found[found.size - 1].push(column)
    }
  }

  found
}

fn has_column(own: [Word], column: Int, all_words: [Word]) -> Bool {
  if own.any(row => not row.cells[column].is_empty()) { return true }

  for divided in all_words.filter(row => not row.cells[column].is_empty()) {
    for first in 0..=column {
      for last in column..divided.cells.size {
        if divided.cells[first].is_empty() or divided.cells[last].is_empty() { continue }

        sound = word.spelling(word.letters_in(divided.cells[first..=last]))
        if own.any(row => row.cells[first..=last].any(cell => word.spelling(cell) == sound)) {
          return true
        }
      }
    }
  }

  false
}

// Whether matching the sets one at a time has to guess, whatever their clusters.
fn is_matched_by_guess(sets: [Alignment], joins: Finder) -> Bool {
  linked = in_linked_order(sets)
  var placed = Layout.new(linked, joins)
  place_and_merge("x", linked, edit placed).is_guessed
}

test "a set is a guess just if its matching was, or a cluster is pieced together" (
  words: [[Cluster; 2]; 5],
  links: [Link; 4],
) {
  set_time_limit(120s)
  sets = List.filled_by(each(2, 3, 4), at => links[at].alignment(at, words))
  joins = Finder.new(each([], ["mb", "nd"]))
  for order in [sets, sets.reversed(), sets[1..] + sets[..1]] {
    aligned = merge_all("x", order, joins)
    expect aligned.is_guessed == (is_matched_by_guess(order, joins) or is_pieced_together(aligned))
  }
}

test "unless it's listed as a guess, a nasal stands under a nasal and a stop under a stop" {
  // Ben has only the two words that link Ada and Cy. README.md says what one more can hide.
  ada_shared = each("m b", "m -", "- p")
  cy_shared = each("m b", "n d", "n -", "- t")
  (ada_own, cy_own) = (each("m b", "m p"), each("m b", "n d"))
  texts: List<Text> = [
    "K [Ada]: i {ada_own} a, S [Ada]: i {ada_shared} a",
    "S [Ben]: i {as_one_sound(ada_shared)} a, M [Ben]: i {as_one_sound(cy_shared)} a",
    "M [Cy]: i {cy_shared} a, Z [Cy]: i {cy_own} a",
  ]

  for order in orders_of(texts) {
    aligned = merged("", order)
    shapes = ["K", "Z"].map(language => {
      at = aligned.words.find_where(row => row.language == language) else panic("a word is lost")
      aligned.words[at].cells.map(cell => cell.size)
    })

    expect aligned.is_guessed or shapes[0] == shapes[1]
  }
}

fn as_one_sound(parts: Str) -> Text { parts.replace("-", "").replace(" ", "") }

test "sets and sounds that only one file has are kept" {
  ada = notation.parse("sounds: a z\nset: y\nS [Ada]: a\nset: x\nS [Ada]: a")
  ben = notation.parse("set: w\nS [Ben]: e\nset: y\nS [Ben]: a")
  list = merge_lists([ada, ben], Rules.empty())
  expect list.inventory == ["a", "e", "z"]
  expect list.alignments.map(aligned => aligned.name) == ["y", "x", "w"]
}

// Lines such as "set 0, Ada: zulu m[high]ba".
fn credited_words(list: WordList) -> Set<Text> {
  var found = Set<Text>()
  for aligned in list.alignments {
    for at, text in samples.words_of(aligned) {
      for name in aligned.words[at].researchers { found.add("{aligned.name}, {name}: {text}") }
    }
  }

  found
}

test "whatever the rules, everyone has exactly the words that they had" (
  drawn: [DrawnSet; 4],
  rule: Position,
) {
  texts = [
    "split mbw = mb w\nsplit mb = m [b]",
    "join m b = mb\njoin mb w = mbw",
    "split mb = m b\njoin b w = bw",
  ]
  ada = samples.list_of(drawn[..1], "Ada")
  ben = samples.list_of(drawn[1..3], "Ben")
  cy = samples.list_of(drawn[3..], "Cy")
  list = merge_lists([ada, ben, cy], rules.parse(texts[rule]))

  expect credited_words(list)
    == credited_words(ada).union(credited_words(ben)).union(credited_words(cy))
  expect binary.decode(binary.encode(Contents.of(list))).list == list
  expect notation.parse(notation.print(list)) == list
}
