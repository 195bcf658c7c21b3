import ./binary
import ./contents { Contents }
import ./merge_samples { lists_of, merged, rows_after }
import ./notation
import ./rule_notation
import ./samples { DrawnSet, Position }

// These two let guessed_clusters.tests reach the merge's private steps.
pub fn merge_sets(sets: [Alignment], joins: Finder) -> Alignment { merge_all("x", sets, joins) }

// Whether matching the sets one at a time has to guess, whatever their clusters.
pub fn is_matched_by_guess(sets: [Alignment], joins: Finder) -> Bool {
  linked = in_linked_order(sets)
  var placed = Layout.new(linked, joins)
  place_and_merge("x", linked, edit placed).is_guessed
}

fn merge_two(left: Alignment, right: Alignment) -> Alignment {
  merge_sets([left, right], Finder.new([]))
}

// Returns rows such as "S Ada+Ben: m a".
fn credited_rows(ada: [Str], ben: [Str]) -> List<Text> {
  aligned = merge_two(samples.set_of(ada, "Ada"), samples.set_of(ben, "Ben"))
  cells = samples.rows_of(aligned)
  List.filled_by(cells.size, at => {
    "{aligned.words[at].language} {aligned.words[at].researchers.join("+")}: {cells[at]}"
  })
}

test "a word that both have is kept once, under both names" {
  expect credited_rows(["S: - m u a", "Z: i m u a"], ["S: m u - a", "K: b u l a"])
    == ["S Ada+Ben: - m u - a", "Z Ada: i m u - a", "K Ben: - b u l a"]
}

test "readings that differ in any way are both kept" {
  expect credited_rows(["S: mb a"], ["S: m b a"]) == ["S Ada: mb - a", "S Ben: m b a"]
  expect credited_rows(["S: m a[H]"], ["S: m a"]) == ["S Ada: m a[H]", "S Ben: m a"]
  expect credited_rows(["S: m a"], ["S: n a"]) == ["S Ada: m a", "S Ben: n a"]
  expect credited_rows(["S: m b a", "Z: m - a"], ["S: m b a", "Z: - m a"])
    == ["S Ada+Ben: m b a", "Z Ada: m - a", "Z Ben: - m a"]
}

test "a guess is flagged, and each side's flags are kept" {
  plain = samples.set_of(["S: m b"])
  flagged = samples.set_of(["S: m b", "undone: mb", "columns: guessed"])
  expect not merge_two(plain, plain).is_guessed
  expect merge_two(plain, samples.set_of(["Z: m b"])).is_guessed
  expect merge_two(plain, flagged) == flagged
  expect merge_two(flagged, plain) == flagged
}

// Whether some of the whole's rows and columns are exactly the part, and those rows have no sounds
// in the other columns.
fn contains(whole: Alignment, part: Alignment, own_columns: [Int]) -> Bool {
  part.words.all(row => whole.words.any(kept => {
    kept.language == row.language
      and row.researchers.all(name => kept.researchers.has(name))
      and kept.sounds() == row.sounds()
      and own_columns.map(column => kept.cells[column]) == row.cells
  }))
}

test "each researcher's alignment survives whole" (first: DrawnSet, second: DrawnSet) {
  ada = first.alignment(researcher: "Ada")
  ben = second.alignment(researcher: "Ben")
  both = merge_two(ada, ben)
  sets = [ada, ben]
  no_joins = Finder.new([])
  var placed = Layout.new(sets, no_joins)
  placed.place(ada, 1)
  _ = placed.settle()
  origins = placed.matching(1).columns
  columns = List.filled_by(both.width, column => column)

  expect contains(both, ada, columns.filter(column => origins[column] is not :right))
  expect contains(both, ben, columns.filter(column => origins[column] is not :left))
  for row in both.words {
    for name in row.researchers {
      own = if name == "Ada" { ada } else { ben }
      expect own.words.any(had => had.language == row.language and had.sounds() == row.sounds())
    }
  }
}

test "merging an alignment with itself changes nothing" (drawn: DrawnSet) {
  aligned = drawn.alignment()
  expect merge_two(aligned, aligned) == aligned
}

test "a declared split or join reconciles two divisions" {
  texts: List<Text> = ["S [Ada]: m[H]b a, Z [Ada]: b a", "S [Ben]: m[H] b a, K [Ben]: m b e"]
  expect rows_after("split mb = m b", texts) == ["m[H] b a", "- b a", "m b e"]
  expect rows_after("join m b = mb", texts) == ["m[H]b a", "b a", "mb e"]
}

test "a rule reconciles them after the merge too" {
  lists = lists_of(["S [Ada]: mb a, Z [Ada]: b a", "S [Ben]: m b a"])
  declared = rule_notation.parse(each("split mb = m b", "join m b = mb"))
  expect declared.apply(merge_lists(lists, Rules.empty())) == merge_lists(lists, declared)
}

test "a join can't swallow a correspondence from another file" {
  texts: List<Text> = ["S [Ada]: m b a", "S [Ben]: m b a, K [Ben]: m p a"]
  expect rows_after("join m b = mb", texts) == ["m b a", "m p a", "undone mb"]
}

test "a flag carries over into a merge with no rules, until a split withdraws it" {
  texts: List<Text> = ["S [Ada]: m b, K [Ada]: m p, undone: mb", "S [Ben]: m b"]
  expect rows_after("", texts) == ["m b", "m p", "undone mb"]
  expect rows_after("split mb = m b", texts) == ["m b", "m p"]
}

test "a third file links two that share no word" {
  aligned = merged("", ["S [Ada]: t a", "Z [Ben]: t a", "S [Cy]: t a - -, Z [Cy]: - - t a"])
  expect samples.rows_of(aligned) == ["t a - -", "- - t a"]
  expect not aligned.is_guessed
}

test "sets and sounds that only one file has are kept" {
  ada = notation.parse("sounds: a z\nset: y\nS [Ada]: a\nset: x\nS [Ada]: a")
  ben = notation.parse("set: w\nS [Ben]: e\nset: y\nS [Ben]: a")
  list = merge_lists([ada, ben], Rules.empty())
  expect list.inventory == ["a", "e", "z"]
  expect list.alignments.map(aligned => aligned.name) == ["y", "x", "w"]
}

// Lines such as "set 0, Ada: zulu m[high]ba".
fn credited_words(list: WordList) -> Set<Text> {
  var found = Set<Text>()
  for aligned in list.alignments {
    for at, text in samples.words_of(aligned) {
      for name in aligned.words[at].researchers { found.add("{aligned.name}, {name}: {text}") }
    }
  }

  found
}

test "whatever the rules, everyone has exactly the words that they had" (
  drawn: [DrawnSet; 4],
  rule: Position,
) {
  texts = [
    "split mbw = mb w\nsplit mb = m [b]",
    "join m b = mb\njoin mb w = mbw",
    "split mb = m b\njoin b w = bw",
  ]
  ada = samples.list_of(drawn[..1], "Ada")
  ben = samples.list_of(drawn[1..3], "Ben")
  cy = samples.list_of(drawn[3..], "Cy")
  list = merge_lists([ada, ben, cy], rule_notation.parse(texts[rule]))

  expect credited_words(list)
    == credited_words(ada).union(credited_words(ben)).union(credited_words(cy))
  expect binary.decode(binary.encode(Contents.of(list))).list == list
  expect notation.parse(notation.print(list)) == list
}
