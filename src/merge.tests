import ./samples { DrawnSet }

// Returns rows such as "S Ada+Ben: m a".
fn merged(ada: [Str], ben: [Str]) -> List<Text> {
  aligned = merge_alignments(samples.set_of(ada, "Ada"), samples.set_of(ben, "Ben"))
  cells = samples.rows_of(aligned)
  List.filled_by(cells.size, at => {
    "{aligned.words[at].language} {aligned.words[at].researchers.join("+")}: {cells[at]}"
  })
}

test "a word that both have is kept once, under both names" {
  expect merged(["S: - m u a", "Z: i m u a"], ["S: m u - a", "K: b u l a"])
    == ["S Ada+Ben: - m u - a", "Z Ada: i m u - a", "K Ben: - b u l a"]
}

test "readings that differ in any way are both kept" {
  expect merged(["S: mb a"], ["S: m b a"]) == ["S Ada: mb - a", "S Ben: m b a"]
  expect merged(["S: m a[H]"], ["S: m a"]) == ["S Ada: m a[H]", "S Ben: m a"]
  expect merged(["S: m a"], ["S: n a"]) == ["S Ada: m a", "S Ben: n a"]
  expect merged(["S: m b a", "Z: m - a"], ["S: m b a", "Z: - m a"])
    == ["S Ada+Ben: m b a", "Z Ada: m - a", "Z Ben: - m a"]
}

test "a guess is flagged, and each side's flags are kept" {
  plain = samples.set_of(["S: m b"])
  flagged = samples.set_of(["S: m b", "undone: mb", "columns: guessed"])
  expect not merge_alignments(plain, plain).is_guessed
  expect merge_alignments(plain, samples.set_of(["Z: m b"])).is_guessed
  expect merge_alignments(plain, flagged) == flagged
  expect merge_alignments(flagged, plain) == flagged
}

// Whether some of the whole's rows and columns are exactly the part, and those rows have no sounds
// in the other columns.
fn contains(whole: Alignment, part: Alignment, own_columns: [Int]) -> Bool {
  part.words.all(row => whole.words.any(kept => {
    kept.language == row.language
      and row.researchers.all(name => kept.researchers.has(name))
      and kept.sounds() == row.sounds()
      and own_columns.map(column => kept.cells[column]) == row.cells
  }))
}

test "each researcher's alignment survives whole" (first: DrawnSet, second: DrawnSet) {
  ada = first.alignment(researcher: "Ada")
  ben = second.alignment(researcher: "Ben")
  both = merge_alignments(ada, ben)
  origins = column_match.match_columns(ada, ben).columns
  columns = List.filled_by(both.width, column => column)

  expect contains(both, ada, columns.filter(column => origins[column] is not :right))
  expect contains(both, ben, columns.filter(column => origins[column] is not :left))
  for row in both.words {
    for name in row.researchers {
      own = if name == "Ada" { ada } else { ben }
      expect own.words.any(had => had.language == row.language and had.sounds() == row.sounds())
    }
  }
}

test "merging an alignment with itself changes nothing" (drawn: DrawnSet) {
  aligned = drawn.alignment()
  expect merge_alignments(aligned, aligned) == aligned
}
