import ./merge
import ./notation
import ./rules { Rules }
import ./samples

// Each file is its rows, divided by commas.
fn merged(rules_text: Str, files: [Text]) -> Alignment {
  lists = files.map(rows => notation.parse("researcher: Ada\nset: x\n{rows.replace(",", "\n")}"))
  merge.merge_lists(lists, rules.parse(rules_text)).alignments[0]
}

test "a column of another file doesn't land between a sound's parts" {
  aligned = merged("join m b = mb", ["S: m b a, Z: - t a", "Z: - t a, K: i mb a"])
  expect samples.rows_of(aligned) == ["- mb a", "- t a", "i mb a"]
  expect aligned.undone_joins.is_empty() and not aligned.is_guessed
}

test "the sound beside a whole one isn't guessed to be one of its parts" {
  aligned = merged("join n d = nd", ["S: nd y a, Z: r - a", "K: n d a, Z: r - a"])
  expect samples.rows_of(aligned) == ["nd y a", "r - a", "nd - a"]
  expect aligned.undone_joins.is_empty() and not aligned.is_guessed
}
