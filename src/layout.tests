import ./merge_samples { applied_later, merged }
import ./samples

test "a column of another file doesn't land between a sound's parts" {
  aligned = merged("join m b = mb", ["S: m b a, Z: - t a", "Z: - t a, K: i mb a"])
  expect samples.rows_of(aligned) == ["- mb a", "- t a", "i mb a"]
  expect aligned.undone_joins.is_empty() and not aligned.is_guessed
}

test "the sound beside a whole one isn't guessed to be one of its parts" {
  aligned = merged("join n d = nd", ["S: nd y a, Z: r - a", "K: n d a, Z: r - a"])
  expect samples.rows_of(aligned) == ["nd y a", "r - a", "nd - a"]
  expect aligned.undone_joins.is_empty() and not aligned.is_guessed
}

// A word is "i m b w a", with some of those sounds missing or changed.
table Onset | parts: Str {
  both      | "m b"
  second    | "- b"
  other     | "- p"
  first     | "m -"
}

data Stem { has_prefix: Bool, onset: Onset, has_glide: Bool }

fn Stem.cells(self, is_whole: Bool) -> List<Text> {
  onset = if is_whole { @onset.parts.replace("-", "").replace(" ", "") } else { Text(@onset.parts) }
  row = "{if @has_prefix { "i" } else { "-" }} {onset} {if @has_glide { "w" } else { "-" }} a"
  row.words().map(cell => Text(cell))
}

// Returns a file of these languages' words. Like a real one, it has no column that's all gaps.
fn file_of(stems: [Stem], languages: [Int], is_whole: Bool) -> Text {
  rows = languages.map(language => stems[language].cells(is_whole))
  used = List
    .filled_by(rows[0].size, column => column)
    .filter(column => rows.any(row => row[column] != "-"))

  List
    .filled_by(
      rows.size,
      at => "L{languages[at]}: {used.map(column => rows[at][column]).join(" ")}",
    )
    .join(",")
}

// Each researcher has the shared word, and one with mb that nobody else has.
data Fieldwork { own: Stem, is_whole: Bool }

test "whatever word links the files, columns that only some have don't block a join" (
  shared: Stem,
  fieldwork: [Fieldwork; 3],
) {
  stems = [shared] + fieldwork.map(work => Stem { ..work.own, onset: :both })
  files = List.filled_by(each(2, 3), at => file_of(stems, [0, at + 1], fieldwork[at].is_whole))
  expected = List.filled_by(files.size + 1, at => stems[at].cells(true).join("").replace("-", ""))

  var results: List<Alignment> = [merged("join m b = mb", files)]
  if fieldwork[..files.size].any(work => work.is_whole) {
    results.push(applied_later("join m b = mb", files))
  }

  for aligned in results {
    expect aligned.undone_joins.is_empty()
    expect aligned.words.map(row => row.spelling()) == expected

    // Every onset is in one column, which has nothing else.
    onsets = List
      .filled_by(aligned.width, column => aligned.sounds_in(column))
      .filter(sounds => sounds.has_any(Set.of(["mb", "m", "b", "p"])))
    expect onsets.size == 1 and not onsets[0].has_any(Set.of(["i", "w", "a"]))
  }
}

test "a third file settles two columns that the first two left apart" {
  files: List<Text> = ["S: - b a, Z: i b a", "S: - b a, K: m b a"]
  expect samples.rows_of(merged("", files + ["Z: i b a, K: m b a"])) == ["- b a", "i b a", "m b a"]
  expect samples.rows_of(merged("", files + ["Z: - i b a, K: m - b a"]))
    == ["- - b a", "- i b a", "m - b a"]
}

// Every word has a b or a p, so nothing has to be guessed.
data Affixed { has_prefix: Bool, has_nasal: Bool, has_glide: Bool }

fn Affixed.stem(self) -> Stem {
  Stem {
    has_prefix: @has_prefix,
    onset: if @has_nasal { :both } else { :other },
    has_glide: @has_glide,
  }
}

test "researchers who agree about every word get one reading of each" (words: [Affixed; 4]) {
  stems = words.map(affixed => affixed.stem())

  // Each file shares a word with the next, and the last with the first.
  count = each(3, 4)
  files = List.filled_by(count, at => file_of(stems, [at, (at + 1) % count], false))
  expect merged("", files).words.map(row => row.language)
    == List.filled_by(count, language => "L{language}")
}
