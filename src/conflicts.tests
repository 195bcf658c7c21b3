import ./notation

fn lines_for(text: Str) -> List<Text> {
  find(notation.parse("researcher: Ada\nset: dog\n{text}")).map(conflict => conflict.line())
}

test "one researcher who writes a sound both ways has no conflict" {
  expect lines_for("K: mb - a\nZ: m b a").is_empty()
}

test "two readings of a word are listed under their deepest difference" {
  expect lines_for("K: m a[H]\nK [Ben]: n a")
    == [`transcription: dog: K has "m a[H]" (Ada) and "n a" (Ben)`]
  expect lines_for("K: m a[H]\nK [Ben, Cy]: m a")
    == [`tone: dog: K has "m a[H]" (Ada) and "m a" (Ben, Cy)`]
  expect lines_for("K: m[H]b\nK [Ben]: mb[H]")
    == [`tone: dog: K has "m[H]b" (Ada) and "mb[H]" (Ben)`]
  expect lines_for("K: m -\nK [Ben]: - m") == [`columns: dog: K has "m -" (Ada) and "- m" (Ben)`]
  expect lines_for("K: mb -\nK [Ben]: m b") == [
    `division: dog: K has "mb -" (Ada) and "m b" (Ben)`,
    "inventory: mb: one sound for Ada, but divided by Ben",
  ]
}

test "transcriptions that look the same are explained" {
  [line] = lines_for("K: \u{e3}\nK [Ben]: a\u{303}") else panic("one conflict")
  expect line.ends_with("whose letters differ only in their Unicode encoding")
}

test "an undone join is listed once for each place, with what's in its columns" {
  expect lines_for("K: m b a m b\nS: m b[H] a - -\nZ: m p a n d\nundone: mb") == [
    `join: dog: mb is left undone in columns 1-2, which have "m b" (K, S) and "m p" (Z)`,
    `join: dog: mb is left undone in columns 4-5, which have "m b" (K) and "n d" (Z)`,
  ]
}

test "a guess is listed" {
  expect lines_for("K: a\ncolumns: guessed")
    == ["guess: dog: some columns were lined up by their sounds, with no shared word to go by"]
}

test "researchers can disagree about a sound without sharing a word" {
  expect lines_for("K: mb a\nset: rain\nZ [Ben, Cy]: m - b u")
    == ["inventory: mb: one sound for Ada, but divided by Ben, Cy"]
}
