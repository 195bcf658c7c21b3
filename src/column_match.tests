import ./samples { DrawnSet }

// Draws a pair as =, and a column of just one side as < or >. A guess ends with a question mark.
fn picture(left: [Str], right: [Str]) -> Text {
  matching = match_columns(samples.set_of(left, "Ada"), samples.set_of(right, "Ben"))
  marks = matching.columns.map(origin => match origin {
    :both => "="
    :left => "<"
    :right => ">"
  })

  marks.join("") + if matching.is_guess { "?" } else { "" }
}

test "a shared word lines the columns up, whatever its gaps and tones" {
  expect picture(["S: - m u[H] a", "Z: i m u a"], ["S: m u - a", "K: b u l a"]) == "<==>="
}

test "a word that's divided differently is still shared" {
  expect picture(["S: mb w a"], ["S: m b w a"]) == "=>=="
  expect picture(["S: mb w a"], ["S: m bw a"]) == "==="
  expect picture(["S: m b w a"], ["S: mbw a"]) == "=<<="
}

test "the other words choose which half a sound is paired with" {
  expect picture(["S: mb a", "K: b a"], ["S: m b a"]) == ">=="
}

test "the halves of a sound stay side by side" {
  expect picture(["S: mb - a", "Z: mb w a"], ["S: m b a"]) == "=><="
}

test "columns that no shared word reaches are paired by a guess, if they're alike" {
  expect picture(["S: u - a", "Z: u l a"], ["S: u - a", "K: u d a"]) == "===?"
  expect picture(["S: - t u", "Z: i t u"], ["S: - t u", "K: n t u"]) == "<>=="
}

test "with no shared word, it's all a guess" {
  expect picture(["Z: i mv u l a"], ["S: m ɔ a"]) == "<==<=?"
  expect picture(["Z: ã"], ["S: t"]) == "<>?"
}

test "an alignment matches itself column for column" (drawn: DrawnSet) {
  aligned = drawn.alignment()
  expect match_columns(aligned, aligned)
    == Matching { columns: List.filled(aligned.width, Origin.both), is_guess: false }
}

test "each column of each side is placed once" (left: DrawnSet, right: DrawnSet) {
  columns = match_columns(left.alignment(), right.alignment()).columns
  expect columns.count(origin => origin is not :right) == left.width
  expect columns.count(origin => origin is not :left) == right.width
}
