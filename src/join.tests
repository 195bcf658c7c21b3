import ./samples { DrawnSet }
import ./word { Cell }

fn after(sounds: [Text], rows: [Str]) -> List<Text> {
  var aligned = samples.set_of(rows)
  apply(edit aligned, Finder.new(sounds))
  samples.rows_and_flags(aligned)
}

test "a join takes a column from every row, and keeps the tones on their letters" {
  expect after(["mb"], ["m[H] b a m b[L]", "m b a - p[H]"]) == ["m[H]b a mb[L]", "mb a p[H]"]
  expect after(["aa"], ["a[H] a[L] a"]) == ["a[H]a[L] a"]
  expect after(["mb"], ["m - b", "- - mb", "m b -"]) == ["mb", "mb", "mb"]
}

test "a join that would swallow another language's correspondence is flagged and left undone" {
  expect after(["mb"], ["m b a", "m p a"]) == ["m b a", "m p a", "undone mb"]
  expect after(["mb"], ["m - b", "- u -"]) == ["m - b", "- u -", "undone mb"]
  expect after(["mb"], ["m b", "m -", "- b"]) == ["m b", "m -", "- b", "undone mb"]
}

test "sounds that lie wholly between a join's parts block it, even if they're joined too" {
  expect after(["mb", "uu"], ["m - - b a", "- u u - a"]) == ["m - b a", "- uu - a", "undone mb"]
  expect after(["aa", "nd"], ["t a - - a", "t - n d -"]) == ["t a - a", "t - nd -", "undone aa"]
  expect after(["mb"], ["m - - b", "- m b -"]) == ["m - b", "- mb -", "undone mb"]
}

test "a third word doesn't clear the way past sounds that lie between a word's parts" {
  expect after(["mb"], ["m - b", "- mb -", "m b -"]) == ["m - b", "- mb -", "m b -", "undone mb"]
  expect after(["mb", "nd"], ["m b -", "- u -", "n - d"])
    == ["m b -", "- u -", "n - d", "undone mb", "undone nd"]

  // Joining nd would put uu under b, and mb would then take it in.
  expect after(["mb", "nd", "uu"], ["m - - b", "- u u -", "- n - d"])
    == ["m - b", "- uu -", "- n d", "undone mb", "undone nd"]
}

test "sounds that share a column with a join's parts don't lie wholly between them" {
  expect after(["mb", "nd"], ["m - b u", "- n d u"]) == ["mb u", "nd u"]
  expect after(["mbw"], ["m b w", "- p -"]) == ["mbw", "p"]
}

test "a rule that changes no word doesn't clear the way for a join" {
  rows = ["m b a", "nd - a", "- t a"]
  expect after(["mb"], rows) == ["m b a", "nd - a", "- t a", "undone mb"]
  expect after(["mb", "nd"], rows) == ["m b a", "nd - a", "- t a", "undone mb"]
}

test "a word that has the sound whole is one of the other words" {
  expect after(["mb"], ["m b", "mb -", "t -"]) == ["mb", "mb", "t"]
  expect after(["mb"], ["m b", "mb -", "- t"]) == ["m b", "mb -", "- t", "undone mb"]
  expect after(["mb"], ["m - b", "- mb -"]) == ["m - b", "- mb -", "undone mb"]
}

test "a join that's blocked in one place is still made in another" {
  expect after(["mb"], ["m b a m b", "m p a m b"]) == ["m b a mb", "m p a mb", "undone mb"]
}

test "joins that would block each other are made together" {
  expect after(["mb", "mp"], ["m b", "m p"]) == ["mb", "mp"]
  expect after(["mb", "mp"], ["m b", "m p", "n t"])
    == ["m b", "m p", "n t", "undone mb", "undone mp"]
}

test "the leftmost join is made first, and the longest of those" {
  expect after(["mb", "bw"], ["m b w"]) == ["mb w"]
  expect after(["mb", "mbw"], ["m b w", "m bw -"]) == ["mbw", "mbw"]
  expect after(["mb", "mbw"], ["m b w", "m b a"]) == ["mb w", "mb a", "undone mbw"]
}

test "a blocked join isn't flagged once an overlapping one has taken one of its parts" {
  expect after(["mb", "bw"], ["m b w", "n t -"]) == ["m bw", "n t"]
}

test "a flag stays until its join is made" {
  var aligned = samples.set_of(["m b", "m p"])
  apply(edit aligned, Finder.new(["mb"]))
  apply(edit aligned, Finder.new(["nd"]))
  expect aligned.undone_joins == ["mb"]
  apply(edit aligned, Finder.new(["mb", "mp"]))
  expect aligned.undone_joins.is_empty()
}

// The columns in which either word has a sound.
fn pairs(a: Word, b: Word) -> List<(Cell, Cell)> {
  List
    .filled_by(a.cells.size, column => (a.cells[column], b.cells[column]))
    .filter(((x, y)) => x.size + y.size > 0)
}

test "words with nothing to join keep their sounds and their correspondences" (drawn: DrawnSet) {
  before = drawn.alignment()
  sound = each("mb", "mbw", "aa")
  var aligned = copy before
  apply(edit aligned, Finder.new([sound]))

  expect samples.words_of(aligned) == samples.words_of(before)
  bystanders = List
    .filled_by(before.words.size, at => at)
    .filter(at => not before.words[at].spelling().contains(sound))
  for a in bystanders {
    for b in bystanders {
      expect pairs(aligned.words[a], aligned.words[b]) == pairs(before.words[a], before.words[b])
    }
  }
}

test "sounds that aren't fused stay lined up, even in a word that's joined elsewhere" (
  drawn: DrawnSet,
) {
  before = drawn.alignment()
  var aligned = copy before
  apply(edit aligned, Finder.new(["mb", "mbw", "ma", "pa", "aw", "bb"]))
  expect samples.moved_sounds(before.words, aligned.words, _ => false) is none
}

test "a rule for a sound that no word has divided changes nothing" (drawn: DrawnSet) {
  before = drawn.alignment()
  idle = each("mb", "mbw")
  if not still_divided(before, [idle]).is_empty() { return }

  sounds: List<Text> = ["ma", "ba", "pa", "wa", "am", "ab", "ap", "aw", "aa", "mp", "pm", "bw"]
  var without_rule = copy before, with_rule = copy before
  apply(edit without_rule, Finder.new(sounds))
  apply(edit with_rule, Finder.new(sounds + [idle]))
  expect with_rule == without_rule
}

test "a join is flagged exactly if it's left undone, and a second try changes nothing" (
  drawn: DrawnSet,
) {
  var aligned = drawn.alignment()
  apply(edit aligned, Finder.new(["mb", "bw"]))
  for (sound, divided) in [("mb", " m b "), ("bw", " b w ")] {
    is_left = aligned.words.any(row => {
      " {row.sounds().map(cell => word.spelling(cell)).join(" ")} ".contains(divided)
    })

    expect aligned.undone_joins.has(sound) == is_left
  }

  var again = copy aligned
  apply(edit again, Finder.new(["mb", "bw"]))
  expect again == aligned
}

// Returns each row of five columns that has these sounds in order, and otherwise gaps.
fn spreads(sounds: Str, width: Int = 5) -> List<Text> {
  if sounds.is_empty() { return ["- ".repeat(width)] }
  if width == 0 { return [] }

  (first, rest) = sounds.cut(' ')
  spreads(rest else "", width - 1).map(row => "{first} {row}")
    + spreads(sounds, width - 1).map(row => "- {row}")
}

fn lie_between(inner: [Int], parts: [Int]) -> Bool {
  not inner.is_empty() and inner.all(column => {
    not parts.has(column) and parts.any(part => part < column) and parts.any(part => part > column)
  })
}

fn takes_in_from_between(rows: [Str], joins: Finder) -> Bool {
  before = samples.set_of(rows)
  var aligned = copy before
  apply(edit aligned, joins)
  for column in 0..aligned.width {
    found = List.filled_by(rows.size, at => {
      samples.columns_of_sound(aligned.words[at], column, before.words[at])
    })

    if found.any(parts => found.any(other => lie_between(other, parts))) { return true }
  }

  false
}

test "no series of joins takes in a sound that lay wholly between the parts of another" {
  set_time_limit(120s)
  joins = Finder.new(["mb", "bw", "mbw", "nd", "uu"])
  outer = each(spreads("m b") + spreads("m b w"))
  inner = each(spreads("u") + spreads("mb") + spreads("u u") + spreads("m b"))
  thirds = [inner] + spreads("n d") + spreads("m b")
  expect thirds.filter(third => takes_in_from_between([outer, inner, third], joins)) == []
}
