import unicode
import ./rule_notation
import ./samples { DrawnSet, Position }

// Each split is written as the right side of its rule, such as "m [b]".
fn splits_of(declared: [Text]) -> Splits {
  lines = Set.of(declared).map(parts => {
    "split {parts.replace(" ", "").replace("[", "").replace("]", "")} = {parts}"
  })

  rule_notation.parse(lines.join("\n")).splits
}

// Puts one of the parts in brackets, if there's a head. One that's past the end wraps around.
fn with_head(parts: Str, head: Position?) -> Text {
  var words = parts.words().map(part => Text(part))
  if head is some(at) { words[at % words.size] = "[{words[at % words.size]}]" }
  words.join(" ")
}

fn after(splits: [Text], rows: [Text]) -> List<Text> {
  var aligned = samples.set_of(rows.map(row => row[..]))
  apply(edit aligned, splits_of(splits))
  samples.rows_of(aligned)
}

test "a split adds a column to every row" {
  expect after(["m b"], ["mb a mb", "p a -"]) == ["m b a m b", "p - a - -"]
  expect after(["m b w"], ["a mbw", "a -"]) == ["a m b w", "a - - -"]
  expect after(["m b"], ["mbw a", "m b"]) == ["mbw a", "m b"]
}

test "each tone stays on its letter" {
  expect after(["m b"], ["m[H]b a[L]", "mb[H] a"]) == ["m[H] b a[L]", "m b[H] a"]
  expect after(["ɛ ɛ"], ["ɛ[H]ɛ[L] ŋ[H]"]) == ["ɛ[H] ɛ[L] ŋ[H]"]
}

test "another word's sound goes under the part that it looks like, or else under the head" {
  expect after(["m [b]"], ["mb", "m", "b[H]", "p"]) == ["m b", "m -", "- b[H]", "- p"]
  expect after(["m b w"], ["mbw", "bw", "mb"]) == ["m b w", "- bw -", "mb - -"]
  expect after(["a [a]"], ["aa", "a"]) == ["a a", "- a"]
}

test "a sound looks like a part in spite of its marks, its modifier letters or a doubled letter" {
  expect after(["ŋ k"], ["ŋk o", "kʰ o[H]", "k o", "h o"])
    == ["ŋ k o", "- kʰ o[H]", "- k o", "h - o"]
  expect after(["m [b]"], ["mb", "m̩[H]", "mm", "bv", "mp"])
    == ["m b", "m̩[H] -", "mm -", "- bv", "- mp"]
}

test "a part that's spelled like a sound comes before one that only has its bare letters" {
  expect after(["a [ã]"], ["aã", "a", "ã", "aː"]) == ["a ã", "a -", "- ã", "- aː"]
  expect after(["k s w", "ŋ kʰ"], ["ksw", "ŋkʰ", "kʰ", "kː"])
    == ["k s w", "ŋ kʰ -", "- kʰ -", "kː - -"]
}

test "a modifier letter by itself only looks like the same one" {
  expect after(["ⁿ d"], ["ⁿd", "ⁿ", "dʰ", "ʼ"]) == ["ⁿ d", "ⁿ -", "- dʰ", "ʼ -"]
  expect after(["k [ʰ]"], ["kʰ", "kʷ", "ʼ"]) == ["k ʰ", "kʷ -", "- ʼ"]
}

test "the parts use the columns where other words already have them" {
  expect after(["m b"], ["mb - a", "m b a"]) == ["m b a", "m b a"]
  expect after(["m b"], ["- mb", "m b", "- m", "a m"]) == ["m b", "m b", "m -", "a m"]
  expect after(["m b"], ["mb - -", "m u b", "p - -"]) == ["m - b", "m u b", "p - -"]
  expect after(["m b"], ["- - mb -", "m b m b"]) == ["- - m b", "m b m b"]
  expect after(["mb w"], ["- mbw -", "m b w"]) == ["mb - w", "m b w"]
}

test "the parts use the columns of a word that divides the sound in another way" {
  expect after(["m b w"], ["mbw - a", "mb w a"]) == ["m b w a", "mb - w a"]
  expect after(["m b w"], ["- - mbw", "i m bw"]) == ["- m b w", "i m bw -"]
  expect after(["m b w"], ["mbw -", "m b"]) == ["m b w", "m b -"]
  expect after(["m b w"], ["- mbw", "b w"]) == ["m b w", "- b w"]
  expect after(["mb w"], ["mbw -", "m bw"]) == ["mb w", "m bw"]
  expect after(["m b w", "m b"], ["mbw -", "mb w"]) == ["m b w", "m b w"]
}

test "if two words offer their columns, the order of the rows doesn't choose between them" {
  expect after(["m b w"], ["m b", "mb w", "mbw -"]) == ["m - b", "mb - w", "m b w"]
  expect after(["m b w"], ["mb w", "m b", "mbw -"]) == ["mb - w", "m - b", "m b w"]
}

test "a gap that stands for some other sound isn't used" {
  expect after(["m b"], ["mb -", "mb w"]) == ["m b -", "m b w"]
  expect after(["m b"], ["mb - -", "a m b"]) == ["m b - -", "a - m b"]
  expect after(["m b"], ["mb -", "mb a", "m b"]) == ["m b -", "m b a", "m - b"]
}

test "sounds that correspond are split into the same columns" {
  splits: List<Text> = ["m [b]", "n [j]", "k w", "m [b] w"]
  expect after(splits, ["mb a", "nj a", "p a"]) == ["m b a", "n j a", "- p a"]
  expect after(splits, ["nj", "kw", "mb", "mbw"]) == ["n j -", "- k w", "m b -", "m b w"]
  expect after(splits, ["mb -", "nj -", "m b"]) == ["m b", "n j", "m b"]
}

test "each sound that's split in a column has a say, whichever row it's in" {
  splits: List<Text> = ["m b", "n [j]"]
  expect after(splits, ["nj", "mb", "m", "p"]) == ["n j", "m b", "m -", "- p"]
  expect after(splits, ["mb", "nj", "m", "p"]) == ["m b", "n j", "m -", "- p"]
  expect after(splits, ["nj -", "mb -", "m b"]) == ["n j", "m b", "m b"]
}

test "a shorter sound's parts go under those that they look like" {
  splits: List<Text> = ["m b w", "p w", "m [w]"]
  expect after(splits, ["mbw", "pw", "mw"]) == ["m b w", "p - w", "m - w"]
}

test "words with the same sound get the same columns, though only one has a gap beside it" {
  splits: List<Text> = each(["m [b]", "[b] w"], ["m b", "b w"])
  expect after(splits, ["mb w a", "m[H]b - a", "bw - a"]) == ["m b w a", "m[H] b - a", "- b w a"]
}

test "a common part takes one column, whatever the brackets and however many sounds there are" {
  expect after(["[m] b", "b [w]"], ["mb", "bw", "b", "w"]) == ["m b -", "- b w", "- b -", "- - w"]
  expect after(["m b", "m w", "b w"], ["mb", "mw", "bw"]) == ["m b -", "m - w", "- b w"]
  expect after(["a a", "i a"], ["aa", "ia"]) == ["a a", "i a"]
  expect after(["a i a", "i a u"], ["aia", "iau"]) == ["a i a -", "- i a u"]
}

test "the parts in brackets take one column if every rule has them, and no common part objects" {
  expect after(["n d [z]", "m [b] w"], ["ndz", "mbw", "f"]) == ["n d z -", "- m b w", "- - f -"]
  expect after(["m [b]", "[m] w", "n [d]"], ["mb", "mw", "nd"]) == ["m b", "m w", "n d"]
  expect after(["a [i]", "[i] a"], ["ai", "ia"]) == ["a i -", "- i a"]
}

test "if neither settles it, the sounds take the same columns" {
  expect after(["a i", "i a"], ["ai", "ia"]) == ["a i", "i a"]
  expect after(["m [b]", "p w"], ["mb", "pw", "f"]) == ["m b", "p w", "- f"]
}

test "a sound that's like no part follows a rule with brackets, or else goes under the leftmost" {
  rows: List<Text> = ["mp", "pw", "f"]
  expect after(["m p", "[p] w"], rows) == ["m p -", "- p w", "- f -"]
  expect after(["m b", "b w"], ["mb", "bw", "f"]) == ["m b -", "- b w", "f - -"]
}

test "tied sounds use the columns that are there, unless one of them then couldn't follow" {
  splits = cluster_splits(each(0, 1, 2))
  expect after(splits, ["m b w", "mb - -", "bw - -"]) == ["m b w", "m b -", "- b w"]
  expect after(splits, ["m b w", "- mb -", "- bw -"]) == ["m b w", "m b -", "- b w"]
  expect after(splits, ["n b", "nb -", "mby -"]) == ["n b -", "n b -", "m b y"]
  expect after(splits, ["m b w", "mbw - -", "nd - w"]) == ["m b w", "m b w", "n d w"]
  expect after(splits, ["m b", "mb -", "bw a"]) == ["m - - b", "m b - -", "- b w a"]
}

test "a tie doesn't take a sound away from the part that its researcher put it under" {
  expect after(cluster_splits(0), ["A: mb -", "B [Ben]: m b", "C [Ben]: py -"])
    == ["m - b", "m - b", "p y -"]
}

test "a part is split in its turn" {
  splits: List<Text> = ["m b", "mb w", "n j"]
  expect after(splits, ["mbw", "mb", "nj"]) == ["m b w", "m b -", "n j -"]
  expect after(splits, ["mbw -", "mb w"]) == ["m b w", "m b w"]
  expect after(splits, ["mbw - -", "m b w"]) == ["m b w", "m b w"]
}

test "splits divide their sounds everywhere, and no others" (drawn: DrawnSet, head: Position) {
  before = drawn.alignment()
  long = each("m b w", "mb w", "m b")
  splits = splits_of([with_head("m b", head), with_head(long, head)])
  var aligned = copy before
  apply(edit aligned, splits)

  expect samples.words_of(aligned) == samples.words_of(before)
  for at, row in before.words {
    var expected = List<Cell>()
    for cell in row.cells {
      if splits.has(word.spelling(cell)) {
        for letter in cell { expected.push([letter]) }
      } else if not cell.is_empty() {
        expected.push(cell)
      }
    }

    expect aligned.words[at].sounds() == expected
  }
}

test "a split only moves the sounds in its own column" (drawn: DrawnSet, head: Position) {
  before = drawn.alignment()
  splits = splits_of([with_head("m b", head), with_head("m b w", head)])
  var aligned = copy before
  apply(edit aligned, splits)

  moved = samples.moved_sounds(before.words, aligned.words, column => {
    before.words.any(row => splits.has(word.spelling(row.cells[column])))
  })

  expect moved is none
}

table Reflex | sound: Str | parts: Str {
  gap        | "-"        | ""
  m          | "m"        | ""
  n          | "n"        | ""
  b          | "b"        | ""
  w          | "w"        | ""
  f          | "f"        | ""
  mb         | "mb"       | "m b"
  nj         | "nj"       | "n j"
  bw         | "bw"       | "b w"
  pw         | "pw"       | "p w"
  mw         | "mw"       | "m w"
  mbw        | "mbw"      | "m b w"
}

// Any of the rules may have any part in brackets.
fn reflex_splits(heads: [Position?]) -> List<Text> {
  reflexes = Reflex.all.filter(reflex => not reflex.parts.is_empty())
  List.filled_by(reflexes.size, at => with_head(reflexes[at].parts, heads[at]))
}

test "the order of the rows makes no difference to a split" (
  words: [[Reflex; 2]; 4],
  heads: [Position?; 6],
) {
  rows = words.map(cells => "{cells[0].sound} {cells[1].sound} a")
  splits = reflex_splits(heads)
  expect after(splits, rows.reversed()).reversed() == after(splits, rows)
}

test "a sound or a part goes under a part that's the same, if its column has one" (
  column: [Reflex; 4],
  heads: [Position?; 6],
) {
  rows = column.map(reflex => "{reflex.sound} a")
  var aligned = samples.set_of(rows.map(row => row[..]))
  apply(edit aligned, splits_of(reflex_splits(heads)))

  for at, row in aligned.words {
    for place, cell in row.cells {
      guides = List.filled_by(column.size, other => other).filter(other => {
        other != at and column[other].parts != "" and aligned.words[other].cells.has(cell)
      })

      if cell.is_empty() or guides.is_empty() { continue }
      expect guides.any(other => aligned.words[other].cells[place] == cell)
    }
  }
}

// Sounds that overlap each other's letters, and gaps beside them, so that columns get shared.
type Overlapping = gap | m | b | w | p | mb | bw | pw | nd | mbw
type Researcher = ada | ben
data CrowdedRow { researcher: Researcher, sounds: [Overlapping; 3], gaps: [Bool; 3] }
data CrowdedRules { heads: [Position?; 5], long_parts: Position, is_left_out: [Bool; 2] }

fn CrowdedRow.cells(self) -> List<Text> {
  List.filled_by(3, at => if @gaps[at] or @sounds[at] is :gap { "-" } else { @sounds[at].name })
}

fn CrowdedRules.splits(self) -> Splits {
  var parts: List<Text> = ["m b", "b w", ["m b w", "mb w", "m bw"][@long_parts]]
  if not @is_left_out[0] { parts.push("p w") }
  if not @is_left_out[1] { parts.push("n d") }
  splits_of(List.filled_by(parts.size, at => with_head(parts[at], @heads[at])))
}

test "whatever the rules, words with one sound in one column get its parts in the same columns" (
  drawn: [CrowdedRow; 4],
  declared: CrowdedRules,
  other_researcher: Researcher,
) {
  // The last word is the first, with only one of its sounds.
  column = each(0..3)
  twin = CrowdedRow {
    ..drawn[0],
    researcher: other_researcher,
    gaps: [column != 0, column != 1, column != 2],
  }

  all = drawn[..] + [twin]
  rows = List.filled_by(all.size, at => {
    "L{at} [{all[at].researcher.name}]: {all[at].cells().join(" ")} a"
  })

  before = samples.set_of(rows.map(row => row[..]))
  splits = declared.splits()
  var aligned = copy before
  apply(edit aligned, splits)

  var seen = Map<(Int, Text), List<Int>>()
  for at, row in before.words {
    for place, cell in row.cells {
      sound = word.spelling(cell)
      if not splits.has(sound) { continue }

      found = samples.columns_of_sound(row, place, aligned.words[at])
      expect seen.get_or_insert((place, sound), found) == found
    }
  }
}

table Extra | text: Str {
  acute     | "\u{301}"
  caron     | "\u{30c}"
  syllabic  | "\u{329}"
  enclosed  | "\u{20dd}"
  aspirated | "ʰ"
  rounded   | "ʷ"
  long      | "ː"
  ejective  | "ʼ"
}

// One of the ways to write a letter that leave it looking the same.
data Dress { is_prenasalized: Bool, extras: [Extra?; 2], is_doubled: Bool, is_composed: Bool }

fn Dress.on(self, letter: Char) -> Text {
  extras = @extras.filter_map(extra => extra?.text).join("")
  text = "{if @is_prenasalized { "ⁿ" } else { "" }}{letter}{extras}"
    + if @is_doubled { "{letter}" } else { "" }
  if @is_composed { unicode.nfc(text) } else { text }
}

test "however a letter is dressed, it goes under the part that has it, or else under the head" (
  dress: Dress,
  last_part: Dress,
  head: Position,
) {
  parts = "n c {Dress { ..last_part, is_prenasalized: false }.on('w')}"
  letter = each('n', 'c', 'w', 's')
  var cells: List<Text> = ["-", "-", "-"]
  cells["ncw".char_list().find(letter) else head] = dress.on(letter)
  expect after([with_head(parts, head)], [parts.replace(" ", ""), dress.on(letter)])
    == [parts, cells.join(" ")]
}

// A cluster has a stop, and may have a nasal before it and a glide after it.
type Nasal = m | n
type Stop = b | d | p
type Glide = w | y
data Cluster { nasal: Nasal?, stop: Stop, glide: Glide? }

fn Cluster.cells(self) -> List<Text> { [@nasal?.name else "-", @stop.name, @glide?.name else "-"] }

fn Cluster.sound(self) -> Text { @cells().join("").replace("-", "") }

// Splits with the stop in brackets. A sound of three letters is cut at once, or in two steps.
fn cluster_splits(steps: Position) -> List<Text> {
  var splits = List<Text>()
  for stop in Stop.all.map(it => it.name) {
    for glide in Glide.all.map(it => it.name) { splits.push("[{stop}] {glide}") }
    for nasal in Nasal.all.map(it => it.name) {
      splits.push("{nasal} [{stop}]")
      for glide in Glide.all.map(it => it.name) {
        parts = ["{nasal} [{stop}] {glide}", "{nasal} [{stop}{glide}]", "[{nasal}{stop}] {glide}"]
        splits.push(parts[steps])
      }
    }
  }

  splits
}

// Returns the rows, without the columns that have only gaps.
fn without_empty_columns(rows: [List<Text>]) -> List<Text> {
  used = List.filled_by(rows[0].size, at => at).filter(at => rows.any(row => row[at] != "-"))
  rows.map(row => used.map(at => row[at]).join(" "))
}

test "with each stop in brackets, a column of clusters gets its stops in one column" (
  clusters: [Cluster; 4],
  steps: Position,
) {
  column = clusters[..each(2, 3, 4)]
  expect after(cluster_splits(steps), column.map(cluster => cluster.sound()))
    == without_empty_columns(column.map(cluster => cluster.cells()))
}

test "clusters with one stop get it in one column, wherever the brackets are" (
  nasals: [Bool; 3],
  glides: [Bool; 3],
) {
  column = List.filled_by(3, at => {
    Cluster {
      nasal: if nasals[at] { :m } else { none },
      stop: :b,
      glide: if glides[at] { :w } else { none },
    }
  })

  splits: List<Text> = [
    each("m b", "[m] b", "m [b]"),
    each("b w", "[b] w", "b [w]"),
    each("m b w", "m [bw]", "mb [w]"),
  ]

  // This is about columns with several sounds to split.
  if Set.of(column.filter(cluster => cluster.sound() != "b")).size < 2 { return }
  expect after(splits, column.map(cluster => cluster.sound()))
    == without_empty_columns(column.map(cluster => cluster.cells()))
}
