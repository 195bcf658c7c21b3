// Works out which columns of two researchers' alignments correspond.
//
// A word that both have recorded is the evidence: columns correspond if they hold the same letters
// of it, however each researcher divides it. Columns with no such evidence are paired by a guess.
import ./alignment { Alignment }
import ./alphabet
import ./word { Word }

// Where a column of the merged alignment comes from.
pub type Origin = both | left | right

pub data Matching { columns: List<Origin>, is_guess: Bool }

// A language's sound in one of the left's columns.
pub data Reading { language: Text, sound: Text, column: Size }

// Sounds of the left that may yet move to any of its columns `start..end`, since they were recorded
// in one column with `whole_sounds`, which are divided there.
pub data LooseColumn { start: Size, end: Size, readings: Set<Reading>, whole_sounds: Set<Text> }

pub fn match_columns(left: Alignment, right: Alignment, loose: [LooseColumn] = []) -> Matching {
  evidence = gather_evidence(left, right, loose)
  moves = best_moves(evidence)
  var columns = List<Origin>(), is_guess = evidence.shared_letters.is_empty(), i = 0, j = 0
  while i < left.width or j < right.width {
    origin = moves[i][j]
    if origin is :both and evidence.is_guess(i, j) { is_guess = true }
    if origin is not :right { i += 1 }
    if origin is not :left { j += 1 }
    columns.push(origin)
  }

  Matching { columns, is_guess }
}

data Column {
  sounds: Set<Text>,
  letters: Set<Char>,
  kinds: Set<Kind>,
  word_count: Int,
  has_shared_word: Bool = false,
}

type Kind = vowel | consonant

// `shared_letters` counts the letters of shared words that a left and a right column both hold. A
// loose letter counts wherever it could go, but in `unmoved_letters` only where it stands.
data Evidence {
  left: List<Column>,
  right: List<Column>,
  shared_letters: Map<(Int, Int), Int> = Map(),
  unmoved_letters: Map<(Int, Int), Int> = Map(),
}

fn gather_evidence(left: Alignment, right: Alignment, loose: [LooseColumn]) -> Evidence {
  var evidence = Evidence { left: columns_of(left), right: columns_of(right) }
  readings = left.words.group_by(row => row.identity())
  for row in right.words {
    candidates = readings.get(row.identity()) else continue
    partner = candidates.max_by(candidate => closeness(candidate, row)) else continue
    right_columns = column_of_each_letter(row)
    for at, i in column_of_each_letter(partner) {
      j = right_columns[at]
      sound = word.spelling(partner.cells[i])
      var pairs = Set.of([(i, j)])
      for column in loose {
        if column.readings.has(Reading { language: row.language, sound, column: i }) {
          pairs.extend(evidence.loose_pairs(column, j))
        }
      }

      evidence.unmoved_letters.increment((i, j))
      for pair in pairs {
        evidence.shared_letters.increment(pair)
        evidence.left[pair.0].has_shared_word = true
        evidence.right[pair.1].has_shared_word = true
      }
    }
  }

  evidence
}

// Returns the pairs that a loose letter speaks for, if the right has it in column j. Unless that
// column has the sound whole, it may be just one part, with the others beside it.
fn Evidence.loose_pairs(self, loose: LooseColumn, j: Int) -> List<(Int, Int)> {
  count = loose.end - loose.start
  var pairs = List.filled_by(count, at => (loose.start + at, j))
  if @right[j].sounds.has_any(loose.whole_sounds) { return pairs }

  for i in loose.start..loose.end {
    parts =
      @left[i].sounds.keys().filter(sound => loose.whole_sounds.any(whole => whole.contains(sound)))
    for near in max(j - count + 1, 0)..min(j + count, @right.size) {
      if parts.any(part => @right[near].sounds.has(part)) { pairs.push((i, near)) }
    }
  }

  pairs
}

// An earlier merge may have kept several readings of a word, and the closest is the best evidence.
fn closeness(a: Word, b: Word) -> (Bool, Bool, Bool) {
  (a.sounds() == b.sounds(), a.researchers.any(name => b.researchers.has(name)), a.cells == b.cells)
}

fn column_of_each_letter(row: Word) -> List<Int> {
  var columns = List<Int>()
  for column, cell in row.cells { columns.grow_by(cell.size, column) }
  columns
}

fn columns_of(aligned: Alignment) -> List<Column> {
  List.filled_by(aligned.width, column => {
    sounds = aligned.sounds_in(column).keys()
    Column {
      sounds: Set.of(sounds),
      letters: Set.of(sounds.flat_map(sound => sound.char_list())),
      kinds: Set.of(sounds.map(sound => kind_of(sound))),
      word_count: aligned.words.count(row => not row.cells[column].is_empty()),
    }
  })
}

fn kind_of(sound: Str) -> Kind {
  if alphabet.is_vowel_sound(sound) { :vowel } else { :consonant }
}

// Two columns that are all gaps claim nothing.
fn Evidence.is_guess(self, i: Int, j: Int) -> Bool {
  not @shared_letters.has((i, j)) and not @left[i].sounds.is_empty()
}

// A later field only breaks ties in the earlier ones. `neighbors` counts the unpaired columns that
// stay beside the other half of their sound, as b does when mb is paired with the m of "m b".
// `word_count` sends mb to the half where most words have a sound.
data Score {
  shared_letters: Int = 0,
  neighbors: Int = 0,
  unmoved_letters: Int = 0,
  likeness: Int = 0,
  word_count: Int = 0,
}

Score is Ordered

fn Score.plus(self, other: Score) -> Score {
  Score {
    shared_letters: @shared_letters + other.shared_letters,
    neighbors: @neighbors + other.neighbors,
    unmoved_letters: @unmoved_letters + other.unmoved_letters,
    likeness: @likeness + other.likeness,
    word_count: @word_count + other.word_count,
  }
}

table Likeness | points: Int {
  unlike       | 0
  same_kind    | 1
  same_letter  | 2
  same_sound   | 3
}

fn likeness(a: Column, b: Column) -> Likeness {
  if a.sounds.has_any(b.sounds) or a.sounds == b.sounds { return :same_sound }
  if a.letters.has_any(b.letters) { return :same_letter }
  if a.kinds.has_any(b.kinds) { :same_kind } else { :unlike }
}

// Returns none if nothing suggests that the columns correspond. If a shared word speaks against it,
// only a sound that they have in common will do.
fn Evidence.pair_score(self, i: Int, j: Int) -> Score? {
  alike = likeness(@left[i], @right[j])
  if @shared_letters.get((i, j)) is some(shared_letters) {
    word_count = @left[i].word_count + @right[j].word_count
    unmoved_letters = @unmoved_letters.get((i, j)) else 0
    return Score { shared_letters, unmoved_letters, likeness: alike.points, word_count }
  }

  is_doubtful = @left[i].has_shared_word
    or @right[j].has_shared_word
    or is_beside_whole(@left, i, @right, j)
    or is_beside_whole(@right, j, @left, i)
  if alike is :unlike or (is_doubtful and alike is not :same_sound) { return none }
  Score { likeness: alike.points }
}

// Whether column j has half of a sound that's whole beside column i, as "m b" has under "mb w".
fn is_beside_whole(wholes: [Column], i: Int, halves: [Column], j: Int) -> Bool {
  (i > 0 and j > 0 and spell_one_of(halves[j - 1], halves[j], wholes[i - 1]))
    or (i + 1 < wholes.size
      and j + 1 < halves.size
      and spell_one_of(halves[j], halves[j + 1], wholes[i + 1]))
}

fn spell_one_of(first: Column, second: Column, whole: Column) -> Bool {
  whole.sounds.any(sound => first.sounds.any(half => {
    sound.strip_prefix(half) is some(rest) and second.sounds.has(rest)
  }))
}

fn Evidence.neighbor_score(self, before: (Int, Int), after: (Int, Int)) -> Score {
  Score { neighbors: if @shared_letters.has(before) or @shared_letters.has(after) { 1 } else { 0 } }
}

// The Needleman-Wunsch table, filled from the end. Entry [i][j] is the best next column once i
// columns of the left and j of the right are placed. A tie goes to a pair, and then to the left.
fn best_moves(evidence: Evidence) -> List<List<Origin>> {
  rows = evidence.left.size
  columns = evidence.right.size
  var moves = List.filled(rows + 1, List.filled(columns + 1, Origin.both))
  var below = List.filled(columns + 1, Score {}), scores = List.filled(columns + 1, Score {})
  for i in reverse 0..rows + 1 {
    for j in reverse 0..columns + 1 {
      var best: (Score, Origin)? = none
      if i < rows and j < columns and evidence.pair_score(i, j) is some(pair) {
        consider(edit best, pair.plus(below[j + 1]), :both)
      }

      if i < rows {
        consider(edit best, evidence.neighbor_score((i, j - 1), (i, j)).plus(below[j]), :left)
      }

      if j < columns {
        consider(edit best, evidence.neighbor_score((i - 1, j), (i, j)).plus(scores[j + 1]), :right)
      }

      if best is some((score, origin)) {
        scores[j] = score
        moves[i][j] = origin
      }
    }

    swap(edit below, edit scores)
  }

  moves
}

fn consider(edit best: (Score, Origin)?, score: Score, origin: Origin) {
  if best is some((highest, _)) and highest >= score { return }
  best = (score, origin)
}
