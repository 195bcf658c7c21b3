// Works out how free each word's sound is to leave the column that's being split. A split of
// someone else's sound doesn't change a researcher's line-up.
part of split

// Where a word's researchers let its sound go.
type Leeway = nowhere | like_part | any_part

// A word that has a sound in the column.
data Holder {
  row: Size,
  leeway: Leeway,
  // Whether it has no other sound in the window.
  is_alone: Bool,
  // Whether its sound is to be split, or is a part that an earlier pass has cut off.
  is_split_or_part: Bool,
}

// The words that have each of the column's sounds.
type Holders = Map<Text, List<Holder>>

data Researchers {
  // Those whose own sound is being split here. They have the lead whole in the column, or an
  // earlier pass has cut one of their sounds into the window's columns.
  splitting: Set<Text> = Set(),
  // Those who have already lined the column's sounds up with one of the parts.
  lined_up: Set<Text> = Set(),
}

// `recorded` is the rows before any split.
fn Plan.holders(self, rows: [Word], recorded: [Word], splits: Splits) -> Holders {
  column = @window.column
  researchers = @researchers(rows, recorded)
  var holders = Holders()
  for at, row in rows {
    if row.cells[column].is_empty() { continue }

    sound = word.spelling(row.cells[column])
    is_split_or_part = splits.has(sound)
      or has_new_cut_before(row, recorded[at], column)
      or has_new_cut_before(row, recorded[at], column + 1)
    holders.get_or_insert(sound, []).push(Holder {
      row: at,
      leeway: researchers.leeway(row),
      is_alone: not @window.has_other_sounds(row),
      is_split_or_part,
    })
  }

  holders
}

// Whether its sound may at least be split, or go under a part that it looks like.
fn Holder.is_free(self) -> Bool { @is_alone and @leeway is not :nowhere }

fn Researchers.leeway(self, row: Word) -> Leeway {
  if row.researchers.any(name => @lined_up.has(name) and not @splitting.has(name)) {
    return :nowhere
  }

  if row.researchers.any(name => @lined_up.has(name)) { :like_part } else { :any_part }
}

// A researcher has lined the column up by having a sound in another of the window's columns, unless
// an earlier pass has cut one of their sounds there.
fn Plan.researchers(self, rows: [Word], recorded: [Word]) -> Researchers {
  var researchers = Researchers {}, already_cut = Set<Text>()
  if @window.is_new() { return researchers }

  sound = @window.lead.sound()
  for at, row in rows {
    has_lead = word.spelling(row.cells[@window.column]) == sound
    is_cut = @window.has_parts_of_one_sound(row, recorded[at])
    if has_lead or is_cut { researchers.splitting.extend(row.researchers) }
    if is_cut { already_cut.extend(row.researchers) }
    if @window.has_other_sounds(row) { researchers.lined_up.extend(row.researchers) }
  }

  researchers.lined_up.remove_all(already_cut)
  @follow_shared_words(rows, edit researchers)
  researchers
}

// Whoever shares a word with someone who has lined the column up has lined it up too.
fn Plan.follow_shared_words(self, rows: [Word], edit researchers: Researchers) {
  var known = 0
  while known < researchers.lined_up.size {
    known = researchers.lined_up.size
    for row in rows {
      cell = row.cells[@window.column]
      lined_up_count = row.researchers.count(name => researchers.lined_up.has(name))
      if cell.is_empty() or not (0 < lined_up_count < row.researchers.size) { continue }

      // An m that's shared says nothing about which part of mb a p goes with.
      is_like_part = place_like(word.spelling(cell), @placements) is not none
      names = row.researchers.filter(name => not (is_like_part and researchers.splitting.has(name)))
      researchers.lined_up.extend(names)
    }
  }
}

fn Window.has_other_sounds(self, row: Word) -> Bool {
  row.cells[@start..@end].sum(cell => cell.size) > row.cells[@column].size
}

// Whether two of the word's sounds in the window were recorded as one.
fn Window.has_parts_of_one_sound(self, row: Word, recorded: Word) -> Bool {
  first = row.cells[@start..@end].find_where(cell => not cell.is_empty()) else return false
  any column in @start + first + 1..@end {
    not row.cells[column].is_empty() and has_new_cut_before(row, recorded, column)
  }
}

// Whether the left edge of the column falls inside a sound that was recorded whole.
fn has_new_cut_before(row: Word, recorded: Word, column: Size) -> Bool {
  letters_before = row.cells[..column].sum(cell => cell.size)
  var reached = 0
  for cell in recorded.cells {
    if reached >= letters_before { break }
    reached += cell.size
  }

  reached > letters_before
}
