// Chooses where each sound of a column goes, once a split's columns are laid out.
part of split

// So many of a sound's letters, and the new column that they go in.
data Piece { place: Size, size: Size }

// The researchers who have the lead whole in its column, and those who have already lined that
// column's other sounds up with one of the parts.
data Researchers { whole: Set<Text>, lined_up: Set<Text> }

// Returns, for each word, how many of its letters go in each new column when the column is split.
fn Window.sizes(
  self,
  rows: [Word],
  recorded: [Word],
  placements: [Placement],
  splits: Splits,
) -> List<List<Size>> {
  sounds = rows.map(row => word.spelling(row.cells[@column]))
  researchers = @researchers(rows, recorded, pieces_by_sound(sounds, placements))

  // A split that no word makes here is no guide for other sounds.
  holders = @holders(rows)
  made = placements.filter(placed => @is_made(placed, holders[placed.split.sound()], researchers))
  own_pieces = pieces_by_sound(sounds, made)
  head = head_place(made)
  moves =
    List.filled_by(rows.size, at => @move(rows[at], own_pieces.get(sounds[at]), head, researchers))

  // A sound that's to be split, or a part of one that was, stays in every word if it stays in one.
  var held = Set<Text>()
  for at, row in rows {
    if moves[at] is none and @is_split_or_part(row, recorded[at], splits) { held.add(sounds[at]) }
  }

  List.filled_by(rows.size, at => {
    var sizes = @kept_sizes(rows[at])
    pieces = moves[at] else return sizes
    if held.has(sounds[at]) and @is_split_or_part(rows[at], recorded[at], splits) { return sizes }

    sizes[@kept_place()] = 0
    for piece in pieces { sizes[piece.place] = piece.size }
    sizes
  })
}

// A sound is split in all the words that have it, or else left for a later step in all.
fn Window.is_made(self, placed: Placement, holders: [Word], researchers: Researchers) -> Bool {
  free_count = holders.count(row => @is_free(row, researchers))
  if free_count == holders.size { return true }
  if not holders.all(row => @has_way(row, placed)) { return false }

  // A later step will find the columns of the lead's own parts, and place what's under the sound.
  if placed.split.parts.all(part => @lead.parts.has(part)) { return false }

  // A later step could miss a tie. But a sound only leaves its own column if its researchers allow.
  is_in_place = placed.places[0] <= @kept_place() <= placed.places[placed.places.size - 1]
  if placed.role is :tied {
    return is_in_place or holders.all(row => researchers.allow_moving(row))
  }

  is_in_place and free_count > 0
}

// Returns the words that have each of the column's sounds.
fn Window.holders(self, rows: [Word]) -> Map<Text, List<Word>> {
  rows.group_by(row => word.spelling(row.cells[@column]))
}

// Returns where a sound goes that looks like no part. Tied splits can have their heads in different
// columns. Between two of one shape, it follows one with brackets, and else the one on the left.
fn head_place(made: [Placement]) -> Size {
  guides = made.filter(placed => placed.role is not :follower)
  guide = guides.min_by(placed => {
    (placed.split.shape(), not placed.split.has_brackets, placed.places[placed.split.head])
  }) else panic("the lead's split is always made")

  guide.places[guide.split.head]
}

// Returns where the word's sound goes, or none if it stays. `is_made` has decided for one that's in
// several pieces.
fn Window.move(
  self,
  row: Word,
  own: List<Piece>?,
  head: Size,
  researchers: Researchers,
) -> List<Piece>? {
  is_free = @is_free(row, researchers)
  if own is some(pieces) {
    return if is_free or pieces.size > 1 { pieces } else { none }
  }

  if not is_free or row.researchers.any(name => researchers.lined_up.has(name)) { return none }
  [Piece { place: head, size: row.cells[@column].size }]
}

// Whether the word's sound in the column is to be split, or is a part that a split has cut off.
fn Window.is_split_or_part(self, row: Word, recorded: Word, splits: Splits) -> Bool {
  if row.cells[@column].is_empty() { return false }
  if splits.has(word.spelling(row.cells[@column])) { return true }

  recorded_cuts = letters_before_each(recorded.cells)
  letters_before_each(row.cells)[@column..=@column + 1].any(cut => not recorded_cuts.has(cut))
}

// Whether the word has a sound in the column that may move or be split.
fn Window.is_free(self, row: Word, researchers: Researchers) -> Bool {
  not row.cells[@column].is_empty()
    and not @has_other_sounds(row.cells)
    and researchers.allow_moving(row)
}

// A split of someone else's sound doesn't change a researcher's line-up.
fn Researchers.allow_moving(self, row: Word) -> Bool {
  row.researchers.all(name => @whole.has(name) or not @lined_up.has(name))
}

// A researcher has lined the column up by having a sound in another of the parts' columns, or by
// sharing a word with someone who has. That doesn't go for one whose sound an earlier split has cut
// into these columns, as `recorded` shows, which is the rows before any split.
fn Window.researchers(
  self,
  rows: [Word],
  recorded: [Word],
  own_pieces: Map<Text, List<Piece>>,
) -> Researchers {
  var whole = Set<Text>(), lined_up = Set<Text>(), already_cut = Set<Text>()
  if @is_new() { return Researchers { whole, lined_up } }

  sound = @lead.sound()
  for at, row in rows {
    if word.spelling(row.cells[@column]) == sound { whole.extend(row.researchers) }
    if not @has_other_sounds(row.cells) { continue }

    lined_up.extend(row.researchers)
    if @has_new_cut(row.cells, recorded[at].cells) { already_cut.extend(row.researchers) }
  }

  lined_up.remove_all(already_cut)
  whole.add_all(already_cut)
  var known = 0
  while known < lined_up.size {
    known = lined_up.size
    for row in rows {
      cell = row.cells[@column]
      if cell.is_empty() or not row.researchers.any(name => lined_up.has(name)) { continue }

      // An m that's shared says nothing about which part of mb a p goes with.
      has_own_place = own_pieces.has(word.spelling(cell))
      lined_up.extend(row.researchers.filter(name => not (has_own_place and whole.has(name))))
    }
  }

  Researchers { whole, lined_up }
}

fn Window.has_new_cut(self, cells: [Cell], recorded: [Cell]) -> Bool {
  cuts = letters_before_each(cells)[@start..=@end]
  recorded_cuts = letters_before_each(recorded)
  cuts.any(cut => cuts[0] < cut < cuts[cuts.size - 1] and not recorded_cuts.has(cut))
}

// The last item counts all the letters.
fn letters_before_each(cells: [Cell]) -> List<Int> {
  var counts: List<Int> = [0]
  for at, cell in cells { counts.push(counts[at] + cell.size) }
  counts
}

fn Window.has_other_sounds(self, cells: [Cell]) -> Bool {
  cells[@start..@end].sum(cell => cell.size) > cells[@column].size
}

// Returns where each sound goes that's split, or that looks like a part of one that is.
fn pieces_by_sound(sounds: [Text], placements: [Placement]) -> Map<Text, List<Piece>> {
  Map.of_pairs(Set.of(sounds).keys().filter_map(sound => (sound, try pieces_of(sound, placements))))
}

fn pieces_of(sound: Str, placements: [Placement]) -> List<Piece>? {
  if sound.is_empty() { return none }
  if placements.first_where(placed => placed.split.sound() == sound) is some(own) {
    return List.filled_by(own.places.size, at => {
      Piece { place: own.places[at], size: own.split.parts[at].char_count() }
    })
  }

  [Piece { place: try place_like(sound, placements), size: sound.char_count() }]
}
