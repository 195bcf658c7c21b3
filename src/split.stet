// Divides sounds into their parts, and gives each part a column.
import ./alignment { Alignment, keeps_rows }
import ./runs { spells }
import ./word { Cell, Word }

// Other words' sounds line up with the part at `head`, unless they look like another part.
pub data Split { parts: List<Text>, head: Size } where parts.size >= 2, head < parts.size

pub fn Split.sound(self) -> Text { @parts.join("") }

// Each sound that's to be split, with its split.
pub type Splits = Map<Text, Split>

// How the split of one of a column's sounds, `lead`, is laid out. The columns `start..end` become
// `count` columns, of which `places` are those of its parts, and `kept` those that were there.
data Layout {
  lead: Split,
  start: Size,
  end: Size,
  count: Size,
  places: List<Size>,
  kept: List<Size>,
}

// A sound that's split along with the lead, or the lead itself, and the new column of each part.
data Placement { split: Split, places: List<Size> }

// So many of a sound's letters, and the new column that they go in.
data Piece { place: Size, size: Size }

// The researchers who have the lead whole in its column, and those who have already lined that
// column's other sounds up with one of the parts.
data Researchers { whole: Set<Text>, lined_up: Set<Text> }

// Whether some word has a sound in this column that's to be split.
spec fn has_split_at(rows: [Word], column: Int, splits: Splits) -> Bool {
  any row in rows {
    0 <= column < row.cells.size and any sound, _ in splits { spells(row.cells[column], sound) }
  }
}

pub spec fn has_split(aligned: Alignment, splits: Splits) -> Bool {
  any column in 0..aligned.width { has_split_at(aligned.words, column, splits) }
}

pub fn apply(edit aligned: Alignment, splits: Splits) {
  claim keeps_rows(old aligned, aligned)
  claim not has_split(aligned, splits) and aligned.width >= (old aligned).width
  claim if not has_split(old aligned, splits) { aligned.words == (old aligned).words }
  claim every sound: Text {
    aligned.undone_joins.has(sound)
      == ((old aligned).undone_joins.has(sound) and not splits.has(sound))
  }

  recorded = copy aligned.words
  var column = 0
  while column < aligned.width {
    invariant aligned.width >= (old aligned).width
      and aligned.undone_joins == (old aligned).undone_joins
    invariant every earlier in 0..column { not has_split_at(aligned.words, earlier, splits) }
    invariant has_split(old aligned, splits) or aligned == old aligned

    found = splits_in(aligned, column, splits)
    if found.is_empty() {
      column += 1
      continue
    }

    layout = lay_out(aligned, column, found)
    sizes = layout.sizes(aligned.words, recorded, column, layout.placements(found, splits))
    aligned.redivide(layout.start, layout.end, layout.count, sizes)
    column = layout.start  // A part may have a split of its own.
  }

  // Splitting a sound withdraws an earlier attempt to join it.
  aligned.undone_joins.retain(sound => not splits.has(sound))
}

// Returns the splits of the column's sounds, in an order that doesn't depend on the rows'. The
// longest come first, and of those, one whose brackets choose a later part.
fn splits_in(aligned: Alignment, column: Size, splits: Splits) -> List<Split> {
  claim (result.size > 0) == has_split_at(aligned.words, column, splits)

  found: List<Split> = aligned.words.filter_map(row => splits.get(word.spelling(row.cells[column])))
  Set.of(found).keys().sorted_by(split => {
    (-split.sound().char_count(), -split.parts.size, -split.head, split.sound())
  })
}

// The first split leads, unless only another with as many parts can use columns that are there.
fn lay_out(aligned: Alignment, column: Size, found: [Split]) -> Layout {
  claim result.start <= column and result.count >= result.end - result.start

  for split in found {
    if split.parts.size < found[0].parts.size { continue }
    if existing_columns(aligned, column, split) is some(layout) { return layout }
  }

  new_columns(column, found[0])
}

fn new_columns(column: Size, lead: Split) -> Layout {
  count = lead.parts.size
  Layout { lead, start: column, end: column + 1, count, places: first_columns(count), kept: [0] }
}

fn first_columns(count: Size) -> List<Size> { List.filled_by(count, at => Size(at)) }

// If other words have the parts already, as when "mb -" stands over "m b", they share the columns.
fn existing_columns(aligned: Alignment, column: Size, lead: Split) -> Layout? {
  claim if result is some(layout) {
    layout.start <= column and layout.count >= layout.end - layout.start
  }

  sound = lead.sound()
  holders = aligned.words.filter(row => word.spelling(row.cells[column]) == sound)
  var low = column, high = column + 1
  while low > 0 and holders.all(row => row.cells[low - 1].is_empty()) { low -= 1 }
  while high < aligned.width and holders.all(row => row.cells[high].is_empty()) { high += 1 }

  for start in reverse low..column + 1 {
    places = find_parts(aligned, start, high, lead.parts) else continue
    count = places[places.size - 1] + 1
    if places[0] == 0 and column < start + count {
      return Layout { lead, start, end: start + count, count, places, kept: first_columns(count) }
    }
  }

  // Failing that, a word may have some of the sound's letters in other parts, as "mb w" has of mbw.
  var layouts = List<Layout>()
  for start in low..=column {
    for end in max(start + 2, column + 1)..=high {
      layouts.extend(aligned.words.filter_map(row => beside(row.cells, start, end, lead)))
    }
  }

  layouts.max_by(
    layout => (layout.end - layout.start, -layout.count, layout.start, layout.places[..])
  )
}

// Puts each part in the column where this word has its first letter, and adds a column if there's
// none or it's taken. Returns none unless the word's sounds `start..end` all overlap the lead.
fn beside(cells: [Cell], start: Size, end: Size, lead: Split) -> Layout? {
  if cells[start].is_empty() or cells[end - 1].is_empty() { return none }

  var reached = try overlap(cells[start..end], lead.sound().char_list())
  offsets = List.filled_by(lead.parts.size, at => lead.parts[..at].sum(part => part.char_count()))
  var places = first_columns(offsets.count(offset => offset < reached))
  var kept = List<Size>(), count = places.size
  for cell in cells[start..end] {
    reached += cell.size
    starting = offsets[places.size..].count(offset => offset < reached)
    kept.push(count)
    for at in 0..starting { places.push(count + at) }
    count += max(starting, 1)
  }

  while places.size < offsets.size {
    places.push(count)
    count += 1
  }

  Layout { lead, start, end, count, places, kept }
}

// Returns the letter of `sound` at which the cells begin, if they're spelled like it and the first
// and last both have some of it. That's negative if they begin before it, as "nd z" does for dz.
fn overlap(cells: [Cell], sound: [Char]) -> Int? {
  letters = word.letters_in(cells).map(letter => letter.char)
  before_last = letters.size - cells[cells.size - 1].size
  for offset in 1 - cells[0].size..sound.size - before_last {
    low = max(offset, 0)
    high = min(offset + letters.size, sound.size)
    if sound[low..high] == letters[low - offset..high - offset] { return offset }
  }

  none
}

// Gives each part in turn the next column in `start..end` that has it, or the beginning of it.
fn find_parts(aligned: Alignment, start: Size, end: Size, parts: [Text]) -> List<Size>? {
  var places = List<Size>()
  for column in start..end {
    if aligned.words.any(row => begins(parts[places.size], row.cells[column])) {
      places.push(column - start)
      if places.size == parts.size { return places }
    }
  }

  none
}

fn begins(text: Str, cell: Cell) -> Bool {
  not cell.is_empty() and text.starts_with(word.spelling(cell))
}

// A researcher has lined the column up by having a sound in another of the parts' columns, or by
// sharing a word with someone who has. That doesn't go for one whose sound an earlier split has cut
// into these columns, as `recorded` shows, which is the rows before any split.
fn Layout.researchers(
  self,
  rows: [Word],
  recorded: [Word],
  column: Size,
  placements: [Placement],
) -> Researchers {
  var whole = Set<Text>(), lined_up = Set<Text>(), already_cut = Set<Text>()
  if @end - @start == 1 { return Researchers { whole, lined_up } }

  sound = @lead.sound()
  for at, row in rows {
    if word.spelling(row.cells[column]) == sound { whole.extend(row.researchers) }
    if not @has_other_sounds(row.cells, column) { continue }

    lined_up.extend(row.researchers)
    if @has_new_cut(row.cells, recorded[at].cells) { already_cut.extend(row.researchers) }
  }

  lined_up.remove_all(already_cut)
  whole.add_all(already_cut)
  var known = 0
  while known < lined_up.size {
    known = lined_up.size
    for row in rows {
      cell = row.cells[column]
      if cell.is_empty() or not row.researchers.any(name => lined_up.has(name)) { continue }

      // An m that's shared says nothing about which part of mb a p goes with.
      has_own_place = own_pieces(cell, placements) is not none
      lined_up.extend(row.researchers.filter(name => not (has_own_place and whole.has(name))))
    }
  }

  Researchers { whole, lined_up }
}

fn Layout.has_new_cut(self, cells: [Cell], recorded: [Cell]) -> Bool {
  cuts = letters_before_each(cells)[@start..=@end]
  recorded_cuts = letters_before_each(recorded)
  cuts.any(cut => cuts[0] < cut < cuts[cuts.size - 1] and not recorded_cuts.has(cut))
}

// The last item counts all the letters.
fn letters_before_each(cells: [Cell]) -> List<Int> {
  var counts: List<Int> = [0]
  for at, cell in cells { counts.push(counts[at] + cell.size) }
  counts
}

fn Layout.has_other_sounds(self, cells: [Cell], column: Size) -> Bool {
  cells[@start..@end].sum(cell => cell.size) > cells[column].size
}

// Returns, for each word, how many of its letters go in each new column when `column` is split.
fn Layout.sizes(
  self,
  rows: [Word],
  recorded: [Word],
  column: Size,
  placements: [Placement],
) -> List<List<Size>> {
  researchers = @researchers(rows, recorded, column, placements)
  is_free = rows.map(row => @is_free(row, column, researchers))

  // A split that no word makes here is no guide for other sounds.
  free_sounds = Set.of(
    List
      .filled_by(rows.size, at => at)
      .filter(at => is_free[at])
      .map(at => word.spelling(rows[at].cells[column]))
  )
  made = placements.filter(placement => free_sounds.has(placement.split.sound()))

  List.filled_by(rows.size, at => {
    cells = rows[at].cells
    var sizes = List.filled(@count, Size(0))
    for offset, place in @kept { sizes[place] = cells[@start + offset].size }
    if not is_free[at] { return sizes }

    var pieces = own_pieces(cells[column], made) else []
    if pieces.is_empty() {
      if rows[at].researchers.any(name => researchers.lined_up.has(name)) { return sizes }
      pieces.push(Piece { place: @places[@lead.head], size: cells[column].size })
    }

    sizes[@kept[column - @start]] = 0
    for piece in pieces { sizes[piece.place] = piece.size }
    sizes
  })
}

// Whether the word has a sound in the column that may move or be split. A split of someone else's
// sound doesn't change a researcher's line-up.
fn Layout.is_free(self, row: Word, column: Size, researchers: Researchers) -> Bool {
  not row.cells[column].is_empty()
    and not @has_other_sounds(row.cells, column)
    and row.researchers.all(
      name => researchers.whole.has(name) or not researchers.lined_up.has(name)
    )
}

// Sounds that correspond, such as mb and nj, are split into the same columns. But if the lead's
// parts will be split again, the others wait for that.
fn Layout.placements(self, found: [Split], splits: Splits) -> List<Placement> {
  var placements: List<Placement> = [Placement { split: @lead, places: @places }]
  if @lead.parts.any(part => splits.has(part)) { return placements }

  for split in found {
    if split != @lead and split.parts.size <= @places.size {
      placements.push(Placement { split, places: @places_for(split) })
    }
  }

  placements
}

// A part goes under the same part of the lead if there's room. Else the parts stay side by side,
// where the lead is spelled like them, or with their head under the lead's.
fn Layout.places_for(self, own: Split) -> List<Size> {
  spare = @places.size - own.parts.size
  var shift = (@lead.part_like(own.sound()) else @lead.head - own.head).clamp(0, spare)
  var least = 0, places = List<Size>()
  for at, part in own.parts {
    if @lead.parts[at + shift] != part
        and @lead.parts[at + least..=at + spare].find(part) is some(n) {
      shift = least + n
    }

    places.push(@places[at + shift])
    least = shift
  }

  places
}

fn placement_of(cell: Cell, placements: [Placement]) -> read Placement? {
  sound = word.spelling(cell)
  placements.first_where(placement => placement.split.sound() == sound)
}

// Returns where a sound goes if it's split, or if it looks like a part of one that is.
fn own_pieces(cell: Cell, placements: [Placement]) -> List<Piece>? {
  if cell.is_empty() { return none }
  if placement_of(cell, placements) is some(own) {
    return List.filled_by(own.places.size, at => {
      Piece { place: own.places[at], size: own.split.parts[at].char_count() }
    })
  }

  sound = word.spelling(cell)
  alike = placements.filter_map(placed => placed.places[try placed.split.part_like(sound)])
  [Piece { place: try alike.first(), size: cell.size }]
}

// Returns the part from which this is spelled like `sound`, and prefers the head.
fn Split.part_like(self, sound: Str) -> Int? {
  if @parts[@head..].join("").starts_with(sound) { return @head }
  for at in 0..@parts.size {
    if @parts[at..].join("").starts_with(sound) { return at }
  }

  none
}
