// Divides sounds into their parts, and gives each part a column.
import ./alignment { Alignment, keeps_rows }
import ./runs { spells }
import ./word { Cell, Word }

// Other words' sounds line up with the part at `head`, unless they look like another part.
pub data Split { parts: List<Text>, head: Size } where parts.size >= 2, head < parts.size

pub fn Split.sound(self) -> Text { @parts.join("") }

// Each sound that's to be split, with its split.
pub type Splits = Map<Text, Split>

// How the split of a column's longest sound, `lead`, is laid out. The columns `start..end` become
// `count` columns, of which `places` are those of its parts, and `home` is that of other sounds.
data Layout { lead: Split, start: Size, end: Size, count: Size, places: List<Size>, home: Size }

// Whether some word has a sound in this column that's to be split.
spec fn has_split_at(rows: [Word], column: Int, splits: Splits) -> Bool {
  any row in rows {
    0 <= column < row.cells.size and any sound, _ in splits { spells(row.cells[column], sound) }
  }
}

pub spec fn has_split(aligned: Alignment, splits: Splits) -> Bool {
  any column in 0..aligned.width { has_split_at(aligned.words, column, splits) }
}

pub fn apply(edit aligned: Alignment, splits: Splits) {
  claim keeps_rows(old aligned, aligned)
  claim not has_split(aligned, splits) and aligned.width >= (old aligned).width
  claim if not has_split(old aligned, splits) { aligned.words == (old aligned).words }
  claim every sound: Text {
    aligned.undone_joins.has(sound)
      == ((old aligned).undone_joins.has(sound) and not splits.has(sound))
  }

  var column = 0
  while column < aligned.width {
    invariant aligned.width >= (old aligned).width
      and aligned.undone_joins == (old aligned).undone_joins
    invariant every earlier in 0..column { not has_split_at(aligned.words, earlier, splits) }
    invariant has_split(old aligned, splits) or aligned == old aligned

    lead = longest_split(aligned, column, splits) else {
      column += 1
      continue
    }

    layout = existing_columns(aligned, column, lead) else new_columns(column, lead)
    sizes = aligned.words.map(row => layout.sizes(row.cells, column, splits))
    aligned.redivide(layout.start, layout.end, layout.count, sizes)
    column = layout.start  // A part may have a split of its own.
  }

  // Splitting a sound withdraws an earlier attempt to join it.
  aligned.undone_joins.retain(sound => not splits.has(sound))
}

fn longest_split(aligned: Alignment, column: Size, splits: Splits) -> Split? {
  claim (result is not none) == has_split_at(aligned.words, column, splits)

  found: List<Split> = aligned.words.filter_map(row => splits.get(word.spelling(row.cells[column])))
  found.max_by(split => (split.sound().char_count(), split.parts.size))
}

fn new_columns(column: Size, lead: Split) -> Layout {
  count = lead.parts.size
  places = List.filled_by(count, at => Size(at))
  Layout { lead, start: column, end: column + 1, count, places, home: lead.head }
}

// If other words have the parts already, as when "mb -" stands over "m b", they share the columns.
fn existing_columns(aligned: Alignment, column: Size, lead: Split) -> Layout? {
  claim if result is some(layout) {
    layout.start <= column and layout.count == layout.end - layout.start
  }

  sound = lead.sound()
  holders = aligned.words.filter(row => word.spelling(row.cells[column]) == sound)
  var low = column, high = column + 1
  while low > 0 and holders.all(row => row.cells[low - 1].is_empty()) { low -= 1 }
  while high < aligned.width and holders.all(row => row.cells[high].is_empty()) { high += 1 }

  for start in reverse low..column + 1 {
    places = find_parts(aligned, start, high, lead.parts) else continue
    count = places[places.size - 1] + 1
    if places[0] == 0 and column < start + count {
      return Layout { lead, start, end: start + count, count, places, home: column - start }
    }
  }

  none
}

// Gives each part in turn the next column in `start..end` that has it, or the beginning of it.
fn find_parts(aligned: Alignment, start: Size, end: Size, parts: [Text]) -> List<Size>? {
  var places = List<Size>()
  for column in start..end {
    if aligned.words.any(row => begins(parts[places.size], row.cells[column])) {
      places.push(column - start)
      if places.size == parts.size { return places }
    }
  }

  none
}

fn begins(text: Str, cell: Cell) -> Bool {
  not cell.is_empty() and text.starts_with(word.spelling(cell))
}

// Returns how many of a word's letters go in each new column, when `column` is split.
fn Layout.sizes(self, cells: [Cell], column: Size, splits: Splits) -> List<Size> {
  window = cells[@start..@end]
  cell = cells[column]
  has_other_sounds = word.letters_in(window).size > cell.size
  if has_other_sounds { return window.map(sound => sound.size) }

  var sizes = List.filled(@count, Size(0))
  alike = @part_like(cell)
  if splits.get(word.spelling(cell)) is some(own) and @has_room_for(own, splits) {
    first = (alike else @lead.head - own.head).clamp(0, @places.size - own.parts.size)
    for at, part in own.parts { sizes[@places[first + at]] = part.char_count() }
  } else {
    sizes[if alike is some(part) { @places[part] } else { @home }] = cell.size
  }

  sizes
}

// Sounds that correspond, such as mb and nj, are split into the same columns. But if the lead's
// parts will be split again, the others wait for that.
fn Layout.has_room_for(self, own: Split, splits: Splits) -> Bool {
  own == @lead or (own.parts.size <= @places.size and not @lead.parts.any(part => splits.has(part)))
}

// Returns the part from which the lead is spelled like `cell`, and prefers its head.
fn Layout.part_like(self, cell: Cell) -> Int? {
  parts = @lead.parts
  if begins(parts[@lead.head..].join(""), cell) { return @lead.head }
  for at in 0..parts.size {
    if begins(parts[at..].join(""), cell) { return at }
  }

  none
}
