// Chooses the columns for a split's parts: those where other words have them, or else new ones.
part of split

// How the split of one of `column`'s sounds, `lead`, is laid out. The columns `start..end` become
// `count` columns, of which `places` are those of its parts, and `kept` those that were there.
data Window {
  lead: Split,
  column: Size,
  start: Size,
  end: Size,
  count: Size,
  places: List<Size>,
  kept: List<Size>,
} where start <= column < end, end - start <= count

// One of a batch's splits, and the new column of each of its parts.
data Placement { split: Split, places: List<Size>, role: Role }

// The first placement is the lead's.
data Plan { window: Window, placements: List<Placement> }

// Takes the first batch whose lead can use columns that are there, so long as the tied sounds can
// follow it. If there's none, the first batch gets new columns.
fn choose_columns(aligned: Alignment, column: Size, batches: [Batch]) -> Plan {
  claim result.window.column == column

  for batch in batches {
    shared = existing_columns(aligned, column, batch.lead) else continue
    plan = shared.with_room_for(Frame.new(batch))
    if plan.has_way_for_ties(aligned.words) { return plan }
  }

  new_columns(column, batches[0].lead).with_room_for(Frame.new(batches[0]))
}

fn Plan.has_way_for_ties(self, rows: [Word]) -> Bool {
  @placements.filter(placed => placed.role is :tied).all(placed => {
    sound = placed.split.sound()
    rows.all(
      row => word.spelling(row.cells[@window.column]) != sound or @window.has_way(row, placed)
    )
  })
}

// Whether the word has only gaps where its sound's parts would go, and on the way there.
fn Window.has_way(self, row: Word, placed: Placement) -> Bool {
  first = min(placed.places[0], @kept_place())
  last = max(placed.places[placed.places.size - 1], @kept_place())
  @kept_sizes(row)[first..=last].sum() == row.cells[@column].size
}

// Returns the new column that the column being split becomes.
fn Window.kept_place(self) -> Size { @kept[@column - @start] }

// Returns the word's sizes if none of its sounds moves.
fn Window.kept_sizes(self, row: Word) -> List<Size> {
  var sizes = List.filled(@count, Size(0))
  for offset, place in @kept { sizes[place] = row.cells[@start + offset].size }
  sizes
}

fn new_columns(column: Size, lead: Split) -> Window {
  count = lead.parts.size
  Window {
    lead,
    column,
    start: column,
    end: column + 1,
    count,
    places: first_columns(count),
    kept: [0],
  }
}

// Whether it shares no column but the sound's own.
fn Window.is_new(self) -> Bool { @end - @start == 1 }

// Adds a column for each of the frame's that has no part of the lead, and places all its sounds.
fn Window.with_room_for(self, frame: Frame) -> Plan {
  claim result.window.column == @column

  of_lead = frame.rows[0].map(slot => slot.column)
  extras = frame.columns().keys().filter(column => not of_lead.has(column)).sorted()

  // Each goes just after the lead's part on its left, or else just before the lead.
  positions: List<Size> = extras.map(extra => {
    if of_lead.find_last_where(column => column < extra) is some(part) {
      @places[part] + 1
    } else {
      @places[0]
    }
  })

  roomy = Window {
    ..self,
    count: @count + extras.size,
    places: after_inserting(positions, @places),
    kept: after_inserting(positions, @kept),
  }

  var place_of = Map<Size, Size>()
  for part, column in of_lead { place_of[column] = roomy.places[part] }
  for at, column in extras { place_of[column] = positions[at] + at }

  placements = List.filled_by(frame.splits.size, at => {
    places = frame.rows[at].map(slot => place_of[slot.column])
    Placement { split: frame.splits[at], places, role: frame.role(at) }
  })

  Plan { window: roomy, placements }
}

fn after_inserting(positions: [Size], places: [Size]) -> List<Size> {
  places.map(place => Size(place + positions.count(position => position <= place)))
}

fn first_columns(count: Size) -> List<Size> { List.filled_by(count, at => Size(at)) }

// If other words have the parts already, as when "mb -" stands over "m b", they share the columns.
fn existing_columns(aligned: Alignment, column: Size, lead: Split) -> Window? {
  claim if result is some(window) { window.column == column }

  sound = lead.sound()
  holders = aligned.words.filter(row => word.spelling(row.cells[column]) == sound)
  var low = column, high = column + 1
  while low > 0 and holders.all(row => row.cells[low - 1].is_empty()) { low -= 1 }
  while high < aligned.width and holders.all(row => row.cells[high].is_empty()) { high += 1 }

  for start in reverse low..column + 1 {
    places = find_parts(aligned, start, high, lead.parts) else continue
    count = places[places.size - 1] + 1
    if places[0] == 0 and column < start + count {
      return Window {
        lead,
        column,
        start,
        end: start + count,
        count,
        places,
        kept: first_columns(count),
      }
    }
  }

  // Failing that, a word may have some of the sound's letters in other parts, as "mb w" has of mbw.
  var best: Window? = none
  for start in low..=column {
    for end in max(start + 2, column + 1)..=high {
      for row in aligned.words {
        window = beside(row.cells, column, start, end, lead) else continue
        if best is some(other) and other.rank() >= window.rank() { continue }
        best = window
      }
    }
  }

  best
}

// The more columns it shares and the fewer it adds, the better. The rest only breaks ties.
fn Window.rank(self) -> (Int, Int, Size, List<Size>) {
  (@end - @start, -@count, @start, @places + @kept)
}

// Puts each part in the column where this word has its first letter, and adds a column if there's
// none or it's taken. Returns none unless the word's sounds `start..end` all overlap the lead.
fn beside(cells: [Cell], column: Size, start: Size, end: Size, lead: Split) -> Window? {
  claim if result is some(window) { window.column == column }

  if cells[start].is_empty() or cells[end - 1].is_empty() { return none }

  var reached = try overlap(cells[start..end], lead.sound().char_list())
  offsets = List.filled_by(lead.parts.size, at => lead.parts[..at].sum(part => part.char_count()))
  var places = first_columns(offsets.count(offset => offset < reached))
  var kept = List<Size>(), count = places.size
  for cell in cells[start..end] {
    reached += cell.size
    starting = offsets[places.size..].count(offset => offset < reached)
    kept.push(count)
    for at in 0..starting { places.push(count + at) }
    count += max(starting, 1)
  }

  while places.size < offsets.size {
    places.push(count)
    count += 1
  }

  Window { lead, column, start, end, count, places, kept }
}

// Returns the letter of `sound` at which the cells begin, if they're spelled like it and the first
// and last both have some of it. That's negative if they begin before it, as "nd z" does for dz.
fn overlap(cells: [Cell], sound: [Char]) -> Int? {
  letters = word.letters_in(cells).map(letter => letter.char)
  before_last = letters.size - cells[cells.size - 1].size
  for offset in 1 - cells[0].size..sound.size - before_last {
    low = max(offset, 0)
    high = min(offset + letters.size, sound.size)
    if sound[low..high] == letters[low - offset..high - offset] { return offset }
  }

  none
}

// Gives each part in turn the next column in `start..end` that has it, or the beginning of it.
fn find_parts(aligned: Alignment, start: Size, end: Size, parts: [Text]) -> List<Size>? {
  var places = List<Size>()
  for column in start..end {
    if aligned.words.any(row => begins(parts[places.size], row.cells[column])) {
      places.push(column - start)
      if places.size == parts.size { return places }
    }
  }

  none
}

fn begins(text: Str, cell: Cell) -> Bool {
  not cell.is_empty() and text.starts_with(word.spelling(cell))
}
