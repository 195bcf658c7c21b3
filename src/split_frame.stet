// Lines up the sounds that are split in one column with each other, part by part.
part of split

// Where a part stands in a frame. Parts of one group have to be in one column.
data Slot { column: Size, group: Size }

// `rows` has a slot for each part of each of the splits, and the first of those is the lead.
data Frame { splits: List<Split>, rows: List<List<Slot>> }

// Two sounds' parts, by their positions, that are to take one column.
type Pair = (Size, Size)

// The others start under the lead. Common parts are then brought together, and after them the parts
// in brackets, unless that would put some sound's parts out of order.
fn Frame.new(lead: Split, found: [Split]) -> Frame {
  splits = [lead] + found.filter(split => split != lead)
  var rows = List<List<Slot>>(), groups: Size = 0
  for split in splits {
    columns = lead.columns_for(split)
    rows.push(List.filled_by(columns.size, at => Slot { column: columns[at], group: groups + at }))
    groups += columns.size
  }

  var frame = Frame { splits, rows }
  for b in 1..splits.size {
    for a in 0..b { frame.tie_common_parts(a, b) }
  }

  if splits.all(split => split.has_brackets) {
    for b in 1..splits.size {
      for a in 0..b {
        if not frame.are_tied(a, b) { _ = frame.tie(a, b, [(splits[a].head, splits[b].head)]) }
      }
    }
  }

  frame
}

// A part goes under the same part of the lead if there's room. Else the parts stay side by side,
// where the lead is spelled like them, or with their head under the lead's.
fn Split.columns_for(self, own: Split) -> List<Size> {
  spare = @parts.size - own.parts.size
  if spare <= 0 { return first_columns(own.parts.size) }

  var shift = (@part_like(own.sound()) else @head - own.head).clamp(0, spare)
  var least = 0, columns = List<Size>()
  for at, part in own.parts {
    if @parts[at + shift] != part and @parts[at + least..=at + spare].find(part) is some(n) {
      shift = least + n
    }

    columns.push(at + shift)
    least = shift
  }

  columns
}

// Ties all the parts that two sounds have in common, or none. If a sound has a part twice, as aa
// does, it's the one that's in place already, or else the first, or else the last.
fn Frame.tie_common_parts(edit self, a: Size, b: Size) {
  var pairs_of = Map<Text, List<Pair>>()
  for i, part in @splits[a].parts {
    for j, other in @splits[b].parts {
      if part == other { pairs_of.get_or_insert(part, []).push((i, j)) }
    }
  }

  if pairs_of.is_empty() { return }

  choices = pairs_of.values()
  in_place = choices.filter_map(pairs => {
    pairs.first_where(((i, j)) => @rows[a][i].column == @rows[b][j].column)
  })

  if in_place.size == choices.size and @tie(a, b, in_place) { return }
  if @tie(a, b, choices.map(pairs => pairs[0])) { return }
  _ = @tie(a, b, choices.map(pairs => pairs[pairs.size - 1]))
}

// Returns false, and changes nothing, if the pairs can't each take one column.
fn Frame.tie(edit self, a: Size, b: Size, pairs: [Pair]) -> Bool {
  if pairs.all(((i, j)) => @rows[a][i].group == @rows[b][j].group) { return true }

  var rows = copy @rows
  for (i, j) in pairs {
    (kept, merged) = (rows[a][i].group, rows[b][j].group)
    for edit row in rows {
      for edit slot in row {
        if slot.group == merged { slot.group = kept }
      }
    }
  }

  if not gather_groups(edit rows) { return false }
  @rows = rows
  true
}

// Moves parts to the right until each group is in one column, and returns whether that came to an
// end. It takes at most a pass for each group, unless two of them each have to follow the other.
fn gather_groups(edit rows: List<List<Slot>>) -> Bool {
  count = rows.sum(row => row.size)
  groups = Set.of(rows.flat_map(row => row.map(slot => slot.group)))
  for _ in 0..=groups.size {
    var goals = List.filled(count, Size(0)), members = List.filled(count, 0)
    for row in rows {
      for slot in row {
        goals[slot.group] = max(goals[slot.group], slot.column)
        members[slot.group] += 1
      }
    }

    if rows.all(row => row.all(slot => slot.column == goals[slot.group])) { return true }

    for edit row in rows {
      // The parts before a sound's first tied one stay beside it.
      first = row.find_where(slot => members[slot.group] > 1) else continue
      shift = goals[row[first].group] - row[first].column
      for at in 0..=first { row[at].column += shift }
      for at in first + 1..row.size {
        row[at].column = max(goals[row[at].group], row[at - 1].column + 1)
      }
    }
  }

  false
}

fn Frame.columns(self) -> Set<Size> { Set.of(@rows.flat_map(row => row.map(slot => slot.column))) }

fn Frame.are_tied(self, a: Size, b: Size) -> Bool {
  @rows[a].any(slot => @rows[b].any(other => other.group == slot.group))
}

fn Frame.is_tied(self, sound: Size) -> Bool {
  any other in 0..@rows.size { other != sound and @are_tied(other, sound) }
}

// Whether common parts or brackets say anything about how the sounds are lined up.
fn Frame.has_ties(self) -> Bool {
  any sound in 0..@rows.size { @is_tied(sound) }
}
