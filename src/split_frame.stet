// Lines up the sounds that are split in one column with each other, part by part.
//
// Two sounds are tied if a part of one has to share a column with a part of the other, because it's
// the same part, or because both are in brackets.
part of split

// Where a part stands in a frame. Parts of one group have to be in one column.
data Slot { column: Size, group: Size }

// `rows` has a slot for each part of each of the splits, and the first of those is the lead.
data Frame { splits: List<Split>, rows: List<List<Slot>> }

// Two sounds' parts, by their positions, that are to take one column.
type Pair = (Size, Size)

// Why a sound is lined up as it is. A follower isn't tied to any other, and just stands under the
// lead.
type Role = lead | tied | follower

// Whether common parts or brackets tie any two of the splits, when the first one leads.
fn have_ties(splits: [Split]) -> Bool {
  if splits.size < 2 { return false }
  if do_brackets_tie(splits) { return true }

  columns = splits.map(split => splits[0].columns_for(split))
  any b in 1..splits.size {
    any a in 0..b {
      not ways_to_tie(splits[a], splits[b], ((i, j)) => columns[a][i] == columns[b][j]).is_empty()
    }
  }
}

fn do_brackets_tie(splits: [Split]) -> Bool { splits.all(split => split.has_brackets) }

// Returns the ways to pair up all the parts that two sounds have in common, with the best first. If
// a sound has a part twice, as aa does, it's the one that's in place already, or else the first, or
// else the last.
fn ways_to_tie(a: Split, b: Split, is_in_place: fn(Pair) -> Bool) -> List<List<Pair>> {
  var pairs_of = Map<Text, List<Pair>>()
  for i, part in a.parts {
    for j, other in b.parts {
      if part == other { pairs_of.get_or_insert(part, []).push((i, j)) }
    }
  }

  if pairs_of.is_empty() { return [] }

  ways = [
    pairs_of.filter_map((_, pairs) => pairs.first_where(is_in_place)),
    pairs_of.map((_, pairs) => pairs[0]),
    pairs_of.map((_, pairs) => pairs[pairs.size - 1]),
  ]
  ways.filter(pairs => pairs.size == pairs_of.size and are_in_order(pairs))
}

// Whether both sounds have the parts in the same order.
fn are_in_order(pairs: [Pair]) -> Bool {
  pairs.all(one => pairs.all(other => (one.0 < other.0) == (one.1 < other.1)))
}

// The others start under the lead, and only ties move them from there.
fn Frame.new(batch: Batch) -> Frame {
  splits = [batch.lead] + batch.others
  var rows = List<List<Slot>>(), groups: Size = 0
  for split in splits {
    columns = batch.lead.columns_for(split)
    rows.push(List.filled_by(columns.size, at => Slot { column: columns[at], group: groups + at }))
    groups += columns.size
  }

  var frame = Frame { splits, rows }
  if batch.has_ties {
    frame.tie_common_parts()
    if do_brackets_tie(frame.splits) { frame.tie_brackets() }
  }

  frame
}

// A part goes under the same part of the lead if there's room. Else the parts stay side by side,
// where the lead is spelled like them, or with their head under the lead's.
fn Split.columns_for(self, own: Split) -> List<Size> {
  spare = @parts.size - own.parts.size
  if spare <= 0 { return first_columns(own.parts.size) }

  var shift = (@part_like(own.sound()) else @head - own.head).clamp(0, spare)
  var least = 0, columns = List<Size>()
  for at, part in own.parts {
    if @parts[at + shift] != part and @parts[at + least..=at + spare].find(part) is some(n) {
      shift = least + n
    }

    columns.push(at + shift)
    least = shift
  }

  columns
}

// Ties all the parts that two sounds have in common, or none if earlier ties are in the way.
fn Frame.tie_common_parts(edit self) {
  for b in 1..@splits.size {
    for a in 0..b {
      ways =
        ways_to_tie(@splits[a], @splits[b], ((i, j)) => @rows[a][i].column == @rows[b][j].column)
      for pairs in ways {
        if @tie(a, b, pairs) { break }
      }
    }
  }
}

// Brackets never override a common part.
fn Frame.tie_brackets(edit self) {
  for b in 1..@splits.size {
    for a in 0..b {
      if not @are_tied(a, b) { _ = @tie(a, b, [(@splits[a].head, @splits[b].head)]) }
    }
  }
}

// Returns false, and changes nothing, if the pairs can't each take one column.
fn Frame.tie(edit self, a: Size, b: Size, pairs: [Pair]) -> Bool {
  if pairs.all(((i, j)) => @rows[a][i].group == @rows[b][j].group) { return true }

  var rows = copy @rows
  for (i, j) in pairs {
    (kept, merged) = (rows[a][i].group, rows[b][j].group)
    for edit row in rows {
      for edit slot in row {
        if slot.group == merged { slot.group = kept }
      }
    }
  }

  if not gather_groups(edit rows) { return false }
  @rows = rows
  true
}

// Moves parts to the right until each group is in one column, and returns whether that came to an
// end. It takes at most a pass for each group, unless two of them each have to follow the other.
fn gather_groups(edit rows: List<List<Slot>>) -> Bool {
  count = rows.sum(row => row.size)
  groups = Set.of(rows.flat_map(row => row.map(slot => slot.group)))
  for _ in 0..=groups.size {
    var goals = List.filled(count, Size(0)), members = List.filled(count, 0)
    for row in rows {
      for slot in row {
        goals[slot.group] = max(goals[slot.group], slot.column)
        members[slot.group] += 1
      }
    }

    if rows.all(row => row.all(slot => slot.column == goals[slot.group])) { return true }

    for edit row in rows {
      // The parts before a sound's first tied one stay beside it.
      first = row.find_where(slot => members[slot.group] > 1) else continue
      shift = goals[row[first].group] - row[first].column
      for at in 0..=first { row[at].column += shift }
      for at in first + 1..row.size {
        row[at].column = max(goals[row[at].group], row[at - 1].column + 1)
      }
    }
  }

  false
}

fn Frame.columns(self) -> Set<Size> { Set.of(@rows.flat_map(row => row.map(slot => slot.column))) }

fn Frame.are_tied(self, a: Size, b: Size) -> Bool {
  @rows[a].any(slot => @rows[b].any(other => other.group == slot.group))
}

fn Frame.role(self, sound: Size) -> Role {
  if sound == 0 { return :lead }

  is_tied = any other in 0..@rows.size { other != sound and @are_tied(other, sound) }
  if is_tied { :tied } else { :follower }
}
