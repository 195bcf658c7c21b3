// Keeps track of where each researcher's columns stand in a merged set.
//
// If one set has a sound whole and another divides it, the whole sound's column could go under any
// of the parts. That column is loose, and its place is only settled once every set is in.
part layout_clusters, layout_order

import ./alignment { Alignment }
import ./column_match { LooseColumn, Matching, Origin, Reading }
import ./column_order { Chain, Move }
import ./runs { Finder, Run }
import ./swallow
import ./word { Cell }

// One of the sets. `places` has the merged column for each of its own, once it's matched, while
// `sounds` and `runs` go by its own columns.
data Layer {
  aligned: read Alignment,
  sounds: List<Set<Text>>,
  runs: List<Run> = [],
  places: List<Size> = [],
  is_guess: Bool = false,
}

// The merged columns `start..end`.
data Span { start: Size, end: Size }

// A column of one of the layers.
data Member { layer: Size, column: Size }

pub type Layout { layers: List<Layer>, whole_sounds: Set<Text>, joins: read Finder }

// Only the first set has its place so far.
pub fn Layout.new(sets: [Alignment], joins: Finder) -> Layout {
  var layers = sets.map(aligned => {
    sounds = List.filled_by(aligned.width, column => aligned.sounds_in(column))
    Layer { aligned, sounds }
  })

  whole_sounds = Set.of(layers.flat_map(layer => layer.sounds.flat_map(sounds => sounds.keys())))
  finder = Finder.new(whole_sounds.keys() + joins.sounds)
  for edit layer in layers { layer.runs = finder.runs_among(layer.aligned.words) }
  layers[0].places = List.filled_by(sets[0].width, column => Size(column))
  Layout { layers, whole_sounds, joins }
}

// Returns how the set at `next` matches the merge of those before it. That's only worked out the
// first time, and is then read from where the columns stand.
pub fn Layout.matching(edit self, merged: Alignment, next: Size) -> Matching {
  if @layers[next].places.is_empty() {
    found = column_match.match_columns(merged, @layers[next].aligned, @loose_columns(next))
    @place(next, found.columns)

    // The sets before it are merged already, so their columns keep their order for now.
    _ = close_up(edit @layers[..=next], placed => [all_places(placed[..next]), placed[next].places])
    @layers[next].is_guess = found.is_guess
  }

  Matching { columns: @origins(next), is_guess: @layers[next].is_guess }
}

fn Layout.place(edit self, next: Size, origins: [Origin]) {
  var earlier_places = List<Size>()
  for place, origin in origins {
    if origin is not :right { earlier_places.push(place) }
    if origin is not :left { @layers[next].places.push(place) }
  }

  for edit layer in @layers[..next] {
    for edit place in layer.places { place = earlier_places[place] }
  }
}

fn all_places(layers: [Layer]) -> Chain {
  Set.of(layers.flat_map(layer => layer.places)).keys().sorted()
}

fn Layout.origins(self, next: Size) -> List<Origin> {
  left = Set.of(@layers[..next].flat_map(layer => layer.places))
  right = Set.of(@layers[next].places)
  (left.keys() + right.difference(left).keys()).sorted().map(place => {
    if not right.has(place) { Origin.left } else if left.has(place) { :both } else { :right }
  })
}

// Returns the loose columns of the sets before `next`, for matching that one with them.
fn Layout.loose_columns(self, next: Size) -> List<LooseColumn> {
  placed = @layers[..next]
  spans = divided_spans(placed)
  spans.keys().filter_map(span => {
    firm = firm_readings(placed, span)
    members = loose_members(placed, span, firm)
    if members.is_empty() { return none }

    var readings = Set<Reading>(), sounds = Set<Text>()
    for member in members {
      readings.add_all(placed[member.layer].readings_in(member.column))
      sounds.add_all(placed[member.layer].sounds[member.column])
    }

    readings.remove_all(firm)
    whole_sounds = sounds.intersection(spans[span])
    LooseColumn { start: span.start, end: span.end, readings, whole_sounds }
  })
}

// Mends what was chosen before every set was in, and returns whether any column moved.
pub fn Layout.settle(edit self) -> Bool {
  has_moved = @move_loose_columns()
  is_reunited = @reunite()
  if not close_up(edit @layers, own_orders) and not is_reunited { return has_moved }

  _ = @move_loose_columns()
  true
}

fn Member.place(self, layers: [Layer]) -> Size { layers[@layer].places[@column] }

// Moves loose columns out of the way of joins, and returns whether any moved. A column only moves
// if that leaves fewer joins blocked, so this ends.
fn Layout.move_loose_columns(edit self) -> Bool {
  var has_moved = false, is_changing = true
  while is_changing {
    is_changing = false
    for span in divided_spans(@layers).keys() {
      if @clear_the_way(span) { is_changing = true }
    }

    has_moved = has_moved or is_changing
  }

  has_moved
}

// Returns whether it moved the span's loose columns.
fn Layout.clear_the_way(edit self, span: Span) -> Bool {
  blocked = @blocked_joins(span)
  if blocked == (0, 0) { return false }

  members = loose_members(@layers, span, firm_readings(@layers, span))
  places = members.map(member => @layers[member.layer].places[member.column])
  for place in span.start..span.end {
    for member in members { @layers[member.layer].places[member.column] = place }
    if @blocked_joins(span) < blocked { return true }
  }

  for at, member in members { @layers[member.layer].places[member.column] = places[at] }
  false
}

// Counts the blocked joins that overlap the span: first the declared ones, and then those of whole
// sounds, which may be declared later. For those, any word with several sounds may get a rule too.
fn Layout.blocked_joins(self, span: Span) -> (Int, Int) {
  var declared = 0, possible = 0
  for other, sounds in divided_spans(@layers) {
    if not span.overlaps(other) { continue }

    if sounds.any(sound => @joins.sounds.has(sound))
        and is_blocked(@layers, other, window => swallow.is_joined(window, @joins)) {
      declared += 1
    }

    if sounds.has_any(@whole_sounds)
        and is_blocked(@layers, other, window => window.count(cell => not cell.is_empty()) >= 2) {
      possible += 1
    }
  }

  (declared, possible)
}

// Foresees swallow.would_swallow, for words that aren't in one alignment yet. It only chooses where
// a column goes, and the join is still judged on the merged set.
fn is_blocked(layers: [Layer], span: Span, is_joined: fn([Cell]) -> Bool) -> Bool {
  var parts = Set<Size>(), others = Set<Size>()
  for layer in layers {
    (start, end) = layer.columns_in(span)
    for row in layer.aligned.words {
      edit taken = if is_joined(row.cells[start..end]) { parts } else { others }
      for column in start..end {
        if not row.cells[column].is_empty() { taken.add(layer.places[column]) }
      }
    }
  }

  if others.size > 1 or not parts.has_all(others) { return true }

  // It takes three columns to hold two parts and a gap.
  span.end - span.start > 2
    and others.any(place => layers.any(layer => layer.is_between_parts(span, place, is_joined)))
}

// Whether a word with a sound in the span has a gap at `place`, between parts that would be joined.
fn Layer.is_between_parts(self, span: Span, place: Size, is_joined: fn([Cell]) -> Bool) -> Bool {
  (start, end) = @columns_in(span)
  (before, after) = @columns_in(Span { start: place, end: place + 1 })
  reaches = (@runs.map(run => (run.start, run.end)) + [(start, end)]).filter(
    ((from, to)) => from < before and after < to
  )

  @aligned.words.any(row => {
    has_sound(row.cells[start..end])
      and not has_sound(row.cells[before..after])
      and reaches.any(((from, to)) => {
        has_sound(row.cells[from..before])
          and has_sound(row.cells[after..to])
          and is_joined(row.cells[from..to])
      })
  })
}

fn has_sound(cells: [Cell]) -> Bool { cells.any(cell => not cell.is_empty()) }

// Returns each span in which a set divides a sound, with those sounds.
fn divided_spans(layers: [Layer]) -> Map<Span, Set<Text>> {
  var spans = Map<Span, Set<Text>>()
  for layer in layers {
    for run in layer.runs {
      span = Span { start: layer.places[run.start], end: layer.places[run.end - 1] + 1 }
      spans.get_or_insert(span, Set()).add(run.sound)
    }
  }

  spans
}

// Returns the columns that have one of the span's sounds whole, or a longer sound that covers it.
// Any column that has a sound in common with them goes too, unless a shared word holds it in place.
fn loose_members(layers: [Layer], span: Span, firm: Set<Reading>) -> List<Member> {
  spans = divided_spans(layers)
  own_sounds = spans.get(span) else return []  // A move may have changed the span.
  var sounds = Set<Text>()
  for other, divided in spans {
    if other.covers(span) { sounds.add_all(divided) }
  }

  var others = List<Member>(), members = List<Member>()
  for at, layer in layers {
    column = layer.only_column_in(span, own_sounds) else continue
    if layer.sounds[column].has_any(sounds) or not layer.readings_in(column).has_any(firm) {
      others.push(Member { layer: at, column })
    }
  }

  while others.find_where(other => other.sounds(layers).has_any(sounds)) is some(at) {
    sounds.add_all(others[at].sounds(layers))
    members.push(others.remove(at))
  }

  members
}

fn Member.sounds(self, layers: [Layer]) -> read Set<Text> { layers[@layer].sounds[@column] }

// Returns the sounds of the sets that have several columns in the span, and so say where each goes.
fn firm_readings(layers: [Layer], span: Span) -> Set<Reading> {
  var readings = Set<Reading>()
  for layer in layers {
    (start, end) = layer.columns_in(span)
    if end - start < 2 { continue }

    for column in start..end { readings.add_all(layer.readings_in(column)) }
  }

  readings
}

fn Span.covers(self, other: Span) -> Bool { @start <= other.start and other.end <= @end }

fn Span.overlaps(self, other: Span) -> Bool { @start < other.end and other.start < @end }

fn Layer.columns_in(self, span: Span) -> (Size, Size) {
  (
    @places.partition_point(place => place < span.start),
    @places.partition_point(place => place < span.end),
  )
}

// Returns none if it has several, or if that one holds a part of one of the sounds.
fn Layer.only_column_in(self, span: Span, sounds: Set<Text>) -> Size? {
  (start, end) = @columns_in(span)
  is_part = @runs.any(run => sounds.has(run.sound) and run.start <= start < run.end)
  if end == start + 1 and not is_part { start } else { none }
}

fn Layer.readings_in(self, column: Size) -> Set<Reading> {
  var readings = Set<Reading>()
  for row in @aligned.words {
    sound = word.spelling(row.cells[column])
    if not sound.is_empty() {
      readings.put(Reading { language: row.language, sound, column: @places[column] })
    }
  }

  readings
}
