// Keeps track of where each researcher's columns stand in a merged set.
//
// A merge calls `place` for each set in turn, and then `settle`. `matching` reads where a set's
// columns stand. This file records the places, and the parts choose and judge them:
//
// - layout_order closes up a sound's parts, and reunites columns that were left apart.
// - layout_loose moves a whole sound's column to the part where it blocks the fewest joins.
// - layout_joins counts those joins.
// - layout_clusters finds clusters whose line-up is only a guess.
part layout_order, layout_loose, layout_joins, layout_clusters

import ./alignment { Alignment }
import ./alphabet { is_vowel_sound }
import ./column_match { LooseColumn, Matching, Origin, Reading }
import ./column_order { Chain, Move }
import ./runs { Finder, Run }
import ./swallow
import ./word { Cell, Word }

// One of the sets. `places` has the merged column for each of its own, once it's matched, while
// `sounds` and `runs` go by its own columns.
data Layer {
  aligned: read Alignment,
  sounds: List<Set<Text>>,
  runs: List<Run> = [],
  places: List<Size> = [],
  is_guess: Bool = false,
}

// The merged columns `start..end`.
data Span { start: Size, end: Size }

// A column of one of the layers.
data Member { layer: Size, column: Size }

pub type Layout { layers: List<Layer>, whole_sounds: Set<Text>, joins: read Finder }

// Only the first set has its place so far.
pub fn Layout.new(sets: [Alignment], joins: Finder) -> Layout {
  var layers = sets.map(aligned => {
    sounds = List.filled_by(aligned.width, column => aligned.sounds_in(column))
    Layer { aligned, sounds }
  })

  whole_sounds = Set.of(layers.flat_map(layer => layer.sounds.flat_map(sounds => sounds.keys())))
  finder = Finder.new(whole_sounds.keys() + joins.sounds)
  for edit layer in layers { layer.runs = finder.runs_among(layer.aligned.words) }
  layers[0].places = List.filled_by(sets[0].width, column => Size(column))
  Layout { layers, whole_sounds, joins }
}

// Gives the set at `next` its places, by matching it with `merged`, the merge of those before it.
pub fn Layout.place(edit self, merged: Alignment, next: Size) {
  found = column_match.match_columns(merged, @layers[next].aligned, @loose_columns(next))
  @record(next, found)

  // The sets before it are merged already, so their columns keep their order for now.
  _ = close_up(edit @layers[..=next], placed => [all_places(placed[..next]), placed[next].places])
}

fn Layout.record(edit self, next: Size, found: Matching) {
  @layers[next].is_guess = found.is_guess
  var earlier_places = List<Size>()
  for place, origin in found.columns {
    if origin is not :right { earlier_places.push(place) }
    if origin is not :left { @layers[next].places.push(place) }
  }

  for edit layer in @layers[..next] {
    for edit place in layer.places { place = earlier_places[place] }
  }
}

fn all_places(layers: [Layer]) -> Chain {
  Set.of(layers.flat_map(layer => layer.places)).keys().sorted()
}

// Returns how the set at `next` matches the merge of those before it, as their columns stand now.
pub fn Layout.matching(self, next: Size) -> Matching {
  left = Set.of(@layers[..next].flat_map(layer => layer.places))
  right = Set.of(@layers[next].places)
  columns = (left.keys() + right.difference(left).keys()).sorted().map(place => {
    if not right.has(place) { Origin.left } else if left.has(place) { :both } else { :right }
  })

  Matching { columns, is_guess: @layers[next].is_guess }
}

// Mends what was chosen before every set was in, and returns whether any column moved.
pub fn Layout.settle(edit self) -> Bool {
  has_moved = @move_loose_columns()
  is_reunited = @reunite()
  is_closed_up = close_up(edit @layers, own_orders)
  if not is_reunited and not is_closed_up { return has_moved }

  // Either step changes which columns a divided sound reaches across, so a loose column may now be
  // in the way of a join, or have a better part to go under.
  _ = @move_loose_columns()
  true
}

fn Member.place(self, layers: [Layer]) -> Size { layers[@layer].places[@column] }

// Returns each span in which a set divides a sound, with those sounds.
fn divided_spans(layers: [Layer]) -> Map<Span, Set<Text>> {
  var spans = Map<Span, Set<Text>>()
  for layer in layers {
    for run in layer.runs {
      span = Span { start: layer.places[run.start], end: layer.places[run.end - 1] + 1 }
      spans.get_or_insert(span, Set()).add(run.sound)
    }
  }

  spans
}

fn Member.sounds(self, layers: [Layer]) -> read Set<Text> { layers[@layer].sounds[@column] }

fn Span.covers(self, other: Span) -> Bool { @start <= other.start and other.end <= @end }

fn Span.overlaps(self, other: Span) -> Bool { @start < other.end and other.start < @end }

fn Layer.columns_in(self, span: Span) -> (Size, Size) {
  (
    @places.partition_point(place => place < span.start),
    @places.partition_point(place => place < span.end),
  )
}

// Returns the merged columns of the sounds that a word has in the set's own columns `start..end`.
fn Layer.sound_places(self, row: Word, start: Size, end: Size) -> List<Size> {
  word.sound_columns(row.cells, start, end).map(column => @places[column])
}
