// Foresees which joins would be blocked, with the columns where they stand now. The rule is in
// swallow.stet, and this file finds the columns to ask it about. The answer only chooses where a
// loose column goes, and each join is still judged on the merged set.
part of layout

// Counts the blocked joins that overlap the span: first the declared ones, and then those of whole
// sounds, which may be declared later. For those, any word with several sounds may get a rule too.
fn Layout.blocked_joins(self, span: Span) -> (Int, Int) {
  var declared = 0, possible = 0
  for other, sounds in divided_spans(@layers) {
    if not span.overlaps(other) { continue }

    if sounds.any(sound => @joins.sounds.has(sound))
        and is_blocked(@layers, other, window => swallow.is_joined(window, @joins)) {
      declared += 1
    }

    if sounds.has_any(@whole_sounds)
        and is_blocked(@layers, other, window => window.count(cell => not cell.is_empty()) >= 2) {
      possible += 1
    }
  }

  (declared, possible)
}

fn is_blocked(layers: [Layer], span: Span, is_joined: fn([Cell]) -> Bool) -> Bool {
  (parts, others) = taken_places(layers, span, is_joined)
  if swallow.are_crowded(others, parts) { return true }

  // It takes three columns to hold two parts and a gap.
  if span.end - span.start < 3 { return false }

  // Only the other words' one column is looked for between parts. So unlike the join itself, this
  // passes over sounds there that are joined too.
  place = others.first() else return false
  layers.any(layer => {
    layer.parts_around(place, span, is_joined).any(around => swallow.are_between(others, around))
  })
}

// Returns where the span has sounds of the words that would be joined, and of the other words.
fn taken_places(
  layers: [Layer],
  span: Span,
  is_joined: fn([Cell]) -> Bool,
) -> (List<Size>, List<Size>) {
  var parts = List<Size>(), others = List<Size>()
  for layer in layers {
    (start, end) = layer.columns_in(span)
    for row in layer.aligned.words {
      edit taken = if is_joined(row.cells[start..end]) { parts } else { others }
      for column in start..end {
        if not row.cells[column].is_empty() { taken.push_unique(layer.places[column]) }
      }
    }
  }

  (parts, others)
}

// Returns the places of the parts that a word would have joined across `place`, in the span or in
// one of the set's runs, which may reach past it. A word with no sound in the span is left out.
fn Layer.parts_around(
  self,
  place: Size,
  span: Span,
  is_joined: fn([Cell]) -> Bool,
) -> List<List<Size>> {
  (start, end) = @columns_in(span)
  var found = List<List<Size>>()
  for (from, to) in @runs.map(run => (run.start, run.end)) + [(start, end)] {
    if not (from < to and @places[from] < place < @places[to - 1]) { continue }

    for row in @aligned.words {
      if row.cells[start..end].any(cell => not cell.is_empty()) and is_joined(row.cells[from..to]) {
        found.push(@sound_places(row, from, to))
      }
    }
  }

  found
}
