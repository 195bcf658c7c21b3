// Foresees which joins would be blocked, with the columns where they stand now.
part of layout

// Counts the blocked joins that overlap the span: first the declared ones, and then those of whole
// sounds, which may be declared later. For those, any word with several sounds may get a rule too.
fn Layout.blocked_joins(self, span: Span) -> (Int, Int) {
  var declared = 0, possible = 0
  for other, sounds in divided_spans(@layers) {
    if not span.overlaps(other) { continue }

    if sounds.any(sound => @joins.sounds.has(sound))
        and is_blocked(@layers, other, window => swallow.is_joined(window, @joins)) {
      declared += 1
    }

    if sounds.has_any(@whole_sounds)
        and is_blocked(@layers, other, window => window.count(cell => not cell.is_empty()) >= 2) {
      possible += 1
    }
  }

  (declared, possible)
}

// Foresees swallow.would_swallow, for words that aren't in one alignment yet. It only chooses where
// a column goes, and the join is still judged on the merged set.
fn is_blocked(layers: [Layer], span: Span, is_joined: fn([Cell]) -> Bool) -> Bool {
  var parts = Set<Size>(), others = Set<Size>()
  for layer in layers {
    (start, end) = layer.columns_in(span)
    for row in layer.aligned.words {
      edit taken = if is_joined(row.cells[start..end]) { parts } else { others }
      for column in start..end {
        if not row.cells[column].is_empty() { taken.add(layer.places[column]) }
      }
    }
  }

  if others.size > 1 or not parts.has_all(others) { return true }

  // It takes three columns to hold two parts and a gap.
  span.end - span.start > 2
    and others.any(place => layers.any(layer => layer.is_between_parts(span, place, is_joined)))
}

// Whether a word with a sound in the span has a gap at `place`, between parts that would be joined.
fn Layer.is_between_parts(self, span: Span, place: Size, is_joined: fn([Cell]) -> Bool) -> Bool {
  (start, end) = @columns_in(span)
  (before, after) = @columns_in(Span { start: place, end: place + 1 })
  reaches = (@runs.map(run => (run.start, run.end)) + [(start, end)]).filter(
    ((from, to)) => from < before and after < to
  )

  @aligned.words.any(row => {
    has_sound(row.cells[start..end])
      and not has_sound(row.cells[before..after])
      and reaches.any(((from, to)) => {
        has_sound(row.cells[from..before])
          and has_sound(row.cells[after..to])
          and is_joined(row.cells[from..to])
      })
  })
}

fn has_sound(cells: [Cell]) -> Bool { cells.any(cell => not cell.is_empty()) }
