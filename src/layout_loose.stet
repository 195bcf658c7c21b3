// Finds the loose columns, and moves them out of the way of joins.
//
// If one set has a sound whole and another divides it, the whole sound's column could go under any
// of the parts. That column is loose, and its place is only settled once every set is in.
part of layout

// Returns the loose columns of the sets before `next`, for matching that one with them.
fn Layout.loose_columns(self, next: Size) -> List<LooseColumn> {
  placed = @layers[..next]
  spans = divided_spans(placed)
  spans.keys().filter_map(span => {
    firm = firm_readings(placed, span)
    members = loose_members(placed, span, firm)
    if members.is_empty() { return none }

    var readings = Set<Reading>(), sounds = Set<Text>()
    for member in members {
      readings.add_all(placed[member.layer].readings_in(member.column))
      sounds.add_all(placed[member.layer].sounds[member.column])
    }

    readings.remove_all(firm)
    whole_sounds = sounds.intersection(spans[span])
    LooseColumn { start: span.start, end: span.end, readings, whole_sounds }
  })
}

// Moves loose columns out of the way of joins, and returns whether any moved. A column only moves
// if that leaves fewer joins blocked, so this ends.
fn Layout.move_loose_columns(edit self) -> Bool {
  var has_moved = false, is_changing = true
  while is_changing {
    is_changing = false
    for span in divided_spans(@layers).keys() {
      if @clear_the_way(span) { is_changing = true }
    }

    has_moved = has_moved or is_changing
  }

  has_moved
}

// Returns whether it moved the span's loose columns.
fn Layout.clear_the_way(edit self, span: Span) -> Bool {
  blocked = @blocked_joins(span)
  if blocked == (0, 0) { return false }

  members = loose_members(@layers, span, firm_readings(@layers, span))
  places = members.map(member => @layers[member.layer].places[member.column])
  for place in span.start..span.end {
    for member in members { @layers[member.layer].places[member.column] = place }
    if @blocked_joins(span) < blocked { return true }
  }

  for at, member in members { @layers[member.layer].places[member.column] = places[at] }
  false
}

// Returns the columns that have one of the span's sounds whole, or a longer sound that covers it.
// Any column that has a sound in common with them goes too, unless a shared word holds it in place.
fn loose_members(layers: [Layer], span: Span, firm: Set<Reading>) -> List<Member> {
  spans = divided_spans(layers)
  own_sounds = spans.get(span) else return []  // A move may have changed the span.
  var sounds = Set<Text>()
  for other, divided in spans {
    if other.covers(span) { sounds.add_all(divided) }
  }

  var others = List<Member>(), members = List<Member>()
  for at, layer in layers {
    column = layer.only_column_in(span, own_sounds) else continue
    if layer.sounds[column].has_any(sounds) or not layer.readings_in(column).has_any(firm) {
      others.push(Member { layer: at, column })
    }
  }

  while others.find_where(other => other.sounds(layers).has_any(sounds)) is some(at) {
    sounds.add_all(others[at].sounds(layers))
    members.push(others.remove(at))
  }

  members
}

// Returns the sounds of the sets that have several columns in the span, and so say where each goes.
fn firm_readings(layers: [Layer], span: Span) -> Set<Reading> {
  var readings = Set<Reading>()
  for layer in layers {
    (start, end) = layer.columns_in(span)
    if end - start < 2 { continue }

    for column in start..end { readings.add_all(layer.readings_in(column)) }
  }

  readings
}

// Returns none if it has several, or if that one holds a part of one of the sounds.
fn Layer.only_column_in(self, span: Span, sounds: Set<Text>) -> Size? {
  (start, end) = @columns_in(span)
  is_part = @runs.any(run => sounds.has(run.sound) and run.start <= start < run.end)
  if end == start + 1 and not is_part { start } else { none }
}

fn Layer.readings_in(self, column: Size) -> Set<Reading> {
  var readings = Set<Reading>()
  for row in @aligned.words {
    sound = word.spelling(row.cells[column])
    if not sound.is_empty() {
      readings.put(Reading { language: row.language, sound, column: @places[column] })
    }
  }

  readings
}
