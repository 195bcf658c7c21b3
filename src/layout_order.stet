// Mends the order that matching the sets one at a time gave the merged columns. It closes up the
// parts of a divided sound, and reunites columns that belong together.
part of layout

// Moves columns out from between a sound's parts, unless the chains hold them there, and returns
// whether any moved. A move is only made if it leaves the divided sounds narrower, so this ends.
fn close_up(edit layers: [Layer], chains_of: fn([Layer]) -> List<Chain>) -> Bool {
  var has_moved = false
  loop {
    wide = divided_spans(layers).keys().filter(span => span.end - span.start > 2)
    moves =
      wide.filter_map(span => column_order.close_up(chains_of(layers), span.start, span.end - 1))
    move = moves.first_where(move => narrowing(layers, move) > 0) else return has_moved
    make_move(edit layers, move)
    has_moved = true
  }
}

// Returns how many fewer columns the divided sounds would reach across, in all.
fn narrowing(layers: [Layer], move: Move) -> Int {
  layers.sum(layer => layer.runs.sum(run => {
    (first, last) = (layer.places[run.start], layer.places[run.end - 1])
    (last - first) - (move.place_of(last) - move.place_of(first))
  }))
}

// Sets are matched one at a time, so two columns can be left apart before a later set links them.
// This makes them one, unless that would change someone's line-up, and returns whether it made any.
fn Layout.reunite(edit self) -> Bool {
  if @layers.size < 3 { return false }

  var has_moved = false
  for (a, b) in linked_columns(@layers) {
    (one, other) = (a.place(@layers), b.place(@layers))
    if one == other { continue }

    move = column_order.fuse(own_orders(@layers), min(one, other), max(one, other)) else continue
    make_move(edit @layers, move)
    has_moved = true
  }

  has_moved
}

// Returns pairs of columns that hold the same sound of a shared word.
fn linked_columns(layers: [Layer]) -> Set<(Member, Member)> {
  var readings = Map<(Text, Text), List<(Size, Size)>>()
  for at, layer in layers {
    for row, reading in layer.aligned.words {
      readings.get_or_insert(reading.identity(), []).push((at, row))
    }
  }

  var pairs = Set<(Member, Member)>()
  for _, rows in readings {
    if rows.size == 1 { continue }

    var first_with = Map<(Int, Int), Member>()
    for (layer, row) in rows {
      var letters_before = 0
      for column, cell in layers[layer].aligned.words[row].cells {
        if cell.is_empty() { continue }

        member = Member { layer, column }
        pairs.add((first_with.get_or_insert((letters_before, cell.size), member), member))
        letters_before += cell.size
      }
    }
  }

  pairs
}

// The chains that keep each researcher's line-up, and nothing more.
fn own_orders(layers: [Layer]) -> List<Chain> { layers.map(layer => layer.places) }

fn make_move(edit layers: [Layer], move: Move) {
  for edit layer in layers {
    for edit place in layer.places { place = move.place_of(place) }
  }
}
