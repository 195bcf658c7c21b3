// Reorders a merged set's columns, within what the researchers' own orders allow.
//
// A chain is a rising list of columns that have to stay apart and in that order, such as those of
// one researcher's set. The order of two columns that no chains connect is the merge's own choice.

pub type Chain = List<Size>

// The columns from `first` on move to these `places`.
pub data Move { first: Size, places: List<Size> }

pub fn Move.place_of(self, column: Size) -> Size { @places.get(column - @first) else column }

// Brings two columns of a chain as close as they can be. Returns none if they already are.
pub fn close_up(chains: [Chain], first: Size, last: Size) -> Move? {
  later = after(chains, first, last)
  earlier = before(chains, first, last)
  columns = List.filled_by(last - first + 1, at => Size(first + at))
  order = columns.sorted_by(column => {
    if not later.has(column) { 0 } else if earlier.has(column) { 1 } else { 2 }
  })

  if order == columns {
    none
  } else {
    Move { first, places: columns.map(column => place_in(order, column, first)) }
  }
}

// Makes one column of two. Returns none if the chains keep them apart.
pub fn fuse(chains: [Chain], first: Size, last: Size) -> Move? {
  later = after(chains, first, last)
  if later.has(last) { return none }

  // This puts `last` just before `first`.
  columns = List.filled_by(last - first + 1, at => Size(first + at))
  order = columns.sorted_by(column => later.has(column))
  places =
    columns.map(column => place_in(order, if column == last { first } else { column }, first))
  Move { first, places }
}

fn place_in(order: [Size], column: Size, first: Size) -> Size {
  first + (order.find(column) else panic("the order has every column"))
}

// Returns `first`, and at least those columns up to `last` that have to come after it.
fn after(chains: [Chain], first: Size, last: Size) -> Set<Size> {
  var found = Set.of([first])
  for column in first..last {
    if not found.has(column) { continue }

    for chain in chains {
      if chain.find(column) is some(at) { found.extend(chain[at..]) }
    }
  }

  found
}

// Returns `last`, and at least those columns back to `first` that have to come before it.
fn before(chains: [Chain], first: Size, last: Size) -> Set<Size> {
  var found = Set.of([last])
  for column in reverse first..last + 1 {
    if not found.has(column) { continue }

    for chain in chains {
      if chain.find(column) is some(at) { found.extend(chain[..at]) }
    }
  }

  found
}
