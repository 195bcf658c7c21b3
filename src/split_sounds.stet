// Chooses where each sound of a column goes, once there's a plan for its splits.
part of split

// So many of a sound's letters, and the new column that they go in.
data Piece { place: Size, size: Size }

// Returns the splits that this pass makes. A sound is split in all the words that have it, or else
// it waits for a later pass in all.
fn Plan.splits_to_make(self, rows: [Word], holders: Holders) -> List<Placement> {
  @placements.filter(placed => not @window.must_wait(placed, holders[placed.split.sound()], rows))
}

fn Window.must_wait(self, placed: Placement, holders: [Holder], rows: [Word]) -> Bool {
  // The lead's words are always free, since the window was chosen for them.
  if holders.all(holder => holder.is_free()) { return false }
  if not holders.all(holder => @has_way(rows[holder.row], placed)) { return true }

  // A later pass will find the columns of the lead's own parts, and place what's under the sound.
  if placed.split.parts.all(part => @lead.parts.has(part)) { return true }

  // A later pass could miss a tie. But a sound only leaves its own column if its researchers allow.
  would_leave = not (placed.places[0] <= @kept_place() <= placed.places[placed.places.size - 1])
  if placed.role is :tied {
    would_leave and holders.any(holder => holder.leeway is :nowhere)
  } else {
    would_leave or not holders.any(holder => holder.is_free())
  }
}

// Returns, for each word, how many of its letters go in each of the window's new columns.
fn Window.sizes(self, rows: [Word], holders: Holders, made: [Placement]) -> List<List<Size>> {
  var sizes = rows.map(row => @kept_sizes(row))
  for sound, own_holders in holders {
    (pieces, movers) = choose_move(sound, own_holders, made)
    for mover in movers {
      sizes[mover.row][@kept_place()] = 0
      for piece in pieces { sizes[mover.row][piece.place] = piece.size }
    }
  }

  sizes
}

// Returns where a sound goes, and the words in which it does. In the others, it stays where it is.
fn choose_move(sound: Str, holders: [Holder], made: [Placement]) -> (List<Piece>, List<Holder>) {
  if made.first_where(placed => placed.split.sound() == sound) is some(own) {
    return (own.pieces(), holders)
  }

  like = place_like(sound, made)
  var movers = holders.filter(holder => {
    holder.is_free() and (like is not none or holder.leeway is :any_part)
  })

  // A sound that's to be split, or a part of one that was, stays in every word if it stays in one.
  if movers.count(mover => mover.is_split_or_part)
      < holders.count(holder => holder.is_split_or_part) {
    movers.retain(mover => not mover.is_split_or_part)
  }

  ([Piece { place: like else head_place(made), size: sound.char_count() }], movers)
}

fn Placement.pieces(self) -> List<Piece> {
  List.filled_by(@places.size, at => Piece {
    place: @places[at],
    size: @split.parts[at].char_count(),
  })
}

// Returns where a sound goes that looks like no part. Tied splits can have their heads in different
// columns. Between two of one shape, it follows one with brackets, and else the one on the left.
fn head_place(made: [Placement]) -> Size {
  guides = made.filter(placed => placed.role is not :follower)
  guide = guides.min_by(placed => {
    (placed.split.shape(), not placed.split.has_brackets, placed.places[placed.split.head])
  }) else panic("the lead's split is always made")

  guide.places[guide.split.head]
}
