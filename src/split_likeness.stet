// Says which part of a split a sound looks like.
part of split

// Returns the new column of the part that the sound looks like. A part of any split that's spelled
// like it comes before one that only has its bare letters.
fn place_like(sound: Str, placements: [Placement]) -> Size? {
  first_place(placements, split => split.part_like(sound))
    else first_place(placements, split => split.part_roughly_like(sound))
}

fn first_place(placements: [Placement], part_of: fn(Split) -> Int?) -> Size? {
  for placed in placements {
    if part_of(placed.split) is some(part) { return placed.places[part] }
  }

  none
}

// Returns the part from which this is spelled like `sound`.
fn Split.part_like(self, sound: Str) -> Int? {
  @find_part(at => @parts[at..].join("").starts_with(sound))
}

// Likewise, by their bare letters. A sound or a part that has none, such as ʰ, looks like nothing.
fn Split.part_roughly_like(self, sound: Str) -> Int? {
  bare = bare_letters(sound)
  if bare.is_empty() { return none }

  @find_part(at => {
    bare_letters(@parts[at..].join("")).starts_with(bare) and bare_letters(@parts[at]) != ""
  })
}

// Prefers the head.
fn Split.find_part(self, is_wanted: fn(Size) -> Bool) -> Int? {
  if is_wanted(@head) { return @head }
  for at in 0..@parts.size {
    if is_wanted(at) { return at }
  }

  none
}
