// Finds clusters whose line-up no one file vouches for. A chain of shared words can link every file
// and still not say how the consonants at one end go with those at the other.
part of layout

// The merged columns in which some word has a sound's parts.
data Division { sound: Text, places: List<Size> }

// Whether two of the sets share no word, and there's a cluster that none of them has in full.
pub fn Layout.has_pieced_cluster(self) -> Bool {
  // Most clusters are held without counting whole sounds, and then no word has to be read again.
  found = clusters(@layers)
  not (@holds_each(found, Set()) or all_share_words(@layers) or @holds_each(found, @divisions()))
}

// Whether each cluster has a set that holds all its columns.
fn Layout.holds_each(self, found: [Set<Size>], divisions: Set<Division>) -> Bool {
  held = @layers.map(layer => layer.held_places(divisions))
  found.all(cluster => held.any(places => places.has_all(cluster)))
}

// Whether each set shares a word with each of the others.
fn all_share_words(layers: [Layer]) -> Bool {
  words = layers.map(layer => Set.of(layer.aligned.words.map(row => row.identity())))
  words.all(one => words.all(other => one.has_any(other)))
}

// Returns each run of merged columns that have no vowel, without those that have only gaps.
fn clusters(layers: [Layer]) -> List<Set<Size>> {
  var sounds_at = Map<Size, Set<Text>>()
  for layer in layers {
    for column, sounds in layer.sounds {
      if not sounds.is_empty() {
        sounds_at.get_or_insert(layer.places[column], Set()).add_all(sounds)
      }
    }
  }

  places = sounds_at.keys().sorted()
  places.split_where(place => sounds_at[place].any(is_vowel_sound)).map(run => Set.of(run))
}

fn Layout.divisions(self) -> Set<Division> {
  finder = Finder.new(@whole_sounds.keys())
  var divisions = Set<Division>()
  for layer in @layers {
    for row in layer.aligned.words {
      for run in finder.runs_in(row.cells) {
        places = layer.sound_places(row, run.start, run.end)
        divisions.put(Division { sound: run.sound, places })
      }
    }
  }

  divisions
}

// Returns the merged columns in which the set has a sound. A whole sound also counts for those of
// its parts, unless it stands before the first or after the last.
fn Layer.held_places(self, divisions: Set<Division>) -> Set<Size> {
  var held = Set<Size>()
  for column, sounds in @sounds {
    place = @places[column]
    if not sounds.is_empty() { held.add(place) }
    for Division { sound, places } in divisions {
      if sounds.has(sound) and places[0] <= place <= places[places.size - 1] { held.extend(places) }
    }
  }

  held
}
