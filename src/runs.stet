// Finds the places where a word has a sound divided into two or more, such as "m - b" for mb.
import ./word { Cell }

// The columns `start..end` spell `sound`, and the first and last of them aren't gaps.
pub data Run { sound: Text, start: Size, end: Size }

// The sounds to look for, by their characters.
pub type Finder { pub readonly sounds: Map<List<Char>, Text>, longest: Size }

pub fn Finder.new(sounds: [Text]) -> Finder {
  Finder {
    sounds: Map.of(sounds, sound => (sound.char_list(), sound)),
    longest: sounds.map(sound => sound.char_count()).max() else 0,
  }
}

pub fn Finder.runs_from(self, cells: [Cell], start: Size) -> List<Run> {
  var runs = List<Run>(), chars = cells[start].map(letter => letter.char)
  for column in start + 1..cells.size {
    if chars.is_empty() or chars.size >= @longest { break }
    if cells[column].is_empty() { continue }

    for letter in cells[column] { chars.push(letter.char) }
    if @sounds.get(chars) is some(sound) { runs.push(Run { sound, start, end: column + 1 }) }
  }

  runs
}

pub fn Finder.runs_in(self, cells: [Cell]) -> List<Run> {
  var runs = List<Run>()
  for start in 0..cells.size { runs.append(@runs_from(cells, start)) }
  runs
}
