// Finds the places where a word has a sound divided into two or more, such as "m - b" for mb.
import ./word { Cell }

// The columns `start..end` spell `sound`, and the first and last of them aren't gaps.
pub data Run { sound: Text, start: Size, end: Size }

pub type Finder { pub readonly sounds: Set<Text>, longest: Size }

pub fn Finder.new(sounds: [Text]) -> Finder {
  Finder { sounds: Set.of(sounds), longest: sounds.map(sound => sound.size).max() else 0 }
}

pub fn Finder.runs_from(self, cells: [Cell], start: Size) -> List<Run> {
  var runs = List<Run>(), text = word.spelling(cells[start])
  for column in start + 1..cells.size {
    if text.is_empty() or text.size >= @longest { break }
    if cells[column].is_empty() { continue }

    text.add(word.spelling(cells[column]))
    if @sounds.has(text) { runs.push(Run { sound: text, start, end: column + 1 }) }
  }

  runs
}

pub fn Finder.runs_in(self, cells: [Cell]) -> List<Run> {
  var runs = List<Run>()
  for start in 0..cells.size { runs.append(@runs_from(cells, start)) }
  runs
}
