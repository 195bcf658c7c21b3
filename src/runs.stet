// Finds the places where a word has a sound divided into two or more, such as "m - b" for mb.
import ./word { Cell, Letter, Word, transcription }

// The columns `start..end` spell `sound`, and the first and last of them aren't gaps.
pub data Run { sound: Text, start: Size, end: Size }

// Whether these are the sound's letters, whatever their tones.
pub spec fn spells(letters: [Letter], sound: Text) -> Bool {
  letters.map(letter => letter.char) == sound.chars.remaining()
}

pub spec fn spells_one_of(letters: [Letter], sounds: [Text]) -> Bool {
  any sound in sounds { spells(letters, sound) }
}

// Whether the word has the run's sound in parts, in exactly the run's columns.
pub spec fn is_run_of(run: Run, cells: [Cell]) -> Bool {
  run.start < run.end - 1 < cells.size
    and cells[run.start].size > 0
    and cells[run.end - 1].size > 0
    and spells(transcription(cells[run.start..run.end]), run.sound)
}

pub spec fn has_run(rows: [Word], run: Run) -> Bool {
  any row in rows { is_run_of(run, row.cells) }
}

// The sounds to look for, and an index of them by their characters.
pub type Finder { pub readonly sounds: List<Text>, by_chars: Map<List<Char>, Text>, longest: Size }
  claim every sound in @sounds { @by_chars.has(sound.chars.remaining()) }
  claim every chars, sound in @by_chars {
    @sounds.has(sound) and chars == sound.chars.remaining() and chars.size <= @longest
  }

pub fn Finder.new(sounds: [Text]) -> Finder {
  claim result.sounds == sounds

  by_chars = Map.of(sounds, sound => (sound.char_list(), sound))
  Finder { sounds, by_chars, longest: by_chars.map((chars, _) => chars.size).max() else 0 }
}

pub fn Finder.has(self, letters: [Letter]) -> Bool {
  claim result == spells_one_of(letters, @sounds)

  @by_chars.has(letters.map(letter => letter.char))
}

pub fn Finder.runs_from(self, cells: [Cell], start: Size) -> List<Run> {
  claim every run: Run {
    result.has(run) == (run.start == start and @sounds.has(run.sound) and is_run_of(run, cells))
  }

  var runs = List<Run>(), chars = cells[start].map(letter => letter.char)
  for column in start + 1..cells.size {
    invariant chars == transcription(cells[start..column]).map(letter => letter.char)
    invariant cells[start].size > 0 or chars.size == 0
    invariant every run: Run {
      runs.has(run)
        == (run.start == start
          and run.end <= column
          and @sounds.has(run.sound)
          and is_run_of(run, cells))
    }

    prove every end in column + 1..=cells.size {
      transcription(cells[column..end]).size >= cells[end - 1].size
    }

    if chars.is_empty() or chars.size >= @longest { break }
    if cells[column].is_empty() { continue }

    for letter in cells[column] { chars.push(letter.char) }
    prove chars == transcription(cells[start..column + 1]).map(letter => letter.char)
    if @sound_of(chars) is some(sound) { runs.push(Run { sound, start, end: column + 1 }) }
  }

  runs
}

fn Finder.sound_of(self, chars: [Char]) -> Text? {
  claim every sound: Text {
    (result == sound) == (@sounds.has(sound) and chars == sound.chars.remaining())
  }

  @by_chars.get(chars)
}

pub fn Finder.runs_in(self, cells: [Cell]) -> List<Run> {
  claim every run: Run {
    result.has(run) == (@sounds.has(run.sound) and is_run_of(run, cells))
  }

  var runs = List<Run>()
  for start in 0..cells.size {
    invariant every run: Run {
      runs.has(run) == (run.start < start and @sounds.has(run.sound) and is_run_of(run, cells))
    }

    runs.append(@runs_from(cells, start))
  }

  runs
}

// Returns each run that any of the words has, once.
pub fn Finder.runs_among(self, rows: [Word]) -> List<Run> {
  claim every run: Run {
    result.has(run) == (@sounds.has(run.sound) and has_run(rows, run))
  }

  var runs = Set<Run>()
  for at, row in rows {
    invariant every run: Run {
      runs.has(run) == (@sounds.has(run.sound) and has_run(rows[..at], run))
    }

    runs.extend(@runs_in(row.cells))
  }

  runs.keys()
}
