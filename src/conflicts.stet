// Finds what a researcher still has to settle. Conflicts follow from the list as it stands, so one
// disappears when a rule or an edit removes its cause.
import unicode
import ./alignment { Alignment }
import ./runs { Finder, Run, has_run }
import ./word { Word }
import ./word_list { WordList }

pub type Kind = transcription | tone | division | columns | join | guess | inventory

// The subject is the name of a set, or for an inventory conflict, a sound.
pub data Conflict { kind: Kind, subject: Text, detail: Text }

pub fn Conflict.line(self) -> Text { "{@kind.name}: {@subject}: {@detail}" }

// Whether the set has this run, and a flag on the join of its sound.
pub spec fn is_undone(aligned: Alignment, run: Run) -> Bool {
  aligned.undone_joins.has(run.sound) and has_run(aligned.words, run)
}

// Whether the conflict names the set, the sound and the columns of a join that's left undone.
spec fn reports(conflict: Conflict, set_name: Text, run: Run) -> Bool {
  conflict.kind is :join
    and conflict.subject == set_name
    and conflict.detail.starts_with(
      "{run.sound} is left undone in columns {run.start + 1}-{run.end},"
    )
}

pub spec fn is_listed(found: [Conflict], set_name: Text, run: Run) -> Bool {
  any conflict in found { reports(conflict, set_name, run) }
}

// Whether there's a conflict for each place where a flagged join is left undone.
pub spec fn lists_undone_joins(found: [Conflict], sets: [Alignment]) -> Bool {
  every aligned in sets {
    every run: Run {
      if is_undone(aligned, run) { is_listed(found, aligned.name, run) }
    }
  }
}

pub fn find(list: WordList) -> List<Conflict> {
  claim lists_undone_joins(result, list.alignments)

  var found = List<Conflict>()
  for at, aligned in list.alignments {
    invariant lists_undone_joins(found, list.alignments[..at])

    found.append(conflicts_in_set(aligned))
  }

  found + inventory_conflicts(list)
}

fn conflicts_in_set(aligned: Alignment) -> List<Conflict> {
  claim every run: Run {
    if is_undone(aligned, run) { is_listed(result, aligned.name, run) }
  }

  var found = List<Conflict>()
  for _, readings in aligned.words.group_by(row => row.language) {
    if readings.size > 1 { found.push(disagreement(aligned.name, readings)) }
  }

  undone = Finder.new(aligned.undone_joins).runs_among(aligned.words)
  for at, run in undone {
    invariant every earlier in undone[..at] { is_listed(found, aligned.name, earlier) }

    found.push(undone_join(aligned, run))
  }

  if aligned.is_guessed {
    detail = "some columns were lined up by their sounds, with no shared word to go by"
    found.push(Conflict { kind: :guess, subject: aligned.name, detail })
  }

  found
}

fn disagreement(set_name: Str, readings: [Word]) -> Conflict {
  versions = readings.map(row => {
    "\"{row.cells.map(cell => word.written(cell)).join(" ")}\" ({row.researchers.join(", ")})"
  })

  kind = deepest_difference(readings)
  var detail = "{readings[0].language} has {versions.join(" and ")}"
  if kind is :transcription and agree(readings, row => unicode.nfc(row.spelling())) {
    detail.add(", whose letters differ only in their Unicode encoding")
  }

  Conflict { kind, subject: set_name, detail }
}

fn deepest_difference(readings: [Word]) -> Kind {
  if not agree(readings, row => row.spelling()) { return :transcription }
  if not agree(readings, row => word.letters_in(row.cells)) { return :tone }
  if not agree(readings, row => row.sounds()) { return :division }
  :columns
}

fn agree<T: Equal + Owned>(readings: [Word], aspect: fn(Word) -> T) -> Bool {
  readings.all(row => aspect(row) == aspect(readings[0]))
}

fn undone_join(aligned: Alignment, run: Run) -> Conflict {
  claim reports(result, aligned.name, run)

  var languages_with = Map<Text, Set<Text>>()
  for row in aligned.words {
    window = row.cells[run.start..run.end]
    if window.all(cell => cell.is_empty()) { continue }

    sounds = window.map(cell => word.sound_or_gap(cell)).join(" ")
    languages_with.get_or_insert(sounds, Set()).add(row.language)
  }

  contents =
    languages_with.map((sounds, languages) => "\"{sounds}\" ({languages.keys().join(", ")})")
  place = "columns {run.start + 1}-{run.end}"
  detail = "{run.sound} is left undone in {place}, which have {contents.join(" and ")}"
  Conflict { kind: :join, subject: aligned.name, detail }
}

// Finds the sounds that one researcher writes whole and another only ever in parts, even if they
// have no word in common.
fn inventory_conflicts(list: WordList) -> List<Conflict> {
  finder = Finder.new(list.inventory)
  var whole_for = Map<Text, Set<Text>>(), divided_for = Map<Text, Set<Text>>()
  for aligned in list.alignments {
    for row in aligned.words {
      for sound in row.sounds() {
        whole_for.get_or_insert(word.spelling(sound), Set()).extend(row.researchers)
      }

      for run in finder.runs_in(row.cells) {
        divided_for.get_or_insert(run.sound, Set()).extend(row.researchers)
      }
    }
  }

  list.inventory.filter_map(sound => {
    joiners = try whole_for.get(sound)
    splitters = (try divided_for.get(sound)).difference(joiners)
    if splitters.is_empty() { return none }

    detail =
      "one sound for {joiners.keys().join(", ")}, but divided by {splitters.keys().join(", ")}"
    Conflict { kind: :inventory, subject: sound, detail }
  })
}
