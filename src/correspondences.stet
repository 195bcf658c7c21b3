// The table of sound correspondences: each distinct column, and where it occurs. Tones are left
// out, since they don't change which sound a language has.
import unicode
import ./alignment { Alignment }
import ./word
import ./word_list { WordList }

// `sounds` includes the gap mark. The commonest correspondence comes first.
pub data Table { languages: List<Text>, sounds: List<Text>, rows: List<Correspondence> }

// What one language has in a column, as positions in the table's lists. A language has no reflex if
// it has no word in the set, and several if its readings differ there.
pub data Reflex { language: Size, sound: Size }
Reflex is Ordered

// `sets` has a set's name once for each column of it that has these reflexes.
pub data Correspondence { reflexes: List<Reflex>, sets: List<Text> }

pub type UnknownLanguage { pub name: Text }

pub fn Table.of(list: WordList) -> Table {
  all_languages = list.alignments.flat_map(aligned => aligned.words.map(row => row.language))
  languages = Set.of(Set.of(all_languages).keys().sorted())
  sounds = Set.of(list.inventory + [word.gap_mark])
  var table = Table { languages: languages.keys(), sounds: sounds.keys(), rows: [] }
  var columns = List<Correspondence>()
  for aligned in list.alignments {
    for column in 0..aligned.width {
      reflexes = reflexes_in(aligned, column, languages, sounds)
      columns.push(Correspondence { reflexes, sets: [aligned.name] })
    }
  }

  table.tally(columns)
  table
}

fn reflexes_in(
  aligned: Alignment,
  column: Size,
  languages: Set<Text>,
  sounds: Set<Text>,
) -> List<Reflex> {
  var reflexes = aligned.words.map(row => Reflex {
    language: languages.position(row.language) else panic("every language is listed"),
    sound: sounds.position(word.sound_or_gap(row.cells[column]))
      else panic("the inventory is complete"),
  })

  reflexes.sort()
  reflexes.dedup()
  reflexes
}

// Makes a row of each distinct column that has a sound, and two languages to compare.
fn Table.tally(edit self, take columns: List<Correspondence>) {
  var sets_of = Map<List<Reflex>, List<Text>>()
  for column in columns {
    has_sound = column.reflexes.any(reflex => @sounds[reflex.sound] != word.gap_mark)
    if has_sound and column.language_count() >= 2 {
      sets_of.get_or_insert(column.reflexes, []).extend(column.sets)
    }
  }

  @rows = sets_of.map((reflexes, sets) => Correspondence { reflexes, sets: sets.sorted() })
  @rows.sort_by(row => (-row.sets.size, row.reflexes[..]))
}

fn Correspondence.language_count(self) -> Size {
  Set.of(@reflexes.map(reflex => reflex.language)).size
}

// Returns the table for just these languages, from the sets in which they all have a word.
pub fn Table.between(self, names: [Text]) -> Table {
  chosen = Set.of(names.map(name => @languages.find(name) else fail UnknownLanguage { name }))
  columns = @rows.map(row => {
    reflexes = row.reflexes.filter_map(reflex => Reflex {
      ..reflex,
      language: try chosen.position(reflex.language),
    })

    Correspondence { reflexes: reflexes.sorted(), sets: row.sets }
  })

  var table = Table {
    languages: chosen.map(language => @languages[language]),
    sounds: @sounds,
    rows: [],
  }

  table.tally(columns.into_filtered(column => column.language_count() == chosen.size))
  table
}

pub fn Table.print(self) -> Text {
  var lines: List<List<Text>> = [@languages + ["count", "sets"]]
  for row in @rows {
    var cells = List.filled(@languages.size, Text(""))
    for reflex in row.reflexes {
      edit cell = cells[reflex.language]
      if not cell.is_empty() { cell.add(" or ") }
      cell.add(@sounds[reflex.sound])
    }

    lines.push(cells + ["{row.sets.size}", Set.of(row.sets).keys().join("; ")])
  }

  unicode.format_table(lines, [])
}

// Whether a table from a file only refers to its own languages and sounds.
pub fn Table.is_valid(self) -> Bool {
  @rows.all(row => row.reflexes.all(reflex => {
    reflex.language < @languages.size and reflex.sound < @sounds.size
  }))
}
