import ./notation
import ./samples { DrawnSet }

const sample = """
  researcher: Ada
  set: rain
    Zulu:    i mv u[H] l a -
    Swahili: - mv u    - a -
  set: open
    Swahili: f u ng u - a
    Zulu:    v u -  - l a
    Kongo:   f u ng u l a
  set: alone
    Zulu: a
  """

fn table_of(text: Str) -> Table { Table.of(notation.parse(text)) }

test "the table has each distinct column, and a blank where a language has no word" {
  expect table_of(sample).print() == """
    Kongo  Swahili  Zulu  count  sets
    a      a        a     1      open
    f      f        v     1      open
    l      -        l     1      open
    ng     ng       -     1      open
    u      u        u     1      open
    u      u        -     1      open
           a        a     1      rain
           mv       mv    1      rain
           u        u     1      rain
           -        i     1      rain
           -        l     1      rain

    """
}

test "between two languages, the commonest correspondences come first" {
  expect table_of(sample).between(["Zulu", "Swahili"]).print() == """
    Zulu  Swahili  count  sets
    a     a        2      open; rain
    l     -        2      open; rain
    u     u        2      open; rain
    i     -        1      rain
    mv    mv       1      rain
    v     f        1      open
    -     ng       1      open
    -     u        1      open

    """
  expect table_of(sample).between(["Zulu", "Yao"]) fails UnknownLanguage { name: "Yao" }
}

test "where readings differ, the table has both" {
  expect table_of("set: x\nK [Ada]: m a a\nK [Ben]: n a a\nZ [Ada]: m a a").print() == """
    K       Z  count  sets
    a       a  2      x
    m or n  m  1      x

    """
}

// The sounds that a language has in a column, or none at all if it has no word.
fn sounds_at(aligned: Alignment, column: Int, language: Str) -> List<Text> {
  rows = aligned.words.filter(row => row.language == language)
  texts = rows.map(row => row.cells[column].map(letter => "{letter.char}").join(""))
  Set.of(texts.map(text => if text == "" { Text("-") } else { copy text })).keys().sorted()
}

test "the counts for two languages match a count of the columns" (sets: List<DrawnSet>) {
  list = samples.list_of(sets)
  whole = Table.of(list)
  if not (whole.languages.has("kongo") and whole.languages.has("zulu")) { return }

  var expected = Map<(List<Text>, List<Text>), Int>()
  for aligned in list.alignments {
    for column in 0..aligned.width {
      kongo = sounds_at(aligned, column, "kongo")
      zulu = sounds_at(aligned, column, "zulu")
      if kongo.size > 0 and zulu.size > 0 and (kongo + zulu).any(sound => sound != "-") {
        expected.increment((kongo, zulu))
      }
    }
  }

  pair = whole.between(["kongo", "zulu"])
  expect pair.rows.size == expected.size
  for row in pair.rows {
    expect expected.get((pair.sounds_of(row, 0), pair.sounds_of(row, 1))) == row.sets.size
  }
}

fn Table.sounds_of(self, row: Correspondence, language: Int) -> List<Text> {
  row.reflexes
    .filter(reflex => reflex.language == language)
    .map(reflex => @sounds[reflex.sound])
    .sorted()
}
