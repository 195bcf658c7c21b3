import ./notation
import ./samples { mistake_in }

test "a split's head is its first part, or the one in brackets" {
  expect parse("# Nasals\nsplit mb = m [b]\n\nsplit kw = k w\nsplit py = [p] y").splits.values()
    == [
      Split { parts: ["m", "b"], head: 1, has_brackets: true },
      Split { parts: ["k", "w"], head: 0, has_brackets: false },
      Split { parts: ["p", "y"], head: 0, has_brackets: true },
    ]
}

test "a mistake in a split is reported with its line" {
  expect mistake_in(parse, each("split mb = mb", "split mb m b", "cut mb = m b"))
    .starts_with("1: expected")
  expect mistake_in(parse, "split mb = m p")
    == `1: "m p" doesn't spell "mb", and a rule can't change a transcription`
  expect mistake_in(parse, "split mb = [m] [b]") == "1: only one part may be in brackets"
  expect mistake_in(parse, "split m[H]b = m[H] b") == `1: "m[H]" can't be a sound`
  expect mistake_in(parse, "split a- = a -") == `1: "-" can't be a sound`
  expect mistake_in(parse, "split a\u{303} = a \u{303}") == "1: \"\u{303}\" can't be a sound"
  expect mistake_in(parse, "split mbw = m bw\nsplit mbw = mb w")
    == `2: line 1 already has a rule for "mbw"`
}

test "a part is split again, whichever rule comes first" {
  rules = parse(each("split mb = m b\nsplit mbw = mb w", "split mbw = mb w\nsplit mb = m b"))
  list = rules.split_sounds(notation.parse("set: dog\nKongo [Ada]: mbw a"))
  expect samples.rows_of(list.alignments[0]) == ["m b w a"]
}

test "in the inventory, the parts take the sound's place" {
  list = notation.parse("sounds: a mb nd z\nset: x\nKongo [Ada]: mb a")
  rules = parse("split mb = m b\nsplit nd = n d\nsplit kw = k w")
  expect rules.split_sounds(list).inventory == ["a", "b", "d", "m", "n", "z"]
}

test "a mistake in a join is reported with its line" {
  expect mistake_in(parse, each("join mb = mb", "join m b", "join mb = m b"))
    .starts_with("1: expected")
  expect mistake_in(parse, "join m b = mp")
    == `1: "m b" doesn't spell "mp", and a rule can't change a transcription`
  expect mistake_in(parse, "join m - b = m-b") == `1: "-" can't be a sound`
  expect mistake_in(parse, "split mb = m b\njoin m b = mb")
    == `2: line 1 already has a rule for "mb"`
}

test "splits come before joins, so a sound can be divided anew" {
  list =
    parse("join b w = bw\nsplit mb = m b").apply(notation.parse("set: dog\nKongo [Ada]: mb[H] w a"))
  expect samples.rows_of(list.alignments[0]) == ["m b[H]w a"]
  expect list.inventory == ["a", "b", "bw", "m", "w"]
}

test "a join undoes a split" {
  list = notation.parse("set: dog\nKongo [Ada]: m[H]b w a\nZulu [Ada]: nj - a\nYao [Ada]: b w a")
  divided = parse("split mb = m b\nsplit nj = n j").apply(list)
  expect parse("join m b = mb\njoin n j = nj").apply(divided).alignments == list.alignments
}

test "a split withdraws the flag on a join of the same sound" {
  flagged = parse("join m b = mb").apply(notation.parse("set: x\nA [Ada]: m b\nB [Ada]: m p"))
  expect flagged.alignments[0].undone_joins == ["mb"]
  expect parse("split mb = m b").apply(flagged).alignments[0].undone_joins.is_empty()
}

test "readings that a rule makes alike become one, under all their researchers' names" {
  list = notation.parse("set: x\nS [Ada]: mb -\nK [Dee]: p -\nS [Ben, Cy]: m b")
  rules = parse(each("split mb = m b", "join m b = mb"))
  expect rules.apply(list).alignments[0].words.map(row => row.researchers.join("+"))
    == ["Ada+Ben+Cy", "Dee"]
}

test "a rename's names keep the spaces inside them, and lose those at their ends" {
  text = "rename   old  dog \t=\u{a0}heavy rain \nrename\trename=#1: [a], b\nrename mb = split"
  expect parse(text).renames.map((old_name, rule) => "{old_name}|{rule.new_name}")
    == ["old  dog|heavy rain", "rename|#1: [a], b", "mb|split"]
}

test "a set and a sound with one name may each have a rule" {
  rules = parse(each("rename mb = x\nsplit mb = m b", "split mb = m b\nrename mb = x"))
  expect rules.renames.has("mb") and rules.splits.has("mb")
}

test "a mistake in a rename is reported with its line" {
  expect mistake_in(parse, each("rename", "rename a b", "rename a == b", "rename a = b = c"))
    == `1: a rename needs exactly one "=", as in "rename Goat = goat"`
  expect mistake_in(parse, each("rename =", "rename = b", "rename a =", "rename \u{a0} = b"))
    == `1: "" can't be the name of a set`

  name = each("a\tb", "a\u{7}", "\u{202e}a")
  expect mistake_in(parse, each("rename {name} = b", "rename b = {name}"))
    == "1: \"{name}\" can't be the name of a set"
  expect mistake_in(parse, "rename a = b\n\nrename  a  = {each("b", "c")}")
    == `3: line 1 already renames "a"`
  expect mistake_in(parse, each("renamed = b", "Rename a = b")).starts_with("1: expected")
}
