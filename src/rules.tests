import ./notation
import ./rule_notation { parse }
import ./samples

test "a part is split again, whichever rule comes first" {
  rules = parse(each("split mb = m b\nsplit mbw = mb w", "split mbw = mb w\nsplit mb = m b"))
  list = rules.split_sounds(notation.parse("set: dog\nKongo [Ada]: mbw a"))
  expect samples.rows_of(list.alignments[0]) == ["m b w a"]
}

test "in the inventory, the parts take the sound's place" {
  list = notation.parse("sounds: a mb nd z\nset: x\nKongo [Ada]: mb a")
  rules = parse("split mb = m b\nsplit nd = n d\nsplit kw = k w")
  expect rules.split_sounds(list).inventory == ["a", "b", "d", "m", "n", "z"]
}

test "splits come before joins, so a sound can be divided anew" {
  list =
    parse("join b w = bw\nsplit mb = m b").apply(notation.parse("set: dog\nKongo [Ada]: mb[H] w a"))
  expect samples.rows_of(list.alignments[0]) == ["m b[H]w a"]
  expect list.inventory == ["a", "b", "bw", "m", "w"]
}

test "a join undoes a split" {
  list = notation.parse("set: dog\nKongo [Ada]: m[H]b w a\nZulu [Ada]: nj - a\nYao [Ada]: b w a")
  divided = parse("split mb = m b\nsplit nj = n j").apply(list)
  expect parse("join m b = mb\njoin n j = nj").apply(divided).alignments == list.alignments
}

test "a split withdraws the flag on a join of the same sound" {
  flagged = parse("join m b = mb").apply(notation.parse("set: x\nA [Ada]: m b\nB [Ada]: m p"))
  expect flagged.alignments[0].undone_joins == ["mb"]
  expect parse("split mb = m b").apply(flagged).alignments[0].undone_joins.is_empty()
}

test "readings that a rule makes alike become one, under all their researchers' names" {
  list = notation.parse("set: x\nS [Ada]: mb -\nK [Dee]: p -\nS [Ben, Cy]: m b")
  rules = parse(each("split mb = m b", "join m b = mb"))
  expect rules.apply(list).alignments[0].words.map(row => row.researchers.join("+"))
    == ["Ada+Ben+Cy", "Dee"]
}
