import ./samples { mistake_in }

test "a split's head is its first part, or the one in brackets" {
  expect parse("# Nasals\nsplit mb = m [b]\n\nsplit kw = k w\nsplit py = [p] y").splits.values()
    == [
      Split { parts: ["m", "b"], head: 1, has_brackets: true },
      Split { parts: ["k", "w"], head: 0, has_brackets: false },
      Split { parts: ["p", "y"], head: 0, has_brackets: true },
    ]
}

test "a mistake in a split is reported with its line" {
  expect mistake_in(parse, each("split mb = mb", "split mb m b", "cut mb = m b"))
    .starts_with("1: expected")
  expect mistake_in(parse, "split mb = m p")
    == `1: "m p" doesn't spell "mb", and a rule can't change a transcription`
  expect mistake_in(parse, "split mb = [m] [b]") == "1: only one part may be in brackets"
  expect mistake_in(parse, "split m[H]b = m[H] b") == `1: "m[H]" can't be a sound`
  expect mistake_in(parse, "split a- = a -") == `1: "-" can't be a sound`
  expect mistake_in(parse, "split a\u{303} = a \u{303}") == "1: \"\u{303}\" can't be a sound"
  expect mistake_in(parse, "split mbw = m bw\nsplit mbw = mb w")
    == `2: line 1 already has a rule for "mbw"`
}

test "a mistake in a join is reported with its line" {
  expect mistake_in(parse, each("join mb = mb", "join m b", "join mb = m b"))
    .starts_with("1: expected")
  expect mistake_in(parse, "join m b = mp")
    == `1: "m b" doesn't spell "mp", and a rule can't change a transcription`
  expect mistake_in(parse, "join m - b = m-b") == `1: "-" can't be a sound`
  expect mistake_in(parse, "split mb = m b\njoin m b = mb")
    == `2: line 1 already has a rule for "mb"`
}

test "a rename's names keep the spaces inside them, and lose those at their ends" {
  text = "rename   old  dog \t=\u{a0}heavy rain \nrename\trename=#1: [a], b\nrename mb = split"
  expect parse(text).renames.map((old_name, rule) => "{old_name}|{rule.new_name}")
    == ["old  dog|heavy rain", "rename|#1: [a], b", "mb|split"]
}

test "a set and a sound with one name may each have a rule" {
  rules = parse(each("rename mb = x\nsplit mb = m b", "split mb = m b\nrename mb = x"))
  expect rules.renames.has("mb") and rules.splits.has("mb")
}

test "a mistake in a rename is reported with its line" {
  expect mistake_in(parse, each("rename", "rename a b", "rename a == b", "rename a = b = c"))
    == `1: a rename needs exactly one "=", as in "rename Goat = goat"`
  expect mistake_in(parse, each("rename =", "rename = b", "rename a =", "rename \u{a0} = b"))
    == `1: "" can't be the name of a set`

  name = each("a\tb", "a\u{7}", "\u{202e}a")
  expect mistake_in(parse, each("rename {name} = b", "rename b = {name}"))
    == "1: \"{name}\" can't be the name of a set"
  expect mistake_in(parse, "rename a = b\n\nrename  a  = {each("b", "c")}")
    == `3: line 1 already renames "a"`
  expect mistake_in(parse, each("renamed = b", "Rename a = b")).starts_with("1: expected")
}
