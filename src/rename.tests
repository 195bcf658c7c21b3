import ./notation

// Renames sets with these names, by pairs of an old name and a new one, each on a line of its own.
fn renamed(names: [Str], pairs: [(Str, Str)]) -> List<Text> {
  list = notation.parse(names.map(name => "set: {name}\nZulu [Ada]: a\n").join(""))
  var renames = Renames()
  for at, (old_name, new_name) in pairs {
    renames[old_name] = Rename { new_name, line_number: at + 1 }
  }

  apply(list, renames).alignments.map(aligned => aligned.name)
}

test "a renamed set keeps its place, its words, its columns and its flags" {
  text = """
    sounds: a b m p z
    set: Goat
      Swahili [Ada, Ben]: m b - a[H]
      Makua [Cy]:         m p - a
      undone: mb
      columns: guessed
    set: dog
      Swahili [Ada]: b a
    """
  renames: Renames = Map.of_pairs([("Goat", Rename { new_name: "goat", line_number: 1 })])
  expect apply(notation.parse(text), renames) == notation.parse(text.replace("Goat", "goat"))
}

test "names are compared exactly, and a rename that matches no set is passed over" {
  names = ["Goat", "old dog", "ch\u{e8}vre"]
  near_miss = each("goat", "old", "old  dog", "che\u{300}vre", "Zulu", "Ada", "a")
  expect renamed(names, [(near_miss, "x")]) == ["Goat", "old dog", "ch\u{e8}vre"]
}

test "a set is renamed only once, so names can be passed along or swapped" {
  expect renamed(["a"], [("a", "b"), ("b", "c")]) == ["b"]
  expect renamed(["a", "b"], [("a", "b"), ("b", "c")]) == ["b", "c"]
  expect renamed(["a", "b"], [("a", "b"), ("b", "a")]) == ["b", "a"]
  expect renamed(["a"], [("a", "a")]) == ["a"]
}

test "several renames may give one name, but not to two sets of one file" {
  pairs = [("a", "x"), ("b", "x"), ("x", "x")]
  expect renamed(["b", "c"], pairs) == ["x", "c"]
  expect renamed(["a", "c", "b"], pairs) fails Mistake {
    line_number: 2,
    message: `the sets "a" and "b" would both be named "x"`,
  }

  expect renamed(["a", "x"], pairs) fails Mistake {
    line_number: 1,
    message: `the sets "a" and "x" would both be named "x"`,
  }

  expect renamed(["x", "b"], pairs[..2]) fails Mistake {
    line_number: 2,
    message: `the sets "x" and "b" would both be named "x"`,
  }
}
