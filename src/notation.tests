import ./samples { mistake_in }

const sample = """
  # Field notes
  researcher: Ada
  sounds: a i l m mb u
  sounds: v ŋ

  set: rain, a shower
    Swahili: - m[H]b u[HL] - a
    Southern Zulu [Ben, Cy]: i m u l a[L]
    undone: ul
    columns: guessed
  """

test "a list is printed with its columns lined up" {
  expect print(parse(sample)) == """
    sounds: a i l m mb u v ŋ

    set: rain, a shower
      Swahili [Ada]:            -  m[H]b  u[HL]  -  a
      Southern Zulu [Ben, Cy]:  i  m      u      l  a[L]
      columns: guessed
      undone: ul

    """
}

test "what is printed reads back the same" {
  list = parse(each(sample, "", "sounds: a", "set: a: b\nset [Ada]: a:"))
  expect parse(print(list)) == list
}

test "a tone goes on the letter before it" {
  expect parse_letters("m[H]b") == [Letter { char: 'm', tone: "H" }, Letter { char: 'b' }]
  expect parse_letters(each("[H]a", "a[H][L]", "a[H", "a[]", "a[[H]")) is none
}

test "without declared sounds, the inventory is the sounds that are used" {
  expect parse("set: x\nA [Ada]: mb[H] - a mb").inventory == ["a", "mb"]
}

test "a row that's repeated is kept once" {
  expect parse("set: x\nA [Ada]: a\nA [Ben, Ada]: a") == parse("set: x\nA [Ada, Ben]: a")
}

test "a byte-order mark and Windows line endings are accepted" {
  expect parse("\u{feff}set: x\r\nA [Ada]: a\r\n") == parse("set: x\nA [Ada]: a")
}

test "letters are kept as they were typed, whether or not they're composed" {
  expect parse("set: x\nA [Ada]: \u{e3} a\u{303}").inventory == ["a\u{303}", "\u{e3}"]
}

test "a mistake in the list's outline is reported with its line" {
  expect mistake_in(parse, "\nrain")
    == `2: expected a colon, as in "set: rain" or "Swahili: m v u a"`
  expect mistake_in(parse, "A [Ada]: a") == `1: a "set:" line must come first`
  expect mistake_in(parse, "set: x\nA: a") == `2: a "researcher:" line must come first`
  expect mistake_in(parse, "set:") == `1: "" can't be the name of a set`
  expect mistake_in(parse, "set: x\nset: y") == `1: the set "x" has no words`
  expect mistake_in(parse, "set: x\nA [Ada]: a\nset: x") == `3: the set "x" is already on line 1`
  expect mistake_in(parse, "set: x\nsounds: a") == "2: the sounds must come before the first set"
  expect mistake_in(parse, "set: x\ncolumns: 3") == `2: expected "columns: guessed"`
  expect mistake_in(parse, "sounds: a[H]") == `1: "a[H]" can't be a sound`
  expect mistake_in(parse, "researcher: Ada, Ben") == `1: "Ada, Ben" can't be a name`
}

test "a list whose lines end in a carriage return alone isn't taken for one comment" {
  expect mistake_in(parse, "# Notes\rresearcher: Ada\rset: dog\rA: mb w a\r")
    == "1: a line must end with LF or CR LF, and not with another kind of line break"
}

test "a mistake in a word is reported with its line" {
  expect mistake_in(parse, "set: x\nA [Ada]: a b\nB [Ada]: a") == "3: B has 1 column, but A has 2"
  expect mistake_in(parse, "set: x\nA [Ada]: - -") == "2: the word has no sounds"
  expect mistake_in(parse, "set: x\nA [Ada: a") == "2: expected ] after the researchers' names"
  expect mistake_in(parse, "sounds: a\nset: x\nA [Ada]: e")
    == `3: "e" isn't among the declared sounds`
  expect mistake_in(parse, "set: x\nA [Ada]: -[H]") == `2: "-" can't be a sound`
  expect mistake_in(parse, "set: x\nA [Ada]: a \u{303}") == "2: \"\u{303}\" can't be a sound"
  expect mistake_in(parse, "set: x\nA [Ada]: a\u{1b}") == "2: \"a\u{1b}\" can't be a sound"
  expect mistake_in(parse, "set: x\nA [Ada]: a[H")
    == `2: can't read "a[H": a letter may have one tone after it, as in a[H]`
}

test "declared accents are dropped from the sounds, whichever line comes first" {
  head = each(
    "accents: á=H â=HL a=L\nsounds: ḿb mb â\nsounds: m b ć ṹ ấ",
    "sounds: ḿb mb â\naccents: á=H â=HL a=L\nsounds: m b ć ṹ ấ",
    "sounds: ḿb mb â\nsounds: m b ć ṹ ấ\naccents: á=H â=HL a=L",
  )

  expect parse("{head}\nset: x\nA [Ada]: ḿ b á\nundone: ḿb mb ća")
    == parse("sounds: mb a m b ć ũ\nset: x\nA [Ada]: m[H] b a[H]\nundone: mb ća")
}

test "names keep their accents, and so does a list that declares none" {
  expect print(parse("accents: á=H a=L\nresearcher: Adá\nset: búa\nLingála: á")) == """
    sounds: a

    set: búa
      Lingála [Adá]:  a[H]

    """
  expect parse("set: x\naccents [Ada]: ú").inventory == ["ú"]
}

test "a mistake with accents is reported with its line" {
  expect mistake_in(parse, "\naccents:") == `2: expected accents such as "á=H a=L"`
  expect mistake_in(parse, "accents: á=H e=L")
    == `1: can't read "e=L": expected an a with one accent or none, then = and a tone`
  expect mistake_in(parse, "accents: á=H\naccents: à=L")
    == `2: a list may have only one "accents:" line`
  expect mistake_in(parse, "set: x\naccents: á=H")
    == "2: the accents must come before the first set"
  expect mistake_in(parse, "accents: á=H\nset: x\nA [Ada]: mb ú[L]")
    == `3: can't read "ú[L]": a letter has a declared accent and another tone too`
  expect mistake_in(parse, "accents: á=H\nsounds: á\nset: x\nA [Ada]: é")
    == `4: "e" isn't among the declared sounds`
  expect mistake_in(parse, "accents: á=H\nset: x\nA [Ada]: a \u{301}")
    == "3: \"\u{301}\" can't be a sound"
}

fn with_accents(items: Str, text: Str) -> Text {
  list = parse(text)
  declared = accents.parse(items)
  print_with_accents(list, declared) catch unprintable { unprintable.subject }
}

test "a list is printed with its accents declared, and its columns lined up" {
  expect with_accents(" a\u{301}=H \t â=HL ", sample) == """
    accents: a\u{301}=H â=HL
    sounds: a i l m mb u v ŋ

    set: rain, a shower
      Swahili [Ada]:            -  ḿb  û  -  a
      Southern Zulu [Ben, Cy]:  i  m   u  l  a[L]
      columns: guessed
      undone: ul

    """
  expect with_accents("a=L", "") == "accents: a=L\n"
}

test "the first word that wouldn't read back is named, or else the first sound" {
  first_set = "sounds: a b é ú\nset: x\nA [Ada]: a[H]\nundone: ḿb\n"
  words = "{first_set}set: y\nA [Ada]: b\nB [Ada]: a\nC [Ada]: ú[L]\nset: z\nA [Ada]: ú"
  expect with_accents("á=H", words) == `"ú[L]" in the C word of the set "y"`
  expect with_accents("á=H a=L", words) == `"a" in the B word of the set "y"`
  expect with_accents("á=H", first_set) == `the sound "é"`
  expect with_accents("á=H", "set: x\nA [Ada]: m b\nundone: ḿb") == `the sound "ḿb"`
}
