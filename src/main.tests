// These tests run the real main on a simulated machine.
import server/scenarios {
  CommandResult, check_all_or_nothing, check_concurrent, read_file, read_file_bytes, run_command,
  start_command, write_file,
}
import ./samples { DrawnSet, Position }

const ada = """
  researcher: Ada
  set: rain
    Kongo: mv u[H] l a
    Zulu:  mv u[H] l a
  set: dog
    Kongo: mb w a
    Zulu:  nj - a[H]
  """

const ben = """
  researcher: Ben
  set: dog
    Kongo:   m b w a
    Swahili: m b w a
  """

// Ada's list and Ben's, and how many conflicts his has by itself.
data Lists { ada: Text, ben: Text, bens_conflicts: Text? = none }

const usual_lists = Lists { ada, ben }

// Runs a test's commands on a machine that has Ada's and Ben's lists, as text and as binary files.
fn with_lists(lists: Lists, scene: fn()) {
  files = [("ada.txt", lists.ada.bytes), ("ben.txt", lists.ben.bytes)]
  scenarios.run(main, autostart: false, files: files, () => {
    expect run_command("build ada.txt -o ada.awl") == CommandResult {}
    expect run_command("build ben.txt -o ben.awl")
      == if lists.bens_conflicts is some(count) {
        flagged(count, "ben.awl")
      } else {
        CommandResult {}
      }

    scene()
  })
}

fn refused(message: Str) -> CommandResult {
  CommandResult { exit_code: 2, stderr: "awl: {message}\n" }
}

fn flagged(count: Str, out: Str = "out") -> CommandResult {
  stderr = "awl: wrote {out} with {count}; see \"awl conflicts {out}\"\n"
  CommandResult { exit_code: 1, stderr }
}

test "what show prints builds the same file again" with scenarios {
  with_lists(usual_lists, () => {
    shown = """
      sounds: a b m w

      set: dog
        Kongo [Ben]:    m  b  w  a
        Swahili [Ben]:  m  b  w  a

      """
    expect run_command("show ben.awl") == CommandResult { stdout: shown }

    write_file("shown.txt", shown)
    expect run_command("build shown.txt -o again.awl") == CommandResult {}
    expect read_file_bytes("again.awl") == read_file_bytes("ben.awl")
  })
}

test "apply makes the declared splits" with scenarios {
  with_lists(usual_lists, () => {
    write_file("rules", "split mb = m b\nsplit nj = n j")
    expect run_command("apply rules ada.awl -o out") == CommandResult {}
    expect run_command("show out").stdout == """
      sounds: a b j l m mv n u w

      set: rain
        Kongo [Ada]:  mv  u[H]  l  a
        Zulu [Ada]:   mv  u[H]  l  a

      set: dog
        Kongo [Ada]:  m  b  w  a
        Zulu [Ada]:   n  j  -  a[H]

      """
  })
}

test "sounds that are split in one column are lined up by likeness and brackets" with scenarios {
  with_lists(usual_lists, () => {
    write_file(
      "rules",
      """
        split ŋk = ŋ k
        split mb = m [b]
        split bw = [b] w
        split pw = [p] w
        split nd = n [d]
        split mbw = m [bw]
        """,
    )
    write_file(
      "list",
      """
        researcher: Ada
        set: hen
          Ganda: ŋk o
          Tswana: kʰ o[H]
        set: dog
          Swahili: mb w a
          Kamba: m[H]b - a
          Tswana: bw - a
        set: stone
          Kamba: mb a
          Tswana: bw a
          Sotho: b a
        set: ebb
          Kamba: mb a
          Tswana: pw a
          Sotho: f a
        set: jackal
          Kamba: mbw a
          Tswana: nd a
          Sotho: p a
        set: two
          Kamba: mb i
          Tswana: nd i
          Sotho: p i
        """,
    )
    expect run_command("build list -o in") == CommandResult {}
    expect run_command("apply rules in -o out") == CommandResult {}
    expect run_command("show out").stdout == """
      sounds: a b d f i k kʰ m n o p w ŋ

      set: hen
        Ganda [Ada]:   ŋ  k   o
        Tswana [Ada]:  -  kʰ  o[H]

      set: dog
        Swahili [Ada]:  m     b  w  a
        Kamba [Ada]:    m[H]  b  -  a
        Tswana [Ada]:   -     b  w  a

      set: stone
        Kamba [Ada]:   m  b  -  a
        Tswana [Ada]:  -  b  w  a
        Sotho [Ada]:   -  b  -  a

      set: ebb
        Kamba [Ada]:   m  b  -  a
        Tswana [Ada]:  -  p  w  a
        Sotho [Ada]:   -  f  -  a

      set: jackal
        Kamba [Ada]:   m  b  w  a
        Tswana [Ada]:  n  d  -  a
        Sotho [Ada]:   -  p  -  a

      set: two
        Kamba [Ada]:   m  b  i
        Tswana [Ada]:  n  d  i
        Sotho [Ada]:   -  p  i

      """
  })
}

test "apply makes a join, or flags it" with scenarios {
  with_lists(usual_lists, () => {
    write_file("rules", "join m b = mb\njoin w a = wa\njoin mb w = mbw\njoin a x = ax")
    write_file("list", "researcher: Ben\nset: dog\nKongo: m b w a\nYao: m b u a")
    expect run_command("build list -o in") == CommandResult {}
    expect run_command("apply rules in -o out") == flagged("2 conflicts")
    expect run_command("show out").stdout == """
      sounds: a b m mb u w

      set: dog
        Kongo [Ben]:  mb  w  a
        Yao [Ben]:    mb  u  a
        undone: mbw wa

      """
  })
}

test "a join that's left undone is saved with its conflict, and listed" with scenarios {
  with_lists(usual_lists, () => {
    write_file("rules", "join m b = mb\njoin n d = nd")
    write_file("list", "researcher: Ada\nset: x\nA: m b a\nB: nd - a\nC: - t a")
    expect run_command("build list -o in") == CommandResult {}
    listed =
      `join: x: mb is left undone in columns 1-2, which have "m b" (A) and "nd -" (B) and "- t" (C)`
    for command in ["apply rules in", "merge in in -r rules"] {
      expect run_command("{command} -o out") == flagged("1 conflict")
      expect run_command("conflicts out") == CommandResult { exit_code: 1, stdout: "{listed}\n" }
    }
  })
}

test "a join is flagged if it would take in another word's joined sounds" with scenarios {
  with_lists(usual_lists, () => {
    write_file("rules", "join m b = mb\njoin u u = uu\njoin n d = nd\njoin a a = aa")
    write_file(
      "list",
      """
        researcher: Ada
        set: dog
          Swahili: m - - b a
          Kamba:   - u u - a
        set: lamp
          Swahili: t a - - a
          Kamba:   t - n d -
        set: two
          Swahili: m b i
          Kamba:   n d i
        """,
    )
    expect run_command("build list -o in") == CommandResult {}
    expect run_command("apply rules in -o out") == flagged("2 conflicts")
    expect run_command("conflicts out").stdout == """
      join: dog: mb is left undone in columns 1-3, which have "m - b" (Swahili) and "- uu -" (Kamba)
      join: lamp: aa is left undone in columns 2-4, which have "a - a" (Swahili) and "- nd -" (Kamba)

      """
  })
}

test "a join is judged word by word, and a common part outranks brackets" with scenarios {
  with_lists(usual_lists, () => {
    write_file("rules", "join n d = nd\nsplit mb = m [b]\nsplit mw = [m] w\nsplit ŋg = ŋ [g]")
    write_file(
      "list",
      """
        researcher: Ada
        set: go
          Ganda: e n -  d a
          Kamba: e - nd - a
          Zulu:  e n d  - a
        set: dog
          Swahili: mb a
          Kamba:   mw a
          Zulu:    ŋg a
        """,
    )
    expect run_command("build list -o in") == CommandResult {}
    expect run_command("apply rules in -o out") == flagged("2 conflicts")
    expect run_command("show out").stdout == """
      sounds: a b d e g m n nd w ŋ

      set: go
        Ganda [Ada]:  e  n  -   d  a
        Kamba [Ada]:  e  -  nd  -  a
        Zulu [Ada]:   e  n  d   -  a
        undone: nd

      set: dog
        Swahili [Ada]:  m  b  a
        Kamba [Ada]:    m  w  a
        Zulu [Ada]:     ŋ  g  a

      """
  })
}

test "merge reconciles two researchers' divisions" with scenarios {
  with_lists(usual_lists, () => {
    write_file("rules", "join m b = mb")
    expect run_command("merge ada.awl ben.awl --rules rules -o out") == CommandResult {}
    expect run_command("show out").stdout == """
      sounds: a b l m mb mv nj u w

      set: rain
        Kongo [Ada]:  mv  u[H]  l  a
        Zulu [Ada]:   mv  u[H]  l  a

      set: dog
        Kongo [Ada, Ben]:  mb  w  a
        Zulu [Ada]:        nj  -  a[H]
        Swahili [Ben]:     mb  w  a

      """
  })
}

test "a merge's conflicts are saved, until a rule settles them" with scenarios {
  with_lists(usual_lists, () => {
    expect run_command("merge ada.awl ben.awl -o out") == flagged("2 conflicts")
    listed = """
      division: dog: Kongo has "mb - w a" (Ada) and "m b w a" (Ben)
      inventory: mb: one sound for Ada, but divided by Ben

      """
    expect run_command("conflicts out") == CommandResult { exit_code: 1, stdout: listed }

    for rule in ["split mb = m b", "join m b = mb"] {
      write_file("rules", rule)
      expect run_command("apply rules out -o settled") == CommandResult {}
      expect run_command("conflicts settled") == CommandResult {}
    }
  })
}

test "one list's readings can conflict in each way, and the table has them all" with scenarios {
  with_lists(usual_lists, () => {
    write_file(
      "list",
      """
        set: rain
          Zulu [Ada]:  v u[H] l a
          Zulu [Ben]:  v u    l a
          Ganda [Ada]: b u    l a
          Ganda [Ben]: b u    r a
        set: dog
          Swahili [Ada]: mb - a
          Swahili [Ben]: m  b a
        set: eat
          Swahili [Ada]: l - a
          Swahili [Ben]: - l a
        set: die
          Swahili [Ada]: f a
          Zulu [Ada]:    f a
        """,
    )
    expect run_command("build list -o out") == flagged("5 conflicts")
    listed = """
      tone: rain: Zulu has "v u[H] l a" (Ada) and "v u l a" (Ben)
      transcription: rain: Ganda has "b u l a" (Ada) and "b u r a" (Ben)
      division: dog: Swahili has "mb - a" (Ada) and "m b a" (Ben)
      columns: eat: Swahili has "l - a" (Ada) and "- l a" (Ben)
      inventory: mb: one sound for Ada, but divided by Ben

      """
    expect run_command("conflicts out") == CommandResult { exit_code: 1, stdout: listed }

    counted = """
      Ganda   Swahili  Zulu  count  sets
      a                a     1      rain
      b                v     1      rain
      l or r           l     1      rain
      u                u     1      rain
              a        a     1      die
              f        f     1      die

      """
    expect run_command("table out") == CommandResult { stdout: counted }
  })
}

const goat_lists = [
  "researcher: Ada\nset: goat\nSwahili: mb u z i\nSotho: p u d i\nset: dog\nSwahili: mb w a",
  """
    researcher: Ben
    set: goat
      Swahili: m b u z i
      Ganda:   m b u z i
    set: dog
      Swahili: m b w a
      Ganda:   m b w a
    set: go
      Ganda:   g e n d a
      Kamba:   - e n - a
    """,
  """
    researcher: Cy
    set: goat
      Ganda: m b u z i
      Makua: - p u r i
    set: dog
      Ganda: m b w a
      Makua: - p w a
    set: go
      Ganda: g e n d a
      Makua: - e - t a
    """,
]

test "three files merge in any order, and only a real difference is flagged" with scenarios {
  files = each("0 1 2", "1 0 2", "1 2 0", "0 2 1", "2 0 1", "2 1 0")
  with_lists(usual_lists, () => {
    for at, text in goat_lists {
      write_file("list", text)
      expect run_command("build list -o {at}") == CommandResult {}
    }

    write_file("rules", "join m b = mb")
    expect run_command("merge {files} --rules rules -o out") == CommandResult {}
    expect run_command("table out Sotho Makua").stdout == """
      Sotho  Makua  count  sets
      d      r      1      goat
      i      i      1      goat
      p      p      1      goat
      u      u      1      goat

      """

    write_file("rules", "join m b = mb\njoin n d = nd")
    expect run_command("merge {files} -o plain").exit_code == 1
    expect run_command("apply rules plain -o out") == flagged("1 conflict")
    others = if files.replace("0", "").trim().starts_with("1") {
      `"n -" (Kamba) and "- t" (Makua)`
    } else {
      `"- t" (Makua) and "n -" (Kamba)`
    }

    listed = `join: go: nd is left undone in columns 3-4, which have "n d" (Ganda) and ` + others
    expect run_command("conflicts out") == CommandResult { exit_code: 1, stdout: "{listed}\n" }
  })
}

// Ada and Cy share a word only in "tree". Nobody has the whole cluster of "sing", "wife" or "tree",
// but Ben's mb covers that of "goat", and Ada's "mb w" that of "dog".
const chained_lists = [
  """
    researcher: Ada
    set: sing
      Swahili: i m b a
      Kamba:   i m - a
    set: goat
      Swahili: m b u z i
    set: dog
      Swahili: mb - a
      Yao:     mb w a
    set: wife
      Swahili: - k e
      Kamba:   ŋ k e
    set: tree
      Swahili: - t i
      Kamba:   n t i
    """,
  """
    researcher: Ben
    set: sing
      Swahili: i mb a
      Makua:   i p  a
    set: goat
      Swahili: mb u z i
      Zulu:    nd u z i
    set: dog
      Swahili: mb a
      Zulu:    mb a
    set: wife
      Swahili: k e
      Makua:   k e
    set: tree
      Swahili: t i
    """,
  """
    researcher: Cy
    set: sing
      Makua:   i - p a
      Zulu:    i n d a
    set: goat
      Zulu:    n d u z i
    set: dog
      Zulu:    m b a
    set: wife
      Makua:   k - e
      Zulu:    k w e
    set: tree
      Swahili: t - i
      Zulu:    t w i
    """,
]

test "a cluster that's pieced together from files that share no word is a guess" with scenarios {
  files = each("0 1 2", "1 0 2", "1 2 0", "0 2 1", "2 0 1", "2 1 0")
  with_lists(usual_lists, () => {
    for at, text in chained_lists {
      write_file("list", text)
      expect run_command("build list -o {at}") == CommandResult {}
    }

    write_file("joins", "join m b = mb\njoin n d = nd")
    write_file("splits", "split mb = m [b]\nsplit nd = n [d]")
    detail = "some columns were lined up by their sounds, with no shared word to go by"
    listed = "guess: sing: {detail}\nguess: wife: {detail}\n"
    for rules_file in ["joins", "splits"] {
      expect run_command("merge {files} --rules {rules_file} -o out") == flagged("2 conflicts")
      expect run_command("conflicts out") == CommandResult { exit_code: 1, stdout: listed }
    }

    // Once it's settled, it stays so, even beside the files that it came from.
    write_file("list", run_command("show out").stdout.replace("columns: guessed", ""))
    expect run_command("build list -o settled") == CommandResult {}
    expect run_command("merge settled {files} --rules splits -o out") == CommandResult {}

    expect run_command("merge 0 1 --rules joins -o out") == CommandResult {}
  })
}

test "a merged file has a table of correspondences" with scenarios {
  with_lists(usual_lists, () => {
    write_file("rules", "join m b = mb")
    expect run_command("merge ada.awl ben.awl -r rules -o out") == CommandResult {}
    expect run_command("table out").stdout.starts_with("Kongo  Swahili  Zulu  count  sets\n")
    pairs = """
      Zulu  Swahili  count  sets
      a     a        1      dog
      nj    mb       1      dog
      -     w        1      dog

      """
    expect run_command("table out Zulu Swahili") == CommandResult { stdout: pairs }
    expect run_command("table out Zulu Yao") == refused(`out: there's no language named "Yao"`)
    expect run_command("table out Zulu Zulu").exit_code == 2
  })
}

const differently_named = Lists {
  ada: """
    researcher: Ada
    set: dog
      Swahili:  -     mb  w  a
      Ganda:    e[H]  mb  w  a
    set: goat
      Swahili:  -  mb  u     z  i
      Ganda:    e  mb  u[H]  z  i
    """,
  ben: """
    researcher: Ben
    set: Goat
      Swahili:  m  b  u     z  i
      Shona:    m  b  u[H]  dz  i
    set: chien domestique
      Swahili:  m  b  w  a
      Lingala:  m  b  w  a[H]
    set: pluie
      Lingala:  m  b  u[H]  l  a
      Shona:    m  v  u[H]  r  a
      columns: guessed
    """,
  bens_conflicts: "1 conflict",
}

test "a merge renames each file's sets first" with scenarios {
  with_lists(differently_named, () => {
    write_file(
      "rules",
      """
        split mb = m [b]
        rename chien domestique = dog
        rename Goat = goat
        rename Dog = dog
        """,
    )
    expect run_command("merge ada.awl ben.awl --rules rules -o out") == flagged("1 conflict")
    expect run_command("show out").stdout == """
      sounds: a b dz e i l m r u v w z

      set: dog
        Swahili [Ada, Ben]:  -     m  b  w  a
        Ganda [Ada]:         e[H]  m  b  w  a
        Lingala [Ben]:       -     m  b  w  a[H]

      set: goat
        Swahili [Ada, Ben]:  -  m  b  u     z   i
        Ganda [Ada]:         e  m  b  u[H]  z   i
        Shona [Ben]:         -  m  b  u[H]  dz  i

      set: pluie
        Lingala [Ben]:  m  b  u[H]  l  a
        Shona [Ben]:    m  v  u[H]  r  a
        columns: guessed

      """
    expect run_command("table out Ganda Shona").stdout.contains("z      dz     1      goat\n")
  })
}

test "apply renames each set once, in its place" with scenarios {
  with_lists(differently_named, () => {
    write_file(
      "rules",
      """
        rename chien domestique = hound
        rename hound = dog
        rename   pluie   =   heavy rain
        rename goat = chèvre
        """,
    )
    expect run_command("apply rules ben.awl -o out") == flagged("1 conflict")
    expect run_command("show out").stdout == """
      sounds: a b dz i l m r u v w z

      set: Goat
        Swahili [Ben]:  m  b  u     z   i
        Shona [Ben]:    m  b  u[H]  dz  i

      set: hound
        Swahili [Ben]:  m  b  w  a
        Lingala [Ben]:  m  b  w  a[H]

      set: heavy rain
        Lingala [Ben]:  m  b  u[H]  l  a
        Shona [Ben]:    m  v  u[H]  r  a
        columns: guessed

      """
    expect run_command("conflicts out").stdout.starts_with("guess: heavy rain: ")
  })
}

test "a bad rename is refused with its line, and nothing is written" with scenarios {
  command = each("apply rules ben.awl -o out", "merge ada.awl ben.awl --rules rules -o out")
  with_lists(differently_named, () => {
    write_file("rules", "rename Goat = goat\nrename pluie = rain\nrename Goat = kid\n")
    expect run_command(command) == refused(`rules:3: line 1 already renames "Goat"`)

    write_file("rules", "# The new name is missing.\nrename Goat =\n")
    expect run_command(command) == refused(`rules:2: "" can't be the name of a set`)

    write_file("rules", "rename Dog = dog\nrename pluie = Goat\n")
    expect run_command(command)
      == refused(`rules:2: in ben.awl, the sets "Goat" and "pluie" would both be named "Goat"`)
    expect read_file("out") is none
  })
}

// There are few, so that drawn files share sets, and drawn renames chain and clash.
table SetName | spelling: Str {
  dog         | "dog"
  capital_dog | "Dog"
  old_dog     | "old dog"
  goat        | "goat"
  mb          | "mb"
}

data NamedSet { name: SetName, drawn: DrawnSet, is_guessed: Bool }

// Returns a list of each name's first set, typed under its new name if it has one.
fn typed(sets: [NamedSet], researcher: Str, new_names: [SetName?]) -> Text {
  var text = ""
  for name, namesakes in sets.group_by(set => set.name) {
    var aligned =
      namesakes[0].drawn.alignment((new_names[Int(name)] else name).spelling, researcher)
    aligned.is_guessed = namesakes[0].is_guessed
    text.add(notation.print(WordList.new([], [aligned])).cut('\n').1 else "")
  }

  text
}

test "renaming by a rule gives the same bytes as typing the new names, or both are refused" (
  files: [[NamedSet; 2]; 2],
  new_names: [SetName?; 5],
  rule: Position,
  is_reversed: Bool,
) with scenarios {
  sound_rule = ["", "split mb = m [b]", "join m b = mb"][rule]
  var rule_lines: List<Text> = [sound_rule]
  for name in SetName.all {
    if new_names[Int(name)] is some(new_name) {
      rule_lines.push("rename {name.spelling} = {new_name.spelling}")
    }
  }

  if is_reversed { rule_lines.reverse() }

  scenarios.run(main, autostart: false, () => {
    write_file("with_renames", rule_lines.join("\n"))
    write_file("without", sound_rule)
    for at, sets in files {
      write_file("list", typed(sets, "R{at}", [none; 5]))
      expect run_command("build list -o old{at}").exit_code < 2

      // This writes nothing if two sets have one name.
      write_file("list", typed(sets, "R{at}", new_names))
      _ = run_command("build list -o new{at}")
    }

    for at, (by_rule, by_hand) in [
      ("apply with_renames old0", "apply without new0"),
      ("merge old0 old1 -r with_renames", "merge new0 new1 -r without"),
    ] {
      expect run_command("{by_rule} -o renamed{at}").exit_code
        == run_command("{by_hand} -o retyped{at}").exit_code
      expect read_file_bytes("renamed{at}") == read_file_bytes("retyped{at}")
    }
  })
}

const accented_lists = [
  """
    researcher: Ada
    sounds: a â i ḿb nč r s ú uu ũ w
    accents: á=H â=HL ǎ=LH a=L
    set: *-búà
    Lingala: ḿb w â
    Tswana: nč - ǎ
    set: goat
    Kikuyu: mb ṹ r i
    Yao: mb úu s i
    """,
  """
    accents: à=L á=H
    researcher: Ben
    set: *-búà
    Lingala: ḿ b w a[HL]
    Zulu: ǹ j - á
    set: goat
    Kikuyu: m b ũ[H] r ì
    Duala: m b ɔ́ d ì
    """,
]

test "lists that write tones differently merge with no conflict, and print either way"
    with scenarios {
  with_lists(usual_lists, () => {
    for at, text in accented_lists {
      write_file("list", text)
      expect run_command("build list -o {at}") == CommandResult {}
    }

    write_file("rules", "split mb = m b\nsplit nč = n č")
    expect run_command("merge 0 1 --rules rules -o out") == CommandResult {}
    in_brackets = """
      sounds: a b d i j m n r s u uu w č ũ ɔ

      set: *-búà
        Lingala [Ada, Ben]:  m[H]  b  w  a[HL]
        Tswana [Ada]:        n     č  -  a[LH]
        Zulu [Ben]:          n[L]  j  -  a[H]

      set: goat
        Kikuyu [Ada, Ben]:  m  b  ũ[H]      r  i[L]
        Yao [Ada]:          m  b  u[H]u[L]  s  i[L]
        Duala [Ben]:        m  b  ɔ[H]      d  i[L]

      """
    expect run_command("show out") == CommandResult { stdout: in_brackets }

    in_accents = """
      accents: á=H a=L ǎ=LH
      sounds: a b d i j m n r s u uu w č ũ ɔ

      set: *-búà
        Lingala [Ada, Ben]:  ḿ     b  w  a[HL]
        Tswana [Ada]:        n     č  -  ǎ
        Zulu [Ben]:          n[L]  j  -  á

      set: goat
        Kikuyu [Ada, Ben]:  m  b  ṹ   r  i
        Yao [Ada]:          m  b  úu  s  i
        Duala [Ben]:        m  b  ɔ́   d  i

      """
    expect run_command("show out --accents 'á=H a=L ǎ=LH'") == CommandResult { stdout: in_accents }

    for shown in [in_brackets, in_accents] {
      write_file("list", shown)
      expect run_command("build list -o again") == CommandResult {}
      expect read_file_bytes("again") == read_file_bytes("out")
    }
  })
}

test "an older file's accents aren't shown as tones until it's converted" with scenarios {
  with_lists(usual_lists, () => {
    write_file("list", "researcher: Ada\nset: dog\nZulu: n j a[H]\nset: goat\nYao: mb ú s i")
    expect run_command("build list -o old") == CommandResult {}
    expect run_command("show old --accents á=H") == refused(
      `old: with these accents, "ú" in the Yao word of the set "goat" would read back differently`
    )

    write_file("list", "accents: á=H\n" + run_command("show old").stdout)
    expect run_command("build list -o new") == CommandResult {}
    expect run_command("show new").stdout.contains("Yao [Ada]:  mb  u[H]  s  i")
    expect run_command("show new --accents á=H").stdout.contains("Yao [Ada]:  mb  ú  s  i")
  })
}

test "bad accents are refused, in a list or as an option" with scenarios {
  with_lists(usual_lists, () => {
    write_file("bad.txt", "researcher: Ada\naccents: á=H\nset: goat\nYao: mb ú[L] s i")
    expect run_command("build bad.txt -o out") == refused(
      `bad.txt:4: can't read "ú[L]": a letter has a declared accent and another tone too`
    )
    expect run_command("show ada.awl --accents ''")
      == refused(`--accents: expected accents such as "á=H a=L"`)
    expect run_command("show ada.awl --accents 'á=H á=L'")
      == refused(`--accents: "á=L" repeats an item that already gives the tone H`)
  })
}

test "bad input is named, and nothing is written" with scenarios {
  with_lists(usual_lists, () => {
    write_file("bad.txt", "\nset: x")
    write_file("cut.awl", "AWL\u{1}....")
    expect run_command("build bad.txt -o out") == refused(`bad.txt:2: the set "x" has no words`)
    expect run_command("build none.txt -o out") == refused("none.txt: no such file or folder")
    expect run_command("show ada.txt") == refused("ada.txt: it isn't an aligned word list file")
    expect run_command("show cut.awl")
      == refused("cut.awl: the file is damaged: its checksum is wrong")
    expect run_command("build ada.txt").exit_code == 2
    expect run_command("merge ada.awl -o out").exit_code == 2
    expect run_command("merge ada.awl cut.awl -o out").exit_code == 2
    expect read_file("out") is none
  })
}

test "an input is never overwritten" with scenarios {
  with_lists(usual_lists, () => {
    expect run_command("build ada.txt -o ./ada.txt")
      == refused("./ada.txt: the output would overwrite an input")
    expect read_file("ada.txt") == ada

    write_file("rules", "")
    for command in ["apply rules ben.awl", "merge ada.awl ben.awl -r rules"] {
      for out in ["rules", "ben.awl"] {
        before = read_file_bytes(out)
        expect run_command("{command} -o {out}")
          == refused("{out}: the output would overwrite an input")
        expect read_file_bytes(out) == before
      }
    }
  })
}

// Commands that may run at the same time on the same file.
table Concurrent | arguments: Str {
  build          | "build ben.txt -o ada.awl"
  show           | "show ada.awl"
}

test "two commands at once act as if one ran after the other" (
  first: Concurrent,
  second: Concurrent,
) with scenarios {
  with_lists(usual_lists, () => check_concurrent(first.arguments, second.arguments))
}

test "whatever fails, the output is the old file or the new one" with scenarios {
  with_lists(usual_lists, () => check_all_or_nothing("build ben.txt -o ada.awl", reads: [
    "show ada.awl",
  ]))
}

test "a reader that goes away ends the tool with 141" with scenarios {
  with_lists(usual_lists, () => {
    process = start_command("show ada.awl")
    process.close_output()
    expect process.wait_for_exit(1m) == 141
  })
}
