# awl

`awl` is a command for linguists who compare related words, such as those of the Bantu languages.
They line up each set of words so that corresponding sounds share a column. `awl` stores those lists
as binary files, and merges several researchers' files into one, even when one researcher writes
`mb` as one sound and another as two. The merged file has a table of sound correspondences, and a
list of the conflicts that are still to be settled.

Build it with `stet build -o tmp/awl`, and put that file on your PATH.

## Merging two researchers' lists
The commands on this page that follow a `$` run as shown, in order, in a copy of the folder
example/. There, Ada writes `mb` as one sound, and Ben writes it as two. A `-` is a gap, and `[H]`
is a tone.

    $ cat ada.txt
    researcher: Ada

    set: dog
      Swahili: -    mb  w  a
      Ganda:   e[H] mb  w  a[HL]

    set: two
      Swahili: mb  i     l  i
      Ganda:   b   i[H]  r  i
    $ cat ben.txt
    researcher: Ben

    set: dog
      Swahili: m  b  w  a
      Lingala: m  b  w  a[H]
      Zulu:    n  j  -  a[H]

    set: two
      Swahili: m  b  i  l  i
      Zulu:    -  b  i  l  i[H]

Build a binary file from each list. Then merge the files, with a rule that makes `m b` one sound.
Their columns are lined up through the Swahili words, which both researchers have.

    $ cat rules.txt
    join m b = mb
    $ awl build ada.txt -o ada.awl
    $ awl build ben.txt -o ben.awl
    $ awl merge ada.awl ben.awl --rules rules.txt -o all.awl
    awl: wrote all.awl with 2 conflicts; see "awl conflicts all.awl"
    $ awl conflicts all.awl
    division: dog: Swahili has "- mb - w a" (Ada) and "- m b w a" (Ben)
    join: dog: mb is left undone in columns 2-3, which have "mb -" (Swahili, Ganda) and "m b" (Swahili, Lingala) and "n j" (Zulu)

The join was made in "two". In "dog" it would have swallowed Zulu's separate `n` and `j`, so it was
flagged and left undone. Declaring that those are one sound too settles both conflicts.

    $ printf 'join m b = mb\njoin n j = nj\n' > more.txt
    $ awl apply more.txt all.awl -o settled.awl
    $ awl table settled.awl Swahili Zulu
    Swahili  Zulu  count  sets
    i        i     2      two
    a        a     1      dog
    l        l     1      two
    mb       b     1      two
    mb       nj    1      dog
    w        -     1      dog

A merge can line columns up wrongly without listing a conflict, so read [Limits](#limits) before you
rely on a table.

## What's proved, and what's only tested
These rules are proved for every input, whenever the command finishes. They cover `apply` and
`merge`, from the lists and rules that were read to the list that's saved.
- **Renames.** Each file's sets are renamed first, each by the name that it had in that file, and
  nothing else in the list changes. That step is refused just when two sets of one file would share
  a name. The rest of this list goes by the new names.
- **Columns.** All rows in an alignment have the same number of columns.
- **Words.** Splits, joins and merges keep every word in its set, under its language, with exactly
  its letters, with each tone on the same letter, and with its researchers' names. They add no word,
  and give nobody a word that they didn't have. A merge leaves one set of each name.
- **Line-up.** Joins and merges keep any two words of one file's set lined up as they were. Sounds
  that shared a column still do. Sounds in different columns stay apart and in order, unless a join
  makes one of them part of a longer sound. Only a declared join fuses sounds, and none is cut.
- **Splits.** Splitting leaves no sound that was declared split, and never leaves a set with fewer
  columns. A set with nothing to split keeps its line-up.
- **Joins.** A declared join is left undone only where it would swallow a correspondence, as
  NOTES.md defines that, and it's then flagged. An earlier flag stays while its sound is in parts,
  unless that sound is declared split. No other join is flagged.
  No one join takes in another word's sounds that lie wholly between its parts and share no column
  with them, whether or not they're joined too.
- **Conflicts.** Each place where a flagged join is undone is saved as a conflict that names the
  set, the sound and the columns. `awl conflicts` prints each conflict that a file holds.
- **Inputs.** The output is only written after the system has said that it isn't one of the inputs.

Two more rules are checked each time that they matter. Every save checks that its bytes read back as
the same contents, and every `show --accents` checks that its text reads back as the file's list.

The rest is only tested.
- **A split isn't proved to keep a set's line-up.** It's only tested that a sound is cut into the
  parts that its rule gives, that those parts and the column's other sounds go in the right columns,
  that words with one sound in one column get its parts in the same columns, and that nothing else
  is cut or moved. In a set that has a split, the line-up is proved only from after the splits.
- Which of one file's columns a merge pairs with another's is only tested. So a flagged join is
  proved to be blocked in the merged set, but it's only tested that the merge didn't put a column in
  its way.
- Which sets are listed as a guess is only tested. The rule for clusters is compared with a slow
  model, on generated chains of files.
- It's only tested that several joins in a row can't take in sounds from between a word's parts, and
  which of two overlapping joins is made.
- Tests cover reading and printing lists, and reading rules. They check which accent is written,
  which lists `show --accents` refuses, that accents and brackets build the same file, and that
  renaming gives the same bytes as typing the new names.
- Tests cover the inventory, the table and the other kinds of conflict. They check that files which
  agree get no conflict unless there's a guess, that rows which agree become one, and that no extra
  row appears.
- Tests check the exit codes, that valid input is accepted, that a damaged file is refused, and that
  a crash leaves the old output or the new one.

## Commands
    awl build LIST -o FILE                    make a binary file from a text list
    awl show FILE [--accents ITEMS]           print it as a text list, to read, or to edit and build
    awl apply RULES FILE -o OUT               make the declared renames, splits and joins
    awl merge FILE... [--rules RULES] -o OUT  merge two or more files
    awl table FILE [LANGUAGE...]              print the sound correspondences
    awl conflicts FILE                        list what's still to be settled

The exit code is 0 if all is well, 1 if the file was written or listed but has conflicts, and 2 if
the command failed.

A binary file holds the inventory, the words as inventory numbers with their gaps and tones, the
table and the conflicts. src/binary.stet gives the layout.

## Word lists
    # A comment takes a whole line.
    researcher: Ada
    sounds: a e mb w

    set: dog
      Swahili:          -     mb  w  a
      Ganda [Ben, Cy]:  e[H]  mb  w  a[HL]

A row is one word. Spaces divide its sounds, and `-` is a gap. A tone is any label in brackets,
after the letter that carries it, so `m[H]b` is one sound with a high tone on its m. A row belongs
to the last `researcher:`, unless it names its own. `sounds:` is optional. If it's there, any other
sound is refused as a typing mistake.

## Tones as accents
A list may declare how it writes tones, in one line anywhere before its first set. Each item is `a`
with one accent or none, then `=` and a tone. Two items may give the same tone.

    $ cat cy.txt
    researcher: Cy
    accents: á=H â=HL a=L

    set: dog
      Lingala:  ḿb  w  â
      Tswana:   nč  -  a[LH]
    $ awl build cy.txt -o cy.awl
    $ awl show cy.awl
    sounds: a mb nč w

    set: dog
      Lingala [Cy]:  m[H]b  w  a[HL]
      Tswana [Cy]:   nč     -  a[LH]

- The vowels are `a e i o u ɑ ɐ ɒ æ ɔ ə ǝ ɘ ɚ ɛ ɜ ɝ ɞ ɤ ı ɨ ɪ ᵻ ɩ ɯ ɵ ø œ ɶ ʉ ʊ ᵿ ɷ ʌ ʏ`, capital
  or small, with any accents. `ǝ` (U+01DD) and `ə` (U+0259) are different letters. A merge goes by
  the same vowels.
- A declared accent is a tone on a vowel, or on `m`, `n`, `ɲ`, `ŋ`, `l` or `r`, capital or small.
  On any other letter, an accent is part of the sound, as in `č`.
- A letter's other marks stay as typed, and the tone goes after them, so `ṹ` is `ũ[H]`.
- A bare `a=L` gives that tone to each vowel that has none, so `áa` is `a[H]a[L]`.
- Brackets still work, but a letter can't have a declared accent and another tone too.
- On `sounds:` and `undone:` lines, accents that would be tones are dropped. Names keep theirs.

The file stores the tones and not the declaration, so lists in different styles can be merged, and
rules name their sounds without tones: `split mb = m b` splits `ḿb` too. Any style can be printed.

    $ awl show cy.awl --accents "á=H ǎ=LH"
    accents: á=H ǎ=LH
    sounds: a mb nč w

    set: dog
      Lingala [Cy]:  ḿb  w  a[HL]
      Tswana [Cy]:   nč  -  ǎ

Each tone is written by the first item that would read back as it, or else in brackets. If the list
wouldn't build back the same, nothing is printed, and the first word or sound at fault is named.
That happens if the file has `ú` as a letter of its own and `á` is declared, or if it has a vowel
with no tone and a bare `a` is declared.

In a list with no `accents:` line, `ú` is a letter of its own. **To convert an older file** that was
built that way, show it, add the line, and build it again:

    echo 'accents: á=H â=HL' > list.txt
    awl show old.awl >> list.txt
    awl build list.txt -o new.awl

## Rules
    split mb = m [b]
    join n g = ng
    rename chien domestique = dog

A split or a join applies to every language, and its two sides must have the same letters. Splits
are made before joins.

When a sound is split, another language's sound goes under the part that it looks like, or else
under the part in brackets, or else under the first. A sound that a researcher has already put under
one of the parts normally stays there, and NOTES.md has the exact rule.

A sound looks like a part if the split sound's letters, from that part on, begin with it. If it
looks like none as it's spelled, both are compared again without accents and other combining marks,
without Unicode's modifier letters (such as `ʰ`, `ʷ` and `ː`), and with a doubled letter as one. So
`kʰ` goes under `k`, and `m̩` and `mm` under `m`.

When several sounds are split in one column, a part that two of them have in common takes one
column. Otherwise, if all their rules have brackets, the parts in brackets do, even one that's split
in its turn. Columns are added as needed, so `mb` over `bw` becomes `m b -` over `- b w`.
Words that have the same sound in one column always get its parts in the same columns.

A join is left undone if it would bring together sounds of the other words, which include any word
that has a declared sound whole. It's also left undone if another word's sounds lie wholly between
its parts and share no column with them, even if those are joined too. So `m - - b` isn't joined
over `- u u -`, but `m - b` is over `- n d`, if `nd` is declared.

A rename gives the set that's named on the left the name on the right. Each file's sets are renamed
before anything else is done, so Dee's `chien domestique` is merged with Ada's `dog`.

    $ awl build dee.txt -o dee.awl
    $ echo 'rename chien domestique = dog' > names.txt
    $ awl merge ada.awl dee.awl --rules names.txt -o both.awl
    $ awl table both.awl Ganda Shona
    Ganda  Shona  count  sets
    a      a      1      dog
    e      -      1      dog
    mb     mb     1      dog
    w      w      1      dog

- Names are compared exactly, apart from spaces at their ends.
- A set is renamed only once, by the name that it has in its input file, so the order of the lines
  doesn't matter. An old name may have only one rename, and one that matches no set is passed over.
- Several renames may give the same new name. But if two sets of one file would then have the same
  name, the command is refused.
- Languages, researchers and sounds aren't renamed.

## Merging and conflicts
Sets with the same name are merged. Their columns are lined up through the words that both
researchers have. Where they disagree, both readings are kept, and listed as a conflict.

If one file has `mb` whole and another has `m b`, the whole sound's column goes under whichever part
leaves the way clear for the join, whatever the order of the files, and with or without the rule. If
the files that divide the sound block the join, alone or between them, it's flagged.
[Limits](#limits) has the exceptions.

Files can be linked through a chain of shared words, and still not say how the consonants at one end
go with those at the other. So **a merged set is a guess if two of its files share no word in it,
and it has a cluster of which no one file has every column.** That's judged after the splits and
before the joins, and changes no column. Some right line-ups are listed too, such as a nasal from
one end of the chain and a glide from the other.
- A cluster is a run of neighboring columns in which no word has a vowel. Columns with only gaps are
  passed over.
- A file has a column if one of its words has a sound in it. A whole sound also counts for each
  column of its parts, where some word has it divided there, as `mb` does over `m b`.

| Conflict | Meaning | To settle it |
|-|-|-|
| transcription, tone | Two readings of a word have different letters or tones | Edit the shown list |
| columns | Two readings have their gaps in different places | Edit the shown list |
| division | Two readings divide a word differently | Declare a split or a join |
| inventory | One researcher has a sound that another always divides | Declare a split or a join |
| join | A join would swallow a correspondence | Join the other sounds too, or delete the `undone:` line |
| guess | Columns were lined up with no shared word to go by | Check them, and delete `columns: guessed` |

## Limits
Any line-up can be mended by hand: show the file, edit the list, and build it again. Where there's
another remedy, it's given below.

### Lists, rules and files
- `ː` counts as a letter, so under `a=L`, `uː[H]` is `u[L]ː[H]`. Write the tone on the vowel, as
  `u[H]ː` or `úː`.
- An accent is only a tone on a vowel, or on `m`, `n`, `ɲ`, `ŋ`, `l` or `r`. Write a tone on any
  other letter in brackets, even on `y` or `w`.
- A `#` after a rename is part of the new name. Give a comment a line of its own.
- A rename can't take a name with `=` in it, on either side. To rename such a set, edit the shown
  list.
- `awl` can't read other tools' files. Write their words as a text list, and build that.
- A file's table and conflicts are worked out when it's written. If another program writes a file
  with a correct checksum, they aren't compared with its words. Show it and build it again to have
  them worked out.

### Splits
- Likeness goes only by spelling and bare letters. `bv` and `mp` look like neither part of `m b`, so
  they go under the first part. Use brackets to choose another.
- With one sound to split in a column, likeness goes by one rule at a time. Under `split mbw = m bw`
  and `split bw = b w`, a `w` lands under `m`. `split mbw = m b w` avoids that.
- Where neither common parts nor brackets settle how two split sounds line up, their parts just go
  side by side, so `ai` over `ia` becomes `a i` over `i a`. Brackets in both rules settle it.
- A split can reach into neighboring gaps. With `- - mb a` over `m u b a`, the `m` of `mb` goes
  under the other word's first `m`, where the researcher had put a gap.

### Merges
These cases can give a wrong line-up, with no conflict to show it.
- A merge without rules can put a whole `mb` where the shared word has a gap, if other words have an
  `m` there. Give the merge a split, such as `split mb = m [b]`.
- A whole sound's column can stand under the wrong part, as when `mb` and the `p` below it go under
  the `m` of `m b`. Give the merge a split with brackets.
- A merge without rules can put a vowel inside a cluster. If one file has `m b a` over `- p a`, and
  another has that `- p a` over `e p a`, the `e` lands between `m` and `b`, and a later join of `mb`
  is flagged. Give that join to the merge instead.
- Two files may divide different clusters in one place, as `m b` and `n d`, while the file that
  links them has both `mb` and `nd` whole there. That file then counts as having every column, even
  if `d` stands under `m`, so no guess is listed. Give the merge splits with brackets.
- A chain of files through a long vowel isn't listed as a guess, as when one file's `aa` is all that
  links another's `a a` with a third's `o i`. Check such sets, or give the merge a split with
  brackets, such as `split aa = a [a]`.
- One file's `w` and another's `u` can be left apart, each paired with a gap, where their shared
  word has neither. Merging in a file that lines up both words brings them together.
- A file that was merged earlier counts as one file, so merging in steps can hide a guess. Merge all
  the original files at once instead.
- If researchers cut one cluster in different places, as `mb w` and `m bw`, splitting it after the
  merge can move the sounds below it. Give those splits to the merge instead.
- A split that's applied after the merge can't tell apart two files with the same researcher, so it
  can move or leave the wrong sounds. Give that split to the merge instead.

### Conflicts
- Whether a join is flagged can depend on the order of the files, if the set is listed as a guess,
  or if the files have different clusters in one place, such as `m b` and `n d`.
- A merged file keeps its line-up, like any other. So if you merge in steps without the rule, an
  early step can leave `mb` under `m`, a later file can bring `- p`, and the join is then flagged.
  Merge all the original files at once, or give the rule at every step.
- A blocked join can leave an inventory conflict, if it's made in one researcher's words and blocked
  in another's. Deleting the `undone:` line doesn't settle that. Join the sounds that block it too,
  or split the sound again.
- No inventory conflict is listed for one researcher's `mb` against another's `m bw`. Splitting both
  `mb` and `bw` makes them agree.

### Speed
A merge of 100,000 words in a few files takes about 2 seconds and 290 MB. Its time grows with about
the square of the number of files in a set, so the same number of words in 500 files can take
minutes. Where you can, keep a researcher's languages together in one list.
