# Reviews

## 2027-01-07, of 30dda32 (a second review)
The code is the same as in the review below, whose findings I didn't try again.

**Tried, with no fault found:** about 1,100,000 random sets merged from 2 to 6 files that disagree,
with no panic or hang; drawn merges of 2 and 3 files with long vowels and prefixes, where files that
divide sounds alike got no false conflict outside a guess; 320,000 letters with mixed marks and
tones, built, shown with and without `--accents`, and built again; an empty list, tabs, CR LF, a
pipe or `-` as a file; and the time for `table` and `apply` with 400 languages.

### Bugs, worst first
The lists in 1 to 3 also have a `researcher:` line, and `set: dog`.

**1. A join swallows another word's vowel, with no flag, if that vowel is being joined too.** The
rules are `join m b = mb` and `join u u = uu`.

    The list              Right, with mb flagged    What `apply` gave
    Swahili: m - - b a    m -  b a                  mb a
    Kamba:   - u u - a    - uu - a                  uu a

Kamba's vowel shares no column with `m` or `b`. SPEC.md says that such a join is flagged and left
undone, and README.md says, under "What's proved", that a join never takes in another word's sound
from between its parts. The program exits 0, and `table` gives Kamba `uu` for Swahili `mb`. It does
flag `mb` if that's the only rule, or if `uu` is joined first by a separate `apply`. Likewise
`t a - - a` over `t - n d -` becomes `t aa` over `t nd`, with `aa` and `nd` declared.

**2. A split puts `kʰ` under `ŋ` and not under `k`.** The rule is `split ŋk = ŋ k`.

    The list        Right     What `apply` gave
    Ganda:  ŋk o    ŋ k  o    ŋ  k o
    Tswana: kʰ o    - kʰ o    kʰ - o
    Sotho:  k  o    - k  o    -  k o

README.md says that a sound goes under the part that it looks like, and no page narrows that. The
program exits 0, and `table` now pairs each of `kʰ` and `k` with a gap. In the same way, `bv` goes
under the `m` of `m b`, and `z` under the `n` of `n dz`. Brackets mend the example, but then the
other part's look-alikes go wrong: under `split mb = m [b]`, both `m̩` and `mm` land under `b`.

**3. A merge puts a whole sound where the shared word has a gap.** There are no rules.

    The two lists             Right       What `merge` gave, in either order
    Ada  Swahili: mb a        - -  mb a   mb - - a
         Makua:   p  a        - -  p  a   p  - - a
    Ben  Swahili: - m b a     - m  b  a   -  m b a
         Ganda:   m - b a     m -  b  a   m  - b a
         Kamba:   m - - a     m -  -  a   m  - - a

README.md says that columns are lined up through the shared word, so Ada's `mb` belongs under the
`m` or the `b` of Ben's Swahili. It lands under the other words' prefix, and takes Makua's `p` along.
Only the usual division and inventory conflicts are listed, and no guess. Applying
`split mb = m [b]` then gives a false `columns` conflict, of `m - b a` against `- m b a`.

**4. Merging a survey with one file for each language takes minutes.** This writes 500 lists of 200
words, of which half have `mb` and the like whole, and half in parts:

    import random
    random.seed(1)
    C, V = "mb nd ng nj p t k l z w".split(), "a e i o u aa ii".split()
    roots = [[random.choice(s) for s in (C, V) * 3] for _ in range(200)]
    for f in range(500):
        with open(f"{f:03}.txt", "w") as out:
            print(f"researcher: R{f}", file=out)
            for n, root in enumerate(roots):
                w = [random.choice(s) if random.random() < .2 else x
                     for x, s in zip(root, (C, V) * 3)]
                print(f"set: s{n}\nL{f}:", *(w if f % 2 else "".join(w)), file=out)

Build each, and merge them all at once, as README.md advises. It says that a merge of 100,000 words
takes about 2 seconds. This one took 188 seconds, with or without the joins. The first 100 files
took 5 seconds, and the first 200 took 22. A shared word doesn't cure it: in a similar survey, 400
files of 100 sets that all had the Swahili word took 53 seconds.

### Gaps, for the owner to decide
Each follows a rule in README.md or NOTES.md, and I saw each give a doubtful answer.
- **A chain of files through a long vowel isn't listed as a guess.** Ada has `t a a` over `t a -`,
  Ben `t aa` over `t e`, and Cy `t - e` over `t o i`. With `aa` and `oi` joined, the merge exits 0
  and pairs Ada's lone `a` with `e`. The same files with consonants are a guess, by rule 11.
- **A glide and its vowel are left apart.** Ada has `k - a` over `k w a`, and Ben the same `k - a`
  over `k u a`. The merge exits 0, and the table pairs each of `w` and `u` with a gap.
- **A length mark counts as a letter.** Under `a=L`, `uː[H]` is stored as `u[L]ː[H]`, which adds a
  low tone with no warning. With or without `a=L`, its H isn't on the same letter as that of `úː`.
- **An inventory conflict that the listed remedies don't settle.** Ada and Ben both write `m b`. A
  join is made in her set and blocked in his, so `mb` is "one sound for Ada, but divided by Ben".
  The join is declared already, and that conflict stays after his `undone:` line is deleted.
- **A different division that isn't listed.** Ada always writes `mb`, and Ben has only `m bw`, in
  another set. The merge exits 0 with no inventory conflict.

## 2027-01-07, of 966be25
**Tried, with no fault found:** renames at their edges (swaps, clashes, odd spaces and names, a
byte-order mark); a cut file, links to an input, a full disk, and `show` piped into `build`; a file
merged with itself and with its own sources; drawn merges of 2 to 6 files against a known line-up;
about 700,000 random sets under random splits and joins, with no panic, wrong cut or changed round
trip; and merges of 100,000 words in up to 50 files, or of 250 small files, each in under 10 seconds.

### Bugs, worst first
Each list below also has the lines `researcher: Ada` and `set: dog`. Bugs 1 and 2 use these rules:

    split mb = m [b]
    split bw = [b] w

**1. Two words that have the same `mb` in one column come out lined up differently.**

    The list            Right      What `apply` gave
    Swahili: mb w a     m b w a    m b w a
    Kamba:   mb - a     m b - a    m - b a
    Tswana:  bw - a     - b w a    - b w a

Ada put Kamba's `mb` under Swahili's, and nothing under the `w`. The program moves Kamba's `b` under
that `w` and exits 0, and `table` gives Swahili `w` for Kamba `b`, and Swahili `b` for a gap.
Applying the two rules one after the other gives the right answer. It also happens without the
brackets, and to `mbw a`, `mb a` and `bw a` with `split mbw = mb w` added. If Ben has the right
Swahili and Kamba rows, a merge with these rules lists a false `columns` conflict.

**2. When two overlapping sounds are split in one column, a sound goes under a part that it doesn't
look like, and that isn't in brackets.**

    The list          Right      What `apply` gave
    Kamba:  mb a      m b - a    m b a
    Tswana: bw a      - b w a    b w a
    Sotho:  b  a      - b - a    - b a

README.md says that another language's sound goes under the part that it looks like, or else under
the part in brackets. Here both point to `b`. The program exits 0, and `table` gives Tswana `w` for
Sotho `b`, and Kamba `m` for Tswana `b`. Applying the rules one after the other gives the right
answer. `nd` over `dz`, and `ŋg` over `gw`, do the same. So do `mbw`, `nd` and `p` under
`split mbw = m [bw]`, `split bw = [b] w` and `split nd = n [d]`, where `d` and `p` land under `w`.
A comment in src/split.tests expects `mb` and `pw` to take the same two columns, but neither
README.md nor NOTES.md says that this overrides likeness and brackets.

**3. An accent on the vowel `ǝ` (U+01DD) isn't read as a tone.** That's the schwa of several African
alphabets, and looks the same as `ə` (U+0259), which works. With `accents: á=H`, the row
`Ewondo: b ǝ́ t` should build the same file as `Ewondo: b ǝ[H] t` (NOTES.md, rule 12), since README.md
says that a declared accent is a tone on a vowel. The program exits 0 and stores `ǝ́` as a sound of
its own with no tone. Merging the two files lists a false transcription conflict, and a bare `a=L`
passes over `ǝ` too. The same goes for `ı`, `ɚ` and `ᵻ`. The accents ticket takes its vowels from the
guess, but no page tells a user which letters those are.

### Known gaps, for the owner to decide
README.md or NOTES.md names each of these. I saw each give a doubtful line-up with exit 0.
- **A whole sound's column under the wrong part.** Ada has `mb` over `p`, and Ben has that word as
  `m b` over `m -`. Under `split mb = m b`, the `p` is paired with `m`.
- **Merging in steps hides a guess.** Ada has `i m b a` over `i m - a`, Ben `i mb a` over `i p a`,
  and Cy `i - p a` over `i n d a`. With both joins, one merge lists a guess, and merging Cy in
  afterwards doesn't. Nor does one merge, if Ben also has a word `i nd a`.
- **A cluster that's cut in two places, and split after the merge.** Ada has `mb w` over `p y`, and
  Ben `m bw` over `n f`. Under the two rules above, Ben's `n` moves from under `m` to under `b`.
- **Two files with one researcher.** If one has `mb` over `p` and the other `m b` over `f -`, a later
  `split mb = m [b]` leaves `p` under `m`.
- **A split reaches into any neighboring gaps.** With `- - mb a` over `m u b a`, splitting `mb` puts
  its `m` under the other word's prefix, where the researcher had put a gap.
- **A merge without rules can put a vowel inside a cluster.** Ada has `m b a` over `- p a`, and Ben
  `- p a` over `e p a`. The `e` lands between `m` and `b`, and a later join of `mb` is flagged.

One more isn't named for rules: `rename dog = hound # mine` names the set `hound # mine`, since a
comment takes a whole line. A split or a join with such an ending is refused.
