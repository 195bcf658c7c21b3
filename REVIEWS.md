# Reviews

## 2027-01-07, of 966be25
**Tried, with no fault found:** renames at their edges (swaps, clashes, odd spaces and names, a
byte-order mark); a cut file, links to an input, a full disk, and `show` piped into `build`; a file
merged with itself and with its own sources; drawn merges of 2 to 6 files against a known line-up;
about 700,000 random sets under random splits and joins, with no panic, wrong cut or changed round
trip; and merges of 100,000 words in up to 50 files, or of 250 small files, each in under 10 seconds.

### Bugs, worst first
Each list below also has the lines `researcher: Ada` and `set: dog`. Bugs 1 and 2 use these rules:

    split mb = m [b]
    split bw = [b] w

**1. Two words that have the same `mb` in one column come out lined up differently.**

    The list            Right      What `apply` gave
    Swahili: mb w a     m b w a    m b w a
    Kamba:   mb - a     m b - a    m - b a
    Tswana:  bw - a     - b w a    - b w a

Ada put Kamba's `mb` under Swahili's, and nothing under the `w`. The program moves Kamba's `b` under
that `w` and exits 0, and `table` gives Swahili `w` for Kamba `b`, and Swahili `b` for a gap.
Applying the two rules one after the other gives the right answer. It also happens without the
brackets, and to `mbw a`, `mb a` and `bw a` with `split mbw = mb w` added. If Ben has the right
Swahili and Kamba rows, a merge with these rules lists a false `columns` conflict.

**2. When two overlapping sounds are split in one column, a sound goes under a part that it doesn't
look like, and that isn't in brackets.**

    The list          Right      What `apply` gave
    Kamba:  mb a      m b - a    m b a
    Tswana: bw a      - b w a    b w a
    Sotho:  b  a      - b - a    - b a

README.md says that another language's sound goes under the part that it looks like, or else under
the part in brackets. Here both point to `b`. The program exits 0, and `table` gives Tswana `w` for
Sotho `b`, and Kamba `m` for Tswana `b`. Applying the rules one after the other gives the right
answer. `nd` over `dz`, and `ŋg` over `gw`, do the same. So do `mbw`, `nd` and `p` under
`split mbw = m [bw]`, `split bw = [b] w` and `split nd = n [d]`, where `d` and `p` land under `w`.
A comment in src/split.tests expects `mb` and `pw` to take the same two columns, but neither
README.md nor NOTES.md says that this overrides likeness and brackets.

**3. An accent on the vowel `ǝ` (U+01DD) isn't read as a tone.** That's the schwa of several African
alphabets, and looks the same as `ə` (U+0259), which works. With `accents: á=H`, the row
`Ewondo: b ǝ́ t` should build the same file as `Ewondo: b ǝ[H] t` (NOTES.md, rule 12), since README.md
says that a declared accent is a tone on a vowel. The program exits 0 and stores `ǝ́` as a sound of
its own with no tone. Merging the two files lists a false transcription conflict, and a bare `a=L`
passes over `ǝ` too. The same goes for `ı`, `ɚ` and `ᵻ`. The accents ticket takes its vowels from the
guess, but no page tells a user which letters those are.

### Known gaps, for the owner to decide
README.md or NOTES.md names each of these. I saw each give a doubtful line-up with exit 0.
- **A whole sound's column under the wrong part.** Ada has `mb` over `p`, and Ben has that word as
  `m b` over `m -`. Under `split mb = m b`, the `p` is paired with `m`.
- **Merging in steps hides a guess.** Ada has `i m b a` over `i m - a`, Ben `i mb a` over `i p a`,
  and Cy `i - p a` over `i n d a`. With both joins, one merge lists a guess, and merging Cy in
  afterwards doesn't. Nor does one merge, if Ben also has a word `i nd a`.
- **A cluster that's cut in two places, and split after the merge.** Ada has `mb w` over `p y`, and
  Ben `m bw` over `n f`. Under the two rules above, Ben's `n` moves from under `m` to under `b`.
- **Two files with one researcher.** If one has `mb` over `p` and the other `m b` over `f -`, a later
  `split mb = m [b]` leaves `p` under `m`.
- **A split reaches into any neighboring gaps.** With `- - mb a` over `m u b a`, splitting `mb` puts
  its `m` under the other word's prefix, where the researcher had put a gap.
- **A merge without rules can put a vowel inside a cluster.** Ada has `m b a` over `- p a`, and Ben
  `- p a` over `e p a`. The `e` lands between `m` and `b`, and a later join of `mb` is flagged.

One more isn't named for rules: `rename dog = hound # mine` names the set `hound # mine`, since a
comment takes a whole line. A split or a join with such an ending is refused.
