#!/usr/bin/env python3
"""Merges three researchers' lists of 500 languages and 200 sets, about the size of the largest
Bantu surveys, and checks the result against the words that were generated."""
import filecmp
import os
import random
import subprocess
import unicodedata

LANGUAGES, SETS = 500, 200
CLUSTERS = [("m", "b"), ("n", "d"), ("ŋ", "g"), ("m", "p")]
rng = random.Random(1)


def awl(*arguments, exit_code=0):
    done = subprocess.run([os.environ["PROGRAM"], *arguments], capture_output=True, encoding="utf-8")
    assert done.returncode == exit_code, (arguments, done.returncode, done.stderr)
    return done.stdout


def write(name, lines):
    with open(name, "w", encoding="utf-8") as file:
        file.write("\n".join(lines) + "\n")


def syllable():
    """Returns a nasal or a gap, a consonant, and a vowel with or without a tone."""
    nasal, stop = rng.choice(CLUSTERS)
    onset = [nasal, stop] if rng.random() < 0.4 else ["-", rng.choice("ktlβ")]
    return onset + [rng.choice("aeiɔu") + rng.choice(["", "[H]", "[L]"])]


def joined(cells):
    """Returns the word as it's written by someone who takes each cluster for one sound."""
    syllables = [cells[at : at + 3] for at in range(0, len(cells), 3)]
    return [cell for a, b, vowel in syllables for cell in (a.strip("-") + b, vowel)]


def accented(cells):
    """Returns the word with its high tones as acute accents, and its low tones as grave ones."""
    marked = [cell.replace("[H]", "\u0301").replace("[L]", "\u0300") for cell in cells]
    return [unicodedata.normalize("NFC", cell) for cell in marked]


def rows_in(*arguments):
    rows = {}
    for line in awl("show", *arguments).splitlines():
        head, _, rest = line.strip().partition(": ")
        if head == "set":
            number = int(rest)
        elif head.startswith("L"):
            key = (number, int(head.split()[0][1:]))
            rows.setdefault(key, []).append(rest.split())
    return rows


words = {
    (number, language): syllable() + syllable() + syllable()
    for number in range(SETS)
    for language in range(LANGUAGES)
}

for name, languages, divide in [
    ("Ada", range(0, 200), joined),
    ("Ben", range(150, 350), list),
    ("Cy", range(300, 500), joined),
]:
    lines = [f"researcher: {name}"]
    for number in range(SETS):
        lines.append(f"set: {number}")
        lines += [f"L{at}: {' '.join(divide(words[number, at]))}" for at in languages]
    write("list.txt", lines)
    awl("build", "list.txt", "-o", name)
    write("list.txt", [line.replace("set: ", f"set: {name}'s ") for line in lines])
    awl("build", "list.txt", "-o", f"{name}.own")

# With splits, everyone's words end up as Ben would have written them.
splits = [f"split {a}{b} = {a} [{b}]" for a, b in CLUSTERS]
write("splits", splits)
awl("merge", "Ada", "Cy", "Ben", "--rules", "splits", "-o", "split")
assert rows_in("split") == {key: [cells] for key, cells in words.items()}

# If each of them has their own names for the sets, renames give that same file.
owners = ["Ada", "Cy", "Ben"]
renames = [f"rename {name}'s {number} = {number}" for name in owners for number in range(SETS)]
write("renames", renames + splits)
awl("merge", *[f"{name}.own" for name in owners], "--rules", "renames", "-o", "renamed")
assert filecmp.cmp("renamed", "split", shallow=False)
write("renames", renames)
awl("apply", "renames", "Ben.own", "-o", "renamed")
assert filecmp.cmp("renamed", "Ben", shallow=False)

# With joins, they end up as Ada would have.
write("joins", [f"join {a} {b} = {a}{b}" for a, b in CLUSTERS])
awl("merge", "Ada", "Cy", "Ben", "--rules", "joins", "-o", "joined")
assert rows_in("joined") == {key: [joined(cells)] for key, cells in words.items()}

# The tones can be shown as accents, and that builds the same file.
accents = ["--accents", "á=H à=L"]
assert rows_in("split", *accents) == {key: [accented(cells)] for key, cells in words.items()}
write("list.txt", [awl("show", "split", *accents)])
awl("build", "list.txt", "-o", "again")
assert filecmp.cmp("again", "split", shallow=False)

# The table counts each of the six columns of each set.
table = awl("table", "joined", "L0", "L499").splitlines()[1:]
assert sum(int(line.split()[2]) for line in table) == 6 * SETS

# With no rules, each shared word that has a cluster is a conflict.
awl("merge", "Ada", "Cy", "Ben", "-o", "plain", exit_code=1)
conflicts = awl("conflicts", "plain", exit_code=1).splitlines()
shared = [*range(150, 200), *range(300, 350)]
expected = sum(words[number, at].count("-") < 3 for number in range(SETS) for at in shared)
assert sum(line.startswith("division:") for line in conflicts) == expected
