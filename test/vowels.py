#!/usr/bin/env python3
"""Tries every letter with the built program. Its vowels have to be just those that README.md lists,
with their capitals and accents, and those have to include the IPA's."""
import os
import pathlib
import re
import subprocess
import unicodedata

IPA_CHART = "iyɨʉɯuɪʏʊeøɘɵɤoəɛœɜɞʌɔæɐaɶɑɒ"
IPA_RHOTIC_AND_BARRED = "ɚɝᵻᵿ"

readme = (pathlib.Path(__file__).resolve().parent.parent / "README.md").read_text(encoding="utf-8")
listed = set(re.search(r"The vowels are\s+`([^`]+)`", readme)[1].split())
assert set(IPA_CHART + IPA_RHOTIC_AND_BARRED) - listed == {"y"}

letters = [chr(code) for code in range(0x20000) if unicodedata.category(chr(code)) in ("Ll", "Lu")]
with open("list.txt", "w", encoding="utf-8") as file:
    file.write(f"accents: a=L\nset: all\nA [Ada]: {' '.join(letters)}\n")

program = os.environ["PROGRAM"]
subprocess.run([program, "build", "list.txt", "-o", "all"], check=True)
shown = subprocess.check_output([program, "show", "all"], encoding="utf-8")
found = set(re.findall(r"(\S)\[L\]", shown))
expected = {letter for letter in letters if unicodedata.normalize("NFD", letter.lower())[0] in listed}
assert found == expected, sorted(found ^ expected)
