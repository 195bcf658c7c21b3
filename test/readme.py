#!/usr/bin/env python3
"""Runs README.md's example with the built program, and compares what it prints."""
import pathlib
import re
import shutil
import subprocess
import textwrap

project = pathlib.Path(__file__).resolve().parent.parent
shutil.copytree(project / "example", ".", dirs_exist_ok=True)
readme = (project / "README.md").read_text(encoding="utf-8")

steps = re.findall(r"^    \$ (.*)\n((?:\n?    [^$].*\n)*)", readme, re.MULTILINE)
assert steps
for command, expected in steps:
    script = f'awl() {{ "$PROGRAM" "$@"; }}; {command} 2>&1'
    printed = subprocess.run(["sh", "-c", script], capture_output=True, encoding="utf-8").stdout
    assert printed == textwrap.dedent(expected), (command, printed)
