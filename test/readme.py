#!/usr/bin/env python3
"""Runs the examples in README.md, in order, and checks that each prints just what's shown."""
import os
import pathlib
import re
import shutil
import subprocess

project = pathlib.Path(__file__).parent.parent
for book in ["example", "example-corrected"]:
    shutil.copytree(project / book, book)
os.mkdir("tmp")
os.symlink(os.environ["PROGRAM"], "tmp/main")

readme = (project / "README.md").read_text()
examples = re.findall(r"^    \$ (.*)\n((?:    .*\n|\n(?=    ))*)", readme, re.MULTILINE)
assert examples and len(examples) == readme.count("    $ ")
for command, shown in examples:
    printed = subprocess.check_output(command, shell=True, timeout=60, text=True)
    assert printed == re.sub(r"(?m)^    ", "", shown), f"{command} printed:\n{printed}"
