#!/usr/bin/env python3
# Runs README.md's example as it's shown there, but with the program that's built and a port that's free.
import os
import pathlib
import re
import subprocess
import textwrap

from example_wiki import PAGES

top = pathlib.Path(__file__).resolve().parent.parent
section = (top / "README.md").read_text().split("\n## An example\n")[1].split("\n## ")[0]
pages, commands, report = map(textwrap.dedent, re.findall(r"^    .*\n(?:\n?    .*\n)*", section, re.M))
assert dict(line.split(None, 1) for line in pages.splitlines()) == PAGES, pages

build, command = commands.split("\n", 1)
assert build == "stet release -o out/template-preview", build
command = command.replace("out/template-preview", '"$PROGRAM"').replace("8765", os.environ["PORT"])
run = subprocess.run(command, shell=True, cwd=top, capture_output=True, text=True, timeout=120)
assert (run.returncode, run.stdout, run.stderr) == (0, report, ""), run
