#!/usr/bin/env python3
# Follows README.md's walk-through on a copy of the sample.
import os
import shutil
from pathlib import Path

from terminal import DOWN, END, ENTER, RIGHT, play

project = Path(__file__).parent.parent
shutil.copytree(project / "sample", "echo")
export = Path("echo/export/issue.txt")

play("echo", "eq")
assert "OVERFLOW" not in export.read_text()

drawing = "]" + RIGHT * 2 + "a" + END + ENTER
shutil.copytree("echo", "unfinished")
play("unfinished", drawing + ENTER + "eq")
assert "library.txt: " in Path("unfinished/export/issue.txt").read_text()

play("echo", drawing + DOWN * 8 + ENTER + "eq")
assert "OVERFLOW" not in export.read_text()
first, second = (page.split("\n") for page in export.read_text().split("\f"))
assert first[5].startswith("Vacant lot on Alder Street to become a garden")
assert first[6].startswith("=" * 51 + " ")
assert first[7].startswith("After three years of       nothing but pumpkins.")
assert first[47].endswith("(To page 2: GARDEN)")
assert second[0].startswith("(From page 1: GARDEN)      paintbrushes and a") and second[0][54:]
assert "".join(f"    {line}\n" for line in second[:3]) in (project / "README.md").read_text()

os.chdir("echo")
assert "Page 1 of 2" in play("./.", "q")
