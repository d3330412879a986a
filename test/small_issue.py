#!/usr/bin/env python3
# Lays out an article over two pages in the built program, and exports it in a second run.
import os
from pathlib import Path

from terminal import DOWN, ENTER, UP, play

Path("june").mkdir()
Path("june/fair.txt").write_text("# Street fair\nThe fair returns to Elm Street on Saturday, with a band.\n")
os.mkfifo("june/pipe.txt")

play("june", "a" + ENTER + UP * 6 + ENTER + "lp" + ENTER + ENTER + "q")

# Choosing the named pipe mustn't freeze the program.
play("june", "a" + DOWN + ENTER + "eq")

first, second = Path("june/export/issue.txt").read_text().split("\f")
assert first.split("\n")[:4] == ["Street fair", "=" * 24, "The fair returns to Elm", "       (To page 2: FAIR)"]
assert second.split("\n")[:3] == ["(From page 1: FAIR)", "Street on Saturday, with", "a band."]
