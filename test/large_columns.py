#!/usr/bin/env python3
# Flows 250,000 words through linked pages in columns, fits the last frame and reads the export back.
# The file has the longest name that one can have.
import json
import re
from pathlib import Path

from terminal import play

words = [f"w{number}" for number in range(250_000)]
headline = "A headline that is much too long for one column"
text = f"# {headline}\n" + "\n\n".join(" ".join(words[at : at + 80]) for at in range(0, len(words), 80))
whole_page = {"left": 0, "right": 78, "top": 0, "bottom": 58}
frames = [{"page": page, **whole_page, "in_columns": page > 1} for page in range(1, 601)]
file = "x" * 251 + ".txt"
story = {"article": {"file": file, "text": text}, "frames": frames}
Path("columns").mkdir()
Path("columns", file).write_text(text)
Path("columns/issue.json").write_text(json.dumps({"pages": 9999, "stories": [story], "notices": []}))


def exported():
    return [page.split("\n")[:58] for page in Path("columns/export/issue.txt").read_text().split("\f")]


# The first frame could never hold it all.
play("columns", "cteq")
pages = exported()
assert len(pages) == 9999 and pages[0][:2] == [headline, "=" * 78]
columns = [line[left : left + 24] for page in pages for left in (0, 27, 54) for line in page]
assert re.findall(r"w\d+", "\n".join(columns)) == words
assert pages[0][57][54:] == "(To page 2: XXXXXXXXXXX)"
assert pages[100][0][:27] == "(From page 100: XXXXXXX)   "

# The last frame is level already, so fitting it changes only its size.
last = max(index for index, page in enumerate(pages) if any(page))
height = max(row for row, line in enumerate(pages[last]) if line) + 1
assert height < 58 and pages[last][0][54:]
play("columns", "]" * last + "teq")
assert exported() == pages
saved = json.loads(Path("columns/issue.json").read_text())["stories"][0]["frames"]
assert [frame["bottom"] for frame in saved] == [height if index == last else 58 for index in range(600)]
