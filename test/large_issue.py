#!/usr/bin/env python3
# Flows 250,000 words through 1,500 linked frames of an issue with the most pages that one can have,
# edits it and reads the export back. The article and issue.json both change while it's open.
import json
import re
from pathlib import Path

from terminal import ENTER, UP, play

words = [f"w{number}" for number in range(250_000)]
text = "\n\n".join(" ".join(words[at : at + 80]) for at in range(0, len(words), 80))
frames = [
    {"page": page, "left": left, "right": left + 24, "top": 0, "bottom": 58}
    for page in [*range(1, 500), 9999]
    for left in (0, 27, 54)
]
story = {"article": {"file": "long.txt", "text": text}, "frames": frames}
Path("big").mkdir()
Path("big/long.txt").write_text(text)
layout = json.dumps({"pages": 9999, "stories": [story], "notices": []})
Path("big/issue.json").write_text(layout)


def change_files():
    words[0] = "w999999"
    Path("big/long.txt").write_text(text.replace("w0", words[0], 1))
    Path("big/issue.json").write_text(layout + "\n")


drawn = play("big", "s" + UP * 20 + ENTER + "eq", change_files)

assert "issue-replaced-1.json" in drawn.splitlines()[-1]
assert Path("big/issue-replaced-1.json").read_text() == layout + "\n"
assert not Path("big/issue-replaced-2.json").exists()

*pages, warning = Path("big/export/issue.txt").read_text().split("\f")
assert len(pages) == 9999
columns = [line[frame["left"] : frame["right"]] for frame in frames for line in pages[frame["page"] - 1].split("\n")[:58]]
printed = re.findall(r"w\d+", "\n".join(columns))
assert printed == words[: len(printed)]
assert f"long.txt: {len(words) - len(printed):,} words left out" in warning
assert "(To page 9999: LONG)" in pages[498]
assert pages[9998].startswith("(From page 499: LONG)")
