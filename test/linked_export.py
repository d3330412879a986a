#!/usr/bin/env python3
# Exports with an article that's a link, on a real disk and under the program's limits.
import json
from pathlib import Path

from terminal import play

story = {"article": {"file": "a.txt", "text": "Draft"}, "frames": []}
Path("june/export").mkdir(parents=True)
Path("june/issue.json").write_text(json.dumps({"pages": 1, "stories": [story], "notices": []}))
export, article = Path("june/export/issue.txt"), Path("june/a.txt")
Path("current").symlink_to("june")
Path("latest.txt").symlink_to(export)

for target in ["export/issue.txt", "../latest.txt", Path.cwd() / "current/export/issue.txt"]:
    article.symlink_to(target)
    play("june", "eq")
    assert not export.exists()
    export.write_text("Hello there.")
    play("current", "eq")
    assert export.read_text() == "Hello there."
    export.unlink()
    article.unlink()

Path("outside.txt").write_text("Hello there.")
for target in ["../outside.txt", "../nowhere.txt", "a.txt"]:
    article.symlink_to(target)
    play("june", "eq")
    assert "- 1 -" in export.read_text()
    export.unlink()
    article.unlink()
