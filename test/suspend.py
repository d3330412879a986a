#!/usr/bin/env python3
# Suspends the built program from a shell, straight after a change. A simulated one never stays
# suspended.
import json
import os
import shutil
from pathlib import Path

from terminal import ENTER, read_until, start

CTRL_Z = "\x1a"

for keys, shown, closing in [("p", "Page 2 of 3", ""), ("pnLost", "Lost", ENTER * 2)]:
    # The shell's `fg` prints the folder's name, which mustn't be taken for the program's screen.
    folder = f"echo-{len(keys)}"
    shutil.copytree(Path(__file__).parent.parent / "sample", folder)
    pid, terminal = start("bash", "-mc", f'"$PROGRAM" {folder}; echo suspended; read; fg')
    try:
        read_until(terminal, "Page 1 of 2")
        os.write(terminal, (keys + CTRL_Z).encode())
        read_until(terminal, "suspended")
        assert json.loads(Path(folder, "issue.json").read_text())["pages"] == 3
    finally:
        os.write(terminal, b"\n")
        read_until(terminal, shown)
        os.write(terminal, (closing + "q").encode())
        read_until(terminal, "\x1b[?1049l")
        assert os.waitpid(pid, 0)[1] == 0

    notices = json.loads(Path(folder, "issue.json").read_text())["notices"]
    assert any(notice["text"] == "Lost" for notice in notices) == ("n" in keys)
