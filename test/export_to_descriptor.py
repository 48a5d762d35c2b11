#!/usr/bin/env python3
# Exports to /dev/fd/3, which a simulated machine doesn't have.
import json, os, pathlib, subprocess
from terminal import EXPORT, PROGRAM, Editor


def conversation(words):
    return json.dumps({"width": 80, "speakers": ["A"], "turns": [{"speaker": "A", "parts": [{"words": words}]}]})


def export_over(contents, notice):
    """Returns what the file that's open as descriptor 3 holds afterwards."""
    other = pathlib.Path("other")
    other.write_text(contents)
    os.dup2(os.open(other, os.O_RDWR), 3)
    with Editor("talk.json", "--out", "/dev/fd/3", pass_fds=[3]) as editor:
        editor.press(EXPORT)
        editor.wait_for(notice)
        editor.quit()
    return other.read_text()


pathlib.Path("talk.json").write_text(conversation("mine"))
theirs = conversation("theirs")
assert export_over(theirs, "Not exported, since that would replace a conversation.") == theirs

printed = subprocess.check_output([PROGRAM, "talk.json", "--print"], text=True)
assert printed.startswith("1 A: mine\n")
assert export_over("old notes", "Exported to /dev/fd/3") == printed
