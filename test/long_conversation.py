#!/usr/bin/env python3
# Runs the built program on about ten hours of talk, in which every turn overlaps the next.
import json, resource, subprocess, time
from terminal import EDIT_LIST, EXPORT, NEXT_OVERLAP, PROGRAM, RENAME, RULE, Editor

TURNS = 10_000
WORDS = "and so after all of that we moved down to the coast "


def turn(at):
    parts = [{"words": WORDS}]
    if at > 0:
        parts = [{"begins": 2 * at}, {"words": "well no"}, {"ends": 2 * at + 1}, {"words": " "}] + parts
    if at < TURNS - 1:
        parts += [{"begins": 2 * at + 2}, {"words": "where"}, {"ends": 2 * at + 3}]
    return {"speaker": "AB"[at % 2], "parts": parts}


def split_turn(at):
    """Each overlap begins in two turns, and ends in the next two."""
    moment = at // 4 * 2
    parts = [
        [{"words": WORDS}, {"begins": moment}, {"words": "where"}],
        [{"begins": moment}, {"words": "well"}],
        [{"words": "we"}, {"ends": moment + 1}],
        [{"words": "no"}, {"ends": moment + 1}, {"words": WORDS}],
    ]
    return {"speaker": "AB"[at % 2], "parts": parts[at % 4]}


def open_turn(at):
    """No overlap has an end, and no two have the same speakers, so nothing would stop a search."""
    start = [{"begins": at // 2}, {"words": "well no"}]
    if at % 2 == 0:
        return {"speaker": "A", "parts": [{"words": WORDS}] + start}
    return {"speaker": f"B{at}", "parts": start}


def listening_turn(at):
    """Every word of B's has to be looked up."""
    moment = at // 2 * 2
    overlap = [{"begins": moment}, {"words": ["where", "Mm hm ((laughs)) yeah"][at % 2]}, {"ends": moment + 1}]
    return {"speaker": "AB"[at % 2], "parts": overlap if at % 2 else [{"words": WORDS}] + overlap}


def write(width, make_turn=turn):
    turns = [make_turn(at) for at in range(TURNS)]
    speakers = sorted({one["speaker"] for one in turns})
    with open("long.json", "w") as file:
        json.dump({"width": width, "speakers": speakers, "turns": turns}, file)


def export():
    return subprocess.run([PROGRAM, "long.json", "--print"], check=True, capture_output=True, text=True).stdout


def check_export(width):
    write(width)
    page, counts = export().split("WHO INTERRUPTED WHOM")
    assert counts.count("interrupted A") + counts.count("interrupted B") == TURNS - 1
    assert page.count("[") == page.count("]") == 2 * (TURNS - 1)
    for group in page.split("\n\n"):
        rows = group.split("\n")
        assert max(map(len, rows)) <= width
        brackets = [(column, char) for row in rows for column, char in enumerate(row) if char in "[]"]
        assert all(brackets.count(bracket) == 2 for bracket in brackets), group


def timed_export(make_turn):
    write(80, make_turn)
    before = resource.getrusage(resource.RUSAGE_CHILDREN).ru_utime
    return export(), resource.getrusage(resource.RUSAGE_CHILDREN).ru_utime - before


def check_distant_ends():
    _, usual = timed_export(turn)
    for make_turn, outcome, times in [
        (split_turn, '; A gave way. "well no" / "where we"\n', TURNS // 4),
        (open_turn, '; neither gave way (estimate). "well no" / "well no"\n', TURNS // 2),
    ]:
        text, seconds = timed_export(make_turn)
        assert text.count(outcome) == text.count(") interrupted ") == times
        assert seconds < 10 * usual, f"{make_turn.__name__} took {seconds} s, and not about {usual}"


def check_listening():
    _, usual = timed_export(turn)
    text, seconds = timed_export(listening_turn)
    assert text.count(") listened to A (") == TURNS // 2 and "Nobody was interrupted." in text
    assert seconds < 10 * usual, f"listening took {seconds} s, and not about {usual}"


def check_editor():
    write(80)
    with Editor("long.json") as editor:
        keys = "\ryes I [see\r[good" + EXPORT
        started = time.monotonic()
        editor.press(keys)
        editor.wait_for("Exported")
        print(f"{1000 * (time.monotonic() - started) / len(keys):.0f} ms a key")
        # A terminal could keep Ctrl-O or Ctrl-L for itself.
        editor.press(NEXT_OVERLAP + RULE + EDIT_LIST)
        editor.wait_for("okay")
        editor.press(" good\r")
        editor.quit()
    text = export()
    assert "10001 A: yes I [see\n10002 B:       [good\n" in text
    assert "B (turn 2) listened to A (turn 1) (ruled)." in text
    assert "B (turn 10002) listened to A (turn 10001)." in text


def mistyped_turn(at):
    """Half of B's turns, with the last, are under a name that's listed first, so everyone moves up."""
    return {**turn(at), "speaker": "0"} if at % 4 == 3 else turn(at)


def check_merge():
    write(80)
    meant = export()
    write(80, mistyped_turn)
    with Editor("long.json") as editor:
        editor.press(RENAME + "A\r")
        editor.wait_for("itself")
        started = time.monotonic()
        editor.press(RENAME + "b\r")
        editor.wait_for(f"({TURNS // 4}")
        print(f"{1000 * (time.monotonic() - started):.0f} ms for a merge")
        editor.quit()
    assert export() == meant


for width in (40, 73, 1000):
    check_export(width)
check_distant_ends()
check_listening()
check_editor()
check_merge()
