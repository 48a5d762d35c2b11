#!/usr/bin/env python3
# Stops the built program by a signal while its terminal isn't taking output, as on a hung connection.
import glob, itertools, json, time
from terminal import PAGE_DOWN, PAGE_UP, Editor


def files_with_work(name):
    return [path for path in glob.glob(name + "*") if "late" in open(path).read()]


def stop_while_stalled(name, can_save):
    """Returns the files that have the last word typed."""
    turns = [{"speaker": "A", "parts": [{"words": f"{at} " * 40}]} for at in range(300)]
    with open(name, "w") as file:
        json.dump({"width": 80, "speakers": ["A"], "turns": turns}, file)

    with Editor(name) as editor:
        if not can_save:
            with open(name, "a") as file:
                file.write("\n")

        # Each key redraws the page. They go on well after the terminal's buffer looks full.
        editor.press("late")
        keys_while_full = 0
        for key in itertools.islice(itertools.cycle([PAGE_UP] * 20 + [PAGE_DOWN] * 20), 3000):
            editor.press(key)
            time.sleep(0.005)
            keys_while_full = keys_while_full + 1 if editor.is_terminal_full() else 0
            if keys_while_full == 40:
                break
        assert keys_while_full == 40, "the terminal never filled up"

        editor.process.terminate()
        while editor.process.poll() is None and not files_with_work(name):
            time.sleep(0.1)
    return files_with_work(name)


assert stop_while_stalled("saved.json", can_save=True) == ["saved.json"], "the work wasn't saved"
assert len(stop_while_stalled("changed.json", can_save=False)) == 1, "the work wasn't rescued"
