#!/usr/bin/env python3
# Stops the built program by a signal while its terminal isn't taking output, as on a hung connection.
import fcntl, glob, itertools, json, os, pty, select, struct, subprocess, termios, time

PROGRAM = os.environ["PROGRAM"]
PAGE_UP, PAGE_DOWN = b"\x1b[5~", b"\x1b[6~"


def wait_for(terminal, text):
    output = b""
    while text.encode() not in output:
        assert select.select([terminal], [], [], 60)[0], f"it didn't show {text}"
        output += os.read(terminal, 1 << 16)


def files_with_work(name):
    return [path for path in glob.glob(name + "*") if "late" in open(path).read()]


def stop_while_stalled(name, can_save):
    """Returns the files that have the last word typed."""
    turns = [{"speaker": "A", "parts": [{"words": f"{at} " * 40}]} for at in range(300)]
    with open(name, "w") as file:
        json.dump({"width": 80, "speakers": ["A"], "turns": turns}, file)

    terminal, child_end = pty.openpty()
    fcntl.ioctl(terminal, termios.TIOCSWINSZ, struct.pack("HHHH", 24, 80, 0, 0))
    editor = subprocess.Popen([PROGRAM, name], stdin=child_end, stdout=child_end)
    try:
        wait_for(terminal, "quit")
        if not can_save:
            with open(name, "a") as file:
                file.write("\n")

        # Each key redraws the page. They go on well after the terminal's buffer looks full.
        os.write(terminal, b"late")
        keys_while_full = 0
        for key in itertools.islice(itertools.cycle([PAGE_UP] * 20 + [PAGE_DOWN] * 20), 3000):
            os.write(terminal, key)
            time.sleep(0.005)
            keys_while_full = 0 if select.select([], [child_end], [], 0)[1] else keys_while_full + 1
            if keys_while_full == 40:
                break
        assert keys_while_full == 40, "the terminal never filled up"

        editor.terminate()
        while editor.poll() is None and not files_with_work(name):
            time.sleep(0.1)
    finally:
        editor.kill()
        editor.wait()
    return files_with_work(name)


assert stop_while_stalled("saved.json", can_save=True) == ["saved.json"], "the work wasn't saved"
assert len(stop_while_stalled("changed.json", can_save=False)) == 1, "the work wasn't rescued"
