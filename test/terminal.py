"""Runs the built program on a terminal of its own, for the scripts in this folder."""
import fcntl, os, pty, re, select, struct, subprocess, termios

PROGRAM = os.environ["PROGRAM"]

EXPORT, RULE, EDIT_LIST, NEXT_OVERLAP = "\x05", "\x0b", "\x0c", "\x0f"  # Ctrl-E, K, L and O
QUIT, RENAME = "\x11", "\x12"  # Ctrl-Q and R
PAGE_UP, PAGE_DOWN = "\x1b[5~", "\x1b[6~"


class Editor:
    """An editor that has drawn its first screen. It's killed at the end of the `with`."""

    def __init__(self, *arguments, pass_fds=()):
        self.terminal, self.child_end = pty.openpty()
        fcntl.ioctl(self.terminal, termios.TIOCSWINSZ, struct.pack("HHHH", 24, 80, 0, 0))
        self.process = subprocess.Popen(
            [PROGRAM, *arguments], stdin=self.child_end, stdout=self.child_end, pass_fds=pass_fds
        )
        try:
            self.wait_for("quit")
        except BaseException:
            self.__exit__()
            raise

    def __enter__(self):
        return self

    def __exit__(self, *_):
        self.process.kill()
        self.process.wait()

    def press(self, keys):
        os.write(self.terminal, keys.encode())

    def wait_for(self, text):
        output = b""
        # The editor moves the cursor in place of drawing a space.
        while text.encode() not in re.sub(rb"\x1b\[\d+;\d+H", b" ", output):
            assert select.select([self.terminal], [], [], 60)[0], f"it didn't show {text}"
            output += os.read(self.terminal, 1 << 16)

    def is_terminal_full(self):
        return not select.select([], [self.child_end], [], 0)[1]

    def quit(self):
        self.press(QUIT)
        assert self.process.wait(60) == 0
