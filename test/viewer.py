"""What the scripts share: the built program, $PROGRAM, on a terminal of its own, and its inputs."""
import fcntl
import json
import os
import pty
import re
import select
import struct
import subprocess
import termios
import time
import zlib

PATIENCE = 30
CTRL_C, CTRL_L, CTRL_N, CTRL_Q = b"\x03", b"\x0c", b"\x0e", b"\x11"
END = b"\x1b[F"
LEAVE_FULL_SCREEN = b"\x1b[?1049l"

VOLTAGE = {"name": "battery_voltage", "unit": "V", "scale": 2, "offset": 0, "resolution": 0.001}


def frame_line(body):
    return f"{body}*{zlib.crc32(body.encode()):08x}\n"


def write_channel_file(name, cycle, frame_period_ms=1000):
    with open(name, "w") as file:
        json.dump({"frame_period_ms": frame_period_ms, "cycle": cycle}, file)


def words(output):
    """Puts one space for each run of spaces and escape sequences, since a gap may be either."""
    return re.sub(rb"(?: |\x1b\[[0-9;?]*[A-Za-z])+", b" ", output).decode(errors="replace")


class Viewer:
    """Its demodulator is a line for the shell."""

    def __init__(self, shell_line, channel_file="beacon.json", columns=100):
        self.keyboard, terminal = pty.openpty()
        self.terminal_name = os.ttyname(terminal)
        fcntl.ioctl(terminal, termios.TIOCSWINSZ, struct.pack("4H", 24, columns, 0, 0))
        self.first_modes = termios.tcgetattr(self.keyboard)
        command = [os.environ["PROGRAM"], "-c", channel_file, "sh", "-c", shell_line]
        self.process = subprocess.Popen(command, stdin=terminal, stdout=terminal, stderr=terminal)
        os.close(terminal)
        self.wait_for_match("Channels")

    def read(self):
        """Returns the output that's waiting, or None once the program has closed the terminal."""
        if not select.select([self.keyboard], [], [], 0.2)[0]:
            return b""
        try:
            return os.read(self.keyboard, 65536) or None
        except OSError:
            return None

    def wait_for(self, text):
        """Only the cells that change are sent, so this asks for the whole screen now and then."""
        self.wait_for_match(re.escape(text), repaints=True)

    def wait_for_match(self, pattern, repaints=False):
        """Searches the words that are drawn from now on, and returns the match."""
        output, deadline, next_repaint = b"", time.monotonic() + PATIENCE, time.monotonic() + 0.5
        while not (found := re.search(pattern, words(output))):
            piece = self.read()
            is_in_time = time.monotonic() < deadline
            assert piece is not None and is_in_time, (pattern, words(output)[-2000:])
            output += piece
            if repaints and time.monotonic() > next_repaint:
                self.press(CTRL_L)
                next_repaint = time.monotonic() + 0.5
        return found

    def press(self, keys, until=""):
        os.write(self.keyboard, keys)
        self.wait_for_match(until)

    def watch(self, name):
        self.press(f"{name}\r".encode())

    def stall(self):
        self.set_flow(termios.TCOOFF)

    def go_on(self):
        self.set_flow(termios.TCOON)

    def set_flow(self, action):
        # The terminal isn't kept open, or `read` would never see the program close it.
        terminal = os.open(self.terminal_name, os.O_RDWR | os.O_NOCTTY)
        termios.tcflow(terminal, action)
        os.close(terminal)

    def cpu_seconds(self):
        with open(f"/proc/{self.process.pid}/stat") as file:
            user, system = file.read().rpartition(")")[2].split()[11:13]
        return (int(user) + int(system)) / os.sysconf("SC_CLK_TCK")

    def quit(self):
        self.press(CTRL_Q)
        self.expect_exit(0)

    def expect_exit(self, code):
        """Waits for the program to end, and checks that it gave the terminal back."""
        output, deadline = b"", time.monotonic() + PATIENCE
        while (piece := self.read()) is not None:
            assert time.monotonic() < deadline, "it didn't quit"
            output += piece
        assert self.process.wait() == code
        assert LEAVE_FULL_SCREEN in output
        assert termios.tcgetattr(self.keyboard) == self.first_modes


def run_tests(names):
    """Takes a script's globals, and runs and times each of its tests, in order."""
    for name, test in list(names.items()):
        if name.startswith("test_"):
            start = time.monotonic()
            test()
            print(f"{name}: {time.monotonic() - start:.1f} s")
