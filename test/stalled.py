#!/usr/bin/env python3
"""Runs the built program, $PROGRAM, on a terminal that stops taking its output."""
import fcntl
import json
import os
import pty
import re
import select
import signal
import struct
import subprocess
import termios
import time
import zlib

PATIENCE = 30
CTRL_L, CTRL_Q = b"\x0c", b"\x11"


class Viewer:
    """Its demodulator passes on the frames that are sent to a pipe."""

    def __init__(self, name, shell_line="exec cat $0"):
        self.keyboard, self.terminal = pty.openpty()
        fcntl.ioctl(self.terminal, termios.TIOCSWINSZ, struct.pack("4H", 24, 80, 0, 0))
        os.mkfifo(name)
        self.frames = os.open(name, os.O_RDWR)
        command = [os.environ["PROGRAM"], "-c", "beacon.json", "sh", "-c", shell_line, name]
        streams = {"stdin": self.terminal, "stdout": self.terminal, "stderr": self.terminal}
        self.process = subprocess.Popen(command, **streams)
        self.press(b"", until="Channels")

    def wait_for(self, pattern):
        """Searches what's drawn from now on, with a space for each run of escape sequences."""
        output, deadline = b"", time.monotonic() + PATIENCE
        while True:
            words = re.sub(rb"(?: |\x1b\[[0-9;?]*[A-Za-z])+", b" ", output).decode(errors="replace")
            if found := re.search(pattern, words):
                return found
            assert time.monotonic() < deadline, (pattern, words[-2000:])
            if select.select([self.keyboard], [], [], 0.2)[0]:
                output += os.read(self.keyboard, 65536)

    def press(self, keys, until=""):
        os.write(self.keyboard, keys)
        self.wait_for(until)

    def send(self, body):
        os.write(self.frames, f"{body}*{zlib.crc32(body.encode()):08x}\n".encode())

    def stall(self):
        termios.tcflow(self.terminal, termios.TCOOFF)

    def go_on(self):
        termios.tcflow(self.terminal, termios.TCOON)

    def quit(self):
        self.press(CTRL_Q)
        self.expect_exit(0)

    def expect_exit(self, code):
        deadline = time.monotonic() + PATIENCE
        while self.process.poll() is None:
            assert time.monotonic() < deadline, "it didn't quit"
            if select.select([self.keyboard], [], [], 0.02)[0]:
                os.read(self.keyboard, 65536)
        assert self.process.returncode == code


def test_a_value_ages_in_a_stall_after_ctrl_l():
    viewer = Viewer("frames")
    viewer.press(b"volt\r", until="waiting")
    viewer.stall()
    viewer.press(CTRL_L)
    time.sleep(1)
    viewer.send("10,0,3700")
    time.sleep(4.5)
    viewer.go_on()
    age = int(viewer.wait_for(r"7\.400 V (\d+)s")[1])
    assert age >= 3, age
    viewer.quit()


def test_enter_in_a_stall_leaves_an_alarm_that_came_in_it():
    viewer = Viewer("dip")
    viewer.send("8,0,3700")
    viewer.wait_for("Frame 8")
    viewer.stall()
    time.sleep(1.2)  # By then a redraw is waiting, so the bell has to wait behind it.
    viewer.send("10,0,3300")
    viewer.send("12,0,3700")
    time.sleep(1)
    viewer.press(b"\t\r")
    time.sleep(1)
    viewer.go_on()
    viewer.wait_for("Enter mark as seen")
    viewer.press(b"\tboo" + CTRL_L, until=r"boo [\s\S]*LOW 6\.600 7\.400 V .* new")
    viewer.press(b"\t\r" + CTRL_L, until=r"\d+s ago 3 good")
    viewer.quit()


def test_the_demodulator_gets_sigterm_in_a_stall():
    script = "trap 'echo > released; exit' TERM; sleep 100 & echo ready >&2; wait"
    viewer = Viewer("unused", script)
    viewer.press(CTRL_L, until="ready")
    viewer.stall()
    viewer.press(b"b")
    time.sleep(0.5)
    viewer.process.send_signal(signal.SIGTERM)
    deadline = time.monotonic() + PATIENCE
    while not os.path.exists("released"):
        assert time.monotonic() < deadline, "it wasn't told to stop"
        time.sleep(0.02)
    viewer.go_on()
    viewer.expect_exit(-signal.SIGTERM)


channel = {"name": "battery_voltage", "unit": "V", "scale": 2, "offset": 0, "resolution": 0.001}
with open("beacon.json", "w") as file:
    json.dump({"frame_period_ms": 1000, "cycle": [[{**channel, "low": 6.8}], []]}, file)

for test in [
    test_a_value_ages_in_a_stall_after_ctrl_l,
    test_enter_in_a_stall_leaves_an_alarm_that_came_in_it,
    test_the_demodulator_gets_sigterm_in_a_stall,
]:
    start = time.monotonic()
    test()
    print(f"{test.__name__}: {time.monotonic() - start:.1f} s")
