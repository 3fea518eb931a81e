#!/usr/bin/env python3
"""Runs the built program, $PROGRAM, on a terminal that stops taking its output."""
import os
import signal
import time

from viewer import CTRL_L, PATIENCE, VOLTAGE, Viewer, frame_line, run_tests, write_channel_file


def start_on_pipe(name):
    """Returns a viewer, and a function that has its demodulator print a frame."""
    os.mkfifo(name)
    pipe = os.open(name, os.O_RDWR)
    viewer = Viewer(f"exec cat {name}", columns=80)
    return viewer, lambda body: os.write(pipe, frame_line(body).encode())


def test_a_value_ages_in_a_stall_after_ctrl_l():
    viewer, send = start_on_pipe("frames")
    viewer.press(b"volt\r", until="waiting")
    viewer.stall()
    viewer.press(CTRL_L)
    time.sleep(1)
    send("10,0,3700")
    time.sleep(4.5)
    viewer.go_on()
    age = int(viewer.wait_for_match(r"7\.400 V (\d+)s")[1])
    assert age >= 3, age
    viewer.quit()


def test_enter_in_a_stall_leaves_an_alarm_that_came_in_it():
    viewer, send = start_on_pipe("dip")
    send("8,0,3700")
    viewer.wait_for_match("Frame 8")
    viewer.stall()
    time.sleep(1.2)  # By then a redraw is waiting, so the bell has to wait behind it.
    send("10,0,3300")
    send("12,0,3700")
    time.sleep(1)
    viewer.press(b"\t\r")
    time.sleep(1)
    viewer.go_on()
    viewer.wait_for_match("Enter mark as seen")
    viewer.press(b"\tboo" + CTRL_L, until=r"boo [\s\S]*LOW 6\.600 7\.400 V .* new")
    viewer.press(b"\t\r" + CTRL_L, until=r"\d+s ago 3 good")
    viewer.quit()


def test_the_demodulator_gets_sigterm_in_a_stall():
    script = "trap 'echo > released; exit' TERM; sleep 100 & echo ready >&2; wait"
    viewer = Viewer(script, columns=80)
    viewer.press(CTRL_L, until="ready")
    viewer.stall()
    viewer.press(b"b")
    time.sleep(0.5)
    viewer.process.send_signal(signal.SIGTERM)
    deadline = time.monotonic() + PATIENCE
    while not os.path.exists("released"):
        assert time.monotonic() < deadline, "it wasn't told to stop"
        time.sleep(0.02)
    viewer.go_on()
    viewer.expect_exit(-signal.SIGTERM)


write_channel_file("beacon.json", [[{**VOLTAGE, "low": 6.8}], []])
run_tests(globals())
