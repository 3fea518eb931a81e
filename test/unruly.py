#!/usr/bin/env python3
"""Runs the built program, $PROGRAM, on the longest cycle, with demodulators that misbehave."""
import os
import signal
import time

from viewer import CTRL_C, CTRL_N, END, PATIENCE, VOLTAGE, Viewer
from viewer import frame_line, run_tests, write_channel_file

SLOTS = 16384


def write_files():
    """Writes a channel file, and a recording in which the counter wraps twice."""
    cycle = [
        [{"name": f"probe_{slot:05}", "scale": 1, "offset": 0, "resolution": 0.001}]
        for slot in range(SLOTS)
    ]
    write_channel_file("beacon.json", cycle)

    with open("frames.txt", "w") as file:
        for number in range(9 * SLOTS):
            # Slot 1 misses its last two turns.
            if number not in (7 * SLOTS + 1, 8 * SLOTS + 1):
                file.write(frame_line(f"{number % 65536},{number % SLOTS},{number}"))


def test_a_recording_after_an_endless_line():
    viewer = Viewer("head -c 50000000 /dev/zero; echo; cat frames.txt")
    viewer.wait_for(f"{9 * SLOTS - 2} good 1 bad")
    viewer.watch("probe_16383")
    viewer.wait_for("147.455")
    viewer.watch("probe_00001")
    viewer.wait_for("98.305")
    viewer.wait_for("overdue")
    viewer.quit()


def test_keys_work_in_a_flood():
    viewer = Viewer("yes noise >&2 & while cat frames.txt; do :; done")
    viewer.watch("probe_00007")
    viewer.wait_for("Age")
    viewer.quit()


def write_limits(name, cycle):
    """Takes each slot's channel names. Only a raw 5 is within their limits."""
    limited = {"scale": 1, "offset": 0, "resolution": 1, "low": 5, "high": 5}
    write_channel_file(name, [[{"name": channel, **limited} for channel in slot] for slot in cycle])


def test_every_limit_of_the_longest_cycle_is_broken():
    write_limits("limits.json", [[f"probe_{slot:05}"] for slot in range(SLOTS)])
    with open("dips.txt", "w") as file:
        for number in range(9 * SLOTS):
            raw = [-number, 6 + number, 5][number // SLOTS % 3]
            file.write(frame_line(f"{number % 65536},{number % SLOTS},{raw}"))

    viewer = Viewer("cat dips.txt", "limits.json")
    viewer.wait_for(f"{2 * SLOTS} alarms, {2 * SLOTS} new {9 * SLOTS} good")
    viewer.wait_for(f"probe_16383 HIGH {6 + 8 * SLOTS - 1} 5")
    viewer.press(b"\t\r\r" + END + b"\r")
    viewer.wait_for(f"{2 * SLOTS - 3} alarms, {2 * SLOTS - 3} new")
    viewer.wait_for(f"probe_00001 LOW {-6 * SLOTS - 1} 5")
    viewer.quit()


def test_one_frame_raises_an_alarm_for_each_of_many_channels():
    count = 100_000
    write_limits("wide.json", [[f"probe_{position:05}" for position in range(count)]])
    with open("wide.txt", "w") as file:
        for number, raw in enumerate([4, 3, 5]):
            file.write(frame_line(f"{number},0" + f",{raw}" * count))

    viewer = Viewer("cat wide.txt", "wide.json")
    viewer.wait_for(f"{count} alarms, {count} new 3 good")
    viewer.wait_for("probe_00000 LOW 3 5")
    viewer.quit()


def test_a_new_pass_among_many_alarms():
    count = 100_000
    write_limits("wide.json", [[f"probe_{position:05}" for position in range(count)]])
    with open("low.txt", "w") as file:
        file.write(frame_line("0,0" + ",4" * count))

    viewer = Viewer("cat low.txt", "wide.json")
    viewer.wait_for(f"{count} alarms, {count} new 1 good")
    viewer.press(b"\t\r" + END + b"\r" + CTRL_N)
    viewer.wait_for(f"{count - 2} alarms, {count - 2} new 0 good")
    viewer.quit()


def test_a_long_message_leaves_the_viewer_idle():
    viewer = Viewer("(printf binary; head -c 1000000 /dev/zero; echo) >&2; sleep 100")
    viewer.wait_for("binary")
    before = viewer.cpu_seconds()
    time.sleep(2)
    used = viewer.cpu_seconds() - before
    viewer.quit()
    assert used < 0.5, used


def test_no_process_is_left_behind():
    viewer = Viewer("trap '' TERM; sleep 100 & echo $! > pid; echo ready >&2; wait")
    viewer.wait_for("ready")
    viewer.quit()
    with open("pid") as file:
        assert not os.path.exists(f"/proc/{file.read().strip()}")


def test_a_killed_demodulator_leaves_its_value_and_its_message():
    write_channel_file("battery.json", [[VOLTAGE]], frame_period_ms=60000)
    with open("last.txt", "w") as file:
        file.write(frame_line("10,0,3700"))

    viewer = Viewer("cat last.txt; echo usb error >&2; kill -KILL $$", "battery.json")
    viewer.wait_for("The demodulator was killed by signal 9. usb error")
    viewer.watch("battery_voltage")
    viewer.wait_for("7.400 V")
    viewer.quit()


def write_radio_script():
    """It takes a moment to let go of the radio, so SIGKILL mustn't come first."""
    with open("child.sh", "w") as file:
        file.write("trap 'sleep 0.2; echo > released; exit' TERM\n")
        file.write("sleep 100 & echo $$ > pid; echo ready >&2; wait\n")


def expect_radio_released(case):
    assert os.path.exists("released"), case
    with open("pid") as file:
        assert not os.path.exists(f"/proc/{file.read().strip()}"), case
    os.remove("released")
    os.remove("pid")


def test_every_way_out_stops_the_demodulator():
    write_radio_script()
    for way in ["Ctrl-Q", "Ctrl-C", signal.SIGTERM, signal.SIGHUP, "a closed terminal"]:
        viewer = Viewer("sh child.sh | cat")
        viewer.wait_for("ready")
        if way == "Ctrl-Q":
            viewer.quit()
        elif way == "Ctrl-C":
            viewer.press(CTRL_C)
            viewer.expect_exit(130)
        elif way == "a closed terminal":
            os.close(viewer.keyboard)
            viewer.process.wait(PATIENCE)
        else:
            viewer.process.send_signal(way)
            viewer.expect_exit(-way)

        expect_radio_released(way)


def test_what_a_demodulator_leaves_behind_gets_sigterm():
    write_radio_script()
    for launcher, ending in [("", "exit 3"), ("setsid", "exit 0"), ("", "kill -KILL $$")]:
        viewer = Viewer(f"{launcher} sh child.sh & until [ -s pid ]; do sleep 0.05; done; {ending}")
        viewer.wait_for("The demodulator")
        viewer.quit()
        expect_radio_released((launcher, ending))


write_files()
run_tests(globals())
