#!/usr/bin/env python3
"""Stands in for a demodulator, with a made-up satellite that demo/channels.json describes.

Some frames are damaged, the signal fades for the last 7 seconds of every 30, and the counter wraps
after 18 seconds. From the 10th second of every minute, the battery's voltage dips for 5 seconds.
"""
import itertools
import math
import random
import sys
import time
import zlib

PERIOD = 0.5
FIRST_COUNTER = 65500


def frame_line(counter, slot, readings):
    body = ",".join(str(number) for number in [counter, slot, *readings])
    return f"{body}*{zlib.crc32(body.encode()):08x}"


def is_dipping(seconds):
    return 10 <= seconds % 60 < 15


def cycle_at(seconds):
    """Returns the raw readings of every slot."""

    def wave(middle, swing, period):
        return round(middle + swing * math.sin(math.tau * seconds / period))

    dip = 700 if is_dipping(seconds) else 0
    return [
        [wave(3900, 120, 300) - dip, wave(2100, 300, 47), wave(104, 8, 300)],
        [wave(900, 900, 23), wave(900, -900, 23), wave(100, 500, 300)],
        [wave(0, 40, 31), wave(0, 25, 43), wave(220, 6, 17)],
        [wave(70, 14, 30), wave(135, 5, 120)],
        [1_204_000 + int(seconds), 17],
    ]


def main():
    start = time.monotonic()
    for number in itertools.count():
        seconds = number * PERIOD
        time.sleep(max(start + seconds - time.monotonic(), 0))
        is_fading = seconds % 30 >= 23
        print("demo: signal lost" if is_fading else "demo: locked on 437.500 MHz", file=sys.stderr)
        if is_fading:
            continue

        cycle = cycle_at(seconds)
        slot = number % len(cycle)
        line = frame_line((FIRST_COUNTER + number) % 65536, slot, cycle[slot])
        if random.random() < 0.2 and not is_dipping(seconds):
            at = random.randrange(len(line))
            line = line[:at] + chr(ord(line[at]) ^ 1) + line[at + 1:]

        print(line, flush=True)


if __name__ == "__main__":
    main()
