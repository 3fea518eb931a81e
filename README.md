# Live Telemetry Channel Picker
This program is for hobbyists who run a ground station for a small satellite. It starts your demodulator, reads the frames that the demodulator decodes, and shows their housekeeping telemetry on a full terminal screen.

Each frame carries the channels for one *slot* of a rotating *cycle*, so a channel only comes every few frames. You type part of a channel's name to watch its value and its age. The value goes grey, and says "overdue", once its slot has been missed twice. A reading outside its channel's limits raises an alarm, whether or not you're watching that channel.

## Try it
These commands build the program and run it on a made-up satellite, which needs Python 3:

    stet build
    tmp/main --channels demo/channels.json demo/demodulator.py

Type `bvolt` and press Enter to watch the battery's voltage. After ten seconds it dips, and raises an alarm. Press Tab twice to reach the alarm, and Enter to mark it as seen. Ctrl-Q quits.

For a real station, name your own [channel file](#the-channel-file), and then your demodulator and its arguments. The demodulator has to print [frames](#frames) in this program's format. To run a pipeline, use `sh -c '…'` as the demodulator. Read the [limits](#limits) before you rely on it.

| Key | What it does |
|-|-|
| letters | Search for a channel. Spaces separate parts, which may come in any order. A whole name is the first match |
| ↑ ↓ | Choose a row |
| Enter | Watch the chosen channel, or in the alarms, mark the chosen one as seen if it's on the screen |
| Esc | Clear the search, or go back to it |
| Tab | Go round the search, the watch list and the alarms, skipping an empty list |
| Delete or Backspace | In the watch list, stop watching the chosen channel |
| Ctrl-N | Start a new pass, wherever the focus is |
| Ctrl-L | Redraw the screen |
| Ctrl-Q or Ctrl-C | Stop the demodulator and quit |

## The channel file
```json
{
  "frame_period_ms": 1000,
  "cycle": [
    [
      {"name": "battery_voltage", "unit": "V", "scale": 2, "offset": 0, "resolution": 0.001,
       "low": 6.8, "high": 8.4},
      {"name": "battery_temp", "unit": "°C", "scale": 5, "offset": -400, "resolution": 0.1}
    ],
    [{"name": "boot_count", "scale": 1, "offset": 0, "resolution": 1}]
  ]
}
```
`frame_period_ms` is the time from one frame to the next. `cycle` lists the slots from slot 0, each with its channels, and a slot may be empty. A channel is in just one slot, and names have to differ.

A value is **(raw × scale + offset) × resolution**. Scale and offset are integers, in steps of the resolution, so a raw 130 for `battery_temp` is 25.0 °C. A value is never rounded, and has as many decimal places as the resolution.

A channel may have a `low`, a `high` or both, in its displayed unit, and the low can't be above the high. A limit may have more places than the resolution. A value that equals it is within it.

## Frames
The demodulator prints one line for each frame, and has to flush it at once:

    65535,0,3712,130*475046aa

That's the counter (0 to 65535), the slot, and a raw integer for each of that slot's channels, in the file's order. After the star is the CRC-32 of all that comes before it, as zlib computes it, in eight hex digits. The slots keep turning in order when the counter wraps, so this frame is followed by `0,1,17*b6a9e6f6`.

The top line counts the lines that are good, those that are bad because their checksum is wrong or missing, and those that don't fit the channel file, as with an unknown slot or the wrong number of readings. Only a good one changes a value. The latest line of the demodulator's standard error is shown at the bottom.

A value's age is the time since its frame was read, including any time for which the computer was asleep. When nothing is heard, a slot counts as missed once its frame is half a period late.

Frames don't have to come in order:
- A *late* frame has a counter that's behind the latest by less than two cycles. It never replaces a newer value.
- A *repeat* has the same counter, slot and readings as a frame from the last two cycles. It doesn't reset an age.
- A *restart* is when the beacon's counter starts again. A frame is taken for one if its counter is two cycles or more behind the latest, or if its slot already has that counter with other readings. So is a frame that isn't ahead of the latest after a silence of two cycles. Its values are shown as new, and no frame from before it makes a later one a repeat.

## Alarms
In the watch list, a value outside its limits says `LOW` or `HIGH`, and its row is red until it's overdue.

A reading outside a limit rings the bell and raises an alarm, unless its channel already has one for that limit. A late frame counts, and a repeat doesn't count again. The top line counts the alarms, and the Alarms panel lists them, newest first. Each has its worst value, the present value, the time since it was raised, and `new` or `seen`.

An alarm goes once you've marked it as seen and its present value is back within that limit, in either order.

## A new pass
Press Ctrl-N when the satellite rises again. The top line's counts go back to zero, and the alarms that you've marked as seen are cleared, even if their values are still outside their limits. The next reading outside such a limit raises a new alarm, with the bell. The watch list, its values and your search stay as they are.

An alarm that's still `new` stays listed, so that no reading outside its limits is lost. To clear it too, mark it as seen before you press Ctrl-N.

## Limits
The watch list and the alarms aren't saved when you quit.

### The screen's size
- **From 80 by 24 up, for names of up to 60 characters,** you can tell which channel each row is. What's shown of a shortened name fits no other channel in the file, with "…" standing for any text. If no cut will do, the name is shown whole on more lines.
- **From 60 by 12 up,** the watch list and the alarms each show at least the chosen row, though an alarm's may stop at its worst value. A watched row has its name, all of its digits, its `LOW` or `HIGH`, its age and its "overdue", on more lines if it needs them. A long unit may be cut, and a value that's wider than its panel ends in "…".
- **At any size,** Enter marks an alarm only if its row is on the screen, with its worst value whole. If it does nothing, make the window larger.

### Stalls and signals
A *stall* is a time when the terminal takes no output, as on a bad SSH link. Frames are still read during one.
- A key that's pressed in a stall takes effect when the stall ends. So Ctrl-N also zeroes the lines read in between, and Ctrl-Q waits.
- A stall isn't noticed until the link's buffers are full. Until then, what was sent counts as on the screen.
- If a signal ends the program and the stall outlasts it, the terminal isn't put back.
- After SIGSTOP and SIGCONT, the frames that piled up pass for new ones.

### The beacon's counter
- If the beacon restarts within two cycles and sends the very same frame, that's taken for a repeat, and raises no alarm.
- An old frame that's taken for a restart replaces a newer value, and can raise an alarm again. The other values then normally go grey.
- If the beacon starts its cycle again when its counter wraps, no frame is lost. But a value that's missed across the wrap greys less than a cycle early or late.

### Names and numbers
- Names that differ only in trailing spaces, control characters or an accent's encoding are accepted, and look the same.
- A cycle has at most 16,384 slots, and a frame period is from 1 ms to a day.
- A scale is a signed 32-bit integer, and a raw reading or an offset is a signed 64-bit one.
- A resolution has at most nine significant digits. A `low` or a `high` has at most 18 digits, counting every zero. None of them may have an exponent.
- A line over 1 MiB, with its ending, counts as bad. Only the first 4 KiB of a line on standard error are kept.

## What's proved
`stet prove` shows that these hold for every input. They're about what the program works out, before it's drawn.
- **Bad lines.** A line that fails its checksum, is too long or doesn't fit the channel file changes no value, age, greying or alarm. Nor does the demodulator's message or exit.
- **Good frames.** Each is read exactly, and replaces only its own slot's readings. It always does so unless that slot has the same counter and readings, or a counter that's later by less than two cycles. Its values are fresh if its counter is 1 to 32,768 past the latest, or if it ends a silence of two cycles and half a period.
- **Values.** Each is its own channel's reading under the formula above, with every digit and no overflow, and its age is the time since its frame was read. A resolution or a limit has the digits that were written, and a value is compared with a limit exactly.
- **Greying.** A value is overdue once two cycles have passed since its frame, by the counter, or in a silence by the clock, which allows half a period more. It isn't overdue sooner, unless a frame is taken for a restart. Neither waiting nor another slot's frame brings it back. So it's grey exactly when its slot has been missed twice, whichever frames are lost and however often the counter wraps. That last step assumes that the slots turn evenly, and that frames come in order and less than half a period late. It covers the half period after each frame is due, until that frame comes.
- **Raising an alarm.** A limit with no alarm gets a new one exactly when a good frame that isn't a repeat has a reading outside it. Every such reading leaves a worst value that's at least as bad, and a worst value is always one that a good frame carried, outside that limit. A frame is only taken for a repeat if it has been heard before.
- **Ending an alarm.** An alarm stays listed and new until it's marked as seen, and its worst value gets no better. Marking it changes no other, and ends it exactly if its value is within the limit. After that, a frame that isn't a repeat ends it exactly if it's for that slot and leaves the value within the limit. Only a good frame, marking an alarm or a new pass ever changes one.
- **Counts and passes.** The counts start at zero, and each line adds one to the right count. A new pass zeroes them, clears exactly the seen alarms, and changes nothing else that has been heard.
- **The terminal and the demodulator.** The view can't make a blocking write to the terminal. However it ends, short of a crash, the program goes on to stop the demodulator, and only then writes what the view left.

The proofs don't rule out a crash. Some indexes, that an alarm's channel has been heard, and the overflow of frame numbers and counts are checked as the program runs.

## What's only tested
`stet test --scripts` tries these on examples and generated inputs.
- **Input.** The tests cover reading the channel file, cutting the demodulator's output into lines and timing them, keeping its messages apart from its frames, and that the checksum is zlib's.
- **The screen.** They cover the search, the keys, the focus, the bell, the limits on the screen's size, and that each row shows its own channel or alarm. They check that only Enter marks an alarm, and only the chosen one while it's on the screen.
- **Time.** They check that ages and greying are true after a stall, and after a simulated sleep.
- **Whole runs.** They compare runs of late, repeated and damaged frames with simple models of greying and of alarms. They also cover restarts, a cycle that's cut short at the wrap, and that every repeat is recognized.
- **Quitting.** They check that the demodulator really stops, the exit codes, and that you get your terminal back.
