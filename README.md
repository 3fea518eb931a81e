# Live Telemetry Channel Picker
A full-screen viewer of the housekeeping telemetry in a small satellite's beacon. It starts your demodulator and reads its frames. Type part of a channel's name to watch its value and age. A value goes grey, and says "overdue", once its slot in the cycle has been missed twice. A reading outside its channel's limits raises an alarm, whether or not you're watching it.

Build it, and try it on a made-up satellite (which needs Python 3):

    stet build
    tmp/main --channels demo/channels.json demo/demodulator.py

Type `bvolt` and press Enter. The battery's voltage dips after ten seconds. For a real station, name your own channel file, and then your demodulator and its arguments. To run a pipeline, use `sh -c '…'` as the demodulator.

| Key | What it does |
|-|-|
| letters | Search for a channel. Spaces separate parts, which may come in any order. A whole name is the first match |
| ↑ ↓ | Choose a row |
| Enter | Watch the chosen channel, or in the alarms, mark the chosen one as seen if it's on the screen |
| Esc | Clear the search, or go back to it |
| Tab | Go round the search, the watch list and the alarms, skipping an empty list |
| Delete or Backspace | In the watch list, stop watching the chosen channel |
| Ctrl-N | Start a new pass: zero the counts, and clear the alarms that you've marked as seen |
| Ctrl-L | Redraw the screen |
| Ctrl-Q or Ctrl-C | Stop the demodulator and quit |

## The screen's size
- **From 80 by 24 up, for names of up to 60 characters,** you can tell which channel each row is. What's shown of a shortened name fits no other channel in the file, with "…" standing for any text. If no cut will do, the name is shown whole on more lines.
- **From 60 by 12 up,** the watch list and the alarms each show at least the chosen row, though an alarm's may stop at its worst value. A watched row has its name, all of its digits, its `LOW` or `HIGH`, its age and its "overdue", on more lines if it needs them. A long unit may be cut, and a value that's wider than its panel ends in "…".
- **At any size,** Enter marks an alarm only if its row is on the screen, with its worst value whole. If it does nothing, make the window larger.

## The channel file
```json
{
  "frame_period_ms": 1000,
  "cycle": [
    [
      {"name": "battery_voltage", "unit": "V", "scale": 2, "offset": 0, "resolution": 0.001,
       "low": 6.8, "high": 8.4},
      {"name": "battery_temp", "unit": "°C", "scale": 5, "offset": -400, "resolution": 0.1}
    ],
    [{"name": "boot_count", "scale": 1, "offset": 0, "resolution": 1}]
  ]
}
```
`frame_period_ms` is the time from one frame to the next. `cycle` lists the slots from slot 0, each with its channels, and a slot may be empty. Names have to differ.

A value is **(raw × scale + offset) × resolution**, shown in full with as many decimal places as the resolution has. Scale and offset are integers, in steps of the resolution. So a raw 130 for `battery_temp` is 25.0 °C.

A channel may have a `low`, a `high` or both, in its displayed unit. Each is a decimal number of at most 18 digits, with no exponent, and the low can't be above the high. A limit may have more places than the resolution. A value that equals it is within it.

## Alarms
In the watch list, a value outside its limits says `LOW` or `HIGH`, and its row is red until it's overdue.

A reading outside a limit rings the bell and raises an alarm, unless its channel already has one for that limit. A late frame counts, and a repeated one doesn't count again. The top line counts the alarms, and the Alarms panel lists them, newest first. Each has its worst value, the present value, the time since it was raised, and `new` or `seen`.

An alarm goes once you've marked it as seen and its present value is back within that limit, in either order. Alarms aren't saved.

## A new pass
Press Ctrl-N when the satellite rises again. The top line's counts go back to zero, and the alarms that you've marked as seen are cleared, even if their values are still outside their limits. The next reading outside such a limit raises a new alarm, with the bell. The watch list, its values and your search stay as they are.

An alarm that's still `new` stays listed, so that no reading outside its limits is lost. To clear it too, mark it as seen before you press Ctrl-N.

## Frames
The demodulator prints one line for each frame, and has to flush it at once:

    65535,0,3712,130*475046aa

That's the counter (0 to 65535), the slot, and a raw integer for each of that slot's channels, in the file's order. After the star is the CRC-32 of all that comes before it, as zlib computes it, in eight hex digits. The slots keep turning in order when the counter wraps, so this frame is followed by `0,1,17*b6a9e6f6`.

The top line counts a line as bad if its checksum is wrong or missing. The latest line of the demodulator's standard error is shown at the bottom.

## Limits
A *stall* is a time when the terminal takes no output, as on a bad SSH link.
- A key that's pressed in a stall takes effect when the stall ends. So Ctrl-N also zeroes the lines read in between, and Ctrl-Q waits.
- A stall isn't noticed until the link's buffers are full. Until then, what was sent counts as on the screen.
- If a signal ends the program and the stall outlasts it, the terminal isn't put back.
- After SIGSTOP and SIGCONT, the frames that piled up pass for new ones.
- Names that differ only in trailing spaces, control characters or an accent's encoding are accepted, and look the same.

## What's proved
From a line to the values:
- A line whose checksum fails changes no value, age or greying. Nor does a line that's too long or doesn't fit the channel file, a message from the demodulator, its exit, or a new pass.
- Every good line is read as exactly the frame that it carries. Its readings replace those of its own slot and no other, unless that slot already has the same counter and readings, or a counter that's later by less than two cycles.
- The counts start at zero, and each line adds one to the right one: good, bad or not fitting. A new pass puts them back to zero, and nothing else changes them.
- A frame whose counter is 1 to 32,768 past the latest always gives its slot fresh values, at the wrap too. So does any frame that ends a silence of two cycles and half a period.
- Each channel's value is exactly its own reading under the formula above. That arithmetic can't overflow or round, and the value's text has every digit.
- A value's age is the time since its frame was read.

Greying:
- A value is overdue once two full cycles have passed since its frame. The counter measures that, or in a silence the clock, which allows half a period more. It isn't overdue sooner, unless the beacon seems to have restarted (see below).
- Neither waiting nor another slot's frame brings an overdue value back.
- Over a whole run, a value is grey exactly when the beacon has since sent two frames for its slot, whichever frames are lost and however often the counter wraps. This assumes that the slots turn evenly, and that frames come in order and less than half a period late. It covers the half period after each frame is due, until that frame comes.
- A late or repeated frame never replaces a newer value, unless it's taken for a restart.

Limits and alarms:
- A value is compared with a limit exactly, whatever places each has.
- After a good frame, each reading that's outside a limit has an alarm whose worst value is at least that bad. The one exception is a repeat.
- Until an alarm is marked as seen, it stays listed and new, and its worst value gets no better. That holds across a new pass too. Marking one changes no other.
- A worst value is one that a good frame carried for that channel, outside that limit.
- Only a good frame, marking an alarm as seen, or a new pass raises, changes or ends one. So a line whose checksum fails never does, and nor does a silence, a message or the demodulator's exit.
- Marking an alarm ends it exactly if its present value is within the limit. After that, a frame that isn't a repeat ends it exactly if it's for that slot and leaves the value within the limit.
- A new pass clears exactly the seen alarms, and raises none. It changes nothing else that has been heard but the counts, so later values, ages, greying and repeats go as they would have.
- A limit with no alarm, such as one that has been cleared, gets one exactly when a good frame that isn't a repeat has a reading outside it. That alarm is new, and that reading is its worst value.

Repeats and restarts limit the rules for greying and alarms:
- A repeat has the same counter, slot and readings as a frame heard in the last two cycles, with no restart noticed since. So a beacon that restarts that soon, and sends the very same frame, raises no alarm. It's proved that no other frame is taken for a repeat, but only tested that every repeat is recognized.
- A frame is taken for a restart if its counter is two cycles or more behind the latest, or if its slot already has that counter with other readings. So is one that isn't ahead of the latest after a silence of two cycles. Even if it's really an old frame, its values are shown as new and can raise an alarm again, and the other values normally go grey at once.

However the view ends, short of a crash, the program goes on to stop the demodulator. That it does stop is only tested.

The view can't make a blocking write to the terminal, and what it leaves to be written at the end waits until the demodulator has been told to stop. That ages and greying are true after a stall is only tested.

## What's only tested
- Cutting the demodulator's output into lines, keeping its messages apart from its frames, and noting when each came.
- That the clock for ages and greying counts time for which the computer is asleep. That's tested on a simulated sleep.
- That the checksum is the same as zlib's.
- Reading the channel file, though the digits and places of a resolution or a limit are proved to be those of its text.
- The search and the screen: that each row has its own channel's value, age, color and word, that a whole name is the first match, and all that's said above about the screen's size.
- The alarm list: its order, its rows, the count, the focus and the choice, and that only Enter marks an alarm as seen, and only the chosen one.
- That Enter leaves an alarm that isn't on the screen, even one that came while the terminal was stalled.
- That Ctrl-N starts a new pass wherever the focus is, and leaves the search, the watch list and the demodulator alone.
- The bell.
- Whole runs of alarms with late, repeated and damaged frames, against a model that forgets no frame.
- The signals that stop the demodulator, the exit codes, and getting the terminal back.
- Whole runs with late, repeated and damaged frames, against a model that counts every miss, at any frame period and with up to seven slots.
- Restarts, and a beacon whose slot is its counter modulo the cycle. If that cuts a cycle short at the wrap, no frame is lost, but a value that's missed there greys up to a cycle early or late (see NOTES.md).

Some indexes, that an alarm's channel has been heard, and the overflow of frame numbers and counts, are checked as the program runs. The proofs don't rule out a crash there.
