# Live Telemetry Channel Picker
A full-screen viewer of the housekeeping telemetry in a small satellite's beacon. It starts your demodulator and reads its frames. Type part of a channel's name to watch its value and age. A value goes grey, and says "overdue", once its slot in the cycle has been missed twice.

Build it, and try it on a made-up satellite (which needs Python 3):

    stet build
    tmp/main --channels demo/channels.json demo/demodulator.py

Type `bvolt` and press Enter. For a real station, name your own channel file, and then your demodulator and its arguments. To run a pipeline, use `sh -c '…'` as the demodulator.

| Key | What it does |
|-|-|
| letters | Search for a channel. Spaces separate parts, which may come in any order |
| ↑ ↓ | Choose a row |
| Enter | Watch the chosen channel |
| Esc | Clear the search |
| Tab | Go to the watch list, or back |
| Delete or Backspace | In the watch list, stop watching the chosen channel |
| Ctrl-Q or Ctrl-C | Stop the demodulator and quit |

## The channel file
```json
{
  "frame_period_ms": 1000,
  "cycle": [
    [
      {"name": "battery_voltage", "unit": "V", "scale": 2, "offset": 0, "resolution": 0.001},
      {"name": "battery_temp", "unit": "°C", "scale": 5, "offset": -400, "resolution": 0.1}
    ],
    [{"name": "boot_count", "scale": 1, "offset": 0, "resolution": 1}]
  ]
}
```
`frame_period_ms` is the time from one frame to the next. `cycle` lists the slots from slot 0, each with its channels, and a slot may be empty. Names have to differ.

A value is **(raw × scale + offset) × resolution**, shown in full with as many decimal places as the resolution has. Scale and offset are integers, in steps of the resolution. So a raw 130 for `battery_temp` is 25.0 °C.

## Frames
The demodulator prints one line for each frame, and has to flush it at once:

    65535,0,3712,130*475046aa

That's the counter (0 to 65535), the slot, and a raw integer for each of that slot's channels, in the file's order. After the star is the CRC-32 of all that comes before it, as zlib computes it, in eight hex digits. The slots keep turning in order when the counter wraps, so this frame is followed by `0,1,17*b6a9e6f6`.

The top line counts a line as bad if its checksum is wrong or missing. The latest line of the demodulator's standard error is shown at the bottom.

## What's proved
- A line whose checksum fails changes no value, age or greying.
- A frame's readings replace those of its own slot and no other, unless that slot already has the same frame or a newer one.
- A value is overdue once two of its slots have passed, by the counter or, in a silence, by the clock. It isn't overdue before that, and neither waiting nor another slot's frame brings it back.
- Frames are counted correctly across the counter's wrap, over any gap up to 65,536 frames less two cycles. Longer gaps, which are left to the clock, and restarts are only tested.
- Each channel's number is exactly its own reading under the formula above. That arithmetic can't overflow or round.

The rest is only tested: reading the channel file, reading a good line's fields and passing its frame on, writing a number as text, the search, the screen, and running and stopping the demodulator. Greying is also tested against a model that counts every miss.
