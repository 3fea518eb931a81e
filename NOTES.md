# Notes

## Open questions
- **Do slots pass while nothing is heard?** SPEC.md doesn't say, but a satellite that has set sends no counter. So the channel file gives the time between frames, and in a silence a slot has passed once its frame is half that time late.
- **What are a value's expected slots after the beacon restarts?** A counter that jumps can't be told from a run of lost frames. So a restart normally greys the older values at once, until each is heard again, though they may not have missed a slot. Going by the clock alone would keep them live, but would grey nothing in a recording that's played back at once.
- **Can the demodulator print frames late, or twice?** SPEC.md doesn't say. Here it can, and a counter alone can't tell such a frame from a restart, so the line is drawn at two cycles. That has a cost on each side. A frame that's later than that replaces a newer value, and greys the others for a cycle. And after a restart that goes back less than that, frames are ignored until one has the counter of its slot's value with other readings. That takes up to a cycle, or up to two if frames are lost or the readings haven't changed. If frames always come once and in order, every one could simply be shown.
- **Might a beacon start its cycle again when its counter wraps?** One whose slot is its counter modulo 3 does, and README.md's format rules that out. Its frames are still shown, and nothing greys while they all arrive. But a slot is expected one full cycle after its last frame, so a value that's missed across the wrap greys less than a cycle early or late. To be exact in a silence too, the channel file would have to say which kind of beacon it is.
- **Can a channel be in several slots of the cycle?** Here it's in exactly one.
- **May a value be rounded at all?** Here it never is: scale and offset count in steps of the channel's resolution, so the result is exact.

## Rules that must always hold
1. A frame whose checksum fails never changes a value that I see.
2. A value goes grey exactly when two of its slots have passed without a good frame carrying it, even as the counter wraps to zero.
3. A grey value stays grey until a good frame carries it again, however long the satellite was away.
4. A value is my raw reading with its scale and offset applied, and no digit of its resolution is lost.
5. A reading only ever shows under its own channel, and a frame that's less than two cycles late never replaces a newer value.
6. When I quit, the demodulator stops and I get my terminal back.

## Other rules
- A frame with a good checksum that doesn't fit the channel file (an unknown slot, or the wrong number of readings) changes nothing, and has its own count on the top line.
- A counter that's less than two cycles behind the latest is a late or repeated frame, unless the beacon has been silent for two cycles, or its slot has that same counter with other readings. Any other frame that's behind is taken for a restart, so its readings are shown as new. A repeat doesn't reset a value's age.
- A channel that has never been heard says "waiting", and is never overdue.
- An age is the time since the frame was read. Ages and greying count time for which the computer was asleep.
- The screen is redrawn every tenth of a second. Under 80 columns, its panels are stacked.
- Only the first 4 KiB of a message from the demodulator are kept.
- If the demodulator exits, the screen says so and the values stay, going grey in their time. It isn't restarted.
- At the end, the demodulator and all that it started get SIGTERM, and SIGKILL two seconds later. So does whatever it leaves running if it exits first, so a script has to wait for its programs.
- Ctrl-Z does nothing, since frames that piled up during a suspension would pass for new ones.
- The watch list is in the order picked, has each channel once, and isn't saved.
- A cycle has at most 16,384 slots, and a frame period is from 1 ms to a day. A scale is a signed 32-bit integer, and a raw reading or an offset a 64-bit one. A resolution has no exponent, and at most nine significant digits. A line over 1 MiB, with its ending, counts as bad.
- The exit code is 0 after Ctrl-Q, 130 after Ctrl-C, 2 for a bad command line or channel file, and 1 if there's no terminal or the demodulator can't start.
