# Notes

## Rules that must always hold
1. A frame whose checksum fails never changes a value that I see.
2. A value goes grey exactly when two of its slots have passed without a good frame carrying it, even as the counter wraps to zero.
3. A grey value stays grey until a good frame carries it again, however long the satellite was away.
4. A value is my raw reading with its scale and offset applied, and no digit of its resolution is lost.
5. A reading only ever shows under its own channel, and a frame that's less than two cycles late never replaces a newer value.
6. When I quit, the demodulator stops and I get my terminal back.
7. No reading outside its limits is lost, however briefly it lasted: its alarm stays listed, with a worst value at least that bad, until I've marked that alarm as seen. So Ctrl-N keeps the alarms that I haven't marked.
8. An alarm's worst value is one that a good frame carried for that channel, outside that limit. A frame whose checksum fails never raises, changes or ends an alarm.
9. Starting a new pass changes no value, age or greying, then or later.
10. The counts are exactly the lines read since I last pressed Ctrl-N, or since the start if I haven't. If I press it in a stall, it takes effect when the stall ends, and the counts start from there.
11. Typing a channel's exact name and Enter watches that channel.
12. From 80 by 24 up, for names of up to 60 characters, I can always tell which channel a row is: what's shown of a shortened name fits no other channel in the file, with "…" standing for any text. This stops at names that differ only in trailing spaces, control characters or an accent's encoding, which look the same.
13. A stalled terminal never makes a value look younger than it is: ages and greying are true after a stall, whatever keys I pressed during it.
14. No alarm is marked as seen unless its row is on the screen, with its worst value whole. Otherwise Enter does nothing. Until a stalled link's buffers are full, what was sent counts as on the screen.

## Other rules
- Slots pass while nothing is heard. In a silence, a slot has passed once its frame is half a period late.
- A channel is in exactly one slot of the cycle.
- A value is never rounded, since scale and offset count in steps of the channel's resolution.
- A frame with a good checksum that doesn't fit the channel file (an unknown slot, or the wrong number of readings) changes nothing, and has its own count on the top line.
- A counter that's less than two cycles behind the latest is a late or repeated frame, unless the beacon has been silent for two cycles, or its slot has that same counter with other readings. Any other frame that's behind is taken for a restart, so its readings are shown as new. A repeat doesn't reset a value's age.
- So a frame that's two cycles late or more replaces a newer value, and greys the others for a cycle. And after a restart that goes back less than two cycles, frames aren't shown until one has the counter of its slot's value with other readings. That takes up to a cycle, or up to two if frames are lost or the readings haven't changed.
- A restart normally greys the older values at once, until each is heard again, though they may not have missed a slot.
- A slot is expected one full cycle after its last frame. A beacon that starts its cycle again when its counter wraps still has its frames shown, but a value that's missed across the wrap greys less than a cycle early or late.
- A channel that has never been heard says "waiting", and is never overdue.
- An age is the time since the frame was read. Ages and greying count time for which the computer was asleep.
- The screen is redrawn every tenth of a second. Under 80 columns, its panels are stacked.
- Only the first 4 KiB of a message from the demodulator are kept.
- If the demodulator exits, the screen says so and the values stay, going grey in their time. It isn't restarted.
- At the end, the demodulator and all that it started get SIGTERM, and SIGKILL two seconds later. So does whatever it leaves running if it exits first, so a script has to wait for its programs.
- While the terminal is stalled, frames are still read, and keys take effect when it goes on. Ctrl-L redraws the screen.
- Enter goes by the last screen that the terminal took before the key. So in a stall it only marks an alarm that the frozen screen shows, and it does nothing if the worst value has changed since the last redraw. Keys that come together with Enter are drawn first, unless the terminal is stalled.
- Ctrl-Z does nothing, since frames that piled up during a suspension would pass for new ones.
- In the search, a name that's just what was typed comes first, then any that differ from it only in the case of A to Z, and then the other matches. Spaces around the text or a name only count between names that differ in nothing else. A capital letter makes the search heed case, so `T1` doesn't find `t1`.
- The watch list is in the order picked, has each channel once, and isn't saved.
- A limit is a JSON number of at most 18 digits, with no exponent, and every zero counts as a digit. It's compared exactly, and a value that equals it is within it. A limit in quotes, a null, or a low above the high makes a bad channel file.
- Every good frame is checked against the limits of all its channels, even one that's too late to show. A late or repeated frame doesn't count if one with its counter, slot and readings has been heard, even before a Ctrl-N. But once a restart has been noticed, a frame from before it counts again.
- A channel has at most one alarm for each limit. Further readings can make its worst value worse, but don't make it new again. It ends once it's seen and the present value is within that limit, or at a Ctrl-N after it's seen, and in no other way. Alarms aren't saved.
- Ctrl-N starts a new pass wherever the focus is, with no question and no bell. It zeroes the three counts and clears the seen alarms, whatever their values are. A cleared alarm is raised afresh by the next reading outside its limit, even a late one, and not by the value that's showing.
- A line that's only partly read at Ctrl-N counts in the new pass.
- Only the raising of an alarm rings the bell, and alarms between two redraws share a ring.
- An alarm never takes the focus. The alarm list stays at its top whenever the focus is elsewhere. In it, the choice stays on its alarm, or if that goes, moves to the row below or else to the last. If the list empties, even between two redraws, the focus goes to the search.
- The Alarms panel is below the others, and takes up to half of their rows, or a third when they're stacked, but can always have two lines.
- From 60 by 12 up, the watch list and the alarms each have room for the chosen row: for an alarm, as far as its worst value. The search's matches give way first, then the headings, and then the search's border.
- From 60 columns up, a watched row has its name, all of its digits, its `LOW` or `HIGH`, its age and its "overdue". A shortened name keeps at least 12 columns.
- A row that would crowd out the names is spread: its values go on indented lines below its name, in the watch list and in the alarms. A long unit may be cut there, marked by "…". A value is only cut if it's wider than its panel, not counting the border and the scrollbar.
- A list shows only whole rows, unless the chosen row is taller than the list.
- A name that doesn't fit loses its middle, marked by "…". If what's left could be another channel, it loses its start or its end instead, or else is shown whole on more lines. If the list is too short for that, it loses its middle after all.
- In a name or a unit, a tab is shown as one space, and any other control character as `?`.
- A cycle has at most 16,384 slots, and a frame period is from 1 ms to a day. A scale is a signed 32-bit integer, and a raw reading or an offset a 64-bit one. A resolution has no exponent, and at most nine significant digits. A line over 1 MiB, with its ending, counts as bad.
- The exit code is 0 after Ctrl-Q, 130 after Ctrl-C, 2 for a bad command line or channel file, and 1 if there's no terminal or the demodulator can't start.
