# Notes

## Rules that must always hold
1. A frame whose checksum fails never changes a value that I see.
2. A value goes grey exactly when two of its slots have passed without a good frame carrying it, even as the counter wraps to zero.
3. A grey value stays grey until a good frame carries it again, however long the satellite was away.
4. A value is my raw reading with its scale and offset applied, and no digit of its resolution is lost.
5. A reading only ever shows under its own channel, and a frame that's less than two cycles late never replaces a newer value.
6. When I quit, the demodulator stops and I get my terminal back.
7. No reading outside its limits is lost, however briefly it lasted: its alarm stays listed, with a worst value at least that bad, until I've marked that alarm as seen. So Ctrl-N keeps the alarms that I haven't marked.
8. An alarm's worst value is one that a good frame carried for that channel, outside that limit. A frame whose checksum fails never raises, changes or ends an alarm.
9. Starting a new pass changes no value, age or greying, then or later.
10. The counts are exactly the lines read since I last pressed Ctrl-N, or since the start if I haven't. If I press it in a stall, it takes effect when the stall ends, and the counts start from there.
11. Typing a channel's exact name and Enter watches that channel.
12. From 80 by 24 up, for names of up to 60 characters, I can always tell which channel a row is: what's shown of a shortened name fits no other channel in the file, with "…" standing for any text. This stops at names that differ only in trailing spaces, control characters or an accent's encoding, which look the same.
13. A stalled terminal never makes a value look younger than it is: ages and greying are true after a stall, whatever keys I pressed during it.
14. No alarm is marked as seen unless its row is on the screen, with its worst value whole. Otherwise Enter does nothing. Until a stalled link's buffers are full, what was sent counts as on the screen.

## Other rules
These are the ones that neither SPEC.md nor README.md gives.

### Frames and the demodulator
- A restart that goes back less than two cycles passes for late frames, until one has the counter of its slot's value with other readings. That takes up to a cycle, or up to two if frames are lost or the readings haven't changed. Once a frame is taken for a restart, the older values normally go grey at once, missed or not, until each is heard again.
- A channel that has never been heard says "waiting", and is never overdue.
- A line that's only partly read at Ctrl-N counts in the new pass.
- If the demodulator exits, the screen says so and the values stay, going grey in their time. It isn't restarted.
- At the end, the demodulator and all that it started get SIGTERM, and SIGKILL two seconds later. So does whatever it leaves running if it exits first, so a script has to wait for its programs.
- A limit that's in quotes, or null, makes a bad channel file.
- The exit code is 0 after Ctrl-Q, 130 after Ctrl-C, 2 for a bad command line or channel file, and 1 if there's no terminal or the demodulator can't start.

### Alarms
- A worse reading doesn't make a seen alarm new again. Greying, a restart and the demodulator's exit don't end an alarm.
- Ctrl-N asks no question. After it, the value that's showing raises no alarm, and nor does a repeat of a frame from before it.
- Only the raising of an alarm rings the bell, and alarms between two redraws share a ring.
- Enter goes by the last screen that the terminal took before the key. So in a stall it only marks an alarm that the frozen screen shows, and it does nothing if the worst value has changed since the last redraw. Keys that come together with Enter are drawn first, unless the terminal is stalled.
- An alarm never takes the focus. The alarm list stays at its top whenever the focus is elsewhere. In it, the choice stays on its alarm, or if that goes, moves to the row below or else to the last. If the list empties, even between two redraws, the focus goes to the search.

### The search and the screen
- After a name that's just what was typed come any that differ from it only in the case of A to Z, and then the other matches. Spaces around the text or a name only count between names that differ in nothing else. A capital letter makes the search heed case, so `T1` doesn't find `t1`.
- The watch list is in the order picked, and has each channel once.
- The screen is redrawn every tenth of a second.
- Ctrl-Z does nothing, since frames that piled up during a suspension would pass for new ones.
- Under 80 columns, the panels are stacked. The Alarms panel is below the others, and takes up to half of their rows, or a third when they're stacked, but can always have two lines. On a short screen, the search's matches give way first, then the headings, and then the search's border.
- A list shows only whole rows, unless the chosen row is taller than the list.
- A row that would crowd out the names is spread: its values go on indented lines below its name, in the watch list and in the alarms. A unit that's cut there is marked by "…". The room for a value is its panel's width, less the border and the scrollbar.
- A name that doesn't fit loses its middle, or if what's left could be another channel, its start or its end. If it needs more lines than the list has, it loses its middle after all. From 60 columns up, a watched row's shortened name keeps at least 12 columns.
- In a name or a unit, a tab is shown as one space, and any other control character as `?`.
