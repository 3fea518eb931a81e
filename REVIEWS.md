# Reviews

## 2027-01-07, after "Start a new pass"
One bug, which needs a stalled terminal. I found no fault in Ctrl-N.

The cases use the channel file in TICKET.md, with battery_voltage and boot_count watched. Frames are written without their checksums, which are good.

### Bug: after Ctrl-L on a stalled terminal, old frames pass for live ones
- **Input.** Set `frame_period_ms` to 1000, and run the program on a pty, with a demodulator that prints `10,0,3700,130` after 6 seconds and then nothing. Watch battery_voltage. Before the frame comes, stop the terminal's output (`tcflow(fd, TCOOFF)`), and press Ctrl-L to redraw. Let the output go on 14 seconds after the frame.
- **The right answer** is `7.400 V 14s overdue`, in grey, since its slot has been missed six times (SPEC.md, and rule 2). The same run shows that if Ctrl-L isn't pressed, or if the window is resized instead.
- **It showed** `Frame 10, 0s ago` and `7.400 V 0s`, not grey. This is the harm for which NOTES.md turns off Ctrl-Z.
- **How likely.** It also happens when the terminal's buffer is full, as on a stalled link. Ctrl-L has to come before anything on the screen changes: any time while it's waiting for the first frame, and within a second after that.

### For the owner to decide
The program does each of these, and all but the last two follow from NOTES.md.
1. **A seen alarm can get much worse and then go, in silence.** Send `10,0,3350,130` (6.700 V), and mark it as seen. `12,0,1000,130` (2.000 V) rings no bell and leaves it `seen`. `14,0,3700,130` ends it, so no trace of the 2 V is left. Should a worse reading make it new again?
2. **An unseen alarm survives Ctrl-N, and silences the next pass.** After `10,0,3300,130`, `12,0,3700,130` and Ctrl-N, `5000,0,3350,130` rings no bell, and the worst value is still the last pass's 6.600. The ticket asks for that bell. This is the open question in NOTES.md.
3. **A quick restart can hide a low reading.** Send `0,0,3300,130`, `1,1,7` and `2,0,3700,130`, and mark the alarm as seen. If the beacon then restarts with `0,0,3300,130`, that's taken for a repeat: there's no alarm, and the row still shows 7.400 V as live. With other readings the alarm is raised, but the row can still lag by up to two cycles. A flat battery that keeps rebooting the satellite could do this.
4. **A repeat that's two cycles late passes for a live frame.** Send `10,0,3300,130`, then frames 11 to 15 within their limits, and mark the alarm as seen. Frame 10 again shows 6.600 V as 0s old, rings the bell, and greys boot_count, which has missed nothing. A repeat after a silence of two cycles also brings a grey value back.
5. **Greying is off across a cycle that's cut short at the wrap.** With three slots, after `65535,0,…`, slot 0's frames 0 and 3 are lost. It greys at frame 5, and not at 3. SPEC.md says "exactly", so this matters if your beacon's slot is its counter modulo the cycle.
6. **A viewer that's stopped from outside** (SIGSTOP, then SIGCONT) shows the frames that piled up as 0s old.
7. **A click on a channel in the search doesn't move the focus there.** If the focus was in the alarms, the next Enter marks an alarm as seen, which may end it, and watches nothing.

### What else I tried
All on the built program, in a terminal, and with nothing wrong:
- Ctrl-N twice, in a burst with Enter, at the wrap, and before late and repeated frames.
- CR LF, blank and padded lines, numbers out of range, and the largest readings.
- Channel files with fractions, exponents, repeated or misspelled keys, and a byte-order mark. Names that differ only by case or sign, or have wide, combining or control characters.
- Demodulators that are missing, close their output, read the terminal, print escape sequences, or take options like the viewer's.
- Lists of 40 that scroll, and 9,500 random keys, clicks, pastes and resizes while frames poured in.
- 16,384 slots with 131,072 alarms (under a second, 60 MB), and 500,000 frames with a stuck counter (under a second).
