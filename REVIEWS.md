# Reviews

## 2027-01-07, a second look
Four bugs. Two show on an ordinary 80 by 24 terminal, and two need a stalled one. I found no wrong value, greying or alarm. The code is the same as in the review below, so its bug and its cases are still open.

Frames are written without their checksums, which are good. A channel has `"scale": 1, "offset": 0, "resolution": 1` unless it says otherwise.

### Bug 1: one long unit takes every name off the watch list
- **Input.** At 80 by 24, use the channel file in TICKET.md, with `onboard_clock` added to slot 1, whose unit is `seconds since 1970-01-01`. Watch all four channels, and send `10,0,3700,130` and `11,1,7,1799330000`.
- **The right answer** says which channel each row is. NOTES.md has "A name that doesn't fit loses its middle, marked by '…'".
- **It showed** no name in any row, and no mark in their place:

      │…      Value                              Age         │
      │      7.400 V                              0s         │
      │       25.0 °C                             0s         │
      │          7                                0s         │
      │ 1799330000 seconds since 1970-0…          0s         │

- **How likely.** It takes a widest value and a longest unit of about 30 columns together. With `gyro_z` there instead (`degrees per second`, resolution 0.00390625, raw -3001), each name is just `…`.

### Bug 2: typing a channel's whole name watches another channel
- **Input.** One slot has `Battery 1 Cell 1`, `Battery 1 Cell 2`, `Battery 2 Cell 1` and `Battery 2 Cell 2`. Send `1,0,11,12,21,22`, type `Battery 2 Cell 2`, and press Enter.
- **The right answer** is to watch `Battery 2 Cell 2`, at 22, since that's exactly what was typed.
- **It watched** `Battery 1 Cell 2`, at 12. The exact name was the last of three matches. Typing `Battery 2 Cell 1` and Enter then adds nothing, since that picks `Battery 1 Cell 2` too. The row does have its own name, and ↓ reaches the right match.
- **How likely.** It needs numbered names with spaces. `ADC 2 ch 1` picks `ADC 1 ch 2`, but `battery_2_cell_1` is found. Without spaces, I only saw it with case: `t1` picks an earlier `T1`.

### Bug 3: after SIGTERM on a stalled terminal, the demodulator gets no SIGTERM
- **Input.** Run the program on a pty, with the demodulator `sh -c 'trap "echo > released; exit" TERM; sleep 100 & wait'`. Stop the terminal's output (`tcflow(fd, TCOOFF)`), type `b`, and send the viewer SIGTERM. SIGHUP does the same, and so does a full buffer in place of `tcflow`, as on a stalled link.
- **The right answer** is SIGTERM for the demodulator, and two seconds to let go of the radio (NOTES.md), so that `released` is written. That happens if the terminal isn't stalled. README.md calls it proved that "however the view ends, short of a crash, the program goes on to stop the demodulator".
- **It killed** the demodulator outright after 5 seconds, and `released` wasn't written. The viewer ended after 10. No process was left, but when the output went on, the terminal was still in full screen with the mouse on.

### Bug 4: Ctrl-N on a stalled terminal also zeroes the frames that come after it
- **Input.** With the channel file in TICKET.md, send `10,0,3700,130`, and stop the terminal's output as above. Press Ctrl-N two seconds later. After another second, send `11,1,7` and `12,0,3700,130`, and then let the output go on.
- **The right answer** is `2 good`, since both were read after the key was pressed (rule 10). It shows that if the terminal isn't stalled.
- **It showed** `Frame 12, 2s ago` and `0 good`.

### For the owner to decide
1. **Names that differ only in the middle look the same.** At 80 columns, `solar_panel_x_plus_output_current` and its `y` and `z` are all `solar_pan…t_current` in the search, and all `solar_panel…tput_current` in the watch list. That follows from NOTES.md.
2. **On a small screen, Enter can end an alarm that was never shown.** At 79 by 12 or 40 by 12, the Alarms panel has its headings and no row. After `10,0,3300,130` and `12,0,3700,130`, Enter in that panel ends the alarm, and its 6.600 V is gone. It's shown at 79 by 14, and at 80 by 11.
3. **A paste is dropped while the focus is in the watch list,** though typing the same letters starts a search.

### What else I tried
All on the built program, in a terminal, and with nothing wrong:
- An alarm's bell during a stall, Enter on an alarm as another is raised unseen, and a stall of over two minutes. The ages, greying and bell were right afterwards.
- Quitting twice, two signals in a row, SIGINT, SIGQUIT, and closing the terminal under an interactive shell. Quitting while the demodulator is stopped, or when it writes 1 MB on its way out. It had its time to exit in each.
- The demodulator's environment, and arguments that are empty or aren't UTF-8. The viewer as its own demodulator, or at either end of a pipe, which is refused.
- A channel file that's a link, a pipe, a folder, missing or cut short.
- The wheel over each list, Ctrl-Z in the search, NO_COLOR, and terminals with few colors. Greying by the real clock came within a tenth of a second of its time.
- 360,000 frames with 3,600 new passes (a steady 5 MB), and 2,000 watched channels out of 98,304 (2% of a core when idle).

## 2027-01-07, after "Start a new pass"
One bug, which needs a stalled terminal. I found no fault in Ctrl-N.

The cases use the channel file in TICKET.md, with battery_voltage and boot_count watched. Frames are written without their checksums, which are good.

### Bug: after Ctrl-L on a stalled terminal, old frames pass for live ones
- **Input.** Set `frame_period_ms` to 1000, and run the program on a pty, with a demodulator that prints `10,0,3700,130` after 6 seconds and then nothing. Watch battery_voltage. Before the frame comes, stop the terminal's output (`tcflow(fd, TCOOFF)`), and press Ctrl-L to redraw. Let the output go on 14 seconds after the frame.
- **The right answer** is `7.400 V 14s overdue`, in grey, since its slot has been missed six times (SPEC.md, and rule 2). The same run shows that if Ctrl-L isn't pressed, or if the window is resized instead.
- **It showed** `Frame 10, 0s ago` and `7.400 V 0s`, not grey. This is the harm for which NOTES.md turns off Ctrl-Z.
- **How likely.** It also happens when the terminal's buffer is full, as on a stalled link. Ctrl-L has to come before anything on the screen changes: any time while it's waiting for the first frame, and within a second after that.

### For the owner to decide
The program does each of these, and all but the last two follow from NOTES.md.
1. **A seen alarm can get much worse and then go, in silence.** Send `10,0,3350,130` (6.700 V), and mark it as seen. `12,0,1000,130` (2.000 V) rings no bell and leaves it `seen`. `14,0,3700,130` ends it, so no trace of the 2 V is left. Should a worse reading make it new again?
2. **An unseen alarm survives Ctrl-N, and silences the next pass.** After `10,0,3300,130`, `12,0,3700,130` and Ctrl-N, `5000,0,3350,130` rings no bell, and the worst value is still the last pass's 6.600. The ticket asks for that bell. This is the open question in NOTES.md.
3. **A quick restart can hide a low reading.** Send `0,0,3300,130`, `1,1,7` and `2,0,3700,130`, and mark the alarm as seen. If the beacon then restarts with `0,0,3300,130`, that's taken for a repeat: there's no alarm, and the row still shows 7.400 V as live. With other readings the alarm is raised, but the row can still lag by up to two cycles. A flat battery that keeps rebooting the satellite could do this.
4. **A repeat that's two cycles late passes for a live frame.** Send `10,0,3300,130`, then frames 11 to 15 within their limits, and mark the alarm as seen. Frame 10 again shows 6.600 V as 0s old, rings the bell, and greys boot_count, which has missed nothing. A repeat after a silence of two cycles also brings a grey value back.
5. **Greying is off across a cycle that's cut short at the wrap.** With three slots, after `65535,0,…`, slot 0's frames 0 and 3 are lost. It greys at frame 5, and not at 3. SPEC.md says "exactly", so this matters if your beacon's slot is its counter modulo the cycle.
6. **A viewer that's stopped from outside** (SIGSTOP, then SIGCONT) shows the frames that piled up as 0s old.
7. **A click on a channel in the search doesn't move the focus there.** If the focus was in the alarms, the next Enter marks an alarm as seen, which may end it, and watches nothing.

### What else I tried
All on the built program, in a terminal, and with nothing wrong:
- Ctrl-N twice, in a burst with Enter, at the wrap, and before late and repeated frames.
- CR LF, blank and padded lines, numbers out of range, and the largest readings.
- Channel files with fractions, exponents, repeated or misspelled keys, and a byte-order mark. Names that differ only by case or sign, or have wide, combining or control characters.
- Demodulators that are missing, close their output, read the terminal, print escape sequences, or take options like the viewer's.
- Lists of 40 that scroll, and 9,500 random keys, clicks, pastes and resizes while frames poured in.
- 16,384 slots with 131,072 alarms (under a second, 60 MB), and 500,000 frames with a stuck counter (under a second).
