// These tests run the real main on a fake terminal, with a scripted demodulator. Time is simulated,
// so waiting takes no time.
import exec { FakeExec, FakeStreams, Script, ScriptStep, Scripts }
import sockets { FakeSignals }
import system { FakeDisk, FakeEnv, FakeLog, FakeStdin, FakeStdout }
import unix { FakeProcess, FakeTerminal }
import extra/tui
import ./samples { channel_file, frame_line, frame_lines, limits_file, with_checksum }

// ---- Helpers

const ctrl_n = "\x0e"
const ctrl_q = "\x11"

fn disk_with_channel_file() -> FakeDisk {
  var disk = FakeDisk.new()
  disk.files["beacon.json"] = copy channel_file.bytes
  disk
}

with Env = FakeEnv { vars: Map(), arguments: ["-c", "beacon.json", "demod", "-f", "437.5M"] },
  Exec, Scripts = FakeExec.new(),
  Net = FakeStreams.new(),
  Fs, Disk = disk_with_channel_file(),
  Log = FakeLog.new(),
  Process = FakeProcess.new(),
  Signals = FakeSignals.new(),
  Stdin = FakeStdin { input: [], stays_open: true },
  Stdout, Console = FakeStdout.new(),
  Terminal = FakeTerminal.new()

fn prints(counter: u16, slot: Size, readings: [Int]) -> ScriptStep {
  :stdout("{frame_line(counter, slot, readings)}\n")
}

// Prints these frames all at once.
fn prints_all(frames: Str) -> ScriptStep {
  :stdout(frame_lines(frames).map(line => "{line}\n").join(""))
}

// What happens in one run of the program.
data Scene {
  channels: Text = channel_file,
  // Each is typed this long after the start.
  keys: List<(Duration, Text)> = [],
  // The demodulator takes these steps. It then exits with the code, or with none, keeps running.
  steps: List<ScriptStep> = [],
  exit_code: Int? = none,
  // The terminal takes no output from 1 s until this time, if that's later.
  stall_end: Duration = 0s,
}

const watch_voltage: List<(Duration, Text)> = [(100ms, "volt\r")]

// Runs the program until Ctrl-Q at this time, and returns the words that were then on the screen.
fn Scene.screen_at(self, time: Duration) -> Text {
  run_as_written()  // If the last key were lost, the program would rightly keep running.
  write_channel_file(@channels)
  Exec.register("demod", match @exit_code {
    some(code) => Script { steps: @steps, code }
    none => Script { steps: @steps + [:sleep(1h)] }
  })

  for (delay, typed) in @keys { Stdin.after(delay, typed) }
  Stdin.after(time, ctrl_q)
  start = Clock.monotonic()
  with Stdout = StalledOutput { start: start + 1s, end: start + @stall_end } {
    expect main() == 0 and Terminal.mode is :normal
  }

  var pane = tui.Pane.new(80, 24, 0)
  _ = pane.push(Stdout.out.cut_bytes("\x1b[?1049l").0)  // That sequence leaves the full screen.
  pane.frame(0).text().words().list().join(" ")
}

fn write_channel_file(text: Str) { Fs.files["beacon.json"] = copy text.bytes }

fn rings() -> Int { Stdout.out.count(byte => byte == 7) }

fn close_lid(after: Duration, length: Duration) {
  _ = tasks.sleep(after)
  Process.time_asleep += length
}

// Passes the output on, except that it takes none between these two times.
type StalledOutput { start: MonotonicTime, end: MonotonicTime }

StalledOutput is Stdout {
  forward flush

  fn write(self, data: [u8]) {
    if @start <= Clock.monotonic() < @end { panic("this write would stop frames being read") }
    Stdout.write(data)
  }

  fn write_unbuffered(self, data: [u8], more_ms: Int) -> Stdout.write_unbuffered {
    now = Clock.monotonic()
    if @start <= now < @end and tasks.sleep(@end - now) is not :woke { return :canceled }
    Stdout.write_unbuffered(data, more_ms)
  }
}

// The steps come one at each second, from 1 s, and the keys are typed half a second before each.
fn Scene.by_seconds(keys: [Str], steps: [ScriptStep]) -> Scene {
  var scene = Scene { channels: limits_file }
  for second, typed in keys {
    if not typed.is_empty() { scene.keys.push((1s * second + 500ms, typed)) }
  }

  for step in steps { scene.steps.extend([:sleep(1s), step]) }
  scene
}

// The voltage starts low. These frames arrive at 1010 ms, and the next redraw is at 1100 ms.
fn Scene.race(keys_before: Str, frames: Str, keys: Str, keys_time: Duration) -> Scene {
  Scene {
    channels: limits_file,
    keys: [(500ms, keys_before), (keys_time, keys)],
    steps: [prints_all("0,0,3300,130"), :sleep(1010ms), prints_all(frames)],
  }
}

// These keys are pressed in a stall, but for those that quit. A second later comes a frame, and the
// stall lasts 14.2 s more.
fn expect_true_age_after_stall(keys: [u8]) {
  typed = keys.filter(key => key != 0x03 and key != 0x11).utf8_lossy()
  screen = Scene {
    channels: limits_file.replace("60000", "1000"),
    keys: watch_voltage + [(1500ms, typed)],
    steps: [:sleep(2500ms), prints_all("10,0,3700,130")],
    stall_end: 16_700ms,
  }.screen_at(16_790ms)

  expect screen.contains("Frame 10, 14s ago") and screen.contains("7.400 V 14s overdue")
}

// ---- From the demodulator to the screen

test "the demodulator gets its arguments, and is stopped at Ctrl-Q" {
  screen = Scene { keys: watch_voltage, steps: [prints(1, 0, [3712, 0])] }.screen_at(2500ms)
  expect screen.contains("battery_voltage 7.424 V 2s")
  expect Exec.calls == [["demod", "-f", "437.5M"]] and Exec.signals.first() == :term
}

test "a value goes grey in a silence, with no key pressed" {
  (time, row) = each((6400ms, "7.424 V 6s │"), (6650ms, "7.424 V 6s overdue"))
  scene = Scene { keys: watch_voltage, steps: [prints(1, 0, [3712, 0])] }
  expect scene.screen_at(time).contains(row)
}

test "a value ages and goes grey while the computer is asleep" {
  (length, row) = each((3s, "7.424 V 5s │"), (5s, "7.424 V 7s overdue"), (8h, "V 8h00m overdue"))
  scene = Scene { keys: watch_voltage, steps: [prints(1, 0, [3712, 0])] }
  (screen, _) = tasks.all(() => scene.screen_at(2500ms), () => close_lid(after: 1s, length))
  expect screen.contains(row)
}

test "a frame that comes after the computer wakes is live" {
  steps = [prints(1, 0, [1, 0]), :sleep(2s), prints(28_804, 0, [3712, 0])]
  scene = Scene { keys: watch_voltage, steps, exit_code: 0 }
  (screen, _) = tasks.all(() => scene.screen_at(3500ms), () => close_lid(after: 1s, length: 8h))
  expect screen.contains("Frame 28804, 1s ago") and screen.contains("7.424 V 1s │")
}

test "the frame at the counter's wrap reaches the screen" {
  steps: List<ScriptStep> = [
    prints(65_533, 0, [3712, 0]),
    :sleep(2s),
    prints(65_535, 2, [17]),
    :sleep(1s),
    prints(0, 0, [3700, 0]),
  ]
  screen = Scene { keys: watch_voltage, steps }.screen_at(7500ms)
  expect screen.contains("Frame 0, 4s ago") and screen.contains("battery_voltage 7.400 V 4s │")
}

test "a frame may come in pieces, with CR LF, among damaged ones" {
  line = frame_line(1, 0, [3712, 0])
  damaged = frame_line(4, 0, [3713, 0]).replace("3713", "1713")
  steps: List<ScriptStep> = [
    :stdout("noise\n{line[..6]}"),
    :sleep(1s),
    :stdout("{line[6..]}\r\n{damaged}\n"),
  ]
  screen = Scene { keys: watch_voltage, steps }.screen_at(2500ms)
  expect screen.contains("1 good 2 bad") and screen.contains("7.424 V 1s")
}

test "a line over 1 MiB is one bad line, even if it ends as a good frame does" {
  overlong = "x".repeat((1 << 20) + 1)
  steps: List<ScriptStep> = [
    prints(1, 0, [3712, 0]),
    :stdout(overlong),
    :sleep(1s),
    prints(4, 0, [1, 0]),
    prints(2, 1, [130]),
  ]
  screen = Scene { keys: watch_voltage, steps }.screen_at(2500ms)
  expect screen.contains("Frame 2, 1s ago 2 good 1 bad") and screen.contains("7.424 V 2s")
}

test "a frame may take 1 MiB with its line ending, and no more" {
  ending = each("\n", "\r\n")
  (size, counts) = each((1 << 20, "1 good 0 bad"), ((1 << 20) + 1, "0 good 1 bad"))
  line = with_checksum("1,0,3712,".pad_end(size - 9 - ending.size, '0')) + ending
  expect Scene { keys: watch_voltage, steps: [:stdout(line)] }.screen_at(2500ms).contains(counts)
}

test "nothing on standard error is taken for a frame" {
  message = frame_line(4, 0, [1, 0])
  steps: List<ScriptStep> = [
    prints(1, 0, [3712, 0]),
    prints(2, 1, [130]),
    :sleep(1s),
    :stderr("x".repeat((1 << 20) + 1)),
    :stderr("\n{message}\n"),
  ]
  screen = Scene { keys: watch_voltage, steps }.screen_at(2500ms)
  expect screen.contains("2 good 0 bad") and screen.contains("7.424 V 2s")
  expect screen.contains(message)
}

test "after the demodulator exits, its last frame and its last message stay" {
  steps: List<ScriptStep> = [:stdout(frame_line(1, 0, [3712, 0])), :stderr("12 dB\rusb error\n\n")]
  screen = Scene { keys: watch_voltage, steps, exit_code: 3 }.screen_at(90500ms)
  expect screen.contains("7.424 V 1m30s overdue")
  expect screen.contains("The demodulator exited with code 3. usb error")
}

// ---- Starting and stopping

test "Ctrl-Z doesn't suspend the program" {
  steps: List<ScriptStep> = [:sleep(2s), prints(1, 0, [3712, 0])]
  expect Scene { keys: watch_voltage + [(1s, "\x1a")], steps }.screen_at(2500ms)
    .contains("7.424 V 0s")
}

test "Ctrl-C isn't a success, and stops even a demodulator that ignores SIGTERM" {
  run_as_written()
  Exec.register("demod", Script { steps: [:sleep(1h)], ignores_signals: true })
  Stdin.after(1s, "\x03")
  expect main() == 130 and Exec.signals.first() == :term and Exec.signals.has(:kill)
}

test "a demodulator has two seconds between SIGTERM and SIGKILL" {
  run_as_written()
  Exec.register("demod", Script { steps: [:sleep(1h)], ignores_signals: true })
  Stdin.after(1s, ctrl_q)
  start = Clock.monotonic()
  expect main() == 0 and 3s <= Clock.monotonic() - start < 3500ms
}

test "after SIGTERM, the demodulator is stopped and the terminal is put back" {
  run_as_written()
  Exec.register("demod", Script { steps: [:sleep(1h)] })
  Signals.after(1s, :term)
  _ = main()
  expect Terminal.mode is :normal and Signals.exit_signal == :term
  expect Exec.signals.first() == :term
}

test "a demodulator that can't be started is reported" {
  expect main() == 1 and Terminal.mode is :normal
  expect Log.lines.any(line => line.contains("can't start the demodulator: no such file"))
}

test "a missing terminal is reported, and nothing is started" {
  Terminal.attached = false
  expect main() == 1 and Log.lines.any(line => line.contains("can't use the terminal"))
  expect Exec.calls.is_empty()
}

test "a bad command line says what's missing" {
  (command_line, message) =
    each(("", "--channels is needed"), ("-c beacon.json", "too few arguments"))
  Env.arguments = command_line.words().map(word => copy word)
  expect main() == 2 and Log.lines.any(line => line.contains(message))
}

test "a bad channel file is reported before the screen is taken" {
  write_channel_file(channel_file.replace("0.001", "-1"))
  expect main() == 2 and Stdout.out.is_empty()
  expect Log.lines.any(line => line.contains("cycle[0][0].resolution"))
}

test "a bad limit makes a bad channel file" {
  (low, message) = each(
    ("8.5", "battery_voltage"),
    ("1e-3", "cycle[0][0].low"),
    ("true", "cycle[0][0].low"),
    ("0.123456789012345678", "cycle[0][0].low"),
  )
  write_channel_file(limits_file.replace("6.8", low))
  expect main() == 2 and Stdout.out.is_empty() and Log.lines.any(line => line.contains(message))
}

test "a low may equal the high, or have 18 digits" {
  low = each("8.4", "0.12345678901234567")
  scene = Scene { channels: limits_file.replace("6.8", low), keys: watch_voltage }
  expect scene.screen_at(1s).contains("Waiting for a frame")
}

// ---- Alarms and the bell

test "values at their limits, a bell in a message and stray keys ring nothing" {
  steps: List<ScriptStep> = [prints_all("0,0,3400,80 2,0,4200,170"), :stderr("\x07lock\n")]
  screen = Scene.by_seconds(["\x07\t{"\x7f"}zz\r"], steps).screen_at(2900ms)
  expect rings() == 0 and screen.contains("2 good") and not screen.contains("larm")
}

test "a dip that nobody watched rings once, and stays until it's seen" {
  dip = prints_all("10,0,3700,130 12,0,3250,130 14,0,3300,130 16,0,3700,130")
  is_marked = each(false, true)
  screen = Scene.by_seconds(["boo", if is_marked { "t\t\r" } else { "t" }], [dip]).screen_at(1900ms)
  expect rings() == 1 and screen.contains("│boot ")
  if is_marked {
    expect not screen.contains("larm") and screen.contains("Enter watch")
  } else {
    expect screen.contains("1 alarm, 1 new")
    expect screen.contains("battery_voltage LOW 6.500 7.400 V 0s new")
  }
}

test "a seen alarm gets worse in silence, and a second dip rings again" {
  steps = ["10,0,3300,130", "12,0,3200,130", "14,0,3700,130 16,0,3350,130"].map(prints_all)
  (step_count, ring_count, top_line, row) = each(
    (1, 1, "1 alarm, 0 new", "LOW 6.600 6.600 V 0s seen"),
    (2, 1, "1 alarm, 0 new", "LOW 6.400 6.400 V 1s seen"),
    (3, 2, "1 alarm, 1 new", "LOW 6.700 6.700 V 0s new"),
  )
  scene = Scene.by_seconds(["volt\r", "\t\t\r"], steps[..step_count])
  screen = scene.screen_at(1s * step_count + 900ms)
  expect rings() == ring_count and screen.contains(top_line) and screen.contains(row)
}

test "a late frame raises an alarm, but its repeat and a damaged frame don't" {
  late = prints_all("10,0,3700,130 14,0,3700,130 12,0,3000,130")
  if each(false, true) {
    screen = Scene.by_seconds(["volt\r"], [late]).screen_at(1900ms)
    expect screen.contains("battery_voltage 7.400 V 0s")
    expect screen.contains("battery_voltage LOW 6.000 7.400 V 0s new")
  } else {
    damaged: ScriptStep = :stdout("16,0,3000,130*00000000\n")
    steps = [late, prints_all("12,0,3000,130"), damaged]
    screen = Scene.by_seconds(["volt\r", "\t\t\r"], steps).screen_at(3900ms)
    expect screen.contains("4 good 1 bad") and not screen.contains("larm")
  }

  expect rings() == 1
}

test "an alarm in the very first frame rings, though the demodulator then exits" {
  steps = [prints_all("4,0,3399,79")]
  screen = Scene { channels: limits_file, keys: watch_voltage, steps, exit_code: 0 }.screen_at(1s)
  expect rings() == 1 and screen.contains("2 alarms, 2 new") and screen.contains("exited")
}

test "marking alarms while frames pour in never loses the one that wasn't marked" {
  var steps: List<ScriptStep> = [prints(0, 0, [3700, 200])]
  for n in 1..=100 {
    steps.extend([prints(u16(2 * n), 0, [3000 + n, 130]), :sleep(10ms)])
  }

  var keys: List<(Duration, Text)> = [(150ms, "\t")]  // The panel has been drawn by then.
  for n in 1..=20 { keys.push((150ms + 30ms * n, "\r")) }
  screen = Scene { channels: limits_file, keys, steps }.screen_at(2s)
  expect screen.contains("battery_voltage LOW 6.002 6.200 V 1s seen")
  expect screen.contains("battery_temp HIGH 60.0 25.0 °C 1s new") and screen.contains("101 good")
}

test "no letter is lost as the last alarm goes from under the focus" {
  time = each(1050ms, 1100ms, 1150ms)
  expect Scene.race("volt\r\t\t\r", "2,0,3700,130", "boo", time).screen_at(2s).contains("│boo ")
}

test "Enter on an alarm that has just gone doesn't mark the one that replaced it" {
  (frames, row) = each(
    ("2,0,3700,130 4,0,3350,130 6,0,3700,130", "battery_voltage LOW 6.700 7.400 V 0s new"),
    ("2,0,4300,130 4,0,3700,130", "battery_voltage HIGH 8.600 7.400 V 0s new"),
  )
  expect Scene.race("\t\r", frames, "\r", 1050ms).screen_at(2s).contains(row)
}

test "Enter doesn't end an alarm whose worst value has changed since the last redraw" {
  screen = Scene.race("\t", "2,0,1000,130 4,0,3700,130", "\r", 1050ms).screen_at(2s)
  expect screen.contains("battery_voltage LOW 2.000 7.400 V 1s new")
}

test "keys that come together with Enter are drawn before it marks an alarm" {
  channels = List.filled_by(30, position => """
    \{"name": "probe_{position}", "scale": 1, "offset": 0, "resolution": 1, "high": 0}
    """)
  scene = Scene {
    channels: "\{\"frame_period_ms\": 60000, \"cycle\": [[{channels.join(",")}]]}",
    keys: [(1s, "\t\x1b[F\r\t")],
    steps: [prints(0, 0, List.filled(29, 1) + [777]), prints(1, 0, List.filled(30, 0))],
  }

  expect scene.screen_at(2s).contains("29 alarms, 29 new")
  expect Stdout.out.contains("777")
}

// ---- A new pass

test "after Ctrl-N, only a further low reading rings again, with a worst value of its own" {
  (frames, ring_count, top_line) = each(
    ("", 1, "ago 0 good 0 bad"),
    ("11,1,7", 1, "ago 1 good 0 bad"),
    ("10,0,3300,130 8,0,3700,130", 1, "ago 2 good 0 bad"),
    ("11,1,7 12,0,3350,130", 2, "ago 1 alarm, 1 new 2 good 0 bad"),
  )
  steps: List<ScriptStep> = [prints_all("10,0,3300,130"), :stderr("locked\n"), prints_all(frames)]
  screen = Scene.by_seconds(["volt\r", "\t\t\r", ctrl_n], steps).screen_at(3900ms)
  expect rings() == ring_count and screen.contains(top_line)
  expect screen.contains(if ring_count == 2 { "LOW 6.700 6.700 V 0s new" } else { "6.600 V LOW" })
  expect screen.contains("locked") and Exec.calls.size == 1
}

test "a dip that comes just before Ctrl-N still rings and is listed" {
  screen = Scene.race("\t\r", "2,0,3700,200 4,0,3300,130", ctrl_n, 1050ms).screen_at(2s)
  expect rings() == 2 and screen.contains("2 alarms, 2 new 0 good")
  expect screen.contains("battery_temp HIGH 60.0 25.0 °C 0s new")
}

test "while lines pour in, the counts are of those since the last Ctrl-N" {
  var steps = List<ScriptStep>()
  for n in 0..100 {
    misfit = frame_line(0, 9, [])
    steps.extend([prints(u16(3 * n), 0, [n, 0]), :stdout("noise\n{misfit}\n"), :sleep(10ms)])
  }

  keys = watch_voltage + [(205ms, ctrl_n), (215ms, ctrl_n), (635ms, ctrl_n)]
  screen = Scene { keys, steps }.screen_at(2s)
  expect screen.contains("36 good 36 bad 36 don't fit") and screen.contains("0.198 V")
}

test "a line that's half read at Ctrl-N counts in the new pass" {
  line = frame_line(10, 0, [3700, 130])
  steps: List<ScriptStep> = [:stdout("noise\n{line[..6]}"), :stdout("{line[6..]}\n")]
  expect Scene.by_seconds(["", ctrl_n], steps).screen_at(2900ms).contains("1 good 0 bad")
}

test "Ctrl-N isn't lost as the last alarm goes from under the focus" {
  time = each(1050ms, 1100ms, 1150ms)
  screen = Scene.race("volt\r\t\t\r", "2,0,3700,130", "{ctrl_n}boo", time).screen_at(2s)
  expect screen.contains("ago 0 good") and screen.contains("│boo ")
}

// ---- Stalls

test "a value is as old after a stall, whichever key was pressed in it" {
  expect_true_age_after_stall([u8(each(0..128))])
}

type Keys = List<u8> where it.size <= 12

test "a value is as old after a stall, whichever run of control keys was pressed in it" (
  keys: Keys,
) {
  expect_true_age_after_stall(keys.map(key => key % 32))
}

test "Enter in a stall doesn't end an alarm that came after the screen froze" {
  steps: List<ScriptStep> = [:sleep(2s), prints_all("10,0,3300,130 12,0,3700,130")]
  scene = Scene { channels: limits_file, keys: [(3s, "\t\r")], steps, stall_end: 4s }
  screen = scene.screen_at(4090ms)
  expect screen.contains("1 alarm, 1 new") and screen.contains("LOW 6.600 7.400 V")
}

type InStall = tab | enter | tab_and_enter | down | up | dip | heat
type StallEvents = List<InStall> where it.size <= 10

test "whatever is pressed in a stall, no alarm or worst value that came in it is marked as seen" (
  events: StallEvents,
  has_old_alarm: Bool,
  is_in_alarms: Bool,
) {
  var keys = List<(Duration, Text)>()
  if is_in_alarms { keys.push((500ms, "\t")) }
  first = if has_old_alarm { "0,0,3300,130 2,0,3700,130" } else { "2,0,3700,130" }
  var steps = [prints_all(first), :sleep(1200ms)] + List<ScriptStep>()
  for index, event in events {
    (time, counter) = (1200ms + 200ms * index, 4 * index + 4)
    match event {
      :tab => keys.push((time, "\t"))
      :enter => keys.push((time, "\r"))
      :tab_and_enter => keys.push((time, "\t\r"))
      :down => keys.push((time, "\x1b[B"))
      :up => keys.push((time, "\x1b[A"))
      :dip => steps.push(prints_all("{counter},0,1000,130 {counter + 2},0,3700,130"))
      :heat => steps.push(prints_all("{counter},0,3700,200 {counter + 2},0,3700,130"))
    }

    steps.push(:sleep(200ms))
  }

  screen = Scene { channels: limits_file, keys, steps, stall_end: 4s }.screen_at(4090ms)
  for (event, row) in [(InStall.dip, "LOW 2.000 7.400 V "), (:heat, "HIGH 60.0 25.0 °C ")] {
    state = screen.cut_text(row).1?.words().get(1)
    expect (state == "new") == events.has(event)
  }
}

test "Enter in a stall still marks an alarm that the frozen screen shows" {
  steps = [prints_all("10,0,3300,130")]
  scene = Scene { channels: limits_file, keys: [(3s, "\t\r")], steps, stall_end: 4s }
  expect scene.screen_at(4090ms).contains("1 alarm, 0 new")
}

test "Ctrl-N in a stall takes effect at its end, so it also zeroes the lines read in between" {
  steps = [prints_all("10,0,3300,130"), :sleep(4s), prints_all("11,1,7 12,0,3700,130")]
  scene = Scene { channels: limits_file, keys: [(3s, ctrl_n)], steps, stall_end: 4500ms }
  screen = scene.screen_at(4590ms)
  expect screen.contains("Frame 12, 0s ago 1 alarm, 1 new 0 good")
  expect screen.contains("battery_voltage LOW 6.600 7.400 V")
}
