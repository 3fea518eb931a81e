import exec { FakeExec, FakeStreams, Script, ScriptStep, Scripts }
import sim
import unix { FakeProcess }
import ./samples { frame_line, plain_beacon }
import ./station { Station }

with Exec, Scripts = FakeExec.new(), Net = FakeStreams.new(), Process = FakeProcess.new()

type Line = frame | frame_with_cr | noise | empty
type Lines = List<Line> where it.size <= 12

// The output comes in pieces of these sizes, a second apart, and then all the rest of it.
test "each line reaches the station once, as its end is read" (lines: Lines, sizes: List<u8>) {
  sim.set_max_delay(0ms)  // The arrival times are compared exactly.
  var output = ""
  for n, line in lines {
    frame = frame_line(u16.wrap(65_533 + n), n % 5, [n, -n])
    output.add(match line {
      :frame => "{frame}\n"
      :frame_with_cr => "{frame}\r\n"
      :noise => "{frame[1..]}\n"
      :empty => "\n"
    })
  }

  var expected = Station.new(plain_beacon(5, 1000)), steps = List<ScriptStep>()
  var written = 0, unfinished = ""
  start = uptime.now()
  for second, size in sizes.first_items(20).map(size => Int(size % 48)) + [output.size] {
    piece = output[written..].first_bytes(size)
    written += piece.size
    steps.append([:stdout(piece), :sleep(1s)])
    for byte in piece.bytes {
      if byte == '\n' {
        expected.hear(replace(edit unfinished, "").trim_suffix("\r"), start + 1s * second)
      } else {
        unfinished.push_char(Char(byte))
      }
    }
  }

  Exec.register("demod", Script { steps })
  var demodulator = Demodulator.start("demod")
  with LiveStation = Station.new(plain_beacon(5, 1000)) {
    _ = tasks.race(() => demodulator.follow(), () => tasks.sleep(1m))
    heard = LiveStation.snapshot()
    expect heard.telemetry == expected.telemetry and heard.counts == expected.counts
    expect heard.counts.good == lines.count(line => line is :frame | :frame_with_cr)
  }
}
