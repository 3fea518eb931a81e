// telemetry --channels FILE DEMODULATOR [ARGUMENT...]
//
// Runs the demodulator, and shows the channels in its frames until the operator quits.
import children { Children }
import cli
import exec
import io
import screen_io { ScreenIo }
import tasks
import terminal
import unix { Process }
import extra/term_ui as ui
import ./beacon { Beacon }
import ./demodulator { Demodulator, StartError }
import ./slow_terminal { Backlog, LiveBacklog, SlowTerminal }
import ./station { LiveStation, Station }
import ./uptime
import ./view

// Shows live telemetry from a satellite's beacon.
data Options {
  channels: cli.File,        // the JSON file that describes the beacon's cycle and channels
  demodulator: cli.Setting,  // the program that prints the decoded frames
  arguments: cli.Rest,       // passed to the demodulator
}

Options is cli.Cli {
  channels as "-c --channels FILE", demodulator as "DEMODULATOR", arguments as "ARGUMENT"
}

// How long the program has to finish after a signal such as SIGTERM.
const time_to_stop = 5s

const bell = "\x07"

// Its ports leave out `ScreenIo.write` and `Stdout`. On a stalled terminal those block every task,
// so frames would be timed when the stall ended.
fn run_view(beacon: Beacon) -> ui.Ending
    uses tasks, Clock.monotonic, Process.read_clock, LiveStation, LiveBacklog, ScreenIo.implement,
      ScreenIo.size, ScreenIo.palette, ScreenIo.is_full_screen, ScreenIo.hold, ScreenIo.release,
      ScreenIo.draw, ScreenIo.read, ScreenIo.wait_for_resize, ScreenIo.suspend {
  var state = view.State.new(beacon)
  options = ui.Options { theme: view.theme }
  with ScreenIo = SlowTerminal {} {
    ui.run(edit state, options, (edit draft, edit provider) => with ui.View = edit provider {
      view.run_pass(edit draft, LiveBacklog.take_pass_shown(), uptime.now())

      // A draw waits its turn, so the bell can't land inside an escape sequence.
      if LiveStation.take_ring() { _ = ScreenIo.draw(bell) }
    })
  }
}

// Runs the demodulator beside the view, for as long as the view lasts.
fn watch(beacon: Beacon, command: Command) -> ui.Ending {
  // However the view ends, a demodulator that was started is told to stop.
  claim after Demodulator.start returned _ { Demodulator.stop called }
  claim after run_view returned _ { Demodulator.stop called }

  // The one write that can block comes when no more frames are being read.
  claim before slow_terminal.finish { Demodulator.stop called }

  // Clock stands still while the computer sleeps, or jumps when the date is set. So it can't be
  // used for an age or for greying, but only for the libraries' own timers.
  claim never uses Clock except [ui.run, Children.add, Children.wait, Children.stop_all]

  var demodulator = Demodulator.start(command)
  with LiveStation = Station.new(beacon), LiveBacklog = Backlog.new() {
    (_, ending) = tasks.race(() => demodulator.follow(), () => run_view(beacon))
    demodulator.stop()
    slow_terminal.finish()
    ending
  }
}

fn main() -> u8 {
  options = cli.read<Options>("telemetry") catch e { return cli.report(e) }
  beacon = Beacon.parse(io.read(options.channels.path())) catch e {
    return io.report(2, "telemetry: can't use the channel file: {e}")
  }

  command = exec.any_program(options.demodulator.setting(), options.arguments.texts())
  (ending, received) = terminal.full_screen(time_to_stop, screen => with ScreenIo = screen.io() {
    watch(beacon, command)
  }) catch e {
    return match e {
      StartError(problem) => io.report(1, "telemetry: can't start the demodulator: {problem}")
      else => io.report(1, "telemetry: can't use the terminal: {e}")
    }
  }

  // If a signal stopped the program, it exits by that signal once main has returned.
  if received is some(signal) { Signals.exit_with_signal(signal) }
  match ending {
    :quit => 0
    :interrupted => 130  // as a shell reports Ctrl-C
  }
}
