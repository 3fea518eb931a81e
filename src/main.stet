// telemetry --channels FILE DEMODULATOR [ARGUMENT...]
//
// Runs the demodulator, and shows the channels in its frames until the operator quits.
import children { Children }
import cli
import exec
import io
import screen_io { ScreenIo }
import tasks
import terminal
import extra/term_ui as ui
import ./beacon { Beacon }
import ./demodulator { Demodulator, LiveStation, StartError }
import ./picker { Picker }
import ./station { Station }
import ./uptime
import ./view

// Shows live telemetry from a satellite's beacon.
data Options {
  channels: cli.File,        // the JSON file that describes the beacon's cycle and channels
  demodulator: cli.Setting,  // the program that prints the decoded frames
  arguments: cli.Rest,       // passed to the demodulator
}

Options is cli.Cli {
  channels as "-c --channels FILE", demodulator as "DEMODULATOR", arguments as "ARGUMENT"
}

// How long the program has to finish after a signal such as SIGTERM.
const time_to_stop = 5s

const bell = "\x07"

fn run_view(beacon: Beacon) -> ui.Ending {
  var picker = Picker.new(beacon)
  options = ui.Options { theme: view.theme }
  ui.run(edit picker, options, (edit draft, edit provider) => with ui.View = edit provider {
    match view.show(edit draft, LiveStation.snapshot(), uptime.now()) {
      some(:mark_seen(alarm)) => LiveStation.mark_seen(alarm)
      some(:start_pass) => LiveStation.start_pass()
      none => {}
    }

    // Unlike `write`, this waits its turn, so the bell can't land inside an escape sequence.
    if LiveStation.take_ring() { _ = ScreenIo.draw(bell) }
  })
}

// Runs the demodulator beside the view, for as long as the view lasts.
fn watch(beacon: Beacon, command: Command) -> ui.Ending {
  // However the view ends, a demodulator that was started is told to stop.
  claim after Demodulator.start returned _ { Demodulator.stop called }
  claim after run_view returned _ { Demodulator.stop called }

  // On a stalled terminal, a write blocks every task, and frames would be timed when it ended.
  claim before ScreenIo.write(_) { Demodulator.stop called }

  // Clock stands still while the computer sleeps, or jumps when the date is set. So it can't be
  // used for an age or for greying, but only for the libraries' own timers.
  claim never uses Clock except [ui.run, Children.add, Children.wait, Children.stop_all]

  var demodulator = Demodulator.start(command)
  with LiveStation = Station.new(beacon) {
    (_, ending) = tasks.race(() => demodulator.follow(), () => run_view(beacon))
    demodulator.stop()
    ending
  }
}

fn main() -> u8 {
  options = cli.read<Options>("telemetry") catch e { return cli.report(e) }
  beacon = Beacon.parse(io.read(options.channels.path())) catch e {
    return io.report(2, "telemetry: can't use the channel file: {e}")
  }

  command = exec.any_program(options.demodulator.setting(), options.arguments.texts())
  (ending, received) = terminal.full_screen(time_to_stop, screen => with ScreenIo = screen.io() {
    watch(beacon, command)
  }) catch e {
    return match e {
      StartError(problem) => io.report(1, "telemetry: can't start the demodulator: {problem}")
      else => io.report(1, "telemetry: can't use the terminal: {e}")
    }
  }

  // If a signal stopped the program, it exits by that signal once main has returned.
  if received is some(signal) { Signals.exit_with_signal(signal) }
  match ending {
    :quit => 0
    :interrupted => 130  // as a shell reports Ctrl-C
  }
}
