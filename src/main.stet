// telemetry CHANNELS
//
// Shows a beacon's channels on the terminal until the operator quits.
import cli
import io
import screen_io { ScreenIo }
import terminal
import extra/term_ui as ui
import ./beacon { Beacon }
import ./picker { Picker }
import ./station { Station }
import ./view

// Shows live telemetry from a satellite's beacon.
data Options {
  channels: cli.File,  // the JSON file that describes the beacon's cycle and channels
}

Options is cli.Cli { channels as "CHANNELS" }

// How long the program has to finish after a signal such as SIGTERM.
const time_to_stop = 5s

// Takes over the terminal, runs the view until it ends, and then puts the terminal back.
fn run_on_screen(beacon: Beacon) -> ui.Ending {
  (ending, received) = terminal.full_screen(time_to_stop, screen => with ScreenIo = screen.io() {
    station = Station.new(beacon)
    var picker = Picker.new(beacon)
    ui.run(edit picker, (edit draft, edit provider) => with ui.View = edit provider {
      view.show(edit draft, station, Clock.monotonic())
    })
  })

  // If a signal stopped the program, it exits by that signal once main has returned.
  if received is some(signal) { Signals.exit_with_signal(signal) }
  ending
}

fn main() -> u8 {
  options = cli.read<Options>("telemetry") catch e { return cli.report(e) }
  beacon = Beacon.parse(io.read(options.channels.path())) catch e {
    return io.report(2, "telemetry: can't use the channel file: {e}")
  }

  ending = run_on_screen(beacon) catch e {
    return io.report(1, "telemetry: can't use the terminal: {e}")
  }

  match ending {
    :quit => 0
    :interrupted => 130  // as a shell reports Ctrl-C
  }
}
