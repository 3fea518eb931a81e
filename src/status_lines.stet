// The line above the panels, and the two below them.
part of view

fn reception_line(station: Station, now: MonotonicTime) {
  counts = station.counts
  ui.row(gap: 2, () => {
    if station.telemetry.latest is some(latest) {
      ui.label("Frame {latest.counter()}, {age_text(now - latest.time)} ago", width: :fill)
    } else {
      ui.label("Waiting for a frame", width: :fill)
    }

    alarm_count(station.alarms)
    ui.label("{counts.good} good")
    ui.label("{counts.bad_checksum} bad")
    if counts.misfit > 0 {
      ui.label("{counts.misfit} don't fit the channel file", style: warning)
    }
  })
}

fn alarm_count(alarms: Alarms) {
  if alarms.listed.is_empty() { return }
  new_count = alarms.new_count()
  style = if new_count > 0 { warning } else { Style {} }
  noun = if alarms.listed.size == 1 { "alarm" } else { "alarms" }
  ui.label("{alarms.listed.size} {noun}, {new_count} new", style)
}

fn demodulator_line(station: Station) {
  status = station.exit_status else return ui.label(station.message, style: hint)
  ending: Text = match status {
    :exited(code) => "exited with code {code}"
    :killed(signal) => "was killed by signal {signal}"
    else => "has stopped ({status})"
  }

  ui.label("The demodulator {ending}. {station.message}", style: warning)
}

fn help_line(picker: Picker, alarms: Alarms) {
  has_alarms = not alarms.listed.is_empty()
  keys = if ui.has_focus("alarms") {
    "Enter mark as seen  Tab search"
  } else if ui.has_focus("watched") {
    if has_alarms { "Delete remove  Tab alarms" } else { "Delete remove  Tab search" }
  } else if picker.watched.is_empty() {
    if has_alarms { "Enter watch  Esc clear  Tab alarms" } else { "Enter watch  Esc clear" }
  } else {
    "Enter watch  Esc clear  Tab watch list"
  }

  ui.label("Ctrl-Q quit  ↑↓ choose  {keys}  Ctrl-N new pass", style: hint)
}
