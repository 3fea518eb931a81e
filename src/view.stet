// What the screen shows, and what each key does. This file puts the screen together, and each part
// draws one piece of it and handles that piece's keys.
part status_lines, search_panel, watch_list, alarm_list

import extra/fuzzy
import extra/term_ui as ui
import extra/tui { Run, Style }
import ./alarms { Alarms, LimitId }
import ./beacon { Beacon, Channel, ChannelId }
import ./layout { Area, border }
import ./lists { Column, Line, Page, Room, Table }
import ./marking { Sighting, Sightings }
import ./names { as_drawn, letters }
import ./picker { Picker }
import ./station { AlarmRow, LiveStation, Reading, Station }

const hint = Style { dim: true }
const warning = Style { color: :red, bold: true }
const red = Style { color: :red }
const grey = Style { color: :numbered(244) }

// A list without the focus shows no selection, whose bold would make a grey row look live.
pub const theme = ui.Theme { inactive_selection: Style {} }

// New frames, ages and greying all appear within this time.
const redraw_interval = 100ms

// What the view keeps from one pass to the next.
pub type State {
  picker: Picker,
  // The serial of the highlighted alarm, while the operator is in the alarm list.
  selected_alarm: Int? = none,
  sightings: Sightings = Sightings.new(),
}

pub fn State.new(beacon: Beacon) -> State { State { picker: Picker.new(beacon) } }

// Lays out the screen once, and does what the operator has just asked of the station.
pub fn run_pass(edit state: State, is_last_pass_shown: Bool, now: MonotonicTime) {
  state.sightings.begin_pass(is_last_pass_shown)
  match show(edit state, LiveStation.snapshot(), now) {
    some(:mark_seen(alarm)) => LiveStation.mark_seen(alarm)
    some(:start_pass) => LiveStation.start_pass()
    none => {}
  }
}

type Request = mark_seen(LimitId) | start_pass

// Returns what the operator has just asked of the station, if anything.
fn show(edit state: State, station: Station, now: MonotonicTime) -> Request? {
  _ = ui.every("redraw", redraw_interval)
  reception_line(station, now)
  var seen: LimitId? = none
  ui.with_size((columns, rows) => {
    seen = panels(edit state, station, now, Area { columns, rows })
  })

  demodulator_line(station)
  help_line(state.picker, station.alarms)
  if ui.is_pressed(:char('q'), mods: :ctrl) { ui.quit() }

  // Ctrl-Z is ignored, since frames that piled up during a suspension would pass for new ones.
  _ = ui.is_pressed(:char('z'), mods: :ctrl)
  if ui.is_pressed(:char('n'), mods: :ctrl) { return :start_pass }
  :mark_seen(try seen)
}

// Returns the alarm that the operator has just marked as seen, if any.
fn panels(edit state: State, station: Station, now: MonotonicTime, screen: Area) -> LimitId? {
  watched = WatchList.new(state.picker, station, now, layout.largest_watch_area(screen).list_room())
  alarms = AlarmList.new(edit state, station, now, layout.largest_alarm_area(screen).list_room())
  wanted_alarm_rows = alarms?.panel_rows(station, now) else 0
  areas = if layout.is_side_by_side(screen) {
    layout.side_by_side(screen, wanted_alarm_rows)
  } else {
    least_alarm_rows = alarms?.least_rows(station, now) else 0
    least_watch_rows = watched.least_rows(state.picker, station, now)
    layout.stacked(screen, wanted_alarm_rows, least_alarm_rows, least_watch_rows)
  }

  in_row_if(layout.is_side_by_side(screen), areas.search.rows, () => {
    search_panel(edit state.picker, station.beacon, areas.search)
    watched.panel(edit state.picker, station, now, areas.watch)
  })

  (try alarms).panel(edit state, station, now, areas.alarms)
}

fn in_row_if(is_row: Bool, rows: Size, children: fn()) {
  if is_row { ui.row(height: :fixed(rows), children) } else { children() }
}

// An overdue row also says so in words, for a terminal with no colors.
fn overdue_word(reading: Reading) -> Str {
  if reading.is_overdue { "overdue" } else { "" }
}

fn age_text(age: Duration) -> Text {
  seconds = age.seconds()
  if age < 1m {
    "{seconds}s"
  } else if age < 1h {
    "{seconds / 60}m{(seconds % 60).zero_pad(2)}s"
  } else if age < 24h {
    "{seconds / 3600}h{(seconds / 60 % 60).zero_pad(2)}m"
  } else {
    "{seconds / 86_400}d"
  }
}
