// What the screen shows, and what each key does.
part alarm_list

import extra/fuzzy
import extra/term_ui as ui
import extra/tui { Run, Style }
import ./alarms { Alarms, LimitId }
import ./beacon { Beacon, Channel, ChannelId }
import ./layout { Area, border }
import ./lists { Column, Line, Page, Room, Table }
import ./marking { Sighting, Sightings }
import ./names { as_drawn, letters }
import ./picker { Picker }
import ./station { AlarmRow, LiveStation, Reading, Station }

const matched_letter = Style { color: :yellow, bold: true }
const hint = Style { dim: true }
const warning = Style { color: :red, bold: true }
const red = Style { color: :red }
const grey = Style { color: :numbered(244) }

// A list without the focus shows no selection, whose bold would make a grey row look live.
pub const theme = ui.Theme { inactive_selection: Style {} }

// New frames, ages and greying all appear within this time.
const redraw_interval = 100ms

// The parts of a watched row, after its name.
table WatchField | column: Column {
  value          | Column { title: "Value", align: :right, width: "Value".size }
  unit           | Column {}
  limit          | Column { width: "HIGH".size, is_status: true }
  age            | Column { title: "Age", align: :right, width: "59m59s".size, is_status: true }
  state          | Column { width: "overdue".size, is_status: true }
}

// What the view keeps from one pass to the next.
pub type State {
  picker: Picker,
  // The serial of the highlighted alarm, while the operator is in the alarm list.
  selected_alarm: Int? = none,
  sightings: Sightings = Sightings.new(),
}

pub fn State.new(beacon: Beacon) -> State { State { picker: Picker.new(beacon) } }

// Lays out the screen once, and does what the operator has just asked of the station.
pub fn run_pass(edit state: State, is_last_pass_shown: Bool, now: MonotonicTime) {
  state.sightings.begin_pass(is_last_pass_shown)
  match show(edit state, LiveStation.snapshot(), now) {
    some(:mark_seen(alarm)) => LiveStation.mark_seen(alarm)
    some(:start_pass) => LiveStation.start_pass()
    none => {}
  }
}

type Request = mark_seen(LimitId) | start_pass

// Returns what the operator has just asked of the station, if anything.
fn show(edit state: State, station: Station, now: MonotonicTime) -> Request? {
  _ = ui.every("redraw", redraw_interval)
  reception_line(station, now)
  var seen: LimitId? = none
  ui.with_size((columns, rows) => {
    seen = panels(edit state, station, now, Area { columns, rows })
  })

  demodulator_line(station)
  help_line(state.picker, station.alarms)
  if ui.is_pressed(:char('q'), mods: :ctrl) { ui.quit() }

  // Ctrl-Z is ignored, since frames that piled up during a suspension would pass for new ones.
  _ = ui.is_pressed(:char('z'), mods: :ctrl)
  if ui.is_pressed(:char('n'), mods: :ctrl) { return :start_pass }
  :mark_seen(try seen)
}

// Returns the alarm that the operator has just marked as seen, if any.
fn panels(edit state: State, station: Station, now: MonotonicTime, screen: Area) -> LimitId? {
  watched = WatchList.new(state.picker, station, now, layout.largest_watch_area(screen).list_room())
  alarms = AlarmList.new(edit state, station, now, layout.largest_alarm_area(screen).list_room())
  wanted_alarm_rows = alarms?.panel_rows(station, now) else 0
  areas = if layout.is_side_by_side(screen) {
    layout.side_by_side(screen, wanted_alarm_rows)
  } else {
    least_alarm_rows = alarms?.least_rows(station, now) else 0
    least_watch_rows = watched.least_rows(state.picker, station, now)
    layout.stacked(screen, wanted_alarm_rows, least_alarm_rows, least_watch_rows)
  }

  in_row_if(layout.is_side_by_side(screen), areas.search.rows, () => {
    search_panel(edit state.picker, station.beacon, areas.search)
    watched.panel(edit state.picker, station, now, areas.watch)
  })

  (try alarms).panel(edit state, station, now, areas.alarms)
}

fn in_row_if(is_row: Bool, rows: Size, children: fn()) {
  if is_row { ui.row(height: :fixed(rows), children) } else { children() }
}

fn search_panel(edit picker: Picker, beacon: Beacon, area: Area) {
  // The component keeps the focus and the cursor as the border comes and goes.
  search_frame(area, () => {
    ui.component("picker", () => channel_search(edit picker, beacon, area.list_room()))
  })
}

fn search_frame(area: Area, children: fn()) {
  if area.rows >= layout.min_search_rows {
    ui.panel("Channels", :fixed(area.columns), :fixed(area.rows), children)
  } else {
    ui.column(:fixed(area.columns), :fixed(area.rows), children)
  }
}

fn demodulator_line(station: Station) {
  status = station.exit_status else return ui.label(station.message, style: hint)
  ending: Text = match status {
    :exited(code) => "exited with code {code}"
    :killed(signal) => "was killed by signal {signal}"
    else => "has stopped ({status})"
  }

  ui.label("The demodulator {ending}. {station.message}", style: warning)
}

fn help_line(picker: Picker, alarms: Alarms) {
  has_alarms = not alarms.listed.is_empty()
  keys = if ui.has_focus("alarms") {
    "Enter mark as seen  Tab search"
  } else if ui.has_focus("watched") {
    if has_alarms { "Delete remove  Tab alarms" } else { "Delete remove  Tab search" }
  } else if picker.watched.is_empty() {
    if has_alarms { "Enter watch  Esc clear  Tab alarms" } else { "Enter watch  Esc clear" }
  } else {
    "Enter watch  Esc clear  Tab watch list"
  }

  ui.label("Ctrl-Q quit  ↑↓ choose  {keys}  Ctrl-N new pass", style: hint)
}

fn reception_line(station: Station, now: MonotonicTime) {
  counts = station.counts
  ui.row(gap: 2, () => {
    if station.telemetry.latest is some(latest) {
      ui.label("Frame {latest.counter()}, {age_text(now - latest.time)} ago", width: :fill)
    } else {
      ui.label("Waiting for a frame", width: :fill)
    }

    alarm_count(station.alarms)
    ui.label("{counts.good} good")
    ui.label("{counts.bad_checksum} bad")
    if counts.misfit > 0 {
      ui.label("{counts.misfit} don't fit the channel file", style: warning)
    }
  })
}

fn channel_search(edit picker: Picker, beacon: Beacon, room: Room) {
  var typed = copy picker.query
  is_submitted = ui.text_input("search", edit typed, placeholder: "Type part of a name")
  if typed != picker.query { picker.search(beacon, typed) }
  if is_submitted { picker.watch_selected(beacon) }
  if ui.is_pressed(:escape) { picker.search(beacon, "") }

  ui.separator()
  if picker.matches.is_empty() { return ui.text("No channel matches.", style: hint) }

  // The input and the separator have taken two lines.
  left = Room { ..room, lines: max(room.lines - 2, 0) }
  (picker.selected_match, _) = lists.show(
    "matches",
    picker.matches.size,
    picker.selected_match,
    left,
    takes_focus: false,
    row => match_lines(picker, beacon, picker.matches[row], left),
  )
}

fn match_lines(picker: Picker, beacon: Beacon, id: ChannelId, room: Room) -> List<Line> {
  name = highlighted(beacon.channel(id).name, picker.query)
  var lines = picker.names.lines(name, max(room.columns - 2, 0), room.lines)
  for index, edit line in lines {
    line.insert(0, Run { text: if index == 0 and picker.watched.has(id) { "✓ " } else { "  " } })
  }

  lines
}

// Returns a run for each letter of the name, with those that the query matched picked out.
fn highlighted(name: Str, query: Str) -> List<Run> {
  matched_offsets = fuzzy.query(query).match_offsets(as_drawn(name))
  var runs = letters(name), offset = 0
  for edit run in runs {
    end = offset + run.text.size
    if matched_offsets.any(matched => offset <= matched < end) { run.style = matched_letter }
    offset = end
  }

  runs
}

// The watch list as it's laid out for one pass.
type WatchList { fields: List<WatchField>, table: Table }

fn WatchList.new(picker: Picker, station: Station, now: MonotonicTime, room: Room) -> WatchList {
  // The column for LOW and HIGH takes no room unless it could be needed.
  has_limits = picker.watched.any(id => station.beacon.channel(id).has_limits())
  fields = WatchField.all.filter(field => field != :limit or has_limits)
  var table = Table.new(picker.names, room.columns, fields.map(field => field.column))
  for id in picker.watched {
    (channel, reading) = (station.beacon.channel(id), station.reading(id, now))
    table.make_room(channel.name, fields.map(field => watch_cell(field, channel, reading)))
  }

  WatchList { fields, table }
}

// Returns the rows that the panel needs for its border and the selected row.
fn WatchList.least_rows(self, picker: Picker, station: Station, now: MonotonicTime) -> Size {
  id = picker.watched.get(picker.selected_watched) else return border + 1
  border + @lines(station.beacon.channel(id), station.reading(id, now), max_lines: 1).size
}

fn WatchList.panel(self, edit picker: Picker, station: Station, now: MonotonicTime, area: Area) {
  ui.panel("Watching", :fixed(area.columns), :fixed(area.rows), () => {
    if picker.watched.is_empty() {
      return ui.text("Type part of a channel's name, and press Enter to watch it.", style: hint)
    }

    room = area.list_room()
    (picker.selected_watched, _) = lists.show(
      "watched",
      picker.watched.size,
      picker.selected_watched,
      room,
      @table.heading(),
      row => {
        id = picker.watched[row]
        @lines(station.beacon.channel(id), station.reading(id, now), room.lines)
      },
    )

    watch_list_keys(edit picker, station.beacon)
  })
}

fn watch_list_keys(edit picker: Picker, beacon: Beacon) {
  if ui.is_pressed(:delete) or ui.is_pressed(:backspace) {
    picker.unwatch_selected()

    // Otherwise the focus would go back to where it last was, which may be the alarms.
    if picker.watched.is_empty() { ui.focus("search") }
  }

  keys_back_to_search(edit picker, beacon)
}

fn keys_back_to_search(edit picker: Picker, beacon: Beacon) {
  if ui.is_pressed(:escape) { ui.focus("search") }

  // Typing always picks a channel, wherever the focus was.
  ui.on_event(event => {
    :key(:char(letter), :plain) = event else return false
    picker.search(beacon, "{letter}")
    ui.focus("search")
    true
  })
}

fn WatchList.lines(self, channel: Channel, reading: Reading?, max_lines: Size) -> List<Line> {
  name = letters(channel.name, watch_style(reading))
  cells = @fields.map(field => watch_cell(field, channel, reading))
  if @table.one_line(name, cells) is some(line) { return [line] }
  value = watch_cell(:value, channel, reading)
  unit = @table.unit_after([value], watch_cell(:unit, channel, reading))
  @table.spread(name, cells, @table.spread_words([value, unit]), max_lines)
}

// An overdue row also says so in words, for a terminal with no colors.
fn watch_cell(field: WatchField, channel: Channel, reading: Reading?) -> Run {
  text: Text = match field {
    :value => if reading is some(heard) { heard.value.text() } else { "-" }
    :unit => as_drawn(channel.unit)
    :limit => if reading?.outside is some(side) { side.word } else { "" }
    :age => if reading is some(heard) { age_text(heard.age) } else { "" }
    :state => if reading is some(heard) { overdue_word(heard) } else { "waiting" }
  }

  Run { text, style: watch_style(reading) }
}

fn watch_style(reading: Reading?) -> Style {
  if reading?.is_overdue == true {
    grey
  } else if reading?.outside is not none {
    red
  } else {
    Style {}
  }
}

fn overdue_word(reading: Reading) -> Str {
  if reading.is_overdue { "overdue" } else { "" }
}

fn age_text(age: Duration) -> Text {
  seconds = age.seconds()
  if age < 1m {
    "{seconds}s"
  } else if age < 1h {
    "{seconds / 60}m{(seconds % 60).zero_pad(2)}s"
  } else if age < 24h {
    "{seconds / 3600}h{(seconds / 60 % 60).zero_pad(2)}m"
  } else {
    "{seconds / 86_400}d"
  }
}
