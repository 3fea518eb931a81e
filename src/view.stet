// What the screen shows, and what each key does.
part alarm_list

import unicode
import extra/fuzzy
import extra/term_ui as ui
import extra/tui { Run, Style }
import ./alarms { Alarms, LimitId }
import ./beacon { Beacon, Channel }
import ./picker { Picker }
import ./station { AlarmRow, Reading, Station }
import ./units { Value }

const matched_letter = Style { color: :yellow, bold: true }
const hint = Style { dim: true }
const warning = Style { color: :red, bold: true }
const red = Style { color: :red }
const grey = Style { color: :numbered(244) }

// A list without the focus shows no selection, whose bold would make a grey row look live.
pub const theme = ui.Theme { inactive_selection: Style {} }

// New frames, ages and greying all appear within this time.
const redraw_interval = 100ms

// On a narrower screen, the panels are stacked.
const min_side_by_side_columns = 80

table Column | title: Str | align: ui.Align {
  channel    | "Channel"  | :left
  value      | "Value"    | :right
  unit       | ""         | :left
  limit      | ""         | :left
  age        | "Age"      | :right
  state      | ""         | :left
}

pub type Request = mark_seen(LimitId) | start_pass

// Returns what the operator has just asked of the station, if anything.
pub fn show(edit picker: Picker, station: Station, now: MonotonicTime) -> Request? {
  _ = ui.every("redraw", redraw_interval)
  reception_line(station, now)
  var seen: LimitId? = none
  ui.with_size((columns, rows) => {
    is_side_by_side = columns >= min_side_by_side_columns
    if is_side_by_side {
      ui.row(height: :fill, () => panels(edit picker, station, now, :percent(30), :fill))
    } else {
      panels(edit picker, station, now, :fill, :fixed(rows * 40 / 100))
    }

    max_rows = if is_side_by_side { rows / 2 } else { rows / 3 }
    seen = alarm_panel(edit picker, station, now, columns, max_rows)
  })

  demodulator_line(station)
  help_line(picker, station.alarms)
  if ui.is_pressed(:char('q'), mods: :ctrl) { ui.quit() }

  // Ctrl-Z is ignored, since frames that piled up during a suspension would pass for new ones.
  _ = ui.is_pressed(:char('z'), mods: :ctrl)
  if ui.is_pressed(:char('n'), mods: :ctrl) { return :start_pass }
  :mark_seen(try seen)
}

fn panels(
  edit picker: Picker,
  station: Station,
  now: MonotonicTime,
  search_width: ui.Length,
  search_height: ui.Length,
) {
  ui.panel(
    "Channels",
    search_width,
    search_height,
    () => channel_search(edit picker, station.beacon),
  )
  ui.panel("Watching", :fill, :fill, () => watch_list(edit picker, station, now))
}

fn demodulator_line(station: Station) {
  status = station.exit_status else return ui.label(station.message, style: hint)
  ending: Text = match status {
    :exited(code) => "exited with code {code}"
    :killed(signal) => "was killed by signal {signal}"
    else => "has stopped ({status})"
  }

  ui.label("The demodulator {ending}. {station.message}", style: warning)
}

fn help_line(picker: Picker, alarms: Alarms) {
  has_alarms = not alarms.listed.is_empty()
  keys = if ui.has_focus("alarms") {
    "Enter mark as seen  Tab search"
  } else if ui.has_focus("watched") {
    if has_alarms { "Delete remove  Tab alarms" } else { "Delete remove  Tab search" }
  } else if picker.watched.is_empty() {
    if has_alarms { "Enter watch  Esc clear  Tab alarms" } else { "Enter watch  Esc clear" }
  } else {
    "Enter watch  Esc clear  Tab watch list"
  }

  ui.label("Ctrl-Q quit  ↑↓ choose  {keys}  Ctrl-N new pass", style: hint)
}

fn reception_line(station: Station, now: MonotonicTime) {
  counts = station.counts
  ui.row(gap: 2, () => {
    if station.telemetry.latest is some(latest) {
      ui.label("Frame {latest.counter()}, {age_text(now - latest.time)} ago", width: :fill)
    } else {
      ui.label("Waiting for a frame", width: :fill)
    }

    alarm_count(station.alarms)
    ui.label("{counts.good} good")
    ui.label("{counts.bad_checksum} bad")
    if counts.misfit > 0 {
      ui.label("{counts.misfit} don't fit the channel file", style: warning)
    }
  })
}

fn channel_search(edit picker: Picker, beacon: Beacon) {
  var typed = copy picker.query
  is_submitted = ui.text_input("search", edit typed, placeholder: "Type part of a name")
  if typed != picker.query { picker.search(beacon, typed) }
  if is_submitted { picker.watch_selected(beacon) }
  if ui.is_pressed(:escape) { picker.search(beacon, "") }

  ui.separator()
  if picker.matches.is_empty() { return ui.text("No channel matches.", style: hint) }
  picker.selected_match = ui.list(
    "matches",
    picker.matches.size,
    picker.selected_match,
    takes_focus: false,
    row => {
      id = picker.matches[row]
      ui.row(() => {
        ui.label(if picker.watched.has(id) { "✓ " } else { "  " })
        name_label(highlighted(beacon.channel(id).name, picker.query))
      })
    },
  )
}

// Returns a run for each letter of the name, with those that the query matched picked out.
fn highlighted(name: Str, query: Str) -> List<Run> {
  matched_offsets = fuzzy.query(query).match_offsets(name)
  var runs = letters(name), offset = 0
  for edit run in runs {
    end = offset + run.text.size
    if matched_offsets.any(matched => offset <= matched < end) { run.style = matched_letter }
    offset = end
  }

  runs
}

fn letters(name: Str, style: Style = Style {}) -> List<Run> {
  unicode.graphemes(name).map(letter => Run { text: letter, style })
}

// Takes a run for each letter.
fn name_label(name: [Run]) {
  ui.with_size(
    :fill,
    :fixed(1),
    (columns, _) => ui.styled_text(fitted(name, columns), wraps: false),
  )
}

// A name that doesn't fit loses its middle, since long names often differ only at the end.
fn fitted(name: [Run], columns: Size) -> List<Run> {
  if name.sum(letter_width) <= columns { return name }
  room = columns - 1
  start = name[..count_that_fit(name, room / 2)]
  end = name.last_items(count_that_fit(name.reversed(), room - start.sum(letter_width)))
  start + [Run { text: "…", style: name[start.size].style }] + end
}

fn count_that_fit(name: [Run], columns: Int) -> Size {
  var used = 0
  for count, letter in name {
    used += letter_width(letter)
    if used > columns { return count }
  }

  name.size
}

fn letter_width(letter: Run) -> Int { tui.display_width(letter.text) }

fn watch_list(edit picker: Picker, station: Station, now: MonotonicTime) {
  if picker.watched.is_empty() {
    return ui.text("Type part of a channel's name, and press Enter to watch it.", style: hint)
  }

  // The column for LOW and HIGH takes no room unless it could be needed.
  has_limits = picker.watched.any(id => station.beacon.channel(id).has_limits())
  columns = Column.all.filter(column => column != :limit or has_limits)
  picker.selected_watched = ui.table_list(
    "watched",
    columns.map(column => ui.TableColumn {
      title: column.title,
      width: column_width(column, picker, station, now),
      align: column.align,
    }),
    picker.watched.size,
    picker.selected_watched,
    (row, column) => {
      id = picker.watched[row]
      watch_cell(columns[column], station.beacon.channel(id), station.reading(id, now))
    },
  )

  if ui.is_pressed(:delete) or ui.is_pressed(:backspace) {
    picker.unwatch_selected()

    // Otherwise the focus would go back to where it last was, which may be the alarms.
    if picker.watched.is_empty() { ui.focus("search") }
  }

  keys_back_to_search(edit picker, station.beacon)
}

fn keys_back_to_search(edit picker: Picker, beacon: Beacon) {
  if ui.is_pressed(:escape) { ui.focus("search") }

  // Typing always picks a channel, wherever the focus was.
  ui.on_event(event => {
    :key(:char(letter), :plain) = event else return false
    picker.search(beacon, "{letter}")
    ui.focus("search")
    true
  })
}

// The name gives way when there's little room, so that each value keeps all of its digits.
fn column_width(column: Column, picker: Picker, station: Station, now: MonotonicTime) -> ui.Length {
  match column {
    :channel => :fill
    :value => {
      values = picker.watched.filter_map(id => station.reading(id, now)?.value)
      :fixed(widest(column.title, values))
    }
    :unit => :fit
    :limit => :fixed("HIGH".size)
    :age => :fixed("59m59s".size)
    :state => :fixed("overdue".size)
  }
}

fn widest(title: Str, values: [Value]) -> Size {
  var width = title.size
  for value in values { width = max(width, value.text().size) }
  width
}

// An overdue row also says so in words, for a terminal with no colors.
fn watch_cell(column: Column, channel: Channel, reading: Reading?) {
  is_overdue = reading?.is_overdue == true
  style = if is_overdue { grey } else if reading?.outside is not none { red } else { Style {} }
  text: Text = match column {
    :channel => return name_label(letters(channel.name, style))
    :value => if reading is some(heard) { heard.value.text() } else { "-" }
    :unit => channel.unit
    :limit => if reading?.outside is some(side) { side.word } else { "" }
    :age => if reading is some(heard) { age_text(heard.age) } else { "" }
    :state => if reading is none { "waiting" } else if is_overdue { "overdue" } else { "" }
  }

  ui.label(text, style, align: column.align)
}

fn age_text(age: Duration) -> Text {
  seconds = age.seconds()
  if age < 1m {
    "{seconds}s"
  } else if age < 1h {
    "{seconds / 60}m{(seconds % 60).zero_pad(2)}s"
  } else if age < 24h {
    "{seconds / 3600}h{(seconds / 60 % 60).zero_pad(2)}m"
  } else {
    "{seconds / 86_400}d"
  }
}
