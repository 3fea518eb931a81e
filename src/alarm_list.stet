// The panel that lists the alarms.
part of view

// The parts of an alarm's row, after its name.
table AlarmField | column: Column {
  limit          | Column { width: "HIGH".size, is_status: true }
  worst          | Column { title: "Worst", align: :right, width: "Worst".size }
  present        | Column { title: "Now", align: :right, width: "Now".size }
  unit           | Column {}
  overdue        | Column {}
  age            | Column { title: "Since", align: :right, width: "59m59s".size, is_status: true }
  state          | Column { width: "seen".size, is_status: true }
}

// The list as it's laid out for one pass, in the most room that it may take.
type AlarmList { selected: Size, room: Room, table: Table }

// Returns none if there's no panel to show.
fn AlarmList.new(
  edit state: State,
  station: Station,
  now: MonotonicTime,
  room: Room,
) -> AlarmList? {
  alarms = station.alarms

  // A key goes to the panel that was last shown, so one that has just emptied lasts for one more
  // pass.
  if alarms.listed.is_empty() and state.selected_alarm is none { return none }
  selected = follow_selection(edit state, alarms)
  var table = Table.new(state.picker.names, room.columns, AlarmField.all.map(field => field.column))

  // The selected row is always in view, so no others than these can be.
  for row in max(selected - room.lines, 0)..min(selected + room.lines, alarms.listed.size) {
    shown = station.alarm_row(row, now)
    table.make_room(shown.channel.name, alarm_cells(shown))
  }

  AlarmList { selected, room, table }
}

// Returns the rows that the panel takes, with its border and its heading.
fn AlarmList.panel_rows(self, station: Station, now: MonotonicTime) -> Size {
  var lines = 1
  for row in 0..station.alarms.listed.size {
    if lines >= @room.lines { break }
    lines += @lay_out(station.alarm_row(row, now), @room.lines).lines.size
  }

  border + min(lines, @room.lines)
}

// Returns the rows that the panel needs for its border and the selected alarm's worst value.
fn AlarmList.least_rows(self, station: Station, now: MonotonicTime) -> Size {
  if station.alarms.listed.is_empty() { return border }
  border + @lay_out(station.alarm_row(@selected, now), max_lines: 1).worst_line + 1
}

// Returns the alarm that the operator has just marked as seen, if any.
fn AlarmList.panel(
  self,
  edit state: State,
  station: Station,
  now: MonotonicTime,
  area: Area,
) -> LimitId? {
  var seen: LimitId? = none
  ui.panel("Alarms", :fixed(area.columns), :fixed(area.rows), () => {
    room = area.list_room()
    (row, page) = @draw(station, now, room)

    // Each handler that's offered a key takes a pass, and the selection may move on in any of them.
    // So this one comes first.
    is_enter = ui.is_pressed(:enter)
    keys_back_to_search(edit state.picker, station.beacon)
    if station.alarms.listed.is_empty() { return }

    (id, alarm) = station.alarms.in_row(row)
    state.sightings.note_laid_out(@sightings(page, station, now, room))
    if is_enter and state.sightings.enter_marks(alarm, state.selected_alarm) { seen = id }
    state.selected_alarm = if @is_entered(row) { alarm.serial } else { none }
  })

  seen
}

// Returns the row that's now selected, and what's in view.
fn AlarmList.draw(self, station: Station, now: MonotonicTime, room: Room) -> (Size, Page) {
  lists.show(
    "alarms",
    station.alarms.listed.size,
    @selected,
    room,
    @table.heading(),
    row => @lay_out(station.alarm_row(row, now), room.lines).lines,
  )
}

// Returns whether the operator is in the list, now that this row is selected. A click moves the
// selection in one pass, and the focus only after the next.
fn AlarmList.is_entered(self, row: Size) -> Bool {
  has_just_moved = ui.has_changed("selected row", "{@selected}") or row != @selected
  ui.has_focus("alarms") or (row > 0 and has_just_moved)
}

// Returns the alarms on the page whose worst values are whole.
fn AlarmList.sightings(
  self,
  page: Page,
  station: Station,
  now: MonotonicTime,
  room: Room,
) -> List<Sighting> {
  var found = List<Sighting>()
  for offset, lines in page.rows {
    row = page.first + offset
    worst_line = @lay_out(station.alarm_row(row, now), room.lines).worst_line
    if lines.get(worst_line) is some(line) and tui.row_width(line) <= room.columns {
      (_, alarm) = station.alarms.in_row(row)
      found.push(Sighting.of(alarm))
    }
  }

  found
}

// Returns the row to select. If the list has emptied under the operator, it moves the focus too.
fn follow_selection(edit state: State, alarms: Alarms) -> Size {
  serial = state.selected_alarm else return 0
  if not alarms.has_emptied_since(serial) { return alarms.row_for(serial) }
  state.selected_alarm = none
  ui.focus("search")
  0
}

// An alarm's row, and which of its lines has the worst value.
data AlarmLines { lines: List<Line>, worst_line: Size }

fn AlarmList.lay_out(self, row: AlarmRow, max_lines: Size) -> AlarmLines {
  (name, cells) = (letters(row.channel.name), alarm_cells(row))
  if @table.one_line(name, cells) is some(line) {
    return AlarmLines { lines: [line], worst_line: 0 }
  }

  unit = alarm_cell(:unit, row)
  worst = [Run { text: "Worst" }, alarm_cell(:worst, row)]
  style = present_style(row)
  present = [Run { text: "Now", style }, alarm_cell(:present, row)]
  present_unit = @table.unit_after(present, Run { ..unit, style })
  below = @table.spread_words(worst + [@table.unit_after(worst, unit)])
    + @table.spread_words(present + [present_unit, alarm_cell(:overdue, row)])
  lines = @table.spread(name, cells, below, max_lines)
  name_lines = lines.size - below.size
  AlarmLines { lines, worst_line: name_lines + @table.spread_words(worst).size - 1 }
}

fn alarm_cells(row: AlarmRow) -> List<Run> { AlarmField.all.map(field => alarm_cell(field, row)) }

fn alarm_cell(field: AlarmField, row: AlarmRow) -> Run {
  match field {
    :limit => Run { text: row.side.word }
    :worst => Run { text: row.worst.text() }
    :present => Run { text: row.present.value.text(), style: present_style(row) }
    :unit => Run { text: as_drawn(row.channel.unit) }
    :overdue => Run { text: overdue_word(row.present), style: present_style(row) }
    :age => Run { text: age_text(row.age) }
    :state => if row.is_seen { Run { text: "seen" } } else { Run { text: "new", style: warning } }
  }
}

fn present_style(row: AlarmRow) -> Style {
  if row.present.is_overdue { grey } else { Style {} }
}
