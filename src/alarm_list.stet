// The panel that lists the alarms.
part of view

table AlarmColumn | title: Str | align: ui.Align {
  channel         | "Channel"  | :left
  limit           | ""         | :left
  worst           | "Worst"    | :right
  present         | "Now"      | :right
  unit            | ""         | :left
  overdue         | ""         | :left
  age             | "Since"    | :right
  state           | ""         | :left
}

// The rows that the border and the headings take, and the columns that the border takes.
const frame_rows = 3
const frame_columns = 2

// If the values would leave less than this for the name, each alarm is spread over three lines.
const min_name_columns = 4

// Returns the alarm that the operator has just marked as seen, if any.
fn alarm_panel(
  edit picker: Picker,
  station: Station,
  now: MonotonicTime,
  columns: Size,
  max_rows: Size,
) -> LimitId? {
  alarms = station.alarms

  // A key goes to the panel that was last shown, so one that has just emptied lasts for one more
  // pass.
  if alarms.listed.is_empty() and picker.selected_alarm is none { return none }
  selected = follow_selection(edit picker, alarms)

  // The selected row is always in view, so no others than these can be.
  (first, end) = (max(selected - max_rows, 0), min(selected + max_rows + 1, alarms.listed.size))
  nearby = List.filled_by(end - first, offset => station.alarm_row(first + offset, now))
  needed = frame_columns + AlarmColumn.all.sum(column => alarm_column_width(column, nearby) + 1)
  is_spread = needed > columns
  lines = if is_spread { 3 * alarms.listed.size } else { alarms.listed.size }

  var seen: LimitId? = none
  ui.panel("Alarms", :fill, :fixed(frame_rows + min(lines, max(max_rows - frame_rows, 1))), () => {
    row = alarm_table(station, now, selected, nearby, is_spread)

    // Each handler that's offered a key takes a pass, and the selection may move on in any of them.
    // So this one comes first.
    is_marked = ui.is_pressed(:enter)
    keys_back_to_search(edit picker, station.beacon)
    if alarms.listed.is_empty() { return }
    (id, alarm) = alarms.in_row(row)

    // If the selected alarm went just as Enter came, the next one mustn't be marked in its place.
    if is_marked and picker.selected_alarm == alarm.serial { seen = id }

    // A click moves the selection in one pass, and the focus only after the next.
    has_just_moved = ui.has_changed("selected row", "{selected}") or row != selected
    is_entered = ui.has_focus("alarms") or (row > 0 and has_just_moved)
    picker.selected_alarm = if is_entered { alarm.serial } else { none }
  })

  seen
}

// Returns the row to select. If the list has emptied under the operator, it moves the focus too.
fn follow_selection(edit picker: Picker, alarms: Alarms) -> Size {
  serial = picker.selected_alarm else return 0
  if alarms.row_for(serial) is some(row) { return row }
  picker.selected_alarm = none
  ui.focus("search")
  0
}

// Returns the selected row.
fn alarm_table(
  station: Station,
  now: MonotonicTime,
  selected: Size,
  nearby: [AlarmRow],
  is_spread: Bool,
) -> Size {
  columns = AlarmColumn.all.filter(column => column == :channel or not is_spread)
  ui.table_list(
    "alarms",
    columns.map(column => ui.TableColumn {
      title: column.title,
      width: if column == :channel { :fill } else { :fixed(alarm_column_width(column, nearby)) },
      align: column.align,
    }),
    station.alarms.listed.size,
    selected,
    (row, column) => {
      shown = station.alarm_row(row, now)
      if is_spread { spread_alarm(shown) } else { alarm_cell(columns[column], shown) }
    },
  )
}

// As in the watch list, the name gives way to the values.
fn alarm_column_width(column: AlarmColumn, rows: [AlarmRow]) -> Size {
  match column {
    :channel => min_name_columns
    :limit => "HIGH".size
    :worst => widest(column.title, rows.map(row => row.worst))
    :present => widest(column.title, rows.map(row => row.present.value))
    :unit => rows.map(row => tui.display_width(row.channel.unit)).max() else 0
    :overdue => if rows.any(row => row.present.is_overdue) { "overdue".size } else { 0 }
    :age => "59m59s".size
    :state => "seen".size
  }
}

fn alarm_cell(column: AlarmColumn, row: AlarmRow) {
  match column {
    :channel => name_label(letters(row.channel.name))
    :limit => ui.label(row.side.word)
    :worst => ui.label(row.worst.text(), align: column.align)
    :present => ui.label(row.present.value.text(), present_style(row), column.align)
    :unit => ui.label(row.channel.unit)
    :overdue => ui.label(overdue_word(row), present_style(row))
    :age => ui.label(age_text(row.age), align: column.align)
    :state => if row.is_seen { ui.label("seen") } else { ui.label("new", warning) }
  }
}

fn spread_alarm(row: AlarmRow) {
  first_line: List<AlarmColumn> = [:channel, :limit, :age, :state]
  ui.row(gap: 1, () => for column in first_line { alarm_cell(column, row) })
  unit = row.channel.unit
  ui.text("  Worst {row.worst.text()} {unit}")
  ui.text("  Now {row.present.value.text()} {unit} {overdue_word(row)}", present_style(row))
}

fn present_style(row: AlarmRow) -> Style {
  if row.present.is_overdue { grey } else { Style {} }
}

fn overdue_word(row: AlarmRow) -> Str {
  if row.present.is_overdue { "overdue" } else { "" }
}

fn alarm_count(alarms: Alarms) {
  if alarms.listed.is_empty() { return }
  new_count = alarms.new_count()
  style = if new_count > 0 { warning } else { Style {} }
  noun = if alarms.listed.size == 1 { "alarm" } else { "alarms" }
  ui.label("{alarms.listed.size} {noun}, {new_count} new", style)
}
