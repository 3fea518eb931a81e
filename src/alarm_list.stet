// The panel that lists the alarms.
part of view

table AlarmColumn | title: Str | align: ui.Align {
  channel         | "Channel"  | :left
  limit           | ""         | :left
  worst           | "Worst"    | :right
  present         | "Now"      | :right
  unit            | ""         | :left
  overdue         | ""         | :left
  age             | "Since"    | :right
  state           | ""         | :left
}

// The rows that the border and the headings take, and the columns that the border takes.
const frame_rows = 3
const frame_columns = 2

// If the values would leave less than this for the name, each alarm is spread over three lines.
const min_name_columns = 4

fn alarm_panel(station: Station, now: MonotonicTime, columns: Size, max_rows: Size) {
  count = station.alarms.listed.size
  if count == 0 { return }

  nearby = List.filled_by(min(max_rows + 1, count), row => station.alarm_row(row, now))
  needed = frame_columns + AlarmColumn.all.sum(column => alarm_column_width(column, nearby) + 1)
  is_spread = needed > columns
  headings = (if is_spread { AlarmColumn.all[..1] } else { AlarmColumn.all[..] }).map(
    column => ui.TableColumn {
      title: column.title,
      width: if column == :channel { :fill } else { :fixed(alarm_column_width(column, nearby)) },
      align: column.align,
    }
  )

  lines = if is_spread { 3 * count } else { count }
  height = frame_rows + min(lines, max(max_rows - frame_rows, 1))
  ui.panel("Alarms", :fill, :fixed(height), () => {
    _ = ui.table_list("alarms", headings, count, 0, takes_focus: false, (row, column) => {
      shown = station.alarm_row(row, now)
      if is_spread { spread_alarm(shown) } else { alarm_cell(AlarmColumn.all[column], shown) }
    })
  })
}

// As in the watch list, the name gives way to the values.
fn alarm_column_width(column: AlarmColumn, rows: [AlarmRow]) -> Size {
  match column {
    :channel => min_name_columns
    :limit => "HIGH".size
    :worst => widest(column.title, rows.map(row => row.worst))
    :present => widest(column.title, rows.map(row => row.present.value))
    :unit => rows.map(row => tui.display_width(row.channel.unit)).max() else 0
    :overdue => if rows.any(row => row.present.is_overdue) { "overdue".size } else { 0 }
    :age => "59m59s".size
    :state => "seen".size
  }
}

fn alarm_cell(column: AlarmColumn, row: AlarmRow) {
  match column {
    :channel => name_label(letters(row.channel.name))
    :limit => ui.label(row.side.word)
    :worst => ui.label(row.worst.text(), align: column.align)
    :present => ui.label(row.present.value.text(), present_style(row), column.align)
    :unit => ui.label(row.channel.unit)
    :overdue => ui.label(overdue_word(row), present_style(row))
    :age => ui.label(age_text(row.age), align: column.align)
    :state => if row.is_seen { ui.label("seen") } else { ui.label("new", warning) }
  }
}

fn spread_alarm(row: AlarmRow) {
  first_line: List<AlarmColumn> = [:channel, :limit, :age, :state]
  ui.row(gap: 1, () => for column in first_line { alarm_cell(column, row) })
  unit = row.channel.unit
  ui.text("  Worst {row.worst.text()} {unit}")
  ui.text("  Now {row.present.value.text()} {unit} {overdue_word(row)}", present_style(row))
}

fn present_style(row: AlarmRow) -> Style {
  if row.present.is_overdue { grey } else { Style {} }
}

fn overdue_word(row: AlarmRow) -> Str {
  if row.present.is_overdue { "overdue" } else { "" }
}

fn alarm_count(alarms: Alarms) {
  if alarms.listed.is_empty() { return }
  new_count = alarms.new_count()
  style = if new_count > 0 { warning } else { Style {} }
  ui.label("{alarms.listed.size.with_noun("alarm", "alarms")}, {new_count} new", style)
}
