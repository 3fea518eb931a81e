// The panel that lists the watched channels.
part of view

// The parts of a watched row, after its name.
table WatchField | column: Column {
  value          | Column { title: "Value", align: :right, width: "Value".size }
  unit           | Column {}
  limit          | Column { width: "HIGH".size, is_status: true }
  age            | Column { title: "Age", align: :right, width: "59m59s".size, is_status: true }
  state          | Column { width: "overdue".size, is_status: true }
}

// The watch list as it's laid out for one pass.
type WatchList { fields: List<WatchField>, table: Table }

fn WatchList.new(picker: Picker, station: Station, now: MonotonicTime, room: Room) -> WatchList {
  // The column for LOW and HIGH takes no room unless it could be needed.
  has_limits = picker.watched.any(id => station.beacon.channel(id).has_limits())
  fields = WatchField.all.filter(field => field != :limit or has_limits)
  var table = Table.new(picker.names, room.columns, fields.map(field => field.column))
  for id in picker.watched {
    (channel, reading) = (station.beacon.channel(id), station.reading(id, now))
    table.make_room(channel.name, fields.map(field => watch_cell(field, channel, reading)))
  }

  WatchList { fields, table }
}

// Returns the rows that the panel needs for its border and the selected row.
fn WatchList.least_rows(self, picker: Picker, station: Station, now: MonotonicTime) -> Size {
  id = picker.watched.get(picker.selected_watched) else return border + 1
  border + @lines(station.beacon.channel(id), station.reading(id, now), max_lines: 1).size
}

fn WatchList.panel(self, edit picker: Picker, station: Station, now: MonotonicTime, area: Area) {
  ui.panel("Watching", :fixed(area.columns), :fixed(area.rows), () => {
    if picker.watched.is_empty() {
      return ui.text("Type part of a channel's name, and press Enter to watch it.", style: hint)
    }

    room = area.list_room()
    (picker.selected_watched, _) = lists.show(
      "watched",
      picker.watched.size,
      picker.selected_watched,
      room,
      @table.heading(),
      row => {
        id = picker.watched[row]
        @lines(station.beacon.channel(id), station.reading(id, now), room.lines)
      },
    )

    watch_list_keys(edit picker, station.beacon)
  })
}

fn watch_list_keys(edit picker: Picker, beacon: Beacon) {
  if ui.is_pressed(:delete) or ui.is_pressed(:backspace) {
    picker.unwatch_selected()

    // Otherwise the focus would go back to where it last was, which may be the alarms.
    if picker.watched.is_empty() { ui.focus("search") }
  }

  keys_back_to_search(edit picker, beacon)
}

fn WatchList.lines(self, channel: Channel, reading: Reading?, max_lines: Size) -> List<Line> {
  name = letters(channel.name, watch_style(reading))
  cells = @fields.map(field => watch_cell(field, channel, reading))
  if @table.one_line(name, cells) is some(line) { return [line] }
  value = watch_cell(:value, channel, reading)
  unit = @table.unit_after([value], watch_cell(:unit, channel, reading))
  @table.spread(name, cells, @table.spread_words([value, unit]), max_lines)
}

fn watch_cell(field: WatchField, channel: Channel, reading: Reading?) -> Run {
  text: Text = match field {
    :value => if reading is some(heard) { heard.value.text() } else { "-" }
    :unit => as_drawn(channel.unit)
    :limit => if reading?.outside is some(side) { side.word } else { "" }
    :age => if reading is some(heard) { age_text(heard.age) } else { "" }
    :state => if reading is some(heard) { overdue_word(heard) } else { "waiting" }
  }

  Run { text, style: watch_style(reading) }
}

fn watch_style(reading: Reading?) -> Style {
  if reading?.is_overdue == true {
    grey
  } else if reading?.outside is not none {
    red
  } else {
    Style {}
  }
}
