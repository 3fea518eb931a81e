// The panel in which the operator searches for a channel.
part of view

const matched_letter = Style { color: :yellow, bold: true }

fn search_panel(edit picker: Picker, beacon: Beacon, area: Area) {
  // The component keeps the focus and the cursor as the border comes and goes.
  search_frame(area, () => {
    ui.component("picker", () => channel_search(edit picker, beacon, area.list_room()))
  })
}

fn search_frame(area: Area, children: fn()) {
  if area.rows >= layout.min_search_rows {
    ui.panel("Channels", :fixed(area.columns), :fixed(area.rows), children)
  } else {
    ui.column(:fixed(area.columns), :fixed(area.rows), children)
  }
}

fn channel_search(edit picker: Picker, beacon: Beacon, room: Room) {
  var typed = copy picker.query
  is_submitted = ui.text_input("search", edit typed, placeholder: "Type part of a name")
  if typed != picker.query { picker.search(beacon, typed) }
  if is_submitted { picker.watch_selected(beacon) }
  if ui.is_pressed(:escape) { picker.search(beacon, "") }

  ui.separator()
  if picker.matches.is_empty() { return ui.text("No channel matches.", style: hint) }

  // The input and the separator have taken two lines.
  left = Room { ..room, lines: max(room.lines - 2, 0) }
  (picker.selected_match, _) = lists.show(
    "matches",
    picker.matches.size,
    picker.selected_match,
    left,
    takes_focus: false,
    row => match_lines(picker, beacon, picker.matches[row], left),
  )
}

fn match_lines(picker: Picker, beacon: Beacon, id: ChannelId, room: Room) -> List<Line> {
  name = highlighted(beacon.channel(id).name, picker.query)
  var lines = picker.names.lines(name, max(room.columns - 2, 0), room.lines)
  for index, edit line in lines {
    line.insert(0, Run { text: if index == 0 and picker.watched.has(id) { "✓ " } else { "  " } })
  }

  lines
}

// Returns a run for each letter of the name, with those that the query matched picked out.
fn highlighted(name: Str, query: Str) -> List<Run> {
  matched_offsets = fuzzy.query(query).match_offsets(as_drawn(name))
  var runs = letters(name), offset = 0
  for edit run in runs {
    end = offset + run.text.size
    if matched_offsets.any(matched => offset <= matched < end) { run.style = matched_letter }
    offset = end
  }

  runs
}

// The other two panels call this.
fn keys_back_to_search(edit picker: Picker, beacon: Beacon) {
  if ui.is_pressed(:escape) { ui.focus("search") }

  // Typing always picks a channel, wherever the focus was.
  ui.on_event(event => {
    :key(:char(letter), :plain) = event else return false
    picker.search(beacon, "{letter}")
    ui.focus("search")
    true
  })
}
