// What the screen shows, and what each key does.
import extra/fuzzy
import extra/term_ui as ui
import extra/tui { Run, Style }
import ./beacon { Beacon }
import ./picker { Picker }

const matched_letter = Style { color: :yellow, bold: true }
const hint = Style { dim: true }

pub fn show(edit picker: Picker, beacon: Beacon) {
  ui.row(height: :fill, () => {
    ui.panel("Channels", width: :percent(30), () => channel_search(edit picker, beacon))
    ui.panel("Watching", width: :fill, () => watch_list(edit picker, beacon))
  })

  if ui.is_pressed(:char('q'), mods: :ctrl, help: "quit") { ui.quit() }
  ui.key_help()
}

fn channel_search(edit picker: Picker, beacon: Beacon) {
  var typed = copy picker.query
  is_submitted = ui.text_input("search", edit typed, placeholder: "Type part of a name")
  if typed != picker.query { picker.search(beacon, typed) }
  if is_submitted { picker.watch_selected(beacon) }

  // The input takes Enter first, so this only lists the key in the help.
  _ = ui.is_pressed(:enter, help: "watch")
  if ui.is_pressed(:escape, help: "clear") { picker.search(beacon, "") }
  if not picker.watched.is_empty() and ui.is_pressed(:tab, help: "watch list") {
    ui.focus("watched")
  }

  ui.separator()
  if picker.matches.is_empty() { return ui.text("No channel matches.", style: hint) }
  picker.selected_match = ui.list(
    "matches",
    picker.matches.size,
    picker.selected_match,
    takes_focus: false,
    row => {
      id = picker.matches[row]
      mark = Run { text: if picker.watched.has(id) { "✓ " } else { "  " } }
      ui.styled_text([mark] + highlighted(beacon.channel(id).name, picker.query), wraps: false)
    },
  )
}

// Returns the name, with the letters that the query matched picked out.
fn highlighted(name: Str, query: Str) -> List<Run> {
  matched_offsets = fuzzy.query(query).match_offsets(name)
  var runs = List<Run>(), offset = 0
  for char in name.chars {
    style = if matched_offsets.has(offset) { matched_letter } else { Style {} }
    runs.push(Run { text: "{char}", style })
    offset += char.utf8_size()
  }

  runs
}

fn watch_list(edit picker: Picker, beacon: Beacon) {
  if picker.watched.is_empty() {
    return ui.text("Type part of a channel's name, and press Enter to watch it.", style: hint)
  }

  picker.selected_watched = ui.list(
    "watched",
    picker.watched.size,
    picker.selected_watched,
    row => ui.label(beacon.channel(picker.watched[row]).name),
  )

  if ui.is_pressed(:delete, help: "remove") or ui.is_pressed(:backspace) {
    picker.unwatch_selected()
  }

  if ui.is_pressed(:tab, help: "search") or ui.is_pressed(:escape) { ui.focus("search") }

  // Typing always picks a channel, wherever the focus was.
  ui.on_event(event => {
    :key(:char(letter), :plain) = event else return false
    picker.search(beacon, "{letter}")
    ui.focus("search")
    true
  })
}
