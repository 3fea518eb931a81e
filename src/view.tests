// A Session runs the view with no terminal.
import extra/tui { Frame }
import ./samples { small_beacon }

const down = "\x1b[B"
const up = "\x1b[A"
const delete = "\x1b[3~"
const escape = "\x1b"

type Screen { session: ui.Session, picker: Picker, beacon: Beacon }

fn Screen.new(size: (Int, Int) = (80, 24)) -> Screen {
  beacon = small_beacon()
  Screen { session: ui.Session.new(size), picker: Picker.new(beacon), beacon }
}

fn Screen.render(edit self) -> Frame {
  @session.render((edit provider) => with ui.View = edit provider { show(edit @picker, @beacon) })
}

fn Screen.press(edit self, keys: Str) -> Frame {
  @session.send_keys(keys)
  @render()
}

fn watched_after(keys: Str) -> List<Text> {
  var screen = Screen.new()
  _ = screen.press(keys)
  screen.picker.watched.map(id => screen.beacon.channel(id).name)
}

test "typing narrows the channels, and Escape brings them back" {
  var screen = Screen.new()
  narrowed = screen.press("batt").text()
  expect narrowed.contains("battery_current") and not narrowed.contains("panel_temp")
  expect screen.press("zz").text().contains("No channel matches.")
  expect screen.press(escape).text().contains("panel_temp")
}

test "Enter watches the best match, once, in the order picked" {
  expect watched_after("temp\rbvolt\rtemp\r") == ["panel_temp", "battery_voltage"]
  expect watched_after("cur batt\r") == ["battery_current"]
  expect watched_after("zz\r").is_empty()
}

test "the arrows choose another match, and typing goes back to the best" {
  expect watched_after("battery{down}\r") == ["battery_current"]
  expect watched_after("batter{down}y\r") == ["battery_voltage"]
}

test "with nothing typed, Enter works down the channels" {
  expect watched_after("{down}\r\r\r\r") == ["battery_current", "panel_temp", "boot_count"]
}

test "Tab and Delete take a channel off the watch list" {
  expect watched_after("\r\r\r\t{up}{delete}") == ["battery_voltage", "panel_temp"]
  expect watched_after("\r\r\t{delete}{delete}{delete}boot\r") == ["boot_count"]
}

test "typing in the watch list starts a search" {
  expect watched_after("boot\r\ttemp\r") == ["boot_count", "panel_temp"]
}

test "the matched letters are picked out" {
  runs = highlighted("°C_panel", "cp").filter(run => run.style == matched_letter)
  expect runs.map(run => run.text) == ["C", "p"]
}

test "no keys watch a channel twice, on any size of screen" (
  choices: List<u8>,
  columns: u8,
  rows: u8,
) {
  var screen = Screen.new((columns, rows))
  _ = screen.render()
  for choice in choices.first_items(40) {
    events = screen.session.active_events()
    screen.session.send_event(events[choice % events.size])
    _ = screen.render()
    expect Set.of(screen.picker.watched).size == screen.picker.watched.size
  }
}
