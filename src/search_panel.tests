// The search, on the screen. view.tests has the helpers.
import ./samples { named_beacon }

test "typing narrows the channels, and Escape brings them back" {
  var screen = Screen.new()
  narrowed = screen.press("batt").text()
  expect narrowed.contains("battery_current") and not narrowed.contains("panel_temp")
  expect screen.press("zz").text().contains("No channel matches.")
  expect screen.press(escape).text().contains("panel_temp")
}

test "Enter watches the best match, once, in the order picked" {
  expect watched_after("temp\rbvolt\rtemp\r") == ["panel_temp", "battery_voltage"]
  expect watched_after("cur batt\r") == ["battery_current"]
  expect watched_after("zz\r").is_empty()
}

test "a whole name is the first match, and Enter watches it" {
  cells: List<Text> = [
    "Battery 1 Cell 1", "Battery 1 Cell 2", "Battery 2 Cell 1", "Battery 2 Cell 2",
  ]
  var screen = Screen.of(named_beacon(cells))
  screen.hear_all("1,0,11,12,21,22")
  _ = screen.press(each("Battery 2 Cell 2", " Battery 2 Cell 2  "))
  expect screen.match_names() == ["Battery 2 Cell 2", "Battery 1 Cell 2", "Battery 2 Cell 1"]
  _ = screen.press("\rbattery 2 cell 1\r")
  expect screen.rows_in("Watching") == ["Battery 2 Cell 2 22 0s", "Battery 2 Cell 1 21 0s"]
}

test "a whole name comes before one that differs by case" {
  var screen = Screen.of(named_beacon(["T1", "t1"]))
  screen.hear_all("1,0,1,2")
  _ = screen.press("t1")
  expect screen.match_names() == ["t1", "T1"]
  _ = screen.press("\r")
  expect screen.rows_in("Watching") == ["t1 2 0s"]
}

test "the arrows choose another match, and typing goes back to the best" {
  expect watched_after("battery{down}\r") == ["battery_current"]
  expect watched_after("batter{down}y\r") == ["battery_voltage"]
}

test "with nothing typed, Enter works down the channels" {
  expect watched_after("{down}\r\r\r\r") == ["battery_current", "panel_temp", "boot_count"]
}

test "the matched letters are picked out" {
  runs = highlighted("°C_panel", "cp").filter(run => run.style == matched_letter)
  expect runs.map(run => run.text) == ["C", "p"]
}

test "the search and its focus survive the panels being stacked" {
  var screen = Screen.new()
  _ = screen.press("boot\rte")
  screen.session.resize((50, 24))
  expect screen.press("mp\r").text().contains("Ctrl-Q quit")
  expect screen.state.picker.watched.map(id => id.slot) == [2, 1]
}

test "no keys watch a channel twice, on any size of screen" (
  choices: List<u8>,
  columns: u8,
  rows: u8,
) {
  var screen = Screen.new((columns, rows))
  _ = screen.render()
  for choice in choices.first_items(40) {
    events = screen.session.active_events()
    screen.session.send_event(events[choice % events.size])
    _ = screen.render()
    expect Set.of(screen.state.picker.watched).size == screen.state.picker.watched.size
  }
}
