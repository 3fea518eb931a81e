// A Session runs the view with no terminal.
import extra/tui { Frame }
import ./samples { at, frame_line, small_beacon }

const down = "\x1b[B"
const up = "\x1b[A"
const delete = "\x1b[3~"
const escape = "\x1b"

type Screen { session: ui.Session, picker: Picker, station: Station, elapsed: Duration = 0s }

fn Screen.new(size: (Int, Int) = (80, 24)) -> Screen {
  beacon = small_beacon()
  Screen {
    session: ui.Session.new(size, theme),
    picker: Picker.new(beacon),
    station: Station.new(beacon),
  }
}

fn Screen.render(edit self) -> Frame {
  @session.render((edit provider) => with ui.View = edit provider {
    show(edit @picker, @station, at(@elapsed))
  })
}

fn Screen.press(edit self, keys: Str) -> Frame {
  @session.send_keys(keys)
  @render()
}

fn Screen.hear(edit self, line: Str) { @station.hear(line, at(@elapsed)) }

// Returns the words in one row of the watch list.
fn Screen.watch_row(edit self, row: Size) -> Text {
  panel = @render().text().lines()[3 + row].cut_text("││").1 else panic("there are two panels")
  panel.replace("│", "").words().list().join(" ")
}

fn Screen.grey_words(edit self) -> List<Text> {
  runs = @render().runs().flat_map(row => row.filter(run => run.style.color == grey.color))
  runs.flat_map(run => run.text.words().map(word => copy word))
}

fn watched_after(keys: Str) -> List<Text> {
  var screen = Screen.new()
  _ = screen.press(keys)
  screen.picker.watched.map(id => screen.station.beacon.channel(id).name)
}

test "typing narrows the channels, and Escape brings them back" {
  var screen = Screen.new()
  narrowed = screen.press("batt").text()
  expect narrowed.contains("battery_current") and not narrowed.contains("panel_temp")
  expect screen.press("zz").text().contains("No channel matches.")
  expect screen.press(escape).text().contains("panel_temp")
}

test "Enter watches the best match, once, in the order picked" {
  expect watched_after("temp\rbvolt\rtemp\r") == ["panel_temp", "battery_voltage"]
  expect watched_after("cur batt\r") == ["battery_current"]
  expect watched_after("zz\r").is_empty()
}

test "the arrows choose another match, and typing goes back to the best" {
  expect watched_after("battery{down}\r") == ["battery_current"]
  expect watched_after("batter{down}y\r") == ["battery_voltage"]
}

test "with nothing typed, Enter works down the channels" {
  expect watched_after("{down}\r\r\r\r") == ["battery_current", "panel_temp", "boot_count"]
}

test "Tab and Delete take a channel off the watch list" {
  expect watched_after("\r\r\r\t{up}{delete}") == ["battery_voltage", "panel_temp"]
  expect watched_after("\r\r\t{delete}{delete}{delete}boot\r") == ["boot_count"]
}

test "typing in the watch list starts a search" {
  expect watched_after("boot\r\ttemp\r") == ["boot_count", "panel_temp"]
}

test "the matched letters are picked out" {
  runs = highlighted("°C_panel", "cp").filter(run => run.style == matched_letter)
  expect runs.map(run => run.text) == ["C", "p"]
}

test "a watched channel shows its value, its unit and its age" {
  var screen = Screen.new()
  screen.hear(frame_line(65_535, 0, [3712, 2000]))
  screen.elapsed = 2s
  expect screen.press("volt\rtemp\r").text().contains("Frame 65535, 2s ago")
  expect screen.watch_row(0) == "battery_voltage 7.424 V 2s"
  expect screen.watch_row(1) == "panel_temp - °C waiting"
}

test "only an overdue row is grey, until its next good frame" {
  var screen = Screen.new()
  _ = screen.press(each("volt\rtemp\r", "temp\rvolt\r", "temp\rvolt\r\t"))
  screen.hear(frame_line(65_535, 0, [3712, 2000]))
  screen.elapsed = 4s
  screen.hear(frame_line(3, 1, [130]))
  screen.elapsed = 6499ms
  expect screen.grey_words().is_empty()
  screen.elapsed = 6500ms
  expect screen.grey_words() == ["battery_voltage", "7.424", "V", "6s", "overdue"]
  expect not screen.render()
    .runs()
    .any(row => row.any(run => run.style.color == grey.color and run.style.bold))
  screen.elapsed = 9s
  screen.hear(frame_line(8, 0, [3700, 2000]))
  expect screen.grey_words().is_empty()
}

test "a long value keeps its digits on a narrow screen" {
  var screen = Screen.new((each(50, 60, 80), 10))
  screen.hear(frame_line(0, 0, [Int.min_value(), 0]))
  expect screen.press("volt\r").text().contains("-18446744073709551.616")
}

test "the search and its focus survive the panels being stacked" {
  var screen = Screen.new()
  _ = screen.press("boot\rte")
  screen.session.resize((50, 24))
  expect screen.press("mp\r").text().contains("Ctrl-Q quit")
  expect screen.picker.watched.map(id => id.slot) == [2, 1]
}

test "the top line counts the frames that weren't used" {
  var screen = Screen.new()
  for line in ["noise", "more noise", frame_line(0, 9, [])] { screen.hear(line) }
  expect screen.render().text().contains("0 good  2 bad  1 don't fit the channel file")
}

test "an age is shown in its largest units" {
  expect [59_999ms, 1m, 3599s, 61m, 23h + 59m, 49h].map(age_text)
    == ["59s", "1m00s", "59m59s", "1h01m", "23h59m", "2d"]
}

test "no keys watch a channel twice, on any size of screen" (
  choices: List<u8>,
  columns: u8,
  rows: u8,
) {
  var screen = Screen.new((columns, rows))
  _ = screen.render()
  for choice in choices.first_items(40) {
    events = screen.session.active_events()
    screen.session.send_event(events[choice % events.size])
    _ = screen.render()
    expect Set.of(screen.picker.watched).size == screen.picker.watched.size
  }
}
