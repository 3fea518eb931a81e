// The watch list, on the screen. view.tests has the helpers that aren't here.
import ./samples { at, frame_line, limits_beacon, plain_channel }

// ---- Helpers

// The one channel is watched, and has been heard.
fn screen_with_channel(name: Str, unit: Str) -> Screen {
  channel = Channel { ..plain_channel(name), unit }
  var screen = Screen.of(Beacon { frame_period_ms: 60_000, cycle: [[channel]] })
  _ = screen.press("\r")
  screen.hear_all("1,0,5")
  screen
}

// The word is the text, or else its start and an ellipsis.
fn is_cut_from(word: Str, text: Str) -> Bool {
  word == text or (word.strip_suffix("…") is some(start) and text.starts_with(start))
}

// Checks every row in view, and that the chosen one is among them.
fn Screen.expect_complete_rows(edit self) {
  (rows, line_count) = (@rows_in("Watching"), @panel_lines("Watching").size)
  top = @render().text().lines().first_where(line => line.contains("╭ Watching"))
    else panic("it's there")
  list_columns = tui.display_width(top.cut_text("╭ Watching").1 else "") + " Watching".size - 2
  expect rows.any(row => row[0] == 97 + @state.picker.selected_watched)
  for row in rows {
    expect 'a' <= row[0] <= 'l'
    id = @state.picker.watched[row[0] - 97]
    channel = @station.beacon.channel(id)
    reading = @station.reading(id, at(@elapsed)) else panic("it has been heard")
    words = row.words().list()
    expect words[0] == channel.name or tui.display_width(words[0].replace("…", "")) >= 12
    value = reading.value.text()
    if value.size <= list_columns {
      expect words.has(value)
    } else {
      expect words.any(word => word.size > list_columns and is_cut_from(word, value))
    }

    expect words.has(age_text(reading.age)) and words.has("overdue") == reading.is_overdue
    expect words.has("HIGH") == (reading.outside is not none)

    // A value that fills its line leaves its unit to a third, which a short list may not have.
    is_crowded_out = value.size > list_columns - 6 and line_count == 2
    expect channel.unit.is_empty()
      or is_crowded_out
      or words.any(word => is_cut_from(word, channel.unit))
  }
}

type Action = watch(channel: u8) | unwatch(row: u8) | hear(raw: u8) | lose
type Actions = List<Action> where it.size <= 24

// The value and unit of one of the sample's channels, if its raw reading is 1000 + `raw` + its
// position.
fn expected_value(channel: Size, raw: u8) -> Text {
  match channel {
    0 => "2.{(2 * Int(raw)).zero_pad(3)} V"
    1 => "{Int(raw) - 1047} mA"
    2 => "{460 + Int(raw) / 2}.{raw % 2 * 5} °C"
    else => "{1000 + Int(raw)}"
  }
}

// Takes each action on the screen and in a model, and compares every row after each one.
fn check_rows(actions: [Action]) {
  names = ["battery_voltage", "battery_current", "panel_temp", "boot_count"]
  slots = [0, 0, 1, 2]
  var screen = Screen.new(), watched = List<Size>(), sent = 0
  var newest: List<(Int, u8)?> = List.filled(3, none)
  for action in actions {
    match action {
      :watch(channel) => {
        _ = screen.press("{names[channel % 4]}\r")
        watched.push_unique(channel % 4)
      }
      :unwatch(choice) => if not watched.is_empty() {
        row = choice % watched.size
        _ = screen.press("\t{up.repeat(4)}{down.repeat(row)}{delete}{escape}")
        _ = watched.remove(row)
      }
      :hear(raw) => {
        readings = List.filled_by(slots.count(slot => slot == sent % 3), at => 1000 + Int(raw) + at)
        screen.hear(frame_line(u16.wrap(65_533 + sent), sent % 3, readings))
        newest[sent % 3] = (sent, raw)
      }
      :lose => {}
    }

    if action is :hear(_) | :lose { (sent, screen.elapsed) = (sent + 1, 1s * (sent + 1)) }
    rows = screen.rows_in("Watching")
    var grey_rows = List<Text>()
    for row, channel in watched {
      shown = rows[row]
      (heard, raw) = newest[slots[channel]] else {
        expect shown.starts_with("{names[channel]} -") and shown.ends_with("waiting")
        continue
      }

      live = "{names[channel]} {expected_value(channel, raw)} {sent - heard}s"
      is_overdue = sent - heard > 6
      expect shown == if is_overdue { "{live} overdue" } else { live }
      if is_overdue { grey_rows.push(shown) }
    }

    expect screen.grey_words().join(" ") == grey_rows.join(" ")
  }
}

// ---- What a row shows

test "a watched channel shows its value, its unit and its age" {
  var screen = Screen.new()
  screen.hear(frame_line(65_535, 0, [3712, 2000]))
  screen.elapsed = 2s
  expect screen.press("volt\rtemp\r").text().contains("Frame 65535, 2s ago")
  expect screen.rows_in("Watching") == ["battery_voltage 7.424 V 2s", "panel_temp - °C waiting"]
}

test "an age is shown in its largest units" {
  expect [59_999ms, 1m, 3599s, 61m, 23h + 59m, 49h].map(age_text)
    == ["59s", "1m00s", "59m59s", "1h01m", "23h59m", "2d"]
}

test "only an overdue row is grey, until its next good frame" {
  var screen = Screen.new()
  _ = screen.press(each("volt\rtemp\r", "temp\rvolt\r", "temp\rvolt\r\t"))
  screen.hear(frame_line(65_535, 0, [3712, 2000]))
  screen.elapsed = 4s
  screen.hear(frame_line(3, 1, [130]))
  screen.elapsed = 6499ms
  expect screen.grey_words().is_empty()
  screen.elapsed = 6500ms
  expect screen.grey_words() == ["battery_voltage", "7.424", "V", "6s", "overdue"]
  expect not screen.render()
    .runs()
    .any(row => row.any(run => run.style.color == grey.color and run.style.bold))
  screen.elapsed = 9s
  screen.hear(frame_line(8, 0, [3700, 2000]))
  expect screen.grey_words().is_empty()
}

test "a row that's outside a limit is red and says which, and keeps the word once it's grey" {
  var screen = Screen.of(limits_beacon())
  _ = screen.press("volt\rtemp\r")
  (raw, row) = each((3300, "6.600 V LOW"), (4201, "8.402 V HIGH"))
  screen.hear(frame_line(10, 0, [raw, 170]))
  expect screen.words_in(red).join(" ").contains("battery_voltage {row} 0s")
  expect screen.rows_in("Watching")[1] == "battery_temp 45.0 °C 0s"
    and not screen.words_in(red).has("45.0")

  screen.hear(frame_line(15, 1, [7]))
  expect screen.grey_words().join(" ").starts_with("battery_voltage {row} 0s overdue")

  screen.hear(frame_line(16, 0, [3400, 170]))
  expect screen.rows_in("Watching")[0] == "battery_voltage 6.800 V 0s"
  expect not screen.words_in(red).has("battery_voltage")
}

test "each row shows its own channel's value, age and greying" (actions: Actions) {
  check_rows(actions)
}

test "the rows of all four channels show their own values as they go grey and are removed" {
  watching: List<Action> = [:watch(3), :watch(1), :watch(2), :watch(0)]
  cycle: List<Action> = [:hear(1), :hear(2), :hear(3)]
  fading: List<Action> = [:lose, :hear(4), :lose, :lose, :lose, :lose, :hear(5)]
  check_rows(watching + cycle + fading + [:unwatch(each(0, 1, 2, 3)), :unwatch(0)] + cycle)
}

test "control characters in a name and a unit are shown as plain ones, and harm nothing else" {
  var screen = screen_with_channel("a\tb", "m\x1b[2JV")
  var plain = screen_with_channel("a b", "m?[2JV")
  expect screen.rows_in("Watching") == ["a b 5 m?[2JV 0s"]
  expect screen.render().text() == plain.render().text()
}

// ---- Rows that are too wide

test "a long value keeps its digits on a narrow screen" {
  var screen = Screen.new((each(50, 60, 80), 10))
  screen.hear(frame_line(0, 0, [Int.min_value(), 0]))
  expect screen.press("volt\r").text().contains("-18446744073709551.616")
}

test "a value that can't fit ends in an ellipsis, so it never passes for another" {
  var screen = Screen.new((each(10..=40), 10))
  screen.hear(frame_line(0, 0, [Int.min_value(), 0]))
  text = screen.press("volt\r").text().replace("│", " ")
  shown = text.words().first_where(word => word.starts_with("-1")) else panic("there's no value")
  whole = "-18446744073709551.616"
  expect shown == whole or (shown.strip_suffix("…") is some(start) and whole.starts_with(start))
}

test "a long unit leaves every row its name" {
  var beacon = limits_beacon()
  beacon.cycle[1].push(Channel {
    ..plain_channel("onboard_clock"),
    unit: "seconds since 1970-01-01",
  })

  var screen = Screen.of(beacon)
  _ = screen.press("\r\r\r\r")
  screen.hear_all("10,0,3700,130 11,1,7,1799330000 15,1,7,1799330240")
  expect screen.rows_in("Watching") == [
    "battery_voltage 7.400 V 0s overdue",
    "battery_temp 25.0 °C 0s overdue",
    "boot_count 7 0s",
    "onboard_clock 0s 1799330240 seconds since 1970-01-01",
  ]
  expect screen.grey_words().join(" ") == screen.rows_in("Watching")[..2].join(" ")
}

test "a wide value leaves its row the name, the limit, the age and the word overdue" {
  var screen = Screen.of(Beacon.parse(wide_file))
  _ = screen.press("\r")
  screen.hear_all("10,0,9223372036854775807 15,1")
  expect screen.rows_in("Watching") == ["wide_counter HIGH 0s overdue {wide_value} V"]
}

test "from 60 by 12 up, each watched row in view has all its parts, whatever their sizes" (
  shapes: Shapes,
  columns: u8,
  rows: u8,
  seconds: u16,
) {
  var screen = Screen.watching(shapes, (60 + columns % 60, 12 + rows % 24))
  screen.elapsed = 1s * seconds
  _ = screen.press("\t")
  for key in [up, down] {
    for _ in shapes {
      screen.expect_complete_rows()
      _ = screen.press(key)
    }
  }
}

// ---- Keys and clicks

test "Tab and Delete take a channel off the watch list" {
  expect watched_after("\r\r\r\t{up}{delete}") == ["battery_voltage", "panel_temp"]
  expect watched_after("\r\r\t{delete}{delete}{delete}boot\r") == ["boot_count"]
}

test "Backspace takes a channel off too, and the help line follows the focus" {
  var screen = Screen.of(limits_beacon())
  searching = "Ctrl-Q quit  ↑↓ choose  Enter watch  Esc clear  Ctrl-N new pass"
  expect screen.render().text().lines()[23] == searching
  expect screen.press("\r\r\r\t").text().lines()[23]
    == "Ctrl-Q quit  ↑↓ choose  Delete remove  Tab search  Ctrl-N new pass"
  _ = screen.press("{up}{backspace}")
  expect screen.rows_in("Watching") == ["battery_voltage - V waiting", "boot_count - waiting"]
  expect screen.press(backspace.repeat(2)).text().lines()[23] == searching
  expect screen.state.picker.watched.is_empty() and screen.focus() == "search"
}

test "a click on a row's second line chooses that row" {
  var beacon = limits_beacon()
  unit = "seconds since 1970-01-01 00:00:00 UTC, without leap seconds"
  beacon.cycle[1].insert(0, Channel { ..plain_channel("onboard_clock"), unit })
  var screen = Screen.of(beacon)
  _ = screen.press("\r\r\r\r")
  screen.hear_all("10,0,3700,130 11,1,1799330000,7")
  expect screen.render()
    .text()
    .lines()[6]
    .contains("1799330000 seconds since 1970-01-01 00:00:00 UTC, …")
  _ = screen.press("\x1b[<0;35;7M\x1b[<0;35;7m{delete}")
  expect screen.rows_in("Watching")
    == ["battery_voltage 7.400 V 0s", "battery_temp 25.0 °C 0s", "boot_count 7 0s"]
}

test "typing in the watch list starts a search" {
  expect watched_after("boot\r\ttemp\r") == ["boot_count", "panel_temp"]
}
