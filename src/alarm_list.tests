// The alarm list, on the screen. view.tests has the helpers that aren't here, and main.tests tries
// Enter in a stall.
import ./samples { frame_line, limits_beacon, long_names_beacon }

// ---- Helpers

// Returns the alarm in a row, and whether the Alarms panel has that row with its worst value whole.
fn Screen.look_for_alarm(edit self, row: Size) -> (LimitId, Bool) {
  (id, alarm) = @station.alarms.in_row(row)
  words = @selection().words().map(word => copy word)

  // The present value is the same as the worst, but comes after it.
  before_present = words.first_items(words.find("Now") else words.size)
  (id, @focus() == "alarms" and before_present.has(alarm.worst.text()))
}

// ---- What a row shows

test "the panel and the count appear with the first alarm" {
  var screen = Screen.of(limits_beacon())
  screen.hear_all("0,0,3400,80 2,0,4200,170")
  expect not screen.render().text().lower_ascii().contains("alarm")
  screen.hear_all("4,0,3399,79")
  expect screen.top_line().contains("2 alarms, 2 new")
  expect screen.rows_in("Alarms")
    == ["battery_voltage LOW 6.798 6.798 V 0s new", "battery_temp LOW -0.5 -0.5 °C 0s new"]
}

test "an alarm's row has its worst value, the present one, and the time since it was raised" {
  var screen = Screen.of(limits_beacon())
  screen.elapsed = 5s
  screen.hear_all("12,0,3300,130")
  screen.elapsed = 70s
  screen.hear_all("14,0,3250,130 16,0,3700,130")
  expect screen.top_line().contains("1 alarm, 1 new")
  expect screen.rows_in("Alarms") == ["battery_voltage LOW 6.500 7.400 V 1m05s new"]

  screen.elapsed = 340s
  expect screen.rows_in("Alarms") == ["battery_voltage LOW 6.500 7.400 V overdue 5m35s new"]
  expect screen.grey_words() == ["7.400", "overdue"]
}

test "a seen alarm's present value goes overdue at the wrap, in both lists" {
  var screen = Screen.of(limits_beacon())
  screen.hear_all("65534,0,3300,130")
  _ = screen.press("volt\r\t\t\r")
  screen.hear_all("65535,1,7 1,1,7")
  expect screen.grey_words().is_empty() and screen.top_line().contains("1 alarm, 0 new")
  screen.hear_all("3,1,7")
  expect screen.grey_words().join(" ") == "battery_voltage 6.600 V LOW 0s overdue 6.600 overdue"
  expect screen.rows_in("Alarms") == ["battery_voltage LOW 6.600 6.600 V overdue 0s seen"]
}

test "the largest values keep their digits in the alarm list, and the alarm keeps its name" {
  var beacon = limits_beacon()
  beacon.cycle[0][0].scale = each(2, 20, 200, 2000, 20_000, 200_000, i32.max_value())
  var screen = Screen.of(beacon, (each(50, 80), 24))
  screen.hear(frame_line(0, 0, [Int.min_value(), 130]))
  screen.hear(frame_line(2, 0, [Int.min_value() + 1, 130]))
  screen.elapsed = each(0s, 1h)
  words = screen.rows_in("Alarms").join(" ")
  for raw in [Int.min_value(), Int.min_value() + 1] {
    expect words.contains(" {beacon.cycle[0][0].value(raw).text()} ")
  }

  expect words.starts_with("b") and words.contains("ge LOW") and words.contains(" V")
  expect words.contains("new") and words.contains("overdue") == (screen.elapsed == 1h)
}

// ---- The focus and the choice

test "an alarm leaves the focus, the search and its cursor alone" {
  var screen = Screen.of(limits_beacon(), (each(60, 80), 24))
  _ = screen.press("bot\x1b[D")
  screen.hear_all("10,0,3300,130")
  _ = screen.press("o")
  expect screen.state.picker.query == "boot" and screen.session.focused_name() == "search"
}

test "Esc and letters leave the alarms for the search, and Delete does nothing there" {
  var screen = Screen.of(limits_beacon())
  screen.hear_all("0,0,1,130")
  (keys, query) = each((escape, "te"), ("bo", "bo"))
  _ = screen.press("\rte\t\t{delete}{keys}")
  expect screen.focus() == "search" and screen.state.picker.query == query
  expect screen.state.picker.watched.size == 1 and screen.top_line().contains("1 alarm, 1 new")
}

test "marking the last alarm as seen goes back to the search, even from the watch list's side" {
  var screen = Screen.of(limits_beacon())
  screen.hear_all("12,0,3250,130 16,0,3700,130")
  _ = screen.press(each("\t\r", "\r\t\t\r"))
  expect screen.focus() == "search" and not screen.render().text().lower_ascii().contains("alarm")
}

test "letters typed right after marking the last alarm go to the search" {
  var screen = Screen.of(limits_beacon())
  screen.hear_all("12,0,3250,130 16,0,3700,130")
  _ = screen.press("\r\t\t\rboo")
  expect screen.state.picker.query == "boo" and screen.rows_in("Alarms").is_empty()
}

test "unwatching leaves an alarm listed, and doesn't give it the focus" {
  var screen = Screen.of(limits_beacon())
  screen.hear_all("10,0,3300,130")
  _ = screen.press("volt\r\t\t\r\x1b[Z{delete}")
  expect screen.state.picker.watched.is_empty() and screen.focus() == "search"
  expect screen.rows_in("Alarms") == ["battery_voltage LOW 6.600 6.600 V 0s seen"]
}

test "if the chosen alarm goes, the choice moves to the row below, or else to the last" {
  var screen = Screen.of(long_names_beacon())
  screen.hear(frame_line(0, 0, List.filled(6, 1300)))
  _ = screen.press("\t\r{down}{down}\r{down}\r")
  (keys, readings, chosen) = each(
    ("", [0, 1300, 1300, 1300, 1300, 1300], "minus_x"),
    ("", [1300, 1300, 1300, 0, 1300, 1300], "minus_y"),
    (up, [0, 0, 0, 0, 0, 0], "minus_y"),
    ("{down}{down}\r"[..], [1300, 1300, 1300, 1300, 1300, 0], "minus_y"),
  )
  _ = screen.press(keys)
  screen.hear(frame_line(1, 0, readings))
  expect screen.focus() == "alarms" and screen.selection().contains(chosen)
}

test "a frame that ends the only alarm and raises another doesn't empty the list" {
  var screen = Screen.of(limits_beacon())
  (first, second) = each((3300, 4300), (4300, 3300))
  screen.hear_all("10,0,{first},130")
  _ = screen.press("\t\r")
  screen.hear_all("12,0,{second},130")
  expect screen.focus() == "alarms" and screen.selection().ends_with("new")
}

test "the alarm list scrolls, and is at its top whenever the focus is elsewhere" {
  var beacon = long_names_beacon()
  beacon.cycle =
    List.filled_by(40, slot => [Channel { ..beacon.cycle[0][0], name: "probe_{slot}" }])
  var screen = Screen.of(beacon)
  for slot in 0..39 {
    screen.hear_all("{slot},{slot},{1300 + 10 * slot * slot}")
    expect screen.rows_in("Alarms")[0].starts_with("probe_{slot} ")
  }

  _ = screen.press("\t")
  for slot in reverse 0..39 {
    expect screen.selection().starts_with("probe_{slot} ")
    expect not screen.rows_in("Alarms").any(row => row.contains("…"))
    _ = screen.press(down)
  }

  screen.hear_all("39,39,1300")
  expect screen.selection().starts_with("probe_0 ")
  _ = screen.press("\t")
  expect screen.rows_in("Alarms")[0].starts_with("probe_39 ")
  _ = screen.press("\t")
  expect screen.selection().starts_with("probe_39 ")
}

test "a click enters the alarms and chooses one, and the wheel alone doesn't" {
  var screen = Screen.of(limits_beacon())
  screen.hear_all("10,0,3300,171")
  _ = screen.render()
  _ = screen.press("\x1b[<65;5;21M")
  expect screen.focus() == "search" and screen.state.selected_alarm is none
  _ = screen.press("\x1b[<0;5;21M\x1b[<0;5;21m")
  expect screen.selection().starts_with("battery_temp HIGH")
}

// ---- When Enter marks an alarm

test "the choice stays on its alarm as another comes, and Enter marks that one alone" {
  var screen = Screen.of(limits_beacon())
  screen.hear_all("10,0,3300,171")
  _ = screen.press("\t{down}")
  screen.hear_all("12,0,4201,171")
  _ = screen.press("\r")
  expect screen.top_line().contains("3 alarms, 2 new")
  expect screen.rows_in("Alarms") == [
    "battery_voltage HIGH 8.402 8.402 V 0s new",
    "battery_voltage LOW 6.600 8.402 V 0s new",
    "battery_temp HIGH 45.5 45.5 °C 0s seen",
  ]
}

test "if the alarm list empties and refills between two redraws, Enter doesn't mark the new alarm" {
  var screen = Screen.of(limits_beacon())
  screen.hear_all("10,0,3300,130")
  _ = screen.press("\t\r")
  screen.hear_all("14,0,3700,130 16,0,3350,130")
  _ = screen.press("\r")
  expect screen.focus() == "search" and screen.top_line().contains("1 alarm, 1 new")
}

test "with no room for an alarm's row, Enter does nothing" {
  var screen = Screen.of(limits_beacon(), (40, 4))
  screen.hear_all("10,0,3300,130 12,0,3700,130")
  expect not screen.press("\t\r").text().contains("6.600")
  screen.session.resize((80, 24))
  expect screen.top_line().contains("1 alarm, 1 new")
  expect screen.rows_in("Alarms") == ["battery_voltage LOW 6.600 7.400 V 0s new"]
}

test "at any size, Enter marks the chosen alarm exactly if its worst value is whole on the screen" (
  shapes: Shapes,
  first_size: (u8, u8),
  size: (u8, u8),
) {
  var screen = Screen.alarmed(shapes, (first_size.0, first_size.1 % 30))
  _ = screen.press("\t\t")
  screen.session.resize((size.0 % 100, size.1 % 30))
  for row in 0..shapes.size {
    (id, is_shown) = screen.look_for_alarm(row)
    _ = screen.press("\r{down}")
    expect screen.station.alarms.listed.get(id)?.is_seen == is_shown
  }
}

test "from 60 by 12 up, any alarm can be read and marked, unless its value has over 40 digits" (
  shapes: Shapes,
  columns: u8,
  rows: u8,
) {
  var screen = Screen.alarmed(
    shapes.map(shape => Shape { ..shape, places: shape.places % 40 }),
    (60 + columns % 40, 12 + rows % 16),
  )
  _ = screen.press("\t\t")
  for row in 0..shapes.size {
    expect screen.look_for_alarm(row).1
    expect screen.selection()[0] == 97 + row and screen.selection().contains("HIGH")
    _ = screen.press("\r{down}")
  }

  expect screen.station.alarms.new_count() == 0
}

test "only Enter in the alarms marks one, and no frame takes the focus, on any size of screen" (
  moves: Moves,
  columns: u8,
  rows: u8,
) {
  var screen = Screen.of(limits_beacon(), (columns, rows % 40))
  screen.hear_all("0,0,3000,200")
  for index, move in moves {
    (focus, new_count) = (screen.focus(), screen.station.alarms.new_count())
    match move {
      :event(choice) => {
        events = screen.session.active_events()
        event = events[choice % events.size]
        screen.session.send_event(event)
        _ = screen.render()
        most_marked = if focus == "alarms" and event is :key(:enter, _) { 1 } else { 0 }
        expect 0 <= new_count - screen.station.alarms.new_count() <= most_marked
      }
      :frame(voltage, temperature) => {
        screen.hear_all("{2 * index + 2},0,{3000 + 600 * Int(voltage % 4)},{temperature}")
        is_empty = screen.station.alarms.listed.is_empty()
        expect screen.focus() == if focus == "alarms" and is_empty { "search" } else { focus }
      }
    }
  }
}
