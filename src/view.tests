// The helpers for testing the view, and then the tests that span its panels. Each of the view's
// parts has tests of its own, which see these helpers. A Session runs the view with no terminal.
import extra/tui { Frame }
import ./samples {
  at, frame_line, frame_lines, limits_beacon, long_name_endings, long_names_beacon, named_beacon,
  plain_channel, small_beacon,
}
import ./units { Limit, Resolution, Value }

// ---- Driving the screen

const down = "\x1b[B"
const up = "\x1b[A"
const delete = "\x1b[3~"
const backspace = "\x7f"
const escape = "\x1b"
const ctrl_n = "\x0e"

type Screen { session: ui.Session, state: State, station: Station, elapsed: Duration = 0s }

fn Screen.new(size: (Int, Int) = (80, 24)) -> Screen { Screen.of(small_beacon(), size) }

fn Screen.of(beacon: Beacon, size: (Int, Int) = (80, 24)) -> Screen {
  Screen {
    session: ui.Session.new(size, theme),
    state: State.new(beacon),
    station: Station.new(beacon),
  }
}

// A Session never stalls, so each pass is on the screen before the next.
fn Screen.render(edit self) -> Frame {
  with LiveStation = copy @station {
    frame = @session.render((edit provider) => with ui.View = edit provider {
      run_pass(edit @state, is_last_pass_shown: true, at(@elapsed))
    })

    @station = LiveStation.snapshot()
    frame
  }
}

fn Screen.press(edit self, keys: Str) -> Frame {
  @session.send_keys(keys)
  @render()
}

fn Screen.hear(edit self, line: Str) { @station.hear(line, at(@elapsed)) }

fn Screen.hear_all(edit self, frames: Str) {
  for line in frame_lines(frames) { @hear(line) }
}

// ---- Reading the screen

// Returns the lines inside the panel that has this title, without its scrollbar.
fn Screen.panel_lines(edit self, title: Str) -> List<Text> {
  lines = @render().text().lines().map(line => copy line)
  top = lines.find_where(line => line.contains("╭ {title} ")) else return []
  var inside = List<Text>()
  for line in lines[top + 1..] {
    if not line.starts_with("│") { break }
    (left, right) = line.cut_text("││")
    own = if title == "Watching" { right else left } else { left }
    inside.push(own.replace("│", "").replace("┃", "").trim_end())
  }

  inside
}

// Returns the words of each row in the watch list or the alarms, however many lines it takes.
fn Screen.rows_in(edit self, title: Str) -> List<Text> {
  var rows = List<Text>()
  for line in @panel_lines(title) {
    if line.is_empty() or line.starts_with("Channel ") { continue }
    words = line.words().list().join(" ")
    is_continued = line[0] is ' ' | '-' | '0'..='9'
    if is_continued and edit rows.last() is some(row) {
      row.add(" {words}")
    } else {
      rows.push(words)
    }
  }

  rows
}

fn Screen.top_line(edit self) -> Text { @render().text().lines()[0] }

fn Screen.focus(edit self) -> Text {
  _ = @render()
  @session.focused_name() else "nothing"
}

fn Screen.selection(edit self) -> Text { ui.highlighted_text(@render()).words().list().join(" ") }

fn Screen.words_in(edit self, style: Style) -> List<Text> {
  runs = @render().runs().flat_map(row => row.filter(run => run.style.color == style.color))
  runs.flat_map(run => run.text.words().map(word => copy word))
}

fn Screen.grey_words(edit self) -> List<Text> { @words_in(grey) }

fn Screen.match_names(self) -> List<Text> {
  @state.picker.matches.map(id => @station.beacon.channel(id).name)
}

fn watched_after(keys: Str) -> List<Text> {
  var screen = Screen.new()
  _ = screen.press(keys)
  screen.state.picker.watched.map(id => screen.station.beacon.channel(id).name)
}

// ---- Screens and channels to start from

// The battery's voltage is watched and low, and the focus is on its alarm, which has been seen.
fn screen_with_seen_alarm() -> Screen {
  var screen = Screen.of(limits_beacon())
  screen.hear_all("10,0,3300,130")
  _ = screen.press("volt\r\t\t\r")
  expect screen.top_line().contains("1 alarm, 0 new") and screen.focus() == "alarms"
  screen
}

const solar_panels: List<Text> = ["plus_x", "minus_x", "plus_y", "minus_y", "plus_z", "minus_z"]

// The names differ only in the middle.
fn solar_beacon() -> Beacon {
  var beacon = long_names_beacon()
  for position, panel in solar_panels {
    beacon.cycle[0][position].name = "eps_solar_panel_{panel}_temperature"
  }

  beacon
}

const wide_file = """
  \{"frame_period_ms": 60000, "cycle": [
    [\{"name": "wide_counter", "unit": "V", "scale": 2147483647, "offset": 0,
      "resolution": 0.999999999, "high": 1}],
    []
  ]}
  """

const wide_value = "19807040599535671740041015769.616271871"

// The sizes of one channel's parts. Any value above 0 is outside its limit, if it has one.
data Shape { name: u8, unit: u8, is_wide: Bool, raw: Int, scale: i32, places: u8, has_high: Bool }

type Shapes = List<Shape> where 1 <= it.size <= 12

// Each name starts with a letter of its own.
fn Shape.channel(self, position: Size) -> Channel {
  (name_letter, unit_letter) = if @is_wide { ("電", "度") } else { ("n", "u") }
  Channel {
    name: "{Char(u8(97 + position))}{name_letter.repeat(@name % 60)}",
    unit: unit_letter.repeat(@unit % 70),
    scale: @scale,
    offset: 0,
    resolution: Resolution { digits: 999_999_999, places: @places % 80 },
    high: if @has_high { Limit { value: Value { digits: 0, places: 0 } } } else { none },
  }
}

// All of the channels are watched, and have been heard.
fn Screen.watching(shapes: [Shape], size: (Int, Int)) -> Screen {
  channels = List.filled_by(shapes.size, position => shapes[position].channel(position))
  var screen = Screen.of(Beacon { frame_period_ms: 60_000, cycle: [channels] }, size)
  screen.hear(frame_line(0, 0, shapes.map(shape => shape.raw)))
  _ = screen.press("\r".repeat(shapes.size))
  screen
}

// Every channel is watched, and has an alarm.
fn Screen.alarmed(shapes: [Shape], size: (Int, Int)) -> Screen {
  Screen.watching(
    shapes.map(shape => Shape {
      ..shape,
      raw: max(shape.raw, 1),
      scale: max(shape.scale, 1),
      has_high: true,
    }),
    size,
  )
}

// One of the keys or clicks that the screen listens for, or a frame.
type Move = event(choice: u8) | frame(voltage: u8, temperature: u8)
type Moves = List<Move> where it.size <= 30

// ---- Telling which channel a row is

// A name that repeats one letter, but for two marks. It has 60 letters, or up to three fewer.
data Marked { shorter_by: u8, marks: [(u8, u8); 2] }

type MarkedNames = List<Marked> where 2 <= it.size <= 10

fn Marked.name(self, letter: Str, longest: Size) -> Text {
  var spelled: List<Text> = List.filled(longest - @shorter_by % 4, letter)
  for (position, mark) in @marks {
    spelled[position % spelled.size] = ["x", "y", "…", "é", "池"][mark % 5]
  }

  spelled.join("")
}

// Returns whether the name could be the one that's shown, if "…" stands for any text.
fn fits(shown: Str, name: Str) -> Bool {
  (start, some(rest)) = shown.cut_text("…") else return shown == name
  name.starts_with(start)
    and name.size >= start.size
    and List
      .filled_by(name.size - start.size + 1, skipped => start.size + skipped)
      .any(from => name.bytes[from..].utf8() is some(left) and fits(rest, left))
}

// Returns the channels that a row could be. Its name is all that comes before its first value.
fn channels_for(row: Str, all_names: [Text]) -> List<Text> {
  words = row.replace("✓", "").replace("┃", "").words().list()
  end = words.find_where(word => word == "HIGH" or word[0].is_digit()) else words.size
  shown = words[..end].join("")
  if all_names.has(shown) { [shown] } else { all_names.filter(name => fits(shown, name)) }
}

// ---- Tests of the layout and the focus

test "at 80 by 24, the watch list is beside the search, and each list has a heading and then rows" {
  var screen = Screen.of(limits_beacon())
  screen.hear_all("10,0,3300,171")
  lines = screen.press("\r\r").text().lines()
  expect lines[1].starts_with("╭ Channels ") and lines[1].contains("╮╭ Watching ")
  expect screen.panel_lines("Watching")[..3] == [
    "Channel                  Value            Age",
    "battery_voltage          6.600 V  LOW      0s",
    "battery_temp              45.5 °C HIGH     0s",
  ]
  expect screen.panel_lines("Alarms") == [
    "Channel                                           Worst   Now      Since",
    "battery_voltage                              LOW  6.600 6.600 V       0s new",
    "battery_temp                                 HIGH  45.5  45.5 °C      0s new",
  ]
}

test "at 60 by 12, the watch list and the alarms each show a row, and Enter ends the alarm" {
  var screen = Screen.of(limits_beacon(), (60, 12))
  _ = screen.press("boot\r")
  screen.hear_all("10,0,3300,130 11,1,7 12,0,3700,130")
  expect screen.rows_in("Watching") == ["boot_count 7 0s"]
  expect screen.rows_in("Alarms") == ["battery_voltage LOW 6.600 7.400 V 0s new"]
  expect not screen.press("\t\t\r").text().lower_ascii().contains("alarm")
}

test "at 60 by 12, two wide rows take the search's border, and leave its focus and cursor alone" {
  var screen = Screen.of(Beacon.parse(wide_file), (60, 12))
  _ = screen.press("\rwde\x1b[D\x1b[D")
  screen.hear_all("10,0,9223372036854775807 15,1")
  expect screen.press("i").text().lines()[1].starts_with("wide ")
  expect screen.focus() == "search" and screen.state.picker.query == "wide"
  expect screen.rows_in("Watching") == ["wide_counter HIGH 0s overdue {wide_value} V"]
  expect screen.rows_in("Alarms") == ["wide_counter HIGH 0s new Worst {wide_value} V"]
}

test "Tab goes round the search, the watch list and the alarms, skipping an empty list" {
  (keys, frames, round) = each(
    ("", "", "search search search"),
    ("\r", "", "watched search watched"),
    ("", "0,0,1,130", "alarms search alarms"),
    ("\r", "0,0,1,130", "watched alarms search"),
  )
  var screen = Screen.of(limits_beacon(), (each(60, 80), 24)), visited = List<Text>()
  screen.hear_all(frames)
  _ = screen.press(keys)
  for _ in 0..3 {
    _ = screen.press("\t")
    visited.push(screen.focus())
  }

  expect visited.join(" ") == round
}

// ---- Tests of names in all three lists

test "long names can be told apart in the search and in the watch list" {
  var screen = Screen.of(long_names_beacon())
  screen.hear(frame_line(0, 0, List.filled(6, 1300)))
  lines = screen.press("\r".repeat(6)).text().lines()
  for row, ending in long_name_endings {
    expect lines[4 + row].starts_with("│✓ eps_solar…") and lines[4 + row].contains("{ending} ││")
    expect screen.rows_in("Watching")[row].starts_with("eps_solar")
    expect screen.rows_in("Watching")[row].ends_with("{ending} 81.2500 °C HIGH 0s")
  }
}

test "six solar panels can be told apart in the search and in the watch list" {
  var screen = Screen.of(solar_beacon())
  _ = screen.press("\r".repeat(6))
  screen.hear_all("1,0,320,336,352,1300,384,400")
  expect screen.rows_in("Watching") == [
    "…el_plus_x_temperature 20.0000 °C 0s",
    "…l_minus_x_temperature 21.0000 °C 0s",
    "…el_plus_y_temperature 22.0000 °C 0s",
    "…l_minus_y_temperature 81.2500 °C HIGH 0s",
    "…el_plus_z_temperature 24.0000 °C 0s",
    "…l_minus_z_temperature 25.0000 °C 0s",
  ]
  for row, panel in solar_panels {
    expect screen.panel_lines("Channels")[2 + row] == "✓ …{"el_{panel}_temperature".last_bytes(18)}"
  }
}

test "a panel that's watched alone can be told from those that aren't" {
  var screen = Screen.of(solar_beacon())
  _ = screen.press("eps_solar_panel_minus_y_temperature\r")
  screen.hear_all("1,0,320,336,352,1300,384,400")
  expect screen.rows_in("Watching") == ["…l_minus_y_temperature 81.2500 °C HIGH 0s"]
}

test "two names that look alike are told apart, though another comes between them" {
  var screen = Screen.of(named_beacon([
    "eps_solar_panel_x_temperature",
    "eps_solar_panel_x_voltage",
    "eps_solar_panel_y_temperature",
    "obc_board_temperature",
    "radio_board_temperature",
  ]))
  expect screen.panel_lines("Channels")[2..7] == [
    "  …anel_x_temperature",
    "  eps_solar…x_voltage",
    "  …anel_y_temperature",
    "  obc_board…mperature",
    "  radio_boa…mperature",
  ]
}

test "long names can be told apart in the alarm list, beside whole values" {
  var screen = Screen.of(long_names_beacon())
  screen.hear(frame_line(0, 0, List.filled(6, 1300)))
  (time, ending) = each((0s, "°C 0s new"), (1h, "°C overdue 1h00m new"))
  screen.elapsed = time
  rows = screen.rows_in("Alarms")
  expect rows.size == 6 and screen.top_line().contains("6 alarms, 6 new")
  for row, name in long_name_endings {
    expect rows[row].starts_with("eps_solar")
    expect rows[row].ends_with("{name} HIGH 81.2500 81.2500 {ending}")
  }
}

test "from 80 by 24 up, each row of the three lists can only be one channel, which is its own" (
  marked: MarkedNames,
  is_wide: Bool,
  is_longest: Bool,
  length: u8,
  columns: u8,
  rows: u8,
) {
  letter: Str = if is_wide { "電" } else { "n" }
  longest = if is_longest { 60 } else { 4 + length % 57 }
  all_names = Set.of(marked.map(one => one.name(letter, longest))).keys()
  var beacon = named_beacon(all_names)
  for edit channel in beacon.cycle[0] {
    channel.high = Limit { value: Value { digits: 0, places: 0 } }
  }

  var screen = Screen.of(beacon, (80 + columns % 40, 24 + rows % 8))
  screen.hear(frame_line(0, 0, List.filled(all_names.size, 1)))
  _ = screen.press("\r".repeat(all_names.size))
  for title in ["Channels", "Watching", "Alarms"] {
    _ = screen.press(up.repeat(all_names.size))
    for name in all_names {
      expect channels_for(screen.selection(), all_names) == [name]
      in_view = if title == "Channels" {
        screen.panel_lines(title)[2..]
          .join(" ")
          .split_text("✓")
          .filter(row => not row.is_blank())
          .map(row => copy row)
      } else {
        screen.rows_in(title)
      }

      for row in in_view { expect channels_for(row, all_names).size == 1 }
      _ = screen.press(down)
    }

    _ = screen.press("\t")
  }
}

// ---- Tests of a new pass

test "Ctrl-N zeroes the counts wherever the focus is, and keeps the latest frame" {
  var screen = Screen.of(limits_beacon())
  screen.hear_all("10,0,3700,130 11,1,7")
  screen.hear("12,0,3700,130*00000000")
  screen.hear_all("13,5,1")
  expect screen.top_line().ends_with(" 2 good  1 bad  1 don't fit the channel file")
  _ = screen.press(each("", "\r\t") + ctrl_n)
  expect screen.top_line().words().list().join(" ") == "Frame 11, 0s ago 0 good 0 bad"
  screen.hear_all("14,0,3700,130")
  expect screen.top_line().ends_with(" 1 good  0 bad")
}

test "Ctrl-N clears a seen alarm and leaves its list, and the watched row stays red" {
  var screen = screen_with_seen_alarm()
  expect not screen.press(ctrl_n).text().lower_ascii().contains("alarm")
  expect screen.focus() == "search" and screen.top_line().ends_with(" 0 good  0 bad")
  expect screen.words_in(red).join(" ") == "battery_voltage 6.600 V LOW 0s"
}

test "keys that come together with Ctrl-N take effect in their order" {
  var screen = Screen.of(limits_beacon())
  screen.hear_all("10,0,3300,130")
  (keys, focus, query, alarms) = each(
    ("\t\t\r{ctrl_n}boo", "search", "boo", 0),
    ("\t\t\r\t\t\t{ctrl_n}", "search", "", 0),
    ("\t\t\r\t\t{ctrl_n}", "watched", "", 0),
    ("\t\t{ctrl_n}\r", "alarms", "", 1),
  )
  _ = screen.press("volt\r{keys}")
  expect screen.focus() == focus and screen.state.picker.query == query
  expect screen.rows_in("Alarms").size == alarms
}

test "Ctrl-N keeps the new alarms, with the choice on its own or else the one below" {
  var screen = Screen.of(long_names_beacon())
  screen.hear(frame_line(0, 0, List.filled(6, 1300)))
  (keys, chosen) = each(("", "minus_x"), (up, "plus_y"), (down, "minus_x"))
  _ = screen.press("\t\r{down}{down}\r{keys}{ctrl_n}")
  expect screen.top_line().contains("4 alarms, 4 new  0 good")
  expect screen.focus() == "alarms" and screen.selection().contains(chosen)
}

test "greying goes on across Ctrl-N, and so does an age" {
  var screen = Screen.of(limits_beacon())
  screen.hear_all("65534,0,3700,130 65535,1,7 1,1,7")
  screen.elapsed = 9s
  _ = screen.press("volt\r{ctrl_n}")
  expect screen.rows_in("Watching") == ["battery_voltage 7.400 V 9s"]
    and screen.grey_words().is_empty()
  screen.hear_all("3,1,7")
  _ = screen.press(each("", ctrl_n))
  expect screen.grey_words().join(" ") == "battery_voltage 7.400 V 9s overdue"
}

test "after Ctrl-N, a repeated or late frame is counted, and changes nothing else" {
  var screen = screen_with_seen_alarm()
  _ = screen.press(ctrl_n)
  for (frame, counts) in [("10,0,3300,130", " 1 good"), ("8,0,3700,130", " 2 good")] {
    screen.hear_all(frame)
    expect screen.top_line().contains(counts) and screen.rows_in("Alarms").is_empty()
    expect screen.rows_in("Watching") == ["battery_voltage 6.600 V LOW 0s"]
  }
}

test "Ctrl-N leaves the search, its choice, the watch list and the focus alone" {
  var screen = Screen.of(limits_beacon())
  searching = screen.press("boot\rbat{down}").runs()
  expect screen.press(ctrl_n).runs() == searching and screen.focus() == "search"
  expect screen.state.picker.query == "bat" and screen.state.picker.selected_match == 1
  expect screen.top_line().starts_with("Waiting for a frame")
  _ = screen.press("\t{ctrl_n}")
  expect screen.focus() == "watched" and screen.rows_in("Watching") == ["boot_count - waiting"]
}

test "Ctrl-N isn't taken for a step down any list" {
  var screen = Screen.of(long_names_beacon())
  screen.hear(frame_line(0, 0, List.filled(6, 1300)))
  _ = screen.press("\r\r" + each("", "\t{up}", "\t\t"))
  before = copy screen.state
  _ = screen.press(ctrl_n)
  expect screen.state == before and screen.top_line().ends_with(" 0 good  0 bad")
}

test "Ctrl-N is never lost, whatever has come since the last redraw, on any size of screen" (
  moves: Moves,
  columns: u8,
  rows: u8,
) {
  var screen = Screen.of(limits_beacon(), (columns, rows % 40))
  screen.hear_all("0,0,3000,130")
  for index, move in moves {
    focus = screen.focus()
    if screen.session.has_quit() { return }
    match move {
      :event(choice) => {
        events = screen.session.active_events()
        screen.session.send_event(events[choice % events.size])
      }
      :frame(voltage, temperature) => {
        screen.hear_all("{2 * index + 2},0,{3000 + 600 * Int(voltage % 4)},{temperature} 0,9")
        new_count = screen.station.alarms.new_count()
        _ = screen.press(ctrl_n)
        expect screen.station.counts.good == 0 and screen.station.alarms.listed.size == new_count
        expect screen.focus() == if focus == "alarms" and new_count == 0 { "search" } else { focus }
      }
    }
  }
}
