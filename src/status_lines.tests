// The lines above and below the panels. view.tests has the helpers.
import ./samples { frame_line, limits_beacon, long_names_beacon }

test "the top line counts the frames that weren't used" {
  var screen = Screen.new()
  for line in ["noise", "more noise", frame_line(0, 9, [])] { screen.hear(line) }
  expect screen.render().text().contains("0 good  2 bad  1 don't fit the channel file")
}

test "the count of alarms has room on the top line, whatever else is there" {
  var screen = Screen.of(long_names_beacon())
  screen.hear_all("65535,0,1300,1300,1300,1300,1300,1300 0,9")
  screen.elapsed = 59m
  expect screen.top_line().contains("6 alarms, 6 new  1 good  0 bad  1 don't fit the channel file")
}

test "the line above the help says if the demodulator was killed, and the values stay" {
  var screen = Screen.of(limits_beacon())
  screen.hear_all("10,0,3700,130")
  screen.station.note_message("usb error")
  screen.station.note_exit(:killed(9))
  expect screen.press("volt\r").text().lines()[22]
    == "The demodulator was killed by signal 9. usb error"
  expect screen.rows_in("Watching") == ["battery_voltage 7.400 V 0s"]
}

test "the help line is whole in 80 columns, wherever the focus is" {
  var screen = Screen.of(limits_beacon())
  screen.hear_all("10,0,3300,130")
  (keys, help) = each(
    ("", "Enter watch  Esc clear  Tab alarms"),
    ("volt\r", "Enter watch  Esc clear  Tab watch list"),
    ("volt\r\t", "Delete remove  Tab alarms"),
    ("volt\r\t\t", "Enter mark as seen  Tab search"),
  )
  expect screen.press(keys).text().lines()[23] == "Ctrl-Q quit  ↑↓ choose  {help}  Ctrl-N new pass"
}
