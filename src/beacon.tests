import ./samples { channel_file, small_beacon }

fn problem_with(text: Str) -> Text {
  _ = Beacon.parse(text) catch e { return "{e}" }
  "none"
}

test "channels are listed in the order of the file" {
  beacon = small_beacon()
  expect beacon.channel_ids().map(id => beacon.channel(id).name)
    == ["battery_voltage", "battery_current", "panel_temp", "boot_count"]
  expect beacon.channel(ChannelId { slot: 1, position: 0 }).value(131).text() == "25.5"
}

test "a resolution keeps every digit that the file gives it" {
  resolution = each("0.10", "0.0625", "50", "9.99999999", "0.000000000000000000000123456789")
  beacon = Beacon.parse(channel_file.replace("0.001", resolution))
  expect "{beacon.channel(ChannelId { slot: 0, position: 0 }).resolution}" == resolution
}

test "a mistake in the file is refused, with where it is" {
  (right, wrong, message) = each(
    (`"scale": 5`, `"scale": 0.5`, "cycle[1][0].scale"),
    (`"scale": 5`, `"scale": 2147483648`, "cycle[1][0].scale"),
    (`"offset": -400, `, "", "cycle[1][0].offset"),
    (`"unit": "V"`, `"units": "V"`, "units"),
    ("0.001", "0", "must be a number above 0"),
    ("1000", "0", "frame_period_ms"),
    ("boot_count", " ", "can't be blank"),
    ("boot_count", "panel_temp", "two channels are named panel_temp"),
  )
  expect problem_with(channel_file.replace(right, wrong)).contains(message)
}

test "a file needs a slot and a channel" {
  expect problem_with(`{"frame_period_ms": 1, "cycle": []}`).contains("1 to 16,384 slots")
  expect problem_with(`{"frame_period_ms": 1, "cycle": [[], []]}`) == "it has no channels"
}
