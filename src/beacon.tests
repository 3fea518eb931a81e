import ./samples { channel_file, limits_beacon, limits_file, small_beacon }

fn problem_with(text: Str) -> Text {
  _ = Beacon.parse(text) catch e { return "{e}" }
  "none"
}

test "channels are listed in the order of the file" {
  beacon = small_beacon()
  expect beacon.channel_ids().map(id => beacon.channel(id).name)
    == ["battery_voltage", "battery_current", "panel_temp", "boot_count"]
  expect beacon.channel(ChannelId { slot: 1, position: 0 }).value(131).text() == "25.5"
}

test "a resolution keeps every digit that the file gives it" {
  resolution = each("0.10", "0.0625", "50", "9.99999999", "0.000000000000000000000123456789")
  beacon = Beacon.parse(channel_file.replace("0.001", resolution))
  expect "{beacon.channel(ChannelId { slot: 0, position: 0 }).resolution}" == resolution
}

test "a mistake in the file is refused, with where it is" {
  (right, wrong, message) = each(
    (`"scale": 5`, `"scale": 0.5`, "cycle[1][0].scale"),
    (`"scale": 5`, `"scale": 2147483648`, "cycle[1][0].scale"),
    (`"offset": -400, `, "", "cycle[1][0].offset"),
    (`"unit": "V"`, `"units": "V"`, "units"),
    ("0.001", "0", "must be a number above 0"),
    ("1000", "0", "frame_period_ms"),
    ("boot_count", " ", "can't be blank"),
    ("boot_count", "panel_temp", "two channels are named panel_temp"),
  )
  expect problem_with(channel_file.replace(right, wrong)).contains(message)
}

test "a file needs a slot and a channel" {
  expect problem_with(`{"frame_period_ms": 1, "cycle": []}`).contains("1 to 16,384 slots")
  expect problem_with(`{"frame_period_ms": 1, "cycle": [[], []]}`) == "it has no channels"
}

test "a limit keeps every digit that the file gives it" {
  low = each("8.4", "8.40", "0", "-0.45", "0.12345678901234567", "-999999999999999999")
  beacon = Beacon.parse(limits_file.replace("6.8", each(low, " {low}\n")))
  expect beacon.cycle[0][0].low?.value.text() == low
}

test "a limit that isn't a plain decimal number is refused" {
  low = each("1e-3", "1.0E0", "true", "null", `"6.8"`, "[6.8]")
  problem = problem_with(limits_file.replace("6.8", low))
  expect problem.contains("cycle[0][0].low") and problem.contains("must be a decimal number")
}

test "a limit with 19 digits is refused, counting its zeros" {
  low = each("0.123456789012345678", "6.800000000000000000", "-1000000000000000000")
  expect problem_with(limits_file.replace("6.8", low)).contains("at most 18 digits")
}

test "a limit is refused if JSON doesn't allow it as a number" {
  low = each("6.", ".5", "+6", "06")
  expect problem_with(limits_file.replace("6.8", low)).contains("syntax error at line 3")
}

test "a low above the high is refused, with the channel's name" {
  low = each("8.5", "9", "8.40000000000000001")
  expect problem_with(limits_file.replace("6.8", low))
    == "the low of battery_voltage is above its high"
}

test "a value that equals a limit is within it" {
  (position, raw, sides) = each(
    (0, 3399, "LOW"),
    (0, 3400, ""),
    (0, 4200, ""),
    (0, 4201, "HIGH"),
    (1, 79, "LOW"),
    (1, 80, ""),
    (1, 170, ""),
    (1, 171, "HIGH"),
  )
  channel = limits_beacon().cycle[0][position]
  outside = Side.all.filter(side => channel.is_outside(side, channel.value(raw)))
  expect outside.map(side => side.word).join(" ") == sides
}
