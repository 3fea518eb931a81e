// These tests raise alarms as the program does, by giving lines to a station.
import ./samples { at, frame_line, limits_beacon, with_checksum }
import ./station { Station }

// Each frame is written without its checksum, and spaces separate them.
fn hear(edit station: Station, frames: Str, time: Duration = 0s) {
  for body in frames.words() { station.hear(with_checksum(body), at(time)) }
}

fn after(frames: Str) -> Station {
  var station = Station.new(limits_beacon())
  hear(edit station, frames)
  station
}

fn mark_row(edit station: Station, row: Size) { station.mark_seen(station.alarms.in_row(row).0) }

fn rows(station: Station) -> List<Text> {
  List.filled_by(station.alarms.listed.size, row => {
    (id, alarm) = station.alarms.in_row(row)
    state = if alarm.is_seen { "seen" } else { "new" }
    "{station.beacon.channel(id.channel).name} {id.side.word} {alarm.worst.text()} {state}"
  })
}

test "a reading raises an alarm only beyond its limit, and a frame's are in the file's order" {
  var station = after("0,0,3400,80 2,0,4200,170")
  expect station.alarms.raised_count == 0
  hear(edit station, "4,0,3399,79")
  expect rows(station) == ["battery_voltage LOW 6.798 new", "battery_temp LOW -0.5 new"]
}

test "a dip that's over stays listed with its worst value, until it's seen" {
  var station = after("10,0,3700,130 12,0,3250,130 14,0,3300,130 16,0,3700,130")
  expect rows(station) == ["battery_voltage LOW 6.500 new"] and station.alarms.raised_count == 1
  mark_row(edit station, 0)
  expect rows(station).is_empty()
}

test "an alarm that's seen can get worse, and ends when its value is back" {
  var station = after("10,0,3300,130")
  mark_row(edit station, 0)
  hear(edit station, "12,0,3200,130")
  expect rows(station) == ["battery_voltage LOW 6.400 seen"] and station.alarms.raised_count == 1
  hear(edit station, "14,0,3700,130 16,0,3350,130")
  expect rows(station) == ["battery_voltage LOW 6.700 new"] and station.alarms.raised_count == 2
}

test "each limit has its own alarm, and the newest comes first" {
  var station = after("10,0,3300,171 12,0,4201,171")
  mark_row(edit station, 2)
  expect rows(station) == [
    "battery_voltage HIGH 8.402 new",
    "battery_voltage LOW 6.600 new",
    "battery_temp HIGH 45.5 seen",
  ]
}

test "a late frame raises an alarm, but can't end one" {
  var station = after("10,0,3700,130 14,0,3700,130 12,0,3000,130")
  expect rows(station) == ["battery_voltage LOW 6.000 new"]

  hear(edit station, "18,0,3300,130")
  mark_row(edit station, 0)
  hear(edit station, "16,0,3700,130")
  expect rows(station) == ["battery_voltage LOW 6.000 seen"]
}

test "a repeat doesn't raise an alarm again, whether or not its value was ever shown" {
  var station = after(each("12,0,3000,130 14,0,3700,130", "14,0,3700,130 12,0,3000,130"))
  mark_row(edit station, 0)
  hear(edit station, "12,0,3000,130 15,1,7 12,0,3000,130")
  expect rows(station).is_empty() and station.alarms.raised_count == 1
}

test "nor does one across the counter's wrap" {
  var station = after("65534,0,3000,130 0,0,3700,130 1,1,7")
  mark_row(edit station, 0)
  hear(edit station, "65534,0,3000,130")
  expect rows(station).is_empty()
}

test "a late frame with a known counter and other readings counts, once" {
  var station = after("12,0,3000,130 14,0,3700,130")
  mark_row(edit station, 0)
  hear(edit station, "12,0,3100,130")
  expect rows(station) == ["battery_voltage LOW 6.200 new"]
  mark_row(edit station, 0)
  hear(edit station, "12,0,3000,130 12,0,3100,130")
  expect rows(station).is_empty()
}

test "the same counter and readings count again after two cycles, or a restart" {
  var station = after("12,0,3000,130 14,0,3700,130")
  mark_row(edit station, 0)
  (frames, time) = each(("16,0,3700,130", 0s), ("", 270s), ("14,0,3701,130", 0s))
  hear(edit station, "{frames} 12,0,3000,130", time)
  expect rows(station) == ["battery_voltage LOW 6.000 new"]
}

test "another slot's frame is never a repeat" {
  var beacon = limits_beacon()
  beacon.cycle[1] = beacon.cycle[0].map(channel => Channel { ..channel, name: "{channel.name}_2" })
  var station = Station.new(beacon)
  hear(edit station, "12,0,3000,130 12,1,3000,130")
  expect rows(station) == ["battery_voltage_2 LOW 6.000 new", "battery_voltage LOW 6.000 new"]
}

test "a damaged frame, or one that doesn't fit, never raises, changes or ends an alarm" {
  var station = after("10,0,3300,130")
  mark_row(edit station, 0)
  before = copy station.alarms
  readings = each("3000,130", "3700,130", "3300,200")
  station.hear(frame_line(12, 0, [1, 1]).replace("1,1*", "{readings}*"), at(0s))
  hear(edit station, "12,0,{readings},1")
  expect station.alarms == before and station.counts.good == 1
}

test "greying, a restart and the demodulator's exit don't end an alarm" {
  var station = after("100,0,3300,130")
  mark_row(edit station, 0)
  hear(edit station, "101,1,7 109,1,7 1,1,8")
  hear(edit station, "3,1,8", 24h)
  station.note_exit(:exited(1))
  expect rows(station) == ["battery_voltage LOW 6.600 seen"]
}

test "under a negative scale, the worst value is still the furthest outside" {
  var beacon = limits_beacon()
  beacon.cycle[0][0].scale = -2
  var station = Station.new(beacon)
  hear(edit station, "0,0,-3300,130 2,0,-3200,130 4,0,-3250,130")
  hear(edit station, "6,0,-4300,130 8,0,-4400,130 10,0,-4350,130")
  expect rows(station) == ["battery_voltage HIGH 8.800 new", "battery_voltage LOW 6.400 new"]
}
