// A small beacon that the tests share. It has three slots, so its cycle doesn't divide the
// counter's range.
import crc
import ./beacon { Beacon }

pub const channel_file = """
  \{"frame_period_ms": 1000, "cycle": [
    [\{"name": "battery_voltage", "unit": "V", "scale": 2, "offset": 0, "resolution": 0.001},
     \{"name": "battery_current", "unit": "mA", "scale": 1, "offset": -2048, "resolution": 1}],
    [\{"name": "panel_temp", "unit": "°C", "scale": 5, "offset": -400, "resolution": 0.1}],
    [\{"name": "boot_count", "scale": 1, "offset": 0, "resolution": 1}]
  ]}
  """

pub fn small_beacon() -> Beacon {
  Beacon.parse(channel_file) catch _ { panic("the sample is valid") }
}

pub fn with_checksum(body: Str) -> Text { "{body}*{Int(crc.crc32(0, body)).hex(8)}" }

pub fn frame_line(counter: u16, slot: Size, readings: [Int]) -> Text {
  var body = "{counter},{slot}"
  for raw in readings { body.add(",{raw}") }
  with_checksum(body)
}

// The time that's this long after the test's start.
pub fn at(elapsed: Duration) -> MonotonicTime { MonotonicTime.distant_past() + elapsed }
