// A small beacon that the tests share. It has three slots, so its cycle doesn't divide the
// counter's range.
import crc
import ./beacon { Beacon, Channel, PeriodMs }
import ./units { Limit, Resolution, Value }

pub const channel_file = """
  \{"frame_period_ms": 1000, "cycle": [
    [\{"name": "battery_voltage", "unit": "V", "scale": 2, "offset": 0, "resolution": 0.001},
     \{"name": "battery_current", "unit": "mA", "scale": 1, "offset": -2048, "resolution": 1}],
    [\{"name": "panel_temp", "unit": "°C", "scale": 5, "offset": -400, "resolution": 0.1}],
    [\{"name": "boot_count", "scale": 1, "offset": 0, "resolution": 1}]
  ]}
  """

pub fn small_beacon() -> Beacon {
  Beacon.parse(channel_file) catch _ { panic("the sample is valid") }
}

// The voltage is twice its raw reading in mV, and a raw 80 is 0.0 °C, with 0.5 °C for each step.
pub const limits_file = """
  \{"frame_period_ms": 60000, "cycle": [
    [\{"name": "battery_voltage", "unit": "V", "scale": 2, "offset": 0, "resolution": 0.001,
      "low": 6.8, "high": 8.4},
     \{"name": "battery_temp", "unit": "°C", "scale": 5, "offset": -400, "resolution": 0.1,
      "low": -0.45, "high": 45}],
    [\{"name": "boot_count", "scale": 1, "offset": 0, "resolution": 1}]
  ]}
  """

pub fn limits_beacon() -> Beacon {
  Beacon.parse(limits_file) catch _ { panic("the sample is valid") }
}

pub const long_name_endings: List<Text> = [
  "plus_x", "plus_y", "plus_z", "minus_x", "minus_y", "minus_z",
]

// One slot has six channels whose names differ only at the end. A raw 1300 is above their high.
pub fn long_names_beacon() -> Beacon {
  channels = long_name_endings.map(ending => Channel {
    name: "eps_solar_panel_temperature_{ending}",
    unit: "°C",
    scale: 1,
    offset: 0,
    resolution: Resolution { digits: 625, places: 4 },
    high: Limit { value: Value { digits: 80, places: 0 } },
  })

  Beacon { frame_period_ms: 60_000, cycle: [channels] }
}

// A channel whose value is its raw reading.
pub fn plain_channel(name: Str) -> Channel {
  Channel { name, scale: 1, offset: 0, resolution: Resolution { digits: 1, places: 0 } }
}

// One slot has a plain channel for each name.
pub fn named_beacon(names: [Text]) -> Beacon {
  Beacon { frame_period_ms: 60_000, cycle: [names.map(name => plain_channel(name))] }
}

// Each slot has two channels, whose values are their raw readings.
pub fn plain_beacon(slot_count: Size, frame_period_ms: PeriodMs) -> Beacon {
  resolution = Resolution { digits: 1, places: 0 }
  cycle = List.filled_by(slot_count, slot => ["a", "b"].map(letter => Channel {
    name: "{letter}{slot}",
    scale: 1,
    offset: 0,
    resolution,
  }))

  Beacon { frame_period_ms, cycle }
}

pub fn with_checksum(body: Str) -> Text { "{body}*{Int(crc.crc32(0, body)).hex(8)}" }

// Returns the lines for frames that are written without their checksums, with spaces between them.
pub fn frame_lines(frames: Str) -> List<Text> { frames.words().map(body => with_checksum(body)) }

pub fn frame_line(counter: u16, slot: Size, readings: [Int]) -> Text {
  var body = "{counter},{slot}"
  for raw in readings { body.add(",{raw}") }
  with_checksum(body)
}

// The time that's this long after the test's start.
pub fn at(elapsed: Duration) -> MonotonicTime { MonotonicTime.distant_past() + elapsed }
