// These tests raise alarms as the program does, by giving lines to a station.
import ./samples { at, frame_line, frame_lines, limits_beacon }
import ./station { Station }

fn hear(edit station: Station, frames: Str, time: Duration = 0s) {
  for line in frame_lines(frames) { station.hear(line, at(time)) }
}

fn after(frames: Str) -> Station {
  var station = Station.new(limits_beacon())
  hear(edit station, frames)
  station
}

fn mark_row(edit station: Station, row: Size) { station.mark_seen(station.alarms.in_row(row).0) }

fn rows(station: Station) -> List<Text> {
  List.filled_by(station.alarms.listed.size, row => {
    (id, alarm) = station.alarms.in_row(row)
    state = if alarm.is_seen { "seen" } else { "new" }
    "{station.beacon.channel(id.channel).name} {id.side.word} {alarm.worst.text()} {state}"
  })
}

test "a reading raises an alarm only beyond its limit, and a frame's are in the file's order" {
  var station = after("0,0,3400,80 2,0,4200,170")
  expect station.alarms.raised_count == 0
  hear(edit station, "4,0,3399,79")
  expect rows(station) == ["battery_voltage LOW 6.798 new", "battery_temp LOW -0.5 new"]
}

test "a dip that's over stays listed with its worst value, until it's seen" {
  var station = after("10,0,3700,130 12,0,3250,130 14,0,3300,130 16,0,3700,130")
  expect rows(station) == ["battery_voltage LOW 6.500 new"] and station.alarms.raised_count == 1
  mark_row(edit station, 0)
  expect rows(station).is_empty()
}

test "an alarm that's seen can get worse, and ends when its value is back" {
  var station = after("10,0,3300,130")
  mark_row(edit station, 0)
  hear(edit station, "12,0,3200,130")
  expect rows(station) == ["battery_voltage LOW 6.400 seen"] and station.alarms.raised_count == 1
  hear(edit station, "14,0,3700,130 16,0,3350,130")
  expect rows(station) == ["battery_voltage LOW 6.700 new"] and station.alarms.raised_count == 2
}

test "each limit has its own alarm, and the newest comes first" {
  var station = after("10,0,3300,171 12,0,4201,171")
  mark_row(edit station, 2)
  expect rows(station) == [
    "battery_voltage HIGH 8.402 new",
    "battery_voltage LOW 6.600 new",
    "battery_temp HIGH 45.5 seen",
  ]
}

test "a late frame raises an alarm, but can't end one" {
  var station = after("10,0,3700,130 14,0,3700,130 12,0,3000,130")
  expect rows(station) == ["battery_voltage LOW 6.000 new"]

  hear(edit station, "18,0,3300,130")
  mark_row(edit station, 0)
  hear(edit station, "16,0,3700,130")
  expect rows(station) == ["battery_voltage LOW 6.000 seen"]
}

test "a repeat doesn't raise an alarm again, whether or not its value was ever shown" {
  var station = after(each("12,0,3000,130 14,0,3700,130", "14,0,3700,130 12,0,3000,130"))
  mark_row(edit station, 0)
  hear(edit station, "12,0,3000,130 15,1,7 12,0,3000,130")
  expect rows(station).is_empty() and station.alarms.raised_count == 1
}

test "a repeat from before the counter's wrap doesn't raise an alarm again" {
  var station = after("65534,0,3000,130 0,0,3700,130 1,1,7")
  mark_row(edit station, 0)
  hear(edit station, "65534,0,3000,130")
  expect rows(station).is_empty()
}

test "a late frame with a known counter and other readings counts, once" {
  var station = after("12,0,3000,130 14,0,3700,130")
  mark_row(edit station, 0)
  hear(edit station, "12,0,3100,130")
  expect rows(station) == ["battery_voltage LOW 6.200 new"]
  mark_row(edit station, 0)
  hear(edit station, "12,0,3000,130 12,0,3100,130")
  expect rows(station).is_empty()
}

test "the same counter and readings count again after two cycles, or a restart" {
  var station = after("12,0,3000,130 14,0,3700,130")
  mark_row(edit station, 0)
  (frames, time) = each(("16,0,3700,130", 0s), ("", 270s), ("14,0,3701,130", 0s))
  hear(edit station, "{frames} 12,0,3000,130", time)
  expect rows(station) == ["battery_voltage LOW 6.000 new"]
}

test "another slot's frame is never a repeat" {
  var beacon = limits_beacon()
  beacon.cycle[1] = beacon.cycle[0].map(channel => Channel { ..channel, name: "{channel.name}_2" })
  var station = Station.new(beacon)
  hear(edit station, "12,0,3000,130 12,1,3000,130")
  expect rows(station) == ["battery_voltage_2 LOW 6.000 new", "battery_voltage LOW 6.000 new"]
}

test "a damaged frame, or one that doesn't fit, never raises, changes or ends an alarm" {
  var station = after("10,0,3300,130")
  mark_row(edit station, 0)
  before = copy station.alarms
  readings = each("3000,130", "3700,130", "3300,200")
  station.hear(frame_line(12, 0, [1, 1]).replace("1,1*", "{readings}*"), at(0s))
  hear(edit station, "12,0,{readings},1")
  expect station.alarms == before and station.counts.good == 1
}

test "greying, a restart and the demodulator's exit don't end an alarm" {
  var station = after("100,0,3300,130")
  mark_row(edit station, 0)
  hear(edit station, "101,1,7 109,1,7 1,1,8")
  hear(edit station, "3,1,8", 24h)
  station.note_exit(:exited(1))
  expect rows(station) == ["battery_voltage LOW 6.600 seen"]
}

test "under a negative scale, the worst value is still the furthest outside" {
  var beacon = limits_beacon()
  beacon.cycle[0][0].scale = -2
  var station = Station.new(beacon)
  hear(edit station, "0,0,-3300,130 2,0,-3200,130 4,0,-3250,130")
  hear(edit station, "6,0,-4300,130 8,0,-4400,130 10,0,-4350,130")
  expect rows(station) == ["battery_voltage HIGH 8.800 new", "battery_voltage LOW 6.400 new"]
}

test "a new pass clears a seen alarm in silence, and only a further reading raises it again" {
  var station = after("10,0,3300,130")
  mark_row(edit station, 0)
  expect station.take_ring()
  station.start_pass()
  hear(edit station, each("", "11,1,7", "10,0,3300,130", "8,0,3700,130"))
  expect rows(station).is_empty() and not station.take_ring()

  hear(edit station, each("12,0,3350,130", "8,0,3350,130"))
  expect rows(station) == ["battery_voltage LOW 6.700 new"] and station.take_ring()
}

test "a new pass keeps the alarms that haven't been seen, over or not, and the ring that's due" {
  var station = after("10,0,3300,171 12,0,4201,171")
  mark_row(edit station, 2)
  station.start_pass()
  expect rows(station) == ["battery_voltage HIGH 8.402 new", "battery_voltage LOW 6.600 new"]
  expect station.take_ring()
}

// A model of README.md's rules for alarms and for a new pass, on `limits_beacon`. It knows each
// frame's true number, forgets no frame, and has its limits as raw readings.
type Model {
  heard: List<(Int, List<Int>)> = [],
  // The newest comes first.
  alarms: List<ModelAlarm> = [],
  raised_count: Int = 0,
}

data ModelAlarm { position: Size, is_low: Bool, worst: Int, is_seen: Bool = false }

const safe_readings = [(3400, 4200), (80, 170)]

// How far a reading is outside a limit, which isn't above 0 if it's within it.
fn excess(position: Size, is_low: Bool, raw: Int) -> Int {
  if is_low { safe_readings[position].0 - raw } else { raw - safe_readings[position].1 }
}

fn Model.hear(edit self, number: Int, readings: List<Int>) {
  if @heard.has((number, readings)) { return }
  @heard.push((number, readings))
  var raised = List<ModelAlarm>()
  for position, raw in readings {
    for is_low in [true, false] {
      if excess(position, is_low, raw) <= 0 { continue }
      if edit @alarms.first_where(it => it.position == position and it.is_low == is_low)
          is some(alarm) {
        alarm.worst = if is_low { min(alarm.worst, raw) } else { max(alarm.worst, raw) }
      } else {
        raised.push(ModelAlarm { position, is_low, worst: raw })
      }
    }
  }

  @raised_count += raised.size
  @alarms = raised + @alarms
  @end_alarms()
}

fn Model.end_alarms(edit self) {
  (_, present) = @heard.max_by(((number, _)) => number) else return
  @alarms.retain(it => not it.is_seen or excess(it.position, it.is_low, present[it.position]) > 0)
}

fn Model.rows(self) -> List<Text> {
  @alarms.map(alarm => {
    channel = limits_beacon().cycle[0][alarm.position]
    (word, state) =
      (if alarm.is_low { "LOW" } else { "HIGH" }, if alarm.is_seen { "seen" } else { "new" })
    "{channel.name} {word} {channel.value(alarm.worst).text()} {state}"
  })
}

// The beacon's next frame, an earlier one that's late or repeated, or a key.
type Step =
  | next(Levels)
  | lost
  | damaged(Levels)
  | again(behind: u8, Levels)
  | mark(row: u8)
  | new_pass

type Steps = List<Step> where it.size <= 60
data Levels { voltage: u8, temperature: u8 }

fn Levels.readings(self) -> List<Int> {
  [[3399, 3000, 3400, 4200, 4201, 4500][@voltage % 6], [130, 79, 80, 171][@temperature % 4]]
}

test "the alarms are the model's, whatever is lost, late, repeated, marked or cleared" (
  before_wrap: u8,
  steps: Steps,
) {
  var station = Station.new(limits_beacon()), model = Model {}
  var next = 65_536 - 2 * Int(before_wrap % 8), latest: Int? = none
  for step in steps {
    raised_before = model.raised_count
    match step {
      :next(levels) => {
        is_first_slot = next % 2 == 0
        readings: List<Int> = if is_first_slot { levels.readings() } else { [7] }
        station.hear(frame_line(u16.wrap(next), next % 2, readings), at(0s))
        if is_first_slot { model.hear(next, readings) }
        (latest, next) = (next, next + 1)
      }
      :lost => next += 1
      :damaged(levels) => {
        station.hear(
          frame_line(u16.wrap(next), 0, levels.readings()).replace(",0,", ",00,"),
          at(0s),
        )
      }
      :again(behind, levels) => if latest is some(last) {
        number = last - last % 2 - 2 * Int(behind % 2)

        // With other readings than the present ones, this would be a restart.
        readings = if model.heard.max_by(((heard, _)) => heard) is some((newest, present))
            and newest == number {
          copy present
        } else {
          levels.readings()
        }

        station.hear(frame_line(u16.wrap(number), 0, readings), at(0s))
        model.hear(number, readings)
      }
      :mark(row) => if not model.alarms.is_empty() {
        mark_row(edit station, row % model.alarms.size)
        model.alarms[row % model.alarms.size].is_seen = true
        model.end_alarms()
      }
      :new_pass => {
        station.start_pass()
        model.alarms = model.alarms.filter(alarm => not alarm.is_seen)
      }
    }

    expect rows(station) == model.rows()
    expect station.take_ring() == (model.raised_count > raised_before)
  }
}

// This needs no model, so it takes any counters, slots and silences, restarts included.
test "a value that's shown outside a limit always has its alarm" (
  frames: List<(u8, Bool, Levels, u8)>,
) {
  var station = Station.new(limits_beacon()), time = 0s
  for (counter, is_marked, levels, wait) in frames.first_items(60) {
    if wait % 8 == 0 { time += 5m }
    station.hear(frame_line(u16.wrap(65_532 + Int(counter % 8)), 0, levels.readings()), at(time))
    if is_marked {
      for id in station.alarms.listed.keys() { station.mark_seen(id) }
    }

    for channel in station.beacon.channel_ids() {
      side = station.reading(channel, at(time))?.outside else continue
      expect station.alarms.listed.has(LimitId { channel, side })
    }
  }
}
