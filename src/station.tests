import ./beacon { PeriodMs }
import ./samples { at, frame_line, plain_beacon, small_beacon, with_checksum }

fn Station.values(self) -> List<Text> {
  @beacon.channel_ids().map(id => (@reading(id, at(0s)).map(shown => shown.value.text())) else "-")
}

fn after_first_frame() -> Station {
  var station = Station.new(small_beacon())
  station.hear(frame_line(7, 0, [3712, 2000]), at(0s))
  station
}

test "a good frame gives values to its own slot's channels" {
  var station = after_first_frame()
  expect station.values() == ["7.424", "-48", "-", "-"]
  station.hear(frame_line(9, 2, [12]), at(0s))
  expect station.values() == ["7.424", "-48", "-", "12"] and station.counts == Counts { good: 2 }
}

test "no frame is lost at the counter's wrap, whichever slot it's for" {
  first = each(65_530..=65_536)
  var station = Station.new(small_beacon())
  for n in 0..9 {
    id = ChannelId { slot: n % 3, position: 0 }
    readings = List.filled(station.beacon.cycle[id.slot].size, n)
    station.hear(frame_line(u16.wrap(first + n), id.slot, readings), at(1s * n))
    value = station.beacon.channel(id).value(n)
    expect station.reading(id, at(1s * n)) == Reading { value, age: 0s, is_overdue: false }
  }
}

test "a late frame isn't taken for a repeat of one from a lap of the counter ago" {
  var station = Station.new(plain_beacon(5, 1000))
  station.hear(line_for(0, 5), at(0s))
  now = at(65_541s + each(-1h, 0s, 1h))  // The clocks may have drifted apart.
  for number in [65_541, 65_535] { station.hear(line_for(number, 5), now) }
  reading = station.reading(ChannelId { slot: 0, position: 0 }, now)
  expect reading
    == Reading { value: Value { digits: 655_350, places: 0 }, age: 0s, is_overdue: false }
}

test "a beacon that restarts after every cycle still has each reading shown" {
  var station = Station.new(plain_beacon(3, 1000))
  for second in 0..12 {
    slot = second % 3
    station.hear(frame_line(u16(slot), slot, [second, 0]), at(1s * second))
    expect station.reading(ChannelId { slot, position: 0 }, at(1s * second))
      == Reading { value: Value { digits: second, places: 0 }, age: 0s, is_overdue: false }
  }
}

test "a damaged frame is only counted" {
  var station = after_first_frame()
  station.hear(frame_line(10, 0, [3713, 2000]).replace("3713", "9713"), at(3s))
  expect station.telemetry == after_first_frame().telemetry
  expect station.counts == Counts { good: 1, bad_checksum: 1 }
}

test "a frame that doesn't fit the channel file is only counted" {
  var station = after_first_frame()
  station.hear(with_checksum(each("10,0,1", "10,0,1,2,3", "10,3,1", "10,0,1,x")), at(3s))
  expect station.telemetry == after_first_frame().telemetry
  expect station.counts == Counts { good: 1, misfit: 1 }
}

test "an overlong line, a message and an exit leave the values alone" {
  var station = after_first_frame()
  station.hear(frame_line(8, 1, [130]), at(1s))
  before = copy station.telemetry
  station.hear_overlong_line()
  station.note_message(frame_line(9, 2, [12]))
  station.note_exit(:exited(1))
  expect station.telemetry == before and station.counts == Counts { good: 2, bad_checksum: 1 }
}

test "a new pass zeroes the counts, and keeps the values, the message and the exit" {
  var station = after_first_frame()
  for line in ["noise", frame_line(8, 9, [])] { station.hear(line, at(1s)) }
  station.note_message("usb error")
  station.note_exit(:exited(1))
  station.start_pass()
  expect station.counts == Counts { good: 0, bad_checksum: 0, misfit: 0 }
  expect station.telemetry == after_first_frame().telemetry
  expect station.message == "usb error" and station.exit_status == :exited(1)
}

test "a long message is cut between two characters" {
  var station = after_first_frame()
  station.note_message("€".repeat(2000))
  expect station.message == "€".repeat(1365)
}

test "a frame for a slot with no channels still moves the cycle on" {
  var beacon = small_beacon()
  beacon.cycle[1] = []
  var station = Station.new(beacon)
  station.hear(frame_line(0, 0, [1, 2]), at(0s))
  station.hear(frame_line(7, 1, []), at(1s))
  reading = station.reading(ChannelId { slot: 0, position: 0 }, at(2s))
  expect reading is some(Reading { age: 2s, is_overdue: true, .. })
}

// Plays the frames from `first` to `last` of a beacon whose slot is its counter modulo the number
// of slots. Unless that divides 65,536, it cuts one cycle short at the wrap, against README.md's
// format.
fn Station.hear_modulo(edit self, first: Int, last: Int, losing_slot: Int? = none) {
  for number in first..=last {
    counter = u16.wrap(number)
    slot = counter % @beacon.cycle.size
    if slot != losing_slot {
      @hear(frame_line(counter, slot, [number, 0]), at(1s * number))
    }
  }
}

fn Station.is_grey(self, slot: Size, time: Duration) -> Bool {
  @reading(ChannelId { slot, position: 0 }, at(time))?.is_overdue == true
}

test "a cycle that's cut short at the wrap loses no frame and greys no value" {
  slot_count = each(1..=7)
  var station = Station.new(plain_beacon(slot_count, 1000))
  for number in 65_500..65_570 {
    station.hear_modulo(number, number)
    id = ChannelId { slot: number % 65_536 % slot_count, position: 0 }
    expect station.reading(id, at(1s * number))?.value.digits == number
    expect every slot in 0..slot_count { not station.is_grey(slot, 1s * number + 999ms) }
  }
}

// With three slots, counters 65535 and 0 are both for slot 0.
test "across a short cycle, a value greys two full cycles after its frame" {
  (slot, last_heard, goes_grey) = each(
    (1, 65_527, 65_533),  // Before the wrap, that's at its second miss.
    (1, 65_530, 65_536),  // One frame before its second miss.
    (1, 65_533, 65_539),  // The same.
    (2, 65_534, 65_540),  // The same.
    (0, 65_532, 65_538),  // Two frames after its second miss.
    (0, 65_535, 65_541),  // The same.
    (0, 65_536, 65_542),  // From the wrap on, it's at the second miss again.
    (1, 65_537, 65_543),
  )
  var station = Station.new(plain_beacon(3, 1000))
  station.hear_modulo(65_520, last_heard)
  for number in last_heard + 1..65_550 {
    station.hear_modulo(number, number, losing_slot: slot)
    expect station.is_grey(slot, 1s * number + 500ms) == (number >= goes_grey)
  }
}

test "across a short cycle, a value greys after its first miss and before its third" {
  (slot_count, last_heard) = (each(1..=7), each(65_520..65_540))
  slot = last_heard % 65_536 % slot_count
  var station = Station.new(plain_beacon(slot_count, 1000)), misses = 0
  station.hear_modulo(65_500, last_heard)
  for number in last_heard + 1..65_570 {
    station.hear_modulo(number, number, losing_slot: slot)
    if number % 65_536 % slot_count == slot { misses += 1 }
    is_grey = station.is_grey(slot, 1s * number + 500ms)
    if misses == 0 { expect not is_grey }
    if misses >= 3 { expect is_grey }
  }
}

// A model of the rules, which knows each frame's true number and counts each slot's misses one by
// one. It shares no code with the station, and never sees a counter.
type Model { newest: List<Heard?>, latest: Int? = none, counts: Counts = Counts {} }
data Heard { number: Int, time: Duration }

fn Model.hear(edit self, number: Int, time: Duration) {
  edit newest = @newest[number % @newest.size]
  if not (newest is some(heard) and heard.number >= number) { newest = Heard { number, time } }
  @latest = max(@latest else number, number)
  @counts.good += 1
}

// What a channel should show, when the turn of every frame up to `last_passed` is over.
fn Model.reading(self, id: ChannelId, last_passed: Int, time: Duration) -> Reading? {
  heard = try @newest[id.slot]
  var misses = 0
  for number in heard.number + 1..=last_passed {
    if number % @newest.size == id.slot { misses += 1 }
    if misses == 2 { break }
  }

  value = Value { digits: 10 * heard.number + id.position, places: 0 }
  Reading { value, age: time - heard.time, is_overdue: misses == 2 }
}

// The line for a frame of `plain_beacon`, whose readings say which frame and channel they're from.
fn line_for(number: Int, slot_count: Size) -> Text {
  frame_line(u16.wrap(number), number % slot_count, [10 * number, 10 * number + 1])
}

// What happens to the beacon's next frame. A frame that's heard is up to 24% of a period late.
type Fate = heard(JitterPercent) | lost | damaged(at: u8, bit: u8) | overlong | cut_short

// One frame's turn, after any long run of frames that were sent out of view. Then an earlier frame
// may turn up, late or for a second time, from this far behind the latest. The operator may start a
// new pass between the two.
data Turn { out_of_view: Absence?, fate: Fate, starts_pass: Bool, straggler: u8? }
data Absence { laps: u8, extra: i8 }

type JitterPercent = Int where 0 <= it <= 24
type SlotCount = Int where 1 <= it <= 7
type Turns = List<Turn> where it.size <= 40

test "each value, age and greying is the model's, whatever happens to the lines" (
  slot_count: SlotCount,
  period_ms: PeriodMs,
  before_wrap: u8,
  turns: Turns,
) {
  var station = Station.new(plain_beacon(slot_count, period_ms))
  var model = Model { newest: List.filled(slot_count, none) }
  var number = 65_536 - Int(before_wrap % 32)
  period = 1ms * period_ms
  for turn in turns {
    // Whole laps of the counter bring it back to near where it was.
    if turn.out_of_view is some(absence) {
      number += max(Int(absence.laps % 3) * 65_536 + absence.extra % 16, 0)
    }

    (due, line) = (period * number, line_for(number, slot_count))
    match turn.fate {
      :heard(jitter) => {
        station.hear(line, at(due + period / 100 * jitter))
        model.hear(number, due + period / 100 * jitter)
      }
      :lost => {}
      :damaged(position, bit) => {
        var damaged = copy line.bytes
        damaged[position % (line.size - 8)] ^= u8(1) << (bit % 8)
        station.hear(damaged, at(due))
        model.counts.bad_checksum += 1
      }
      :overlong => {
        station.hear_overlong_line()
        model.counts.bad_checksum += 1
      }
      :cut_short => {
        station.hear(frame_line(u16.wrap(number), number % slot_count, [0]), at(due))
        model.counts.misfit += 1
      }
    }

    if turn.starts_pass {
      expect station.counts == model.counts
      station.start_pass()
      model.counts = Counts { good: 0, bad_checksum: 0, misfit: 0 }
    }

    // A frame that didn't come has half a period's grace.
    early = due + period / 4
    passed_early = if turn.fate is :heard(_) { number } else { number - 1 }

    // A frame only counts as late within two cycles of the latest, by its counter and by time.
    if turn.straggler is some(behind) and model.latest is some(latest) {
      if passed_early - latest < 2 * slot_count {
        late = latest - behind % (2 * slot_count)
        station.hear(line_for(late, slot_count), at(early))
        model.hear(late, early)
      }
    }

    for (last_passed, time) in [(passed_early, early), (number, early + period / 2)] {
      for id in station.beacon.channel_ids() {
        expect station.reading(id, at(time)) == model.reading(id, last_passed, time)
      }
    }

    expect station.counts == model.counts
    number += 1
  }
}
