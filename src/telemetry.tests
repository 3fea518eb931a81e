// The sample beacon has three slots, and sends a frame each second.
import ./samples { at, small_beacon }

fn Telemetry.hear(edit self, counter: u16, slot: Size, time: Duration, raw: Int = 0) {
  @receive(Frame { counter, slot, readings: [raw] }, at(time))
}

fn Telemetry.overdue_slots(self, time: Duration) -> List<Int> {
  var slots = List<Int>()
  for slot in 0..@samples.size {
    if @is_overdue(slot, at(time)) { slots.push(slot) }
  }

  slots
}

fn Telemetry.reading(self, slot: Size) -> Int? { (try @samples[slot]).readings[0] }

// Has heard frames 100, 101 and 102, the last of them after 2 s.
fn after_one_cycle() -> Telemetry {
  var telemetry = Telemetry.new(small_beacon())
  for slot in 0..3 { telemetry.hear(u16(100 + slot), slot, 1s * slot, raw: 7) }
  telemetry
}

test "a value survives one missed slot and not two, wherever the counter wraps" {
  first = each(65_526..=65_536)
  period = each(1s, 0s)  // A recording may be played back all at once.
  var telemetry = Telemetry.new(small_beacon())
  for n in [0, 1, 2, 4, 5] { telemetry.hear(u16.wrap(first + n), n % 3, period * n) }
  expect telemetry.overdue_slots(period * 5).is_empty()

  telemetry.hear(u16.wrap(first + 7), 1, period * 7)
  expect telemetry.overdue_slots(period * 7) == [0]

  telemetry.hear(u16.wrap(first + 9), 0, period * 9)
  expect telemetry.overdue_slots(period * 9).is_empty()
}

test "in a silence, each value goes grey half a period after its second slot was due" {
  telemetry = after_one_cycle()
  expect telemetry.overdue_slots(6500ms - 1us).is_empty()
  expect telemetry.overdue_slots(6500ms) == [0]
  expect telemetry.overdue_slots(8500ms - 1us) == [0, 1]
  expect telemetry.overdue_slots(8500ms) == [0, 1, 2]
}

test "old values stay grey whatever the counter says on the next pass" {
  var telemetry = after_one_cycle()
  telemetry.hear(each(0, 100, 102, 103, 65_535), 0, each(90m, 65_539s), raw: 8)
  now = (telemetry.latest else panic("a frame was heard")).time - at(0s)
  expect telemetry.overdue_slots(now) == [1, 2] and telemetry.reading(0) == 8
}

test "after a restart, the new frames are shown and the old values are grey" {
  var telemetry = after_one_cycle()
  telemetry.hear(0, 0, 3s, raw: 8)
  expect telemetry.overdue_slots(3s) == [1, 2] and telemetry.reading(0) == 8
}

test "a repeated frame changes nothing" {
  var telemetry = after_one_cycle()
  slot = each(0..3)
  telemetry.hear(u16(100 + slot), slot, 4s, raw: 7)
  expect telemetry == after_one_cycle()
}

test "the same counter with other readings is a restart" {
  var telemetry = after_one_cycle()
  slot = each(0..3)
  telemetry.hear(u16(100 + slot), slot, 4s, raw: 8)
  expect telemetry.reading(slot) == 8
  expect telemetry.overdue_slots(4s) == [0, 1, 2].filter(other => other != slot)
}

test "a restart from the second cycle is noticed within one cycle" {
  var telemetry = Telemetry.new(small_beacon())
  for n in 0..6 { telemetry.hear(u16(n), n % 3, 1s * n, raw: 7) }

  // These can't be told from late frames.
  for n in 0..3 { telemetry.hear(u16(n), n % 3, 6s + 1s * n, raw: 8) }
  expect [0, 1, 2].all(slot => telemetry.reading(slot) == 7)

  for n in 3..6 { telemetry.hear(u16(n), n % 3, 6s + 1s * n, raw: 8) }
  expect [0, 1, 2].all(slot => telemetry.reading(slot) == 8)
  expect telemetry.overdue_slots(11s).is_empty()
}

test "a late frame counts, but never replaces a newer value" {
  var telemetry = after_one_cycle()
  telemetry.hear(107, 1, 7s, raw: 9)
  telemetry.hear(104, 1, 7s, raw: 8)
  expect telemetry.overdue_slots(7s) == [0] and telemetry.reading(1) == 9

  telemetry.hear(103, 0, 7s, raw: 8)
  expect telemetry.overdue_slots(7s).is_empty() and telemetry.reading(0) == 8
  expect telemetry.overdue_slots(9500ms) == [0, 2]
}

test "a frame that's two cycles behind can't be told from a restart" {
  var telemetry = after_one_cycle()
  telemetry.hear(97, 0, 2s, raw: 8)
  expect telemetry == after_one_cycle()

  telemetry.hear(96, 2, 2s, raw: 8)
  expect telemetry.reading(2) == 8 and telemetry.overdue_slots(2s) == [0, 1]

  // If it was only late, the next cycle puts things right.
  for slot in 0..3 {
    telemetry.hear(u16(103 + slot), slot, 3s + 1s * slot, raw: 9)
  }

  expect telemetry.reading(2) == 9 and telemetry.overdue_slots(5s).is_empty()
}

test "the proof of greying covers a run with a wrap, a lap and a slow frame" {
  heard = [(65_535, 0ms), (65_537, 499ms), (131_073, 0ms), (131_074, 200ms)].map(
    ((n, delay)) => Turn { n, time: at(1s * n + delay) }
  )
  for n in 131_075..131_085 {
    next = Turn { n, time: at(1s * n) }
    expect is_grey_after(small_beacon(), at(0s), heard, 1, next)
    expect is_grey_after(small_beacon(), at(0s), heard, 2, next) == (n > 131_079)
  }
}

type SlotCount = Int where 1 <= it <= 7
type JitterMs = Int where 0 <= it <= 240

// What happens to the beacon's next frame, or for `out_of_view`, to a long run of them.
type Fate = heard(JitterMs) | heard_twice | lost | out_of_view(laps: u8, extra: u8)

// The model knows every frame that the beacon sent, and counts each slot's misses one by one.
test "values go grey as a count of their misses says" (
  slot_count: SlotCount,
  before_wrap: u8,
  fates: List<Fate>,
) {
  var telemetry = Telemetry { period_ms: 1000, samples: List.filled(slot_count, none) }
  var misses: List<Int> = List.filled(slot_count, 0)
  var newest: List<Int?> = List.filled(slot_count, none)
  var sent = 65_536 - Int(before_wrap % 32)
  for fate in fates {
    (slot, counter) = (sent % slot_count, u16.wrap(sent))
    match fate {
      :heard(jitter) => telemetry.hear(counter, slot, 1s * sent + 1ms * jitter, raw: sent)
      :heard_twice => for _ in 0..2 { telemetry.hear(counter, slot, 1s * sent, raw: sent) }
      :lost => misses[slot] += 1
      :out_of_view(laps, extra) => {
        // Whole laps of the counter bring it back to where it was. Two cycles of misses will do.
        length = Int(laps % 3) * 65_536 + extra % 16 + 1
        for n in 0..min(length, 2 * slot_count) { misses[(sent + n) % slot_count] += 1 }
        sent += length - 1
      }
    }

    if fate is :heard(_) | :heard_twice { (misses[slot], newest[slot]) = (0, sent) }
    for checked in 0..slot_count {
      is_grey = newest[checked] is not none and misses[checked] >= 2
      expect telemetry.is_overdue(checked, at(1s * sent + 750ms)) == is_grey
      expect telemetry.reading(checked) == newest[checked]
    }

    sent += 1
  }
}
