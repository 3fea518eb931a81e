// The newest readings from each slot of the cycle, and whether they're overdue.
//
// Frames are given *numbers*, which are their counters without the wrap: the frame after 65535 is
// number 65536. The cycle turns evenly through the wrap, so a slot comes round again after as many
// numbers as there are slots.
part greying_proof

import ./beacon { Beacon, PeriodMs, max_slots }
import ./frames { Frame }

const counter_range = 65_536

pub data Arrival { number: Int, time: MonotonicTime }

pub fn Arrival.counter(self) -> u16 { u16.wrap(@number) }

// What the newest good frame for a slot carried.
pub data Sample {
  arrival: Arrival,
  readings: List<Int>,
  // Set if this sample went overdue in a silence that the counter didn't account for. The counter
  // may have paused or restarted meanwhile, which would make an old sample look recent.
  was_overdue: Bool = false,
}

// One for each slot, which is none until that slot has been heard.
type Samples = List<Sample?> where 1 <= it.size <= max_slots

pub type Telemetry {
  pub readonly period_ms: PeriodMs,
  pub readonly samples: Samples,
  // The good frame with the highest number.
  pub readonly latest: Arrival? = none,
}
  // No sample is from a frame after the latest.
  claim every slot in 0..@samples.size {
    if @samples[slot] is some(sample) {
      @latest is some(last) and sample.arrival.number <= last.number
    }
  }

pub fn Telemetry.new(beacon: Beacon) -> Telemetry {
  claim result.samples.size == beacon.cycle.size and result.period_ms == beacon.frame_period_ms
  claim every slot in 0..result.samples.size { result.samples[slot] is none }

  Telemetry { period_ms: beacon.frame_period_ms, samples: List.filled(beacon.cycle.size, none) }
}

// Takes in a good frame. One that's a repeat, or older than its slot's sample, changes nothing.
pub fn Telemetry.receive(edit self, frame: Frame, now: MonotonicTime) {
  require frame.slot < @samples.size
  spec number = (old self).number_for(frame, now)
  spec is_newer =
    not ((old @samples)[frame.slot] is some(before) and before.arrival.number >= number)

  // A newer frame's readings become its slot's, and an older frame changes nothing.
  claim if is_newer {
    @samples[frame.slot] is some(sample)
      and sample.readings == frame.readings
      and sample.arrival == Arrival { number, time: now }
      and not sample.was_overdue
  } else {
    self == old self
  }

  // The latest frame is the one with the highest number.
  claim if old @latest is some(last) and number <= last.number {
    @latest == old @latest
  } else {
    @latest == Arrival { number, time: now } and not @is_overdue(frame.slot, now)
  }

  // No other slot's readings or age change.
  claim @samples.size == old @samples.size and @period_ms == old @period_ms
  claim every slot in 0..@samples.size {
    if slot != frame.slot {
      @samples[slot]?.readings == (old @samples)[slot]?.readings
        and @samples[slot]?.arrival == (old @samples)[slot]?.arrival
    }
  }

  // Another slot is overdue if it already was, or if this frame shows that it was missed twice.
  claim every slot in 0..@samples.size {
    if slot != frame.slot and @samples[slot] is some(sample) {
      @is_overdue(slot, now)
        == ((old self).is_overdue(slot, now)
          or has_missed_twice(sample.arrival.number, number, @samples.size))
    }
  }

  arrival = Arrival { number: @number_for(frame, now), time: now }
  if @samples[frame.slot] is some(held) and held.arrival.number >= arrival.number { return }

  @advance_to(arrival)
  @samples[frame.slot] = Sample { arrival, readings: frame.readings }
}

// What `receive` would leave. This is for claims, which can't call a method that edits.
pub fn Telemetry.after(self, frame: Frame, now: MonotonicTime) -> Telemetry {
  var changed = copy self
  changed.receive(frame, now)
  changed
}

// Makes this frame the latest, unless it's a late one.
fn Telemetry.advance_to(edit self, arrival: Arrival) {
  if @latest is some(latest) {
    if arrival.number <= latest.number { return }

    // The clock had run ahead of the counter, so remember what it showed to be overdue.
    last_passed = latest.last_passed(arrival.time, @period_ms)
    if last_passed > arrival.number { mark_overdue(edit @samples, last_passed) }
  }

  @latest = arrival
}

fn mark_overdue(edit samples: [Sample?], last_passed: Int) {
  slot_count = samples.size
  for edit slot in samples {
    if edit slot is some(sample) {
      sample.was_overdue = sample.is_overdue(last_passed, slot_count)
    }
  }
}

// A slot that has never been heard has no value to be overdue.
pub fn Telemetry.is_overdue(self, slot: Size, now: MonotonicTime) -> Bool {
  require slot < @samples.size
  claim result
    == (@samples[slot] is some(held)
      and @latest is some(last)
      and (held.was_overdue
        or has_missed_twice(
          held.arrival.number,
          last.number + frames_missed(now - last.time, @period_ms),
          @samples.size,
        )))

  sample = @samples[slot] else return false
  latest = @latest else panic("a sample came from a frame")
  sample.is_overdue(latest.last_passed(now, @period_ms), @samples.size)
}

// Waiting never brings a value back.
pub proof fn stays_overdue(
  telemetry: Telemetry,
  slot: Size,
  now: MonotonicTime,
  later: MonotonicTime,
) {
  require slot < telemetry.samples.size, now <= later
  claim if telemetry.is_overdue(slot, now) { telemetry.is_overdue(slot, later) }
}

fn Sample.is_overdue(self, last_passed: Int, slot_count: Size) -> Bool {
  @was_overdue or has_missed_twice(@arrival.number, last_passed, slot_count)
}

// Returns the number of the last frame whose time has passed, if none has come since this one.
fn Arrival.last_passed(self, now: MonotonicTime, period_ms: PeriodMs) -> Int {
  @number + frames_missed(now - @time, period_ms)
}

// Works out a frame's number from its counter. A counter that's less than two cycles behind is a
// late or repeated frame, unless the beacon has been silent for two cycles or is seen to have
// restarted. Any other is ahead.
pub fn Telemetry.number_for(self, frame: Frame, now: MonotonicTime) -> Int {
  require frame.slot < @samples.size
  claim result.floor_mod(65_536) == frame.counter

  // The frame gets its true number, wherever the counter wrapped, if it's a late frame, or ahead of
  // the latest by up to a lap of the counter less two cycles, or ahead by any number of laps after
  // a silence that's as long. The clock may be out by almost half a lap.
  claim every number: Int {
    if @latest is some(last) and number.floor_mod(65_536) == frame.counter {
      spec window = 2 * @samples.size
      spec gap = number - last.number
      spec silence = frames_missed(now - last.time, @period_ms)
      spec is_same_run = not (@samples[frame.slot] is some(held)
        and held.arrival.number == number
        and held.readings != frame.readings)
      spec is_recent = -window < gap <= 0 and silence < window and is_same_run
      spec is_ahead = 0 < gap <= 65_536 - window and silence < gap + 32_768
      spec is_back = 0 < gap and silence >= window and gap - 32_768 <= silence < gap + 32_768
      if is_recent or is_ahead or is_back { result == number }
    }
  }

  latest = @latest else return frame.counter
  two_cycles = 2 * @samples.size
  missed = frames_missed(now - latest.time, @period_ms)
  behind = (latest.number - frame.counter).floor_mod(counter_range)
  earlier = latest.number - behind
  if behind < two_cycles and missed < two_cycles and not @conflicts(frame, earlier) {
    return earlier
  }

  // Only the clock can count whole laps. Without them, a late frame on the satellite's next pass
  // could be taken for a repeat of one from its last.
  ahead = counter_range - behind
  laps = max(missed - ahead + counter_range / 2, 0) / counter_range
  latest.number + ahead + laps * counter_range
}

// A repeat has the same readings. So if its slot has this number with others, the beacon restarted.
fn Telemetry.conflicts(self, frame: Frame, number: Int) -> Bool {
  @samples[frame.slot] is some(held)
    and held.arrival.number == number
    and held.readings != frame.readings
}

// Returns whether the slot of frame `heard` has come round twice more by frame `last_passed`.
fn has_missed_twice(heard: Int, last_passed: Int, slot_count: Size) -> Bool {
  require slot_count >= 1

  // Its slot is expected after each whole cycle, and at least two of those have passed.
  claim result == ((last_passed - heard).floor_div(slot_count) >= 2)

  last_passed - heard >= 2 * slot_count
}

// Counts the frames that should have come during a silence. Each gets half a period's grace, so
// that jitter in the demodulator isn't taken for a miss.
fn frames_missed(silence: Duration, period_ms: PeriodMs) -> Int {
  // The nth frame is counted from n and a half periods on.
  claim result >= 0
  claim every n: Int {
    if n >= 1 {
      (n <= result) == (silence.micros() >= n * period_ms * 1000 + period_ms * 500)
    }
  }

  period = period_ms * 1000
  max(silence.micros() - period / 2, 0) / period
}
