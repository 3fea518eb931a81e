// All that the ground station has heard. Lines from the demodulator go in, and the values and
// alarms to display come out.
import exec { ExitStatus }
import ./alarms { Alarm, Alarms, LimitId, follows_rules, is_as_bad }
import ./beacon { Beacon, Channel, ChannelId, Side }
import ./frames { Frame }
import ./recent { RecentFrames }
import ./telemetry { Telemetry }
import ./units { Value }

// How many lines of each kind there have been in this pass. A misfit has a good checksum, but isn't
// a frame that the channel file describes.
pub data Counts { good: Int = 0, bad_checksum: Int = 0, misfit: Int = 0 }

// A message is laid out at every redraw, so it can't be much longer than a screen is wide.
const max_message_bytes = 4096

type Message = Text where it.size <= max_message_bytes

pub type Station {
  pub readonly beacon: Frozen<Beacon>,
  pub readonly telemetry: Telemetry,
  pub readonly alarms: Alarms = Alarms.new(),
  // The frames that had a reading outside its limits. It's frozen so that a snapshot can share it.
  alarming_frames: Frozen<RecentFrames>,
  // How many alarms had been raised when the bell last rang.
  rung_for: Int = 0,
  pub readonly counts: Counts = Counts {},
  // The demodulator's latest line on standard error, and how it ended, if it has.
  pub readonly message: Message = "",
  pub readonly exit_status: ExitStatus? = none,
}
  // Greying goes by the channel file's cycle, and a sample has one reading for each of its
  // channels.
  claim @telemetry.samples.size == @beacon.cycle.size
  claim @telemetry.period_ms == @beacon.frame_period_ms
  claim every slot, channels in @beacon.cycle {
    if @telemetry.samples[slot] is some(held) { held.readings.size == channels.size }
  }

  // Nothing but a frame changes a value, an age or a greying, and nothing changes the channels.
  claim every method except [hear] { @telemetry == old @telemetry }
  claim every method { @beacon == old @beacon }

  // Only a line of output, or a new pass, changes a count.
  claim every method except [hear, hear_overlong_line, start_pass] { @counts == old @counts }

  // Only a frame, marking one as seen, or a new pass changes an alarm.
  claim every method except [hear, check_limits, mark_seen, start_pass] {
    identical(@alarms, old @alarms)
  }
  claim every method except [hear, check_limits] {
    identical(@alarming_frames, old @alarming_frames)
  }

  // Until it's marked as seen, an alarm stays listed and new, and its worst value gets no better.
  claim every method except [mark_seen] {
    every id: LimitId {
      if (old @alarms).listed.get(id) is some(before) and not before.is_seen {
        @alarms.listed.get(id) is some(after)
          and after == Alarm { ..before, worst: after.worst }
          and is_as_bad(id.side, after.worst, before.worst)
      }
    }
  }

// The view reads the station that the demodulator's task feeds.
pub shared port LiveStation = Station {
  hear,
  hear_overlong_line,
  note_message,
  note_exit,
  mark_seen,
  start_pass,
  take_ring,
  snapshot,
}

// What's displayed for one channel. `outside` is the limit that its value is outside, if any.
pub data Reading { value: Value, age: Duration, is_overdue: Bool, outside: Side? = none }

// What's displayed for one alarm. Its `age` is the time since it was raised.
pub data AlarmRow {
  channel: Channel,
  side: Side,
  worst: Value,
  present: Reading,
  age: Duration,
  is_seen: Bool,
}

pub fn Station.new(beacon: Beacon) -> Station {
  claim result.beacon == beacon and result.telemetry == Telemetry.new(beacon)
  claim result.counts == Counts { good: 0, bad_checksum: 0, misfit: 0 }
  claim result.alarms.listed.is_empty() and result.alarming_frames.window == 2 * beacon.cycle.size
  claim every number: Int, frame: Frame { not result.alarming_frames.has(number, frame) }

  Station {
    beacon: Frozen.of(beacon),
    telemetry: Telemetry.new(beacon),
    alarming_frames: Frozen.of(RecentFrames.new(2 * beacon.cycle.size)),
  }
}

spec fn Station.is_good(self, line: [u8], frame: Frame) -> Bool {
  frames.carries(line, frame)
    and frame.slot < @beacon.cycle.size
    and frame.readings.size == @beacon.cycle[frame.slot].size
}

// The frame is the first, or its counter is up to half a lap past the latest one's, or it ends a
// silence of two cycles and half a period, whatever its counter is.
spec fn Station.is_new(self, frame: Frame, now: MonotonicTime) -> Bool {
  last = @telemetry.latest else return true
  1 <= (frame.counter - last.number).floor_mod(65_536) <= 32_768
    or (now - last.time).micros() >= (4 * @beacon.cycle.size + 1) * @beacon.frame_period_ms * 500
}

// The frame has a reading outside its limits, and has already been heard with the number that it
// would get now. Other frames aren't remembered, since checking one again changes nothing.
spec fn Station.is_repeat(self, frame: Frame, now: MonotonicTime) -> Bool {
  @alarming_frames.has(@telemetry.number_for(frame, now), frame)
}

// The value that a frame carries for a channel of its slot.
spec fn Station.carried(self, frame: Frame, id: ChannelId) -> Value {
  @beacon.channel(id).value(frame.readings[id.position])
}

// The frame has a reading for this limit's channel, which is outside the limit.
spec fn Station.breaks(self, frame: Frame, id: LimitId) -> Bool {
  id.is_in(frame.slot, frame.readings.size)
    and @beacon.channel(id.channel).is_outside(id.side, @carried(frame, id.channel))
}

// The channel's present value is outside this limit.
spec fn Station.is_still_outside(self, id: LimitId) -> Bool {
  channel = @beacon.channel(id.channel)
  @telemetry.samples[id.channel.slot] is some(held)
    and channel.is_outside(id.side, channel.value(held.readings[id.channel.position]))
}

pub fn Station.hear(edit self, line: [u8], now: MonotonicTime) {
  // A line whose checksum fails changes nothing that's displayed for any channel.
  claim if not frames.is_intact(line) {
    @telemetry == old @telemetry
      and @counts == Counts { ..old @counts, bad_checksum: old @counts.bad_checksum + 1 }
  }

  // Nor does a line that doesn't fit the channel file.
  claim if frames.is_intact(line) and every frame: Frame { not @is_good(line, frame) } {
    @telemetry == old @telemetry
      and @counts == Counts { ..old @counts, misfit: old @counts.misfit + 1 }
  }

  // Every good frame is passed on, just as it was sent.
  claim every frame: Frame {
    if @is_good(line, frame) {
      @telemetry == (old @telemetry).after(frame, now)
        and @counts == Counts { ..old @counts, good: old @counts.good + 1 }
    }
  }

  // No new frame is lost, at the wrap or anywhere else: its readings are live at once.
  claim every frame: Frame {
    if @is_good(line, frame) and (old self).is_new(frame, now) {
      @telemetry.samples[frame.slot] is some(held)
        and held.readings == frame.readings
        and held.arrival.time == now
        and not @telemetry.is_overdue(frame.slot, now)
    }
  }

  // A good frame's readings only ever give way to those of a later counter, within two cycles.
  claim every frame: Frame {
    if @is_good(line, frame) {
      @telemetry.samples[frame.slot] is some(held)
        and (held.readings == frame.readings
          or 1 <= (held.arrival.number - frame.counter).floor_mod(65_536) < 2 * @beacon.cycle.size)
    }
  }

  // Only a good frame raises, changes or ends an alarm, so one whose checksum fails never does.
  claim if every frame: Frame { not @is_good(line, frame) } {
    identical(@alarms, old @alarms) and identical(@alarming_frames, old @alarming_frames)
  }

  // No reading outside a limit is lost, however late its frame is, unless that's a repeat.
  claim every frame: Frame, id: LimitId {
    if @is_good(line, frame) and @breaks(frame, id) {
      (old self).is_repeat(frame, now)
        or (@alarms.listed.get(id) is some(alarm)
          and is_as_bad(id.side, alarm.worst, @carried(frame, id.channel)))
    }
  }

  // A limit with no alarm gets one exactly if this frame breaks it and isn't a repeat, whatever
  // value is showing. That alarm is new, and starts from this frame's value.
  claim every frame: Frame, id: LimitId {
    if @is_good(line, frame) and not (old @alarms).listed.has(id) {
      if @breaks(frame, id) and not (old self).is_repeat(frame, now) {
        @alarms.listed.get(id) is some(alarm)
          and not alarm.is_seen
          and alarm.worst == @carried(frame, id.channel)
      } else {
        not @alarms.listed.has(id)
      }
    }
  }

  // A worst value is the one that it was, or else this frame's for that channel, outside that
  // limit.
  claim every frame: Frame, id: LimitId {
    if @is_good(line, frame) and @alarms.listed.get(id) is some(alarm) {
      (old @alarms).listed.get(id)?.worst == alarm.worst
        or (@breaks(frame, id) and alarm.worst == @carried(frame, id.channel))
    }
  }

  // A frame that isn't a repeat ends a seen alarm exactly if it leaves its value within the limit.
  claim every frame: Frame, id: LimitId {
    if @is_good(line, frame)
        and not (old self).is_repeat(frame, now)
        and (old @alarms).listed.get(id) is some(before)
        and before.is_seen {
      (@alarms.listed.get(id)?.is_seen == true)
        == (not id.is_in(frame.slot, frame.readings.size) or @is_still_outside(id))
    }
  }

  // A frame only becomes a repeat by being heard.
  claim every number: Int, frame: Frame {
    if @alarming_frames.has(number, frame) and not (old @alarming_frames).has(number, frame) {
      @is_good(line, frame) and number == (old @telemetry).number_for(frame, now)
    }
  }

  frame = frames.decode(line) catch fault {
    match fault {
      :bad_checksum => @counts.bad_checksum += 1
      :malformed => @counts.misfit += 1
    }

    return
  }

  // Readings are matched to channels by position, so one too many or too few could shift them all.
  if @beacon.cycle.get(frame.slot)?.size != frame.readings.size {
    @counts.misfit += 1
    return
  }

  @counts.good += 1

  // `receive` works out the same number, but doesn't return it. This has to come first, since a
  // number goes by the latest frame and the slot's sample, and `receive` may replace both.
  number = @telemetry.number_for(frame, now)
  @telemetry.receive(frame, now)
  @check_limits(number, frame, now)
}

// Takes a good frame that the telemetry has just received, and its number.
fn Station.check_limits(edit self, number: Int, frame: Frame, now: MonotonicTime) {
  proved require frame.slot < @beacon.cycle.size and @telemetry.samples[frame.slot] is not none
  proved require frame.readings.size == @beacon.cycle[frame.slot].size

  // The code only looks for a repeat if the frame has a reading outside its limits.
  spec is_skipped = (old @alarming_frames).has(number, frame)
    and (old @beacon).is_alarming(frame.slot, frame.readings)

  // Unless it's skipped, it's checked against each limit of its slot, and no other alarm changes.
  claim every id: LimitId {
    if not is_skipped
        and id.is_in(frame.slot, frame.readings.size)
        and @telemetry.samples[frame.slot] is some(held) {
      spec channel = @beacon.channel(id.channel)
      follows_rules(
        (old @alarms).listed.get(id),
        @alarms.listed.get(id),
        channel,
        id.side,
        @carried(frame, id.channel),
        channel.value(held.readings[id.channel.position]),
        now,
      )
    } else {
      @alarms.listed.get(id) == (old @alarms).listed.get(id)
    }
  }

  // A repeat raises no alarm.
  claim every id: LimitId {
    if (old @alarming_frames).has(number, frame) and not (old @alarms).listed.has(id) {
      not @alarms.listed.has(id)
    }
  }

  claim every other_number: Int, other: Frame {
    if @alarming_frames.has(other_number, other) {
      (old @alarming_frames).has(other_number, other) or (other_number == number and other == frame)
    }
  }

  // A repeat doesn't count again. One that's within its limits would change nothing anyway.
  if @beacon.is_alarming(frame.slot, frame.readings) {
    if not @alarming_frames.edit_value(heard => heard.add(number, frame)) { return }
  }

  present = @telemetry.samples[frame.slot] else panic("the slot has just been heard")
  @alarms.check_frame(frame.slot, @beacon.cycle[frame.slot], frame.readings, present.readings, now)
}

pub fn Station.mark_seen(edit self, id: LimitId) {
  // The alarm stays, as seen, if the channel's present value is still outside its limit.
  claim if (old @alarms).listed.get(id) is some(alarm)
      and @telemetry.samples[id.channel.slot] is not none {
    if @is_still_outside(id) {
      @alarms.listed.get(id) == Alarm { ..alarm, is_seen: true }
    } else {
      not @alarms.listed.has(id)
    }
  }

  // No other alarm changes, and none is raised.
  claim every other: LimitId {
    (other == id and (old @alarms).listed.has(id))
      or @alarms.listed.get(other) == (old @alarms).listed.get(other)
  }

  // A channel that hasn't been heard has no alarm.
  sample = @telemetry.samples[id.channel.slot] else return
  channel = @beacon.channel(id.channel)
  @alarms.mark_seen(id, channel, channel.value(sample.readings[id.channel.position]))
}

// An alarm that hasn't been seen stays, since its reading would otherwise be lost.
pub fn Station.start_pass(edit self) {
  claim @counts == Counts { good: 0, bad_checksum: 0, misfit: 0 }

  // Every seen alarm goes, whatever its value is, and the others are just as they were.
  claim every id: LimitId {
    spec before = (old @alarms).listed.get(id)
    if before?.is_seen == true {
      not @alarms.listed.has(id)
    } else {
      @alarms.listed.get(id) == before
    }
  }

  // Nothing else changes, so no bell is due that wasn't, and a repeat is still a repeat.
  claim @alarms.raised_count == old @alarms.raised_count
  claim identical(self, Station { ..old self, counts: @counts, alarms: @alarms })

  @counts = Counts {}
  @alarms.clear_seen()
}

// Returns whether an alarm has been raised since the last call.
pub fn Station.take_ring(edit self) -> Bool {
  replace(edit @rung_for, @alarms.raised_count) != @alarms.raised_count
}

pub fn Station.hear_overlong_line(edit self) {
  claim @counts == Counts { ..old @counts, bad_checksum: old @counts.bad_checksum + 1 }

  @counts.bad_checksum += 1
}

pub fn Station.note_message(edit self, line: Str) {
  if not line.is_blank() { @message = line.first_bytes(max_message_bytes) }
}

pub fn Station.note_exit(edit self, status: ExitStatus) { @exit_status = status }

pub fn Station.snapshot(self) -> Station { self }

// Returns none if no good frame has carried the channel yet.
pub fn Station.reading(self, id: ChannelId, now: MonotonicTime) -> Reading? {
  claim (result is none) == (@telemetry.samples[id.slot] is none)

  // The value is the channel's own reading, exactly converted by its own scale and offset.
  claim if result is some(shown) and @telemetry.samples[id.slot] is some(held) {
    spec channel = @beacon.cycle[id.slot][id.position]
    spec steps = held.readings[id.position] * channel.scale + channel.offset
    shown.value.digits == steps * channel.resolution.digits
      and shown.value.places == channel.resolution.places
      and shown.is_overdue == @telemetry.is_overdue(id.slot, now)
  }

  // Its age is the time since the frame that carried it was read.
  claim if result is some(shown) and @telemetry.samples[id.slot] is some(held) {
    shown.age == now - held.arrival.time
  }

  // It's marked exactly when it's outside a limit, overdue or not.
  claim if result is some(shown) {
    spec channel = @beacon.cycle[id.slot][id.position]
    match shown.outside {
      some(side) => channel.is_outside(side, shown.value)
      none => every side: Side { not channel.is_outside(side, shown.value) }
    }
  }

  sample = try @telemetry.samples[id.slot]
  value = @beacon.channel(id).value(sample.readings[id.position])
  Reading {
    value,
    age: now - sample.arrival.time,
    is_overdue: @telemetry.is_overdue(id.slot, now),
    outside: @beacon.channel(id).side_outside(value),
  }
}

pub fn Station.alarm_row(self, row: Size, now: MonotonicTime) -> AlarmRow {
  require row < @alarms.listed.size

  (id, alarm) = @alarms.in_row(row)
  AlarmRow {
    channel: @beacon.channel(id.channel),
    side: id.side,
    worst: alarm.worst,
    present: @reading(id.channel, now) else panic("an alarm's channel has been heard"),
    age: now - alarm.raised,
    is_seen: alarm.is_seen,
  }
}
