// The alarms that readings outside their limits have raised, and that haven't ended yet.
import ./beacon { Channel, ChannelId, Side }
import ./units { Value }

// One limit of one channel, which has at most one alarm.
pub data LimitId { channel: ChannelId, side: Side }

pub data Alarm {
  // Alarms are numbered as they're raised, so this tells one from a later one for the same limit.
  serial: Int,
  raised: MonotonicTime,
  worst: Value,
  is_seen: Bool = false,
}

pub type Alarms {
  // The oldest comes first.
  pub readonly listed: Map<LimitId, Alarm> = Map(),
  pub readonly raised_count: Int = 0,
  // What `raised_count` was the last time that a frame found the list empty. It's only for
  // `has_emptied_since`.
  raised_when_empty: Int = 0,
}

pub fn Alarms.new() -> Alarms {
  claim result.listed.is_empty() and result.raised_count == 0

  Alarms {}
}

// One limit's alarm goes from `before` to `after`, for a frame with this value, if the channel's
// value is then `present`.
pub spec fn follows_rules(
  before: Alarm?,
  after: Alarm?,
  channel: Channel,
  side: Side,
  value: Value,
  present: Value,
  now: MonotonicTime,
) -> Bool {
  is_outside = channel.is_outside(side, value)
  if before is some(alarm) and (not alarm.is_seen or channel.is_outside(side, present)) {
    is_worst = is_outside and not is_as_bad(side, alarm.worst, value)
    after == if is_worst { Alarm { ..alarm, worst: value } } else { alarm }
  } else if is_outside {
    after is some(raised) and raised.worst == value and raised.raised == now and not raised.is_seen
  } else {
    after is none
  }
}

// Takes two values of one channel.
pub spec fn is_as_bad(side: Side, worst: Value, value: Value) -> Bool {
  if side is :low { worst.digits <= value.digits } else { worst.digits >= value.digits }
}

// The limit belongs to one of this slot's channels.
pub spec fn LimitId.is_in(self, slot: Size, channel_count: Int) -> Bool {
  @channel.slot == slot and @channel.position < channel_count
}

// Checks a frame's readings against the limits of its slot's channels. `present` has the readings
// that the slot now shows, which are others if the frame came late.
pub fn Alarms.check_frame(
  edit self,
  slot: Size,
  channels: [Channel],
  readings: [Int],
  present: [Int],
  now: MonotonicTime,
) {
  require readings.size == channels.size, present.size == channels.size
  claim every id: LimitId {
    if id.is_in(slot, channels.size) {
      spec at = id.channel.position
      follows_rules(
        (old @listed).get(id),
        @listed.get(id),
        channels[at],
        id.side,
        channels[at].value(readings[at]),
        channels[at].value(present[at]),
        now,
      )
    } else {
      @listed.get(id) == (old @listed).get(id)
    }
  }

  // Only a frame can refill the list, so this is the last chance to see that it was empty. A frame
  // that ends the only alarm and raises another doesn't count as emptying it.
  if @listed.is_empty() { @raised_when_empty = @raised_count }

  // The newest alarm is shown first, so this leaves a frame's alarms in the channel file's order.
  for position, channel in reverse channels {
    invariant every id: LimitId {
      if id.is_in(slot, channels.size) and id.channel.position >= position {
        spec at = id.channel.position
        follows_rules(
          (old @listed).get(id),
          @listed.get(id),
          channels[at],
          id.side,
          channels[at].value(readings[at]),
          channels[at].value(present[at]),
          now,
        )
      } else {
        @listed.get(id) == (old @listed).get(id)
      }
    }

    channel_id = ChannelId { slot, position }
    (value, shown) = (channel.value(readings[position]), channel.value(present[position]))
    @check_limit(LimitId { channel: channel_id, side: :low }, channel, value, shown, now)
    @check_limit(LimitId { channel: channel_id, side: :high }, channel, value, shown, now)
  }
}

fn Alarms.check_limit(
  edit self,
  id: LimitId,
  channel: Channel,
  value: Value,
  present: Value,
  now: MonotonicTime,
) {
  claim follows_rules((old @listed).get(id), @listed.get(id), channel, id.side, value, present, now)
  claim every other: LimitId {
    other == id or @listed.get(other) == (old @listed).get(other)
  }

  @end_if_over(id, channel, present)
  if not channel.is_outside(id.side, value) { return }
  if edit @listed.get(id) is some(alarm) {
    if is_worse(id.side, value, alarm.worst) { alarm.worst = value }
  } else {
    @listed[id] = Alarm { serial: @raised_count, raised: now, worst: value }
    @raised_count += 1
  }
}

pub fn Alarms.mark_seen(edit self, id: LimitId, channel: Channel, present: Value) {
  claim if (old @listed).get(id) is some(alarm) and channel.is_outside(id.side, present) {
    @listed.get(id) == Alarm { ..alarm, is_seen: true }
  } else {
    not @listed.has(id)
  }

  claim every other: LimitId {
    other == id or @listed.get(other) == (old @listed).get(other)
  }

  if edit @listed.get(id) is some(alarm) { alarm.is_seen = true }
  @end_if_over(id, channel, present)
}

pub fn Alarms.clear_seen(edit self) { @listed.retain((_, alarm) => not alarm.is_seen) }

fn Alarms.end_if_over(edit self, id: LimitId, channel: Channel, present: Value) {
  if @listed.get(id)?.is_seen == true and not channel.is_outside(id.side, present) {
    // This keeps the order. It visits every alarm, but only once for each that was marked as seen.
    @listed.retain((other, _) => other != id)
  }
}

// Takes two values of one channel, which have the same places.
fn is_worse(side: Side, value: Value, than: Value) -> Bool {
  match side {
    :low => value.digits < than.digits
    :high => value.digits > than.digits
  }
}

// Returns the alarm in a row of the list, whose first row has the newest.
pub fn Alarms.in_row(self, row: Size) -> (LimitId, Alarm) {
  require row < @listed.size

  position = @listed.size - 1 - row
  (@listed.key_at(position), @listed.value_at(position))
}

// Returns whether the list has been empty since the alarm with this serial was on it. The view has
// to ask, because the list may empty and refill between two redraws.
pub fn Alarms.has_emptied_since(self, serial: Int) -> Bool {
  @listed.is_empty() or serial < @raised_when_empty
}

// Returns the row of the alarm with this serial. If that has gone, it's the row that was below it,
// or else the last.
pub fn Alarms.row_for(self, serial: Int) -> Size {
  require not @listed.is_empty()

  min(@listed.count((_, alarm) => alarm.serial > serial), @listed.size - 1)
}

pub fn Alarms.new_count(self) -> Int { @listed.count((_, alarm) => not alarm.is_seen) }
