// What a beacon sends, as the operator describes it in a channel file.
import json { Json }
import ./units { Limit, Resolution, Value }

// Two cycles have to fit in half of the counter's range, or a late frame could be a new one.
pub const max_slots = 16_384

type Name = Text where not it.is_blank(), "can't be blank"
pub type PeriodMs = Int where 1 <= it <= 86_400_000

// A channel's value is (raw × scale + offset) × resolution, in its unit.
pub data Channel {
  name: Name,
  unit: Text = "",
  scale: i32,
  offset: Int,
  resolution: Resolution,
  low: Limit? = none,
  high: Limit? = none,
}

Channel is Json { null_is_none = false }

// Which of a channel's two limits is meant.
pub table Side | word: Str {
  low          | "LOW"
  high         | "HIGH"
}

// The channels of each slot, in the order that a frame carries their readings.
type Cycle = List<List<Channel>> where 1 <= it.size <= max_slots, "must have 1 to 16,384 slots"

pub data Beacon { frame_period_ms: PeriodMs, cycle: Cycle }

Beacon is Json

// Where a channel's reading is: the slot, and the position among that slot's readings.
pub data ChannelId { slot: Size, position: Size }

pub type Problem = no_channels | repeated_name(Text) | low_above_high(Text)

pub Problem is Shown {
  fn text(self) -> LogLine {
    match self {
      :no_channels => "it has no channels"
      :repeated_name(name) => "two channels are named {name}"
      :low_above_high(name) => "the low of {name} is above its high"
    }
  }
}

pub fn Beacon.parse(channel_file: [u8]) -> Beacon {
  beacon = json.decode_strict<Beacon>(channel_file)
  var names = Set<Text>()
  for slot in beacon.cycle {
    for channel in slot {
      if not names.add(channel.name) { fail Problem.repeated_name(channel.name) }
      if channel.low is some(low) and channel.is_outside(:high, low.value) {
        fail Problem.low_above_high(channel.name)
      }
    }
  }

  if names.is_empty() { fail Problem.no_channels }
  beacon
}

// Lists every channel, in the order of the file.
pub fn Beacon.channel_ids(self) -> List<ChannelId> {
  var ids = List<ChannelId>()
  for slot, channels in @cycle {
    for position in 0..channels.size { ids.push(ChannelId { slot, position }) }
  }

  ids
}

pub fn Beacon.channel(self, id: ChannelId) -> read Channel { @cycle[id.slot][id.position] }

// Returns whether any of a slot's readings is outside its channel's limits.
pub fn Beacon.is_alarming(self, slot: Size, readings: [Int]) -> Bool {
  require slot < @cycle.size, readings.size == @cycle[slot].size
  claim result == any position, channel in @cycle[slot] {
    channel.side_outside(channel.value(readings[position])) is not none
  }

  for position, channel in @cycle[slot] {
    if channel.side_outside(channel.value(readings[position])) is not none { return true }
  }

  false
}

pub fn Channel.value(self, raw: Int) -> Value { units.convert(raw, @scale, @offset, @resolution) }

pub fn Channel.has_limits(self) -> Bool { @low is not none or @high is not none }

// A value that equals a limit is within it.
pub fn Channel.is_outside(self, side: Side, value: Value) -> Bool {
  claim if side is :low {
    result == (@low is some(low) and units.is_less(value, low.value))
  }

  claim if side is :high {
    result == (@high is some(high) and units.is_less(high.value, value))
  }

  match side {
    :low => @low is some(low) and value.is_below(low.value)
    :high => @high is some(high) and high.value.is_below(value)
  }
}

pub fn Channel.side_outside(self, value: Value) -> Side? {
  if @is_outside(:low, value) { :low } else if @is_outside(:high, value) { :high } else { none }
}
