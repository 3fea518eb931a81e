// Proves the rule for greying over a whole run, from the beacon's side: in terms of the frames that
// it sent and their slots, and not of the numbers that Telemetry gives them. The program never
// calls this code.
part of telemetry

// The beacon's nth frame, counting from `start`, and when it gets to the station.
pub data Turn { n: Size, time: MonotonicTime }

// A frame may be held up by less than half a period.
spec fn is_on_time(turn: Turn, start: MonotonicTime, beacon: Beacon) -> Bool {
  period = beacon.frame_period_ms * 1000
  0 <= (turn.time - start).micros() - turn.n * period < period / 2
}

// Any frames may be lost, for any number of laps of the counter. Of those that are `heard`, the one
// at `newest` is the last for its slot. Returns whether its value is grey as the `next` turn comes.
pub fn is_grey_after(
  beacon: Beacon,
  start: MonotonicTime,
  heard: [Turn],
  newest: Size,
  next: Turn,
) -> Bool {
  spec slots = beacon.cycle.size
  proved require newest < heard.size
  proved require every i in 1..heard.size { heard[i - 1].n < heard[i].n }
  proved require every turn in heard { is_on_time(turn, start, beacon) }
  proved require heard[heard.size - 1].n < next.n and is_on_time(next, start, beacon)
  proved require every i in newest + 1..heard.size {
    not is_same_slot(heard[i].n, heard[newest].n, slots)
  }

  // It's grey exactly if the beacon has since sent two frames for that slot.
  claim result == has_two_turns(heard[newest].n, next.n, slots)

  slot = heard[newest].n % beacon.cycle.size
  var telemetry = Telemetry.new(beacon)
  spec unseen = heard[0].n - heard[0].n % 65_536  // Laps before the first frame aren't counted.
  for at, turn in heard {
    invariant if at == 0 {
      telemetry.latest is none
    } else {
      telemetry.latest is some(last)
        and last.number == heard[at - 1].n - unseen
        and last.time == heard[at - 1].time
    }

    invariant if at > newest {
      telemetry.samples[slot] is some(held)
        and held.arrival.number == heard[newest].n - unseen
        and not held.was_overdue
    }

    if at > 0 {
      proof gap_in_time(heard[at - 1], turn, start, beacon)
    }

    frame = Frame { counter: u16.wrap(turn.n), slot: turn.n % beacon.cycle.size, readings: [] }
    prove (turn.n - unseen).floor_mod(65_536) == frame.counter
    telemetry.receive(frame, turn.time)
  }

  proof gap_in_time(heard[heard.size - 1], next, start, beacon)
  proof two_turns_take_two_cycles(heard[newest].n, next.n, slots)
  telemetry.is_overdue(slot, next.time)
}

// Two frames between `heard` and `next` are for the same slot as `heard`.
spec fn has_two_turns(heard: Int, next: Int, slots: Int) -> Bool {
  any first in heard + 1..next {
    is_same_slot(heard, first, slots)
      and any second in first + 1..next { is_same_slot(heard, second, slots) }
  }
}

spec fn is_same_slot(a: Int, b: Int, slots: Int) -> Bool { slots >= 1 and a % slots == b % slots }

proof fn two_turns_take_two_cycles(heard: Size, next: Size, slots: Int) {
  require slots >= 1
  claim has_two_turns(heard, next, slots) == (next > heard + 2 * slots)

  // These are the two turns.
  prove is_same_slot(heard, heard + slots, slots) and is_same_slot(heard, heard + 2 * slots, slots)
}

// Between two frames that are on time, the clock counts just the frames that were sent.
proof fn gap_in_time(earlier: Turn, later: Turn, start: MonotonicTime, beacon: Beacon) {
  require earlier.n < later.n, is_on_time(earlier, start, beacon), is_on_time(later, start, beacon)
  claim frames_missed(later.time - earlier.time, beacon.frame_period_ms) == later.n - earlier.n - 1
}
