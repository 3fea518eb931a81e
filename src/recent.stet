// Remembers frames for as long as they could come again as repeats. A slot's sample isn't enough
// for that, since a repeat may be of a frame that it has replaced, or that was too late to show.
import ./frames { Frame }

// The frames that came with one number. A late frame may have another's counter and new readings.
data Entry { number: Int, frames: Set<Frame> }

type Window = Size where it >= 1

pub type RecentFrames {
  // How many numbers are remembered.
  pub readonly window: Window,
  // A ring, whose keys are the numbers modulo the window.
  entries: Map<Int, Entry> = Map(),
}

pub fn RecentFrames.new(window: Window) -> RecentFrames {
  claim result.window == window
  claim every number: Int, frame: Frame { not result.has(number, frame) }

  RecentFrames { window }
}

pub spec fn RecentFrames.has(self, number: Int, frame: Frame) -> Bool {
  @entries.get(number.floor_mod(@window)) is some(entry)
    and entry.number == number
    and entry.frames.has(frame)
}

// Returns false if the frame has already come with this number.
pub fn RecentFrames.add(edit self, number: Int, frame: Frame) -> Bool {
  claim result == not (old self).has(number, frame)
  claim @has(number, frame) and @window == old @window

  // It remembers no frame that didn't come, and forgets none that's less than a window away.
  claim every other_number: Int, other: Frame {
    if @has(other_number, other) {
      (old self).has(other_number, other) or (other_number == number and other == frame)
    } else {
      not (old self).has(other_number, other) or (other_number - number).abs() >= @window
    }
  }

  edit entry = @entries.get_or_insert(number.floor_mod(@window), Entry { number, frames: Set() })
  if entry.number != number { entry = Entry { number, frames: Set() } }
  entry.frames.add(frame)
}
