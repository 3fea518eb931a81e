// Remembers frames for as long as they could come again as repeats. A slot's sample isn't enough
// for that, since a repeat may be of a frame that it has replaced, or that was too late to show.
import ./frames { Frame }

// The frames that came with one number. A late frame may have another's counter and new readings.
data Entry { number: Int, frames: Set<Frame> }

type Window = Size where it >= 1

pub type RecentFrames {
  // How many numbers are remembered.
  pub readonly window: Window,
  // A ring, whose keys are the numbers modulo the window.
  entries: Map<Int, Entry> = Map(),
}

pub fn RecentFrames.new(window: Window) -> RecentFrames { RecentFrames { window } }

// Returns false if the frame has already come with this number.
pub fn RecentFrames.add(edit self, number: Int, frame: Frame) -> Bool {
  edit entry = @entries.get_or_insert(number.floor_mod(@window), Entry { number, frames: Set() })
  if entry.number != number { entry = Entry { number, frames: Set() } }
  entry.frames.add(frame)
}
