// The clock for ages and greying.
import unix { Process }

// Counts the time that the computer is asleep, since the beacon's slots go on passing. It starts
// from a different point than `Clock.monotonic`, so the two can't be compared.
pub fn now() -> MonotonicTime {
  MonotonicTime.distant_past() + 1us * (Process.read_clock(:since_boot) / 1000)
}
