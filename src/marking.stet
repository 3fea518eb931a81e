// The rule for when Enter marks an alarm as seen. Marking may end the alarm, so the operator has to
// have been able to read it first (rule 14 in NOTES.md).
//
// A *pass* here is one run of the view, and not a satellite's. Not every pass reaches the terminal,
// so the rule is told two facts about each. The alarm list says which alarms the pass has room for,
// and slow_terminal.stet says whether it was on the screen when the next key was pressed.
import ./alarms { Alarm }
import ./units { Value }

// An alarm whose row is in view, with this worst value whole.
pub data Sighting { serial: Int, worst: Value }

pub fn Sighting.of(alarm: Alarm) -> Sighting {
  Sighting { serial: alarm.serial, worst: alarm.worst }
}

pub type Sightings {
  in_this_pass: List<Sighting> = [],
  // These are from the last pass that the terminal took, which in a stall is the frozen screen.
  on_screen: List<Sighting> = [],
}

pub fn Sightings.new() -> Sightings { Sightings {} }

pub fn Sightings.begin_pass(edit self, is_last_pass_shown: Bool) {
  in_last_pass = replace(edit @in_this_pass, [])
  if is_last_pass_shown { @on_screen = in_last_pass }
}

pub fn Sightings.note_laid_out(edit self, take in_view: List<Sighting>) { @in_this_pass = in_view }

// Returns whether Enter marks this alarm, which is the one in the selected row. `chosen` is the
// serial of the one that was selected in the pass before.
pub fn Sightings.enter_marks(self, alarm: Alarm, chosen: Int?) -> Bool {
  // If the chosen alarm went just as Enter came, the next one mustn't be marked in its place.
  if chosen != alarm.serial { return false }

  // A sighting has the worst value, so one that has got worse since the last redraw doesn't count.
  sighting = Sighting.of(alarm)
  @on_screen.has(sighting) and @in_this_pass.has(sighting)
}
