// Shares out the screen among the three panels. The alarms are always at the bottom. Above them,
// the search and the watch list are side by side, or on a narrow screen, stacked.
import ./lists { Room }

// A panel's border takes two rows and two columns.
pub const border = 2

const scrollbar_columns = 1
const min_side_by_side_columns = 80

// The search has only names to show, so the watch list gets the larger share either way.
const search_percent_of_columns = 30
const search_percent_of_rows = 40

// With fewer rows than this, the search has only its input, and no border.
pub const min_search_rows = border + 1

// Two lines are enough for an alarm's name and its worst value.
const assured_alarm_rows = border + 2

pub data Area { columns: Size, rows: Size }

// Returns the room for a list in a panel of this size.
pub fn Area.list_room(self) -> Room {
  Room { columns: max(@columns - border - scrollbar_columns, 0), lines: max(@rows - border, 0) }
}

pub fn is_side_by_side(screen: Area) -> Bool { screen.columns >= min_side_by_side_columns }

// The watch list gets all of these columns, and at most these rows.
pub fn largest_watch_area(screen: Area) -> Area {
  if not is_side_by_side(screen) { return screen }
  Area { ..screen, columns: screen.columns - screen.columns * search_percent_of_columns / 100 }
}

// The alarms may take as many rows as each panel above them would: half, or a third when stacked.
pub fn largest_alarm_area(screen: Area) -> Area {
  share = if is_side_by_side(screen) { screen.rows / 2 } else { screen.rows / 3 }
  Area { ..screen, rows: max(share, assured_alarm_rows) }
}

pub data Layout { search: Area, watch: Area, alarms: Area }

pub fn side_by_side(screen: Area, wanted_alarm_rows: Size) -> Layout {
  alarm_rows = min(wanted_alarm_rows, screen.rows)
  rows = screen.rows - alarm_rows
  watch_columns = largest_watch_area(screen).columns
  Layout {
    search: Area { columns: screen.columns - watch_columns, rows },
    watch: Area { columns: watch_columns, rows },
    alarms: Area { ..screen, rows: alarm_rows },
  }
}

// Takes the least rows in which each list can show its selected row. On a short screen, the
// search's matches give way first, then the headings, and then the search's border.
pub fn stacked(
  screen: Area,
  wanted_alarm_rows: Size,
  least_alarm_rows: Size,
  least_watch_rows: Size,
) -> Layout {
  // The alarms go beyond their least only with rows that the other two can do without.
  spare = screen.rows - least_watch_rows
  kept_for_alarms = min(wanted_alarm_rows, max(spare - min_search_rows, least_alarm_rows))
  search_rows = stacked_search_rows(screen, available: spare - kept_for_alarms)

  // The search's input is the last thing to go.
  alarm_rows = min(kept_for_alarms, screen.rows - search_rows)
  Layout {
    search: Area { ..screen, rows: search_rows },
    watch: Area { ..screen, rows: screen.rows - search_rows - alarm_rows },
    alarms: Area { ..screen, rows: alarm_rows },
  }
}

fn stacked_search_rows(screen: Area, available: Int) -> Size {
  if available < min_search_rows { return min(screen.rows, 1) }
  min(max(screen.rows * search_percent_of_rows / 100, min_search_rows), available)
}
