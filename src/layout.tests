fn Layout.heights(self) -> List<Size> { [@search.rows, @watch.rows, @alarms.rows] }

test "side by side, the search and the watch list share the rows that the alarms leave" {
  expect side_by_side(Area { columns: 80, rows: 21 }, wanted_alarm_rows: 4) == Layout {
    search: Area { columns: 24, rows: 17 },
    watch: Area { columns: 56, rows: 17 },
    alarms: Area { columns: 80, rows: 4 },
  }
}

test "as stacked panels lose rows, the matches go first, then a heading, then the search's border" {
  (rows, heights) =
    each((21, [8, 9, 4]), (10, [3, 3, 4]), (9, [3, 3, 3]), (8, [1, 4, 3]), (2, [1, 0, 1]))
  screen = Area { columns: 60, rows }
  layout = stacked(screen, wanted_alarm_rows: 4, least_alarm_rows: 3, least_watch_rows: 3)
  expect layout.heights() == heights
}
