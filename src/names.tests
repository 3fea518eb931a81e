// Returns the lines that show the first of these names.
fn shown(all: [Text], columns: Size, max_lines: Size = 9) -> List<Text> {
  Names.new(all).lines(letters(all[0]), columns, max_lines).map(line => text_of(line))
}

test "a name that doesn't fit loses its middle, and never half of a letter" {
  (name, columns, line) = each(
    ("panel_temp", 10, "panel_temp"),
    ("panel_temp", 9, "pane…temp"),
    ("panel_temp", 8, "pan…temp"),
    ("panel_temp", 2, "…p"),
    ("panel_temp", 1, "…"),
    ("太陽電池温度", 8, "太…温度"),
    ("e\u{301}e\u{301}xe\u{301}", 3, "e\u{301}…e\u{301}"),
  )
  expect shown([name], columns) == [line]
}

test "a name loses its start or its end if its middle is what tells it from another" {
  expect shown(["panel_x_1_temp", "panel_y_1_temp"], 9) == ["…x_1_temp"]
  expect shown(["panel_x_top_temp", "panel_y_top_temp"], 9) == ["panel_x_…"]
}

test "a name's start and its end may only tell it from the others together" {
  expect shown(["a_battery_1", "a_battery_2", "b_battery_1"], 5) == ["a_…_1"]
}

test "a name is whole on more lines if no cut will do, and there are enough" {
  panels: List<Text> = ["solar_panel_x_temperature", "solar_panel_y_temperature"]
  expect shown(panels, 10, max_lines: 3) == ["solar_pane", " l_x_tempe", " rature"]
  expect shown(panels, 10, max_lines: 2) == ["sola…ature"]
}

test "what can't be seen doesn't count as telling two names apart" {
  (first, second) = each(
    ("a\x01_left_1_temp", "a\x02_left_2_temp"),
    ("a\t_left_1_temp", "a _left_2_temp"),
    ("ab_left_1_temp ", "ab_left_2_temp"),
    ("a…_left_1_temp", "ab_left_2_temp"),
  )
  expect shown([first, second], 7) == ["…1_temp"]
}
