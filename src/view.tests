// A Session runs the view with no terminal.
import ./samples { small_beacon }

test "the screen lists the channels and the keys" {
  var session = ui.Session.new((80, 24))
  frame = session.render((edit provider) => with ui.View = edit provider { show(small_beacon()) })
  expect frame.text().contains("panel_temp") and frame.text().contains("quit")
}
