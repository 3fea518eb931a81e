// What the screen shows, and what each key does.
import extra/term_ui as ui
import ./beacon { Beacon }

pub fn show(beacon: Beacon) {
  ui.panel("Channels", height: :fill, () => {
    for id in beacon.channel_ids() { ui.label(beacon.channel(id).name) }
  })

  if ui.is_pressed(:char('q'), mods: :ctrl, help: "quit") { ui.quit() }
  ui.key_help()
}
