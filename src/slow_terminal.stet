// Stands between the view and a terminal that may stop taking output at any time.
import screen_io { ScreenIo }

// What's waiting for the terminal.
pub type Backlog { unwritten: Text = "" }

pub fn Backlog.new() -> Backlog { Backlog {} }

pub fn Backlog.keep_text(edit self, text: Str) { @unwritten.add(text) }

pub fn Backlog.take_text(edit self) -> Text { replace(edit @unwritten, "") }

pub shared port LiveBacklog = Backlog { keep_text, take_text }

pub data SlowTerminal {}

pub SlowTerminal is ScreenIo {
  forward size, palette, is_full_screen, hold, release, read, wait_for_resize, suspend

  // A real write would block every task until the terminal took it, and frames that came meanwhile
  // would pass for new ones. So the text goes with the next draw, or else at `finish`.
  fn write(self, text: Str) { LiveBacklog.keep_text(text) }

  fn draw(self, text: Str) -> ScreenIo.draw { ScreenIo.draw(LiveBacklog.take_text() + text) }
}

// Writes what the view left for the terminal as it ended. This blocks until the terminal takes it.
pub fn finish() { ScreenIo.write(LiveBacklog.take_text()) }
