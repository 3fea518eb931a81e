// Stands between the view and a terminal that may stop taking output at any time.
import screen_io { ScreenIo }
import tasks

// Every draw waits for a moment. One that waits longer than this has met a stall.
const usual_wait = 100ms

// What's waiting to go to the terminal, and to the view.
pub type Backlog {
  unwritten: Text = "",
  unread: List<u8> = [],
  // The unread keys were pressed at a screen that was behind the view.
  is_behind: Bool = false,
  has_caught_up: Bool = false,
}

pub fn Backlog.new() -> Backlog { Backlog {} }

pub fn Backlog.keep_text(edit self, text: Str) { @unwritten.add(text) }

pub fn Backlog.take_text(edit self) -> Text { replace(edit @unwritten, "") }

pub fn Backlog.keep_keys(edit self, keys: [u8]) { @unread.extend(keys) }

// Stops before an Enter, so that the keys ahead of it have been drawn by the time it's handled.
pub fn Backlog.take_keys(edit self, max_bytes: Size) -> List<u8> {
  end = if @unread.is_empty() { 0 } else { 1 + @unread[1..].find_or_end('\r') }
  rest = @unread.split_off(min(end, max_bytes))
  replace(edit @unread, rest)
}

pub fn Backlog.note_stall(edit self) { @is_behind = true }

pub fn Backlog.note_drawn(edit self) {
  if @unread.is_empty() { @is_behind = false }
  @has_caught_up = not @is_behind
}

// Returns whether the view's last pass is what's on the screen for the keys that come next.
pub fn Backlog.take_caught_up(edit self) -> Bool { replace(edit @has_caught_up, false) }

pub shared port LiveBacklog = Backlog {
  keep_text,
  take_text,
  keep_keys,
  take_keys,
  note_stall,
  note_drawn,
  take_caught_up,
}

pub data SlowTerminal {}

pub SlowTerminal is ScreenIo {
  forward size, palette, is_full_screen, hold, release, wait_for_resize, suspend

  // A real write would block every task until the terminal took it, and frames that came meanwhile
  // would pass for new ones. So the text goes with the next draw, or else at `finish`.
  fn write(self, text: Str) { LiveBacklog.keep_text(text) }

  fn draw(self, text: Str) -> ScreenIo.draw {
    whole = LiveBacklog.take_text() + text
    tasks.race(() => ScreenIo.draw(whole), () => keep_keys_in_stall()).0
  }

  fn read(self, max_bytes: Size) -> ScreenIo.read {
    // The view only reads once the terminal has taken all that it drew.
    LiveBacklog.note_drawn()
    loop {
      waiting = LiveBacklog.take_keys(max_bytes)
      if not waiting.is_empty() { return :bytes(waiting) }
      input = ScreenIo.read(max_bytes)
      :bytes(keys) = input else return input
      LiveBacklog.keep_keys(keys)
    }
  }
}

// Runs until it's canceled. Left unread, these keys would pass for answers to the next screen.
fn keep_keys_in_stall() {
  if tasks.sleep(usual_wait) is not :woke { return }
  LiveBacklog.note_stall()
  loop {
    match ScreenIo.read(4096) {
      :bytes(keys) => LiveBacklog.keep_keys(keys)
      :closed | :malformed => break  // The view finds that out at its own next read.
      :timed_out | :canceled => return
    }
  }

  // Returning would cancel the draw.
  _ = tasks.sleep(forever)
}

// Writes what the view left for the terminal as it ended. This blocks until the terminal takes it.
pub fn finish() { ScreenIo.write(LiveBacklog.take_text()) }
