// Stands between the view and a terminal that may stop taking output at any time.
import screen_io { ScreenIo }
import tasks

// Every draw waits for a moment. One that waits longer than this has met a stall.
const usual_wait = 100ms

// What's waiting to go to the terminal, and to the view.
pub type Backlog {
  unwritten: Text = "",
  unread: List<u8> = [],
  // True from a stall until the view has had every key that was pressed in it.
  has_stall_keys: Bool = false,
  // The view's last pass is what the operator was looking at as they pressed the next key.
  is_pass_shown: Bool = false,
}

pub fn Backlog.new() -> Backlog { Backlog {} }

pub fn Backlog.keep_text(edit self, text: Str) { @unwritten.add(text) }

pub fn Backlog.take_text(edit self) -> Text { replace(edit @unwritten, "") }

pub fn Backlog.keep_keys(edit self, keys: [u8]) { @unread.extend(keys) }

// Stops before an Enter, so that the keys ahead of it have been drawn by the time it's handled.
pub fn Backlog.take_keys(edit self, max_bytes: Size) -> List<u8> {
  end = if @unread.is_empty() { 0 } else { 1 + @unread[1..].find_or_end('\r') }
  rest = @unread.split_off(min(end, max_bytes))
  replace(edit @unread, rest)
}

pub fn Backlog.note_stall(edit self) { @has_stall_keys = true }

// The terminal has taken all that was drawn. But any keys that are left from a stall were pressed
// at the frozen screen, so for them the last pass doesn't count as shown.
pub fn Backlog.note_output_taken(edit self) {
  if @unread.is_empty() { @has_stall_keys = false }
  @is_pass_shown = not @has_stall_keys
}

// Call this once before each pass, for Enter's rule in marking.stet.
pub fn Backlog.take_pass_shown(edit self) -> Bool { replace(edit @is_pass_shown, false) }

pub shared port LiveBacklog = Backlog {
  keep_text,
  take_text,
  keep_keys,
  take_keys,
  note_stall,
  note_output_taken,
  take_pass_shown,
}

pub data SlowTerminal {}

pub SlowTerminal is ScreenIo {
  forward size, palette, is_full_screen, hold, release, wait_for_resize, suspend

  // A real write would block every task until the terminal took it, and frames that came meanwhile
  // would pass for new ones. So the text goes with the next draw, or else at `finish`.
  fn write(self, text: Str) { LiveBacklog.keep_text(text) }

  fn draw(self, text: Str) -> ScreenIo.draw {
    whole = LiveBacklog.take_text() + text
    tasks.race(() => ScreenIo.draw(whole), () => keep_keys_in_stall()).0
  }

  fn read(self, max_bytes: Size) -> ScreenIo.read {
    // The view only reads once the terminal has taken all that it drew.
    LiveBacklog.note_output_taken()
    loop {
      waiting = LiveBacklog.take_keys(max_bytes)
      if not waiting.is_empty() { return :bytes(waiting) }
      input = ScreenIo.read(max_bytes)
      :bytes(keys) = input else return input
      LiveBacklog.keep_keys(keys)
    }
  }
}

// Runs until it's canceled. Left unread, these keys would pass for answers to the next screen.
fn keep_keys_in_stall() {
  if tasks.sleep(usual_wait) is not :woke { return }
  LiveBacklog.note_stall()
  loop {
    match ScreenIo.read(4096) {
      :bytes(keys) => LiveBacklog.keep_keys(keys)
      :closed | :malformed => break  // The view finds that out at its own next read.
      :timed_out | :canceled => return
    }
  }

  // Returning would cancel the draw.
  _ = tasks.sleep(forever)
}

// Writes what the view left for the terminal as it ended. This blocks until the terminal takes it.
pub fn finish() { ScreenIo.write(LiveBacklog.take_text()) }
