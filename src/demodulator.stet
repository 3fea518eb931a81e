// Runs the operator's demodulator, and passes what it writes to the station.
import children { Children }
import exec
import streams { LineReader }
import system
import tasks
import ./station { LiveStation }
import ./uptime

// This bounds the memory that a stream with no line breaks can take.
const max_line_bytes = 1 << 20

// How long the demodulator has to let go of the radio, between SIGTERM and SIGKILL.
const time_to_exit = 2s

pub type Demodulator { process: Children<Int>, frames: LineReader, messages: LineReader }

pub type StartError = not_runnable | failed(system.FsError)

pub StartError is Shown {
  fn text(self) -> LogLine {
    match self {
      :not_runnable => "it isn't a program"
      :failed(cause) => "{cause}"
    }
  }
}

pub fn Demodulator.start(command: Command) -> Demodulator {
  // A demodulator is often a script that runs a pipeline, and a tree stops all of that. If the
  // script ends first, what it leaves behind has the same time to exit.
  options = exec.Start {
    output: :pipe,
    error: :pipe,
    group: :tree(0s),
    ends_group: :after(time_to_exit),
  }

  started = exec.start(command, options)
  match started {
    :started(_) => {}
    :not_runnable => fail StartError.not_runnable
    :failed(cause) => fail StartError.failed(cause)
  }

  var process = Children<Int>.new(max_queued_bytes: 0)
  _ = process.add(0, started, stop: exec.StopOptions { grace: time_to_exit })
  Demodulator {
    process,
    frames: LineReader.new(max_line_bytes),
    messages: LineReader.new(max_line_bytes),
  }
}

// Runs until its task is canceled, even if the demodulator exits first.
pub fn Demodulator.follow(edit self) {
  while not tasks.is_canceled() {
    @process.wait()
    while @process.next() is some(event) {
      match take event {
        :output(_, bytes) => @read_frames(bytes, is_last: false)
        :error(_, bytes) => @read_messages(bytes, is_last: false)
        :writable(_) => {}
        :exited(_, result) => {
          @read_frames([], is_last: true)
          @read_messages([], is_last: true)
          LiveStation.note_exit(result.status)
        }
      }
    }
  }
}

pub fn Demodulator.stop(edit self) { @process.stop_all() }

fn Demodulator.read_frames(edit self, take bytes: List<u8>, is_last: Bool) {
  now = uptime.now()
  loop {
    has_line = @frames.next_from_buffer(edit bytes, is_last) catch _ {
      LiveStation.hear_overlong_line()
      continue
    }

    if not has_line { return }
    LiveStation.hear(@frames.line(), now)
  }
}

fn Demodulator.read_messages(edit self, bytes: [u8], is_last: Bool) {
  // A signal meter rewrites one line, and so ends its messages with CR.
  var unread = bytes.replace("\r", "\n")
  loop {
    has_line = @messages.next_from_buffer(edit unread, is_last) catch _ { continue }
    if not has_line { return }
    LiveStation.note_message(@messages.line().utf8_lossy())
  }
}
