// Reads a pass from standard input, a pipe or a device as it's heard. A receiver never closes its
// end, so a signal has to be able to end the pass without ending the run.
import io
import sockets { SignalQueue }
import tasks
import unix { SignalKind }

const stop_signals: [SignalKind; 3] = [:int, :term, :hup]

// A line that hangs up can fail a read just before its signal arrives.
const delay_after_failure = 200ms

// A Ctrl-C can close the receiver's pipe just before it gets here. This wait is shorter, since it
// holds up the next live recording.
const delay_after_close = 20ms

pub type LivePass {
  signals: read SignalQueue,
  has_begun: Bool = false,
  has_read_stdin: Bool = false,
  is_stopped: Bool = false,
}

// All that a live recording gave, and the failure that ended it, if one did.
pub data Capture { contents: List<u8> = [], failure: io.Error? = none }

// Here and below, no path means standard input.
pub fn is_live(path: Path?) -> Bool {
  named = path else return true
  io.stat(named) is some(stat) and stat.kind is :pipe | :char_device | :block_device
}

// Runs the rest of a command, which one signal then can't end. That lasts past the end of the
// input, since a Ctrl-C that ends the receiver can close the pipe before it gets here.
//
// `finish` can't fail, because the runtime would then end the program by the signal after all.
pub fn with_live_pass(finish: fn(take LivePass) -> u8) -> u8 {
  // `until_signal` is only here to let a second Ctrl-C end the program.
  (exit_code, _) = sockets.until_signal([:int], forever, () => tasks.uncanceled(forever, () => {
    sockets.receive_signals(stop_signals, signals => finish(LivePass { signals }))
  }))

  exit_code
}

// Reads until the recording ends or fails, or a signal stops the pass. Returns none if an earlier
// signal leaves it unread.
pub fn LivePass.read(edit self, path: Path?) -> Capture? {
  claim succeeds  // A failure would drop what had been read.

  if @has_begun and @is_stopped_within(delay_after_close) {
    // A second `-` isn't another recording, so nothing is left unread.
    return if path is none and @has_read_stdin { Capture {} } else { none }
  }

  @has_begun = true
  if path is none { @has_read_stdin = true }

  var contents = List<u8>(), failure: io.Error? = none
  (_, signal) =
    tasks.race(() => read_into(edit contents, path) catch e { failure = e }, () => @signals.next())

  @is_stopped = signal is not none
  if failure is not none and @is_stopped_within(delay_after_failure) { failure = none }
  Capture { contents, failure }
}

fn LivePass.is_stopped_within(edit self, wait: Duration) -> Bool {
  @is_stopped = @is_stopped or @signals.next(wait) is not none
  @is_stopped
}

// If this fails or is canceled, `contents` keeps what was read.
fn read_into(edit contents: List<u8>, path: Path?) {
  for chunk in io.reader_or_stdin(path) { contents.extend(chunk) }
}
