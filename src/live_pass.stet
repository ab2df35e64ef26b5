// Reads a pass from standard input as it's heard. A receiver never closes its pipe, so a signal
// has to be able to end the pass without ending the run.
import io
import sockets { SignalQueue }
import tasks
import unix { SignalKind }

const stop_signals: [SignalKind; 3] = [:int, :term, :hup]

// A line that hangs up can fail a read just before its signal arrives.
const signal_delay = 200ms

pub type LivePass { signals: read SignalQueue, is_stopped: Bool = false }

// All that a live recording gave, and the failure that ended it, if one did.
pub data Capture { contents: List<u8> = [], failure: io.Error? = none }

// Runs the rest of a command, which one signal then can't end. That lasts past the end of the
// input, since a Ctrl-C that ends the receiver can close the pipe before it gets here.
//
// `finish` can't fail, because the runtime would then end the program by the signal after all.
pub fn with_live_pass(finish: fn(edit LivePass) -> u8) -> u8 {
  // `until_signal` is only here to let a second Ctrl-C end the program.
  (exit_code, _) = sockets.until_signal([:int], forever, () => tasks.uncanceled(forever, () => {
    sockets.receive_signals(stop_signals, signals => {
      var pass = LivePass { signals }
      finish(edit pass)
    })
  }))

  exit_code
}

// Reads until the input ends or fails, or a signal stops the pass.
pub fn LivePass.read(edit self) -> Capture {
  claim succeeds  // A failure would drop what had been read.

  if @is_stopped { return Capture {} }

  var contents = List<u8>(), failure: io.Error? = none
  (_, signal) =
    tasks.race(() => read_input(edit contents) catch e { failure = e }, () => @signals.next())

  @is_stopped = signal is not none
  if failure is not none and @was_stopped() { failure = none }
  Capture { contents, failure }
}

// Whether a signal has come, or comes in a moment.
fn LivePass.was_stopped(edit self) -> Bool {
  @is_stopped = @is_stopped or @signals.next(wait: signal_delay) is not none
  @is_stopped
}

// If this fails or is canceled, the recording keeps what was read.
fn read_input(edit recording: List<u8>) {
  for chunk in io.stdin() { recording.extend(chunk) }
}
