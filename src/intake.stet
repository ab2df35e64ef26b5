// Reads a run's recordings in turn, and lists their frames by version.
import cli
import error
import io
import system
import ./description { Version }
import ./formats { Format, read_recording }
import ./frame { Frame }
import ./live_pass { LivePass, is_live }
import ./report

pub type Heard = Map<Version, List<Frame>>

pub type Intake {
  format: Format?,
  pub readonly heard: Heard = Map(),
  pub readonly has_failed_read: Bool = false,
}

pub fn Intake.new(format: Format?) -> Intake { Intake { format } }

// Returns how many of the recordings it got through. Without a live pass, it stops short of the
// first live one, and a failure ends it. With one, it only reports a failure and goes on, since
// what's been heard live can't be read again.
pub fn Intake.read(
  edit self,
  recordings: [cli.FileOrDash],
  take pass: LivePass?,
) -> ignorable Size {
  for at, recording in recordings {
    {
      if is_live(recording.path()) {
        edit live = pass else return at
        @read_live(edit live, recording)
      } else {
        @take_in(recording.text(), io.reader_or_stdin(recording.path()).read_all())
      }
    } catch e {
      if pass is none { fail e }
      report.trouble(e)
      @has_failed_read = true
    }
  }

  recordings.size
}

// If the recording fails, what it gave until then is still taken in.
fn Intake.read_live(edit self, edit pass: LivePass, recording: cli.FileOrDash) {
  name = system.unquoted_line(recording.text())
  capture = pass.read(recording.path())
    else fail error.other("\"{name}\": not read, since a signal came first")
  @take_in(recording.text(), capture.contents)
  if capture.failure is some(failure) { fail failure }
}

// Lists the frames that a recording has under their versions.
fn Intake.take_in(edit self, name: Str, recording: [u8]) {
  claim lists_all_found(@heard)
  claim every earlier: Frame {
    if is_listed(old @heard, earlier) { is_listed(@heard, earlier) }
  }

  (format, reception) = read_recording(recording, @format)
  io.print_error("{name}: {format.counts(reception)}")
  for found in take reception.frames { @heard.get_or_insert(found.version(), []).push(found) }
}

// Whether each frame of each recording that's been searched is listed under its own version.
pub spec fn lists_all_found(heard: Heard) -> Bool {
  every read_recording returned reading {
    (_, reception) = reading
    every found in reception.frames { is_listed(heard, found) }
  }
}

spec fn is_listed(heard: Heard, found: Frame) -> Bool {
  heard.get(found.version()) is some(listed) and listed.has(found)
}
