// Wakes the arms, and pauses for the sculptor's help whenever nothing more can be done.
import io
import system
import tasks
import ./conductor { Stride }
import ./draft { Draft }
import ./holdups
import ./motors { Speed }
import ./pause { Pause }
import ./report
import ./sculpture { ArmId }
import ./simulator { Rig }
import ./tracker { Tracker }
import ./waking

// When the run ended.
pub type Stop =
  | after_moves
  | in_pause
  | after_help  // In a pause, once a put or a fix had been accepted.

pub data Ending { tracker: Tracker, stop: Stop }

// Fails if a pause's output can't be written.
pub fn run(take start: Tracker, stride: Stride, speed: Speed, may_pause: Bool) -> Ending {
  var tracker = start, lines_read = 0
  loop {
    tracker = waking.wake(tracker, stride, speed)
    if not may_pause or report.is_all_posed(tracker) or has_signal_come() {
      return Ending { tracker, stop: :after_moves }
    }

    var pause = Pause.new(tracker)
    was_go = wait_for_go(edit pause, edit lines_read)
    tracker = pause.tracker
    if not was_go {
      return Ending { tracker, stop: if pause.was_helped { :after_help } else { :in_pause } }
    }
  }
}

// Returns false if the input ended or a signal came first.
fn wait_for_go(edit pause: Pause, edit lines_read: Int) -> Bool {
  reported = report.text(pause.tracker, was_interrupted: false)
  say("{reported}{holdups.text(pause.tracker)}Waiting for go\n")

  while next_line() is some(line) {
    lines_read += 1
    accepted = pause.hear(line) catch mistake {
      Log.line("wake: line {lines_read}: {system.unquoted_line(mistake.message)}")
      continue
    }

    match accepted {
      none => {}
      some(:put(arm, range)) => {
        Rig.put(arm, range)
        say(whereabouts(pause.tracker, arm))
      }
      some(:fix(arm)) => {
        Rig.fix(arm)
        say("{pause.tracker.sculpture.arms[arm].name} is fixed\n")
      }
      some(:go) => return true
    }
  }

  false
}

fn whereabouts(tracker: Tracker, arm: ArmId) -> Text {
  place = "{tracker.sculpture.arms[arm].name} is at {tracker.tracks[arm].range}"
  reason = report.touching(Draft.new(tracker), arm) else return "{place}\n"
  "{place}, and {reason.text}\n"
}

// Returns none at the end of the input, or after a signal. It doesn't read ahead.
fn next_line() -> List<u8>? {
  line = io.read_stdin_line(system.no_limit) catch e {
    if e.reason is not :canceled { Log.line("wake: {e}") }
    return none
  }

  if has_signal_come() { none } else { line }
}

// A signal that came while the program was busy is only heard in a real wait.
fn has_signal_come() -> Bool { Timer.sleep(1us) is not :woke }

// A signal mustn't cut this short, since the last report is still to follow it.
fn say(text: Str) { tasks.uncanceled(forever, () => io.write_stdout(text)) }
