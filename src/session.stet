// Wakes the arms, and pauses for the sculptor's help whenever nothing more can be done.
import io
import system
import tasks
import ./conductor { Stride }
import ./motors { Motors, Speed }
import ./pause { Pause }
import ./pause_text
import ./report
import ./simulator { Rig }
import ./tracker { Tracker }
import ./waking

// When the run ended.
pub type Stop =
  | after_moves
  | in_pause
  | after_help  // In a pause, once a put or a fix had been accepted.

pub data Ending { tracker: Tracker, stop: Stop }

// Whether the run ended while the arms might still have got further. The report then can't blame
// their neighbors, and says that they were interrupted.
pub fn Ending.was_interrupted(self, had_signal: Bool) -> Bool {
  match @stop {
    :after_moves => had_signal
    :in_pause => false   // Nothing more could be done, and nothing has changed since.
    :after_help => true  // The help may have cleared a way, and no plan has been made since.
  }
}

type Next = carry_on(Tracker) | end(Ending)

// Fails if a pause's output can't be written.
pub fn run(take start: Tracker, stride: Stride, speed: Speed, may_pause: Bool) -> Ending {
  // Moving and pausing take turns. Each goes on from all that the other learned, and after a pause
  // the arms only move if it ended with go.
  claim before waking.wake(known, _, _) {
    wait_for_go.calls.size == waking.wake.calls.size
      and if waking.wake called {
        last wait_for_go returned :carry_on(helped) and helped == known
      } else {
        known == start
      }
  }

  claim before wait_for_go(known, _) {
    waking.wake.calls.size == wait_for_go.calls.size + 1
      and last waking.wake returned woken
      and woken == known
  }

  claim if not may_pause { wait_for_go never called }

  // The result is from whichever came last.
  claim if succeeds {
    if waking.wake.calls.size == wait_for_go.calls.size {
      last wait_for_go returned :end(ending) and ending == result
    } else {
      last waking.wake returned woken and woken == result.tracker
    }
  }

  var tracker = start, lines_read = 0
  loop {
    tracker = waking.wake(tracker, stride, speed)
    if not may_pause or report.is_all_posed(tracker) or has_signal_come() {
      return Ending { tracker, stop: :after_moves }
    }

    match wait_for_go(tracker, edit lines_read) {
      :carry_on(helped) => tracker = helped
      :end(ending) => return ending
    }
  }
}

// The run ends here if the input ends, or a signal comes, before a go is accepted.
fn wait_for_go(take known: Tracker, edit lines_read: Int) -> Next {
  claim never uses Motors
  claim if succeeds and result is :carry_on(_) { last Pause.hear returned some(:go) }

  // There's one pause, which starts from all that's known, and the result is what it learned.
  claim before Pause.new(tracker) { tracker == known and Pause.new never called }
  claim if succeeds {
    last Pause.end returned learned and match result {
      :carry_on(tracker) => tracker == learned
      :end(ending) => ending.tracker == learned
    }
  }

  // Each line is heard once, as it was typed.
  claim before Pause.hear(_, line) {
    last next_line returned some(typed)
      and typed == line
      and next_line.calls.size == Pause.hear.calls.size + 1
  }

  claim before next_line() { next_line.calls.size == Pause.hear.calls.size }

  say(pause_text.opening(known))

  var pause = Pause.new(known)
  while next_line() is some(line) {
    lines_read += 1
    accepted = pause.hear(line) catch mistake {
      Log.line("wake: line {lines_read}: {system.unquoted_line(mistake.message)}")
      continue
    }

    match accepted {
      none => {}
      some(:put(arm, range)) => {
        Rig.put(arm, range)
        say(pause_text.answer_to_put(pause.tracker, arm))
      }
      some(:fix(arm)) => {
        Rig.fix(arm)
        say(pause_text.answer_to_fix(pause.tracker, arm))
      }
      some(:go) => return :carry_on(pause.end())
    }
  }

  stop: Stop = if pause.was_helped { :after_help } else { :in_pause }
  :end(Ending { tracker: pause.end(), stop })
}

// Returns none at the end of the input, or after a signal. It doesn't read ahead.
fn next_line() -> List<u8>? {
  claim io.read_stdin_line.calls.size == 1
  claim if result is some(line) {
    last io.read_stdin_line returned some(typed) and typed == line
  }

  line = io.read_stdin_line(system.no_limit) catch e {
    if e.reason is not :canceled { Log.line("wake: {e}") }
    return none
  }

  if has_signal_come() { none } else { line }
}

// A signal that came while the program was busy is only heard in a real wait.
fn has_signal_come() -> Bool { Timer.sleep(1us) is not :woke }

// A signal mustn't cut this short, since the last report is still to follow it.
fn say(text: Str) { tasks.uncanceled(forever, () => io.write_stdout(text)) }
