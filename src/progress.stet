// Tells the sculptor what the arms are doing while they wake.
import io
import ./conductor { Event }
import ./report
import ./sculpture { ArmId }

pub port Progress {
  note(arm: ArmId, event: Event)
}

// Prints a line on standard error for each event, with the time since the start.
pub data Commentary { names: List<Text>, start: MonotonicTime, is_quiet: Bool }

pub Commentary is Progress {
  fn note(self, arm: ArmId, event: Event) {
    if @is_quiet { return }

    seconds = (Clock.monotonic() - @start).float_seconds().to_fixed(1)
    io.print_error("{seconds.pad_start(6)}s  {@names[arm]} {describe(event)}")
  }
}

fn describe(event: Event) -> Text {
  match event {
    :found_switch => "found its switch"
    :made_room(range) => "moved to {range} to make room"
    :overshot(top) => "overshot to {top}"
    :reached_pose => "reached its pose"
    :failed(fault) => report.words_for(fault)
  }
}
