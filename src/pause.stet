// Decides what each line does while the sculptor's hands may be in the sculpture.
import ./description { refuse }
import ./instruction { Instruction }
import ./sculpture { ArmId }
import ./tracker { Tracker, is_fixed, is_put }

// It's unique so that no line can be given to a copy.
pub unique type Pause {
  pub readonly tracker: Tracker,
  pub readonly was_helped: Bool = false,    // A put or a fix was accepted.
  pub readonly has_bad_line: Bool = false,  // There has been one since the last go.
}
  claim every method { @tracker.sculpture == old @tracker.sculpture }

pub fn Pause.new(take tracker: Tracker) -> Pause {
  claim result.tracker == tracker and not result.was_helped and not result.has_bad_line

  Pause { tracker }
}

// Returns the instruction that was accepted, or none if the line has none. Fails with the reason if
// the line is refused or isn't understood.
pub fn Pause.hear(edit self, line: [u8]) -> Instruction? {
  // What's accepted is what the line says, and it changes just what it says.
  claim if succeeds {
    instruction.spells(description.words_of(line), @tracker.sculpture.arms, result)
  }

  claim if succeeds {
    match result {
      some(:put(arm, range)) => is_put(old @tracker, @tracker, arm, range) and @was_helped
      some(:fix(arm)) => is_fixed(old @tracker, @tracker, arm) and @was_helped
      some(:go) | none => self == old self
    }
  }

  claim if fails { @tracker == old @tracker and @was_helped == old @was_helped }

  // A bad line is remembered until it has cost a go.
  claim if succeeds { @has_bad_line == old @has_bad_line }
  claim if succeeds and result == :go { not old @has_bad_line }
  claim if fails and not @has_bad_line {
    old @has_bad_line and instruction.spells(description.words_of(line), [], :go)
  }

  given = @apply(line) catch mistake {
    @has_bad_line = true
    fail mistake
  }

  if given == :go and @has_bad_line {
    @has_bad_line = false
    refuse("go is refused after a bad line, in case an arm was moved. Check, and say go again")
  }

  given
}

fn Pause.apply(edit self, line: [u8]) -> Instruction? {
  given = try instruction.parse(line, @tracker.sculpture.arms)

  // allow(slow-guard): it checks once for each line that no arm is moving.
  match given {
    :put(arm, range) => if not @tracker.put(arm, range) {
      refuse("{@name_of(arm)} stopped answering and may still be moving, so fix it first")
    }
    :fix(arm) => if not @tracker.fix(arm) { refuse("{@name_of(arm)} hasn't failed") }
    :go => return given
  }

  @was_helped = true
  given
}

// Returns all that's now known of the arms.
pub fn Pause.end(take self) -> Tracker {
  claim result == (old self).tracker

  @tracker
}

fn Pause.name_of(self, arm: ArmId) -> Str { @tracker.sculpture.arms[arm].name }
