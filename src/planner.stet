// Plans how to home as many arms as it can, and then how to pose them.
//
// A plan is a list of legs that are safe to make one after another. It's only a proposal, since the
// tracker still decides on every move.
import ./draft { Draft, Leg }
import ./sculpture { ArmId }
import ./span { Position }
import ./tracker { Tracker }

type Goal = switch | pose

pub fn plan(tracker: Tracker) -> List<Leg> {
  var draft = Draft.new(tracker)
  for goal in Goal.all {
    while add_wave(edit draft, goal) {}
  }

  draft.legs
}

// Brings some more arms to the goal, and returns false if there were none. No two of them are
// neighbors, so that they can all move at once. Otherwise each arm in a row might wait for the
// last.
fn add_wave(edit draft: Draft, goal: Goal) -> Bool {
  var is_taken = List.filled(draft.places.size, false)
  legs_before = draft.legs.size
  for arm in 0..draft.places.size {
    if is_taken[arm] or not is_pending(draft, arm, goal) { continue }
    if draft.try_send(arm, target_of(draft, arm, goal)) {
      for hazard in draft.hazards[arm] { is_taken[hazard.neighbor.arm] = true }
    }
  }

  draft.legs.size > legs_before
}

fn target_of(draft: Draft, arm: ArmId, goal: Goal) -> Position {
  match goal {
    :switch => 0
    :pose => draft.sculpture.arms[arm].pose
  }
}

fn is_pending(draft: Draft, arm: ArmId, goal: Goal) -> Bool {
  place = draft.places[arm]
  draft.is_movable[arm] and match goal {
    :switch => not place.is_homed
    :pose => place.is_homed and not place.is_at(target_of(draft, arm, goal))
  }
}
