// A slow, plain model of the arms, against which plans are checked. It works out for itself what's
// clear and who's posed, so that one slip can't change both it and the planner.
import ./draft { Leg }
import ./sculpture { Arm, ArmId, Sculpture }
import ./tracker { Track, Tracker }

// What the model knows of an arm. It counts how far a homed one has come down without turning back,
// but no further than its overshoot.
data Belief { low: Int, high: Int, is_homed: Bool, steps_down: Int }

fn is_safe(sculpture: Sculpture, beliefs: [Belief], arm: ArmId, low: Int, high: Int) -> Bool {
  for collision in sculpture.collisions {
    for (own, other) in [(collision.first, collision.second), (collision.second, collision.first)] {
      neighbor = beliefs[other.arm]
      enters = own.arm == arm and low <= own.span.high and own.span.low <= high
      if enters and neighbor.low <= other.span.high and other.span.low <= neighbor.high {
        return false
      }
    }
  }

  high <= sculpture.arms[arm].travel
}

// In the worst case the switch only closes once the high end of the range has come down to it.
fn after_step(belief: Belief, step: Int, arm: Arm) -> Belief {
  low = max(belief.low + step, 0)
  high = max(belief.high + step, 0)
  is_homed = belief.is_homed or high == 0
  Belief { low, high, is_homed, steps_down: steps_down_at(low, belief, arm) }
}

fn steps_down_at(low: Int, before: Belief, arm: Arm) -> Int {
  if not before.is_homed or low > before.low { return 0 }
  min(before.steps_down + before.low - low, arm.overshoot)
}

fn beliefs_of(tracker: Tracker) -> List<Belief> {
  List.filled_by(tracker.tracks.size, arm => {
    Track { range, is_homed, peak, .. } = tracker.tracks[arm]
    steps_down = (peak - range.high).clamp(0, tracker.sculpture.arms[arm].overshoot)
    Belief { low: range.low, high: range.high, is_homed, steps_down }
  })
}

// Returns the arms that are in the opening pose.
fn posed_arms(sculpture: Sculpture, beliefs: [Belief]) -> Set<ArmId> {
  var posed = Set<ArmId>()
  for arm, belief in beliefs {
    Arm { pose, overshoot, .. } = sculpture.arms[arm]
    if belief.is_homed and belief.low == pose and belief.steps_down == overshoot { posed.add(arm) }
  }

  posed
}

// Tries every safe sequence of single steps.
fn every_arrangement(tracker: Tracker) -> List<List<Belief>> {
  sculpture = tracker.sculpture
  var found: List<List<Belief>> = [beliefs_of(tracker)], seen = Set.of(found), visited = 0
  while visited < found.size {
    beliefs = copy found[visited]
    visited += 1
    for arm, before in beliefs {
      if tracker.tracks[arm].state is :faulty(_) { continue }
      for step in [-1, 1] {
        after = after_step(before, step, sculpture.arms[arm])
        if not is_safe(
          sculpture,
          beliefs,
          arm,
          min(before.low, after.low),
          max(before.high, after.high),
        ) {
          continue
        }

        var next = copy beliefs
        next[arm] = after
        if seen.add(next) { found.push(next) }
      }
    }
  }

  found
}

// Follows the plan, and checks that each leg is safe.
fn after_plan(tracker: Tracker, legs: [Leg]) -> List<Belief> {
  sculpture = tracker.sculpture
  var planned = beliefs_of(tracker)
  for leg in legs {
    before = planned[leg.arm]
    end = leg.end
    expect is_safe(
      sculpture,
      planned,
      leg.arm,
      min(before.low, end.range.low),
      max(before.high, end.range.high),
    )
    planned[leg.arm] = Belief {
      low: end.range.low,
      high: end.range.high,
      is_homed: end.is_homed,
      steps_down: steps_down_at(end.range.low, before, sculpture.arms[leg.arm]),
    }
  }

  planned
}

pub fn count_posed(tracker: Tracker, legs: [Leg]) -> Int {
  posed_arms(tracker.sculpture, after_plan(tracker, legs)).size
}

// Checks that no sequence of steps homes or poses one more arm than the legs do. A sequence only
// counts if it leaves the promised arms posed.
pub fn expect_best(tracker: Tracker, promised: [ArmId], legs: [Leg]) {
  sculpture = tracker.sculpture
  possible = every_arrangement(tracker)

  planned = after_plan(tracker, legs)
  expect possible.has(planned)
  posed = posed_arms(sculpture, planned)
  expect promised.all(arm => posed.has(arm))
  for beliefs in possible {
    also_posed = posed_arms(sculpture, beliefs)
    if not promised.all(arm => also_posed.has(arm)) { continue }

    for arm, belief in beliefs { expect planned[arm].is_homed or not belief.is_homed }
    expect not (also_posed.has_all(posed) and also_posed.size > posed.size)
  }
}

// Sends each arm to its target in turn. Returns none if some move isn't clear.
fn replayed(tracker: Tracker, moves: [(ArmId, Int)]) -> List<Belief>? {
  sculpture = tracker.sculpture
  var beliefs = beliefs_of(tracker)
  for (arm, target) in moves {
    before = beliefs[arm]
    step = if target == 0 { -before.high } else { target - before.low }
    after = after_step(before, step, sculpture.arms[arm])
    low = min(before.low, after.low)
    if not is_safe(sculpture, beliefs, arm, low, max(before.high, after.high)) { return none }
    beliefs[arm] = after
  }

  beliefs
}

// Tries each trip with every nearer target and with none, and also without the arm's next few.
pub fn expect_no_needless_trip(tracker: Tracker, legs: [Leg]) {
  moves = legs.map(leg => (leg.arm, Int(leg.target)))
  planned = replayed(tracker, moves) else panic("the plan isn't clear")
  posed = posed_arms(tracker.sculpture, planned)
  for turn, leg in legs {
    from = leg.from.range.low
    var later = copy moves[turn + 1..], skipped = copy leg
    while not skipped.finds_switch() {
      for target in min(from, leg.target + 1)..=max(from, leg.target - 1) {
        shorter: List<(ArmId, Int)> = if target == from { [] } else { [(leg.arm, target)] }
        if replayed(tracker, moves[..turn] + shorter + later) is some(beliefs) {
          expect not posed_arms(tracker.sculpture, beliefs).has_all(posed)
        }
      }

      next = later.find_where(move => move.0 == leg.arm) else break
      skipped = legs[legs.size - later.size + next]
      _ = later.remove(next)
    }
  }
}
