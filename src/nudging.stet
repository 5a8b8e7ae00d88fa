// Clears an arm's way by nudging its neighbors aside, which may nudge their own neighbors in turn.
// It's quick even on a long chain of arms, but can miss a way that needs them to take turns.
import ./draft { Draft }
import ./errand { Errand }
import ./layout { Layout, Place }
import ./sculpture { ArmId, Hazard }
import ./span { Position, Span }

// How many nudges may wait on each other. Without a limit, they could use up the stack.
const longest_chain = 1000

// Each arm is sent to each target at most once in an errand, so that arms can't nudge each other
// forever.
type Tried = Set<(ArmId, Position)>

// Where arms have to stay close, no one nudge can clear an arm's whole way. Going stop by stop lets
// its neighbors keep up, but takes more legs.
pub type Pace = in_one_go | stop_by_stop

// Adds legs that carry out the errand, or adds none and returns false.
pub fn carry_out(edit draft: Draft, errand: Errand, pace: Pace) -> Bool {
  start = draft.legs.size
  var tried: Tried = Set()
  while next_to_send(draft, errand, start, pace) is some(arm) {
    goal = errand.goals[arm] else panic("an arm with no goal is off target")
    target = draft.layout.next_target(arm, goal)
    was_sent = match pace {
      :in_one_go => send(edit draft, arm, target, edit tried)
      :stop_by_stop => tried.add((arm, target)) and send_by_stops(edit draft, arm, target)
    } catch TooDeep(_) {
      false
    }

    if not was_sent {
      draft.undo_from(start)
      return false
    }
  }

  true
}

// The errand's own arm goes first. Then those that stepped aside go back, the latest first.
fn next_to_send(draft: Draft, errand: Errand, start: Size, pace: Pace) -> ArmId? {
  // Arms that have to stay close would keep pulling each other up out of their poses. So one that
  // has been pulled up finishes its overshoot at once, and they come down together.
  if pace is :stop_by_stop {
    pulled_up = draft.legs[start..].last_where(leg => is_partway_up(draft.layout, errand, leg.arm))
    if pulled_up is some(leg) { return leg.arm }
  }

  if errand.is_off_target(draft.layout, errand.arm) { return errand.arm }
  draft.legs[start..].last_where(leg => errand.is_off_target(draft.layout, leg.arm))?.arm
}

fn is_partway_up(layout: Layout, errand: Errand, arm: ArmId) -> Bool {
  goal = errand.goals[arm] else return false
  layout.last_target(arm, goal) < layout.places[arm].range.low < layout.next_target(arm, goal)
}

// Nudges start afresh at each stop. Each stop is nearer to the target, so this still ends.
fn send_by_stops(edit draft: Draft, arm: ArmId, target: Position) -> Bool {
  while not draft.layout.places[arm].is_at(target) {
    next = draft.layout.stops_on_the_way(arm, draft.layout.places[arm], target).first() else target
    var tried: Tried = Set()
    if not send(edit draft, arm, next, edit tried) { return false }
  }

  true
}

// Brings the arm to the target, or adds no legs and returns false.
fn send(edit draft: Draft, arm: ArmId, target: Position, edit tried: Tried) -> Bool {
  max_depth longest_chain

  if not draft.layout.is_movable[arm] or not tried.add((arm, target)) { return false }

  start = draft.legs.size
  while not draft.try_send(arm, target) {
    sweep = draft.layout.places[arm].sweep_to(target)
    blocker = draft.layout.blockers(arm, sweep)[0]
    if not ways_aside(draft.layout, blocker, arm, sweep)
        .any(aside => send(edit draft, blocker, aside, edit tried)) {
      draft.undo_from(start)
      return false
    }
  }

  true
}

// The nearest stop on each side where the blocker would be clear of the arm's sweep, with the
// shorter trip first.
fn ways_aside(layout: Layout, blocker: ArmId, arm: ArmId, sweep: Span) -> List<Position> {
  place = layout.places[blocker]
  crossed = layout.hazards[blocker].filter(hazard => {
    hazard.neighbor.arm == arm and hazard.neighbor.span.overlaps(sweep)
  })

  stops = layout.stops(blocker)
  here = place.range.low
  var ways = List<Position>()
  if stops.last_where(stop => stop <= here and is_clear(crossed, place, stop)) is some(below) {
    ways.push(below)
  }

  if stops.first_where(stop => stop > here and is_clear(crossed, place, stop)) is some(above) {
    ways.push(above)
  }

  ways.sorted_by(stop => (stop - here).abs())
}

fn is_clear(crossed: [Hazard], place: Place, stop: Position) -> Bool {
  not crossed.any(hazard => hazard.own.overlaps(place.range_at(stop)))
}
