// A plan while it's being made: the legs so far, and where they would leave each arm.
import ./sculpture { ArmId, Hazard, Sculpture }
import ./span { Position, Span }
import ./tracker { Track, Tracker }

// Where an arm would be at some point in a plan.
pub data Place { range: Span, is_homed: Bool }

pub fn Place.of(track: Track) -> Place { Place { range: track.range, is_homed: track.is_homed } }

// A target is where the low end of the arm's range should go, except that 0 means "find the
// switch". An arm that might reach 0 has that whole sweep clear, so it may as well be homed.
pub fn Place.sent_to(self, target: Position) -> Place {
  if target == 0 { return Place { range: Span.at(0), is_homed: true } }
  Place { ..self, range: Span { low: target, high: target + @range.high - @range.low } }
}

// The low end is compared first, since a wide range may not fit at the target.
pub fn Place.is_at(self, target: Position) -> Bool {
  @range.low == target and self == @sent_to(target)
}

pub fn Place.sweep_to(self, target: Position) -> Span { @range.joined_with(@sent_to(target).range) }

// One arm's journey in one direction.
pub data Leg { arm: ArmId, from: Place, target: Position }

pub fn Leg.end(self) -> Place { @from.sent_to(@target) }

pub fn Leg.finds_switch(self) -> Bool { @target == 0 and not @from.is_homed }

// The job of bringing one arm to its target. Any other arm that has a target is there already, and
// has to go back if it steps aside.
pub data Errand { arm: ArmId, targets: List<Position?> }

pub fn Errand.target_of(self, arm: ArmId) -> Position {
  @targets[arm] else panic("the errand has no target for this arm")
}

pub type Draft {
  pub readonly sculpture: Sculpture,
  pub readonly hazards: List<List<Hazard>>,
  pub readonly is_movable: List<Bool>,
  pub readonly places: List<Place>,
  pub readonly legs: List<Leg> = [],
}

// Starts from where the arms are now. None of them may be moving.
pub fn Draft.new(tracker: Tracker) -> Draft {
  require tracker.is_still()

  Draft {
    sculpture: tracker.sculpture,
    hazards: tracker.sculpture.hazards(),
    is_movable: tracker.tracks.map(track => track.state is :resting),
    places: tracker.tracks.map(track => Place.of(track)),
  }
}

// Whether the neighbor might be hit by an arm that makes this sweep.
fn Draft.is_hit(self, hazard: Hazard, sweep: Span) -> Bool {
  neighbor = hazard.neighbor
  sweep.overlaps(hazard.own) and @places[neighbor.arm].range.overlaps(neighbor.span)
}

// The neighbors that might be in the way of a sweep.
pub fn Draft.blockers(self, arm: ArmId, sweep: Span) -> List<ArmId> {
  var blockers = List<ArmId>()
  for hazard in @hazards[arm] {
    if @is_hit(hazard, sweep) { blockers.push_unique(hazard.neighbor.arm) }
  }

  blockers
}

// Adds a leg if the way is clear, and returns whether the arm is now at its target.
pub fn Draft.try_send(edit self, arm: ArmId, target: Position) -> Bool {
  from = @places[arm]
  if from.is_at(target) { return true }
  if not (@is_movable[arm] and @blockers(arm, from.sweep_to(target)).is_empty()) { return false }

  @legs.push(Leg { arm, from, target })
  @places[arm] = from.sent_to(target)
  true
}

// Takes back the legs from this position on.
pub fn Draft.undo_from(edit self, start: Size) {
  for leg in reverse @legs[start..] { @places[leg.arm] = leg.from }
  @legs.truncate(start)
}

// The targets that are worth sending an arm to, in order: its switch, its pose, and just outside
// each end of each of its zones. Anywhere else, it's in the way at least as much as at one of
// these.
pub fn Draft.stops(self, arm: ArmId) -> List<Position> {
  place = @places[arm]
  width = place.range.high - place.range.low
  highest = @sculpture.arms[arm].travel - width

  var stops: List<Position> = [0]
  pose = @sculpture.arms[arm].pose
  if place.is_homed and pose <= highest { stops.push(pose) }
  for hazard in @hazards[arm] {
    for stop in [hazard.own.low - 1 - width, hazard.own.high + 1] {
      if 0 < stop <= highest { stops.push(stop) }
    }
  }

  stops.sort()
  stops.dedup()
  stops
}

pub fn Draft.is_off_target(self, errand: Errand, arm: ArmId) -> Bool {
  errand.targets[arm] is some(target) and not @places[arm].is_at(target)
}
