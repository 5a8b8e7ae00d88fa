// A plan while it's being made: the legs so far, and where they would leave each arm.
import ./sculpture { Arm, ArmId, Hazard, Sculpture }
import ./span { Position, Span }
import ./tracker { Track, Tracker }

// Where an arm would be at some point in a plan. It's lined up if it would be posed by going
// straight down to its pose, or by staying there.
pub data Place { range: Span, is_homed: Bool, is_lined_up: Bool = false }

pub fn Place.of(track: Track, arm: Arm) -> Place {
  is_lined_up = track.is_homed and track.range.low >= arm.pose and track.peak >= arm.top()
  Place { range: track.range, is_homed: track.is_homed, is_lined_up }
}

// A target is where the low end of the arm's range should go, except that 0 means "find the
// switch". An arm that might reach 0 has that whole sweep clear, so it may as well be homed.
pub fn Place.range_at(self, target: Position) -> Span {
  if target == 0 {
    Span.at(0)
  } else {
    Span { low: target, high: target + @range.high - @range.low }
  }
}

pub fn Place.sent_to(self, target: Position, arm: Arm) -> Place {
  is_homed = @is_homed or target == 0
  stays_lined_up = @is_lined_up and arm.pose <= target <= @range.low
  is_lined_up = stays_lined_up or (is_homed and target >= arm.top())
  Place { range: @range_at(target), is_homed, is_lined_up }
}

pub fn Place.is_at(self, target: Position) -> Bool {
  if target == 0 { @is_homed and @range.high == 0 } else { @range.low == target }
}

pub fn Place.sweep_to(self, target: Position) -> Span { @range.joined_with(@range_at(target)) }

// One arm's journey in one direction.
pub data Leg { arm: ArmId, from: Place, target: Position, end: Place }

pub fn Leg.finds_switch(self) -> Bool { @target == 0 and not @from.is_homed }

pub type Goal = switch | pose

// An arm that has found its switch needn't stay there.
pub fn Place.has_reached(self, goal: Goal, arm: Arm) -> Bool {
  match goal {
    :switch => @is_homed
    :pose => @is_lined_up and @is_at(arm.pose)
  }
}

// How far the arm has to go if nothing is in its way.
pub fn Place.steps_to(self, goal: Goal, arm: Arm) -> Int {
  match goal {
    :switch => @range.low
    :pose if @is_lined_up => @range.low - arm.pose
    :pose => (arm.top() - @range.low).abs() + arm.overshoot
  }
}

// The job of bringing one arm to its goal. Any other arm that has a goal is there already, and has
// to go back if it steps aside.
pub data Errand { arm: ArmId, goals: List<Goal?> }

pub type Draft {
  pub readonly sculpture: Sculpture,
  pub readonly hazards: List<List<Hazard>>,
  pub readonly is_movable: List<Bool>,
  pub readonly places: List<Place>,
  pub readonly legs: List<Leg> = [],
  pub promised: List<ArmId> = [],  // Once posed, these go back after making room for any errand.
}

// Starts from where the arms are now. None of them may be moving.
pub fn Draft.new(tracker: Tracker) -> Draft {
  require tracker.is_still()

  arms = tracker.sculpture.arms
  Draft {
    sculpture: tracker.sculpture,
    hazards: tracker.sculpture.hazards(),
    is_movable: tracker.tracks.map(track => track.state is :resting),
    places: List.filled_by(tracker.tracks.size, arm => Place.of(tracker.tracks[arm], arms[arm])),
  }
}

// Whether the neighbor might be hit by an arm that makes this sweep.
fn Draft.is_hit(self, hazard: Hazard, sweep: Span) -> Bool {
  neighbor = hazard.neighbor
  sweep.overlaps(hazard.own) and @places[neighbor.arm].range.overlaps(neighbor.span)
}

// The neighbors that might be in the way of a sweep.
pub fn Draft.blockers(self, arm: ArmId, sweep: Span) -> List<ArmId> {
  var blockers = List<ArmId>()
  for hazard in @hazards[arm] {
    if @is_hit(hazard, sweep) { blockers.push_unique(hazard.neighbor.arm) }
  }

  blockers
}

// How far an arm can go each way before it meets a neighbor. If it might be touching one, not even
// its own range fits.
pub data Room { low: Int, high: Int, below: ArmId? = none, above: ArmId? = none }

pub fn Room.fits(self, sweep: Span) -> Bool { @low <= sweep.low and sweep.high <= @high }

// The room that an arm would have if the arms were at these places.
pub fn Draft.room(self, arm: ArmId, places: [Place]) -> Room {
  var room = Room { low: 0, high: @sculpture.arms[arm].travel }
  for hazard in @hazards[arm] {
    Hazard { own, neighbor } = hazard
    if not places[neighbor.arm].range.overlaps(neighbor.span) { continue }
    if own.high < places[arm].range.low {
      if own.high >= room.low {
        room = Room { ..room, low: own.high + 1, below: neighbor.arm }
      }
    } else if own.low <= room.high {
      room = Room { ..room, high: own.low - 1, above: neighbor.arm }
    }
  }

  room
}

// Adds a leg if the way is clear, and returns whether the arm is now at its target.
pub fn Draft.try_send(edit self, arm: ArmId, target: Position) -> Bool {
  from = @places[arm]
  if from.is_at(target) { return true }
  if not @is_movable[arm] { return false }

  sweep = from.sweep_to(target)
  if @hazards[arm].any(hazard => @is_hit(hazard, sweep)) { return false }

  end = from.sent_to(target, @sculpture.arms[arm])
  @legs.push(Leg { arm, from, target, end })
  @places[arm] = end
  true
}

// Takes back the legs from this position on.
pub fn Draft.undo_from(edit self, start: Size) {
  for leg in reverse @legs[start..] { @places[leg.arm] = leg.from }
  @legs.truncate(start)
}

// The targets that are worth sending an arm to, in order: its switch, its pose, the top of its
// overshoot, and just outside each end of each of its zones. Anywhere else, it's in the way at
// least as much as at one of these.
pub fn Draft.stops(self, arm: ArmId) -> List<Position> {
  @stops_where(arm, @places[arm], _ => true)
}

// The stops that an arm would pass on its way from a place to a target, with the nearest first.
pub fn Draft.stops_on_the_way(self, arm: ArmId, from: Place, target: Position) -> List<Position> {
  here = from.range.low
  stops = @stops_where(arm, from, stop => min(here, target) < stop < max(here, target))
  if target < here { stops.reversed() } else { stops }
}

fn Draft.stops_where(self, arm: ArmId, place: Place, keep: fn(Position) -> Bool) -> List<Position> {
  width = place.range.high - place.range.low
  highest = @sculpture.arms[arm].travel - width

  var stops: List<Position> = if keep(0) { [0] } else { [] }
  for stop in [@sculpture.arms[arm].pose, @sculpture.arms[arm].top()] {
    if place.is_homed and stop <= highest and keep(stop) { stops.push(stop) }
  }

  for hazard in @hazards[arm] {
    for stop in [hazard.own.low - 1 - width, hazard.own.high + 1] {
      if 0 < stop <= highest and keep(stop) { stops.push(stop) }
    }
  }

  stops.sort()
  stops.dedup()
  stops
}

pub fn Draft.last_target(self, arm: ArmId, goal: Goal) -> Position {
  match goal {
    :switch => 0
    :pose => @sculpture.arms[arm].pose
  }
}

// Where the arm has to go first. From there, it's straight down to its last target.
pub fn Draft.next_target(self, arm: ArmId, goal: Goal) -> Position {
  must_line_up = goal is :pose and not @places[arm].is_lined_up
  if must_line_up { @sculpture.arms[arm].top() } else { @last_target(arm, goal) }
}

// Everywhere that the arm has to pass on its way to the goal.
pub fn Draft.way_to(self, arm: ArmId, goal: Goal) -> Span {
  @places[arm].sweep_to(@next_target(arm, goal)).joined_with(Span.at(@last_target(arm, goal)))
}

pub fn Draft.has_arrived(self, arm: ArmId, goal: Goal) -> Bool {
  @places[arm].has_reached(goal, @sculpture.arms[arm])
}

// Returns none if the arm has no goal in this errand, or has arrived.
pub fn Draft.unmet_goal(self, errand: Errand, arm: ArmId) -> Goal? {
  goal = try errand.goals[arm]
  if @has_arrived(arm, goal) { none } else { goal }
}

pub fn Draft.is_off_target(self, errand: Errand, arm: ArmId) -> Bool {
  @unmet_goal(errand, arm) is not none
}
