// Where the arms are while all of them stand still, and who is in whose way.
import ./sculpture { Arm, ArmId, Hazard, Sculpture }
import ./span { Position, Span }
import ./tracker { Track, Tracker }

// Where an arm is, or would be during a plan. It's lined up if it would be posed by going
// straight down to its pose, or by staying there.
pub data Place { range: Span, is_homed: Bool, is_lined_up: Bool = false }

pub fn Place.of(track: Track, arm: Arm) -> Place {
  is_lined_up = track.is_homed and track.range.low >= arm.pose and track.peak >= arm.top()
  Place { range: track.range, is_homed: track.is_homed, is_lined_up }
}

// A target is where the low end of the arm's range should go, except that 0 means "find the
// switch". An arm that might reach 0 has that whole sweep clear, so it may as well be homed.
pub fn Place.range_at(self, target: Position) -> Span {
  if target == 0 {
    Span.at(0)
  } else {
    Span { low: target, high: target + @range.high - @range.low }
  }
}

pub fn Place.sent_to(self, target: Position, arm: Arm) -> Place {
  is_homed = @is_homed or target == 0
  stays_lined_up = @is_lined_up and arm.pose <= target <= @range.low
  is_lined_up = stays_lined_up or (is_homed and target >= arm.top())
  Place { range: @range_at(target), is_homed, is_lined_up }
}

pub fn Place.is_at(self, target: Position) -> Bool {
  if target == 0 { @is_homed and @range.high == 0 } else { @range.low == target }
}

pub fn Place.sweep_to(self, target: Position) -> Span { @range.joined_with(@range_at(target)) }

pub type Goal = switch | pose

// An arm that has found its switch needn't stay there.
pub fn Place.has_reached(self, goal: Goal, arm: Arm) -> Bool {
  match goal {
    :switch => @is_homed
    :pose => @is_lined_up and @is_at(arm.pose)
  }
}

// How far the arm has to go if nothing is in its way.
pub fn Place.steps_to(self, goal: Goal, arm: Arm) -> Int {
  match goal {
    :switch => @range.low
    :pose if @is_lined_up => @range.low - arm.pose
    :pose => (arm.top() - @range.low).abs() + arm.overshoot
  }
}

pub type Layout {
  pub readonly sculpture: Sculpture,
  pub readonly hazards: List<List<Hazard>>,
  pub readonly is_movable: List<Bool>,
  pub places: List<Place>,
}

// Where the arms are now. None of them may be moving.
pub fn Layout.new(tracker: Tracker) -> Layout {
  require tracker.is_still()

  arms = tracker.sculpture.arms
  Layout {
    sculpture: tracker.sculpture,
    hazards: tracker.sculpture.hazards(),
    is_movable: tracker.tracks.map(track => track.state is :resting),
    places: List.filled_by(tracker.tracks.size, arm => Place.of(tracker.tracks[arm], arms[arm])),
  }
}

pub fn Layout.all_arms(self) -> List<ArmId> { List.filled_by(@places.size, arm => ArmId(arm)) }

// Whether the neighbor might be hit by an arm that makes this sweep.
fn Layout.is_hit(self, hazard: Hazard, sweep: Span) -> Bool {
  neighbor = hazard.neighbor
  sweep.overlaps(hazard.own) and @places[neighbor.arm].range.overlaps(neighbor.span)
}

pub fn Layout.is_blocked(self, arm: ArmId, sweep: Span) -> Bool {
  @hazards[arm].any(hazard => @is_hit(hazard, sweep))
}

// The neighbors that might be in the way of a sweep.
pub fn Layout.blockers(self, arm: ArmId, sweep: Span) -> List<ArmId> {
  var blockers = List<ArmId>()
  for hazard in @hazards[arm] {
    if @is_hit(hazard, sweep) { blockers.push_unique(hazard.neighbor.arm) }
  }

  blockers
}

// How far an arm can go each way before it meets a neighbor. If it might be touching one, not even
// its own range fits.
pub data Room { low: Int, high: Int, below: ArmId? = none, above: ArmId? = none }

pub fn Room.fits(self, sweep: Span) -> Bool { @low <= sweep.low and sweep.high <= @high }

// The room that an arm would have if the arms were at these places.
pub fn Layout.room(self, arm: ArmId, places: [Place]) -> Room {
  var room = Room { low: 0, high: @sculpture.arms[arm].travel }
  for hazard in @hazards[arm] {
    Hazard { own, neighbor } = hazard
    if not places[neighbor.arm].range.overlaps(neighbor.span) { continue }
    if own.high < places[arm].range.low {
      if own.high >= room.low {
        room = Room { ..room, low: own.high + 1, below: neighbor.arm }
      }
    } else if own.low <= room.high {
      room = Room { ..room, high: own.low - 1, above: neighbor.arm }
    }
  }

  room
}

// The targets that are worth sending an arm to, in order: its switch, its pose, the top of its
// overshoot, and just outside each end of each of its zones. Anywhere else, it's in the way at
// least as much as at one of these.
pub fn Layout.stops(self, arm: ArmId) -> List<Position> {
  @stops_within(arm, @places[arm], 0, @sculpture.arms[arm].travel)
}

// The stops that an arm would pass on its way from a place to a target, with the nearest first.
pub fn Layout.stops_on_the_way(self, arm: ArmId, from: Place, target: Position) -> List<Position> {
  here = from.range.low
  stops = @stops_within(arm, from, min(here, target) + 1, max(here, target) - 1)
  if target < here { stops.reversed() } else { stops }
}

fn Layout.stops_within(self, arm: ArmId, place: Place, low: Int, high: Int) -> List<Position> {
  width = place.range.high - place.range.low
  highest = min(high, @sculpture.arms[arm].travel - width)

  var stops: List<Position> = if low == 0 { [0] } else { [] }
  for stop in [@sculpture.arms[arm].pose, @sculpture.arms[arm].top()] {
    if place.is_homed and low <= stop <= highest { stops.push(stop) }
  }

  for hazard in @hazards[arm] {
    for stop in [hazard.own.low - 1 - width, hazard.own.high + 1] {
      if low <= stop <= highest { stops.push(stop) }
    }
  }

  stops.sort()
  stops.dedup()
  stops
}

pub fn Layout.last_target(self, arm: ArmId, goal: Goal) -> Position {
  match goal {
    :switch => 0
    :pose => @sculpture.arms[arm].pose
  }
}

// Where the arm has to go first. From there, it's straight down to its last target.
pub fn Layout.next_target(self, arm: ArmId, goal: Goal) -> Position {
  must_line_up = goal is :pose and not @places[arm].is_lined_up
  if must_line_up { @sculpture.arms[arm].top() } else { @last_target(arm, goal) }
}

// Everywhere that the arm has to pass on its way to the goal.
pub fn Layout.way_to(self, arm: ArmId, goal: Goal) -> Span {
  @places[arm].sweep_to(@next_target(arm, goal)).joined_with(Span.at(@last_target(arm, goal)))
}

pub fn Layout.has_arrived(self, arm: ArmId, goal: Goal) -> Bool {
  @places[arm].has_reached(goal, @sculpture.arms[arm])
}

// Whether the arm has yet to reach the goal, and may set out for it.
pub fn Layout.is_pending(self, arm: ArmId, goal: Goal) -> Bool {
  place = @places[arm]
  @is_movable[arm] and match goal {
    :switch => not place.is_homed
    :pose => place.is_homed and not @has_arrived(arm, goal)
  }
}
