// Leaves out the trips that nobody needs, and cuts the others as short as they can be.
//
// Errands are planned one by one, and a nudge doesn't know what comes next, so a draft has detours.
// This changes one arm's route at a time, and only where every other move stays clear in its turn.
import ./draft { Draft }
import ./layout { Layout, Place }
import ./sculpture { ArmId, Hazard }
import ./span { Position, Span }

// Where one of an arm's legs leaves it. The draft's first leg has turn 1, so an arm starts at 0.
data Visit { turn: Size, range: Span }

type Route = List<Visit>

// Every arm that the draft homes or poses is still homed or posed afterward.
pub fn trim(edit draft: Draft) {
  ends_posed = List.filled_by(draft.layout.places.size, arm => draft.layout.has_arrived(arm, :pose))
  legs = copy draft.legs
  draft.undo_from(0)

  var routes: List<Route> =
    draft.layout.places.map(place => [Visit { turn: 0, range: place.range }])
  for at, leg in legs {
    routes[leg.arm].push(Visit { turn: at + 1, range: leg.end.range })
  }

  hazards =
    draft.layout.hazards.map(own => own.sorted_by(hazard => (hazard.neighbor.arm, hazard.own.low)))

  // A shorter route may leave a neighbor's trip with no purpose. Routes only shrink, so this ends.
  var to_trim = Deque.of(List.filled_by(routes.size, arm => ArmId(arm)))
  var is_queued = List.filled(routes.size, true)
  while to_trim.pop_front() is some(arm) {
    is_queued[arm] = false
    trimmer = Trimmer {
      start: draft.layout,
      routes,
      arm,
      hazards: hazards[arm].chunks_by(hazard => hazard.neighbor.arm),
      ends_posed: ends_posed[arm],
    }

    route = trimmer.shorter_route() else continue
    routes[arm] = route
    for other in [arm] + draft.layout.hazards[arm].map(hazard => hazard.neighbor.arm) {
      if not replace(edit is_queued[other], true) { to_trim.push_back(other) }
    }
  }

  var visits = List<(ArmId, Visit)>()
  for arm, route in routes { visits.extend(route[1..].map(visit => (arm, visit))) }
  for (arm, visit) in visits.sorted_by(((_, visit)) => visit.turn) {
    if not draft.try_send(arm, visit.range.low) { panic("a trimmed route is blocked") }
  }
}

// One arm's view of the routes.
data Trimmer {
  start: read Layout,
  routes: [Route],
  arm: ArmId,
  hazards: List<[Hazard]>,  // A run for each neighbor, from the lowest zone up.
  ends_posed: Bool,
}

// Visits that can take the place of some others.
data Shortcut { replaced: Size, visits: List<Visit> }

// Returns none if no trip can be left out or cut shorter.
fn Trimmer.shorter_route(self) -> Route? {
  var route = copy @routes[@arm], place = @start.places[@arm], at = 1, is_shorter = false
  while at < route.size {
    if @shortcut(place, route[at..]) is some(Shortcut { replaced, visits }) {
      route.replace_range(at, at + replaced, visits)
      is_shorter = true
    } else {
      place = @sent(place, route[at].range.low)
      at += 1
    }
  }

  if is_shorter { route } else { none }
}

// The first of the visits ends the trip that's to be cut. This looks for somewhere short of it
// where the arm can wait, while it skips that visit and as few more as it takes.
fn Trimmer.shortcut(self, from: Place, rest: [Visit]) -> Shortcut? {
  skippable = @skippable(from, rest)
  if skippable.is_empty() { return none }  // The trip itself homes or poses the arm.

  trip = rest[0]
  var waits = @places_short_of(from, trip.range.low)
  for at, skipped in skippable {
    later = rest[at + 1..]
    @keep_safe_waits(edit waits, skipped, next: later.first())
    if waits.is_empty() { return none }  // To skip more, the arm would have to wait even longer.

    // With no visit left to go on to, the arm stays at the nearest wait for good.
    if later.is_empty() {
      return Shortcut { replaced: rest.size, visits: visits_to(from, waits[0], trip.turn) }
    }

    if @rejoin(from, trip, waits, later) is some(visits) {
      return Shortcut { replaced: at + 2, visits }  // Those skipped, and the one that's rejoined.
    }
  }

  none  // No wait has a clear way back onto the route.
}

// The visits before the one that homes the arm, or that leaves it posed at the end.
fn Trimmer.skippable(self, from: Place, rest: [Visit]) -> [Visit] {
  if not from.is_homed and rest.find_where(visit => visit.range.low == 0) is some(homing) {
    return rest[..homing]
  }

  if @ends_posed { rest[..rest.size - 1] } else { rest }
}

// Keeps the waits that no neighbor comes near from the skipped visit to the next, or to the end.
fn Trimmer.keep_safe_waits(self, edit waits: List<Place>, skipped: Visit, next: Visit?) {
  closed = @closed_zones(skipped.turn, next?.turn else Size.largest())
  waits.retain(wait => is_clear(wait.range, closed))
}

// The fewest visits that take the arm to one of the waits in place of its trip, and from there to
// the first of the later visits. Returns none if no such way is clear.
fn Trimmer.rejoin(self, from: Place, trip: Visit, waits: [Place], later: [Visit]) -> List<Visit>? {
  rejoined = later[0]
  closed = @closed_zones(rejoined.turn, rejoined.turn)
  must_line_up = @ends_posed and from.is_homed and only_goes_down(later)
  ways = waits.filter_map(wait => {
    onward = try @way_on(wait, rejoined, closed, must_line_up)
    if @puts_off_overshoot(trip, onward) { return none }
    visits_to(from, wait, trip.turn) + onward
  })

  ways.min_by(way => way.size)
}

// An overshoot isn't a trip to make room, so it isn't skipped just to be made later. A way onward
// only has a second visit if it goes by the top of the overshoot.
fn Trimmer.puts_off_overshoot(self, trip: Visit, onward: [Visit]) -> Bool {
  onward.size > 1 and trip.range.low == @top()
}

// Where the arm is, and then its stops on the way to the target, with the nearest first.
fn Trimmer.places_short_of(self, from: Place, target: Position) -> List<Place> {
  [from] + @start.stops_on_the_way(@arm, from, target).map(stop => @sent(from, stop))
}

// The way from a wait to a later visit, or none if it isn't clear. If the arm only comes down to
// its pose from there, it has to have made its overshoot.
fn Trimmer.way_on(
  self,
  wait: Place,
  to: Visit,
  closed: [Span],
  must_line_up: Bool,
) -> List<Visit>? {
  target = to.range.low
  sweep = wait.sweep_to(target)
  if must_line_up and not @sent(wait, target).is_lined_up {
    top = Span.at(@top())
    if not is_clear(sweep.joined_with(top), closed) { return none }
    return [Visit { turn: to.turn, range: top }, to]
  }

  if wait.is_at(target) { [] } else if is_clear(sweep, closed) { [to] } else { none }
}

// The arm's zones that a neighbor closes at some time from one turn to another.
fn Trimmer.closed_zones(self, first_turn: Size, last_turn: Size) -> List<Span> {
  var closed = List<Span>()
  for run in @hazards {
    swept = swept_in(@routes[run[0].neighbor.arm], first_turn, last_turn)
    for hazard in run {
      if swept.overlaps(hazard.neighbor.span) { add_zone(edit closed, hazard.own) }
    }
  }

  closed
}

// Zones that meet are joined, since each is checked against many stops.
fn add_zone(edit zones: List<Span>, zone: Span) {
  if edit zones.last() is some(last) and last.low <= zone.low <= last.high + 1 {
    last = last.joined_with(zone)
  } else {
    zones.push(zone)
  }
}

fn Trimmer.sent(self, place: Place, target: Position) -> Place {
  place.sent_to(target, @start.sculpture.arms[@arm])
}

fn Trimmer.top(self) -> Position { @start.sculpture.arms[@arm].top() }

// Everywhere that an arm on this route might be from one turn to another.
fn swept_in(route: [Visit], first_turn: Size, last_turn: Size) -> Span {
  start = route.partition_point(visit => visit.turn < first_turn)
  var swept = route[start - 1].range
  for visit in route[start..] {
    if visit.turn > last_turn { break }
    swept = swept.joined_with(visit.range)
  }

  swept
}

fn visits_to(from: Place, wait: Place, turn: Size) -> List<Visit> {
  if wait == from { [] } else { [Visit { turn, range: wait.range }] }
}

fn only_goes_down(visits: [Visit]) -> Bool { visits.is_sorted_by(visit => -visit.range.low) }

fn is_clear(sweep: Span, closed: [Span]) -> Bool { not closed.any(zone => zone.overlaps(sweep)) }
