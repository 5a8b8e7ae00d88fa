// Hands out the plan's legs as short moves, to as many arms at once as it can.
//
// A leg needn't wait for all of the legs before it, but only for those whose sweeps could meet its
// own. Moves are short so that an arm frees the space behind it as it goes, and so that one that
// stops answering blocks as little as possible.
import ./draft { Leg }
import ./layout { Place }
import ./sculpture { ArmId, Hazard }
import ./span { Position, Span, max_position }
import ./tracker { Fault, Reply, Steps, Tracker, keeps_faults, learns_nothing, only_changed }

// The most steps in one move.
pub type Stride = Int where 1 <= it <= max_position

// What an arm should do next. It's done when the plan is finished, or a fault has spoiled it.
pub type Cue = go(Steps) | wait | done

// The end of a leg, or of an arm's part in the run.
pub type Event = found_switch | made_room(Span) | overshot(Position) | reached_pose | failed(Fault)

// A leg, and its position in the plan.
data Booking { turn: Size, leg: Leg }

pub type Conductor {
  tracker: Tracker,
  hazards: List<List<Hazard>>,
  stride: Stride,
  bookings: List<Deque<Booking>> = [],  // Each arm's unfinished legs.
  legs_left: Size = 0,
  needs_plan: Bool = true,  // At the start, and after a fault.
}
  claim every method { @tracker.sculpture == old @tracker.sculpture }

  // What the tracker knows is never thrown away or replaced, as by a new plan.
  claim every method { keeps_faults(old @tracker, @tracker) }
  claim every method except [finish] { learns_nothing(old @tracker, @tracker) }

pub fn Conductor.new(take tracker: Tracker, stride: Stride) -> Conductor {
  claim result.tracker == tracker

  hazards = tracker.sculpture.hazards()
  Conductor { tracker, hazards, stride }
}

// What to plan from, or none if no plan is needed. Only ask while no arm is moving.
pub fn Conductor.plan_request(self) -> Tracker? {
  if @needs_plan { @tracker } else { none }
}

pub fn Conductor.follow(edit self, legs: [Leg]) {
  @bookings = List.filled(@hazards.size, Deque<Booking>())
  for turn, leg in legs { @bookings[leg.arm].push_back(Booking { turn, leg }) }
  @legs_left = legs.size
  @needs_plan = false
}

fn Conductor.is_plan_over(self) -> Bool { @needs_plan or @legs_left == 0 }

// Whether the arm's next cue would be to wait.
pub fn Conductor.must_wait(self, arm: ArmId) -> Bool {
  if @is_plan_over() { return false }

  booking = @bookings[arm].first() else return true
  @must_give_way(booking, next_steps(@place(arm), booking.leg, @stride))
}

// If this returns a move, the arm has to make it and pass the reply to `finish`.
pub fn Conductor.next_cue(edit self, arm: ArmId) -> Cue {
  // Every move that's handed out is one that the tracker allowed.
  claim if result is :go(steps) { Tracker.start(arm: arm, steps: steps) returned true }

  // Its sweep stays reserved, and nothing is reserved without a move.
  claim if result is :go(steps) {
    @tracker.tracks[arm].state == :moving((old @tracker).tracks[arm].range, steps)
  } else {
    @tracker == old @tracker
  }

  claim only_changed(old @tracker, @tracker, arm)

  if @is_plan_over() { return :done }
  if @must_wait(arm) { return :wait }

  steps = next_steps(@place(arm), @bookings[arm][0].leg, @stride)
  if not @tracker.start(arm, steps) { panic("the plan has a move that isn't clear") }

  :go(steps)
}

pub fn Conductor.finish(edit self, arm: ArmId, reply: Reply) -> Event? {
  claim before Tracker.finish(_, finished, told) { finished == arm and told == reply }
  claim Tracker.finish.calls.size == 1
  claim only_changed(old @tracker, @tracker, arm)

  // It's the run's own tracker that takes in the reply, and not a copy.
  claim before Tracker.finish(tracker, _, _) { tracker == old @tracker }
  claim every Tracker.finish(tracker, _, _) returned _ { tracker == @tracker }

  @tracker.finish(arm, reply)
  event = @event_after_move(arm)
  if event is some(:failed(_)) {
    @needs_plan = true
  } else if event is not none {
    _ = @bookings[arm].pop_front()
    @legs_left -= 1
  }

  event
}

// Returns none if the arm has further to go on its leg.
fn Conductor.event_after_move(self, arm: ArmId) -> Event? {
  track = @tracker.tracks[arm]
  if track.state is :faulty(fault) { return :failed(fault) }

  leg = @bookings[arm][0].leg
  if not @place(arm).is_at(leg.target) { return none }
  if leg.finds_switch() { return :found_switch }

  described = @tracker.sculpture.arms[arm]
  if track.is_posed(described) { return :reached_pose }

  went_up_to_top =
    track.is_homed and leg.from.range.low < leg.target and leg.target == described.top()
  if went_up_to_top { :overshot(leg.target) } else { :made_room(track.range) }
}

pub fn Conductor.snapshot(self) -> Tracker {
  // The report is made from this, so it mustn't be a copy that was kept earlier.
  claim result == @tracker

  @tracker
}

fn Conductor.place(self, arm: ArmId) -> Place {
  Place.of(@tracker.tracks[arm], @tracker.sculpture.arms[arm])
}

fn next_steps(place: Place, leg: Leg, stride: Stride) -> Steps {
  // The one extra step lets an arm that's already resting on its switch press it.
  if leg.finds_switch() { return -min(place.range.high + 1, stride) }

  (leg.target - place.range.low).clamp(-stride, stride)
}

// Whether these steps could meet what's left of a neighbor's earlier leg. The plan's earliest leg
// never has to give way, so the arms can't all be waiting for each other.
fn Conductor.must_give_way(self, booking: Booking, steps: Steps) -> Bool {
  arm = booking.leg.arm
  sweep = @place(arm).range.swept_by(steps)
  @hazards[arm].any(hazard => {
    sweep.overlaps(hazard.own)
      and @sweep_before(hazard.neighbor.arm, booking.turn).overlaps(hazard.neighbor.span)
  })
}

// Everywhere that the arm might be from now until it has finished its legs before this turn.
fn Conductor.sweep_before(self, arm: ArmId, turn: Size) -> Span {
  var sweep = @tracker.tracks[arm].range
  for booking in @bookings[arm] {
    if booking.turn > turn { break }
    sweep = sweep.joined_with(booking.leg.end.range)
  }

  sweep
}
