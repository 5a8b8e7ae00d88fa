// Keeps the range of positions that each arm might occupy, and decides whether a move may start.
//
// A move widens its arm's range to the whole sweep before it starts, and only the motor's reply or
// the sculptor's word can shrink that again. So an arm that never replies needs no special handling
// to stay in the way.
import ./sculpture { Arm, ArmId, Collision, Sculpture, Zone }
import ./span { Position, Span, max_position }

// How far a motor is asked to turn. A negative number is toward the switch.
pub type Steps = Int where it != 0 and -max_position <= it <= max_position

// How a move ended.
pub type Reply =
  | finished    // The motor took every step.
  | hit_switch  // It stopped because its switch closed.
  | stalled     // It stopped somewhere along the way.
  | no_answer

// Why an arm isn't moved again until it's fixed.
pub type Fault =
  | stalled
  | silent
  | lost  // Its reply can't be true of any position in its range.

pub type State = resting | moving(from: Span, steps: Steps) | faulty(Fault)

// What's known about one arm. It's homed once it has found its switch.
pub data Track {
  range: Span,
  is_homed: Bool = false,
  state: State = :resting,
  peak: Position = 0,  // Where its last upward move ended, if it has made one since it was homed.

  // For the claims: where each move has left it, starting with the one that found its switch.
  trail: ProofOnly<List<Position>> = proof_only([]),
}

pub fn Track.is_posed(self, arm: Arm) -> Bool {
  @state is :resting and @is_homed and @range == Span.at(arm.pose) and @peak >= arm.top()
}

pub type Tracker { pub readonly sculpture: Sculpture, pub readonly tracks: List<Track> }
  claim @tracks.size == @sculpture.arms.size

  // Every range is within its arm's travel.
  claim every arm, track in @tracks { track.range.high <= @sculpture.arms[arm].travel }

  // The range of an arm that's moving is its whole sweep.
  claim every track in @tracks {
    if track.state is :moving(from, steps) { is_sweep(track.range, from, steps) }
  }

  // An arm's peak is where it last began to come down.
  claim every track in @tracks { fits_trail(track) }

  // If two arms might be touching, neither is moving. The exception is a lost arm, whose range
  // turned out to be wrong.
  claim every collision in @sculpture.collisions {
    if might_touch(@tracks, collision) and not has_lost_arm(@tracks, collision) {
      @tracks[collision.first.arm].state is not :moving(..)
        and @tracks[collision.second.arm].state is not :moving(..)
    }
  }

  // Nor did a move bring them there: both are still as the power cut or the sculptor left them.
  claim every method except [put, fix] {
    every collision in @sculpture.collisions {
      if might_touch(@tracks, collision) and not has_lost_arm(@tracks, collision) {
        (old @tracks).get(collision.first.arm) == @tracks[collision.first.arm]
          and (old @tracks).get(collision.second.arm) == @tracks[collision.second.arm]
      }
    }
  }

  claim every method { @sculpture == old @sculpture }

  // An arm with a fault blocks the same range until the sculptor helps it.
  claim every method except [put, fix] { keeps_faults(old self, self) }

  // Otherwise only a reply can shrink a range, or home an arm.
  claim every method except [finish, put, fix] { learns_nothing(old self, self) }

pub fn Tracker.new(take sculpture: Sculpture) -> Tracker {
  claim result.sculpture == sculpture
  claim every arm, track in result.tracks { is_as_found(track, result.sculpture.arms[arm]) }

  tracks = sculpture.arms.map(arm => Track { range: arm.rough_range })
  Tracker { sculpture, tracks }
}

// Reserves the sweep of a move, and returns false if the move mustn't start.
pub fn Tracker.start(edit self, arm: ArmId, steps: Steps) -> Bool {
  require arm < @tracks.size
  claim result == may_start(old self, arm, steps)
  claim if result {
    @tracks[arm].state == :moving((old @tracks)[arm].range, steps)
  }

  claim @tracks[arm].is_homed == (old @tracks)[arm].is_homed
  claim @tracks[arm].trail == (old @tracks)[arm].trail
  claim if not result { @tracks == old @tracks }
  claim only_changed(old self, self, arm)

  // Wherever in their ranges the arms really are, this one can't hit another or overrun its travel.
  claim if result {
    every start in (old @tracks)[arm].range.low..=(old @tracks)[arm].range.high {
      every position: Int {
        if can_pass(start, steps, position) { is_harmless(self, arm, position) }
      }
    }
  }

  from = @tracks[arm].range
  if @tracks[arm].state is not :resting { return false }
  if from.high + steps > @sculpture.arms[arm].travel { return false }

  sweep = from.swept_by(steps)
  if @sculpture.collisions.any(collision => @forbids(collision, arm, sweep)) { return false }

  @tracks[arm] = Track { ..@tracks[arm], range: sweep, state: :moving(from, steps) }
  true
}

fn Tracker.forbids(self, collision: Collision, arm: ArmId, sweep: Span) -> Bool {
  (own, other) = if collision.first.arm == arm {
    (collision.first, collision.second)
  } else {
    (collision.second, collision.first)
  }

  own.arm == arm and sweep.overlaps(own.span) and @tracks[other.arm].range.overlaps(other.span)
}

// Takes in the reply to the move that the arm is making.
pub fn Tracker.finish(edit self, arm: ArmId, reply: Reply) {
  require arm < @tracks.size and @tracks[arm].state is :moving(..)
  claim only_changed(old self, self, arm)

  // Wherever the arm really started and ended, it's inside its new range, and isn't taken for lost.
  claim if (old @tracks)[arm].state is :moving(from, steps) {
    every start in from.low..=from.high {
      every end in 0..=max_position {
        if can_happen(start, steps, reply, end) {
          @tracks[arm].range.low <= end <= @tracks[arm].range.high
            and @tracks[arm].state != :faulty(:lost)
        }
      }
    }
  }

  // After a reply that can't be true of any position in its range, the arm might be anywhere.
  claim if (old @tracks)[arm].state is :moving(from, steps) and is_impossible(from, steps, reply) {
    @tracks[arm].state == :faulty(:lost)
      and @tracks[arm].range.low == 0
      and @tracks[arm].range.high == @sculpture.arms[arm].travel
      and not @tracks[arm].is_homed
  }

  // Without evidence, the arm goes on blocking its whole sweep, and isn't moved again.
  claim if reply is :stalled | :no_answer {
    @tracks[arm].range == (old @tracks)[arm].range and @tracks[arm].state is :faulty(_)
  }

  claim (@tracks[arm].state == :faulty(:stalled)) == (reply == :stalled)
  claim (@tracks[arm].state == :faulty(:silent)) == (reply == :no_answer)
  claim @tracks[arm].state is not :moving(..)

  // Only the switch can home an arm.
  claim if @tracks[arm].state != :faulty(:lost) {
    @tracks[arm].is_homed == ((old @tracks)[arm].is_homed or reply == :hit_switch)
  }

  claim if @tracks[arm].is_homed { (old @tracks)[arm].is_homed or reply == :hit_switch }

  // A homed arm's trail gains each position that a move leaves it at, and nothing else.
  claim if @tracks[arm].state is :resting and @tracks[arm].is_homed {
    @tracks[arm].trail == (old @tracks)[arm].trail + [@tracks[arm].range.low]
  }

  track = @tracks[arm]
  :moving(from, steps) = track.state else panic("the arm isn't moving")

  // No reply that's believed below is impossible. An arm can fail before its first step.
  prove if reply is :stalled | :no_answer { can_happen(from.low, steps, reply, from.low) }

  // It can finish if it started at the high end of its range.
  prove if from.high + steps >= 0 { can_happen(from.high, steps, :finished, from.high + steps) }

  // It can reach its switch if it started at the low end.
  prove if from.low + steps <= 0 { can_happen(from.low, steps, :hit_switch, 0) }

  @tracks[arm] = match reply {
    :finished if from.high + steps >= 0 => Track {
      range: Span { low: max(0, from.low + steps), high: from.high + steps },
      is_homed: track.is_homed,
      peak: if track.is_homed and steps > 0 { from.low + steps } else { track.peak },
      trail: proof_only(if track.is_homed { track.trail + [from.low + steps] } else { [] }),
    }
    :hit_switch if from.low + steps <= 0 => Track {
      range: Span.at(0),
      is_homed: true,
      peak: track.peak,
      trail: proof_only(track.trail + [0]),
    }
    :finished | :hit_switch => Track {
      range: Span { low: 0, high: @sculpture.arms[arm].travel },
      state: :faulty(:lost),
    }
    :stalled => Track { ..track, state: :faulty(:stalled) }
    :no_answer => Track { ..track, state: :faulty(:silent) }
  }
}

pub fn Tracker.is_still(self) -> Bool { @tracks.all(track => track.state is not :moving(..)) }

pub fn Tracker.posed_arms(self) -> List<ArmId> {
  var posed = List<ArmId>()
  for arm, track in @tracks {
    if track.is_posed(@sculpture.arms[arm]) { posed.push(arm) }
  }

  posed
}

// Takes the sculptor's word for where an arm is. Returns false if it stopped answering, since it
// may still be moving.
pub fn Tracker.put(edit self, arm: ArmId, range: Span) -> Bool {
  require @is_still(), arm < @tracks.size and range.high <= @sculpture.arms[arm].travel
  claim result == ((old @tracks)[arm].state != :faulty(:silent))
  claim if result { is_put(old self, self, arm, range) } else { self == old self }

  if @tracks[arm].state is :faulty(:silent) { return false }

  @tracks[arm] = Track { range, state: @tracks[arm].state }
  true
}

// Takes the sculptor's word that an arm is repaired. Returns false if it hadn't failed.
pub fn Tracker.fix(edit self, arm: ArmId) -> Bool {
  require @is_still(), arm < @tracks.size
  claim result == ((old @tracks)[arm].state is :faulty(_))
  claim if result { is_fixed(old self, self, arm) } else { self == old self }

  if @tracks[arm].state is not :faulty(_) { return false }

  @tracks[arm] = Track { range: @tracks[arm].range }
  true
}

// The rest of this file defines the words that the claims use.

// Whether an arm that starts at `start` can be at `position` at some time during a move.
spec fn can_pass(start: Int, steps: Int, position: Int) -> Bool {
  position >= 0 and (start <= position <= start + steps or start + steps <= position <= start)
}

// Whether a motor that tells the truth can give this reply, and leave its arm at `end`.
spec fn can_happen(start: Int, steps: Int, reply: Reply, end: Int) -> Bool {
  can_pass(start, steps, end) and match reply {
    :finished => end == start + steps
    :hit_switch => steps < 0 and end == 0
    :stalled | :no_answer => true
  }
}

spec fn is_impossible(from: Span, steps: Int, reply: Reply) -> Bool {
  every start in from.low..=from.high {
    every end in 0..=max_position { not can_happen(start, steps, reply, end) }
  }
}

spec fn sweep_low(from: Span, steps: Int) -> Int {
  if steps > 0 { from.low } else { max(from.low + steps, 0) }
}

spec fn sweep_high(from: Span, steps: Int) -> Int {
  if steps > 0 { from.high + steps } else { from.high }
}

spec fn is_sweep(range: Span, from: Span, steps: Int) -> Bool {
  range.low == sweep_low(from, steps) and range.high == sweep_high(from, steps)
}

// A sweep has every position that the arm can pass, wherever in its range it really starts.
pub proof fn sweep_leaves_nothing_out(from: Span, steps: Int, start: Int, position: Int) {
  require from.low <= start <= from.high, can_pass(start, steps, position)
  claim sweep_low(from, steps) <= position <= sweep_high(from, steps)
}

spec fn reaches(low: Int, high: Int, zone: Zone) -> Bool {
  max(low, zone.span.low) <= min(high, zone.span.high)
}

spec fn might_be_in(tracks: [Track], zone: Zone) -> Bool {
  tracks.get(zone.arm) is some(track) and reaches(track.range.low, track.range.high, zone)
}

spec fn might_touch(tracks: [Track], collision: Collision) -> Bool {
  might_be_in(tracks, collision.first) and might_be_in(tracks, collision.second)
}

spec fn has_lost_arm(tracks: [Track], collision: Collision) -> Bool {
  tracks.get(collision.first.arm)?.state == :faulty(:lost)
    or tracks.get(collision.second.arm)?.state == :faulty(:lost)
}

// Where the trail's last stretch without an upward move began.
pub spec fn descent_start(trail: [Position]) -> Int {
  last = trail.last() else return 0
  before = trail[..trail.size - 1]
  if before.last() is some(previous) and previous >= last { descent_start(before) } else { last }
}

// The trail ends at the pose, and has only gone down since it was high enough above it.
pub spec fn came_down(trail: [Position], arm: Arm) -> Bool {
  ends_at(trail, arm.pose) and any start in 0..trail.size {
    trail[start] >= arm.pose + arm.overshoot and goes_down_from(trail, start)
  }
}

spec fn ends_at(trail: [Position], position: Int) -> Bool { trail.last() == position }

spec fn goes_down_from(trail: [Position], start: Int) -> Bool {
  start >= 0 and every at in start + 1..trail.size { trail[at] <= trail[at - 1] }
}

pub proof fn peak_tells_the_descent(trail: [Position], arm: Arm) {
  claim came_down(trail, arm)
    == (ends_at(trail, arm.pose) and descent_start(trail) >= arm.pose + arm.overshoot)

  if trail.size > 0 { descent_start_is_highest(trail) }
}

proof fn descent_start_is_highest(trail: [Position]) {
  require trail.size > 0
  claim any start in 0..trail.size {
    goes_down_from(trail, start) and trail[start] == descent_start(trail)
  }

  claim every start in 0..trail.size {
    if goes_down_from(trail, start) { trail[start] <= descent_start(trail) }
  }

  if trail.size > 1 { descent_start_is_highest(trail[..trail.size - 1]) }
}

pub spec fn fits_trail(track: Track) -> Bool {
  from = if track.state is :moving(start, _) { start } else { track.range }
  track.peak == descent_start(track.trail)
    and if track.is_homed {
      track.state is :faulty(_) or (ends_at(track.trail, from.low) and from.low == from.high)
    } else {
      track.trail.size == 0
    }
}

spec fn is_as_found(track: Track, arm: Arm) -> Bool {
  track.state == :resting and track.range == arm.rough_range and not track.is_homed
}

spec fn may_start(tracker: Tracker, arm: ArmId, steps: Int) -> Bool {
  track = tracker.tracks.get(arm) else return false
  low = sweep_low(track.range, steps)
  high = sweep_high(track.range, steps)
  track.state == :resting
    and high <= tracker.sculpture.arms[arm].travel
    and every collision in tracker.sculpture.collisions {
      Collision { first, second } = collision
      not (first.arm == arm and reaches(low, high, first) and might_be_in(tracker.tracks, second))
        and not (second.arm == arm
          and reaches(low, high, second)
          and might_be_in(tracker.tracks, first))
    }
}

// Whether the arm can be at this position, whichever positions in their ranges the others are at.
spec fn is_harmless(tracker: Tracker, arm: ArmId, position: Int) -> Bool {
  arm < tracker.tracks.size
    and position <= tracker.sculpture.arms[arm].travel
    and every collision in tracker.sculpture.collisions {
      not could_hit(tracker.tracks, arm, position, collision.first, collision.second)
        and not could_hit(tracker.tracks, arm, position, collision.second, collision.first)
    }
}

spec fn could_hit(tracks: [Track], arm: ArmId, position: Int, own: Zone, other: Zone) -> Bool {
  own.arm == arm
    and own.span.low <= position <= own.span.high
    and tracks.get(other.arm) is some(neighbor)
    and any at in neighbor.range.low..=neighbor.range.high {
      other.span.low <= at <= other.span.high
    }
}

pub spec fn keeps_faults(before: Tracker, after: Tracker) -> Bool {
  every arm, track in before.tracks {
    if track.state is :faulty(_) { after.tracks.get(arm) == track }
  }
}

pub spec fn learns_nothing(before: Tracker, after: Tracker) -> Bool {
  every arm, track in before.tracks {
    after.tracks.get(arm) is some(later)
      and later.range.low <= track.range.low
      and later.range.high >= track.range.high
      and later.is_homed == track.is_homed
  }
}

pub spec fn only_changed(before: Tracker, after: Tracker, arm: ArmId) -> Bool {
  after.sculpture == before.sculpture
    and every other, track in before.tracks { other == arm or after.tracks.get(other) == track }
}

// The arm has this range and has to find its switch again. If it had failed, it still has.
pub spec fn is_put(before: Tracker, after: Tracker, arm: ArmId, range: Span) -> Bool {
  only_changed(before, after, arm)
    and before.tracks.get(arm) is some(track)
    and after.tracks.get(arm) == Track { range, is_homed: false, state: track.state }
}

// The arm keeps its range, may move, and has to find its switch again.
pub spec fn is_fixed(before: Tracker, after: Tracker, arm: ArmId) -> Bool {
  only_changed(before, after, arm)
    and before.tracks.get(arm) is some(track)
    and after.tracks.get(arm) == Track { range: track.range, is_homed: false, state: :resting }
}
